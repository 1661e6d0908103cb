// Finds the versions that the rules will take soonest. That needs the plan of every file, but it
// only holds a page's worth at a time, since a server that's full has no room for more.
part of state

// A version's place in the order of time: its time, and then its name and id.
pub type Place = (Moment, Text, VersionId)

// The first `count` places that come `after` another. A time before `began` counts as `began`.
pub data Window { began: Moment, after: Place? = none, count: Size }

fn Window.offer(self, edit soonest: List<Place>, time: Moment?, name: Str, id: VersionId) {
  place: Place = (max(time else return, @began), name, id)
  if @after is some(last) and place <= last { return }
  keep_earliest(edit soonest, @count, place)
}

// Offers each of a file's versions at the time of its delete, or else of its removal.
fn State.offer_file(self, edit soonest: List<Place>, matcher: Matcher, window: Window) {
  name = matcher.name
  (newest_id, newest) = @current(name) else return
  deletion = matcher.deletion(newest)
  var planner = Planner(matcher, deletion.map(it => it.marker_for(newest)) else newest)
  if deletion is some(planned) { _ = planner.next(planned.hide(newest)) }
  for row in @versions.all().under(name).reversed() {
    id = row.key().1
    if id == newest_id { continue }  // The planner has it already.
    window.offer(edit soonest, planner.next(row.value()).due, name, id)
  }

  window.offer(edit soonest, deletion?.at else planner.finish().due, name, newest_id)
}

// Returns the places in a window, of the versions whose names have a prefix.
pub fn State.soonest(self, rules: [Rule], prefix: Str, window: Window) -> List<Place> {
  var soonest = List<Place>(), matcher = Matcher(rules, prefix), has_begun = false
  for row in @versions.all().with_prefix(prefix) {
    name = row.key().0
    if has_begun and name == matcher.name { continue }
    has_begun = true
    matcher.move_to(name)
    @offer_file(edit soonest, matcher, window)
  }

  soonest
}
