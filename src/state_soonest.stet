// Finds the versions that the rules will take soonest. That needs the plan of every file, but it
// only holds a page's worth at a time, since a server that's full has no room for more.
part of state

// A version's place in the order of time: its time, and then its name and id.
pub type Place = (Moment, Text, VersionId)

// The first `count` places that come `after` another. A time before `began` counts as `began`.
pub data Window { began: Moment, after: Place? = none, count: Size }

// When the rules take a version: at its delete if it has one, and otherwise at its removal.
pub spec fn State.time_of(self, rules: [Rule], name: Str, id: VersionId) -> Moment? {
  opaque

  claim if result is not none { @versions.row((name, id)) is not none }

  history = @history(name)
  i = try history.ids.find(id)
  if i == 0 and deletion_of(rules, name, history.versions[0]) is some(deletion) {
    return deletion.at
  }

  fates = plan.fates_of(rules, name, once_deleted(rules, name, history.versions))
  fates[i + fates.size - history.versions.size].due
}

// Whether `place` comes after the window's start, and is that of a version with this `time`.
pub spec fn Window.admits(self, place: Place, time: Moment?) -> Bool {
  time is some(due) and place.0 == max(due, @began) and if @after is some(last) { last < place }
}

pub spec fn State.has_place(self, place: Place, rules: [Rule], window: Window) -> Bool {
  window.admits(place, @time_of(rules, place.1, place.2))
}

fn Window.offer(self, edit soonest: List<Place>, time: Moment?, name: Str, id: VersionId) {
  proved require is_in_order(soonest) and soonest.size <= @count
  proved require every kept in soonest { kept.1 != name or kept.2 != id }
  claim is_in_order(soonest) and soonest.size <= @count
  claim every kept in soonest {
    (old soonest).has(kept) or (kept.1 == name and kept.2 == id and @admits(kept, time))
  }

  claim every other: Place {
    if accounts_for(old soonest, @count, other)
        or (other.1 == name and other.2 == id and @admits(other, time)) {
      accounts_for(soonest, @count, other)
    }
  }

  place: Place = (max(time else return, @began), name, id)
  if @after is some(last) and place <= last { return }
  keep_earliest(edit soonest, @count, place)
}

// Offers each version of the matcher's file.
fn State.offer_file(self, edit soonest: List<Place>, matcher: Matcher, window: Window) {
  require @fits_a_list()
  proved require is_in_order(soonest) and soonest.size <= window.count
  proved require every kept in soonest { kept.1 != matcher.name }
  spec rules = matcher.rules
  spec history = @history(matcher.name)
  claim is_in_order(soonest) and soonest.size <= window.count
  claim every kept in soonest {
    (old soonest).has(kept) or (kept.1 == matcher.name and @has_place(kept, rules, window))
  }

  claim every other: Place {
    if accounts_for(old soonest, window.count, other)
        or (other.1 == matcher.name and @has_place(other, rules, window)) {
      accounts_for(soonest, window.count, other)
    }
  }

  name = matcher.name
  var walk = @walk(matcher, :once_deleted) else return
  while walk.next() is some((id, fate)) {
    invariant every kept in soonest {
      (old soonest).has(kept)
        or (kept.1 == name
          and history.ids[walk.done - 1] <= kept.2 < walk.current_id
          and @has_place(kept, rules, window))
    }

    invariant every other: Place {
      if accounts_for(old soonest, window.count, other)
          or (other.1 == name
            and history.ids[walk.done - 1] <= other.2 < walk.current_id
            and @has_place(other, rules, window)) {
        accounts_for(soonest, window.count, other)
      }
    }

    prove history.ids.find(id) == walk.done - 1
    prove fate.due == @time_of(rules, name, id)
    window.offer(edit soonest, fate.due, name, id)
  }

  time = walk.deletion?.at else walk.current_fate().due
  prove time == @time_of(rules, name, walk.current_id)
  window.offer(edit soonest, time, name, walk.current_id)
}

// Returns the places in a window, of the versions whose names have a prefix.
pub fn State.soonest(self, rules: [Rule], prefix: Str, window: Window) -> List<Place> {
  claim is_in_order(result) and result.size <= window.count
  claim every place in result {
    place.1.starts_with(prefix) and @has_place(place, rules, window)
  }

  claim every place: Place {
    if place.1.starts_with(prefix) and @has_place(place, rules, window) {
      accounts_for(result, window.count, place)
    }
  }

  var soonest = List<Place>(), matcher = Matcher(rules, prefix), has_begun = false

  // A proof doesn't know which rows `with_prefix` walks.
  for row in @versions.all().from(prefix) {
    invariant matcher.rules == rules and is_in_order(soonest) and soonest.size <= window.count
    invariant every key: (Text, VersionId) {
      if _rest.rows_left().has(key) {
        prefix <= key.0 and if has_begun { matcher.name <= key.0 }
      }
    }

    invariant every place in soonest {
      has_begun
        and place.1 <= matcher.name
        and place.1.starts_with(prefix)
        and @has_place(place, rules, window)
    }

    invariant every place: Place {
      if place.1.starts_with(prefix) and @has_place(place, rules, window) {
        accounts_for(soonest, window.count, place)
          or (_rest.rows_left().has((place.1, place.2))
            and not (has_begun and place.1 == matcher.name))
      }
    }

    name = row.key().0
    if not name.starts_with(prefix) {
      prove every other: Text {
        if name <= other { not other.starts_with(prefix) }
      }

      break
    }

    if has_begun and name == matcher.name { continue }
    has_begun = true
    matcher.move_to(name)
    @offer_file(edit soonest, matcher, window)
  }

  soonest
}
