// The parts of a file's plan that the forecast and cleanup need. Each reads the whole history, and
// keeps only what it returns.
part of state

// Whether `rows` are the versions in a name's `history` from `position` on.
spec fn are_left(
  rows: SpecMap<(Text, VersionId), Version>,
  name: Str,
  history: History,
  position: Int,
) -> Bool {
  0 <= position <= history.ids.size
    and every i, id in history.ids { rows.has((name, id)) == (i >= position) }
}

// A version's fate. The other fields are only for a file's current content.
pub data Prospect {
  fate: Fate,
  deletion: Deletion? = none,
  marker_due: Moment? = none,  // for the marker that `deletion` adds
  keeper: Size? = none,        // a rule that keeps it current, though another would delete it
}

// Whether `prospect` is that of the version at position `i` in a file's history.
pub spec fn is_prospect(
  prospect: Prospect,
  rules: [Rule],
  name: Str,
  history: [Version],
  i: Int,
) -> Bool {
  if not (0 <= i < history.size < Size.max_items()) { return false }
  fates = plan.fates_of(rules, name, once_deleted(rules, name, history))
  deletion = if i == 0 { deletion_of(rules, name, history[0]) } else { none }
  prospect.fate == fates[i + fates.size - history.size]
    and prospect.deletion == deletion
    and prospect.marker_due == (if deletion is none { none } else { fates[0].due })
    and prospect.keeper == if i == 0 { overruling_keeper(rules, name, history[0]) } else { none }
}

// Returns the prospects of those of a file's versions that are `wanted`. If the rules will delete
// the file, it's planned as it will be once they have.
pub fn State.prospects_for(
  self,
  rules: [Rule],
  name: Str,
  wanted: Set<VersionId>,
) -> Map<VersionId, Prospect> {
  require @fits_a_list()
  spec history = @history(name)
  spec ahead = once_deleted(rules, name, history.versions)
  spec added = ahead.size - history.versions.size
  spec fates = plan.fates_of(rules, name, ahead)
  claim every i, id in history.ids {
    if wanted.has(id) {
      result.get(id) is some(prospect) and is_prospect(prospect, rules, name, history.versions, i)
    }
  }

  var found = Map<VersionId, Prospect>()
  (newest_id, newest) = @current(name) else return found
  prove history.ids.first() == newest_id and identical(history.versions.first(), some(newest))

  deletion = deletion_of(rules, name, newest)
  matcher = Matcher(rules, name)
  var planner = Planner(matcher, deletion.map(it => it.marker_for(newest)) else newest)
  hidden_fate = deletion.map(it => planner.next(it.hide(newest)))
  spec var done = 0
  for row in @versions.all().under(name).reversed() {
    invariant every key: (Text, VersionId) {
      if _rest.rows_left().has(key) { key.0 == name }
    }

    invariant are_left(_rest.rows_left(), name, history, done)
    invariant planner.has_reached(ahead, fates, max(done, 1) + added)
    invariant every i in 1..done {
      if wanted.has(history.ids[i]) {
        found.get(history.ids[i]) == Prospect { fate: fates[i + added] }
      }
    }

    id = row.key().1
    prove row.key().0 == name and identical(@versions.row((name, id)), some(row.value()))
    prove history.ids.has(id)
    prove done < history.ids.size and history.ids[done] <= id
    prove history.ids.get(done) == id
    prove identical(history.versions.get(done), some(row.value()))
    prove (id == newest_id) == (done == 0)
    spec done += 1
    if id == newest_id { continue }  // The planner has it already.
    fate = planner.next(row.value())
    if wanted.has(id) { found[id] = Prospect { fate } }
  }

  prove done == history.ids.size
  if not wanted.has(newest_id) { return found }
  found[newest_id] = match hidden_fate {
    some(fate) => Prospect { fate, deletion, marker_due: planner.finish().due }
    none => Prospect { fate: planner.finish(), keeper: overruling_keeper(rules, name, newest) }
  }

  found
}

// Whether a removal is due in a file's forecast under the enabled rules.
pub fn State.has_removal_due(self, name: Str, now: Moment) -> Bool {
  (newest_id, newest) = @current(name) else return false
  matcher = Matcher(@policy.rules, name)
  deletion = matcher.deletion(newest)
  var planner = Planner(matcher, deletion.map(it => it.marker_for(newest)) else newest)
  if deletion is some(planned) and planner.next(planned.hide(newest)).is_due(now) { return true }
  for row in @versions.all().under(name).reversed() {
    if row.key().1 != newest_id and planner.next(row.value()).is_due(now) { return true }
  }

  planner.finish().is_due(now)
}

// When a version is due, and its id. So in a tie, a marker sorts after the versions that it hides.
type Removal = (Moment, VersionId)

pub spec fn is_in_order<T: Ordered + Exact>(items: [T]) -> Bool {
  every i in 0..items.size {
    every j in i + 1..items.size { items[i] < items[j] }
  }
}

// Whether `item` is among the `count` that are `earliest`, or comes after all of them.
pub spec fn accounts_for<T: Ordered + Exact>(earliest: [T], count: Int, item: T) -> Bool {
  earliest.has(item) or (earliest.size == count and every other in earliest { other < item })
}

fn keep_earliest<T: Ordered + Copy + Owned>(edit earliest: List<T>, count: Size, item: T) {
  proved require is_in_order(earliest) and earliest.size <= count and not earliest.has(item)
  claim is_in_order(earliest) and earliest.size <= count
  claim every kept in earliest { kept == item or (old earliest).has(kept) }
  claim every other: T {
    if other == item or accounts_for(old earliest, count, other) {
      accounts_for(earliest, count, other)
    }
  }

  earliest.insert(earliest.partition_point(other => other < item), item)
  earliest.truncate(count)
}

// Returns the first `count` removals in a file's plan under the enabled rules, earliest first.
fn State.first_removals(self, name: Str, count: Size) -> List<Removal> {
  require @fits_a_list()
  spec history = @history(name)
  spec fates = plan.fates_of(@policy.rules, name, history.versions)
  claim is_in_order(result) and result.size <= count
  claim every (due, id) in result {
    any i, fate in fates { history.ids[i] == id and fate.due == due }
  }

  claim every i, fate in fates {
    if fate.due is some(due) { accounts_for(result, count, (due, history.ids[i])) }
  }

  var earliest = List<Removal>()
  (newest_id, newest) = @current(name) else return earliest
  prove history.ids.first() == newest_id and identical(history.versions.first(), some(newest))

  matcher = Matcher(@policy.rules, name)
  var planner = Planner(matcher, newest)
  spec var done = 0
  for row in @versions.all().under(name).reversed() {
    invariant every key: (Text, VersionId) {
      if _rest.rows_left().has(key) { key.0 == name }
    }

    invariant are_left(_rest.rows_left(), name, history, done)
    invariant is_in_order(earliest) and earliest.size <= count
    invariant every (_, id) in earliest { id < newest_id and not _rest.rows_left().has((name, id)) }
    invariant planner.has_reached(history.versions, fates, max(done, 1))
    invariant every (due, id) in earliest {
      any i in 1..done { history.ids[i] == id and fates[i].due == due }
    }

    invariant every i in 1..done {
      if fates[i].due is some(due) { accounts_for(earliest, count, (due, history.ids[i])) }
    }

    id = row.key().1
    prove row.key().0 == name and identical(@versions.row((name, id)), some(row.value()))
    prove history.ids.has(id)
    prove done < history.ids.size and history.ids[done] <= id
    prove history.ids.get(done) == id
    prove identical(history.versions.get(done), some(row.value()))
    prove (id == newest_id) == (done == 0)
    spec done += 1
    if id == newest_id { continue }  // The planner has it already.
    if planner.next(row.value()).due is some(due) { keep_earliest(edit earliest, count, (due, id)) }
  }

  prove done == history.ids.size
  if planner.finish().due is some(due) { keep_earliest(edit earliest, count, (due, newest_id)) }
  earliest
}
