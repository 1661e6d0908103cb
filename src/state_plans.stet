// The parts of a file's plan that the forecast and cleanup need. Each walks the whole history, and
// keeps only what it returns.
part of state

// A version's fate. The other fields are only for a file's current content.
pub data Prospect {
  fate: Fate,
  deletion: Deletion? = none,
  marker_due: Moment? = none,  // for the marker that `deletion` adds
  keeper: Size? = none,        // a rule that keeps it current, though another would delete it
}

// Whether `prospect` is that of the version at position `i` in a file's history.
pub spec fn is_prospect(
  prospect: Prospect,
  rules: [Rule],
  name: Str,
  history: [Version],
  i: Int,
) -> Bool {
  if not (0 <= i < history.size < Size.max_items()) { return false }
  fates = plan.fates_of(rules, name, once_deleted(rules, name, history))
  deletion = if i == 0 { deletion_of(rules, name, history[0]) } else { none }
  prospect.fate == fates[i + fates.size - history.size]
    and prospect.deletion == deletion
    and prospect.marker_due == (if deletion is none { none } else { fates[0].due })
    and prospect.keeper == if i == 0 { overruling_keeper(rules, name, history[0]) } else { none }
}

// Returns the prospects of those of a file's versions that are `wanted`. If the rules will delete
// the file, it's planned as it will be once they have.
pub fn State.prospects_for(
  self,
  rules: [Rule],
  name: Str,
  wanted: Set<VersionId>,
) -> Map<VersionId, Prospect> {
  require @fits_a_list()
  spec history = @history(name)
  claim every i, id in history.ids {
    if wanted.has(id) {
      result.get(id) is some(prospect) and is_prospect(prospect, rules, name, history.versions, i)
    }
  }

  var found = Map<VersionId, Prospect>()
  matcher = Matcher(rules, name)
  var walk = @walk(matcher, :once_deleted) else return found
  while walk.next() is some((id, fate)) {
    invariant every i in 1..walk.done {
      if wanted.has(history.ids[i]) {
        found.get(history.ids[i]) == Prospect { fate: walk.file.fates[i + walk.added()] }
      }
    }

    if wanted.has(id) { found[id] = Prospect { fate } }
  }

  if not wanted.has(walk.current_id) { return found }
  (_, current) = @current(name) else panic("a file that was walked has a version")
  found[walk.current_id] = Prospect {
    fate: walk.current_fate(),
    deletion: walk.deletion,
    marker_due: walk.marker_due(),
    keeper: if walk.deletion is none { overruling_keeper(rules, name, current) } else { none },
  }

  found
}

// Whether a removal is due in a file's forecast under the enabled rules.
pub fn State.has_removal_due(self, name: Str, now: Moment) -> Bool {
  matcher = Matcher(@policy.rules, name)
  var walk = @walk(matcher, :once_deleted) else return false
  while walk.next() is some((_, fate)) {
    if fate.is_due(now) { return true }
  }

  walk.current_fate().is_due(now)  // A rule's marker is never due before the version that it hides.
}

// When a version is due, and its id. So in a tie, a marker sorts after the versions that it hides.
type DueVersion = (Moment, VersionId)

pub spec fn is_in_order<T: Ordered + Exact>(items: [T]) -> Bool {
  every i in 0..items.size {
    every j in i + 1..items.size { items[i] < items[j] }
  }
}

// Whether `item` is among the `count` that are `earliest`, or comes after all of them.
pub spec fn accounts_for<T: Ordered + Exact>(earliest: [T], count: Int, item: T) -> Bool {
  earliest.has(item) or (earliest.size == count and every other in earliest { other < item })
}

fn keep_earliest<T: Ordered + Copy + Owned>(edit earliest: List<T>, count: Size, item: T) {
  proved require is_in_order(earliest) and earliest.size <= count and not earliest.has(item)
  claim is_in_order(earliest) and earliest.size <= count
  claim every kept in earliest { kept == item or (old earliest).has(kept) }
  claim every other: T {
    if other == item or accounts_for(old earliest, count, other) {
      accounts_for(earliest, count, other)
    }
  }

  earliest.insert(earliest.partition_point(other => other < item), item)
  earliest.truncate(count)
}

// Returns the first `count` removals in a file's plan under the enabled rules, earliest first.
fn State.first_removals(self, name: Str, count: Size) -> List<DueVersion> {
  require @fits_a_list()
  spec history = @history(name)
  spec fates = plan.fates_of(@policy.rules, name, history.versions)
  claim is_in_order(result) and result.size <= count
  claim every (due, id) in result {
    any i, fate in fates { history.ids[i] == id and fate.due == due }
  }

  claim every i, fate in fates {
    if fate.due is some(due) { accounts_for(result, count, (due, history.ids[i])) }
  }

  var earliest = List<DueVersion>()
  matcher = Matcher(@policy.rules, name)
  var walk = @walk(matcher, :as_stored) else return earliest
  while walk.next() is some((id, fate)) {
    invariant every (due, kept) in earliest {
      any i in 1..walk.done { history.ids[i] == kept and fates[i].due == due }
    }

    invariant every i in 1..walk.done {
      if fates[i].due is some(due) { accounts_for(earliest, count, (due, history.ids[i])) }
    }

    if fate.due is some(due) { keep_earliest(edit earliest, count, (due, id)) }
  }

  if walk.current_fate().due is some(due) {
    keep_earliest(edit earliest, count, (due, walk.current_id))
  }

  earliest
}
