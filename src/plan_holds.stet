// Cleanup plans a file again each time that it looks at it. This proves that it gets the same
// answer, so long as it removes the earliest version first.
part of plan

// The position that a version had before the one at `gone` was removed.
spec fn old_position(at: Int, gone: Int) -> Int {
  if at < gone { at } else { at + 1 }
}

spec fn is_earliest(fates: [Fate], at: Int) -> Bool {
  fates.get(at)?.due is some(first) and every fate in fates {
    if fate.due is some(due) { first <= due }
  }
}

// Removing the replaced version that's due first changes no other's time. A marker that's left with
// nothing to hide may then be overdue, which comes to the same, since it was due with the removal.
pub proof fn plan_outlasts_a_removal(
  rules: [Rule],
  name: Str,
  history: [Version],
  gone: Size,
  rest: [Version],
) {
  require 1 <= gone < history.size and history[0].replaced_at is none
  require rest.size == history.size - 1
  require every i, version in rest { identical(version, history[old_position(i, gone)]) }

  spec before = fates_of(rules, name, history)
  spec after = fates_of(rules, name, rest)
  claim if is_earliest(before, gone) {
    (after[0].due is none) == (before[0].due is none)
      and every i in 1..after.size { after[i].due == before[old_position(i, gone)].due }
  }

  claim if is_earliest(before, gone) and rest.size > 1 { after[0].due == before[0].due }
  claim if is_earliest(before, gone) and before[gone].due is some(removed) {
    before[0].due == after[0].due.map(due => max(due, removed))
  }

  if is_earliest(before, gone) {
    newest_agree(rules, name, history, gone, before, after, after.size)
    prove every i in 1..before.size {
      i == gone or before[i].due == after[if i < gone { i } else { i - 1 }].due
    }
  }
}

// By induction, the newest `n` versions keep their times, and so count as they did.
proof fn newest_agree(
  rules: [Rule],
  name: Str,
  history: [Version],
  gone: Int,
  before: [Fate],
  after: [Fate],
  n: Int,
) {
  require before.size == history.size == after.size + 1,
    1 <= gone < before.size,
    1 <= n <= after.size
  require is_earliest(before, gone)
  require every time: Moment { after[0].counts_at(time) == before[0].counts_at(time) }
  require every i in 1..before.size { is_right(before[i], rules, name, history[i], before[..i]) }
  require every i in 1..after.size {
    is_right(after[i], rules, name, history[old_position(i, gone)], after[..i])
  }

  claim every i in 1..n { after[i].due == before[old_position(i, gone)].due }
  claim every time: Moment {
    before[..old_position(n, gone)].count(fate => fate.counts_at(time))
      == after[..n].count(fate => fate.counts_at(time))
        + Int(n >= gone and before[gone].counts_at(time))
  }

  if n > 1 {
    newest_agree(rules, name, history, gone, before, after, n - 1)
  }
}

// Until a delete is due, cleanup plans a file as it's stored, and the forecast as it will be. They
// have the same versions due by any time before the delete, and the marker isn't one of them.
pub proof fn plans_agree_until_the_delete(rules: [Rule], name: Str, history: [Version]) {
  require history.size < Size.max_items()

  spec stored = fates_of(rules, name, history)
  spec ahead = fates_of(rules, name, once_deleted(rules, name, history))
  claim if history.first() is some(newest) and deletion_of(rules, name, newest) is some(deletion) {
    every time: Moment {
      if time < deletion.at {
        not ahead[0].is_due(time)
          and every i, fate in stored { fate.is_due(time) == ahead[i + 1].is_due(time) }
      }
    }
  }

  if history.first() is some(newest) and deletion_of(rules, name, newest) is some(deletion) {
    newest_agree_until(deletion.at, rules, name, history, stored, ahead, stored.size)
  }
}

// By induction, the newest `n` versions are due alike before `end`, and so count alike.
proof fn newest_agree_until(
  end: Moment,
  rules: [Rule],
  name: Str,
  history: [Version],
  stored: [Fate],
  ahead: [Fate],
  n: Int,
) {
  require stored.size == history.size == ahead.size - 1, 1 <= n <= stored.size
  require ahead[0].is_marker and not ahead[1].is_marker and not stored[0].is_marker
  require stored[0].due is none and if ahead[1].due is some(due) { due >= end }
  require every i in 1..stored.size { is_right(stored[i], rules, name, history[i], stored[..i]) }
  require every i in 1..stored.size {
    is_right(ahead[i + 1], rules, name, history[i], ahead[..i + 1])
  }

  claim every time: Moment {
    if time < end {
      (every i in 0..n { stored[i].is_due(time) == ahead[i + 1].is_due(time) })
        and stored[..n].count(fate => fate.counts_at(time))
          == ahead[..n + 1].count(fate => fate.counts_at(time))
    }
  }

  if n > 1 {
    newest_agree_until(end, rules, name, history, stored, ahead, n - 1)
  }
}

// Rules for other files, and the order of the rules, change neither what goes of a file nor when.
pub proof fn same_rules_give_the_same_times(
  before: [Rule],
  after: [Rule],
  name: Str,
  history: [Version],
) {
  require history.size < Size.max_items() and rule.are_same_for(name, before, after)

  spec was = fates_of(before, name, once_deleted(before, name, history))
  spec now = fates_of(after, name, once_deleted(after, name, history))
  claim if history.first() is some(newest) {
    deletion_of(before, name, newest)?.at == deletion_of(after, name, newest)?.at
  }

  claim was.size == now.size and every i, fate in was { fate.due == now[i].due }

  prove if history.first() is some(newest) {
    deletion_of(before, name, newest)?.at == deletion_of(after, name, newest)?.at
  }

  if not history.is_empty() {
    newest_agree_under(before, after, name, once_deleted(before, name, history), was, now, was.size)
  }
}

// By induction, the newest `n` versions have the same times, and so count alike.
proof fn newest_agree_under(
  before: [Rule],
  after: [Rule],
  name: Str,
  history: [Version],
  was: [Fate],
  now: [Fate],
  n: Int,
) {
  require was.size == history.size == now.size, 1 <= n <= was.size
  require rule.are_same_for(name, before, after)
  require every time: Moment { was[0].counts_at(time) == now[0].counts_at(time) }
  require every i in 1..was.size { is_right(was[i], before, name, history[i], was[..i]) }
  require every i in 1..now.size { is_right(now[i], after, name, history[i], now[..i]) }

  claim every i in 1..n { was[i].due == now[i].due }
  claim every time: Moment {
    was[..n].count(fate => fate.counts_at(time)) == now[..n].count(fate => fate.counts_at(time))
  }

  if n > 1 {
    newest_agree_under(before, after, name, history, was, now, n - 1)
  }
}
