// Plays cleanup rules forward over one file's history. The forecast shows this plan, and cleanup
// carries it out.
//
// A plan doesn't depend on the clock, and a removal may be due in the past. That's what keeps the
// outcome the same however late the rules are enabled, or cleanup runs.
part plan_holds, planner

import ./deletion { deletion_of, once_deleted }
import ./matcher { Matcher }
import ./rule { Rule, Strictest, strictest }
import ./version { Version }

// A rule is named by its position. `newer` counts the newer versions with content that are still
// stored once this one is old enough to go.
pub type Reason =
  | current
  | no_rule
  | too_few_newer(rule: Size, newer: Int)
  | hides_versions
  | expired(rules: Strictest, newer: Int)
  | hides_nothing(rule: Size)

pub data Fate {
  is_marker: Bool,
  due: Moment? = none,  // A version that's kept has none.
  reason: Reason,
}

pub fn Fate.is_due(self, now: Moment) -> Bool { @due is some(due) and due <= now }

// Whether this counts as a newer version for one that's due at `time`. A tie doesn't count, which
// keeps more.
spec fn Fate.counts_at(self, time: Moment) -> Bool {
  not @is_marker and if @due is some(due) { due > time }
}

// Whether a rule lets a version go at `time`, given the fates of those that are newer.
spec fn releases(rule: Rule, version: Version, newer: [Fate], time: Moment) -> Bool {
  version.replaced_at is some(replaced_at)
    and time >= replaced_at + Duration.from_seconds(rule.min_age_seconds)
    and newer.count(fate => fate.counts_at(time)) >= rule.min_newer_versions
}

// The versions with content that have been planned so far, in a form that's quick to count.
type Survivors {
  kept: Size = 0,
  dues: List<Moment> = [],  // Latest first, since an older version is usually due earlier.
}
  claim every i in 0..@dues.size {
    every j in i..@dues.size { @dues[i] >= @dues[j] }
  }

spec fn Survivors.left_at(self, time: Moment) -> Int { @kept + @dues.count(due => due > time) }

fn Survivors.count_at(self, time: Moment) -> Int {
  claim result == @left_at(time)

  @kept + @dues.partition_point(due => due > time)
}

fn Survivors.add(edit self, fate: Fate) {
  claim every time: Moment {
    @left_at(time) == (old self).left_at(time) + Int(fate.counts_at(time))
  }

  claim @kept + @dues.size <= old @kept + old @dues.size + 1

  if fate.is_marker { return }
  match fate.due {
    some(due) => @dues.insert(@dues.partition_point(other => other >= due), due)
    none => @kept += 1
  }
}

// Whether a version may go at `time`: some rule matches it, and every one that does agrees.
spec fn may_go(rules: [Rule], name: Str, version: Version, newer: [Fate], time: Moment) -> Bool {
  (any rule in rules { rule.matches(name, version.tags) }) and every rule in rules {
    if rule.matches(name, version.tags) { releases(rule, version, newer, time) }
  }
}

// Whether a version is due at the first time that it may go, and is kept only if there's none.
spec fn is_right(fate: Fate, rules: [Rule], name: Str, version: Version, newer: [Fate]) -> Bool {
  fate.is_marker == (version.content is none)
    and (if fate.due is some(due) { may_go(rules, name, version, newer, due) })
    and every time: Moment {
      if may_go(rules, name, version, newer, time) { fate.due is some(due) and due <= time }
    }
}

// Whether `count` newer versions are left when `version` is old enough for the rules in `found`.
spec fn is_count_at_turn(
  count: Int,
  found: Strictest,
  rules: [Rule],
  version: Version,
  newer: [Fate],
) -> Bool {
  version.replaced_at is some(replaced_at)
    and rules.get(found.by_age) is some(rule)
    and count == newer.count(
      fate => fate.counts_at(replaced_at + Duration.from_seconds(rule.min_age_seconds))
    )
}

// Whether a fate's reason is true, and names the rules that decided it.
spec fn is_explained(
  fate: Fate,
  rules: [Rule],
  name: Str,
  version: Version,
  newer: [Fate],
) -> Bool {
  match fate.reason {
    :current => fate.due is none and version.replaced_at is none
    :no_rule => fate.due is none
      and version.replaced_at is not none
      and strictest(rules, name, version.tags) is none
    :too_few_newer(rule, count) => fate.due is none
      and strictest(rules, name, version.tags) is some(found)
      and rule == found.by_count
      and is_count_at_turn(count, found, rules, version, newer)
      and count < rules[rule].min_newer_versions
    :expired(found, count) => strictest(rules, name, version.tags) == found
      and is_count_at_turn(count, found, rules, version, newer)
      and count >= rules[found.by_count].min_newer_versions
      and version.replaced_at is some(replaced_at)
      and fate.due == replaced_at + Duration.from_seconds(rules[found.by_age].min_age_seconds)
    :hides_versions | :hides_nothing(_) => false
  }
}

// `matched` is the strictest of the rules that match the version.
fn fate_of(rules: [Rule], matched: Strictest?, version: Version, survivors: Survivors) -> Fate {
  is_marker = version.is_marker()
  replaced_at = version.replaced_at else return Fate { is_marker, reason: :current }
  found = matched else return Fate { is_marker, reason: :no_rule }
  due = replaced_at + Duration.from_seconds(rules[found.by_age].min_age_seconds)

  // With no further writes the count only falls, so if it's too low now, it always will be.
  newer = survivors.count_at(due)
  if newer < rules[found.by_count].min_newer_versions {
    return Fate { is_marker, reason: :too_few_newer(found.by_count, newer) }
  }

  Fate { is_marker, due, reason: :expired(found, newer) }
}

// One pass is enough, since a replaced version's fate only depends on those of newer ones.
fn play(rules: [Rule], name: Str, history: [Version]) -> List<Fate> {
  claim result.size == history.size
  claim every i, fate in result { is_right(fate, rules, name, history[i], result[..i]) }
  claim every i, fate in result { is_explained(fate, rules, name, history[i], result[..i]) }

  var fates = List<Fate>(), survivors = Survivors {}
  for at, version in history {
    invariant fates.size == at and survivors.kept + survivors.dues.size <= at
    invariant every time: Moment {
      survivors.left_at(time) == fates.count(fate => fate.counts_at(time))
    }

    invariant every i, fate in fates { is_right(fate, rules, name, history[i], fates[..i]) }
    invariant every i, fate in fates { is_explained(fate, rules, name, history[i], fates[..i]) }

    fate = fate_of(rules, strictest(rules, name, version.tags), version, survivors)
    survivors.add(fate)
    fates.push(fate)
  }

  fates
}

spec fn can_clear(rules: [Rule], name: Str, marker: Version, older: [Fate]) -> Bool {
  (any rule in rules { rule.matches(name, marker.tags) })
    and every fate in older { fate.due is not none }
}

// Whether `time` is the first at which a marker has been written, and all that it hides is due.
spec fn is_cleared_at(time: Moment, marker: Version, older: [Fate]) -> Bool {
  time >= marker.created_at
    and (every fate in older { fate.is_due(time) })
    and (time == marker.created_at or any fate in older { fate.due == time })
}

spec fn is_marker_explained(
  fate: Fate,
  rules: [Rule],
  name: Str,
  marker: Version,
  older: [Fate],
) -> Bool {
  match fate.reason {
    :no_rule => fate.due is none and strictest(rules, name, marker.tags) is none
    :hides_versions => fate.due is none
      and strictest(rules, name, marker.tags) is not none
      and any hidden in older { hidden.due is none }
    :hides_nothing(rule) => fate.due is not none
      and strictest(rules, name, marker.tags) is some(found)
      and rule == found.by_age
    :current | :too_few_newer(_, _) | :expired(_, _) => false
  }
}

// The marker of a deleted file goes with the last of the versions behind it.
fn fate_of_marker(rules: [Rule], name: Str, marker: Version, older: [Fate]) -> Fate {
  claim result.is_marker
  claim is_marker_explained(result, rules, name, marker, older)
  claim (result.due is not none) == can_clear(rules, name, marker, older)
  claim if result.due is some(due) { is_cleared_at(due, marker, older) }

  found = strictest(rules, name, marker.tags) else return Fate { is_marker: true, reason: :no_rule }
  var due = marker.created_at
  for fate in older {
    due = max(due, fate.due else return Fate { is_marker: true, reason: :hides_versions })
  }

  Fate { is_marker: true, due, reason: :hides_nothing(found.by_age) }
}

// Whether `fates` are those of the versions in `history`. It leaves no choice in any of them.
pub spec fn is_plan(fates: [Fate], rules: [Rule], name: Str, history: [Version]) -> Bool {
  fates.size == history.size and every i, fate in fates {
    if i == 0 and history[0].replaced_at is none and history[0].content is none {
      fate.is_marker
        and is_marker_explained(fate, rules, name, history[0], fates[1..])
        and (fate.due is not none) == can_clear(rules, name, history[0], fates[1..])
        and if fate.due is some(due) { is_cleared_at(due, history[0], fates[1..]) }
    } else {
      is_right(fate, rules, name, history[i], fates[..i])
        and is_explained(fate, rules, name, history[i], fates[..i])
    }
  }
}

// Returns the fate of each version in `history`, which is newest first. This is the plan that
// claims speak of. The server gets the same fates from a `Planner`.
pub fn fates_of(rules: [Rule], name: Str, history: [Version]) -> List<Fate> {
  claim never panics
  claim is_plan(result, rules, name, history)
  claim result.size == history.size
  claim every i, fate in result { fate.is_marker == (history[i].content is none) }
  claim every i in 1..result.size { is_right(result[i], rules, name, history[i], result[..i]) }

  // Nothing goes unless a rule matches it.
  claim every i, version in history {
    result[i].due is none or any rule in rules { rule.matches(name, version.tags) }
  }

  // A current file never goes, and a deleted file never comes back.
  claim every i, version in history {
    if version.replaced_at is none and result[i].due is some(due) {
      version.content is none and every fate in result { fate.is_due(due) }
    }
  }

  // A deleted file's marker goes if a rule matches it and everything behind it goes, and then it
  // goes with the last of those.
  claim if history.first() is some(newest)
      and newest.replaced_at is none
      and newest.content is none {
    (result[0].due is not none) == can_clear(rules, name, newest, result[1..])
      and if result[0].due is some(due) { is_cleared_at(due, newest, result[1..]) }
  }

  // Every reason is true.
  claim every i, fate in result {
    if i == 0 and history[0].replaced_at is none and history[0].content is none {
      is_marker_explained(fate, rules, name, history[0], result[1..])
    } else {
      is_explained(fate, rules, name, history[i], result[..i])
    }
  }

  var fates = play(rules, name, history)
  if history.first() is some(newest) and newest.is_current() and newest.is_marker() {
    fates[0] = fate_of_marker(rules, name, newest, fates[1..])
  }

  fates
}
