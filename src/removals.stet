// A second opinion on the files that cleanup deletes, and the versions that a change removes. It
// doesn't use the plan or `deletion_of`, so that a slip there can't lose data.
import ./deletion { deletion_of }
import ./rule { Rule }
import ./state { State }
import ./version { Version, VersionId }

spec fn allows_delete(rule: Rule, version: Version, time: Moment) -> Bool {
  rule.delete_after_seconds is some(seconds)
    and version.created_at + Duration.from_seconds(seconds) <= time
}

// Returns the first moment that every matching rule lets a file's content be deleted, if any does.
pub fn delete_time(rules: [Rule], name: Str, version: Version) -> Moment? {
  claim every time: Moment {
    (result is some(first) and first <= time)
      == (version.is_visible()
        and (any rule in rules { rule.matches(name, version.tags) })
        and every rule in rules {
          if rule.matches(name, version.tags) { allows_delete(rule, version, time) }
        })
  }

  if not version.is_visible() { return none }
  var latest: Moment? = none
  for at, rule in rules {
    invariant (latest is none)
      == every earlier in rules[..at] { not earlier.matches(name, version.tags) }

    if not rule.matches(name, version.tags) { continue }
    due = version.created_at + Duration.from_seconds(try rule.delete_after_seconds)
    latest = max(due, latest else due)
  }

  latest
}

// Whether `marker` may hide `hidden` by now. It has to be dated when the delete was due, and name a
// rule that made it wait until then.
pub fn is_due_delete(
  rules: [Rule],
  name: Str,
  hidden: Version,
  marker: Version,
  now: Moment,
) -> Bool {
  marker.is_marker()
    and marker.created_at <= now
    and delete_time(rules, name, hidden) == marker.created_at
    and rules.any(
      rule => marker.deleted_by_rule == rule.name
        and delete_time([rule], name, hidden) == marker.created_at
    )
}

pub proof fn opinions_on_a_delete_agree(rules: [Rule], name: Str, version: Version) {
  claim delete_time(rules, name, version) == deletion_of(rules, name, version)?.at
  claim every now: Moment {
    if deletion_of(rules, name, version) is some(deletion) and deletion.at <= now {
      is_due_delete(rules, name, version, deletion.marker_for(version), now)
    }
  }

  if deletion_of(rules, name, version) is some(deletion) {
    prove delete_time(rules, name, version) is some(first) and first <= deletion.at
  }

  if delete_time(rules, name, version) is some(first) {
    prove every rule in rules {
      if rule.matches(name, version.tags) { allows_delete(rule, version, first) }
    }

    prove deletion_of(rules, name, version) is some(deletion) and deletion.at <= first
  }
}

// One change may delete a file and remove its content. That counts as replaced when it was deleted.
pub fn as_removed(rules: [Rule], name: Str, version: Version) -> Version {
  Version { ..version, replaced_at: version.replaced_at else delete_time(rules, name, version) }
}

pub fn is_old_enough(rules: [Rule], name: Str, version: Version, now: Moment) -> Bool {
  claim result
    == ((any rule in rules { rule.matches(name, version.tags) }) and every rule in rules {
      if rule.matches(name, version.tags) and version.replaced_at is some(time) {
        now >= time + Duration.from_seconds(rule.min_age_seconds)
      }
    })

  var is_matched = false
  for rule in rules {
    if not rule.matches(name, version.tags) { continue }
    if version.replaced_at is some(time)
        and now < time + Duration.from_seconds(rule.min_age_seconds) {
      return false
    }

    is_matched = true
  }

  is_matched
}

// A replaced version that's been removed. Its `turn` is when it became old enough for every rule.
data Removal { id: VersionId, is_marker: Bool, turn: Moment, newer_needed: Size = 0 }

fn Removal.new(
  rules: [Rule],
  name: Str,
  id: VersionId,
  version: Version,
  replaced_at: Moment,
) -> Removal {
  var removal = Removal { id, is_marker: version.is_marker(), turn: replaced_at }
  for rule in rules {
    if not rule.matches(name, version.tags) { continue }
    removal.turn = max(removal.turn, replaced_at + Duration.from_seconds(rule.min_age_seconds))
    removal.newer_needed = max(removal.newer_needed, rule.min_newer_versions)
  }

  removal
}

// Whether each replaced version that a change removed had as many newer ones as every rule needs.
pub fn had_enough_newer(before: State, after: State) -> Bool {
  var by_name = Map<Text, List<Removal>>()
  _ = after.versions.all_changes(before.versions, ((name, id), old_version, new_version) => {
    if new_version is none
        and old_version is some(was)
        and as_removed(before.policy.rules, name, was).replaced_at is some(time) {
      by_name.get_or_insert(name, []).push(Removal(before.policy.rules, name, id, was, time))
    }

    true
  })

  by_name.all((name, removals) => file_had_enough_newer(after, name, removals))
}

// Cleanup that runs late removes several versions at once. So besides those that are left, one
// that went in the same change counts if its turn came later.
fn file_had_enough_newer(after: State, name: Str, removals: [Removal]) -> Bool {
  most_needed = removals.map(removal => removal.newer_needed).max() else return true
  var left = List<VersionId>()  // The newest that have content, and only as many as could matter.
  for row in after.versions.all().under(name).reversed() {
    if left.size == most_needed { break }
    if not row.value().is_marker() { left.push(row.key().1) }
  }

  removals.all(removal => {
    missing = removal.newer_needed - left.partition_point(id => id > removal.id)
    missing <= 0
      or missing <= removals.count(
        other => other.id > removal.id and not other.is_marker and other.turn > removal.turn
      )
  })
}
