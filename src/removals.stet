// A second opinion on the files that cleanup deletes, and the versions that a change removes. It
// doesn't use the plan or `deletion_of`, so that a slip there can't lose data.
import ./rule { Rule }
import ./state { State }
import ./version { Version, VersionId }

// Whether every rule that matches `hidden` lets `marker` hide it by now. The marker has to name one
// that made it wait until just that moment.
pub fn is_due_delete(
  rules: [Rule],
  name: Str,
  hidden: Version,
  marker: Version,
  now: Moment,
) -> Bool {
  claim result
    == (hidden.is_visible()
      and marker.is_marker()
      and marker.created_at <= now
      and (every rule in rules {
        if rule.matches(name, hidden.tags) {
          rule.delete_after_seconds is some(seconds)
            and hidden.created_at + Duration.from_seconds(seconds) <= marker.created_at
        }
      })
      and any rule in rules {
        rule.matches(name, hidden.tags)
          and marker.deleted_by_rule == rule.name
          and rule.delete_after_seconds is some(seconds)
          and hidden.created_at + Duration.from_seconds(seconds) == marker.created_at
      })

  if not hidden.is_visible() or not marker.is_marker() or marker.created_at > now { return false }
  var is_named = false
  for rule in rules {
    if not rule.matches(name, hidden.tags) { continue }
    due = hidden.created_at + Duration.from_seconds(rule.delete_after_seconds else return false)
    if due > marker.created_at { return false }
    if due == marker.created_at and marker.deleted_by_rule == rule.name { is_named = true }
  }

  is_named
}

pub fn is_old_enough(rules: [Rule], name: Str, version: Version, now: Moment) -> Bool {
  claim result
    == ((any rule in rules { rule.matches(name, version.tags) }) and every rule in rules {
      if rule.matches(name, version.tags) and version.replaced_at is some(time) {
        now >= time + Duration.from_seconds(rule.min_age_seconds)
      }
    })

  var is_matched = false
  for rule in rules {
    if not rule.matches(name, version.tags) { continue }
    if version.replaced_at is some(time)
        and now < time + Duration.from_seconds(rule.min_age_seconds) {
      return false
    }

    is_matched = true
  }

  is_matched
}

// A replaced version that's been removed. Its `turn` is when it became old enough for every rule.
data Removal { id: VersionId, is_marker: Bool, turn: Moment, newer_needed: Size = 0 }

fn Removal.new(
  rules: [Rule],
  name: Str,
  id: VersionId,
  version: Version,
  replaced_at: Moment,
) -> Removal {
  var removal = Removal { id, is_marker: version.is_marker(), turn: replaced_at }
  for rule in rules {
    if not rule.matches(name, version.tags) { continue }
    removal.turn = max(removal.turn, replaced_at + Duration.from_seconds(rule.min_age_seconds))
    removal.newer_needed = max(removal.newer_needed, rule.min_newer_versions)
  }

  removal
}

// Whether each replaced version that a change removed had as many newer ones as every rule needs.
pub fn had_enough_newer(before: State, after: State) -> Bool {
  var by_name = Map<Text, List<Removal>>()
  _ = after.versions.all_changes(before.versions, ((name, id), old_version, new_version) => {
    if new_version is none and old_version is some(was) and was.replaced_at is some(time) {
      by_name.get_or_insert(name, []).push(Removal(before.policy.rules, name, id, was, time))
    }

    true
  })

  by_name.all((name, removals) => file_had_enough_newer(after, name, removals))
}

// Cleanup that runs late removes several versions at once. So besides those that are left, one
// that went in the same change counts if its turn came later.
fn file_had_enough_newer(after: State, name: Str, removals: [Removal]) -> Bool {
  most_needed = removals.map(removal => removal.newer_needed).max() else return true
  var left = List<VersionId>()  // The newest that have content, and only as many as could matter.
  for row in after.versions.all().under(name).reversed() {
    if left.size == most_needed { break }
    if not row.value().is_marker() { left.push(row.key().1) }
  }

  removals.all(removal => {
    missing = removal.newer_needed - left.partition_point(id => id > removal.id)
    missing <= 0
      or missing <= removals.count(
        other => other.id > removal.id and not other.is_marker and other.turn > removal.turn
      )
  })
}
