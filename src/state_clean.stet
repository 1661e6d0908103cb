// Removes the versions of a file that are due. Nothing else takes a version out of the store.
part of state

// What one cleanup of a file did, and when its next removal is due.
pub data Cleaned { removed: Int, next_due: Moment? }

// Removes up to `limit` of a file's versions that are due. The earliest have to go first, since
// only that leaves the plan for the rest as it was.
pub fn State.clean(edit self, name: Str, now: Moment, limit: Size) -> Cleaned {
  spec was = (old self).history(name)
  spec fates = plan.fates_of(old @policy.rules, name, was.versions)

  // It only removes versions, and only this file's.
  claim identical(self, State { ..old self, versions: @versions })
  claim every key: (Text, VersionId) {
    identical(@versions.row(key), (old @versions).row(key))
      or (key.0 == name and @versions.row(key) is none)
  }

  // Nothing goes before the plan says.
  claim every i, id in was.ids {
    if @versions.row((name, id)) is none { fates[i].is_due(now) }
  }

  // The earliest go first, and the next is the earliest that's left.
  claim every i, id in was.ids {
    if fates[i].due is some(due) {
      if @versions.row((name, id)) is none {
        if result.next_due is some(next) { due <= next }
      } else {
        result.next_due is some(next) and next <= due
      }
    }
  }

  // All that's due goes, up to the limit.
  claim if result.next_due is some(next) { next > now or result.removed == limit }
  claim result.removed == (old @versions).size() - @versions.size() <= limit

  // A current file stays, and a marker only goes along with all that it hides.
  claim every i, id in was.ids {
    if was.versions[i].is_current() and @versions.row((name, id)) is none {
      was.versions[i].is_marker()
        and every other in was.ids { @versions.row((name, other)) is none }
    }
  }

  // The store's rules need these.
  claim if (old self).is_valid() { @is_valid() }
  claim @versions.has_same_origin(old @versions)
  claim every id: VersionId {
    if (old @versions).row((name, id)) is some(version) and @versions.row((name, id)) is none {
      is_old_enough(old @policy.rules, name, version, now)
        and if version.is_current() {
          version.is_marker() and every other: VersionId { @versions.row((name, other)) is none }
        }
    }
  }

  removals = @first_removals(name, limit + 1)  // The one after a full batch is the next due.
  for removed, (due, id) in removals {
    invariant @versions.has_same_origin(old @versions)
    invariant every k in 0..removed {
      removals[k].0 <= now and @versions.row((name, removals[k].1)) is none
    }

    invariant every key: (Text, VersionId) {
      identical(@versions.row(key), (old @versions).row(key))
        or (key.0 == name
          and @versions.row(key) is none
          and any k in 0..removed { removals[k].1 == key.1 })
    }

    if due > now or removed == limit { return Cleaned { removed, next_due: due } }
    @versions.remove((name, id))
  }

  Cleaned { removed: removals.size, next_due: none }
}
