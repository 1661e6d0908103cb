// The deletes that rules make, each of which hides an old file behind a marker.
part of state

pub spec fn will_delete(
  rules: [Rule],
  rows: SpecMap<(Text, VersionId), Version>,
  name: Str,
) -> Bool {
  opaque
  any id: VersionId {
    rows.get((name, id)) is some(version)
      and (every other: VersionId {
        if rows.has((name, other)) { other <= id }
      })
      and deletion_of(rules, name, version) is not none
  }
}

// Returns the delete that the enabled rules have ahead for a file, or overdue.
pub fn State.next_deletion(self, name: Str) -> Deletion? {
  claim (result is not none) == will_delete(@policy.rules, @versions.contents(), name)
  claim every id: VersionId {
    if @versions.row((name, id)) is some(version) and @is_newest(name, id) {
      result == deletion_of(@policy.rules, name, version)
    }
  }

  (_, current) = try @current(name)
  deletion_of(@policy.rules, name, current)
}

// Whether a delete that was due is all that has happened to the versions since `before`.
spec fn State.has_just_deleted(self, before: State, name: Str, now: Moment) -> Bool {
  before.current(name) is some((id, was))
    and @versions.row((name, @last_id)) is some(marker)
    and before.versions.row((name, @last_id)) is none
    and is_due_delete(@policy.rules, name, was, marker, now)
    and marker.is_current()
    and marker.deleted_by_rule is not none
    and identical(
      @versions.row((name, id)),
      some(Version { ..was, replaced_at: marker.created_at }),
    )
    and (every key: (Text, VersionId) {
      key == (name, id)
        or key == (name, @last_id)
        or identical(@versions.row(key), before.versions.row(key))
    })
    and @versions.size() == before.versions.size() + 1
    and @last_id == before.last_id + 1
    and @deleted_count == before.deleted_count + 1
    and identical(@policy, before.policy)
}

// Deletes a file if the enabled rules say that it's old enough, and returns what it did.
pub fn State.delete_if_due(edit self, name: Str, now: Moment) -> Deletion? {
  spec was = (old self).history(name)
  claim result
    == if (old self).next_deletion(name) is some(next) and next.at <= now {
      some(next)
    } else {
      none
    }

  claim match result {
    some(deletion) => @versions.row((name, @last_id))?.deleted_by_rule == deletion.rule
    none => identical(self, old self)
  }

  // It leaves the file just as the forecast planned it, and every other file as it was.
  claim if result is not none and (old self).is_valid() and (old self).fits_a_list() {
    every i, version in once_deleted(old @policy.rules, name, was.versions) {
      identical(
        @versions.row((name, if i == 0 { @last_id } else { was.ids[i - 1] })),
        some(version),
      )
    }
  }

  claim every key: (Text, VersionId) {
    identical(@versions.row(key), (old @versions).row(key))
      or (key.0 == name and (key.1 == @last_id or (old @versions).row(key) is not none))
  }

  // The store's rules need these.
  claim if (old self).is_valid() { @is_valid() }
  claim @versions.has_same_origin(old @versions)
  claim if result is not none { @has_just_deleted(old self, name, now) }

  (id, current) = try @current(name)
  proof removals.opinions_on_a_delete_agree(@policy.rules, name, current)
  prove if @fits_a_list() {
    was.ids.first() == id and identical(was.versions.first(), some(current))
  }

  deletion = try deletion_of(@policy.rules, name, current)
  if deletion.at > now { return none }
  _ = @make_current(name, deletion.marker_for(current))
  @deleted_count += 1
  deletion
}
