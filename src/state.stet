// The stored tables, and how to look a file up in them. The parts change the tables and plan from
// them, and state_rules has what every change has to pass.
part state_writes, state_deletes, state_clean, state_rules
part state_filter, state_history, state_walk, state_plans, state_soonest

import error
import server/saved_state { Tx }
import server/store
import ./deletion { Deletion, deletion_of, once_deleted, overruling_keeper }
import ./matcher { Matcher }
import ./plan { Fate, Planner }
import ./removals { as_removed, delete_time, had_enough_newer, is_due_delete, is_old_enough }
import ./rule { Policy, Rule, Rules }
import ./schedule { Schedule }
import ./version { Content, Name, UploadTags, Version, VersionId, starts_a_name }

pub const admin_role = 1

pub type State {
  // By name and id, so that a file's history is together, oldest first.
  pub readonly versions: store.Table<(Text, VersionId), Version, store.InMemory, VersionIndexes> =
    store.Table(),
  pub readonly last_id: VersionId = 0,
  deleted_count: Int = 0,  // How many times a rule has deleted a file.
  pub readonly policy: Policy = Policy { revision: 0, rules: Frozen.of([]) },
  pub schedule: Schedule = Schedule {},
}

pub State is store.Tables

pub const database = saved_state.Database<State>.new()

pub data VersionIndexes { visible_name: store.Index<Text> }

pub VersionIndexes is store.Indexes<(Text, VersionId), Version> {
  fn add_keys(edit self, key: (Text, VersionId), version: Version) {
    if version.is_visible() { @visible_name.add(key.0) }
  }
}

pub fn State.new() -> State { State {} }

// How many versions and markers have ever been removed, since each id was given to one of them.
pub fn State.removed_count(self) -> Int { @last_id - @versions.size() }

// How many deletes and removals cleanup has ever made, which is what a stamp counts.
pub fn State.cleanup_count(self) -> Int { @removed_count() + @deleted_count }

pub spec fn State.has_name(self, name: Str) -> Bool {
  any id: VersionId { @versions.row((name, id)) is not none }
}

// Whether no version of a name comes after `id`.
pub spec fn State.is_newest(self, name: Str, id: VersionId) -> Bool {
  every other: VersionId {
    if @versions.row((name, other)) is not none { other <= id }
  }
}

// Returns the newest version of a name.
pub fn State.current(self, name: Str) -> (VersionId, Version)? {
  claim match result {
    some((id, version)) =>
      identical(@versions.row((name, id)), some(version)) and @is_newest(name, id)
    none => every id: VersionId { @versions.row((name, id)) is none }
  }

  for row in @versions.all().under(name).reversed() { return (row.key().1, row.value()) }
  none
}

// Returns the first name that has a version, and doesn't sort before `start`.
pub fn State.first_name_from(self, start: Str) -> Text? {
  claim if result is some(first) { first >= start and @has_name(first) }
  claim every name: Text, id: VersionId {
    if @versions.row((name, id)) is not none and name >= start {
      result is some(first) and first <= name
    }
  }

  for row in @versions.all().from(start) {
    (name, id) = row.key()
    prove @versions.row((name, id)) is not none
    return name
  }

  none
}

// Returns the first name that has a version, and sorts after `previous`.
pub fn State.first_name_after(self, previous: Str) -> Text? {
  claim if result is some(first) { first > previous and @has_name(first) }
  claim every name: Text, id: VersionId {
    if @versions.row((name, id)) is not none and name > previous {
      result is some(first) and first <= name
    }
  }

  prove every other: Text {
    if other > previous { other >= "{previous}\0" }
  } by {
    nothing_sorts_between(previous.bytes, other.bytes)
  }

  @first_name_from("{previous}\0")
}

// So going on from a name and a zero byte skips no other name.
proof fn nothing_sorts_between(name: [u8], other: [u8]) {
  claim if name.less(other) { not other.less(name + [0]) }
}
