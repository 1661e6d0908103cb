// The stored data, and the ways to change it.
part state_history, state_plans, state_rules, state_soonest, state_walk

import error
import server/saved_state { Tx }
import server/store
import ./deletion { Deletion, deletion_of, once_deleted, overruling_keeper }
import ./matcher { Matcher }
import ./plan { Fate, Planner }
import ./removals { as_removed, delete_time, had_enough_newer, is_due_delete, is_old_enough }
import ./rule { Policy, Rule, Rules }
import ./schedule { Schedule }
import ./version { Content, Name, UploadTags, Version, VersionId, starts_a_name }

pub const admin_role = 1

// Each review reads a file's whole history, and other writers wait for it.
const max_versions_per_name = 100_000

pub type State {
  // By name and id, so that a file's history is together, oldest first.
  pub readonly versions: store.Table<(Text, VersionId), Version, store.InMemory, VersionIndexes> =
    store.Table(),
  pub readonly last_id: VersionId = 0,
  deleted_count: Int = 0,  // How many times a rule has deleted a file.
  pub readonly policy: Policy = Policy { revision: 0, rules: Frozen.of([]) },
  pub schedule: Schedule = Schedule {},
}

pub State is store.Tables

pub const database = saved_state.Database<State>.new()

pub data VersionIndexes { visible_name: store.Index<Text> }

pub VersionIndexes is store.Indexes<(Text, VersionId), Version> {
  fn add_keys(edit self, key: (Text, VersionId), version: Version) {
    if version.is_visible() { @visible_name.add(key.0) }
  }
}

pub fn State.new() -> State { State {} }

// How many versions and markers have ever been removed, since each id was given to one of them.
pub fn State.removed_count(self) -> Int { @last_id - @versions.size() }

// How many deletes and removals cleanup has ever made, which is what a stamp counts.
pub fn State.cleanup_count(self) -> Int { @removed_count() + @deleted_count }

pub spec fn State.has_name(self, name: Str) -> Bool {
  any id: VersionId { @versions.row((name, id)) is not none }
}

// Whether no version of a name comes after `id`.
pub spec fn State.is_newest(self, name: Str, id: VersionId) -> Bool {
  every other: VersionId {
    if @versions.row((name, other)) is not none { other <= id }
  }
}

// Returns the newest version of a name.
pub fn State.current(self, name: Str) -> (VersionId, Version)? {
  claim match result {
    some((id, version)) =>
      identical(@versions.row((name, id)), some(version)) and @is_newest(name, id)
    none => every id: VersionId { @versions.row((name, id)) is none }
  }

  for row in @versions.all().under(name).reversed() { return (row.key().1, row.value()) }
  none
}

// Returns the first name that has a version, and doesn't sort before `start`.
pub fn State.first_name_from(self, start: Str) -> Text? {
  claim if result is some(first) { first >= start and @has_name(first) }
  claim every name: Text, id: VersionId {
    if @versions.row((name, id)) is not none and name >= start {
      result is some(first) and first <= name
    }
  }

  for row in @versions.all().from(start) {
    (name, id) = row.key()
    prove @versions.row((name, id)) is not none
    return name
  }

  none
}

pub fn State.upload(
  edit self,
  name: Name,
  take content: Content,
  take tags: UploadTags,
  now: Moment,
) -> (VersionId, Version) {
  if @versions.count_under(name) >= max_versions_per_name {
    fail error.conflict(code: "too_many_versions")
  }

  version = Version { content, tags, created_at: now }
  (@make_current(name, version), version)
}

// Hides a file behind a marker, which it returns. The marker has the tags of the version that it
// replaces, so that a rule for those tags can clean up both.
pub fn State.delete(edit self, name: Name, now: Moment) -> (VersionId, Version) {
  (_, current) = error.found(@current(name))
  if current.is_marker() { fail error.new(404, code: "deleted") }
  marker = Version { content: none, tags: current.tags, created_at: now, deleted_by_rule: none }
  (@make_current(name, marker), marker)
}

pub spec fn will_delete(
  rules: [Rule],
  rows: SpecMap<(Text, VersionId), Version>,
  name: Str,
) -> Bool {
  opaque
  any id: VersionId {
    rows.get((name, id)) is some(version)
      and (every other: VersionId {
        if rows.has((name, other)) { other <= id }
      })
      and deletion_of(rules, name, version) is not none
  }
}

// Returns the delete that the enabled rules have ahead for a file, or overdue.
pub fn State.next_deletion(self, name: Str) -> Deletion? {
  claim (result is not none) == will_delete(@policy.rules, @versions.contents(), name)
  claim every id: VersionId {
    if @versions.row((name, id)) is some(version) and @is_newest(name, id) {
      result == deletion_of(@policy.rules, name, version)
    }
  }

  (_, current) = try @current(name)
  deletion_of(@policy.rules, name, current)
}

// Whether a delete that was due is all that has happened to the versions since `before`.
spec fn State.has_just_deleted(self, before: State, name: Str, now: Moment) -> Bool {
  before.current(name) is some((id, was))
    and @versions.row((name, @last_id)) is some(marker)
    and before.versions.row((name, @last_id)) is none
    and is_due_delete(@policy.rules, name, was, marker, now)
    and marker.is_current()
    and marker.deleted_by_rule is not none
    and identical(
      @versions.row((name, id)),
      some(Version { ..was, replaced_at: marker.created_at }),
    )
    and (every key: (Text, VersionId) {
      key == (name, id)
        or key == (name, @last_id)
        or identical(@versions.row(key), before.versions.row(key))
    })
    and @versions.size() == before.versions.size() + 1
    and @last_id == before.last_id + 1
    and @deleted_count == before.deleted_count + 1
    and identical(@policy, before.policy)
}

// Deletes a file if the enabled rules say that it's old enough, and returns what it did.
pub fn State.delete_if_due(edit self, name: Str, now: Moment) -> Deletion? {
  spec was = (old self).history(name)
  claim result
    == if (old self).next_deletion(name) is some(next) and next.at <= now {
      some(next)
    } else {
      none
    }

  claim match result {
    some(deletion) => @versions.row((name, @last_id))?.deleted_by_rule == deletion.rule
    none => identical(self, old self)
  }

  // It leaves the file just as the forecast planned it, and every other file as it was.
  claim if result is not none and (old self).is_valid() and (old self).fits_a_list() {
    every i, version in once_deleted(old @policy.rules, name, was.versions) {
      identical(
        @versions.row((name, if i == 0 { @last_id } else { was.ids[i - 1] })),
        some(version),
      )
    }
  }

  claim every key: (Text, VersionId) {
    identical(@versions.row(key), (old @versions).row(key))
      or (key.0 == name and (key.1 == @last_id or (old @versions).row(key) is not none))
  }

  // The store's rules need these.
  claim if (old self).is_valid() { @is_valid() }
  claim @versions.has_same_origin(old @versions)
  claim if result is not none { @has_just_deleted(old self, name, now) }

  (id, current) = try @current(name)
  proof removals.opinions_on_a_delete_agree(@policy.rules, name, current)
  prove if @fits_a_list() {
    was.ids.first() == id and identical(was.versions.first(), some(current))
  }

  deletion = try deletion_of(@policy.rules, name, current)
  if deletion.at > now { return none }
  _ = @make_current(name, deletion.marker_for(current))
  @deleted_count += 1
  deletion
}

fn State.make_current(edit self, name: Str, version: Version) -> VersionId {
  claim if (old self).is_valid() and version.is_current() { @is_valid() }

  if @current(name) is some((id, previous)) {
    @versions.put((name, id), Version { ..previous, replaced_at: version.created_at })
  }

  @last_id += 1
  @versions.insert((name, @last_id), version)
  if @may_need_cleanup(name) { @schedule.request_review(name, version.created_at) }
  @last_id
}

pub fn State.enable(edit self, take rules: Rules, now: Moment) {
  @policy = Policy { revision: @policy.revision + 1, rules: Frozen.of(rules) }
  @schedule.restart_sweep(now)
}

// Whether a name has a marker or a version that's been replaced.
fn State.has_more_than_content(self, name: Str) -> Bool {
  claim result == any id: VersionId {
    @versions.row((name, id)) is some(version) and not version.is_visible()
  }

  for row in @versions.all().under(name) {
    prove identical(@versions.row((name, row.key().1)), some(row.value()))
    if not row.value().is_visible() { return true }
  }

  false
}

pub spec fn may_have_work(
  rules: [Rule],
  rows: SpecMap<(Text, VersionId), Version>,
  name: Str,
) -> Bool {
  opaque
  (any rule in rules { name.starts_with(rule.prefix) }) and any id: VersionId {
    rows.get((name, id)) is some(version)
      and (not version.is_visible() or will_delete(rules, rows, name))
  }
}

// Rules out most files without reading their histories: those outside every rule's prefix, and
// those that only have their current content, if the rules won't delete it.
pub fn State.may_need_cleanup(self, name: Str) -> Bool {
  claim result == may_have_work(@policy.rules, @versions.contents(), name)
  claim not result or @has_name(name)

  @policy.rules.any(rule => name.starts_with(rule.prefix))
    and (@has_more_than_content(name) or @next_deletion(name) is not none)
}

// No file is ruled out if the forecast deletes it, or removes one of its versions.
pub proof fn ruled_out_has_nothing_due(state: State, name: Str) {
  spec versions = state.history(name).versions
  spec ahead = once_deleted(state.policy.rules, name, versions)
  spec fates = plan.fates_of(state.policy.rules, name, ahead)
  claim state.may_need_cleanup(name)
    or (ahead.size == versions.size and every fate in fates { fate.due is none })

  if state.history(name).ids.first() is some(newest) {
    prove state.is_newest(name, newest)
      and identical(state.versions.row((name, newest)), versions.first())
  }
}

// What one cleanup of a file did, and when its next removal is due.
pub data Cleaned { removed: Int, next_due: Moment? }

// Removes up to `limit` of a file's versions that are due. The earliest have to go first, since
// only that leaves the plan for the rest as it was.
pub fn State.clean(edit self, name: Str, now: Moment, limit: Size) -> Cleaned {
  spec was = (old self).history(name)
  spec fates = plan.fates_of(old @policy.rules, name, was.versions)

  // It only removes versions, and only this file's.
  claim identical(self, State { ..old self, versions: @versions })
  claim every key: (Text, VersionId) {
    identical(@versions.row(key), (old @versions).row(key))
      or (key.0 == name and @versions.row(key) is none)
  }

  // Nothing goes before the plan says.
  claim every i, id in was.ids {
    if @versions.row((name, id)) is none { fates[i].is_due(now) }
  }

  // The earliest go first, and the next is the earliest that's left.
  claim every i, id in was.ids {
    if fates[i].due is some(due) {
      if @versions.row((name, id)) is none {
        if result.next_due is some(next) { due <= next }
      } else {
        result.next_due is some(next) and next <= due
      }
    }
  }

  // All that's due goes, up to the limit.
  claim if result.next_due is some(next) { next > now or result.removed == limit }
  claim result.removed == (old @versions).size() - @versions.size() <= limit

  // A current file stays, and a marker only goes along with all that it hides.
  claim every i, id in was.ids {
    if was.versions[i].is_current() and @versions.row((name, id)) is none {
      was.versions[i].is_marker()
        and every other in was.ids { @versions.row((name, other)) is none }
    }
  }

  // The store's rules need these.
  claim if (old self).is_valid() { @is_valid() }
  claim @versions.has_same_origin(old @versions)
  claim every id: VersionId {
    if (old @versions).row((name, id)) is some(version) and @versions.row((name, id)) is none {
      is_old_enough(old @policy.rules, name, version, now)
        and if version.is_current() {
          version.is_marker() and every other: VersionId { @versions.row((name, other)) is none }
        }
    }
  }

  removals = @first_removals(name, limit + 1)  // The one after a full batch is the next due.
  for removed, (due, id) in removals {
    invariant @versions.has_same_origin(old @versions)
    invariant every k in 0..removed {
      removals[k].0 <= now and @versions.row((name, removals[k].1)) is none
    }

    invariant every key: (Text, VersionId) {
      identical(@versions.row(key), (old @versions).row(key))
        or (key.0 == name
          and @versions.row(key) is none
          and any k in 0..removed { removals[k].1 == key.1 })
    }

    if due > now or removed == limit { return Cleaned { removed, next_due: due } }
    @versions.remove((name, id))
  }

  Cleaned { removed: removals.size, next_due: none }
}
