// The rules that every change to the stored data has to pass.
part of state

// What the plan takes for granted: a name's newest version is current, and no other is.
pub spec fn State.is_valid(self) -> Bool {
  every name: Text, id: VersionId {
    if @versions.row((name, id)) is some(version) {
      id <= @last_id and version.is_current() == @is_newest(name, id)
    }
  }
}

pub proof fn new_state_is_valid() { claim State {}.is_valid() }

// Each of these is checked on every change. One that has a `proved require` is also proved of
// every route and job.
pub State is saved_state.Stored {
  keeps_files = true

  fn rules(before: State, after: State, edit tx: Tx) {
    // A new field won't build until it's named here, as a reminder to give it rules.
    State { versions: _, last_id: _, deleted_count: _, policy: _, schedule: _ } = after
    is_same_policy = after.policy == before.policy
    change = Change { before, after, now: tx.now, role: tx.role, is_same_policy }

    // Changing the rules.
    kept_admin = tx.keeps_rule("only an administrator changes the rules", change.has_the_role())
    proved require kept_admin

    kept_revision = tx.keeps_rule(
      "each change to the rules takes the next revision",
      change.takes_next_revision(),
    )
    proved require kept_revision

    kept_prefixes =
      tx.keeps_rule("some name starts with each new rule's prefix", change.has_valid_prefixes())
    proved require kept_prefixes

    kept_sweep = tx.keeps_rule("new rules start a sweep of every file", change.starts_a_sweep())
    proved require kept_sweep

    // Writing versions.
    kept_ids = tx.keeps_rule("an id is never reused", change.has_new_ids())
    proved require kept_ids

    kept_times = tx.keeps_rule(
      "a version has the times of its write, and of the next",
      change.has_true_times(),
    )
    proved require kept_times

    kept_deletes = tx.keeps_rule(
      "a rule only deletes a file once it's old enough for all",
      change.deletes_when_due(),
    )
    proved require kept_deletes

    kept_review = tx.keeps_rule("a write that may need cleanup gets a review", change.is_reviewed())
    proved require kept_review

    only_replaces = change.only_replaces()
    tx.guard_rule("a version only changes by being replaced, once", only_replaces)
    has_one_current = change.has_one_current()
    tx.guard_rule("a name's newest version is its only current one", has_one_current)

    // Removing versions.
    kept_age = tx.keeps_rule(
      "a version only goes under a rule, once it's old enough for all",
      change.removes_when_old(),
    )
    proved require kept_age

    tx.guard_rule(
      "a version only goes if it has enough newer ones for every rule",
      had_enough_newer(before, after),
    )
    shows_same = change.shows_same()
    tx.guard_rule("a removal never changes what a name shows, unless a delete was due", shows_same)

    // The stamp.
    kept_stamp_moves = tx.keeps_rule(
      "every removal and every rule's delete moves the stamp on",
      change.stamps_all_cleanup(),
    )
    proved require kept_stamp_moves

    kept_stamp_stays = tx.keeps_rule(
      "the stamp only changes when versions go or a rule deletes, and never goes back",
      change.stamps_only_cleanup(),
    )
    proved require kept_stamp_stays

    // A new store is valid, so by induction every store is.
    if not tx.skips_proof {
      proved require if before.is_valid() { after.is_valid() }
      proved require if before.is_valid() { only_replaces }
      proved require if before.is_valid() { has_one_current }
      proved require if before.is_valid() { shows_same }
    }
  }
}

// One change to the store. Each rule is a method, which says whether the change keeps it.
type Change { before: read State, after: read State, now: Moment, role: Int, is_same_policy: Bool }

fn Change.has_the_role(self) -> Bool { @is_same_policy or @role >= admin_role }

fn Change.takes_next_revision(self) -> Bool {
  @is_same_policy or @after.policy.revision == @before.policy.revision + 1
}

// Rules that were stored before this was asked of them may stay.
fn Change.has_valid_prefixes(self) -> Bool {
  @is_same_policy or @after.policy.rules.all(rule => starts_a_name(rule.prefix))
}

fn Change.starts_a_sweep(self) -> Bool { @is_same_policy or @after.schedule.sweep.get("") == @now }

fn Change.has_new_ids(self) -> Bool {
  if @after.last_id < @before.last_id { return false }
  @after.versions.all_changes(@before.versions, ((_, id), old_version, new_version) => {
    old_version is not none or new_version is none or @before.last_id < id <= @after.last_id
  })
}

// The one exception is a rule's delete, whose time is left to `deletes_when_due`.
fn Change.has_true_times(self) -> Bool {
  @after.versions.all_changes(@before.versions, ((name, _), old_version, new_version) => {
    written = new_version else return true
    (old_version is not none or written.created_at == @now or written.deleted_by_rule is not none)
      and (written.is_current()
        or written.replaced_at == @now
        or (old_version is not none and @after.has_deleted_at(@before, name, written.replaced_at)))
  })
}

fn Change.deletes_when_due(self) -> Bool {
  @after.versions.all_changes(@before.versions, ((name, _), old_version, new_version) => {
    marker = new_version else return true
    if not is_rule_delete(old_version, new_version) { return true }
    (id, hidden) = @before.current(name) else return false
    is_due_delete(@before.policy.rules, name, hidden, marker, @now)
      and not (@after.versions.get((name, id)) is some(left)
        and left.replaced_at != marker.created_at)
  })
}

fn Change.is_reviewed(self) -> Bool {
  @after.versions.all_changes(@before.versions, ((name, _), _, new_version) => {
    new_version is none
      or @after.schedule.reviews_soon(name, @now)
      or not @after.may_need_cleanup(name)
  })
}

fn Change.only_replaces(self) -> Bool {
  @after.versions.all_changes(@before.versions, (_, old_version, new_version) => {
    was = old_version else return true
    edited = new_version else return true
    was == edited or was == Version { ..edited, replaced_at: none }
  })
}

fn Change.has_one_current(self) -> Bool {
  @after.versions.all_changes(@before.versions, ((name, id), _, new_version) => {
    written = new_version else return true
    (newest, _) = @after.current(name) else return false
    written.is_current() == (id == newest) and @after.has_replaced(@before, name, newest)
  })
}

fn Change.removes_when_old(self) -> Bool {
  rules = @before.policy.rules
  @after.versions.all_changes(@before.versions, ((name, _), old_version, new_version) => {
    was = old_version else return true
    new_version is not none or is_old_enough(rules, name, as_removed(rules, name, was), @now)
  })
}

fn Change.shows_same(self) -> Bool {
  @after.versions.all_changes(@before.versions, ((name, _), old_version, new_version) => {
    was = old_version else return true
    new_version is not none
      or not was.is_current()
      or (was.is_marker() and @after.current(name) is none)
      or (delete_time(@before.policy.rules, name, was) is some(time)
        and time <= @now
        and (@after.current(name) is none or @after.has_deleted_at(@before, name, time)))
  })
}

fn Change.moves_stamp(self) -> Bool { @after.cleanup_count() > @before.cleanup_count() }

fn Change.stamps_all_cleanup(self) -> Bool {
  stamp_moves = @moves_stamp()
  @after.versions.all_changes(@before.versions, (_, old_version, new_version) => {
    stamp_moves or not is_cleanup(old_version, new_version)
  })
}

fn Change.stamps_only_cleanup(self) -> Bool {
  @after.cleanup_count() == @before.cleanup_count()
    or (@moves_stamp()
      and (@after.versions.size() < @before.versions.size() or @after.has_cleaned_since(@before)))
}

// Whether the version that was a name's newest in `before` has stopped being current, unless it's
// still the newest.
fn State.has_replaced(self, before: State, name: Str, newest: VersionId) -> Bool {
  (id, _) = before.current(name) else return true
  id == newest or not (@versions.get((name, id)) is some(previous) and previous.is_current())
}

// Whether the last version to be written since `before` is a rule's marker on a name, dated `time`.
fn State.has_deleted_at(self, before: State, name: Str, time: Moment?) -> Bool {
  @last_id > before.last_id
    and @versions.get((name, @last_id)) is some(marker)
    and marker.deleted_by_rule is not none
    and time == marker.created_at
}

fn is_cleanup(old_version: Version?, new_version: Version?) -> Bool {
  new_version is none or is_rule_delete(old_version, new_version)
}

fn is_rule_delete(old_version: Version?, new_version: Version?) -> Bool {
  old_version is none and new_version is some(marker) and marker.deleted_by_rule is not none
}

// Whether a version has gone since `before`, or a rule has added a marker.
pub fn State.has_cleaned_since(self, before: State) -> Bool {
  claim every key: (Text, VersionId) {
    if @versions.has_same_origin(before.versions)
        and (before.versions.row(key) is none) != (@versions.row(key) is none)
        and is_cleanup(before.versions.row(key), @versions.row(key)) {
      result
    }
  }

  not @versions.all_changes(
    before.versions,
    (_, old_version, new_version) => not is_cleanup(old_version, new_version),
  )
}
