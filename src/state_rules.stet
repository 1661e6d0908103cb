// The rules that every change to the stored data has to pass.
part of state

// What the plan takes for granted: a name's newest version is current, and no other is.
pub spec fn State.is_valid(self) -> Bool {
  every name: Text, id: VersionId {
    if @versions.row((name, id)) is some(version) {
      id <= @last_id and version.is_current() == @is_newest(name, id)
    }
  }
}

pub proof fn new_state_is_valid() { claim State {}.is_valid() }

// Whether the version that was a name's newest in `before` has stopped being current, unless it's
// still the newest.
fn State.has_replaced(self, before: State, name: Str, newest: VersionId) -> Bool {
  (id, _) = before.current(name) else return true
  id == newest or not (@versions.get((name, id)) is some(previous) and previous.is_current())
}

// Whether the last version to be written since `before` is a rule's marker on a name, dated `time`.
fn State.has_deleted_at(self, before: State, name: Str, time: Moment?) -> Bool {
  @last_id > before.last_id
    and @versions.get((name, @last_id)) is some(marker)
    and marker.deleted_by_rule is not none
    and time == marker.created_at
}

fn is_cleanup(old_version: Version?, new_version: Version?) -> Bool {
  new_version is none or is_rule_delete(old_version, new_version)
}

fn is_rule_delete(old_version: Version?, new_version: Version?) -> Bool {
  old_version is none and new_version is some(marker) and marker.deleted_by_rule is not none
}

// Whether a version has gone since `before`, or a rule has added a marker.
pub fn State.has_cleaned_since(self, before: State) -> Bool {
  claim every key: (Text, VersionId) {
    if @versions.has_same_origin(before.versions)
        and (before.versions.row(key) is none) != (@versions.row(key) is none)
        and is_cleanup(before.versions.row(key), @versions.row(key)) {
      result
    }
  }

  not @versions.all_changes(
    before.versions,
    (_, old_version, new_version) => not is_cleanup(old_version, new_version),
  )
}

// Each of these is checked on every change. One that has a `proved require` is also proved of
// every route and job.
pub State is saved_state.Stored {
  keeps_files = true

  fn rules(before: State, after: State, edit tx: Tx) {
    State { versions, last_id, deleted_count: _, policy, schedule } = after

    // Changing the rules.
    is_same_policy = policy == before.policy
    kept_admin_only = tx.keeps_rule(
      "only an administrator changes the rules",
      is_same_policy or tx.role >= admin_role,
    )
    proved require kept_admin_only

    kept_revision = tx.keeps_rule(
      "each change to the rules takes the next revision",
      is_same_policy or policy.revision == before.policy.revision + 1,
    )
    proved require kept_revision

    // Rules that were stored before this was asked of them may stay.
    kept_prefixes = tx.keeps_rule(
      "some name starts with each new rule's prefix",
      is_same_policy or policy.rules.all(rule => starts_a_name(rule.prefix)),
    )
    proved require kept_prefixes

    kept_sweep = tx.keeps_rule(
      "new rules start a sweep of every file",
      is_same_policy or schedule.sweep.get("") == tx.now,
    )
    proved require kept_sweep

    // Writing versions.
    has_new_ids = versions.all_changes(before.versions, ((_, id), old_version, new_version) => {
      old_version is not none or new_version is none or before.last_id < id <= last_id
    })

    kept_ids = tx.keeps_rule("an id is never reused", has_new_ids and before.last_id <= last_id)
    proved require kept_ids

    has_true_times = versions.all_changes(
      before.versions,
      ((name, _), old_version, new_version) => {
        written = new_version else return true
        (old_version is not none
            or written.created_at == tx.now
            or written.deleted_by_rule is not none)
          and (written.is_current()
            or written.replaced_at == tx.now
            or (old_version is not none
              and after.has_deleted_at(before, name, written.replaced_at)))
      },
    )

    kept_times =
      tx.keeps_rule("a version has the times of its write, and of the next", has_true_times)
    proved require kept_times

    // The one exception to those is a rule's delete, which has the time that it was due.
    deletes_when_due = versions.all_changes(
      before.versions,
      ((name, _), old_version, new_version) => {
        marker = new_version else return true
        if not is_rule_delete(old_version, new_version) { return true }
        (id, hidden) = before.current(name) else return false
        is_due_delete(before.policy.rules, name, hidden, marker, tx.now)
          and not (versions.get((name, id)) is some(left) and left.replaced_at != marker.created_at)
      },
    )

    kept_deletes =
      tx.keeps_rule("a rule only deletes a file once it's old enough for all", deletes_when_due)
    proved require kept_deletes

    is_reviewed = versions.all_changes(before.versions, ((name, _), _, new_version) => {
      new_version is none or schedule.reviews_soon(name, tx.now) or not after.may_need_cleanup(name)
    })

    kept_review = tx.keeps_rule("a write that may need cleanup gets a review", is_reviewed)
    proved require kept_review

    is_unchanged = versions.all_changes(before.versions, (_, old_version, new_version) => {
      was = old_version else return true
      edited = new_version else return true
      was == edited or was == Version { ..edited, replaced_at: none }
    })

    tx.guard_rule("a version only changes by being replaced, once", is_unchanged)

    has_one_current = versions.all_changes(before.versions, ((name, id), _, new_version) => {
      written = new_version else return true
      (newest, _) = after.current(name) else return false
      written.is_current() == (id == newest) and after.has_replaced(before, name, newest)
    })

    tx.guard_rule("a name's newest version is its only current one", has_one_current)

    // Removing versions.
    follows_rules = versions.all_changes(before.versions, ((name, _), old_version, new_version) => {
      was = old_version else return true
      new_version is not none
        or is_old_enough(
          before.policy.rules,
          name,
          as_removed(before.policy.rules, name, was),
          tx.now,
        )
    })

    kept_age =
      tx.keeps_rule("a version only goes under a rule, once it's old enough for all", follows_rules)
    proved require kept_age

    tx.guard_rule(
      "a version only goes if it has enough newer ones for every rule",
      had_enough_newer(before, after),
    )

    stamp_moves = after.cleanup_count() > before.cleanup_count()
    kept_stamp_moves = tx.keeps_rule(
      "every removal and every rule's delete moves the stamp on",
      versions.all_changes(
        before.versions,
        (_, old_version, new_version) => stamp_moves or not is_cleanup(old_version, new_version),
      ),
    )
    proved require kept_stamp_moves

    kept_stamp_stays = tx.keeps_rule(
      "the stamp only changes when versions go or a rule deletes, and never goes back",
      after.cleanup_count() == before.cleanup_count()
        or (stamp_moves
          and (versions.size() < before.versions.size() or after.has_cleaned_since(before))),
    )
    proved require kept_stamp_stays

    shows_same = versions.all_changes(before.versions, ((name, _), old_version, new_version) => {
      was = old_version else return true
      new_version is not none
        or not was.is_current()
        or (was.is_marker() and after.current(name) is none)
        or (delete_time(before.policy.rules, name, was) is some(time)
          and time <= tx.now
          and (after.current(name) is none or after.has_deleted_at(before, name, time)))
    })

    tx.guard_rule("a removal never changes what a name shows, unless a delete was due", shows_same)

    // A new store is valid, so by induction every store is.
    if not tx.skips_proof {
      proved require if before.is_valid() { after.is_valid() }
      proved require if before.is_valid() { is_unchanged }
      proved require if before.is_valid() { has_one_current }
      proved require if before.is_valid() { shows_same }
    }
  }
}
