// The background work that applies the enabled rules. It has four jobs, and each step of one is a
// change to the store.
//
// - A review removes what's due of one file, and schedules that file's next review or its delete.
// - A delete hides one file that's old enough, and asks for a review if anything is left to do.
// - The sweep asks for a review of each file that may need one, after the rules change.
// - The rescue goes ahead of a sweep that hasn't ended, and runs the review or the delete of each
//   file that has a removal due. On a full server, that makes the room that the sweep needs.
//
// While the store's reserve is low, reviews and deletes stop, and `make_room` runs in their place.
// On a server that's nearly full, it also runs before they start on new rules.
import runtime
import tasks
import server/http
import server/jobs
import server/marks
import server/rules
import server/saved_state { Tx }
import server/store
import ./deletion { deletion_of, once_deleted }
import ./plan
import ./reserve { Reserve }
import ./schedule { just_after, pause_between_rescues, review_interval, times_in }
import ./state { Cleaned, State, database }
import ./version { VersionId }

// Other writers wait for a change, so long work is done in batches. A change holds each key that it
// edits, and a batch of the longest names has to fit in what a full server allows it.
const batch_size = 250

pub fn add_jobs(edit router: http.Router<Text>) {
  router.background(() => run_reviews_and_deletes())
  router.background(() => run_job(state => times_in(state.schedule.sweep), sweep))
  router.background(
    () => run_job(
      state => times_in(state.schedule.rescue),
      (state, tx, _, limit) => rescue(edit state, edit tx, limit),
    )
  )
}

// Runs a batch of `step` for each key whose time has come, until the server stops.
fn run_job<K: store.SavedKey>(
  times: pure fn(State) -> store.Times<K>,
  step: pure fn(edit State, edit Tx, K, Size) allowing marks.InTx,
) {
  jobs.when_due(database, times, (state, tx, key) => step(edit state, edit tx, key, batch_size))
}

// A full store lets a review or a delete through because it removes a row, though what it adds may
// take more memory than that frees. So these jobs have to stop while removals can still work.
fn run_reviews_and_deletes() {
  while tasks.may_wait() {
    revision = database.state().policy.revision

    // The runtime gives memory back in large steps. If markers took the place of each removal as it
    // went, a full server might never free enough at once.
    if Reserve.is_near() { make_room() }
    if Reserve.is_low() {
      reserve.wait_while_low(pause_between_rescues)
    } else {
      _ = tasks.race(
        () => run_job(state => times_in(state.schedule.reviews), review),
        () => run_job(state => times_in(state.schedule.deletes), delete_file),
        () => reserve.wait_until_room_is_wanted(revision),
      )
    }
  }
}

// Goes round the files once, and cleans each that has a removal due. This isn't left to the rescue,
// which ends with the sweep, since a store that's this full refuses a row to start it again.
fn make_room() {
  if runtime.read(:jobs_paused) == 1 { return }  // `jobs.when_due` obeys this too.
  var next: Text? = "", has_logged = false
  while next is some(from) and tasks.may_wait() {
    now = Clock.now()
    search =
      store.read_state(database.state(), state => find_removal_due(state, from, now, batch_size))
    next = search.next
    name = search.found else continue
    is_batch_full = clean_a_batch(name) catch e {
      if not has_logged { Log.line("cleanup is stuck at {name}: {e}") }
      has_logged = true
      continue  // Another file may make room for this one.
    }

    if is_batch_full { next = name }
  }
}

// Returns whether the batch was full, in which case the file may have more that's due.
fn clean_a_batch(name: Str) -> Bool {
  database.change(rules.no_caller(), (state, tx) => {
    removed_before = state.removed_count()
    clean_now(edit state, edit tx, name, batch_size)
    state.removed_count() - removed_before == batch_size
  })
}

spec fn has_same_versions(before: State, after: State) -> Bool {
  every key: (Text, VersionId) { identical(after.versions.row(key), before.versions.row(key)) }
}

// What cleanup has to do first for a file. `removals` holds the time of any delete that's ahead.
type FirstStep = delete(Moment) | removals(Moment?)

// A delete changes nothing that's due before it, but it may change what's due from then on. So one
// that's overdue comes first.
fn first_step(state: State, name: Str, now: Moment) -> FirstStep {
  delete_at = state.next_deletion(name)?.at
  if delete_at is some(time) and time <= now { :delete(time) } else { :removals(delete_at) }
}

fn review(edit state: State, edit tx: Tx, name: Str, limit: Size) {
  spec was = (old state).history(name)
  spec ahead = once_deleted((old state).policy.rules, name, was.versions)
  spec added = ahead.size - was.versions.size
  spec fates = plan.fates_of((old state).policy.rules, name, ahead)
  spec deletion = (old state).next_deletion(name)
  spec is_overdue = deletion is some(next) and next.at <= (old tx).now
  spec is_time = (old state).schedule.reviews.row(name) is some(time) and time <= (old tx).now

  // It removes nothing that isn't due, and all that is, unless that's more than a batch or a delete
  // has to come first.
  claim every i, id in was.ids {
    is_removed = state.versions.row((name, id)) is none
    is_removed == fates[i + added].is_due(tx.now)
      or (not is_removed
        and (is_overdue or state.versions.size() == (old state).versions.size() - limit))
  }

  // It writes no version, so it hides no file.
  claim every key: (Text, VersionId) {
    state.versions.row(key) is none
      or identical(state.versions.row(key), (old state).versions.row(key))
  }

  // If a version that the plan removes is left, there's another review in time for it, or else a
  // delete, which a review follows.
  claim every i, id in was.ids {
    if fates[i + added].due is some(due) and state.versions.row((name, id)) is not none {
      (state.schedule.reviews.row(name) is some(next)
          and if is_time { next <= max(due, tx.now + review_interval) })
        or (state.schedule.deletes.row(name) is some(time) and time <= max(due, tx.now))
    }
  }

  // A delete that's ahead is scheduled, or else there's another review in time for it.
  claim if deletion?.at is some(due) {
    state.schedule.deletes.row(name) == due
      or (state.schedule.reviews.row(name) is some(next)
        and if is_time { next <= max(due, tx.now + review_interval) })
  }

  // A step that leaves its time as it was isn't saved, so its removals would be undone.
  claim if is_time {
    state.schedule.reviews.row(name) != (old state).schedule.reviews.row(name)
  }

  // Other files keep their places in the schedule.
  claim state.schedule.reviews.differs_only_at((old state).schedule.reviews, name)
  claim state.schedule.deletes.differs_only_at((old state).schedule.deletes, name)
  claim identical(state.schedule.sweep, (old state).schedule.sweep)

  // The store's rules need these.
  claim if (old state).is_valid() { state.is_valid() }
  claim state.versions.has_same_origin((old state).versions)
  claim if state.cleanup_count() > (old state).cleanup_count() {
    state.versions.size() < (old state).versions.size()
  } else {
    state.cleanup_count() == (old state).cleanup_count() and has_same_versions(old state, state)
  }

  // Cleanup is the only way to make room. No test shows this, as a full fake disk has no reserve.
  claim Tx.allow_when_full called

  tx.allow_when_full()
  review_time = state.schedule.reviews.get(name) else panic("a review that's due is stored")

  proof plan.plans_agree_until_the_delete(state.policy.rules, name, was.versions)
  delete_at = match first_step(state, name, tx.now) {
    :delete(time) => return state.schedule.wait_for_delete(name, time)
    :removals(until) => until
  }

  prove if was.ids.first() is some(newest) {
    state.is_newest(name, newest)
      and delete_at == deletion_of(state.policy.rules, name, was.versions[0])?.at
  }

  cleaned = state.clean(name, tx.now, limit)
  match cleaned.next_due {
    none => state.schedule.reviews.remove(name)
    // There's another batch.
    some(due) if due <= tx.now => state.schedule.reviews.put(name, just_after(review_time))
    some(due) => state.schedule.reviews.put(name, max(due, tx.now + review_interval))
  }

  if delete_at is some(time) and not (cleaned.next_due is some(due) and due < time) {
    state.schedule.wait_for_delete(name, time)
  } else {
    state.schedule.deletes.remove(name)
  }

  log_removals(edit tx, name, cleaned, state.policy.revision)
}

// What a delete makes due goes in the same change. So a file that's past both waits needs no room
// for its marker, which a full server may not have. A review follows for the rest.
fn delete_file(edit state: State, edit tx: Tx, name: Str, limit: Size) {
  // If the delete is due, the name is left with that rule's marker or with nothing. Otherwise no
  // version changes.
  claim if (old state).next_deletion(name) is some(next) and next.at <= tx.now {
    match state.versions.row((name, state.last_id)) {
      some(marker) => marker.is_current() and marker.deleted_by_rule == next.rule
      none => not state.has_name(name)
    }
  } else {
    identical(state.versions, (old state).versions)
  }

  // The store's rules need these.
  claim if (old state).is_valid() { state.is_valid() }
  claim state.versions.has_same_origin((old state).versions)
  claim if state.cleanup_count() > (old state).cleanup_count() {
    state.has_cleaned_since(old state)
  } else {
    state.cleanup_count() == (old state).cleanup_count() and has_same_versions(old state, state)
  }

  claim state.schedule.reviews_soon(name, tx.now) or not state.may_need_cleanup(name)

  // A step that leaves its row as it was isn't saved.
  claim state.schedule.deletes.row(name) is none
  claim Tx.allow_when_full called

  tx.allow_when_full()
  state.schedule.deletes.remove(name)
  if state.delete_if_due(name, tx.now) is some(deletion) {
    tx.log_after_commit(
      "cleanup deleted {name} by the rule {deletion.rule}, under revision {state.policy.revision}"
    )
    cleaned = state.clean(name, tx.now, limit)
    prove (old state).versions.row((name, state.last_id)) is none
    prove (old state).current(name) is some((id, _))
      and (state.versions.row((name, id)) is none
        or state.versions.row((name, state.last_id))?.deleted_by_rule is not none)
    log_removals(edit tx, name, cleaned, state.policy.revision)
  }

  if state.may_need_cleanup(name) {
    state.schedule.request_review(name, tx.now)
  } else {
    state.schedule.reviews.remove(name)
  }
}

fn log_removals(edit tx: Tx, name: Str, cleaned: Cleaned, revision: Int) {
  if cleaned.removed > 0 {
    tx.log_after_commit(
      "cleanup removed {cleaned.removed} of the versions of {name}, under revision {revision}"
    )
  }
}

fn sweep(edit state: State, edit tx: Tx, from: Str, limit: Size) {
  // It skips no file. Each gets a review now, or is left for a later batch.
  claim every name: Text {
    if name >= from and state.may_need_cleanup(name) {
      state.schedule.reviews_soon(name, tx.now)
        or any rest: Text { rest <= name and state.schedule.sweep.row(rest) == tx.now }
    }
  }

  // The next batch starts further on.
  claim every rest: Text {
    if limit > 0 and rest <= from and state.schedule.sweep.row(rest) is not none {
      rest != from and (old state).schedule.sweep.row(rest) is not none
    }
  }

  // No review is dropped or put off, such as one that an earlier batch requested.
  claim every name: Text {
    if (old state).schedule.reviews.row(name) is some(was) {
      state.schedule.reviews.row(name) is some(time) and time <= was
    }
  }

  claim Tx.allow_when_full called

  tx.allow_when_full()
  state.schedule.sweep.remove(from)
  var next = state.first_name_from(from)
  for done in 0..limit {
    invariant if next is some(first) { first > from or (first == from and done == 0) }
    invariant every other: Text {
      if other >= from and (old state).may_need_cleanup(other) {
        state.schedule.reviews_soon(other, tx.now) or (next is some(first) and first <= other)
      }
    }

    name = next else return
    if state.may_need_cleanup(name) { state.schedule.request_review(name, tx.now) }
    next = state.first_name_after(name)
  }

  if next is some(name) { state.schedule.sweep.insert(name, tx.now) }
}

// A full store refuses the rows that a sweep adds, and only a removal makes room for them. So this
// goes ahead of the sweep to the next file that has one due, and schedules none on the way.
fn rescue(edit state: State, edit tx: Tx, limit: Size) {
  // The store's rules need these.
  claim if (old state).is_valid() { state.is_valid() }
  claim state.versions.has_same_origin((old state).versions)
  claim if state.cleanup_count() > (old state).cleanup_count() {
    state.versions.size() < (old state).versions.size() or state.has_cleaned_since(old state)
  } else {
    state.cleanup_count() == (old state).cleanup_count() and has_same_versions(old state, state)
  }

  claim Tx.allow_when_full called

  tx.allow_when_full()
  [unswept] = state.schedule.sweep.all().keys() else return state.schedule.end_rescue()
  search = find_removal_due(state, max(state.schedule.rescue_from, unswept), tx.now, limit)
  state.schedule.continue_rescue(search.next, tx.now)

  if search.found is some(name) { clean_now(edit state, edit tx, name, limit) }
}

// Runs a file's delete or its review, whichever comes first, without waiting for its turn.
fn clean_now(edit state: State, edit tx: Tx, name: Str, limit: Size) {
  // The store's rules need these.
  claim if (old state).is_valid() { state.is_valid() }
  claim state.versions.has_same_origin((old state).versions)
  claim if state.cleanup_count() > (old state).cleanup_count() {
    state.versions.size() < (old state).versions.size() or state.has_cleaned_since(old state)
  } else {
    state.cleanup_count() == (old state).cleanup_count() and has_same_versions(old state, state)
  }

  claim Tx.allow_when_full called

  match first_step(state, name, tx.now) {
    :delete(_) => delete_file(edit state, edit tx, name, limit)
    :removals(_) => {
      state.schedule.request_review(name, tx.now)
      review(edit state, edit tx, name, limit)
    }
  }
}

// `next` is the first name that the search didn't look at, if any is left.
data Search { found: Text?, next: Text? }

// Looks for a file that has a removal due, and gives up once it has planned `limit` versions.
fn find_removal_due(state: State, from: Str, now: Moment, limit: Size) -> Search {
  var next = state.first_name_from(from), version_count = 0
  while version_count < limit {
    name = next else break
    next = state.first_name_after(name)
    if state.has_removal_due(name, now) { return Search { found: name, next } }
    version_count += state.versions.count_under(name)
  }

  Search { found: none, next }
}
