// The background work that applies the enabled rules.
import server/http
import server/jobs
import server/saved_state { Tx }
import ./schedule { review_interval }
import ./state { State, database }

// Other writers wait for a change, so long work is done in batches.
const batch_size = 1000

pub fn add_jobs(edit router: http.Router<Text>) {
  router.background(
    () => jobs.when_due(
      database,
      state => state.schedule.reviews.times(it => it.due),
      (state, tx, name) => review(edit state, edit tx, name, batch_size),
    )
  )
  router.background(
    () => jobs.when_due(
      database,
      state => state.schedule.sweep.times(it => it.due),
      (state, tx, from) => sweep(edit state, edit tx, from, batch_size),
    )
  )
}

fn review(edit state: State, edit tx: Tx, name: Str, limit: Size) {
  tx.allow_when_full()  // Cleanup is the only way to make room.
  planned = state.schedule.reviews.get(name) else panic("a review that's due is stored")
  cleaned = state.clean(name, tx.now, limit)
  match cleaned.next_due {
    none => state.schedule.reviews.remove(name)
    // There's another batch. A step is only saved if it changes its time.
    some(due) if due <= tx.now => state.schedule.reviews.put(name, planned + 1ms)
    some(due) => state.schedule.reviews.put(name, max(due, tx.now + review_interval))
  }

  if cleaned.removed > 0 {
    tx.log_after_commit(
      "cleanup removed {cleaned.removed} of the versions of {name}, under revision {state.policy.revision}"
    )
  }
}

fn sweep(edit state: State, edit tx: Tx, from: Str, limit: Size) {
  tx.allow_when_full()
  state.schedule.sweep.remove(from)
  var next = state.first_name_from(from)
  for _ in 0..limit {
    name = next else return
    if state.may_need_cleanup(name) { state.schedule.request_review(name, tx.now) }
    next = state.first_name_from("{name}\0")  // Nothing sorts between a name and this.
  }

  if next is some(name) { state.schedule.sweep.insert(name, tx.now) }
}
