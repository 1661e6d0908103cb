// When each of cleanup's four jobs next has work. A write schedules a review of its file, which
// schedules the next review or a delete, and a review follows a delete. New rules start the sweep
// and the rescue. cleanup.stet says what each does.
//
// This only decides when to look. What's removed is worked out then, from the rules and versions as
// they are, so an outdated time can't lose data.
import server/store

// A review reads a file's whole history, so a busy file gets at most one in this time.
pub const review_interval = 1s

// Most sweeps are over in this time. One that isn't may be waiting for room.
const first_rescue_delay = 10s

// When a job's step is due for each key. `Job` only tells the tables apart, so that a build can
// check that each is run.
pub type Timetable<K: store.SavedKey, Job: store.Occasion> =
  store.Table<K, Moment, store.InMemory, ByTime<K, Job>>

pub data ByTime<K, Job: store.Occasion> { due: store.Due<Job> }

pub ByTime<K: store.SavedKey, Job: store.Occasion> is store.Indexes<K, Moment> {
  fn add_keys(edit self, _key: K, time: Moment) { @due.add(time) }
}

pub fn times_in<K: store.SavedKey, Job: store.Occasion>(
  timetable: Timetable<K, Job>,
) -> store.Times<K> {
  timetable.times(it => it.due)
}

pub data Review {}
pub data Delete {}
pub data Sweep {}
pub data Rescue {}

pub data Schedule {
  reviews: Timetable<Text, Review> = store.Table(),
  // A file waits here instead if its next event is a delete. The delete then removes a row, and a
  // full store lets a job use more of its reserve for that than for a change that only adds.
  deletes: Timetable<Text, Delete> = store.Table(),
  // After the rules change, a sweep requests a review of every file. While that goes on, this has
  // one row, whose key is the name to go on from.
  sweep: Timetable<Text, Sweep> = store.Table(),
  // Until the sweep ends, a rescue goes round the files that it hasn't reached. This has one row,
  // for its next step. The name to go on from isn't its key, since a full store won't let rows
  // grow.
  rescue: Timetable<Int, Rescue> = store.Table(),
  rescue_from: Text = "",
}

pub Schedule is store.Tables

pub fn Schedule.reviews_soon(self, name: Str, now: Moment) -> Bool {
  @reviews.get(name) is some(planned) and planned <= now + review_interval
}

pub fn Schedule.request_review(edit self, name: Str, now: Moment) {
  claim @reviews_soon(name, now)

  // No review is dropped or put off.
  claim identical(@sweep, old @sweep) and identical(@deletes, old @deletes)
  claim every other: Text {
    if (old @reviews).row(other) is some(planned) {
      @reviews.row(other) is some(time) and time <= planned
    }
  }

  soon = now + review_interval
  if @reviews.get(name) is some(planned) and planned <= soon { return }
  @reviews.put(name, soon)
}

pub fn Schedule.wait_for_delete(edit self, name: Str, time: Moment) {
  @reviews.remove(name)
  @deletes.put(name, time)
}

pub fn Schedule.restart_sweep(edit self, now: Moment) {
  _ = @sweep.remove_range(:all)
  @sweep.insert("", now)
  @rescue_at("", now + first_rescue_delay)
}

pub fn Schedule.rescue_at(edit self, take from: Text, time: Moment) {
  @rescue.put(0, time)
  @rescue_from = from
}
