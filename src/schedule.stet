// When each of cleanup's four jobs next has work. A write schedules a review of its file, which
// schedules the next review or a delete, and a review follows a delete. New rules start the sweep
// and the rescue. cleanup.stet says what each does.
//
// This only decides when to look. What's removed is worked out then, from the rules and versions as
// they are, so an outdated time can't lose data.
import server/store

// A review reads a file's whole history, so a busy file gets at most one in this time.
pub const review_interval = 1s

// Most sweeps are over in this time. One that isn't may be waiting for room.
const first_rescue_delay = 10s

// A rescue plans every file that's left, and may go on for as long as the server is full.
pub const pause_between_rescues = 1m

// The key of the rescue's one row, as stores have it saved.
const rescue_key = 0

// The time for a batch that goes straight on from one that was due at `time`. It can't be the same,
// since a step that leaves its row's time as it was isn't saved.
pub fn just_after(time: Moment) -> Moment { time + 1ms }

// When a job's step is due for each key. `Job` only tells the tables apart, so that a build can
// check that each is run.
pub type Timetable<K: store.SavedKey, Job: store.Occasion> =
  store.Table<K, Moment, store.InMemory, ByTime<K, Job>>

pub data ByTime<K, Job: store.Occasion> { due: store.Due<Job> }

pub ByTime<K: store.SavedKey, Job: store.Occasion> is store.Indexes<K, Moment> {
  fn add_keys(edit self, _key: K, time: Moment) { @due.add(time) }
}

pub fn times_in<K: store.SavedKey, Job: store.Occasion>(
  timetable: Timetable<K, Job>,
) -> store.Times<K> {
  timetable.times(it => it.due)
}

pub data Review {}
pub data Delete {}
pub data Sweep {}
pub data Rescue {}

pub data Schedule {
  reviews: Timetable<Text, Review> = store.Table(),
  // A file waits here instead if its next event is a delete. The delete then removes a row, and a
  // full store lets a job use more of its reserve for that than for a change that only adds.
  deletes: Timetable<Text, Delete> = store.Table(),
  // After the rules change, a sweep requests a review of every file. While that goes on, this has
  // one row, whose key is the name to go on from.
  sweep: Timetable<Text, Sweep> = store.Table(),
  // Until the sweep ends, a rescue goes round the files that it hasn't reached. This has one row,
  // for its next step. The name to go on from isn't its key, since a full store won't let rows
  // grow.
  rescue: Timetable<Int, Rescue> = store.Table(),
  rescue_from: Text = "",
}

pub Schedule is store.Tables

pub fn Schedule.reviews_soon(self, name: Str, now: Moment) -> Bool {
  @reviews.get(name) is some(time) and time <= now + review_interval
}

pub fn Schedule.request_review(edit self, name: Str, now: Moment) {
  claim @reviews_soon(name, now)

  // No review is dropped or put off.
  claim identical(@sweep, old @sweep) and identical(@deletes, old @deletes)
  claim every other: Text {
    if (old @reviews).row(other) is some(was) { @reviews.row(other) is some(time) and time <= was }
  }

  soon = now + review_interval
  if @reviews.get(name) is some(time) and time <= soon { return }
  @reviews.put(name, soon)
}

pub fn Schedule.wait_for_delete(edit self, name: Str, time: Moment) {
  @reviews.remove(name)
  @deletes.put(name, time)
}

pub fn Schedule.restart_sweep(edit self, now: Moment) {
  _ = @sweep.remove_range(:all)
  @sweep.insert("", now)
  @rescue_at("", now + first_rescue_delay)
}

pub fn Schedule.rescue_time(self) -> Moment? { @rescue.get(rescue_key) }

// Has the rescue go straight on from the name `next`. After the last name, it pauses and goes round
// again.
pub fn Schedule.continue_rescue(edit self, take next: Text?, now: Moment) {
  time = @rescue_time() else panic("a rescue that's running has its row")
  match next {
    some(name) => @rescue_at(name, just_after(time))
    none => @rescue_at("", now + pause_between_rescues)
  }
}

pub fn Schedule.end_rescue(edit self) { @rescue.remove(rescue_key) }

fn Schedule.rescue_at(edit self, take from: Text, time: Moment) {
  @rescue.put(rescue_key, time)
  @rescue_from = from
}
