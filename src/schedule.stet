// When cleanup next has to look at each file. This only decides when to look. What's removed is
// worked out then, from the rules and versions as they are, so an outdated time can't lose data.
import server/store

// A review reads a file's whole history, so a busy file gets at most one in this time.
pub const review_interval = 1s

// Most sweeps are over in this time. One that isn't may be waiting for room.
const first_rescue_delay = 10s

pub data ReviewIndexes { due: store.Due }

pub ReviewIndexes is store.Indexes<Text, Moment> {
  fn add_keys(edit self, _name: Text, time: Moment) { @due.add(time) }
}

pub data SweepIndexes { due: store.Due }

pub SweepIndexes is store.Indexes<Text, Moment> {
  fn add_keys(edit self, _from: Text, time: Moment) { @due.add(time) }
}

pub data RescueIndexes { due: store.Due }

pub RescueIndexes is store.Indexes<Int, Moment> {
  fn add_keys(edit self, _key: Int, time: Moment) { @due.add(time) }
}

pub data DeleteIndexes { due: store.Due }

pub DeleteIndexes is store.Indexes<Text, Moment> {
  fn add_keys(edit self, _name: Text, time: Moment) { @due.add(time) }
}

pub data Schedule {
  reviews: store.Table<Text, Moment, store.InMemory, ReviewIndexes> = store.Table(),
  // A file waits here instead if its next event is a delete. The delete then removes a row, and a
  // full store lets a job use more of its reserve for that than for a change that only adds.
  deletes: store.Table<Text, Moment, store.InMemory, DeleteIndexes> = store.Table(),
  // After the rules change, a sweep requests a review of every file. While that goes on, this has
  // one row, whose key is the name to go on from.
  sweep: store.Table<Text, Moment, store.InMemory, SweepIndexes> = store.Table(),
  // Until the sweep ends, a rescue goes round the files that it hasn't reached. This has one row,
  // for its next step. The name to go on from isn't its key, since a full store won't let rows
  // grow.
  rescue: store.Table<Int, Moment, store.InMemory, RescueIndexes> = store.Table(),
  rescue_from: Text = "",
}

pub Schedule is store.Tables

pub fn Schedule.reviews_soon(self, name: Str, now: Moment) -> Bool {
  @reviews.get(name) is some(planned) and planned <= now + review_interval
}

pub fn Schedule.request_review(edit self, name: Str, now: Moment) {
  claim @reviews_soon(name, now)

  // No review is dropped or put off.
  claim identical(@sweep, old @sweep) and identical(@deletes, old @deletes)
  claim every other: Text {
    if (old @reviews).row(other) is some(planned) {
      @reviews.row(other) is some(time) and time <= planned
    }
  }

  soon = now + review_interval
  if @reviews.get(name) is some(planned) and planned <= soon { return }
  @reviews.put(name, soon)
}

pub fn Schedule.wait_for_delete(edit self, name: Str, time: Moment) {
  @reviews.remove(name)
  @deletes.put(name, time)
}

pub fn Schedule.restart_sweep(edit self, now: Moment) {
  _ = @sweep.remove_range(:all)
  @sweep.insert("", now)
  @rescue_at("", now + first_rescue_delay)
}

pub fn Schedule.rescue_at(edit self, take from: Text, time: Moment) {
  @rescue.put(0, time)
  @rescue_from = from
}
