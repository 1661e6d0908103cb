// How close the server is to using up the memory that cleanup works in.
import serving
import tasks
import ./state { State, database }

// These are percentages of the memory limit. Uploads stop at 75. From about 82, the runtime stops
// every change, even a removal, and only a restart helps.
const near_from = 70
const low_from = 79

// It's a port, since a scene can't use up real memory.
pub port Reserve {
  is_near() readonly -> Bool  // The server is full, or nearly.
  is_low() readonly -> Bool
}

type ServerMemory {}

ServerMemory is Reserve {
  fn is_near(self) -> Bool { serving.lasts_past(near_from, 0) }

  fn is_low(self) -> Bool { serving.lasts_past(low_from, 0) }
}

default Reserve = ServerMemory {}

// What an edit of the rules changes, and what a write, a review or a delete does if it takes
// memory.
fn counts_in(state: State) -> (Int, Int, Size, Size) {
  (
    state.policy.revision,
    state.last_id,
    state.schedule.reviews.size(),
    state.schedule.deletes.size(),
  )
}

// Waits until the reserve is low, or else is near and the rules are past `revision`. It only looks
// again after a change, so it costs an idle server nothing.
pub fn wait_until_room_is_wanted(revision: Int) {
  while tasks.may_wait() {
    seen = counts_in(database.state())
    if Reserve.is_low() or (database.state().policy.revision != revision and Reserve.is_near()) {
      return
    }

    watch = database.watch(state => counts_in(state) != seen) catch _ {
      panic("a state that's in memory can be read")
    }

    _ = watch.key.wait_until(test: () => watch.is_due())
  }
}

// Memory can come back with no write, so this has to poll.
pub fn wait_while_low(limit: Duration) {
  deadline = Clock.monotonic() + limit
  while Reserve.is_low() and Clock.monotonic() < deadline {
    if tasks.sleep(1s) is not :woke { return }
  }
}
