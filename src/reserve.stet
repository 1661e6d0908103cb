// Whether a full server is about to use up the memory that cleanup works in.
import serving
import tasks
import ./state { State, database }

// Uploads stop at 75% of the memory limit. From about 82%, the runtime stops every change, even a
// removal, and only a restart helps.
const max_percent_in_use = 79

// It's a port, since a scene can't use up real memory.
pub port Reserve {
  is_low() readonly -> Bool
}

type ServerMemory {}

ServerMemory is Reserve {
  fn is_low(self) -> Bool { serving.lasts_past(max_percent_in_use, 0) }
}

default Reserve = ServerMemory {}

// What a write, a review or a delete changes if it takes memory.
fn sizes_in(state: State) -> (Int, Size, Size) {
  (state.last_id, state.schedule.reviews.size(), state.schedule.deletes.size())
}

// This only looks again after a change, so it costs an idle server nothing.
pub fn wait_until_low() {
  while tasks.may_wait() {
    seen = sizes_in(database.state())
    if Reserve.is_low() { return }
    watch = database.watch(state => sizes_in(state) != seen) catch _ {
      panic("a state that's in memory can be read")
    }

    _ = watch.key.wait_until(test: () => watch.is_due())
  }
}

// Memory can come back with no write, so this has to poll.
pub fn wait_while_low(limit: Duration) {
  deadline = Clock.monotonic() + limit
  while Reserve.is_low() and Clock.monotonic() < deadline {
    if tasks.sleep(1s) is not :woke { return }
  }
}
