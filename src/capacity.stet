// How much the server takes on. Once three quarters of its memory is in use, the runtime stops
// whichever task needs more, and that may be anyone's game. So all that strangers can make it hold
// has to fit in less. test/memory.stet tries these sizes on the built server.
import runtime

pub const min_megabytes = 64

// This covers a full outbox, another that's being sent, the listener's buffers, and the guest's
// table with its task.
pub const memory_per_connection = 384 << 10
const memory_per_still_game = 5 << 10  // with five people away

pub type MemoryLimit = Int where it >= min_megabytes << 20

// Returns none if it's too small to run in.
pub fn memory_limit() -> MemoryLimit? {
  MemoryLimit.of(runtime.read(:memory_limit) else Int.max_value())
}

pub fn max_games_still(limit: MemoryLimit) -> Int {
  claim if limit >= 256 << 20 { result == 10_000 } else { 2500 <= result < 10_000 }

  // The listener gives connections half of the limit, and these have to fit beside them.
  claim limit / 2 + result * memory_per_still_game <= limit * 7 / 10

  10_000 * min(limit >> 20, 256) / 256
}
