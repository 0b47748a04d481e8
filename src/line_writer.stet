// Sends a guest their text, and notices during a game if their machine has stopped taking it. The
// listener only notices that once the socket is full, and a whole game doesn't fill one.
import net
import tasks
import server/listener { Connection, EndReason }

pub const max_time_stalled = 60s
const check_interval = 1s  // A guest is cut off at most two of these late.

// What a check found. The guest's machine had taken this many bytes, and no more from `since` on.
type Progress { checked: MonotonicTime, taken: Int, since: MonotonicTime, is_behind: Bool }

// `progress` is none between games, and once everything is known to have been taken.
pub type LineWriter { progress: Progress? = none }

pub fn LineWriter.new() -> LineWriter { LineWriter {} }

// How soon to call `send` again, even if there's no text.
pub fn LineWriter.time_to_check(self) -> Duration {
  (@progress else return forever).checked + check_interval - Clock.monotonic()
}

pub fn LineWriter.send(edit self, edit connection: Connection, text: Str, is_playing: fn() -> Bool)
    fails EndReason {
  var rest = text.bytes
  loop {
    if @time_to_check() <= 0s or (@progress is none and not rest.is_empty()) {
      if is_playing() {
        @check(edit connection, has_more: not rest.is_empty())
      } else {
        @progress = none
      }
    }

    if rest.is_empty() or @progress?.is_behind != true { return connection.send(rest) }

    // If this filled the socket, the listener would start the 60 seconds all over again.
    :sent(count) = Net.write_some(connection.socket, rest) else fail :aborted
    rest = rest[count..]
    if rest.is_empty() { return }
    _ = tasks.limit_waits(@time_to_check(), () => Net.wait_for_any([], [connection.socket]))
    if tasks.is_canceled() { fail :aborted }
  }
}

// `has_more` is set if more text is about to be sent.
fn LineWriter.check(edit self, edit connection: Connection, has_more: Bool) fails EndReason {
  connection.flush()  // Nothing may overtake what the listener has held back.
  now = Clock.monotonic()
  waiting = Net.unacked_bytes(connection.socket)
  taken = Net.bytes_written(connection.socket) - waiting
  since = if waiting > 0 and @progress is some(last) and taken <= last.taken {
    last.since
  } else {
    now
  }

  if now - since >= max_time_stalled { fail :aborted }
  @progress = if waiting > 0 or has_more {
    Progress { checked: now, taken, since, is_behind: waiting > 0 }
  } else {
    none
  }
}
