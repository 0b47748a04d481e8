// Sends a guest their text, and notices during a game if their machine has stopped taking it. The
// listener only notices that once the socket is full, and a whole game doesn't fill one.
import net
import tasks
import server/listener { Connection, EndReason }

pub const max_time_stalled = 60s
const check_interval = 1s  // A guest is cut off at most two of these late.

// At `time`, the guest's machine had taken this many bytes, and none since `last_progress`.
type Check { time: MonotonicTime, taken: Int, last_progress: MonotonicTime }

// How things stood when the writer last looked.
type Delivery =
  | between_games
  | all_taken
  | keeping_up(Check)  // The machine had taken everything, and more was then sent.
  | behind(Check)      // Some text was waiting for the machine.

pub type LineWriter { delivery: Delivery = :between_games }

pub fn LineWriter.new() -> LineWriter { LineWriter {} }

// How soon to call `send` again, even if there's no text.
pub fn LineWriter.time_to_check(self) -> Duration {
  match @delivery {
    :between_games | :all_taken => forever
    :keeping_up(latest) | :behind(latest) => latest.time + check_interval - Clock.monotonic()
  }
}

pub fn LineWriter.send(edit self, edit connection: Connection, text: Str, is_playing: fn() -> Bool)
    fails EndReason {
  @check_if_due(edit connection, has_more: not text.is_empty(), is_playing)

  // If `connection.send` fills the socket, the listener waits 60 seconds from then. That's too long
  // for a player who is already behind, since some of their 60 seconds have gone.
  if @delivery is :behind(_) and not text.is_empty() {
    @send_in_pieces(edit connection, text, is_playing)
  } else {
    connection.send(text)
  }
}

// Writes only what fits, so that checks go on for as long as the player is behind.
fn LineWriter.send_in_pieces(
  edit self,
  edit connection: Connection,
  text: Str,
  is_playing: fn() -> Bool,
) fails EndReason {
  var rest = text.bytes
  while @delivery is :behind(_) {
    :sent(count) = Net.write_some(connection.socket, rest) else fail :aborted
    rest = rest[count..]
    if rest.is_empty() { return }
    wait_for_room(connection, @time_to_check())
    @check_if_due(edit connection, has_more: true, is_playing)
  }

  connection.send(rest)
}

fn wait_for_room(connection: Connection, patience: Duration) fails EndReason {
  _ = tasks.limit_waits(patience, () => Net.wait_for_any([], [connection.socket]))
  if tasks.is_canceled() { fail :aborted }
}

// `has_more` is set if more text is about to be sent.
fn LineWriter.check_if_due(
  edit self,
  edit connection: Connection,
  has_more: Bool,
  is_playing: fn() -> Bool,
) fails EndReason {
  is_due = if @delivery is :between_games | :all_taken { has_more } else { @time_to_check() <= 0s }
  if not is_due { return }
  @delivery = if is_playing() { @check(edit connection, has_more) } else { :between_games }
}

// Fails if text has been waiting for too long, and the machine has taken none of it.
fn LineWriter.check(self, edit connection: Connection, has_more: Bool) -> Delivery fails EndReason {
  connection.flush()  // Nothing may overtake what the listener has held back.
  now = Clock.monotonic()
  waiting = Net.unacked_bytes(connection.socket)
  taken = Net.bytes_written(connection.socket) - waiting
  var found = Check { time: now, taken, last_progress: now }
  if waiting == 0 {
    return if has_more { :keeping_up(found) } else { :all_taken }
  }

  if @delivery is :keeping_up(latest) | :behind(latest) and taken <= latest.taken {
    found.last_progress = latest.last_progress
  }

  if now - found.last_progress >= max_time_stalled { fail :aborted }
  :behind(found)
}
