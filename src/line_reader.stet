// Reads what callers type. The listener takes half a line in a connection's buffer for a request
// that a shutdown has to wait for, so each way of reading here has to prevent that.
import net
import tasks
import server/listener { Connection, EndReason }

const max_line_size = 256
const idle_timeout = 30m  // for a guest who has given a name, and may be waiting for friends

pub type Line = text(Text) | too_long

// Puts a guest's lines together from the pieces in which they arrive, and leaves none in the
// buffer.
pub type LineReader { start: List<u8> = [], last_input: MonotonicTime }

pub fn LineReader.new() -> LineReader { LineReader { last_input: Clock.monotonic() } }

// Waits up to `patience`, until input arrives or `has_output` is true, which is asked whenever
// `doorbell` is woken. Returns none unless that ends a line.
pub fn LineReader.next(
  edit self,
  edit connection: Connection,
  patience: Duration,
  doorbell: tasks.Notify,
  has_output: concurrent nonblocking fn() -> Bool,
) -> Line? fails EndReason {
  connection.mark_idle()
  silence_left = @last_input + idle_timeout - Clock.monotonic()
  match connection.wait_for_input_or(doorbell, min(patience, silence_left), has_output) {
    :condition_met => return none
    :timed_out if patience < silence_left => return none
    :timed_out => fail :idle
    :input => @last_input = Clock.monotonic()
  }

  _ = tasks.yield_now()  // A burst of input mustn't hold up other guests.

  // This keeps enough to tell that a line is too long, even once a CR is taken off.
  (piece, rest) = connection.buffered().cut('\n')
  has_ended = rest is not none
  @start.extend(piece.first_items(max_line_size + 2 - @start.size))
  connection.skip(piece.size + if has_ended { 1 } else { 0 })
  if has_ended { return finish(replace(edit @start, [])) }

  // The listener would wait for as long as more of the line kept arriving.
  if @start.size > max_line_size and listener.is_draining() { fail :draining }
  none
}

fn finish(start: [u8]) -> Line {
  line = start.strip_suffix("\r") else start
  if line.size > max_line_size { :too_long } else { :text(line.utf8_lossy()) }
}

// Reads a line from a caller who has no name yet. Unlike `next`, this leaves half a line with the
// listener, so that a full server can still give their place to a newcomer. A shutdown cancels it.
pub fn read_name(edit connection: Connection) -> Text fails EndReason {
  connection.mark_idle()
  line = tasks.cancel_when(
    () => connection.read_line(max_line_size),
    () => { _ = net.Signal.wait_for_term() },
  ) catch reason {
    if not listener.is_stopping() { fail reason }
    fail :draining
  }

  line.utf8_lossy()
}
