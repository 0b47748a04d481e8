// How a scene types, reads and waits. A connection has a name, and stays open until it's closed.
import net
import tasks
import server/scenarios { Checkpoint, checkpoint, wait, write_bytes }

// Returns what arrives, or "" if nothing does within `patience`.
fn exchange(connection: Str, text: Str, patience: Duration) -> Text {
  write_bytes(connection, text, patience).bytes().utf8_lossy()
}

pub fn send(connection: Str, line: Str) -> Text { exchange(connection, "{line}\n", 1s) }

// Adds no line end, and doesn't wait long, since there may be no reply.
pub fn send_part(connection: Str, part: Str) -> Text { exchange(connection, part, 100ms) }

pub fn receive(connection: Str) -> Text { send_part(connection, "") }

// Returns what this guest is sent, the moment that `text` is part of it.
pub fn read_until(name: Str, text: Str) -> Text {
  reply = scenarios.write_bytes_until(name, "", 30m, so_far => so_far.bytes().contains(text))
  expect reply.bytes().contains(text)
  reply.bytes().utf8_lossy()
}

pub fn wait_until(since: Checkpoint, elapsed: Duration) {
  wait(elapsed - Duration.from_ms(checkpoint().at - since.at))
}

// Sends `text` on a socket of the test's own, so that it can choose how fast to read.
pub fn open_socket(text: Str) -> net.Conn {
  socket = net.connect("127.0.0.1", 8090) catch _ { panic("the server is listening") }
  _ = Net.write(socket, text)
  socket
}

// Reads this many bytes every 50 ms, until `text` has come.
pub fn read_slowly(socket: net.Conn, size: Int, text: Str) -> Text {
  var received = List<u8>()
  while not received.contains(text) {
    _ = tasks.sleep(50ms)
    expect Net.read(socket, edit received, size) is :ok(_)
  }

  received.utf8_lossy()
}
