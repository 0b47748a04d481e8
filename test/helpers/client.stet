// A script's connection to the built server.
import net
import server/listener { Connection }

pub unique type Client { socket: net.Conn, connection: Connection }

// Connects, and sends these lines. Dropping the client closes the connection, or with `resets`,
// resets it.
pub fn call(port: net.Port, lines: Str, resets: Bool = false) -> Client {
  socket = net.connect("127.0.0.1", port)
  if resets { Net.reset_on_close(socket) }
  var connection = listener.wrap_outgoing(socket.id(), 20s)
  connection.send(lines)
  Client { socket, connection }
}

pub fn Client.send(edit self, text: Str) {
  @connection.send(text)
  @connection.flush()
}

pub fn Client.read_line(edit self) -> Text { @connection.read_line(512).utf8_lossy() }

// Skips to the next line that begins with `start`, and returns the rest of it.
pub fn Client.read_until(edit self, start: Str) -> Text {
  loop {
    if @read_line().strip_prefix(start) is some(rest) { return rest }
  }
}

pub fn Client.read_code(edit self) -> Text {
  @read_until("If you're cut off, reconnect and type: back ")
}

pub type Turn = played | game_over(line: Text)

// Waits for a turn, and plays the first card on offer.
pub fn Client.play_turn(edit self) -> Turn {
  var offered = List<Text>()
  loop {
    line = @read_line()
    if line.starts_with("== Game over.") { return :game_over(line) }
    if line.words().list() is [card, "wind", "to", ..] { offered.push(card) }
    if line.starts_with("Your turn.") {
      @send("{offered[0]}\n")
      return :played
    }
  }
}

// Returns what's left on the socket, once the server has hung up.
pub fn Client.read_to_end(take self) -> Text {
  var received = List<u8>()
  while Net.read(@socket, edit received, 4096) is :ok(_) {}
  received.utf8_lossy()
}

// Returns once the server has hung up too.
pub fn Client.hang_up(take self) {
  Net.shutdown(@socket)
  _ = @read_to_end()
}
