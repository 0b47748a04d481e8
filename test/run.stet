// Tries the built server on real sockets: 300 people play whole games at once, at tables of five.
// Then one guest floods another with talk, as many games as it allows are left standing still,
// and it's shut down while a guest is sending an endless line.
// PROGRAM has the server's path, and PORT has a free port.
import exec
import net
import settings
import tasks
import server/listener { Connection }

const table_count = 100
const people_per_table = 3

fn main() {
  program = Env.get("PROGRAM") else panic("PROGRAM isn't set")
  port = settings.port("PORT") else panic("PORT isn't set")
  command = exec.any_program(program, ["--listen", "127.0.0.1:{port}", "--pause", "0s"])
  :started(server) = exec.start(command, exec.Start { output: :pipe, error: :inherit })
    else panic("the server didn't start")
  if Exec.stream(server, :output)?.next() is none { panic("the server didn't start") }

  _ = tasks.map_index(table_count, number => {
    results = tasks.map_index(people_per_table, seat => play(port, number, seat))
    if results.any(result => result != results[0]) { panic("a table disagrees on who won") }
  })

  check_flood_of_talk(port)
  check_limit_on_still_games(port)

  socket = net.connect("127.0.0.1", port)
  var connection = listener.wrap_outgoing(socket.id(), 60s)
  connection.send("Mal\n")
  tasks.all(
    () => send_endless_line(edit connection),
    () => {
      _ = tasks.sleep(500ms)

      // A listener that's kept waiting gives up after 3.4 seconds.
      if exec.stop(server, :term, 3s) is not :exited(0) { panic("the server didn't stop promptly") }
    },
  )
}

// Cat tries to say 10 MB, which is more than a socket holds. Ann reads none of it until it's over.
fn check_flood_of_talk(port: net.Port) {
  (for_ann, for_cat) = (net.connect("127.0.0.1", port), net.connect("127.0.0.1", port))
  var ann = listener.wrap_outgoing(for_ann.id(), 60s)
  var cat = listener.wrap_outgoing(for_cat.id(), 60s)
  ann.send("Ann\nopen 3\n")
  read_until(edit ann, "Ann sits down.")
  cat.send("Cat\njoin Ann\n")
  read_until(edit cat, "Cat sits down.")
  for _ in 0..400 {
    cat.send("{"say {"x".repeat(252)}\n".repeat(100)}look\n")
    read_until(edit cat, "Too much talk.")
    read_until(edit cat, "At the table:")
  }

  // Her command is run though she's still not reading, and she's sent what comes of it.
  ann.send("start\n")
  ann.flush()
  read_until(edit cat, "Waiting for Ann...")
  read_until(edit ann, "Cat says: x")
  read_until(edit ann, "Your turn.")
  ann.send("quit\n")
  read_until(edit ann, "Fair winds!")
  cat.send("quit\n")
  read_until(edit cat, "Fair winds!")
}

fn read_until(edit connection: Connection, start: Str) {
  while not read_line(edit connection).starts_with(start) {}
}

fn check_limit_on_still_games(port: net.Port) {
  codes = List.filled_by(10_001, number => {
    opening = call(port, "solo{number}\nstart\n")
    Text((opening.cut_text("type: back ").1 else panic("no code was sent")).cut('\n').0)
  })

  if can_return(port, codes[10_000]) { panic("too many games stand still") }
  if not can_return(port, codes[0]) or not can_return(port, codes[9_999]) {
    panic("a seat wasn't held")
  }
}

fn can_return(port: net.Port, code: Str) -> Bool {
  call(port, "back {code}\n").contains("Welcome back")
}

// Sends these lines and hangs up. Returns all that the server sent, once it has hung up too.
fn call(port: net.Port, lines: Str) -> Text {
  socket = net.connect("127.0.0.1", port)
  _ = Net.write(socket, lines)
  Net.shutdown(socket)
  var received = List<u8>()
  while Net.read(socket, edit received, 4096) is :ok(_) {}
  received.utf8_lossy()
}

// Returns once the server has hung up.
fn send_endless_line(edit connection: Connection) {
  piece = "x".repeat(1 << 20)
  loop {
    connection.send(piece) catch _ { return }
  }
}

// Plays the first card on offer at each turn, and returns the line that names the winner.
fn play(port: net.Port, number: Int, seat: Int) -> Text {
  socket = net.connect("127.0.0.1", port)
  var connection = listener.wrap_outgoing(socket.id(), 60s)
  connection.send("table{number}seat{seat}\n")
  if seat == 0 { host(edit connection) } else { join(edit connection, "table{number}seat0") }

  var offered = List<Text>(), turns = 0
  loop {
    line = read_line(edit connection)
    if line.words().list() is [card, "wind", "to", ..] { offered.push(card) }
    if line.starts_with("Your turn.") {
      connection.send("{offered[0]}\n")
      offered.clear()
      turns += 1
    }

    if line.starts_with("== Game over.") {
      if turns != 45 { panic("a player had {turns} turns") }
      return line
    }
  }
}

fn host(edit connection: Connection) {
  connection.send("open 5\n")
  while not read_line(edit connection).contains("({people_per_table} of 5 seats)") {}
  connection.send("start\n")
}

// The host may not have opened the table yet.
fn join(edit connection: Connection, friend: Str) {
  connection.send("join {friend}\n")
  loop {
    line = read_line(edit connection)
    if line.contains("sits down") { return }
    if line.starts_with("Nobody of that name") {
      _ = tasks.sleep(10ms)
      connection.send("join {friend}\n")
    }
  }
}

fn read_line(edit connection: Connection) -> Text { connection.read_line(512).utf8_lossy() }
