// What guests do in scenes on more than one subject.
import net
import server/scenarios { Checkpoint, write_bytes }
import ../../transcript { offered }
import ./client { open_socket, read_until, receive, send, wait_until }
import ./expected { greeting }

// Connects each of these guests, on a connection of the same name.
pub fn arrive(names: [Str]) {
  for name in names {
    expect send(name, name).contains("Welcome to the cloud, {name}.")
  }
}

// Ann and Bob sit at a table of three, Dan at another, and Eve at none. Nothing is left unread.
pub fn gather() {
  arrive(["Ann", "Bob", "Dan", "Eve"])
  for name in ["Ann", "Dan"] { _ = send(name, "open 3") }
  _ = send("Bob", "join Ann")
  _ = receive("Ann")
}

// Seats Ann and then Bob, and returns Bob's socket, so that a test can choose how fast he reads.
pub fn seat_slow_bob() -> net.Conn {
  _ = send("Ann", "Ann\nopen 3")
  socket = open_socket("Bob\njoin Ann\n")
  _ = read_until("Ann", "Bob sits down.")
  socket
}

// Seats these guests at a new table, and has the first start the game.
pub fn start_game(seat_count: Int, names: [Str]) {
  arrive(names)
  _ = send(names[0], "open {seat_count}")
  for name in names[1..] { _ = send(name, "join {names[0]}") }
  _ = write_bytes(names[0], "start\n", 0s)
}

// Plays for `others` until it's this guest's turn.
pub fn next_prompt(name: Str, others: [Str]) -> Text {
  for _ in 0..100 {
    for other in others {
      text = receive(other)
      if text.contains("Your turn.") { _ = write_bytes(other, "{offered(text)[0]}\n", 0s) }
    }

    own = receive(name)
    if own.contains("Your turn.") { return own }
  }

  panic("the turn never came")
}

// Plays the first card on offer at each turn, until the game ends. Returns all that the guest read.
pub fn play_to_end(name: Str) -> Text {
  var transcript = "", answer = ""
  for _ in 0..5000 {
    text = write_bytes(name, answer, 1s).bytes().utf8_lossy()
    transcript.add(text)
    if text.contains("Game over") { return transcript }
    answer = if text.contains("Your turn.") { "{offered(text)[0]}\n" } else { "" }
  }

  panic("the game never ended")
}

pub fn expect_miss_at(name: Str, since: Checkpoint, limit: Duration) {
  wait_until(since, limit - 500ms)
  expect not receive(name).contains("out of time")
  wait_until(since, limit)
  expect receive(name).starts_with("{name} is out of time")
}

// Returns the look that follows the welcome.
pub fn come_back(name: Str, code: Str) -> Text {
  reply = send(name, "back {code}")
  Text(reply.strip_prefix("{greeting}Welcome back, {name}.\n") else panic("no welcome: {reply}"))
}
