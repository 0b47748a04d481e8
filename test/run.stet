// Tries the built server on real sockets: 300 people play whole games at once, at tables of five.
// Then one guest tries to flood another with talk, as many games as it allows are left standing
// still, and it's shut down while a guest is sending an endless line.
import exec
import net
import tasks
import ./helpers/client { Client, call }
import ./helpers/program
import ./helpers/still_games

const table_count = 100

const people_per_table = 3

fn main() {
  port = program.free_port()
  server = program.start(port, exec.Start { error: :inherit })

  _ = tasks.map_index(table_count, number => {
    results = tasks.map_index(people_per_table, seat => play(port, number, seat))
    if results.any(result => result != results[0]) { panic("a table disagrees on who won") }
  })

  check_flood_is_refused(port)
  still_games.check_limit(port, 10_000)

  var mal = call(port, "Mal\n")
  tasks.all(
    () => send_endless_line(edit mal),
    () => {
      _ = tasks.sleep(500ms)

      // A listener that's kept waiting gives up after 3.4 seconds.
      program.stop(server, 3s)
    },
  )
}

// Cat tries to say 40,000 lines, and nearly all are refused. Ann reads nothing until that's over,
// and both can then play.
fn check_flood_is_refused(port: net.Port) {
  var ann = call(port, "Ann\nopen 3\n")
  _ = ann.read_until("Ann sits down.")
  var cat = call(port, "Cat\njoin Ann\n")
  _ = cat.read_until("Cat sits down.")
  for _ in 0..400 {
    cat.send("{"say {"x".repeat(252)}\n".repeat(100)}look\n")
    _ = cat.read_until("Too much talk.")
    _ = cat.read_until("At the table:")
  }

  // Her command is run though she's still not reading, and she's sent what comes of it.
  ann.send("start\n")
  _ = cat.read_until("Waiting for Ann...")
  _ = ann.read_until("Cat says: x")
  _ = ann.read_until("Your turn.")
  ann.send("quit\n")
  _ = ann.read_until("Fair winds!")
  cat.send("quit\n")
  _ = cat.read_until("Fair winds!")
}

// Returns once the server has hung up.
fn send_endless_line(edit guest: Client) {
  piece = "x".repeat(1 << 20)
  loop {
    guest.send(piece) catch _ { return }
  }
}

// Plays a whole game, and returns the line that names the winner.
fn play(port: net.Port, number: Int, seat: Int) -> Text {
  var player = call(port, "table{number}seat{seat}\n")
  if seat == 0 { host(edit player) } else { join(edit player, "table{number}seat0") }

  for turns in 0..45 {
    if player.play_turn() is not :played { panic("a player had {turns} turns") }
  }

  :game_over(line) = player.play_turn() else panic("a player had too many turns")
  line
}

fn host(edit player: Client) {
  player.send("open 5\n")
  while not player.read_line().contains("({people_per_table} of 5 seats)") {}
  player.send("start\n")
}

// The host may not have opened the table yet.
fn join(edit player: Client, friend: Str) {
  player.send("join {friend}\n")
  loop {
    line = player.read_line()
    if line.contains("sits down") { return }
    if line.starts_with("Nobody of that name") {
      _ = tasks.sleep(10ms)
      player.send("join {friend}\n")
    }
  }
}
