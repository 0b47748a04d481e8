// Tries the built server with little memory: ten people play computers while strangers use up all
// the room that they can.
import exec
import io
import net
import random
import tasks
import ./helpers/client { Client, call }
import ./helpers/program

fn main() {
  port = program.free_port()
  check_games_go_on(port, 64, players => abandon_games(port, edit players))
  check_games_go_on(port, 96, players => {
    abandon_games(port, edit players)
    crowd(port, 300, edit players)
  })

  for megabytes in [64, 150, 256] {
    check_games_go_on(port, megabytes, players => fill_up(port, megabytes, edit players))
  }
}

fn check_games_go_on<E>(port: net.Port, megabytes: Int, attack: fn(edit List<Client>) fails E) {
  memory = program.memory_limit(megabytes)
  server = program.start(port, exec.Start { error: :file("log", :truncate), settings: [memory] })

  Log.line("trying {megabytes} MB")
  var players = List.filled_by(10, number => call(port, "player{number}\nstart\n", resets: true))
  attack(edit players)
  for edit player in players {
    while player.play_turn() is :played {}
    player.send("quit\n")
  }

  program.stop(server, 5s)
  log = io.read("log").utf8_lossy()
  if log.contains("panic") or log.contains("stopped") { panic("the server logged: {log}") }
}

// A stranger starts 12,000 games, and drops from each. A newcomer can then start one.
fn abandon_games(port: net.Port, edit players: List<Client>) {
  for batch in 0..24 {
    _ = tasks.all(
      () => play_turns(edit players),
      () => {
        for number in 0..500 { start_and_drop(port, "mal{batch}x{number}") }
      },
    )
  }

  start_and_drop(port, "newcomer")
}

fn start_and_drop(port: net.Port, name: Str) {
  var player = call(port, "{name}\nstart\n", resets: true)
  _ = player.read_until("Your turn.")
}

// Leaves more games of all kinds than can stand still, and then brings more callers than can get
// in.
fn fill_up(port: net.Port, megabytes: Int, edit players: List<Client>) {
  var rng = random.new(megabytes)
  codes = List.filled_by(megabytes * 40, number => {
    if number % 1000 == 0 { play_turns(edit players) }
    play_and_drop(port, "table{number}", people: 1 + rng.below(5), turns: rng.below(4))
  })

  crowd(port, megabytes * 3, edit players)
  if megabytes < 256 { return }
  var owner = call(port, "back {codes[9_999]}\n", resets: true)
  _ = owner.read_until("Welcome back")
}

// The host plays this many turns after the others have dropped. Returns the host's code.
fn play_and_drop(port: net.Port, name: Str, people: Int, turns: Int) -> Text {
  var host = call(port, "{name}\nopen 5\n", resets: true)
  _ = host.read_until("{name} sits down.")
  var others = List.filled_by(people - 1, seat => {
    var other = call(port, "{name}seat{seat}\njoin {name}\n", resets: true)
    _ = other.read_until("{name}seat{seat} sits down.")
    other
  })

  host.send("start\n")
  code = host.read_code()
  others.clear()
  for _ in 0..turns { _ = host.play_turn() }
  _ = host.read_until("Your turn.")
  code
}

// This many callers ask for far more than they read.
fn crowd(port: net.Port, count: Size, edit players: List<Client>) {
  var callers = List.filled_by(count, number => {
    socket = net.connect("127.0.0.1", port)
    Net.reset_on_close(socket)

    // This fails for some of those who are turned away.
    _ = Net.write(socket, "crowd{number}\n{"rules\n".repeat(5000)}")
    socket
  })

  for _ in 0..5 {
    _ = tasks.sleep(200ms)
    play_turns(edit players)
  }

  callers.clear()
  _ = tasks.sleep(1s)  // The server has to notice that they've gone.
}

fn play_turns(edit players: List<Client>) {
  for edit player in players {
    if player.play_turn() is not :played { panic("a game ended early") }
  }
}
