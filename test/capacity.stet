// Counts the connections and still games that the built server takes on in 64 MB.
import exec
import net
import tasks
import ./helpers/client { call }
import ./helpers/program
import ./helpers/still_games

fn main() {
  port = program.free_port()
  server = program.start(port, exec.Start { error: :inherit, settings: [program.memory_limit(64)] })
  check_limit_on_connections(port, 85)
  still_games.check_limit(port, 2500)
  program.stop(server, 5s)
}

fn check_limit_on_connections(port: net.Port, limit: Size) {
  var guests = List.filled_by(limit, number => {
    var guest = call(port, "guest{number}\n")
    _ = guest.read_until("Welcome to the cloud")
    guest
  })

  if call(port, "").read_to_end() != "The cloud is full. Try again later.\n" {
    panic("a caller wasn't turned away")
  }

  var leaver = guests.remove(0)
  leaver.send("quit\n")
  leaver.hang_up()
  _ = tasks.sleep(500ms)  // The server frees a place only after it has hung up.
  guests.push(call(port, ""))
  _ = guests[limit - 1].read_until("What is your name")
  for guest in take guests { guest.hang_up() }
}
