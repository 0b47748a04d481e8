// A server for Fishing for Weathervanes, which players reach with a line-by-line client.
import cli
import net
import tasks
import server/listener
import ./game
import ./lobby { Shared }
import ./mail
import ./talk
import ./timekeeper
import ./words

// A hand leaves its Game only to be shown to its holder, or for a computer to play from it.
claim never uses game.Game.view except [mail.hand, mail.prompt, game.Game.computer_card]

// Scores are shown only by the function that's proved to pair them with the right names.
claim never uses words.standings except [mail.standings]

data Options is cli.Cli {
  listen: net.Address,      // where players connect
  pause: Duration = 800ms,  // how long a computer waits before it plays
}

// The exit code is 2 for a bad option, and 1 for any other failure.
fn main() {
  Options { listen: address, pause } = cli.read<Options>("weathervanes")
  with Shared = lobby.new() {
    has_listened = listener.serve(
      address.host,
      address.port,
      talk.options,
      port => Console.line("listening on {address.line_with_port(port)}"),
      connection => talk.handle_connection(edit connection),
      talk.send_goodbye,
      background: () => timekeeper.run(pause),
    )
    if not has_listened { tasks.quit(1) }
  }
}
