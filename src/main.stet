// A server for Fishing for Weathervanes, which players reach with a line-by-line client.
import cli
import net
import tasks
import server/listener
import ./capacity
import ./card_table { CardTable }
import ./game
import ./guests
import ./lobby { Lobby, Shared }
import ./mail
import ./connections
import ./tables { Tables }
import ./timekeeper
import ./words

// A hand leaves its Game only to be shown to its holder, or for a computer to play from it.
claim never uses game.Game.view except [mail.hand, mail.prompt, game.Game.computer_card]

// Hands are read only by methods that privacy.stet covers. Cover a new one before listing it here.
claim never uses game.Game.view except [
  CardTable.look,
  CardTable.start,
  CardTable.play,
  CardTable.play_for_seat,
]

claim never uses game.Game.refusal except [CardTable.play, CardTable.play_for_seat]

// A guest looks and plays only through the functions that are proved to use their own name.
claim never uses CardTable.look except [Lobby.run, Lobby.come_back]
claim never uses CardTable.play except [Lobby.run]

// A connection gets a name only through the functions that are proved to ask for a seat's code.
claim never uses guests.Guests.add except [Lobby.arrive, Lobby.come_back]
claim never uses CardTable.come_back except [Lobby.come_back]

// A guest is heard only through the functions that are proved to use their own name and table.
claim never uses guests.Guests.tell_talk except [Lobby.say]
claim never uses Lobby.say except [Lobby.run]
claim never uses Lobby.run except [connections.run_line]

// The server plays a card only through the function that's proved to wait until it's due.
claim never uses CardTable.play_for_seat except [Lobby.play_if_due]

// A table is changed or closed only by the functions that see to its mail, seats and codes.
claim never uses Tables.change except [Lobby.change_table]
claim never uses Tables.remove except [Lobby.close]

// Scores are shown only by the function that's proved to pair them with the right names.
claim never uses words.standings except [mail.standings]

data Options is cli.Cli {
  listen: net.Address,      // where players connect
  pause: Duration = 800ms,  // how long a computer waits before it plays
}

// The exit code is 2 for a bad option, and 1 for any other failure.
fn main() {
  Options { listen: address, pause } = cli.read<Options>("weathervanes")
  memory_limit = capacity.memory_limit() else {
    Log.line("the memory limit is too low: the server needs at least {capacity.min_megabytes} MB")
    tasks.quit(1)
  }

  with Shared = lobby.new(capacity.max_games_still(memory_limit)) {
    has_listened = listener.serve(
      address.host,
      address.port,
      connections.options,
      port => Console.line("listening on {address.line_with_port(port)}"),
      connection => connections.handle_connection(edit connection),
      connections.send_goodbye,
      background: () => timekeeper.run(pause),
    )
    if not has_listened { tasks.quit(1) }
  }
}
