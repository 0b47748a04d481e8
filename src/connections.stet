// Handles one connection: it asks for a name, and then runs each line as a command.
import net
import shared_state
import tasks
import server/listener
import ./capacity
import ./command
import ./guests { Name, Session }
import ./line_reader { LineReader }
import ./line_writer { LineWriter, max_time_stalled }
import ./lobby { Lobby, Shared, find_audience }
import ./refusals { Refused }

pub const options: listener.Options = listener.Options {
  files_per_connection: 0,
  memory_per_connection: capacity.memory_per_connection,
  write_timeout: max_time_stalled,
  shutdown_timeout: 4s,
  limits: tasks.Limits { cpu: :per_slice(10s), memory: 4 << 20 },
}

// However the connection ends, even in a panic, its Visit is dropped, and that runs the cleanup.
unique type Visit { session: Session } cleanup depart(session)

fn depart(session: Session) {
  shared_state.change(Shared, (lobby, tx) => lobby.depart(edit tx, session))
}

pub fn handle_connection(edit connection: listener.Connection) {
  // Once a guest has a name, the only wait for their input is one that output can interrupt.
  claim never uses Net.read except [ask_name, listener.Connection.wait_for_input_or]

  connection.send("~ Fishing for Weathervanes ~\nWhat is your name, monarch?\n")
  visit = ask_name(edit connection) else return connection.send("Fair winds!\n")

  var reader = LineReader(), writer = LineWriter()
  loop {
    outbox = shared_state.change(Shared, (lobby, _) => lobby.guests.take_outbox(visit.session.id))
    writer.send(
      edit connection,
      outbox.text,
      () => shared_state.read(Shared, lobby => lobby.is_playing(visit.session)),
    )
    if outbox.is_last { return }

    line = reader.next(
      edit connection,
      writer.time_to_check(),
      guests.doorbell(visit.session.id),
      () => shared_state.read(Shared, lobby => lobby.guests.has_output(visit.session.id)),
    ) else continue
    match line {
      :text(text) => run_line(visit.session, text)
      // A slip of the keyboard shouldn't cost a player their seat.
      :too_long => reply(visit.session, "That line is too long.")
    }
  }
}

fn run_line(session: Session, line: Str) {
  // No command waits, whether for a time, a task or a socket, so no reader can hold one up.
  claim never uses tasks except [shared_state.change, shared_state.read, Shared]
  claim never uses network except [Net.unacked_bytes]

  // An audience is exactly those found at its speaker's table, and no table has changed since.
  claim before Lobby.say(_, _, speaker, _, told) {
    last Lobby.listeners(name: speaker) returned found and told.names == found
  }

  claim before Lobby.say { not Lobby.change_table called }

  order =
    command.parse(line) else return reply(session, "That isn't a command. Type help for a list.")
  audience = find_audience(session, order)
  shared_state.change(
    Shared,
    (lobby, tx) => lobby.run(edit tx, session, order, audience),
  ) catch refused {
    reply(session, refused.why)
  }
}

fn reply(session: Session, line: Str) {
  shared_state.change(Shared, (lobby, tx) => lobby.guests.reply(edit tx, session, line))
}

// Asks until it gets a name that's free or a code that works. Returns none if the caller quits
// instead.
fn ask_name(edit connection: listener.Connection) -> Visit? {
  loop {
    line = line_reader.read_name(edit connection)
    if command.parse(line) is some(:quit) { return none }
    session = admit(line, connection.socket) catch refused {
      connection.send("{refused.why}\n")
      continue
    }

    return Visit { session }
  }
}

fn admit(line: Str, socket: net.ConnId) -> Session fails Refused {
  if command.parse(line) is some(:back(code)) {
    return shared_state.change(Shared, (lobby, tx) => lobby.come_back(edit tx, code, socket))
  }

  name = Name.of(line.trim())
    else fail Refused { why: "A name is 1 to 16 letters or digits, with no spaces. Try another." }
  shared_state.change(Shared, (lobby, tx) => lobby.arrive(edit tx, name, socket))
}

// The listener calls this whenever a connection ends, unless handle_connection returned normally.
pub fn send_goodbye(socket: net.Conn, reason: listener.EndReason) {
  match reason {
    :full => _ = Net.write(socket, "The cloud is full. Try again later.\n")
    :draining => _ = Net.write(socket, "The server is shutting down. Goodbye.\n")
    :idle => _ = Net.write(socket, "You've been silent for too long. Goodbye.\n")
    :too_long => _ = Net.write(socket, "That line is too long. Goodbye.\n")
    :stopped(_) | :closed | :aborted => {}
  }
}
