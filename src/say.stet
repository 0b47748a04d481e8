// Carries out `say`: it finds who is listening, and then refuses the line or passes it on.
part of lobby

// Those who are to hear a command. Only `find_audience` makes one, so nobody is offered talk until
// the lobby knows how far behind they are (see hearing.stet). It's good until the next wait.
pub type Audience { pub readonly names: List<Text> }

// Only `say` has any listeners. They're measured in a change of its own, so what's found is kept
// even if the line is then refused.
pub fn find_audience(session: Session, order: Command) -> Audience {
  if order is not :say(_) { return Audience { names: [] } }
  names = shared_state.read(Shared, lobby => lobby.listeners(session.name))
  for name in names {
    in_socket = Net.unacked_bytes(shared_state.read(Shared, lobby => lobby.guests.socket(name)))
    shared_state.change(Shared, (lobby, _) => lobby.guests.note_backlog(name, in_socket))
  }

  Audience { names }
}

// The others who are connected at this guest's table, if they're at one.
fn Lobby.listeners(self, name: Str) -> List<Text> {
  @tables.at(@table_of(name) else return []).seats.connected().filter(person => person != name)
}

fn Lobby.say(edit self, edit tx: Tx, name: Str, text: Str, audience: Audience) fails Refused {
  // Only the speaker and their audience are told, and only this one line.
  claim before Guests.tell(_, _, to, lines) { to == name and lines == "{name} says: {text}" }
  claim before Guests.tell_talk(_, _, to, line) {
    line == "{name} says: {text}" and audience.names.has(to)
  }

  // Each of them is, and nobody is told of a line that's refused.
  claim if succeeds { Guests.tell called }
  claim if succeeds {
    every person in audience.names { Guests.tell_talk(name: person) called }
  }

  claim if fails { identical(self, old self) }
  claim if text.is_empty() or text.has_controls() { fails }
  claim if succeeds { Codes.is_any_in(text: text) returned false }

  // Each line is paid for by its speaker and their table.
  claim before Allowances.use_line(_, payer, charged, _) {
    payer == name and last Lobby.own_table(name: name) returned own and charged == own
  }

  claim succeeds == (Allowances.use_line returned true)

  id = @own_table(name)
  if text.is_empty() { fail Refused { why: "Say what?" } }

  // A control character could start a line that passes for the server's, or redraw a terminal.
  if text.has_controls() { fail Refused { why: "Say that in plain text." } }
  if @codes.is_any_in(text) { fail Refused { why: "Keep your code to yourself." } }
  if not @allowances.use_line(name, id, Clock.monotonic()) {
    fail Refused { why: "Too much talk. Wait a moment, and say it again." }
  }

  line = words.talk(name, text)
  @guests.tell(edit tx, name, line)
  for person in audience.names { @guests.tell_talk(edit tx, person, line) }
}
