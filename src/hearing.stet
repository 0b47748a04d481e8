// Decides who misses talk for being too far behind. Each `say` takes two steps, in this order:
//
// 1. `note_backlog` lowers each listener's `talk_waiting` by what has reached their machine.
// 2. `tell_talk` gives each the line if that leaves room for it, and adds it to `talk_waiting`.
//
// They can't be one step, since the first needs an answer from the socket, which a change to the
// lobby can't ask. `Audience` in say.stet keeps them in order.
part of guests

// Others can keep talking, so a guest misses what would put them further behind than this. It's
// too little to fill a socket. Their task reads no card while it waits to send, and a slow reader
// whose socket is full looks like one who has stopped.
const max_talk_waiting = 16 << 10
const missing_talk = "You're too far behind to hear all that's said.\n"

type Hearing {
  socket: net.ConnId?,    // Only the guests of a test that has no network have none.
  talk_waiting: Int = 0,  // At most this many bytes of others' talk have yet to reach them.
  is_missing_talk: Bool = false,
}

// This is only for asking how much it has yet to deliver.
pub fn Guests.socket(self, name: Str) -> net.ConnId {
  @by_session.at(@session_id(name)).hearing.socket else panic("a real guest has a socket")
}

// Notes that all but `in_socket` bytes of what a guest was sent have reached their machine.
pub fn Guests.note_backlog(edit self, name: Str, in_socket: Int) {
  edit guest = @by_session.at_to_edit(@session_id(name))
  guest.hearing.talk_waiting = min(guest.hearing.talk_waiting, in_socket + guest.outbox.text.size)
}

// Queues a line that someone else said, unless the guest is too far behind.
pub fn Guests.tell_talk(edit self, edit tx: Tx, name: Str, line: Str) {
  id = @session_id(name)
  edit guest = @by_session.at_to_edit(id)
  guest.hearing.hear(line, edit guest.outbox)
  tx.wake_all(doorbell(id))
}

fn Hearing.hear(edit self, line: Str, edit outbox: Outbox) {
  // Talk ends no connection, disturbs nothing that's queued, and leaves the game most of the
  // outbox.
  claim outbox.is_last == old outbox.is_last
  claim outbox.text.starts_with(old outbox.text)
  claim outbox.text == old outbox.text
    or outbox.text.size <= 16 << 10
    or (outbox.text == old outbox.text + missing_talk
      and @is_missing_talk
      and not old @is_missing_talk)

  // Someone who isn't that far behind gets the line.
  claim if not outbox.is_last
      and max(old @talk_waiting, (old outbox.text).size) + line.size < 16 << 10 {
    outbox.text == old outbox.text + "{line}\n"
  }

  if outbox.is_last { return }
  has_room = max(@talk_waiting, outbox.text.size) + line.size < max_talk_waiting
  if not has_room and @is_missing_talk { return }

  @is_missing_talk = not has_room
  text: Text = if has_room { "{line}\n" } else { missing_talk }
  outbox.text.add(text)
  @talk_waiting += text.size
}
