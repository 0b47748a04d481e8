import ./cards

type Guest = ann | bob | cat | dan

type Step =
  | open(Guest, SeatCount)
  | join(Guest, friend: Guest)
  | start(Guest)
  | look(Guest)
  | leave(Guest)
  | reconnect(Guest)
  | try_every_card(Guest)
  | let_time_pass(cards: u8)

// A refused command drops its draft, as it does in the server.
fn attempt(guest: Guest, order: Command) {
  shared_state.change(Shared, (lobby, tx) => lobby.run(edit tx, guest.name, order)) catch _ {}
}

fn take_step(step: Step) {
  match step {
    :open(guest, seat_count) => attempt(guest, :open(seat_count))
    :join(guest, friend) => attempt(guest, :join(friend.name))
    :start(guest) => attempt(guest, :start)
    :look(guest) => attempt(guest, :look)
    :leave(guest) => attempt(guest, :leave)
    :reconnect(guest) => shared_state.change(Shared, (lobby, tx) => {
      lobby.depart(edit tx, guest.name)
      expect lobby.arrive(edit tx, guest.name)
    })
    :try_every_card(guest) => for card in cards.deck { attempt(guest, :play(card)) }
    :let_time_pass(count) => for _ in 0..count {
      _ = tasks.sleep(90s)
      shared_state.change(Shared, (lobby, tx) => {
        for id in lobby.tables.keys() { lobby.play_if_due(edit tx, id, 1s) }
      })
    }
  }
}

fn Lobby.is_consistent(self) -> Bool {
  var seated = 0
  for id in @tables.keys() {
    people = @tables.at(id).seats.people()
    if people.is_empty() or people.any(name => @table_of(name) != id) { return false }
    seated += people.size
  }

  seated == @seating.size()
}

test "whatever guests do, each sits where the lobby thinks, and nothing outlasts them" (
  steps: List<Step>,
) with Shared = new() {
  shared_state.change(Shared, (lobby, tx) => {
    for guest in Guest.all { expect lobby.arrive(edit tx, guest.name) }
  })

  for step in steps {
    take_step(step)
    expect shared_state.read(Shared, lobby => lobby.is_consistent())
  }

  shared_state.change(Shared, (lobby, tx) => {
    for guest in Guest.all { lobby.depart(edit tx, guest.name) }
    expect lobby.tables.is_empty() and lobby.seating.is_empty()
  })
}
