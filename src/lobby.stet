// The state that all connections share. A change runs on a draft, so if it fails or panics, the
// state stays as it was and the other connections carry on.
import shared_state { SharedState, Tx, Visitor }
import ./guests { Guests, Name }

pub shared port Shared = SharedState<Lobby>

pub type Lobby { pub guests: Guests = Guests() }

fn Lobby.visit_tables(edit self, edit visitor: Visitor) { @guests.visit(edit visitor) }

pub fn new() -> SharedState<Lobby> { shared_state.new(Lobby {}, Lobby.visit_tables) }

// Returns false if the name is taken.
pub fn Lobby.arrive(edit self, edit tx: Tx, name: Name) -> Bool {
  if not @guests.add(name) { return false }
  @guests.tell(edit tx, name, "Welcome to the cloud, {name}.")
  true
}

pub fn Lobby.depart(edit self, name: Str) { @guests.remove(name) }
