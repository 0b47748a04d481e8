// The state that all connections share. A change runs on a draft, so if it fails or panics, the
// state stays as it was and the other connections carry on.
part say

import net
import shared_state { SharedState, Table, Tx, Visitor }
import ./allowances { Allowances }
import ./board { SeatCount }
import ./card_table { CardTable }
import ./codes { Codes }
import ./command { Command }
import ./guests { Guests, Name, Session }
import ./mail { Message }
import ./refusals { Refused }
import ./tables { Tables }
import ./words

pub shared port Shared = SharedState<Lobby>

pub type Lobby {
  pub guests: Guests = Guests(),
  pub tables: Tables,                   // Each has someone who is connected or away.
  seating: Table<Text, Int> = Table(),  // the table of each seated guest, by their name's key
  codes: Codes = Codes(),               // one for each person in a game
  allowances: Allowances = Allowances(),
}

fn Lobby.visit_tables(edit self, edit visitor: Visitor) {
  @guests.visit(edit visitor)
  @tables.visit(edit visitor)
  @seating.visit(edit visitor)
  @codes.visit(edit visitor)
  @allowances.visit(edit visitor)
}

pub fn new(max_games_still: Int) -> SharedState<Lobby> {
  shared_state.new(Lobby { tables: Tables(max_games_still) }, Lobby.visit_tables)
}

pub fn Lobby.arrive(edit self, edit tx: Tx, name: Name, socket: net.ConnId?) -> Session
    fails Refused {
  // A name alone never gets a caller a seat, or another guest's place.
  claim before Guests.add(_, _, added) {
    Guests.has(name: added) returned false and Lobby.table_of(name: added) returned none
  }

  // A code that works doesn't become part of a name, which others would see.
  claim before Guests.add(_, _, added) { Codes.is_any_in(text: added) returned false }

  if @codes.is_any_in(name) {
    fail Refused { why: "To get your seat back, type back and then that code." }
  }

  if @guests.has(name) { fail Refused { why: "That name is taken. Try another." } }
  if @table_of(name) is not none {
    fail Refused { why: "That name is away from a game. Type back and your code, or try another." }
  }

  session = @guests.add(edit tx, name, socket)
  @guests.tell(edit tx, name, "Welcome to the cloud, {name}.\n{command.help}")
  session
}

pub fn Lobby.come_back(edit self, edit tx: Tx, code: Str, socket: net.ConnId?) -> Session
    fails Refused {
  // The caller becomes the code's owner, and is the only one to be sent that person's look.
  claim before Guests.add(_, _, name) {
    last Codes.redeem(code: code) returned owner and name == owner
  }

  claim before CardTable.come_back(_, name, _) { Guests.add(name: name) returned _ }
  claim before CardTable.look(_, viewer) { Guests.add(name: viewer) returned _ }
  claim before Guests.tell(_, _, to, _) {
    Guests.add(name: to) returned _ or not CardTable.look called
  }

  now = Clock.monotonic()
  name = @codes.redeem(code, now)
  id = @table_of(name) else panic("a code is revoked when its owner gets up")
  session = @guests.add(edit tx, name, socket)
  @change_table(edit tx, id, card_table => card_table.come_back(name, now))
  @guests.tell(edit tx, name, "Welcome back, {name}.\n{@tables.at(id).look(name)}")
  session
}

pub fn Lobby.depart(edit self, edit tx: Tx, session: Session) {
  // The end of a connection changes no table once another has taken over from it.
  claim before Lobby.change_table { Guests.is_current(session: session) returned true }

  if @guests.is_current(session) and @table_of(session.name) is some(id) {
    if @tables.at(id).is_playing() {
      @change_table(edit tx, id, card_table => card_table.cut_off(session.name))
    } else {
      @leave(edit tx, session.name, id)
    }
  }

  @guests.remove(session)
  @forget_if_free(session.name)
}

pub fn Lobby.run(edit self, edit tx: Tx, session: Session, order: Command, audience: Audience)
    fails Refused {
  // A guest looks, plays and leaves only as themselves, and only they are sent what they looked at.
  claim before CardTable.look(_, viewer) { viewer == session.name }
  claim before CardTable.play(_, player, card, _) {
    player == session.name and order == :play(card)
  }

  claim before CardTable.leave(_, leaver) { leaver == session.name }
  claim before Guests.tell(_, _, to, _) { to == session.name or not CardTable.look called }
  claim CardTable.play_for_seat never called

  // They say what they typed, under their own name, and that changes no table, seat or code.
  claim before Lobby.say(_, _, speaker, text) { speaker == session.name and order == :say(text) }
  claim if order is :say(_) {
    identical(self, Lobby { ..old self, guests: @guests, allowances: @allowances })
  }

  // Whether a card is too late is judged by the real time.
  claim before CardTable.play(_, _, _, at) { last Clock.monotonic returned now and at == now }

  // Nothing is run for a connection once another has taken over from it.
  claim if Guests.is_current(session: session) never returned true {
    succeeds and identical(self, old self)
  }

  if not @guests.is_current(session) { return }
  name = session.name
  match order {
    :help => @guests.tell(edit tx, name, command.help)
    :rules => @guests.tell(edit tx, name, words.rules())
    :look => @guests.tell(edit tx, name, @tables.at(@own_table(name)).look(name))
    :tables => @guests.tell(edit tx, name, @tables.listing())
    :open(seat_count) => _ = @open(edit tx, name, seat_count)
    :join(friend) => {
      id = @table_of(friend) else fail Refused { why: "Nobody of that name is at a table." }
      @join(edit tx, name, id)
    }
    :start => {
      id = @table_of(name) else @open(edit tx, name, command.usual_seat_count)

      // If the start is refused, these are dropped with the draft.
      passes = @tables.at(id).seats.connected().map(person => @codes.issue(person))
      @change_table(edit tx, id, card_table => card_table.start(name, passes))
    }
    :play(card) => @change_table(
      edit tx,
      @own_table(name),
      card_table => card_table.play(name, card, Clock.monotonic()),
    )
    :say(text) => @say(edit tx, name, text, audience)
    :leave => {
      @leave(edit tx, name, @own_table(name))
      @guests.tell(edit tx, name, "You leave the table.")
    }
    :back(_) => fail Refused { why: "Type that in place of your name, when you connect." }
    :quit => {
      if @table_of(name) is some(id) { @leave(edit tx, name, id) }
      @guests.dismiss(edit tx, name, "Fair winds!")
    }
  }
}

pub fn Lobby.is_playing(self, session: Session) -> Bool {
  @guests.is_current(session)
    and @table_of(session.name) is some(id)
    and @tables.at(id).is_playing()
}

pub fn Lobby.play_if_due(edit self, edit tx: Tx, id: Int, pause: Duration) {
  // The server plays a card only once it's due, and a miss is dated by the real time.
  claim before CardTable.play_for_seat(_, at) {
    last CardTable.due returned some(due)
      and last Clock.monotonic returned now
      and due <= now
      and at == now
  }

  now = Clock.monotonic()
  if @tables.get(id)?.due(pause) is some(due) and due <= now {
    @change_table(edit tx, id, card_table => card_table.play_for_seat(now))
  }
}

pub fn Lobby.close_if_due(edit self, id: Int) {
  if @tables.is_due_to_close(id) { @close(id) }
}

fn Lobby.table_of(self, name: Str) -> Int? { @seating.get(guests.key(name)) }

fn Lobby.own_table(self, name: Str) -> Int fails Refused {
  @table_of(name)
    else fail Refused { why: "You aren't at a table. Type help to see how to find one." }
}

fn Lobby.open(edit self, edit tx: Tx, name: Str, seat_count: SeatCount) -> Int fails Refused {
  id = @tables.open(edit tx, seat_count)
  @join(edit tx, name, id)
  id
}

fn Lobby.join(edit self, edit tx: Tx, name: Str, id: Int) fails Refused {
  if @table_of(name) is not none { fail Refused { why: "You're already at a table." } }
  @seating.put(guests.key(name), id)
  @change_table(edit tx, id, card_table => card_table.join(name))
}

fn Lobby.leave(edit self, edit tx: Tx, name: Str, id: Int) {
  @unseat(name)
  @change_table(edit tx, id, card_table => card_table.leave(name))
}

// If they're away, this frees their name too.
fn Lobby.unseat(edit self, name: Str) {
  @seating.remove(guests.key(name))
  @codes.revoke(name)
  @forget_if_free(name)
}

// A speaker's allowance lasts for as long as their name is held.
fn Lobby.forget_if_free(edit self, name: Str) {
  if not @guests.has(name) and @table_of(name) is none { @allowances.forget_speaker(name) }
}

// Makes a change to a table, and sees to all that follows from it.
fn Lobby.change_table<E>(edit self, edit tx: Tx, id: Int, change: fn(edit CardTable) fails E)
    fails E {
  // Each message goes to the guest that it's addressed to.
  claim before Guests.tell(_, _, to, lines) {
    last CardTable.take_mail returned taken and taken.any(message => {
      message.to == to
        and (lines == message.lines or (message.is_news and lines == guests.too_much_news))
    })
  }

  // All but news is passed on as it was written.
  claim after CardTable.take_mail returned taken {
    every message in taken {
      message.is_news or Guests.tell(name: message.to, lines: message.lines) called
    }
  }

  before = @tables.at(id)
  (was_playing, were_away) = (before.is_playing(), before.seats.away())
  @deliver(edit tx, @tables.change(id, change))
  if was_playing and not @tables.at(id).is_playing() { @end_game(id, were_away) }
  if @tables.note_change(edit tx, id) is :must_close { @close(id) }
}

fn Lobby.deliver(edit self, edit tx: Tx, messages: [Message]) {
  claim every sent in messages {
    sent.is_news or Guests.tell(name: sent.to, lines: sent.lines) called
  }

  for at, message in messages {
    invariant every sent in messages[..at] {
      sent.is_news or Guests.tell(name: sent.to, lines: sent.lines) called
    }

    if message.is_news {
      @guests.tell_news(edit tx, message.to, message.lines)
    } else {
      @guests.tell(edit tx, message.to, message.lines)
    }
  }
}

// A game's codes end with it, and those who were away from it have got up.
fn Lobby.end_game(edit self, id: Int, were_away: [Text]) {
  for name in @tables.at(id).seats.connected() { @codes.revoke(name) }
  for name in were_away { @unseat(name) }
}

fn Lobby.close(edit self, id: Int) {
  for name in @tables.at(id).seats.away() { @unseat(name) }
  @tables.remove(id)
  @allowances.forget_table(id)
}
