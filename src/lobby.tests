import random
import tasks
import ./cards { Card }
import ./game { Game }
import ./transcript { offered }
import ./trick

// It has room for far more still games than a test makes, so no table closes for want of that.
fn roomy_lobby() -> SharedState<Lobby> { new(max_games_still: 10_000) }

with Shared = roomy_lobby()

// Drawn steps have only these few names, so that they often concern the same guest.
type Guest = Text where it is "ann" | "bob" | "cat" | "dan"

const everyone: List<Text> = ["ann", "bob", "cat", "dan"]

type Step =
  | open(Guest, SeatCount)
  | join(Guest, friend: Guest)
  | start(Guest)
  | look(Guest)
  | say(Guest)
  | leave(Guest)
  | reconnect(Guest)
  | hang_up(Guest)
  | come_back(Guest)
  | try_every_card(Guest)
  | let_time_pass(cards: u8)

fn arrive(name: Str) {
  _ = shared_state.change(Shared, (lobby, tx) => lobby.arrive(edit tx, name, socket: none))
}

fn Lobby.session(self, name: Str) -> Session { Session { name, id: @guests.session_id(name) } }

fn is_connected(name: Str) -> Bool { shared_state.read(Shared, lobby => lobby.guests.has(name)) }

fn table_of(name: Str) -> Int? { shared_state.read(Shared, lobby => lobby.table_of(name)) }

fn hang_up(name: Str) {
  if not is_connected(name) { return }
  shared_state.change(Shared, (lobby, tx) => lobby.depart(edit tx, lobby.session(name)))
}

// Connects by their code if they have one, or else by their name. Returns false if that's refused.
fn connect(name: Str) -> Bool {
  shared_state.change(Shared, (lobby, tx) => {
    replaced = if lobby.guests.has(name) { lobby.session(name) } else { none }
    _ = match codes.code_of(lobby.codes, name) {
      some(code) => lobby.come_back(edit tx, code, socket: none)
      none => lobby.arrive(edit tx, name, socket: none)
    }

    if replaced is some(session) { lobby.depart(edit tx, session) }
  }) catch _ {
    return false
  }

  true
}

// Returns why the command was refused, or "" if it wasn't. A refusal drops its draft, as it does in
// the server.
fn refusal(name: Str, order: Command) -> Text {
  shared_state.change(Shared, (lobby, tx) => {
    audience = Audience { names: lobby.listeners(name) }  // They have no sockets to measure.
    lobby.run(edit tx, lobby.session(name), order, audience)
  }) catch refused {
    return refused.why
  }

  ""
}

// Does nothing if they aren't connected, or if it's refused.
fn attempt(name: Str, order: Command) {
  if is_connected(name) { _ = refusal(name, order) }
}

fn take_text(name: Str) -> Text {
  shared_state.change(Shared, (lobby, _) => lobby.guests.take_outbox(lobby.session(name).id)).text
}

fn take_step(step: Step) {
  match step {
    :open(guest, seat_count) => attempt(guest, :open(seat_count))
    :join(guest, friend) => attempt(guest, :join(friend))
    :start(guest) => attempt(guest, :start)
    :look(guest) => attempt(guest, :look)
    :say(guest) => attempt(guest, :say("hello"))
    :leave(guest) => attempt(guest, :leave)
    :reconnect(guest) => {
      hang_up(guest)
      _ = connect(guest)
    }
    :hang_up(guest) => hang_up(guest)
    :come_back(guest) => _ = connect(guest)
    :try_every_card(guest) => for card in cards.deck { attempt(guest, :play(card)) }
    :let_time_pass(count) => for _ in 0..count {
      _ = tasks.sleep(90s)
      shared_state.change(Shared, (lobby, tx) => {
        while lobby.tables.next_unwatched() is not none {}
        for id in tables.ids(lobby.tables) {
          lobby.play_if_due(edit tx, id, 1s)
          if not tables.is_set_aside(lobby.tables, id) {
            _ = lobby.tables.set_aside_if_still(edit tx, id)
          }

          lobby.close_if_due(id)
        }
      })
    }
  }
}

fn Lobby.is_consistent(self) -> Bool {
  var seated = 0, playing = List<Text>()
  for id in tables.ids(@tables) {
    (connected, away) = (@tables.at(id).seats.connected(), @tables.at(id).seats.away())
    if (connected + away).is_empty() or (connected + away).any(name => @table_of(name) != id) {
      return false
    }

    if connected.any(name => not @guests.has(name)) or away.any(name => @guests.has(name)) {
      return false
    }

    seated += connected.size + away.size
    if @tables.at(id).is_playing() { playing.append(connected + away) }
  }

  seated == @seating.size()
    and codes.are_held_by(@codes, playing)
    and tables.are_consistent(@tables)
}

test "whatever guests do, each sits where the lobby thinks, and nothing outlasts them" (
  steps: List<Step>,
) {
  for guest in everyone { arrive(guest) }

  for step in steps {
    take_step(step)
    expect shared_state.read(Shared, lobby => lobby.is_consistent())
  }

  for guest in everyone { hang_up(guest) }
  take_step(:let_time_pass(7))  // That's over 10 minutes.
  shared_state.read(Shared, lobby => {
    // This names every field, so a new one has to be accounted for here.
    Lobby { guests: _, tables: open, seating, codes: issued, allowances: kept } = lobby
    expect tables.are_forgotten(open) and seating.is_empty()
    expect codes.are_held_by(issued, []) and allowances.are_forgotten(kept)
  })
}

test "wherever guests have got to, what one says reaches just those connected at their table" (
  steps: List<Step>,
  speaker: Guest,
) {
  for guest in everyone { arrive(guest) }
  attempt("ann", :open(3))
  attempt("bob", :join("ann"))
  for step in steps { take_step(step) }
  _ = tasks.sleep(5s)  // They can then come back, and have a line to say.
  _ = connect(speaker)

  connected = everyone.filter(guest => is_connected(guest))
  for guest in connected { _ = take_text(guest) }
  attempt(speaker, :say("hi"))
  for guest in connected {
    is_at_table = table_of(speaker) is some(id) and table_of(guest) == id
    expect take_text(guest) == if is_at_table { "{speaker} says: hi\n" } else { "" }
  }
}

// Puts the code, in mixed case, anywhere among other letters and digits, or parts of itself.
fn bury(code: Str, size: Int, edit rng: random.Rng) -> Text {
  filler = rng.choice(["back", "7", code[..11], code[1..]]) else panic("there are fillers")
  padding = filler.repeat(size)[..size - code.size]
  at = rng.choice([0, padding.size, rng.below(padding.size + 1)]) else panic("there are places")
  mixed = code.bytes.map(byte => if rng.below(2) == 0 { byte } else { byte.lower_ascii() })
  "{padding[..at]}{mixed.utf8_lossy()}{padding[at..]}"
}

test "wherever guests have got to, nobody's name or talk can have anyone's working code in it" (
  steps: List<Step>,
  seed: u32,
) {
  for guest in everyone { arrive(guest) }
  attempt("ann", :start)
  for step in steps { take_step(step) }
  arrive("eve")
  expect refusal("eve", :open(3)) == ""

  var rng = random.new(seed)
  for owner in everyone {
    code = shared_state.read(Shared, lobby => codes.code_of(lobby.codes, owner)) else continue
    expect arrive(bury(code, 12 + rng.below(5), edit rng)) fails Refused {
      why: "To get your seat back, type back and then that code.",
    }

    text = "{"é ".repeat(rng.below(3))}{bury(code, 12 + rng.below(235), edit rng)}"
    for speaker in everyone + ["eve"] {
      if not is_connected(speaker) or table_of(speaker) is none { continue }
      expect refusal(speaker, :say(text)) == "Keep your code to yourself."
    }

    expect refusal("eve", :say("{code[..11]} {code[1..]}")) == ""
  }
}

// A plain model of an allowance of talk, as the time by which all of it will have been regained.
type Allowance { lines: Int, regain: Duration, full_at: MonotonicTime }

fn Allowance.has_line(self) -> Bool { @full_at - Clock.monotonic() <= @regain * (@lines - 1) }

fn Allowance.use_line(edit self) { @full_at = max(@full_at, Clock.monotonic()) + @regain }

test "whoever talks, comes and goes, just the lines within both allowances are said" (seed: u32) {
  var rng = random.new(seed), speakers = Map<Text, Allowance>(), tables = Map<Int, Allowance>()
  for _ in 0..100 {
    if rng.below(8) == 0 {
      _ = tasks.sleep(
        rng.choice([1ms, 399ms, 400ms, 1999ms, 2s, 21s]) else panic("there are pauses")
      )
    }

    guest = everyone[rng.below(4)]
    match rng.below(40) {
      0 => take_step(:start(guest))
      1..=9 => take_step(:leave(guest))
      10..=29 => take_step(:hang_up(guest))
      else => {}
    }

    // Whoever takes a name that's free is a new speaker.
    speakers.retain((name, _) => is_connected(name) or table_of(name) is not none)
    take_step(:come_back(guest))
    for friend in everyone { take_step(:join(guest, friend)) }
    take_step(:open(guest, 4))
    if not is_connected(guest) { continue }  // They came back less than 5 seconds ago.

    id = table_of(guest) else panic("they opened a table if they found none")
    full_at = Clock.monotonic()
    edit own = speakers.get_or_insert(guest, Allowance { lines: 10, regain: 2s, full_at })
    edit joint = tables.get_or_insert(id, Allowance { lines: 50, regain: 400ms, full_at })
    for _ in 0..rng.below(14) {
      expect refusal(guest, :say("")) == "Say what?"
      if own.has_line() and joint.has_line() {
        expect refusal(guest, :say("hi")) == ""
        own.use_line()
        joint.use_line()
      } else {
        expect refusal(guest, :say("hi")) == "Too much talk. Wait a moment, and say it again."
      }
    }
  }
}

const bobs_steps: List<Step> = [
  :open("bob", 3),
  :join("bob", friend: "ann"),
  :start("bob"),
  :look("bob"),
  :say("bob"),
  :leave("bob"),
  :reconnect("bob"),
  :come_back("bob"),
  :try_every_card("bob"),
]

test "whatever another guest does over and over, a guest is sent only a little at once" {
  for guest in everyone { arrive(guest) }

  // Ann is the host or joins one, and the game may have started.
  host = each("ann", "bob", "cat")
  attempt(host, :open(4))
  for guest in ["ann", "bob"] { attempt(guest, :join(host)) }
  if each(false, true) { attempt(host, :start) }
  _ = take_text("ann")

  (first, second) = (each(bobs_steps), each(bobs_steps))
  for _ in 0..100 {
    take_step(first)
    take_step(second)
  }

  expect take_text("ann").size <= 8 << 10
}

test "a new game doesn't wait for the timekeeper behind tables that have closed" {
  for guest in everyone { arrive(guest) }

  for _ in 0..100 {
    attempt("bob", :open(4))
    attempt("bob", :leave)
  }

  attempt("ann", :start)
  shared_state.change(Shared, (lobby, _) => {
    expect lobby.tables.next_unwatched() == lobby.table_of("ann")
  })
}

// Answers the shuffle's draws so that it comes out with these decks, one after another.
pub shared type StackedShuffles { draws: Deque<Int>, for_codes: random.Rng = random.new(0) }

pub StackedShuffles is Random {
  fn below(edit self, _n: Int) -> Int { @draws.pop_front() else panic("every deck was dealt") }

  fn bytes(edit self, n: Int) -> List<u8> { List.filled_by(n, _ => u8(@for_codes.below(256))) }
}

pub fn stacked(decks: [List<Card>]) -> StackedShuffles {
  var draws = Deque<Int>()
  for wanted in decks {
    var order = copy cards.deck
    for at in reverse 1..48 {
      from = order.find(wanted[at]) else panic("the deck is whole")
      draws.push_back(from)
      order.swap(at, from)
    }
  }

  StackedShuffles { draws }
}

// A game as far as some card. `turns` has each seat that played, with its card.
type Script { seat_count: SeatCount, decks: List<List<Card>>, turns: List<(Size, Card)> = [] }

// It stops in the first or second round.
fn random_script(seat_count: SeatCount, edit rng: random.Rng) -> Script {
  var script = Script { seat_count, decks: [game.shuffled(edit rng)] }
  var state = Game(seat_count, script.decks[0])
  for _ in 0..rng.below(9 * seat_count * 2 - 1) {
    seat = state.board.turn()
    card =
      rng.choice(trick.playable(state.view(seat).hand, state.board.trick)) else panic("no move")
    state.play(seat, card)
    script.turns.push((seat, card))
    if state.board.is_round_over() {
      script.decks.push(game.shuffled(edit rng))
      state.next_round(script.decks[script.decks.size - 1])
    }
  }

  script
}

fn Script.is_legal(self) -> Bool {
  var state = Game(@seat_count, @decks[0])
  for (seat, card) in @turns {
    state.play(seat, card) catch _ { return false }
    if state.board.is_round_over() { state.next_round(@decks[state.round]) }
  }

  true
}

// Moves the cards that this seat hasn't seen, in any way that leaves the same plays legal.
fn Script.with_other_hands(take self, seat: Size, edit rng: random.Rng) -> Script {
  last = @decks.size - 1
  for _ in 0..100 {
    (a, b) = (rng.below(48), rng.below(48))
    if a / 9 == seat or b / 9 == seat { continue }
    @decks[last].swap(a, b)
    if not @is_legal() { @decks[last].swap(a, b) }
  }

  self
}

// Plays the script, and returns all that was sent to the guest in `seat`, who pries after each
// card, and to one who isn't at the table.
fn Script.seen_from(self, seat: Size) -> (Text, Text) {
  names = List.filled_by(@seat_count, at => "guest{at}")
  var by_player = "", by_outsider = ""

  // The spare deck is for the case that the last card that they try ends a round.
  with Shared = roomy_lobby(), Random = stacked(@decks + [copy cards.deck]) {
    for name in names + ["outsider"] { arrive(name) }

    expect refusal(names[0], :open(@seat_count)) == ""
    for name in names[1..] { expect refusal(name, :join(names[0])) == "" }
    expect refusal(names[0], :start) == ""
    for (turn, card) in @turns {
      expect refusal(names[turn], :play(card)) == ""
      for order in [Command.look, :tables, :start, :join(names[0])] {
        by_player.add(refusal(names[seat], order))
        by_outsider.add(if order is :start { "" } else { refusal("outsider", order) })
      }

      for name in names {
        text = take_text(name)
        if name == names[seat] { by_player.add(text) }
      }
    }

    // They watch a neighbor leave, and then try every card until one is accepted.
    expect refusal(names[(seat + 1) % names.size], :leave) == ""
    for card in cards.deck {
      why = refusal(names[seat], :play(card))
      by_player.add(why)
      if why == "" { break }
    }

    by_player.add(take_text(names[seat]))
    by_outsider.add(take_text("outsider"))
  }

  (by_player, by_outsider)
}

test "a guest is sent the same bytes, whatever the others hold" (seat_count: SeatCount, seed: u32) {
  var rng = random.new(seed)
  seat = rng.below(seat_count)
  script = random_script(seat_count, edit rng)
  (by_player, by_outsider) = script.seen_from(seat)
  expect by_player.contains("Your hand:")
  expect script.with_other_hands(seat, edit rng).seen_from(seat) == (by_player, by_outsider)
}

// A miss, as someone who watches the game would note it down.
type SeenMiss { label: Text, at: MonotonicTime }

fn note_misses(edit misses: Map<Text, SeenMiss>, text: Str) {
  lines = text.lines()
  for at, line in lines {
    if line.contains("Game over") { misses = Map() }
    if line.contains("is out of time") {
      name = line.cut(' ').0
      label = lines[at..].filter_map(later => later.strip_prefix("{name} plays "))[0].cut('.').0
      misses[name] = SeenMiss { label, at: Clock.monotonic() }
    }
  }
}

// Sends a card, which is often a legal one, and checks what comes of it.
fn check_card_from(name: Str, miss: SeenMiss?, edit rng: random.Rng) {
  expect refusal(name, :look) == ""
  legal = offered(take_text(name)).map(label => cards.one(label))
  card = rng.choice(legal + rng.sample(cards.deck, 4)) else panic("there are cards")
  before = shared_state.read(Shared, lobby => copy lobby.tables.at(1))
  why = refusal(name, :play(card))
  if miss is some(seen) and Clock.monotonic() - seen.at < 3s {
    advice = if legal.is_empty() {
      ""
    } else {
      "\nIt's your turn again. Send your card in a few seconds."
    }

    expect why == "Too late. A computer played {seen.label} for you.{advice}"
    expect shared_state.read(Shared, lobby => lobby.tables.at(1) == before)
    for guest in everyone { expect take_text(guest) == "" }
  } else {
    expect (why == "") == legal.has(card) and not why.contains("Too late")
  }
}

test "whoever misses and whenever, just their cards of the next 3 seconds are too late" (
  seed: u32,
) {
  var rng = random.new(seed), misses = Map<Text, SeenMiss>()
  for guest in everyone { arrive(guest) }

  players = everyone[..2 + rng.below(2)]
  attempt("ann", :open(3))
  for guest in players { attempt(guest, :join("ann")) }

  // A game has 81 cards, and Ann starts the next at once.
  var cards_played = 0
  while cards_played < 90 {
    attempt("ann", :start)
    :play_at(due) =
      shared_state.read(Shared, lobby => lobby.tables.duty(1, 1s)) else panic("a turn is timed")
    pause = rng.choice([0s, 1ms, 1s, 2999ms, 3s, 90s, 90s, 90s, 90s]) else panic("there are pauses")
    _ = tasks.sleep(min(pause, due - Clock.monotonic()))
    shared_state.change(Shared, (lobby, tx) => lobby.play_if_due(edit tx, 1, 1s))
    text = take_text("ann")
    note_misses(edit misses, text)
    cards_played += text.count(" plays ")
    for guest in everyone { _ = take_text(guest) }

    sender = rng.choice(players) else panic("there are players")
    check_card_from(sender, misses.get(sender), edit rng)
  }
}

const trio: List<Text> = ["ann", "bob", "cat"]

// A plain model of going and coming back, for those three at table 1, whose computers pause for 1s.
type Absences {
  turn_began: MonotonicTime,
  last_drop: MonotonicTime,
  away: Set<Text> = Set(),
  missed: Set<Text> = Set(),
  last_returns: Map<Text, MonotonicTime> = Map(),
}

// What this player's look would show, apart from who is away.
fn position(name: Str) -> Text {
  look = shared_state.read(Shared, lobby => lobby.tables.at(1).look(name))
  look.lines().filter(line => not line.starts_with("Away: ")).join("\n")
}

fn has_turn(name: Str) -> Bool { position(name).contains("Your turn.") }

fn Absences.connected(self) -> List<Text> { trio.filter(name => not @away.has(name)) }

fn Absences.closing_time(self) -> MonotonicTime? {
  if @connected().is_empty() { @last_drop + 10m } else { none }
}

fn Absences.duty(self) -> tables.Duty {
  if @connected().is_empty() { return :set_aside }
  [player] = @connected().filter(name => has_turn(name)) else return :play_at(@turn_began + 1s)
  if @connected().size == 1 { return :wait }
  :play_at(@turn_began + if @missed.has(player) { 15s } else { 90s })
}

fn Absences.check_drop(edit self, name: Str) {
  if not @away.add(name) { return }
  hang_up(name)
  @last_drop = Clock.monotonic()
  for other in @connected() {
    expect take_text(other) == "{name} is cut off. A computer plays for them until they're back.\n"
  }
}

fn Absences.check_return(edit self, name: Str) {
  now = Clock.monotonic()
  is_too_soon = @last_returns.get(name) is some(latest) and now - latest < 5s
  expect connect(name) == not is_too_soon
  if is_too_soon { return }

  @last_returns[name] = now
  if @connected().all(other => has_turn(other)) { @turn_began = now }
  if @away.has(name) {
    for other in @connected() { expect take_text(other) == "{name} is back.\n" }
    @away.swap_remove(name)
  }

  listed = trio.filter(other => @away.has(other)).join(", ")
  heading = if listed == "" { "" } else { "Away: {listed}.\n" }
  expect take_text(name) == "Welcome back, {name}.\n{heading}{position(name)}\n"
}

// Returns whether a card was played.
fn Absences.check_step(edit self, edit rng: random.Rng) -> Bool {
  is_due = @duty() is :play_at(due) and due <= Clock.monotonic()
  player = @connected().filter(name => has_turn(name))
  shared_state.change(Shared, (lobby, tx) => lobby.play_if_due(edit tx, 1, 1s))
  if is_due {
    @missed.extend(player)
    return true
  }

  guest = everyone[rng.below(3)]
  match rng.below(6) {
    0 if player.has(guest) => {
      why = refusal(guest, :play(cards.one(offered(position(guest))[0])))
      if @missed.has(guest) and why.starts_with("Too late.") { return false }
      expect why == ""
      @missed.swap_remove(guest)
      return true
    }
    1 | 2 => @check_drop(guest)
    else => @check_return(guest)
  }

  false
}

test "whoever goes and comes back, and whenever, the clock and the messages match a plain model" (
  seed: u32,
) {
  for name in trio { arrive(name) }
  attempt("ann", :open(4))
  for guest in ["bob", "cat"] { attempt(guest, :join("ann")) }
  attempt("ann", :start)
  for name in trio { _ = take_text(name) }

  var rng = random.new(seed)
  var model = Absences { turn_began: Clock.monotonic(), last_drop: Clock.monotonic() }
  for _ in 0..100 {
    _ = tasks.sleep(
      rng.choice([0s, 1ms, 999ms, 4999ms, 5s, 15s, 75s, 599s]) else panic("there are pauses")
    )
    shared_state.change(Shared, (lobby, _) => lobby.close_if_due(1))
    if model.away.size == 3 and Clock.monotonic() - model.last_drop >= 10m {
      for name in trio { arrive(name) }
      return
    }

    before = trio.map(name => position(name))
    was_played = model.check_step(edit rng)
    expect (trio.map(name => position(name)) != before) == was_played
    for name in model.connected() { expect (take_text(name) != "") == was_played }
    if was_played { model.turn_began = Clock.monotonic() }
    expect shared_state.read(Shared, lobby => lobby.tables.duty(1, 1s)) == model.duty()
    expect shared_state.read(Shared, lobby => tables.closing_time(lobby.tables, 1))
      == model.closing_time()
    expect shared_state.read(Shared, lobby => lobby.is_consistent())
  }
}
