// Who at a table is told what. Only this module takes a hand out of a Game, and privacy.stet proves
// that nothing written here for a guest depends on another's.
import ./board { Board }
import ./cards { Card }
import ./codes { Pass }
import ./game { Game }
import ./seats { Seats }
import ./words

// News can be caused by others at any rate, so a guest who gets too much of it is spared some.
pub data Message { to: Text, lines: Text, is_news: Bool = false }

pub spec fn news_count(messages: [Message]) -> Int { messages.count(message => message.is_news) }

pub fn to_all(seats: Seats, lines: Str) -> List<Message> {
  claim news_count(result) == 0

  seats.connected().map(name => Message { to: name, lines })
}

// Tells those who wait for a game that `name` has come or gone, and who is there now.
pub fn seating_news(seats: Seats, name: Str, event: Str) -> List<Message> {
  lines = "{name} {event}. {seats.roll_call()}"
  seats.connected().map(to => Message { to, lines, is_news: to != name })
}

pub fn own_codes(passes: [Pass]) -> List<Message> {
  claim news_count(result) == 0

  passes.map(pass => Message {
    to: pass.name,
    lines: "If you're cut off, reconnect and type: back {pass.code}",
  })
}

// Tells of a card that was just played to `before`, and of the scores if that ended the round.
pub fn report(seats: Seats, before: Board, card: Card, game: Game) -> Text {
  // Once the game is over, those who sit in the winning seats are named.
  claim (words.victory called) == (game.board.is_round_over() and game.is_last_round())
  claim before words.victory(winners, names) {
    winners == game.winners() and names == seats.names()
  }

  played = words.play(before, card, game.board, seats.names())
  if not game.board.is_round_over() { return played }
  hauled = "{played}\n\nThe chains are hauled up. Scores:\n{standings(seats, game)}"
  if not game.is_last_round() { return hauled }
  "{hauled}\n{words.victory(game.winners(), seats.names())}"
}

// What comes next: a new round, a new trick, a person's turn, or the wait for another game.
pub fn next_step(seats: Seats, game: Game?) -> List<Message> {
  playing = game else return to_all(seats, seats.roll_call())
  if not playing.board.is_newly_dealt() { return turn(seats, playing) }
  heading = to_all(seats, "\n== Round {playing.round} of {seats.count} ==")
  heading + hands(seats, playing) + turn(seats, playing)
}

fn turn(seats: Seats, game: Game) -> List<Message> {
  heading: List<Message> = if game.board.trick.is_empty() {
    to_all(seats, "\n{words.trick_heading(game.board, seats.names())}")
  } else {
    []
  }

  if not seats.monarchs[game.board.turn()].is_connected() { return heading }
  heading + prompts(seats, game)
}

pub fn hands(seats: Seats, game: Game) -> List<Message> {
  claim news_count(result) == 0

  seats.connected().map(name => Message { to: name, lines: hand(seats, game, name) })
}

pub fn prompts(seats: Seats, game: Game) -> List<Message> {
  claim news_count(result) == 0

  seats.connected().map(name => Message { to: name, lines: prompt(seats, game, name) })
}

pub fn look(seats: Seats, game: Game, name: Str) -> Text {
  // On one's own turn, the prompt shows the hand.
  is_own_turn = seats.seat_of(name) == game.board.turn()
  own_hand = if is_own_turn { "" } else { "{hand(seats, game, name)}\n" }
  away = if seats.away().is_empty() { "" } else { "Away: {seats.away().join(", ")}.\n" }
  [
    "{away}Round {game.round} of {seats.count}. Scores, if the chains hold:",
    standings(seats, game),
    words.scene(game.board, seats.names()),
    own_hand + prompt(seats, game, name),
  ].join("\n")
}

fn hand(seats: Seats, game: Game, name: Str) -> Text {
  words.hand(game.view(seats.seat_of(name)).hand)
}

// Asks for a card, or says who has been asked.
fn prompt(seats: Seats, game: Game, name: Str) -> Text {
  seat = seats.seat_of(name)
  if seat == game.board.turn() { return words.prompt(game.view(seat), seats.names()) }
  "Waiting for {seats.names()[game.board.turn()]}..."
}

fn standings(seats: Seats, game: Game) -> Text {
  // Scores, chains and names are all listed by seat.
  claim result == words.standings(game.board, game.scores(), seats.names())

  words.standings(game.board, game.scores(), seats.names())
}
