// A referee, who checks a whole game from nothing but what one player was sent. It goes by the
// plain model in game.tests, and knows each hand from the cards that its holder played.
import ./board { Board, View }
import ./cards { Card }
import ./compass { Point }
import ./computer
import ./game { Model, swung }

data Play { name: Text, card: Card, wind: Text }

// Returns each round's hands, by seat. The seats from `first_computer` on are computers.
pub fn check_game(transcript: Str, first_computer: Size) -> List<List<Set<Card>>> {
  names = between(transcript, "In order of play: ", ".").split_text(", ").map(name => Text(name))
  rounds = transcript.split_text("== Round ").list()[1..]
  expect rounds.size == names.size

  var scores = List.filled(names.size, 0), wind = 0, deals = List<List<Set<Card>>>()
  for round, text in rounds {
    expect text.starts_with("{round + 1} of {names.size} ==")
    plays = text.lines().filter_map(line => read_play(line))
    hands = names.map(name => plays.filter(play => play.name == name).map(play => play.card))
    expect hands.all(hand => hand.size == 9)
    expect Set.of(plays.map(play => play.card)).size == 9 * names.size
    deals.push(hands.map(hand => Set.of(hand)))

    check_computers(
      plays,
      hands,
      Board(names.size, leader: round, wind: point(wind)),
      first_computer,
    )
    var model = Model { wind, leader: round, chains: List.filled(names.size, List<Int>()) }
    check_tricks(text, plays, hands, names, edit model)
    wind = model.wind
    for seat, chain in model.chains { scores[seat] += worth(chain) }
    check_standings(between(text, "hauled up. Scores:\n", "=="), names, scores, model)
  }

  var winners = List<Text>()
  for seat, name in names {
    if scores[seat] == scores.max() { winners.push(name) }
  }

  verb = if winners.size == 1 { "wins" } else { "share the win" }
  expect between(transcript, "== Game over. ", "!") == "{winners.join(" and ")} {verb}"
  deals
}

// `hands` has each seat's cards in the order in which it played them.
fn check_tricks(text: Str, plays: [Play], hands: [List<Card>], names: [Text], edit model: Model) {
  awards = text.lines().filter(line => line.contains(" hooks the "))
  for number, trick in plays.chunks(names.size).list() {
    expect text.contains(
      "-- Trick {number + 1} of 9. The wind is {point(model.wind).label()}. {names[model.leader]} leads."
    )

    var wind = model.wind
    led = trick[0].card.gust
    for position, play in trick {
      seat = (model.leader + position) % names.size
      wind = swung(wind, play.card)
      expect play.name == names[seat] and play.wind == point(wind).label()
      expect play.card.gust == led or hands[seat][number..].all(held => held.gust != led)
    }

    model.play_trick(trick.map(play => play.card))
    winning_card = hands[model.leader][number]
    expect awards[number].starts_with(
      "{names[model.leader]} hooks the {point(wind).label()} vane with {winning_card.label()}"
    )
    expect awards[number].ends_with("Chain: {chain_text(model.chains[model.leader])}.")
  }
}

// Each computer's card is the one that it would choose from only its own hand and the earlier
// cards.
fn check_computers(plays: [Play], hands: [List<Card>], take position: Board, first_computer: Size) {
  for at, play in plays {
    seat = position.turn()
    if seat >= first_computer {
      hand = cards.deck.filter(card => hands[seat][at / hands.size..].has(card))
      expect play.card == computer.choose(View { seat, hand, board: position })
    }

    position = position.after(play.card)
  }
}

fn check_standings(text: Str, names: [Text], scores: [Int], model: Model) {
  for seat, chain in model.chains {
    expect text.lines()[seat].words().list().join(" ")
      == "{names[seat]} {scores[seat]} chain: {chain_text(chain)}, worth {worth(chain)}"
  }
}

fn read_play(line: Str) -> Play? {
  if line.contains(" is cut off. ") { return none }
  (name, rest) = line.cut_text(" plays ")
  label = (try rest).cut('.').0
  Play { name, card: cards.one(label), wind: between(line, "swings to ", ".") }
}

// What follows the first `start`, up to `end` if there is one.
fn between(text: Str, start: Str, end: Str) -> Str {
  rest = text.cut_text(start).1 else panic("never sent: {start}")
  rest.cut_text(end).0
}

fn point(wind: Int) -> Point { Point.all[wind / 225] }

fn worth(chain: [Int]) -> Int { List.filled_by(chain.size, depth => depth + 1).sum() }

fn chain_text(chain: [Int]) -> Text {
  if chain.is_empty() { "bare" } else { chain.map(vane => point(vane).label()).join("-") }
}
