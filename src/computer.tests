import ./board { SeatCount }
import ./game { Game }

fn choice(played: Str, hand: Str) -> Text {
  position = board.played(played)
  choose(View { seat: position.turn(), hand: cards.of(hand), board: position }).label()
}

test "it takes a vane when it can" { expect choice("E2 S2", "N2 SSE2 W2") == "SSE2" }

test "it follows suit, even when another card would win" {
  expect choice("E2 S2", "W2 ESE1") == "W2"
}

test "it ducks a vane that would tangle its chain" {
  // Seat 0 has a vane that points SE, and the last card of this trick, which ESE1 would take.
  before = "E2 S2 SSE2  N1 SE1 W1  NNE1 WSW1"
  expect board.played(before).turn() == 0
  expect choice(before, "ESE1 NW1") == "NW1"
}

// Plays a game in which the seats from `first_computer` on are computers, and the rest play at
// random.
fn play_game(seat_count: SeatCount, first_computer: Size, edit rng: random.Rng) -> Game {
  var state = Game(seat_count, game.shuffled(edit rng))
  loop {
    if state.board.is_round_over() {
      if state.is_last_round() { return state }
      state.next_round(game.shuffled(edit rng))
    }

    view = state.view(state.board.turn())
    card = if view.seat >= first_computer {
      state.computer_card()
    } else {
      rng.choice(playable(view.hand, view.board.trick)) else panic("no move")
    }

    state.play(view.seat, card) catch refusal { panic("refused: {refusal}") }
  }
}

test "computers can finish a game at a table of any size" {
  var rng = random.new(each(0..3))
  expect play_game(each(3, 4, 5), 0, edit rng).board.is_round_over()
}

test "one computer beats two random players in most games" {
  var rng = random.new(1), wins = 0
  for _ in 0..200 {
    if play_game(3, 2, edit rng).winners() == [2] { wins += 1 }
  }

  expect wins > 100  // Chance would give it about 67.
}
