import ./cards

// A board of three seats, on which seat 1 led in a north wind, once these cards have been played.
pub fn played(labels: Str) -> Board {
  var board = Board(3, leader: 1, wind: :n)
  for card in cards.of(labels) { board = board.after(card) }
  board
}

test "each card swings the wind, and passes the turn around the table" {
  expect played("E2").wind == :ne and played("E2").turn() == 2
  expect played("E2 S2").wind == :e and played("E2 S2").turn() == 0
}

test "the trick is judged by the wind that the last card leaves" {
  // E2 is dead on before the last card, which swings the wind to SE.
  board = played("E2 S2 SSE2")
  expect board.wind == :se and board.leader == 0
  expect board.chains.map(chain => chain.vanes) == [[:se], [], []]
  expect board.trick == [] and board.spent == cards.of("E2 S2 SSE2") and board.tricks_left == 8
}

test "a tie goes to the earlier card, and not to the lower seat" {
  // The wind ends in the northeast, two points from both E2 and N2.
  expect played("E2 S2 N2").leader == 1
}

test "the wind carries into the next trick, whose vane can tangle the winner's chain" {
  board = played("E2 S2 N2  NE1 SW1 N1")
  expect board.wind == :ene and board.leader == 1
  expect board.chains[1].vanes == []
}
