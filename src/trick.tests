import ./cards

test "the leader may play any card in hand" {
  expect playable(cards.of("N1 E2 S3"), []) == cards.of("N1 E2 S3")
  expect not may_play(cards.of("N1 E2 S3"), [], cards.one("W1"))
}

test "a player who can follow the suit that was led must" {
  expect playable(cards.of("N1 E2 W2 S3"), cards.of("SW2 SW3")) == cards.of("E2 W2")
}

test "a player who can't follow suit may play any card" {
  expect playable(cards.of("N1 S3"), cards.of("SW2 SW3")) == cards.of("N1 S3")
}

test "closeness is measured around the compass, through north" {
  expect closest(cards.of("ENE1 NNW1 S1"), :n) == 1
}

test "a card of another suit can take the trick" { expect closest(cards.of("E1 W1 NNE3"), :n) == 2 }

test "a tie goes to the earlier card" {
  expect closest(cards.of("S1 NNW1 NNE1"), :n) == 1
  expect closest(cards.of("S1 NNE1 NNW1"), :n) == 1
  expect closest(cards.of("S1 S2 S3"), :n) == 0
}
