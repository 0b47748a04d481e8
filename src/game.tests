import random
import ./cards
import ./trick

pub fn shuffled(edit rng: random.Rng) -> List<Card> { rng.sample(cards.deck, cards.deck.size) }

// Unshuffled, seat 0 gets the puffs from N to S, seat 1 the other puffs with N2 and NNE2, and seat
// 2 only breezes.
test "a play is refused out of turn, from outside the hand, or off suit" {
  var game = Game(3, cards.deck)
  expect game.play(1, cards.one("W1")) fails :not_your_turn
  expect game.play(0, cards.one("W1")) fails :not_in_hand
  game.play(0, cards.one("E1"))
  expect game.play(1, cards.one("N2")) fails :must_follow_suit
  game.play(1, cards.one("W1"))
  game.play(2, cards.one("NE2"))
  expect game.board.leader == 2
}

test "no card is dealt twice" (seat_count: SeatCount, seed: u32) {
  var rng = random.new(seed)
  hands = deal(seat_count, shuffled(edit rng))
  expect hands.all(hand => hand.size == 9)
  expect Set.of(hands.flat_map(hand => copy hand)).size == 9 * seat_count
}

test "those who tie for the highest score share the win" {
  game = Game { ..Game(4, cards.deck), banked: [7, 9, 2, 9] }
  expect game.winners() == [1, 3]
}

// The rules as README.md words them, in degrees, with none of the game's own helpers.
pub data Model { wind: Int, leader: Int, chains: List<List<Int>> }

fn degrees(card: Card) -> Int { Int(card.point) * 225 }  // in tenths

fn angle(a: Int, b: Int) -> Int { 1800 - ((a - b).abs() - 1800).abs() }

pub fn swung(wind: Int, card: Card) -> Int {
  (right, left) = ((wind + 225) % 3600, (wind + 3375) % 3600)
  step = if angle(left, degrees(card)) < angle(right, degrees(card)) { 3375 } else { 225 }
  (wind + step * (Int(card.gust) + 1)) % 3600
}

pub fn Model.play_trick(edit self, played: [Card]) {
  for card in played { @wind = swung(@wind, card) }
  var best = 0
  for at, card in played {
    if angle(degrees(card), @wind) < angle(degrees(played[best]), @wind) { best = at }
  }

  @leader = (@leader + best) % played.size
  var kept = List<Int>(), is_tangled = false
  for vane in @chains[@leader] {
    if angle(vane, @wind) <= 225 { is_tangled = true }
    if not is_tangled { kept.push(vane) }
  }

  if not is_tangled { kept.push(@wind) }
  @chains[@leader] = kept
}

test "a random game is scored as a plain model scores it" (seat_count: SeatCount, seed: u32) {
  var rng = random.new(seed)
  var game = Game(seat_count, shuffled(edit rng)), scores = List.filled(seat_count, 0), wind = 0
  for round in 0..seat_count {
    if round > 0 { game.next_round(shuffled(edit rng)) }
    var model = Model { wind, leader: round, chains: List.filled(seat_count, List<Int>()) }
    for _ in 0..9 {
      var played = List<Card>()
      for position in 0..seat_count {
        seat = (model.leader + position) % seat_count
        card = rng.choice(trick.playable(game.view(seat).hand, played)) else panic("no move")
        game.play(seat, card)
        played.push(card)
      }

      model.play_trick(played)
    }

    wind = model.wind
    for seat, chain in model.chains {
      for depth in 1..=chain.size { scores[seat] += depth }
    }

    expect game.board.is_round_over() and game.scores() == scores
    expect game.is_last_round() == (round + 1 == seat_count)
  }
}
