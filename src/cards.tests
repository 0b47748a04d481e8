// Reads cards such as "N1 SSW3".
pub fn of(labels: Str) -> List<Card> { labels.words().map(word => one(word)) }

pub fn one(label: Str) -> Card { parse(label) else panic("not a card") }

expect deck.size == 48 and Set.of(deck).size == 48
expect parse("nnE2") == Card { point: :nne, gust: :breeze }

test "a card reads back from its label" (card: Card) { expect parse(card.label()) == card }

test "other words aren't cards" {
  expect parse(each("", "N", "1", "N0", "N4", "N01", "EN1", "N1 ")) is none
}

test "a card swings the wind toward itself, by the shorter way" {
  expect one("E2").swing(:n) == :ne
  expect one("W3").swing(:nne) == :nw
}

test "a strong gust overshoots" {
  expect one("NNE3").swing(:n) == :ene
  expect one("NNW3").swing(:n) == :wnw
}

test "a card that's dead on or dead opposite swings the wind clockwise" {
  expect one("N1").swing(:n) == :nne
  expect one("S2").swing(:n) == :ne
}

test "a shuffle keeps every card, and can put any of them on top" {
  var tops = Set<Card>()
  for _ in 0..2000 {
    cards = shuffled_deck()
    expect cards.size == 48 and Set.of(cards) == Set.of(deck)
    tops.add(cards[0])
  }

  expect tops.size == 48
}

// In a fair shuffle, this chi-square statistic averages about 2,260, give or take 70. One that
// swaps each card with any place at all, or never leaves a card where it was, scores over 10,000.
test "a shuffle puts every card in every place about equally often" {
  var counts = Map<(Card, Int), Int>()
  for _ in 0..48 * 200 {
    for place, card in shuffled_deck() { counts.increment((card, place)) }
  }

  expect counts.size == 48 * 48
  expect counts.values().sum(count => (count - 200).pow(2)) / 200 < 2700
}
