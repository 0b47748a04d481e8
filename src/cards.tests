// Reads cards such as "N1 SSW3".
pub fn of(labels: Str) -> List<Card> { labels.words().map(word => one(word)) }

pub fn one(label: Str) -> Card { parse(label) else panic("not a card") }

expect deck.size == 48 and Set.of(deck).size == 48
expect parse("nnE2") == Card { point: :nne, gust: :breeze }

test "a card reads back from its label" (card: Card) { expect parse(card.label()) == card }

test "other words aren't cards" {
  expect parse(each("", "N", "1", "N0", "N4", "N01", "EN1", "N1 ")) is none
}

test "a card swings the wind toward itself, by the shorter way" {
  expect one("E2").swing(:n) == :ne
  expect one("W3").swing(:nne) == :nw
}

test "a strong gust overshoots" {
  expect one("NNE3").swing(:n) == :ene
  expect one("NNW3").swing(:n) == :wnw
}

test "a card that's dead on or dead opposite swings the wind clockwise" {
  expect one("N1").swing(:n) == :nne
  expect one("S2").swing(:n) == :ne
}

test "a shuffle keeps every card, and can put any of them on top" {
  var tops = Set<Card>()
  for _ in 0..2000 {
    cards = shuffled_deck()
    expect cards.size == 48 and Set.of(cards) == Set.of(deck)
    tops.add(cards[0])
  }

  expect tops.size == 48
}
