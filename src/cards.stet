// The deck, and what a card does to the wind.
import ./compass { Point, distance }

// The suits. A gust's strength is the number of points by which it swings the wind.
pub table Gust | strength: Int | plural: Str {
  puff         | 1             | "puffs"
  breeze       | 2             | "breezes"
  gale         | 3             | "gales"
}

claim Gust.puff.strength == 1 and Gust.breeze.strength == 2 and Gust.gale.strength == 3

pub data Card { point: Point, gust: Gust }

// Every card once, in the order in which a hand is shown.
pub const deck: List<Card> = Gust.all.flat_map(gust => Point.all.map(point => Card { point, gust }))

pub spec fn is_whole_deck(cards: [Card]) -> Bool {
  cards.size == 48 and every card: Card { cards.count_of(card) == 1 }
}

// A card is written as its point and its gust's strength, as in NNE2.
pub fn Card.label(self) -> Text { "{@point.label()}{@gust.strength}" }

pub fn parse(word: Str) -> Card? {
  deck.first_where(card => card.label().equals_no_case_ascii(word))
}

// Returns the wind once this card has been played. It swings toward the card by the gust's full
// strength, even if that overshoots, and clockwise if neither way is shorter.
pub fn Card.swing(self, wind: Point) -> Point {
  claim distance(wind, result) == @gust.strength
  claim if distance(wind, @point) >= @gust.strength {
    distance(result, @point) == distance(wind, @point) - @gust.strength
  }

  // A swing that overshoots passes over the card's point, and ends beyond it.
  claim if distance(wind, @point) < @gust.strength {
    distance(result, @point) == @gust.strength - distance(wind, @point)
  }

  // Dead on or dead opposite, it goes clockwise, which is the order of the points.
  claim if distance(wind, @point) is 0 | 8 { Int(result) == (Int(wind) + @gust.strength) % 16 }

  is_clockwise = wind.clockwise_to(@point) <= 8
  wind.turned(if is_clockwise { @gust.strength } else { -@gust.strength })
}

// The order comes straight from the system's randomness, so that no deal gives away another.
pub fn shuffled_deck() -> List<Card> {
  claim is_whole_deck(result)

  var cards = copy deck
  for at in reverse 1..cards.size { cards.swap(at, Random.below(at + 1)) }
  cards
}
