// The rules of one trick: which cards may be played to it, and which one takes it.
import ./cards { Card }
import ./compass { Point, distance }

// Whether a player who holds `hand` may add `card` to the cards already in `trick`.
pub fn may_play(hand: [Card], trick: [Card], card: Card) -> Bool {
  claim result == (hand.has(card) and not revokes(hand, trick, card))

  if not hand.has(card) { return false }
  led = trick.first() else return true
  card.gust == led.gust or hand.all(held => held.gust != led.gust)
}

// To revoke is to play off suit while holding a card of the suit that was led.
pub spec fn revokes(hand: [Card], trick: [Card], card: Card) -> Bool {
  trick.size > 0 and card.gust != trick[0].gust and any held in hand { held.gust == trick[0].gust }
}

pub fn playable(hand: [Card], trick: [Card]) -> List<Card> {
  claim every card in result { hand.has(card) and not revokes(hand, trick, card) }

  // The rule never leaves a player with cards but no move.
  claim if not hand.is_empty() { not result.is_empty() }

  hand.filter(card => may_play(hand, trick, card))
}

// Returns the position of the card that's closest to the wind, and the earliest if several are.
pub fn closest(trick: [Card], wind: Point) -> Size {
  require not trick.is_empty()
  claim is_closest(trick, wind, result)

  trick.find_min_by(card => distance(card.point, wind)) else panic("the trick has a card")
}

pub spec fn is_closest(trick: [Card], wind: Point, winner: Int) -> Bool {
  0 <= winner < trick.size and every at, card in trick {
    if at < winner {
      distance(card.point, wind) > distance(trick[winner].point, wind)
    } else {
      distance(card.point, wind) >= distance(trick[winner].point, wind)
    }
  }
}
