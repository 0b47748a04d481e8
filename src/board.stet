// The part of a round that lies face up, which everyone can see. Nothing here can reach a hand.
import ./cards { Card }
import ./chain { Chain }
import ./compass { Point }
import ./trick { closest, is_closest }

pub const hand_size = 9

pub type SeatCount = Int where 3 <= it <= 5

// Seats are numbered from 0, in the order of play.
pub type Board {
  pub readonly wind: Point,
  pub readonly leader: Size,
  pub readonly trick: List<Card> = [],         // so far, with the leader's card first
  pub readonly spent: List<Card> = [],         // the cards of this round's earlier tricks
  pub readonly tricks_left: Size = hand_size,  // counting the one that's being played
  pub readonly chains: List<Chain>,            // one for each seat
}
  claim 3 <= @chains.size <= 5 and @leader < @chains.size and @trick.size < @chains.size
  claim @tricks_left > 0 or @trick.is_empty()

pub fn Board.new(seat_count: SeatCount, leader: Size, wind: Point) -> Board {
  require leader < seat_count
  claim result.leader == leader and result.wind == wind and result.tricks_left == 9
  claim result.trick.is_empty() and result.spent.is_empty()

  Board { wind, leader, chains: List.filled(seat_count, Chain {}) }
}

pub fn Board.seat_count(self) -> SeatCount { @chains.size }

// The seat that plays the card at this position in the trick.
pub fn Board.seat_at(self, position: Size) -> Size { (@leader + position) % @chains.size }

pub fn Board.turn(self) -> Size { @seat_at(@trick.size) }

pub fn Board.is_round_over(self) -> Bool { @tricks_left == 0 }

pub fn Board.is_newly_dealt(self) -> Bool { @tricks_left == hand_size and @trick.is_empty() }

// Whether the next card completes the trick.
pub fn Board.is_last_card(self) -> Bool { @trick.size + 1 == @chains.size }

// The seat that would take the trick if it ended with this card.
pub fn Board.ahead_after(self, card: Card) -> Size {
  @seat_at(closest(@trick + [card], card.swing(@wind)))
}

// Returns the board once the seat whose turn it is has played this card. If that completes the
// trick, its winner hangs a vane that points with the final wind, and leads the next.
pub fn Board.after(take self, card: Card) -> Board {
  require not @is_round_over()
  claim result.wind == card.swing(@wind) and result.chains.size == @chains.size
  claim result.trick.is_empty() == (@trick.size + 1 == @chains.size)
  claim if not @is_last_card() {
    result.trick == @trick + [card] and result.leader == @leader and result.chains == @chains
  }

  claim if @is_last_card() {
    position = (result.leader - @leader).floor_mod(@chains.size)
    is_closest(@trick + [card], result.wind, position) and result.trick.is_empty()
  }

  // The cards stay face up, and a trick counts once it's complete.
  claim result.spent + result.trick == @spent + @trick + [card]
  claim result.tricks_left == @tricks_left - if result.trick.is_empty() { 1 } else { 0 }

  // Only the winner's chain changes.
  claim if @is_last_card() {
    every seat, chain in @chains {
      result.chains[seat]
        == if seat == result.leader { chain.with_vane(result.wind) } else { chain }
    }
  }

  wind = card.swing(@wind)
  if not @is_last_card() { return Board { ..self, wind, trick: @trick + [card] } }

  winner = @ahead_after(card)
  var chains = @chains
  chains[winner] = chains[winner].with_vane(wind)
  Board {
    wind,
    leader: winner,
    spent: @spent + @trick + [card],
    tricks_left: @tricks_left - 1,
    chains,
  }
}

// All that the person in one seat can see.
pub data View { seat: Size, hand: List<Card>, board: Board }
