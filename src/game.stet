// A whole game: the hands, the rounds and the scores. The hands are private to this module, and
// leave it only in a seat's View.
import ./board { Board, SeatCount, View, hand_size }
import ./cards { Card, is_whole_deck }
import ./computer
import ./trick { may_play, revokes }

pub type Game {
  hands: List<List<Card>>,
  banked: List<Int>,         // each seat's score from earlier rounds
  pub readonly round: Size,  // from 1
  pub readonly board: Board,
}
  claim @hands.size == @board.chains.size and @banked.size == @hands.size
  claim 1 <= @round <= @hands.size
  // Nobody runs out of cards early, or has any left over.
  claim every seat, hand in @hands {
    hand.size == @board.tricks_left - if has_played(@board, seat) { 1 } else { 0 }
  }
  // No card is in two places, so none can be played twice in a round.
  claim every card: Card {
    @hands.sum(hand => hand.count_of(card)) + (@board.spent + @board.trick).count_of(card) <= 1
  }

spec fn has_played(board: Board, seat: Int) -> Bool {
  position = seat - board.leader + if seat < board.leader { board.chains.size } else { 0 }
  position < board.trick.size
}

pub type Refusal = not_your_turn | not_in_hand | must_follow_suit

// `deck` is all of the cards, shuffled.
pub fn Game.new(seat_count: SeatCount, deck: [Card]) -> Game {
  proved require is_whole_deck(deck)
  claim result.hands.size == seat_count and is_dealt_from(deck, result.hands)
  claim result.round == 1 and result.board.leader == 0 and result.board.wind == :n
  claim result.board.tricks_left == 9 and result.board.trick.is_empty()
  claim result.banked.all(score => score == 0)
  claim result.board.chains.all(chain => chain.vanes.is_empty())

  Game {
    hands: deal(seat_count, deck),
    banked: List.filled(seat_count, 0),
    round: 1,
    board: Board(seat_count, leader: 0, wind: :n),
  }
}

// The cards that are left over stay unseen.
fn deal(seat_count: SeatCount, deck: [Card]) -> List<List<Card>> {
  require deck.size >= seat_count * hand_size
  claim result.size == seat_count and every hand in result { hand.size == hand_size }
  claim is_dealt_from(deck, result)
  claim every card: Card {
    result.sum(hand => hand.count_of(card)) <= deck.count_of(card)
  }

  List.filled_by(seat_count, seat => {
    deck[seat * hand_size..(seat + 1) * hand_size].sorted_by(
      card => (Int(card.gust), Int(card.point))
    )
  })
}

// Each seat in turn has the next nine cards of the deck.
spec fn is_dealt_from(deck: [Card], hands: [List<Card>]) -> Bool {
  9 * hands.size <= deck.size
    and every seat, hand in hands { is_permutation(hand, deck[9 * seat..9 * seat + 9]) }
}

pub fn Game.view(self, seat: Size) -> View {
  claim result.seat == seat and result.hand == @hands[seat] and result.board == @board

  View { seat, hand: @hands[seat], board: @board }
}

// The card that a computer would play for the seat whose turn it is.
pub fn Game.computer_card(self) -> Card {
  require not @board.is_round_over()
  claim @allows(@board.turn(), result)

  computer.choose(@view(@board.turn()))
}

// However the other hands differ, a seat sees the same, and a computer there plays the same card.
pub proof fn other_hands_are_hidden(a: Game, b: Game, seat: Size) {
  require a.board == b.board and seat < a.hands.size and a.hands[seat] == b.hands[seat]
  claim a.view(seat) == b.view(seat)
  claim if seat == a.board.turn() and not a.board.is_round_over() {
    if a.computer_card() returns card { b.computer_card() == card }
  }
}

// Two games are the same in all that everyone can see.
pub spec fn Game.shows_same(self, other: Game) -> Bool {
  @board == other.board and @banked == other.banked and @round == other.round
}

pub spec fn Game.holds_same(self, other: Game, seat: Int) -> Bool {
  0 <= seat < @hands.size and seat < other.hands.size and @hands[seat] == other.hands[seat]
}

pub fn Game.play(edit self, seat: Size, card: Card) fails Refusal {
  claim succeeds == (old self).allows(seat, card)
  claim if fails { identical(self, old self) }

  // What everyone sees next depends on only the card, and not on any hand.
  claim if succeeds { @board == (old @board).after(card) }

  // The card leaves its player's hand, and no other card moves.
  claim if succeeds { is_permutation(@hands[seat] + [card], (old @hands)[seat]) }
  claim if succeeds {
    (old @hands)[seat].find(card) is some(at) and @hands[seat] == (old @hands)[seat].without(at)
  }

  claim every other, hand in @hands {
    if other != seat { hand == (old @hands)[other] }
  }

  claim @banked == old @banked and @round == old @round

  if @refusal(seat, card) is some(reason) { fail reason }
  at = @hands[seat].find(card) else panic("a card that's allowed is in the hand")
  _ = @hands[seat].remove(at)
  @board = @board.after(card)
}

// Why this seat may not play this card now, or none if it may.
pub fn Game.refusal(self, seat: Size, card: Card) -> Refusal? {
  claim (result is none) == @allows(seat, card)

  if @board.is_round_over() or seat != @board.turn() { return :not_your_turn }
  if not @hands[seat].has(card) { return :not_in_hand }
  if not may_play(@hands[seat], @board.trick, card) { return :must_follow_suit }
  none
}

// The game once this card is played in its turn. This is for claims, which can't call `play`.
pub fn Game.after(take self, card: Card) -> Game fails Refusal {
  @play(@board.turn(), card)
  self
}

// What follows a card: more of the same round, a new deal, or no more game.
pub spec fn Game.leads_to(self, next: Game?) -> Bool {
  if @board.tricks_left > 0 { return next == self }
  if @round == @hands.size { return next is none }
  next is some(dealt)
    and dealt.round == @round + 1
    and dealt.banked == @scores()
    and dealt.board.is_newly_dealt()
    and dealt.board == Board(@board.seat_count(), leader: @round, wind: @board.wind)
}

spec fn Game.allows(self, seat: Int, card: Card) -> Bool {
  is_turn = @board.tricks_left > 0 and seat == (@board.leader + @board.trick.size) % @hands.size
  is_turn and @hands[seat].has(card) and not revokes(@hands[seat], @board.trick, card)
}

// Each seat's score, if the chains were hauled up as they hang now.
pub fn Game.scores(self) -> List<Int> {
  claim result.size == @banked.size
  claim every seat, score in result { score == @banked[seat] + @board.chains[seat].score() }

  totals(@banked, @board)
}

fn totals(banked: [Int], board: Board) -> List<Int> {
  List.filled_by(banked.size, seat => banked[seat] + board.chains[seat].score())
}

// There's a round for each seat, so that each has the first lead once.
pub fn Game.is_last_round(self) -> Bool { @round == @board.seat_count() }

// Hauls up the chains and deals again. The wind stays where it was.
pub fn Game.next_round(edit self, deck: [Card]) {
  require @board.is_round_over() and not @is_last_round()
  proved require is_whole_deck(deck)
  claim @hands.size == (old @hands).size and is_dealt_from(deck, @hands)
  claim @round == old @round + 1 and @board.leader == old @round and @board.wind == old @board.wind
  claim @board == Board(old @board.seat_count(), leader: old @round, wind: old @board.wind)
  claim @board.tricks_left == 9 and @board.trick.is_empty()

  // Nobody gains or loses a point between rounds.
  claim @banked == (old self).scores() and @board.chains.all(chain => chain.vanes.is_empty())

  self = Game {
    hands: deal(@board.seat_count(), deck),
    banked: @scores(),
    round: @round + 1,
    board: Board(@board.seat_count(), leader: @round, wind: @board.wind),
  }
}

// The seats with the highest score, who share the win if there are several.
pub fn Game.winners(self) -> List<Size> {
  claim every seat in result { seat < @banked.size }
  claim every seat, score in @scores() {
    result.has(seat) == every other in @scores() { other <= score }
  }

  // Somebody always wins, and nobody is named twice.
  claim not result.is_empty() and result.all_distinct(seat => seat)

  top_seats(@scores())
}

fn top_seats(scores: [Int]) -> List<Size> {
  claim every seat in result { seat < scores.size }
  claim every seat, score in scores {
    result.has(seat) == every other in scores { other <= score }
  }

  claim result.all_distinct(seat => seat)
  claim if scores.find_max_by(score => score) is some(best) { result.has(best) }

  var winners = List<Size>()
  for seat, score in scores {
    if scores.all(other => other <= score) { winners.push(seat) }
  }

  winners
}
