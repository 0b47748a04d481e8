// A computer opponent. Its choice is a function of one seat's View and nothing else, and it guesses
// at the other hands as a person would have to.
import random
import ./board { Board, View }
import ./cards { Card }
import ./trick { playable, revokes }

const guess_count = 12

// Plays the trick out against several guesses at the other hands, and picks the card that does
// best.
pub fn choose(view: View) -> Card uses nothing {
  require not view.hand.is_empty()
  claim view.hand.has(result) and not revokes(view.hand, view.board.trick, result)

  var rng = random.new(view.board.spent.size)
  unseen = cards.deck.filter(card => not has_seen(view, card))
  players_left = view.board.seat_count() - view.board.trick.size - 1
  guesses = List.filled_by(guess_count, _ => rng.sample(unseen, players_left * view.hand.size))
  playable(view.hand, view.board.trick)
      .max_by(card => guesses.sum(guess => play_out(view, card, guess)))
    else panic("a player with cards has a move")
}

fn has_seen(view: View, card: Card) -> Bool {
  view.hand.has(card) or view.board.trick.has(card) or view.board.spent.has(card)
}

// What the trick is worth to the viewer if they play `card`, and each later player does what looks
// best at once. `guess` has those players' hands, one after another.
fn play_out(view: View, card: Card, guess: [Card]) -> Int {
  var board = view.board, next = card
  for hand in guess.chunks(view.hand.size) {
    board = board.after(next)
    next = playable(hand, board.trick).max_by(reply => worth(board, reply, board.turn()))
      else panic("a player with cards has a move")
  }

  worth(board, next, view.seat)
}

// How much `seat` gains on its rivals, all told, if the trick ends with this card. So a rival's
// tangle is worth something, and a tangle of its own is worth avoiding.
fn worth(board: Board, card: Card, seat: Size) -> Int {
  winner = board.ahead_after(card)
  chain = board.chains[winner]
  gain = chain.with_vane(card.swing(board.wind)).score() - chain.score()
  if winner == seat { gain * (board.seat_count() - 1) } else { -gain }
}
