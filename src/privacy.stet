// Proves that what a table tells a guest, the viewer, doesn't depend on any hand but their own.
// Nothing calls this code. Each public function takes two tables that look alike to the viewer,
// does the same to both, and shows that they still look alike, down to every byte of the viewer's
// mail. So that holds after any number of commands. Add a function here for each new way to change
// a table.
part of card_table

// The other hands may differ in any way, and so may what the other guests are sent.
spec fn look_alike(a: CardTable, b: CardTable, viewer: Str) -> Bool {
  a.seats == b.seats
    and same_face_up(a.game, b.game)
    and same_hand(a.seats, a.game, b.game, viewer)
    and inbox(a.mail, viewer) == inbox(b.mail, viewer)
}

spec fn same_face_up(a: Game?, b: Game?) -> Bool {
  match a {
    some(x) => b is some(y) and x.shows_same(y)
    none => b is none
  }
}

// A viewer who isn't seated has no hand, and then every hand may differ.
spec fn same_hand(seats: Seats, a: Game?, b: Game?, viewer: Str) -> Bool {
  every seat, monarch in seats.monarchs {
    if not monarch.is_computer and monarch.name == viewer and a is some(x) and b is some(y) {
      x.holds_same(y, seat)
    }
  }
}

// If a round has just been dealt, the viewer got the same cards at both tables.
spec fn same_deal(a: CardTable, b: CardTable, viewer: Str) -> Bool {
  if a.game is some(game) and game.board.is_newly_dealt() {
    same_hand(a.seats, a.game, b.game, viewer)
  }
}

spec fn same_code(a: [Pass], b: [Pass], viewer: Str) -> Bool {
  a.size == b.size and every at, pass in a {
    pass.name == b[at].name and if pass.name == viewer { pass.code == b[at].code }
  }
}

spec fn inbox(messages: [Message], viewer: Str) -> [Message] {
  opaque
  messages.filter(message => message.to == viewer)
}

pub proof fn look_hides_hands(a: CardTable, b: CardTable, viewer: Str) {
  require look_alike(a, b, viewer)
  claim if a.look(viewer) returns x and b.look(viewer) returns y { x == y }
}

pub fn join_hides_hands(
  edit a: CardTable,
  edit b: CardTable,
  viewer: Str,
  name: Str,
) -> ProofOnly<Bool> fails nothing {
  proved require look_alike(a, b, viewer)
  claim result

  in_a = refusal(() => a.join(name))
  in_b = refusal(() => b.join(name))
  proof_only(in_a == in_b and look_alike(a, b, viewer))
}

pub fn leave_hides_hands(
  edit a: CardTable,
  edit b: CardTable,
  viewer: Str,
  name: Str,
) -> ProofOnly<Bool> fails nothing {
  proved require look_alike(a, b, viewer)
  claim result

  a.leave(name)
  b.leave(name)
  proof_only(look_alike(a, b, viewer))
}

pub fn cut_off_hides_hands(
  edit a: CardTable,
  edit b: CardTable,
  viewer: Str,
  name: Str,
) -> ProofOnly<Bool> fails nothing {
  proved require look_alike(a, b, viewer)
  claim result

  a.cut_off(name)
  b.cut_off(name)
  proof_only(look_alike(a, b, viewer))
}

pub fn come_back_hides_hands(
  edit a: CardTable,
  edit b: CardTable,
  viewer: Str,
  name: Str,
  now: MonotonicTime,
) -> ProofOnly<Bool> fails nothing {
  proved require look_alike(a, b, viewer)
  claim result

  a.come_back(name, now)
  b.come_back(name, now)
  proof_only(look_alike(a, b, viewer))
}

// The other people's codes may differ too, so the viewer is told nothing of those either.
pub fn start_hides_hands(
  edit a: CardTable,
  edit b: CardTable,
  viewer: Str,
  name: Str,
  passes_a: [Pass],
  passes_b: [Pass],
) -> ProofOnly<Bool> fails nothing {
  proved require look_alike(a, b, viewer) and same_code(passes_a, passes_b, viewer)
  claim result

  in_a = refusal(() => a.start(name, passes_a))
  in_b = refusal(() => b.start(name, passes_b))
  prove in_a == in_b
  prove a.seats == b.seats and same_face_up(a.game, b.game)
  proof_only(in_a == in_b and if same_deal(a, b, viewer) { look_alike(a, b, viewer) })
}

// Whether another guest's card is accepted does depend on their hand, and everyone sees it if it
// is.
pub fn play_hides_hands(
  edit a: CardTable,
  edit b: CardTable,
  viewer: Str,
  name: Str,
  card: Card,
  now: MonotonicTime,
) -> ProofOnly<Bool> fails nothing {
  proved require look_alike(a, b, viewer)
  claim result

  in_a = refusal(() => a.play(name, card, now))
  in_b = refusal(() => b.play(name, card, now))
  proof objection_hides(old a, old b, viewer, card, now)
  proof card_from_hides(old a, old b, viewer, name)
  prove if name == viewer { in_a == in_b }
  proof_only(
    (name != viewer or in_a == in_b)
      and if (in_a is none) == (in_b is none) and same_deal(a, b, viewer) {
        look_alike(a, b, viewer)
      }
  )
}

// Likewise, a computer's card depends on the hand that it's played from.
pub fn play_for_seat_hides_hands(
  edit a: CardTable,
  edit b: CardTable,
  viewer: Str,
  now: MonotonicTime,
) -> ProofOnly<Bool> fails nothing {
  proved require look_alike(a, b, viewer)
  claim result

  card = a.current().computer_card()
  if b.current().computer_card() != card { return proof_only(true) }
  miss = Miss { card, at: now }
  proof timeout_hides(a, b, viewer, miss)

  // These are real calls, so that the proof knows that they return.
  (late_a, late_b) = (a.after_timeout(miss), b.after_timeout(miss))
  prove look_alike(late_a, late_b, viewer)
  a.play_for_seat(now)
  b.play_for_seat(now)
  proof_only(if same_deal(a, b, viewer) { look_alike(a, b, viewer) })
}

fn refusal(attempt: fn() fails Refused) -> Text? {
  attempt() catch refused { return refused.why }
  none
}

// The rest are lemmas. Each compares two calls of a function that changes nothing, since two runs
// of a whole play are too much for the prover to follow. `is_play` ties them to the real one.

proof fn inbox_joins(messages: [Message], more: [Message], viewer: Str) {
  about inbox(messages + more, viewer)
  claim inbox(messages + more, viewer) == inbox(messages, viewer) + inbox(more, viewer)
}

proof fn same_one_by_one(a: [Message], b: [Message], viewer: Str) {
  claim if a.size == b.size and every at, message in a {
    message.to == b[at].to and if message.to == viewer { message == b[at] }
  } {
    inbox(a, viewer) == inbox(b, viewer)
  }

  if a.size > 0 and a.size == b.size { same_one_by_one(a[..a.size - 1], b[..b.size - 1], viewer) }
}

proof fn codes_hide(a: [Pass], b: [Pass], viewer: Str) {
  about inbox(mail.own_codes(a), viewer), inbox(mail.own_codes(b), viewer)
  claim if same_code(a, b, viewer) and mail.own_codes(a) returns x and mail.own_codes(b) returns y {
    inbox(x, viewer) == inbox(y, viewer)
  }

  if mail.own_codes(a) returns x and mail.own_codes(b) returns y { same_one_by_one(x, y, viewer) }
}

proof fn hands_hide(seats: Seats, a: Game, b: Game, viewer: Str) {
  about inbox(mail.hands(seats, a), viewer), inbox(mail.hands(seats, b), viewer)
  claim if a.shows_same(b)
      and same_hand(seats, a, b, viewer)
      and mail.hands(seats, a) returns x
      and mail.hands(seats, b) returns y {
    inbox(x, viewer) == inbox(y, viewer)
  }

  if mail.hands(seats, a) returns x and mail.hands(seats, b) returns y {
    same_one_by_one(x, y, viewer)
  }
}

proof fn prompts_hide(seats: Seats, a: Game, b: Game, viewer: Str) {
  about inbox(mail.prompts(seats, a), viewer), inbox(mail.prompts(seats, b), viewer)
  claim if a.shows_same(b)
      and same_hand(seats, a, b, viewer)
      and mail.prompts(seats, a) returns x
      and mail.prompts(seats, b) returns y {
    inbox(x, viewer) == inbox(y, viewer)
  }

  if mail.prompts(seats, a) returns x and mail.prompts(seats, b) returns y {
    same_one_by_one(x, y, viewer)
  }
}

proof fn next_step_hides(seats: Seats, a: Game?, b: Game?, viewer: Str) {
  about inbox(mail.next_step(seats, a), viewer), inbox(mail.next_step(seats, b), viewer)
  claim if same_face_up(a, b)
      and same_hand(seats, a, b, viewer)
      and mail.next_step(seats, a) returns x
      and mail.next_step(seats, b) returns y {
    inbox(x, viewer) == inbox(y, viewer)
  }
}

proof fn report_hides(seats: Seats, before: Board, card: Card, a: Game, b: Game) {
  claim if a.shows_same(b)
      and mail.report(seats, before, card, a) returns x
      and mail.report(seats, before, card, b) returns y {
    x == y
  }
}

proof fn objection_hides(a: CardTable, b: CardTable, viewer: Str, card: Card, now: MonotonicTime) {
  claim if look_alike(a, b, viewer)
      and a.objection(viewer, card, now) returns x
      and b.objection(viewer, card, now) returns y {
    x == y
  }
}

proof fn card_from_hides(a: CardTable, b: CardTable, viewer: Str, name: Str) {
  claim if look_alike(a, b, viewer)
      and a.after_card_from(name) returns x
      and b.after_card_from(name) returns y {
    look_alike(x, y, viewer)
  }
}

proof fn timeout_hides(a: CardTable, b: CardTable, viewer: Str, miss: Miss) {
  claim if look_alike(a, b, viewer)
      and a.after_timeout(miss) returns x
      and b.after_timeout(miss) returns y {
    look_alike(x, y, viewer)
  }
}

proof fn sequel_hides(a: Game, b: Game, next_a: Game?, next_b: Game?) {
  require a.shows_same(b), a.leads_to(next_a), b.leads_to(next_b)
  claim same_face_up(next_a, next_b)
}

proof fn plays_hide_hands(
  a: CardTable,
  b: CardTable,
  next_a: CardTable,
  next_b: CardTable,
  card: Card,
  viewer: Str,
) {
  about is_play(a, card, next_a), is_play(b, card, next_b), look_alike(a, b, viewer)

  require look_alike(a, b, viewer), is_play(a, card, next_a), is_play(b, card, next_b)
  require same_deal(next_a, next_b, viewer)

  claim look_alike(next_a, next_b, viewer)

  if a.game is some(x)
      and b.game is some(y)
      and x.after(card) returns played_a
      and y.after(card) returns played_b {
    // The same card leaves both the face-up play and the viewer's hand alike.
    prove played_a.shows_same(played_b)
    prove same_hand(a.seats, played_a, played_b, viewer)
    report_hides(a.seats, x.board, card, played_a, played_b)
    sequel_hides(played_a, played_b, next_a.game, next_b.game)
    prove next_a.seats == next_b.seats
    prove same_hand(next_a.seats, next_a.game, next_b.game, viewer)
    next_step_hides(next_a.seats, next_a.game, next_b.game, viewer)
    prove inbox(next_a.mail, viewer) == inbox(next_b.mail, viewer)
  }
}
