// One table: who sits there, the game that they're playing, and the mail that's waiting for them.
part privacy

import ./board { Board, SeatCount }
import ./cards { Card }
import ./codes { Pass }
import ./game { Game }
import ./mail { Message, news_count }
import ./refusals { Refused }
import ./seats { Miss, Monarch, Seats }

const turn_limit = 90s
const turn_limit_after_miss = 15s  // so that someone who has wandered off doesn't cost 90 s a trick

// A card that comes this soon after a miss was probably meant for the turn that was missed.
const late_card_window = 3s

pub type CardTable {
  pub readonly seats: Seats,
  game: Game? = none,
  turn_began: MonotonicTime,
  mail: List<Message> = [],  // what the lobby has yet to deliver
}
  // Each seat of a game has one monarch, and a game isn't left waiting between rounds.
  claim @seats.monarchs.size <= @seats.count
  claim if @game is some(game) {
    @seats.monarchs.size == @seats.count and game.board.chains.size == @seats.count
  }
  claim every pub method {
    if (old self).has_turn_or_no_game() { @has_turn_or_no_game() }
  }
  // Computers and those who are away get up when the game ends.
  claim if @game is none { @seats.monarchs.all(monarch => monarch.is_connected()) }
  // Nothing but a card, a new game or a return restarts the clock, so nobody can stall by typing.
  claim every pub method except [come_back] {
    @turn_began == old @turn_began or Game.play returned _ or Game.new called
  }
  // A card is played only by its holder or for them, and only one at a time.
  claim every pub method except [play, play_for_seat] { Game.play never called }
  claim every pub method { Game.play.calls.size <= 1 }
  // Only a coming or going between games is news, so the limit on news can't touch a game.
  claim every pub method {
    news_count(@mail) <= news_count(old @mail)
      or (old @game is none and @game is none and @seats != old @seats)
  }
  // Each deal comes from a shuffle of its own.
  claim every pub method {
    before Game.new(_, deck) {
      last cards.shuffled_deck returned shuffled and deck == shuffled
    }
  }
  claim every pub method {
    before Game.next_round(_, deck) {
      last cards.shuffled_deck returned shuffled and deck == shuffled
    }
  }

spec fn CardTable.has_turn_or_no_game(self) -> Bool {
  if @game is some(game) { game.board.tricks_left > 0 }
}

pub fn CardTable.new(seat_count: SeatCount) -> CardTable {
  claim result.game is none and result.seats.monarchs.is_empty()

  CardTable { seats: Seats { count: seat_count }, turn_began: Clock.monotonic() }
}

pub fn CardTable.is_playing(self) -> Bool { @game is not none }

pub fn CardTable.take_mail(edit self) -> List<Message> {
  // The lobby gets the very mail that privacy.stet is about, and gets it once.
  claim result == old @mail and @mail.is_empty()
  claim @seats == old @seats and @game == old @game

  replace(edit @mail, [])
}

fn CardTable.announce(edit self, lines: Str) { @mail.append(mail.to_all(@seats, lines)) }

pub fn CardTable.join(edit self, name: Str) fails Refused {
  // Nobody sits down to a hand that has already been dealt.
  claim succeeds == (old @game is none and (old @seats.monarchs).size < @seats.count)
  claim @game == old @game

  // They take the next seat, and nobody else moves.
  claim if succeeds { @seats.monarchs == old @seats.monarchs + [Monarch { name }] }

  if @game is not none {
    fail Refused { why: "That table is in the middle of a game." }
  }

  if not @seats.has_room() { fail Refused { why: "That table is full." } }
  @seats.monarchs.push(Monarch { name })
  @mail.append(mail.seating_news(@seats, name, "sits down"))
}

pub fn CardTable.leave(edit self, name: Str) {
  // The game goes on as it was, with a computer in that seat and everyone else in theirs.
  claim @game == old @game
  claim if @game is not none {
    every seat, monarch in @seats.monarchs {
      if seat == (old @seats).seat_of(name) {
        monarch.is_computer
      } else {
        monarch == (old @seats.monarchs)[seat]
      }
    }
  }

  // Before a game, only they get up, and the others keep their order.
  claim if @game is none {
    @seats.monarchs == (old @seats.monarchs).without((old @seats).seat_of(name))
  }

  seat = @seats.seat_of(name)
  if @game is not none {
    @seats.monarchs[seat] = Monarch { name: "{name}'s regent", is_computer: true }
    return @announce("{name} leaves. A computer takes over as {@seats.monarchs[seat].name}.")
  }

  _ = @seats.monarchs.remove(seat)
  if not @seats.connected().is_empty() { @mail.append(mail.seating_news(@seats, name, "leaves")) }
}

pub fn CardTable.cut_off(edit self, name: Str) {
  require @is_playing()

  // They're away, and keep their seat, their name and any miss. The game and its clock go on.
  claim sets_away(old @seats, (old @seats).seat_of(name), true, @seats)
  claim @game == old @game and @turn_began == old @turn_began

  // Nobody else's turn gets shorter.
  claim if (old self).is_turn_of_other(name) {
    every pause: Duration { @due(pause) is none or @due(pause) == (old self).due(pause) }
  }

  seat = @seats.seat_of(name)
  @seats.monarchs[seat].is_away = true
  @announce("{name} is cut off. A computer plays for them until they're back.")
}

// They may not be away, since the server may not have noticed that they were cut off.
pub fn CardTable.come_back(edit self, name: Str, now: MonotonicTime) {
  // They have their own seat, with any miss, and every hand, chain and score is as it was.
  claim sets_away(old @seats, (old @seats).seat_of(name), false, @seats)
  claim @game == old @game

  // It restarts the clock, unless a connected person was already waiting for another seat.
  claim @turn_began == if (old self).is_anyone_waiting() { old @turn_began } else { now }

  // Nobody else's turn gets shorter or longer. One that had no limit now has all of its time left.
  claim if (old self).is_turn_of_other(name) and @game is some(game) {
    limit = if @seats.monarchs[game.board.turn()].miss is none { 90s } else { 15s }
    every pause: Duration {
      @due(pause) == (old self).due(pause)
        or ((old self).due(pause) is none and @due(pause) == now + limit)
    }
  }

  if not @is_anyone_waiting() { @turn_began = now }
  seat = @seats.seat_of(name)
  if @seats.monarchs[seat].is_away { @announce("{name} is back.") }
  @seats.monarchs[seat].is_away = false
}

spec fn CardTable.is_turn_of_other(self, name: Str) -> Bool {
  @game is some(game)
    and @seats.monarchs[game.board.turn()].is_connected()
    and @seats.monarchs[game.board.turn()].name != name
}

spec fn sets_away(before: Seats, seat: Int, is_away: Bool, after: Seats) -> Bool {
  after.monarchs.size == before.monarchs.size and every other, monarch in before.monarchs {
    after.monarchs[other] == if other == seat { Monarch { ..monarch, is_away } } else { monarch }
  }
}

fn CardTable.is_anyone_waiting(self) -> Bool {
  claim result == any seat in 0..@seats.monarchs.size { @is_waiting(seat) }

  turn = @current().board.turn()
  for seat, monarch in @seats.monarchs {
    if monarch.is_connected() and seat != turn { return true }
  }

  false
}

// A connected person sits here, and it's another seat's turn.
spec fn CardTable.is_waiting(self, seat: Int) -> Bool {
  0 <= seat < @seats.monarchs.size
    and @seats.monarchs[seat].is_connected()
    and @game is some(game)
    and seat != game.board.turn()
}

// `passes` has each person's code for this game.
pub fn CardTable.start(edit self, name: Str, passes: [Pass]) fails Refused {
  // Nobody can throw in a game that's under way by starting another.
  claim if old @game is not none { fails and identical(self, old self) }
  claim if succeeds { @game is not none }

  // The host can always start one otherwise, and nobody else can.
  claim succeeds == (old @game is none and name == (old @seats).host())

  if @game is not none { fail Refused { why: "The game has already started." } }
  if name != @seats.host() {
    fail Refused { why: "Only {@seats.host()} can start the game." }
  }

  @seats = @seats.with_computers()
  @game = Game(@seats.count, cards.shuffled_deck())
  @announce(opening(@seats))
  @mail.append(mail.own_codes(passes))
  @move_on()
}

fn opening(seats: Seats) -> Text {
  order = "The hooks are lowered. In order of play: {seats.names().join(", ")}."
  if seats.connected().size <= 1 { return order }
  "{order}\nYou each have {turn_limit.seconds()} seconds for a turn."
}

pub fn CardTable.play(edit self, name: Str, card: Card, now: MonotonicTime) fails Refused {
  // It's the card that they named, played from their own seat.
  claim before Game.play(game, seat, played) {
    game == old @game
      and played == card
      and seat < (old @seats.monarchs).size
      and (old @seats.monarchs)[seat].name == name
  }

  // It's accepted whenever the rules allow it, unless they missed a turn less than 3 seconds ago.
  claim succeeds
    == (old @game is some(game)
      and game.refusal((old @seats).seat_of(name), card) is none
      and if (old @seats.monarchs)[(old @seats).seat_of(name)].miss is some(miss) {
        now >= miss.at + 3s
      })

  // While the game lasts, it clears their own miss and nobody else's.
  claim if succeeds and @game is not none {
    sets_miss(old @seats, (old @seats).seat_of(name), none, @seats)
  }

  // A refusal changes nothing, not even the clock.
  claim if fails refused {
    (old self).objection(name, card, now) == refused.why and identical(self, old self)
  }

  claim if succeeds {
    (old self).objection(name, card, now) is none
      and is_play((old self).after_card_from(name), card, self)
  }

  if @objection(name, card, now) is some(why) { fail Refused { why } }
  self = @after_card_from(name)
  @play_card(card)
}

fn CardTable.objection(self, name: Str, card: Card, now: MonotonicTime) -> Text? {
  playing = @game else return "The game hasn't started."
  seat = @seats.seat_of(name)
  if @seats.monarchs[seat].miss is some(miss) and now < miss.at + late_card_window {
    too_late = "Too late. A computer played {miss.card.label()} for you."
    if seat != playing.board.turn() { return too_late }
    return "{too_late}\nIt's your turn again. Send your card in a few seconds."
  }

  match try playing.refusal(seat, card) {
    :not_your_turn => "It's {@seats.names()[playing.board.turn()]}'s turn."
    :not_in_hand => "You don't have {card.label()}."
    :must_follow_suit => "You must follow suit with a {playing.board.trick[0].gust.name}."
  }
}

// Playing a card wins back the full time for a turn.
fn CardTable.after_card_from(take self, name: Str) -> CardTable {
  seat = @seats.seat_of(name)
  @seats.monarchs[seat].miss = none
  self
}

pub fn CardTable.look(self, name: Str) -> Text {
  mail.look(@seats, @game else return @seats.roll_call(), name)
}

// When the server is to play the next card, or none if that's left to a person or nobody is
// connected.
pub fn CardTable.due(self, pause: Duration) -> MonotonicTime? {
  claim if @game is none { result is none }
  claim if @game is some(game) {
    monarch = @seats.monarchs[game.board.turn()]
    if not @seats.monarchs.any(other => other.is_connected()) {
      result is none
    } else if not monarch.is_connected() {
      result == @turn_began + pause
    } else if @seats.monarchs.count(other => other.is_connected()) > 1 {
      result == @turn_began + if monarch.miss is not none { 15s } else { 90s }
    } else {
      result is none
    }
  }

  // No person ever waits more than 90 seconds for another seat, unless the computers are slower.
  claim if @game is some(game) and pause <= 90s {
    every seat, monarch in @seats.monarchs {
      if monarch.is_connected() and seat != game.board.turn() {
        result is some(due) and due <= @turn_began + 90s
      }
    }
  }

  monarch = @seats.monarchs[(try @game).board.turn()]
  connected = @seats.connected().size
  if connected == 0 { return none }
  if not monarch.is_connected() { return @turn_began + pause }
  if connected == 1 { return none }  // Nobody else is waiting.
  @turn_began + if monarch.miss is not none { turn_limit_after_miss } else { turn_limit }
}

pub fn CardTable.play_for_seat(edit self, now: MonotonicTime) {
  // It plays the computer's card, which depends on no other hand (`other_hands_are_hidden`).
  claim before Game.play(game, _, card) {
    game == old @game and not game.board.is_round_over() and card == game.computer_card()
  }

  claim Game.play returned _
  claim old @game is some(game)
    and not game.board.is_round_over()
    and is_play(
      (old self).after_timeout(Miss { card: game.computer_card(), at: now }),
      game.computer_card(),
      self,
    )

  // While the game lasts, a connected person's miss is noted with that card, and no other changes.
  claim if old @game is some(game) and @game is not none {
    if not (old @seats.monarchs)[game.board.turn()].is_connected() {
      @seats == old @seats
    } else {
      not game.board.is_round_over()
        and sets_miss(
          old @seats,
          game.board.turn(),
          Miss { card: game.computer_card(), at: now },
          @seats,
        )
    }
  }

  card = @current().computer_card()
  self = @after_timeout(Miss { card, at: now })
  @play_card(card)
}

spec fn sets_miss(before: Seats, seat: Int, miss: Miss?, after: Seats) -> Bool {
  after.monarchs.size == before.monarchs.size and every other, monarch in before.monarchs {
    after.monarchs[other] == if other == seat { Monarch { ..monarch, miss } } else { monarch }
  }
}

// If it's a connected person's turn, they've missed it.
fn CardTable.after_timeout(take self, miss: Miss) -> CardTable {
  seat = @current().board.turn()
  if not @seats.monarchs[seat].is_connected() { return self }
  name = @seats.monarchs[seat].name
  @seats.monarchs[seat].miss = miss
  @announce("{name} is out of time, so a computer picks their card.")
  @mail.push(Message {
    to: name,
    lines: "Until you play a card yourself, you get {turn_limit_after_miss.seconds()} seconds a turn.",
  })

  self
}

fn CardTable.current(self) -> edit Game { @game else panic("a game is being played") }

// Plays a legal card for the seat whose turn it is.
fn CardTable.play_card(edit self, card: Card) {
  claim is_play(old self, card, self)
  claim news_count(@mail) == news_count(old @mail)

  before = @current().board
  @current().play(before.turn(), card) catch refusal { panic("the card is legal, but: {refusal}") }
  @announce(mail.report(@seats, before, card, @current()))
  if @current().board.is_round_over() { @end_round() }
  @move_on()
}

// All that a card does to a table, apart from the clock and the cards of a new deal.
spec fn is_play(before: CardTable, card: Card, after: CardTable) -> Bool {
  opaque
  before.game is some(game)
    and game.after(card) returns _
    and game.after(card) returns played
    and played.leads_to(after.game)
    and after.seats
      == (if after.game is none { before.seats.only_connected() } else { before.seats })
    and mail.report(before.seats, game.board, card, played) returns _
    and mail.next_step(after.seats, after.game) returns _
    and after.mail
      == before.mail
        + mail.to_all(before.seats, mail.report(before.seats, game.board, card, played))
        + mail.next_step(after.seats, after.game)
}

fn CardTable.end_round(edit self) {
  if not @current().is_last_round() { return @current().next_round(cards.shuffled_deck()) }
  @game = none
  @seats = @seats.only_connected()
}

fn CardTable.move_on(edit self) {
  @mail.append(mail.next_step(@seats, @game))
  @turn_began = Clock.monotonic()
}
