// One table: who sits there, the game that they're playing, and what each of them is told.
import ./board { SeatCount, View }
import ./cards { Card }
import ./game { Game, Refusal }
import ./words

const turn_limit = 90s
const turn_limit_after_miss = 15s  // so that someone who has wandered off doesn't cost 90 s a trick

const computer_names: List<Text> = ["King Boreas", "Queen Zephyra", "Sultan Simoom", "Tsarina Bora"]

pub data Message { to: Text, lines: Text }

// Why a command can't be carried out, in words for the guest who gave it.
pub data Refused { why: Text }

type Monarch { name: Text, is_computer: Bool = false, missed_last_turn: Bool = false }

pub type CardTable {
  seat_count: SeatCount,
  monarchs: List<Monarch> = [],  // by seat
  game: Game? = none,
  turn_began: MonotonicTime,
  mail: List<Message> = [],  // what the lobby has yet to deliver
}
  // A card is played only by its holder or for them, and only one at a time.
  claim every pub method except [play, play_for_seat] { Game.play never called }
  claim every pub method { Game.play.calls.size <= 1 }
  // Each deal comes from a shuffle of its own.
  claim every pub method {
    before Game.new(_, deck) {
      last cards.shuffled_deck returned shuffled and deck == shuffled
    }
  }
  claim every pub method {
    before Game.next_round(_, deck) {
      last cards.shuffled_deck returned shuffled and deck == shuffled
    }
  }

pub fn CardTable.new(seat_count: SeatCount) -> CardTable {
  CardTable { seat_count, turn_began: Clock.monotonic() }
}

pub fn CardTable.take_mail(edit self) -> List<Message> { replace(edit @mail, []) }

// In the order in which they sat down. The first is the host.
pub fn CardTable.people(self) -> List<Text> {
  @monarchs.filter(monarch => not monarch.is_computer).map(monarch => monarch.name)
}

fn CardTable.names(self) -> List<Text> {
  claim result.size == @monarchs.size
    and every seat, name in result { name == @monarchs[seat].name }

  @monarchs.map(monarch => monarch.name)
}

pub fn CardTable.has_room(self) -> Bool { @monarchs.size < @seat_count }

pub fn CardTable.summary(self) -> Text {
  "{@people().join(", ")} ({@monarchs.size} of {@seat_count} seats)"
}

fn CardTable.seat_of(self, name: Str) -> Size {
  @monarchs.find_where(monarch => monarch.name == name) else panic("the lobby seated them here")
}

fn CardTable.tell(edit self, name: Str, lines: Str) { @mail.push(Message { to: name, lines }) }

fn CardTable.announce(edit self, lines: Str) {
  for name in @people() { @tell(name, lines) }
}

pub fn CardTable.join(edit self, name: Str) fails Refused {
  if @game is not none {
    fail Refused { why: "That table is in the middle of a game." }
  }

  if not @has_room() { fail Refused { why: "That table is full." } }
  @monarchs.push(Monarch { name })
  @announce("{name} sits down. {@roll_call()}")
}

pub fn CardTable.leave(edit self, name: Str) {
  seat = @seat_of(name)
  if @game is not none {
    @monarchs[seat] = Monarch { name: "{name}'s regent", is_computer: true }
    return @announce("{name} leaves. A computer takes over as {@monarchs[seat].name}.")
  }

  _ = @monarchs.remove(seat)
  if not @people().is_empty() { @announce("{name} leaves. {@roll_call()}") }
}

fn CardTable.host(self) -> Text { @people()[0] }

fn CardTable.roll_call(self) -> Text {
  hint = if @has_room() { ", and computers will take the empty seats" } else { "" }
  "At the table: {@summary()}.\n{@host()} can type start{hint}."
}

pub fn CardTable.start(edit self, name: Str) fails Refused {
  if @game is not none { fail Refused { why: "The game has already started." } }
  if name != @host() { fail Refused { why: "Only {@host()} can start the game." } }
  for edit monarch in @monarchs { monarch.missed_last_turn = false }
  for computer in computer_names.first_items(@seat_count - @monarchs.size) {
    @monarchs.push(Monarch { name: computer, is_computer: true })
  }

  @game = Game(@seat_count, cards.shuffled_deck())
  @announce("The hooks are lowered. In order of play: {@names().join(", ")}.")
  if @people().size > 1 {
    @announce("You each have {turn_limit.seconds()} seconds for a turn.")
  }

  @begin_round()
}

pub fn CardTable.play(edit self, name: Str, card: Card) fails Refused {
  // It's the card that they named, played from their own seat.
  claim before Game.play(game, seat, played) {
    game == old @game
      and played == card
      and seat < (old @monarchs).size
      and (old @monarchs)[seat].name == name
  }

  if @game is none { fail Refused { why: "The game hasn't started." } }
  @play_card(@seat_of(name), card) catch refusal {
    position = @current().board
    fail Refused {
      why: match refusal {
        :not_your_turn => "It's {@names()[position.turn()]}'s turn."
        :not_in_hand => "You don't have {card.label()}."
        :must_follow_suit => "You must follow suit with a {position.trick[0].gust.name}."
      },
    }
  }

  @monarchs[@seat_of(name)].missed_last_turn = false
}

pub fn CardTable.look(self, name: Str) -> Text {
  playing = @game else return @roll_call()
  own = if @is_turn_of(name) {
    @prompt(name)
  } else {
    "{words.hand(@view_of(name).hand)}\n{@waiting_line()}"
  }

  [
    "Round {playing.round} of {@seat_count}. Scores, if the chains hold:",
    @standings(),
    words.scene(playing.board, @names()),
    own,
  ].join("\n")
}

// When the server is to play the next card, or none if that's left to a person.
pub fn CardTable.due(self, pause: Duration) -> MonotonicTime? {
  monarch = @monarchs[(try @game).board.turn()]
  if monarch.is_computer { return @turn_began + pause }
  if @people().size == 1 { return none }  // Nobody else is waiting.
  @turn_began + if monarch.missed_last_turn { turn_limit_after_miss } else { turn_limit }
}

pub fn CardTable.play_for_seat(edit self) {
  // It plays the computer's card, which depends on no other hand (`other_hands_are_hidden`).
  claim before Game.play(game, _, card) {
    game == old @game and not game.board.is_round_over() and card == game.computer_card()
  }

  claim Game.play returned _

  seat = @current().board.turn()
  monarch = @monarchs[seat]
  if not monarch.is_computer {
    @monarchs[seat].missed_last_turn = true
    @announce("{monarch.name} is out of time, so a computer picks their card.")
    @tell(
      monarch.name,
      "Until you play a card yourself, you get {turn_limit_after_miss.seconds()} seconds a turn.",
    )
  }

  @play_card(seat, @current().computer_card()) catch refusal {
    panic("a computer's card is always legal, but: {refusal}")
  }
}

fn CardTable.current(self) -> edit Game { @game else panic("a game is being played") }

fn CardTable.play_card(edit self, seat: Size, card: Card) fails Refusal {
  before = @current().board
  @current().play(seat, card)
  @announce(words.play(before, card, @current().board, @names()))
  if @current().board.is_round_over() { @end_round() } else { @begin_turn() }
}

fn CardTable.begin_round(edit self) {
  @announce("\n== Round {@current().round} of {@seat_count} ==")
  for name in @people() { @tell(name, words.hand(@view_of(name).hand)) }
  @begin_turn()
}

fn CardTable.begin_turn(edit self) {
  position = @current().board
  if position.trick.is_empty() { @announce("\n{words.trick_heading(position, @names())}") }
  @turn_began = Clock.monotonic()
  if @monarchs[position.turn()].is_computer { return }
  for name in @people() {
    @tell(name, if @is_turn_of(name) { @prompt(name) } else { @waiting_line() })
  }
}

fn CardTable.end_round(edit self) {
  // The game ends after its last round, and those who sit in the winning seats are named.
  claim old @game is some(ended) and (words.victory called) == ended.is_last_round()
  claim before words.victory(named) {
    old @game is some(ended)
      and named.size == ended.winners().size
      and every at, seat in ended.winners() {
        seat < (old @monarchs).size and named[at] == (old @monarchs)[seat].name
      }
  }

  @announce("\nThe chains are hauled up. Scores:\n{@standings()}")
  if not @current().is_last_round() {
    @current().next_round(cards.shuffled_deck())
    return @begin_round()
  }

  @announce(words.victory(@current().winners().map(seat => @names()[seat])))
  @game = none
  @monarchs.retain(monarch => not monarch.is_computer)
  @announce(@roll_call())
}

fn CardTable.is_turn_of(self, name: Str) -> Bool { @seat_of(name) == @current().board.turn() }

fn CardTable.waiting_line(self) -> Text { "Waiting for {@names()[@current().board.turn()]}..." }

fn CardTable.view_of(self, name: Str) -> View { @current().view(@seat_of(name)) }

fn CardTable.prompt(self, name: Str) -> Text { words.prompt(@view_of(name), @names()) }

fn CardTable.standings(self) -> Text {
  // Scores, chains and names are all listed by seat.
  claim @game is some(playing)
    and result == words.standings(playing.board, playing.scores(), @names())

  words.standings(@current().board, @current().scores(), @names())
}
