// What a guest can type. Case and extra spaces don't matter, except within what they say.
import ./board { SeatCount }
import ./cards { Card }

pub const usual_seat_count: SeatCount = 4

pub type Command =
  | help
  | rules
  | look
  | tables
  | open(SeatCount)
  | join(name: Text)
  | start
  | play(Card)
  | say(text: Text)
  | leave
  | back(code: Text)
  | quit

pub fn parse(line: Str) -> Command? {
  match line.lower_ascii().words().list() {
    [] | ["help"] => :help
    ["rules"] => :rules
    ["look"] => :look
    ["tables"] => :tables
    ["open"] => :open(usual_seat_count)
    ["open", seats] => :open(try SeatCount.of(try seats.parse_digits(10)))
    ["join", name] => :join(name)
    ["start"] => :start
    ["say", ..] => :say(line.trim_start()["say".size..].trim_chars(" "))
    ["leave"] => :leave
    ["back", code] => :back(code.upper_ascii())
    ["quit"] => :quit
    ["play", card] | [card] => :play(try cards.parse(card))
    else => none
  }
}

pub const help = """
  Commands:
    start        start a game, with computers in the empty seats
    open [3-5]   open a table with that many seats, or 4
    tables       list the tables that have a free seat
    join NAME    sit down at NAME's table
    CARD         play a card, such as NNE2
    look         show the wind, the trick, the scores and your hand
    say TEXT     talk to everyone at your table
    leave        leave your table
    back CODE    in place of your name, get your seat back if you were cut off
    rules        explain the game
    quit         hang up
  """

expect parse("  JOIN  Ann ") == :join("ann")
expect parse(" Back  ab2C ") == :back("AB2C")
expect parse("back") is none
expect parse("sw3") == :play(Card { point: :sw, gust: :gale })
expect parse("play SW3") == parse("sw3")
expect parse("\t SaY  Say  it ") == :say("Say  it")
expect parse("say") == :say("")
expect parse("sayhi") is none
expect parse("open") == :open(4)
expect parse("open 5") == :open(5)

test "a table has three to five seats" {
  expect parse("open {each("2", "6", "-3", "three", "99999999999999999999")}") is none
}
