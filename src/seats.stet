// Who sits where at a table. Everyone can see all of this.
import ./board { SeatCount }
import ./cards { Card }

const computer_names: List<Text> = ["King Boreas", "Queen Zephyra", "Sultan Simoom", "Tsarina Bora"]

// The card that the server played for someone who was out of time, and when.
pub data Miss { card: Card, at: MonotonicTime }

// `miss` is set if they missed their last turn. Someone who is away was cut off, and may come back.
pub data Monarch {
  name: Text,
  is_computer: Bool = false,
  is_away: Bool = false,
  miss: Miss? = none,
}

// A computer plays for any seat whose monarch isn't.
pub fn Monarch.is_connected(self) -> Bool {
  claim result == not (@is_computer or @is_away)

  not @is_computer and not @is_away
}

// `monarchs` is by seat.
pub data Seats { count: SeatCount, monarchs: List<Monarch> = [] }

// Those who are connected, in the order in which they sat down. The first is the host.
pub fn Seats.connected(self) -> List<Text> {
  @monarchs.filter(monarch => monarch.is_connected()).map(monarch => monarch.name)
}

pub fn Seats.away(self) -> List<Text> {
  @monarchs.filter(monarch => monarch.is_away).map(monarch => monarch.name)
}

pub fn Seats.names(self) -> List<Text> {
  claim result.size == @monarchs.size
  claim every seat, name in result { name == @monarchs[seat].name }

  @monarchs.map(monarch => monarch.name)
}

pub fn Seats.has_room(self) -> Bool { @monarchs.size < @count }

pub fn Seats.summary(self) -> Text {
  "{@connected().join(", ")} ({@monarchs.size} of {@count} seats)"
}

pub fn Seats.seat_of(self, name: Str) -> Size {
  claim result < @monarchs.size
    and @monarchs[result].name == name
    and not @monarchs[result].is_computer

  @monarchs.find_where(monarch => not monarch.is_computer and monarch.name == name)
    else panic("the lobby seated them here")
}

pub fn Seats.host(self) -> Text {
  claim if @monarchs.first() is some(first) and first.is_connected() { result == first.name }

  @connected()[0]
}

pub fn Seats.roll_call(self) -> Text {
  hint = if @has_room() { ", and computers will take the empty seats" } else { "" }
  "At the table: {@summary()}.\n{@host()} can type start{hint}."
}

pub fn Seats.with_computers(self) -> Seats {
  people = @monarchs.map(person => Monarch { ..person, miss: none })
  computers = computer_names.first_items(@count - @monarchs.size)
  Seats {
    count: @count,
    monarchs: people + computers.map(name => Monarch { name, is_computer: true }),
  }
}

pub fn Seats.only_connected(self) -> Seats {
  Seats { count: @count, monarchs: @monarchs.filter(monarch => monarch.is_connected()) }
}
