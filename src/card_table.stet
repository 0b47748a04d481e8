// One table: who sits there, and what each of them is told.
import ./board { SeatCount }

pub data Message { to: Text, lines: Text }

// Why a command can't be carried out, in words for the guest who gave it.
pub data Refused { why: Text }

type Monarch { name: Text }

pub type CardTable {
  seat_count: SeatCount,
  monarchs: List<Monarch> = [],  // by seat
  mail: List<Message> = [],      // what the lobby has yet to deliver
}

pub fn CardTable.new(seat_count: SeatCount) -> CardTable { CardTable { seat_count } }

pub fn CardTable.take_mail(edit self) -> List<Message> { replace(edit @mail, []) }

// In the order in which they sat down. The first is the host.
pub fn CardTable.people(self) -> List<Text> { @monarchs.map(monarch => monarch.name) }

pub fn CardTable.has_room(self) -> Bool { @monarchs.size < @seat_count }

pub fn CardTable.summary(self) -> Text {
  "{@people().join(", ")} ({@monarchs.size} of {@seat_count} seats)"
}

fn CardTable.seat_of(self, name: Str) -> Size {
  @monarchs.find_where(monarch => monarch.name == name) else panic("the lobby seated them here")
}

fn CardTable.tell(edit self, name: Str, lines: Str) { @mail.push(Message { to: name, lines }) }

fn CardTable.announce(edit self, lines: Str) {
  for name in @people() { @tell(name, lines) }
}

pub fn CardTable.join(edit self, name: Str) fails Refused {
  if not @has_room() { fail Refused { why: "That table is full." } }
  @monarchs.push(Monarch { name })
  @announce("{name} sits down. At the table: {@summary()}.")
}

pub fn CardTable.leave(edit self, name: Str) {
  _ = @monarchs.remove(@seat_of(name))
  @announce("{name} leaves. At the table: {@summary()}.")
}
