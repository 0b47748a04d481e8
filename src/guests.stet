// The people who are connected, and what each has yet to be sent. Only a guest's own task writes to
// their socket, so one who reads slowly delays nobody else.
import rate_limit { Bucket, BucketLimit }
import shared_state { Table, Tx, Visitor }
import tasks

const max_outbox_size = 64 << 10  // A guest who falls further behind than this is disconnected.
const output_added = tasks.Notify.new()

// This is far more news than friends make by gathering at a table, and far less than fills an
// outbox.
const news_limit = BucketLimit { n: 1, per: 5s, burst: 20 }

pub const too_much_news =
  "There's too much coming and going to announce. Type look to see who's here."

// A name has no spaces or punctuation, so it can't pass for a computer's name or for a message.
pub type Name = Text where 1 <= it.size <= 16 and it.bytes.all(b => b.is_letter() or b.is_digit())

// If `is_last` is set, the connection ends once the text is sent.
pub data Outbox { text: Text = "", is_last: Bool = false }

type Guest { outbox: Outbox = Outbox {}, news_allowance: Bucket, was_just_warned: Bool = false }

pub type Guests { by_key: Table<Text, Guest> = Table() }

pub fn Guests.new() -> Guests { Guests {} }

pub fn Guests.visit(edit self, edit visitor: Visitor) { @by_key.visit(edit visitor) }

// Names that differ only in case are the same name.
pub fn key(name: Str) -> Text { name.lower_ascii() }

// Is woken when something is added to this guest's outbox.
pub fn doorbell(name: Str) -> tasks.Notify { output_added.derive_from_text(key(name)) }

// Returns false if the name is taken.
pub fn Guests.add(edit self, name: Name) -> Bool {
  if @by_key.has(key(name)) { return false }
  @by_key.put(key(name), Guest { news_allowance: Bucket.full(news_limit, Clock.monotonic()) })
  true
}

pub fn Guests.remove(edit self, name: Str) { @by_key.remove(key(name)) }

// Queues one or more lines, and ends the last of them.
pub fn Guests.tell(edit self, edit tx: Tx, name: Str, lines: Str) {
  edit guest = @by_key.at_to_edit(key(name))
  guest.was_just_warned = false
  edit outbox = guest.outbox
  if outbox.is_last { return }
  outbox.is_last = outbox.text.size + lines.size > max_outbox_size
  outbox.text.add(if outbox.is_last { "You fell too far behind. Goodbye." } else { lines })
  outbox.text.push('\n')
  tx.wake_all(doorbell(name))
}

// Like `tell`, unless the guest has had too much news lately. Then it sees that the last thing
// they're told is that they're missing some. The limit goes by who is told, so it holds however
// many others make the news.
pub fn Guests.tell_news(edit self, edit tx: Tx, name: Str, lines: Str) {
  edit guest = @by_key.at_to_edit(key(name))
  if guest.news_allowance.try_take(news_limit, Clock.monotonic()) is :allowed {
    return @tell(edit tx, name, lines)
  }

  if guest.was_just_warned { return }
  @tell(edit tx, name, too_much_news)
  @by_key.at_to_edit(key(name)).was_just_warned = true
}

// Queues a last line, after which the guest's connection ends.
pub fn Guests.dismiss(edit self, edit tx: Tx, name: Str, line: Str) {
  @tell(edit tx, name, line)
  @by_key.at_to_edit(key(name)).outbox.is_last = true
}

pub fn Guests.has_output(self, name: Str) -> Bool { @by_key.at(key(name)).outbox.text != "" }

pub fn Guests.take_outbox(edit self, name: Str) -> Outbox {
  replace(edit @by_key.at_to_edit(key(name)).outbox, Outbox {})
}

test "a guest who falls too far behind is told once, and is sent nothing more" {
  var guests = Guests(), tx = Tx.for_test()
  expect guests.add("Ann")
  for _ in 0..100 { guests.tell(edit tx, "Ann", "x".repeat(1023)) }
  outbox = guests.take_outbox("Ann")
  expect outbox.is_last
  expect outbox.text == "{"x".repeat(1023)}\n".repeat(64) + "You fell too far behind. Goodbye.\n"
}
