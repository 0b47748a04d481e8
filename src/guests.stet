// The people who are connected, and what each has yet to be sent. Only a guest's own task writes to
// their socket, so one who reads slowly delays nobody else.
import shared_state { Table, Tx, Visitor }
import tasks

const max_outbox_size = 64 << 10  // A guest who falls further behind than this is disconnected.
const output_added = tasks.Notify.new()

// A name has no spaces or punctuation, so it can't pass for a computer's name or for a message.
pub type Name = Text where 1 <= it.size <= 16 and it.bytes.all(b => b.is_letter() or b.is_digit())

// If `is_last` is set, the connection ends once the text is sent.
pub data Outbox { text: Text = "", is_last: Bool = false }

pub type Guests { outboxes: Table<Text, Outbox> = Table() }

pub fn Guests.new() -> Guests { Guests {} }

pub fn Guests.visit(edit self, edit visitor: Visitor) { @outboxes.visit(edit visitor) }

// Names that differ only in case are the same name.
pub fn key(name: Str) -> Text { name.lower_ascii() }

// Is woken when something is added to this guest's outbox.
pub fn doorbell(name: Str) -> tasks.Notify { output_added.derive_from_text(key(name)) }

// Returns false if the name is taken.
pub fn Guests.add(edit self, name: Name) -> Bool {
  if @outboxes.has(key(name)) { return false }
  @outboxes.put(key(name), Outbox {})
  true
}

pub fn Guests.remove(edit self, name: Str) { @outboxes.remove(key(name)) }

// Queues one or more lines, and ends the last of them.
pub fn Guests.tell(edit self, edit tx: Tx, name: Str, lines: Str) {
  edit outbox = @outboxes.at_to_edit(key(name))
  if outbox.is_last { return }
  outbox.is_last = outbox.text.size + lines.size > max_outbox_size
  outbox.text.add(if outbox.is_last { "You fell too far behind. Goodbye." } else { lines })
  outbox.text.push('\n')
  tx.wake_all(doorbell(name))
}

// Queues a last line, after which the guest's connection ends.
pub fn Guests.dismiss(edit self, edit tx: Tx, name: Str, line: Str) {
  @tell(edit tx, name, line)
  @outboxes.at_to_edit(key(name)).is_last = true
}

pub fn Guests.has_output(self, name: Str) -> Bool { @outboxes.at(key(name)).text != "" }

pub fn Guests.take_outbox(edit self, name: Str) -> Outbox {
  replace(edit @outboxes.at_to_edit(key(name)), Outbox {})
}

test "a guest who falls too far behind is told once, and is sent nothing more" {
  var guests = Guests(), tx = Tx.for_test()
  expect guests.add("Ann")
  for _ in 0..100 { guests.tell(edit tx, "Ann", "x".repeat(1023)) }
  outbox = guests.take_outbox("Ann")
  expect outbox.is_last
  expect outbox.text == "{"x".repeat(1023)}\n".repeat(64) + "You fell too far behind. Goodbye.\n"
}
