// The people who are connected, and what each has yet to be sent. Only a guest's own task writes to
// their socket, so one who reads slowly delays nobody else.
part hearing

import net
import rate_limit { Bucket, BucketLimit }
import shared_state { Table, Tx, Visitor }
import tasks

const max_outbox_size = 64 << 10  // A guest who falls further behind than this is disconnected.
const output_added = tasks.Notify.new()

// This is far more news than friends make by gathering at a table, and far less than fills an
// outbox.
const news_limit = BucketLimit { n: 1, per: 5s, burst: 20 }

pub const too_much_news =
  "There's too much coming and going to announce. Type look to see who's here."

// A name has no spaces or punctuation, so it can't pass for a computer's name or for a message.
pub type Name = Text where 1 <= it.size <= 16 and it.bytes.all(b => b.is_letter() or b.is_digit())

// If `is_last` is set, the connection ends once the text is sent.
pub data Outbox { text: Text = "", is_last: Bool = false }

type Guest { outbox: Outbox = Outbox {}, news: News, hearing: Hearing }

// How much more news a guest may be told. `was_last_told_of_gap` is set while `too_much_news` is
// the last thing that they were told. Others' talk doesn't clear it, or a word between visits would
// bring that notice for each.
type News { allowance: Bucket, was_last_told_of_gap: Bool = false }

// One connection, and the name that it goes by. No id is used twice.
pub data Session { name: Text, id: Int }

pub type Guests {
  by_session: Table<Int, Guest> = Table(),
  current: Table<Text, Int> = Table(),  // the one session that acts for each name, by its key
  next_session: Int = 1,
}

pub fn Guests.new() -> Guests { Guests {} }

pub fn Guests.visit(edit self, edit visitor: Visitor) {
  @by_session.visit(edit visitor)
  @current.visit(edit visitor)
}

// Names that differ only in case are the same name.
pub fn key(name: Str) -> Text { name.lower_ascii() }

// Is woken when something is added to this session's outbox.
pub fn doorbell(id: Int) -> tasks.Notify { output_added.derive(id) }

pub fn Guests.has(self, name: Str) -> Bool { @current.has(key(name)) }

pub fn Guests.session_id(self, name: Str) -> Int { @current.at(key(name)) }

pub fn Guests.is_current(self, session: Session) -> Bool {
  @current.get(key(session.name)) == session.id
}

// Returns a new session for this name, and dismisses the one that had it.
pub fn Guests.add(edit self, edit tx: Tx, name: Str, socket: net.ConnId?) -> Session {
  if @has(name) {
    @dismiss(edit tx, name, "You've come back on another connection. Goodbye.")
  }

  id = @next_session
  @next_session += 1
  news = News { allowance: Bucket.full(news_limit, Clock.monotonic()) }
  @by_session.put(id, Guest { news, hearing: Hearing { socket } })
  @current.put(key(name), id)
  Session { name, id }
}

pub fn Guests.remove(edit self, session: Session) {
  @by_session.remove(session.id)
  if @is_current(session) { @current.remove(key(session.name)) }
}

// Queues one or more lines, and ends the last of them.
pub fn Guests.tell(edit self, edit tx: Tx, name: Str, lines: Str) {
  id = @session_id(name)
  edit guest = @by_session.at_to_edit(id)
  guest.news.was_last_told_of_gap = false
  edit outbox = guest.outbox
  if outbox.is_last { return }
  outbox.is_last = outbox.text.size + lines.size > max_outbox_size
  outbox.text.add(if outbox.is_last { "You fell too far behind. Goodbye." } else { lines })
  outbox.text.push('\n')
  tx.wake_all(doorbell(id))
}

// Like `tell`, unless another session has taken over from this one.
pub fn Guests.reply(edit self, edit tx: Tx, session: Session, lines: Str) {
  if @is_current(session) { @tell(edit tx, session.name, lines) }
}

// Like `tell`, unless the guest has had too much news lately. Then it sees that the last thing
// they're told is that they're missing some. The limit goes by who is told, so it holds however
// many others make the news.
pub fn Guests.tell_news(edit self, edit tx: Tx, name: Str, lines: Str) {
  id = @session_id(name)
  edit guest = @by_session.at_to_edit(id)
  if guest.news.allowance.try_take(news_limit, Clock.monotonic()) is :allowed {
    return @tell(edit tx, name, lines)
  }

  if guest.news.was_last_told_of_gap { return }
  @tell(edit tx, name, too_much_news)
  @by_session.at_to_edit(id).news.was_last_told_of_gap = true
}

// Queues a last line, after which the guest's connection ends.
pub fn Guests.dismiss(edit self, edit tx: Tx, name: Str, line: Str) {
  @tell(edit tx, name, line)
  @by_session.at_to_edit(@session_id(name)).outbox.is_last = true
}

pub fn Guests.has_output(self, id: Int) -> Bool { @by_session.at(id).outbox.text != "" }

pub fn Guests.take_outbox(edit self, id: Int) -> Outbox {
  replace(edit @by_session.at_to_edit(id).outbox, Outbox {})
}

test "a guest who falls too far behind is told once, and is sent nothing more" {
  var guests = Guests(), tx = Tx.for_test()
  session = guests.add(edit tx, "Ann", socket: none)
  for _ in 0..100 { guests.tell(edit tx, "Ann", "x".repeat(1023)) }
  outbox = guests.take_outbox(session.id)
  expect outbox.is_last
  expect outbox.text == "{"x".repeat(1023)}\n".repeat(64) + "You fell too far behind. Goodbye.\n"
}
