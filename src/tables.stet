// The open tables, and where each is in its life:
//
// 1. It's opened, and queued in `unwatched` until the timekeeper gives it a watcher. That's a task,
//    which plays the cards that fall due there.
// 2. It stands still while someone is away from its game and nobody is connected.
// 3. Its watcher then sets it aside and ends, since a task takes more memory than a game. If
//    someone comes back, it's queued for a new one.
// 4. It's closed once nobody is connected or away, if there's no room for it to stand still, or
//    when it has stood still for too long. The lobby does that, since it frees names too.
import shared_state { KeyQueue, Table, Tx, Visitor }
import tasks
import ./board { SeatCount }
import ./card_table { CardTable }
import ./mail { Message }

const max_listed = 20
const max_time_still = 10m

pub const table_unwatched = tasks.Notify.new()
pub const table_set_aside = tasks.Notify.new()
pub const table_changed = tasks.Notify.new()  // derived by the table's id

pub type Tables {
  by_id: Table<Int, CardTable> = Table(),
  unwatched: KeyQueue<Int> = KeyQueue(),
  still: Table<Int, MonotonicTime> = Table(),  // those that stand still, and when each closes
  set_aside: KeyQueue<Int> = KeyQueue(),       // the still ones that have no watcher, oldest first
  max_still: Int,
  next_id: Int = 1,
}

pub fn Tables.new(max_still: Int) -> Tables { Tables { max_still } }

pub fn Tables.visit(edit self, edit visitor: Visitor) {
  @by_id.visit(edit visitor)
  @unwatched.visit(edit visitor)
  @still.visit(edit visitor)
  @set_aside.visit(edit visitor)
}

pub fn Tables.get(self, id: Int) -> read CardTable? { @by_id.get(id) }

pub fn Tables.at(self, id: Int) -> read CardTable { @by_id.at(id) }

// The tables that have a free seat, oldest first.
pub fn Tables.listing(self) -> Text {
  ids = @by_id.keys_where((_, card_table) => card_table.seats.has_room()).sorted()
  if ids.is_empty() { return "No table has a free seat. Type open to make one." }
  var text = "Tables with a free seat:"
  for id in ids.first_items(max_listed) { text.add("\n  {@at(id).seats.summary()}") }
  if ids.size > max_listed { text.add("\n  and {ids.size - max_listed} more") }
  text
}

pub fn Tables.open(edit self, edit tx: Tx, seat_count: SeatCount) -> Int {
  id = @next_id
  @next_id += 1
  @by_id.put(id, CardTable(seat_count))
  @ask_for_watcher(edit tx, id)
  id
}

fn Tables.ask_for_watcher(edit self, edit tx: Tx, id: Int) {
  @set_aside.remove(id)
  @unwatched.push_back(id)
  tx.wake_all(table_unwatched)
}

pub fn Tables.next_unwatched(edit self) -> Int? { @unwatched.pop_front() }

// Returns the mail that the change wrote.
pub fn Tables.change<E>(edit self, id: Int, change: fn(edit CardTable) fails E) -> List<Message>
    fails E {
  edit card_table = @by_id.at_to_edit(id)
  change(edit card_table)
  card_table.take_mail()
}

pub type Fate = stays_open | must_close

// Moves a table on in its life after a change, by who is left there, and wakes its watcher.
pub fn Tables.note_change(edit self, edit tx: Tx, id: Int) -> Fate {
  tx.wake_all(table_changed.derive(id))
  if not @at(id).seats.connected().is_empty() {
    @still.remove(id)
    if @set_aside.has(id) { @ask_for_watcher(edit tx, id) }
    return :stays_open
  }

  if @at(id).seats.away().is_empty() or @still.size() >= @max_still { return :must_close }

  // Only a return can change the table from now on, so nothing puts this time off.
  @still.put(id, Clock.monotonic() + max_time_still)
  :stays_open
}

// What a table's watcher has to do next.
pub type Duty = play_at(MonotonicTime) | wait | set_aside | stop

pub fn Tables.duty(self, id: Int, pause: Duration) -> Duty {
  card_table = @get(id) else return :stop
  if @still.has(id) { return :set_aside }
  :play_at(card_table.due(pause) else return :wait)
}

// Returns false if the table doesn't stand still, and so needs its watcher.
pub fn Tables.set_aside_if_still(edit self, edit tx: Tx, id: Int) -> Bool {
  if not @still.has(id) { return false }
  @set_aside.push_back(id)
  tx.wake_all(table_set_aside)
  true
}

// The table that has been set aside for longest, and when it closes.
pub fn Tables.next_to_close(self) -> (Int, MonotonicTime)? {
  @set_aside.first().map(id => (id, @still.at(id)))
}

pub fn Tables.is_due_to_close(self, id: Int) -> Bool {
  @still.get(id) is some(closes) and closes <= Clock.monotonic()
}

pub fn Tables.remove(edit self, id: Int) {
  @by_id.remove(id)
  @unwatched.remove(id)
  @still.remove(id)
  @set_aside.remove(id)
}
