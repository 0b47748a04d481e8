pub fn ids(open: Tables) -> List<Int> { open.by_id.keys() }

// Returns none unless the table stands still.
pub fn closing_time(open: Tables, id: Int) -> MonotonicTime? { open.still.get(id) }

pub fn is_set_aside(open: Tables, id: Int) -> Bool { open.set_aside.has(id) }

// Whether just the tables with nobody connected stand still, only those are set aside, and nothing
// is kept of one that has closed. So however far behind the timekeeper is, a table waits only
// behind others that are open.
pub fn are_consistent(open: Tables) -> Bool {
  unattended = open.by_id.keys_where((_, card_table) => card_table.seats.connected().is_empty())
  open.still.keys().sorted() == unattended.sorted()
    and open.set_aside.keys().all(id => open.still.has(id))
    and open.unwatched.keys().all(id => open.by_id.has(id))
}

pub fn are_forgotten(open: Tables) -> Bool {
  // This names every field, so a new one has to be accounted for here.
  Tables { by_id, unwatched, still, set_aside, max_still: _, next_id: _ } = open
  by_id.is_empty() and unwatched.is_empty() and still.is_empty() and set_aside.is_empty()
}
