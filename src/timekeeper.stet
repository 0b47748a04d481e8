// The tasks that act when a time comes: a watcher for each table where someone is connected, and
// one that closes the tables that have stood still for too long. tables.stet says when each acts.
import shared_state
import tasks
import ./lobby { Shared }
import ./tables { Duty, table_changed, table_set_aside, table_unwatched }

// `pause` is how long a computer waits before it plays.
pub fn run(pause: Duration) { _ = tasks.all(() => watch_tables(pause), close_still_tables) }

fn watch_tables(pause: Duration) {
  tasks.workers(
    max_tasks: tasks.unlimited,  // The limit on connections bounds these tables.
    () => table_unwatched.wait_for_item(
      () => shared_state.change(Shared, (lobby, _) => lobby.tables.next_unwatched())
    ),
    id => watch(id, pause),
  )
}

fn watch(id: Int, pause: Duration) {
  while not tasks.is_canceled() {
    duty = duty_at(id, pause)
    timeout = match duty {
      :play_at(due) => due - Clock.monotonic()
      :wait => forever
      :set_aside => if set_aside_if_still(id) { return } else { continue }
      :stop => return
    }

    _ = table_changed.derive(id).wait_until(timeout, () => duty_at(id, pause) != duty)
    shared_state.change(Shared, (lobby, tx) => lobby.play_if_due(edit tx, id, pause))
  }
}

fn duty_at(id: Int, pause: Duration) -> Duty {
  shared_state.read(Shared, lobby => lobby.tables.duty(id, pause))
}

fn set_aside_if_still(id: Int) -> Bool {
  shared_state.change(Shared, (lobby, tx) => lobby.tables.set_aside_if_still(edit tx, id))
}

fn close_still_tables() {
  tasks.workers(
    max_tasks: 1,
    () => table_set_aside.wait_for_item(
      () => shared_state.read(Shared, lobby => lobby.tables.next_to_close())
    ),
    ((id, closes)) => {
      _ = tasks.sleep(closes - Clock.monotonic())
      shared_state.change(Shared, (lobby, _) => lobby.close_if_due(id))
    },
  )
}
