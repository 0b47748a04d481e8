// Runs a task for each table where someone is connected, which makes the plays that fall due there.
// One more closes the tables that have stood still for too long, since a task for each of those
// would take more memory than its game.
import shared_state
import tasks
import ./lobby { Shared, table_changed, table_set_aside, table_unwatched }

// `pause` is how long a computer waits before it plays.
pub fn run(pause: Duration) { _ = tasks.all(() => watch_tables(pause), close_still_tables) }

fn watch_tables(pause: Duration) {
  tasks.workers(
    max_tasks: tasks.unlimited,  // The limit on connections bounds these tables.
    () => table_unwatched.wait_for_item(
      () => shared_state.change(Shared, (lobby, _) => lobby.next_unwatched())
    ),
    id => watch(id, pause),
  )
}

fn watch(id: Int, pause: Duration) {
  while not tasks.is_canceled() {
    if shared_state.change(Shared, (lobby, tx) => lobby.set_aside_if_still(edit tx, id)) { return }
    alarm = shared_state.read(Shared, lobby => lobby.alarm(id, pause))
    timeout = match alarm {
      :closed => return
      :off => forever
      :at(due) => due - Clock.monotonic()
    }

    _ = table_changed.derive(id).wait_until(
      timeout,
      () => shared_state.read(Shared, lobby => lobby.alarm(id, pause)) != alarm,
    )
    shared_state.change(Shared, (lobby, tx) => lobby.play_if_due(edit tx, id, pause))
  }
}

fn close_still_tables() {
  tasks.workers(
    max_tasks: 1,
    () => table_set_aside.wait_for_item(
      () => shared_state.read(Shared, lobby => lobby.next_to_close())
    ),
    ((id, closes)) => {
      _ = tasks.sleep(closes - Clock.monotonic())
      shared_state.change(Shared, (lobby, _) => lobby.close_if_due(id))
    },
  )
}
