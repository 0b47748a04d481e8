// Runs a task for each table, which makes the plays that fall due there, and closes it if it has
// stood still for too long.
import shared_state
import tasks
import ./lobby { Shared, table_changed, table_opened }

// `pause` is how long a computer waits before it plays.
pub fn run(pause: Duration) {
  tasks.workers(
    max_tasks: tasks.unlimited,  // The limits on connections and still games bound the tables.
    () => table_opened.wait_for_item(
      () => shared_state.change(Shared, (lobby, _) => lobby.next_unwatched())
    ),
    id => watch(id, pause),
  )
}

fn watch(id: Int, pause: Duration) {
  while not tasks.is_canceled() {
    alarm = shared_state.read(Shared, lobby => lobby.alarm(id, pause))
    timeout = match alarm {
      :closed => return
      :off => forever
      :at(due) => due - Clock.monotonic()
    }

    _ = table_changed.derive(id).wait_until(
      timeout,
      () => shared_state.read(Shared, lobby => lobby.alarm(id, pause)) != alarm,
    )
    shared_state.change(Shared, (lobby, tx) => {
      lobby.play_if_due(edit tx, id, pause)
      lobby.close_if_due(id)
    })
  }
}
