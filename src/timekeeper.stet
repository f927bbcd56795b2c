// Makes the moves that nobody is going to type, and frees the seats of those who have been cut off
// or silent for too long.
import shared_state
import tasks
import ./lobby { Shared }

const tick = 250ms

pub fn keep_time() {
  while tasks.sleep(tick) is :woke {
    now = Clock.monotonic()
    for table_name in shared_state.read(Shared, state => state.overdue_tables(now)) {
      if not tasks.yield_now() { return }

      // A bug in one game mustn't stop the others.
      tasks.isolated(() => {
        shared_state.change(Shared, (state, tx) => state.move_if_overdue(edit tx, table_name, now))
      }) catch why {
        Log.line("a move at table {table_name} failed: {why}")
      }
    }

    for table_name in shared_state.read(Shared, state => state.tables_with_expired_holds(now)) {
      if not tasks.yield_now() { return }
      tasks.isolated(() => {
        shared_state.change(
          Shared,
          (state, tx) => state.end_expired_holds(edit tx, table_name, now),
        )
      }) catch why {
        Log.line("freeing a held seat at table {table_name} failed: {why}")
      }
    }

    for client in shared_state.read(Shared, state => state.silent_clients(now)) {
      if not tasks.yield_now() { return }
      tasks.isolated(() => {
        shared_state.change(Shared, (state, tx) => state.drop_if_silent(edit tx, client, now))
      }) catch why {
        Log.line("dropping a silent client failed: {why}")
      }
    }
  }
}
