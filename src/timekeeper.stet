// Makes the moves that nobody is going to type.
import shared_state
import tasks
import ./lobby { Shared }

const tick = 250ms

pub fn keep_time() {
  while tasks.sleep(tick) is :woke {
    now = Clock.monotonic()
    for table_name in shared_state.read(Shared, state => state.overdue_tables(now)) {
      if not tasks.yield_now() { return }

      // A bug in one game mustn't stop the others.
      tasks.isolated(() => {
        shared_state.change(Shared, (state, tx) => state.move_if_overdue(edit tx, table_name, now))
      }) catch why {
        Log.line("a move at table {table_name} failed: {why}")
      }
    }
  }
}
