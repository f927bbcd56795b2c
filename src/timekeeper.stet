// Makes the moves that nobody is going to type, and frees the seats of those who have been cut off
// or silent for too long.
import shared_state { Tx }
import tasks
import ./commands { Name }
import ./lobby { Lobby, Shared }
import ./room { ClientId }

const tick = 250ms

type Chore = make_move(table_name: Name) | end_holds(table_name: Name) | drop_silent(ClientId)

Chore is Shown {
  fn text(self) -> LogLine {
    match self {
      :make_move(table_name) => "a move at table {table_name}"
      :end_holds(table_name) => "freeing a held seat at table {table_name}"
      :drop_silent(_) => "dropping a silent client"
    }
  }
}

fn chores_due(state: Lobby, now: MonotonicTime) -> List<Chore> {
  state.overdue_tables(now).map(name => Chore.make_move(name))
    + state.tables_with_expired_holds(now).map(name => Chore.end_holds(name))
    + state.silent_clients(now).map(client => Chore.drop_silent(client))
}

// Each of these checks that it's still due.
fn do_chore(edit state: Lobby, edit tx: Tx, chore: Chore, now: MonotonicTime) {
  match chore {
    :make_move(table_name) => state.move_if_overdue(edit tx, table_name, now)
    :end_holds(table_name) => state.end_expired_holds(edit tx, table_name, now)
    :drop_silent(client) => state.drop_if_silent(edit tx, client, now)
  }
}

pub fn keep_time() {
  while tasks.sleep(tick) is :woke {
    now = Clock.monotonic()
    for chore in shared_state.read(Shared, state => chores_due(state, now)) {
      if not tasks.yield_now() { return }

      // A bug in one game mustn't stop the others.
      tasks.isolated(() => {
        shared_state.change(Shared, (state, tx) => do_chore(edit state, edit tx, chore, now))
      }) catch why {
        Log.line("{chore} failed: {why}")
      }
    }
  }
}
