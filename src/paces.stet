// All that slows or refuses a line for coming too fast, so that nobody can fill their rivals'
// outboxes or keep the server busy. There are three paces:
//
// - A connection's slows any line.
// - A seat's is the same, but outlasts a connection. It slows any line, and refuses a `rejoin`.
// - A table's is shared by those who aren't playing, since they can get a new seat at will. It
//   refuses a `join` or chatter.
part of lobby

const line_pace = BucketLimit { n: 5, per: 1s, burst: 40 }  // for a connection or a seat

// A table allows as much as a full table of connections could say.
const table_burst = max_members * line_pace.burst

// A table counts a `rejoin` but never refuses one, so it can be overdrawn by all that its seats
// could send. A Bucket stops at zero, so that much lies at the bottom of it.
const table_overdraft = max_members * line_pace.burst

const table_pace = BucketLimit {
  ..line_pace,
  n: max_members * line_pace.n,
  burst: table_burst + table_overdraft,
}

// The most lines of talk that a table can hear at once: its own burst, and each player's.
pub const max_lines_at_once = table_burst + max_members * line_pace.burst

pub fn new_connection_allowance(now: MonotonicTime) -> Bucket { Bucket.full(line_pace, now) }

// The `join` is the seat's first line.
fn new_seat_allowance(now: MonotonicTime) -> Bucket {
  var allowance = Bucket.full(line_pace, now)
  _ = allowance.try_take(line_pace, now)
  allowance
}

fn new_table_allowance(now: MonotonicTime) -> Bucket { Bucket.full(table_pace, now) }

// Every line comes here before it's read, with its connection's allowance. It counts toward that
// and its seat's if both have room for it, and otherwise has to wait.
pub fn pace_line(edit allowance: Bucket, client: ClientId) -> Decision {
  now = Clock.monotonic()
  if allowance.try_take(line_pace, now) is :wait(delay) { return :wait(delay) }
  decision = shared_state.change(Shared, (state, _) => state.count_at_seat(client, now))
  if decision is :wait(_) { allowance.refund(line_pace, now, 1) }
  decision
}

// A locked table says that it's locked, however noisy it is.
fn Lobby.pace_join(edit self, table_name: Name, now: MonotonicTime) {
  if not @tables.at(table_name).room.is_locked { @count_at_table(table_name, now) }
}

// The new connection has no seat yet, so this counts its line toward the one that `holder` has.
fn Lobby.pace_rejoin(edit self, holder: ClientId, now: MonotonicTime) {
  if @count_at_seat(holder, now) is :wait(_) {
    fail refusal("That seat is sending too fast. Try again in a moment.")
  }

  if not @is_playing(holder) { @charge_table(@seats.at(holder).table_name, now) }
}

// A player can't get a new seat in the game, and so needs no more than their seat's pace.
fn Lobby.pace_command(edit self, client: ClientId, command: TableCommand, now: MonotonicTime) {
  if command.is_chatter() and not @is_playing(client) {
    @count_at_table(@seats.at(client).table_name, now)
  }
}

fn Lobby.is_playing(self, client: ClientId) -> Bool {
  @tables.at(@seats.at(client).table_name).room.has_player(client)
}

fn Lobby.count_at_seat(edit self, client: ClientId, now: MonotonicTime) -> Decision {
  if @seats.has(client) { @seats.allowance_of(client).try_take(line_pace, now) } else { :allowed }
}

fn Lobby.count_at_table(edit self, table_name: Name, now: MonotonicTime) {
  if @tables.at(table_name).allowance.remaining(table_pace, now) <= table_overdraft {
    fail refusal("That table is too noisy. Try again in a moment.")
  }

  @charge_table(table_name, now)
}

// Counts a line, even if the table is too noisy for it.
fn Lobby.charge_table(edit self, table_name: Name, now: MonotonicTime) {
  _ = @tables.at_to_edit(table_name).allowance.try_take(table_pace, now)
}
