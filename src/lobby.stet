// The state that all connections share: who is connected, and what each has yet to be sent. A
// change runs on a draft, so if it fails or panics, the state stays as it was.
part paces

import rate_limit { Bucket, BucketLimit, Decision }
import shared_state { SharedState, Table, Tx, Visitor }
import tasks
import ./commands { Command, Name, TableCommand }
import ./refusal { refusal }
import ./room { ClientId, Room, max_members }
import ./seat_key { SeatKey, new_key }
import ./seats { Seat, Seats }
import ./tables { Tables }

// A message of 296 bytes is broken into at most 10 lines, each with a name before it.
const max_talk_size = 512

// After the most talk that can come at once, it comes far slower than 100 KB a second, so somebody
// who reads that fast only catches up.
const max_talk_burst = max_lines_at_once * max_talk_size

// A client that falls further behind than this is disconnected.
pub const max_outbox_size = max_talk_burst + (64 << 10)

const max_silence = 1h  // Somebody who is waiting for friends may be silent for a long time.
const output_added = tasks.Notify.new()

const you_leave = "You leave the table."
pub const goodbye_for_silence = "You've been silent for too long. Goodbye."

pub shared port Shared = SharedState<Lobby>

// What a client has yet to be sent. If `is_last` is set, its connection ends after that.
pub data Outbox { text: Text = "", is_last: Bool = false }

// `last_heard` is when its last line came, or else when it connected.
type Client { last_heard: MonotonicTime, outbox: Outbox = Outbox {} }

pub type Lobby {
  turn_time: Duration,
  clients: Table<ClientId, Client> = Table(),
  seats: Seats = Seats(),
  tables: Tables = Tables(),  // A table lasts for as long as it has a Seat.
  next_client: ClientId = 0,
}

fn Lobby.visit_tables(edit self, edit visitor: Visitor) {
  @clients.visit(edit visitor)
  @seats.visit(edit visitor)
  @tables.visit(edit visitor)
}

pub fn new(turn_time: Duration) -> SharedState<Lobby> {
  shared_state.new(Lobby { turn_time }, Lobby.visit_tables)
}

// Wakes when something is added to the client's outbox.
pub fn output_for(client: ClientId) -> tasks.Notify { output_added.derive(client) }

pub fn Lobby.has_output(self, client: ClientId) -> Bool { @clients.at(client).outbox.text != "" }

pub fn Lobby.take_outbox(edit self, client: ClientId) -> Outbox {
  replace(edit @clients.at_to_edit(client).outbox, Outbox {})
}

fn Lobby.tell(edit self, edit tx: Tx, client: ClientId, text: Str) {
  edit outbox = @clients.at_to_edit(client).outbox
  if outbox.is_last { return }
  outbox.is_last = outbox.text.size + text.size > max_outbox_size
  outbox.text.add(if outbox.is_last { "You fell too far behind.\n" } else { "{text}\n" })
  tx.wake_all(output_for(client))
}

// Ends the connection. Its seat is given up at once, so that it's neither held nor dealt in.
fn Lobby.say_goodbye(edit self, edit tx: Tx, client: ClientId, text: Str, now: MonotonicTime) {
  if @seats.has(client) { @leave(edit tx, client, now) }
  @tell(edit tx, client, text)
  @clients.at_to_edit(client).outbox.is_last = true
}

fn Lobby.deliver_mail(edit self, edit tx: Tx, table_name: Name) {
  for letter in @tables.at_to_edit(table_name).room.take_mail() {
    if @clients.has(letter.client) { @tell(edit tx, letter.client, letter.text) }
  }
}

pub fn Lobby.connect(edit self, now: MonotonicTime) -> ClientId {
  client = @next_client
  @next_client += 1
  @clients.put(client, Client { last_heard: now })
  client
}

pub fn Lobby.disconnect(edit self, edit tx: Tx, client: ClientId, now: MonotonicTime) {
  @clients.remove(client)
  table_name = copy @seats.get(client)?.table_name else return
  @tables.at_to_edit(table_name).room.hold_seat(client, now)
  @settle(edit tx, table_name, now)
}

fn Lobby.check_seated(self, client: ClientId) {
  if not @seats.has(client) { fail refusal("Sit down first. Type: join NAME") }
}

fn Lobby.check_unseated(self, client: ClientId) {
  if @seats.has(client) { fail refusal("You're already at a table.") }
}

pub fn Lobby.run(edit self, edit tx: Tx, client: ClientId, command: Command, now: MonotonicTime) {
  // A line may have been waiting for its pace when its connection was told goodbye.
  if @clients.at(client).outbox.is_last { return }

  match command {
    :join(name, table_name) => @join(edit tx, client, name, table_name, now)
    :rejoin(key) => @rejoin(edit tx, client, key, now)
    :show(page) => @tell(edit tx, client, page.text())
    :tables => @tell(edit tx, client, @tables.listing())
    :leave => {
      @check_seated(client)
      @leave(edit tx, client, now)
      @tell(edit tx, client, you_leave)
    }
    :at_table(table_command) => @run_at_table(edit tx, client, table_command, now)
    :quit => @say_goodbye(edit tx, client, "Goodbye.", now)
  }
}

fn Lobby.run_at_table(
  edit self,
  edit tx: Tx,
  client: ClientId,
  command: TableCommand,
  now: MonotonicTime,
) {
  @check_seated(client)
  table_name = copy @seats.at(client).table_name
  @pace_command(client, command, now)
  kicked = if command is :kick(name) {
    @tables.at(table_name).room.person_named(name)
  } else {
    none
  }

  @tables.at_to_edit(table_name).room.run(client, command, now)
  @deliver_mail(edit tx, table_name)
  if command is :key { @show_key(edit tx, client) }
  if kicked is some(other) { @send_away(edit tx, other, now) }
}

// It's as though they had typed `leave`. So somebody who was quietly waiting isn't now dropped.
fn Lobby.send_away(edit self, edit tx: Tx, client: ClientId, now: MonotonicTime) {
  @seats.remove(client)
  if not @clients.has(client) { return }
  @hear_from(client, now)
  @tell(edit tx, client, you_leave)
}

fn Lobby.show_key(edit self, edit tx: Tx, client: ClientId) {
  key = copy @seats.at(client).key
  @tell(edit tx, client, "Your key is {key}. If you're cut off, type: rejoin {key}")
}

fn Lobby.join(
  edit self,
  edit tx: Tx,
  client: ClientId,
  name: Name,
  table_name: Name,
  now: MonotonicTime,
) {
  @check_unseated(client)
  if @tables.get(table_name) is none {
    @tables.open(table_name, @turn_time, new_table_allowance(now))
  }

  @pace_join(table_name, now)
  @tables.at_to_edit(table_name).room.join(client, name, now)
  @seats.add(client, Seat { table_name, key: new_key(), allowance: new_seat_allowance(now) })
  @settle(edit tx, table_name, now)
  @show_key(edit tx, client)
}

fn Lobby.rejoin(edit self, edit tx: Tx, client: ClientId, key: SeatKey, now: MonotonicTime) {
  // A seat is only handed over for its own key, and to the client who sent that.
  claim before Room.rejoin(client: taker, previous: holder) {
    taker == client and (old @seats).get(holder)?.key == key
  }

  @check_unseated(client)
  previous = @seats.holder_of(key) else fail refusal("No seat has that key.")
  @pace_rejoin(previous, now)
  seat = @seats.remove(previous)
  @seats.add(client, seat)
  if @clients.has(previous) {
    @say_goodbye(edit tx, previous, "Your seat was taken by another connection. Goodbye.", now)
  }

  @tables.at_to_edit(seat.table_name).room.rejoin(client, previous, now)
  @settle(edit tx, seat.table_name, now)
}

fn Lobby.leave(edit self, edit tx: Tx, client: ClientId, now: MonotonicTime) {
  table_name = @seats.remove(client).table_name
  @tables.at_to_edit(table_name).room.leave(client)
  @settle(edit tx, table_name, now)
}

// This follows each coming or going. It tells the table, and ends the seats of any that closes.
fn Lobby.settle(edit self, edit tx: Tx, table_name: Name, now: MonotonicTime) {
  @deliver_mail(edit tx, table_name)
  for client in @tables.note_attendance(table_name, now) { @seats.remove(client) }
}

pub fn Lobby.overdue_tables(self, now: MonotonicTime) -> List<Name> {
  @tables.names_where(room => room.is_overdue(now))
}

// The player may have moved, or everyone may have left, since `overdue_tables` named the table.
pub fn Lobby.move_if_overdue(edit self, edit tx: Tx, table_name: Name, now: MonotonicTime) {
  if @tables.get(table_name)?.room.is_overdue(now) != true { return }
  @tables.at_to_edit(table_name).room.move_for_player(now)
  @deliver_mail(edit tx, table_name)
}

pub fn Lobby.tables_with_expired_holds(self, now: MonotonicTime) -> List<Name> {
  @tables.names_where(room => room.expired_hold(now) is not none)
}

// People may have come back, or the table may have closed, since it was named.
pub fn Lobby.end_expired_holds(edit self, edit tx: Tx, table_name: Name, now: MonotonicTime) {
  while @tables.get(table_name)?.room.expired_hold(now) is some(client) {
    @leave(edit tx, client, now)
  }
}

// This is a change of its own, since a line that's refused ends a silence too.
pub fn Lobby.hear_from(edit self, client: ClientId, now: MonotonicTime) {
  @clients.at_to_edit(client).last_heard = now
}

fn Lobby.is_silent_too_long(self, client: ClientId, now: MonotonicTime) -> Bool {
  if now - @clients.at(client).last_heard < max_silence { return false }
  seat = @seats.get(client) else return true
  now - @tables.at(seat.table_name).room.waited_until(client, now) >= max_silence
}

pub fn Lobby.silent_clients(self, now: MonotonicTime) -> List<ClientId> {
  @clients.keys_where((client, _) => @is_silent_too_long(client, now))
}

spec fn Lobby.is_waiting(self, client: ClientId) -> Bool {
  name = @seats.get(client)?.table_name else return false
  @tables.get(name) is some(open) and open.room.is_waiting(client)
}

// The client may have gone, or a game may have begun, since `silent_clients` named it.
pub fn Lobby.drop_if_silent(edit self, edit tx: Tx, client: ClientId, now: MonotonicTime) {
  // Nobody who is waiting is dropped, and nor is anybody whose last line came within the hour.
  claim if old @is_waiting(client) { identical(self, old self) }
  claim if old (@clients.has(client) and now - @clients.at(client).last_heard < 1h) {
    identical(self, old self)
  }

  if not (@clients.has(client) and @is_silent_too_long(client, now)) { return }
  @say_goodbye(edit tx, client, goodbye_for_silence, now)
}
