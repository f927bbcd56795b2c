// The state that all connections share, and how people come and go. A change runs on a draft, so if
// it fails or panics, the state stays as it was.
part outboxes, paces, silence

import rate_limit { Bucket, BucketLimit, Decision }
import shared_state { SharedState, Table, Tx, Visitor }
import tasks
import ./commands { Command, Name, TableCommand }
import ./refusal { refusal }
import ./room { ClientId, Room, max_members }
import ./seat_key { SeatKey, new_key }
import ./seats { Seat, Seats }
import ./tables { Tables }

const you_leave = "You leave the table."

pub shared port Shared = SharedState<Lobby>

// `last_heard` is when its last line came, or else when it connected.
type Client { last_heard: MonotonicTime, outbox: Outbox = Outbox {} }

pub type Lobby {
  turn_time: Duration,
  clients: Table<ClientId, Client> = Table(),
  seats: Seats = Seats(),
  tables: Tables = Tables(),  // A table lasts for as long as it has a Seat.
  next_client: ClientId = 0,
}

fn Lobby.visit_tables(edit self, edit visitor: Visitor) {
  @clients.visit(edit visitor)
  @seats.visit(edit visitor)
  @tables.visit(edit visitor)
}

pub fn new(turn_time: Duration) -> SharedState<Lobby> {
  shared_state.new(Lobby { turn_time }, Lobby.visit_tables)
}

// Ends the connection. Its seat is given up at once, so that it's neither held nor dealt in.
fn Lobby.say_goodbye(edit self, edit tx: Tx, client: ClientId, text: Str, now: MonotonicTime) {
  if @seats.has(client) { @leave(edit tx, client, now) }
  @tell(edit tx, client, text)
  @clients.at_to_edit(client).outbox.is_last = true
}

pub fn Lobby.connect(edit self, now: MonotonicTime) -> ClientId {
  client = @next_client
  @next_client += 1
  @clients.put(client, Client { last_heard: now })
  client
}

pub fn Lobby.disconnect(edit self, edit tx: Tx, client: ClientId, now: MonotonicTime) {
  @clients.remove(client)
  table_name = copy @seats.get(client)?.table_name else return
  @tables.at_to_edit(table_name).room.hold_seat(client, now)
  @settle(edit tx, table_name, now)
}

fn Lobby.check_seated(self, client: ClientId) {
  if not @seats.has(client) { fail refusal("Sit down first. Type: join NAME") }
}

fn Lobby.check_unseated(self, client: ClientId) {
  if @seats.has(client) { fail refusal("You're already at a table.") }
}

pub fn Lobby.run(edit self, edit tx: Tx, client: ClientId, command: Command, now: MonotonicTime) {
  // A line may have been waiting for its pace when its connection was told goodbye.
  if @clients.at(client).outbox.is_last { return }

  match command {
    :join(name, table_name) => @join(edit tx, client, name, table_name, now)
    :rejoin(key) => @rejoin(edit tx, client, key, now)
    :show(page) => @tell(edit tx, client, page.text())
    :tables => @tell(edit tx, client, @tables.listing())
    :leave => {
      @check_seated(client)
      @leave(edit tx, client, now)
      @tell(edit tx, client, you_leave)
    }
    :at_table(table_command) => @run_at_table(edit tx, client, table_command, now)
    :quit => @say_goodbye(edit tx, client, "Goodbye.", now)
  }
}

fn Lobby.run_at_table(
  edit self,
  edit tx: Tx,
  client: ClientId,
  command: TableCommand,
  now: MonotonicTime,
) {
  @check_seated(client)
  table_name = copy @seats.at(client).table_name
  @pace_command(client, command, now)
  follow_up = @tables.at_to_edit(table_name).room.run(client, command, now)
  @deliver_mail(edit tx, table_name)
  match follow_up {
    :nothing => {}
    :show_key => @show_key(edit tx, client)
    :send_away(other) => @send_away(edit tx, other, now)
  }
}

// It's as though they had typed `leave`. So somebody who was quietly waiting isn't now dropped.
fn Lobby.send_away(edit self, edit tx: Tx, client: ClientId, now: MonotonicTime) {
  table_name = @seats.remove(client).table_name
  @settle(edit tx, table_name, now)
  if not @clients.has(client) { return }
  @hear_from(client, now)
  @tell(edit tx, client, you_leave)
}

fn Lobby.show_key(edit self, edit tx: Tx, client: ClientId) {
  key = copy @seats.at(client).key
  @tell(edit tx, client, "Your key is {key}. If you're cut off, type: rejoin {key}")
}

fn Lobby.join(
  edit self,
  edit tx: Tx,
  client: ClientId,
  name: Name,
  table_name: Name,
  now: MonotonicTime,
) {
  @check_unseated(client)
  if @tables.get(table_name) is none {
    @tables.open(table_name, @turn_time, new_table_allowance(now))
  }

  @pace_join(table_name, now)
  @tables.at_to_edit(table_name).room.join(client, name, now)
  @seats.add(client, Seat { table_name, key: new_key(), allowance: new_seat_allowance(now) })
  @settle(edit tx, table_name, now)
  @show_key(edit tx, client)
}

fn Lobby.rejoin(edit self, edit tx: Tx, client: ClientId, key: SeatKey, now: MonotonicTime) {
  // A seat is only handed over for its own key, and to the client who sent that.
  claim before Room.rejoin(client: taker, previous: holder) {
    taker == client and (old @seats).get(holder)?.key == key
  }

  @check_unseated(client)
  previous = @seats.holder_of(key) else fail refusal("No seat has that key.")
  @pace_rejoin(previous, now)
  seat = @seats.remove(previous)
  @seats.add(client, seat)
  if @clients.has(previous) {
    @say_goodbye(edit tx, previous, "Your seat was taken by another connection. Goodbye.", now)
  }

  @tables.at_to_edit(seat.table_name).room.rejoin(client, previous, now)
  @settle(edit tx, seat.table_name, now)
}

fn Lobby.leave(edit self, edit tx: Tx, client: ClientId, now: MonotonicTime) {
  table_name = @seats.remove(client).table_name
  @tables.at_to_edit(table_name).room.leave(client)
  @settle(edit tx, table_name, now)
}

// This follows each coming or going. It tells the table, and ends the seats of any that closes.
fn Lobby.settle(edit self, edit tx: Tx, table_name: Name, now: MonotonicTime) {
  @deliver_mail(edit tx, table_name)
  for client in @tables.note_attendance(table_name, now) { @seats.remove(client) }
}

pub fn Lobby.overdue_tables(self, now: MonotonicTime) -> List<Name> {
  @tables.names_where(room => room.is_overdue(now))
}

// The player may have moved, or everyone may have left, since `overdue_tables` named the table.
pub fn Lobby.move_if_overdue(edit self, edit tx: Tx, table_name: Name, now: MonotonicTime) {
  if @tables.get(table_name)?.room.is_overdue(now) != true { return }
  @tables.at_to_edit(table_name).room.move_for_player(now)
  @deliver_mail(edit tx, table_name)
}

pub fn Lobby.tables_with_expired_holds(self, now: MonotonicTime) -> List<Name> {
  @tables.names_where(room => room.expired_hold(now) is not none)
}

// People may have come back, or the table may have closed, since it was named.
pub fn Lobby.end_expired_holds(edit self, edit tx: Tx, table_name: Name, now: MonotonicTime) {
  while @tables.get(table_name)?.room.expired_hold(now) is some(client) {
    @leave(edit tx, client, now)
  }
}
