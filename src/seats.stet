// Who has a seat at which table, and the key to each seat.
import rate_limit { Bucket }
import shared_state { Table, Visitor }
import ./commands { Name }
import ./room { ClientId }
import ./seat_key { SeatKey }

// The allowance is for the seat's pace.
pub data Seat { table_name: Name, key: SeatKey, allowance: Bucket }

// A seat that's held outlasts its client, and stays under that client's id, which is never reused.
pub type Seats {
  by_client: Table<ClientId, Seat> = Table(),
  key_holders: Table<SeatKey, ClientId> = Table(),
}
  // A key leads only to its own seat.
  claim every key: SeatKey {
    if @key_holders.get(key) is some(client) { @by_client.get(client)?.key == key }
  }

pub fn Seats.new() -> Seats { Seats {} }

pub fn Seats.visit(edit self, edit visitor: Visitor) {
  @by_client.visit(edit visitor)
  @key_holders.visit(edit visitor)
}

pub fn Seats.has(self, client: ClientId) -> Bool { @by_client.has(client) }

pub fn Seats.get(self, client: ClientId) -> read Seat? { @by_client.get(client) }

pub fn Seats.at(self, client: ClientId) -> read Seat { @by_client.at(client) }

pub fn Seats.allowance_of(edit self, client: ClientId) -> edit Bucket {
  @by_client.at_to_edit(client).allowance
}

pub fn Seats.holder_of(self, key: SeatKey) -> ClientId? {
  claim if result is some(client) { @get(client)?.key == key }

  @key_holders.get(key)
}

pub fn Seats.add(edit self, client: ClientId, take seat: Seat) {
  require not @has(client)

  @key_holders.put(seat.key, client)
  @by_client.put(client, seat)
}

pub fn Seats.remove(edit self, client: ClientId) -> ignorable Seat {
  seat = copy @by_client.at(client)
  @key_holders.remove(seat.key)
  @by_client.remove(client)
  seat
}
