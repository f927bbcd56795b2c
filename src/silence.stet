// Drops a client that has been silent for too long, unless it's only waiting for the others.
part of lobby

const max_silence = 1h  // Somebody who is waiting for friends may be silent for a long time.

pub const goodbye_for_silence = "You've been silent for too long. Goodbye."

// This is a change of its own, since a line that's refused ends a silence too.
pub fn Lobby.hear_from(edit self, client: ClientId, now: MonotonicTime) {
  @clients.at_to_edit(client).last_heard = now
}

fn Lobby.is_silent_too_long(self, client: ClientId, now: MonotonicTime) -> Bool {
  if now - @clients.at(client).last_heard < max_silence { return false }
  seat = @seats.get(client) else return true
  now - @tables.at(seat.table_name).room.waited_until(client, now) >= max_silence
}

pub fn Lobby.silent_clients(self, now: MonotonicTime) -> List<ClientId> {
  @clients.keys_where((client, _) => @is_silent_too_long(client, now))
}

spec fn Lobby.is_waiting(self, client: ClientId) -> Bool {
  name = @seats.get(client)?.table_name else return false
  @tables.get(name) is some(open) and open.room.is_waiting(client)
}

// The client may have gone, or a game may have begun, since `silent_clients` named it.
pub fn Lobby.drop_if_silent(edit self, edit tx: Tx, client: ClientId, now: MonotonicTime) {
  // Nobody who is waiting is dropped, and nor is anybody whose last line came within the hour.
  claim if old @is_waiting(client) { identical(self, old self) }
  claim if old (@clients.has(client) and now - @clients.at(client).last_heard < 1h) {
    identical(self, old self)
  }

  if not (@clients.has(client) and @is_silent_too_long(client, now)) { return }
  @say_goodbye(edit tx, client, goodbye_for_silence, now)
}
