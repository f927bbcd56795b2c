// Short ways for a test to talk to the server that `with_server` starts. Each connection has a
// name.
import server/scenarios { Checkpoint, checkpoint, close, wait, write_bytes, write_bytes_until }
import ./guide

pub const no_such_key = "! No seat has that key.\n"

pub fn cut_off_notice(name: Str) -> Text {
  "* {name} is cut off. Their seat is held for 15 minutes.\n"
}

// Sends text on the named connection, which stays open, and returns what arrives soon after.
pub fn exchange(connection: Str, text: Str) -> Text {
  write_bytes(connection, text, 200ms).bytes().utf8_lossy().replace("\r\n", "\n")
}

pub fn send(connection: Str, line: Str) -> Text { exchange(connection, "{line}\n") }

pub fn receive(connection: Str) -> Text { exchange(connection, "") }

// Sends a new connection's first line, and returns what arrives after the greeting.
pub fn arrive(connection: Str, line: Str) -> Text {
  greeted = send(connection, line).strip_prefix("{guide.greeting}\n") else panic("no greeting")
  copy greeted
}

pub fn quit(connection: Str) {
  _ = send(connection, "quit")
  close(connection)
}

pub fn is_kept(connection: Str) -> Bool { not write_bytes(connection, "", 200ms).is_closed() }

pub fn time_since(since: Checkpoint) -> Duration { Duration.from_ms(checkpoint().at - since.at) }

// Waits until that long after an earlier moment.
pub fn wait_until(since: Checkpoint, time: Duration) { wait(time - time_since(since)) }

// Seats each player at the default table, on a connection of the same name, and reads all that
// they're told of it.
pub fn seat(names: [Str]) {
  for name in names {
    expect send(name, "join {name}").contains("{name} sits down")
  }

  for name in names { _ = receive(name) }
}

// Has the first of the players deal, and returns their names in the order that they play.
pub fn deal(names: [Str]) -> ignorable List<Text> {
  screens = [send(names[0], "start")] + names[1..].map(name => receive(name))
  first = screens.find_where(screen => screen.contains("> Your turn.")) else panic("no prompt")
  List.filled_by(names.size, at => copy names[(first + at) % names.size])
}

// Seats them first.
pub fn deal_to(names: [Str]) -> ignorable List<Text> {
  seat(names)
  deal(names)
}

// Seats ann and then bob, and deals. The named one's turn has just begun.
pub fn deal_with_turn_of(mover: Str) {
  first = deal_to(["ann", "bob"])[0]
  if first != mover { take_turn(first) }
  for name in ["ann", "bob"] { _ = receive(name) }
}

// The first card that a prompt suggests, or else the first in the hand.
pub fn suggested_card(screen: Str) -> Text {
  lines = screen.lines().filter(
    line => line.contains("Your hand: ")
      or line.contains("must play: ")
      or line.contains("not draw: ")
  )
  (_, cards) = (lines.last() else panic("no prompt")).cut_text(": ")
  (cards else "").cut(' ').0
}

// Plays a card, and returns what its player is told.
pub fn take_turn(name: Str) -> ignorable Text {
  told = send(name, suggested_card(send(name, "look")))
  expect told.contains("] {name} plays ")
  told
}

// Has the players take turns, each after thinking for that long, until the game is over.
pub fn play_out(players: [Text], thinking_time: Duration) {
  loop {
    for player in players {
      wait(thinking_time)
      if take_turn(player).contains("* Game over.") { return }
    }
  }
}

pub fn key_in(screen: Str) -> Text {
  rest = screen.cut_text("Your key is ").1 else panic("no key")
  rest.cut('.').0
}

pub fn key_of(connection: Str) -> Text { key_in(send(connection, "key")) }

pub const suspicion = "suspect bob after a red card play an odd card\n"

// A stranger says the message 38 times in one write, and reads to the end.
pub fn pay_visit(name: Str, message: [u8]) {
  var lines = concat(["join {name}\n"])
  for _ in 0..38 { lines.extend(concat(["say ", message, "\n"])) }
  lines.extend("quit\n")
  expect write_bytes_until(name, lines, 5s, _ => false).is_closed()
  close(name)
}
