import ./cards
import ./commands
import ./refusal { Refusal }

fn Lobby.enter(edit self, client: ClientId, line: Str) {
  var tx = Tx.for_test()
  @run(edit tx, client, commands.parse(line), Clock.monotonic())
}

test "a client that falls 64 KB behind is cut off, and the others still hear everything" {
  var lobby = Lobby { turn_time: 2m }
  ann = lobby.connect(Clock.monotonic())
  bob = lobby.connect(Clock.monotonic())
  lobby.enter(ann, "join ann")
  lobby.enter(bob, "join bob")
  for client in [ann, bob] { _ = lobby.take_outbox(client) }

  // With the name and the line's end, each message takes 256 bytes.
  message = "o".repeat(249)
  count = each(256, 257, 300)
  for _ in 0..count {
    _ = tasks.sleep(200ms)  // a connection's pace
    lobby.enter(ann, "say {message}")
    expect lobby.take_outbox(ann) == Outbox { text: "<ann> {message}\n" }
  }

  kept = "<ann> {message}\n".repeat(256)
  expect lobby.take_outbox(bob)
    == if count == 256 {
      Outbox { text: kept }
    } else {
      Outbox { text: kept + "You fell too far behind.\n", is_last: true }
    }
}

test "a noisy table turns away chatter, but nothing that a player does, and no other table's" {
  var lobby = Lobby { turn_time: 2m }
  [ann, bob, cy, dee] =
    List.filled_by(4, _ => lobby.connect(Clock.monotonic())) else panic("not four")
  lobby.enter(ann, "join ann")
  lobby.enter(bob, "join bob")
  lobby.enter(cy, "join cy")
  for _ in 3..240 { lobby.enter(cy, "say howl") }
  expect lobby.enter(cy, "say howl") fails Refusal { .. }
  expect lobby.enter(dee, "join dee") fails Refusal { .. }
  lobby.enter(dee, "join dee attic")
  lobby.enter(cy, "leave")
  lobby.enter(ann, "start")
  lobby.enter(bob, "say howl")

  // No time passes, so the table is still noisy at the move that ends the game.
  while lobby.rooms.at("den").has_player(ann) {
    expect [ann, bob].any(player => cards.pack.any(card => {
      lobby.enter(player, card.text()) catch _ { return false }
      true
    }))
  }

  expect lobby.enter(ann, "bots 1") fails Refusal { .. }
  _ = tasks.sleep(34ms)
  lobby.enter(ann, "bots 1")
}

test "a line that was on its way when its seat was taken does nothing" {
  var lobby = Lobby { turn_time: 2m }
  first = lobby.connect(Clock.monotonic())
  second = lobby.connect(Clock.monotonic())
  lobby.enter(first, "join ann")
  rejoin = "rejoin {lobby.seats.at(first).key}"
  lobby.enter(second, rejoin)
  _ = lobby.take_outbox(second)

  lobby.enter(first, each("say howl", "leave", "join bob", rejoin))
  expect lobby.seats.keys() == [second] and not lobby.has_output(second)
}
