import ./commands

fn Lobby.enter(edit self, client: ClientId, line: Str) {
  var tx = Tx.for_test()
  @run(edit tx, client, commands.parse(line), Clock.monotonic())
}

test "a client that falls 64 KB behind is cut off, and the others still hear everything" {
  var lobby = Lobby { turn_time: 2m }
  ann = lobby.connect()
  bob = lobby.connect()
  lobby.enter(ann, "join ann")
  lobby.enter(bob, "join bob")
  for client in [ann, bob] { _ = lobby.take_outbox(client) }

  // With the name and the line's end, each message takes 256 bytes.
  message = "o".repeat(249)
  count = each(256, 257, 300)
  for _ in 0..count {
    lobby.enter(ann, "say {message}")
    expect lobby.take_outbox(ann) == Outbox { text: "<ann> {message}\n" }
  }

  kept = "<ann> {message}\n".repeat(256)
  expect lobby.take_outbox(bob)
    == if count == 256 {
      Outbox { text: kept }
    } else {
      Outbox { text: kept + "You fell too far behind.\n", is_last: true }
    }
}
