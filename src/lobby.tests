import ./cards
import ./commands
import ./refusal { Refusal }

fn Lobby.enter(edit self, client: ClientId, line: Str) {
  var tx = Tx.for_test()
  @run(edit tx, client, commands.parse(line), Clock.monotonic())
}

test "a client that falls 64 KB behind is cut off, and the others still hear everything" {
  var lobby = Lobby { turn_time: 2m }
  ann = lobby.connect(Clock.monotonic())
  bob = lobby.connect(Clock.monotonic())
  lobby.enter(ann, "join ann")
  lobby.enter(bob, "join bob")
  for client in [ann, bob] { _ = lobby.take_outbox(client) }

  // With the name and the line's end, each message takes 256 bytes.
  message = "o".repeat(249)
  count = each(256, 257, 300)
  for _ in 0..count {
    _ = tasks.sleep(200ms)  // a connection's pace
    lobby.enter(ann, "say {message}")
    expect lobby.take_outbox(ann) == Outbox { text: "<ann> {message}\n" }
  }

  kept = "<ann> {message}\n".repeat(256)
  expect lobby.take_outbox(bob)
    == if count == 256 {
      Outbox { text: kept }
    } else {
      Outbox { text: kept + "You fell too far behind.\n", is_last: true }
    }
}

test "a noisy table turns away chatter, but nothing that a player does, and no other table's" {
  var lobby = Lobby { turn_time: 2m }
  [ann, bob, cy, dee] =
    List.filled_by(4, _ => lobby.connect(Clock.monotonic())) else panic("not four")
  lobby.enter(ann, "join ann")
  lobby.enter(bob, "join bob")
  lobby.enter(cy, "join cy")
  for _ in 3..240 { lobby.enter(cy, "say howl") }
  expect lobby.enter(cy, "say howl") fails Refusal { .. }
  expect lobby.enter(dee, "join dee") fails Refusal { .. }
  lobby.enter(dee, "join dee attic")
  lobby.enter(cy, "leave")
  lobby.enter(ann, "start")
  lobby.enter(bob, "say howl")

  // No time passes, so the table is still noisy at the move that ends the game.
  while lobby.rooms.at("den").has_player(ann) {
    expect [ann, bob].any(player => cards.pack.any(card => {
      lobby.enter(player, card.text()) catch _ { return false }
      true
    }))
  }

  expect lobby.enter(ann, "bots 1") fails Refusal { .. }
  _ = tasks.sleep(34ms)
  lobby.enter(ann, "bots 1")
}

test "a line that was on its way when its seat was taken does nothing" {
  var lobby = Lobby { turn_time: 2m }
  first = lobby.connect(Clock.monotonic())
  second = lobby.connect(Clock.monotonic())
  lobby.enter(first, "join ann")
  rejoin = "rejoin {lobby.seats.at(first).key}"
  lobby.enter(second, rejoin)
  _ = lobby.take_outbox(second)

  lobby.enter(first, each("say howl", "leave", "join bob", rejoin))
  expect lobby.seats.keys() == [second] and not lobby.has_output(second)
}

// Returns a new client that has typed the line.
fn Lobby.arrive(edit self, line: Str) -> ignorable ClientId {
  client = @connect(Clock.monotonic())
  @enter(client, line)
  client
}

// Ends the connection, and returns the line that would take its seat back.
fn Lobby.cut_off(edit self, client: ClientId) -> ignorable Text {
  var tx = Tx.for_test()
  @disconnect(edit tx, client, Clock.monotonic())
  "rejoin {@seats.at(client).key}"
}

test "of over 1,000 tables with nobody connected, the one that has been so longest closes" {
  var lobby = Lobby { turn_time: 2m }, tx = Tx.for_test()
  lobby.arrive("join ann attended")
  late = lobby.arrive("join ann late")
  back = lobby.cut_off(lobby.arrive("join ann back"))

  // At this one, a hold runs out in the meantime, which doesn't move it down the line.
  [ann, bob, cy] =
    ["ann", "bob", "cy"].map(name => lobby.arrive("join {name} oldest")) else panic("not three")
  lobby.cut_off(ann)
  _ = tasks.sleep(10m)
  ended = [lobby.cut_off(bob), lobby.cut_off(cy)]
  for i in 0..998 { lobby.cut_off(lobby.arrive("join ann t{i}")) }
  lobby.cut_off(lobby.arrive(back))
  _ = tasks.sleep(5m)
  lobby.end_expired_holds(edit tx, "oldest", Clock.monotonic())
  expect lobby.rooms.at("oldest").people() == [bob, cy] and lobby.rooms.size() == 1002

  // A table is also left with nobody connected when the last such person leaves.
  lobby.cut_off(lobby.arrive("join bob late"))
  if each(true, false) { lobby.cut_off(late) } else { lobby.enter(late, "leave") }
  expect not lobby.rooms.has("oldest") and lobby.rooms.size() == 1001
  for line in ended {
    expect lobby.arrive(line) fails Refusal { reason: "No seat has that key." }
  }

  lobby.cut_off(lobby.arrive("join ann newest"))
  expect not lobby.rooms.has("t0") and lobby.rooms.size() == 1001
}

test "a seat's rejoins are refused beyond one connection's pace" {
  var lobby = Lobby { turn_time: 2m }
  rejoin = lobby.cut_off(lobby.arrive("join ann"))
  for _ in 1..40 { lobby.cut_off(lobby.arrive(rejoin)) }
  expect lobby.arrive(rejoin) fails Refusal { .. }
  _ = tasks.sleep(200ms)
  lobby.arrive(rejoin)
  expect lobby.arrive(rejoin) fails Refusal { .. }
}

test "a stranger can't flood a table by rejoining one new seat after another" {
  var lobby = Lobby { turn_time: 2m }, heard = 0
  ann = lobby.arrive("join ann")
  bob = lobby.arrive("join bob")
  lobby.enter(ann, each("look", "start"))
  bobs_rejoin = lobby.cut_off(bob)
  for tick in 0..1000 {
    _ = tasks.sleep(10ms)
    _ = {
      var pest = lobby.arrive("join pest")
      for _ in 1..40 { pest = lobby.arrive(lobby.cut_off(pest)) }
      lobby.enter(pest, "leave")
    } catch Refusal(refused) {
      expect refused.reason.starts_with("That table is too noisy.")
    }

    // However deep in debt the table is, that noise isn't bob's.
    if tick % 50 == 7 { lobby.cut_off(lobby.arrive(bobs_rejoin)) }
    told = lobby.take_outbox(ann).text
    heard += told.count("* pest sits down.") + told.count("* pest is back.")
  }

  expect 6 * 40 < heard <= 6 * 40 + 6 * 5 * 10 + 39
}

test "a noisy table can be locked, and then says that it is" {
  var lobby = Lobby { turn_time: 2m }
  ann = lobby.arrive("join ann")
  pest = lobby.arrive("join pest")
  for _ in 2..240 { lobby.enter(pest, "say howl") }
  expect lobby.arrive("join cy") fails Refusal { .. }
  lobby.enter(ann, "lock")
  expect lobby.arrive("join cy") fails Refusal { reason: "That table is locked." }
}
