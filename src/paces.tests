import server/scenarios { checkpoint, close, wait }
import ./cards
import ./main { with_server }
import ./refusal { Refusal }
import ./scenes {
  arrive, deal_to, exchange, key_in, key_of, receive, seat, send, take_turn, time_since,
}

// A connection's pace

test "a flood of lines is slowed, and none is lost" with scenarios {
  with_server(() => {
    seat(["ann", "bob"])
    _ = send("ann", "say howl\n".repeat(100))
    early = receive("bob").count("<ann> howl")
    expect early < 50
    wait(20s)
    expect early + receive("bob").count("<ann> howl") == 100
  })
}

test "a flood of lines that are too long is slowed too" with scenarios {
  with_server(() => {
    early = exchange("ann", "{"o".repeat(301)}\n".repeat(100)).count("too long")
    expect early < 50
    wait(20s)
    expect early + receive("ann").count("too long") == 100
  })
}

test "every line counts toward the pace, whatever becomes of it" with scenarios {
  line = each("", " ", "howl", "look", "tables", "\u{1b}", "suspect a after b", "o".repeat(301))
  with_server(() => {
    early = exchange("ann", "{line}\n".repeat(100) + "help\n")
    wait(11s)
    expect not (early + receive("ann")).contains("Commands:")
    wait(2s)
    expect receive("ann").contains("Commands:")
  })
}

test "a long message counts as one line for every pace" with scenarios {
  with_server(() => {
    seat(["ann", "bob", "cy"])
    for name in ["ann", "bob", "cy"] { _ = send(name, "say {"o".repeat(290)}\n".repeat(38)) }
    expect receive("ann").count("<cy> ") == 4 * 38
  })
}

// A seat's pace

test "a player who keeps reconnecting says no more than one connection could" with scenarios {
  with_server(() => {
    players = deal_to(["ann", "bob", "cy"])
    pest = players[2]
    key = key_of(pest)
    close(pest)
    wait(10s)
    since = checkpoint()
    while time_since(since) < 9500ms {
      _ = exchange(pest, "rejoin {key}\n{"say howl\n".repeat(39)}")
      close(pest)
    }

    heard = receive(players[0])
    expect 60 < heard.count("> howl\n") + heard.count(" is back.") <= 90
    for rival in players[..2] { take_turn(rival) }
  })
}

test "every line counts toward a seat's pace, and so does each rejoin" with scenarios {
  line = each("", "howl", "look", "tables", "key", "o".repeat(301))
  with_server(() => {
    key = key_in(exchange("old", "join ann\n{"{line}\n".repeat(39)}"))
    wait(1s)
    _ = exchange("new", "rejoin {key}\n{"\n".repeat(30)}help\n")
    wait(4s)
    expect not receive("new").contains("Commands:")
    wait(1s)
    expect receive("new").contains("Commands:")
  })
}

test "a seat's rejoins are refused beyond one connection's pace" {
  var lobby = new_lobby()
  rejoin = drop_in(edit lobby, "join ann")
  for _ in 1..40 { drop_in(edit lobby, rejoin) }
  expect connect_with(edit lobby, rejoin) fails Refusal { .. }
  _ = tasks.sleep(200ms)
  connect_with(edit lobby, rejoin)
  expect connect_with(edit lobby, rejoin) fails Refusal { .. }
}

// A table's pace

test "however a visitor comes and goes, a table hears no more than six connections could say"
    with scenarios {
  with_server(() => {
    seat(["ann", "bob"])
    _ = send("ann", each("look", "start"))
    lines = each("say howl\n".repeat(38), "bots 0\n".repeat(38), "leave\njoin pest\n".repeat(19))
    since = checkpoint()
    _ = tasks.map_index(4, pest => {
      for _ in 0..15 {
        _ = send("pest{pest}", "join p{pest}\n{lines.replace("pest", "p{pest}")}quit")
        close("pest{pest}")
      }
    })

    // Leaving is never refused, and takes a join first.
    heard = receive("ann").lines().count(line => not line.ends_with(" leaves."))
    expect heard <= 6 * 40 + 6 * 5 * time_since(since).ms() / 1000
  })
}

test "a full table that talks as fast as it may loses nothing" with scenarios {
  with_server(() => {
    seat(["p0", "p1", "p2", "p3", "p4", "p5"])
    early = tasks.map_index(6, i => send("p{i}", "say howl\n".repeat(100)))
    wait(20s)
    for i, heard in early { expect (heard + receive("p{i}")).count("> howl\n") == 600 }
  })
}

test "a table that's too noisy to join takes back a held player at once" with scenarios {
  with_server(() => {
    seat(["ann", "bob"])
    _ = send("ann", each("look", "start"))
    key = key_of("bob")
    close("bob")
    was_refused = tasks.map_index(4, pest => {
      for _ in 0..15 {
        reply = send("pest{pest}", "join p{pest}\n{"say howl\n".repeat(38)}quit")
        close("pest{pest}")
        if reply.contains("! That table is too noisy.") { return true }
      }

      false
    })

    expect was_refused.has(true)
    expect arrive("bob", "rejoin {key}").starts_with("* bob is back.\n")
  })
}

test "a noisy table turns away chatter, but nothing that a player does, and no other table's" {
  var lobby = new_lobby()
  [ann, bob, cy, dee] =
    List.filled_by(4, _ => lobby.connect(Clock.monotonic())) else panic("not four")
  submit(edit lobby, ann, "join ann")
  submit(edit lobby, bob, "join bob")
  submit(edit lobby, cy, "join cy")
  for _ in 3..240 { submit(edit lobby, cy, "say howl") }
  expect submit(edit lobby, cy, "say howl") fails Refusal { .. }
  expect submit(edit lobby, dee, "join dee") fails Refusal { .. }
  submit(edit lobby, dee, "join dee attic")
  submit(edit lobby, cy, "leave")
  submit(edit lobby, ann, "start")
  submit(edit lobby, bob, "say howl")

  // No time passes, so the table is still noisy at the move that ends the game.
  while lobby.tables.at("den").room.has_player(ann) {
    expect [ann, bob].any(player => cards.pack.any(card => {
      submit(edit lobby, player, card.text()) catch _ { return false }
      true
    }))
  }

  expect submit(edit lobby, ann, "bots 1") fails Refusal { .. }
  _ = tasks.sleep(34ms)
  submit(edit lobby, ann, "bots 1")
}

test "a stranger can't flood a table by rejoining one new seat after another" {
  var lobby = new_lobby(), heard = 0
  ann = connect_with(edit lobby, "join ann")
  bob = connect_with(edit lobby, "join bob")
  submit(edit lobby, ann, each("look", "start"))
  bobs_rejoin = cut_off(edit lobby, bob)
  for tick in 0..1000 {
    _ = tasks.sleep(10ms)
    _ = {
      var pest = connect_with(edit lobby, "join pest")
      for _ in 1..40 {
        rejoin = cut_off(edit lobby, pest)
        pest = connect_with(edit lobby, rejoin)
      }

      submit(edit lobby, pest, "leave")
    } catch Refusal(refused) {
      expect refused.reason.starts_with("That table is too noisy.")
    }

    // However deep in debt the table is, that noise isn't bob's.
    if tick % 50 == 7 { drop_in(edit lobby, bobs_rejoin) }
    told = lobby.take_outbox(ann).text
    heard += told.count("* pest sits down.") + told.count("* pest is back.")
  }

  expect 6 * 40 < heard <= 6 * 40 + 6 * 5 * 10 + 39
}

test "a noisy table can be locked, and then says that it is" {
  var lobby = new_lobby()
  ann = connect_with(edit lobby, "join ann")
  pest = connect_with(edit lobby, "join pest")
  for _ in 2..240 { submit(edit lobby, pest, "say howl") }
  expect connect_with(edit lobby, "join cy") fails Refusal { .. }
  submit(edit lobby, ann, "lock")
  expect connect_with(edit lobby, "join cy") fails Refusal { reason: "That table is locked." }
}
