// What becomes of a seat, and of its game, when its connection ends.
import shared_state { Tx }
import tasks
import server/scenarios { checkpoint, close, wait }
import ./lobby { connect_with, cut_off, new_lobby }
import ./main { with_server }
import ./scenes {
  arrive, cut_off_notice, deal_with_turn_of, key_in, key_of, no_such_key, quit, receive, seat, send,
  take_turn, wait_until,
}

test "a player who is cut off comes back to the hand and habit that she had" with scenarios {
  with_server(() => {
    deal_with_turn_of("bob")
    key = key_of("ann")
    screen = send("ann", "look")
    close("ann")
    expect receive("bob") == cut_off_notice("ann")
    expect arrive("ann", "tables") == "  At table den: ann (cut off), bob. Playing.\n"
    expect send("ann", "join ann") == "! Somebody at that table is already called ann.\n"
    expect send("ann", "rejoin {if key[0] == 'a' { "b" } else { "a" }}{key[1..]}") == no_such_key
    expect receive("bob") == ""

    expect send("ann", "rejoin {key.upper_ascii()}") == "* ann is back.\n{screen}"
    expect screen.contains("Your habit: ") and screen.contains("Your hand: ")
    expect receive("bob") == "* ann is back.\n"
    expect send("bob", "tables") == "  At table den: ann, bob. Playing.\n"
  })
}

test "a held seat's clock runs, and coming back doesn't restart it" with scenarios {
  with_server(() => {
    deal_with_turn_of("ann")
    since = checkpoint()
    key = key_of("ann")
    wait_until(since, 30s)
    close("ann")
    wait_until(since, 100s)
    if each(true, false) {
      expect arrive("ann", "rejoin {key}").contains("> Your turn.")
    }

    wait_until(since, 118s)
    expect not receive("bob").contains("out of time")
    wait_until(since, 120s)
    expect receive("bob").starts_with("* ann is out of time, so the server picks a card.\n")

    expect take_turn("bob").ends_with("  Waiting for ann.\n")
    wait(9s)
    expect receive("bob") == ""
    wait(1s)
    expect receive("bob").starts_with("* ann is out of time")
  })
}

test "coming back ends short turns" with scenarios {
  with_server(() => {
    deal_with_turn_of("ann")
    key = key_of("ann")
    close("ann")
    wait(2m)
    take_turn("bob")
    wait(5s)
    _ = send("ann", "rejoin {key}")
    wait(113s)
    expect receive("bob") == "* ann is back.\n"
    wait(2s)
    expect receive("bob").starts_with("* ann is out of time")
  })
}

test "a seat is held for 15 minutes from when it was last cut off" with scenarios {
  with_server(turn_time: "80m", () => {
    deal_with_turn_of("bob")
    seat(["cy"])
    (name, notice) = each(
      (
        "ann",
        "* ann leaves. A stand-in plays on, with the same cards and habit.\n* bob is now the host.\n",
      ),
      ("cy", "* cy leaves.\n"),
    )
    key = key_of(name)
    close(name)
    wait(14m + 58s)
    expect arrive(name, "rejoin {key}").starts_with("* {name} is back.")
    _ = receive("bob")
    close(name)
    wait(14m + 58s)
    expect receive("bob") == cut_off_notice(name)
    wait(3s)
    expect receive("bob") == notice
    expect arrive(name, "rejoin {key}") == no_such_key
  })
}

test "if a key comes as its hold runs out, the seat is either kept or given up" with scenarios {
  with_server(() => {
    seat(["bob", "ann"])
    key = key_of("ann")
    since = checkpoint()
    close("ann")
    wait_until(since, 15m - 200ms + 50ms * each(0..15))
    reply = simulate(only: [], () => arrive("ann", "rejoin {key}"))
    wait(1s)
    expect receive("bob")
      == cut_off_notice("ann")
        + if reply == no_such_key { "* ann leaves.\n" } else { "* ann is back.\n" }
  })
}

test "holds that run out together end in the order that they began" {
  var lobby = new_lobby(), tx = Tx.for_test()
  [ann, bob, cy, dee] = ["ann", "bob", "cy", "dee"].map(
    name => connect_with(edit lobby, "join {name}")
  ) else panic("not four")
  for client in [bob, ann, dee] {
    cut_off(edit lobby, client)
    _ = tasks.sleep(1ms)
  }

  _ = lobby.take_outbox(cy)
  lobby.end_expired_holds(edit tx, "den", Clock.monotonic() + 15m)
  expect lobby.take_outbox(cy).text
    == "* bob leaves.\n* ann leaves.\n* cy is now the host.\n* dee leaves.\n"
}

test "with nobody connected a game stands still, but the 15 minutes run" with scenarios {
  with_server(() => {
    key = key_in(send("ann", "join ann\nbots 2"))
    var screen = send("ann", "start")
    while not screen.contains("> Your turn.") { screen = receive("ann") }
    wait(90s)
    prompt = send("ann", "look")
    close("ann")
    wait(14m)
    expect arrive("ann", "rejoin {key}") == "* ann is back.\n{prompt}"
    wait(119s)
    expect receive("ann") == ""
    wait(1s)
    expect receive("ann").starts_with("* ann is out of time")

    close("ann")
    wait(16m)
    expect arrive("ann", "rejoin {key}") == no_such_key
    expect send("ann", "tables").contains("Nobody is at a table.")
  })
}

test "a newcomer starts a game that stood still, but one who is refused doesn't" with scenarios {
  with_server(() => {
    deal_with_turn_of("ann")
    wait(90s)
    close("ann")
    if each(true, false) { close("bob") } else { quit("bob") }
    wait(5m)
    expect arrive("cy", "join ann").starts_with("! Somebody at that table")
    wait(5m)
    expect send("cy", "join cy").contains("  Waiting for ann.\n")
    wait(1m)
    seat(["dee"])
    wait(58s)
    expect not receive("cy").contains("out of time")
    wait(2s)
    expect receive("cy").starts_with("* ann is out of time")
  })
}
