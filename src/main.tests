// These tests run the real main on a simulated network and clock, so a wait takes no time and a
// race can be repeated.
import tasks
import server/scenarios { checkpoint, close, run_command, send_sigterm, wait }
import ./cards { pack }
import ./scenes {
  arrive, deal, deal_to, exchange, quit, receive, seat, send, suggested_card, time_since,
}

pub fn with_server(turn_time: Str? = none, scenario: fn()) {
  var settings: List<Str> = ["--listen", "127.0.0.1:8090"]
  if turn_time is some(time) { settings.extend(["--turn-time", time]) }
  scenarios.run(main, settings: settings, scenario)
}

test "a shutdown says goodbye, and doesn't wait for an idle client" with scenarios {
  with_server(() => {
    seat(["ann"])
    since = checkpoint()
    send_sigterm()
    expect since.exit_codes() == [0]
    expect time_since(since) < 1s
    expect receive("ann") == "The server is shutting down. Goodbye.\n"
  })
}

test "two players play a game to its end" with scenarios {
  with_server(() => {
    expect arrive("ann", "start") == "! Sit down first. Type: join NAME\n"
    seat(["ann"])
    expect send("ann", "start") == "! A game needs at least 2 players. To add one, type: bots 1\n"
    seat(["bob"])
    var players = deal(["ann", "bob"]), screen = send(players[0], "look")
    while not screen.contains("* Game over.") {
      expect send(players[0], suggested_card(screen)).contains("] {players[0]} plays ")
      players.reverse()
      screen = receive(players[0])
    }

    expect screen.contains("    ann: after ") and screen.contains("    bob: after ")
  })
}

test "of those who start a game at once, one deals" with scenarios {
  with_server(() => {
    seat(["p0", "p1", "p2"])
    replies = simulate(only: [], () => tasks.map_index(3, i => send("p{i}", "start")))
    expect replies.count(reply => reply.contains("! A game is already on.")) == 2
    expect replies.all(reply => reply.count(" deals.") == 1)
  })
}

test "a game goes on to its end though one player is silent and another is gone" with scenarios {
  with_server(() => {
    deal_to(["ann", "bob"])
    is_held = each(false, true)
    if is_held { close("bob") } else { quit("bob") }
    wait(110s)
    expect not receive("ann").contains("out of time")
    wait(if is_held { 14m } else { 10m })
    screen = receive("ann")
    expect screen.contains("* ann is out of time") and screen.contains("* Game over.")
    expect send("bob", "join bob").contains("At table den: ann, bob.")
  })
}

test "a card that's typed as time runs out is played once" with scenarios {
  with_server(() => {
    mover = deal_to(["ann", "bob"])[0]
    card = suggested_card(send(mover, "look"))
    wait(119s + 50ms * each(0..20))
    screen = simulate(only: [], () => send(mover, card)) + receive(mover)
    expect screen.count("] {mover} plays ") == 1
  })
}

test "one person can fill a table with bots, and they play a game out" with scenarios {
  with_server(() => {
    seat(["wolf"])
    expect send("wolf", "bots 6") == "! There's room for 5 bots.\n"
    expect send("wolf", "bots 5")
      .ends_with("wolf, lion (bot), tiger (bot), monkey (bot), crow (bot), hare (bot).\n")
    expect send("wolf", "bots 1") == "* wolf asks for 1 bot. At table den: wolf, lion (bot).\n"
    _ = send("wolf", "start")
    expect send("wolf", "bots 2") == "! Bots can only come and go between games.\n"
    wait(15m)
    screen = receive("wolf")
    expect screen.contains("* Game over.") and not screen.contains("wolf accuses")
  })
}

test "a refused play isn't heard, and doesn't show in how long its player gets" with scenarios {
  with_server(() => {
    [mover, rival] = deal_to(["ann", "bob"]) else panic("not two")

    // Both run out of time, so the first has just begun a short turn.
    wait(4m + 1s)
    _ = receive(rival)
    hand = receive(mover).lines().last_where(line => line.starts_with("  Your hand: "))
      else panic("no hand")
    unheld =
      pack.first_where(card => not hand.contains(" {card.text()}")) else panic("every card is held")
    expect send(mover, unheld.text()).starts_with("! You don't hold that card.")
    expect receive(rival) == ""
    wait(10s)
    expect receive(rival).starts_with("* {mover} is out of time")
  })
}

test "a shutdown doesn't promise anybody a held seat" with scenarios {
  with_server(() => {
    seat(["ann", "bob", "cy"])
    send_sigterm()
    for name in ["ann", "bob", "cy"] {
      expect receive(name) == "The server is shutting down. Goodbye.\n"
    }
  })
}

test "a shutdown says goodbye to a client that's slowed, or partway through a line" with scenarios {
  with_server(() => {
    seat(["ann"])
    _ = exchange("ann", each("\n".repeat(150), "howl", "o".repeat(400)))
    send_sigterm()
    expect receive("ann") == "The server is shutting down. Goodbye.\n"
  })
}

test "a bad option is named on standard error, and the exit code is 2" with scenarios {
  (arguments, option) =
    each(("", "--listen"), ("--listen 127.0.0.1:8090 --turn-time 500ms", "--turn-time"))
  scenarios.run(main, autostart: false, () => {
    ended = run_command(arguments)
    expect ended.exit_code == 2 and ended.stdout == ""
    expect ended.stderr.lines()[0].contains(option)
  })
}

test "on a port that's in use, the exit code is 1" with scenarios {
  with_server(() => {
    ended = run_command("--listen 127.0.0.1:8090")
    expect ended.exit_code == 1 and ended.stdout == ""
  })
}

test "bots keep their places and names until they're dismissed" with scenarios {
  with_server(() => {
    _ = send("ann", "join ann\nbots 5")
    expect arrive("bob", "join bob") == "! That table is full. Try: join bob TABLE\n"
    expect send("bob", "join tiger") == "! Somebody at that table is already called tiger.\n"
    expect send("ann", "bots 0") == "* ann asks for 0 bots. At table den: ann.\n"
    expect send("bob", "join bob").starts_with("* bob sits down. At table den: ann, bob.\n")
  })
}
