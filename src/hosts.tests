// Who the host is, and the locks and kicks that only the host may use.
import tasks
import server/scenarios { close, wait }
import ./main { with_server }
import ./scenes {
  arrive, cut_off_notice, deal_to, deal_with_turn_of, key_of, no_such_key, quit, receive, seat,
  send,
}

test "a host who is cut off is the host until her seat is given up" with scenarios {
  with_server(turn_time: "20m", () => {
    deal_with_turn_of("bob")
    key = key_of("ann")
    close("ann")
    expect receive("bob") == cut_off_notice("ann")
    expect send("bob", "lock") == "! Only the host, ann, can do that.\n"
    wait(15m)
    expect receive("bob").lines() == [
      "* ann leaves. A stand-in plays on, with the same cards and habit.",
      "* bob is now the host.",
    ]
    expect arrive("ann", "rejoin {key}") == no_such_key
    expect send("bob", "lock") == "* bob locks the table.\n"
  })
}

test "a lock keeps out newcomers but not keys, and outlasts its host" with scenarios {
  with_server(() => {
    seat(["ann", "bob"])
    (anns_key, bobs_key) = (key_of("ann"), key_of("bob"))
    expect send("ann", "unlock") == "! The table isn't locked.\n"
    expect send("ann", "lock") == "* ann locks the table.\n"
    expect receive("bob") == "* ann locks the table.\n"
    expect send("ann", "lock") == "! The table is already locked.\n"
    expect send("bob", "unlock") == "! Only the host, ann, can do that.\n"
    expect arrive("cy", "tables") == "  At table den: ann, bob. Waiting. Locked.\n"
    for name in ["cy", "bob"] {
      expect send("cy", "join {name}") == "! That table is locked.\n"
    }

    expect receive("ann") == "" and receive("bob") == ""

    close("bob")
    _ = send("ann", "start")
    screen = arrive("bob", "rejoin {bobs_key}")
    hand = screen.lines().filter_map(line => line.strip_prefix("  Your hand: "))
    expect hand[0].words().count() == 15 and screen.contains("  Your habit: after ")

    quit("ann")
    expect receive("bob").ends_with("* bob is now the host.\n")
    expect arrive("ann", "rejoin {anns_key}") == no_such_key
    expect send("cy", "join cy") == "! That table is locked.\n"
    expect send("bob", "unlock").starts_with("* bob unlocks the table.\n")
    expect send("cy", "join cy").contains("You're watching until the next deal.")
  })
}

test "a lock outlasts a game, but not its table" with scenarios {
  with_server(() => {
    _ = send("ann", "join ann\nlock\nbots 1\nstart")
    wait(15m)
    expect receive("ann").contains("* Game over.")
    expect arrive("cy", "join cy") == "! That table is locked.\n"
    _ = send("ann", "leave")
    expect send("cy", "join cy").starts_with("* cy sits down. At table den: cy.\n")
  })
}

test "of those who join as a table is locked, none sits down after it" with scenarios {
  with_server(() => {
    seat(["ann"])
    lines = ["join p0", "join p1", "lock", "join p3"]
    replies = simulate(
      only: [],
      () => tasks.map_index(4, i => send(if i == 2 { "ann" } else { "p{i}" }, lines[i])),
    )
    heard = replies[2] + receive("ann")
    expect heard.ends_with("* ann locks the table.\n")
    expect heard.count(" sits down.") + replies.count(reply => reply.contains("is locked.")) == 3
  })
}

test "the host sends away the person she names, and nobody else can" with scenarios {
  with_server(() => {
    deal_to(["bob", "anna", "ann"])
    key = key_of("ann")
    annas_screen = send("anna", "look")
    expect send("bob", "kick an") == "! No person here is called an.\n"
    expect send("bob", "kick bob") == "! You can't send yourself away. Type: leave\n"
    expect send("bob", "kick") == "! Type: kick NAME\n"
    expect send("anna", "kick ann") == "! Only the host, bob, can do that.\n"

    heard = """
      * bob sends ann away.
      * ann leaves. A stand-in plays on, with the same cards and habit.
      """
    expect send("bob", "kick Ann").starts_with(heard) and receive("anna").starts_with(heard)
    expect receive("ann") == "* bob sends ann away.\nYou leave the table.\n"
    expect send("anna", "look").lines()[1..3] == annas_screen.lines()[1..3]
    expect send("ann", "tables") == "  At table den: bob, anna, ann (bot). Playing.\n"
    expect send("ann", "rejoin {key}") == no_such_key
    expect send("ann", "look") == "! Sit down first. Type: join NAME\n"
    wait(20m)
    expect receive("bob").contains("] ann plays ") and receive("ann") == ""
  })
}

test "a watcher or a held seat can be sent away, but not a bot or a stand-in" with scenarios {
  with_server(() => {
    seat(["ann", "bob", "cy"])
    _ = send("ann", "bots 1\nstart")
    seat(["dee"])
    _ = send("cy", "leave")
    for name in ["lion", "cy"] {
      expect send("ann", "kick {name}").contains("! No person here is called {name}.\n")
    }

    name = each("bob", "dee")
    key = key_of(name)
    if each(true, false) { close(name) }
    expect send("ann", "kick {name}").contains("* ann sends {name} away.\n* {name} leaves.")
    expect send(name, "rejoin {key}").ends_with(no_such_key)
    wait(16m)
    expect not receive("ann").contains(" leaves.")
  })
}
