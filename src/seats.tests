// Keys, and the taking of a seat with one. The tests of held seats are in holds.tests.
import tasks
import server/scenarios { close, wait, write_bytes }
import ./lobby { new_lobby, rejoin_line, seats_of, submit }
import ./main { with_server }
import ./scenes {
  arrive, deal_with_turn_of, key_in, key_of, no_such_key, receive, seat, send, suggested_card,
  take_turn,
}

pub fn holders(seats: Seats) -> List<ClientId> {
  expect seats.key_holders.size() == seats.by_client.size()
  seats.by_client.keys()
}

const seat_was_taken = "Your seat was taken by another connection. Goodbye.\r\n"

test "whoever joins is told a key of their own, which lasts as long as the seat" with scenarios {
  with_server(() => {
    expect arrive("ann", "key") == "! Sit down first. Type: join NAME\n"
    welcome = send("ann", "join ann")
    key = key_in(welcome)
    reminder = "Your key is {key}. If you're cut off, type: rejoin {key}\n"
    expect welcome.ends_with("\n{reminder}")
    expect key.size >= 12 and key.bytes.all(byte => byte.is_letter() or byte.is_digit())

    expect not send("bob", "join bob").contains(key) and key_of("bob") != key
    expect receive("ann") == "* bob sits down. At table den: ann, bob.\n"
    expect send("ann", "key") == reminder and receive("bob") == ""

    _ = send("ann", "start")
    wait(15m)
    expect receive("ann").contains("* Game over.") and key_of("ann") == key
    expect key_in(send("ann", "leave\njoin ann")) != key
  })
}

test "a key takes a seat from a connection that's still open" with scenarios {
  with_server(() => {
    deal_with_turn_of("ann")
    key = key_of("ann")
    prompt = send("ann", "look")
    expect prompt.starts_with("> Your turn.")
    expect arrive("new", "rejoin {key}") == "* ann is back.\n{prompt}"

    card = suggested_card(prompt)
    last_words = write_bytes("ann", "{card}\n", 1s)
    expect last_words.is_closed() and last_words.bytes().utf8_lossy() == seat_was_taken
    close("ann")
    wait(5s)
    expect receive("bob") == "* ann is back.\n"

    expect send("bob", "rejoin {key}") == "! You're already at a table.\n"
    expect send("new", card).contains("] ann plays {card}") and key_of("new") == key
  })
}

test "nothing but the whole key gets a seat, and only while the seat lasts" with scenarios {
  with_server(() => {
    seat(["ann", "bob"])
    key = key_of("ann")
    expect arrive("new", "rejoin") == "! Type: rejoin KEY\n"
    near_misses = List.filled_by(key.size, at => {
      "{key[..at]}{if key[at] == 'a' { "b" } else { "a" }}{key[at + 1..]}"
    })

    for wrong in near_misses + ["ann", "?", "{key[1..]}", "{key[..key.size - 1]}", "{key}a"] {
      expect send("new", "rejoin {wrong}") == no_such_key
    }

    expect receive("ann") == "" and receive("bob") == ""
    _ = send("ann", each("leave", "quit", "leave\njoin ann"))
    expect send("new", "rejoin {key}") == no_such_key
  })
}

test "of those who send one key at once, one is left with the seat" with scenarios {
  with_server(() => {
    deal_with_turn_of("bob")
    key = key_of("ann")
    replies = simulate(only: [], () => tasks.map_index(3, i => send("new{i}", "rejoin {key}")))
    expect replies.count(reply => reply.contains("Your seat was taken")) == 2
    expect receive("bob") == "* ann is back.\n".repeat(3)
    take_turn("bob")
    screens = ["ann", "new0", "new1", "new2"].map(connection => receive(connection))
    expect screens.count(screen => screen.contains("Your hand: ")) == 1
  })
}

test "taking a seat from the only open connection doesn't restart the clock" with scenarios {
  with_server(() => {
    deal_with_turn_of("ann")
    close("bob")
    wait(100s)
    _ = send("new", "rejoin {key_of("ann")}")
    wait(20s)
    expect receive("new").starts_with("* ann is out of time")
  })
}

test "a line that was on its way when its seat was taken does nothing" {
  var lobby = new_lobby()
  first = lobby.connect(Clock.monotonic())
  second = lobby.connect(Clock.monotonic())
  submit(edit lobby, first, "join ann")
  rejoin = rejoin_line(lobby, first)
  submit(edit lobby, second, rejoin)
  _ = lobby.take_outbox(second)

  submit(edit lobby, first, each("say howl", "leave", "join bob", rejoin))
  expect holders(seats_of(lobby)) == [second] and not lobby.has_output(second)
}
