import server/scenarios { write_bytes }
import ./main { with_server }
import ./scenes { arrive, deal_with_turn_of, is_kept, receive, seat, send }

test "a bad line is refused, and the connection carries on" with scenarios {
  with_server(() => {
    expect arrive("ann", "howl").starts_with("! That isn't a command.")
    expect send("ann", "join a:b") == "! A name is 1 to 12 letters or digits.\n"
    expect send("ann", "x".repeat(5000)) == "! That line is too long. The most is 300 bytes.\n"
    expect send("ann", "  ") == ""
    seat(["ann"])
    expect send("ann", "join ann attic") == "! You're already at a table.\n"
  })
}

test "a player who mistypes a command is told how to type it, and her rival hears nothing"
    with scenarios {
  with_server(() => {
    deal_with_turn_of("ann")
    expect send("ann", "say") == "! Type: say MESSAGE\n"
    expect send("ann", "join a b c") == "! Type: join NAME, or join NAME TABLE\n"
    expect send("ann", "bots two") == "! Type how many bots the table should have, as in: bots 2\n"
    expect send("ann", "suspect bob")
      == "! Type: suspect NAME after two red cards play the lowest card\n"
    expect write_bytes("ann", concat(["help", [0xff], "\n"]), 200ms).bytes()
      == "! That line isn't UTF-8.\r\n"
    expect is_kept("ann") and receive("bob") == ""
  })
}
