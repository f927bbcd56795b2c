import server/scenarios { checkpoint, close, wait, write_bytes }
import ./main { with_server }
import ./scenes {
  arrive, cut_off_notice, deal_with_turn_of, exchange, is_kept, key_of, receive, seat, send,
  suspicion, wait_until,
}

// Reading lines

test "a line holds 300 bytes, whatever its ending and however it arrives" with scenarios {
  size = each(300, 301)
  line = "{"help".pad_end(size)}{each("\n", "\r\n")}"
  cut = each(0, 300, line.size - 1)
  with_server(() => {
    reply = exchange("ann", line[..cut]) + exchange("ann", line[cut..])
    expect reply.contains(if size == 300 { "Commands:" } else { "! That line is too long." })
  })
}

test "a player who is partway through a line still hears the game" with scenarios {
  with_server(() => {
    seat(["ann", "bob"])
    expect exchange("ann", "o".repeat(each(4, 301, 5000))) == ""
    _ = send("bob", "start")
    expect receive("ann").starts_with("* bob deals.")
    expect send("ann", "look").starts_with("! That ")
    expect send("ann", "look").contains("Your hand: ")
  })
}

// Lines that wait, and hang-ups

test "a paste of 200 lines is answered in full, at the usual pace" with scenarios {
  (line, answer) = each(
    (suspicion, "  You suspect: "),
    ("key{" ".repeat(297)}\r\n", "Your key is "),
    ("{"o".repeat(1000)}\n", "! That line is too long."),
  )
  with_server(() => {
    deal_with_turn_of("ann")
    wait(10s)
    since = checkpoint()
    var answers = exchange("ann", line.repeat(200))
    wait_until(since, 31s)
    answers.add(receive("ann"))
    expect 190 <= answers.count(answer) < 200
    wait_until(since, 33s)
    expect (answers + receive("ann")).count(answer) == 200 and is_kept("ann")
    expect receive("bob") == ""
  })
}

test "a paste of 200 lines is kept even if all of them have to wait" with scenarios {
  with_server(() => {
    seat(["ann"])
    early = exchange("ann", "\n".repeat(40)) + exchange("ann", "key\n".repeat(200))
    wait(41s)
    expect (early + receive("ann")).count("Your key is ") == 200 and is_kept("ann")
  })
}

test "a client with over 200 lines waiting is told why it's cut off, and its seat is held"
    with scenarios {
  with_server(() => {
    seat(["ann", "bob"])
    key = key_of("ann")
    _ = exchange("ann", "\n".repeat(40))
    reply = write_bytes("ann", "\n".repeat(205), 1s)
    expect reply.bytes() == "You have more than 200 lines waiting. Goodbye.\r\n"
    expect reply.is_closed() and receive("bob") == cut_off_notice("ann")
    expect arrive("new", "rejoin {key}").starts_with("* ann is back.")
  })
}

test "somebody who hangs up after 30,000 blank lines is cut off, and their table closes"
    with scenarios {
  with_server(() => {
    expect send("pest", "join pest\nlock").ends_with("* pest locks the table.\n")
    _ = exchange("pest", "\n".repeat(30_000))
    close("pest")
    wait(59s)
    expect arrive("ann", "tables") == "  At table den: pest (cut off). Waiting. Locked.\n"
    wait(15m)
    expect send("ann", "tables").contains("Nobody is at a table.")
  })
}

// Lines that get no reply can't show a hang-up by a write that fails.
table Filling | text: Str {
  blank       | "\n"
  spaces      | "{" ".repeat(300)}\r\n"
  answered    | "key\n"
  refused     | "howl\n"
  too_long    | "{"o".repeat(400)}\n"
  unfinished  | " "
}

type Amount = Int where 0 <= it <= 400

test "whatever somebody sent before hanging up, they're cut off within a minute" (
  runs: [(Filling, Amount); 3],
) with scenarios {
  with_server(() => {
    seat(["ann", "pest"])
    for (filling, amount) in runs { _ = exchange("pest", filling.text.repeat(amount)) }
    close("pest")
    wait(59s)
    expect receive("ann") == cut_off_notice("pest")
  })
}
