import random
import server/scenarios { wait }
import ./main { with_server }
import ./refusal { Refusal }
import ./scenes {
  deal_to, deal_with_turn_of, exchange, is_kept, pay_visit, receive, seat, send, suspicion,
}
import ./talk { draw_message }

test "a client that falls 304 KB behind is cut off, and the others still hear everything" {
  var lobby = new_lobby()
  ann = lobby.connect(Clock.monotonic())
  bob = lobby.connect(Clock.monotonic())
  submit(edit lobby, ann, "join ann")
  submit(edit lobby, bob, "join bob")
  for client in [ann, bob] { _ = lobby.take_outbox(client) }

  // With the name and the end of each of its four lines, each message takes 256 bytes.
  message = "o".repeat(228)
  heard = "<ann> {"o".repeat(74)}\n".repeat(3) + "<ann> oooooo\n"
  count = each(1216, 1217, 1300)
  for _ in 0..count {
    _ = tasks.sleep(200ms)  // a connection's pace
    submit(edit lobby, ann, "say {message}")
    expect lobby.take_outbox(ann) == Outbox { text: heard }
  }

  kept = heard.repeat(1216)
  expect lobby.take_outbox(bob)
    == if count == 1216 {
      Outbox { text: kept }
    } else {
      Outbox { text: kept + "You fell too far behind.\n", is_last: true }
    }
}

test "a member who stops reading is dropped, and doesn't hold up the table" with scenarios {
  with_server(() => {
    seat(["ann", "bob"])
    _ = send("ann", each("look", "start"))
    var heard = ""
    for _ in 0..800 {
      reply = send("ann", "say {"o".repeat(290)}")
      wait(100ms)
      heard.add(reply + receive("ann"))
    }

    expect heard.count("o".repeat(74)) == 3 * 800 and heard.count("* bob is cut off.") == 1
  })
}

// Talk doesn't cut off somebody who keeps reading

test "a stranger who keeps reconnecting can't flood a player out of their seat" with scenarios {
  with_server(() => {
    deal_to(["ann", "bob"])

    // Ann's link stalls for the few seconds that this takes.
    for _ in 0..13 {
      pay_visit("pest", "o".repeat(290))
      _ = receive("bob")
    }

    expect not receive("ann").contains("You fell too far behind.")
    expect send("ann", "look").contains("Your hand: ")
  })
}

test "a stranger's talk doesn't cut off a player whose paste is being slowed" with scenarios {
  with_server(() => {
    deal_with_turn_of("ann")
    var answers = exchange("ann", suspicion.repeat(45)), news = ""
    for _ in 0..7 { pay_visit("pest", "x".repeat(295)) }
    for _ in 0..10 {
      answers.add(receive("ann"))
      news.add(receive("bob"))
    }

    expect answers.count("  You suspect: ") == 45 and is_kept("ann")
    expect not news.contains(" is cut off.")
  })
}

test "bytes that aren't UTF-8 don't cut off a player who is reading" with scenarios {
  with_server(() => {
    deal_with_turn_of("ann")
    for _ in 0..7 { pay_visit("pest", List.filled(295, u8(0xff))) }
    expect not receive("ann").contains("You fell too far behind.") and is_kept("ann")
  })
}

// Types the line if the seat's pace and the table's allow it now, and returns whether they did.
fn Lobby.try_at_once(edit self, client: ClientId, line: Str) -> Bool {
  if @count_at_seat(client, Clock.monotonic()) is :wait(_) { return false }
  _ = @take_outbox(client)
  submit(edit self, client, line) catch Refusal(_) { return false }
  told = @take_outbox(client).text
  if line.starts_with("say ") { expect told.size <= max_talk_size }
  true
}

// For 20 seconds, ann's rivals and one stranger after another say as much as they may. Her socket
// holds nothing, and she's slowed, so each outbox waits until she has read the one before and her
// next line has had its turn.
fn read_through_a_flood(rival_count: Int, message: Str) {
  var lobby = new_lobby(), tx = Tx.for_test()
  ann = connect_with(edit lobby, "join ann")
  rivals = List.filled_by(rival_count, seat => connect_with(edit lobby, "join longestname{seat}"))
  if rival_count > 0 { submit(edit lobby, ann, "start") }
  _ = tasks.sleep(10s)
  var next_read = Clock.monotonic()
  for _ in 0..100 {
    for rival in rivals {
      while lobby.try_at_once(rival, "say {message}") {}
    }

    loop {
      pest = lobby.connect(Clock.monotonic())
      has_joined = lobby.try_at_once(pest, "join longestname9")
      while has_joined and lobby.try_at_once(pest, "say {message}") {}
      submit(edit lobby, pest, "quit")
      lobby.disconnect(edit tx, pest, Clock.monotonic())
      if not has_joined { break }
    }

    if Clock.monotonic() >= next_read {
      outbox = lobby.take_outbox(ann)
      expect not outbox.is_last
      bytes = outbox.text.size + outbox.text.count("\n")
      next_read = Clock.monotonic() + 1s * bytes / 100_000 + 200ms
    }

    _ = tasks.sleep(200ms)
  }
}

test "whatever is said, it doesn't cut off somebody who reads 100 KB a second" (seed: u64) {
  var rng = random.new(seed)
  read_through_a_flood(rng.below(6), draw_message(edit rng))
}

test "nor do the messages that are broken into the most lines" {
  long_word = "x".repeat(each(32, 33, 64, 65, 66))
  read_through_a_flood(each(4, 5), "x {long_word} ".repeat(9).first_bytes(296))
}
