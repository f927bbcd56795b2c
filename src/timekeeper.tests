// The moves that the server makes for a player who is out of time, or has gone.
import server/scenarios { close, wait }
import ./main { with_server }
import ./refusal { Refusal }
import ./room { ann, bob, cy, enter, sample_room, told }
import ./scenes { deal_to, quit, receive, send, suggested_card }

test "a player who runs out of time is played for, and has short turns until they're back" {
  var room = sample_room()
  now = Clock.monotonic()
  expect not room.is_overdue(now + 119s) and room.is_overdue(now + 2m)
  room.move_for_player(now)
  expect told(edit room, cy).lines()[..2] == [
    "* ann is out of time, so the server picks a card.",
    "* Turn 1: on [3H 9D] ann plays 1C and draws. 10 cards left.",
  ]

  enter(edit room, bob, "8H")
  expect not room.is_overdue(now + 9s) and room.is_overdue(now + 10s)
  enter(edit room, ann, "look")
  expect not room.is_overdue(now + 119s) and room.is_overdue(now + 2m)
}

test "a stand-in finishes a leaver's game, and then gives up the seat" {
  var room = sample_room(stock_size: 1)
  room.leave(ann)
  expect told(edit room, bob).lines() == [
    "* ann leaves. A stand-in plays on, with the same cards and habit.",
    "* bob is now the host.",
  ]
  expect room.join(3, "ann", Clock.monotonic()) fails Refusal { .. }
  expect room.is_overdue(Clock.monotonic() + 1500ms)
  room.move_for_player(Clock.monotonic())
  expect told(edit room, bob).contains("Game over.") and told(edit room, ann) == ""
  expect room.summary() == "At table den: bob, cy. Waiting."
  expect not room.is_overdue(Clock.monotonic() + 1h)
}

test "a card that's typed as time runs out is played once" with scenarios {
  with_server(() => {
    mover = deal_to(["ann", "bob"])[0]
    card = suggested_card(send(mover, "look"))
    wait(119s + 50ms * each(0..20))
    screen = simulate(only: [], () => send(mover, card)) + receive(mover)
    expect screen.count("] {mover} plays ") == 1
  })
}

test "a game goes on to its end though one player is silent and another is gone" with scenarios {
  with_server(() => {
    deal_to(["ann", "bob"])
    is_held = each(false, true)
    if is_held { close("bob") } else { quit("bob") }
    wait(110s)
    expect not receive("ann").contains("out of time")
    wait(if is_held { 14m } else { 10m })
    screen = receive("ann")
    expect screen.contains("* ann is out of time") and screen.contains("* Game over.")
    expect send("bob", "join bob").contains("At table den: ann, bob.")
  })
}
