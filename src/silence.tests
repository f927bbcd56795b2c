import server/scenarios { checkpoint, wait, write_bytes }
import ./main { with_server }
import ./scenes {
  arrive, deal_to, exchange, is_kept, key_of, no_such_key, play_out, receive, seat, send,
  suggested_card, take_turn, time_since, wait_until,
}

const last_words = "You've been silent for too long. Goodbye.\n"

fn is_dropped_for_silence(connection: Str) -> Bool {
  reply = write_bytes(connection, "", 200ms)
  reply.is_closed() and reply.bytes().ends_with(last_words.replace("\n", "\r\n"))
}

test "a client that's silent for an hour is dropped, and gives up its seat" with scenarios {
  with_server(() => {
    seat(["ann"])
    wait(59m)
    expect receive("ann") == ""
    wait(2m)
    expect receive("ann") == "You've been silent for too long. Goodbye.\n"
    expect send("bob", "join ann").contains("At table den: ann.\n")
  })
}

test "a player who waits over an hour for slow rivals keeps her seat" with scenarios {
  with_server(turn_time: "15m", () => {
    players = deal_to(["a", "b", "c", "d", "e", "f"])
    take_turn(players[0])
    for rival in players[1..] {
      wait(13m)
      take_turn(rival)
    }

    screen = receive(players[0])
    expect screen.contains("> Your turn.") and not screen.contains(last_words)
    expect send(players[0], suggested_card(screen)).contains("] {players[0]} plays ")
  })
}

test "a quiet watcher hears a long game to its end, and then has an hour" with scenarios {
  with_server(turn_time: "15m", () => {
    players = deal_to(["ann", "bob"])
    seat(["cy"])
    since = checkpoint()
    play_out(players, 3m)
    expect time_since(since) > 1h
    expect receive("cy").contains("* Game over.")
    wait(59m)
    expect is_kept("cy")
    wait(2m)
    expect is_dropped_for_silence("cy")
  })
}

test "a player who never types has an hour from when she first ran out of time" with scenarios {
  with_server(turn_time: "15m", () => {
    players = deal_to(["a", "b", "c", "d", "e", "f"])
    absent = players[0]
    wait(15m)
    expect receive(absent).contains("* {absent} is out of time")
    for rival in players[1..5] {
      wait(13m)
      take_turn(rival)
    }

    wait(7m)
    expect is_kept(absent)
    wait(2m)
    expect is_dropped_for_silence(absent)
    expect receive(players[1]).contains("* {absent} leaves. A stand-in plays on")
  })
}

test "if a game is dealt as a player's hour runs out, she's either kept or left out"
    with scenarios {
  with_server(() => {
    since = checkpoint()
    seat(["ann", "bob", "cy"])
    wait(59m)
    for name in ["bob", "cy"] { _ = send(name, "look") }
    wait_until(since, 1h - 200ms + 50ms * each(0..15))
    screen = simulate(only: [], () => send("bob", "start"))
    wait(1s)
    expect if screen.contains("Cards: ann 15") {
      is_kept("ann")
    } else {
      is_dropped_for_silence("ann")
    }
  })
}

test "neither a game's end nor a new deal restarts the hour of a player who ran out of time"
    with scenarios {
  with_server(() => {
    seat(["ann", "bob"])
    _ = send("bob", "bots 1\nstart\nleave")
    wait(30m, jumps: 1000)
    expect receive("ann").contains("* Game over.")
    _ = send("bob", each("join bob", "join bob\nstart"))
    wait(31m)
    expect is_kept("ann")
    wait(2m)
    expect is_dropped_for_silence("ann")
  })
}

test "somebody who is dropped for silence has no seat held" with scenarios {
  with_server(() => {
    seat(["bob", "ann"])
    key = key_of("ann")
    wait(30m)
    _ = send("bob", "look")
    wait(31m)
    expect receive("bob") == "* ann leaves.\n"
    expect arrive("new", "rejoin {key}") == no_such_key
  })
}

test "somebody who is sent away after a long, quiet wait stays connected" with scenarios {
  with_server(turn_time: "80m", () => {
    deal_to(["ann", "bob"])
    seat(["cy"])
    wait(70m)
    _ = send("ann", "kick cy")
    wait(59m)
    expect is_kept("cy")
    wait(2m)
    expect is_dropped_for_silence("cy")
  })
}

// Of these, only `look` is a command that a table accepts.
type Typing = look | blank | page | refused | too_long | half_typed | half_typed_too_long

fn Typing.text(self) -> Text {
  match self {
    :look => "look\n"
    :blank => "\n"
    :page => "help\n"
    :refused => "history nobody\n"
    :too_long => "{"o".repeat(301)}\n"
    :half_typed => "howl"
    :half_typed_too_long => "o".repeat(400)
  }
}

// Follows the rule of silence for ann, from what she types and what bob hears at her table. Times
// are the scene's, in milliseconds.
type Vigil {
  is_game_on: Bool,
  is_out_of_time: Bool = false,
  is_mid_line: Bool = false,
  hour_starts: Int,
}

fn Vigil.is_waiting(self) -> Bool { @is_game_on and not @is_out_of_time }

fn Vigil.hear(edit self, heard: Str) {
  if @is_waiting() { @hour_starts = checkpoint().at }
  if heard.contains(" deals.") { @is_game_on = true }
  if heard.contains("* Game over.") { @is_game_on = false }
  if heard.contains("* ann is out of time") { @is_out_of_time = true }
}

fn Vigil.type_as_ann(edit self, typing: Typing) {
  _ = exchange("ann", typing.text())
  if typing is :look and not @is_mid_line { @is_out_of_time = false }
  @is_mid_line = not typing.text().ends_with("\n")
  if not @is_mid_line { @hour_starts = checkpoint().at }
}

// The clock moves in one jump, so whatever it sets off happens as bob hears of it. Returns whether
// ann is still there.
fn Vigil.let_time_pass(edit self) -> Bool {
  wait(11m, jumps: 1)
  _ = send("cy", "look")
  @hear(send("bob", "look"))
  is_hour_up = Duration.from_ms(checkpoint().at - @hour_starts) >= 1h
  expect if is_hour_up { is_dropped_for_silence("ann") } else { is_kept("ann") }
  not is_hour_up
}

// Bob and cy play until the game ends, or it's ann's turn.
fn Vigil.play_on(edit self) {
  while @is_game_on {
    screen = send("bob", "look")
    @hear(screen)
    if not @is_game_on or screen.ends_with("  Waiting for ann.\n") { return }
    @hear(
      if screen.ends_with("  Waiting for cy.\n") {
        take_turn("cy")
        receive("bob")
      } else {
        take_turn("bob")
      }
    )
  }
}

type Spell = Int where 1 <= it <= 7  // of 11 minutes each

type Happening = ann_types(Typing) | bob_deals | others_play | time_passes(Spell)

fn keep_vigil(is_watching: Bool, has_long_turns: Bool, happenings: [Happening]) {
  with_server(turn_time: if has_long_turns { "80m" } else { "15m" }, () => {
    seat(["bob", "cy"])
    if is_watching { _ = send("bob", "start") }
    seat(["ann"])
    var vigil = Vigil { is_game_on: is_watching, hour_starts: checkpoint().at }
    for happening in happenings + [:time_passes(7)] {
      match happening {
        :ann_types(typing) => vigil.type_as_ann(typing)
        :bob_deals => vigil.hear(send("bob", "start"))
        :others_play => vigil.play_on()
        :time_passes(spell) => for _ in 0..spell {
          if not vigil.let_time_pass() { return }
        }
      }
    }
  })
}

test "a person is dropped just when an hour has passed since they last typed or waited" (
  is_watching: Bool,
  has_long_turns: Bool,
  happenings: [Happening; 8],
) with scenarios {
  keep_vigil(is_watching, has_long_turns, happenings)
}

// Few scenes are drawn, so this tries each kind of typing in each kind of place.
test "the rule of silence holds whatever is typed, in a game or out of one" with scenarios {
  (is_watching, has_long_turns) = each((true, false), (false, false), (false, true))
  keep_vigil(is_watching, has_long_turns, [
    each(Happening.bob_deals, :others_play),
    :time_passes(5),
    :ann_types(each(Typing.all)),
    :time_passes(3),
    :others_play,
  ])
}

test "away from a table, the hour runs from the last whole line" with scenarios {
  text = each(Typing.all).text()
  with_server(() => {
    _ = receive("ann")
    wait(30m)
    _ = exchange("ann", text)
    wait(if text.ends_with("\n") { 59m } else { 29m })
    expect is_kept("ann")
    wait(2m)
    expect is_dropped_for_silence("ann")
  })
}
