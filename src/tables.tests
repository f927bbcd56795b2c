import random { Rng }
import shared_state { Tx }
import tasks
import server/scenarios { write_bytes }
import ./lobby {
  Lobby, connect_with, cut_off, drop_in, has_table, new_lobby, submit, table_names, tables_of,
}
import ./main { with_server }
import ./refusal { Refusal }
import ./scenes { deal_to, quit, receive, seat, send }

pub fn is_indexed_as_unattended(tables: Tables, name: Name) -> Bool { tables.unattended.has(name) }

test "players at a table hear who comes and goes, and other tables don't" with scenarios {
  with_server(() => {
    expect receive("ann").starts_with("THE JACKAL MUST HOWL\n")
    seat(["ann"])
    expect send("cy", "join cy attic").contains("* cy sits down. At table attic: cy.\n")
    expect send("bob", "JOIN Bob\r").contains("* bob sits down. At table den: ann, bob.\n")
    expect receive("ann") == "* bob sits down. At table den: ann, bob.\n"

    quit("bob")
    expect receive("ann") == "* bob leaves.\n"
    expect receive("cy") == ""
    expect write_bytes("ann", "quit\n", 1s).is_closed()
  })
}

test "of those who ask for the last seat at once, one gets it" with scenarios {
  with_server(() => {
    seat(["a", "b", "c", "d", "e"])
    replies = simulate(only: [], () => tasks.map_index(3, i => send("p{i}", "join p{i}")))
    expect replies.count(reply => reply.contains("sits down")) == 1
    expect replies.count(reply => reply.contains("That table is full")) == 2
  })
}

test "a player can change tables" with scenarios {
  with_server(() => {
    seat(["ann"])
    expect send("ann", "leave") == "You leave the table.\n"
    expect send("ann", "look") == "! Sit down first. Type: join NAME\n"
    expect send("ann", "join ann attic").starts_with("* ann sits down. At table attic: ann.\n")
  })
}

test "a game ends with its table when the last person leaves" with scenarios {
  with_server(() => {
    deal_to(["ann", "bob"])
    quit("bob")
    _ = send("ann", "leave")
    expect send("ann", "join ann")
      .starts_with("* ann sits down. At table den: ann.\n  No game is on.")
  })
}

test "the list of tables shows who is where" with scenarios {
  with_server(() => {
    expect send("cy", "tables").ends_with("Nobody is at a table. To open one, type: join NAME\n")
    _ = send("ann", "join ann\nbots 1\nstart")
    _ = send("bob", "join bob attic")
    expect send("cy", "tables")
      == "  At table attic: bob. Waiting.\n  At table den: ann, lion (bot). Playing.\n"
    quit("ann")
    expect send("cy", "tables") == "  At table attic: bob. Waiting.\n"
    for i in 0..21 { _ = send("p{i}", "join ann t{i}") }
    expect send("cy", "tables").ends_with("  And 2 more.\n")
  })
}

// The limit of 1,000 tables with nobody connected

test "of over 1,000 tables that tie, the one that has had nobody connected for longest closes" {
  var lobby = new_lobby(), tx = Tx.for_test()
  connect_with(edit lobby, "join ann attended")
  late = connect_with(edit lobby, "join ann late")
  back = drop_in(edit lobby, "join ann back")

  // At this one, a hold runs out in the meantime, which doesn't move it down the line.
  [ann, bob, cy] = ["ann", "bob", "cy"].map(name => connect_with(edit lobby, "join {name} oldest"))
    else panic("not three")
  cut_off(edit lobby, ann)
  ended = [cut_off(edit lobby, bob), cut_off(edit lobby, cy)]
  _ = tasks.sleep(10m)
  returned = ended.map(line => connect_with(edit lobby, line))
  for client in returned { cut_off(edit lobby, client) }
  for i in 0..998 { drop_in(edit lobby, "join ann t{i}") }
  drop_in(edit lobby, back)
  _ = tasks.sleep(5m)
  lobby.end_expired_holds(edit tx, "oldest", Clock.monotonic())
  expect tables_of(lobby).at("oldest").room.people() == returned and table_names(lobby).size == 1002

  // A table is also left with nobody connected when the last such person leaves.
  drop_in(edit lobby, "join bob late")
  if each(true, false) { cut_off(edit lobby, late) } else { submit(edit lobby, late, "leave") }
  expect not has_table(lobby, "oldest") and table_names(lobby).size == 1001
  for line in ended {
    expect connect_with(edit lobby, line) fails Refusal { reason: "No seat has that key." }
  }

  drop_in(edit lobby, "join ann newest")
  expect not has_table(lobby, "t0") and table_names(lobby).size == 1001
}

test "a stranger who opens and drops 1,010 tables closes only his own" {
  var lobby = new_lobby()
  ann = connect_with(edit lobby, "join ann")
  for line in ["bots 2", "start"] { submit(edit lobby, ann, line) }
  _ = tasks.sleep(5s)
  _ = lobby.take_outbox(ann)
  submit(edit lobby, ann, "look")
  screen = lobby.take_outbox(ann).text
  rejoin = cut_off(edit lobby, ann)
  for i in 0..1010 {
    pest = connect_with(edit lobby, "join pest t{i}")
    for line in ["bots 1", "start"] { submit(edit lobby, pest, line) }
    cut_off(edit lobby, pest)
  }

  expect table_names(lobby).count(name => name != "den") == 1010 - 11
  back = connect_with(edit lobby, rejoin)
  expect lobby.take_outbox(back).text == "* ann is back.\n{screen}"
  expect screen.contains("Your habit: ") and screen.contains("Your hand: ")
}

// A table as a warden sees it, who counts each second that somebody is connected there.
type Watched {
  name: Name,
  connected: List<ClientId> = [],
  held: List<Text> = [],  // the lines that would take the seats back
  seconds: Int = 0,
  emptied_at: Int = 0,  // the step at which the last connection went
}

fn Watched.come_or_go(edit self, edit lobby: Lobby, edit rng: Rng, step: Int) {
  if rng.chance(0.6) and @connected.pop() is some(client) {
    if rng.chance(0.7) {
      @held.push(cut_off(edit lobby, client))
    } else {
      submit(edit lobby, client, "leave")
    }

    @emptied_at = step
  } else if rng.chance(0.7) and @held.pop() is some(rejoin) {
    @connected.push(connect_with(edit lobby, rejoin))
  } else if @connected.size + @held.size < 3 {
    @connected.push(connect_with(edit lobby, "join p{step} {@name}"))
  }
}

test "beyond 1,000 tables with nobody connected, the one that has had somebody for least closes" (
  seed: u64,
) {
  set_time_limit(120s)
  var rng = random.new(seed), lobby = new_lobby()

  // These have had somebody for longer than any other will, and leave room for three more.
  regulars = List.filled_by(997, i => connect_with(edit lobby, "join ann old{i}"))
  _ = tasks.sleep(10m)
  for regular in regulars { cut_off(edit lobby, regular) }

  var tables = List.filled_by(8, i => Watched { name: "t{i}" })
  for step in 0..200 {
    tables[rng.below(tables.size)].come_or_go(edit lobby, edit rng, step)
    held = tables.filter(it => it.connected.is_empty() and not it.held.is_empty())
    closing = if held.size > 3 {
      held.min_by(it => (it.seconds, it.emptied_at))?.name
    } else {
      none
    }

    for edit watched in tables {
      is_open = watched.name != closing and watched.connected.size + watched.held.size > 0
      expect has_table(lobby, watched.name) == is_open
      if not is_open { watched = Watched { name: watched.name } }
    }

    if rng.chance(0.3) {
      _ = tasks.sleep(1s)
      for edit watched in tables {
        if not watched.connected.is_empty() { watched.seconds += 1 }
      }
    }
  }

  expect table_names(lobby).count(name => name.starts_with("old")) == 997
}
