import random { Rng }
import ./commands
import ./refusal { Refusal }
import ./seats
import ./tables

// These helpers drive a lobby with no server around it, so no connection's pace applies.
pub fn new_lobby() -> Lobby { Lobby { turn_time: 2m } }

pub fn submit(edit lobby: Lobby, client: ClientId, line: Str) {
  var tx = Tx.for_test()
  lobby.run(edit tx, client, commands.parse(line), Clock.monotonic())
}

// Returns a new client that has typed the line.
pub fn connect_with(edit lobby: Lobby, line: Str) -> ignorable ClientId {
  client = lobby.connect(Clock.monotonic())
  submit(edit lobby, client, line)
  client
}

pub fn rejoin_line(lobby: Lobby, client: ClientId) -> Text { "rejoin {lobby.seats.at(client).key}" }

// Ends the connection, and returns the line that would take its seat back.
pub fn cut_off(edit lobby: Lobby, client: ClientId) -> ignorable Text {
  var tx = Tx.for_test()
  rejoin = rejoin_line(lobby, client)
  lobby.disconnect(edit tx, client, Clock.monotonic())
  rejoin
}

// A new client gets a seat by the line, and is cut off at once.
pub fn drop_in(edit lobby: Lobby, line: Str) -> ignorable Text {
  client = connect_with(edit lobby, line)
  cut_off(edit lobby, client)
}

pub fn seats_of(lobby: Lobby) -> read Seats { lobby.seats }

pub fn tables_of(lobby: Lobby) -> read Tables { lobby.tables }

pub fn table_names(lobby: Lobby) -> List<Name> { lobby.tables.names_where(_ => true) }

pub fn has_table(lobby: Lobby, name: Name) -> Bool { lobby.tables.get(name) is not none }

test "of over 1,000 tables that tie, the one that has had nobody connected for longest closes" {
  var lobby = new_lobby(), tx = Tx.for_test()
  connect_with(edit lobby, "join ann attended")
  late = connect_with(edit lobby, "join ann late")
  back = drop_in(edit lobby, "join ann back")

  // At this one, a hold runs out in the meantime, which doesn't move it down the line.
  [ann, bob, cy] = ["ann", "bob", "cy"].map(name => connect_with(edit lobby, "join {name} oldest"))
    else panic("not three")
  cut_off(edit lobby, ann)
  ended = [cut_off(edit lobby, bob), cut_off(edit lobby, cy)]
  _ = tasks.sleep(10m)
  returned = ended.map(line => connect_with(edit lobby, line))
  for client in returned { cut_off(edit lobby, client) }
  for i in 0..998 { drop_in(edit lobby, "join ann t{i}") }
  drop_in(edit lobby, back)
  _ = tasks.sleep(5m)
  lobby.end_expired_holds(edit tx, "oldest", Clock.monotonic())
  expect tables_of(lobby).at("oldest").room.people() == returned and table_names(lobby).size == 1002

  // A table is also left with nobody connected when the last such person leaves.
  drop_in(edit lobby, "join bob late")
  if each(true, false) { cut_off(edit lobby, late) } else { submit(edit lobby, late, "leave") }
  expect not has_table(lobby, "oldest") and table_names(lobby).size == 1001
  for line in ended {
    expect connect_with(edit lobby, line) fails Refusal { reason: "No seat has that key." }
  }

  drop_in(edit lobby, "join ann newest")
  expect not has_table(lobby, "t0") and table_names(lobby).size == 1001
}

test "a stranger who opens and drops 1,010 tables closes only his own" {
  var lobby = new_lobby()
  ann = connect_with(edit lobby, "join ann")
  for line in ["bots 2", "start"] { submit(edit lobby, ann, line) }
  _ = tasks.sleep(5s)
  _ = lobby.take_outbox(ann)
  submit(edit lobby, ann, "look")
  screen = lobby.take_outbox(ann).text
  rejoin = cut_off(edit lobby, ann)
  for i in 0..1010 {
    pest = connect_with(edit lobby, "join pest t{i}")
    for line in ["bots 1", "start"] { submit(edit lobby, pest, line) }
    cut_off(edit lobby, pest)
  }

  expect table_names(lobby).count(name => name != "den") == 1010 - 11
  back = connect_with(edit lobby, rejoin)
  expect lobby.take_outbox(back).text == "* ann is back.\n{screen}"
  expect screen.contains("Your habit: ") and screen.contains("Your hand: ")
}

// A table as a warden sees it, who counts each second that somebody is connected there.
type Watched {
  name: Name,
  connected: List<ClientId> = [],
  held: List<Text> = [],  // the lines that would take the seats back
  seconds: Int = 0,
  emptied_at: Int = 0,  // the step at which the last connection went
}

fn Watched.come_or_go(edit self, edit lobby: Lobby, edit rng: Rng, step: Int) {
  if rng.chance(0.6) and @connected.pop() is some(client) {
    if rng.chance(0.7) {
      @held.push(cut_off(edit lobby, client))
    } else {
      submit(edit lobby, client, "leave")
    }

    @emptied_at = step
  } else if rng.chance(0.7) and @held.pop() is some(rejoin) {
    @connected.push(connect_with(edit lobby, rejoin))
  } else if @connected.size + @held.size < 3 {
    @connected.push(connect_with(edit lobby, "join p{step} {@name}"))
  }
}

test "beyond 1,000 tables with nobody connected, the one that has had somebody for least closes" (
  seed: u64,
) {
  set_time_limit(120s)
  var rng = random.new(seed), lobby = new_lobby()

  // These have had somebody for longer than any other will, and leave room for three more.
  regulars = List.filled_by(997, i => connect_with(edit lobby, "join ann old{i}"))
  _ = tasks.sleep(10m)
  for regular in regulars { cut_off(edit lobby, regular) }

  var tables = List.filled_by(8, i => Watched { name: "t{i}" })
  for step in 0..200 {
    tables[rng.below(tables.size)].come_or_go(edit lobby, edit rng, step)
    held = tables.filter(it => it.connected.is_empty() and not it.held.is_empty())
    closing = if held.size > 3 {
      held.min_by(it => (it.seconds, it.emptied_at))?.name
    } else {
      none
    }

    for edit watched in tables {
      is_open = watched.name != closing and watched.connected.size + watched.held.size > 0
      expect has_table(lobby, watched.name) == is_open
      if not is_open { watched = Watched { name: watched.name } }
    }

    if rng.chance(0.3) {
      _ = tasks.sleep(1s)
      for edit watched in tables {
        if not watched.connected.is_empty() { watched.seconds += 1 }
      }
    }
  }

  expect table_names(lobby).count(name => name.starts_with("old")) == 997
}

type Sitter { name: Text, key: Text, client: ClientId?, cut_off_at: MonotonicTime? = none }

// Follows the rules of seats, keys and hosts at one table, beside a lobby that's given the same
// steps. It knows nothing of the game.
type Doorman {
  lobby: Lobby = new_lobby(),
  clients: List<ClientId> = [],
  sitters: List<Sitter> = [],  // in the order that they sat down
  keys: List<Text> = [],       // all that were ever given out
  new_hosts: List<Text> = [],  // in this step
  is_locked: Bool = false,
}

const visitor_names: List<Text> = ["ann", "anna", "bob", "cy", "lion"]

fn Doorman.seat_of(self, client: ClientId) -> Size? {
  @sitters.find_where(sitter => sitter.client == client)
}

fn Doorman.unseat(edit self, seat: Size) -> ignorable Sitter {
  if seat == 0 and @sitters.get(1) is some(next) { @new_hosts.push(next.name) }
  @sitters.remove(seat)
}

// Returns the refusal, or "" if there's none. A refused change is dropped, as in the server.
fn Doorman.type_line(edit self, client: ClientId, line: Str) -> ignorable Text {
  var draft = copy @lobby
  submit(edit draft, client, line) catch Refusal(refused) { return refused.reason }
  @lobby = draft
  ""
}

fn Doorman.join(edit self, client: ClientId, name: Text) {
  reason = @type_line(client, "join {name}")
  if @seat_of(client) is not none {
    expect reason == "You're already at a table."
  } else if @is_locked {
    expect reason == "That table is locked."
  } else if @sitters.any(sitter => sitter.name == name) {
    expect reason.contains("already called")
  } else if reason == "" {
    key = copy @lobby.seats.at(client).key
    expect not @keys.has(key)
    @keys.push(key)
    @sitters.push(Sitter { name, key, client })
  } else {
    // Bots and stand-ins have names and places too.
    expect @lobby.tables.listing().contains("(bot)")
  }
}

fn Doorman.rejoin(edit self, client: ClientId, key: Text) {
  is_accepted = @type_line(client, "rejoin {key}") == ""
  seat = @sitters.find_where(sitter => sitter.key == key)
  expect is_accepted == (seat is not none and @seat_of(client) is none)
  if is_accepted and seat is some(at) {
    if copy @sitters[at].client is some(previous) {
      expect @lobby.take_outbox(previous)
        == Outbox { text: "Your seat was taken by another connection. Goodbye.\n", is_last: true }
      @sitters[at].client = none
      @hang_up(previous)
    }

    @sitters[at].client = client
    @sitters[at].cut_off_at = none
  }
}

fn Doorman.hang_up(edit self, client: ClientId) {
  var tx = Tx.for_test()
  @lobby.disconnect(edit tx, client, Clock.monotonic())
  @clients.retain(other => other != client)
  seat = @seat_of(client) else return
  @sitters[seat].client = none
  @sitters[seat].cut_off_at = Clock.monotonic()
}

fn Doorman.kick(edit self, client: ClientId, name: Text) {
  is_accepted = @type_line(client, "kick {name}") == ""
  seat = @sitters.find_where(sitter => sitter.name == name)
  expect is_accepted == (@seat_of(client) == 0 and seat is some(1..=5))
  if is_accepted and seat is some(at) and @unseat(at).client is some(kicked) {
    told = "* {@sitters[0].name} sends {name} away.\nYou leave the table.\n"
    expect @lobby.take_outbox(kicked) == Outbox { text: told }
  }
}

fn Doorman.let_time_pass(edit self, time: Duration) {
  _ = tasks.sleep(time)
  now = Clock.monotonic()
  var tx = Tx.for_test()
  overdue = @lobby.overdue_tables(now)
  if @sitters.all(sitter => sitter.client is none) { expect overdue == [] }
  for name in overdue { @lobby.move_if_overdue(edit tx, name, now) }
  for name in @lobby.tables_with_expired_holds(now) { @lobby.end_expired_holds(edit tx, name, now) }
  while @sitters.find_min_by(sitter => sitter.cut_off_at else now) is some(seat)
      and now - (@sitters[seat].cut_off_at else now) >= 15m {
    @unseat(seat)
  }
}

fn Doorman.take_step(edit self, edit rng: Rng, client: ClientId) {
  name = copy visitor_names[rng.below(visitor_names.size)]
  match rng.below(16) {
    0..=2 => @join(client, name)
    3..=5 => @rejoin(client, copy rng.choice(@keys.last_items(5)) else "nothing")
    6..=7 => @hang_up(client)
    8 => {
      is_quitting = rng.chance(0.5)
      @type_line(client, if is_quitting { "quit" } else { "leave" })
      if @seat_of(client) is some(seat) { @unseat(seat) }
      if is_quitting { @hang_up(client) }
    }
    9 => {
      is_locking = rng.chance(0.3)
      is_accepted = @type_line(client, if is_locking { "lock" } else { "unlock" }) == ""
      expect is_accepted == (@seat_of(client) == 0 and is_locking != @is_locked)
      if is_accepted { @is_locked = is_locking }
    }
    10 => @kick(client, name)
    11..=13 => _ = @type_line(client, ["start", "bots 1", "look", "key", "tables"][rng.below(5)])
    14 => if @type_line(client, "say howl") == "" {
      seat = @seat_of(client) else panic("a stranger spoke")
      expect @lobby.clients.at(client).outbox.text == "<{@sitters[seat].name}> howl\n"
    }
    else => @let_time_pass([2s, 2m, 5m, 10m][rng.below(4)])
  }

  if @sitters.is_empty() { @is_locked = false }
}

// Checks what everybody has been sent, given who took the step.
fn Doorman.check_mail(edit self, actor: ClientId) {
  notices = replace(edit @new_hosts, []).map(name => "* {name} is now the host.")
  for client in copy @clients {
    told = @lobby.take_outbox(client).text
    own_key = @seat_of(client).map(seat => copy @sitters[seat].key)
    expect @keys.all(key => key == own_key or not told.contains(key))
    if own_key is none {
      expect (client == actor or told == "") and not told.contains("Your ha")
    } else {
      expect told.lines().filter(line => line.ends_with(" the host.")).join(" ")
        == notices.join(" ")
    }
  }
}

fn Doorman.check_table(self) {
  expect seats.holders(@lobby.seats).size == @sitters.size
  expect table_names(@lobby).is_empty() == @sitters.is_empty()
  if @sitters.is_empty() { return }
  expect tables.is_indexed_as_unattended(@lobby.tables, "den")
    == @sitters.all(sitter => sitter.client is none)

  (roster, state) = @lobby.tables.listing().trim_prefix("  At table den: ").cut('.')
  expect roster.split_text(", ").filter(label => not label.ends_with("(bot)")).join(", ")
    == @sitters
      .map(sitter => "{sitter.name}{if sitter.client is none { " (cut off)" } else { "" }}")
      .join(", ")
  expect (state else "").ends_with(" Locked.") == @is_locked
}

test "seats, keys, hosts and locks follow their rules, whatever people do" (seed: u64) {
  var rng = random.new(seed), doorman = Doorman {}
  for _ in 0..300 {
    _ = tasks.sleep(200ms)  // a connection's pace
    if doorman.clients.size < 5 {
      doorman.clients.push(doorman.lobby.connect(Clock.monotonic()))
    }

    actor = doorman.clients[rng.below(doorman.clients.size)]
    doorman.take_step(edit rng, actor)
    doorman.check_mail(actor)
    doorman.check_table()
  }
}
