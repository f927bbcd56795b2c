// The helpers here drive a lobby with no server around it, so no connection's pace applies. The
// tests of each of its rules are by subject, and the Doorman below follows several at once.
import random { Rng }
import ./commands
import ./refusal { Refusal }
import ./seats
import ./tables

pub fn new_lobby() -> Lobby { Lobby { turn_time: 2m } }

pub fn submit(edit lobby: Lobby, client: ClientId, line: Str) {
  var tx = Tx.for_test()
  lobby.run(edit tx, client, commands.parse(line), Clock.monotonic())
}

// Returns a new client that has typed the line.
pub fn connect_with(edit lobby: Lobby, line: Str) -> ignorable ClientId {
  client = lobby.connect(Clock.monotonic())
  submit(edit lobby, client, line)
  client
}

pub fn rejoin_line(lobby: Lobby, client: ClientId) -> Text { "rejoin {lobby.seats.at(client).key}" }

// Ends the connection, and returns the line that would take its seat back.
pub fn cut_off(edit lobby: Lobby, client: ClientId) -> ignorable Text {
  var tx = Tx.for_test()
  rejoin = rejoin_line(lobby, client)
  lobby.disconnect(edit tx, client, Clock.monotonic())
  rejoin
}

// A new client gets a seat by the line, and is cut off at once.
pub fn drop_in(edit lobby: Lobby, line: Str) -> ignorable Text {
  client = connect_with(edit lobby, line)
  cut_off(edit lobby, client)
}

pub fn seats_of(lobby: Lobby) -> read Seats { lobby.seats }

pub fn tables_of(lobby: Lobby) -> read Tables { lobby.tables }

pub fn table_names(lobby: Lobby) -> List<Name> { lobby.tables.names_where(_ => true) }

pub fn has_table(lobby: Lobby, name: Name) -> Bool { lobby.tables.get(name) is not none }

type Sitter { name: Text, key: Text, client: ClientId?, cut_off_at: MonotonicTime? = none }

// Follows the rules of seats, keys and hosts at one table, beside a lobby that's given the same
// steps. It knows nothing of the game.
type Doorman {
  lobby: Lobby = new_lobby(),
  clients: List<ClientId> = [],
  sitters: List<Sitter> = [],  // in the order that they sat down
  keys: List<Text> = [],       // all that were ever given out
  new_hosts: List<Text> = [],  // in this step
  is_locked: Bool = false,
}

const visitor_names: List<Text> = ["ann", "anna", "bob", "cy", "lion"]

fn Doorman.seat_of(self, client: ClientId) -> Size? {
  @sitters.find_where(sitter => sitter.client == client)
}

fn Doorman.unseat(edit self, seat: Size) -> ignorable Sitter {
  if seat == 0 and @sitters.get(1) is some(next) { @new_hosts.push(next.name) }
  @sitters.remove(seat)
}

// Returns the refusal, or "" if there's none. A refused change is dropped, as in the server.
fn Doorman.type_line(edit self, client: ClientId, line: Str) -> ignorable Text {
  var draft = copy @lobby
  submit(edit draft, client, line) catch Refusal(refused) { return refused.reason }
  @lobby = draft
  ""
}

fn Doorman.join(edit self, client: ClientId, name: Text) {
  reason = @type_line(client, "join {name}")
  if @seat_of(client) is not none {
    expect reason == "You're already at a table."
  } else if @is_locked {
    expect reason == "That table is locked."
  } else if @sitters.any(sitter => sitter.name == name) {
    expect reason.contains("already called")
  } else if reason == "" {
    key = copy @lobby.seats.at(client).key
    expect not @keys.has(key)
    @keys.push(key)
    @sitters.push(Sitter { name, key, client })
  } else {
    // Bots and stand-ins have names and places too.
    expect @lobby.tables.listing().contains("(bot)")
  }
}

fn Doorman.rejoin(edit self, client: ClientId, key: Text) {
  is_accepted = @type_line(client, "rejoin {key}") == ""
  seat = @sitters.find_where(sitter => sitter.key == key)
  expect is_accepted == (seat is not none and @seat_of(client) is none)
  if is_accepted and seat is some(at) {
    if copy @sitters[at].client is some(previous) {
      expect @lobby.take_outbox(previous)
        == Outbox { text: "Your seat was taken by another connection. Goodbye.\n", is_last: true }
      @sitters[at].client = none
      @hang_up(previous)
    }

    @sitters[at].client = client
    @sitters[at].cut_off_at = none
  }
}

fn Doorman.hang_up(edit self, client: ClientId) {
  var tx = Tx.for_test()
  @lobby.disconnect(edit tx, client, Clock.monotonic())
  @clients.retain(other => other != client)
  seat = @seat_of(client) else return
  @sitters[seat].client = none
  @sitters[seat].cut_off_at = Clock.monotonic()
}

fn Doorman.kick(edit self, client: ClientId, name: Text) {
  is_accepted = @type_line(client, "kick {name}") == ""
  seat = @sitters.find_where(sitter => sitter.name == name)
  expect is_accepted == (@seat_of(client) == 0 and seat is some(1..=5))
  if is_accepted and seat is some(at) and @unseat(at).client is some(kicked) {
    told = "* {@sitters[0].name} sends {name} away.\nYou leave the table.\n"
    expect @lobby.take_outbox(kicked) == Outbox { text: told }
  }
}

fn Doorman.let_time_pass(edit self, time: Duration) {
  _ = tasks.sleep(time)
  now = Clock.monotonic()
  var tx = Tx.for_test()
  overdue = @lobby.overdue_tables(now)
  if @sitters.all(sitter => sitter.client is none) { expect overdue == [] }
  for name in overdue { @lobby.move_if_overdue(edit tx, name, now) }
  for name in @lobby.tables_with_expired_holds(now) { @lobby.end_expired_holds(edit tx, name, now) }
  while @sitters.find_min_by(sitter => sitter.cut_off_at else now) is some(seat)
      and now - (@sitters[seat].cut_off_at else now) >= 15m {
    @unseat(seat)
  }
}

fn Doorman.take_step(edit self, edit rng: Rng, client: ClientId) {
  name = copy visitor_names[rng.below(visitor_names.size)]
  match rng.below(16) {
    0..=2 => @join(client, name)
    3..=5 => @rejoin(client, copy rng.choice(@keys.last_items(5)) else "nothing")
    6..=7 => @hang_up(client)
    8 => {
      is_quitting = rng.chance(0.5)
      @type_line(client, if is_quitting { "quit" } else { "leave" })
      if @seat_of(client) is some(seat) { @unseat(seat) }
      if is_quitting { @hang_up(client) }
    }
    9 => {
      is_locking = rng.chance(0.3)
      is_accepted = @type_line(client, if is_locking { "lock" } else { "unlock" }) == ""
      expect is_accepted == (@seat_of(client) == 0 and is_locking != @is_locked)
      if is_accepted { @is_locked = is_locking }
    }
    10 => @kick(client, name)
    11..=13 => _ = @type_line(client, ["start", "bots 1", "look", "key", "tables"][rng.below(5)])
    14 => if @type_line(client, "say howl") == "" {
      seat = @seat_of(client) else panic("a stranger spoke")
      expect @lobby.clients.at(client).outbox.text == "<{@sitters[seat].name}> howl\n"
    }
    else => @let_time_pass([2s, 2m, 5m, 10m][rng.below(4)])
  }

  if @sitters.is_empty() { @is_locked = false }
}

// Checks what everybody has been sent, given who took the step.
fn Doorman.check_mail(edit self, actor: ClientId) {
  notices = replace(edit @new_hosts, []).map(name => "* {name} is now the host.")
  for client in copy @clients {
    told = @lobby.take_outbox(client).text
    own_key = @seat_of(client).map(seat => copy @sitters[seat].key)
    expect @keys.all(key => key == own_key or not told.contains(key))
    if own_key is none {
      expect (client == actor or told == "") and not told.contains("Your ha")
    } else {
      expect told.lines().filter(line => line.ends_with(" the host.")).join(" ")
        == notices.join(" ")
    }
  }
}

fn Doorman.check_table(self) {
  expect seats.holders(@lobby.seats).size == @sitters.size
  expect table_names(@lobby).is_empty() == @sitters.is_empty()
  if @sitters.is_empty() { return }
  expect tables.is_indexed_as_unattended(@lobby.tables, "den")
    == @sitters.all(sitter => sitter.client is none)

  (roster, state) = @lobby.tables.listing().trim_prefix("  At table den: ").cut('.')
  expect roster.split_text(", ").filter(label => not label.ends_with("(bot)")).join(", ")
    == @sitters
      .map(sitter => "{sitter.name}{if sitter.client is none { " (cut off)" } else { "" }}")
      .join(", ")
  expect (state else "").ends_with(" Locked.") == @is_locked
}

test "seats, keys, hosts and locks follow their rules, whatever people do" (seed: u64) {
  var rng = random.new(seed), doorman = Doorman {}
  for _ in 0..300 {
    _ = tasks.sleep(200ms)  // a connection's pace
    if doorman.clients.size < 5 {
      doorman.clients.push(doorman.lobby.connect(Clock.monotonic()))
    }

    actor = doorman.clients[rng.below(doorman.clients.size)]
    doorman.take_step(edit rng, actor)
    doorman.check_mail(actor)
    doorman.check_table()
  }
}
