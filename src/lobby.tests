import random { Rng }
import ./cards
import ./commands
import ./refusal { Refusal }
import ./seats
import ./tables

fn Lobby.enter(edit self, client: ClientId, line: Str) {
  var tx = Tx.for_test()
  @run(edit tx, client, commands.parse(line), Clock.monotonic())
}

fn Lobby.table_names(self) -> List<Name> { @tables.names_where(_ => true) }

fn Lobby.has_table(self, name: Name) -> Bool { @tables.get(name) is not none }

test "a client that falls 304 KB behind is cut off, and the others still hear everything" {
  var lobby = Lobby { turn_time: 2m }
  ann = lobby.connect(Clock.monotonic())
  bob = lobby.connect(Clock.monotonic())
  lobby.enter(ann, "join ann")
  lobby.enter(bob, "join bob")
  for client in [ann, bob] { _ = lobby.take_outbox(client) }

  // With the name and the end of each of its four lines, each message takes 256 bytes.
  message = "o".repeat(228)
  heard = "<ann> {"o".repeat(74)}\n".repeat(3) + "<ann> oooooo\n"
  count = each(1216, 1217, 1300)
  for _ in 0..count {
    _ = tasks.sleep(200ms)  // a connection's pace
    lobby.enter(ann, "say {message}")
    expect lobby.take_outbox(ann) == Outbox { text: heard }
  }

  kept = heard.repeat(1216)
  expect lobby.take_outbox(bob)
    == if count == 1216 {
      Outbox { text: kept }
    } else {
      Outbox { text: kept + "You fell too far behind.\n", is_last: true }
    }
}

// Characters of each size, with few spaces or many.
fn draw_message(edit rng: Rng) -> Text {
  characters: List<Text> = ["x", "*", "\u{a0}", "\u{3000}", "\u{1f43a}"]
  gap_chance = [0.0, 0.02, 0.2][rng.below(3)]
  var message = "x"
  for _ in 0..rng.below(300) {
    if rng.chance(gap_chance) and not message.ends_with(" ") { message.add(" ") }
    message.add(characters[rng.below(1 + rng.below(characters.size))])
  }

  message.first_bytes(296).trim()
}

test "whatever somebody says is heard in full, on narrow lines that begin with their name" (
  seed: u64,
) {
  var rng = random.new(seed), lobby = Lobby { turn_time: 2m }
  name = "p".repeat(rng.between(1, 12))
  ann = lobby.arrive("join ann")
  speaker = lobby.arrive("join {name}")
  _ = lobby.take_outbox(ann)
  message = draw_message(edit rng)
  lobby.enter(speaker, "say {message}")

  var unheard = copy message
  for line in lobby.take_outbox(ann).text.lines() {
    piece = line.strip_prefix("<{name}> ") else panic("no name")
    expect line.size <= 80 and piece != "" and unheard.starts_with(piece)
    rest = copy unheard[piece.size..]

    // A line ends at a space if it has one, and only where what comes next wouldn't fit.
    if rest.starts_with(" ") {
      expect line.size + 1 + rest[1..].cut(' ').0.size > 80
    } else if rest.char_list().first() is some(next) {
      expect not piece.has(' ') and line.size + next.utf8_size() > 80
    }

    unheard = rest.trim_prefix(" ")
  }

  expect unheard == ""
}

// Types the line if the seat's pace and the table's allow it now, and returns whether they did.
fn Lobby.try_at_once(edit self, client: ClientId, line: Str) -> Bool {
  if @count_at_seat(client, Clock.monotonic()) is :wait(_) { return false }
  _ = @take_outbox(client)
  @enter(client, line) catch Refusal(_) { return false }
  told = @take_outbox(client).text
  if line.starts_with("say ") { expect told.size <= max_talk_size }
  true
}

// For 20 seconds, ann's rivals and one stranger after another say as much as they may. Her socket
// holds nothing, and she's slowed, so each outbox waits until she has read the one before and her
// next line has had its turn.
fn read_through_a_flood(rival_count: Int, message: Str) {
  var lobby = Lobby { turn_time: 2m }, tx = Tx.for_test()
  ann = lobby.arrive("join ann")
  rivals = List.filled_by(rival_count, seat => lobby.arrive("join longestname{seat}"))
  if rival_count > 0 { lobby.enter(ann, "start") }
  _ = tasks.sleep(10s)
  var next_read = Clock.monotonic()
  for _ in 0..100 {
    for rival in rivals {
      while lobby.try_at_once(rival, "say {message}") {}
    }

    loop {
      pest = lobby.connect(Clock.monotonic())
      has_joined = lobby.try_at_once(pest, "join longestname9")
      while has_joined and lobby.try_at_once(pest, "say {message}") {}
      lobby.enter(pest, "quit")
      lobby.disconnect(edit tx, pest, Clock.monotonic())
      if not has_joined { break }
    }

    if Clock.monotonic() >= next_read {
      outbox = lobby.take_outbox(ann)
      expect not outbox.is_last
      bytes = outbox.text.size + outbox.text.count("\n")
      next_read = Clock.monotonic() + 1s * bytes / 100_000 + 200ms
    }

    _ = tasks.sleep(200ms)
  }
}

test "whatever is said, it doesn't cut off somebody who reads 100 KB a second" (seed: u64) {
  var rng = random.new(seed)
  read_through_a_flood(rng.below(6), draw_message(edit rng))
}

test "nor do the messages that are broken into the most lines" {
  long_word = "x".repeat(each(32, 33, 64, 65, 66))
  read_through_a_flood(each(4, 5), "x {long_word} ".repeat(9).first_bytes(296))
}

test "a noisy table turns away chatter, but nothing that a player does, and no other table's" {
  var lobby = Lobby { turn_time: 2m }
  [ann, bob, cy, dee] =
    List.filled_by(4, _ => lobby.connect(Clock.monotonic())) else panic("not four")
  lobby.enter(ann, "join ann")
  lobby.enter(bob, "join bob")
  lobby.enter(cy, "join cy")
  for _ in 3..240 { lobby.enter(cy, "say howl") }
  expect lobby.enter(cy, "say howl") fails Refusal { .. }
  expect lobby.enter(dee, "join dee") fails Refusal { .. }
  lobby.enter(dee, "join dee attic")
  lobby.enter(cy, "leave")
  lobby.enter(ann, "start")
  lobby.enter(bob, "say howl")

  // No time passes, so the table is still noisy at the move that ends the game.
  while lobby.tables.at("den").room.has_player(ann) {
    expect [ann, bob].any(player => cards.pack.any(card => {
      lobby.enter(player, card.text()) catch _ { return false }
      true
    }))
  }

  expect lobby.enter(ann, "bots 1") fails Refusal { .. }
  _ = tasks.sleep(34ms)
  lobby.enter(ann, "bots 1")
}

test "a line that was on its way when its seat was taken does nothing" {
  var lobby = Lobby { turn_time: 2m }
  first = lobby.connect(Clock.monotonic())
  second = lobby.connect(Clock.monotonic())
  lobby.enter(first, "join ann")
  rejoin = "rejoin {lobby.seats.at(first).key}"
  lobby.enter(second, rejoin)
  _ = lobby.take_outbox(second)

  lobby.enter(first, each("say howl", "leave", "join bob", rejoin))
  expect seats.holders(lobby.seats) == [second] and not lobby.has_output(second)
}

// Returns a new client that has typed the line.
fn Lobby.arrive(edit self, line: Str) -> ignorable ClientId {
  client = @connect(Clock.monotonic())
  @enter(client, line)
  client
}

// Ends the connection, and returns the line that would take its seat back.
fn Lobby.cut_off(edit self, client: ClientId) -> ignorable Text {
  var tx = Tx.for_test()
  rejoin = "rejoin {@seats.at(client).key}"
  @disconnect(edit tx, client, Clock.monotonic())
  rejoin
}

test "of over 1,000 tables that tie, the one that has had nobody connected for longest closes" {
  var lobby = Lobby { turn_time: 2m }, tx = Tx.for_test()
  lobby.arrive("join ann attended")
  late = lobby.arrive("join ann late")
  back = lobby.cut_off(lobby.arrive("join ann back"))

  // At this one, a hold runs out in the meantime, which doesn't move it down the line.
  [ann, bob, cy] =
    ["ann", "bob", "cy"].map(name => lobby.arrive("join {name} oldest")) else panic("not three")
  lobby.cut_off(ann)
  ended = [lobby.cut_off(bob), lobby.cut_off(cy)]
  _ = tasks.sleep(10m)
  returned = ended.map(line => lobby.arrive(line))
  for client in returned { lobby.cut_off(client) }
  for i in 0..998 { lobby.cut_off(lobby.arrive("join ann t{i}")) }
  lobby.cut_off(lobby.arrive(back))
  _ = tasks.sleep(5m)
  lobby.end_expired_holds(edit tx, "oldest", Clock.monotonic())
  expect lobby.tables.at("oldest").room.people() == returned and lobby.table_names().size == 1002

  // A table is also left with nobody connected when the last such person leaves.
  lobby.cut_off(lobby.arrive("join bob late"))
  if each(true, false) { lobby.cut_off(late) } else { lobby.enter(late, "leave") }
  expect not lobby.has_table("oldest") and lobby.table_names().size == 1001
  for line in ended {
    expect lobby.arrive(line) fails Refusal { reason: "No seat has that key." }
  }

  lobby.cut_off(lobby.arrive("join ann newest"))
  expect not lobby.has_table("t0") and lobby.table_names().size == 1001
}

test "a stranger who opens and drops 1,010 tables closes only his own" {
  var lobby = Lobby { turn_time: 2m }
  ann = lobby.arrive("join ann")
  for line in ["bots 2", "start"] { lobby.enter(ann, line) }
  _ = tasks.sleep(5s)
  _ = lobby.take_outbox(ann)
  lobby.enter(ann, "look")
  screen = lobby.take_outbox(ann).text
  rejoin = lobby.cut_off(ann)
  for i in 0..1010 {
    pest = lobby.arrive("join pest t{i}")
    for line in ["bots 1", "start"] { lobby.enter(pest, line) }
    lobby.cut_off(pest)
  }

  expect lobby.table_names().count(name => name != "den") == 1010 - 11
  back = lobby.arrive(rejoin)
  expect lobby.take_outbox(back).text == "* ann is back.\n{screen}"
  expect screen.contains("Your habit: ") and screen.contains("Your hand: ")
}

// A table as a warden sees it, who counts each second that somebody is connected there.
type Watched {
  name: Name,
  connected: List<ClientId> = [],
  held: List<Text> = [],  // the lines that would take the seats back
  seconds: Int = 0,
  emptied_at: Int = 0,  // the step at which the last connection went
}

fn Watched.come_or_go(edit self, edit lobby: Lobby, edit rng: Rng, step: Int) {
  if rng.chance(0.6) and @connected.pop() is some(client) {
    if rng.chance(0.7) { @held.push(lobby.cut_off(client)) } else { lobby.enter(client, "leave") }
    @emptied_at = step
  } else if rng.chance(0.7) and @held.pop() is some(rejoin) {
    @connected.push(lobby.arrive(rejoin))
  } else if @connected.size + @held.size < 3 {
    @connected.push(lobby.arrive("join p{step} {@name}"))
  }
}

test "beyond 1,000 tables with nobody connected, the one that has had somebody for least closes" (
  seed: u64,
) {
  set_time_limit(120s)
  var rng = random.new(seed), lobby = Lobby { turn_time: 2m }

  // These have had somebody for longer than any other will, and leave room for three more.
  regulars = List.filled_by(997, i => lobby.arrive("join ann old{i}"))
  _ = tasks.sleep(10m)
  for regular in regulars { lobby.cut_off(regular) }

  var tables = List.filled_by(8, i => Watched { name: "t{i}" })
  for step in 0..200 {
    tables[rng.below(tables.size)].come_or_go(edit lobby, edit rng, step)
    held = tables.filter(it => it.connected.is_empty() and not it.held.is_empty())
    closing = if held.size > 3 {
      held.min_by(it => (it.seconds, it.emptied_at))?.name
    } else {
      none
    }

    for edit watched in tables {
      is_open = watched.name != closing and watched.connected.size + watched.held.size > 0
      expect lobby.has_table(watched.name) == is_open
      if not is_open { watched = Watched { name: watched.name } }
    }

    if rng.chance(0.3) {
      _ = tasks.sleep(1s)
      for edit watched in tables {
        if not watched.connected.is_empty() { watched.seconds += 1 }
      }
    }
  }

  expect lobby.table_names().count(name => name.starts_with("old")) == 997
}

test "a seat's rejoins are refused beyond one connection's pace" {
  var lobby = Lobby { turn_time: 2m }
  rejoin = lobby.cut_off(lobby.arrive("join ann"))
  for _ in 1..40 { lobby.cut_off(lobby.arrive(rejoin)) }
  expect lobby.arrive(rejoin) fails Refusal { .. }
  _ = tasks.sleep(200ms)
  lobby.arrive(rejoin)
  expect lobby.arrive(rejoin) fails Refusal { .. }
}

test "a stranger can't flood a table by rejoining one new seat after another" {
  var lobby = Lobby { turn_time: 2m }, heard = 0
  ann = lobby.arrive("join ann")
  bob = lobby.arrive("join bob")
  lobby.enter(ann, each("look", "start"))
  bobs_rejoin = lobby.cut_off(bob)
  for tick in 0..1000 {
    _ = tasks.sleep(10ms)
    _ = {
      var pest = lobby.arrive("join pest")
      for _ in 1..40 { pest = lobby.arrive(lobby.cut_off(pest)) }
      lobby.enter(pest, "leave")
    } catch Refusal(refused) {
      expect refused.reason.starts_with("That table is too noisy.")
    }

    // However deep in debt the table is, that noise isn't bob's.
    if tick % 50 == 7 { lobby.cut_off(lobby.arrive(bobs_rejoin)) }
    told = lobby.take_outbox(ann).text
    heard += told.count("* pest sits down.") + told.count("* pest is back.")
  }

  expect 6 * 40 < heard <= 6 * 40 + 6 * 5 * 10 + 39
}

test "a noisy table can be locked, and then says that it is" {
  var lobby = Lobby { turn_time: 2m }
  ann = lobby.arrive("join ann")
  pest = lobby.arrive("join pest")
  for _ in 2..240 { lobby.enter(pest, "say howl") }
  expect lobby.arrive("join cy") fails Refusal { .. }
  lobby.enter(ann, "lock")
  expect lobby.arrive("join cy") fails Refusal { reason: "That table is locked." }
}

type Sitter { name: Text, key: Text, client: ClientId?, cut_off_at: MonotonicTime? = none }

// Follows the rules of seats, keys and hosts at one table, beside a lobby that's given the same
// steps. It knows nothing of the game.
type Doorman {
  lobby: Lobby = Lobby { turn_time: 2m },
  clients: List<ClientId> = [],
  sitters: List<Sitter> = [],  // in the order that they sat down
  keys: List<Text> = [],       // all that were ever given out
  new_hosts: List<Text> = [],  // in this step
  is_locked: Bool = false,
}

const visitor_names: List<Text> = ["ann", "anna", "bob", "cy", "lion"]

fn Doorman.seat_of(self, client: ClientId) -> Size? {
  @sitters.find_where(sitter => sitter.client == client)
}

fn Doorman.unseat(edit self, seat: Size) -> ignorable Sitter {
  if seat == 0 and @sitters.get(1) is some(next) { @new_hosts.push(next.name) }
  @sitters.remove(seat)
}

// Returns the refusal, or "" if there's none. A refused change is dropped, as in the server.
fn Doorman.type_line(edit self, client: ClientId, line: Str) -> ignorable Text {
  var draft = copy @lobby
  draft.enter(client, line) catch Refusal(refused) { return refused.reason }
  @lobby = draft
  ""
}

fn Doorman.join(edit self, client: ClientId, name: Text) {
  reason = @type_line(client, "join {name}")
  if @seat_of(client) is not none {
    expect reason == "You're already at a table."
  } else if @is_locked {
    expect reason == "That table is locked."
  } else if @sitters.any(sitter => sitter.name == name) {
    expect reason.contains("already called")
  } else if reason == "" {
    key = copy @lobby.seats.at(client).key
    expect not @keys.has(key)
    @keys.push(key)
    @sitters.push(Sitter { name, key, client })
  } else {
    // Bots and stand-ins have names and places too.
    expect @lobby.tables.listing().contains("(bot)")
  }
}

fn Doorman.rejoin(edit self, client: ClientId, key: Text) {
  is_accepted = @type_line(client, "rejoin {key}") == ""
  seat = @sitters.find_where(sitter => sitter.key == key)
  expect is_accepted == (seat is not none and @seat_of(client) is none)
  if is_accepted and seat is some(at) {
    if copy @sitters[at].client is some(previous) {
      expect @lobby.take_outbox(previous)
        == Outbox { text: "Your seat was taken by another connection. Goodbye.\n", is_last: true }
      @sitters[at].client = none
      @hang_up(previous)
    }

    @sitters[at].client = client
    @sitters[at].cut_off_at = none
  }
}

fn Doorman.hang_up(edit self, client: ClientId) {
  var tx = Tx.for_test()
  @lobby.disconnect(edit tx, client, Clock.monotonic())
  @clients.retain(other => other != client)
  seat = @seat_of(client) else return
  @sitters[seat].client = none
  @sitters[seat].cut_off_at = Clock.monotonic()
}

fn Doorman.kick(edit self, client: ClientId, name: Text) {
  is_accepted = @type_line(client, "kick {name}") == ""
  seat = @sitters.find_where(sitter => sitter.name == name)
  expect is_accepted == (@seat_of(client) == 0 and seat is some(1..=5))
  if is_accepted and seat is some(at) and @unseat(at).client is some(kicked) {
    told = "* {@sitters[0].name} sends {name} away.\nYou leave the table.\n"
    expect @lobby.take_outbox(kicked) == Outbox { text: told }
  }
}

fn Doorman.let_time_pass(edit self, time: Duration) {
  _ = tasks.sleep(time)
  now = Clock.monotonic()
  var tx = Tx.for_test()
  overdue = @lobby.overdue_tables(now)
  if @sitters.all(sitter => sitter.client is none) { expect overdue == [] }
  for name in overdue { @lobby.move_if_overdue(edit tx, name, now) }
  for name in @lobby.tables_with_expired_holds(now) { @lobby.end_expired_holds(edit tx, name, now) }
  while @sitters.find_min_by(sitter => sitter.cut_off_at else now) is some(seat)
      and now - (@sitters[seat].cut_off_at else now) >= 15m {
    @unseat(seat)
  }
}

fn Doorman.take_step(edit self, edit rng: Rng, client: ClientId) {
  name = copy visitor_names[rng.below(visitor_names.size)]
  match rng.below(16) {
    0..=2 => @join(client, name)
    3..=5 => @rejoin(client, copy rng.choice(@keys.last_items(5)) else "nothing")
    6..=7 => @hang_up(client)
    8 => {
      is_quitting = rng.chance(0.5)
      @type_line(client, if is_quitting { "quit" } else { "leave" })
      if @seat_of(client) is some(seat) { @unseat(seat) }
      if is_quitting { @hang_up(client) }
    }
    9 => {
      is_locking = rng.chance(0.3)
      is_accepted = @type_line(client, if is_locking { "lock" } else { "unlock" }) == ""
      expect is_accepted == (@seat_of(client) == 0 and is_locking != @is_locked)
      if is_accepted { @is_locked = is_locking }
    }
    10 => @kick(client, name)
    11..=13 => _ = @type_line(client, ["start", "bots 1", "look", "key", "tables"][rng.below(5)])
    14 => if @type_line(client, "say howl") == "" {
      seat = @seat_of(client) else panic("a stranger spoke")
      expect @lobby.clients.at(client).outbox.text == "<{@sitters[seat].name}> howl\n"
    }
    else => @let_time_pass([2s, 2m, 5m, 10m][rng.below(4)])
  }

  if @sitters.is_empty() { @is_locked = false }
}

// Checks what everybody has been sent, given who took the step.
fn Doorman.check_mail(edit self, actor: ClientId) {
  notices = replace(edit @new_hosts, []).map(name => "* {name} is now the host.")
  for client in copy @clients {
    told = @lobby.take_outbox(client).text
    own_key = @seat_of(client).map(seat => copy @sitters[seat].key)
    expect @keys.all(key => key == own_key or not told.contains(key))
    if own_key is none {
      expect (client == actor or told == "") and not told.contains("Your ha")
    } else {
      expect told.lines().filter(line => line.ends_with(" the host.")).join(" ")
        == notices.join(" ")
    }
  }
}

fn Doorman.check_table(self) {
  expect seats.holders(@lobby.seats).size == @sitters.size
  expect @lobby.table_names().is_empty() == @sitters.is_empty()
  if @sitters.is_empty() { return }
  expect tables.is_indexed_as_unattended(@lobby.tables, "den")
    == @sitters.all(sitter => sitter.client is none)

  (roster, state) = @lobby.tables.listing().trim_prefix("  At table den: ").cut('.')
  expect roster.split_text(", ").filter(label => not label.ends_with("(bot)")).join(", ")
    == @sitters
      .map(sitter => "{sitter.name}{if sitter.client is none { " (cut off)" } else { "" }}")
      .join(", ")
  expect (state else "").ends_with(" Locked.") == @is_locked
}

test "holds that run out together end in the order that they began" {
  var lobby = Lobby { turn_time: 2m }, tx = Tx.for_test()
  [ann, bob, cy, dee] =
    ["ann", "bob", "cy", "dee"].map(name => lobby.arrive("join {name}")) else panic("not four")
  for client in [bob, ann, dee] {
    lobby.cut_off(client)
    _ = tasks.sleep(1ms)
  }

  _ = lobby.take_outbox(cy)
  lobby.end_expired_holds(edit tx, "den", Clock.monotonic() + 15m)
  expect lobby.take_outbox(cy).text
    == "* bob leaves.\n* ann leaves.\n* cy is now the host.\n* dee leaves.\n"
}

test "seats, keys, hosts and locks follow their rules, whatever people do" (seed: u64) {
  var rng = random.new(seed), doorman = Doorman {}
  for _ in 0..300 {
    _ = tasks.sleep(200ms)  // a connection's pace
    if doorman.clients.size < 5 {
      doorman.clients.push(doorman.lobby.connect(Clock.monotonic()))
    }

    actor = doorman.clients[rng.below(doorman.clients.size)]
    doorman.take_step(edit rng, actor)
    doorman.check_mail(actor)
    doorman.check_table()
  }
}
