// Plays two games side by side that differ only in one secret, and compares all that is sent to
// everyone but its keeper. The proofs go a step at a time, and leave out the server's own moves and
// the end of a game. These runs don't.
import random { Rng }
import server/scenarios { wait }
import ../cards { list_cards, pack }
import ../dealer { catalog }
import ../game { View }
import ../helpers { brief_habit, one_of }
import ../main { with_server }
import ../phrases { describe }
import ../scenes { deal_to, receive, send }

const keeper = 1
const player_count = 3  // The other two clients can only watch.
const client_names: List<Name> = ["ann", "bob", "cy", "dee", "eve"]
const hand_size = 9

type Secret = habit | next_habit | hand | stock

// What a run has reached, so that a test can tell that the runs aren't idle.
type Event =
  | forced_in_one_game
  | refused_in_one_game
  | unmasked
  | wrongly_accused
  | timed_out
  | stand_in_played
  | stand_in_accused
  | ended

type Worlds {
  a: Room,
  b: Room,
  secret: Secret,
  now: MonotonicTime,
  keepers_turns: List<(View, View, Card)> = [],  // with their present habit
  events: List<Event> = [],
  have_parted: Bool = false,
}

// Gives the same roll each time, so that the server can be made to choose alike in both games.
type LoadedDie { roll: Size }

LoadedDie is Random {
  fn below(self, n: Int) -> Int { @roll % max(n, 1) }

  forward bytes
}

fn Worlds.deal(secret: Secret, edit rng: Rng) -> Worlds {
  deck = rng.sample(pack + pack, player_count * hand_size + 2 + 20)
  habits = rng.sample(catalog, 12)
  var other_deck = copy deck, other_habits = copy habits
  match secret {
    :habit => other_habits.swap(keeper, 11)
    :next_habit => other_habits.swap(player_count, 11)
    :hand => for at in 0..4 {
      other_deck[keeper * hand_size + 2 * at] = one_of(edit rng, pack)
    }
    :stock => other_deck[deck.size - 1 - rng.below(20)] = one_of(edit rng, pack)
  }

  first = rng.below(player_count)
  a = room_of(client_names[..4], Game.deal(player_count, hand_size, first, deck, habits))
  b = room_of(
    client_names[..4],
    Game.deal(player_count, hand_size, first, other_deck, other_habits),
  )
  Worlds { a, b, secret, now: Clock.monotonic() }
}

fn Worlds.views(self, seat: Size) -> (View, View) {
  (@a.running_game().view(seat), @b.running_game().view(seat))
}

// The rules let an accusation tell the games apart in two ways: it's right in just one, or it would
// have forbidden a turn in just one.
fn Worlds.may_tell_apart(self, accused: Size, guess: Habit) -> Bool {
  if accused != keeper { return false }
  (in_a, in_b) = @views(keeper)
  if guess == in_a.habit or guess == in_b.habit { return in_a.habit != in_b.habit }
  @keepers_turns.any(
    ((a, b, card)) => guess.allows(a.board.pile, a.hand, card)
      != guess.allows(b.board.pile, b.hand, card)
  )
}

// Returns the refusal, if there is one. The change is then dropped, as the lobby would drop it.
fn Room.attempt(
  edit self,
  client: ClientId,
  command: TableCommand,
  now: MonotonicTime,
) -> Refusal? {
  before = copy self
  refused = try @refusal_of(client, command, now)
  self = before
  refused
}

fn Worlds.enter(edit self, client: ClientId, command: TableCommand) {
  if not @a.has(client) { return }
  if command is :accuse(name, guess)
      and client_names.find(name) is some(accused)
      and @may_tell_apart(accused, guess) {
    return
  }

  var a = copy @a, b = copy @b
  in_a = a.attempt(client, command, @now)
  in_b = b.attempt(client, command, @now)
  if client != keeper or command is not :play(_) { expect in_a == in_b }

  // The keeper only tries such a card in the game that refuses it.
  if (in_a is none) != (in_b is none) {
    @events.push(:refused_in_one_game)
    return
  }

  @a = a
  @b = b
}

fn Worlds.come_or_go(edit self, client: ClientId) {
  if @a.has(client) {
    @a.leave(client)
    @b.leave(client)
  } else {
    expect @a.refusal_to_seat(client, @now) == @b.refusal_to_seat(client, @now)
  }
}

fn Worlds.drop_or_come_back(edit self, client: ClientId) {
  if not @a.has(client) { return }
  if @a.members[@a.seat_of(client)].held_since is none {
    @a.hold_seat(client, @now)
    @b.hold_seat(client, @now)
  } else {
    @a.rejoin(client, client, @now)
    @b.rejoin(client, client, @now)
  }
}

fn Room.refusal_to_seat(edit self, client: ClientId, now: MonotonicTime) -> Refusal? {
  @join(client, client_names[client], now) catch refused { return refused }
  none
}

fn card_for(view: View, roll: Size) -> Card {
  with Random = LoadedDie { roll } { bot.choose_card(view) }
}

// If a move is overdue, has the server make it, with a roll that picks the same card in both games.
fn Worlds.wait(edit self, time: Duration, first_roll: Size) {
  @now += time
  expect @a.is_overdue(@now) == @b.is_overdue(@now)
  if not @a.is_overdue(@now) { return }

  seat = @a.running_game().board.to_move
  (in_a, in_b) = @views(seat)
  rolls = List.filled_by(30, at => first_roll + at)
  roll = rolls.first_where(roll => card_for(in_a, roll) == card_for(in_b, roll)) else return
  with Random = LoadedDie { roll } {
    if @a.members[seat].occupant is :person(_) {
      @events.push(:timed_out)
    } else if bot.choose_accusation(in_a.board) is some((accused, guess)) {
      if @may_tell_apart(accused, guess) { return }
      @events.push(:stand_in_accused)
    } else {
      @events.push(:stand_in_played)
    }

    @a.move_for_player(@now)
    @b.move_for_player(@now)
  }
}

fn Worlds.take_step(edit self, edit rng: Rng) {
  mover = @a.running_game().board.to_move
  (in_a, in_b) = @views(mover)
  client = rng.below(client_names.size)
  subject = one_of(edit rng, [0, keeper, keeper, 2])
  name = client_names[if rng.chance(0.1) { client } else { subject }]
  guess = if rng.chance(0.2) { @views(subject).0.habit } else { one_of(edit rng, catalog) }
  match rng.below(23) {
    0..=6 => @enter(mover, :play(one_of(edit rng, in_a.hand + in_b.hand)))
    7..=8 => @enter(mover, :accuse(name, guess))
    9 => @enter(client, :play(one_of(edit rng, pack)))
    10 => @enter(client, :accuse(name, guess))
    11 => @enter(client, one_of<TableCommand>(edit rng, [:start, :bots(1), :say("hello")]))
    12 => @enter(client, :look)
    13 => @enter(client, :history(name))
    14 => @enter(client, :suspect(name, guess))
    15 => if rng.chance(0.5) { @come_or_go(client) }
    16 => @drop_or_come_back(client)
    17 => @enter(client, one_of<TableCommand>(edit rng, [:key, :lock, :unlock, :kick(name)]))
    else => @wait(one_of(edit rng, [1500ms, 10s, 2m]), rng.below(100))
  }
}

// Notes what a step has done, given the keeper's views from before it.
fn Worlds.note_moves(edit self, in_a: View, in_b: View) {
  game = @a.game else {
    @events.push(:ended)
    return
  }

  if game.board.plays[in_a.board.plays.size..] is [play] and play.seat == keeper {
    @keepers_turns.push((in_a, in_b, play.card))
    if in_a.habit.binds(play.pile, in_a.hand) != in_b.habit.binds(play.pile, in_b.hand) {
      @events.push(:forced_in_one_game)
    }
  }

  if game.board.accusations[in_a.board.accusations.size..] is [made] {
    @events.push(if made.is_right { :unmasked } else { :wrongly_accused })
    if made.is_right and made.accused == keeper { @keepers_turns.clear() }
  }

  // The card or the habit that differs has been dealt to somebody else, who is meant to see it.
  @have_parted = @secret is :stock | :next_habit and [0, 2].any(seat => {
    (a, b) = @views(seat)
    a.hand != b.hand or a.habit != b.habit
  })
}

// The end of a game shows every habit, but still no hand.
fn Worlds.lines_for(self, client: ClientId, mail: [Letter]) -> List<Text> {
  lines = mail
    .filter(letter => letter.client == client)
    .flat_map(letter => letter.text.lines().map(line => copy line))
  shows_secret = @a.game is none and @secret is :habit | :next_habit
  lines.filter(
    line => not (shows_secret and client_names.any(name => line.starts_with("    {name}: after ")))
  )
}

fn compare_games(secret: Secret, seed: u64) -> List<Event> {
  var rng = random.new(seed), worlds = Worlds.deal(secret, edit rng)
  for _ in 0..400 {
    (in_a, in_b) = worlds.views(keeper)
    worlds.take_step(edit rng)
    worlds.note_moves(in_a, in_b)
    if worlds.have_parted { break }

    (mail_a, mail_b) = (worlds.a.take_mail(), worlds.b.take_mail())
    for client in 0..client_names.size {
      if client != keeper {
        expect worlds.lines_for(client, mail_a) == worlds.lines_for(client, mail_b)
      }
    }

    expect worlds.a.summary() == worlds.b.summary()
    if worlds.a.game is none { break }
  }

  worlds.events
}

test "rivals and watchers are sent the same, whatever the secret" (seed: u64) {
  _ = compare_games(each(Secret.all), seed)
}

test "the compared games reach every kind of move before they part" {
  secret = each(Secret.all)
  var events = List<Event>()
  for seed in 0..20 { events.append(compare_games(secret, u64(seed))) }
  expect [
    Event.unmasked,
    :wrongly_accused,
    :timed_out,
    :stand_in_played,
    :stand_in_accused,
    :ended,
  ].all(event => events.has(event))
  if secret is :habit { expect events.has(:forced_in_one_game) }
  if secret is :habit | :hand { expect events.has(:refused_in_one_game) }
}

// The tests below each play at one table, and look at what's sent.

test "a player is shown their own secrets, and a watcher none" {
  var room = sample_room()
  for client in [ann, bob, cy] { enter(edit room, client, "look") }
  expect told(edit room, ann) == """
    > Your turn. Pile: [3H 9D]. Cards: ann 10, bob 10. Stock: 20.
      Your habit: after two red cards, play the lowest card.
      Your hand: 1C 2H 3H 4H 5H 6H 7H 8D 9H 10H
      The urge is on you! You must play: 1C
      You can't match 9D, so you'll draw.
    """
  expect told(edit room, bob).lines() == [
    "  Pile: [3H 9D]. Cards: ann 10, bob 10. Stock: 20.",
    "  Your habit: after a black card, play an even card.",
    "  Your hand: 1S 2D 3D 4D 5D 6D 7D 8H 9S 10S",
    "  Waiting for ann.",
  ]
  expect told(edit room, cy).lines() == [
    "  Pile: [3H 9D]. Cards: ann 10, bob 10. Stock: 20.",
    "  You're watching until the next deal.",
    "  Waiting for ann.",
  ]
}

test "the others are told the same of a forced play as of a free one" {
  var forced = sample_room(), free = sample_room("after a black card play high")
  expect enter(edit forced, ann, "8d")
    == "You can't help yourself. You must play: 1C (nobody saw that)"
  expect forced.mail == []
  enter(edit forced, ann, "play 1C")
  enter(edit free, ann, "1c")
  expect told(edit forced, bob) == told(edit free, bob)
  expect told(edit forced, cy)
    == "* Turn 1: on [3H 9D] ann plays 1C and draws. 10 cards left.\n  Waiting for bob."
  expect told(edit free, cy)
    == "* Turn 1: on [3H 9D] ann plays 1C and draws. 10 cards left.\n  Waiting for bob."
}

test "what the others can look up doesn't show whether a play was forced" {
  var forced = sample_room(), free = sample_room("after a black card play high")
  for (client, line) in [
    (ann, "1C"),
    (bob, "look"),
    (bob, "history ann"),
    (bob, "suspect ann {brief_habit}"),
  ] {
    expect enter(edit forced, client, line) == "" and enter(edit free, client, line) == ""
  }

  expect told(edit forced, bob) == told(edit free, bob)
}

// What `look` shows is proved not to depend on anyone else's secrets.
test "a deal tells each player only what a look would" {
  var room = Room("den", 2m)
  for client in [ann, bob, cy] { room.join(client, visitor_names[client], Clock.monotonic()) }
  enter(edit room, ann, "bots {each(0..=3)}")
  room.mail.clear()
  enter(edit room, bob, "start")
  for client in [ann, bob, cy] {
    at_deal = told(edit room, client)
    enter(edit room, client, "look")
    expect at_deal == "* bob deals. Each of you has a habit to hide.\n{told(edit room, client)}"
  }
}

test "a refused play isn't heard, and doesn't show in how long its player gets" with scenarios {
  with_server(() => {
    [mover, rival] = deal_to(["ann", "bob"]) else panic("not two")

    // Both run out of time, so the first has just begun a short turn.
    wait(4m + 1s)
    _ = receive(rival)
    hand = receive(mover).lines().last_where(line => line.starts_with("  Your hand: "))
      else panic("no hand")
    unheld =
      pack.first_where(card => not hand.contains(" {card.text()}")) else panic("every card is held")
    expect send(mover, unheld.text()).starts_with("! You don't hold that card.")
    expect receive(rival) == ""
    wait(10s)
    expect receive(rival).starts_with("* {mover} is out of time")
  })
}

type Visitor = Int where 0 <= it <= 3

type Step =
  | come_or_go(Visitor)
  | cut_off(Visitor)
  | take_seat(Visitor, previous: Visitor)
  | kick(Visitor, subject: Visitor)
  | ask_for_bots(Visitor, count: Visitor)
  | start(Visitor)
  | try_card(Visitor, position: u8)
  | accuse(Visitor, accused: Visitor, habit: u8)
  | look_around(Visitor, subject: Visitor)
  | let_time_pass(moves: u8)

const visitor_names: List<Name> = ["ann", "bob", "cy", "lion"]

fn Room.has(self, client: ClientId) -> Bool {
  @members.any(member => member.occupant == :person(client))
}

// A secret is only ever in a letter to its owner, and is the owner's own.
fn Room.expect_secrets_kept(edit self) {
  for letter in @take_mail() {
    for line in letter.text.lines() {
      if line.strip_prefix("  Your hand: ") is some(hand) {
        expect hand == list_cards(@running_game().view(@seat_of(letter.client)).hand)
      }

      if line.strip_prefix("  Your habit: ") is some(habit) {
        expect habit == "{describe(@running_game().view(@seat_of(letter.client)).habit)}."
      }

      if line.contains("Under the dye") { expect @game is none }
    }
  }
}

fn Room.try_line(edit self, client: ClientId, line: Str) {
  if not @has(client) { return }
  before = copy self
  if enter(edit self, client, line) != "" { self = before }  // as the lobby drops a refused change
  @expect_secrets_kept()
}

test "whatever people do, each sees only their own secrets, and the game can end" (
  steps: List<Step>,
) {
  var room = sample_room()
  for step in steps {
    match step {
      :come_or_go(client) => {
        if room.has(client) {
          room.leave(client)
        } else {
          room.join(client, visitor_names[client], Clock.monotonic()) catch _ {}
        }

        room.expect_secrets_kept()
      }
      :cut_off(client) => if room.has(client) {
        room.hold_seat(client, Clock.monotonic())
        room.expect_secrets_kept()
      }
      :take_seat(client, previous) => if room.has(previous) and not room.has(client) {
        room.rejoin(client, previous, Clock.monotonic())
        room.expect_secrets_kept()
      }
      :kick(client, subject) => room.try_line(client, "kick {visitor_names[subject]}")
      :ask_for_bots(client, count) => room.try_line(client, "bots {count}")
      :start(client) => room.try_line(client, "start")
      :try_card(client, position) => room.try_line(client, pack[position % 40].text())
      :accuse(client, accused, habit) => {
        room.try_line(client, "accuse {visitor_names[accused]} {describe(catalog[habit % 40])}")
      }
      :look_around(client, subject) => {
        room.try_line(client, "look")
        room.try_line(client, "history {visitor_names[subject]}")
      }
      :let_time_pass(moves) => room.run_clock(moves % 16)
    }
  }

  // With nobody connected the game would stand still, so somebody watches, even at a full table.
  if not room.is_attended() {
    room.members.push(Member { name: "dee", occupant: :person(4) })
  }

  room.run_clock(500)
  expect room.game is none
}

fn Room.run_clock(edit self, max_moves: Int) {
  for _ in 0..max_moves {
    if not @is_overdue(Clock.monotonic() + 2m) { return }
    @move_for_player(Clock.monotonic())
    @expect_secrets_kept()
  }
}
