// Plays two games side by side that differ only in one secret, and compares all that is sent to
// everyone but its keeper. The proofs go a step at a time, and leave out the server's own moves and
// the end of a game. These runs don't.
import random { Rng }
import ../cards { pack }
import ../dealer { catalog }
import ../game { View }
import ../helpers { one_of }

const keeper = 1
const player_count = 3  // The other two clients can only watch.
const client_names: List<Name> = ["ann", "bob", "cy", "dee", "eve"]
const hand_size = 9

type Secret = habit | next_habit | hand | stock

// What a run has reached, so that a test can tell that the runs aren't idle.
type Event =
  | forced_in_one_game
  | refused_in_one_game
  | unmasked
  | wrongly_accused
  | timed_out
  | stand_in_played
  | stand_in_accused
  | ended

type Worlds {
  a: Room,
  b: Room,
  secret: Secret,
  now: MonotonicTime,
  keepers_turns: List<(View, View, Card)> = [],  // with their present habit
  events: List<Event> = [],
  have_parted: Bool = false,
}

// Gives the same roll each time, so that the server can be made to choose alike in both games.
type LoadedDie { roll: Size }

LoadedDie is Random {
  fn below(self, n: Int) -> Int { @roll % max(n, 1) }

  forward bytes
}

fn Worlds.deal(secret: Secret, edit rng: Rng) -> Worlds {
  deck = rng.sample(pack + pack, player_count * hand_size + 2 + 20)
  habits = rng.sample(catalog, 12)
  var other_deck = copy deck, other_habits = copy habits
  match secret {
    :habit => other_habits.swap(keeper, 11)
    :next_habit => other_habits.swap(player_count, 11)
    :hand => for at in 0..4 {
      other_deck[keeper * hand_size + 2 * at] = one_of(edit rng, pack)
    }
    :stock => other_deck[deck.size - 1 - rng.below(20)] = one_of(edit rng, pack)
  }

  first = rng.below(player_count)
  a = room_of(client_names[..4], Game.deal(player_count, hand_size, first, deck, habits))
  b = room_of(
    client_names[..4],
    Game.deal(player_count, hand_size, first, other_deck, other_habits),
  )
  Worlds { a, b, secret, now: Clock.monotonic() }
}

fn Worlds.views(self, seat: Size) -> (View, View) {
  (@a.running_game().view(seat), @b.running_game().view(seat))
}

// The rules let an accusation tell the games apart in two ways: it's right in just one, or it would
// have forbidden a turn in just one.
fn Worlds.may_tell_apart(self, accused: Size, guess: Habit) -> Bool {
  if accused != keeper { return false }
  (in_a, in_b) = @views(keeper)
  if guess == in_a.habit or guess == in_b.habit { return in_a.habit != in_b.habit }
  @keepers_turns.any(
    ((a, b, card)) => guess.allows(a.board.pile, a.hand, card)
      != guess.allows(b.board.pile, b.hand, card)
  )
}

// Returns the refusal, if there is one. The change is then dropped, as the lobby would drop it.
fn Room.attempt(
  edit self,
  client: ClientId,
  command: TableCommand,
  now: MonotonicTime,
) -> Refusal? {
  before = copy self
  refused = try @refusal_of(client, command, now)
  self = before
  refused
}

fn Worlds.enter(edit self, client: ClientId, command: TableCommand) {
  if not @a.has(client) { return }
  if command is :accuse(name, guess)
      and client_names.find(name) is some(accused)
      and @may_tell_apart(accused, guess) {
    return
  }

  var a = copy @a, b = copy @b
  in_a = a.attempt(client, command, @now)
  in_b = b.attempt(client, command, @now)
  if client != keeper or command is not :play(_) { expect in_a == in_b }

  // The keeper only tries such a card in the game that refuses it.
  if (in_a is none) != (in_b is none) {
    @events.push(:refused_in_one_game)
    return
  }

  @a = a
  @b = b
}

fn Worlds.come_or_go(edit self, client: ClientId) {
  if @a.has(client) {
    @a.leave(client)
    @b.leave(client)
  } else {
    expect @a.refusal_to_seat(client, @now) == @b.refusal_to_seat(client, @now)
  }
}

fn Worlds.drop_or_come_back(edit self, client: ClientId) {
  if not @a.has(client) { return }
  if @a.members[@a.seat_of(client)].held_since is none {
    @a.hold_seat(client, @now)
    @b.hold_seat(client, @now)
  } else {
    @a.rejoin(client, client, @now)
    @b.rejoin(client, client, @now)
  }
}

fn Room.refusal_to_seat(edit self, client: ClientId, now: MonotonicTime) -> Refusal? {
  @join(client, client_names[client], now) catch refused { return refused }
  none
}

fn card_for(view: View, roll: Size) -> Card {
  with Random = LoadedDie { roll } { bot.choose_card(view) }
}

// If a move is overdue, has the server make it, with a roll that picks the same card in both games.
fn Worlds.wait(edit self, time: Duration, first_roll: Size) {
  @now += time
  expect @a.is_overdue(@now) == @b.is_overdue(@now)
  if not @a.is_overdue(@now) { return }

  seat = @a.running_game().board.to_move
  (in_a, in_b) = @views(seat)
  rolls = List.filled_by(30, at => first_roll + at)
  roll = rolls.first_where(roll => card_for(in_a, roll) == card_for(in_b, roll)) else return
  with Random = LoadedDie { roll } {
    if @a.members[seat].occupant is :person(_) {
      @events.push(:timed_out)
    } else if bot.choose_accusation(in_a.board) is some((accused, guess)) {
      if @may_tell_apart(accused, guess) { return }
      @events.push(:stand_in_accused)
    } else {
      @events.push(:stand_in_played)
    }

    @a.move_for_player(@now)
    @b.move_for_player(@now)
  }
}

fn Worlds.take_step(edit self, edit rng: Rng) {
  mover = @a.running_game().board.to_move
  (in_a, in_b) = @views(mover)
  client = rng.below(client_names.size)
  subject = one_of(edit rng, [0, keeper, keeper, 2])
  name = client_names[if rng.chance(0.1) { client } else { subject }]
  guess = if rng.chance(0.2) { @views(subject).0.habit } else { one_of(edit rng, catalog) }
  match rng.below(23) {
    0..=6 => @enter(mover, :play(one_of(edit rng, in_a.hand + in_b.hand)))
    7..=8 => @enter(mover, :accuse(name, guess))
    9 => @enter(client, :play(one_of(edit rng, pack)))
    10 => @enter(client, :accuse(name, guess))
    11 => @enter(client, one_of<TableCommand>(edit rng, [:start, :bots(1), :say("hello")]))
    12 => @enter(client, :look)
    13 => @enter(client, :history(name))
    14 => @enter(client, :suspect(name, guess))
    15 => if rng.chance(0.5) { @come_or_go(client) }
    16 => @drop_or_come_back(client)
    17 => @enter(client, one_of<TableCommand>(edit rng, [:key, :lock, :unlock, :kick(name)]))
    else => @wait(one_of(edit rng, [1500ms, 10s, 2m]), rng.below(100))
  }
}

// Notes what a step has done, given the keeper's views from before it.
fn Worlds.note_moves(edit self, in_a: View, in_b: View) {
  game = @a.game else {
    @events.push(:ended)
    return
  }

  if game.board.plays[in_a.board.plays.size..] is [play] and play.seat == keeper {
    @keepers_turns.push((in_a, in_b, play.card))
    if in_a.habit.binds(play.pile, in_a.hand) != in_b.habit.binds(play.pile, in_b.hand) {
      @events.push(:forced_in_one_game)
    }
  }

  if game.board.accusations[in_a.board.accusations.size..] is [made] {
    @events.push(if made.is_right { :unmasked } else { :wrongly_accused })
    if made.is_right and made.accused == keeper { @keepers_turns.clear() }
  }

  // The card or the habit that differs has been dealt to somebody else, who is meant to see it.
  @have_parted = @secret is :stock | :next_habit and [0, 2].any(seat => {
    (a, b) = @views(seat)
    a.hand != b.hand or a.habit != b.habit
  })
}

// The end of a game shows every habit, but still no hand.
fn Worlds.lines_for(self, client: ClientId, mail: [Letter]) -> List<Text> {
  lines = mail
    .filter(letter => letter.client == client)
    .flat_map(letter => letter.text.lines().map(line => copy line))
  shows_secret = @a.game is none and @secret is :habit | :next_habit
  lines.filter(
    line => not (shows_secret and client_names.any(name => line.starts_with("    {name}: after ")))
  )
}

fn compare_games(secret: Secret, seed: u64) -> List<Event> {
  var rng = random.new(seed), worlds = Worlds.deal(secret, edit rng)
  for _ in 0..400 {
    (in_a, in_b) = worlds.views(keeper)
    worlds.take_step(edit rng)
    worlds.note_moves(in_a, in_b)
    if worlds.have_parted { break }

    (mail_a, mail_b) = (worlds.a.take_mail(), worlds.b.take_mail())
    for client in 0..client_names.size {
      if client != keeper {
        expect worlds.lines_for(client, mail_a) == worlds.lines_for(client, mail_b)
      }
    }

    expect worlds.a.summary() == worlds.b.summary()
    if worlds.a.game is none { break }
  }

  worlds.events
}

test "rivals and watchers are sent the same, whatever the secret" (seed: u64) {
  _ = compare_games(each(Secret.all), seed)
}

test "the compared games reach every kind of move before they part" {
  secret = each(Secret.all)
  var events = List<Event>()
  for seed in 0..20 { events.append(compare_games(secret, u64(seed))) }
  expect [
    Event.unmasked,
    :wrongly_accused,
    :timed_out,
    :stand_in_played,
    :stand_in_accused,
    :ended,
  ].all(event => events.has(event))
  if secret is :habit { expect events.has(:forced_in_one_game) }
  if secret is :habit | :hand { expect events.has(:refused_in_one_game) }
}
