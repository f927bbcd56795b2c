// Proves that what a person is sent doesn't depend on anyone else's secrets. Each public method of
// Twins does the same thing at two tables that look alike to that person, and claims that they
// still do. Nothing calls them, so add one for each new command.
part of room

pub data Twins { a: Room, b: Room, observer: ClientId }

// The tables may differ in the other hands and habits, in the cards that lie face down, and in what
// other people were sent. A field that's added to Room counts as one that the observer can see.
spec fn Twins.look_alike(self) -> Bool {
  identical(Room { ..@a, game: none, mail: [] }, Room { ..@b, game: none, mail: [] })
    and @have_same_board()
    and @have_same_own_secrets()
    and letters_to(@observer, @a.mail) == letters_to(@observer, @b.mail)
}

spec fn letters_to(client: ClientId, mail: [Letter]) -> [Letter] {
  mail.filter(letter => letter.client == client)
}

spec fn Twins.have_same_board(self) -> Bool { @a.game?.board == @b.game?.board }

// The observer has the same hand and habit in both games, or is only watching.
spec fn Twins.have_same_own_secrets(self) -> Bool {
  x = @a.game else return true
  y = @b.game else return true
  every seat, member in @a.members {
    if member.occupant == :person(@observer) and @a.is_playing(seat) and @b.is_playing(seat) {
      x.view(seat).hand == y.view(seat).hand and x.view(seat).habit == y.view(seat).habit
    }
  }
}

// If that's the observer's own name, they played their turns from the same hands at both tables.
spec fn Twins.have_same_own_past(self, name: Name) -> Bool {
  x = @a.game else return true
  y = @b.game else return true
  every seat, member in @a.members {
    if member.occupant == :person(@observer) and member.name == name { x.has_same_record(y, seat) }
  }
}

spec fn Twins.judge_alike(self, accused: Size, guess: Habit) -> Bool {
  @a.game?.verdict_on(accused, guess) == @b.game?.verdict_on(accused, guess)
}

fn Twins.run(edit self, client: ClientId, command: TableCommand, now: MonotonicTime) {
  @a.run(client, command, now)
  @b.run(client, command, now)
}

fn Room.refusal_of(
  edit self,
  client: ClientId,
  command: TableCommand,
  now: MonotonicTime,
) -> Refusal? {
  @run(client, command, now) catch refused { return refused }
  none
}

// Whatever the observer types, both tables accept it, or both refuse it in the same words.
pub fn Twins.refuse_alike(edit self, command: TableCommand, now: MonotonicTime) -> Bool
    fails nothing {
  proved require @look_alike()
  claim result

  in_a = @a.refusal_of(@observer, command, now)
  in_b = @b.refusal_of(@observer, command, now)
  prove if command is :look | :say(_) | :start { in_a == in_b }
  prove if command is :bots(_) { in_a == in_b }
  prove if command is :history(_) | :suspect(_, _) { in_a == in_b }
  prove if command is :play(_) { (in_a is none) == (in_b is none) }
  prove if command is :play(_) { in_a == in_b }
  prove if command is :accuse(_, _) { (in_a is none) == (in_b is none) }
  prove if command is :accuse(_, _) { in_a == in_b }
  prove if command is :key | :lock | :unlock | :kick(_) { in_a == in_b }
  in_a == in_b
}

pub fn Twins.look(edit self, client: ClientId, now: MonotonicTime) {
  proved require @look_alike()
  claim if succeeds { @look_alike() }

  @run(client, :look, now)
}

pub fn Twins.say(edit self, client: ClientId, message: Text, now: MonotonicTime) {
  proved require @look_alike()
  claim if succeeds { @look_alike() }

  @run(client, :say(message), now)
}

pub fn Twins.history(edit self, client: ClientId, name: Name, now: MonotonicTime) {
  proved require @look_alike()
  claim if succeeds { @look_alike() }

  @run(client, :history(name), now)
}

// Somebody who suspects themselves gets marks from the hands that they held.
pub fn Twins.suspect(edit self, client: ClientId, name: Name, guess: Habit, now: MonotonicTime) {
  proved require @look_alike() and (client != @observer or @have_same_own_past(name))
  claim if succeeds { @look_alike() }

  asker = @a.seat_of(client)
  subject = @a.player_named(name)
  prove @b.seat_of(client) == asker
  prove @a.members[subject].name == name
  in_a = @a.running_game().plays_against(asker, subject, guess)
  in_b = @b.running_game().plays_against(asker, subject, guess)
  prove if asker != subject { in_a == in_b }
  prove if client == @observer { in_a == in_b }
  @run(client, :suspect(name, guess), now)
  prove @have_same_board()
  prove @have_same_own_secrets()
  prove if client != @observer {
    letters_to(@observer, @a.mail) == letters_to(@observer, @b.mail)
  }

  prove if client == @observer { @a.mail.last() == @b.mail.last() }
}

pub fn Twins.key(edit self, client: ClientId, now: MonotonicTime) {
  proved require @look_alike()
  claim if succeeds { @look_alike() }

  @run(client, :key, now)
}

pub fn Twins.set_lock(edit self, client: ClientId, is_locked: Bool, now: MonotonicTime) {
  proved require @look_alike()
  claim if succeeds { @look_alike() }

  @run(client, if is_locked { :lock } else { :unlock }, now)
}

pub fn Twins.hold_seat(edit self, client: ClientId, now: MonotonicTime) {
  proved require @look_alike()
  claim @look_alike()

  @a.hold_seat(client, now)
  @b.hold_seat(client, now)
}

// If it's the observer who comes back, they're meant to see that seat's hand and habit.
pub fn Twins.rejoin(edit self, client: ClientId, previous: ClientId, now: MonotonicTime) {
  proved require @look_alike()
  claim if client != @observer or @have_same_own_secrets() { @look_alike() }

  @a.rejoin(client, previous, now)
  @b.rejoin(client, previous, now)
}

pub fn Twins.leave(edit self, client: ClientId) {
  proved require @look_alike()
  claim @look_alike()

  @a.leave(client)
  @b.leave(client)
}

pub fn Twins.join(edit self, client: ClientId, name: Name, now: MonotonicTime) {
  proved require @look_alike() and not @a.is_playing(@a.members.size)
  claim if succeeds { @look_alike() }

  @a.join(client, name, now)
  @b.join(client, name, now)
}

// Time runs out at the same moment, whether or not the next play is forced.
pub fn Twins.keep_time_alike(self, now: MonotonicTime) -> Bool {
  proved require @look_alike()
  claim result

  @a.is_overdue(now) == @b.is_overdue(now)
}

// The card may be forced at one table, and a free choice at the other. A move may give the observer
// new cards or a new habit, which they're meant to see.
pub fn Twins.play(edit self, seat: Size, card: Card) {
  proved require @look_alike()
  claim if succeeds and @have_same_own_secrets() { @look_alike() }

  @a.play(seat, card)
  @b.play(seat, card)

  // All that's announced is made from the board.
  prove @have_same_board()
}

// An accusation shows nothing but its verdict.
pub fn Twins.accuse(edit self, seat: Size, accused: Size, guess: Habit) {
  proved require @look_alike() and @judge_alike(accused, guess)
  claim if succeeds and @have_same_own_secrets() { @look_alike() }

  @a.accuse(seat, accused, guess)
  @b.accuse(seat, accused, guess)
  prove @have_same_board()
}

pub fn Twins.kick(edit self, seat: Size, name: Name) {
  proved require @look_alike()
  claim if succeeds { @look_alike() }

  prove @a.person_named(name) == @b.person_named(name)
  prove every at: Size { @a.is_playing(at) == @b.is_playing(at) }
  @a.kick(seat, name)
  @b.kick(seat, name)
  prove @a.members == @b.members
  prove @a.host_seat() == @b.host_seat()
}

// This follows each move. If it ends the game, it shows every habit.
pub fn Twins.carry_on(edit self, now: MonotonicTime) {
  proved require @look_alike()
  claim @a.game is none or @look_alike()

  @a.carry_on(now)
  @b.carry_on(now)
}

// A typed move or kick is made of those steps, and only marks its player as no longer away besides.
pub fn Room.type_a_play(
  edit self,
  client: ClientId,
  card: Card,
  now: MonotonicTime,
) -> ProofOnly<Bool> {
  claim if succeeds { result }

  seat = @seat_of(client)
  var plain = copy self
  plain.members[seat].away_since = none
  plain.play(seat, card)
  plain.carry_on(now)
  @run(client, :play(card), now)
  proof_only(identical(self, plain))
}

pub fn Room.type_an_accusation(
  edit self,
  client: ClientId,
  name: Name,
  guess: Habit,
  now: MonotonicTime,
) -> ProofOnly<Bool> {
  claim if succeeds { result }

  seat = @seat_of(client)
  var plain = copy self
  plain.members[seat].away_since = none
  plain.accuse(seat, plain.player_named(name), guess)
  plain.carry_on(now)
  @run(client, :accuse(name, guess), now)
  proof_only(identical(self, plain))
}

pub fn Room.type_a_kick(
  edit self,
  client: ClientId,
  name: Name,
  now: MonotonicTime,
) -> ProofOnly<Bool> {
  claim if succeeds { result }

  seat = @seat_of(client)
  var plain = copy self
  plain.members[seat].away_since = none
  plain.kick(seat, name)
  @run(client, :kick(name), now)
  proof_only(identical(self, plain))
}
