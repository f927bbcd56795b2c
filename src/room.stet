// One table: who sits at it, and what each of them is told.
part proofs/secrecy

import ./bot
import ./cards { Card }
import ./commands { Name, TableCommand }
import ./dealer
import ./game { Game, IllegalMove }
import ./habits { Habit }
import ./narration
import ./refusal { Refusal, refusal }

const min_players = 2
pub const max_members = 6
const bot_pause = 1500ms  // so that people can follow the game
const away_turn_time = 10s
pub const hold_minutes = 15  // for the seat of somebody who is cut off
const bot_names: [Name; max_members] = ["lion", "tiger", "wolf", "monkey", "crow", "hare"]

pub type ClientId = Int

// One or more lines for a client.
pub data Letter { client: ClientId, text: Text }

// What a command leaves for the lobby to do, since a room never sees a key or a connection.
pub type FollowUp = nothing | show_key | send_away(ClientId)

// A person is known by the last connection that had their seat, even if it has ended. A stand-in is
// a bot that only stays until the end of the game.
type Occupant = person(ClientId) | bot | stand_in

type Member {
  name: Name,
  occupant: Occupant,
  away_since: MonotonicTime? = none,  // from when a person runs out of time to their next command
  held_since: MonotonicTime? = none,  // from when a person is cut off until they rejoin
}

fn Member.label(self) -> Text {
  match @occupant {
    :person(_) if @held_since is none => "{@name}"
    :person(_) => "{@name} (cut off)"
    :bot | :stand_in => "{@name} (bot)"
  }
}

pub type Room {
  name: Name,
  turn_time: Duration,
  // A member's position is their seat in the game. Those who came after the deal only watch.
  // People stay in the order that they sat down.
  members: List<Member> = [],
  pub readonly is_locked: Bool = false,
  game: Game? = none,
  waiting_since: MonotonicTime? = none,  // for the next move, if a game is on
  last_game_ended: MonotonicTime = MonotonicTime.distant_past(),
  mail: List<Letter> = [],  // The lobby takes this after each change.
}

pub fn Room.new(name: Name, turn_time: Duration) -> Room { Room { name, turn_time } }

pub fn Room.take_mail(edit self) -> List<Letter> { replace(edit @mail, []) }

pub fn Room.people(self) -> List<ClientId> {
  @members.filter_map(member => if member.occupant is :person(client) { client } else { none })
}

// Somebody is connected. Otherwise the game stands still.
pub fn Room.is_attended(self) -> Bool {
  claim result
    == any member in @members { member.occupant is :person(_) and member.held_since is none }

  @members.any(member => member.occupant is :person(_) and member.held_since is none)
}

fn Room.names(self) -> List<Text> { @members.map(member => member.name) }

fn Room.roster(self) -> Text {
  "At table {@name}: {@members.map(member => member.label()).join(", ")}."
}

pub fn Room.summary(self) -> Text {
  state = if @game is none { "Waiting." } else { "Playing." }
  "{@roster()} {state}{if @is_locked { " Locked." } else { "" }}"
}

fn Room.seat_of(self, client: ClientId) -> Size {
  @members.find_where(member => member.occupant == :person(client))
    else panic("the client isn't here")
}

fn Room.host_seat(self) -> Size? { @members.find_where(member => member.occupant is :person(_)) }

spec fn Room.seats(self, client: ClientId) -> Bool {
  any member in @members { member.occupant == :person(client) }
}

// No person comes before the client.
spec fn Room.is_host(self, client: ClientId) -> Bool {
  any seat, member in @members {
    member.occupant == :person(client)
      and every earlier in 0..seat { @members[earlier].occupant is not :person(_) }
  }
}

fn Room.tell(edit self, seat: Size, text: Str) {
  if @members[seat].occupant is :person(client) { @mail.push(Letter { client, text }) }
}

// A letter with the text for each person, apart from one in the seat `except`.
spec fn copies(text: Str, members: [Member], except: Size?) -> [Letter] {
  last = members.last() else return []
  earlier = copies(text, members[..members.size - 1], except)
  if except is some(seat) and seat == members.size - 1 { return earlier }
  if last.occupant is :person(client) { earlier + [Letter { client, text }] } else { earlier }
}

fn Room.announce(edit self, text: Str, except: Size? = none) {
  claim identical(self, Room { ..old self, mail: @mail })
  claim @mail == old @mail + copies(text, @members, except)

  for seat in 0..@members.size {
    invariant identical(self, Room { ..old self, mail: @mail })
    invariant @mail == old @mail + copies(text, @members[..seat], except)

    if except != seat { @tell(seat, text) }
  }
}

// Call this before seating a newcomer. If the game stood still, its next move gets its whole time.
fn Room.resume(edit self, now: MonotonicTime) {
  if @game is not none and not @is_attended() { @waiting_since = now }
}

pub fn Room.join(edit self, client: ClientId, name: Name, now: MonotonicTime) {
  claim identical(@game, old @game)
  claim @waiting_since
    == if succeeds and old (@game is not none and not @is_attended()) {
      now
    } else {
      old @waiting_since
    }

  // Nobody sits down at a locked table, and nobody there hears of the attempt.
  claim if old @is_locked { fails and identical(self, old self) }

  if @is_locked { fail refusal("That table is locked.") }
  if @names().has(name) {
    fail refusal("Somebody at that table is already called {name}.")
  }

  if @members.size >= max_members { fail refusal("That table is full. Try: join {name} TABLE") }
  @resume(now)
  @members.push(Member { name, occupant: :person(client) })
  @announce("* {name} sits down. {@roster()}")
  @look(@members.size - 1)
}

pub fn Room.hold_seat(edit self, client: ClientId, now: MonotonicTime) {
  // Being cut off changes no card, habit, name or place, and wins no time.
  claim identical(self, Room { ..old self, members: @members, mail: @mail })
  claim @members == old @members.with_item_at(@seat_of(client), Member {
    ..@members[@seat_of(client)],
    held_since: now,
  })

  seat = @seat_of(client)
  @members[seat].held_since = now
  @announce("* {@members[seat].name} is cut off. Their seat is held for {hold_minutes} minutes.")
}

// Of the people whose seats have been held for the whole time, the one who was cut off first.
pub fn Room.expired_hold(self, now: MonotonicTime) -> ClientId? {
  claim (result is none) == every member in @members {
    member.held_since is none or now - (member.held_since else now) < 15m
  }

  claim if result is some(client) {
    any member in @members {
      member.occupant == :person(client) and member.held_since is some(since) and now - since >= 15m
    }
  }

  longest = try @members.min_by(member => member.held_since else now)
  if now - (try longest.held_since) < hold_minutes * 1m { return none }
  :person(client) = longest.occupant else panic("a bot's seat is held")
  client
}

// Gives the seat that `previous` had to `client`.
pub fn Room.rejoin(edit self, client: ClientId, previous: ClientId, now: MonotonicTime) {
  // Coming back changes no card or habit, and wins no time from anybody who is connected.
  claim identical(self, Room {
    ..old self,
    members: @members,
    waiting_since: @waiting_since,
    mail: @mail,
  })

  claim @waiting_since
    == if old (@game is none or @is_attended()) { old @waiting_since } else { now }

  // That seat changes hands, and no other.
  claim @members == old @members.with_item_at(@seat_of(previous), Member {
    name: @members[@seat_of(previous)].name,
    occupant: :person(client),
  })

  @resume(now)
  seat = @seat_of(previous)
  name = copy @members[seat].name
  @members[seat] = Member { name, occupant: :person(client) }
  @announce("* {name} is back.")
  @look(seat)
}

// A player's seat outlasts them, so that the others can finish their game.
pub fn Room.leave(edit self, client: ClientId) {
  claim identical(@game, old @game) and @waiting_since == old @waiting_since

  // The lock outlasts its host.
  claim @is_locked == old @is_locked

  seat = @seat_of(client)
  name = copy @members[seat].name
  was_host = @host_seat() == seat
  if @is_playing(seat) {
    @members[seat] = Member { name, occupant: :stand_in }
    @announce("* {name} leaves. A stand-in plays on, with the same cards and habit.")
  } else {
    _ = @members.remove(seat)
    @announce("* {name} leaves.")
  }

  if was_host and @host_seat() is some(next) {
    @announce("* {@members[next].name} is now the host.")
  }
}

pub fn Room.run(
  edit self,
  client: ClientId,
  command: TableCommand,
  now: MonotonicTime,
) -> ignorable FollowUp {
  // Nobody else hears of a command that's refused.
  claim if fails { @mail == old @mail }

  // A deal or a move starts the clock, and nothing else that's typed wins any time.
  claim if succeeds and command is :start | :play(_) | :accuse(_, _) {
    @game is none or @waiting_since == now
  } else {
    @waiting_since == old @waiting_since
  }

  // The host can lock an open table and unlock a locked one, and nobody else can do either.
  claim if command is :lock | :unlock {
    succeeds == old (@is_host(client) and @is_locked == (command is :unlock))
  }

  claim @is_locked
    == if succeeds and command is :lock | :unlock { command is :lock } else { old @is_locked }

  // Nothing that's typed unseats a person, unless the host kicks them by name.
  claim every person in old @members {
    if person.occupant is :person(other) and not @seats(other) {
      command == :kick(person.name) and old @is_host(client)
    }
  }

  // A suspicion costs nothing, and only its asker hears of it.
  claim if command is :suspect(_, _) { identical(@game, old @game) }
  claim if succeeds and command is :suspect(_, _) {
    @mail.last() is some(reply) and reply.client == client and @mail == old @mail + [reply]
  }

  // Its marks are the ones for that asker, player and guess.
  claim before narration.suspicion(seat: subject, guess: shown, marked: plays) {
    command is :suspect(_, guess)
      and shown == guess
      and plays == old @running_game().plays_against(@seat_of(client), subject, guess)
  }

  // An accusation, a suspicion or a history is about the player who was named.
  claim before Game.accuse(accused: subject) {
    command is :accuse(name, _) and (old @members)[subject].name == name
  }

  claim before narration.suspicion(seat: subject) {
    command is :suspect(name, _) and (old @members)[subject].name == name
  }

  claim before narration.history(seat: subject) {
    command is :history(name) and (old @members)[subject].name == name
  }

  seat = @seat_of(client)
  @members[seat].away_since = none
  match command {
    :bots(count) => @set_bots(seat, count)
    :start => @start(seat, now)
    :look => @look(seat)
    :key => return :show_key
    :lock => @set_lock(seat, true)
    :unlock => @set_lock(seat, false)
    :kick(name) => return :send_away(@kick(seat, name))
    :say(message) => @announce(narration.talk(@members[seat].name, message).join("\n"))
    :history(name) => {
      subject = @player_named(name)
      @tell(seat, narration.history(@names(), @running_game().board, subject))
    }
    :suspect(name, guess) => {
      subject = @player_named(name)
      marked = @running_game().plays_against(seat, subject, guess)
      @tell(seat, narration.suspicion(@names(), @running_game().board, subject, guess, marked))
    }
    :play(card) => {
      @check_playing(seat)
      @play(seat, card) catch IllegalMove(move) { fail @explain(seat, move) }
      @carry_on(now)
    }
    :accuse(name, guess) => {
      @check_playing(seat)
      @accuse(seat, @player_named(name), guess) catch IllegalMove(move) {
        fail @explain(seat, move)
      }

      @carry_on(now)
    }
  }

  :nothing
}

fn Room.is_playing(self, seat: Size) -> Bool {
  @game is some(game) and seat < game.board.hand_sizes.size
}

pub fn Room.has_player(self, client: ClientId) -> Bool { @is_playing(@seat_of(client)) }

fn Room.check_playing(self, seat: Size) {
  if @game is none { fail refusal("No game is on. Type: start") }
  if not @is_playing(seat) {
    fail refusal("You're watching this game. You'll be dealt into the next.")
  }
}

fn Room.player_named(self, name: Name) -> Size {
  // A name reaches the player with exactly that name, and is only refused if there is none.
  claim if succeeds { @is_playing(result) and @members[result].name == name }
  claim succeeds == any seat, member in @members { member.name == name and @is_playing(seat) }

  if @names().find(name) is some(seat) and @is_playing(seat) { return seat }
  fail refusal("Nobody called {name} is in a game here.")
}

fn Room.running_game(self) -> edit Game { @game else panic("no game is on") }

fn Room.explain(self, seat: Size, move: IllegalMove) -> Refusal {
  refusal(narration.illegal_move(@names(), @running_game().view(seat), move))
}

fn Room.look(edit self, seat: Size) { @tell(seat, @situation(seat)) }

// All that a member needs to know of the table as it stands.
fn Room.situation(self, seat: Size) -> Text {
  game = @game else return "  No game is on. When everyone is here, type: start"
  names = @names()
  if seat == game.board.to_move { return narration.prompt(names, game.view(seat)) }
  own = if @is_playing(seat) {
    narration.secrets(game.view(seat))
  } else {
    "  You're watching until the next deal."
  }

  "  {narration.standing(names, game.board)}\n{own}\n{narration.waiting_for(names, game.board)}"
}

fn Room.check_host(self, seat: Size) {
  host = @host_seat() else panic("nobody is here")
  if seat != host {
    fail refusal("Only the host, {@members[host].name}, can do that.")
  }
}

fn Room.set_lock(edit self, asker: Size, is_locked: Bool) {
  @check_host(asker)
  if @is_locked == is_locked {
    fail refusal(if is_locked { "The table is already locked." } else { "The table isn't locked." })
  }

  @is_locked = is_locked
  @announce("* {@members[asker].name} {if is_locked { "locks" } else { "unlocks" }} the table.")
}

fn Room.person_named(self, name: Name) -> ClientId? {
  member = try @members.first_where(member => member.name == name)
  if member.occupant is :person(client) { client } else { none }
}

// Returns the person who was sent away.
fn Room.kick(edit self, asker: Size, name: Name) -> ignorable ClientId {
  @check_host(asker)
  if name == @members[asker].name { fail refusal("You can't send yourself away. Type: leave") }
  client = @person_named(name) else fail refusal("No person here is called {name}.")
  @announce("* {@members[asker].name} sends {name} away.")
  @leave(client)
  client
}

fn Room.set_bots(edit self, asker: Size, count: Size) {
  if @game is not none { fail refusal("Bots can only come and go between games.") }
  name = copy @members[asker].name
  @members.retain(member => member.occupant is not :bot)
  room_left = max_members - @members.size
  if count > room_left {
    fail refusal("There's room for {room_left.with_noun("bot", "bots")}.")
  }

  free_names = bot_names.filter(bot_name => not @names().has(bot_name))
  for bot_name in free_names[..count] { @members.push(Member { name: bot_name, occupant: :bot }) }
  @announce("* {name} asks for {count.with_noun("bot", "bots")}. {@roster()}")
}

fn Room.start(edit self, starter: Size, now: MonotonicTime) {
  if @game is not none { fail refusal("A game is already on.") }
  if @members.size < min_players {
    fail refusal("A game needs at least {min_players} players. To add one, type: bots 1")
  }

  @game = dealer.deal(@members.size)
  @waiting_since = now
  @announce("* {@members[starter].name} deals. Each of you has a habit to hide.")
  for seat in 0..@members.size { @look(seat) }
}

fn Room.play(edit self, seat: Size, card: Card) {
  play = @running_game().play(seat, card)
  @announce(narration.played(@names(), @running_game().board, play))
}

fn Room.accuse(edit self, accuser: Size, accused: Size, guess: Habit) {
  before = copy @running_game().board
  verdict = @running_game().accuse(accuser, accused, guess)
  @announce(narration.judged(@names(), before, @running_game().board, verdict))
  if verdict is :unmasked(_, _) and not @running_game().board.is_over() {
    @tell(accused, narration.secrets(@running_game().view(accused)))
  }
}

// After a move, ends the game or tells everyone whose turn it is. A bot keeps nobody waiting.
fn Room.carry_on(edit self, now: MonotonicTime) {
  claim (@game is none) == old @running_game().board.is_over()
  claim @game is none or identical(self, Room { ..old self, waiting_since: now, mail: @mail })

  // Only the player who is to move is prompted.
  claim if @game is some(game) {
    mover = game.board.to_move
    if @members[mover].occupant is :person(client) {
      prompt = Letter { client, text: narration.prompt(@names(), game.view(mover)) }
      waiting = narration.waiting_for(@names(), game.board)
      @mail == old @mail + [prompt] + copies(waiting, @members, mover)
    } else {
      @mail == old @mail
    }
  }

  board = copy @running_game().board
  if @running_game().reveal_habits() is some(habits) {
    @announce(narration.ending(@names(), board, habits))
    @game = none
    @waiting_since = none
    @last_game_ended = now
    @members.retain(member => member.occupant is not :stand_in)
    return
  }

  @waiting_since = now
  @look(board.to_move)
  if @members[board.to_move].occupant is :person(_) {
    @announce(narration.waiting_for(@names(), board), except: board.to_move)
  }
}

// How long a seat has for a move. It never depends on whether the move is forced, which would show.
fn Room.time_for(self, member: Member) -> Duration {
  match member.occupant {
    :person(_) if member.away_since is none => @turn_time
    :person(_) => min(away_turn_time, @turn_time)
    :bot | :stand_in => bot_pause
  }
}

pub fn Room.is_overdue(self, now: MonotonicTime) -> Bool {
  // Whoever is to move, and whether or not they're still here, the table's time limit is the most.
  claim if @waiting_since is some(started) and now - started >= max(@turn_time, 1500ms) {
    result or not @is_attended()
  }

  // With nobody connected, the game stands still.
  claim @is_attended() or not result

  since = @waiting_since else return false
  now - since >= @time_for(@members[@running_game().board.to_move]) and @is_attended()
}

// A game is on, and the person hasn't run out of time, or has been back since.
pub spec fn Room.is_waiting(self, client: ClientId) -> Bool {
  @game is not none and every member in @members {
    if member.occupant == :person(client) { member.away_since is none }
  }
}

// The last moment at which the person was waiting for the others, which is `now` if they still are.
// It can also be a moment before their last line, if they haven't waited since.
pub fn Room.waited_until(self, client: ClientId, now: MonotonicTime) -> MonotonicTime {
  if @members[@seat_of(client)].away_since is some(since) { return since }
  if @game is none { @last_game_ended } else { now }
}

// A person who is out of time gets a card played for them, but is never made to accuse.
pub fn Room.move_for_player(edit self, now: MonotonicTime) {
  // The game always moves on.
  claim if @game is some(game) {
    game.board.most_moves_left() < old @running_game().board.most_moves_left()
      and @waiting_since == now
  }

  // The server makes only the move that a bot chose, and a bot is shown only its own seat's view.
  claim before bot.choose_card(shown) {
    shown == old @running_game().view(shown.seat) and shown.seat == shown.board.to_move
  }

  claim before bot.choose_accusation(shown) { shown == old @running_game().board }
  claim before Room.play(card: played) {
    any bot.choose_card(_) returned chosen { chosen == played }
  }

  claim before Room.accuse(accuser: by, accused: rival, guess: made) {
    (old @members)[by].occupant is not :person(_)
      and any bot.choose_accusation(_) returned chosen { chosen == (rival, made) }
  }

  view = @running_game().view(@running_game().board.to_move)
  seat = view.seat
  is_person = @members[seat].occupant is :person(_)
  if is_person {
    if @members[seat].away_since is none { @members[seat].away_since = now }
    @announce("* {@members[seat].name} is out of time, so the server picks a card.")
    @tell(seat, "  Your turns will be short until you're back. Type: look")
  }

  {
    if not is_person and bot.choose_accusation(view.board) is some((accused, guess)) {
      @accuse(seat, accused, guess)
    } else {
      @play(seat, bot.choose_card(view))
    }
  } catch IllegalMove(_) {
    panic("the server chose an illegal move")
  }

  @carry_on(now)
}
