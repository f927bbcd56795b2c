// One table: who sits at it, and what each of them is told.
import ./cards { Card }
import ./commands { Name, TableCommand }
import ./dealer
import ./game { Game, IllegalMove }
import ./habits { Habit }
import ./narration
import ./refusal { Refusal, refusal }

const min_players = 2
const max_members = 6

pub type ClientId = Int

// One or more lines for a client.
pub data Letter { client: ClientId, text: Text }

type Member { name: Name, client: ClientId }

pub type Room {
  name: Name,
  // A member's position is their seat in the game. Those who came after the deal only watch.
  members: List<Member> = [],
  game: Game? = none,
  mail: List<Letter> = [],  // The lobby takes this after each change.
}

pub fn Room.new(name: Name) -> Room { Room { name } }

pub fn Room.take_mail(edit self) -> List<Letter> { replace(edit @mail, []) }

pub fn Room.is_deserted(self) -> Bool { @members.is_empty() }

fn Room.names(self) -> List<Text> { @members.map(member => member.name) }

fn Room.seat_of(self, client: ClientId) -> Size {
  @members.find_where(member => member.client == client) else panic("the client isn't here")
}

fn Room.tell(edit self, seat: Size, text: Str) {
  @mail.push(Letter { client: @members[seat].client, text })
}

fn Room.announce(edit self, text: Str) {
  for seat in 0..@members.size { @tell(seat, text) }
}

pub fn Room.join(edit self, client: ClientId, name: Name) {
  if @names().has(name) {
    fail refusal("Somebody at that table is already called {name}.")
  }

  if @members.size >= max_members { fail refusal("That table is full. Try: join {name} TABLE") }
  @members.push(Member { name, client })
  @announce("* {name} sits down. At table {@name}: {@names().join(", ")}.")
  @look(@members.size - 1)
}

pub fn Room.leave(edit self, client: ClientId) {
  seat = @seat_of(client)
  was_playing = @is_playing(seat)
  member = @members.remove(seat)
  @announce("* {member.name} leaves.")
  if was_playing {
    @game = none
    @announce("* The game is abandoned.")
  }
}

pub fn Room.run(edit self, client: ClientId, command: TableCommand) {
  seat = @seat_of(client)
  match command {
    :start => @start(seat)
    :look => @look(seat)
    :play(card) => {
      @check_playing(seat)
      @play(seat, card) catch IllegalMove(move) { fail @explain(seat, move) }
    }
    :accuse(name, guess) => {
      @check_playing(seat)
      @accuse(seat, @player_named(name), guess) catch IllegalMove(move) {
        fail @explain(seat, move)
      }
    }
  }
}

fn Room.is_playing(self, seat: Size) -> Bool {
  @game is some(game) and seat < game.board.hand_sizes.size
}

fn Room.check_playing(self, seat: Size) {
  if @game is none { fail refusal("No game is on. Type: start") }
  if not @is_playing(seat) {
    fail refusal("You're watching this game. You'll be dealt into the next.")
  }
}

fn Room.player_named(self, name: Name) -> Size {
  if @names().find(name) is some(seat) and @is_playing(seat) { return seat }
  fail refusal("Nobody called {name} is in a game here.")
}

fn Room.running_game(self) -> edit Game { @game else panic("no game is on") }

fn Room.explain(self, seat: Size, move: IllegalMove) -> Refusal {
  refusal(narration.illegal_move(@names(), @running_game().view(seat), move))
}

fn Room.look(edit self, seat: Size) { @tell(seat, @situation(seat)) }

// All that a member needs to know of the table as it stands.
fn Room.situation(self, seat: Size) -> Text {
  game = @game else return "  No game is on. When everyone is here, type: start"
  names = @names()
  if seat == game.board.to_move { return narration.prompt(names, game.view(seat)) }
  own = if @is_playing(seat) {
    narration.secrets(game.view(seat))
  } else {
    "  You're watching until the next deal."
  }

  "  {narration.standing(names, game.board)}\n{own}\n{narration.waiting_for(names, game.board)}"
}

fn Room.start(edit self, starter: Size) {
  if @game is not none { fail refusal("A game is already on.") }
  if @members.size < min_players { fail refusal("A game needs at least {min_players} players.") }
  @game = dealer.deal(@members.size)
  @announce("* {@members[starter].name} deals. Each of you has a habit to hide.")
  for seat in 0..@members.size { @look(seat) }
}

fn Room.play(edit self, seat: Size, card: Card) {
  play = @running_game().play(seat, card)
  @announce(narration.played(@names(), @running_game().board, play))
  @carry_on()
}

fn Room.accuse(edit self, accuser: Size, accused: Size, guess: Habit) {
  before = copy @running_game().board
  verdict = @running_game().accuse(accuser, accused, guess)
  @announce(narration.judged(@names(), before, @running_game().board, verdict))
  if verdict is :unmasked(_, _) and not @running_game().board.is_over() {
    @tell(accused, narration.secrets(@running_game().view(accused)))
  }

  @carry_on()
}

// After a move, ends the game or tells everyone whose turn it is.
fn Room.carry_on(edit self) {
  board = copy @running_game().board
  if @running_game().reveal_habits() is some(habits) {
    @announce(narration.ending(@names(), board, habits))
    @game = none
    return
  }

  for seat in 0..@members.size {
    if seat == board.to_move {
      @look(seat)
    } else {
      @tell(seat, narration.waiting_for(@names(), board))
    }
  }
}
