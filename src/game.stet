// One game: the secrets behind the board, and the moves that change both.
import ./board { Board, Play }
import ./cards { Card, Pile }
import ./habits { Habit }

pub const starting_hand_size = 10

pub type IllegalMove = game_over | not_your_turn | not_in_hand | against_habit

type Player { hand: List<Card>, habit: Habit }

pub type Game {
  pub readonly board: Board,
  players: List<Player>,
  stock: List<Card>,
  buried: List<Card> = [],  // the pile, below the two cards that show
}
  // The board's counts are true.
  claim @board.stock_size == @stock.size and @board.hand_sizes.size == @players.size
  claim every seat, player in @players { @board.hand_sizes[seat] == player.hand.size }
  claim @board.to_move < @players.size

// All that one player knows.
pub data View { board: Board, seat: Size, hand: List<Card>, habit: Habit }

// Deals from the front of `deck`, and gives the players the first habits in order.
pub fn Game.deal(player_count: Size, first_seat: Size, deck: [Card], habits: [Habit]) -> Game {
  require first_seat < player_count <= habits.size
  require player_count * starting_hand_size + 2 < deck.size

  players = List.filled_by(player_count, seat => Player {
    hand: copy deck[seat * starting_hand_size..(seat + 1) * starting_hand_size],
    habit: habits[seat],
  })

  dealt = player_count * starting_hand_size
  stock = copy deck[dealt + 2..]
  board = Board {
    pile: Pile { under: deck[dealt], top: deck[dealt + 1] },
    hand_sizes: players.map(player => player.hand.size),
    stock_size: stock.size,
    to_move: first_seat,
  }

  Game { board, players, stock }
}

pub fn Game.view(self, seat: Size) -> View {
  View { board: @board, seat, hand: @players[seat].hand, habit: @players[seat].habit }
}

pub fn View.choices(self) -> List<Card> { @habit.choices(@board.pile, @hand) }

// Everyone's habit, but only once the game is over.
pub fn Game.reveal_habits(self) -> List<Habit>? {
  claim (result is not none) == @board.is_over()

  if @board.is_over() { @players.map(player => player.habit) } else { none }
}

spec fn Game.copies_of(self, card: Card) -> Int {
  @players.sum(player => player.hand.count_of(card))
    + @stock.count_of(card)
    + @buried.count_of(card)
    + [@board.pile.under, @board.pile.top].count_of(card)
}

fn Game.check_turn(self, seat: Size) {
  if @board.is_over() { fail IllegalMove.game_over }
  if seat != @board.to_move { fail IllegalMove.not_your_turn }
}

// Draws `count` cards, or as many as the stock has left.
fn Game.draw(edit self, seat: Size, count: Size) {
  require seat < @players.size

  drawn = @stock.split_off(max(@stock.size - count, 0))
  @players[seat].hand.append(drawn)
  @board.stock_size = @stock.size
  @board.hand_sizes[seat] = @players[seat].hand.size
}

pub fn Game.play(edit self, seat: Size, card: Card) -> Play {
  // A card is accepted just when it's its player's turn and their habit allows it.
  claim succeeds
    == old (not @board.is_over()
      and seat == @board.to_move
      and @players[seat].habit.allows(@board.pile, @players[seat].hand, card))
  claim if fails { identical(self, old self) }
  claim every counted: Card { @copies_of(counted) == old @copies_of(counted) }

  @check_turn(seat)
  edit player = @players[seat]
  position = player.hand.find(card) else fail IllegalMove.not_in_hand
  if not player.habit.allows(@board.pile, player.hand, card) { fail IllegalMove.against_habit }

  play = Play { turn: @board.turn(), seat, pile: @board.pile, card }
  _ = player.hand.remove(position)
  @board.hand_sizes[seat] = player.hand.size
  @buried.push(@board.pile.under)
  @board.pile = Pile { under: @board.pile.top, top: card }
  @board.plays.push(play)
  @board.to_move = (seat + 1) % @players.size
  if not play.follows() { @draw(seat, 1) }
  play
}

// Take two games that look the same to `observer`, though the other hands and habits may differ, so
// that `card` may be forced in one and a free choice in the other. If it's played in both, they
// still look the same.
pub fn forced_and_free_plays_look_alike(
  take a: Game,
  take b: Game,
  observer: Size,
  card: Card,
) -> Bool {
  require observer < a.players.size and observer != a.board.to_move
  require a.board == b.board and a.view(observer) == b.view(observer)
  claim if succeeds { result }

  seat = a.board.to_move
  a.play(seat, card) == b.play(seat, card) and a.view(observer) == b.view(observer)
}
