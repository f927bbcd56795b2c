import ./cards { list_cards }
import ./helpers { card_of, cards_of }
import ./phrases { parse_habit }

// Seat 0 moves first, on 3H and 9D. Cards are drawn from the end of `stock`.
fn new_game(stock: Str = "4C 4C 4C 4C 4C 4C 8S") -> Game {
  deck = cards_of("1C 2H 3H 4H 5H 6H 7H 8D 9H 10H  1S 2D 3D 4D 5D 6D 7D 8H 9S 10S  3H 9D {stock}")
  habits = [
    "after two red cards play lowest",
    "after a black card play even",
    "after odd play high",
  ]
  Game.deal(2, 10, 0, deck, habits.map(phrase => parse_habit(phrase) catch _ {
    panic("not a habit")
  }))
}

fn Game.play_all(edit self, cards: Str) {
  for card in cards_of(cards) { _ = @play(@board.to_move, card) }
}

test "a move out of turn, out of hand or against a habit is refused" {
  var game = new_game()
  expect game.play(1, card_of("2D")) fails :not_your_turn
  expect game.play(0, card_of("2D")) fails :not_in_hand
  expect game.play(0, card_of("8D")) fails :against_habit
  expect game.board == new_game().board
}

test "a card that matches neither suit nor rank costs a draw" {
  var game = new_game()
  game.play_all("1C")
  expect list_cards(game.view(0).hand) == "2H 3H 4H 5H 6H 7H 8D 8S 9H 10H"
  game.play_all("8H 8D")
  expect game.board.hand_sizes == [9, 10]
  game.play_all("7D")
  expect game.board.hand_sizes == [9, 9]
  expect game.board.stock_size == 5
}

test "when the stock runs out, the fewest cards win, and only then are habits shown" {
  var game = new_game(stock: "4C 4C 4C")
  game.play_all("1C 8H 8D 7D")
  expect game.reveal_habits() is none
  game.play_all("2H")
  expect game.board.leaders() == [0, 1]
  expect game.reveal_habits() == [game.view(0).habit, game.view(1).habit]
  expect game.play(1, card_of("2D")) fails :game_over
}

test "the first to shed every card wins" {
  deck = cards_of("5H ".repeat(30))
  habit = parse_habit("after red play black")
  var game = Game.deal(2, 10, 1, deck, [habit, habit, habit])
  game.play_all("5H ".repeat(19))
  expect game.board.is_over() and game.board.leaders() == [1]
}

// Seat 0's habit binds on turns 1 and 5, and its condition doesn't hold on turn 3. Seat 1 is next.
fn game_under_way() -> Game {
  var game = new_game(stock: "4C ".repeat(9) + "8S")
  game.play_all("1C 8H 8D 7D 2H")
  game
}

fn turns(plays: [Play]) -> List<Int> { plays.map(play => play.turn) }

test "a right accusation replays the telltale turns, pays the accuser and changes the habit" {
  var game = game_under_way()
  guess = parse_habit("after two hearts or diamonds play the smallest card")
  :unmasked(habit, telltales) = game.accuse(1, 0, guess) else panic("not unmasked")
  expect habit == game_under_way().view(0).habit
  expect telltales.map(told => (told.play.turn, told.was_bound)) == [(1, true), (5, true)]
  expect game.board.hand_sizes == [9 + 3, 9 - 3]
  expect game.view(0).habit == parse_habit("after odd play high")

  // The turns played under the old habit are no evidence about the new one.
  game.play_all("2D 3H")
  expect game.accuse(1, 0, parse_habit("after odd play high")) is :unmasked(_, [])
}

test "a wrong accusation replays the turns that disprove it, and costs the accuser" {
  var game = game_under_way()
  :disproved(alibis) =
    game.accuse(1, 0, parse_habit("after red play lowest")) else panic("no alibi")
  expect turns(alibis) == [3]
  expect game.board.hand_sizes == [9, 9 + 2]
}

test "a guess that fits every turn is still wrong if it means something else" {
  var game = game_under_way()
  :fooled(decoys) = game.accuse(1, 0, parse_habit("after odd play lowest")) else panic("not fooled")
  expect turns(decoys) == [1, 5]
}

test "a turn on which no card obeyed is replayed as one that didn't bind" {
  habit = parse_habit("after red play black")
  var game = Game.deal(2, 10, 0, cards_of("5H ".repeat(30)), [habit, habit, habit])
  game.play_all("5H")
  expect game.accuse(1, 0, habit) is :unmasked(_, [Telltale { was_bound: false, .. }])
}

test "a right accusation can shed the accuser's last card" {
  habit = parse_habit("after red play black")
  var game = Game.deal(2, 10, 0, cards_of("5H ".repeat(30)), [habit, habit, habit])
  game.play_all("5H ".repeat(18))
  _ = game.accuse(0, 1, habit)
  expect game.board.is_over() and game.board.hand_sizes == [0, 4]
}

test "a player accuses somebody else, on their own turn, once" {
  var game = game_under_way()
  guess = parse_habit("after red play lowest")
  expect game.accuse(0, 1, guess) fails :not_your_turn
  expect game.accuse(1, 1, guess) fails :self_accusation
  _ = game.accuse(1, 0, guess)
  expect game.accuse(1, 0, guess) fails :already_accused
}

test "a deal gives out each card of the deck once" (deck: [Card; 15]) {
  habit = parse_habit("after red play black")
  game = Game.deal(3, 4, 0, deck, [habit, habit, habit, habit])
  dealt =
    game.players.flat_map(player => player.hand) + [game.board.pile.under, game.board.pile.top]
  expect list_cards(dealt + game.stock) == list_cards(deck)
}
