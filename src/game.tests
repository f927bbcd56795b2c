import ./cards { list_cards }
import ./helpers { card_of, cards_of, sample_game, stacked_game }
import ./phrases { parse_habit }

const black_after_red = "after red play black"

// Every card is the 5 of hearts, so no play costs a draw, and none obeys either player's habit.
fn game_of_fives(first_seat: Size = 0) -> Game {
  fives = "5H ".repeat(10)
  stacked_game(
    [fives, fives],
    [black_after_red, black_after_red],
    "5H 5H",
    "5H ".repeat(8),
    first_seat,
  )
}

fn Game.play_all(edit self, cards: Str) {
  for card in cards_of(cards) { _ = @play(@board.to_move, card) }
}

test "a move out of turn, out of hand or against a habit is refused" {
  var game = sample_game()
  expect game.play(1, card_of("2D")) fails :not_your_turn
  expect game.play(0, card_of("2D")) fails :not_in_hand
  expect game.play(0, card_of("8D")) fails :against_habit
  expect game.board == sample_game().board
}

test "a card that matches neither suit nor rank costs a draw" {
  var game = sample_game()
  game.play_all("1C")
  expect list_cards(game.view(0).hand) == "2H 3H 4H 5H 6H 7H 8D 8S 9H 10H"
  game.play_all("8H 8D")
  expect game.board.hand_sizes == [9, 10]
  game.play_all("7D")
  expect game.board.hand_sizes == [9, 9]
  expect game.board.stock_size == 5
}

test "when the stock runs out, the fewest cards win, and only then are habits shown" {
  var game = sample_game(stock: "4C 4C 4C")
  game.play_all("1C 8H 8D 7D")
  expect game.reveal_habits() is none
  game.play_all("2H")
  expect game.board.leaders() == [0, 1]
  expect game.reveal_habits() == [game.view(0).habit, game.view(1).habit]
  expect game.play(1, card_of("2D")) fails :game_over
}

test "the first to shed every card wins" {
  var game = game_of_fives(first_seat: 1)
  game.play_all("5H ".repeat(19))
  expect game.board.is_over() and game.board.leaders() == [1]
}

// Seat 0's habit binds on turns 1 and 5, and its condition doesn't hold on turn 3. Seat 1 is next.
fn game_under_way() -> Game {
  var game = sample_game(stock: "4C ".repeat(9) + "8S")
  game.play_all("1C 8H 8D 7D 2H")
  game
}

fn turns(plays: [Play]) -> List<Int> { plays.map(play => play.turn) }

test "a right accusation replays the telltale turns, pays the accuser and changes the habit" {
  var game = game_under_way()
  guess = parse_habit("after two hearts or diamonds play the smallest card")
  :unmasked(habit, telltales) = game.accuse(1, 0, guess) else panic("not unmasked")
  expect habit == game_under_way().view(0).habit
  expect telltales.map(told => (told.play.turn, told.was_bound)) == [(1, true), (5, true)]
  expect game.board.hand_sizes == [9 + 3, 9 - 3]
  expect game.view(0).habit == parse_habit("after odd play high")

  // The turns played under the old habit are no evidence about the new one.
  game.play_all("2D 3H")
  expect game.accuse(1, 0, parse_habit("after odd play high")) is :unmasked(_, [])
}

test "a wrong accusation replays the turns that disprove it, and costs the accuser" {
  var game = game_under_way()
  :disproved(alibis) =
    game.accuse(1, 0, parse_habit("after red play lowest")) else panic("no alibi")
  expect turns(alibis) == [3]
  expect game.board.hand_sizes == [9, 9 + 2]
}

test "a guess that fits every turn is still wrong if it means something else" {
  var game = game_under_way()
  :fooled(decoys) = game.accuse(1, 0, parse_habit("after odd play lowest")) else panic("not fooled")
  expect turns(decoys) == [1, 5]
}

test "a turn on which no card obeyed is replayed as one that didn't bind" {
  habit = parse_habit(black_after_red)
  var game = game_of_fives()
  game.play_all("5H")
  expect game.accuse(1, 0, habit) is :unmasked(_, [Telltale { was_bound: false, .. }])
}

test "a right accusation can shed the accuser's last card" {
  habit = parse_habit(black_after_red)
  var game = game_of_fives()
  game.play_all("5H ".repeat(18))
  _ = game.accuse(0, 1, habit)
  expect game.board.is_over() and game.board.hand_sizes == [0, 4]
}

test "a player accuses somebody else, on their own turn, once" {
  var game = game_under_way()
  guess = parse_habit("after red play lowest")
  expect game.accuse(0, 1, guess) fails :not_your_turn
  expect game.accuse(1, 1, guess) fails :self_accusation
  _ = game.accuse(1, 0, guess)
  expect game.accuse(1, 0, guess) fails :already_accused
}

test "a deal gives out each card of the deck once" (deck: [Card; 15]) {
  habit = parse_habit(black_after_red)
  game = Game.deal(3, 4, 0, deck, [habit, habit, habit, habit])
  dealt =
    game.players.flat_map(player => player.hand) + [game.board.pile.under, game.board.pile.top]
  expect list_cards(dealt + game.stock) == list_cards(deck)
}
