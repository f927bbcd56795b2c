import ./dealer
import ./helpers { cards_of, pile_of }
import ./phrases { parse_habit }

test "a bot avoids a draw unless its habit forces one" {
  habit = parse_habit("after two red cards play lowest")
  (pile, expected) = each(("3S 9D", "8D"), ("3H 9D", "1C"))
  board = Board { pile: pile_of(pile), hand_sizes: [3, 3], stock_size: 9, to_move: 0 }
  expect choose_card(View { board, seat: 0, hand: cards_of("1C 8D 10S"), habit }).text() == expected
}

test "a bot doesn't accuse without evidence" {
  expect choose_accusation(dealer.deal(each(2..=6)).board) is none
}

// Chance alone would be right about once in as many guesses as there are habits.
test "bots finish their games, and are often right when they accuse" {
  var right = 0, wrong = 0
  for round in 0..30 {
    var game = dealer.deal(2 + round % 5)
    while not game.board.is_over() {
      seat = game.board.to_move
      if choose_accusation(game.board) is some((accused, guess)) {
        if game.accuse(seat, accused, guess) is :unmasked(_, _) { right += 1 } else { wrong += 1 }
      } else {
        _ = game.play(seat, choose_card(game.view(seat)))
      }
    }
  }

  expect right >= 40 and right * 2 > wrong
}
