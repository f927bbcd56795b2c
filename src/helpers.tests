// Short ways for tests to write cards, habits and deals.
import random { Rng }
import ./cards { Card, Pile, parse_card }
import ./game { Game }
import ./habits { Habit }
import ./phrases { parse_habit }

pub const brief_habit = "after two red cards play the lowest card"
pub const black_after_odd = "after an odd card play a black card"
pub const red_after_high = "after a high card play a red card"
pub const odd_after_low = "after a low card play an odd card"

pub fn card_of(word: Str) -> Card { parse_card(word) else panic("not a card") }

pub fn cards_of(words: Str) -> List<Card> { words.words().map(word => card_of(word)) }

// The second card is on top.
pub fn pile_of(words: Str) -> Pile {
  [under, top] = cards_of(words) else panic("a pile shows two cards")
  Pile { under, top }
}

fn habit_of(phrase: Str) -> Habit {
  parse_habit(phrase) catch _ { panic("not a habit") }
}

// Deals each seat its hand and habit. Cards are drawn from the end of `stock`, and the first player
// to be unmasked gets `spare_habit`.
pub fn stacked_game(
  hands: [Text],
  habits: [Text],
  pile: Str,
  stock: Str,
  first_seat: Size = 0,
  spare_habit: Str = "after odd play high",
) -> Game {
  deck = cards_of("{hands.join(" ")} {pile} {stock}")
  dealt = habits.map(phrase => habit_of(phrase)) + [habit_of(spare_habit)]
  Game.deal(hands.size, cards_of(hands[0]).size, first_seat, deck, dealt)
}

// A game of two, in which seat 0 is to play on 3H and 9D.
pub fn sample_game(stock: Str = "4C 4C 4C 4C 4C 4C 8S", first_habit: Str = brief_habit) -> Game {
  stacked_game(
    ["1C 2H 3H 4H 5H 6H 7H 8D 9H 10H", "1S 2D 3D 4D 5D 6D 7D 8H 9S 10S"],
    [first_habit, "after a black card play even"],
    "3H 9D",
    stock,
  )
}

pub fn one_of<T: Copy>(edit rng: Rng, items: [T]) -> T { items[rng.below(items.size)] }
