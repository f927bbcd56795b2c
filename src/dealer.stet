// The habits that can be dealt, and the shuffle that starts a game.
import ./cards { Card, pack }
import ./game { Game }
import ./habits { Habit }
import ./phrases { parse_habit }

// With fewer cards, or longer lists, a game ends before its habits have had time to show.
pub const starting_hand_size = 15

// A dealt habit is one phrase from each list. Players can see the lists, so they know what to look
// for, though a guess may be in any of the forms that README.md lists.
pub const conditions: List<Text> = [
  "a red card", "a black card", "two red cards", "two black cards", "an even card", "an odd card",
  "a high card", "a low card",
]

pub const actions: List<Text> = [
  "the lowest card", "the highest card", "an even card", "an odd card", "a red card",
  "a black card",
]

pub const catalog: List<Habit> = build_catalog()

fn is_about_color(phrase: Str) -> Bool { phrase.contains("red") or phrase.contains("black") }

// Color after color is left out. Everyone follows suit when they can, so "red after red" would
// never show, and "black after red" would cost a draw nearly every time.
fn build_catalog() -> List<Habit> {
  var habits = List<Habit>()
  for condition in conditions {
    for action in actions {
      if is_about_color(condition) and is_about_color(action) { continue }
      habits.push(parse_habit("after {condition} play {action}") catch _ { panic("not a habit") })
    }
  }

  habits
}

// This draws on Random, and not on a seeded generator, whose later cards could be worked out from
// the ones that a player has seen.
fn shuffle<T>(edit items: [T]) {
  claim is_permutation(items, old items)

  for at in reverse 1..items.size { items.swap(at, Random.below(at + 1)) }
}

// Deals a game with one pack for each player, so that it lasts as many rounds at any table.
pub fn deal(player_count: Size) -> Game {
  claim result.board.hand_sizes == List.filled(player_count, 15)
  claim every card: Card { result.copies_of(card) == player_count }
  claim result.has_distinct_habits()

  var deck = List<Card>(), habits = copy catalog
  for _ in 0..player_count { deck.extend(pack) }
  shuffle(edit deck)
  shuffle(edit habits)
  Game.deal(player_count, starting_hand_size, Random.below(player_count), deck, habits)
}
