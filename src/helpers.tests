// Short ways for tests to write cards.
import ./cards { Card, Pile, parse_card }

pub fn card_of(word: Str) -> Card { parse_card(word) else panic("not a card") }

pub fn cards_of(words: Str) -> List<Card> { words.words().map(word => card_of(word)) }

// The second card is on top.
pub fn pile_of(words: Str) -> Pile {
  [under, top] = cards_of(words) else panic("a pile shows two cards")
  Pile { under, top }
}
