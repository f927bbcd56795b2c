// The cards. A pack has the ranks 1 to 10 in each of four suits.

pub const top_rank = 10

pub type Rank = Int where 1 <= it <= top_rank

pub table Suit | letter: Str | noun: Str | is_red: Bool {
  clubs        | "C"         | "club"    | false
  diamonds     | "D"         | "diamond" | true
  hearts       | "H"         | "heart"   | true
  spades       | "S"         | "spade"   | false
}

pub data Card { rank: Rank, suit: Suit }

// The two cards that show on the shared pile. They're all that a habit can react to.
pub data Pile { under: Card, top: Card }

pub const pack_size = 4 * top_rank

pub const pack: List<Card> = List.filled_by(pack_size, index => nth_card(index))

// The cards of a pack, in order of rank and then of suit.
pub fn nth_card(index: Int) -> Card {
  require 0 <= index < pack_size

  Card { rank: index / 4 + 1, suit: Suit.all[index % 4] }
}

// The card's position in a pack.
pub fn Card.index(self) -> Int {
  claim 0 <= result < pack_size and nth_card(result) == self

  (@rank - 1) * 4 + Int(@suit)
}

pub fn Card.text(self) -> Text { "{@rank}{@suit.letter}" }

// Reads a card such as 7H or 10s.
pub fn parse_card(word: Str) -> Card? {
  pack.first_where(card => card.text().equals_no_case_ascii(word))
}

// Lists cards in the order of a pack, which says nothing of when each was drawn.
pub fn list_cards(cards: [Card]) -> Text {
  cards.sorted_by(card => card.index()).map(card => card.text()).join(" ")
}

// A card that doesn't follow costs its player a draw.
pub fn Card.follows(self, top: Card) -> Bool { @suit == top.suit or @rank == top.rank }

test "a card reads back as itself" (card: Card) {
  expect parse_card(card.text()) == card
  expect parse_card(card.text().lower_ascii()) == card
}

expect parse_card(each("", "H", "0H", "11H", "7", "7X", "07H")) is none
