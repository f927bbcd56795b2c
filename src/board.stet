// The part of a game that everyone can see. Nothing here depends on anyone's habit or hand, beyond
// the cards that were played.
import ./cards { Card, Pile }

// `pile` is what the card was played on. Turns count from 1.
pub data Play { turn: Int, seat: Size, pile: Pile, card: Card }

pub fn Play.follows(self) -> Bool { @card.follows(@pile.top) }

pub data Board {
  pile: Pile,
  hand_sizes: List<Size>,
  stock_size: Size,
  to_move: Size,
  plays: List<Play> = [],
}

pub fn Board.turn(self) -> Int { @plays.size + 1 }

pub fn Board.is_over(self) -> Bool { @stock_size == 0 or @hand_sizes.has(0) }

// The seats with the fewest cards.
pub fn Board.leaders(self) -> List<Size> {
  var seats = List<Size>()
  for seat, size in @hand_sizes {
    if @hand_sizes.all(other => size <= other) { seats.push(seat) }
  }

  seats
}
