// The part of a game that everyone can see. Nothing here depends on anyone's habit or hand, beyond
// the cards that were played and the verdicts that were given.
import ./cards { Card, Pile, pack }
import ./habits { Habit }

// `pile` is what the card was played on, and `hand_size` counts the card too. Turns count from 1.
pub data Play { turn: Int, seat: Size, pile: Pile, card: Card, hand_size: Size }

pub fn Play.follows(self) -> Bool { @card.follows(@pile.top) }

// With this habit, a player who held `other` couldn't have made the play.
pub fn Play.yields_to(self, other: Card, habit: Habit) -> Bool {
  claim result == not habit.allows(@pile, [@card, other], @card)

  habit.urge(@pile, other) > habit.urge(@pile, @card)
}

// An accusation comes before the card that's played on its turn.
pub data Accusation {
  turn: Int,
  accuser: Size,
  accused: Size,
  guess: Habit,
  is_right: Bool,
  alibis: List<Int> = [],  // the turns that were replayed as ones that the guess forbids
}

pub data Board {
  pile: Pile,
  hand_sizes: List<Size>,
  stock_size: Size,
  to_move: Size,
  plays: List<Play> = [],
  accusations: List<Accusation> = [],
}

pub fn Board.turn(self) -> Int { @plays.size + 1 }

pub fn Board.is_over(self) -> Bool { @stock_size == 0 or @hand_sizes.has(0) }

// Each play and each accusation makes this smaller, so every game comes to an end.
pub spec fn Board.most_moves_left(self) -> Int { 2 * @stock_size + @hand_sizes.sum() }

pub fn Board.has_accused_this_turn(self) -> Bool {
  @accusations.last() is some(latest) and latest.turn == @turn()
}

// The turn on which the seat got the habit that it has now.
fn Board.habit_since(self, seat: Size) -> Int {
  @accusations.last_where(made => made.accused == seat and made.is_right)?.turn else 1
}

// The plays that are evidence of the seat's present habit.
pub fn Board.evidence(self, seat: Size) -> List<Play> {
  since = @habit_since(seat)
  @plays.filter(play => play.seat == seat and play.turn >= since)
}

// The evidence on which the condition of `habit` held.
pub fn Board.plays_that_set_off(self, seat: Size, habit: Habit) -> List<Play> {
  @evidence(seat).filter(play => habit.is_triggered(play.pile))
}

// How many cards must be left from the hand of `play` after the `later` plays, if it had none that
// the play yields to.
pub spec fn fewest_kept(play: Play, later: [Play], guess: Habit) -> Int {
  last = later.last() else return play.hand_size - 1
  kept = min(fewest_kept(play, later[..later.size - 1], guess), last.hand_size)
  if play.yields_to(last.card, guess) { kept } else { kept - 1 }
}

// Some later card that the play yields to came from a hand with no room for a new card.
pub spec fn is_belied(play: Play, later: [Play], guess: Habit) -> Bool {
  any at, next in later {
    play.yields_to(next.card, guess) and fewest_kept(play, later[..at], guess) >= next.hand_size
  }
}

pub spec fn Board.is_replayed_against(self, play: Play, guess: Habit) -> Bool {
  any made in @accusations {
    made.alibis.has(play.turn) and every card: Card {
      if play.yields_to(card, made.guess) { play.yields_to(card, guess) }
    }
  }
}

// Whether the player's `later` plays show that they held a card that `play` yields to, because they
// can't have drawn them all since. Drawn cards are the first to be shed, so a hand's size says how
// many of its cards may be new.
fn later_plays_rule_out(play: Play, later: [Play], guess: Habit) -> Bool {
  claim result == is_belied(play, later, guess)

  var kept: Int = play.hand_size - 1  // the fewest cards that can be left from that hand
  for at, next in later {
    invariant kept == fewest_kept(play, later[..at], guess)

    kept = min(kept, next.hand_size)
    if not play.yields_to(next.card, guess) {
      kept -= 1
    } else if kept == next.hand_size {
      return true
    }
  }

  false
}

// A replayed alibi shows that the hand had a card that the play yields to, but not which one. So it
// only rules out `guess` if the play would yield to each such card under `guess` too.
fn Board.replays_rule_out(self, play: Play, guess: Habit) -> Bool {
  claim result == @is_replayed_against(play, guess)

  prove every card: Card { pack[card.index()] == card }
  harmless = pack.filter(card => not play.yields_to(card, guess))
  @accusations.any(
    made => made.alibis.has(play.turn)
      and not harmless.any(card => play.yields_to(card, made.guess))
  )
}

// The play at `at` has been shown to be against the guess, in one of those two ways.
pub spec fn Board.is_seen_against(self, evidence: [Play], at: Int, guess: Habit) -> Bool {
  0 <= at < evidence.size
    and (is_belied(evidence[at], evidence[at + 1..], guess)
      or @is_replayed_against(evidence[at], guess))
}

// The evidence that the table has seen to be against `guess`.
pub fn Board.plays_that_rule_out(self, seat: Size, guess: Habit) -> List<Play> {
  claim every play: Play {
    result.has(play) == any at, listed in @evidence(seat) {
      listed == play and @is_seen_against(@evidence(seat), at, guess)
    }
  }

  evidence = @evidence(seat)
  var found = List<Play>()
  for at, play in evidence {
    if later_plays_rule_out(play, evidence[at + 1..], guess) or @replays_rule_out(play, guess) {
      found.push(play)
    }
  }

  found
}

// What the seat's present habit is known not to be.
pub fn Board.wrong_guesses(self, seat: Size) -> List<Habit> {
  since = @habit_since(seat)
  @accusations
    .filter(made => made.accused == seat and made.turn >= since and not made.is_right)
    .map(made => made.guess)
}

pub spec fn Board.has_fewest(self, seat: Size) -> Bool {
  seat < @hand_sizes.size and every size in @hand_sizes { @hand_sizes[seat] <= size }
}

// The seats with the fewest cards.
pub fn Board.leaders(self) -> List<Size> {
  claim every seat: Size { result.has(seat) == @has_fewest(seat) }

  // Somebody wins, and nobody is named twice.
  claim result.is_empty() == @hand_sizes.is_empty()
  claim every at in 1..result.size { result[at - 1] < result[at] }

  prove if @hand_sizes.find_min_by(size => size) is some(seat) { @has_fewest(seat) }
  var seats = List<Size>()
  for seat, size in @hand_sizes {
    invariant every earlier: Size {
      seats.has(earlier) == (earlier < seat and @has_fewest(earlier))
    }

    if @hand_sizes.all(other => size <= other) { seats.push(seat) }
  }

  seats
}
