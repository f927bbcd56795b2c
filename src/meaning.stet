// Decides whether two habits mean the same, whatever their words.
//
// There is no end of possible hands, but on each pile a habit only ranks the cards by its urge for
// them. So two habits that agree on every hand of two cards agree on every hand.
import ./cards { Card, Pile, nth_card, pack_size }
import ./habits { Habit }

// No pile and no hand could ever tell the two habits apart.
pub spec fn allow_the_same(a: Habit, b: Habit) -> Bool {
  every pile: Pile { allow_the_same_on(a, b, pile) }
}

pub spec fn allow_the_same_on(a: Habit, b: Habit, pile: Pile) -> Bool {
  every hand: List<Card> {
    every card: Card { a.allows(pile, hand, card) == b.allows(pile, hand, card) }
  }
}

pub fn same_meaning(a: Habit, b: Habit) -> Bool {
  claim result == allow_the_same(a, b)

  for top in 0..pack_size {
    invariant every pile: Pile {
      if pile.top.index() < top { allow_the_same_on(a, b, pile) }
    }

    // The card underneath only decides which habits are set off, so most piles needn't be compared.
    var compared = List<(Bool, Bool)>()
    for under in 0..pack_size {
      invariant every pile: Pile {
        if pile.top.index() == top
            and (pile.under.index() < under or compared.has(which_are_set_off(a, b, pile))) {
          allow_the_same_on(a, b, pile)
        }
      }

      next = Pile { under: nth_card(under), top: nth_card(top) }
      set_off = which_are_set_off(a, b, next)
      if compared.has(set_off) { continue }
      if not same_meaning_on(a, b, next) { return false }
      compared.push(set_off)
    }
  }

  true
}

fn which_are_set_off(a: Habit, b: Habit, pile: Pile) -> (Bool, Bool) {
  (a.is_triggered(pile), b.is_triggered(pile))
}

// The habit's urge for each card of a pack.
fn urges(habit: Habit, pile: Pile) -> List<Int> {
  claim result.size == pack_size
  claim every index in 0..pack_size { result[index] == habit.urge(pile, nth_card(index)) }
  claim every card: Card { result[card.index()] == habit.urge(pile, card) }

  List.filled_by(pack_size, index => habit.urge(pile, nth_card(index)))
}

// Finds two positions whose order is different in the two lists.
fn find_disagreement(a: [Int], b: [Int]) -> (Size, Size)? {
  require a.size == b.size
  claim if result is some((i, j)) {
    i < a.size and j < a.size and (a[j] <= a[i]) != (b[j] <= b[i])
  }

  claim if result is none {
    every i in 0..a.size {
      every j in 0..a.size { (a[j] <= a[i]) == (b[j] <= b[i]) }
    }
  }

  for i in 0..a.size {
    for j in 0..a.size {
      if (a[j] <= a[i]) != (b[j] <= b[i]) { return (i, j) }
    }
  }

  none
}

fn same_meaning_on(a: Habit, b: Habit, pile: Pile) -> Bool {
  claim result == allow_the_same_on(a, b, pile)

  urges_a = urges(a, pile)
  urges_b = urges(b, pile)
  if find_disagreement(urges_a, urges_b) is some((i, j)) {
    // The hand of just these two cards tells the habits apart.
    spec hand: List<Card> = [nth_card(i), nth_card(j)]
    prove a.allows(pile, hand, nth_card(i)) != b.allows(pile, hand, nth_card(i))
    return false
  }

  // Both habits put any two cards in the same order.
  prove every card: Card {
    every other: Card {
      (a.urge(pile, other) <= a.urge(pile, card)) == (b.urge(pile, other) <= b.urge(pile, card))
    }
  }

  true
}

// Such a habit is no habit at all, as with playing higher after a 10.
pub fn never_restricts(habit: Habit) -> Bool {
  // A guess is only turned away for this if it really allows every card of every hand.
  claim result == every pile: Pile {
    every hand: List<Card> {
      every card: Card { habit.allows(pile, hand, card) == hand.has(card) }
    }
  }

  same_meaning(habit, Habit { ..habit, condition: [] })
}
