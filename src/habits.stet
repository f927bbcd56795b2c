// What a habit is, and which cards it lets its player choose from.
import ./cards { Card, Pile, Rank, Suit, top_rank }

const highest_low_rank = top_rank / 2

// Something that's true or false of a card. The last five compare it with another card.
pub type Feature =
  | red
  | black
  | even
  | odd
  | high
  | low
  | suit(Suit)
  | rank(Rank)
  | above(Rank)
  | below(Rank)
  | higher
  | lower
  | same_suit
  | same_color
  | same_rank

pub data Term { feature: Feature, is_negated: Bool = false }

// A kind of card, such as "a red even card or a spade". A card is of the kind if it has all the
// terms of any one alternative.
pub data Kind { alternatives: List<List<Term>> }

// A test of the pile's top card, or of both the cards that show.
pub data Trigger { kind: Kind, needs_both: Bool = false }

// Which cards of the action's kind will do.
pub type Pick = whichever | lowest | highest

pub data Action { kind: Kind, pick: Pick = :whichever }

// The condition holds if any of its triggers does.
pub data Habit { condition: List<Trigger>, action: Action }

fn Feature.holds(self, card: Card, other: Card) -> Bool {
  match self {
    :red => card.suit.is_red
    :black => not card.suit.is_red
    :even => card.rank % 2 == 0
    :odd => card.rank % 2 == 1
    :high => card.rank > highest_low_rank
    :low => card.rank <= highest_low_rank
    :suit(suit) => card.suit == suit
    :rank(rank) => card.rank == rank
    :above(rank) => card.rank > rank
    :below(rank) => card.rank < rank
    :higher => card.rank > other.rank
    :lower => card.rank < other.rank
    :same_suit => card.suit == other.suit
    :same_color => card.suit.is_red == other.suit.is_red
    :same_rank => card.rank == other.rank
  }
}

// Words such as "higher" compare `card` with `other`.
pub fn Kind.matches(self, card: Card, other: Card) -> Bool {
  @alternatives.any(terms => terms.all(term => term.feature.holds(card, other) != term.is_negated))
}

fn Trigger.fires(self, pile: Pile) -> Bool {
  @kind.matches(pile.top, pile.under) and (not @needs_both or @kind.matches(pile.under, pile.top))
}

pub fn Habit.is_triggered(self, pile: Pile) -> Bool {
  @condition.any(trigger => trigger.fires(pile))
}

// How strongly the habit pulls toward a card, where 0 is not at all. A player has to play one of
// the cards in their hand that pull hardest, so if none pulls, they're free.
pub fn Habit.urge(self, pile: Pile, card: Card) -> Int {
  if not (@is_triggered(pile) and @action.kind.matches(card, pile.top)) { return 0 }
  match @action.pick {
    :whichever => 1
    :lowest => top_rank + 1 - card.rank
    :highest => card.rank
  }
}

// The brief's own words for the rule, which the claims below hold `urge` to.
spec fn obeys(action: Action, top: Card, hand: [Card], card: Card) -> Bool {
  action.kind.matches(card, top) and every other in hand {
    if action.kind.matches(other, top) {
      match action.pick {
        :whichever => true
        :lowest => card.rank <= other.rank
        :highest => card.rank >= other.rank
      }
    }
  }
}

pub fn Habit.binds(self, pile: Pile, hand: [Card]) -> Bool {
  // A habit binds only when its condition holds and the player has a card that obeys it.
  claim result
    == (@is_triggered(pile) and any card in hand { obeys(@action, pile.top, hand, card) })

  strongest = hand.max_by(card => @urge(pile, card)) else return false
  @urge(pile, strongest) > 0
}

pub fn Habit.allows(self, pile: Pile, hand: [Card], card: Card) -> Bool {
  // A bound player may play just the cards that obey, and a free one any card that they hold.
  claim result
    == (hand.has(card) and (not @binds(pile, hand) or obeys(@action, pile.top, hand, card)))

  hand.has(card) and hand.all(other => @urge(pile, other) <= @urge(pile, card))
}

pub fn Habit.choices(self, pile: Pile, hand: [Card]) -> List<Card> {
  // No habit leaves a player without a card to play.
  claim result.is_empty() == hand.is_empty()
  claim every card: Card { result.has(card) == @allows(pile, hand, card) }

  hand.filter(card => @allows(pile, hand, card))
}
