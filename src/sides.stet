// Joins the sides of an "or" into a condition or an action, if they keep to README.md's limits.
part of phrases

// What comes before a side's describing words. `one` is "one", "1" or "any".
type Opener = nothing | article | one | two | definite | negation

// What stands on one side of an "or". `words` are its CARD's, up to any DETAIL.
data Side {
  opener: Opener,
  words: List<Text> = [],
  detail: List<Text> = [],
  terms: List<Term> = [],
  ends_in_noun: Bool = false,
}

type Limit =
  | reach_across_or
  | reach_of_not
  | span_or_pile
  | count_or_rank
  | rank_and_number
  | one_card_or_two
  | one_or_both
  | two_compared
  | no_such_card
  | high_or_highest

table problem_of(limit: Limit) -> Str {
  :reach_across_or => "Give each side of \"or\" one describing word, or else say each in full."
  :reach_of_not    => "\"Not\" could cover one word or more. Give each its own, or use \"non-\"."
  :span_or_pile    => "\"Higher\" or \"lower\" could compare with the rank or with the pile."
  :count_or_rank   => "That number could be a count or a rank."
  :rank_and_number => "That could be a range. Give its bounds with \"above\" and \"below\"."
  :one_card_or_two => "That could be one card or two. Count them, and say each word once."
  :one_or_both     => "That could describe one of the two cards. \"Two\" describes both."
  :two_compared    => "Only two cards show, so just the top one can be higher or lower."
  :no_such_card    => "No card is all of those things. Did you mean \"or\"?"
  :high_or_highest => "That could mean highest or lowest. Say so, or else put \"a\" first."
}

table example_for(limit: Limit) -> Str {
  :reach_across_or => "after two hearts or diamonds, play a red even card or a black even card"
  :reach_of_not    => "after a non-red card or a 7, play not a club and not a spade"
  :span_or_pile    => "after a red 6 or higher, play a lower card or a 5"
  :count_or_rank   => "after two red cards, play a red 2"
  :rank_and_number => "after a card above 5, play a card above 2 and below 7"
  :one_card_or_two => "after two red cards, play a red even card"
  :one_or_both     => "after two cards that are red, play an odd card"
  :two_compared    => "after a higher card, play a lower card"
  :no_such_card    => "after a heart or a diamond, play an odd card"
  :high_or_highest => "after a red card, play the highest card"
}

fn past_limit(limit: Limit) -> Refusal { ask_to_reword(problem_of(limit), example_for(limit)) }

fn is_number(term: Term) -> Bool { term.feature is :rank(_) | :above(_) | :below(_) }

fn is_rank(term: Term) -> Bool { term.feature is :rank(_) and not term.is_negated }

fn is_way(term: Term) -> Bool { term.feature is :higher | :lower }

fn Side.has_not(self) -> Bool { @opener is :negation or @detail.has("not") }

// As in "2 of hearts".
fn Side.is_rank_of_suit(self) -> Bool {
  @words is [word] and parse_rank(word) is not none and @detail is ["of", _]
}

// As in "2", "a 2" or "2s".
fn Side.is_only_a_rank(self) -> Bool {
  @opener is :nothing | :article and @words is [_] and @terms is [term] and is_rank(term)
}

// As in "2" or "any 2".
fn Side.is_only_a_number(self) -> Bool {
  @opener is not :article and @words is [word] and parse_rank(word) is not none and @detail == []
}

// As in "red cards" or "reds". "Hearts" and "2s" are only a suit's or a rank's name.
fn Side.is_plural(self) -> Bool {
  @words is [.., last] and last.ends_with("s") and (last is "cards" | "ones" or not @ends_in_noun)
}

fn Side.is_in_full(self) -> Bool {
  @opener is :article | :one | :two
    and @ends_in_noun
    and not @terms.is_empty()
    and (@detail.is_empty() or @is_rank_of_suit())
}

// No word can be meant of more than its own side, as "7" may be in "a red or black 7", or "hearts"
// in "a 2 or a 4 of hearts".
fn check_list(sides: [Side]) {
  if sides.size == 1 { return }
  if sides[..sides.size - 1].any(side => side.has_not()) { fail past_limit(:reach_of_not) }
  if sides.all(side => side.terms.size == 1) { return }
  for at, side in sides {
    follows_number = at > 0 and sides[at - 1].terms is [.., last] and is_number(last)
    if not side.is_in_full() or (side.is_rank_of_suit() and follows_number) {
      fail past_limit(:reach_across_or)
    }
  }
}

fn is_possible(kind: Kind) -> Bool {
  pack.any(card => pack.any(other => kind.matches(card, other)))
}

// Adds a side as an alternative. These limits go by its terms, so its shown words keep to them too.
fn add_side(edit kind: Kind, terms: [Term], needs_both: Bool = false) {
  // This is nearly always a slip for "or", and shouldn't cost the player a penalty.
  if not is_possible(Kind { alternatives: [terms] }) { fail past_limit(:no_such_card) }
  if terms.first_where(is_rank) is some(rank) and terms.any(it => is_number(it) and it != rank) {
    fail past_limit(:rank_and_number)
  }

  if needs_both and terms.any(is_way) { fail past_limit(:two_compared) }
  if not needs_both and terms.any(term => terms.count(it => it == term) > 1) {
    fail past_limit(:one_card_or_two)
  }

  // It looks like a span, as in "a 6 or any higher card".
  if terms is [Term { feature: :higher | :lower, is_negated: false }, ..]
      and kind.alternatives.last() is some(previous)
      and previous.any(is_number) {
    fail past_limit(:span_or_pile)
  }

  kind.alternatives.push(terms)
}

// "Two" covers each side up to the next that has a count of its own, so "two hearts or spades" is
// one trigger, and "two hearts or a spade" is two.
fn condition_of(sides: [Side]) -> List<Trigger> {
  check_list(sides)
  if sides.size > 1
      and sides.any(side => side.is_only_a_number())
      and not sides.all(side => side.is_only_a_rank()) {
    fail past_limit(:count_or_rank)  // as in "a red card or 2"
  }

  var triggers = List<Trigger>()
  for side in sides {
    if side.opener is :definite and sides.size > 1 and (side.words is not ["same", _]) {
      fail past_limit(:reach_across_or)  // as in "two hearts or the spades"
    }

    ends_two = side.opener is :article | :one and triggers is [.., last] and last.needs_both
    if triggers.is_empty() or side.opener is :two or ends_two {
      triggers.push(Trigger { kind: Kind { alternatives: [] }, needs_both: side.opener is :two })
    }

    edit trigger = triggers[triggers.size - 1]
    if trigger.needs_both and (side.opener is :negation or side.detail is [_, "is" | "has", ..]) {
      fail past_limit(:one_or_both)
    }

    if not trigger.needs_both and side.is_plural() { fail past_limit(:one_card_or_two) }
    add_side(edit trigger.kind, side.terms, trigger.needs_both)
  }

  triggers
}

// As in "their high card" or "the lower one".
fn Side.looks_like_pick(self) -> Bool {
  @opener is :definite and parse_feature(@words[0]) is some(:high | :low | :higher | :lower)
}

fn action_of(sides: [Side], pick: Pick) -> Action {
  check_list(sides)
  var kind = Kind { alternatives: [] }
  for side in sides {
    if side.looks_like_pick() { fail past_limit(:high_or_highest) }
    add_side(edit kind, side.terms)
  }

  Action { kind, pick }
}
