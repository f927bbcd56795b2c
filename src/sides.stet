// Joins the sides of an "or" into a condition or an action, if they keep to README.md's limits.
// The one on ranks is in rank_limits.stet.
part of phrases

// What comes before a side's describing words. `one` is "one", "1" or "any".
type Opener = nothing | article | one | two | definite | negation

// What may come after them, and describes nothing.
type Noun = card | cards | one | ones

// How a Detail begins, where a limit turns on that. A `singular_verb` is "that is" or "that has".
type Link = of_suit | singular_verb | other

// A DETAIL, a NOTS, or the repeat of "two cards, red and red".
data Detail { terms: List<Term>, link: Link = :other, has_not: Bool = false }

// What stands on one side of an "or", in the order that it's said, as in "a red card of rank 7".
data Side { opener: Opener, words: List<Word> = [], noun: Noun? = none, details: List<Detail> = [] }

fn Side.terms(self) -> List<Term> {
  var terms = @words.filter_map(word => word.term)
  for detail in @details { terms.extend(detail.terms) }
  terms
}

type Limit =
  | reach_across_or
  | reach_of_not
  | span_or_pile
  | count_or_rank
  | rank_and_number
  | one_card_or_two
  | one_or_both
  | two_compared
  | no_such_card
  | high_or_highest

table problem_of(limit: Limit) -> Str {
  :reach_across_or => "Give each side of \"or\" one describing word, or else say each in full."
  :reach_of_not    => "\"Not\" could cover one word or more. Give each its own, or use \"non-\"."
  :span_or_pile    => "\"Higher\" or \"lower\" could compare with the rank or with the pile."
  :count_or_rank   => "That number could be a count or a rank."
  :rank_and_number => "That could be a range. Give its bounds with \"above\" and \"below\"."
  :one_card_or_two => "That could be one card or two. Count them, and say each word once."
  :one_or_both     => "That could describe one of the two cards. \"Two\" describes both."
  :two_compared    => "Only two cards show, so just the top one can be higher or lower."
  :no_such_card    => "No card is all of those things. Did you mean \"or\"?"
  :high_or_highest => "That could mean highest or lowest. Say so, or else put \"a\" first."
}

table example_for(limit: Limit) -> Str {
  :reach_across_or => "after two hearts or diamonds, play a red even card or a black even card"
  :reach_of_not    => "after a non-red card or a 7, play not a club and not a spade"
  :span_or_pile    => "after a red 6 or higher, play a lower card or a 5"
  :count_or_rank   => "after two red cards, play a red 2"
  :rank_and_number => "after a card above 5, play a card above 2 and below 7"
  :one_card_or_two => "after two red cards, play a red even card"
  :one_or_both     => "after two cards that are red, play an odd card"
  :two_compared    => "after a higher card, play a lower card"
  :no_such_card    => "after a heart or a diamond, play an odd card"
  :high_or_highest => "after a red card, play the highest card"
}

fn past_limit(limit: Limit) -> Refusal { ask_to_reword(problem_of(limit), example_for(limit)) }

fn is_number(term: Term) -> Bool { term.feature is :rank(_) | :above(_) | :below(_) }

fn is_rank(term: Term) -> Bool { term.feature is :rank(_) and not term.is_negated }

fn is_way(term: Term) -> Bool { term.feature is :higher | :lower }

fn Side.has_not(self) -> Bool { @details.any(detail => detail.has_not) }

fn Side.has_singular_verb(self) -> Bool { @details.any(detail => detail.link is :singular_verb) }

// The describing word, if it's all that comes between the opener and any details.
fn Side.lone_word(self) -> Word? {
  if @words is [word] and @noun is none { word } else { none }
}

// As in "2", whatever its opener.
fn Side.is_bare_number(self) -> Bool { @lone_word()?.class == :number and @details.is_empty() }

// As in "2 of hearts".
fn Side.is_rank_of_suit(self) -> Bool {
  @lone_word()?.class == :number and @details is [Detail { link: :of_suit, .. }]
}

// As in "2", "a 2", "2s" or "a card of rank 2".
fn Side.is_only_a_rank(self) -> Bool {
  @opener is :nothing | :article
    and (@words.is_empty() or @lone_word()?.size == 1)
    and @terms() is [term]
    and is_rank(term)
}

// As in "the same suit", whose "the" brings in no other card.
fn Side.is_likeness(self) -> Bool {
  @lone_word() is some(Word { term: some(term), size: 2, .. })
    and term.feature is :same_suit | :same_color | :same_rank
    and not term.is_negated
}

// As in "red cards" or "reds". "Hearts" and "2s" are only a suit's or a rank's name.
fn Side.is_plural(self) -> Bool {
  @noun is some(:cards | :ones) or @words is [.., Word { class: :adjective, is_plural: true, .. }]
}

fn Side.is_in_full(self) -> Bool {
  @opener is :article | :one | :two
    and (@noun is not none or @words is [.., Word { class: :number | :noun, .. }])
    and not @terms().is_empty()
    and (@details.is_empty() or @is_rank_of_suit())
}

// No word can be meant of more than its own side, as "7" may be in "a red or black 7", or "hearts"
// in "a 2 or a 4 of hearts".
fn check_list(sides: [Side]) {
  if sides.size == 1 { return }
  if sides[..sides.size - 1].any(side => side.has_not()) { fail past_limit(:reach_of_not) }
  if sides.all(side => side.terms().size == 1) { return }
  for at, side in sides {
    follows_number = at > 0 and sides[at - 1].terms() is [.., last] and is_number(last)
    if not side.is_in_full() or (side.is_rank_of_suit() and follows_number) {
      fail past_limit(:reach_across_or)
    }
  }
}

fn is_possible(kind: Kind) -> Bool {
  pack.any(card => pack.any(other => kind.matches(card, other)))
}

// Adds a side as an alternative. These limits go by its terms, so its shown words keep to them too.
fn add_side(edit kind: Kind, terms: [Term], needs_both: Bool = false) {
  // This is nearly always a slip for "or", and shouldn't cost the player a penalty.
  if not is_possible(Kind { alternatives: [terms] }) { fail past_limit(:no_such_card) }
  check_rank_and_number(terms)
  if needs_both and terms.any(is_way) { fail past_limit(:two_compared) }
  if not needs_both and terms.any(term => terms.count(it => it == term) > 1) {
    fail past_limit(:one_card_or_two)
  }

  // It looks like a span, as in "a 6 or any higher card".
  if terms is [Term { feature: :higher | :lower, is_negated: false }, ..]
      and kind.alternatives.last() is some(previous)
      and previous.any(is_number) {
    fail past_limit(:span_or_pile)
  }

  kind.alternatives.push(terms)
}

// "Two" covers each side up to the next that has a count of its own, so "two hearts or spades" is
// one trigger, and "two hearts or a spade" is two.
fn condition_of(sides: [Side]) -> List<Trigger> {
  check_list(sides)
  check_lone_numbers(sides)
  var triggers = List<Trigger>()
  for side in sides {
    if side.opener is :definite and sides.size > 1 and not side.is_likeness() {
      fail past_limit(:reach_across_or)  // as in "two hearts or the spades"
    }

    ends_two = side.opener is :article | :one and triggers is [.., last] and last.needs_both
    if triggers.is_empty() or side.opener is :two or ends_two {
      triggers.push(Trigger { kind: Kind { alternatives: [] }, needs_both: side.opener is :two })
    }

    edit trigger = triggers[triggers.size - 1]
    if trigger.needs_both and (side.opener is :negation or side.has_singular_verb()) {
      fail past_limit(:one_or_both)
    }

    if not trigger.needs_both and side.is_plural() { fail past_limit(:one_card_or_two) }
    add_side(edit trigger.kind, side.terms(), trigger.needs_both)
  }

  triggers
}

// As in "their high card" or "the lower one".
fn Side.looks_like_pick(self) -> Bool {
  @opener is :definite
    and @words.first()?.term
      is some(Term { feature: :high | :low | :higher | :lower, is_negated: false })
}

fn action_of(sides: [Side], pick: Pick) -> Action {
  check_list(sides)
  var kind = Kind { alternatives: [] }
  for side in sides {
    if side.looks_like_pick() { fail past_limit(:high_or_highest) }
    add_side(edit kind, side.terms())
  }

  Action { kind, pick }
}
