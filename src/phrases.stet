// Reads a habit from a player's words, and puts one into words.
//
//     habit     = condition "play" ["lowest" | "highest"] kind
//     condition = "always" | "after" trigger {"or" trigger}
//     trigger   = ["two"] kind
//     kind      = {["not"] feature} {"or" {["not"] feature}}
//
// `clarify` first puts counts in digits and spans of ranks into these words. A word that isn't
// known is refused, since skipping it could change what the player meant. So is a wording that can
// be read two ways.
part ambiguity, sides

import ./cards { Card, Rank, Suit, pack }
import ./habits { Action, Feature, Habit, Kind, Pick, Term, Trigger }
import ./refusal { Refusal, refusal }

const any_card = Kind { alternatives: [[]] }

// Words that only make a phrase read well.
const fillers: List<Text> = [
  "a", "an", "any", "the", "card", "cards", "one", "ones", "of", "that", "is", "are", "and",
  "has", "have", "to", "must", "he", "she", "they", "you", "his", "her", "their", "your", "my", ",",
]

table simple_feature(word: Str) -> Feature? {
  "red"                => :red
  "black"              => :black
  "even"               => :even
  "odd"                => :odd
  "high" or "big"      => :high
  "low" or "small"     => :low
  "higher" or "bigger" => :higher
  "lower" or "smaller" => :lower
  else                 => none
}

// What the word after "same" or "different" compares.
table likeness(word: Str) -> Feature? {
  "suit"              => :same_suit
  "color" or "colour" => :same_color
  "rank" or "number"  => :same_rank
  else                => none
}

fn parse_rank(word: Str) -> Rank? { Rank.of(try word.parse_digits(10)) }

fn parse_feature(word: Str) -> Feature? {
  singular = word.strip_suffix("s") else word
  if Suit.all.first_where(suit => suit.noun == singular) is some(suit) { return :suit(suit) }
  if parse_rank(singular) is some(rank) { return :rank(rank) }
  simple_feature(singular)
}

// Reads a feature of two words, such as "above 7" or "same suit".
fn parse_compound(first: Str, second: Str) -> Term? {
  match first {
    "above" | "over" => Term { feature: :above(try parse_rank(second)) }
    "below" | "under" => Term { feature: :below(try parse_rank(second)) }
    "rank" => Term { feature: :rank(try parse_rank(second)) }
    "same" => Term { feature: try likeness(second) }
    "different" | "another" => Term { feature: try likeness(second), is_negated: true }
    else => none
  }
}

fn without_fillers(words: [Text]) -> List<Text> { words.filter(word => not fillers.has(word)) }

// Whether the test is true of some card, compared with some other.
fn any_cards(test: fn(Card, Card) -> Bool) -> Bool {
  pack.any(card => pack.any(other => test(card, other)))
}

fn is_possible(terms: [Term]) -> Bool {
  kind = Kind { alternatives: [terms] }
  any_cards((card, other) => kind.matches(card, other))
}

fn parse_terms(phrase: [Text]) -> List<Term> {
  words = without_fillers(phrase)
  var terms = List<Term>(), is_negated = false, at = 0
  while at < words.size {
    word = words[at]
    at += 1
    if word is "not" | "non" {
      is_negated = not is_negated
      continue
    }

    if at < words.size and parse_compound(word, words[at]) is some(term) {
      terms.push(Term { ..term, is_negated: term.is_negated != is_negated })
      at += 1
    } else {
      feature = parse_feature(word) else fail refusal("I can't place the word \"{word}\" there.")
      terms.push(Term { feature, is_negated })
    }

    is_negated = false
  }

  if is_negated { fail refusal("Say what the card is not.") }

  // "A one" and "a red and an even" may well mean a 1, and two cards.
  if terms.is_empty() and phrase.any(word => word is "one" | "ones") {
    fail refusal("Write a rank in digits, or say \"card\" for any card.")
  }

  if looks_like_span(phrase) { fail ask_to_reword(:span_or_pile) }
  if [" and a ", " and an "].any(link => phrase.join(" ").contains(link)) {
    fail refusal("Describe one card, as in \"a red even card\", or say \"two red cards\".")
  }

  if names_another_card(phrase) { fail ask_to_reword(:one_card_or_two) }

  // This is nearly always "and" where "or" was meant, and shouldn't cost the player a penalty.
  if not is_possible(terms) {
    fail refusal("No card is all of \"{words.join(" ")}\". Did you mean \"or\"?")
  }

  if looks_like_range(phrase) { fail ask_to_reword(:range_of_ranks) }
  terms
}

fn split_at_or(words: [Text]) -> List<List<Text>> {
  var parts: List<List<Text>> = [[]]
  for word in words {
    if word == "or" { parts.push([]) } else { parts[parts.size - 1].push(word) }
  }

  if parts.size > 1 and parts.any(part => part.is_empty()) {
    fail refusal("\"or\" needs something on each side.")
  }

  parts
}

// "Two" covers each alternative up to the next that has a count of its own, so "two hearts or
// spades" is one trigger, and "two hearts or a spade" is two.
fn parse_condition(words: [Text]) -> List<Trigger> {
  if words.any(word => is_possessive(word)) { fail ask_to_reword(:whose_card) }
  var triggers = List<Trigger>(), sides = List<Side>()  // The sides are the last trigger's.
  for part in split_at_or(clarify(words, max_count: 2)) {
    if part is [] | ["two"] { fail refusal("Say what the habit comes after.") }
    needs_both = part[0] == "two"
    side = read_side(if needs_both { part[1..] } else { part })
    follows_two = triggers is [.., last] and last.needs_both
    if follows_two and not needs_both { check_reach_of_two(sides, side) }
    if triggers.is_empty() or needs_both or (follows_two and starts_with_article(part)) {
      triggers.push(Trigger { kind: Kind { alternatives: [] }, needs_both })
      sides.clear()
    }

    edit trigger = triggers[triggers.size - 1]
    if trigger.needs_both and side.terms.any(term => term.feature is :higher | :lower) {
      fail ask_to_reword(:two_compared)
    }

    if trigger.needs_both and singles_out_one(side.words) { fail ask_to_reword(:one_or_both) }
    if not trigger.needs_both { check_one_card(side.terms) }
    if sides is [.., previous] { check_or(previous, side, is_bare: trigger.needs_both) }
    trigger.kind.alternatives.push(side.terms)
    sides.push(side)
  }

  triggers
}

table pick_of(word: Str) -> Pick? {
  "lowest" or "smallest" => :lowest
  "highest" or "biggest" => :highest
  else                   => none
}

fn parse_action(phrase: [Text]) -> Action {
  words = clarify(phrase, max_count: 1)
  if words.is_empty() { fail refusal("Say what the habit makes them play.") }
  var rest = copy words, pick = Pick.whichever
  if words.find_where(word => not fillers.has(word)) is some(at)
      and pick_of(words[at]) is some(picked) {
    pick = picked
    rest = copy words[at + 1..]
  }

  is_picked = pick is not :whichever
  if not is_picked and looks_like_pick(words) { fail ask_to_reword(:high_or_highest) }
  sides = split_at_or(rest).map(part => read_side(part))
  if is_picked { check_reach_of_pick(sides) }
  for at, side in sides {
    check_one_card(side.terms)
    if at > 0 { check_or(sides[at - 1], side, is_bare: is_picked) }
  }

  Action { kind: Kind { alternatives: sides.map(side => side.terms) }, pick }
}

fn is_joint(word: Str) -> Bool { word is "or" | "and" | "after" | "play" | "plays" }

// A comma inside a description is kept as a word, since "2, 4s" isn't two 4s. Nor is "2-4s".
fn words_of(phrase: Str) -> List<Text> {
  var plain = phrase.lower_ascii(), words = List<Text>()
  for digit in 0..=9 { plain = plain.replace("{digit}-", "{digit},") }
  for mark in [".", "-"] { plain = plain.replace(mark, " ") }
  for piece in plain.split(',') {
    next = piece.words().map(word => copy word)
    if words is [.., last] and next is [first, ..] and not is_joint(last) and not is_joint(first) {
      words.push(",")
    }

    words.append(next)
  }

  words
}

pub fn parse_habit(phrase: Str) -> Habit {
  shape = "A habit reads like: after two red cards, play the lowest card."
  words = words_of(phrase)
  verb = words.find_where(word => word is "play" | "plays") else fail refusal(shape)
  opening = words.find_where(word => not fillers.has(word)) else panic("the verb isn't a filler")

  // The condition comes first, or else after the action.
  if words[opening] == "after" {
    condition = parse_condition(words[opening + 1..verb])
    return Habit { condition, action: parse_action(words[verb + 1..]) }
  }

  if without_fillers(words[..verb]).any(word => word != "always") { fail refusal(shape) }
  rest = words[verb + 1..]
  if rest.find_where(word => word == "after") is some(at) {
    return Habit { condition: parse_condition(rest[at + 1..]), action: parse_action(rest[..at]) }
  }

  if opening == verb { fail refusal(shape) }
  Habit { condition: [Trigger { kind: any_card }], action: parse_action(rest) }
}

fn describe_feature(feature: Feature) -> Text {
  match feature {
    :red => "red"
    :black => "black"
    :even => "even"
    :odd => "odd"
    :high => "high"
    :low => "low"
    :higher => "higher"
    :lower => "lower"
    :suit(suit) => suit.noun
    :rank(rank) => "{rank}"
    :above(rank) => "above-{rank}"
    :below(rank) => "below-{rank}"
    :same_suit => "same-suit"
    :same_color => "same-color"
    :same_rank => "same-rank"
  }
}

fn describe_term(term: Term) -> Text {
  "{if term.is_negated { "non-" } else { "" }}{describe_feature(term.feature)}"
}

// A suit or a rank can end a phrase by itself, as in "red 7".
fn describe_terms(terms: [Term]) -> Text {
  var words = terms.map(describe_term)
  ends_in_noun = terms.last() is some(last) and last.feature is :suit(_) | :rank(_)
  if not ends_in_noun { words.push("card") }
  words.join(" ")
}

fn with_article(phrase: Str) -> Text {
  if phrase == "card" { return "any card" }
  if phrase.get(0) is some('a' | 'e' | 'o' | '8') { "an {phrase}" } else { "a {phrase}" }
}

fn describe_one(kind: Kind) -> Text {
  kind.alternatives.map(terms => with_article(describe_terms(terms))).join(" or ")
}

// With no article before it, the 2 of "2 hearts" would read as a count, so it's "rank-2 hearts".
fn describe_bare(kind: Kind, ending: Str) -> Text {
  phrases = kind.alternatives.map(terms => {
    looks_like_count =
      terms is [first, _, ..] and first.feature is :rank(_) and not first.is_negated
    "{if looks_like_count { "rank-" } else { "" }}{describe_terms(terms)}{ending}"
  })

  phrases.join(" or ")
}

pub fn describe_condition(condition: [Trigger]) -> Text {
  triggers = condition.map(trigger => {
    if trigger.needs_both {
      "two {describe_bare(trigger.kind, "s")}"
    } else {
      describe_one(trigger.kind)
    }
  })

  "after {triggers.join(" or ")}"
}

pub fn describe_action(action: Action) -> Text {
  match action.pick {
    :whichever => "play {describe_one(action.kind)}"
    :lowest => "play the lowest {describe_bare(action.kind, "")}"
    :highest => "play the highest {describe_bare(action.kind, "")}"
  }
}

pub fn describe(habit: Habit) -> Text {
  "{describe_condition(habit.condition)}, {describe_action(habit.action)}"
}
