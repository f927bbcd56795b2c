// Everyday wordings that the grammar alone would take to mean something else. Each is either put
// into the grammar's words, or refused with a wording that works.
part of phrases

type Doubt =
  | bad_count
  | count_or_rank
  | rank_in_words
  | span_or_pile
  | range_of_ranks
  | two_compared
  | reach_of_not
  | one_card_or_two
  | one_or_both
  | reach_across_or
  | high_or_highest
  | whose_card

table problem_of(doubt: Doubt) -> Str {
  :bad_count       => "A count is 1, or 2 in a condition. For a rank, put \"a\" first."
  :count_or_rank   => "That number could be a count or a rank."
  :rank_in_words   => "Write a rank in digits, and a count just before what it counts."
  :span_or_pile    => "\"Higher\" or \"lower\" could compare with the rank or with the pile."
  :range_of_ranks  => "That could be a range of ranks. Give its bounds with \"above\" and \"below\"."
  :two_compared    => "Only two cards show, so just the top one can be higher or lower."
  :reach_of_not    => "\"Not\" could cover one word or more. Give each its own, or use \"non-\"."
  :one_card_or_two => "That could be one card or two. Count them, and say each word once."
  :one_or_both     => "That could describe one of the two cards. \"Two\" describes both."
  :reach_across_or => "A word could cover one side of \"or\" or both. Say each side in full."
  :high_or_highest => "That could mean highest or lowest. Say so, or else put \"a\" first."
  :whose_card      => "That could be one player's card or anybody's. Leave out whose it is."
}

table example_for(doubt: Doubt) -> Str {
  :bad_count       => "after 2 red cards, play a 7 of hearts"
  :count_or_rank   => "after two red cards, play a red 2"
  :rank_in_words   => "after two hearts, play a 2 of hearts"
  :span_or_pile    => "after a red 6 or higher, play a lower card or a 5"
  :range_of_ranks  => "after a card above 5, play a card above 2 and below 7"
  :two_compared    => "after a higher card, play a lower card"
  :reach_of_not    => "after a non-red card or a 7, play not a club and not a spade"
  :one_card_or_two => "after two red cards, play a red even card"
  :one_or_both     => "after two cards that are red, play an odd card"
  :reach_across_or => "after two hearts or diamonds, play a red even card or a black even card"
  :high_or_highest => "after a red card, play the highest card"
  :whose_card      => "after a red card, play an odd card"
}

fn ask_to_reword(doubt: Doubt) -> Refusal {
  refusal("{problem_of(doubt)} This wording works: \"{example_for(doubt)}\"")
}

fn is_describing(word: Str) -> Bool {
  parse_feature(word) is not none
    or pick_of(word) is not none
    or is_modifier(word)
    or word is "rank" | "same" | "different" | "another"
}

// Whether the word makes a rank after it stand for other ranks.
fn is_modifier(word: Str) -> Bool { word is "not" | "non" | "above" | "over" | "below" | "under" }

// Whether a description begins after these words.
fn is_opening(before: [Text]) -> Bool { before is [] | [.., "or"] }

// Whether a count could come after these words, as in "any 2 reds" but not in "a 2" or "red 2".
fn can_precede_count(before: [Text]) -> Bool {
  match before {
    [.., "a" | "an" | "one"] | [.., "a" | "an", "not"] => false
    [] | [.., "or" | "not"] => true
    [.., word] => fillers.has(word) or pick_of(word) is not none
  }
}

// Whether these words could be what the number counts. A bare rank can't, as in the list "1, 3".
fn can_follow_count(number: Int, after: [Text]) -> Bool {
  match after.filter(word => word != ",") {
    [] => false
    ["of", word, ..] => parse_feature(word) is not some(:suit(_))
    ["cards" | "ones", ..] | ["that", "are", ..] => true
    ["card" | "that", ..] | ["or", "two", ..] => number == 1
    [word, ..] => is_describing(word) and parse_rank(word) is none
  }
}

// The word at `at`, or if that's a count in digits, the word for it.
fn spell_count(words: [Text], at: Size, max_count: Int) -> Text {
  before = words[..at]
  after = words[at + 1..]
  number = words[at].parse_digits(10) else return words[at]
  if not (can_precede_count(before) and can_follow_count(number, after)) { return words[at] }

  // In "1 or 2 reds", the 1 may well be a count too.
  is_one_or_two = before is [.., "1", "or"] and can_precede_count(before[..at - 2])
  if not is_opening(before) or not is_describing(after[0]) or is_one_or_two {
    fail ask_to_reword(:count_or_rank)
  }

  if not 1 <= number <= max_count { fail ask_to_reword(:bad_count) }
  if number == 1 { "one" } else { "two" }
}

// Whether the words begin with a count that's likelier a rank, as in "two of hearts" or "a one".
fn is_rank_in_words(words: [Text]) -> Bool {
  match words {
    ["one" | "two", "of", word, ..] => parse_feature(word) is some(:suit(_))
    ["a", "one", ..] => true
    else => false
  }
}

// The ranks from one up, or from one down, and how many words said so.
data Span { from: Rank, is_up: Bool, word_count: Size }

// Reads "6 or higher", "6 and higher" or "6 or a higher card" from the front of the words. Neither
// "6s or a higher card" nor "6 or a higher spade" need be a span.
fn span_at(words: [Text]) -> Span? {
  (rank, direction, word_count) = match words {
    [rank, "or", "a", direction, ..] => {
      rest = words[4..]
      ends_there = without_fillers(rest) is [] | ["or", ..]
      if parse_rank(rank) is none or not ends_there { return none }
      (rank, direction, 4)
    }
    [rank, "or" | "and", direction, ..] => (rank, direction, 3)
    else => return none
  }

  :rank(from) = try parse_feature(rank) else return none
  way = try parse_feature(direction)
  if way is :higher | :lower { Span { from, is_up: way is :higher, word_count } } else { none }
}

fn Span.words(self) -> List<Text> {
  bound = Rank.of(if @is_up { @from - 1 } else { @from + 1 }) else return ["card"]
  [if @is_up { "above" } else { "below" }, "{bound}"]
}

fn check_before_span(before: [Text]) {
  last = before.last() else return

  // In "non-6 or higher" and "above 6 or higher", the word before is about the rank too.
  if is_modifier(last) { fail ask_to_reword(:span_or_pile) }

  // The 2 of "2 5 or lower cards" may be a count, or the first of a list.
  if parse_rank(last) is not none and not (before is [.., word, _] and is_modifier(word)) {
    fail ask_to_reword(:count_or_rank)
  }
}

fn spell_spans(words: [Text]) -> List<Text> {
  var spelled = List<Text>(), at = 0
  while at < words.size {
    if span_at(words[at..]) is some(span) {
      check_before_span(without_fillers(spelled))
      spelled.append(span.words())
      at += span.word_count
    } else {
      spelled.push(words[at])
      at += 1
    }
  }

  spelled
}

fn is_rank(word: Str) -> Bool { parse_feature(word) is some(:rank(_)) }

// Whether a direction is joined on to a rank, as in "a 6 and any higher card". `spell_spans` has
// already taken the wordings that are sure to be spans.
fn looks_like_span(words: [Text]) -> Bool {
  rank = words.find_where(word => is_rank(word)) else return false
  rest = words[rank..]
  link = rest.find_where(word => word is "and" | "," | "to") else return false
  rest[link..].any(word => parse_feature(word) is some(:higher | :lower))
}

// Whether the words run from one thing to another, as in "above 5 to 10" or "over 5-10".
fn looks_like_range(words: [Text]) -> Bool {
  for at in 1..words.size {
    is_range = match words[at - 1..] {
      [from, ",", to, ..] =>
        is_rank(from) and is_rank(to) and parse_feature(from) != parse_feature(to)
      [_, "to", ..] => has_term(words[..at]) and has_term(words[at..])
      else => false
    }

    if is_range { return true }
  }

  false
}

// Whether the word is the one that makes a term, as "5" is in "above 5" and "suit" in "same suit".
fn is_term(word: Str) -> Bool {
  parse_feature(word) is not none or likeness(word) is not none
}

fn has_term(words: [Text]) -> Bool { words.any(word => is_term(word)) }

// Whether the "not" between these words could cover more than one term, as in "not a club or a
// spade", "not clubs and spades" or "not a red 2". It can't in "a not red 2".
fn has_unclear_reach(before: [Text], after: [Text]) -> Bool {
  if after.has("or") { return true }
  if before is [.., "a" | "an"] { return false }
  var terms = 0
  for at, word in after {
    if after[at..] is ["not" | "non", ..] | ["and", "is" | "are", ..] { break }
    if is_term(word) { terms += 1 }
  }

  terms > 1
}

// Puts the words of one condition or one action into the grammar's.
fn clarify(words: [Text], max_count: Int) -> List<Text> {
  for at, word in words {
    if word == "not" and has_unclear_reach(words[..at], words[at + 1..]) {
      fail ask_to_reword(:reach_of_not)
    }

    if is_rank_in_words(words[at..]) { fail ask_to_reword(:rank_in_words) }
  }

  spell_spans(List.filled_by(words.size, at => spell_count(words, at, max_count)))
}

fn is_article(word: Str) -> Bool { word is "a" | "an" | "any" | "one" }

fn is_possessive(word: Str) -> Bool { word is "his" | "her" | "their" | "your" | "my" }

fn is_definite(word: Str) -> Bool { word == "the" or is_possessive(word) }

// Whether the words could name the highest or lowest card, as "their high card" or "the lower one"
// could.
fn looks_like_pick(words: [Text]) -> Bool {
  for at in 1..words.size {
    if is_definite(words[at - 1])
        and simple_feature(words[at]) is some(:high | :low | :higher | :lower) {
      return true
    }
  }

  false
}

// Whether the description starts on another card, as in "a heart, a 7" or "one red and one even".
fn names_another_card(words: [Text]) -> Bool {
  for at in 1..words.size {
    is_fresh_start = match words[at - 1..] {
      ["and" | ",", "the", "same", ..] => false
      ["and" | ",", opener, next, ..] if is_article(opener) or is_definite(opener) =>
        is_describing(next) or is_noun(next)
      ["card", "a" | "an", next, ..] => is_describing(next)
      [last, "a" | "an", next, ..] => is_term(last) and is_describing(next)
      [last, "one" | "1", next, ..] => words[0] == "one" and is_term(last) and is_describing(next)
      else => false
    }

    if is_fresh_start and has_term(words[..at]) { return true }
  }

  false
}

// Whether the words after "two" turn to one of the two, as in "cards, one red" or "cards that have
// a heart".
fn singles_out_one(words: [Text]) -> Bool {
  for at in 1..words.size {
    is_one_card = match words[at - 1..] {
      ["not", ..] | [_, "a", "different", ..] => false
      [_, "one", ..] => true
      ["and" | "," | "has" | "have", next, ..] => is_article(next)
      else => false
    }

    if is_one_card and has_term(words[at..]) { return true }
  }

  false
}

// Nobody says "red, red" of one card.
fn check_one_card(terms: [Term]) {
  for at, term in terms {
    if terms[..at].has(term) { fail ask_to_reword(:one_card_or_two) }
  }
}
