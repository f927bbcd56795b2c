// Everyday wordings that the grammar alone would take to mean something else. Each is either put
// into the grammar's words, or refused with a wording that works.
part of phrases

type Doubt = bad_count | count_or_rank

table problem_of(doubt: Doubt) -> Str {
  :bad_count     => "A count is 1, or 2 in a condition. For a rank, put \"a\" first."
  :count_or_rank => "That number could be a count or a rank."
}

table example_for(doubt: Doubt) -> Str {
  :bad_count     => "after 2 red cards, play a 7 of hearts"
  :count_or_rank => "after two red cards, play a red 2"
}

fn ask_to_reword(doubt: Doubt) -> Refusal {
  refusal("{problem_of(doubt)} This wording works: \"{example_for(doubt)}\"")
}

fn is_describing(word: Str) -> Bool {
  parse_feature(word) is not none
    or pick_of(word) is not none
    or word is "not" | "non" | "rank" | "same" | "different" | "another"
    or word is "above" | "over" | "below" | "under"
}

// Whether a description begins after these words.
fn is_opening(before: [Text]) -> Bool { before is [] | [.., "or"] }

// Whether a count could come after these words, as in "any 2 reds" but not in "a 2" or "red 2".
fn can_precede_count(before: [Text]) -> Bool {
  match before {
    [] | [.., "or" | "not"] => true
    [.., "a" | "an" | "one"] => false
    [.., word] => fillers.has(word) or pick_of(word) is not none
  }
}

// Whether these words could be what the number counts. A bare rank can't, as in the list "1, 3".
fn can_follow_count(number: Int, after: [Text]) -> Bool {
  match after {
    [] => false
    [",", ..] => can_follow_count(number, after[1..])
    ["of", word, ..] => parse_feature(word) is not some(:suit(_))
    ["cards" | "ones", ..] | ["that", "are", ..] => true
    ["card" | "that", ..] => number == 1
    [word, ..] => is_describing(word) and parse_rank(word) is none
  }
}

// The word at `at`, or if that's a count in digits, the word for it.
fn spell_count(words: [Text], at: Size, max_count: Int) -> Text {
  before = words[..at]
  after = words[at + 1..]
  number = words[at].parse_digits(10) else return words[at]
  if not (can_precede_count(before) and can_follow_count(number, after)) { return words[at] }

  // In "1 or 2 reds", the 1 may well be a count too.
  is_one_or_two = before is [.., "1", "or"] and can_precede_count(before[..at - 2])
  if not is_opening(before) or not is_describing(after[0]) or is_one_or_two {
    fail ask_to_reword(:count_or_rank)
  }

  if not 1 <= number <= max_count { fail ask_to_reword(:bad_count) }
  if number == 1 { "one" } else { "two" }
}

// Puts the words of one condition or one action into the grammar's.
fn clarify(words: [Text], max_count: Int) -> List<Text> {
  List.filled_by(words.size, at => spell_count(words, at, max_count))
}
