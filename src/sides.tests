import ./helpers { black_after_odd, brief_habit, red_after_high }
import ./room { ann, enter, told }

// "Or"

// Two words that a player might join with "or", and then say one more thing of both.
const choices: List<(Feature, Feature)> = [
  (:red, :black),
  (:even, :odd),
  (:low, :high),
  (:suit(:hearts), :suit(:spades)),
  (:rank(2), :rank(8)),
  (:below(4), :rank(8)),
]

test "a word that's said of both sides of an or is never read of only one" (shared: Quality) {
  (a, b) = each(choices)
  meant: List<List<Term>> = [[shared, Term { feature: a }], [shared, Term { feature: b }]]
  if not meant.all(terms => fits_some_card(terms)) { return }
  x = describe_feature(a)
  y = describe_feature(b)
  both = describe_term(shared)
  cases: List<Text> = [
    "a {both} {x} or {y} card",
    "a {x} or {y} {both} card",
    "a {x} or a {y} that is {both}",
    "a {both} card that is a {x} or a {y}",
    "a {both} card that is a {x} card or a {y} card",
    "a {x} card or a {y} card that is {both}",
    "a {x} or a {y} of {both}",
  ]
  for words in cases {
    expect is_never_misread("after {words} play lowest", after(meant))
    expect is_never_misread("after two {words} play lowest", after(meant, needs_both: true))
    expect is_never_misread("always plays {words}", playing(meant))
    expect is_never_misread("always plays the lowest of {words}", playing(meant, :lowest))
  }

  // It can always be said in full.
  if shared.feature == a or shared.feature == b or meant.any(has_rank_and_number) { return }
  expect is_read_as("after a {both} {x} card or a {both} {y} card play lowest", after(meant))
  expect is_never_misread("after a {both} {x} or a {both} {y} play lowest", after(meant))
  expect is_never_misread(
    "always plays the lowest of a {x} {both} or a {y} {both}",
    playing(meant, :lowest),
  )
}

test "a bound that comes after both sides of an or is never read of only one" (rank: Rank) {
  (a, b) = each(choices)
  (word, feature) = each(("over", Feature.above(rank)), ("below", Feature.below(rank)))
  bound = Term { feature }
  meant: List<List<Term>> = [[bound, Term { feature: a }], [bound, Term { feature: b }]]
  if not meant.all(terms => fits_some_card(terms)) { return }
  for noun in ["", "card"] {
    words = "a {describe_feature(a)} {noun} or a {describe_feature(b)} {noun} {word} {rank}"
    expect is_never_misread("after {words} play lowest", after(meant))
    expect is_never_misread("always plays {words}", playing(meant))
  }
}

test "a card that's said to be alike in one way or another keeps its other words" (suit: Suit) {
  likenesses: List<(Text, Term)> = [
    ("the same color", Term { feature: :same_color }),
    ("the same rank", Term { feature: :same_rank }),
    ("a different suit", Term { feature: :same_suit, is_negated: true }),
    ("another rank", Term { feature: :same_rank, is_negated: true }),
  ]
  (x, a) = each(likenesses)
  (y, b) = each(likenesses)
  if a == b { return }
  other = Term { feature: :suit(suit), is_negated: true }
  meant: List<List<Term>> = [[other, a], [other, b]]
  word = describe_term(other)
  expect is_never_misread("after a {word} card of {x} or {y} play lowest", after(meant))
  expect is_never_misread("always plays a {word} card of {x} or {y}", playing(meant))
  expect is_never_misread(
    "after two {word} cards of {x} or {y} play lowest",
    after(meant, needs_both: true),
  )
}

test "a list, a count or a pick never covers more or less than was meant" (a: Quality, b: Quality) {
  x = describe_term(a)
  y = describe_term(b)
  expect is_never_misread("after a {x}, {y} or spade play lowest", after([[a], [b], [spade]]))
  expect is_never_misread(
    "after two cards that are a {x} or a {y} play lowest",
    after([[a], [b]], needs_both: true),
  )
  expect is_never_misread(
    "always plays the lowest card that is a {x} or a {y}",
    playing([[a], [b]], :lowest),
  )
  expect is_read_as("always plays the lowest card that is {x} or {y}", playing([[a], [b]], :lowest))

  // No habit picks from only some of the cards that it allows.
  for opener in ["a", "an", "any", "one", "the", "his", "her", "their", "your", "my"] {
    expect is_refused("always plays the lowest {x} or {opener} {y}")
  }

  expect is_refused("always plays the highest card or {y}")
  expect is_refused("after two {x}s or the 7 of spades play lowest")
}

test "an or is read if each side has one describing word, or each is said in full" {
  phrase = each(
    "a red or black card",
    "a red 2 or a 4",
    "a red even card or a spade",
    "two red 7s or a spade",
    "two cards of the same suit or the same rank",
    "two cards that are red or a 7",
    "two cards of the same suit or a different rank",
    "a red card or a black above-5 card",
    "a 10 of spades or a 1 of hearts",
  )
  habit = parse_habit("after {phrase} play lowest")
  expect parse_habit(describe(habit)) == habit
}

test "any other or is refused, even if it has only one reading" {
  phrase = each(
    "a red heart or diamond",
    "a red heart or spade",
    "a red card or black 7",
    "red or 2 of hearts",
    "red or red 2",
    "a red, even card or a spade",
    "two red cards, hearts or diamonds",
    "a red card that is even or a black card",
    "a 7 or a red card that is even",
    "a red card or a card that is black and even",
  )
  expect is_sent_back_to_reword("after {phrase} play lowest")
}

expect reading("always plays the lowest of the hearts or clubs")
  == "after any card, play the lowest heart or club"

test outcome_of {
  // A word that could cover both sides of an "or"
  black_after_odd, "after a red or black odd card play black"                         => :refused
  black_after_odd, "after a red odd card or a black odd card play black"              => :right
  brief_habit, "after two cards that are a heart or a diamond play lowest"            => :refused
  brief_habit, "after two cards that are hearts or diamonds play lowest"              => :right
  brief_habit, "after two reds play the lowest card or an even card"                  => :refused
  brief_habit, "after two reds play the lowest red card or the black cards"           => :refused
  brief_habit, "after two red cards of the same suit or a different suit play lowest" => :refused
  black_after_odd, "after an odd card that is a red card or a black card play black"  => :refused
  black_after_odd, "after a red card or a black card that is odd play black"          => :refused
  red_after_high, "after a red card or a black card above 5 play red"                 => :refused
}

// Whose card it is, and the high card or the highest

const owners: List<Text> = ["his", "her", "their", "your", "my"]

table Extent | feature: Feature {
  high       | :high
  big        | :high
  low        | :low
  small      | :low
  higher     | :higher
  bigger     | :higher
  lower      | :lower
  smaller    | :lower
}

test "an action's high or low card is refused just where it could be the highest or lowest" {
  opener = each(owners + ["the", "a", "an", "any", "one", ""])
  extent = each(Extent.all)
  term = Term { feature: extent.feature }
  words = "{opener} {extent.name}"
  is_unclear = opener == "the" or owners.has(opener)
  cases: List<(Text, List<List<Term>>)> = [
    (words, [[term]]),
    ("{words} card", [[term]]),
    ("{words} spade", [[term, spade]]),
    ("{words} card or a spade", [[term], [spade]]),
    ("a spade or {words} card", [[spade], [term]]),
  ]
  for (action, meant) in cases {
    for phrase in ["always plays {action}", "plays {action} after any card"] {
      expect if is_unclear {
        is_sent_back_to_reword(phrase)
      } else {
        is_read_as(phrase, playing(meant))
      }
    }
  }

  // No form has these with "a" or the like either.
  unlisted: List<(Text, List<Term>)> = [
    ("one of {words} ones", [term]),
    ("a spade that is {words} one", [spade, term]),
  ]
  for (action, meant) in unlisted {
    phrase = "always plays {action}"
    expect is_sent_back_to_reword(phrase)
      or (not is_unclear and is_read_as(phrase, playing([meant])))
  }
}

test "the high card is still read after a pick, in a condition, or with a word between" {
  opener = each(owners + ["the"])
  extent = each(Extent.all)
  term = Term { feature: extent.feature }
  for (word, pick) in [
    ("lowest", Pick.lowest),
    ("smallest", :lowest),
    ("highest", :highest),
    ("biggest", :highest),
  ] {
    action = "{opener} {word} of {opener} {extent.name} cards"
    expect is_read_as("always plays {action}", playing([[term]], pick))
  }

  expect is_read_as("after the {extent.name} card play {opener} lowest", after([[term]]))
  expect is_read_as("always plays {opener} red {extent.name} card", playing([
    [Term { feature: :red }, term],
  ]))
}

test "a condition is refused wherever it says whose card it follows" {
  words = each(side_wordings).words().map(word => copy word)
  for owner in owners {
    for at in 0..=words.size {
      condition = (words[..at] + [owner] + words[at..]).join(" ")
      for opening in ["after", "after two", "after a spade or"] {
        expect is_sent_back_to_reword("{opening} {condition} play odd")
        expect is_sent_back_to_reword("plays odd {opening} {condition}")
      }
    }
  }
}

test "an action may say whose card is played" (quality: Quality) {
  action = "{each(owners)} {describe_terms([quality])}"
  if quality.feature is :high | :low and not quality.is_negated { return }
  expect is_read_as("after any card they play {action}", playing([[quality]]))
  expect is_read_as("plays {action} after any card", playing([[quality]]))
}

test "their high card is refused, and can be reworded on the same turn" {
  var room = room_with_lion("after a red card, play the highest card")
  expect accuse_lion(edit room, "after a red card plays their high card") == :refused
  expect accuse_lion(edit room, "after a red card play the big one") == :refused
  expect accuse_lion(edit room, "after a red card play the higher card") == :refused
  expect accuse_lion(edit room, "after a red card plays their highest card") == :right
}

test "my red card is refused, and can be reworded on the same turn" {
  var room = room_with_lion("after a red card, play an odd card")
  expect accuse_lion(edit room, "after my red card play an odd card") == :refused
  expect enter(edit room, ann, "suspect lion plays an odd card after their red card")
    .contains("This wording works")
  expect room.take_mail() == []
  expect accuse_lion(edit room, "after a red card they play an odd card") == :right
}

test "a high card with only one reading is still read" {
  (words, shown) = each(
    ("after a red card play a high card", "after a red card, play a high card"),
    ("after the high card play their lowest card", "after a high card, play the lowest card"),
    (
      "after a red card play the lowest of their high cards",
      "after a red card, play the lowest high card",
    ),
  )
  var room = room_with_lion(brief_habit)
  enter(edit room, ann, "suspect lion {words}")
  expect told(edit room, ann).starts_with("  You suspect: {shown}.\n")
}
