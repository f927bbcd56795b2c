// Whether a number is a count or a rank.
import ./helpers { black_after_odd, brief_habit }
import ./room { ann, enter, told }

test "a number that opens a description counts its cards" (quality: Quality) {
  cards = "{describe_terms([quality])}s"
  expect is_read_as("after 1 {cards.replace("cards", "card")} play lowest", after([[quality]]))
  expect is_never_misread("after 1 {cards} play lowest", after([[quality]]))
  expect is_read_as("plays lowest after 2 {cards}", after([[quality]], needs_both: true))
  expect is_read_as("always plays a spade or 1 {cards}", playing([[spade], [quality]]))
  expect is_read_as(
    "after a spade or 2 {cards}, play lowest",
    parse_habit("after a spade or two {cards} play lowest"),
  )

  expect is_refused("always plays 2 {cards}")
  for count in [0, 3, 4, 10, 11, 52] {
    expect is_refused("after {count} {cards} play lowest")
    expect is_refused("always plays {count} {cards}")
  }
}

test "a count is never taken for a rank, wherever it stands" (quality: Quality) {
  word = describe_term(quality)
  shape = each(
    "any # {word} cards",
    "the # {word} cards",
    "# cards that are {word}",
    "# that are {word}",
    "# of the {word} cards",
    "# of their {word} cards",
    "#-{word} cards",
  )
  if quality.feature is :rank(_) { return }
  one = shape.replace("#", "1")
  expect is_never_misread("after {one} play lowest", after([[quality]]))
  expect is_never_misread("always plays {one}", playing([[quality]]))
  expect is_never_misread("always plays the lowest {one}", playing([[quality]], :lowest))
  expect is_never_misread(
    "after {shape.replace("#", "2")} play lowest",
    after([[quality]], needs_both: true),
  )
  expect is_refused("after {shape.replace("#", "3")} play lowest")
}

test "one or two cards are never taken for a rank, however each is spelled" (quality: Quality) {
  counts = "{each("", "any", "the")} {each("1", "one")} or {each("2", "two")}"
  if quality.feature is :rank(_) { return }
  cards = "{counts} {describe_terms([quality])}s"
  expect is_never_misread("after {cards} play lowest", after([[quality]]))
  expect is_never_misread("plays lowest after {cards}", after([[quality]]))
}

test "a rank is never taken for a count" (rank: Rank, other: Rank, suit: Suit) {
  ranked = Term { feature: :rank(rank) }
  suited = Term { feature: :suit(suit) }
  colored = Term { feature: if suit.is_red { :red } else { :black } }
  cases: List<(Text, List<List<Term>>)> = [
    ("{rank}", [[ranked]]),
    ("{rank}s", [[ranked]]),
    ("a {rank} {suit.noun}", [[ranked, suited]]),
    ("a {describe_term(colored)} {rank}", [[colored, ranked]]),
    ("{rank}s that are {describe_term(colored)}", [[ranked, colored]]),
    ("{rank} of {suit.noun}s", [[ranked, suited]]),
    ("the {rank} of {suit.noun}s", [[ranked, suited]]),
    ("{rank} or {other}", [[ranked], [Term { feature: :rank(other) }]]),
    ("an odd card or a {rank} of {suit.noun}s", [[Term { feature: :odd }], [ranked, suited]]),
  ]
  for (words, meant) in cases {
    expect is_read_as("after {words} play lowest", after(meant))
    expect is_read_as("always plays {words}", playing(meant))
    expect is_never_misread("after two {words} play lowest", after(meant, needs_both: true))
    expect is_never_misread("always plays the lowest {words}", playing(meant, :lowest))
  }

  // No article comes after "two" or "lowest".
  bare_cases: List<(Text, List<List<Term>>)> = [
    ("{rank}", [[ranked]]),
    ("{rank}s", [[ranked]]),
    ("rank {rank} {suit.noun}s", [[ranked, suited]]),
    ("{describe_term(colored)} {rank}s", [[colored, ranked]]),
    ("{rank}s that are {describe_term(colored)}", [[ranked, colored]]),
    ("{rank} of {suit.noun}s", [[ranked, suited]]),
    ("{rank}s or {other}s", [[ranked], [Term { feature: :rank(other) }]]),
  ]
  for (words, meant) in bare_cases {
    expect is_read_as("after two {words} play lowest", after(meant, needs_both: true))
    expect is_read_as("always plays the lowest {words}", playing(meant, :lowest))
  }

  // Nor is the first rank of a list or a span.
  if rank == other { return }
  for mark in [", ", "-", " to "] {
    expect is_refused("after {rank}{mark}{other} or 7 play lowest")
    expect is_refused("after {rank}{mark}{other}s play lowest")
  }
}

test "a rank in words is never taken for a count" (suit: Suit) {
  (word, rank) = each(("one", 1), ("two", 2), ("three", 3))
  meant: List<List<Term>> = [[Term { feature: :rank(rank) }, Term { feature: :suit(suit) }]]
  cases: List<Text> = [
    "{word} of {suit.noun}s",
    "the {word} of {suit.noun}s",
    "a {word} of {suit.noun}s",
    "a {word} that is a {suit.noun}",
    "a {suit.noun} that is a {word}",
  ]
  for words in cases {
    expect is_never_misread("after {words} play lowest", after(meant))
    expect is_never_misread("always plays {words}", playing(meant))
  }

  suited: List<List<Term>> = [[Term { feature: :suit(suit) }]]
  expect is_read_as("always plays one of their {suit.noun}s", playing(suited))
  expect is_never_misread(
    "after two of the {suit.noun}s play lowest",
    after(suited, needs_both: true),
  )
}

test "a suspicion tells two hearts from the 2 of hearts" {
  var room = room_with_lion(brief_habit)
  enter(edit room, ann, "suspect lion after 2 hearts play low")
  expect told(edit room, ann).lines() == [
    "  You suspect: after two hearts, play a low card.",
    "  The turns of lion that would have set it off:",
    "    Turn 1: on [5H 9H] lion plays 7C and draws",
  ]
  enter(edit room, ann, "suspect lion after a 2 of hearts play low")
  expect told(edit room, ann).lines()[2..] == ["    Turn 3: on [7C 2H] lion plays 7C and draws"]
}

test outcome_of {
  // Counts in digits
  brief_habit, "after 2 red cards play the lowest card"               => :right
  brief_habit, "plays lowest after 2 reds"                            => :right
  brief_habit, "after a red 2 play lowest"                            => :wrong
  black_after_odd, "after 1 odd card play 1 black card"               => :right
  black_after_odd, "after 2 odd cards play black"                     => :wrong
  black_after_odd, "after 3 odd cards play black"                     => :refused
  black_after_odd, "after odd play 2 black cards"                     => :refused

  // A count in digits, and then one in words
  black_after_odd, "after 1 or two odd cards play black"              => :refused

  // A rank in words
  brief_habit, "after two of hearts or diamonds play lowest"          => :refused
  black_after_odd, "after odd play a one of clubs or a one of spades" => :refused
}
