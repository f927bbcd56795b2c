import ./helpers { black_after_odd, brief_habit, odd_after_low, red_after_high }

// Spans

table Direction | is_up: Bool {
  higher        | true
  bigger        | true
  lower         | false
  smaller       | false
}

// An alternative for each rank that passes the test, with the other terms added to each.
fn ranks_where(test: fn(Rank) -> Bool, terms: [Term] = []) -> List<List<Term>> {
  var alternatives = List<List<Term>>()
  for rank in 1..=10 {
    if test(rank) { alternatives.push([Term { feature: :rank(rank) }] + terms) }
  }

  alternatives
}

fn Direction.reaches(self, from: Rank, rank: Rank) -> Bool {
  if @is_up { rank >= from } else { rank <= from }
}

test "a rank and a direction are that rank and all beyond it" (from: Rank, way: Direction) {
  span = ranks_where(rank => way.reaches(from, rank))
  red_span = ranks_where(rank => way.reaches(from, rank), [Term { feature: :red }])
  cases: List<(Text, List<List<Term>>)> = [
    ("{from} or {way.name}", span),
    ("a {from} and {way.name}", span),
    ("{from}s or {way.name}", span),
    ("a card {from} or {way.name}", span),
    ("a {from} or a {way.name} card", span),
    ("a red {from} or {way.name}", red_span),
    ("a {from} or {way.name} red card", red_span),
  ]
  for (words, meant) in cases {
    expect is_read_as("after {words} play lowest", after(meant))
    expect is_read_as("always plays {words}", playing(meant))
  }

  // A span of all ten ranks describes nothing, so it can't be a side of an "or".
  either = "a {from} or a {way.name} card or a spade"
  if span.size == 10 {
    expect is_refused("after {either} play lowest") and is_refused("always plays {either}")
  } else {
    expect is_read_as("after {either} play lowest", after(span + [[spade]]))
    expect is_read_as("always plays {either}", playing(span + [[spade]]))
  }

  expect is_read_as("after 2 {from}s or {way.name} play lowest", after(span, needs_both: true))
  expect is_read_as("always plays the lowest {from} or {way.name}", playing(span, :lowest))
}

test "a direction after a rank is never taken to mean the pile" (from: Rank, way: Direction) {
  span = ranks_where(rank => way.reaches(from, rank))
  outside = ranks_where(rank => not way.reaches(from, rank))
  cases: List<(Text, List<List<Term>>)> = [
    ("{from}s, or {way.name}", span),
    ("a {from}-or-{way.name} card", span),
    ("a {from} card or {way.name}", span),
    ("a {from} or any {way.name} card", span),
    ("a {from} or a card that is {way.name}", span),
    ("a {from} or a {way.name} spade", ranks_where(rank => way.reaches(from, rank), [spade])),
    ("a {from} of spades or {way.name}", ranks_where(rank => way.reaches(from, rank), [spade])),
    ("not a {from} and {way.name}", outside),
    ("a non-{from} or {way.name}", outside),
    (
      "{if way.is_up { "over" } else { "under" }} {from} and {way.name}",
      ranks_where(rank => way.reaches(from, rank) and rank != from),
    ),
  ]
  for (words, meant) in cases {
    expect is_never_misread("after {words} play lowest", after(meant))
    expect is_never_misread("always plays {words}", playing(meant))
  }
}

// Words that only make a phrase read well, and nothing at all.
const fillers: List<Text> = [
  "a", "an", "any", "the", "card", "cards", "one", "ones", "of", "that", "is", "are", "and",
  "has", "have", "to", "must", "he", "she", "they", "you", "his", "her", "their", "your", "my", ",",
  "",
]

test "whatever joins the ends of a span, it's never read as one of them" {
  (way, from, bound, end) =
    each((Direction.higher, 6, "above 5", 10), (Direction.smaller, 4, "under 5", 1))
  span = ranks_where(rank => way.reaches(from, rank))
  filler = each(fillers)
  var cases: List<Text> = [
    "{bound}-{end}",
    "{bound} to {filler} {end}",
    "a card {bound} {filler} to {end}",
    "a {from} or {way.name} to {filler} {end}",
  ]
  for link in ["or", "and", ",", "to"] {
    cases.push("a {from} {link} {filler} {way.name} card")
    cases.push("a {from} {filler} {link} {way.name}")
    cases.push("{from}s {link} {filler} cards that are {way.name}")
  }

  for words in cases {
    expect is_never_misread("after {words} play lowest", after(span))
    expect is_never_misread("always plays {words}", playing(span))
  }
}

test "a rank can still be narrowed, or compared with the pile" {
  (words, shown) = each(
    ("a 6 that is higher", "a 6 higher card"),
    ("a higher 6", "a higher 6"),
    ("a red higher 6", "a red higher 6"),
    ("a card above 2 and below 9", "an above-2 below-9 card"),
    ("a red 6 he has to", "a red 6"),
  )
  expect reading("after {words} play odd") == "after {shown}, play an odd card"
}

test "a number before a span is never taken to narrow it" (from: Rank, way: Direction) {
  span = ranks_where(rank => way.reaches(from, rank))
  cards = "{from} or {way.name} cards"
  expect is_never_misread("after 1 {cards} play lowest", after(span))
  expect is_never_misread("after 2 {cards} play lowest", after(span, needs_both: true))
  expect is_never_misread("after 3, {cards} play lowest", after(span + ranks_where(it => it == 3)))

  // The end of another span isn't such a number.
  overlap = ranks_where(rank => rank <= 9 and way.reaches(from, rank))
  if overlap.is_empty() or from == 9 { return }
  expect is_never_misread("after 9 or lower and {cards} play lowest", after(overlap))
  expect is_read_as(
    "after a 9 or lower card that is {from} or {way.name} play lowest",
    after(overlap),
  )
}

test "elsewhere a direction compares with the pile" (rank: Rank, way: Direction) {
  ranked = Term { feature: :rank(rank) }
  compared = Term { feature: if way.is_up { :higher } else { :lower } }
  expect is_read_as("always plays a {way.name} card or a {rank}", playing([[compared], [ranked]]))
  expect is_read_as("after a spade or {way.name} play lowest", after([[spade], [compared]]))

  var either = after([[ranked]], needs_both: true)
  either.condition.append(after([[compared]]).condition)
  expect is_read_as("after two {rank}s or a {way.name} card play lowest", either)
}

test outcome_of {
  // A rank and all beyond it
  red_after_high, "after a 6 or higher play a red card"                     => :right
  red_after_high, "after 6 and bigger play red"                             => :right
  red_after_high, "after a red 6 or higher or a black 6 or higher play red" => :right
  red_after_high, "after a 7 or higher play red"                            => :wrong
  odd_after_low, "after a 5 or lower play an odd card"                      => :right
  odd_after_low, "after a lower card or a 5 play odd"                       => :wrong

  // Near misses of that
  red_after_high, "after a 6 and any higher card play red"                  => :refused
  red_after_high, "after a 6 card and higher play red"                      => :refused
  odd_after_low, "after 5s and the smaller ones play odd"                   => :refused
  red_after_high, "after a card above 5 to a 10 play red"                   => :refused
  red_after_high, "after over 5-10 play red"                                => :refused
}

// "Not"

test "a not is refused if it could cover more than one word" (a: Feature, b: Feature) {
  first = describe_feature(a)
  second = describe_feature(b)
  words = each(
    "not {first} or {second}",
    "a card that is not a {first} or a {second}",
    "a not {first} card or a {second} card",
    "odd and not {first}, or {second}",
    "not {first} or not {second}",
    "not {first} and {second}",
    "not {first}, {second}",
    "a card that is not a {first} {second} card",
  )
  expect is_refused("after {words} play lowest") and is_refused("plays lowest after two {words}")
  expect is_refused("always plays {words}") and is_refused("always plays the lowest {words}")
}

test "a not that can only cover one word is read" (first: Quality, second: Quality) {
  if first == second or first.is_negated or second.is_negated { return }
  x = describe_term(first)
  y = describe_term(second)
  cases: List<(Text, List<List<Term>>)> = [
    ("not a {x} and not a {y}", [[opposite(first), opposite(second)]]),
    ("a {x} card that is not {y}", [[first, opposite(second)]]),
    ("a non-{x} card that is a {y}", [[opposite(first), second]]),
    ("non-{x} {y}", [[opposite(first), second]]),
    ("a non-{x} or a {y}", [[opposite(first)], [second]]),
    ("a {x} or not {y}", [[first], [opposite(second)]]),
  ]
  for words in ["a card that is not {x} and is a {y}", "a not {x} {y} card"] {
    expect is_never_misread("after {words} play lowest", after([[opposite(first), second]]))
    expect is_never_misread("always plays {words}", playing([[opposite(first), second]]))
  }

  for (words, meant) in cases {
    if not meant.all(terms => fits_some_card(terms) and not has_rank_and_number(terms)) { continue }
    expect is_read_as("after {words} play lowest", after(meant))
    expect is_read_as("always plays {words}", playing(meant))
  }

  // The "or" is in the other half of the habit.
  expect not is_refused("after not red play {x} or {y}")
  expect not is_refused("plays not red after a {x} or a {y}")
}

test "a not that could reach past an or is refused, and can be reworded on the same turn" {
  var room = room_with_lion("after an even card play a red card")
  expect accuse_lion(edit room, "after an even card play a card that is not a club or a spade")
    == :refused
  expect accuse_lion(edit room, "after an even card play not a club and not a spade") == :right
}

// One card or two

test "two cards that are named in a row are never read as one" (first: Quality, second: Quality) {
  x = describe_term(first)
  y = describe_term(second)
  cases: List<Text> = [
    "{x} {x}",
    "{x}, {x}",
    "{x} and {x}",
    "a {x} {y} {x} card",
    "a spade or a {x} card that is {x}",
    "a {x}, a {y}",
    "a {x} card, a {y} card",
    "a {x} card and a {y} card",
    "one {x} and one {y}",
    "1 {x} card, 1 {y} card",
    "one {x} one {y}",
    "1 {x} 1 {y}",
  ]
  for words in cases {
    expect is_refused("after {words} play lowest") and is_refused("always plays {words}")
  }
}

test "whatever word brings in a second card, the two are never read as one" (quality: Quality) {
  word = describe_term(quality)
  for opener in ["a", "an", "any", "one", "the", "his", "her", "their", "your", "my"] {
    for link in ["and", ","] {
      for second in ["card", "even card", "red one"] {
        words = "{opener} {word} card {link} {opener} {second}"
        expect is_refused("after {words} play lowest") and is_refused("always plays {words}")
      }
    }
  }
}

test "what's said of one of two cards is never read of both" (quality: Quality) {
  word = describe_term(quality)
  for link in [",", "and", "that have", "that has"] {
    for one in ["a", "an", "any", "one", "1", "one card that is", "one of the"] {
      if one == "1" and word == "1" { continue }  // "Two cards, 1 1" lists the ranks of both.
      expect is_refused("after two cards {link} {one} {word} play lowest")
      expect is_refused("plays lowest after two non-7s {link} {one} {word} card")
    }
  }

  expect is_refused("after two cards one is {word} play lowest")
}

test "an article that brings in no other card is read" {
  (words, shown) = each(
    ("a red card of the same color", "a red same-color card"),
    ("a red card that is a 7", "a red 7"),
    ("two cards that have the same suit", "two same-suit cards"),
    ("two cards that have a different suit", "two non-same-suit cards"),
    ("two cards that are not a club", "two non-clubs"),
    ("two of the same color", "two same-color cards"),
    ("two red ones they have to", "two red cards"),
  )
  expect reading("after {words} play odd") == "after {shown}, play an odd card"
}

test "a word may come again where it's about another card" (quality: Quality) {
  word = describe_term(quality)
  expect is_read_as("after a {word} or a {word} play lowest", after([[quality]]))
  expect not is_refused("after a {word} play a {word}")

  // The count leaves no doubt here.
  expect is_read_as(
    "after two {describe_terms([quality])}s, {word} and {word}, play lowest",
    after([[quality]], needs_both: true),
  )
}

test "a guess that could be about one card or two is refused" {
  words = each(
    "red cards",
    "the red ones",
    "reds",
    "cards that are red",
    "a red card or 2",
    "2 red cards or 1",
    "2 or 1 red card",
    "2 reds not 1",
    "two not 1",
    "two cards, red and odd",
    "two cards that is a heart or a diamond",
    "two hearts or the spades",
    "two hearts or not a spade",
    "above 5 10",
  )
  expect is_sent_back_to_reword("after {words} play lowest")
}

test "a word that's said twice of one card is refused, and can be reworded on the same turn" {
  var room = room_with_lion("after two red cards play an even card")
  expect accuse_lion(edit room, "after red, red play an even card") == :refused
  expect accuse_lion(edit room, "after red and red play even") == :refused
  expect accuse_lion(edit room, "after two red cards play even") == :right
}

test outcome_of {
  // Two cards, of which only one is described
  brief_habit, "after two cards, one red, play lowest"            => :refused
  brief_habit, "after two cards that have a red card play lowest" => :refused
  black_after_odd, "after an odd card and any card play black"    => :refused
  black_after_odd, "after an odd card, a card, play black"        => :refused
}
