import ./cards { Pile }
import ./commands
import ./helpers { black_after_odd, brief_habit, odd_after_low, red_after_high, stacked_game }
import ./meaning { never_restricts }
import ./refusal { Refusal }
import ./room { Room, ann, bob, enter, game_at, room_of, take_turns, told }

fn reading(phrase: Str) -> Text {
  describe(parse_habit(phrase)) catch Refusal(refused) { refused.reason }
}

test "a phrase is read as its player meant it" {
  (phrase, expected) = each(
    ("after two red ones play their lowest card", "after two red cards, play the lowest card"),
    ("has to play their lowest card after two reds", "after two red cards, play the lowest card"),
    ("After a Heart, must play an odd card.", "after a heart, play an odd card"),
    ("always plays the biggest spade", "after any card, play the highest spade"),
    ("after 8s play not red", "after an 8, play a non-red card"),
    ("after red even play over 7", "after a red even card, play an above-7 card"),
    (
      "after two cards of the same colour play a different suit",
      "after two same-color cards, play a non-same-suit card",
    ),
    ("after two hearts or spades play low", "after two hearts or spades, play a low card"),
    ("after two hearts or a spade play low", "after two hearts or a spade, play a low card"),
    ("after 2 hearts or 1 spade play lowest", "after two hearts or a spade, play the lowest card"),
    ("after a red 6 or higher play 5 and lower", "after a red above-5 card, play a below-6 card"),
    ("after a red card above 5 play odd", "after a red above-5 card, play an odd card"),
    ("after 2s play the lowest 2 of hearts", "after a 2, play the lowest rank-2 heart"),
  )
  expect reading(phrase) == expected
}

test "a phrase that could be misread is refused, with the reason" {
  (phrase, expected) = each(
    ("", "That guess isn't finished"),
    ("after red", "That guess isn't finished"),
    ("play red", "That guess isn't finished"),
    ("never play red", "I can't place the word \"never\""),
    ("after play red", "I can't place the word \"play\""),
    ("after two play red", "I can't place the word \"play\""),
    ("after a one play red", "I can't place the word \"one\""),
    ("after two of hearts play red", "I can't place the word \"of\""),
    ("after a red and an even play red", "I can't place the word \"and\""),
    ("after a red then an even play red", "I can't place the word \"then\""),
    ("after red play", "That guess isn't finished"),
    ("after red never play red", "I can't place the word \"never\""),
    ("after three reds play red", "I can't place the word \"three\""),
    ("after an 11 play red", "I can't place the word \"11\""),
    ("after red play red lowest", "I can't place the word \"lowest\""),
    ("after a red card play the lowest one", "I can't place the word \"one\""),
    ("after red or play red", "I can't place the word \"play\""),
    ("after red play not", "That guess isn't finished"),
    ("after hearts and diamonds play red", "I can't place the word \"and\""),
    ("after a red spade play red", "No card is all of"),
    ("after two higher cards play red", "Only two cards show"),
    ("after a high card that is big play odd", "That could be one card or two"),
    ("after 3 red cards play odd", "That number could be a count or a rank"),
    ("after 2 cards of the same color play odd", "That number could be a count or a rank"),
    ("after 1 or 2 red cards play odd", "That number could be a count or a rank"),
    ("after 1 red and 1 odd card play odd", "I can't place the word \"and\""),
  )
  expect reading(phrase).starts_with(expected)
}

// Suspects bob of the guess, which has to be refused with a wording that works, and returns why.
fn problem_with(guess: Str) -> Text {
  _ = commands.parse("suspect bob {guess}") catch Refusal(refused) {
    (problem, wording) = refused.reason.cut_text(" This wording works: \"")
    example = wording?.strip_suffix("\"") else panic("no wording")
    expect commands.parse("suspect bob {example}") succeeds
    return problem
  }

  panic("the guess was read")
}

test "a guess that's past a limit is told which" {
  (guess, problem) = each(
    ("after a 7 above 5 play a red card", "That could be a range."),
    (
      "after a 6 or any higher card play a red card",
      `"Higher" or "lower" could compare with the rank or with the pile.`,
    ),
    ("after a red card play not a club or a spade", `"Not" could cover one word or more.`),
    (
      "after a red or black 7 play an odd card",
      `Give each side of "or" one describing word, or else say each in full.`,
    ),
    ("after two cards that is red play an odd card", "That could describe one of the two cards."),
    ("after a red card play their high card", "That could mean highest or lowest."),
  )
  expect problem_with(guess).starts_with(problem)
}

test "a guess with two things wrong is refused for one of them" {
  (guess, problem) = each(
    ("after a 7 above 8 play a red card", "No card is all of those things."),
    ("after a red spade play a purple card", "No card is all of those things."),
    ("plays a purple card after a red spade", `I can't place the word "purple" there.`),
  )
  expect problem_with(guess).starts_with(problem)
}

test "a refusal's example is a wording that works" {
  limit = each(Limit.all)
  expect past_limit(limit).reason.contains(example_for(limit))
  expect not never_restricts(parse_habit(example_for(limit)))
}

// What a player might put on one side of an "or" or an "and".
const side_wordings: List<Text> = [
  "red",
  "a red card",
  "1 black card",
  "2 reds",
  "two hearts",
  "2",
  "a 6",
  "6s",
  "a 6 card",
  "a 2 red card",
  "2 of hearts",
  "a 2 of spades",
  "2s that are red",
  "an even heart",
  "a high spade",
  "heart cards",
  "black 7s",
  "a non-6",
  "non-2 red",
  "a card that is not a club",
  "above 5",
  "a card above 5",
  "higher",
  "a lower card",
  "any higher card",
  "a higher red card",
  "a card",
  "1 or higher",
  "a red 6 and bigger",
  "the same suit",
  "a card that is a heart",
  "red, even",
]

// A guess that's read has to read back the same, and any other has to be sent back to reword.
fn is_read_and_reads_back(phrase: Str) -> Bool {
  habit = parse_habit(phrase) catch _ {
    expect is_sent_back_to_reword(phrase)
    return false
  }

  expect parse_habit(describe(habit)) == habit
  true
}

// Where two sides can stand, whether the first may begin with "a", and how many of the pairs of
// `side_wordings` keep to the limits on "or" there.
table Place  | before: Str                 | behind: Str   | takes_article: Bool | pairs_read: Int {
  condition  | "after"                     | "play lowest" | true                | 381
  after_two  | "after two"                 | "play lowest" | false               | 110
  action     | "after red play"            | ""            | true                | 361
  after_pick | "after red play the lowest" | ""            | false               | 37
}

test "however sides are joined by or, the words that they're shown in read back the same" {
  place = each(Place.all)
  pairs = side_wordings.flat_map(first => side_wordings.map(second => "{first} or {second}"))
  expect pairs.count(pair => is_read_and_reads_back("{place.before} {pair} {place.behind}"))
    == place.pairs_read
}

test "and joins no sides, but only the ends of a span, which read back the same" {
  place = each(Place.all)
  first = each(side_wordings)
  can_begin_span = first is "2" | "6s" | "black 7s" or (first == "a 6" and place.takes_article)
  for second in side_wordings {
    expect is_read_and_reads_back("{place.before} {first} and {second} {place.behind}")
      == (can_begin_span and second == "higher")
  }
}

test "no text makes the reader panic" (before: Text, after: Text) {
  _ = reading(each("{before}{after}", "{before} play {after}", "after {before} play {after}"))
}

// The tests below start from a meaning, and put it into a player's words. So they don't depend on
// the reader to say what a phrase means.

fn after(take alternatives: List<List<Term>>, needs_both: Bool = false) -> Habit {
  trigger = Trigger { kind: Kind { alternatives }, needs_both }
  Habit { condition: [trigger], action: Action { kind: any_card, pick: :lowest } }
}

fn playing(take alternatives: List<List<Term>>, pick: Pick = :whichever) -> Habit {
  action = Action { kind: Kind { alternatives }, pick }
  Habit { condition: [Trigger { kind: any_card }], action }
}

fn is_refused(phrase: Str) -> Bool {
  _ = parse_habit(phrase) catch _ { return true }
  false
}

// This is stricter than having the same meaning, and much quicker to test.
fn agree(a: Habit, b: Habit) -> Bool {
  a.action.pick == b.action.pick and pack.all(under => pack.all(top => {
    a.is_triggered(Pile { under, top }) == b.is_triggered(Pile { under, top })
      and a.action.kind.matches(top, under) == b.action.kind.matches(top, under)
  }))
}

// The phrase means that habit, and so do the words that it's shown in.
fn is_read_as(phrase: Str, meant: Habit) -> Bool {
  {
    habit = parse_habit(phrase)
    agree(habit, meant) and parse_habit(describe(habit)) == habit
  } catch _ {
    false
  }
}

fn is_never_misread(phrase: Str, meant: Habit) -> Bool {
  is_refused(phrase) or is_read_as(phrase, meant)
}

fn fits_some_card(terms: [Term]) -> Bool {
  pack.any(card => pack.any(other => Kind { alternatives: [terms] }.matches(card, other)))
}

// As "a 7 above 5" has, which is refused.
fn has_rank_and_number(terms: [Term]) -> Bool {
  terms.any(term => term.feature is :rank(_) and not term.is_negated)
    and terms.count(term => term.feature is :rank(_) | :above(_) | :below(_)) > 1
}

// A word that's true of some cards, whatever is on the pile.
type Quality = Term where fits_some_card([it]) and it.feature is not :higher | :lower

const spade = Term { feature: :suit(:spades) }

test "a number that opens a description counts its cards" (quality: Quality) {
  cards = "{describe_terms([quality])}s"
  expect is_read_as("after 1 {cards.replace("cards", "card")} play lowest", after([[quality]]))
  expect is_never_misread("after 1 {cards} play lowest", after([[quality]]))
  expect is_read_as("plays lowest after 2 {cards}", after([[quality]], needs_both: true))
  expect is_read_as("always plays a spade or 1 {cards}", playing([[spade], [quality]]))
  expect is_read_as(
    "after a spade or 2 {cards}, play lowest",
    parse_habit("after a spade or two {cards} play lowest"),
  )

  expect is_refused("always plays 2 {cards}")
  for count in [0, 3, 4, 10, 11, 52] {
    expect is_refused("after {count} {cards} play lowest")
    expect is_refused("always plays {count} {cards}")
  }
}

test "a count is never taken for a rank, wherever it stands" (quality: Quality) {
  word = describe_term(quality)
  shape = each(
    "any # {word} cards",
    "the # {word} cards",
    "# cards that are {word}",
    "# that are {word}",
    "# of the {word} cards",
    "# of their {word} cards",
    "#-{word} cards",
  )
  if quality.feature is :rank(_) { return }
  one = shape.replace("#", "1")
  expect is_never_misread("after {one} play lowest", after([[quality]]))
  expect is_never_misread("always plays {one}", playing([[quality]]))
  expect is_never_misread("always plays the lowest {one}", playing([[quality]], :lowest))
  expect is_never_misread(
    "after {shape.replace("#", "2")} play lowest",
    after([[quality]], needs_both: true),
  )
  expect is_refused("after {shape.replace("#", "3")} play lowest")
}

test "one or two cards are never taken for a rank, however each is spelled" (quality: Quality) {
  counts = "{each("", "any", "the")} {each("1", "one")} or {each("2", "two")}"
  if quality.feature is :rank(_) { return }
  cards = "{counts} {describe_terms([quality])}s"
  expect is_never_misread("after {cards} play lowest", after([[quality]]))
  expect is_never_misread("plays lowest after {cards}", after([[quality]]))
}

test "a rank is never taken for a count" (rank: Rank, other: Rank, suit: Suit) {
  ranked = Term { feature: :rank(rank) }
  suited = Term { feature: :suit(suit) }
  colored = Term { feature: if suit.is_red { :red } else { :black } }
  cases: List<(Text, List<List<Term>>)> = [
    ("{rank}", [[ranked]]),
    ("{rank}s", [[ranked]]),
    ("a {rank} {suit.noun}", [[ranked, suited]]),
    ("a {describe_term(colored)} {rank}", [[colored, ranked]]),
    ("{rank}s that are {describe_term(colored)}", [[ranked, colored]]),
    ("{rank} of {suit.noun}s", [[ranked, suited]]),
    ("the {rank} of {suit.noun}s", [[ranked, suited]]),
    ("{rank} or {other}", [[ranked], [Term { feature: :rank(other) }]]),
    ("an odd card or a {rank} of {suit.noun}s", [[Term { feature: :odd }], [ranked, suited]]),
  ]
  for (words, meant) in cases {
    expect is_read_as("after {words} play lowest", after(meant))
    expect is_read_as("always plays {words}", playing(meant))
    expect is_never_misread("after two {words} play lowest", after(meant, needs_both: true))
    expect is_never_misread("always plays the lowest {words}", playing(meant, :lowest))
  }

  // No article comes after "two" or "lowest".
  bare_cases: List<(Text, List<List<Term>>)> = [
    ("{rank}", [[ranked]]),
    ("{rank}s", [[ranked]]),
    ("rank {rank} {suit.noun}s", [[ranked, suited]]),
    ("{describe_term(colored)} {rank}s", [[colored, ranked]]),
    ("{rank}s that are {describe_term(colored)}", [[ranked, colored]]),
    ("{rank} of {suit.noun}s", [[ranked, suited]]),
    ("{rank}s or {other}s", [[ranked], [Term { feature: :rank(other) }]]),
  ]
  for (words, meant) in bare_cases {
    expect is_read_as("after two {words} play lowest", after(meant, needs_both: true))
    expect is_read_as("always plays the lowest {words}", playing(meant, :lowest))
  }

  // Nor is the first rank of a list or a span.
  if rank == other { return }
  for mark in [", ", "-", " to "] {
    expect is_refused("after {rank}{mark}{other} or 7 play lowest")
    expect is_refused("after {rank}{mark}{other}s play lowest")
  }
}

test "a rank in words is never taken for a count" (suit: Suit) {
  (word, rank) = each(("one", 1), ("two", 2), ("three", 3))
  meant: List<List<Term>> = [[Term { feature: :rank(rank) }, Term { feature: :suit(suit) }]]
  cases: List<Text> = [
    "{word} of {suit.noun}s",
    "the {word} of {suit.noun}s",
    "a {word} of {suit.noun}s",
    "a {word} that is a {suit.noun}",
    "a {suit.noun} that is a {word}",
  ]
  for words in cases {
    expect is_never_misread("after {words} play lowest", after(meant))
    expect is_never_misread("always plays {words}", playing(meant))
  }

  suited: List<List<Term>> = [[Term { feature: :suit(suit) }]]
  expect is_read_as("always plays one of their {suit.noun}s", playing(suited))
  expect is_never_misread(
    "after two of the {suit.noun}s play lowest",
    after(suited, needs_both: true),
  )
}

table Direction | is_up: Bool {
  higher        | true
  bigger        | true
  lower         | false
  smaller       | false
}

// An alternative for each rank that passes the test, with the other terms added to each.
fn ranks_where(test: fn(Rank) -> Bool, terms: [Term] = []) -> List<List<Term>> {
  var alternatives = List<List<Term>>()
  for rank in 1..=10 {
    if test(rank) { alternatives.push([Term { feature: :rank(rank) }] + terms) }
  }

  alternatives
}

fn Direction.reaches(self, from: Rank, rank: Rank) -> Bool {
  if @is_up { rank >= from } else { rank <= from }
}

test "a rank and a direction are that rank and all beyond it" (from: Rank, way: Direction) {
  span = ranks_where(rank => way.reaches(from, rank))
  red_span = ranks_where(rank => way.reaches(from, rank), [Term { feature: :red }])
  cases: List<(Text, List<List<Term>>)> = [
    ("{from} or {way.name}", span),
    ("a {from} and {way.name}", span),
    ("{from}s or {way.name}", span),
    ("a card {from} or {way.name}", span),
    ("a {from} or a {way.name} card", span),
    ("a red {from} or {way.name}", red_span),
    ("a {from} or {way.name} red card", red_span),
  ]
  for (words, meant) in cases {
    expect is_read_as("after {words} play lowest", after(meant))
    expect is_read_as("always plays {words}", playing(meant))
  }

  // A span of all ten ranks describes nothing, so it can't be a side of an "or".
  either = "a {from} or a {way.name} card or a spade"
  if span.size == 10 {
    expect is_refused("after {either} play lowest") and is_refused("always plays {either}")
  } else {
    expect is_read_as("after {either} play lowest", after(span + [[spade]]))
    expect is_read_as("always plays {either}", playing(span + [[spade]]))
  }

  expect is_read_as("after 2 {from}s or {way.name} play lowest", after(span, needs_both: true))
  expect is_read_as("always plays the lowest {from} or {way.name}", playing(span, :lowest))
}

test "a direction after a rank is never taken to mean the pile" (from: Rank, way: Direction) {
  span = ranks_where(rank => way.reaches(from, rank))
  outside = ranks_where(rank => not way.reaches(from, rank))
  cases: List<(Text, List<List<Term>>)> = [
    ("{from}s, or {way.name}", span),
    ("a {from}-or-{way.name} card", span),
    ("a {from} card or {way.name}", span),
    ("a {from} or any {way.name} card", span),
    ("a {from} or a card that is {way.name}", span),
    ("a {from} or a {way.name} spade", ranks_where(rank => way.reaches(from, rank), [spade])),
    ("a {from} of spades or {way.name}", ranks_where(rank => way.reaches(from, rank), [spade])),
    ("not a {from} and {way.name}", outside),
    ("a non-{from} or {way.name}", outside),
    (
      "{if way.is_up { "over" } else { "under" }} {from} and {way.name}",
      ranks_where(rank => way.reaches(from, rank) and rank != from),
    ),
  ]
  for (words, meant) in cases {
    expect is_never_misread("after {words} play lowest", after(meant))
    expect is_never_misread("always plays {words}", playing(meant))
  }
}

// Words that only make a phrase read well, and nothing at all.
const fillers: List<Text> = [
  "a", "an", "any", "the", "card", "cards", "one", "ones", "of", "that", "is", "are", "and",
  "has", "have", "to", "must", "he", "she", "they", "you", "his", "her", "their", "your", "my", ",",
  "",
]

test "whatever joins the ends of a span, it's never read as one of them" {
  (way, from, bound, end) =
    each((Direction.higher, 6, "above 5", 10), (Direction.smaller, 4, "under 5", 1))
  span = ranks_where(rank => way.reaches(from, rank))
  filler = each(fillers)
  var cases: List<Text> = [
    "{bound}-{end}",
    "{bound} to {filler} {end}",
    "a card {bound} {filler} to {end}",
    "a {from} or {way.name} to {filler} {end}",
  ]
  for link in ["or", "and", ",", "to"] {
    cases.push("a {from} {link} {filler} {way.name} card")
    cases.push("a {from} {filler} {link} {way.name}")
    cases.push("{from}s {link} {filler} cards that are {way.name}")
  }

  for words in cases {
    expect is_never_misread("after {words} play lowest", after(span))
    expect is_never_misread("always plays {words}", playing(span))
  }
}

test "a rank can still be narrowed, or compared with the pile" {
  (words, shown) = each(
    ("a 6 that is higher", "a 6 higher card"),
    ("a higher 6", "a higher 6"),
    ("a red higher 6", "a red higher 6"),
    ("a card above 2 and below 9", "an above-2 below-9 card"),
    ("a red 6 he has to", "a red 6"),
  )
  expect reading("after {words} play odd") == "after {shown}, play an odd card"
}

test "a number before a span is never taken to narrow it" (from: Rank, way: Direction) {
  span = ranks_where(rank => way.reaches(from, rank))
  cards = "{from} or {way.name} cards"
  expect is_never_misread("after 1 {cards} play lowest", after(span))
  expect is_never_misread("after 2 {cards} play lowest", after(span, needs_both: true))
  expect is_never_misread("after 3, {cards} play lowest", after(span + ranks_where(it => it == 3)))

  // The end of another span isn't such a number.
  overlap = ranks_where(rank => rank <= 9 and way.reaches(from, rank))
  if overlap.is_empty() or from == 9 { return }
  expect is_never_misread("after 9 or lower and {cards} play lowest", after(overlap))
  expect is_read_as(
    "after a 9 or lower card that is {from} or {way.name} play lowest",
    after(overlap),
  )
}

test "elsewhere a direction compares with the pile" (rank: Rank, way: Direction) {
  ranked = Term { feature: :rank(rank) }
  compared = Term { feature: if way.is_up { :higher } else { :lower } }
  expect is_read_as("always plays a {way.name} card or a {rank}", playing([[compared], [ranked]]))
  expect is_read_as("after a spade or {way.name} play lowest", after([[spade], [compared]]))

  var either = after([[ranked]], needs_both: true)
  either.condition.append(after([[compared]]).condition)
  expect is_read_as("after two {rank}s or a {way.name} card play lowest", either)
}

test "a not is refused if it could cover more than one word" (a: Feature, b: Feature) {
  first = describe_feature(a)
  second = describe_feature(b)
  words = each(
    "not {first} or {second}",
    "a card that is not a {first} or a {second}",
    "a not {first} card or a {second} card",
    "odd and not {first}, or {second}",
    "not {first} or not {second}",
    "not {first} and {second}",
    "not {first}, {second}",
    "a card that is not a {first} {second} card",
  )
  expect is_refused("after {words} play lowest") and is_refused("plays lowest after two {words}")
  expect is_refused("always plays {words}") and is_refused("always plays the lowest {words}")
}

test "a not that can only cover one word is read" (first: Quality, second: Quality) {
  if first == second or first.is_negated or second.is_negated { return }
  x = describe_term(first)
  y = describe_term(second)
  cases: List<(Text, List<List<Term>>)> = [
    ("not a {x} and not a {y}", [[opposite(first), opposite(second)]]),
    ("a {x} card that is not {y}", [[first, opposite(second)]]),
    ("a non-{x} card that is a {y}", [[opposite(first), second]]),
    ("non-{x} {y}", [[opposite(first), second]]),
    ("a non-{x} or a {y}", [[opposite(first)], [second]]),
    ("a {x} or not {y}", [[first], [opposite(second)]]),
  ]
  for words in ["a card that is not {x} and is a {y}", "a not {x} {y} card"] {
    expect is_never_misread("after {words} play lowest", after([[opposite(first), second]]))
    expect is_never_misread("always plays {words}", playing([[opposite(first), second]]))
  }

  for (words, meant) in cases {
    if not meant.all(terms => fits_some_card(terms) and not has_rank_and_number(terms)) { continue }
    expect is_read_as("after {words} play lowest", after(meant))
    expect is_read_as("always plays {words}", playing(meant))
  }

  // The "or" is in the other half of the habit.
  expect not is_refused("after not red play {x} or {y}")
  expect not is_refused("plays not red after a {x} or a {y}")
}

test "two cards that are named in a row are never read as one" (first: Quality, second: Quality) {
  x = describe_term(first)
  y = describe_term(second)
  cases: List<Text> = [
    "{x} {x}",
    "{x}, {x}",
    "{x} and {x}",
    "a {x} {y} {x} card",
    "a spade or a {x} card that is {x}",
    "a {x}, a {y}",
    "a {x} card, a {y} card",
    "a {x} card and a {y} card",
    "one {x} and one {y}",
    "1 {x} card, 1 {y} card",
    "one {x} one {y}",
    "1 {x} 1 {y}",
  ]
  for words in cases {
    expect is_refused("after {words} play lowest") and is_refused("always plays {words}")
  }
}

test "whatever word brings in a second card, the two are never read as one" (quality: Quality) {
  word = describe_term(quality)
  for opener in ["a", "an", "any", "one", "the", "his", "her", "their", "your", "my"] {
    for link in ["and", ","] {
      for second in ["card", "even card", "red one"] {
        words = "{opener} {word} card {link} {opener} {second}"
        expect is_refused("after {words} play lowest") and is_refused("always plays {words}")
      }
    }
  }
}

test "what's said of one of two cards is never read of both" (quality: Quality) {
  word = describe_term(quality)
  for link in [",", "and", "that have", "that has"] {
    for one in ["a", "an", "any", "one", "1", "one card that is", "one of the"] {
      if one == "1" and word == "1" { continue }  // "Two cards, 1 1" lists the ranks of both.
      expect is_refused("after two cards {link} {one} {word} play lowest")
      expect is_refused("plays lowest after two non-7s {link} {one} {word} card")
    }
  }

  expect is_refused("after two cards one is {word} play lowest")
}

test "an article that brings in no other card is read" {
  (words, shown) = each(
    ("a red card of the same color", "a red same-color card"),
    ("a red card that is a 7", "a red 7"),
    ("two cards that have the same suit", "two same-suit cards"),
    ("two cards that have a different suit", "two non-same-suit cards"),
    ("two cards that are not a club", "two non-clubs"),
    ("two of the same color", "two same-color cards"),
    ("two red ones they have to", "two red cards"),
  )
  expect reading("after {words} play odd") == "after {shown}, play an odd card"
}

test "a word may come again where it's about another card" (quality: Quality) {
  word = describe_term(quality)
  expect is_read_as("after a {word} or a {word} play lowest", after([[quality]]))
  expect not is_refused("after a {word} play a {word}")

  // The count leaves no doubt here.
  expect is_read_as(
    "after two {describe_terms([quality])}s, {word} and {word}, play lowest",
    after([[quality]], needs_both: true),
  )
}

// Two words that a player might join with "or", and then say one more thing of both.
const choices: List<(Feature, Feature)> = [
  (:red, :black),
  (:even, :odd),
  (:low, :high),
  (:suit(:hearts), :suit(:spades)),
  (:rank(2), :rank(8)),
  (:below(4), :rank(8)),
]

test "a word that's said of both sides of an or is never read of only one" (shared: Quality) {
  (a, b) = each(choices)
  meant: List<List<Term>> = [[shared, Term { feature: a }], [shared, Term { feature: b }]]
  if not meant.all(terms => fits_some_card(terms)) { return }
  x = describe_feature(a)
  y = describe_feature(b)
  both = describe_term(shared)
  cases: List<Text> = [
    "a {both} {x} or {y} card",
    "a {x} or {y} {both} card",
    "a {x} or a {y} that is {both}",
    "a {both} card that is a {x} or a {y}",
    "a {both} card that is a {x} card or a {y} card",
    "a {x} card or a {y} card that is {both}",
    "a {x} or a {y} of {both}",
  ]
  for words in cases {
    expect is_never_misread("after {words} play lowest", after(meant))
    expect is_never_misread("after two {words} play lowest", after(meant, needs_both: true))
    expect is_never_misread("always plays {words}", playing(meant))
    expect is_never_misread("always plays the lowest of {words}", playing(meant, :lowest))
  }

  // It can always be said in full.
  if shared.feature == a or shared.feature == b or meant.any(has_rank_and_number) { return }
  expect is_read_as("after a {both} {x} card or a {both} {y} card play lowest", after(meant))
  expect is_never_misread("after a {both} {x} or a {both} {y} play lowest", after(meant))
  expect is_never_misread(
    "always plays the lowest of a {x} {both} or a {y} {both}",
    playing(meant, :lowest),
  )
}

test "a bound that comes after both sides of an or is never read of only one" (rank: Rank) {
  (a, b) = each(choices)
  (word, feature) = each(("over", Feature.above(rank)), ("below", Feature.below(rank)))
  bound = Term { feature }
  meant: List<List<Term>> = [[bound, Term { feature: a }], [bound, Term { feature: b }]]
  if not meant.all(terms => fits_some_card(terms)) { return }
  for noun in ["", "card"] {
    words = "a {describe_feature(a)} {noun} or a {describe_feature(b)} {noun} {word} {rank}"
    expect is_never_misread("after {words} play lowest", after(meant))
    expect is_never_misread("always plays {words}", playing(meant))
  }
}

test "a card that's said to be alike in one way or another keeps its other words" (suit: Suit) {
  likenesses: List<(Text, Term)> = [
    ("the same color", Term { feature: :same_color }),
    ("the same rank", Term { feature: :same_rank }),
    ("a different suit", Term { feature: :same_suit, is_negated: true }),
    ("another rank", Term { feature: :same_rank, is_negated: true }),
  ]
  (x, a) = each(likenesses)
  (y, b) = each(likenesses)
  if a == b { return }
  other = Term { feature: :suit(suit), is_negated: true }
  meant: List<List<Term>> = [[other, a], [other, b]]
  word = describe_term(other)
  expect is_never_misread("after a {word} card of {x} or {y} play lowest", after(meant))
  expect is_never_misread("always plays a {word} card of {x} or {y}", playing(meant))
  expect is_never_misread(
    "after two {word} cards of {x} or {y} play lowest",
    after(meant, needs_both: true),
  )
}

test "a list, a count or a pick never covers more or less than was meant" (a: Quality, b: Quality) {
  x = describe_term(a)
  y = describe_term(b)
  expect is_never_misread("after a {x}, {y} or spade play lowest", after([[a], [b], [spade]]))
  expect is_never_misread(
    "after two cards that are a {x} or a {y} play lowest",
    after([[a], [b]], needs_both: true),
  )
  expect is_never_misread(
    "always plays the lowest card that is a {x} or a {y}",
    playing([[a], [b]], :lowest),
  )
  expect is_read_as("always plays the lowest card that is {x} or {y}", playing([[a], [b]], :lowest))

  // No habit picks from only some of the cards that it allows.
  for opener in ["a", "an", "any", "one", "the", "his", "her", "their", "your", "my"] {
    expect is_refused("always plays the lowest {x} or {opener} {y}")
  }

  expect is_refused("always plays the highest card or {y}")
  expect is_refused("after two {x}s or the 7 of spades play lowest")
}

test "an or is read if each side has one describing word, or each is said in full" {
  phrase = each(
    "a red or black card",
    "a red 2 or a 4",
    "a red even card or a spade",
    "two red 7s or a spade",
    "two cards of the same suit or the same rank",
    "two cards that are red or a 7",
    "two cards of the same suit or a different rank",
    "a red card or a black above-5 card",
    "a 10 of spades or a 1 of hearts",
  )
  habit = parse_habit("after {phrase} play lowest")
  expect parse_habit(describe(habit)) == habit
}

test "any other or is refused, even if it has only one reading" {
  phrase = each(
    "a red heart or diamond",
    "a red heart or spade",
    "a red card or black 7",
    "red or 2 of hearts",
    "red or red 2",
    "a red, even card or a spade",
    "two red cards, hearts or diamonds",
    "a red card that is even or a black card",
    "a 7 or a red card that is even",
    "a red card or a card that is black and even",
  )
  expect is_sent_back_to_reword("after {phrase} play lowest")
}

test "a guess that could be about one card or two is refused" {
  words = each(
    "red cards",
    "the red ones",
    "reds",
    "cards that are red",
    "a red card or 2",
    "2 red cards or 1",
    "2 or 1 red card",
    "2 reds not 1",
    "two not 1",
    "two cards, red and odd",
    "two cards that is a heart or a diamond",
    "two hearts or the spades",
    "two hearts or not a spade",
    "above 5 10",
  )
  expect is_sent_back_to_reword("after {words} play lowest")
}

expect reading("always plays the lowest of the hearts or clubs")
  == "after any card, play the lowest heart or club"

const owners: List<Text> = ["his", "her", "their", "your", "my"]

fn is_sent_back_to_reword(phrase: Str) -> Bool { reading(phrase).contains("This wording works") }

table Extent | feature: Feature {
  high       | :high
  big        | :high
  low        | :low
  small      | :low
  higher     | :higher
  bigger     | :higher
  lower      | :lower
  smaller    | :lower
}

test "an action's high or low card is refused just where it could be the highest or lowest" {
  opener = each(owners + ["the", "a", "an", "any", "one", ""])
  extent = each(Extent.all)
  term = Term { feature: extent.feature }
  words = "{opener} {extent.name}"
  is_unclear = opener == "the" or owners.has(opener)
  cases: List<(Text, List<List<Term>>)> = [
    (words, [[term]]),
    ("{words} card", [[term]]),
    ("{words} spade", [[term, spade]]),
    ("{words} card or a spade", [[term], [spade]]),
    ("a spade or {words} card", [[spade], [term]]),
  ]
  for (action, meant) in cases {
    for phrase in ["always plays {action}", "plays {action} after any card"] {
      expect if is_unclear {
        is_sent_back_to_reword(phrase)
      } else {
        is_read_as(phrase, playing(meant))
      }
    }
  }

  // No form has these with "a" or the like either.
  unlisted: List<(Text, List<Term>)> = [
    ("one of {words} ones", [term]),
    ("a spade that is {words} one", [spade, term]),
  ]
  for (action, meant) in unlisted {
    phrase = "always plays {action}"
    expect is_sent_back_to_reword(phrase)
      or (not is_unclear and is_read_as(phrase, playing([meant])))
  }
}

test "the high card is still read after a pick, in a condition, or with a word between" {
  opener = each(owners + ["the"])
  extent = each(Extent.all)
  term = Term { feature: extent.feature }
  for (word, pick) in [
    ("lowest", Pick.lowest),
    ("smallest", :lowest),
    ("highest", :highest),
    ("biggest", :highest),
  ] {
    action = "{opener} {word} of {opener} {extent.name} cards"
    expect is_read_as("always plays {action}", playing([[term]], pick))
  }

  expect is_read_as("after the {extent.name} card play {opener} lowest", after([[term]]))
  expect is_read_as("always plays {opener} red {extent.name} card", playing([
    [Term { feature: :red }, term],
  ]))
}

test "a condition is refused wherever it says whose card it follows" {
  words = each(side_wordings).words().map(word => copy word)
  for owner in owners {
    for at in 0..=words.size {
      condition = (words[..at] + [owner] + words[at..]).join(" ")
      for opening in ["after", "after two", "after a spade or"] {
        expect is_sent_back_to_reword("{opening} {condition} play odd")
        expect is_sent_back_to_reword("plays odd {opening} {condition}")
      }
    }
  }
}

test "an action may say whose card is played" (quality: Quality) {
  action = "{each(owners)} {describe_terms([quality])}"
  if quality.feature is :high | :low and not quality.is_negated { return }
  expect is_read_as("after any card they play {action}", playing([[quality]]))
  expect is_read_as("plays {action} after any card", playing([[quality]]))
}

const lion = 1

// Lion has played on [5H 9H] and on [7C 2H], and it's ann's turn. He holds only sevens of clubs,
// which any habit lets him play.
fn room_with_lion(lions_habit: Str) -> Room {
  game = stacked_game(
    ["2H 3D 4D 5D 6D 7D", "7C ".repeat(6)],
    ["after a 10 play even", lions_habit],
    "5H 9H",
    "7C ".repeat(20),
    first_seat: lion,
  )
  var room = room_of(["ann", "lion"], game)
  take_turns(edit room, ["7C", "2H", "7C"])
  room
}

type Outcome = right | wrong | refused

// Has ann accuse lion, and checks that she pays for a wrong guess and for nothing else.
fn Room.accuse_lion(edit self, guess: Str) -> Outcome {
  before = copy self
  if enter(edit self, ann, "accuse lion {guess}") != "" {
    expect self == before
    return :refused
  }

  is_right = told(edit self, lion).contains("AWOOO!")
  drawn = game_at(self).board.hand_sizes[ann] - game_at(before).board.hand_sizes[ann]
  expect drawn == if is_right { -3 } else { 2 }
  if is_right { :right } else { :wrong }
}

fn outcome_of(lions_habit: Str, guess: Str) -> Outcome {
  var room = room_with_lion(lions_habit)
  room.accuse_lion(guess)
}

test outcome_of {
  // Counts in digits
  brief_habit, "after 2 red cards play the lowest card"                      => :right
  brief_habit, "plays lowest after 2 reds"                                   => :right
  brief_habit, "after a red 2 play lowest"                                   => :wrong
  black_after_odd, "after 1 odd card play 1 black card"                      => :right
  black_after_odd, "after 2 odd cards play black"                            => :wrong
  black_after_odd, "after 3 odd cards play black"                            => :refused
  black_after_odd, "after odd play 2 black cards"                            => :refused

  // A count in digits, and then one in words
  black_after_odd, "after 1 or two odd cards play black"                     => :refused

  // A rank in words
  brief_habit, "after two of hearts or diamonds play lowest"                 => :refused
  black_after_odd, "after odd play a one of clubs or a one of spades"        => :refused

  // A rank and all beyond it
  red_after_high, "after a 6 or higher play a red card"                      => :right
  red_after_high, "after 6 and bigger play red"                              => :right
  red_after_high, "after a red 6 or higher or a black 6 or higher play red"  => :right
  red_after_high, "after a 7 or higher play red"                             => :wrong
  odd_after_low, "after a 5 or lower play an odd card"                       => :right
  odd_after_low, "after a lower card or a 5 play odd"                        => :wrong

  // Near misses of that
  red_after_high, "after a 6 and any higher card play red"                   => :refused
  red_after_high, "after a 6 card and higher play red"                       => :refused
  odd_after_low, "after 5s and the smaller ones play odd"                    => :refused
  red_after_high, "after a card above 5 to a 10 play red"                    => :refused
  red_after_high, "after over 5-10 play red"                                 => :refused

  // Two cards, of which only one is described
  brief_habit, "after two cards, one red, play lowest"                       => :refused
  brief_habit, "after two cards that have a red card play lowest"            => :refused
  black_after_odd, "after an odd card and any card play black"               => :refused
  black_after_odd, "after an odd card, a card, play black"                   => :refused

  // A word that could cover both sides of an "or"
  black_after_odd, "after a red or black odd card play black"                => :refused
  black_after_odd, "after a red odd card or a black odd card play black"     => :right
  brief_habit, "after two cards that are a heart or a diamond play lowest"   => :refused
  brief_habit, "after two cards that are hearts or diamonds play lowest"     => :right
  brief_habit, "after two reds play the lowest card or an even card"         => :refused
  brief_habit, "after two reds play the lowest red card or the black cards"  => :refused
  brief_habit, "after two red cards of the same suit or a different suit play lowest" => :refused
  black_after_odd, "after an odd card that is a red card or a black card play black" => :refused
  black_after_odd, "after a red card or a black card that is odd play black" => :refused
  red_after_high, "after a red card or a black card above 5 play red"        => :refused
}

test "a not that could reach past an or is refused, and can be reworded on the same turn" {
  var room = room_with_lion("after an even card play a red card")
  expect room.accuse_lion("after an even card play a card that is not a club or a spade")
    == :refused
  expect room.accuse_lion("after an even card play not a club and not a spade") == :right
}

test "a word that's said twice of one card is refused, and can be reworded on the same turn" {
  var room = room_with_lion("after two red cards play an even card")
  expect room.accuse_lion("after red, red play an even card") == :refused
  expect room.accuse_lion("after red and red play even") == :refused
  expect room.accuse_lion("after two red cards play even") == :right
}

test "their high card is refused, and can be reworded on the same turn" {
  var room = room_with_lion("after a red card, play the highest card")
  expect room.accuse_lion("after a red card plays their high card") == :refused
  expect room.accuse_lion("after a red card play the big one") == :refused
  expect room.accuse_lion("after a red card play the higher card") == :refused
  expect room.accuse_lion("after a red card plays their highest card") == :right
}

test "my red card is refused, and can be reworded on the same turn" {
  var room = room_with_lion("after a red card, play an odd card")
  expect room.accuse_lion("after my red card play an odd card") == :refused
  expect enter(edit room, ann, "suspect lion plays an odd card after their red card")
    .contains("This wording works")
  expect room.take_mail() == []
  expect room.accuse_lion("after a red card they play an odd card") == :right
}

test "a guess that fits no form is refused in private, and can be reworded on the same turn" {
  guess = each(
    "after the cards are red play the lowest card",
    "after he has a red card play an odd card",
    "after an odd card, and he has a red card, he must play a red card",
    "after you play an odd card, red",
    "after a card, of the odd cards he has, play the lowest",
    "after 2 are red play the lowest card",
    "after 2 red cards, not 1, play the lowest card",
    "after 1 red card, not 2, play the lowest card",
    "after 1 red card or 2, play the lowest card",
    "after a card over 5 - 10 play a red card",
    "after a card above 5..10 play a red card",
    "after one to 5 play a red card",
    "after a card higher that 5 play a red card",
    "after a non-heart-or-diamond play the lowest card",
  )
  habit = each(brief_habit, red_after_high)
  var room = room_with_lion(habit)
  expect enter(edit room, ann, "{each("accuse", "suspect")} lion {guess}")
    .contains("This wording works")
  expect room == room_with_lion(habit)
  expect room.accuse_lion(habit) == :right
}

test "everyday wordings of a habit are judged right" {
  (habit, guess) = each(
    (brief_habit, "after two red ones play their lowest"),
    (brief_habit, "after two cards that are red play the lowest card they have"),
    (brief_habit, "after 2 reds he must play the lowest of his cards"),
    (red_after_high, "After a high one, they play a red card."),
    (red_after_high, "after a card that is 6 or higher play one of their red cards"),
    (red_after_high, "after 6 or 7 or 8 or 9 or 10 play hearts or diamonds"),
    (red_after_high, "plays a heart or a diamond after a card above 5"),
  )
  expect outcome_of(habit, guess) == :right
}

test "a high card with only one reading is still read" {
  (words, shown) = each(
    ("after a red card play a high card", "after a red card, play a high card"),
    ("after the high card play their lowest card", "after a high card, play the lowest card"),
    (
      "after a red card play the lowest of their high cards",
      "after a red card, play the lowest high card",
    ),
  )
  var room = room_with_lion(brief_habit)
  enter(edit room, ann, "suspect lion {words}")
  expect told(edit room, ann).starts_with("  You suspect: {shown}.\n")
}

test "a suspicion tells two hearts from the 2 of hearts" {
  var room = room_with_lion(brief_habit)
  enter(edit room, ann, "suspect lion after 2 hearts play low")
  expect told(edit room, ann).lines() == [
    "  You suspect: after two hearts, play a low card.",
    "  The turns of lion that would have set it off:",
    "    Turn 1: on [5H 9H] lion plays 7C and draws",
  ]
  enter(edit room, ann, "suspect lion after a 2 of hearts play low")
  expect told(edit room, ann).lines()[2..] == ["    Turn 3: on [7C 2H] lion plays 7C and draws"]
}
