// The helpers here serve the tests of the reader's parts too, each of which has its own subjects.
import ./cards { Pile }
import ./commands
import ./helpers { black_after_odd, brief_habit, odd_after_low, red_after_high, stacked_game }
import ./meaning { never_restricts }
import ./refusal { Refusal }
import ./room { Room, ann, enter, game_at, room_of, take_turns, told }

fn reading(phrase: Str) -> Text {
  describe(parse_habit(phrase)) catch Refusal(refused) { refused.reason }
}

fn is_sent_back_to_reword(phrase: Str) -> Bool { reading(phrase).contains("This wording works") }

// Suspects bob of the guess, which has to be refused with a wording that works, and returns why.
fn problem_with(guess: Str) -> Text {
  _ = commands.parse("suspect bob {guess}") catch Refusal(refused) {
    (problem, wording) = refused.reason.cut_text(" This wording works: \"")
    example = wording?.strip_suffix("\"") else panic("no wording")
    expect commands.parse("suspect bob {example}") succeeds
    return problem
  }

  panic("the guess was read")
}

// What a player might put on one side of an "or" or an "and".
const side_wordings: List<Text> = [
  "red",
  "a red card",
  "1 black card",
  "2 reds",
  "two hearts",
  "2",
  "a 6",
  "6s",
  "a 6 card",
  "a 2 red card",
  "2 of hearts",
  "a 2 of spades",
  "2s that are red",
  "an even heart",
  "a high spade",
  "heart cards",
  "black 7s",
  "a non-6",
  "non-2 red",
  "a card that is not a club",
  "above 5",
  "a card above 5",
  "higher",
  "a lower card",
  "any higher card",
  "a higher red card",
  "a card",
  "1 or higher",
  "a red 6 and bigger",
  "the same suit",
  "a card that is a heart",
  "red, even",
]

// Most tests of the parts start from a meaning, and put it into a player's words. So they don't
// depend on the reader to say what a phrase means.
fn after(take alternatives: List<List<Term>>, needs_both: Bool = false) -> Habit {
  trigger = Trigger { kind: Kind { alternatives }, needs_both }
  Habit { condition: [trigger], action: Action { kind: any_card, pick: :lowest } }
}

fn playing(take alternatives: List<List<Term>>, pick: Pick = :whichever) -> Habit {
  action = Action { kind: Kind { alternatives }, pick }
  Habit { condition: [Trigger { kind: any_card }], action }
}

fn is_refused(phrase: Str) -> Bool {
  _ = parse_habit(phrase) catch _ { return true }
  false
}

// This is stricter than having the same meaning, and much quicker to test.
fn agree(a: Habit, b: Habit) -> Bool {
  a.action.pick == b.action.pick and pack.all(under => pack.all(top => {
    a.is_triggered(Pile { under, top }) == b.is_triggered(Pile { under, top })
      and a.action.kind.matches(top, under) == b.action.kind.matches(top, under)
  }))
}

// The phrase means that habit, and so do the words that it's shown in.
fn is_read_as(phrase: Str, meant: Habit) -> Bool {
  {
    habit = parse_habit(phrase)
    agree(habit, meant) and parse_habit(describe(habit)) == habit
  } catch _ {
    false
  }
}

fn is_never_misread(phrase: Str, meant: Habit) -> Bool {
  is_refused(phrase) or is_read_as(phrase, meant)
}

fn fits_some_card(terms: [Term]) -> Bool {
  pack.any(card => pack.any(other => Kind { alternatives: [terms] }.matches(card, other)))
}

// As "a 7 above 5" has, which is refused.
fn has_rank_and_number(terms: [Term]) -> Bool {
  terms.any(term => term.feature is :rank(_) and not term.is_negated)
    and terms.count(term => term.feature is :rank(_) | :above(_) | :below(_)) > 1
}

// A word that's true of some cards, whatever is on the pile.
type Quality = Term where fits_some_card([it]) and it.feature is not :higher | :lower

const spade = Term { feature: :suit(:spades) }
const lion = 1

// Lion has played on [5H 9H] and on [7C 2H], and it's ann's turn. He holds only sevens of clubs,
// which any habit lets him play.
fn room_with_lion(lions_habit: Str) -> Room {
  game = stacked_game(
    ["2H 3D 4D 5D 6D 7D", "7C ".repeat(6)],
    ["after a 10 play even", lions_habit],
    "5H 9H",
    "7C ".repeat(20),
    first_seat: lion,
  )
  var room = room_of(["ann", "lion"], game)
  take_turns(edit room, ["7C", "2H", "7C"])
  room
}

type Outcome = right | wrong | refused

// Has ann accuse lion, and checks that she pays for a wrong guess and for nothing else.
fn accuse_lion(edit room: Room, guess: Str) -> Outcome {
  before = copy room
  if enter(edit room, ann, "accuse lion {guess}") != "" {
    expect room == before
    return :refused
  }

  is_right = told(edit room, lion).contains("AWOOO!")
  drawn = game_at(room).board.hand_sizes[ann] - game_at(before).board.hand_sizes[ann]
  expect drawn == if is_right { -3 } else { 2 }
  if is_right { :right } else { :wrong }
}

fn outcome_of(lions_habit: Str, guess: Str) -> Outcome {
  var room = room_with_lion(lions_habit)
  accuse_lion(edit room, guess)
}

test "a phrase is read as its player meant it" {
  (phrase, expected) = each(
    ("after two red ones play their lowest card", "after two red cards, play the lowest card"),
    ("has to play their lowest card after two reds", "after two red cards, play the lowest card"),
    ("After a Heart, must play an odd card.", "after a heart, play an odd card"),
    ("always plays the biggest spade", "after any card, play the highest spade"),
    ("after 8s play not red", "after an 8, play a non-red card"),
    ("after red even play over 7", "after a red even card, play an above-7 card"),
    (
      "after two cards of the same colour play a different suit",
      "after two same-color cards, play a non-same-suit card",
    ),
    ("after two hearts or spades play low", "after two hearts or spades, play a low card"),
    ("after two hearts or a spade play low", "after two hearts or a spade, play a low card"),
    ("after 2 hearts or 1 spade play lowest", "after two hearts or a spade, play the lowest card"),
    ("after a red 6 or higher play 5 and lower", "after a red above-5 card, play a below-6 card"),
    ("after a red card above 5 play odd", "after a red above-5 card, play an odd card"),
    ("after 2s play the lowest 2 of hearts", "after a 2, play the lowest rank-2 heart"),
  )
  expect reading(phrase) == expected
}

test "a phrase that could be misread is refused, with the reason" {
  (phrase, expected) = each(
    ("", "That guess isn't finished"),
    ("after red", "That guess isn't finished"),
    ("play red", "That guess isn't finished"),
    ("never play red", "I can't place the word \"never\""),
    ("after play red", "I can't place the word \"play\""),
    ("after two play red", "I can't place the word \"play\""),
    ("after a one play red", "I can't place the word \"one\""),
    ("after two of hearts play red", "I can't place the word \"of\""),
    ("after a red and an even play red", "I can't place the word \"and\""),
    ("after a red then an even play red", "I can't place the word \"then\""),
    ("after red play", "That guess isn't finished"),
    ("after red never play red", "I can't place the word \"never\""),
    ("after three reds play red", "I can't place the word \"three\""),
    ("after an 11 play red", "I can't place the word \"11\""),
    ("after red play red lowest", "I can't place the word \"lowest\""),
    ("after a red card play the lowest one", "I can't place the word \"one\""),
    ("after red or play red", "I can't place the word \"play\""),
    ("after red play not", "That guess isn't finished"),
    ("after hearts and diamonds play red", "I can't place the word \"and\""),
    ("after a red spade play red", "No card is all of"),
    ("after two higher cards play red", "Only two cards show"),
    ("after a high card that is big play odd", "That could be one card or two"),
    ("after 3 red cards play odd", "That number could be a count or a rank"),
    ("after 2 cards of the same color play odd", "That number could be a count or a rank"),
    ("after 1 or 2 red cards play odd", "That number could be a count or a rank"),
    ("after 1 red and 1 odd card play odd", "I can't place the word \"and\""),
  )
  expect reading(phrase).starts_with(expected)
}

test "a guess that's past a limit is told which" {
  (guess, problem) = each(
    ("after a 7 above 5 play a red card", "That could be a range."),
    (
      "after a 6 or any higher card play a red card",
      `"Higher" or "lower" could compare with the rank or with the pile.`,
    ),
    ("after a red card play not a club or a spade", `"Not" could cover one word or more.`),
    (
      "after a red or black 7 play an odd card",
      `Give each side of "or" one describing word, or else say each in full.`,
    ),
    ("after two cards that is red play an odd card", "That could describe one of the two cards."),
    ("after a red card play their high card", "That could mean highest or lowest."),
  )
  expect problem_with(guess).starts_with(problem)
}

test "a guess with two things wrong is refused for one of them" {
  (guess, problem) = each(
    ("after a 7 above 8 play a red card", "No card is all of those things."),
    ("after a red spade play a purple card", "No card is all of those things."),
    ("plays a purple card after a red spade", `I can't place the word "purple" there.`),
  )
  expect problem_with(guess).starts_with(problem)
}

test "a refusal's example is a wording that works" {
  limit = each(Limit.all)
  expect past_limit(limit).reason.contains(example_for(limit))
  expect not never_restricts(parse_habit(example_for(limit)))
}

test "no text makes the reader panic" (before: Text, after: Text) {
  _ = reading(each("{before}{after}", "{before} play {after}", "after {before} play {after}"))
}

test "a guess that fits no form is refused in private, and can be reworded on the same turn" {
  guess = each(
    "after the cards are red play the lowest card",
    "after he has a red card play an odd card",
    "after an odd card, and he has a red card, he must play a red card",
    "after you play an odd card, red",
    "after a card, of the odd cards he has, play the lowest",
    "after 2 are red play the lowest card",
    "after 2 red cards, not 1, play the lowest card",
    "after 1 red card, not 2, play the lowest card",
    "after 1 red card or 2, play the lowest card",
    "after a card over 5 - 10 play a red card",
    "after a card above 5..10 play a red card",
    "after one to 5 play a red card",
    "after a card higher that 5 play a red card",
    "after a non-heart-or-diamond play the lowest card",
  )
  habit = each(brief_habit, red_after_high)
  var room = room_with_lion(habit)
  expect enter(edit room, ann, "{each("accuse", "suspect")} lion {guess}")
    .contains("This wording works")
  expect room == room_with_lion(habit)
  expect accuse_lion(edit room, habit) == :right
}

test "everyday wordings of a habit are judged right" {
  (habit, guess) = each(
    (brief_habit, "after two red ones play their lowest"),
    (brief_habit, "after two cards that are red play the lowest card they have"),
    (brief_habit, "after 2 reds he must play the lowest of his cards"),
    (red_after_high, "After a high one, they play a red card."),
    (red_after_high, "after a card that is 6 or higher play one of their red cards"),
    (red_after_high, "after 6 or 7 or 8 or 9 or 10 play hearts or diamonds"),
    (red_after_high, "plays a heart or a diamond after a card above 5"),
  )
  expect outcome_of(habit, guess) == :right
}
