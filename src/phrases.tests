import ./refusal { Refusal }

fn reading(phrase: Str) -> Text {
  describe(parse_habit(phrase)) catch Refusal(refused) { refused.reason }
}

test "a phrase is read as its player meant it" {
  (phrase, expected) = each(
    ("after two red ones play their lowest card", "after two red cards, play the lowest card"),
    ("has to play their lowest card after two reds", "after two red cards, play the lowest card"),
    ("After a Heart, must play an odd card.", "after a heart, play an odd card"),
    ("always plays the biggest spade", "after any card, play the highest spade"),
    ("after 8s play not red", "after an 8, play a non-red card"),
    ("after red and even play over 7", "after a red even card, play an above-7 card"),
    (
      "after two cards of the same colour play a different suit",
      "after two same-color cards, play a non-same-suit card",
    ),
    ("after two hearts or spades play low", "after two hearts or spades, play a low card"),
    ("after two hearts or a spade play low", "after two hearts or a spade, play a low card"),
  )
  expect reading(phrase) == expected
}

test "a phrase that could be misread is refused, with the reason" {
  (phrase, expected) = each(
    ("", "A habit reads like"),
    ("after red", "A habit reads like"),
    ("play red", "A habit reads like"),
    ("never play red", "A habit reads like"),
    ("after play red", "Say what the habit comes after"),
    ("after two play red", "Say what the habit comes after"),
    ("after a one play red", "Write a rank in digits"),
    ("after a red and an even play red", "Describe one card"),
    ("after a red then an even play red", "I can't place the word \"then\""),
    ("after red play", "Say what the habit makes them play"),
    ("after red never play red", "I can't place the word \"never\""),
    ("after three reds play red", "I can't place the word \"three\""),
    ("after an 11 play red", "I can't place the word \"11\""),
    ("after red play red lowest", "I can't place the word \"lowest\""),
    ("after red or play red", "\"or\" needs something"),
    ("after red play not", "Say what the card is not"),
    ("after hearts and diamonds play red", "No card is all of \"hearts diamonds\""),
    ("after two higher cards play red", "Only two cards show"),
  )
  expect reading(phrase).starts_with(expected)
}

const vocabulary: List<Text> = [
  "a", "two", "or", "or", "not", "card", "red", "even", "high", "spades", "8", "above 3", "below 9",
  "lower", "same suit", "different color", "same rank", "lowest", "highest", "after", "play",
]

fn phrase_of(picks: [u8]) -> Text {
  picks.first_items(4).map(pick => vocabulary[pick % vocabulary.size]).join(" ")
}

test "the words that a habit is shown in read back as that habit" (
  condition: List<u8>,
  action: List<u8>,
) {
  habit = parse_habit("after {phrase_of(condition)} play {phrase_of(action)}") catch _ { return }
  expect parse_habit(describe(habit)) == habit
}

test "no text makes the reader panic" (before: Text, after: Text) {
  _ = reading(each("{before}{after}", "{before} play {after}", "after {before} play {after}"))
}
