// The words that a guess is shown in read back as that guess. src/forms.tests tries that too.

// A guess that's read has to read back the same, and any other has to be sent back to reword.
fn is_read_and_reads_back(phrase: Str) -> Bool {
  habit = parse_habit(phrase) catch _ {
    expect is_sent_back_to_reword(phrase)
    return false
  }

  expect parse_habit(describe(habit)) == habit
  true
}

// Where two sides can stand, whether the first may begin with "a", and how many of the pairs of
// `side_wordings` keep to the limits on "or" there.
table Place  | before: Str                 | behind: Str   | takes_article: Bool | pairs_read: Int {
  condition  | "after"                     | "play lowest" | true                | 381
  after_two  | "after two"                 | "play lowest" | false               | 110
  action     | "after red play"            | ""            | true                | 361
  after_pick | "after red play the lowest" | ""            | false               | 37
}

test "however sides are joined by or, the words that they're shown in read back the same" {
  place = each(Place.all)
  pairs = side_wordings.flat_map(first => side_wordings.map(second => "{first} or {second}"))
  expect pairs.count(pair => is_read_and_reads_back("{place.before} {pair} {place.behind}"))
    == place.pairs_read
}

test "and joins no sides, but only the ends of a span, which read back the same" {
  place = each(Place.all)
  first = each(side_wordings)
  can_begin_span = first is "2" | "6s" | "black 7s" or (first == "a 6" and place.takes_article)
  for second in side_wordings {
    expect is_read_and_reads_back("{place.before} {first} and {second} {place.behind}")
      == (can_begin_span and second == "higher")
  }
}
