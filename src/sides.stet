// Refuses an "or" if it's unclear which words belong to which of its sides.
part of phrases

// What stands on one side of an "or".
data Side { words: List<Text>, terms: List<Term> }

fn read_side(words: [Text]) -> Side { Side { words, terms: parse_terms(words) } }

fn starts_with_article(words: [Text]) -> Bool { words is [first, ..] and is_article(first) }

fn Side.has_article_in_it(self) -> Bool { @words.any(word => word is "a" | "an") }

fn Side.starts_definite(self) -> Bool {
  @words is [first, ..] and is_definite(first) and @words is not ["the", "same", ..]
}

// "A different suit" names no card of its own, for all its article.
fn Side.is_only_a_likeness(self) -> Bool {
  @terms is [term] and sort_of(term.feature) is :likeness and not @words.any(word => is_noun(word))
}

fn is_noun(word: Str) -> Bool { word is "card" | "cards" }

// Whether a clause names a card, as in "an odd card that is a red card".
fn Side.has_card_in_clause(self) -> Bool {
  @words.find_where(word => word == "that") is some(at)
    and @words[at..].any(word => is_article(word))
}

// Whether more is said once the card is named, as in "a black card that is odd", "a 4 of hearts" or
// "a spade above 5".
fn Side.has_afterthought(self) -> Bool {
  first = @words.find_where(word => is_term(word)) else return false
  rest = @words[first + 1..]
  if rest.find_where(word => word is "that" | "of" or is_noun(word)) is some(at) {
    return has_term(rest[at..])
  }

  @terms is [_, .., last] and last.feature is :above(_) | :below(_)
}

// Words of one sort make a natural pair, as in "red or black".
type Sort = color | parity | suit | rank | direction | likeness

table sort_of(feature: Feature) -> Sort {
  :red or :black                          => :color
  :even or :odd                           => :parity
  :suit(_)                                => :suit
  :high or :low                           => :rank
  :rank(_) or :above(_) or :below(_)      => :rank
  :higher or :lower                       => :direction
  :same_suit or :same_color or :same_rank => :likeness
}

// What else the two sides could mean, besides what each says by itself. If `is_bare`, they'll be
// shown without articles, so those can't be what keeps them apart.
fn other_readings(left: Side, right: Side, is_bare: Bool) -> List<Kind> {
  var readings = List<Kind>()
  last = left.terms.last() else return readings
  first = right.terms.first() else return readings
  has_article = starts_with_article(right.words)

  // A list: "hearts, 7s or clubs".
  if left.words.has(",") and not (has_article and left.words is [.., "card"]) {
    readings.push(Kind { alternatives: left.terms.map(term => [term]) + [right.terms] })
  }

  ends_in_noun = last.feature is :suit(_) | :rank(_)
  lacks_noun = not ends_in_noun and left.words is [.., word] and is_term(word)
  is_pair = last != first and sort_of(last.feature) == sort_of(first.feature)
  is_joined = is_bare or not has_article or right.is_only_a_likeness()
  extra = left.terms.size - right.terms.size

  // The first words go on: "a high heart or diamond", "a red card that is a 2 or a 4".
  is_in_clause = left.words.has("that")
    and (not right.words.has("card") or (is_pair and left.has_card_in_clause()))
  if extra > 0 and (is_in_clause or (is_pair and is_joined)) {
    readings.push(Kind { alternatives: [left.terms, left.terms[..extra] + right.terms] })
  }

  // The last words reach back: "a red or black 7", "a 2 or 4 of hearts", "a high or even heart".
  reaches_back = if ends_in_noun {
    is_pair and (is_joined or right.words.has("that"))
  } else {
    lacks_noun and (is_pair or (starts_with_article(left.words) and not has_article))
  }

  if extra < 0 and (reaches_back or (is_pair and right.has_afterthought())) {
    shared = right.terms[left.terms.size..]
    readings.push(Kind { alternatives: [left.terms + shared, right.terms] })
  }

  readings
}

// Checks two alternatives of one kind.
fn check_or(left: Side, right: Side, is_bare: Bool) {
  // These look like a span, and would be shown as one: "a 6 card or any higher card".
  if left.terms.any(term => term.feature is :rank(_))
      and right.terms is [Term { feature: :higher | :lower, is_negated: false }, ..] {
    fail ask_to_reword(:span_or_pile)
  }

  // Another reading doesn't count if it names an impossible card, or comes to the same.
  as_read = Kind { alternatives: [left.terms, right.terms] }
  for reading in other_readings(left, right, is_bare) {
    if reading.alternatives.all(terms => is_possible(terms))
        and any_cards(
          (card, other) => reading.matches(card, other) != as_read.matches(card, other)
        ) {
      fail ask_to_reword(:reach_across_or)
    }
  }
}

// An article after "or" ends what "two" covers. That may not be meant in "two cards that are a
// heart or a diamond", and may well be meant in "two hearts or the 7 of spades".
fn check_reach_of_two(covered: [Side], next: Side) {
  if next.starts_definite()
      or (starts_with_article(next.words) and covered.any(side => side.has_article_in_it())) {
    fail ask_to_reword(:reach_across_or)
  }

  if next.is_only_a_likeness() and covered is [.., last] { check_or(last, next, is_bare: true) }
}

// "Lowest" covers the whole action, which may not be meant in "the lowest heart or a spade" or in
// "the lowest card or even". It is in "the lowest card that is a heart or a spade" and "the lowest
// of the hearts or the spades".
fn check_reach_of_pick(sides: [Side]) {
  for side in sides[1..] {
    if sides[0].terms.is_empty()
        or (starts_with_article(side.words) and not sides[0].has_article_in_it())
        or (side.starts_definite() and not sides[0].words.any(word => is_definite(word))) {
      fail ask_to_reword(:reach_across_or)
    }
  }
}
