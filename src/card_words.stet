// Reads the words that describe a card.
part of phrases

table simple_feature(word: Str) -> Feature? {
  "red"                => :red
  "black"              => :black
  "even"               => :even
  "odd"                => :odd
  "high" or "big"      => :high
  "low" or "small"     => :low
  "higher" or "bigger" => :higher
  "lower" or "smaller" => :lower
  else                 => none
}

// What the word after "same" or "different" compares.
table likeness(word: Str) -> Feature? {
  "suit"              => :same_suit
  "color" or "colour" => :same_color
  "rank" or "number"  => :same_rank
  else                => none
}

fn parse_rank(word: Str) -> Rank? {
  if word.starts_with("0") { none } else { Rank.of(try word.parse_digits(10)) }
}

// NAME | NAMEs
fn parse_feature(word: Str) -> Feature? {
  singular = word.strip_suffix("s") else word
  if Suit.all.first_where(suit => suit.noun == singular) is some(suit) { return :suit(suit) }
  if parse_rank(singular) is some(rank) { return :rank(rank) }
  simple_feature(singular)
}

// Reads a feature of two words, such as "above 7" or "same suit".
fn parse_compound(first: Str, second: Str) -> Term? {
  match first {
    "above" | "over" => Term { feature: :above(try parse_rank(second)) }
    "below" | "under" => Term { feature: :below(try parse_rank(second)) }
    "rank" => Term { feature: :rank(try parse_rank(second)) }
    "same" => Term { feature: try likeness(second) }
    "different" | "another" => Term { feature: try likeness(second), is_negated: true }
    else => none
  }
}

fn opposite(term: Term) -> Term { Term { ..term, is_negated: not term.is_negated } }

// A describing word, and the `size` words of the guess that make it. "1 or higher" has no term,
// since it's true of every card.
data Word {
  term: Term?,
  size: Size = 1,
  is_noun: Bool = false,  // It's a suit, a rank or a span.
  is_plural: Bool = false,
}

fn Word.terms(self) -> List<Term> {
  if @term is some(term) { [term] } else { [] }
}

// TERM | [non-]NAMEs
fn term_at(words: [Text]) -> Word? {
  if words is [first, second, ..] and parse_compound(first, second) is some(term) {
    return Word { term, size: 2, is_noun: term.feature is :rank(_) }
  }

  word = try words.first()
  term = match word.trim_prefix("non-").cut('-') {
    (name, none) => Term { feature: try parse_feature(name) }
    (first, some(second)) => try parse_compound(first, second)
  }

  Word {
    term: if word.starts_with("non-") { opposite(term) } else { term },
    is_noun: term.feature is :suit(_) | :rank(_),
    is_plural: word.ends_with("s"),
  }
}

// SPAN. Neither "6s or a higher card" nor "6 or a higher card that is red" need be one.
fn span_at(words: [Text]) -> Word? {
  (rank, way, size) = match words {
    [rank, "or", "a", way, "card", ..] => {
      rest = words[5..]
      if starts_card(rest) or rest is ["of" | "that" | "one" | "ones", ..] { return none }
      (try parse_rank(rank), way, 5)
    }
    [rank, "or" | "and", way, ..] => (try parse_rank(rank.strip_suffix("s") else rank), way, 3)
    else => return none
  }

  bound = match try simple_feature(way) {
    :higher => Rank.of(rank - 1).map(it => Feature.above(it))
    :lower => Rank.of(rank + 1).map(it => Feature.below(it))
    else => return none
  }

  Word { term: bound.map(feature => Term { feature }), size, is_noun: true }
}

// LAST
fn word_at(words: [Text]) -> Word? { span_at(words) else term_at(words) }

fn starts_card(words: [Text]) -> Bool {
  words is ["card" | "cards", ..] or term_at(words) is not none
}

// Whether the first describing word is a bare RANK.
fn starts_with_number(words: [Text]) -> Bool {
  words is [first, ..] and parse_rank(first) is not none and span_at(words) is none
}

fn Reader.read_word(edit self, found: Word?) -> Word {
  word = found else fail @misfit()
  @at += word.size
  word
}

// CARD
fn Reader.read_card(edit self, opener: Opener) -> Side {
  if not starts_card(@rest()) { fail @misfit() }
  start = @at
  var side = Side { opener }, is_plural = false
  opens_with_rank = starts_with_number(@rest())
  while not is_plural and word_at(@rest()) is some(word) {
    if opener is :one and starts_with_number(@rest()) and word_at(@rest()[1..]) is not none {
      fail past_limit(:count_or_rank)  // as in "1 red 1 odd"
    }

    side.terms.append(@read_word(word).terms())
    side.ends_in_noun = word.is_noun
    is_plural = word.is_plural
  }

  if not is_plural and @accept(["card", "cards", "one", "ones"]) { side.ends_in_noun = true }
  side.words = copy @words[start..@at]
  if side.words is not [.., "one" | "ones"] { side = @read_detail(side) }

  // It's a rank in "a 2 red card", but might be a count in "any 2 red cards" or "2 that are red".
  if opens_with_rank and opener is not :article and @at > start + 1 and not side.is_rank_of_suit() {
    fail past_limit(:count_or_rank)
  }

  side
}

// [DETAIL]
fn Reader.read_detail(edit self, take side: Side) -> Side {
  start = @at
  if @accept(["of"]) {
    side.terms.append(match @rest() {
      ["clubs" | "diamonds" | "hearts" | "spades", ..] | ["rank", ..] => @read_terms()
      else => @read_likeness()
    })
  } else if @accept(["that has", "that have"]) {
    side.terms.append(@read_likeness())
  } else if @accept(["that is", "that are"]) {
    side.terms.append(match @rest() {
      ["not", ..] => @read_nots()
      ["the", "same", ..] | ["a", "different", ..] => @read_likeness()
      else => {
        if @words[@at - 1] == "is" { @accept(["a", "an"]) }
        @read_word(word_at(@rest())).terms()
      }
    })
  } else if span_at(@rest()) is some(span) {
    side.terms.append(@read_word(span).terms())
  } else if starts_bound(@rest()) {
    side.terms.append(@read_terms())
    if @rest() is ["and", ..] and starts_bound(@rest()[1..]) {
      @at += 1
      side.terms.append(@read_terms())
    }
  }

  side.detail = copy @words[start..@at]
  side
}

fn Reader.read_terms(edit self) -> List<Term> { @read_word(term_at(@rest())).terms() }

// BOUND
fn starts_bound(words: [Text]) -> Bool {
  term_at(words)?.term is some(Term { feature: :above(_) | :below(_), is_negated: false })
}

// LIKENESS
fn Reader.read_likeness(edit self) -> List<Term> {
  match @rest() {
    ["the", "same", ..] | ["a", "different", ..] => @at += 1
    ["another", ..] => {}
    else => fail @misfit()
  }

  @read_terms()
}

// NOTS
fn Reader.read_nots(edit self) -> List<Term> {
  var terms = List<Term>()
  loop {
    @insist_on(["not a", "not an", "not"])
    word = @read_word(term_at(@rest()))
    terms.append(word.terms().map(opposite))
    if not word.is_plural { @accept(["card"]) }
    if not @accept(["and"]) { return terms }
  }
}

// [, TERM and TERM], where the two are the same. "Two cards, red and odd" may be one of each.
fn Reader.read_repeat(edit self, edit side: Side) {
  if @rest() is not [",", ..] { return }
  word = term_at(@rest()[1..]) else return
  if word.is_plural { return }
  start = @at
  repeated = @rest()[1..1 + word.size].join(" ")
  @insist_on([", {repeated} and {repeated}"])
  side.terms.append(word.terms() + word.terms())
  side.detail.extend(@words[start..@at])
}
