// Reads the words that describe a card.
part of phrases

table simple_feature(word: Str) -> Feature? {
  "red"                => :red
  "black"              => :black
  "even"               => :even
  "odd"                => :odd
  "high" or "big"      => :high
  "low" or "small"     => :low
  "higher" or "bigger" => :higher
  "lower" or "smaller" => :lower
  else                 => none
}

// What the word after "same" or "different" compares.
table likeness(word: Str) -> Feature? {
  "suit"              => :same_suit
  "color" or "colour" => :same_color
  "rank" or "number"  => :same_rank
  else                => none
}

fn parse_rank(word: Str) -> Rank? {
  if word.starts_with("0") { none } else { Rank.of(try word.parse_digits(10)) }
}

// NAME | NAMEs
fn parse_feature(word: Str) -> Feature? {
  singular = word.strip_suffix("s") else word
  if Suit.all.first_where(suit => suit.noun == singular) is some(suit) { return :suit(suit) }
  if parse_rank(singular) is some(rank) { return :rank(rank) }
  simple_feature(singular)
}

// Reads a feature of two words, such as "above 7" or "same suit".
fn parse_compound(first: Str, second: Str) -> Term? {
  match first {
    "above" | "over" => Term { feature: :above(try parse_rank(second)) }
    "below" | "under" => Term { feature: :below(try parse_rank(second)) }
    "rank" => Term { feature: :rank(try parse_rank(second)) }
    "same" => Term { feature: try likeness(second) }
    "different" | "another" => Term { feature: try likeness(second), is_negated: true }
    else => none
  }
}

fn opposite(term: Term) -> Term { Term { ..term, is_negated: not term.is_negated } }

// A `number` is a bare RANK, which may be a count. A `noun` is a suit, a SPAN or any other rank.
type WordClass = number | noun | adjective

// A describing word, and the `size` words of the guess that make it. "1 or higher" has no term,
// since it's true of every card.
data Word { term: Term?, class: WordClass, size: Size = 1, is_plural: Bool = false }

fn class_of(term: Term) -> WordClass {
  if term.feature is :suit(_) | :rank(_) { :noun } else { :adjective }
}

fn Word.terms(self) -> List<Term> {
  if @term is some(term) { [term] } else { [] }
}

// TERM | [non-]NAMEs
fn term_at(words: [Text]) -> Word? {
  if words is [first, second, ..] and parse_compound(first, second) is some(term) {
    return Word { term, class: class_of(term), size: 2 }
  }

  word = try words.first()
  term = match word.trim_prefix("non-").cut('-') {
    (name, none) => Term { feature: try parse_feature(name) }
    (first, some(second)) => try parse_compound(first, second)
  }

  Word {
    term: if word.starts_with("non-") { opposite(term) } else { term },
    class: if parse_rank(word) is none { class_of(term) } else { :number },
    is_plural: word.ends_with("s"),
  }
}

// SPAN. Neither "6s or a higher card" nor "6 or a higher card that is red" need be one.
fn span_at(words: [Text]) -> Word? {
  (rank, way, size) = match words {
    [rank, "or", "a", way, "card", ..] => {
      rest = words[5..]
      if starts_card(rest) or rest is ["of" | "that" | "one" | "ones", ..] { return none }
      (try parse_rank(rank), way, 5)
    }
    [rank, "or" | "and", way, ..] => (try parse_rank(rank.strip_suffix("s") else rank), way, 3)
    else => return none
  }

  bound = match try simple_feature(way) {
    :higher => Rank.of(rank - 1).map(it => Feature.above(it))
    :lower => Rank.of(rank + 1).map(it => Feature.below(it))
    else => return none
  }

  Word { term: bound.map(feature => Term { feature }), class: :noun, size }
}

// LAST
fn word_at(words: [Text]) -> Word? { span_at(words) else term_at(words) }

fn starts_card(words: [Text]) -> Bool {
  words is ["card" | "cards", ..] or term_at(words) is not none
}

fn Reader.read_word(edit self, found: Word?) -> Word {
  word = found else fail @misfit()
  @at += word.size
  word
}

// CARD
fn Reader.read_card(edit self, opener: Opener) -> Side {
  if not starts_card(@rest()) { fail @misfit() }
  var side = Side { opener }, is_plural = false
  while not is_plural and word_at(@rest()) is some(word) {
    side.words.push(@read_word(word))
    is_plural = word.is_plural
  }

  check_word_after_rank(opener, side.words)
  if not is_plural { side.noun = @read_noun() }
  if side.noun is not some(:one | :ones) and @read_detail() is some(detail) {
    side.details.push(detail)
  }

  check_opening_rank(side)
  side
}

fn Reader.read_noun(edit self) -> Noun? {
  noun = try Noun.from_name(try @rest().first())
  @at += 1
  noun
}

// [DETAIL]
fn Reader.read_detail(edit self) -> Detail? {
  if @accept(["of"]) {
    return match @rest() {
      ["clubs" | "diamonds" | "hearts" | "spades", ..] => Detail {
        terms: @read_terms(),
        link: :of_suit,
      }
      ["rank", ..] => Detail { terms: @read_terms() }
      else => Detail { terms: @read_likeness() }
    }
  }

  if @accept(["that has"]) {
    return Detail { terms: @read_likeness(), link: :singular_verb }
  }

  if @accept(["that have"]) { return Detail { terms: @read_likeness() } }
  if @accept(["that is"]) { return @read_complement(:singular_verb) }
  if @accept(["that are"]) { return @read_complement(:other) }
  if span_at(@rest()) is some(span) { return Detail { terms: @read_word(span).terms() } }
  if not starts_bound(@rest()) { return none }
  var terms = @read_terms()
  if @rest() is ["and", ..] and starts_bound(@rest()[1..]) {
    @at += 1
    terms.append(@read_terms())
  }

  Detail { terms }
}

// What follows "that is" or "that are".
fn Reader.read_complement(edit self, link: Link) -> Detail {
  match @rest() {
    ["not", ..] => Detail { ..@read_nots(), link }
    ["the", "same", ..] | ["a", "different", ..] => Detail { terms: @read_likeness(), link }
    else => {
      if link is :singular_verb { @accept(["a", "an"]) }
      Detail { terms: @read_word(word_at(@rest())).terms(), link }
    }
  }
}

fn Reader.read_terms(edit self) -> List<Term> { @read_word(term_at(@rest())).terms() }

// BOUND
fn starts_bound(words: [Text]) -> Bool {
  term_at(words)?.term is some(Term { feature: :above(_) | :below(_), is_negated: false })
}

// LIKENESS
fn Reader.read_likeness(edit self) -> List<Term> {
  match @rest() {
    ["the", "same", ..] | ["a", "different", ..] => @at += 1
    ["another", ..] => {}
    else => fail @misfit()
  }

  @read_terms()
}

// NOTS
fn Reader.read_nots(edit self) -> Detail {
  var terms = List<Term>()
  loop {
    @insist_on(["not a", "not an", "not"])
    word = @read_word(term_at(@rest()))
    terms.append(word.terms().map(opposite))
    if not word.is_plural { @accept(["card"]) }
    if not @accept(["and"]) { return Detail { terms, has_not: true } }
  }
}

// [, TERM and TERM], where the two are the same. "Two cards, red and odd" may be one of each.
fn Reader.read_repeat(edit self) -> Detail? {
  if @rest() is not [",", ..] { return none }
  word = try term_at(@rest()[1..])
  if word.is_plural { return none }
  repeated = @rest()[1..1 + word.size].join(" ")
  @insist_on([", {repeated} and {repeated}"])

  // Both are kept, like any other repeat after "two". So the guess is shown as "two red red cards",
  // and an "or" after it can't pass for one with a single describing word on each side.
  Detail { terms: word.terms() + word.terms() }
}
