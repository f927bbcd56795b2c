// Reads a habit from a player's words, and puts one into words.
//
// README.md lists the forms of a guess, and the names in capitals here are theirs. No word or mark
// is ever skipped, since that could change what the player meant. So a guess is read only if a form
// takes all of it, and it keeps to the limits that README.md gives after them.
part card_words, descriptions, rank_limits, sides

import ./cards { Rank, Suit, pack }
import ./habits { Action, Feature, Habit, Kind, Pick, Term, Trigger }
import ./refusal { Refusal, refusal }

const any_card = Kind { alternatives: [[]] }

const subjects: List<Text> = ["he", "she", "they", "you"]
const verbs: List<Text> = ["play", "plays", "must play", "has to play", "have to play"]
const holdings: List<Text> = ["he has", "she has", "they have", "you have"]
const definites: List<Text> = ["the", "his", "her", "their", "your", "my"]

// The words of a guess, and how many have been read. A comma or a full stop counts as a word.
type Reader { words: List<Text>, at: Size = 0 }

fn Reader.new(phrase: Str) -> Reader {
  spaced = phrase.lower_ascii().replace(",", " , ").replace(".", " . ")
  Reader { words: spaced.words().map(word => copy word) }
}

fn Reader.rest(self) -> [Text] { @words[@at..] }

// Reads one of the phrases, if it comes next.
fn Reader.accept(edit self, phrases: [Text]) -> ignorable Bool {
  for phrase in phrases {
    size = phrase.count(" ") + 1
    if @rest().first_items(size).join(" ") == phrase {
      @at += size
      return true
    }
  }

  false
}

fn Reader.insist_on(edit self, phrases: [Text]) {
  if not @accept(phrases) { fail @misfit() }
}

// No form takes the next word.
fn Reader.misfit(self) -> Refusal {
  problem = match @rest() {
    [] => "That guess isn't finished."
    [word, ..] => "I can't place the word \"{word}\" there."
  }

  ask_to_reword(problem, "after two red cards, play the lowest card")
}

fn ask_to_reword(problem: Str, example: Str) -> Refusal {
  refusal("{problem} This wording works: \"{example}\"")
}

// GUESS
pub fn parse_habit(phrase: Str) -> Habit {
  var reader = Reader(phrase)
  habit = if reader.accept(["after"]) {
    condition = reader.read_condition()
    reader.accept([","])
    reader.accept(subjects)
    reader.insist_on(verbs)
    Habit { condition, action: reader.read_action() }
  } else {
    reader.accept(subjects)
    is_always = reader.accept(["always"])
    reader.insist_on(verbs)
    action = reader.read_action()
    if reader.accept(["after", ", after"]) {
      Habit { condition: reader.read_condition(), action }
    } else if is_always {
      Habit { condition: [Trigger { kind: any_card }], action }
    } else {
      fail reader.misfit()
    }
  }

  reader.accept(["."])
  if not reader.rest().is_empty() { fail reader.misfit() }
  habit
}

// CONDITION
fn Reader.read_condition(edit self) -> List<Trigger> {
  var sides: List<Side> = [@read_seen()]
  while @accept(["or"]) { sides.push(@read_seen()) }
  condition_of(sides)
}

// SEEN
fn Reader.read_seen(edit self) -> Side {
  if @accept_count("two", "2") {
    if @rest() is ["of", "the", "same", ..] {
      @at += 1
      return Side { opener: :two, details: [Detail { terms: @read_likeness() }] }
    }

    var side = @read_card(:two)
    if @read_repeat() is some(repeat) { side.details.push(repeat) }
    return side
  }

  if @accept(["the"]) { @read_card(:definite) } else { @read_indefinite() }
}

// ACTION
fn Reader.read_action(edit self) -> Action {
  pick = @read_pick()
  var sides: List<Side> = [if pick is :whichever { @read_played() } else { @read_picked() }]
  while @accept(["or"]) {
    sides.push(if pick is :whichever { @read_played() } else { @read_card(:nothing) })
  }

  @accept(holdings)
  action_of(sides, pick)
}

table pick_of(word: Str) -> Pick? {
  "lowest" or "smallest" => :lowest
  "highest" or "biggest" => :highest
  else                   => none
}

// [[one of] THE] PICK, if that comes next.
fn Reader.read_pick(edit self) -> Pick {
  start = @at
  @accept_definite()
  if @rest() is [word, ..] and pick_of(word) is some(pick) {
    @at += 1
    return pick
  }

  @at = start
  :whichever
}

// The first side after a PICK.
fn Reader.read_picked(edit self) -> Side {
  if @accept(["of"]) {
    @accept(definites)
  } else if not starts_card(@rest()) {
    return Side { opener: :nothing }
  }

  @read_card(:nothing)
}

// PLAYED
fn Reader.read_played(edit self) -> Side {
  if @accept_definite() { @read_card(:definite) } else { @read_indefinite() }
}

// [A] CARD | NOTS
fn Reader.read_indefinite(edit self) -> Side {
  if @rest() is ["not", ..] { return Side { opener: :negation, details: [@read_nots()] } }
  if @accept(["a", "an"]) { return @read_card(:article) }
  @read_card(if @accept(["any"]) or @accept_count("one", "1") { :one } else { :nothing })
}

// [one of] THE
fn Reader.accept_definite(edit self) -> ignorable Bool {
  @accept(definites) or @accept(definites.map(word => "one of {word}"))
}

// A digit is a count in "2 reds", but not in "2 of hearts", "2 or 4" or "2 5 or lower".
fn Reader.accept_count(edit self, word: Str, digit: Str) -> Bool {
  if @accept([word]) { return true }
  @rest() is [_, next, ..]
    and word_at(@rest()[1..]) is not none
    and parse_rank(next) is none
    and @accept([digit])
}
