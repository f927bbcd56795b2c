// Holds the reader of phrases to the forms that README.md lists, which are read from that file.
import random { Rng }
import ./phrases { describe, parse_habit }
import ./refusal { Refusal }

const readme: [u8] = embed "../README.md"

type Form =
  | token(Text)
  | named(Text)
  | plural(name: Text)
  | sequence(List<Form>)
  | choice(List<Form>)
  | repeated(List<Form>)  // a choice, any number of times

type Grammar { forms: Map<Text, List<Form>> }

fn spaced_out(text: Str, marks: Str) -> List<Text> {
  var spaced: Text = text
  for mark in marks.chars { spaced = spaced.replace("{mark}", " {mark} ") }
  spaced.words().map(word => copy word)
}

// Reads choices up to a closing bracket or the end.
fn read_choices(tokens: [Text], edit at: Size) -> List<Form> {
  var choices = List<Form>(), parts = List<Form>()
  while tokens.get(at) is some(token) {
    at += 1
    match token {
      "]" | "}" => break
      "|" => choices.push(:sequence(replace(edit parts, [])))
      "[" => parts.push(:choice(read_choices(tokens, edit at) + [:sequence([])]))
      "\{" => parts.push(:repeated(read_choices(tokens, edit at)))
      _ if token == token.lower_ascii() => parts.push(:token(token))
      _ if token.strip_suffix("s") is some(name) => parts.push(:plural(name))
      else => parts.push(:named(token))
    }
  }

  choices + [:sequence(parts)]
}

// The indented lines of "Wording a guess" are its examples, and then its forms.
fn listed_lines() -> List<Text> {
  section = readme.utf8_lossy().split_text("\n## ").first_where(it => it.starts_with("Wording"))
    else panic("no section on wording")
  section.lines().filter_map(line => line.strip_prefix("    ").map(rest => copy rest))
}

fn is_example(line: Str) -> Bool { line[0] is 'a'..='z' }

fn listed_grammar() -> Grammar {
  var forms = Map<Text, List<Form>>(), name = ""
  for line in listed_lines().filter(line => not is_example(line)) {
    (head, rest) = line.cut(' ')
    if head != "" { name = head }
    var at: Size = 0
    forms.get_or_insert(name, []).append(read_choices(spaced_out(rest else "", "[]\{}|-"), edit at))
  }

  Grammar { forms }
}

const grammar = listed_grammar()

fn Grammar.choices(self, name: Str) -> [Form] { @forms.get(name) else panic("no form {name}") }

// Each position at which one of the choices could end, if it begins at `start`.
fn Grammar.ends(self, choices: [Form], tokens: [Text], start: Size) -> List<Size> {
  var ends = List<Size>()
  for form in choices {
    found: List<Size> = match form {
      :token(token) => if tokens.get(start) == token { [start + 1] } else { [] }
      :named(name) => @ends(@choices(name), tokens, start)
      :plural(name) => if tokens.get(start)?.strip_suffix("s") is some(singular) {
        @ends(@choices(name), [singular], 0).map(_ => start + 1)
      } else {
        []
      }
      :sequence(parts) => {
        var reached: List<Size> = [start]
        for at in 0..parts.size {
          reached = reached.flat_map(from => @ends(parts[at..at + 1], tokens, from))
        }

        reached
      }
      :choice(inner) => @ends(inner, tokens, start)
      :repeated(inner) =>
        [start] + @ends(inner, tokens, start).flat_map(from => @ends([form], tokens, from))
    }

    for end in found { ends.push_unique(end) }
  }

  ends
}

fn fits_a_form(guess: Str) -> Bool {
  tokens = spaced_out(guess.lower_ascii(), ",.-")
  has_loose_hyphen = guess.contains(" -") or guess.contains("- ")
  not has_loose_hyphen and grammar.ends([:named("GUESS")], tokens, 0).has(tokens.size)
}

fn Grammar.draw(self, choices: [Form], edit rng: Rng) -> List<Text> {
  match choices[rng.below(choices.size)] {
    :token(token) => [token]
    :named(name) => @draw(@choices(name), edit rng)
    :plural(name) => @draw(@choices(name), edit rng).map(word => "{word}s")
    :sequence(parts) => parts.flat_map(part => @draw([part], edit rng))
    :choice(inner) => @draw(inner, edit rng)
    :repeated(inner) => if rng.chance(0.25) {
      @draw(inner, edit rng) + @draw(choices, edit rng)
    } else {
      []
    }
  }
}

fn joined(tokens: [Text]) -> Text { tokens.join(" ").replace(" - ", "-") }

// One that's accepted has to read back the same, and any other has to get a wording that works.
fn is_accepted(guess: Str) -> Bool {
  habit = parse_habit(guess) catch Refusal(refused) {
    (_, example) = refused.reason.cut_text("This wording works: \"")
    _ = parse_habit((example else panic("no wording: {refused.reason}")).trim_suffix("\""))
    return false
  }

  expect parse_habit(describe(habit)) == habit
  true
}

// Draws guesses from the forms until the reader accepts one.
fn draw_guess(edit rng: Rng) -> List<Text> {
  loop {
    tokens = grammar.draw([:named("GUESS")], edit rng)
    _ = parse_habit(joined(tokens)) catch _ { continue }
    return tokens
  }
}

const small_words: List<Text> = [
  "a", "an", "any", "the", "card", "cards", "one", "ones", "two", "of", "that", "is", "are", "and",
  "or", "not", "non", "has", "have", "to", "must", "he", "they", "you", "his", "my", "always",
  "after", "play", "lowest", "higher", "reds", "1", "2", "07", ",", ".", "..", "-", " -", "!",
]

// Adds, drops, swaps or changes one word or mark.
fn slip(edit tokens: List<Text>, edit rng: Rng) {
  at = rng.below(tokens.size)
  word = small_words[rng.below(small_words.size)]
  match rng.below(5) {
    0 => _ = tokens.remove(at)
    1 => tokens.swap(at, rng.below(tokens.size))
    2 => tokens[at] = word
    else => tokens.insert(rng.below(tokens.size + 1), word)
  }
}

test "a guess is judged only if it fits a form, and is otherwise given one that does" (seed: u64) {
  var rng = random.new(seed)
  for _ in 0..5 {
    tokens = draw_guess(edit rng)
    expect fits_a_form(joined(tokens))
    for _ in 0..20 {
      var slipped = copy tokens
      for _ in 0..rng.between(1, 2) { slip(edit slipped, edit rng) }
      guess = joined(slipped)
      if is_accepted(guess) and not fits_a_form(guess) { panic("judged: {guess}") }
    }
  }
}

test "a guess in any form is shown in words that fit a form, and read back the same" (seed: u64) {
  var rng = random.new(seed)
  for _ in 0..10 {
    habit = parse_habit(joined(draw_guess(edit rng)))
    expect fits_a_form(describe(habit)) and parse_habit(describe(habit)) == habit
  }
}

test "README.md's examples fit its forms, and are accepted" {
  guess = each(listed_lines().filter(is_example))
  expect fits_a_form(guess) and is_accepted(guess)
}

test "each limit's example in README.md is read" {
  words = each(
    "a red 6 or higher",
    "a higher card or a 6",
    "two hearts or diamonds",
    "a red or black card",
    "a red 7 or a black 7",
    "a 7 of spades",
    "two 6s or a higher card",
    "2 red cards",
    "2 of hearts",
    "2s",
    "rank 2",
    "2 or lower",
    "2 or 4",
    "two cards, red and red",
  )
  expect readme.contains(words) and is_accepted("after {words} play 1 odd card")
}
