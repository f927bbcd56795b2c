// Reads the lines that players type.
import ./cards { Card, parse_card }
import ./guide { Page }
import ./habits { Habit }
import ./meaning { never_restricts }
import ./phrases { parse_habit }
import ./refusal { refusal }
import ./seat_key { SeatKey }

const max_name_size = 12
const default_table = "den"

// The name of a player or a table. Others see it, so it can't hold anything that would let it pass
// for a message.
pub type Name = Text where is_name(it)

// What only somebody at a table can do.
pub type TableCommand =
  | bots(count: Size)
  | start
  | play(Card)
  | accuse(name: Name, guess: Habit)
  | look
  | say(message: Text)
  | history(name: Name)
  | suspect(name: Name, guess: Habit)
  | key
  | lock
  | unlock
  | kick(name: Name)

// Whether the whole table hears of it, anybody there may type it, and nothing in the game limits
// how often.
pub fn TableCommand.is_chatter(self) -> Bool {
  match self {
    :say(_) | :bots(_) => true
    :start | :play(_) | :accuse(_, _) | :look | :history(_) | :suspect(_, _) | :key => false
    :lock | :unlock | :kick(_) => false
  }
}

pub type Command =
  | join(name: Name, table_name: Name)
  | rejoin(SeatKey)
  | tables
  | leave
  | quit
  | show(Page)
  | at_table(TableCommand)

fn is_name(word: Str) -> Bool {
  1 <= word.size <= max_name_size and word.bytes.all(byte => byte is 'a'..='z' | '0'..='9')
}

fn parse_name(word: Str) -> Name {
  Name.of(word) else fail refusal("A name is 1 to {max_name_size} letters or digits.")
}

fn parse_guess(words: [Str]) -> Habit {
  guess = parse_habit(words.join(" "))
  if never_restricts(guess) {
    fail refusal("That habit would never rule out a card, so it's nobody's.")
  }

  guess
}

pub fn parse(line: Str) -> Command {
  // With a control character, a message could pass for the server's, or wipe a rival's screen.
  if line.chars.any(char => char != '\t' and char.is_unsafe_to_print()) {
    fail refusal("That line has a control character in it.")
  }

  lowered = line.lower_ascii()
  words = lowered.words().list()
  match words {
    ["join", name] => :join(parse_name(name), default_table)
    ["join", name, table_name] => :join(parse_name(name), parse_name(table_name))
    ["join", ..] => fail refusal("Type: join NAME, or join NAME TABLE")
    ["rejoin", key] => :rejoin(key)
    ["rejoin", ..] => fail refusal("Type: rejoin KEY")
    [word] if Page.from_name(word) is some(page) => :show(page)
    ["tables"] => :tables
    ["leave"] => :leave
    ["quit"] => :quit
    ["key"] => :at_table(:key)
    ["lock"] => :at_table(:lock)
    ["unlock"] => :at_table(:unlock)
    ["kick", name] => :at_table(:kick(parse_name(name)))
    ["kick", ..] => fail refusal("Type: kick NAME")
    ["start"] => :at_table(:start)
    ["bots", word] if word.parse_digits(10) is some(number) and Size.of(number) is some(count) =>
      :at_table(:bots(count))
    ["bots", ..] => fail refusal("Type how many bots the table should have, as in: bots 2")
    ["say", _, ..] => :at_table(:say(line.words().list()[1..].join(" ")))
    ["say"] => fail refusal("Type: say MESSAGE")
    ["look"] => :at_table(:look)
    ["play", word] | [word] if parse_card(word) is some(card) => :at_table(:play(card))
    ["play", ..] => fail refusal("Type a rank from 1 to 10 and C, D, H or S, as in: play 7H")
    ["accuse", name, _, ..] =>
      :at_table(:accuse(parse_name(name.trim_suffix(":")), parse_guess(words[2..])))
    ["accuse", ..] => fail refusal("Type: accuse NAME after two red cards play the lowest card")
    ["suspect", name, _, ..] =>
      :at_table(:suspect(parse_name(name.trim_suffix(":")), parse_guess(words[2..])))
    ["suspect", ..] => fail refusal("Type: suspect NAME after two red cards play the lowest card")
    ["history", name] => :at_table(:history(parse_name(name)))
    ["history", ..] => fail refusal("Type: history NAME")
    else => fail refusal("That isn't a command. Type: help")
  }
}
