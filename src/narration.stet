// Puts a game into words. Whatever the whole table hears is built from the Board or a Verdict,
// and only a View, or the marks on their own turns, can bring in a player's secrets.
import ./board { Accusation, Board, Play }
import ./cards { Pile, list_cards }
import ./commands { Name }
import ./game { IllegalMove, Verdict, View }
import ./habits { Habit }
import ./phrases { describe }

const max_talk_line_size = 80  // in bytes, before the line's ending

fn pile_text(pile: Pile) -> Text { "[{pile.under.text()} {pile.top.text()}]" }

fn counts(names: [Text], board: Board) -> Text {
  List.filled_by(board.hand_sizes.size, seat => "{names[seat]} {board.hand_sizes[seat]}").join(", ")
}

fn play_line(names: [Text], play: Play) -> Text {
  "Turn {play.turn}: on {pile_text(play.pile)} {names[play.seat]} plays {play.card.text()}"
}

fn draw_note(play: Play) -> Str {
  if play.follows() { "" } else { " and draws" }
}

// `board` is as the play left it.
pub fn played(names: [Text], board: Board, play: Play) -> Text {
  left = board.hand_sizes[play.seat].with_noun("card", "cards")
  "* {play_line(names, play)}{draw_note(play)}. {left} left."
}

fn replay(names: [Text], plays: [Play]) -> List<Text> {
  plays.map(play => "    {play_line(names, play)}")
}

fn verdict_lines(names: [Text], accused: Str, verdict: Verdict) -> List<Text> {
  match verdict {
    :unmasked(habit, telltales) => {
      var lines: List<Text> = ["  AWOOO! {accused} howls! The habit was: {describe(habit)}."]
      lines.push(
        if telltales.is_empty() {
          "  It was never set off. What a guess!"
        } else {
          "  The telltale turns:"
        }
      )
      for told in telltales {
        note = if told.was_bound { "as the habit demanded" } else { "holding no card that obeyed" }
        lines.push("    {play_line(names, told.play)}, {note}")
      }

      lines
    }
    :disproved(alibis) => ["  Wrong! That habit would have made {accused} play another card here:"]
      + replay(names, alibis)
    :fooled([]) => ["  Wrong! And no turn so far even suggests it."]
    :fooled(decoys) =>
      ["  Wrong! It fits these turns, but by chance or by cunning:"] + replay(names, decoys)
  }
}

// `before` and `after` are the board on each side of the accusation.
pub fn judged(names: [Text], before: Board, after: Board, verdict: Verdict) -> Text {
  Accusation { accuser, accused, guess, is_right, .. } =
    after.accusations.last() else panic("nobody was accused")
  drawn = (before.stock_size - after.stock_size).with_noun("card", "cards")
  shed = before.hand_sizes[accuser] - after.hand_sizes[accuser]
  var lines: List<Text> = ["* {names[accuser]} accuses {names[accused]}: {describe(guess)}."]
  lines.append(verdict_lines(names, names[accused], verdict))
  lines.push(
    if is_right {
      "  {names[accused]} draws {drawn} and gets a new habit. {names[accuser]} sheds {shed}."
    } else {
      "  {names[accuser]} draws {drawn}."
    }
  )
  lines.join("\n")
}

// A play that cost a draw is the likeliest to have been forced, so it's pointed out.
fn evidence_lines(names: [Text], plays: [Play], marked: [Play] = []) -> List<Text> {
  if plays.is_empty() { return ["    None yet."] }
  plays.map(play => {
    mark = if marked.has(play) { ", which rules it out" } else { "" }
    "    {play_line(names, play)}{draw_note(play)}{mark}"
  })
}

pub fn history(names: [Text], board: Board, seat: Size) -> Text {
  var lines: List<Text> = ["  The turns that {names[seat]} has played with this habit:"]
  lines.append(evidence_lines(names, board.evidence(seat)))
  for guess in board.wrong_guesses(seat) { lines.push("  It isn't: {describe(guess)}.") }
  lines.join("\n")
}

// Shows how a guess was read, the turns on which it would have been set off, and which rule it out.
pub fn suspicion(names: [Text], board: Board, seat: Size, guess: Habit, marked: [Play]) -> Text {
  var lines: List<Text> = [
    "  You suspect: {describe(guess)}.",
    "  The turns of {names[seat]} that would have set it off:",
  ]
  lines.append(evidence_lines(names, board.plays_that_set_off(seat, guess), marked))
  if not marked.is_empty() { lines.push("  So that isn't {names[seat]}'s habit.") }
  lines.join("\n")
}

pub fn standing(names: [Text], board: Board) -> Text {
  "Pile: {pile_text(board.pile)}. Cards: {counts(names, board)}. Stock: {board.stock_size}."
}

pub fn waiting_for(names: [Text], board: Board) -> Text { "  Waiting for {names[board.to_move]}." }

pub fn secrets(view: View) -> Text {
  "  Your habit: {describe(view.habit)}.\n  Your hand: {list_cards(view.hand)}"
}

fn advice(view: View) -> Text {
  choices = view.choices()
  freedom = if view.habit.binds(view.board.pile, view.hand) {
    "The urge is on you! You must play: {list_cards(choices)}"
  } else {
    "Your habit leaves you free."
  }

  top = view.board.pile.top
  following = choices.filter(card => card.follows(top))
  if following.is_empty() {
    return "  {freedom}\n  You can't match {top.text()}, so you'll draw."
  }

  "  {freedom}\n  To match {top.text()} and not draw: {list_cards(following)}"
}

// What the player whose turn it is sees.
pub fn prompt(names: [Text], view: View) -> Text {
  "> Your turn. {standing(names, view.board)}\n{secrets(view)}\n{advice(view)}"
}

pub fn illegal_move(names: [Text], view: View, move: IllegalMove) -> Text {
  match move {
    :game_over => "The game is over."
    :not_your_turn => "It's {names[view.board.to_move]}'s turn."
    :not_in_hand => "You don't hold that card. Your hand: {list_cards(view.hand)}"
    :against_habit =>
      "You can't help yourself. You must play: {list_cards(view.choices())} (nobody saw that)"
    :already_accused => "You've made your accusation this turn. Now play a card."
    :self_accusation => "You can't accuse yourself."
  }
}

pub fn ending(names: [Text], board: Board, habits: [Habit]) -> Text {
  winners = board.leaders().map(seat => names[seat])
  cause = if board.hand_sizes.has(0) { "The last card is shed" } else { "The stock is empty" }
  outcome = if winners.size == 1 { "is king of the forest" } else { "share the throne" }
  var text = "* Game over. {cause}, and {winners.join(" and ")} {outcome}!\n"
  text.add("  Cards left: {counts(names, board)}. Under the dye:\n")
  for seat, habit in habits { text.add("    {names[seat]}: {describe(habit)}\n") }
  text + "  For another game, type: start"
}

// What the table hears when somebody talks.
pub fn talk(name: Name, message: Str) -> List<Text> {
  // No line can wrap on an 80-column terminal, or be taken for the server's or somebody else's.
  claim every line in result { line.size <= 80 and line.starts_with("<{name}> ") }

  label = "<{name}> "
  width = max_talk_line_size - label.size
  var lines = List<Text>(), rest = message
  while rest.size > width {
    (piece, next) = break_line(rest, width)
    lines.push(label + piece)
    rest = next
  }

  lines.push(label + rest)
  lines
}

// Breaks the text at the last space that leaves the first part narrow enough, or else between two
// characters.
fn break_line(text: Str, width: Size) -> (Str, Str) {
  claim result.0.size <= width

  if text.first_bytes(width + 1).find_last(' ') is some(at) { return (text[..at], text[at + 1..]) }
  piece = text.first_bytes(width)
  (piece, text[piece.size..])
}
