// Puts a game into words. Whatever the whole table hears is built from the Board, and only a
// function that takes a View can mention a secret.
import ./board { Board, Play }
import ./cards { Pile, list_cards }
import ./game { IllegalMove, View }
import ./habits { Habit }
import ./phrases { describe }

fn pile_text(pile: Pile) -> Text { "[{pile.under.text()} {pile.top.text()}]" }

fn counts(names: [Text], board: Board) -> Text {
  List.filled_by(board.hand_sizes.size, seat => "{names[seat]} {board.hand_sizes[seat]}").join(", ")
}

fn play_line(names: [Text], play: Play) -> Text {
  "Turn {play.turn}: on {pile_text(play.pile)} {names[play.seat]} plays {play.card.text()}"
}

// `board` is as the play left it.
pub fn played(names: [Text], board: Board, play: Play) -> Text {
  draw = if play.follows() { "" } else { " and draws" }
  "* {play_line(names, play)}{draw}. {board.hand_sizes[play.seat].with_noun("card", "cards")} left."
}

pub fn standing(names: [Text], board: Board) -> Text {
  "Pile: {pile_text(board.pile)}. Cards: {counts(names, board)}. Stock: {board.stock_size}."
}

pub fn waiting_for(names: [Text], board: Board) -> Text { "  Waiting for {names[board.to_move]}." }

pub fn secrets(view: View) -> Text {
  "  Your habit: {describe(view.habit)}.\n  Your hand: {list_cards(view.hand)}"
}

fn advice(view: View) -> Text {
  if view.habit.binds(view.board.pile, view.hand) {
    return "  The urge is on you! You must play: {list_cards(view.choices())}"
  }

  top = view.board.pile.top
  following = view.hand.filter(card => card.follows(top))
  if following.is_empty() {
    return "  You're free, but nothing matches {top.text()}, so you'll draw."
  }

  "  You're free. To match {top.text()} and not draw: {list_cards(following)}"
}

// What the player whose turn it is sees.
pub fn prompt(names: [Text], view: View) -> Text {
  "> Your turn. {standing(names, view.board)}\n{secrets(view)}\n{advice(view)}"
}

pub fn illegal_move(names: [Text], view: View, move: IllegalMove) -> Text {
  match move {
    :game_over => "The game is over."
    :not_your_turn => "It's {names[view.board.to_move]}'s turn."
    :not_in_hand => "You don't hold that card. Your hand: {list_cards(view.hand)}"
    :against_habit =>
      "You can't help yourself. You must play: {list_cards(view.choices())} (nobody saw that)"
    :already_accused => "You've made your accusation this turn. Now play a card."
    :self_accusation => "You can't accuse yourself."
  }
}

pub fn ending(names: [Text], board: Board, habits: [Habit]) -> Text {
  winners = board.leaders().map(seat => names[seat])
  cause = if board.hand_sizes.has(0) { "The last card is shed" } else { "The stock is empty" }
  outcome = if winners.size == 1 { "is king of the forest" } else { "share the throne" }
  var text = "* Game over. {cause}, and {winners.join(" and ")} {outcome}!\n"
  text.add("  Cards left: {counts(names, board)}. Under the dye:\n")
  for seat, habit in habits { text.add("    {names[seat]}: {describe(habit)}\n") }
  text + "  For another game, type: start"
}
