// Chooses moves for a seat that the server plays. It gets that seat's View, so it knows no more
// than a person there would.
import ./board { Board, Play }
import ./cards { Card, pack, pack_size }
import ./dealer { catalog }
import ./game { View }
import ./habits { Habit }
import ./meaning { allow_the_same, same_meaning }

const confidence_to_accuse = 0.5  // the chance of being right that a bot waits for
const supposed_hand_size = 7
const chance_of_whim = 0.002  // A bluffer, or a player with few cards, may play anything.

// Any card that the habit allows, and one that costs no draw if there is one.
pub fn choose_card(view: View) -> Card {
  require not view.hand.is_empty()
  claim view.habit.allows(view.board.pile, view.hand, result)

  choices = view.choices()
  following = choices.filter(card => card.follows(view.board.pile.top))
  best = if following.is_empty() { choices } else { following }
  best[Random.below(best.size)]
}

// The chance that a player with `habit` makes `play`, if they avoid a draw whenever the habit lets
// them. Their hand isn't known, so this supposes a random one of a middling size.
fn chance_of(play: Play, habit: Habit) -> F64 {
  appeals = pack.map(card => (habit.urge(play.pile, card), card.follows(play.pile.top)))
  appeal = appeals[play.card.index()]
  no_better = F64(appeals.count(other => other <= appeal)) / F64(pack_size)
  worse = F64(appeals.count(other => other < appeal)) / F64(pack_size)
  is_best_in_hand = no_better.powi(supposed_hand_size) - worse.powi(supposed_hand_size)
  is_best_in_hand / F64(appeals.count(other => other == appeal)) + chance_of_whim
}

// The habit that the seat most likely has, if the evidence points to it strongly enough.
fn deduce(board: Board, seat: Size) -> Habit? {
  evidence = board.evidence(seat)
  ruled_out = board.wrong_guesses(seat)
  var best: Habit? = none, best_weight = 0.0, total = 0.0
  for habit in catalog {
    if ruled_out.any(guess => same_meaning(guess, habit)) { continue }
    var weight = 1.0
    for play in evidence { weight *= chance_of(play, habit) }
    total += weight
    if weight > best_weight {
      best = habit
      best_weight = weight
    }
  }

  if best_weight >= confidence_to_accuse * total { best } else { none }
}

// Whom to accuse on this turn and of what, if anyone. A bot studies one rival on each turn, which
// keeps its moves cheap and gives people a chance to get there first.
pub fn choose_accusation(board: Board) -> (Size, Habit)? {
  // A bot never pays for a guess that the table has seen fail, in whatever words.
  claim if result is some((accused, guess)) {
    every failed in board.wrong_guesses(accused) { not allow_the_same(failed, guess) }
  }

  if board.has_accused_this_turn() { return none }
  player_count = board.hand_sizes.size
  rival = (board.to_move + 1 + Random.below(player_count - 1)) % player_count
  (rival, try deduce(board, rival))
}
