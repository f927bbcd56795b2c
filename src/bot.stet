// Chooses moves for a seat that the server plays. It gets that seat's View, so it knows no more
// than a person there would.
import ./cards { Card }
import ./game { View }

// Any card that the habit allows, and one that costs no draw if there is one.
pub fn choose_card(view: View) -> Card {
  require not view.hand.is_empty()
  claim view.habit.allows(view.board.pile, view.hand, result)

  choices = view.choices()
  following = choices.filter(card => card.follows(view.board.pile.top))
  best = if following.is_empty() { choices } else { following }
  best[Random.below(best.size)]
}
