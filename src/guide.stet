// The pages that teach the game. Their numbers and lists come from the code that enforces them.
import ./dealer { actions, conditions, starting_hand_size }
import ./game { accuser_reward, unmasked_draw, wrong_guess_draw }
import ./room { hold_minutes }

pub type Page = help | rules | habits

pub const greeting = """
  THE JACKAL MUST HOWL
  A jackal dyed blue passed for a king, until he couldn't help howling.
  To sit down, type: join NAME     To learn the game, type: rules, or help
  """

pub fn Page.text(self) -> Text {
  match self {
    :help => help_page
    :rules => rules_page()
    :habits => habits_page()
  }
}

const help_page = """
  Commands:
    join NAME [TABLE]    sit down, at table den unless you name another
    tables               see who is where
    bots N               have N computer players at your table
    start                deal a game to everyone at the table
    7H, or play 7H       play a card
    accuse NAME HABIT    on your turn, before you play
    suspect NAME HABIT   try a guess on their turns, in private and for free, and
                         mark those that are known to rule it out
    history NAME         see their turns
    look                 see the pile, your hand and your habit
    say MESSAGE          talk to the table, truthfully or not
    key                  see the key to your seat
    rejoin KEY           take your seat back, within {hold_minutes} minutes of being cut off
    rules, habits        learn the game, and how to word a habit
    leave, quit          leave the table, or the server
  For the host, who is the person who has had a seat longest:
    lock, unlock         keep newcomers out, or let them in
    kick NAME            send somebody away
  """

fn rules_page() -> Text {
  """
    Be the first to shed your {starting_hand_size} cards. They run from 1 to 10, in red (D, H) and
    black (C, S). The pile shows its last two cards: in [3H 9D], 9D is on top.

    On your turn, play any card. If it matches neither the suit nor the rank of the
    top card, you draw one. If the stock runs out, the fewest cards win.

    But you have a secret habit, such as "after two red cards, play the lowest
    card". When its condition holds and you have a card that obeys it, you must
    obey. Nobody is told that you were forced.

    Once on each turn, before you play, you may accuse a rival of a habit.
      Right: you shed {accuser_reward} cards. They draw {unmasked_draw}, and get a new habit.
      Wrong: you draw {wrong_guess_draw}.
    You're right if your words mean exactly the habit. Either way, everyone sees a
    replay of the telltale turns. Hands are secret, with one exception: the replay
    of a wrong accusation can give away something the accused held on those turns.

    Your card is what the next player plays on, so set traps and see who flinches.
    And when you're free, act out a habit that you don't have. Next, type: habits
    """
}

fn habits_page() -> Text {
  var text = "Each habit that's dealt joins one phrase from each column, but never two colors:\n"
  for at, condition in conditions {
    line = "  after {condition}"
    text.add(
      if actions.get(at) is some(action) { "{line.pad_end(28)}play {action}\n" } else { "{line}\n" }
    )
  }

  "{text}\n{wording}"
}

const wording = """
  Low is 1 to 5, and high is 6 to 10. "After" looks at the pile's top card, or
  with "two", at both that show. "Lowest" and "highest" are within the hand.

  You can word a guess your own way, with: hearts (or any suit), 7 (or any rank),
  above 7, below 7, higher, lower, same or different suit/color/rank, not, or.
    "2 reds" is two red cards. For the rank, say "a red 2" or "2 of hearts".
    "A 6 or higher" is 6 to 10, but "a higher card" compares with the pile.
    Don't put "or" after "not". Say "not a club and not a spade".
    Say each side of an "or" in full, as in "a red 7 or a black 7".
    Don't repeat a word. For "red, red", say "two red cards".
  A guess is judged only if every word and mark fits a form like these. If not,
  you're asked to reword it, for free. README.md lists all the forms.
  These are one habit:
    after a high card play a red card
    plays a heart or a diamond after a card above 5
  """
