# Notes

## Open questions about the spec
SPEC.md is a short brief, so these were decided here. The owner may want them otherwise.

- **What makes one card better to play than another?** Any card may be played, but one that matches
  neither the suit nor the rank of the top card costs a draw. So a habit hurts when it's sprung, and
  a bluff has a price.
- **Do players know their own habit?** Yes, since they couldn't cover it with a fake one otherwise.
- **What is "the same meaning"?** Two habits mean the same if they allow the same cards, on every
  pile and from every hand. A guess that's broader or narrower than the habit is wrong, even if it
  fits every turn so far.
- **What does a wrong accusation replay?** The turns that the guessed habit would have forbidden.
  That tells the table that the accused held some card that obeys the guess, though not which. If
  there are none, it replays the turns that made the guess look right.

## Rules that must always hold
1. I can't play a card that my habit forbids.
2. My habit binds me only when its condition holds and I have a card that obeys it, so I always have
   a card that I can play.
3. My accusation is right exactly when it means the same as the habit, however I word it.
4. Nobody else can tell a forced play of mine from a free one, or hears of a play that was refused.
5. Nobody is shown my hand, nor my habit until I'm unmasked or the game is over.
6. No card is lost or made up, and nobody moves out of turn.
7. Nobody can hold up my game by leaving, going silent or not reading.
