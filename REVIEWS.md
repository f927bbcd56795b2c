# Reviews

## 2027-01-09, of commit e4cfbf6

### What I tried

All of it was against the built server. These showed no bug:

- 120 random games of 2 to 5 players and a watcher, checked by a referee of my own. They had 1,848
  accusations, 14,274 `suspect`s and 744 `rejoin`s. Every verdict, forbidden turn and mark was as
  NOTES.md says, no hand or habit changed on a `rejoin`, and no watcher was sent a hand.
- 20 `rejoin`s with one key at once, holds just before and after 15 real minutes, short turns, and
  a shutdown during a game.
- Lines around 300 bytes, a line with no end, control characters, a half-closed connection, odd
  numbers and turn times, and 14,000 tables at once.

I also tried floods and about 90 wordings, which found the bugs below. I didn't wait out the hour of
silence.

### Bugs, worst first

**1. A stranger's talk can cut off a player who is reading all the time.**

- Input: ann and bob are playing at `den`, which isn't locked. A stranger connects seven times, one
  after another. Each time, he sends `join pest`, 38 long `say` lines and `quit` in one write, and
  reads to the end. That takes about 10 ms. Either of these is then enough:
  - Each message is 295 bytes of 0xFF. ann types nothing, and reads steadily at 1 MB a second, on a
    socket with an Ethernet link's segment size (`TCP_MAXSEG` 1460). With the loopback's own
    segment size, or with plain letters, she survives.
  - Each message is 295 letters `x`. ann has an ordinary socket and reads at full speed, but has
    just pasted 45 lines of `suspect bob after a red card play an odd card`. There are 40 habits,
    so a player might well paste that many guesses.
- Right answer: ann stays connected. NOTES.md only has a client disconnected "if it stops reading",
  and says that one who sends too fast is slowed. README.md's list of what a stranger can do stops
  at getting some commands refused.
- What it did: ann got "You fell too far behind." and was disconnected, and bob heard "* ann is cut
  off." That happened in 10 runs of 10, each way. bob was sent 209 KB of the first flood, and 72 KB
  of the second. Her seat is held, but her clock runs until she's back.

**2. Some guesses that can be read two ways are judged, and get the wrong verdict.** The right
answer to each is the verdict that its words call for, or a free request to reword it (rule 3 in
NOTES.md, and "Wording a guess" in README.md). The pile shows two cards, so "the cards" are both.

| bob's habit | `accuse bob …` | What it did |
|-|-|-|
| after two red cards, play the lowest card | `after the cards are red play the lowest card` | Read "after a red card". Wrong, and ann drew 2. |
| after a red card, play the lowest card | the same | Right, and bob was unmasked. |
| after a red card, play an odd card | `after he has a red card play an odd card` | Right, though the guess is about his hand. `after his red card` is refused. |
| after a high card, play a red card | `after a card over 5 - 10 play a red card` | Read "an above-5 10". Wrong, and ann drew 2. |
| the same | `after a card above 5..10 play a red card` | The same. README.md says that a range is refused, as `over 5-10` is. |

`suspect` reads them the same way. With the first row's habit and words, bob suspected himself after
playing 10S on [5C 8D], and was told "So that isn't bob's habit."

### For the owner to decide

README.md or NOTES.md names each of these, so I don't count them as bugs. I tried each.

- **A stranger can end anybody's held game in seconds.** ann was playing two bots, and was cut off.
  One client then joined and dropped 1,000 new tables, in 1.3 seconds. Her `rejoin` got "No seat has
  that key.", though she had nearly all of her 15 minutes left.
- **A stranger can block a table without staying connected.** `join pest`, `lock` and hanging up
  leaves `den` locked while his seat is held, so a plain `join ann` is refused. Five joins and
  hang-ups fill somebody else's table, until its host kicks each one.
- **`suspect` leaves out many of the marks that the ticket asks for** (the open question in
  NOTES.md). For "lowest" and "highest", it marked 2,846 of the 5,133 listed turns of a rival's that
  really ruled the guess out. I'd keep that, since the rest would show hands for free.
- **A wrong accusation also shows what a rival didn't hold.** For 2 cards,
  `accuse bob always plays a 7 of spades` tells the whole table whether he had that card, either
  way. The `rules` page only warns of giving away something that was held.
- **Two stated rules of wording can surprise.** `after a non-heart-or-diamond` is read as any
  non-heart, so it was judged wrong for "after a black card". `play a 1S or 3S or 5S or 7S or 9S` is
  read as ranks and not as spades, so it was judged right for "play an odd card".
- **`say rejoin KEY` shows the key to the table,** with no warning.
