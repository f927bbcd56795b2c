# Reviews

## 2027-01-09, of commit e4cfbf6

### What I tried

All of it was against the built server. These showed no bug:

- 120 random games of 2 to 5 players and a watcher, checked by a referee of my own. They had 1,848
  accusations, 14,274 `suspect`s and 744 `rejoin`s. Every verdict, forbidden turn and mark was as
  NOTES.md says, no hand or habit changed on a `rejoin`, and no watcher was sent a hand.
- 20 `rejoin`s with one key at once, holds just before and after 15 real minutes, short turns, and
  a shutdown during a game.
- Lines around 300 bytes, a line with no end, control characters, a half-closed connection, odd
  numbers and turn times, and 14,000 tables at once.

I also tried floods and about 90 wordings, which found the bugs below. I didn't wait out the hour of
silence.

### Bugs, worst first

**1. A stranger's talk can cut off a player who is reading all the time.**

- Input: ann and bob are playing at `den`, which isn't locked. A stranger connects seven times, one
  after another. Each time, he sends `join pest`, 38 long `say` lines and `quit` in one write, and
  reads to the end. That takes about 10 ms. Either of these is then enough:
  - Each message is 295 bytes of 0xFF. ann types nothing, and reads steadily at 1 MB a second, on a
    socket with an Ethernet link's segment size (`TCP_MAXSEG` 1460). With the loopback's own
    segment size, or with plain letters, she survives.
  - Each message is 295 letters `x`. ann has an ordinary socket and reads at full speed, but has
    just pasted 45 lines of `suspect bob after a red card play an odd card`. There are 40 habits,
    so a player might well paste that many guesses.
- Right answer: ann stays connected. NOTES.md only has a client disconnected "if it stops reading",
  and says that one who sends too fast is slowed. README.md's list of what a stranger can do stops
  at getting some commands refused.
- What it did: ann got "You fell too far behind." and was disconnected, and bob heard "* ann is cut
  off." That happened in 10 runs of 10, each way. bob was sent 209 KB of the first flood, and 72 KB
  of the second. Her seat is held, but her clock runs until she's back.

**2. Some guesses that can be read two ways are judged, and get the wrong verdict.** The right
answer to each is the verdict that its words call for, or a free request to reword it (rule 3 in
NOTES.md, and "Wording a guess" in README.md). The pile shows two cards, so "the cards" are both.

| bob's habit | `accuse bob …` | What it did |
|-|-|-|
| after two red cards, play the lowest card | `after the cards are red play the lowest card` | Read "after a red card". Wrong, and ann drew 2. |
| after a red card, play the lowest card | the same | Right, and bob was unmasked. |
| after a red card, play an odd card | `after he has a red card play an odd card` | Right, though the guess is about his hand. `after his red card` is refused. |
| after a high card, play a red card | `after a card over 5 - 10 play a red card` | Read "an above-5 10". Wrong, and ann drew 2. |
| the same | `after a card above 5..10 play a red card` | The same. README.md says that a range is refused, as `over 5-10` is. |

`suspect` reads them the same way. With the first row's habit and words, bob suspected himself after
playing 10S on [5C 8D], and was told "So that isn't bob's habit."

### For the owner to decide

README.md or NOTES.md names each of these, so I don't count them as bugs. I tried each.

- **A stranger can end anybody's held game in seconds.** ann was playing two bots, and was cut off.
  One client then joined and dropped 1,000 new tables, in 1.3 seconds. Her `rejoin` got "No seat has
  that key.", though she had nearly all of her 15 minutes left.
- **A stranger can block a table without staying connected.** `join pest`, `lock` and hanging up
  leaves `den` locked while his seat is held, so a plain `join ann` is refused. Five joins and
  hang-ups fill somebody else's table, until its host kicks each one.
- **`suspect` leaves out many of the marks that the ticket asks for** (the open question in
  NOTES.md). For "lowest" and "highest", it marked 2,846 of the 5,133 listed turns of a rival's that
  really ruled the guess out. I'd keep that, since the rest would show hands for free.
- **A wrong accusation also shows what a rival didn't hold.** For 2 cards,
  `accuse bob always plays a 7 of spades` tells the whole table whether he had that card, either
  way. The `rules` page only warns of giving away something that was held.
- **Two stated rules of wording can surprise.** `after a non-heart-or-diamond` is read as any
  non-heart, so it was judged wrong for "after a black card". `play a 1S or 3S or 5S or 7S or 9S` is
  read as ranks and not as spades, so it was judged right for "play an odd card".
- **`say rejoin KEY` shows the key to the table,** with no warning.

## 2027-01-09, of commit 7f7f54b

The code is the same as in the review above, so its bugs stand. I looked where it didn't.

### What I tried

These showed no bug against the built server:

- The hour of silence, in real time, for 17 clients: unseated, seated, playing, watching, out of
  time, sent away, and after a blank, refused or partial line. Each was kept or dropped as NOTES.md
  says, to the minute. Six more talked for those 68 minutes, and memory stayed flat.
- 8,000 tables of five bots, and 1,000 where a player made very long wrong accusations on each turn.
  At another table, a bot's move took at most 3 seconds, and no 10-second turn was cut short.
- A full server, which dropped no player to make room. A player who stopped reading. A restart on
  the same port, and a port that's in use. Emoji and other scripts in `say`.

I also called the reader of phrases directly. Of 1.5 million drawn phrases, none made it panic, and
the shown words of all 605,848 that it accepted read back as the same guess. The examples in
README.md's "Wording a guess" do as it says. About 150 wordings of my own found the first bug.

### Bugs, worst first

**1. More true guesses are judged wrong, and one that means something else is judged right.** The
right answer to each is the verdict that its words call for, or a free request to reword it (rule 3
in NOTES.md). Each "Wrong" cost ann 2 cards.

| bob's habit | `accuse bob …` | What it did |
|-|-|-|
| after an odd card, play a red card | `after an odd card, and he has a red card, he must play a red card` | Read "after an odd red card". Wrong, though it's just SPEC.md's rule for when a habit binds. |
| the same | `after you play an odd card, red` | Read "after any card, play an odd red card". Wrong. |
| after an odd card, play the lowest card | `after a card, of the odd cards he has, play the lowest` | Right, and bob was unmasked, though the guess is "play the lowest odd card". |
| after two red cards, play the lowest card | `after 2 are red play the lowest card` | Read "after a 2 red card". Wrong. With `two` for `2`, it's right. |
| the same | `after 2 red cards, not 1, play the lowest card` | Read "after two red non-1s". Wrong. |
| after a red card, play the lowest card | `after 1 red card, not 2, play the lowest card` | Read "after a red non-2". Wrong. |
| the same | `after 1 red card or 2, play the lowest card` | Read "after a red card or a 2". Wrong. |
| after a low card, play a red card | `after one to 5 play a red card` | Read "after a 5". Wrong. |

README.md says that a number which could be a count or a rank is refused, as in `1 or 2 reds`, which
covers rows 4 to 7. It also says that a range is refused, and a rank in words, which covers the last.

**2. A client that has hung up can still count as connected 45 minutes later.**

- Input: a stranger sends `join pest` and `lock`, and reads the replies. He then sends 30,000 blank
  lines in one write, and closes his socket.
- Right answer: his seat is held from about then, and after 15 minutes it's given up and `den`
  closes (NOTES.md). That's what happened at another table, without the blank lines.
- What it did: after 2, 16, 30 and 45 minutes, `tables` showed "At table den: pest. Waiting.
  Locked.", with no "(cut off)", and `join ann` got "That table is locked." I stopped there.
- The same fills the server, with no socket left open. Under `ulimit -n 256` it has 160 places. One
  client connected 165 times in turn, in 0.2 seconds, and each time sent those lines and closed. ann
  had just been cut off from a game. Her `rejoin` got "The server is full." after 12 seconds, and
  after 3, 14 and 16 minutes, so she couldn't get back before her hold ran out. That was on the
  loopback address. The server library limits an Internet address to half of the places.

### For the owner to decide

- **Talk can pass for the server's own line.** Runs of spaces in `say` are collapsed, but no-break
  spaces aren't. I sent `say hi`, 71 of U+00A0, and `* bob leaves. A stand-in plays on, with the same
  cards and habit.` An 80-column terminal showed "<pest> hi", and then the rest as a line of its own.
  A forged line could as well ask a player to `say` their key.
- **A full server keeps no place for a held seat,** so `rejoin` is turned away like any newcomer,
  while the 15 minutes run.
- **A typo can cost 2 cards.** `after a card higher than 5` is refused for free. With `that` for
  `than`, it's read as "after a higher 5", and was judged wrong for "after a high card".
