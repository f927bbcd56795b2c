# Notes

## Open questions about the spec
None.

## Rules that must always hold
1. I can't play a card that my habit forbids. It binds me only when its condition holds and I have a
   card that obeys it, so I always have a card that I can play.
2. No card is lost or made up, and nobody moves out of turn.
3. If I name a rival's habit truly, I'm judged right or asked to reword it, and never judged wrong.
   A guess that means something else is never judged right. One that's outside the forms that
   README.md lists is refused, and a refused guess costs me nothing.
4. The words that my guess is shown in mean that same guess if I type them back, so long as they fit
   on a line.
5. My accusation lands on the player that I named, and on nobody else.
6. `suspect` costs me nothing, and nobody else hears of it. A turn that it marks really does rule my
   guess out, so a player's true habit never gets a mark.
7. Nobody else can tell a forced play of mine from a free one, or hears of a play that was refused.
8. Nobody is shown my hand, nor my habit until I'm unmasked or the game is over. There is one
   exception to the secrecy of a hand: the replay of a wrong accusation can give away something that
   I held on those turns.
9. Only my key gets my seat, and nobody else is ever sent it. My hand and habit go to one connection
   at a time, and being cut off and coming back doesn't change them, or any other card or habit.
10. Nobody can hold up my game by leaving, going silent or not reading, nor hold it up or flood it
    by being cut off and coming back.
11. I never lose my seat for silence while I'm only waiting for the others. If I keep reading,
    nobody's talk can cut me off.
12. Nobody new sits down at a locked table, and only its host can send me away.
13. Every line of somebody's talk begins with their name.

## Other rules

### Play
- If several cards tie for lowest or highest, any of them obeys.
- The first player is picked at random, and a right accuser sheds face down.
- A player who runs out of time gets 10 seconds a turn, until they `rejoin` or a command of theirs
  at the table is accepted, even `key`.
- A bot moves after 1.5 seconds, and doesn't bluff.

### Guesses
- A guess that would never rule out a card is refused.
- Of one card, two words for the same thing count as a repeat, as in `high and big`.
- `7s` in a guess means sevens, not the 7 of spades. In a condition, `the high card` is any card
  from 6 to 10. So it is in an action if another word comes between, as in `their red high card`.
- After "two", "lowest" or "highest", a rank with more words after it is shown as in
  `rank-2 hearts`, so that it can't be taken for a count. `6 or higher` is shown as `above-5`.
- The table has proof against a guess on a rival's turn in just two ways. Either the rival has since
  played more cards that the guess would have put first than they could have drawn, allowing for the
  drawn cards that they shed. Or a wrong accusation replayed that turn, and each card that its guess
  would have put first is such a card. Nothing else is deduced, as from how many copies of a card
  there are, from the asker's hand, or from the replay of another turn.

### Seats
- Names are lower-cased, and only have to be unique at their table.
- A watcher takes one of the six seats. A held seat keeps its name and place.
- A seat is held however its connection ends, even for falling behind, unless it was given up.
- When a player's seat is given up, a bot takes over, and keeps their name until the game ends. A
  table closes when its last person's seat is given up, and its lock goes with it.
- A key is 16 letters and digits, in either case. `say` passes on whatever is typed, so a player can
  give their own key away, as they can their hand.
- A `rejoin` doesn't repeat what was said in the meantime.
- A change of host is announced, but a table's first host isn't.
- A `join` at a locked table is told of the lock, even if the table is also full or noisy, or has
  that name.

### Connections
- A line that isn't a command is refused with `!`, and the connection stays open, since people make
  typos. So is a line of over 300 bytes, one that isn't UTF-8, or one with a control character.
  Output lines end in CR LF.
- A client that stops reading is disconnected, even while it's waiting for the others: once it falls
  304 KB behind, or takes nothing for a minute.
- A client that's disconnected for having too many lines waiting is told so. One that closes only
  its sending side still has its waiting lines answered, and is then cut off.
- The hour of silence runs from a person's last whole line, even a blank or refused one, or from
  when they stopped waiting or were sent away, whichever is later. Watchers count as waiting too.
- All those who aren't playing, however they reconnect, share a table's 240 lines and 30 a second,
  for `join`, `say` and `bots`. A `rejoin` of theirs uses up one of those lines, even in advance.
