# Notes

## Open questions about the spec
None.

## Rules that must always hold
1. I can't play a card that my habit forbids.
2. My habit binds me only when its condition holds and I have a card that obeys it, so I always have
   a card that I can play.
3. If I name a rival's habit truly, I'm judged right or asked to reword it for free, and never
   judged wrong. A guess that means something else is never judged right. The words that my guess is
   shown in mean that same guess if I type them back, so long as they fit on a line.
4. Nobody else can tell a forced play of mine from a free one, or hears of a play that was refused.
5. Nobody is shown my hand, nor my habit until I'm unmasked or the game is over. There is one
   exception to the secrecy of a hand: the replay of a wrong accusation can give away something that
   I held on those turns.
6. No card is lost or made up, and nobody moves out of turn.
7. Nobody can hold up my game by leaving, going silent or not reading.
8. I never lose my seat for silence while I'm only waiting for the others.
9. My accusation lands on the player that I named, and on nobody else.
10. Only my key gets my seat, and nobody else is ever sent it. My hand and habit go to one
    connection at a time.
11. Being cut off and coming back changes no card or habit by itself, and nobody can hold up or
    flood my game that way.
12. Nobody new sits down at a locked table, and only its host can send me away.
13. A turn that `suspect` marks really does rule my guess out, so a player's true habit never gets a
    mark.
14. `suspect` costs me nothing, and nobody else hears of it.
15. A guess outside the forms that README.md lists is refused, and costs me nothing.
16. If I keep reading, nobody's talk can cut me off.
17. Every line of somebody's talk begins with their name.

## Other rules
- Players know their own habit.
- Two habits mean the same if they allow the same cards, on every pile and from every hand. A guess
  that's broader or narrower than the habit is wrong, even if it fits every turn so far.
- A wrong accusation replays the turns that the guessed habit would have forbidden. If there are
  none, it replays the turns that made the guess look right.
- A right accusation's replay shows which plays were forced.
- A guess that would never rule out a card is refused, and costs neither cards nor the turn's
  accusation.
- A guess whose shown words won't fit on a line is still accepted.
- A word may be repeated after "two", as in `two cards, red and red`, since the count is clear. Of
  one card, two words for the same thing count as a repeat, as in `high and big`.
- In a condition, `the high card` is any card from 6 to 10. So it is in an action if another word
  comes between, as in `their red high card`.
- `two 6s or a higher card` compares with the pile, since "a" ends what "two" covers.
- Ranks in a phrase are digits, and `7s` there means sevens, not the 7 of spades.
- After "two", "lowest" or "highest", a rank with more words after it is shown as in
  `rank-2 hearts`, so that it can't be taken for a count. `6 or higher` is shown as `above-5`.
- If several cards tie for lowest or highest, any of them obeys.
- The stock has one pack for each player. The first player is picked at random, and no two players
  have the same habit at once. An unmasked player's new habit is never the one they just had.
- A right accuser sheds the cards that they got last, face down, and wins if those are all they had.
- A replay, `history` and `suspect` cover only the turns since the player got their present habit.
- `suspect` marks another player's turn once the table has seen that they held a card which the
  guess would have put first. Either they've since played more such cards than they could have
  drawn, allowing for the drawn cards that they shed, or a wrong accusation replayed that turn, and
  each card that its guess would have put first is such a card. Nothing else is deduced, as from
  how many copies of a card there are, from the asker's hand, or from the replay of another turn.
- A rival's turn that only their hidden cards could rule out has no mark, so rules 4 and 5 hold.
- A player who suspects themselves gets every mark, since they know what they held.
- Those who tie for the fewest cards share the win.
- Anyone at a table may `start`, or set the bots between games. Somebody who joins during a game
  watches it, takes one of the six seats, and is dealt into the next.
- Names are lower-cased, and only have to be unique at their table. A typed name reaches the player
  with exactly that name, so `an` is nobody, and `ann` isn't anna.
- An accusation restarts its player's clock. A player who runs out of time has a card picked for
  them, and then gets 10 seconds a turn until a command of theirs at the table is accepted.
- `leave`, `quit` and being dropped for silence give up a seat, and end its key. So does being sent
  away, or being cut off for 15 minutes. A bot then takes over from a player, and keeps their name
  until the game ends. A table closes when its last person's seat is given up.
- If a connection ends any other way, even for falling behind or flooding, its seat is held. A held
  seat keeps its name and place, is dealt in, and plays as a silent person does.
- A key is 16 letters and digits, in either case, and lasts as long as its seat. `say` passes on
  whatever is typed, so a player can give their own key away, as they can their hand.
- `rejoin` takes a seat from its old connection, if that's still open. It ends short turns, as `key`
  does too, but doesn't restart the clock. What was said in the meantime isn't repeated.
- A game stands still while nobody at its table is connected, and the next `join` or `rejoin` there
  restarts the clock. Beyond 1,000 such tables, the one that has had somebody connected for the
  least time in all closes, or on a tie the one that has had nobody for longest.
- The host is the person who has had a seat longest, held or not. A change of host is announced, but
  a table's first host isn't. Only the host may `lock`, `unlock` or `kick`.
- A lock outlasts games and hosts, but not its table. Keys still work. A `join` there is told of the
  lock, even if the table is also full or noisy, or has that name.
- Being sent away counts as typing `leave`, so it starts a new hour of silence. It's no ban: only a
  lock stops that person from joining again.
- A bot moves after 1.5 seconds, and knows only what a person in its seat would. It doesn't bluff.
- A bot never makes a guess that means the same as one that was judged wrong against that player's
  present habit, whoever made it. Once that player has a new habit, the guess is open again.
- Replies aren't padded to a fixed time.
- A line that isn't a command is refused with `!`, and the connection stays open, since people make
  typos. So is a line of over 300 bytes, one that isn't UTF-8, or one with a control character.
  Output lines end in CR LF.
- After a burst of 40 lines, a client is slowed to 5 a second. It's disconnected if it stops
  reading, even while it's waiting: once it falls 304 KB behind, or takes nothing for a minute.
- A client with more than 200 lines waiting for their pace is told so, and disconnected. A client
  that closes only its sending side still has its waiting lines answered, and is then cut off.
- Somebody is waiting while a game is on at their table, as a player or a watcher, unless they've
  run out of time and had no command at the table accepted since. Anybody else is dropped after an
  hour of silence, from their last line or from when they stopped waiting, whichever is later.
- Any whole line ends a silence, even a blank or refused one. Part of a line doesn't.
- However they reconnect, those who aren't playing share 240 lines of `join`, `say` and `bots` at
  each table, and then 30 a second. More are refused. That's as much as six connections can send.
- A seat has one connection's pace, across all its connections, and each `rejoin` counts as a line.
  A `rejoin` beyond that pace is refused, and other lines are slowed.
- A `rejoin` by somebody who isn't playing uses up one of the table's shared lines, even in advance,
  but is never refused for that. A noisy table never refuses its host's commands either.
