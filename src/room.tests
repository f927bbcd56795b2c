// These tests stack the deck, so that they can say exactly what each member is told.
import tasks
import server/scenarios
import ./commands
import ./helpers {
  black_after_odd, brief_habit, odd_after_low, red_after_high, sample_game, stacked_game,
}
import ./main { with_server }
import ./scenes { arrive, deal, receive, seat, send, suggested_card }

pub const ann = 0
pub const bob = 1
pub const cy = 2

// Seats people in this order at a game that has just been dealt. Each one's client has the number
// of their seat, and any who have no hand are watching.
pub fn room_of(names: [Name], take game: Game) -> Room {
  members = List.filled_by(names.size, at => Member { name: names[at], occupant: :person(at) })
  Room { name: "den", turn_time: 2m, members, game, waiting_since: Clock.monotonic() }
}

// Ann is to play on 3H and 9D, bob is next, and cy is watching.
pub fn sample_room(anns_habit: Str = brief_habit, stock_size: Size = 20) -> Room {
  room_of(["ann", "bob", "cy"], sample_game("4C ".repeat(stock_size), anns_habit))
}

pub fn hand_to_bot(edit room: Room, seat: Size) { room.members[seat].occupant = :bot }

pub fn game_at(room: Room) -> read Game { room.running_game() }

// Carries out a line, and returns the reason if it's refused.
pub fn enter(edit room: Room, client: ClientId, line: Str) -> ignorable Text {
  {
    :at_table(command) = commands.parse(line) else panic("not a table command")
    room.run(client, command, Clock.monotonic())
    ""
  } catch Refusal(refused) {
    refused.reason
  }
}

// Takes the client's letters out of the mail.
pub fn told(edit room: Room, client: ClientId) -> Text {
  text = room.mail.filter(letter => letter.client == client).map(letter => letter.text).join("\n")
  room.mail.retain(letter => letter.client != client)
  text
}

// Each line is typed by the player whose turn it is, and what comes of it is thrown away.
pub fn take_turns(edit room: Room, lines: [Str]) {
  for line in lines {
    expect enter(edit room, room.running_game().board.to_move, line) == ""
  }

  room.mail.clear()
}

test "a move that can't be made is explained" {
  var room = sample_room()
  expect enter(edit room, bob, "2D") == "It's ann's turn."
  expect enter(edit room, cy, "2D").starts_with("You're watching this game.")
  expect enter(edit room, ann, "2D").starts_with("You don't hold that card.")
  expect enter(edit room, ann, "play 11H").starts_with("Type a rank from 1 to 10")
  expect enter(edit room, cy, "start") == "A game is already on."
}

test "the end shows every habit, and a watcher is dealt into the next game" {
  var room = sample_room(stock_size: 1)
  enter(edit room, ann, "1C")
  expect told(edit room, cy).lines()[1..] == [
    "* Game over. The stock is empty, and ann and bob share the throne!",
    "  Cards left: ann 10, bob 10. Under the dye:",
    "    ann: after two red cards, play the lowest card",
    "    bob: after a black card, play an even card",
    "  For another game, type: start",
  ]
  expect enter(edit room, bob, "2D") == "No game is on. Type: start"
  enter(edit room, bob, "start")
  expect told(edit room, cy).contains("Your hand: ")
}

// Ann's habit has bound her on turns 1 and 5, and bob is next.
fn room_under_way() -> Room {
  var room = sample_room()
  take_turns(edit room, ["1C", "8H", "8D", "7D", "2H"])
  room
}

test "a right accusation replays the telltale turns, and only its victim hears the new habit" {
  var room = room_under_way()
  enter(edit room, bob, "accuse ann: has to play her smallest card after two hearts or diamonds")
  expect told(edit room, cy).lines() == [
    "* bob accuses ann: after two hearts or diamonds, play the lowest card.",
    "  AWOOO! ann howls! The habit was: after two red cards, play the lowest card.",
    "  The telltale turns:",
    "    Turn 1: on [3H 9D] ann plays 1C, as the habit demanded",
    "    Turn 5: on [8D 7D] ann plays 2H, as the habit demanded",
    "  ann draws 3 cards and gets a new habit. bob sheds 3.",
    "  Waiting for bob.",
  ]
  expect told(edit room, ann).contains("Your habit: after an odd card, play a high card.")
  expect not told(edit room, bob).contains("play a high card")
}

test "a wrong accusation is answered with turns, and not with the habit" {
  var room = room_under_way()
  enter(edit room, bob, "accuse ann after red play lowest")
  expect told(edit room, cy).lines() == [
    "* bob accuses ann: after a red card, play the lowest card.",
    "  Wrong! That habit would have made ann play another card here:",
    "    Turn 3: on [1C 8H] ann plays 8D",
    "  bob draws 2 cards.",
    "  Waiting for bob.",
  ]
  expect enter(edit room, bob, "accuse ann after red play low")
    .starts_with("You've made your accusation")

  room = room_under_way()
  enter(edit room, bob, "accuse ann after odd play lowest")
  expect told(edit room, cy).lines()[1..4] == [
    "  Wrong! It fits these turns, but by chance or by cunning:",
    "    Turn 1: on [3H 9D] ann plays 1C",
    "    Turn 5: on [8D 7D] ann plays 2H",
  ]
}

test "an accusation that can't be judged costs nothing" {
  var room = room_under_way()
  (line, reason) = each(
    ("accuse ann", "Type: accuse NAME"),
    ("accuse ann after red play purple", "I can't place the word"),
    ("accuse ann after a 10 play higher", "That habit would never rule out a card"),
    ("accuse cy after red play low", "Nobody called cy is in a game here."),
    ("accuse dee after red play low", "Nobody called dee is in a game here."),
    ("accuse bob after red play low", "You can't accuse yourself."),
  )
  expect enter(edit room, bob, line).starts_with(reason)
  expect room == room_under_way()
}

const lion = 1

// Lion has played on [5H 9H] and on [7C 2H], and it's ann's turn. He holds only sevens of clubs,
// which any habit lets him play.
fn room_with_lion(lions_habit: Str) -> Room {
  game = stacked_game(
    ["2H 3D 4D 5D 6D 7D", "7C ".repeat(6)],
    ["after a 10 play even", lions_habit],
    "5H 9H",
    "7C ".repeat(20),
    first_seat: lion,
  )
  var room = room_of(["ann", "lion"], game)
  take_turns(edit room, ["7C", "2H", "7C"])
  room
}

type Outcome = right | wrong | refused

// Has ann accuse lion, and checks that she pays for a wrong guess and for nothing else.
fn Room.accuse_lion(edit self, guess: Str) -> Outcome {
  before = copy self
  if enter(edit self, ann, "accuse lion {guess}") != "" {
    expect self == before
    return :refused
  }

  is_right = told(edit self, lion).contains("AWOOO!")
  drawn = @running_game().board.hand_sizes[ann] - before.running_game().board.hand_sizes[ann]
  expect drawn == if is_right { -3 } else { 2 }
  if is_right { :right } else { :wrong }
}

fn outcome_of(lions_habit: Str, guess: Str) -> Outcome {
  var room = room_with_lion(lions_habit)
  room.accuse_lion(guess)
}

test outcome_of {
  // Counts in digits
  brief_habit, "after 2 red cards play the lowest card"                      => :right
  brief_habit, "plays lowest after 2 reds"                                   => :right
  brief_habit, "after a red 2 play lowest"                                   => :wrong
  black_after_odd, "after 1 odd card play 1 black card"                      => :right
  black_after_odd, "after 2 odd cards play black"                            => :wrong
  black_after_odd, "after 3 odd cards play black"                            => :refused
  black_after_odd, "after odd play 2 black cards"                            => :refused

  // A count in digits, and then one in words
  black_after_odd, "after 1 or two odd cards play black"                     => :refused

  // A rank in words
  brief_habit, "after two of hearts or diamonds play lowest"                 => :refused
  black_after_odd, "after odd play a one of clubs or a one of spades"        => :refused

  // A rank and all beyond it
  red_after_high, "after a 6 or higher play a red card"                      => :right
  red_after_high, "after 6 and bigger play red"                              => :right
  red_after_high, "after a red 6 or higher or a black 6 or higher play red"  => :right
  red_after_high, "after a 7 or higher play red"                             => :wrong
  odd_after_low, "after a 5 or lower play an odd card"                       => :right
  odd_after_low, "after a lower card or a 5 play odd"                        => :wrong

  // Near misses of that
  red_after_high, "after a 6 and any higher card play red"                   => :refused
  red_after_high, "after a 6 card and higher play red"                       => :refused
  odd_after_low, "after 5s and the smaller ones play odd"                    => :refused
  red_after_high, "after a card above 5 to a 10 play red"                    => :refused
  red_after_high, "after over 5-10 play red"                                 => :refused

  // Two cards, of which only one is described
  brief_habit, "after two cards, one red, play lowest"                       => :refused
  brief_habit, "after two cards that have a red card play lowest"            => :refused
  black_after_odd, "after an odd card and any card play black"               => :refused
  black_after_odd, "after an odd card, a card, play black"                   => :refused

  // A word that could cover both sides of an "or"
  black_after_odd, "after a red or black odd card play black"                => :refused
  black_after_odd, "after a red odd card or a black odd card play black"     => :right
  brief_habit, "after two cards that are a heart or a diamond play lowest"   => :refused
  brief_habit, "after two cards that are hearts or diamonds play lowest"     => :right
  brief_habit, "after two reds play the lowest card or an even card"         => :refused
  brief_habit, "after two reds play the lowest red card or the black cards"  => :refused
  brief_habit, "after two red cards of the same suit or a different suit play lowest" => :refused
  black_after_odd, "after an odd card that is a red card or a black card play black" => :refused
  black_after_odd, "after a red card or a black card that is odd play black" => :refused
  red_after_high, "after a red card or a black card above 5 play red"        => :refused
}

test "a not that could reach past an or is refused, and can be reworded on the same turn" {
  var room = room_with_lion("after an even card play a red card")
  expect room.accuse_lion("after an even card play a card that is not a club or a spade")
    == :refused
  expect room.accuse_lion("after an even card play not a club and not a spade") == :right
}

test "a word that's said twice of one card is refused, and can be reworded on the same turn" {
  var room = room_with_lion("after two red cards play an even card")
  expect room.accuse_lion("after red, red play an even card") == :refused
  expect room.accuse_lion("after red and red play even") == :refused
  expect room.accuse_lion("after two red cards play even") == :right
}

test "their high card is refused, and can be reworded on the same turn" {
  var room = room_with_lion("after a red card, play the highest card")
  expect room.accuse_lion("after a red card plays their high card") == :refused
  expect room.accuse_lion("after a red card play the big one") == :refused
  expect room.accuse_lion("after a red card play the higher card") == :refused
  expect room.accuse_lion("after a red card plays their highest card") == :right
}

test "my red card is refused, and can be reworded on the same turn" {
  var room = room_with_lion("after a red card, play an odd card")
  expect room.accuse_lion("after my red card play an odd card") == :refused
  expect enter(edit room, ann, "suspect lion plays an odd card after their red card")
    .contains("This wording works")
  expect room.mail == []
  expect room.accuse_lion("after a red card they play an odd card") == :right
}

test "a guess that fits no form is refused in private, and can be reworded on the same turn" {
  guess = each(
    "after the cards are red play the lowest card",
    "after he has a red card play an odd card",
    "after an odd card, and he has a red card, he must play a red card",
    "after you play an odd card, red",
    "after a card, of the odd cards he has, play the lowest",
    "after 2 are red play the lowest card",
    "after 2 red cards, not 1, play the lowest card",
    "after 1 red card, not 2, play the lowest card",
    "after 1 red card or 2, play the lowest card",
    "after a card over 5 - 10 play a red card",
    "after a card above 5..10 play a red card",
    "after one to 5 play a red card",
    "after a card higher that 5 play a red card",
    "after a non-heart-or-diamond play the lowest card",
  )
  habit = each(brief_habit, red_after_high)
  var room = room_with_lion(habit)
  expect enter(edit room, ann, "{each("accuse", "suspect")} lion {guess}")
    .contains("This wording works")
  expect room == room_with_lion(habit)
  expect room.accuse_lion(habit) == :right
}

test "everyday wordings of a habit are judged right" {
  (habit, guess) = each(
    (brief_habit, "after two red ones play their lowest"),
    (brief_habit, "after two cards that are red play the lowest card they have"),
    (brief_habit, "after 2 reds he must play the lowest of his cards"),
    (red_after_high, "After a high one, they play a red card."),
    (red_after_high, "after a card that is 6 or higher play one of their red cards"),
    (red_after_high, "after 6 or 7 or 8 or 9 or 10 play hearts or diamonds"),
    (red_after_high, "plays a heart or a diamond after a card above 5"),
  )
  expect outcome_of(habit, guess) == :right
}

test "a high card with only one reading is still read" {
  (words, shown) = each(
    ("after a red card play a high card", "after a red card, play a high card"),
    ("after the high card play their lowest card", "after a high card, play the lowest card"),
    (
      "after a red card play the lowest of their high cards",
      "after a red card, play the lowest high card",
    ),
  )
  var room = room_with_lion(brief_habit)
  enter(edit room, ann, "suspect lion {words}")
  expect told(edit room, ann).starts_with("  You suspect: {shown}.\n")
}

test "a suspicion tells two hearts from the 2 of hearts" {
  var room = room_with_lion(brief_habit)
  enter(edit room, ann, "suspect lion after 2 hearts play low")
  expect told(edit room, ann).lines() == [
    "  You suspect: after two hearts, play a low card.",
    "  The turns of lion that would have set it off:",
    "    Turn 1: on [5H 9H] lion plays 7C and draws",
  ]
  enter(edit room, ann, "suspect lion after a 2 of hearts play low")
  expect told(edit room, ann).lines()[2..] == ["    Turn 3: on [7C 2H] lion plays 7C and draws"]
}

test "a watcher who leaves doesn't disturb the game" {
  var room = sample_room()
  room.leave(cy)
  expect told(edit room, ann) == "* cy leaves."
  expect enter(edit room, ann, "1C") == ""
}

test "anyone can look over a player's turns, or try a guess on them, and nobody else hears" {
  var room = room_under_way()
  enter(edit room, cy, "history ann")
  expect told(edit room, cy).lines() == [
    "  The turns that ann has played with this habit:",
    "    Turn 1: on [3H 9D] ann plays 1C and draws",
    "    Turn 3: on [1C 8H] ann plays 8D",
    "    Turn 5: on [8D 7D] ann plays 2H and draws",
  ]
  enter(edit room, bob, "suspect ann after even play high")
  expect told(edit room, bob).lines() == [
    "  You suspect: after an even card, play a high card.",
    "  The turns of ann that would have set it off:",
    "    Turn 3: on [1C 8H] ann plays 8D",
  ]
  expect room == room_under_way()
}

test "a history lists wrong guesses, and starts again with a new habit" {
  var room = room_under_way()
  enter(edit room, bob, "accuse ann after red play lowest")
  enter(edit room, cy, "history ann")
  expect told(edit room, cy).ends_with("  It isn't: after a red card, play the lowest card.")

  enter(edit room, bob, "2D")
  enter(edit room, ann, "3H")
  enter(edit room, bob, "accuse ann {brief_habit}")
  room.mail.clear()
  enter(edit room, cy, "history ann")
  expect told(edit room, cy) == "  The turns that ann has played with this habit:\n    None yet."
}

test "two players play a game to its end" with scenarios {
  with_server(() => {
    expect arrive("ann", "start") == "! Sit down first. Type: join NAME\n"
    seat(["ann"])
    expect send("ann", "start") == "! A game needs at least 2 players. To add one, type: bots 1\n"
    seat(["bob"])
    var players = deal(["ann", "bob"]), screen = send(players[0], "look")
    while not screen.contains("* Game over.") {
      expect send(players[0], suggested_card(screen)).contains("] {players[0]} plays ")
      players.reverse()
      screen = receive(players[0])
    }

    expect screen.contains("    ann: after ") and screen.contains("    bob: after ")
  })
}

test "of those who start a game at once, one deals" with scenarios {
  with_server(() => {
    seat(["p0", "p1", "p2"])
    replies = simulate(only: [], () => tasks.map_index(3, i => send("p{i}", "start")))
    expect replies.count(reply => reply.contains("! A game is already on.")) == 2
    expect replies.all(reply => reply.count(" deals.") == 1)
  })
}
