// A game at one table. Most of these tests stack the deck, so that they can say exactly what each
// member is told. Other files share the helpers that do it.
import tasks
import server/scenarios
import ./commands
import ./helpers { brief_habit, sample_game }
import ./main { with_server }
import ./scenes { arrive, deal, receive, seat, send, suggested_card }

pub const ann = 0
pub const bob = 1
pub const cy = 2

// Seats people in this order at a game that has just been dealt. Each one's client has the number
// of their seat, and any who have no hand are watching.
pub fn room_of(names: [Name], take game: Game) -> Room {
  members = List.filled_by(names.size, at => Member { name: names[at], occupant: :person(at) })
  Room { name: "den", turn_time: 2m, members, game, waiting_since: Clock.monotonic() }
}

// Ann is to play on 3H and 9D, bob is next, and cy is watching.
pub fn sample_room(anns_habit: Str = brief_habit, stock_size: Size = 20) -> Room {
  room_of(["ann", "bob", "cy"], sample_game("4C ".repeat(stock_size), anns_habit))
}

pub fn hand_to_bot(edit room: Room, seat: Size) { room.members[seat].occupant = :bot }

pub fn game_at(room: Room) -> read Game { room.running_game() }

// Carries out a line, and returns the reason if it's refused.
pub fn enter(edit room: Room, client: ClientId, line: Str) -> ignorable Text {
  {
    :at_table(command) = commands.parse(line) else panic("not a table command")
    room.run(client, command, Clock.monotonic())
    ""
  } catch Refusal(refused) {
    refused.reason
  }
}

// Takes the client's letters out of the mail.
pub fn told(edit room: Room, client: ClientId) -> Text {
  text = room.mail.filter(letter => letter.client == client).map(letter => letter.text).join("\n")
  room.mail.retain(letter => letter.client != client)
  text
}

// Each line is typed by the player whose turn it is, and what comes of it is thrown away.
pub fn take_turns(edit room: Room, lines: [Str]) {
  for line in lines {
    expect enter(edit room, room.running_game().board.to_move, line) == ""
  }

  room.mail.clear()
}

test "a move that can't be made is explained" {
  var room = sample_room()
  expect enter(edit room, bob, "2D") == "It's ann's turn."
  expect enter(edit room, cy, "2D").starts_with("You're watching this game.")
  expect enter(edit room, ann, "2D").starts_with("You don't hold that card.")
  expect enter(edit room, ann, "play 11H").starts_with("Type a rank from 1 to 10")
  expect enter(edit room, cy, "start") == "A game is already on."
}

test "the end shows every habit, and a watcher is dealt into the next game" {
  var room = sample_room(stock_size: 1)
  enter(edit room, ann, "1C")
  expect told(edit room, cy).lines()[1..] == [
    "* Game over. The stock is empty, and ann and bob share the throne!",
    "  Cards left: ann 10, bob 10. Under the dye:",
    "    ann: after two red cards, play the lowest card",
    "    bob: after a black card, play an even card",
    "  For another game, type: start",
  ]
  expect enter(edit room, bob, "2D") == "No game is on. Type: start"
  enter(edit room, bob, "start")
  expect told(edit room, cy).contains("Your hand: ")
}

// Ann's habit has bound her on turns 1 and 5, and bob is next.
fn room_under_way() -> Room {
  var room = sample_room()
  take_turns(edit room, ["1C", "8H", "8D", "7D", "2H"])
  room
}

test "a right accusation replays the telltale turns, and only its victim hears the new habit" {
  var room = room_under_way()
  enter(edit room, bob, "accuse ann: has to play her smallest card after two hearts or diamonds")
  expect told(edit room, cy).lines() == [
    "* bob accuses ann: after two hearts or diamonds, play the lowest card.",
    "  AWOOO! ann howls! The habit was: after two red cards, play the lowest card.",
    "  The telltale turns:",
    "    Turn 1: on [3H 9D] ann plays 1C, as the habit demanded",
    "    Turn 5: on [8D 7D] ann plays 2H, as the habit demanded",
    "  ann draws 3 cards and gets a new habit. bob sheds 3.",
    "  Waiting for bob.",
  ]
  expect told(edit room, ann).contains("Your habit: after an odd card, play a high card.")
  expect not told(edit room, bob).contains("play a high card")
}

test "a wrong accusation is answered with turns, and not with the habit" {
  var room = room_under_way()
  enter(edit room, bob, "accuse ann after red play lowest")
  expect told(edit room, cy).lines() == [
    "* bob accuses ann: after a red card, play the lowest card.",
    "  Wrong! That habit would have made ann play another card here:",
    "    Turn 3: on [1C 8H] ann plays 8D",
    "  bob draws 2 cards.",
    "  Waiting for bob.",
  ]
  expect enter(edit room, bob, "accuse ann after red play low")
    .starts_with("You've made your accusation")

  room = room_under_way()
  enter(edit room, bob, "accuse ann after odd play lowest")
  expect told(edit room, cy).lines()[1..4] == [
    "  Wrong! It fits these turns, but by chance or by cunning:",
    "    Turn 1: on [3H 9D] ann plays 1C",
    "    Turn 5: on [8D 7D] ann plays 2H",
  ]
}

test "an accusation that can't be judged costs nothing" {
  var room = room_under_way()
  (line, reason) = each(
    ("accuse ann", "Type: accuse NAME"),
    ("accuse ann after red play purple", "I can't place the word"),
    ("accuse ann after a 10 play higher", "That habit would never rule out a card"),
    ("accuse cy after red play low", "Nobody called cy is in a game here."),
    ("accuse dee after red play low", "Nobody called dee is in a game here."),
    ("accuse bob after red play low", "You can't accuse yourself."),
  )
  expect enter(edit room, bob, line).starts_with(reason)
  expect room == room_under_way()
}

test "a watcher who leaves doesn't disturb the game" {
  var room = sample_room()
  room.leave(cy)
  expect told(edit room, ann) == "* cy leaves."
  expect enter(edit room, ann, "1C") == ""
}

test "anyone can look over a player's turns, or try a guess on them, and nobody else hears" {
  var room = room_under_way()
  enter(edit room, cy, "history ann")
  expect told(edit room, cy).lines() == [
    "  The turns that ann has played with this habit:",
    "    Turn 1: on [3H 9D] ann plays 1C and draws",
    "    Turn 3: on [1C 8H] ann plays 8D",
    "    Turn 5: on [8D 7D] ann plays 2H and draws",
  ]
  enter(edit room, bob, "suspect ann after even play high")
  expect told(edit room, bob).lines() == [
    "  You suspect: after an even card, play a high card.",
    "  The turns of ann that would have set it off:",
    "    Turn 3: on [1C 8H] ann plays 8D",
  ]
  expect room == room_under_way()
}

test "a history lists wrong guesses, and starts again with a new habit" {
  var room = room_under_way()
  enter(edit room, bob, "accuse ann after red play lowest")
  enter(edit room, cy, "history ann")
  expect told(edit room, cy).ends_with("  It isn't: after a red card, play the lowest card.")

  enter(edit room, bob, "2D")
  enter(edit room, ann, "3H")
  enter(edit room, bob, "accuse ann {brief_habit}")
  room.mail.clear()
  enter(edit room, cy, "history ann")
  expect told(edit room, cy) == "  The turns that ann has played with this habit:\n    None yet."
}

test "two players play a game to its end" with scenarios {
  with_server(() => {
    expect arrive("ann", "start") == "! Sit down first. Type: join NAME\n"
    seat(["ann"])
    expect send("ann", "start") == "! A game needs at least 2 players. To add one, type: bots 1\n"
    seat(["bob"])
    var players = deal(["ann", "bob"]), screen = send(players[0], "look")
    while not screen.contains("* Game over.") {
      expect send(players[0], suggested_card(screen)).contains("] {players[0]} plays ")
      players.reverse()
      screen = receive(players[0])
    }

    expect screen.contains("    ann: after ") and screen.contains("    bob: after ")
  })
}

test "of those who start a game at once, one deals" with scenarios {
  with_server(() => {
    seat(["p0", "p1", "p2"])
    replies = simulate(only: [], () => tasks.map_index(3, i => send("p{i}", "start")))
    expect replies.count(reply => reply.contains("! A game is already on.")) == 2
    expect replies.all(reply => reply.count(" deals.") == 1)
  })
}
