// These tests stack the deck, so that they can say exactly what each member is told.
import ./cards { list_cards }
import ./commands
import ./helpers {
  black_after_odd, brief_habit, cards_of, odd_after_low, red_after_high, sample_game, stacked_game,
}
import ./phrases { describe }

pub const ann = 0
pub const bob = 1
pub const cy = 2

// Seats people in this order at a game that has just been dealt. Each one's client has the number
// of their seat, and any who have no hand are watching.
pub fn room_of(names: [Name], take game: Game) -> Room {
  members = List.filled_by(names.size, at => Member { name: names[at], occupant: :person(at) })
  Room { name: "den", turn_time: 2m, members, game, waiting_since: Clock.monotonic() }
}

// Ann is to play on 3H and 9D, bob is next, and cy is watching.
pub fn sample_room(anns_habit: Str = brief_habit, stock_size: Size = 20) -> Room {
  room_of(["ann", "bob", "cy"], sample_game("4C ".repeat(stock_size), anns_habit))
}

pub fn game_at(room: Room) -> read Game { room.running_game() }

// Carries out a line, and returns the reason if it's refused.
pub fn enter(edit room: Room, client: ClientId, line: Str) -> ignorable Text {
  {
    :at_table(command) = commands.parse(line) else panic("not a table command")
    room.run(client, command, Clock.monotonic())
    ""
  } catch Refusal(refused) {
    refused.reason
  }
}

// Takes the client's letters out of the mail.
pub fn told(edit room: Room, client: ClientId) -> Text {
  text = room.mail.filter(letter => letter.client == client).map(letter => letter.text).join("\n")
  room.mail.retain(letter => letter.client != client)
  text
}

// Each line is typed by the player whose turn it is, and what comes of it is thrown away.
pub fn take_turns(edit room: Room, lines: [Str]) {
  for line in lines {
    expect enter(edit room, room.running_game().board.to_move, line) == ""
  }

  room.mail.clear()
}

test "a player is shown their own secrets, and a watcher none" {
  var room = sample_room()
  for client in [ann, bob, cy] { enter(edit room, client, "look") }
  expect told(edit room, ann) == """
    > Your turn. Pile: [3H 9D]. Cards: ann 10, bob 10. Stock: 20.
      Your habit: after two red cards, play the lowest card.
      Your hand: 1C 2H 3H 4H 5H 6H 7H 8D 9H 10H
      The urge is on you! You must play: 1C
      You can't match 9D, so you'll draw.
    """
  expect told(edit room, bob).lines() == [
    "  Pile: [3H 9D]. Cards: ann 10, bob 10. Stock: 20.",
    "  Your habit: after a black card, play an even card.",
    "  Your hand: 1S 2D 3D 4D 5D 6D 7D 8H 9S 10S",
    "  Waiting for ann.",
  ]
  expect told(edit room, cy).lines() == [
    "  Pile: [3H 9D]. Cards: ann 10, bob 10. Stock: 20.",
    "  You're watching until the next deal.",
    "  Waiting for ann.",
  ]
}

test "the others are told the same of a forced play as of a free one" {
  var forced = sample_room(), free = sample_room("after a black card play high")
  expect enter(edit forced, ann, "8d")
    == "You can't help yourself. You must play: 1C (nobody saw that)"
  expect forced.mail == []
  enter(edit forced, ann, "play 1C")
  enter(edit free, ann, "1c")
  expect told(edit forced, bob) == told(edit free, bob)
  expect told(edit forced, cy)
    == "* Turn 1: on [3H 9D] ann plays 1C and draws. 10 cards left.\n  Waiting for bob."
  expect told(edit free, cy)
    == "* Turn 1: on [3H 9D] ann plays 1C and draws. 10 cards left.\n  Waiting for bob."
}

test "a move that can't be made is explained" {
  var room = sample_room()
  expect enter(edit room, bob, "2D") == "It's ann's turn."
  expect enter(edit room, cy, "2D").starts_with("You're watching this game.")
  expect enter(edit room, ann, "2D").starts_with("You don't hold that card.")
  expect enter(edit room, ann, "play 11H").starts_with("Type a rank from 1 to 10")
  expect enter(edit room, cy, "start") == "A game is already on."
}

test "the end shows every habit, and a watcher is dealt into the next game" {
  var room = sample_room(stock_size: 1)
  enter(edit room, ann, "1C")
  expect told(edit room, cy).lines()[1..] == [
    "* Game over. The stock is empty, and ann and bob share the throne!",
    "  Cards left: ann 10, bob 10. Under the dye:",
    "    ann: after two red cards, play the lowest card",
    "    bob: after a black card, play an even card",
    "  For another game, type: start",
  ]
  expect enter(edit room, bob, "2D") == "No game is on. Type: start"
  enter(edit room, bob, "start")
  expect told(edit room, cy).contains("Your hand: ")
}

// Ann's habit has bound her on turns 1 and 5, and bob is next.
fn room_under_way() -> Room {
  var room = sample_room()
  take_turns(edit room, ["1C", "8H", "8D", "7D", "2H"])
  room
}

test "a right accusation replays the telltale turns, and only its victim hears the new habit" {
  var room = room_under_way()
  enter(edit room, bob, "accuse ann: has to play her smallest card after two hearts or diamonds")
  expect told(edit room, cy).lines() == [
    "* bob accuses ann: after two hearts or diamonds, play the lowest card.",
    "  AWOOO! ann howls! The habit was: after two red cards, play the lowest card.",
    "  The telltale turns:",
    "    Turn 1: on [3H 9D] ann plays 1C, as the habit demanded",
    "    Turn 5: on [8D 7D] ann plays 2H, as the habit demanded",
    "  ann draws 3 cards and gets a new habit. bob sheds 3.",
    "  Waiting for bob.",
  ]
  expect told(edit room, ann).contains("Your habit: after an odd card, play a high card.")
  expect not told(edit room, bob).contains("play a high card")
}

test "a wrong accusation is answered with turns, and not with the habit" {
  var room = room_under_way()
  enter(edit room, bob, "accuse ann after red play lowest")
  expect told(edit room, cy).lines() == [
    "* bob accuses ann: after a red card, play the lowest card.",
    "  Wrong! That habit would have made ann play another card here:",
    "    Turn 3: on [1C 8H] ann plays 8D",
    "  bob draws 2 cards.",
    "  Waiting for bob.",
  ]
  expect enter(edit room, bob, "accuse ann after red play low")
    .starts_with("You've made your accusation")

  room = room_under_way()
  enter(edit room, bob, "accuse ann after odd play lowest")
  expect told(edit room, cy).lines()[1..4] == [
    "  Wrong! It fits these turns, but by chance or by cunning:",
    "    Turn 1: on [3H 9D] ann plays 1C",
    "    Turn 5: on [8D 7D] ann plays 2H",
  ]
}

test "an accusation that can't be judged costs nothing" {
  var room = room_under_way()
  (line, reason) = each(
    ("accuse ann", "Type: accuse NAME"),
    ("accuse ann after red play purple", "I can't place the word"),
    ("accuse ann after a 10 play higher", "That habit would never rule out a card"),
    ("accuse cy after red play low", "Nobody called cy is in a game here."),
    ("accuse dee after red play low", "Nobody called dee is in a game here."),
    ("accuse bob after red play low", "You can't accuse yourself."),
  )
  expect enter(edit room, bob, line).starts_with(reason)
  expect room == room_under_way()
}

const lion = 1

// Lion has played on [5H 9H] and on [7C 2H], and it's ann's turn. He holds only sevens of clubs,
// which any habit lets him play.
fn room_with_lion(lions_habit: Str) -> Room {
  game = stacked_game(
    ["2H 3D 4D 5D 6D 7D", "7C ".repeat(6)],
    ["after a 10 play even", lions_habit],
    "5H 9H",
    "7C ".repeat(20),
    first_seat: lion,
  )
  var room = room_of(["ann", "lion"], game)
  take_turns(edit room, ["7C", "2H", "7C"])
  room
}

type Outcome = right | wrong | refused

// Has ann accuse lion, and checks that she pays for a wrong guess and for nothing else.
fn Room.accuse_lion(edit self, guess: Str) -> Outcome {
  before = copy self
  if enter(edit self, ann, "accuse lion {guess}") != "" {
    expect self == before
    return :refused
  }

  is_right = told(edit self, lion).contains("AWOOO!")
  drawn = @running_game().board.hand_sizes[ann] - before.running_game().board.hand_sizes[ann]
  expect drawn == if is_right { -3 } else { 2 }
  if is_right { :right } else { :wrong }
}

fn outcome_of(lions_habit: Str, guess: Str) -> Outcome {
  var room = room_with_lion(lions_habit)
  room.accuse_lion(guess)
}

test outcome_of {
  // Counts in digits
  brief_habit, "after 2 red cards play the lowest card"                      => :right
  brief_habit, "plays lowest after 2 reds"                                   => :right
  brief_habit, "after a red 2 play lowest"                                   => :wrong
  black_after_odd, "after 1 odd card play 1 black card"                      => :right
  black_after_odd, "after 2 odd cards play black"                            => :wrong
  black_after_odd, "after 3 odd cards play black"                            => :refused
  black_after_odd, "after odd play 2 black cards"                            => :refused

  // A count in digits, and then one in words
  black_after_odd, "after 1 or two odd cards play black"                     => :refused

  // A rank in words
  brief_habit, "after two of hearts or diamonds play lowest"                 => :refused
  black_after_odd, "after odd play a one of clubs or a one of spades"        => :refused

  // A rank and all beyond it
  red_after_high, "after a 6 or higher play a red card"                      => :right
  red_after_high, "after 6 and bigger play red"                              => :right
  red_after_high, "after a red 6 or higher or a black 6 or higher play red"  => :right
  red_after_high, "after a 7 or higher play red"                             => :wrong
  odd_after_low, "after a 5 or lower play an odd card"                       => :right
  odd_after_low, "after a lower card or a 5 play odd"                        => :wrong

  // Near misses of that
  red_after_high, "after a 6 and any higher card play red"                   => :refused
  red_after_high, "after a 6 card and higher play red"                       => :refused
  odd_after_low, "after 5s and the smaller ones play odd"                    => :refused
  red_after_high, "after a card above 5 to a 10 play red"                    => :refused
  red_after_high, "after over 5-10 play red"                                 => :refused

  // Two cards, of which only one is described
  brief_habit, "after two cards, one red, play lowest"                       => :refused
  brief_habit, "after two cards that have a red card play lowest"            => :refused
  black_after_odd, "after an odd card and any card play black"               => :refused
  black_after_odd, "after an odd card, a card, play black"                   => :refused

  // A word that could cover both sides of an "or"
  black_after_odd, "after a red or black odd card play black"                => :refused
  black_after_odd, "after a red odd card or a black odd card play black"     => :right
  brief_habit, "after two cards that are a heart or a diamond play lowest"   => :refused
  brief_habit, "after two cards that are hearts or diamonds play lowest"     => :right
  brief_habit, "after two reds play the lowest card or an even card"         => :refused
  brief_habit, "after two reds play the lowest red card or the black cards"  => :refused
  brief_habit, "after two red cards of the same suit or a different suit play lowest" => :refused
  black_after_odd, "after an odd card that is a red card or a black card play black" => :refused
  black_after_odd, "after a red card or a black card that is odd play black" => :refused
  red_after_high, "after a red card or a black card above 5 play red"        => :refused
}

test "a not that could reach past an or is refused, and can be reworded on the same turn" {
  var room = room_with_lion("after an even card play a red card")
  expect room.accuse_lion("after an even card play a card that is not a club or a spade")
    == :refused
  expect room.accuse_lion("after an even card play not a club and not a spade") == :right
}

test "a word that's said twice of one card is refused, and can be reworded on the same turn" {
  var room = room_with_lion("after two red cards play an even card")
  expect room.accuse_lion("after red, red play an even card") == :refused
  expect room.accuse_lion("after red and red play even") == :refused
  expect room.accuse_lion("after two red cards play even") == :right
}

test "their high card is refused, and can be reworded on the same turn" {
  var room = room_with_lion("after a red card, play the highest card")
  expect room.accuse_lion("after a red card plays their high card") == :refused
  expect room.accuse_lion("after a red card play the big one") == :refused
  expect room.accuse_lion("after a red card play the higher card") == :refused
  expect room.accuse_lion("after a red card plays their highest card") == :right
}

test "my red card is refused, and can be reworded on the same turn" {
  var room = room_with_lion("after a red card, play an odd card")
  expect room.accuse_lion("after my red card play an odd card") == :refused
  expect enter(edit room, ann, "suspect lion plays an odd card after their red card")
    .contains("This wording works")
  expect room.mail == []
  expect room.accuse_lion("after a red card they play an odd card") == :right
}

test "a guess that fits no form is refused in private, and can be reworded on the same turn" {
  guess = each(
    "after the cards are red play the lowest card",
    "after he has a red card play an odd card",
    "after an odd card, and he has a red card, he must play a red card",
    "after you play an odd card, red",
    "after a card, of the odd cards he has, play the lowest",
    "after 2 are red play the lowest card",
    "after 2 red cards, not 1, play the lowest card",
    "after 1 red card, not 2, play the lowest card",
    "after 1 red card or 2, play the lowest card",
    "after a card over 5 - 10 play a red card",
    "after a card above 5..10 play a red card",
    "after one to 5 play a red card",
    "after a card higher that 5 play a red card",
    "after a non-heart-or-diamond play the lowest card",
  )
  habit = each(brief_habit, red_after_high)
  var room = room_with_lion(habit)
  expect enter(edit room, ann, "{each("accuse", "suspect")} lion {guess}")
    .contains("This wording works")
  expect room == room_with_lion(habit)
  expect room.accuse_lion(habit) == :right
}

test "everyday wordings of a habit are judged right" {
  (habit, guess) = each(
    (brief_habit, "after two red ones play their lowest"),
    (brief_habit, "after two cards that are red play the lowest card they have"),
    (brief_habit, "after 2 reds he must play the lowest of his cards"),
    (red_after_high, "After a high one, they play a red card."),
    (red_after_high, "after a card that is 6 or higher play one of their red cards"),
    (red_after_high, "after 6 or 7 or 8 or 9 or 10 play hearts or diamonds"),
    (red_after_high, "plays a heart or a diamond after a card above 5"),
  )
  expect outcome_of(habit, guess) == :right
}

test "a high card with only one reading is still read" {
  (words, shown) = each(
    ("after a red card play a high card", "after a red card, play a high card"),
    ("after the high card play their lowest card", "after a high card, play the lowest card"),
    (
      "after a red card play the lowest of their high cards",
      "after a red card, play the lowest high card",
    ),
  )
  var room = room_with_lion(brief_habit)
  enter(edit room, ann, "suspect lion {words}")
  expect told(edit room, ann).starts_with("  You suspect: {shown}.\n")
}

test "a suspicion tells two hearts from the 2 of hearts" {
  var room = room_with_lion(brief_habit)
  enter(edit room, ann, "suspect lion after 2 hearts play low")
  expect told(edit room, ann).lines() == [
    "  You suspect: after two hearts, play a low card.",
    "  The turns of lion that would have set it off:",
    "    Turn 1: on [5H 9H] lion plays 7C and draws",
  ]
  enter(edit room, ann, "suspect lion after a 2 of hearts play low")
  expect told(edit room, ann).lines()[2..] == ["    Turn 3: on [7C 2H] lion plays 7C and draws"]
}

test "a player who runs out of time is played for, and has short turns until they're back" {
  var room = sample_room()
  now = Clock.monotonic()
  expect not room.is_overdue(now + 119s) and room.is_overdue(now + 2m)
  room.move_for_player(now)
  expect told(edit room, cy).lines()[..2] == [
    "* ann is out of time, so the server picks a card.",
    "* Turn 1: on [3H 9D] ann plays 1C and draws. 10 cards left.",
  ]

  enter(edit room, bob, "8H")
  expect not room.is_overdue(now + 9s) and room.is_overdue(now + 10s)
  enter(edit room, ann, "look")
  expect not room.is_overdue(now + 119s) and room.is_overdue(now + 2m)
}

test "a stand-in finishes a leaver's game, and then gives up the seat" {
  var room = sample_room(stock_size: 1)
  room.leave(ann)
  expect told(edit room, bob).lines() == [
    "* ann leaves. A stand-in plays on, with the same cards and habit.",
    "* bob is now the host.",
  ]
  expect room.join(3, "ann", Clock.monotonic()) fails Refusal { .. }
  expect room.is_overdue(Clock.monotonic() + bot_pause)
  room.move_for_player(Clock.monotonic())
  expect told(edit room, bob).contains("Game over.") and told(edit room, ann) == ""
  expect room.names() == ["bob", "cy"]
  expect not room.is_overdue(Clock.monotonic() + 1h)
}

test "a watcher who leaves doesn't disturb the game" {
  var room = sample_room()
  room.leave(cy)
  expect told(edit room, ann) == "* cy leaves."
  expect enter(edit room, ann, "1C") == ""
}

test "anyone can look over a player's turns, or try a guess on them, and nobody else hears" {
  var room = room_under_way()
  enter(edit room, cy, "history ann")
  expect told(edit room, cy).lines() == [
    "  The turns that ann has played with this habit:",
    "    Turn 1: on [3H 9D] ann plays 1C and draws",
    "    Turn 3: on [1C 8H] ann plays 8D",
    "    Turn 5: on [8D 7D] ann plays 2H and draws",
  ]
  enter(edit room, bob, "suspect ann after even play high")
  expect told(edit room, bob).lines() == [
    "  You suspect: after an even card, play a high card.",
    "  The turns of ann that would have set it off:",
    "    Turn 3: on [1C 8H] ann plays 8D",
  ]
  expect room == room_under_way()
}

test "a history lists wrong guesses, and starts again with a new habit" {
  var room = room_under_way()
  enter(edit room, bob, "accuse ann after red play lowest")
  enter(edit room, cy, "history ann")
  expect told(edit room, cy).ends_with("  It isn't: after a red card, play the lowest card.")

  enter(edit room, bob, "2D")
  enter(edit room, ann, "3H")
  enter(edit room, bob, "accuse ann {brief_habit}")
  room.mail.clear()
  enter(edit room, cy, "history ann")
  expect told(edit room, cy) == "  The turns that ann has played with this habit:\n    None yet."
}

test "what the others can look up doesn't show whether a play was forced" {
  var forced = sample_room(), free = sample_room("after a black card play high")
  for (client, line) in [
    (ann, "1C"),
    (bob, "look"),
    (bob, "history ann"),
    (bob, "suspect ann {brief_habit}"),
  ] {
    expect enter(edit forced, client, line) == "" and enter(edit free, client, line) == ""
  }

  expect told(edit forced, bob) == told(edit free, bob)
}

// A bot studies a rival at random, so this has it move at many copies of the table.
fn Room.might_announce(self, text: Str) -> Bool {
  for _ in 0..40 {
    var room = copy self
    room.move_for_player(Clock.monotonic())
    if told(edit room, ann).contains(text) { return true }
  }

  false
}

test "a bot doesn't repeat a wrong guess that ann made in other words" {
  game = stacked_game(
    ["2H 7H 4S 9S 8D 3D 6C 1C 9D", "5S 3C 8S 2S 9C 7S 2C 6C 5C", "7C ".repeat(9)],
    ["after a 10 play even", "after two red cards, play an odd card", black_after_odd],
    "5H 7C",
    "4C ".repeat(40),
  )
  var room = room_of(["ann", "bob", "lion"], game)
  room.members[2].occupant = :bot

  // Bob follows a black card, and plays an odd one after each red card.
  for turn, card in cards_of("2H 5S 7C  7H 3C 7C  4S 8S 7C  9S 2S 7C  8D 9C 7C  3D 7S 7C") {
    room.play(turn % 3, card)
  }

  is_ann_first = each(false, true)
  if is_ann_first {
    enter(edit room, ann, "accuse bob after a non-black card play an odd card")
    expect told(edit room, ann).contains("Wrong!")
  }

  expect enter(edit room, ann, "9D") == "" and enter(edit room, bob, "5C") == ""
  expect room.might_announce("lion accuses bob: after a red card, play an odd card.")
    != is_ann_first
}

type Visitor = Int where 0 <= it <= 3

type Step =
  | come_or_go(Visitor)
  | cut_off(Visitor)
  | take_seat(Visitor, previous: Visitor)
  | kick(Visitor, subject: Visitor)
  | ask_for_bots(Visitor, count: Visitor)
  | start(Visitor)
  | try_card(Visitor, position: u8)
  | accuse(Visitor, accused: Visitor, habit: u8)
  | look_around(Visitor, subject: Visitor)
  | let_time_pass(moves: u8)

const visitor_names: List<Name> = ["ann", "bob", "cy", "lion"]

fn Room.has(self, client: ClientId) -> Bool {
  @members.any(member => member.occupant == :person(client))
}

// A secret is only ever in a letter to its owner, and is the owner's own.
fn Room.expect_secrets_kept(edit self) {
  for letter in @take_mail() {
    for line in letter.text.lines() {
      if line.strip_prefix("  Your hand: ") is some(hand) {
        expect hand == list_cards(@running_game().view(@seat_of(letter.client)).hand)
      }

      if line.strip_prefix("  Your habit: ") is some(habit) {
        expect habit == "{describe(@running_game().view(@seat_of(letter.client)).habit)}."
      }

      if line.contains("Under the dye") { expect @game is none }
    }
  }
}

fn Room.try_line(edit self, client: ClientId, line: Str) {
  if not @has(client) { return }
  before = copy self
  if enter(edit self, client, line) != "" { self = before }  // as the lobby drops a refused change
  @expect_secrets_kept()
}

test "whatever people do, each sees only their own secrets, and the game can end" (
  steps: List<Step>,
) {
  var room = sample_room()
  for step in steps {
    match step {
      :come_or_go(client) => {
        if room.has(client) {
          room.leave(client)
        } else {
          room.join(client, visitor_names[client], Clock.monotonic()) catch _ {}
        }

        room.expect_secrets_kept()
      }
      :cut_off(client) => if room.has(client) {
        room.hold_seat(client, Clock.monotonic())
        room.expect_secrets_kept()
      }
      :take_seat(client, previous) => if room.has(previous) and not room.has(client) {
        room.rejoin(client, previous, Clock.monotonic())
        room.expect_secrets_kept()
      }
      :kick(client, subject) => room.try_line(client, "kick {visitor_names[subject]}")
      :ask_for_bots(client, count) => room.try_line(client, "bots {count}")
      :start(client) => room.try_line(client, "start")
      :try_card(client, position) => room.try_line(client, cards.pack[position % 40].text())
      :accuse(client, accused, habit) => {
        room.try_line(
          client,
          "accuse {visitor_names[accused]} {describe(dealer.catalog[habit % 40])}",
        )
      }
      :look_around(client, subject) => {
        room.try_line(client, "look")
        room.try_line(client, "history {visitor_names[subject]}")
      }
      :let_time_pass(moves) => room.run_clock(moves % 16)
    }
  }

  // With nobody connected the game would stand still, so somebody watches, even at a full table.
  if not room.is_attended() {
    room.members.push(Member { name: "dee", occupant: :person(4) })
  }

  room.run_clock(500)
  expect room.game is none
}

fn Room.run_clock(edit self, max_moves: Int) {
  for _ in 0..max_moves {
    if not @is_overdue(Clock.monotonic() + 2m) { return }
    @move_for_player(Clock.monotonic())
    @expect_secrets_kept()
  }
}

// What `look` shows is proved not to depend on anyone else's secrets.
test "a deal tells each player only what a look would" {
  var room = Room("den", 2m)
  for client in [ann, bob, cy] { room.join(client, visitor_names[client], Clock.monotonic()) }
  enter(edit room, ann, "bots {each(0..=3)}")
  room.mail.clear()
  enter(edit room, bob, "start")
  for client in [ann, bob, cy] {
    at_deal = told(edit room, client)
    enter(edit room, client, "look")
    expect at_deal == "* bob deals. Each of you has a habit to hide.\n{told(edit room, client)}"
  }
}
