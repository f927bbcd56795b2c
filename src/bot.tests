import server/scenarios { wait }
import ./board { Accusation }
import ./cards { Pile }
import ./dealer
import ./helpers { black_after_odd, cards_of, pile_of, stacked_game }
import ./main { with_server }
import ./phrases { describe, parse_habit }
import ./room { Room, ann, bob, enter, hand_to_bot, room_of, take_turns, told }
import ./scenes { arrive, receive, seat, send }

test "a bot avoids a draw unless its habit forces one" {
  habit = parse_habit("after two red cards play lowest")
  (pile, expected) = each(("3S 9D", "8D"), ("3H 9D", "1C"))
  board = Board { pile: pile_of(pile), hand_sizes: [3, 3], stock_size: 9, to_move: 0 }
  expect choose_card(View { board, seat: 0, hand: cards_of("1C 8D 10S"), habit }).text() == expected
}

test "a bot doesn't accuse without evidence" {
  expect choose_accusation(dealer.deal(each(2..=6)).board) is none
}

// Chance alone would be right about once in as many guesses as there are habits.
test "bots finish their games, and are often right when they accuse" {
  var right = 0, wrong = 0
  for round in 0..30 {
    var game = dealer.deal(2 + round % 5)
    while not game.board.is_over() {
      seat = game.board.to_move
      if choose_accusation(game.board) is some((accused, guess)) {
        if game.accuse(seat, accused, guess) is :unmasked(_, _) { right += 1 } else { wrong += 1 }
      } else {
        _ = game.play(seat, choose_card(game.view(seat)))
      }
    }
  }

  expect right >= 40 and right * 2 > wrong
}

// Has seat 1 play enough turns to leave no doubt that it has this habit.
fn Board.show_habit(edit self, habit: Habit) {
  for _ in 0..150 {
    cards = List.filled_by(2 + supposed_hand_size, _ => pack[Random.below(pack_size)])
    @pile = Pile { under: cards[0], top: cards[1] }
    card = choose_card(View { board: self, seat: 1, hand: copy cards[2..], habit })
    @plays.push(Play { turn: @turn(), seat: 1, pile: @pile, card, hand_size: supposed_hand_size })
  }
}

// The accuser then plays, which ends the turn.
fn Board.add_verdict(edit self, accused: Size, guess: Habit, is_right: Bool = false) {
  accuser = 1 - accused
  @accusations.push(Accusation { turn: @turn(), accuser, accused, guess, is_right })
  @plays.push(Play { turn: @turn(), seat: accuser, pile: @pile, card: @pile.top, hand_size: 9 })
}

const synonyms: List<(Text, Text)> = [
  ("red", "non-black"),
  ("black card", "non-heart non-diamond card"),
  ("even", "non-odd"),
  ("an odd card", "a 1 or a 3 or a 5 or a 7 or a 9"),
  ("high card", "above-5 card"),
  ("low card", "below-6 card"),
  ("lowest card", "lowest card below 10"),
  ("highest card", "highest card above 1"),
]

test "a bot rules out just the guesses that mean what failed against a rival's present habit" {
  habit = each(catalog)
  words = describe(habit)
  guesses =
    synonyms.map(((word, synonym)) => words.replace(word, synonym)).filter(it => it != words)
  expect not guesses.is_empty()
  rare_condition = parse_habit("after a 10 of spades or a 1 of hearts play odd").condition
  for wording in guesses + [words] {
    guess = parse_habit(wording)
    var board = Board { pile: pile_of("3S 9D"), hand_sizes: [9, 9], stock_size: 9, to_move: 0 }

    // Neither a wider guess nor one against somebody else rules it out.
    board.add_verdict(1, Habit { ..habit, condition: habit.condition + rare_condition })
    board.add_verdict(0, guess)
    board.show_habit(habit)
    expect choose_accusation(board) == (1, habit)

    board.add_verdict(1, guess)
    expect choose_accusation(board) != (1, habit)

    board.add_verdict(1, parse_habit("after a 9 play higher"), is_right: true)
    board.show_habit(habit)
    expect choose_accusation(board) == (1, habit)
  }
}

// A bot studies a rival at random, so this has it move at many copies of the table.
fn Room.might_announce(self, text: Str) -> Bool {
  for _ in 0..40 {
    var room = copy self
    room.move_for_player(Clock.monotonic())
    if told(edit room, ann).contains(text) { return true }
  }

  false
}

test "a bot doesn't repeat a wrong guess that ann made in other words" {
  game = stacked_game(
    ["2H 7H 4S 9S 8D 3D 6C 1C 9D", "5S 3C 8S 2S 9C 7S 2C 6C 5C", "7C ".repeat(9)],
    ["after a 10 play even", "after two red cards, play an odd card", black_after_odd],
    "5H 7C",
    "4C ".repeat(40),
  )
  var room = room_of(["ann", "bob", "lion"], game)

  // Bob follows a black card, and plays an odd one after each red card.
  take_turns(edit room, "2H 5S 7C  7H 3C 7C  4S 8S 7C  9S 2S 7C  8D 9C 7C  3D 7S 7C".words().list())
  hand_to_bot(edit room, 2)

  is_ann_first = each(false, true)
  if is_ann_first {
    enter(edit room, ann, "accuse bob after a non-black card play an odd card")
    expect told(edit room, ann).contains("Wrong!")
  }

  expect enter(edit room, ann, "9D") == "" and enter(edit room, bob, "5C") == ""
  expect room.might_announce("lion accuses bob: after a red card, play an odd card.")
    != is_ann_first
}

test "one person can fill a table with bots, and they play a game out" with scenarios {
  with_server(() => {
    seat(["wolf"])
    expect send("wolf", "bots 6") == "! There's room for 5 bots.\n"
    expect send("wolf", "bots 5")
      .ends_with("wolf, lion (bot), tiger (bot), monkey (bot), crow (bot), hare (bot).\n")
    expect send("wolf", "bots 1") == "* wolf asks for 1 bot. At table den: wolf, lion (bot).\n"
    _ = send("wolf", "start")
    expect send("wolf", "bots 2") == "! Bots can only come and go between games.\n"
    wait(15m)
    screen = receive("wolf")
    expect screen.contains("* Game over.") and not screen.contains("wolf accuses")
  })
}

test "bots keep their places and names until they're dismissed" with scenarios {
  with_server(() => {
    _ = send("ann", "join ann\nbots 5")
    expect arrive("bob", "join bob") == "! That table is full. Try: join bob TABLE\n"
    expect send("bob", "join tiger") == "! Somebody at that table is already called tiger.\n"
    expect send("ann", "bots 0") == "* ann asks for 0 bots. At table den: ann.\n"
    expect send("bob", "join bob").starts_with("* bob sits down. At table den: ann, bob.\n")
  })
}
