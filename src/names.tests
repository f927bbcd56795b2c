// What a name may be, and whom it reaches.
import tasks
import server/scenarios
import ./commands { Name }
import ./game { View }
import ./helpers { black_after_odd, brief_habit, odd_after_low, red_after_high, stacked_game }
import ./main { with_server }
import ./phrases { parse_habit }
import ./room { Room, ann, enter, game_at, room_of, take_turns, told }
import ./scenes { arrive, send }

test "the name of a player or a table holds 12 letters or digits, in either case" with scenarios {
  with_server(() => {
    expect arrive("ann", "leave") == "! Sit down first. Type: join NAME\n"
    for line in ["join abcdefghijklm", "join ann abcdefghijklm"] {
      expect send("ann", line) == "! A name is 1 to 12 letters or digits.\n"
    }

    expect send("ann", "join ABCDEFGHIJKL Attic2")
      .starts_with("* abcdefghijkl sits down. At table attic2: abcdefghijkl.\n")
  })
}

test "of those who ask for one name at once, one gets it" with scenarios {
  with_server(() => {
    replies = simulate(only: [], () => tasks.map_index(3, i => send("client-{i}", "join ann")))
    expect replies.count(reply => reply.contains("ann sits down")) == 1
    expect replies.count(reply => reply.contains("already called ann")) == 2
  })
}

const habits_by_seat: List<Text> = [black_after_odd, red_after_high, odd_after_low]

// Each player has played once, and it's the last one's turn.
fn room_after_a_round(names: [Name]) -> Room {
  hands: List<Text> = ["2C ".repeat(6), "3D ".repeat(6), "9S ".repeat(6)]
  game = stacked_game(hands, habits_by_seat, "5H 7C", "4C ".repeat(40), first_seat: 2)
  var room = room_of(names, game)
  take_turns(edit room, ["9S", "2C", "3D"])
  room
}

// Has the last player look up the named one and unmask them, and checks that it's the one in
// `seat`.
fn Room.expect_name_reaches(edit self, name: Name, seat: Size) {
  turn = ["Turn 2: on [7C 9S] {name} plays 2C", "Turn 3: on [9S 2C] {name} plays 3D"][seat]
  for line in ["history {name}", "suspect {name} always plays odd"] {
    enter(edit self, 2, line)
    expect told(edit self, 2).lines().filter(heard => heard.contains("Turn "))
      == ["    {turn} and draws"]
  }

  bystander = game_at(self).view(1 - seat)
  enter(edit self, 2, "accuse {name} {habits_by_seat[seat]}")
  expect told(edit self, 2).contains("AWOOO! {name} howls!")
  expect game_at(self).view(seat).habit != parse_habit(habits_by_seat[seat])
  expect game_at(self).view(1 - seat) == View { ..bystander, board: game_at(self).board }
}

test "ann is ann, and not anna" {
  var room = room_after_a_round(["anna", "ann", "bob"])
  expect enter(edit room, 2, "history an") == "Nobody called an is in a game here."
  room.expect_name_reaches("ann", 1)
}

// With so few letters, one name is often a part of another.
const alike_names: List<Name> = ["a", "aa", "ab", "ba", "aba", "a1", "a01"]

test "a typed name reaches the player with exactly that name, and nobody else" {
  first = each(alike_names)
  second = each(alike_names)
  if first == second { return }
  names: List<Name> = [first, second, "cy"]
  for name in alike_names {
    var room = room_after_a_round(names)
    if names.find(name) is some(seat) {
      room.expect_name_reaches(name, seat)
    } else {
      for line in [
        "history {name}",
        "suspect {name} {brief_habit}",
        "accuse {name} {brief_habit}",
      ] {
        expect enter(edit room, 2, line) == "Nobody called {name} is in a game here."
      }
    }
  }
}

test "a kick reaches the person with exactly that name, and leaves the game as it was" {
  first = each(alike_names)
  second = each(alike_names)
  if first == second { return }
  before = room_after_a_round([first, second, "cy"])
  for name in alike_names {
    var room = copy before
    expect (enter(edit room, 0, "kick {name}") == "") == (name == second)
    expect room.people() == if name == second { [0, 2] } else { [0, 1, 2] }
    expect game_at(room) == game_at(before)
  }
}
