// The marks with which `suspect` shows that a turn rules a guess out.
import ./helpers { brief_habit, stacked_game }
import ./room { ClientId, Room, ann, bob, cy, enter, room_of, take_turns, told }

pub const anns_dealt_habit = "after a high card play an odd card"
const black_after_red = "after a red card play a black card"
const lowest_after_even = "after an even card play the lowest card"
const mixed_hand = "3H 9S 9C 2S 3D 7D 5H 8H"
const red_hand = "3H 7D 3D 5H 8H 6D 9H 4D"
const marked_turn_2 = "    Turn 2: on [4C 4H] bob plays 3H, which rules it out"
const unmarked_turn_2 = "    Turn 2: on [4C 4H] bob plays 3H"
const ruled_out = "  So that isn't bob's habit."

// Ann has played turn 1, which leaves [4C 4H], and cy is watching. The first cards to be drawn are
// `draws`, in order.
fn room_at_turn_2(bobs_hand: Str, draws: Str = "") -> Room {
  game = stacked_game(
    ["4H 3S 7S 9D 5S 5D 1H 1C", bobs_hand],
    [anns_dealt_habit, "after two black cards play an even card"],
    "6C 4C",
    "10D ".repeat(20) + draws.words().list().reversed().join(" "),
    spare_habit: "after a 10 play odd",
  )
  var room = room_of(["ann", "bob", "cy"], game)
  take_turns(edit room, ["4H"])
  room
}

// What follows the heading when the client tries a guess on bob. Nothing else may come of that.
fn Room.suspect_bob(self, client: ClientId, guess: Str) -> List<Text> {
  var room = copy self
  expect enter(edit room, client, "suspect bob {guess}") == ""
  reply = told(edit room, client)
  expect room == self
  reply.lines()[2..].map(line => copy line)
}

fn room_with_a_mark() -> Room {
  var room = room_at_turn_2(mixed_hand)
  take_turns(edit room, ["3H", "3S", "9S"])
  room
}

test "a suspicion marks the turn that rules it out" {
  var room = room_with_a_mark()
  enter(edit room, ann, "suspect bob after a red card play a black card")
  expect told(edit room, ann).lines() == [
    "  You suspect: after a red card, play a black card.",
    "  The turns of bob that would have set it off:",
    "    Turn 2: on [4C 4H] bob plays 3H, which rules it out",
    "  So that isn't bob's habit.",
  ]
}

test "marks go by meaning, reach a watcher too, and change nothing" {
  var room = room_with_a_mark()
  asker = each(ann, cy)
  enter(edit room, asker, "suspect bob plays a club or a spade after a non-black card")
  expect told(edit room, asker).lines()[1..]
    == ["  The turns of bob that would have set it off:", marked_turn_2, ruled_out]
  expect room == room_with_a_mark()
  enter(edit room, ann, "history bob")
  expect told(edit room, ann).lines()[1..]
    == [unmarked_turn_2, "    Turn 4: on [3H 3S] bob plays 9S"]
  expect enter(edit room, ann, "accuse bob {black_after_red}") == ""
}

test "a turn that obeyed the guess has no mark" {
  var room = room_with_a_mark()
  take_turns(edit room, ["9D", "9C"])
  expect room.suspect_bob(ann, black_after_red)
    == [marked_turn_2, "    Turn 6: on [9S 9D] bob plays 9C", ruled_out]
}

test "a lower card rules out the lowest, and a tie doesn't" {
  var room = room_at_turn_2(mixed_hand)
  take_turns(edit room, ["3H", "3S", "2S"])
  expect room.suspect_bob(ann, lowest_after_even) == [marked_turn_2, ruled_out]

  room = room_at_turn_2(red_hand)
  take_turns(edit room, ["3H", "3S", "3D"])
  expect room.suspect_bob(ann, lowest_after_even) == [unmarked_turn_2]
}

test "a card that was drawn for not matching rules nothing out" {
  var room = room_at_turn_2(red_hand, draws: "9S")
  take_turns(edit room, ["7D", "7S", "9S"])
  expect room.suspect_bob(ann, black_after_red) == ["    Turn 2: on [4C 4H] bob plays 7D and draws"]
}

test "a card that was drawn for a wrong accusation rules nothing out" {
  var room = room_at_turn_2(red_hand, draws: "9S 1D")
  take_turns(edit room, ["3H", "3S", "accuse ann {brief_habit}", "9S"])
  expect room.suspect_bob(ann, black_after_red) == [unmarked_turn_2]
}

test "marks end with the habit" {
  var room = room_with_a_mark()
  take_turns(edit room, ["accuse bob after two black cards play an even card"])
  expect room.suspect_bob(ann, black_after_red) == ["    None yet."]
}

test "a suspicion can't be used to search a rival's hand" {
  var room = room_at_turn_2(each(mixed_hand, red_hand))
  take_turns(edit room, ["3H"])
  guess = each(black_after_red, lowest_after_even, "always plays a 9 of spades")
  expect room.suspect_bob(each(ann, cy), guess) == [unmarked_turn_2]
}

test "a turn is marked once more cards tell against it than could have been drawn" {
  var room = room_at_turn_2(mixed_hand)
  take_turns(edit room, ["7D", "7S", "9S"])
  expect room.suspect_bob(ann, black_after_red) == ["    Turn 2: on [4C 4H] bob plays 7D and draws"]
  take_turns(edit room, ["9D", "9C"])
  expect room.suspect_bob(ann, black_after_red) == [
    "    Turn 2: on [4C 4H] bob plays 7D and draws, which rules it out",
    "    Turn 6: on [9S 9D] bob plays 9C",
    ruled_out,
  ]
}

test "a drawn card that has been shed excuses nothing" {
  var room = room_at_turn_2(mixed_hand)
  take_turns(edit room, ["7D", "7S", "accuse ann {anns_dealt_habit}", "9S"])
  expect room.suspect_bob(ann, black_after_red)
    == ["    Turn 2: on [4C 4H] bob plays 7D and draws, which rules it out", ruled_out]
}

test "a wrong accusation's replay marks a turn, for the guesses that it's sure to tell against" {
  var room = room_at_turn_2(mixed_hand)
  take_turns(edit room, ["3H", "accuse bob {black_after_red}"])
  asker = each(ann, cy)
  for guess in [black_after_red, "after a 4 play a club or a spade", "always plays a non-heart"] {
    expect room.suspect_bob(asker, guess) == [marked_turn_2, ruled_out]
  }

  // The replay didn't say which black card he held.
  for guess in ["after a red card play a spade", lowest_after_even] {
    expect room.suspect_bob(asker, guess) == [unmarked_turn_2]
  }
}

test "a wrong accusation marks no turn that it didn't replay as forbidden" {
  var room = room_at_turn_2(red_hand)
  take_turns(edit room, ["3H", "accuse bob {black_after_red}"])
  expect room.suspect_bob(ann, black_after_red) == [unmarked_turn_2]
}

test "a player who suspects themselves gets every mark" {
  (hand, expected): (Str, List<Text>) =
    each((mixed_hand, [marked_turn_2, ruled_out]), (red_hand, [unmarked_turn_2]))
  var room = room_at_turn_2(hand)
  take_turns(edit room, ["3H"])
  expect room.suspect_bob(bob, black_after_red) == expected
}
