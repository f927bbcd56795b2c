// Plays the example in README.md, which is read from that file.
import server/scenarios
import ./helpers { stacked_game }
import ./main { with_server }
import ./room { ann, enter, hand_to_bot, room_of, told }
import ./scenes { key_in, receive, send, suggested_card }

const readme: [u8] = embed "../README.md"

data Block { typed: Text, answer: Text }

fn example() -> List<Block> {
  section = readme.utf8_lossy().split_text("\n### ").first_where(it => it.starts_with("An example"))
    else panic("no example")
  section.split_text("\n\n").filter_map(paragraph => {
    text = (try paragraph.strip_prefix("    ")).replace("\n    ", "\n")
    (typed, answer) = text.cut('\n')
    Block { typed, answer: answer else panic("no answer") }
  })
}

fn wait_for_prompt(screen: Str) -> Text {
  var heard: Text = screen
  while not heard.contains("> Your turn.") { heard.add(receive("ann")) }
  heard
}

test "README.md's example can be typed as it says, whatever the deal" with scenarios {
  [join, bots, start, _, suspect, accuse] = example() else panic("not six blocks")
  with_server(() => {
    _ = receive("ann")
    welcome = send("ann", join.typed)
    expect welcome.replace(key_in(welcome), key_in(join.answer)) == "{join.answer}\n"
    expect send("ann", bots.typed) == "{bots.answer}\n"
    prompt = wait_for_prompt(send("ann", start.typed))
    expect prompt.lines()[0] == start.answer.lines()[0]
    expect wait_for_prompt(send("ann", suggested_card(prompt))).contains("] ann plays ")
    for block in [suspect, accuse] {
      expect send("ann", block.typed).lines()[0] == block.answer.lines()[0]
    }
  })
}

test "with the deal that README.md shows, its answers are the server's" {
  [_, _, start, play, suspect, accuse] = example() else panic("not six blocks")
  game = stacked_game(
    ["1C 3C 3H 4D 5C 5D 5H 5S 6C 7D 9C 9H 9H 10C 10H", "4H " + "7S ".repeat(14)],
    ["after a red card play the highest card", "after a black card play an even card"],
    "1D 4S",
    "2C ".repeat(46) + "3D 8C",
  )
  var room = room_of(["ann", "lion"], game)
  hand_to_bot(edit room, 1)
  enter(edit room, ann, "look")
  expect told(edit room, ann) == start.answer.cut('\n').1
  enter(edit room, ann, play.typed)
  room.move_for_player(Clock.monotonic())
  expect told(edit room, ann) == play.answer
  for block in [suspect, accuse] {
    enter(edit room, ann, block.typed)
    expect told(edit room, ann) == block.answer
  }
}
