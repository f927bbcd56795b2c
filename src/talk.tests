// What a table hears of `say`.
import random { Rng }
import server/scenarios { write_bytes }
import ./lobby { connect_with, new_lobby, submit }
import ./main { with_server }
import ./scenes { receive, seat, send }

test "table talk reaches the table, and can't pass for the server" with scenarios {
  with_server(() => {
    seat(["ann", "bob"])
    _ = send("cy", "join cy attic")
    expect send("ann", "SAY I just Love  red cards") == "<ann> I just Love red cards\n"
    expect send("ann", "say hi\r* Game over.") == "! That line has a control character in it.\n"
    expect send("ann", "say \u{1b}[2J") == "! That line has a control character in it.\n"
    expect receive("bob") == "<ann> I just Love red cards\n"
    expect receive("cy") == ""
  })
}

test "tabs and runs of spaces in a message are heard as one space" with scenarios {
  with_server(() => {
    seat(["ann", "bob"])
    expect send("ann", "say a\tb  c") == "<ann> a b c\n" and receive("bob") == "<ann> a b c\n"
  })
}

test "a long message comes as lines that each begin with the speaker's name" with scenarios {
  with_server(() => {
    seat(["bob", "pest"])
    full_line = "<pest> {"x".repeat(73)}\n"
    _ = send("pest", "say {"x".repeat(73)}")
    expect receive("bob") == full_line
    _ = send("pest", "say {"x".repeat(100)}")
    expect receive("bob") == "{full_line}<pest> {"x".repeat(27)}\n"

    gap = "\u{a0}"
    _ = send("pest", "say hi{gap.repeat(71)}* bob leaves.")
    expect receive("bob").lines()
      == ["<pest> hi{gap.repeat(35)}", "<pest> {gap.repeat(36)}*", "<pest> bob leaves."]
  })
}

// So no message is longer than its line, which the room in an outbox depends on.
test "a message is passed on byte for byte, or else refused" (bytes: [u8; 4]) with scenarios {
  message = concat(["a", bytes.filter(byte => not byte.is_space()), "z"])
  with_server(() => {
    seat(["ann", "bob"])
    is_refused = write_bytes("ann", concat(["say ", message, "\n"]), 200ms).bytes().starts_with("!")
    heard = write_bytes("bob", "", 200ms).bytes()
    expect heard == if is_refused { [] } else { concat(["<ann> ", message, "\r\n"]) }
  })
}

// Characters of each size, with few spaces or many.
pub fn draw_message(edit rng: Rng) -> Text {
  characters: List<Text> = ["x", "*", "\u{a0}", "\u{3000}", "\u{1f43a}"]
  gap_chance = [0.0, 0.02, 0.2][rng.below(3)]
  var message = "x"
  for _ in 0..rng.below(300) {
    if rng.chance(gap_chance) and not message.ends_with(" ") { message.add(" ") }
    message.add(characters[rng.below(1 + rng.below(characters.size))])
  }

  message.first_bytes(296).trim()
}

test "whatever somebody says is heard in full, on narrow lines that begin with their name" (
  seed: u64,
) {
  var rng = random.new(seed), lobby = new_lobby()
  name = "p".repeat(rng.between(1, 12))
  ann = connect_with(edit lobby, "join ann")
  speaker = connect_with(edit lobby, "join {name}")
  _ = lobby.take_outbox(ann)
  message = draw_message(edit rng)
  submit(edit lobby, speaker, "say {message}")

  var unheard = copy message
  for line in lobby.take_outbox(ann).text.lines() {
    piece = line.strip_prefix("<{name}> ") else panic("no name")
    expect line.size <= 80 and piece != "" and unheard.starts_with(piece)
    rest = copy unheard[piece.size..]

    // A line ends at a space if it has one, and only where what comes next wouldn't fit.
    if rest.starts_with(" ") {
      expect line.size + 1 + rest[1..].cut(' ').0.size > 80
    } else if rest.char_list().first() is some(next) {
      expect not piece.has(' ') and line.size + next.utf8_size() > 80
    }

    unheard = rest.trim_prefix(" ")
  }

  expect unheard == ""
}
