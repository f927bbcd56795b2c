// Plays whole games against the built server, on real sockets: many full tables at once, with each
// player making the longest accusation that fits in a line, and as long a suspicion on each turn.
import net
import tasks
import server/listener
import ./built_server { with_built_server }

const table_count = 40
const seats = 6

// A real habit's condition, padded out, and an action that's never dealt.
fn long_accusation(rival: Int) -> Text {
  "accuse p{rival} after {"red or ".repeat(37)}red play the lowest spade\n"
}

// Every turn sets this off, and most rule it out.
fn long_suspicion(rival: Int) -> Text {
  "suspect p{rival} always plays {"club or ".repeat(33)}black\n"
}

data Tally { verdicts: Int = 0, marks: Int = 0 }

// Plays one game, and counts the verdicts that the table was given and the marks that this seat
// got.
fn play(port: net.Port, table_number: Int, seat: Int) -> Tally {
  socket = net.connect("127.0.0.1", port)
  var connection = listener.wrap_outgoing(socket.id(), 30s)
  connection.send("join p{seat} t{table_number}\n")
  var card = "", has_accused = false, tally = Tally {}
  loop {
    line = connection.read_line(1000).utf8_lossy()
    if line.starts_with("!") { panic("refused: {line}") }
    if line.starts_with("* Game over.") { return tally }
    if line.starts_with("  Wrong!") { tally.verdicts += 1 }
    if line.contains(", which rules it out") { tally.marks += 1 }
    if line.starts_with("* p{seat} sits down.") and line.count(",") == seats - 1 {
      connection.send("start\n")
    }

    // Each of a prompt's lists of cards is a better choice than the one before.
    if line.cut_text(": ").1 is some(cards) { card = copy cards.cut(' ').0 }
    if line.starts_with("  To match ") or line.starts_with("  You can't match ") {
      connection.send(long_suspicion((seat + 1) % seats))
      connection.send(if has_accused { "{card}\n" } else { long_accusation((seat + 1) % seats) })
      has_accused = true
    }
  }
}

fn play_at_full_tables(port: net.Port) {
  tallies = tasks.map_index(table_count * seats, i => play(port, i / seats, i % seats))
  if tallies.any(tally => tally.verdicts != seats) { panic("a player missed a verdict") }
  if tallies.all(tally => tally.marks == 0) { panic("no turn was marked") }
}

fn main() { with_built_server(port => play_at_full_tables(port)) }
