// Plays whole games against the built server, on real sockets: many full tables at once, with each
// player making the longest accusation that fits in a line, and as long a suspicion on each turn.
//
// This starts in an empty folder, with the program's path in PROGRAM and a free port in PORT.
import exec
import net
import settings
import tasks
import unix
import server/listener

const table_count = 40
const seats = 6

// A real habit's condition, padded out, and an action that's never dealt.
fn long_accusation(rival: Int) -> Text {
  "accuse p{rival} after {"red or ".repeat(37)}red play the lowest spade\n"
}

// Every turn sets this off, and most rule it out.
fn long_suspicion(rival: Int) -> Text {
  "suspect p{rival} always plays {"club or ".repeat(33)}black\n"
}

data Tally { verdicts: Int = 0, marks: Int = 0 }

// Plays one game, and counts the verdicts that the table was given and the marks that this seat
// got.
fn play(port: net.Port, table_number: Int, seat: Int) -> Tally {
  socket = net.connect("127.0.0.1", port)
  var connection = listener.wrap_outgoing(socket.id(), 30s)
  connection.send("join p{seat} t{table_number}\n")
  var card = "", has_accused = false, tally = Tally {}
  loop {
    line = connection.read_line(1000).utf8_lossy()
    if line.starts_with("!") { panic("refused: {line}") }
    if line.starts_with("* Game over.") { return tally }
    if line.starts_with("  Wrong!") { tally.verdicts += 1 }
    if line.contains(", which rules it out") { tally.marks += 1 }
    if line.starts_with("* p{seat} sits down.") and line.count(",") == seats - 1 {
      connection.send("start\n")
    }

    // Each of a prompt's lists of cards is a better choice than the one before.
    if line.cut_text(": ").1 is some(cards) { card = copy cards.cut(' ').0 }
    if line.starts_with("  To match ") or line.starts_with("  You can't match ") {
      connection.send(long_suspicion((seat + 1) % seats))
      connection.send(if has_accused { "{card}\n" } else { long_accusation((seat + 1) % seats) })
      has_accused = true
    }
  }
}

fn main() {
  program = Env.get("PROGRAM") else panic("PROGRAM isn't set")
  port = settings.port("PORT") else panic("PORT isn't set")
  command = exec.any_program(program, ["--listen", "127.0.0.1:{port}"])
  :started(server) = exec.start(command, exec.Start { output: :pipe, error: :inherit })
    else panic("the server didn't start")
  if Exec.stream(server, :output)?.next() is none { panic("the server didn't start") }

  tallies = tasks.map_index(table_count * seats, i => play(port, i / seats, i % seats))
  if tallies.any(tally => tally.verdicts != seats) { panic("a player missed a verdict") }
  if tallies.all(tally => tally.marks == 0) { panic("no turn was marked") }

  // On Windows, :term is a kill.
  stopped = exec.stop(server, :term, 10s)
  if stopped is not :exited(0) and Process.system() is not :windows {
    panic("the server didn't stop cleanly")
  }
}
