// Leaves more tables with nobody connected than the built server will keep, each full and in a
// game, and then tries every key.
import net
import server/listener
import ./built_server { with_built_server }

const kept_tables = 1000
const extra_tables = 10

// Sends the lines on a new connection, and returns all that comes up to a line that `is_last`. It
// then hangs up.
fn visit(port: net.Port, lines: Str, is_last: fn(Str) -> Bool) -> Text {
  socket = net.connect("127.0.0.1", port)
  var connection = listener.wrap_outgoing(socket.id(), 30s), heard = ""
  connection.send(lines)
  loop {
    line = connection.read_line(1000).utf8_lossy()
    heard.add("{line}\n")
    if line.starts_with("!") or is_last(line) { return heard }
  }
}

fn rest_of_line(screen: Str, start: Str) -> Text {
  rest = screen.cut_text(start).1 else panic("expected {start}, and got: {screen}")
  rest.cut('\n').0
}

fn has_hand(line: Str) -> Bool { line.starts_with("  Your hand: ") }

fn leave_tables_and_try_keys(port: net.Port) {
  var screens = List<Text>()
  for number in 0..kept_tables + extra_tables {
    screens.push(visit(port, "join ann t{number}\nbots 5\nstart\n", has_hand))
  }

  var refused = 0
  for screen in screens {
    reply = visit(port, "rejoin {rest_of_line(screen, "type: rejoin ")}\n", has_hand)
    if reply.ends_with("! No seat has that key.\n") {
      refused += 1
    } else if rest_of_line(reply, "Your hand: ") != rest_of_line(screen, "Your hand: ") {
      panic("a hand changed")
    }
  }

  if refused != extra_tables { panic("{refused} tables closed") }
}

fn main() { with_built_server(port => leave_tables_and_try_keys(port)) }
