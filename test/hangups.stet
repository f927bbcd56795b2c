// Has more clients flood the built server and hang up than it has places, and then takes back a
// seat that was held just before.
import net
import tasks
import server/listener
import ./built_server { with_built_server }

const max_files = 256  // which leaves the server 160 places
const flooders = 165

// Sends the lines and no more on a new connection, and returns all that comes until it's closed.
fn visit(port: net.Port, lines: Str) -> Text {
  socket = net.connect("127.0.0.1", port)
  _ = Net.write(socket, lines)
  Net.shutdown(socket)
  var connection = listener.wrap_outgoing(socket.id(), 30s), heard = ""
  loop {
    line = connection.read_line(1000) catch :closed | :aborted { return heard }
    heard.add("{line.utf8_lossy()}\n")
  }
}

// It reads the greeting first, or else its hanging up would reset the connection.
fn flood(port: net.Port) {
  socket = net.connect("127.0.0.1", port)
  var connection = listener.wrap_outgoing(socket.id(), 30s)
  loop {
    line = connection.read_line(1000).utf8_lossy()
    if line.starts_with("To sit down") { break }
    if line.starts_with("The server is full.") { return }
  }

  connection.send("\n".repeat(30_000))
}

fn flood_and_rejoin(port: net.Port) {
  // A client that has only finished sending is still answered in full, even though it's slowed.
  screen = visit(port, "join ann\n{"key\n".repeat(49)}")
  if screen.count("Your key is ") != 50 { panic("a line went unanswered") }
  key = (screen.cut_text("type: rejoin ").1 else panic("no key")).cut('\n').0

  for _ in 0..flooders { flood(port) }
  deadline = Clock.monotonic() + 60s
  while not visit(port, "rejoin {key}\n").contains("* ann is back.") {
    if Clock.monotonic() > deadline { panic("the server is still full") }
    _ = tasks.sleep(1s)
  }
}

fn main() {
  with_built_server(max_files: max_files, port => flood_and_rejoin(port))
}
