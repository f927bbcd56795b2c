// jackal --listen HOST:PORT [--turn-time 2m]
//
// Serves The Jackal Must Howl to players who connect with a line-by-line client, such as nc.

import cli
import net
import tasks
import server/listener
import ./connections
import ./lobby { Shared }
import ./timekeeper

type TurnTime = Duration where it >= 1s

data Options is cli.Cli {
  listen: net.Address,       // where players connect
  turn_time: TurnTime = 2m,  // how long a player has for each move
}

// The exit code is 2 for a bad option, and 1 for any other failure.
fn main() {
  Options { listen: address, turn_time } = cli.read<Options>("jackal")
  with Shared = lobby.new(turn_time) {
    has_listened = listener.serve(
      address.host,
      address.port,
      connections.options,
      port => Console.line("listening on {address.line_with_port(port)}"),
      connection => connections.handle_connection(edit connection),
      connections.send_goodbye,
      background: timekeeper.keep_time,
    )
    if not has_listened { tasks.quit(1) }
  }
}
