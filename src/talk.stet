// Handles one connection: it carries out each line, and sends whatever is in the client's outbox.
import net
import rate_limit
import shared_state
import tasks
import server/listener
import ./commands
import ./guide { greeting }
import ./lobby { Shared, goodbye_for_silence, line_pace, max_outbox_size }
import ./refusal { Refusal, refusal }
import ./room { ClientId }

const max_line_size = 300

pub const options: listener.Options = listener.Options {
  idle_timeout: forever,  // The lobby drops the silent, since it knows who is only waiting.
  shutdown_timeout: 4s,
  files_per_connection: 0,
  memory_per_connection: 2 * max_outbox_size,  // One outbox fills while another is sent.
  limits: tasks.Limits { cpu: :per_slice(10s), memory: 4 << 20 },
}

// However the connection ends, even in a panic, its Visit is dropped, and that runs the cleanup.
unique type Visit { client: ClientId } cleanup disconnect(client)

fn disconnect(client: ClientId) {
  now = Clock.monotonic()
  shared_state.change(Shared, (state, tx) => state.disconnect(edit tx, client, now))
}

pub fn handle_connection(edit connection: listener.Connection) {
  now = Clock.monotonic()
  visit = Visit { client: shared_state.change(Shared, (state, _) => state.connect(now)) }
  var allowance = rate_limit.Bucket.full(line_pace, now), is_too_long = false
  send(edit connection, "{greeting}\n")
  loop {
    outbox = shared_state.change(Shared, (state, _) => state.take_outbox(visit.client))
    send(edit connection, outbox.text)
    if outbox.is_last { return }

    {
      line =
        read_line(edit connection, edit allowance, edit is_too_long, visit.client) else continue
      run_line(visit.client, line)
    } catch Refusal(refused) {
      send(edit connection, "! {refused.reason}\n")
    }
  }
}

// Returns none if no whole line has come yet. A line that's too long is thrown away as it arrives,
// and `is_too_long` is set until it ends, so that the outbox is still sent in the meantime.
fn read_line(
  edit connection: listener.Connection,
  edit allowance: rate_limit.Bucket,
  edit is_too_long: Bool,
  client: ClientId,
) -> Text? {
  connection.mark_idle()
  bytes = connection.read_line_or(
    max_line_size,
    lobby.output_for(client),
    () => shared_state.read(Shared, state => state.has_output(client)),
  ) catch :too_long {
    connection.skip(connection.buffered().find_or_end('\n'))
    is_too_long = true
    return none
  }

  line = try bytes
  now = Clock.monotonic()
  shared_state.change(Shared, (state, _) => state.hear_from(client, now))
  keep_pace(edit connection, time => allowance.try_take(line_pace, time))
  keep_pace(edit connection, time => {
    shared_state.change(Shared, (state, _) => state.keep_seat_pace(client, time))
  })

  if replace(edit is_too_long, false) {
    fail refusal("That line is too long. The most is {max_line_size} bytes.")
  }

  line.into_text() else fail refusal("That line isn't UTF-8.")
}

// Slows a client that floods, so that it can't fill its rivals' outboxes or keep the server busy.
fn keep_pace(
  edit connection: listener.Connection,
  count_line: fn(MonotonicTime) -> rate_limit.Decision,
) {
  while count_line(Clock.monotonic()) is :wait(delay) {
    connection.flush()
    if tasks.sleep(delay) is not :woke { fail listener.EndReason.draining }
  }
}

fn run_line(client: ClientId, line: Str) {
  if line.is_blank() { return }
  command = commands.parse(line)
  now = Clock.monotonic()
  shared_state.change(Shared, (state, tx) => state.run(edit tx, client, command, now))
}

// Lines end in CR LF, which every line-by-line client shows properly.
fn send(edit connection: listener.Connection, text: Str) {
  connection.send(text.replace("\n", "\r\n"))
}

// The listener calls this whenever a connection ends, unless handle_connection returned normally.
pub fn send_goodbye(socket: net.Conn, reason: listener.EndReason) {
  match reason {
    :full => _ = Net.write(socket, "The server is full. Try again later.\r\n")
    :idle => _ = Net.write(socket, "{goodbye_for_silence}\r\n")  // to make room, when it's full
    :draining => _ = Net.write(socket, "The server is shutting down. Goodbye.\r\n")
    :too_long | :stopped(_) | :closed | :aborted => {}
  }
}
