// Handles one connection: it carries out each line, and sends whatever is in the client's outbox.
import net
import shared_state
import tasks
import server/listener
import ./commands
import ./guide { greeting }
import ./inbox { Inbox, Line, max_line_size }
import ./lobby { Shared, goodbye_for_silence, max_outbox_size }
import ./refusal { Refusal, refusal }
import ./room { ClientId }

// A hang-up only shows after the lines before it, and this many take 40 seconds at a client's pace.
const max_waiting_lines = 200

pub const options: listener.Options = listener.Options {
  idle_timeout: forever,  // The lobby drops the silent, since it knows who is only waiting.
  shutdown_timeout: 4s,
  files_per_connection: 0,
  // One outbox fills while another is sent.
  memory_per_connection: 2 * max_outbox_size + max_waiting_lines * max_line_size,
  limits: tasks.Limits { cpu: :per_slice(10s), memory: 4 << 20 },
}

// However the connection ends, even in a panic, its Visit is dropped, and that runs the cleanup.
unique type Visit { client: ClientId } cleanup disconnect(client)

fn disconnect(client: ClientId) {
  now = Clock.monotonic()
  shared_state.change(Shared, (state, tx) => state.disconnect(edit tx, client, now))
}

// A client that's slowed is still read from and written to, so neither way backs up unseen.
pub fn handle_connection(edit connection: listener.Connection) {
  now = Clock.monotonic()
  visit = Visit { client: shared_state.change(Shared, (state, _) => state.connect(now)) }
  var allowance = lobby.new_connection_allowance(now), inbox = Inbox()
  send_text(edit connection, "{greeting}\n")
  loop {
    outbox = shared_state.change(Shared, (state, _) => state.take_outbox(visit.client))
    send_text(edit connection, outbox.text)
    if outbox.is_last { return }

    if inbox.lines.size > max_waiting_lines {
      send_text(edit connection, "You have more than {max_waiting_lines} lines waiting. Goodbye.\n")
      return
    }

    if inbox.lines.is_empty() {
      if inbox.is_closed { fail listener.EndReason.closed }
      fill_inbox(edit connection, edit inbox, visit.client, forever)
    } else if lobby.pace_line(edit allowance, visit.client) is :wait(delay) {
      fill_inbox(edit connection, edit inbox, visit.client, delay)
    } else {
      line = inbox.lines.pop_front() else panic("no line is waiting")
      run_line(visit.client, line) catch Refusal(refused) {
        send_text(edit connection, "! {refused.reason}\n")
      }
    }
  }
}

// Waits for up to `timeout`, and passes whatever arrives to the inbox.
fn fill_inbox(
  edit connection: listener.Connection,
  edit inbox: Inbox,
  client: ClientId,
  timeout: Duration,
) {
  connection.mark_idle()
  if inbox.is_closed {
    sleep(edit connection, timeout)
    return
  }

  match wait_for_input(edit connection, client, timeout) {
    :input => {
      used = inbox.take_in(connection.buffered())
      if used > 0 { connection.skip(used) }
    }
    :hang_up => inbox.is_closed = true
    :nothing => {}
  }
}

type Arrival = input | hang_up | nothing

// Nothing arrives if the time is up first, or the client has output.
fn wait_for_input(
  edit connection: listener.Connection,
  client: ClientId,
  timeout: Duration,
) -> Arrival {
  woken_by = connection.wait_for_more_input_or(
    lobby.output_for(client),
    timeout,
    () => shared_state.read(Shared, state => state.has_output(client)),
  ) catch :closed {
    return :hang_up
  }

  if woken_by is :input { :input } else { :nothing }
}

fn sleep(edit connection: listener.Connection, time: Duration) {
  connection.flush()
  if tasks.sleep(time) is not :woke { fail listener.EndReason.draining }
}

fn run_line(client: ClientId, line: Line) {
  now = Clock.monotonic()
  shared_state.change(Shared, (state, _) => state.hear_from(client, now))
  :whole(bytes) =
    line else fail refusal("That line is too long. The most is {max_line_size} bytes.")
  text = bytes.utf8() else fail refusal("That line isn't UTF-8.")
  if text.is_blank() { return }
  command = commands.parse(text)
  shared_state.change(Shared, (state, tx) => state.run(edit tx, client, command, now))
}

// Lines end in CR LF, which every line-by-line client shows properly.
fn send_text(edit connection: listener.Connection, text: Str) {
  connection.send(text.replace("\n", "\r\n"))
}

// The listener calls this whenever a connection ends, unless handle_connection returned normally.
pub fn send_goodbye(socket: net.Conn, reason: listener.EndReason) {
  match reason {
    :full => _ = Net.write(socket, "The server is full. Try again later.\r\n")
    :idle => _ = Net.write(socket, "{goodbye_for_silence}\r\n")  // to make room, when it's full
    :draining => _ = Net.write(socket, "The server is shutting down. Goodbye.\r\n")
    :too_long | :stopped(_) | :closed | :aborted => {}
  }
}
