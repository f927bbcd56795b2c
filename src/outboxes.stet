// What each client has yet to be sent, and how far behind it may fall.
part of lobby

// A message of 296 bytes is broken into at most 10 lines, each with a name before it.
const max_talk_size = 512

// After the most talk that can come at once, it comes far slower than 100 KB a second, so somebody
// who reads that fast only catches up.
const max_talk_burst = max_lines_at_once * max_talk_size

// A client that falls further behind than this is disconnected.
pub const max_outbox_size = max_talk_burst + (64 << 10)

const output_added = tasks.Notify.new()

// What a client has yet to be sent. If `is_last` is set, its connection ends after that.
pub data Outbox { text: Text = "", is_last: Bool = false }

// Wakes when something is added to the client's outbox.
pub fn output_for(client: ClientId) -> tasks.Notify { output_added.derive(client) }

pub fn Lobby.has_output(self, client: ClientId) -> Bool { @clients.at(client).outbox.text != "" }

pub fn Lobby.take_outbox(edit self, client: ClientId) -> Outbox {
  replace(edit @clients.at_to_edit(client).outbox, Outbox {})
}

fn Lobby.tell(edit self, edit tx: Tx, client: ClientId, text: Str) {
  edit outbox = @clients.at_to_edit(client).outbox
  if outbox.is_last { return }
  outbox.is_last = outbox.text.size + text.size > max_outbox_size
  outbox.text.add(if outbox.is_last { "You fell too far behind.\n" } else { "{text}\n" })
  tx.wake_all(output_for(client))
}

fn Lobby.deliver_mail(edit self, edit tx: Tx, table_name: Name) {
  for letter in @tables.at_to_edit(table_name).room.take_mail() {
    if @clients.has(letter.client) { @tell(edit tx, letter.client, letter.text) }
  }
}
