// The tables that are open, and which of them have to close.
import rate_limit { Bucket }
import shared_state { KeyQueue, Table, Visitor }
import ./commands { Name }
import ./room { ClientId, Room }

const max_unattended = 1000
const max_listed = 20

// How long a table has had somebody connected in all, apart from a spell that's going on `since`.
type Attendance { total: Duration = 0s, since: MonotonicTime? = none }

fn Attendance.note(edit self, is_attended: Bool, now: MonotonicTime) {
  if @since is some(since) { @total += now - since }
  @since = if is_attended { now } else { none }
}

// All that's kept of one table. The allowance is for its pace.
pub type OpenTable { pub room: Room, pub allowance: Bucket, attendance: Attendance = Attendance {} }

pub type Tables {
  by_name: Table<Name, OpenTable> = Table(),
  // An index of those with nobody connected, longest first, so that the rest needn't be searched.
  unattended: KeyQueue<Name> = KeyQueue(),
}

pub fn Tables.new() -> Tables { Tables {} }

pub fn Tables.visit(edit self, edit visitor: Visitor) {
  @by_name.visit(edit visitor)
  @unattended.visit(edit visitor)
}

pub fn Tables.get(self, name: Name) -> read OpenTable? { @by_name.get(name) }

pub fn Tables.at(self, name: Name) -> read OpenTable { @by_name.at(name) }

pub fn Tables.at_to_edit(edit self, name: Name) -> edit OpenTable { @by_name.at_to_edit(name) }

pub fn Tables.names_where(self, test: fn(Room) -> Bool) -> List<Name> {
  @by_name.keys_where((_, open) => test(open.room))
}

pub fn Tables.open(edit self, name: Name, turn_time: Duration, allowance: Bucket) {
  require not @by_name.has(name)

  @by_name.put(name, OpenTable { room: Room(name, turn_time), allowance })
}

// Call this after each coming or going at a table. It closes that table if nobody has a seat there,
// or else one of those with nobody connected, if there are now too many. Returns the people whose
// seats were held at the table that closed.
pub fn Tables.note_attendance(edit self, name: Name, now: MonotonicTime) -> List<ClientId> {
  edit open = @by_name.at_to_edit(name)
  is_attended = open.room.is_attended()
  open.attendance.note(is_attended, now)
  if is_attended {
    @unattended.remove(name)
  } else if open.room.people().is_empty() {
    return @close(name)
  } else if not @unattended.has(name) {
    @unattended.push_back(name)
    if @unattended.size() > max_unattended { return @close(@least_attended()) }
  }

  []
}

// A table costs nothing to open, so it's time spent there that keeps one open. Of those that tie,
// this is the first in the queue.
fn Tables.least_attended(self) -> Name {
  @unattended.keys().min_by(name => @by_name.at(name).attendance.total)
    else panic("no table is unattended")
}

fn Tables.close(edit self, name: Name) -> List<ClientId> {
  people = @by_name.at(name).room.people()
  @by_name.remove(name)
  @unattended.remove(name)
  people
}

// The answer to `tables`.
pub fn Tables.listing(self) -> Text {
  if @by_name.is_empty() {
    return "  Nobody is at a table. To open one, type: join NAME"
  }

  names = @by_name.keys().sorted()
  var lines = names.first_items(max_listed).map(name => "  {@by_name.at(name).room.summary()}")
  if names.size > max_listed { lines.push("  And {names.size - max_listed} more.") }
  lines.join("\n")
}
