// One table: who sits at it, and what each of them is told.
import ./commands { Name }
import ./refusal { refusal }

const max_members = 6

pub type ClientId = Int

// One or more lines for a client.
pub data Letter { client: ClientId, text: Text }

type Member { name: Name, client: ClientId }

pub type Room {
  name: Name,
  members: List<Member> = [],
  mail: List<Letter> = [],  // The lobby takes this after each change.
}

pub fn Room.new(name: Name) -> Room { Room { name } }

pub fn Room.take_mail(edit self) -> List<Letter> { replace(edit @mail, []) }

pub fn Room.is_deserted(self) -> Bool { @members.is_empty() }

fn Room.names(self) -> List<Text> { @members.map(member => member.name) }

fn Room.seat_of(self, client: ClientId) -> Size {
  @members.find_where(member => member.client == client) else panic("the client isn't here")
}

fn Room.tell(edit self, seat: Size, text: Str) {
  @mail.push(Letter { client: @members[seat].client, text })
}

fn Room.announce(edit self, text: Str) {
  for seat in 0..@members.size { @tell(seat, text) }
}

pub fn Room.join(edit self, client: ClientId, name: Name) {
  if @names().has(name) {
    fail refusal("Somebody at that table is already called {name}.")
  }

  if @members.size >= max_members { fail refusal("That table is full. Try: join {name} TABLE") }
  @members.push(Member { name, client })
  @announce("* {name} sits down. At table {@name}: {@names().join(", ")}.")
}

pub fn Room.leave(edit self, client: ClientId) {
  member = @members.remove(@seat_of(client))
  @announce("* {member.name} leaves.")
}
