// A room seats the players of one game. Its methods do no input or output: they add what each
// client should be told to a list of notices.
import ./command { Name }

const max_members = 4

pub type ClientId = distinct Int

// The text is one or more lines, without the last line's end.
pub data Notice { to: ClientId, text: Text }

data Member { name: Name, client: ClientId }

pub type Room { name: Name, members: List<Member> = [] }

pub type Refusal = room_full | name_taken | seated | not_seated

Refusal is Shown {
  fn text(self) -> Text {
    match self {
      :room_full => "that room already has {max_members} players."
      :name_taken => "someone in that room has that name."
      :seated => "you already have a seat. Type leave first."
      :not_seated => "you need a seat first. Type join ROOM NAME."
    }
  }
}

pub fn Room.new(name: Name) -> Room { Room { name } }

pub fn Room.is_deserted(self) -> Bool { @members.is_empty() }

pub fn Room.join(edit self, edit notices: List<Notice>, client: ClientId, name: Name) {
  if @members.size >= max_members { fail Refusal.room_full }
  if @members.any(member => member.name == name) { fail Refusal.name_taken }
  @members.push(Member { name, client })
  @announce(edit notices, "{name} joins {@name}. Seated: {@names()}.")
}

pub fn Room.leave(edit self, edit notices: List<Notice>, client: ClientId) {
  at = @position_of(client)
  @announce(edit notices, "{@members[at].name} leaves {@name}.")
  _ = @members.remove(at)
}

fn Room.names(self) -> Text { @members.map(member => Text(member.name)).join(", ") }

fn Room.position_of(self, client: ClientId) -> Int {
  @members.find_where(member => member.client == client)
    else panic("the lobby only sends a client to its own room")
}

fn Room.announce(self, edit notices: List<Notice>, text: Str) {
  for member in @members { notices.push(Notice { to: member.client, text }) }
}
