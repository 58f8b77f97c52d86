// Turns a line that a player typed into a command.

const max_name_size = 16

// Names are shown to other players, so they can't hold anything that might pass for a message.
pub type Name = Text where 1 <= it.size <= max_name_size and it.bytes.all(is_name_byte)

fn is_name_byte(byte: u8) -> Bool { byte is 'a'..='z' | '0'..='9' | '-' | '_' }

pub type Command = help | join(room: Name, name: Name) | leave | quit

pub type ParseError = unknown_command | misused(Verb) | bad_name

ParseError is Shown {
  fn text(self) -> Text {
    match self {
      :unknown_command => "that isn't a command. Type help for the list."
      :misused(verb) => "write it as: {verb.usage}"
      :bad_name => "a name is 1 to {max_name_size} letters, digits, - or _."
    }
  }
}

pub table Verb | usage: Str       | purpose: Str {
  join         | "join ROOM NAME" | "sit down in a room, which is opened if it's new"
  leave        | "leave"          | "give up your seat"
  help         | "help"           | "show this list"
  quit         | "quit"           | "give up your seat and disconnect"
}

pub fn help() -> Text {
  Verb.all.map(verb => "  {verb.usage.pad_end(24)}{verb.purpose}").join("\n")
}

// Upper and lower case are the same.
pub fn parse(line: Str) -> Command {
  lowered = line.lower_ascii()
  words = lowered.words().list()
  verb = Verb.from_name(words.first() else "") else fail ParseError.unknown_command
  match (verb, words[1..]) {
    (:join, [room, name]) => :join(parse_name(room), parse_name(name))
    (:leave, []) => :leave
    (:help, []) => :help
    (:quit, []) => :quit
    else => fail ParseError.misused(verb)
  }
}

fn parse_name(word: Str) -> Name { Name.of(word) else fail ParseError.bad_name }
