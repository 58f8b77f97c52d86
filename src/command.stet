// Turns a line that a player typed into a command.
import ./game { Move }
import ./geometry { Point }
import ./layout { OrchardNumber, max_number }
import ./strategy { Level }

const max_name_size = 16

// Names are shown to other players, so they can't hold anything that might pass for a message.
pub type Name = Text where 1 <= it.size <= max_name_size and it.bytes.all(is_name_byte)

fn is_name_byte(byte: u8) -> Bool { byte is 'a'..='z' | '0'..='9' | '-' | '_' }

pub type Command =
  | help
  | rules
  | rooms
  | join(room: Name, name: Name)
  | rejoin(room: Name, key: Text)
  | leave
  | quit
  | bot(Name, Level)
  | drop(name: Text)
  | start(OrchardNumber?)  // With no number, the orchard is picked at random.
  | play(Move)
  | skip
  | test(Move)
  | hint
  | board
  | schedule
  | baskets

pub type ParseError = unknown_command | misused(Verb) | bad_name | bad_point | bad_orchard

ParseError is Shown {
  fn text(self) -> Text {
    match self {
      :unknown_command => "that isn't a command. Type help for the list."
      :misused(verb) => "write it as: {verb.usage}"
      :bad_name => "a name is 1 to {max_name_size} letters, digits, - or _."
      :bad_point => "a point is a column and a row, from a1 to l9."
      :bad_orchard => "orchards are numbered from 0 to {max_number}."
    }
  }
}

pub table Verb | usage: Str               | purpose: Str {
  rules        | "rules"                  | "explain the game"
  rooms        | "rooms"                  | "list the rooms that have a free seat"
  join         | "join ROOM NAME"         | "sit down in a room, which is opened if it's new"
  bot          | "bot NAME [easy|hard]"   | "seat a computer player, which is easy unless you say hard"
  drop         | "drop NAME"              | "remove a computer player"
  start        | "start [ORCHARD]"        | "start a game for the room, on a numbered or a random orchard"
  plant        | "plant FOOT FOOT FOOT"   | "plant a ladder, as in: plant e3 g5 h1"
  swing        | "swing [LADDER] FROM TO" | "swing one leg, as in: swing h1 h2"
  pass         | "pass"                   | "leave your ladders where they are, and still pick"
  skip         | "skip"                   | "end the turn of a player who's cut off"
  test         | "test MOVE"              | "see what a plant or a swing would do, on anyone's turn"
  hint         | "hint"                   | "on your turn, see the move that a hard computer player would make"
  board        | "board"                  | "show the orchard"
  schedule     | "schedule"               | "show when each crop ripens"
  baskets      | "baskets"                | "show everyone's fruit and ladders"
  rejoin       | "rejoin ROOM KEY"        | "get your seat back after losing your connection"
  leave        | "leave"                  | "give up your seat"
  help         | "help"                   | "show this list"
  quit         | "quit"                   | "give up your seat and disconnect"
}

pub fn help() -> Text {
  Verb.all.map(verb => "  {verb.usage.pad_end(24)}{verb.purpose}").join("\n")
}

// Upper and lower case are the same.
pub fn parse(line: Str) -> Command {
  claim never panics
  claim if succeeds { result is not :test(:pass) }

  lowered = line.lower_ascii()
  words = lowered.words().list()
  verb = Verb.from_name(words.first() else "") else fail ParseError.unknown_command
  parse_command(verb, words[1..])
}

fn parse_command(verb: Verb, words: [Str]) -> Command {
  match (verb, words) {
    (:join, [room, name]) => :join(parse_name(room), parse_name(name))
    (:bot, [name]) => :bot(parse_name(name), :easy)
    (:bot, [name, word]) if Level.from_name(word) is some(level) => :bot(parse_name(name), level)
    (:drop, [name]) => :drop(name)
    (:start, []) => :start(none)
    (:start, [number]) => :start(parse_orchard(number))
    (:plant | :swing | :pass, rest) => :play(parse_move(verb, rest))
    (:skip, []) => :skip
    (:test, ["plant", ..]) => :test(parse_move(:plant, words[1..]))
    (:test, ["swing", ..]) => :test(parse_move(:swing, words[1..]))
    (:hint, []) => :hint
    (:board, []) => :board
    (:schedule, []) => :schedule
    (:baskets, []) => :baskets
    (:rejoin, [room, key]) => :rejoin(parse_name(room), key)
    (:leave, []) => :leave
    (:rules, []) => :rules
    (:rooms, []) => :rooms
    (:help, []) => :help
    (:quit, []) => :quit
    else => fail ParseError.misused(verb)
  }
}

fn parse_name(word: Str) -> Name { Name.of(word) else fail ParseError.bad_name }

fn parse_move(verb: Verb, words: [Str]) -> Move {
  match (verb, words) {
    (:plant, [a, b, c]) => :plant(parse_point(a), parse_point(b), parse_point(c))
    (:swing, [from, to]) => :swing(none, parse_point(from), parse_point(to))
    (:swing, [ladder, from, to]) => {
      number = ladder.to_int() else fail ParseError.misused(verb)
      :swing(number, parse_point(from), parse_point(to))
    }
    (:pass, []) => :pass
    else => fail ParseError.misused(verb)
  }
}

// What a player would type to make the move.
pub fn line_for(move: Move) -> Text {
  match move {
    :plant(a, b, c) => "plant {a} {b} {c}"
    :swing(some(ladder), from, to) => "swing {ladder} {from} {to}"
    :swing(none, from, to) => "swing {from} {to}"
    :pass => "pass"
  }
}

fn parse_point(word: Str) -> Point { Point.parse(word) else fail ParseError.bad_point }

fn parse_orchard(word: Str) -> OrchardNumber {
  number = word.to_int() else fail ParseError.bad_orchard
  OrchardNumber.of(number) else fail ParseError.bad_orchard
}
