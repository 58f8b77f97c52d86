// A room seats the players of one game. Its methods do no input or output: they add what each
// client should be told to a list of notices.
part room_terms

import ./command { Name }
import ./game { Foul, Game, Move, Seat, allows, is_playing, max_players, min_players, turn_number }
import ./layout { OrchardNumber }
import ./orchard { Orchard }
import ./seat_key { SeatKey }
import ./strategy { Decision, Level, best_move }
import ./view

const max_silence = 30m  // for a seated player, while there's no game
const invitation_to_start = "Type start when everyone is here."

pub type ClientId = distinct Int

// The text is one or more lines, without the last line's end.
pub data Notice { to: ClientId, text: Text }

// When a person was cut off, in which of the game's turns, and whether they've been skipped since.
type Absence { since: MonotonicTime, turn: Int, was_skipped: Bool = false }

// A person who's cut off can only get back in with their key.
type Link = connected(ClientId) | cut_off(Absence)
type Role = person(SeatKey, Link) | computer(Level)
type Member { name: Name, role: Role }

// A game is dropped as soon as it's over, and nobody joins during one.
pub type Room {
  name: Name,
  turn_time: Duration,
  members: List<Member> = [],  // in the order that they'll play the next game
  game: Game? = none,
  turn_ends: MonotonicTime = MonotonicTime.distant_future(),
  last_game_ended: MonotonicTime = MonotonicTime.distant_past(),
}
  claim @members.size <= 4 and @members.all_distinct(member => member.name)
  claim if @game is some(game) { is_played_by(game, @members) }
  claim if @game is not none {
    any member in @members { member.role is :person(_, _) }
  }
  // Whatever anyone does, a turn keeps its deadline, and the next turn gets the full time.
  claim every pub method {
    keeps_deadline(old self, self) and times_new_turn(old self, self)
  }
  // Whatever anyone does, a player who's cut off has a whole turn in which to come back.
  claim every pub method { holds_seats(old self, self) }
  claim every pub method { notes_end_of_game(old self, self) }
  // Every other room waits while this one changes, so the slow work has to be done elsewhere.
  claim every pub method { best_move never called and layout.generate never called }

pub type Refusal =
  | room_full
  | name_taken
  | seated
  | not_seated
  | wrong_key
  | no_such_computer
  | game_on
  | no_game
  | too_few
  | own_turn
  | still_connected(Name)
  | may_come_back(Name, time_left: Duration)
  | illegal_move(Text)

Refusal is Shown {
  fn text(self) -> Text {
    match self {
      :room_full => "that room already has {max_players} players."
      :name_taken => "someone in that room has that name."
      :seated => "you already have a seat. Type leave first."
      :not_seated => "you need a seat first. Type join ROOM NAME."
      :wrong_key => "no seat in that room has that key."
      :no_such_computer => "no computer player has that name."
      :game_on => "a game is being played in that room."
      :no_game => "no game is being played. Type start."
      :too_few => "a game needs at least {min_players} players."
      :own_turn => "it's your own turn."
      :still_connected(name) => "{name} is still connected."
      :may_come_back(name, time_left) => "{name} has {in_seconds(time_left)} to come back."
      :illegal_move(reason) => reason
    }
  }
}

fn in_seconds(time: Duration) -> Text { time.round_up(1s).seconds().with_noun("second", "seconds") }

pub fn Room.new(name: Name, turn_time: Duration) -> Room {
  claim result.turn_time == turn_time and result.members.is_empty()

  Room { name, turn_time }
}

pub fn Room.has_free_seat(self) -> Bool { @game is none and @members.size < max_players }

pub fn Room.has_computer(self) -> Bool { @members.any(member => member.role is :computer(_)) }

pub fn Room.is_deserted(self) -> Bool {
  not @members.any(member => member.role is :person(_, :connected(_)))
}

pub fn Room.has_deserted_game(self) -> Bool { @game is not none and @is_deserted() }

// The lobby closes a room that's deserted and has no game, so computer players can't keep one open.
pub proof fn computers_keep_no_room(room: Room) {
  claim if every member in room.members { member.role is :computer(_) } {
    room.is_deserted() and not room.has_deserted_game()
  }
}

pub fn Room.join(edit self, edit notices: List<Notice>, client: ClientId, name: Name) {
  claim never panics
  claim succeeds == has_seat_for(old self, name)
  claim if fails { identical(self, old self) and notices == old notices }
  claim if succeeds {
    any SeatKey.issue returned issued {
      identical(self, Room {
        ..old self,
        members: old @members + [Member { name, role: :person(issued.0, :connected(client)) }],
      })
    }
  }

  // Nobody else hears anything that depends on the key, and it isn't logged.
  claim never uses Log
  claim every at, notice in notices {
    (old notices).get(at) == notice
      or notice.to == client
      or notice.text == @arrival(name)
      or notice.text == invitation_to_start
  }

  (key, key_text) = SeatKey.issue()
  advice = "If you're cut off during a game, type: rejoin {@name} {key_text}"
  @seat(edit notices, Member { name, role: :person(key, :connected(client)) }, advice)
}

pub fn Room.seat_computer(edit self, edit notices: List<Notice>, name: Name, level: Level) {
  claim never panics
  claim succeeds == has_seat_for(old self, name)
  claim if fails { identical(self, old self) }
  claim if succeeds {
    identical(self, Room {
      ..old self,
      members: old @members + [Member { name, role: :computer(level) }],
    })
  }

  @seat(edit notices, Member { name, role: :computer(level) }, none)
}

// Only the newcomer is told the advice.
fn Room.seat(edit self, edit notices: List<Notice>, newcomer: Member, advice: Str?) {
  if @game is not none { fail Refusal.game_on }
  if @members.size >= max_players { fail Refusal.room_full }
  if @members.any(member => member.name == newcomer.name) { fail Refusal.name_taken }

  @members.push(newcomer)
  @announce(edit notices, @arrival(newcomer.name))
  if advice is some(text) { newcomer.tell(edit notices, text) }
  if @members.size == min_players { @announce(edit notices, invitation_to_start) }
}

fn Room.arrival(self, name: Name) -> Text { "{name} joins {@name}. Seated: {@names()}." }

// Gives a seat to the client who has its key. Returns the client that had it until now, since the
// server may not have noticed that a connection is dead.
pub fn Room.rejoin(edit self, edit notices: List<Notice>, client: ClientId, key: Str) -> ClientId? {
  claim never panics
  claim succeeds == any member in old @members { member.has_key(key) }
  claim if fails { identical(self, old self) and notices == old notices }
  claim if succeeds {
    any at, member in old @members {
      member.has_key(key)
        and result == member.client()
        and identical(self, with_link(old self, at, :connected(client)))
    }
  }

  at = @members.find_where(member => member.has_key(key)) else fail Refusal.wrong_key
  displaced = @members[at].client()
  @members[at].set_link(:connected(client))
  @announce(edit notices, "{@members[at].name} is back.")
  if @game is not none { @members[at].tell(edit notices, @board_for(@members[at])) }
  displaced
}

// During a game, the seat is kept until its player has missed the whole of one of their turns.
// allow(slow-guard): a room has at most four members.
pub fn Room.disconnect(edit self, edit notices: List<Notice>, client: ClientId) {
  require @has_client(client)
  claim never panics
  claim any at, member in old @members {
    member.client() == client
      and if old @game is none {
        has_left(old self, at, self)
      } else {
        has_lost_connection(old self, at, self)
      }
  }

  game = @game else return @leave(edit notices, client)
  at = @position_of(client)
  @members[at].set_link(:cut_off(Absence { since: Clock.monotonic(), turn: game.turn() }))
  @announce(
    edit notices,
    "{@members[at].name} is cut off, and has until their next turn ends to rejoin.",
  )
}

// allow(slow-guard): a room has at most four members.
pub fn Room.leave(edit self, edit notices: List<Notice>, client: ClientId) {
  require @has_client(client)
  claim never panics
  claim any at, member in old @members {
    member.client() == client and has_left(old self, at, self)
  }

  @unseat(edit notices, @position_of(client))
}

pub fn Room.drop_computer(edit self, edit notices: List<Notice>, name: Str) {
  claim never panics
  claim succeeds
    == (old @game is none and any member in old @members { is_computer_named(member, name) })
  claim if fails { identical(self, old self) }
  claim if succeeds {
    any at, member in old @members {
      is_computer_named(member, name) and has_left(old self, at, self)
    }
  }

  if @game is not none { fail Refusal.game_on }
  at = @members.find_where(member => member.name == name and member.role is :computer(_))
    else fail Refusal.no_such_computer
  @unseat(edit notices, at)
}

fn Room.unseat(edit self, edit notices: List<Notice>, at: Int) {
  proved require 0 <= at < @members.size
  claim never panics
  claim has_left(old self, at, self)
  claim if may_play(old self, (old @members)[at].name, :pass) {
    @game is none or has_new_turn(old self, self)
  }

  claim keeps_deadline(old self, self) and times_new_turn(old self, self)
  claim notes_end_of_game(old self, self)

  @announce(edit notices, "{@members[at].name} leaves {@name}.")
  member = @members.remove(at)
  before = copy (@game else return)
  if @members.all(other => other.role is :computer(_)) {
    // With no game and nobody connected, the room closes.
    @game = none
    return @finish()
  }

  var after = copy before
  after.resign(seat_in(before, member))
  @game = unless_over(after)
  @report_progress(edit notices, before, after)
}

// allow(slow-guard): a room has at most four members.
pub fn Room.start(edit self, edit notices: List<Notice>, number: OrchardNumber, orchard: Orchard) {
  require not @is_deserted()
  claim never panics
  claim succeeds == (old @game is none and (old @members).size >= 2)
  claim if succeeds { has_started(old self, self) } else { identical(self, old self) }
  claim every member in old @members { @members.has(member) }

  if @game is not none { fail Refusal.game_on }
  if @members.size < min_players { fail Refusal.too_few }
  game = Game.new(orchard, @members.map(member => Text(member.name)))
  @announce(edit notices, "The game begins, in orchard {number}.\n{view.board(game)}")

  // Going first is worth a little, so someone else does next time, whoever leaves in the meantime.
  @members.push(@members.remove(0))
  @game = game
  @begin_turn(edit notices, game, needs_board: false)
}

// allow(slow-guard): a room has at most four members.
pub fn Room.play_person(edit self, edit notices: List<Notice>, client: ClientId, move: Move) {
  require @has_client(client)
  claim never panics
  claim (old @members).first_where(member => member.client() == client) is some(member)
    and succeeds == may_play(old self, member.name, move)
  claim if succeeds { has_played(old self, move, self) } else { identical(self, old self) }
  claim spares_connected_mover(old self, client, self)
  claim if @game is not none { unseats_only_long_gone(old self, self) }

  @play(edit notices, @members[@position_of(client)], move)
}

fn Room.play(edit self, edit notices: List<Notice>, member: Member, move: Move) {
  proved require @members.has(member)
  claim never panics
  claim succeeds == may_play(old self, member.name, move)
  claim if succeeds { has_played(old self, move, self) } else { identical(self, old self) }
  claim if succeeds { @game is none or has_new_turn(old self, self) }
  claim if @game is not none { @members == old @members }
  claim holds_seats(old self, self)
  claim keeps_deadline(old self, self) and times_new_turn(old self, self)
  claim notes_end_of_game(old self, self)

  before = copy @current_game()
  seat = seat_in(before, member)
  var after = copy before
  after.play(seat, move) catch e { fail illegal_move(before, e) }
  @announce(edit notices, view.move_report(before, after, seat, move))
  @game = unless_over(after)
  @report_progress(edit notices, before, after)
}

pub fn Room.awaits_computer(self) -> Bool {
  claim result == (@game is some(game) and not waits_for_person(game, @members))

  @game is not none and @members[@position_of_mover()].role is :computer(_)
}

// What has to be searched, if it's a computer player's turn.
pub fn Room.computer_turn(self) -> (Game, Level)? {
  claim (result is not none) == @awaits_computer()
  claim if result is some((game, level)) { is_computer_turn(self, game, level) }

  game = try @game
  :computer(level) = @members[@position_of_mover()].role else return none
  (game, level)
}

// A decision that's out of date is ignored.
pub fn Room.play_computer(edit self, edit notices: List<Notice>, decision: Decision) {
  claim never panics
  claim if is_computer_turn(old self, decision.game, decision.level) {
    (@game is none or has_new_turn(old self, self)) and has_played(old self, decision.move, self)
  } else {
    identical(self, old self)
  }

  if @game != decision.game { return }
  mover = @members[@position_of_mover()]
  if mover.role != :computer(decision.level) { return }
  @play(edit notices, mover, decision.move) catch e { panic("the best move is allowed, but: {e}") }
}

fn unless_over(game: Game) -> Game? {
  if game.is_over { none } else { game }
}

fn Room.start_clock(edit self) { @turn_ends = Clock.monotonic() + @turn_time }

// The clock is only checked every so often, so a turn may run a little over.
fn Room.time_left(self) -> Duration { max(@turn_ends - Clock.monotonic(), 0s) }

// A computer player is never out of time.
pub fn Room.is_overdue(self, now: MonotonicTime) -> Bool {
  @game is not none and now >= @turn_ends and not @awaits_computer()
}

// A player who runs out of time passes. One who was cut off for the whole turn loses their seat.
pub fn Room.enforce_clock(edit self, edit notices: List<Notice>) {
  claim never panics
  claim if old @game is some(game)
      and waits_for_person(game, old @members)
      and every Clock.monotonic returned now { now >= old @turn_ends } {
    (@game is none or has_new_turn(old self, self)) and has_timed_out(old self, self)
  }

  claim if every Clock.monotonic returned now { now < old @turn_ends } { identical(self, old self) }
  claim if (old self).awaits_computer() { identical(self, old self) }
  claim Room.play never failed

  if not @is_overdue(Clock.monotonic()) { return }
  @announce(edit notices, "{@members[@position_of_mover()].name} is out of time.")
  @forfeit_turn(edit notices, may_unseat: true)
}

// allow(slow-guard): a room has at most four members.
pub fn Room.skip(edit self, edit notices: List<Notice>, client: ClientId) {
  require @has_client(client)
  claim never panics
  claim if succeeds { @game is none or has_new_turn(old self, self) }
  claim if fails { identical(self, old self) }
  claim (old @members).first_where(member => member.client() == client) is some(member)
    and any Clock.monotonic returned now {
      succeeds == may_skip(old self, member.name, now)
        and if succeeds { has_skipped(old self, now, self) }
    }

  claim spares_connected_mover(old self, client, self)
  claim if @game is not none { unseats_only_long_gone(old self, self) }

  skipper = @members[@position_of(client)]
  asked_at = Clock.monotonic()
  if @game is none { fail Refusal.no_game }
  at = @position_of_mover()
  mover = @members[at]
  if mover.name == skipper.name { fail Refusal.own_turn }
  absence = mover.absence() else fail Refusal.still_connected(mover.name)

  // A skipped turn may have lasted only a moment, and they get a full turn time to come back.
  time_away = asked_at - absence.since
  if absence.was_skipped and time_away < @turn_time {
    fail Refusal.may_come_back(mover.name, @turn_time - time_away)
  }

  @members[at].set_link(:cut_off(Absence { ..absence, was_skipped: true }))
  spec noted = self

  // Noting the skip changes nobody's name or key, so whoever stays seated still holds their seat.
  prove every i, member in old @members { is_same_player(member, noted.members[i]) }
  @announce(edit notices, "{skipper.name} skips {mover.name}.")
  @forfeit_turn(edit notices, may_unseat: time_away >= @turn_time)
  prove has_skipped(old self, asked_at, self)
  prove if @game is not none {
    every i, member in old @members {
      @members.has(noted.members[i])
        or (i == at and time_away >= @turn_time and has_missed_turn(old self, member))
    }
  }
}

// The mover passes, or may lose their seat if they've been cut off since before the turn began.
fn Room.forfeit_turn(edit self, edit notices: List<Notice>, may_unseat: Bool) {
  proved require @game is not none
  claim never panics
  claim if @game is not none {
    every member in old @members {
      @members.has(member) or (may_unseat and has_missed_turn(old self, member))
    }
  }

  claim if may_unseat { has_timed_out(old self, self) } else { has_played(old self, :pass, self) }
  claim @game is none or has_new_turn(old self, self)
  claim keeps_deadline(old self, self) and times_new_turn(old self, self)
  claim notes_end_of_game(old self, self)

  game = @game else panic("there are only turns during a game")
  at = @position_of_mover()
  mover = @members[at]
  if may_unseat and mover.absence() is some(absence) and absence.turn < game.turn() {
    return @unseat(edit notices, at)
  }

  @play(edit notices, mover, :pass) catch e { panic("the mover can always pass, but: {e}") }
}

// Whether a member who sent their last line at that time should now lose their seat.
pub fn Room.is_silence_too_long(self, last_line: MonotonicTime, now: MonotonicTime) -> Bool {
  claim result == (@game is none and now - last_line >= 30m and now - @last_game_ended >= 30m)

  @game is none and now - max(last_line, @last_game_ended) >= max_silence
}

pub fn Room.client_of_mover(self) -> ClientId? {
  if @game is none { none } else { @members[@position_of_mover()].client() }
}

fn Room.position_of_mover(self) -> Int {
  proved require @game is not none
  claim never panics
  claim @game is some(game) and @members[result].name == game.players[game.mover()].name

  game = @game else panic("there are only turns during a game")
  @members.find_where(member => seat_in(game, member) == game.mover())
    else panic("a player who has left gets no turns")
}

// allow(slow-guard): a room has at most four members.
pub fn Room.board(self, client: ClientId) -> Text {
  require @has_client(client)
  claim never panics

  @board_for(@members[@position_of(client)])
}

pub fn Room.schedule(self) -> Text {
  claim never panics

  view.schedule(@current_game())
}

pub fn Room.baskets(self) -> Text {
  claim never panics

  view.baskets(@current_game())
}

// allow(slow-guard): a room has at most four members.
pub fn Room.forecast(self, client: ClientId, move: Move) -> Text {
  require @has_client(client), move is not :pass
  claim never panics
  claim @members.first_where(member => member.client() == client) is some(member)
    and succeeds == could_play(self, member.name, move)

  game = @current_game()
  member = @members[@position_of(client)]
  placement = game.plan(seat_in(game, member), move) catch e { fail illegal_move(game, e) }
  view.forecast(game, (placement else panic("a pass isn't tested")).ladder)
}

// allow(slow-guard): a room has at most four members.
pub fn Room.game_for_hint(self, client: ClientId) -> Game {
  require @has_client(client)
  claim never panics
  claim @members.first_where(member => member.client() == client) is some(member)
    and succeeds == may_play(self, member.name, :pass)
  claim if succeeds { @game == result }

  game = @current_game()
  if seat_in(game, @members[@position_of(client)]) != game.mover() {
    fail illegal_move(game, :not_your_turn)
  }

  game
}

fn illegal_move(game: Game, foul: Foul) -> Refusal { :illegal_move(view.explain(game, foul)) }

// Tells everyone what follows a move or a resignation: the result, or any new round and turn.
fn Room.report_progress(edit self, edit notices: List<Notice>, before: Game, game: Game) {
  proved require @game == unless_over(game)
  claim settles_on(self, game, old @members)

  if game.is_over {
    @announce(edit notices, "{view.outcome(game)}\nType start to play again.")
    return @finish()
  }

  if game.round != before.round { @announce(edit notices, view.new_round(game)) }
  if game.turn() != before.turn() { @begin_turn(edit notices, game, needs_board: true) }
}

fn Room.begin_turn(edit self, edit notices: List<Notice>, game: Game, needs_board: Bool) {
  proved require @game == game

  @start_clock()
  if @awaits_computer() { return }
  for member in @members {
    if needs_board and seat_in(game, member) == game.mover() {
      member.tell(edit notices, view.board(game))
    }

    member.tell(edit notices, @prompt(member))
  }
}

// This follows every game, whether it was played out or dropped.
fn Room.finish(edit self) {
  proved require @game is none
  claim if every member in old @members { member.role is :computer(_) } { @members == old @members }

  @members.retain(member => member.absence() is none)
  @last_game_ended = Clock.monotonic()
}

fn Room.board_for(self, member: Member) -> Text {
  board = view.board(@current_game())
  if @awaits_computer() { board } else { "{board}\n{@prompt(member)}" }
}

fn Room.prompt(self, member: Member) -> Text {
  proved require @game is not none

  mover = @members[@position_of_mover()].name
  if mover == member.name {
    "Your turn, {mover}: plant, swing or pass. You have {in_seconds(@time_left())}."
  } else {
    "Waiting for {mover}."
  }
}

fn Room.current_game(self) -> read Game { @game else fail Refusal.no_game }

fn seat_in(game: Game, member: Member) -> Seat {
  claim result < game.players.size and game.players[result].name == member.name

  game.seat_of(member.name) else panic("every member has a seat in the game")
}

pub fn Room.names(self) -> Text { @members.map(member => member.label()).join(", ") }

fn Member.label(self) -> Text {
  if @role is :computer(level) { "{@name} ({level.name})" } else { Text(@name) }
}

fn Member.client(self) -> ClientId? {
  claim every client: ClientId {
    (result == client) == (@role is :person(_, link) and link == :connected(client))
  }

  if @role is :person(_, :connected(client)) { client } else { none }
}

fn Member.absence(self) -> Absence? {
  if @role is :person(_, :cut_off(absence)) { absence } else { none }
}

fn Member.set_link(edit self, link: Link) {
  proved require @role is :person(_, _)

  :person(key, _) = @role else panic("a computer player has no connection")
  @role = :person(key, link)
}

fn Member.has_key(self, guess: Str) -> Bool { @role is :person(key, _) and key.matches(guess) }

fn Room.has_client(self, client: ClientId) -> Bool {
  @members.any(member => member.client() == client)
}

fn Room.position_of(self, client: ClientId) -> Int {
  proved require @has_client(client)
  claim never panics

  @members.find_where(member => member.client() == client)
    else panic("the lobby only sends a client to its own room")
}

fn Room.announce(self, edit notices: List<Notice>, text: Str) {
  for member in @members { member.tell(edit notices, text) }
}

fn Member.tell(self, edit notices: List<Notice>, text: Str) {
  if @client() is some(client) { notices.push(Notice { to: client, text }) }
}
