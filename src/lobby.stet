// The state that all connections share: the clients, what each has yet to be sent, and the rooms.
// A change runs on a draft, so a command that's refused leaves everything as it was.
import shared_state { KeyQueue, SharedState, Table, Tx, Visitor }
import tasks
import ./command { Name }
import ./game { Game }
import ./room { ClientId, Notice, Refusal, Room }
import ./strategy { Decision, Level }

pub const max_outbox_size = 64 << 10  // A client that falls further behind is disconnected.
pub const silence_goodbye: Str = "You were silent for too long."
const max_deserted_games = 1000
const max_rooms_listed = 50
const output_added = tasks.Notify.new()
pub const computer_awaited: tasks.Notify = tasks.Notify.new()

pub shared port Shared = SharedState<Lobby>

// What a client has yet to be sent. If `is_last` is set, its connection ends after that.
pub data Outbox { text: Text = "", is_last: Bool = false }

data Client { outbox: Outbox = Outbox {}, room: Name? = none, last_line: MonotonicTime }

// Every room has a client, or is one of the deserted games, so the listener's limit on connections
// bounds both tables.
pub type Lobby {
  turn_time: Duration,
  clients: Table<ClientId, Client> = Table(),
  rooms: Table<Name, Room> = Table(),
  awaiting_computer: KeyQueue<Name> = KeyQueue(),  // rooms that no search has begun for
  clients_ever: Int = 0,
  deserted_games: Int = 0,  // how many games have nobody connected
}
  // No clock ends a computer player's turn, so a room that begins to wait for one has to be queued.
  claim every pub method {
    if succeeds { queues_new_waits(old self, self) }
  }

spec fn is_waiting(lobby: Lobby, name: Name) -> Bool {
  lobby.rooms.get(name) is some(room) and room.awaits_computer()
}

spec fn queues_new_waits(before: Lobby, after: Lobby) -> Bool {
  every name: Name {
    if is_waiting(after, name) and not is_waiting(before, name) {
      after.awaiting_computer.has(name)
    }
  }
}

// No room drops out of the queue while it's still waiting.
spec fn keeps_queue(before: Lobby, after: Lobby) -> Bool {
  every name: Name {
    if is_waiting(after, name) and before.awaiting_computer.has(name) {
      after.awaiting_computer.has(name)
    }
  }
}

fn Lobby.visit_tables(edit self, edit visitor: Visitor) {
  @clients.visit(edit visitor)
  @rooms.visit(edit visitor)
  @awaiting_computer.visit(edit visitor)
}

pub fn new(turn_time: Duration) -> SharedState<Lobby> {
  shared_state.new(Lobby { turn_time }, Lobby.visit_tables)
}

pub fn Lobby.connect(edit self) -> ClientId {
  @clients_ever += 1
  client = ClientId(@clients_ever)
  @clients.put(client, Client { last_line: Clock.monotonic() })
  client
}

pub fn Lobby.disconnect(edit self, edit tx: Tx, client: ClientId) {
  if @clients.at_to_edit(client).room.take() is some(name) {
    @change_room(edit tx, name, (room, notices) => room.disconnect(edit notices, client))
  }

  @clients.remove(client)
}

pub fn Lobby.is_seated(self, client: ClientId) -> Bool { @clients.at(client).room is not none }

pub fn Lobby.check_seated(self, client: ClientId) {
  if not @is_seated(client) { fail Refusal.not_seated }
}

pub fn Lobby.room_name_of(self, client: ClientId) -> Name {
  @clients.at(client).room else fail Refusal.not_seated
}

pub fn Lobby.room_of(self, client: ClientId) -> read Room { @rooms.at(@room_name_of(client)) }

pub fn Lobby.list_rooms(self) -> Text {
  names = @rooms.keys_where((_, room) => room.has_free_seat()).sorted()
  if names.is_empty() {
    return "No room has a free seat. Type join ROOM NAME to open one."
  }

  var lines = names.first_items(max_rooms_listed).map(name => "  {name}: {@rooms.at(name).names()}")
  if names.size > lines.size { lines.push("  and {names.size - lines.size} more") }
  "Rooms with a free seat:\n{lines.join("\n")}"
}

pub fn Lobby.join(edit self, edit tx: Tx, client: ClientId, room_name: Name, name: Name) {
  if @is_seated(client) { fail Refusal.seated }
  if not @rooms.has(room_name) { @rooms.put(room_name, Room.new(room_name, @turn_time)) }
  @clients.at_to_edit(client).room = room_name
  @change_room(edit tx, room_name, (room, notices) => room.join(edit notices, client, name))
}

pub fn Lobby.rejoin(edit self, edit tx: Tx, client: ClientId, room_name: Name, key: Str) {
  if @is_seated(client) { fail Refusal.seated }
  if not @rooms.has(room_name) { fail Refusal.wrong_key }
  @clients.at_to_edit(client).room = room_name
  displaced = @change_room(
    edit tx,
    room_name,
    (room, notices) => room.rejoin(edit notices, client, key),
  ) else return
  @clients.at_to_edit(displaced).room = none
  @dismiss(edit tx, displaced, "Your seat has moved to another connection.")
}

pub fn Lobby.leave(edit self, edit tx: Tx, client: ClientId) {
  room_name = @clients.at_to_edit(client).room.take() else fail Refusal.not_seated
  @change_room(edit tx, room_name, (room, notices) => room.leave(edit notices, client))
}

pub fn Lobby.quit(edit self, edit tx: Tx, client: ClientId) {
  if @is_seated(client) { @leave(edit tx, client) }
  @dismiss(edit tx, client, "Goodbye.")
}

pub fn Lobby.game_for_hint(self, client: ClientId) -> Game {
  @room_of(client).game_for_hint(client)
}

pub fn Lobby.sits_with_computer(self, client: ClientId) -> Bool {
  @clients.at(client).room is some(name) and @rooms.at(name).has_computer()
}

pub fn Lobby.next_awaiting_computer(edit self) -> Name? {
  claim every name: Name {
    if (old @awaiting_computer).has(name) { result == name or @awaiting_computer.has(name) }
  }

  @awaiting_computer.pop_front()
}

pub fn Lobby.computer_turn(self, name: Name) -> (Game, Level)? {
  (try @rooms.get(name)).computer_turn()
}

pub fn Lobby.play_computer(edit self, edit tx: Tx, name: Name, decision: Decision) {
  if @rooms.has(name) {
    @change_room(edit tx, name, (room, notices) => room.play_computer(edit notices, decision))
  }
}

// The client is told of whatever ends this wait, so its output signal is woken then.
pub fn Lobby.must_wait_for_computer(self, client: ClientId) -> Bool {
  Client { outbox, room, .. } = @clients.at(client)
  not outbox.is_last and room is some(name) and @rooms.at(name).awaits_computer()
}

pub fn Lobby.overdue_rooms(self, now: MonotonicTime) -> List<Name> {
  @rooms.keys_where((_, room) => room.is_overdue(now))
}

pub fn Lobby.client_of_mover(self, name: Name) -> ClientId? {
  (try @rooms.get(name)).client_of_mover()
}

pub fn Lobby.clients_that_may_rejoin(self) -> List<ClientId> {
  @clients.keys_where((_, client) => client.room is none and not client.outbox.is_last)
}

pub fn Lobby.enforce_clock(edit self, edit tx: Tx, name: Name, time: MonotonicTime) {
  if @rooms.has(name) and @rooms.at(name).is_overdue(time) {
    @change_room(edit tx, name, (room, notices) => room.enforce_clock(edit notices))
  }
}

pub fn Lobby.end_silence(edit self, client: ClientId) {
  @clients.at_to_edit(client).last_line = Clock.monotonic()
}

fn Lobby.is_silent(self, client: Client, now: MonotonicTime) -> Bool {
  client.room is some(name) and @rooms.at(name).is_silence_too_long(client.last_line, now)
}

pub fn Lobby.silent_clients(self, now: MonotonicTime) -> List<ClientId> {
  @clients.keys_where((_, client) => @is_silent(client, now))
}

// The seat is freed at once, or a game could start with it before the connection has closed.
pub fn Lobby.dismiss_if_silent(edit self, edit tx: Tx, client: ClientId, now: MonotonicTime) {
  if @clients.get(client) is some(found) and @is_silent(found, now) {
    @dismiss(edit tx, client, silence_goodbye)
    @leave(edit tx, client)
  }
}

// Every change to a room goes through here, so that its notices are sent. A room that's left
// deserted closes, unless it has a game and there's a place for that among the deserted games.
pub fn Lobby.change_room<R: Owned, E>(
  edit self,
  edit tx: Tx,
  name: Name,
  change: fn(edit Room, edit List<Notice>) -> R fails E,
) -> R fails E {
  claim if succeeds {
    queues_new_waits(old self, self) and keeps_queue(old self, self)
  }

  var notices = List<Notice>()
  was_counted = @rooms.at(name).has_deserted_game()
  was_awaiting = @rooms.at(name).awaits_computer()
  answer = change(edit @rooms.at_to_edit(name), edit notices)
  if @rooms.at(name).awaits_computer() and not was_awaiting {
    @awaiting_computer.push_back(name)
    tx.wake_all(computer_awaited)
  }

  if was_counted { @deserted_games -= 1 }
  if @rooms.at(name).has_deserted_game() and @deserted_games < max_deserted_games {
    @deserted_games += 1
  } else if @rooms.at(name).is_deserted() {
    @rooms.remove(name)
    @awaiting_computer.remove(name)
  }

  for notice in notices { @tell(edit tx, notice.to, notice.text) }
  answer
}

pub fn Lobby.tell(edit self, edit tx: Tx, client: ClientId, text: Str) {
  edit outbox = @clients.at_to_edit(client).outbox
  if outbox.is_last { return }
  outbox.is_last = outbox.text.size + text.size >= max_outbox_size
  outbox.text.add(if outbox.is_last { "You fell too far behind.\n" } else { "{text}\n" })
  tx.wake_all(output_signal(client))
}

// Tells a client one last thing, after which its connection ends.
pub fn Lobby.dismiss(edit self, edit tx: Tx, client: ClientId, text: Str) {
  @tell(edit tx, client, text)
  @clients.at_to_edit(client).outbox.is_last = true
}

pub fn Lobby.is_dismissed(self, client: ClientId) -> Bool { @clients.at(client).outbox.is_last }

pub fn output_signal(client: ClientId) -> tasks.Notify { output_added.derive(Int(client)) }

pub fn Lobby.has_output(self, client: ClientId) -> Bool { @clients.at(client).outbox.text != "" }

pub fn Lobby.take_output(edit self, client: ClientId) -> Outbox {
  edit outbox = @clients.at_to_edit(client).outbox
  Outbox { text: replace(edit outbox.text, ""), is_last: outbox.is_last }
}
