// Ends the turns that run out, frees the seats of silent players, and decides whether a line came
// in time. A line that has arrived but hasn't been read may be a move or a key that saves a turn,
// so neither the clock nor a skip may overtake it.
//
// Each of these waits only for those below it. A wait in the other direction would be a deadlock.
// 1. An overdue turn waits for its mover's lines, and for the lines of every client with no seat.
//    The check of the clocks goes on to the other rooms, and comes back to it.
// 2. A seated client's line may wait for its room's computer players, or for a helper thread. A
//    skip also waits until a check of the clocks has found that the clients with no seat are caught
//    up.
// 3. Computer players wait for helper threads.
// 4. Helper threads, and the lines of a client with no seat, wait for none of these. A client that
//    loses its seat during a wait is dismissed, and so isn't counted among them.
import net
import shared_state
import tasks
import server/listener
import ./command { Name }
import ./lobby { Shared }
import ./room { ClientId }

const check_interval = 1s
const poll_interval = 50ms    // between looks at lines that are still waiting
const stall_threshold = 50ms  // A check that's later than this shows that the server has stalled.
const time_to_accept = 50ms   // for the connections that were opened during a stall

// A client mustn't be able to stop a clock, by sending without pause or by not reading its replies.
const max_lines_awaited = 32
const max_bytes_undelivered = 16 << 10

pub shared port Backlogs = BacklogTable { put, get, remove, note_keys_read, are_keys_read }

// Every line that had arrived by `read_to` has been read, or isn't worth waiting for.
pub type Backlog {
  socket: net.ConnId,
  read_to: MonotonicTime,
  lines_since: Int = 0,
  has_line_buffered: Bool = false,
}

pub type BacklogTable {
  rows: Map<ClientId, Backlog> = Map(),
  keys_read_to: MonotonicTime,  // No earlier key is still unread.
}

pub fn new_backlogs() -> BacklogTable { BacklogTable { keys_read_to: Clock.monotonic() } }

fn BacklogTable.put(edit self, client: ClientId, backlog: Backlog) { @rows[client] = backlog }

fn BacklogTable.get(self, client: ClientId) -> Backlog? { @rows.get(client) }

fn BacklogTable.remove(edit self, client: ClientId) { @rows.swap_remove(client) }

fn BacklogTable.note_keys_read(edit self, time: MonotonicTime) { @keys_read_to = time }

fn BacklogTable.are_keys_read(self, time: MonotonicTime) -> Bool { @keys_read_to >= time }

// Checks every clock, until the server stops.
pub fn enforce() {
  var due = Clock.monotonic() + check_interval
  while tasks.sleep(max(due - Clock.monotonic(), 0s)) is :woke {
    now = Clock.monotonic()

    // After a stall, a key may be on a connection that hasn't been accepted yet.
    if now - due > stall_threshold { _ = tasks.sleep(time_to_accept) }
    read_to = end_overdue_turns(now)
    free_silent_seats()
    due = now + if read_to == now { check_interval } else { poll_interval }
  }
}

// Returns the time up to which the lines that could save these turns have been read.
fn end_overdue_turns(now: MonotonicTime) -> MonotonicTime {
  overdue = shared_state.read(Shared, state => state.overdue_rooms(now))
  may_rejoin = shared_state.read(Shared, state => state.clients_that_may_rejoin())
  keys_read_to = lines_read_to(may_rejoin, now)
  Backlogs.note_keys_read(keys_read_to)

  var read_to = keys_read_to
  for name in overdue {
    // A bug in one room mustn't stop the server.
    room_read_to = tasks.isolated(() => end_overdue_turn(name, keys_read_to)) catch why {
      Log.line("the clock failed in room {name}: {why}")
      continue
    }

    read_to = min(read_to, room_read_to)
    if not tasks.yield_now() { break }
  }

  read_to
}

// Returns the same for one room, whose turn only ends if its deadline had come by then.
fn end_overdue_turn(name: Name, keys_read_to: MonotonicTime) -> MonotonicTime {
  mover = shared_state.read(Shared, state => state.client_of_mover(name))
  read_to = if mover is some(client) { lines_read_to([client], keys_read_to) } else { keys_read_to }
  shared_state.change(Shared, (state, tx) => state.enforce_clock(edit tx, name, read_to))
  read_to
}

fn free_silent_seats() {
  now = Clock.monotonic()
  for client in shared_state.read(Shared, state => state.silent_clients(now)) {
    tasks.isolated(
      () => shared_state.change(
        Shared,
        (state, tx) => state.dismiss_if_silent(edit tx, client, now),
      )
    ) catch why {
      Log.line("couldn't free a silent player's seat: {why}")
    }
  }
}

// Waits until any key that arrived a second ago or more has been read. Unless the server is behind,
// the last check of the clocks has shown that already. A client with no seat is refused, since it
// would be waiting for its own lines.
pub fn wait_for_keys(client: ClientId) {
  shared_state.read(Shared, state => state.check_seated(client))
  time = Clock.monotonic() - check_interval
  while not Backlogs.are_keys_read(time) {
    if tasks.sleep(poll_interval) is not :woke { return }
  }
}

pub fn watch(client: ClientId, socket: net.ConnId) {
  Backlogs.put(client, Backlog { socket, read_to: Clock.monotonic() })
}

pub fn forget(client: ClientId) { Backlogs.remove(client) }

// Every line that's read counts, even one that's blank or will be refused.
pub fn note_line(client: ClientId, connection: listener.Connection) {
  shared_state.change(Shared, (state, _) => state.end_silence(client))
  var backlog = Backlogs.get(client) else panic("every connection is watched")
  backlog.has_line_buffered = connection.buffered().has('\n')
  backlog.lines_since += 1
  backlog.refresh()
  Backlogs.put(client, backlog)
}

// The latest time, up to `limit`, by which none of these clients had sent a line that's still
// waiting.
fn lines_read_to(clients: [ClientId], limit: MonotonicTime) -> MonotonicTime {
  var time = limit
  for client in clients {
    var backlog = Backlogs.get(client) else continue
    if backlog.read_to >= limit { continue }
    backlog.refresh()
    time = min(time, backlog.read_to)
    Backlogs.put(client, backlog)
  }

  time
}

fn Backlog.refresh(edit self) {
  is_awaited = (@has_line_buffered or Net.peek(@socket) is :has_input)
    and @lines_since < max_lines_awaited
    and Net.unacked_bytes(@socket) < max_bytes_undelivered
  if is_awaited { return }
  @read_to = Clock.monotonic()
  @lines_since = 0
}
