// Knows which connections have lines that have arrived but haven't been run, so that the clock
// doesn't overtake a move or a key that was sent in time.
import net
import server/listener
import ./room { ClientId }

// A client mustn't be able to stop a clock, by sending without pause or by not reading its replies.
const max_lines_awaited = 32
const max_bytes_undelivered = 16 << 10

pub shared port Backlogs = BacklogTable { put, get, remove }

// Every line that had arrived by `caught_up_at` has been read.
pub type Backlog {
  socket: net.ConnId,
  caught_up_at: MonotonicTime,
  lines_since: Int = 0,
  has_line_buffered: Bool = false,
}

pub type BacklogTable { rows: Map<ClientId, Backlog> = Map() }

pub fn new() -> BacklogTable { BacklogTable {} }

fn BacklogTable.put(edit self, client: ClientId, backlog: Backlog) { @rows[client] = backlog }

fn BacklogTable.get(self, client: ClientId) -> Backlog? { @rows.get(client) }

fn BacklogTable.remove(edit self, client: ClientId) { @rows.swap_remove(client) }

pub fn watch(client: ClientId, socket: net.ConnId) {
  Backlogs.put(client, Backlog { socket, caught_up_at: Clock.monotonic() })
}

pub fn forget(client: ClientId) { Backlogs.remove(client) }

pub fn note_line(client: ClientId, connection: listener.Connection) {
  var backlog = Backlogs.get(client) else panic("every connection is watched")
  backlog.has_line_buffered = connection.buffered().has('\n')
  backlog.lines_since += 1
  backlog.refresh()
  Backlogs.put(client, backlog)
}

// The latest time, up to `limit`, by which none of these clients had sent a line that's still
// waiting.
pub fn caught_up_to(clients: [ClientId], limit: MonotonicTime) -> MonotonicTime {
  var time = limit
  for client in clients {
    var backlog = Backlogs.get(client) else continue
    if backlog.caught_up_at >= limit { continue }
    backlog.refresh()
    time = min(time, backlog.caught_up_at)
    Backlogs.put(client, backlog)
  }

  time
}

fn Backlog.refresh(edit self) {
  is_awaited = (@has_line_buffered or Net.peek(@socket) is :has_input)
    and @lines_since < max_lines_awaited
    and Net.unacked_bytes(@socket) < max_bytes_undelivered
  if is_awaited { return }
  @caught_up_at = Clock.monotonic()
  @lines_since = 0
}
