// Handles one connection: it runs each line that arrives, and sends whatever is in its outbox.
import net
import shared_state
import sockets { OptionValue, SocketOption, Sockets }
import tasks
import server/listener
import ./clocks
import ./command
import ./computers
import ./dispatch
import ./lobby { Shared, max_outbox_size, output_signal }
import ./room { ClientId, Refusal }

const max_line_size = 256
const idle_time_without_seat = 10m

// The system ends a connection when something that it sent has gone unacknowledged for just over a
// minute. That includes its probes of a quiet connection, which have to start early and repeat, or
// one lost packet would cut off a player who's only thinking.
const first_probe = 5s

const socket_options: List<(SocketOption, OptionValue)> = [
  (:user_timeout, :time(first_probe + 1m)),
  (:keepalive_idle, :time(first_probe)),
  (:keepalive_interval, :time(2s)),
  (:keepalive_probes, :number(30)),
]

const welcome = """
  Welcome to Three Legs in the Orchard.
  Type join ROOM NAME to sit down, or rooms, rules or help.

  """

pub const options: listener.Options = listener.Options {
  shutdown_timeout: 4s,
  read_timeout: idle_time_without_seat,
  queues_new_callers: false,  // The clock can't see a key that's waiting in that queue.
  files_per_connection: 0,
  memory_per_connection: 2 * max_outbox_size,
  limits: tasks.Limits { cpu: :per_slice(10s), memory: 8 << 20 },
}

// However the connection ends, even in a panic, the lobby hears of it.
unique type Presence { client: ClientId } cleanup disconnect(client)

fn disconnect(client: ClientId) {
  clocks.forget(client)
  shared_state.change(Shared, (state, tx) => state.disconnect(edit tx, client))
}

pub fn handle_connection(edit connection: listener.Connection) {
  presence = Presence { client: shared_state.change(Shared, (state, _) => state.connect()) }
  clocks.watch(presence.client, connection.socket)
  watch_for_dead_network(connection.socket)
  connection.send(welcome)
  var is_first_line = true
  loop {
    client = presence.client
    outbox = shared_state.change(Shared, (state, _) => state.take_output(client))
    connection.send(outbox.text)
    if outbox.is_last { return }

    // A player with a seat may have a long wait for the others, so the lobby times their silence.
    is_seated = shared_state.read(Shared, state => state.is_seated(client))
    connection.idle_timeout = if is_seated { forever } else { idle_time_without_seat }
    connection.mark_idle()
    line = connection.read_line_or(
      max_line_size,
      output_signal(client),
      () => shared_state.read(Shared, state => state.has_output(client)),
    ) else continue

    clocks.note_line(client, connection)
    text = line.utf8_lossy()
    if text.is_blank() { continue }

    // To a client, the computer players' moves are part of the move that came before them.
    wait_for_computers(client)
    run_line(client, text, is_first_line)
    wait_for_computers(client)
    is_first_line = false
  }
}

fn watch_for_dead_network(socket: net.ConnId) {
  for (option, value) in socket_options {
    if Sockets.set_option(socket, option, value) is :failed(why) {
      Log.line("couldn't set a connection's {option.name}: {why}")
    }
  }
}

fn wait_for_computers(client: ClientId) {
  if not computers.wait_for_moves(client) { fail listener.EndReason.draining }
}

fn run_line(client: ClientId, line: Str, is_first_line: Bool) {
  request = command.parse(line) catch e {
    if is_first_line and e is :unknown_command and is_web_request(line) {
      return dismiss(client, "No: this isn't a web server.")
    }

    return dispatch.tell(client, "No: {e}")
  }

  dispatch.run(client, request) catch e {
    // Each guess at a key costs a connection.
    if e is Refusal.wrong_key { return dismiss(client, "No: {e}") }
    dispatch.tell(client, "No: {e}")
  }
}

// The listener closes what a browser sends, but misses a request that follows a blank line.
fn is_web_request(line: Str) -> Bool {
  line.words().list() is [_, _, version] and version.upper_ascii().starts_with("HTTP/")
}

fn dismiss(client: ClientId, text: Str) {
  shared_state.change(Shared, (state, tx) => state.dismiss(edit tx, client, text))
}

// The listener calls this whenever a connection ends, unless handle_connection returned normally.
pub fn send_goodbye(socket: net.Conn, reason: listener.EndReason) {
  goodbye = match reason {
    :full => "The server is full. Try again later.\n"
    :draining => "The server is shutting down.\n"
    :idle => "{lobby.silence_goodbye}\n"
    :too_long => "That line was too long.\n"
    :stopped(_) | :closed | :aborted => return
  }

  _ = Net.write(socket, goodbye)
}
