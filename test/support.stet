// Helpers that the scripts share.
import exec
import net
import settings
import tasks

const patience = 30s  // for one reply

// Reads until `text` has arrived, and panics with what did arrive if it doesn't come in time.
pub fn wait_for(stream: net.Conn, text: Str) -> ignorable Text {
  var heard = List<u8>()
  tasks.limit_waits(patience, () => {
    while not heard.contains(text) {
      more = stream.next() catch _ { none }
      heard.extend(
        more else panic("never heard {text}, only: {heard.utf8_lossy().last_bytes(200)}")
      )
      if heard.contains("No: ") { panic("refused: {heard.utf8_lossy()}") }
    }
  })

  heard.utf8_lossy()
}

pub fn ask(client: net.Conn, lines: Str, reply: Str) {
  client.add("{lines}\n".bytes)
  wait_for(client, reply)
}

// Seats ann and three hard computer players in a room, and returns her connection.
pub fn seat_against_computers(port: net.Port, room: Str) -> net.Conn {
  ann = net.connect("127.0.0.1", port)
  ask(ann, "join {room} ann\nbot r1 hard\nbot r2 hard\nbot r3 hard", "r3 joins")
  ann
}

pub fn check_time(what: Str, since: MonotonicTime, limit: Duration) {
  taken = Clock.monotonic() - since
  if taken > limit { panic("{what} took {taken}, which is over {limit}") }
}

// PROGRAM has the built server's path, and PORT a free port.
pub fn start_server(turn_time: Duration) -> (exec.Child, net.Port) {
  program = Env.get("PROGRAM") else panic("PROGRAM isn't set")
  port = settings.port("PORT") else panic("PORT isn't set")
  command =
    exec.any_program(program, ["--listen", "127.0.0.1:{port}", "--turn-time", "{turn_time}"])
  :started(server) = exec.start(command, exec.Start { output: :pipe, error: :inherit })
    else panic("the server didn't start")
  wait_for(Exec.stream(server, :output) else panic("the server has no output"), "listening on")
  (server, port)
}

pub fn stop_server(server: exec.Child) {
  if exec.stop(server, :term, 10s) is not :exited(0) { panic("the server didn't stop cleanly") }
}
