// Plays a hundred four-player games at once against the built server, on real sockets. PROGRAM has
// its path, and PORT a free port.
import exec
import net
import settings
import tasks

const room_count = 100
const seats = 4
const patience = 30s  // for one reply. The whole script usually takes under a second.

// In orchard 7, each of these stands clear of the others.
const openings: List<Text> = ["e3 g5 h2", "d6 e8 f6", "a1 c1 b4", "j7 l8 k9"]

// Reads until `text` has arrived, and panics with what did arrive if it doesn't come in time.
fn wait_for(stream: net.Conn, text: Str) {
  var heard = List<u8>()
  tasks.limit_waits(patience, () => {
    while not heard.contains(text) {
      more = stream.next() catch _ { none }
      heard.extend(
        more else panic("never heard {text}, only: {heard.utf8_lossy().last_bytes(200)}")
      )
      if heard.contains("No: ") { panic("refused: {heard.utf8_lossy()}") }
    }
  })
}

// The player in one seat of every room sends a line, and waits for a reply.
fn say_in_every_room(clients: [net.Conn], seat: Int, line: fn(Int) -> Text, reply: Str) {
  for room in 0..room_count { clients[room * seats + seat].add("{line(room)}\n".bytes) }
  for room in 0..room_count { wait_for(clients[room * seats + seat], reply) }
}

fn main() {
  program = Env.get("PROGRAM") else panic("PROGRAM isn't set")
  port = settings.port("PORT") else panic("PORT isn't set")
  command = exec.any_program(program, ["--listen", "127.0.0.1:{port}"])
  :started(server) = exec.start(command, exec.Start { output: :pipe, error: :inherit })
    else panic("the server didn't start")
  wait_for(Exec.stream(server, :output) else panic("the server has no output"), "listening on")

  var clients = List<net.Conn>()
  for _ in 0..room_count * seats { clients.push(net.connect("127.0.0.1", port)) }
  for seat in 0..seats {
    say_in_every_room(clients, seat, room => "join room{room} p{seat}", "p{seat} joins")
  }

  say_in_every_room(clients, 0, _ => "start 7", "Your turn")
  for seat, feet in openings {
    say_in_every_room(clients, seat, _ => "plant {feet}", "p{seat} plants")
  }

  for round in 2..=12 {
    for turn in 0..seats {
      seat = (round - 1 + turn) % seats

      // Earlier passes may still be unread, so the reply to `help` marks that this one is done.
      if round == 12 and turn == seats - 1 {
        say_in_every_room(clients, seat, _ => "pass", "Game over: p0 wins.")
      } else {
        say_in_every_room(clients, seat, _ => "pass\nhelp", "give up your seat and disconnect")
      }
    }
  }

  if exec.stop(server, :term, 10s) is not :exited(0) { panic("the server didn't stop cleanly") }
}
