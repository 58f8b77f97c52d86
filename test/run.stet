// Plays a hundred four-player games at once against the built server, on real sockets.
import net
import ./support { start_server, stop_server, wait_for }

const room_count = 100
const seats = 4

// In orchard 7, each of these stands clear of the others.
const openings: List<Text> = ["e3 g5 h2", "d6 e8 f6", "a1 c1 b4", "j7 l8 k9"]

// The player in one seat of every room sends a line, and waits for a reply.
fn say_in_every_room(clients: [net.Conn], seat: Int, line: fn(Int) -> Text, reply: Str) {
  for room in 0..room_count { clients[room * seats + seat].add("{line(room)}\n".bytes) }
  for room in 0..room_count { wait_for(clients[room * seats + seat], reply) }
}

fn main() {
  (server, port) = start_server(3m)
  var clients = List<net.Conn>()
  for _ in 0..room_count * seats { clients.push(net.connect("127.0.0.1", port)) }
  for seat in 0..seats {
    say_in_every_room(clients, seat, room => "join room{room} p{seat}", "p{seat} joins")
  }

  say_in_every_room(clients, 0, _ => "start 7", "Your turn")
  for seat, feet in openings {
    say_in_every_room(clients, seat, _ => "plant {feet}", "p{seat} plants")
  }

  for round in 2..=12 {
    for turn in 0..seats {
      seat = (round - 1 + turn) % seats

      // Earlier passes may still be unread, so the reply to `help` marks that this one is done.
      if round == 12 and turn == seats - 1 {
        say_in_every_room(clients, seat, _ => "pass", "Game over: p0 wins.")
      } else {
        say_in_every_room(clients, seat, _ => "pass\nhelp", "give up your seat and disconnect")
      }
    }
  }

  stop_server(server)
}
