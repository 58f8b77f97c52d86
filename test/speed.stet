// Times hints and computer players on the built server, and a game between people beside them.
import net
import tasks
import ./support { ask, check_time, seat_against_computers, start_server, stop_server, wait_for }

const turn_time = 2s
const clock_slack = 2s  // The clock is checked once a second, and the news has a second to arrive.
const hints_per_batch = 2000

// An empty orchard has the most moves to choose from. Ann's pass is followed by six in a row.
fn time_moves(port: net.Port) {
  ann = seat_against_computers(port, "loft")
  ask(ann, "start 7", "Your turn")
  for (line, reply, moves) in [("hint", "Hint: plant", 1), ("pass", "Your turn", 6)] {
    asked = Clock.monotonic()
    ask(ann, line, reply)
    check_time(line, asked, 100ms * moves)
  }
}

// Against a computer player it's always this client's turn, so no hint is refused.
fn flood(client: net.Conn) {
  batch = "hint\n".repeat(hints_per_batch)
  _ = tasks.all(
    () => {
      loop {
        client.add(batch.bytes) catch _ { return }
      }
    },
    () => {
      while (client.next() catch _ { none }) is some(heard) {
        if heard.contains("No: ") { panic("a hint was refused") }
      }

      if not tasks.is_canceled() { panic("the flood's connection ended") }
    },
  )
}

fn watch_turns(port: net.Port, room: Str) {
  (bo, cy) = (net.connect("127.0.0.1", port), net.connect("127.0.0.1", port))
  ask(bo, "join {room} bo", "bo joins")
  ask(cy, "join {room} cy\nstart 7", "Waiting for bo.")
  for _ in 0..2 {
    began = Clock.monotonic()
    for _ in 0..10 {
      asked = Clock.monotonic()
      ask(bo, "schedule", "Round 12:")
      check_time("a reply", asked, 1s)
    }

    wait_for(cy, "is out of time.")
    check_time("a turn", began, turn_time + clock_slack)
  }
}

fn time_beside_flood(port: net.Port) {
  ann = net.connect("127.0.0.1", port)
  ask(ann, "join shed ann\nbot robo\nstart 7", "Your turn")
  tasks.cancel_when(() => watch_turns(port, "barn"), () => flood(ann))
}

// The clock waits for a mover's lines, but not for an endless stream of them.
fn time_flooded_turn(port: net.Port) {
  (ann, bo) = (net.connect("127.0.0.1", port), net.connect("127.0.0.1", port))
  ask(ann, "join mill ann", "ann joins")
  ask(bo, "join mill bo\nstart 7", "Waiting for ann.")
  began = Clock.monotonic()
  ann.add("hint\n".repeat(3 * hints_per_batch).bytes)
  _ = tasks.cancel_when(
    () => wait_for(bo, "ann is out of time."),
    () => {
      while (ann.next() catch _ { none }) is not none {}
    },
  )
  check_time("a flooded turn", began, turn_time + clock_slack)
}

// These games run out of time together, and each then has six moves to search for.
fn time_beside_deserted_games(port: net.Port) {
  for room in 0..1000 {
    ask(seat_against_computers(port, "room{room}"), "start 7", "Your turn")
  }

  watch_turns(port, "yard")
}

fn main() {
  (server, port) = start_server(turn_time)
  time_moves(port)
  time_beside_flood(port)
  time_flooded_turn(port)
  time_beside_deserted_games(port)
  stop_server(server)
}
