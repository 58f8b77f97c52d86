// Times games between people on the built server, beside 1,000 with three hard computer players.
import net
import tasks
import ./support { ask, check_time, seat_against_computers, start_server, stop_server, wait_for }

const turn_time = 10s
const plant = "plant e3 g5 h1"

type Pair { ann: net.Conn, bo: net.Conn, bo_key: Text }

fn seat_pairs(port: net.Port, prefix: Str, count: Size) -> List<Pair> {
  List.filled_by(count, room => {
    (ann, bo) = (net.connect("127.0.0.1", port), net.connect("127.0.0.1", port))
    ask(ann, "join {prefix}{room} ann", "ann joins")
    bo.add("join {prefix}{room} bo\n")
    greeting = wait_for(bo, "Type start")
    rest = greeting.cut_text("type: ").1 else panic("bo wasn't given a key")
    Pair { ann, bo, bo_key: rest.lines()[0] }
  })
}

fn seat_crowd(port: net.Port) -> List<net.Conn> {
  List.filled_by(1000, room => seat_against_computers(port, "loft{room}"))
}

fn sleep_until(time: MonotonicTime) {
  if Clock.monotonic() > time { panic("setting up took too long") }
  _ = tasks.sleep(time - Clock.monotonic())
}

fn answer_lines_sent_in_time(port: net.Port) {
  crowd = seat_crowd(port)
  movers = seat_pairs(port, "shed", 20)
  var returners = seat_pairs(port, "barn", 20)
  began = Clock.monotonic()
  for pair in movers { ask(pair.ann, "start 7", "Your turn") }
  for edit pair in returners {
    ask(pair.ann, "start 7", "Your turn")
    pair.bo = net.connect("127.0.0.1", port)
    wait_for(pair.ann, "bo is cut off")
    ask(pair.ann, "pass", "Waiting for bo.")
  }

  for ann in crowd { ask(ann, "start 7", "Your turn") }
  sleep_until(began + 8s)
  for ann in crowd { ann.add("{plant}\n") }
  for pair in movers { pair.ann.add("{plant}\n") }
  for pair in returners { pair.bo.add("{pair.bo_key}\n") }

  sent = Clock.monotonic()
  for pair in movers { wait_for(pair.ann, "ann plants") }
  for pair in returners { wait_for(pair.bo, "bo is back.") }
  check_time("an answer between people", sent, 1s)
  for ann in crowd {
    if wait_for(ann, "ann plants").contains("out of time") { panic("a move was counted as late") }
  }
}

fn end_turns_on_time(port: net.Port) {
  crowd = seat_crowd(port)
  pairs = seat_pairs(port, "shed", 2000)
  tasks.each_index(pairs.size, room => {
    if room % 2 == 0 { crowd[room / 2].add("start 7\n") }
    asked = Clock.monotonic()
    ask(pairs[room].ann, "start 7", "Your turn")
    began = Clock.monotonic()
    wait_for(pairs[room].ann, "ann is out of time.")
    if Clock.monotonic() - asked < turn_time { panic("a turn ended early") }
    check_time("a turn between people", began, turn_time + 2s)
  })
}

fn answer_ahead_of_hints(port: net.Port) {
  crowd = seat_crowd(port)
  pairs = seat_pairs(port, "shed", 20)
  for ann in crowd { ask(ann, "start 7", "Your turn") }
  for pair in pairs { ask(pair.ann, "start 7", "Your turn") }
  for ann in crowd { ann.add("hint\nhint\n") }
  for pair in pairs { pair.ann.add("hint\nhint\n{plant}\n") }

  sent = Clock.monotonic()
  for pair in pairs { wait_for(pair.ann, "ann plants") }
  check_time("a move after hints", sent, 1s)
}

fn on_new_server<E>(trial: fn(net.Port) fails E) {
  (server, port) = start_server(turn_time)
  trial(port)
  stop_server(server)
}

fn main() {
  on_new_server(answer_lines_sent_in_time)
  on_new_server(end_turns_on_time)
  on_new_server(answer_ahead_of_hints)
}
