import ./clocks { Backlogs }
import ./dispatch
import ./fixtures { connect, hear }
import ./room { Refusal }

with Shared = lobby.new(1m),
  Backlogs = clocks.new_backlogs(),
  HintPermits = semaphore.Semaphore.new(1)

fn send(client: ClientId, lines: Str) {
  for line in lines.lines() { dispatch.run(client, command.parse(line)) }
}

// Returns the client of a person whose room is waiting for a computer player's move.
fn pass_to_robo(room: Str) -> ClientId {
  ann = connect()
  send(ann, "join {room} ann\nbot robo hard\nstart 7\npass")
  _ = hear(ann)
  ann
}

// It has the last turn of round 1, and the first of round 2.
fn expect_robo_to_have_moved(ann: ClientId) {
  heard = hear(ann).text
  expect heard.count("robo plants ") == 2 and heard.contains("Your turn, ann")
}

test "rooms that wait at the same time all get their moves, even if they outnumber the helpers" {
  clients = List.filled_by(cores.count() + 2, room => pass_to_robo("room{room}"))
  simulate(only: [], () => tasks.limit_waits(10s, play))
  for ann in clients { expect_robo_to_have_moved(ann) }
}

test "a search that's stopped is tried again" {
  ann = pass_to_robo("shed")
  simulate(only: [:task_panic], () => tasks.limit_waits(1m, play))
  expect_robo_to_have_moved(ann)
}

// It's bo's turn, and ann's ladder stands on the best ground.
fn reach_turn_of_bo() -> (ClientId, ClientId) {
  (ann, bo) = (connect(), connect())
  send(ann, "join shed ann")
  send(bo, "join shed bo\nbot robo")
  send(ann, "start 7\nplant g9 i5 l9")
  _ = hear(bo)
  (ann, bo)
}

// The test holds the only permit, so the event comes after the hint has read the game, and before
// its search has ended.
fn hint_during<E>(client: ClientId, event: concurrent fn() fails E) {
  _ = tasks.all(
    () => semaphore.with_permit(HintPermits, () => {
      _ = tasks.sleep(2s)
      event()
    }),
    () => {
      _ = tasks.sleep(1s)
      give_hint(client)
    },
  )
}

test "a hint is found again if someone resigns during its search" {
  (ann, bo) = reach_turn_of_bo()
  give_hint(bo)
  stale = hear(bo).text

  hint_during(bo, () => send(ann, "leave"))
  heard = hear(bo).text
  give_hint(bo)
  fresh = hear(bo).text
  expect fresh != stale
  expect heard == "ann leaves shed.\n{fresh}"
}

test "a hint is refused if the turn runs out during its search" {
  (_, bo) = reach_turn_of_bo()
  _ = tasks.sleep(1m)
  expect hint_during(bo, () => {
    tasks.limit_waits(2s, () => { _ = tasks.all(clocks.enforce, play) })
    send(bo, "pass")  // He leads round 2.
    play_in("shed")
  }) fails Refusal.illegal_move("it's ann's turn.")

  expect not hear(bo).text.contains("Hint: ")
}
