// Clients that send nothing for a long time.
import server/scenarios { wait, write_bytes }
import ./support { Stopwatch, hear, say, seat, start_game, with_server }

with scenarios

// What can happen while ann sits in the shed, and whether it restarts the count of her silence.
table Stir  | who: Str | line: Str                      | restarts: Bool {
  command   | "ann"    | "rooms"                        | true
  refusal   | "ann"    | "pass"                         | true
  typo      | "ann"    | "dance"                        | true
  blank     | "ann"    | ""                             | true
  arrival   | "bo"     | "join shed bo"                 | false
  chatter   | "bo"     | "board"                        | false
  departure | "bo"     | "leave"                        | false
  game      | "bo"     | "join shed bo\nstart 7\nleave" | true
}

type Sevens = Int where 0 <= it <= 4
type Stirs = List<(Sevens, Stir)> where it.size <= 8

test "ten minutes of silence only drop a client that has no seat" {
  with_server(() => {
    seat(["ann"])
    _ = say("bo", "help")
    wait(590s)
    expect hear("bo") == ""
    wait(10s)
    expect hear("bo") == "You were silent for too long.\n"
    expect say("ann", "leave") == "ann leaves shed.\n"
  })
}

test "a line that's left unfinished for ten minutes ends even a seated connection" {
  with_server(() => {
    seat(["ann", "bo"])
    _ = write_bytes("ann", "sta", 1s)
    wait(590s)
    expect hear("bo") == ""
    wait(10s)
    expect hear("bo") == "ann leaves shed.\n"
  })
}

test "a line that's never finished doesn't keep a seat, however slowly it's typed" {
  with_server(() => {
    seat(["ann"])
    for _ in 0..3 {
      wait(9m)
      expect not write_bytes("ann", "x", 1s).is_closed()
    }

    wait(3m)
    expect hear("ann") == "You were silent for too long.\n"
  })
}

test "a player who is silent for 30 minutes with no game loses the seat" {
  with_server(turn_time: 1m, () => {
    watch = Stopwatch.start()
    seat(["ann"])
    watch.wait_until(10m)
    seat(["bo"])
    watch.wait_until(30m - 2s)
    expect hear("ann").ends_with("Type start when everyone is here.\n")

    watch.wait_until(30m + 1s)
    reply = write_bytes("ann", "", 1s)
    expect reply.bytes().utf8_lossy() == "You were silent for too long.\n" and reply.is_closed()
    expect hear("bo") == "ann leaves shed.\n"
    expect say("bo", "rooms") == "Rooms with a free seat:\n  shed: bo\n"
  })
}

test "silence during a game doesn't count, however long the game is" {
  turn_time = each(1m, 1h)
  with_server(turn_time, () => {
    game = start_game(["ann", "bo"])
    game.wait_until(turn_time * 24 + 30m - 2s)
    for name in ["ann", "bo"] { expect hear(name).ends_with("Type start to play again.\n") }

    // Each of the 24 turns may have run a second over.
    game.wait_until(turn_time * 24 + 30m + 25s)
    for name in ["ann", "bo"] {
      expect hear(name).ends_with("You were silent for too long.\n")
    }

    expect say("cy", "rooms").contains("No room has a free seat.")
  })
}

test "a seat is lost 30 minutes after its player's last line or game, whatever else happens" (
  stirs: Stirs,
) {
  with_server(() => {
    var silence = Stopwatch.start()
    seat(["ann"])
    for (sevens, stir) in stirs {
      if silence.elapsed() + 7m * sevens < 29m { wait(7m * sevens) }
      _ = hear("bo")  // If he has been disconnected, his next line opens a new connection.
      if stir.restarts { silence = Stopwatch.start() }
      _ = say(stir.who, stir.line)
    }

    silence.wait_until(30m - 2s)
    expect not write_bytes("ann", "", 1s).is_closed()
    silence.wait_until(30m + 1s)
    expect hear("ann").ends_with("You were silent for too long.\n")
  })
}

test "a computer player is never silent, but goes with the last person who is" {
  with_server(turn_time: 1m, () => {
    seat(["ann"])
    watch = Stopwatch.start()
    _ = say("ann", "bot robo")
    watch.wait_until(10m)
    _ = say("bo", "join shed bo")
    watch.wait_until(30m + 1s)
    expect say("cy", "rooms").ends_with("  shed: robo (easy), bo\n")
    watch.wait_until(40m + 1s)
    expect say("di", "rooms").contains("No room has a free seat.")
  })
}
