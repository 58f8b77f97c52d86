// Keys, and how long a seat or a game is kept for players who are cut off.
import tasks
import server/scenarios { close, wait, write_bytes }
import ./support { StartedGame, hear, join, say, seat, start_game, with_server }

with scenarios

// Ann is cut off in her first turn. Her second runs from 70 to 130 seconds.
fn reach_second_turn_without_ann(game: StartedGame) {
  game.wait_until(10s)
  close("ann")
  game.wait_until(61s)
  expect hear("bo").contains("ann is out of time.\nann passes.\n")
  game.wait_until(70s)
  expect say("bo", "pass\npass").ends_with("Waiting for ann.\n")
}

fn cut_off_both_after_a_plant(game: StartedGame) {
  _ = say("ann", "plant e3 g5 h1")
  game.wait_until(5s)
  for name in ["ann", "bo"] { close(name) }
  game.wait_until(10s)
  expect say("cy", "join shed cy").ends_with("No: a game is being played in that room.\n")
}

// Starts a game, cuts off both of its players, and returns the lines that get their seats back.
fn desert_game(room: Str) -> List<Text> {
  names = ["ann", "bo"]
  game = start_game(names, room: room)
  for name in names { close(name) }
  names.map(name => game.key(name))
}

test "a player who is cut off gets their seat back with their key" {
  with_server(() => {
    game = start_game(["ann", "bo"])
    _ = say("ann", "plant e3 g5 h1")
    close("ann")
    wait(1s)
    expect hear("bo").ends_with("ann is cut off, and has until their next turn ends to rejoin.\n")

    heard = say("ann-again", game.key("ann"))
    expect heard.contains("ann has 1 fruit; ladder 1 at") and heard.ends_with("Waiting for bo.\n")
    expect hear("bo") == "ann is back.\n"
  })
}

test "a key gets its own player's seat, and leaves the others where they are" {
  with_server(() => {
    names = ["ann", "bo", "cy"]
    game = start_game(names)
    who = each(0..3)
    expect say("again", game.key(names[who])).contains("{names[who]} is back.\n")
    for at, name in names {
      expect hear(name).contains("Your seat has moved") == (at == who)
    }

    expect say("again", "pass")
      .starts_with(if who == 0 { "ann passes." } else { "No: it's ann's turn." })
  })
}

test "a key is no use to someone who had the same name in the same room before" {
  with_server(() => {
    old_key = join("ann")
    _ = say("ann", "leave")
    expect join("ann") != old_key
    expect say("thief", old_key).ends_with("No: no seat in that room has that key.\n")
  })
}

test "a wrong key, or one for another room, gets no seat and ends the connection" {
  with_server(() => {
    game = start_game(["ann", "bo"])
    close("ann")
    key = game.key("ann")
    guess = each("rejoin shed {"0".repeat(32)}", "{key[..20]}", key.replace("shed", "barn"))
    reply = write_bytes("thief", "{guess}\npass\n", 1s)
    expect reply.bytes().ends_with("No: no seat in that room has that key.\n") and reply.is_closed()
    expect not hear("bo").contains("ann passes")
  })
}

test "a key takes over a seat in a room with no game, but not for a client that has one" {
  with_server(turn_time: 1m, () => {
    key = join("ann")
    seat(["bo"])
    _ = hear("ann")
    for line in [key, "rejoin shed 0"] {
      expect say("bo", line) == "No: you already have a seat. Type leave first.\n"
    }

    _ = hear("ann-again")
    expect say("ann-again", key) == "ann is back.\n"
    expect hear("bo") == "ann is back.\n"
    reply = write_bytes("ann", "", 1s)
    expect reply.bytes().utf8_lossy() == "Your seat has moved to another connection.\n"
    expect reply.is_closed()
  })
}

test "when several connections use a key at once, one ends up with the seat" {
  with_server(() => {
    game = start_game(["ann", "bo"])
    replies = simulate(only: [], () => tasks.map_index(3, i => say("ann{i}", game.key("ann"))))
    expect replies.count(reply => reply.contains("Your seat has moved")) == 2
    expect hear("ann").ends_with("Your seat has moved to another connection.\n")
    expect hear("bo") == "ann is back.\n".repeat(3)
  })
}

test "a connection that's being closed can't take its seat back with a line in flight" {
  with_server(() => {
    game = start_game(["ann", "bo"])
    _ = say("ann-again", "help")
    replies = simulate(only: [], () => {
      tasks.map(["ann-again", "ann"], name => write_bytes(name, "{game.key("ann")}\n", 1s))
    })

    expect replies.count(reply => reply.is_closed()) == 1
    expect hear("bo") == "ann is back.\n"
  })
}

test "dropping the connection and rejoining doesn't buy more time" {
  with_server(() => {
    game = start_game(["ann", "bo"])
    wait(100s)
    if each(true, false) { close("ann") }
    wait(50s)
    expect say("ann-again", game.key("ann")).ends_with("You have 30 seconds.\n")
    wait(31s)
    expect hear("bo").contains("ann is out of time.\nann passes.\n")
  })
}

test "a player who is cut off late in their turn passes, and can still rejoin" {
  with_server(turn_time: 1m, () => {
    game = start_game(["ann", "bo"])
    game.wait_until(59s)
    close("ann")
    game.wait_until(61s)
    heard = hear("bo")
    expect heard.contains("ann is out of time.\nann passes.\n") and heard.contains("Your turn, bo")

    game.wait_until(90s)
    shown = say("ann", game.key("ann"))
    expect shown.contains("ann is back.\nRound 1 of 12\n") and shown.ends_with("Waiting for bo.\n")
  })
}

test "a player who is cut off between turns holds up one, and then loses the seat" {
  with_server(() => {
    game = start_game(["ann", "bo", "cy"])
    _ = say("ann", "pass")
    close("ann")
    for name in ["bo", "cy", "bo", "cy"] { _ = say(name, "pass") }
    wait(182s)
    expect hear("bo").contains("ann is out of time.\nann leaves shed.\nRound 3 begins.")
    expect hear("cy").contains("Your turn, cy")
    expect say("ann", game.key("ann")).ends_with("No: no seat in that room has that key.\n")
  })
}

test "a player who is cut off in one turn, and for all of the next, loses the seat" {
  with_server(turn_time: 1m, () => {
    game = start_game(["ann", "bo"])
    reach_second_turn_without_ann(game)
    game.wait_until(128s)
    expect hear("bo") == ""
    game.wait_until(131s)
    heard = hear("bo")
    expect heard.starts_with("ann is out of time.\nann leaves shed.\n")
    expect heard.contains("Game over: bo wins.")
    expect say("ann", game.key("ann")).ends_with("No: no seat in that room has that key.\n")
  })
}

test "a moment's connection saves the seat for that turn, and not for the next" {
  with_server(turn_time: 1m, () => {
    game = start_game(["ann", "bo"])
    reach_second_turn_without_ann(game)
    game.wait_until(100s)
    expect say("ann", game.key("ann")).contains("Your turn, ann")
    game.wait_until(101s)
    close("ann")

    game.wait_until(131s)
    heard = hear("bo")
    expect heard.contains("ann is out of time.\nann passes.\nRound 3 begins.")
    expect heard.ends_with("Waiting for ann.\n")
    game.wait_until(188s)
    expect hear("bo") == ""
    game.wait_until(192s)
    expect hear("bo").starts_with("ann is out of time.\nann leaves shed.\n")
  })
}

test "players who are all cut off together get their game back" {
  with_server(turn_time: 1m, () => {
    game = start_game(["ann", "bo"])
    cut_off_both_after_a_plant(game)
    game.wait_until(20.5s)
    expect say("ann", game.key("ann")).contains("ann has 1 fruit; ladder 1 at e3 h1 g5")
    expect say("bo", game.key("bo"))
      .ends_with("Your turn, bo: plant, swing or pass. You have 40 seconds.\n")
  })
}

test "a game that nobody comes back to ends on the clock, and its room closes" {
  with_server(turn_time: 1m, () => {
    game = start_game(["ann", "bo"])
    cut_off_both_after_a_plant(game)
    game.wait_until(119s)
    expect say("cy", "join shed cy") == "No: a game is being played in that room.\n"
    game.wait_until(130s)
    expect say("ann", game.key("ann")).ends_with("No: no seat in that room has that key.\n")
    expect say("bo", game.key("bo")).ends_with("No: no seat in that room has that key.\n")
    expect say("cy", "rooms").starts_with("No room has a free seat.")
    expect say("cy", "join shed cy").starts_with("cy joins shed. Seated: cy.\n")
  })
}

test "a thousand games with nobody connected are kept, and no more" {
  set_time_limit(120s)
  with_server(turn_time: 1h, () => {
    kept = List.filled_by(1000, i => desert_game("room{i}"))
    for key in desert_game("extra") {
      expect say("cy", key).ends_with("No: no seat in that room has that key.\n")
    }

    expect say("di", kept[999][0]).contains("ann is back.\n")
    for at, key in desert_game("next") { expect say("next{at}", key).contains(" is back.\n") }

    // The limit doesn't close a game that's already kept, when its clock moves it on.
    _ = desert_game("last")
    wait(1h)
    expect say("ed", kept[0][1]).contains("Your turn, bo")

    // Games that have ended no longer count.
    wait(1h)
    for room in ["late", "later"] { _ = desert_game(room) }
    expect say("flo", desert_game("latest")[0]).contains("ann is back.\n")
  })
}
