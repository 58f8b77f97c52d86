// Skipping the turn of a player who's cut off.
import tasks
import server/scenarios { close }
import ./support {
  StartedGame, Stopwatch, cut_off, hear, round_2_begins, say, seat, start_game, with_server,
  your_turn_ann,
}

with scenarios

// Bo leads 6 to 1 when he's cut off at 10 s, and ann hurries the game on.
fn skip_bo_and_try_again(game: StartedGame) {
  _ = say("ann", "plant e3 g5 h1")
  _ = say("bo", "plant d6 e8 f6\npass")
  game.wait_until(10s)
  cut_off("bo", "ann")
  game.wait_until(15s)
  _ = say("ann", "swing h1 h2\npass")
  heard = say("ann", "skip")
  expect heard.starts_with("ann skips bo.\nbo passes.\nRound 4 begins.")
  expect heard.ends_with("Waiting for bo.\n")
  game.wait_until(20.5s)
  expect say("ann", "skip") == "No: bo has 50 seconds to come back.\n"
}

test "help lists skip" {
  with_server(() => { expect say("ann", "help").contains("\n  skip  ") })
}

test "a skip ends just one turn of a player who's cut off, and the next has its full time" {
  with_server(turn_time: 1m, () => {
    game = start_game(["ann", "bo"])
    game.wait_until(5s)
    _ = say("ann", "plant e3 g5 h1")
    game.wait_until(10s)
    cut_off("bo", "ann")
    game.wait_until(15s)
    expect say("ann", "skip") == "ann skips bo.\nbo passes.\n{round_2_begins}Waiting for bo.\n"
    game.wait_until(25.5s)
    expect say("bo", game.key("bo"))
      .ends_with("Your turn, bo: plant, swing or pass. You have 50 seconds.\n")
  })
}

test "a skipped player still picks, and gets their seat, ladder and basket back" {
  with_server(turn_time: 1m, () => {
    game = start_game(["ann", "bo"])
    _ = say("ann", "plant e3 g5 h1")
    _ = say("bo", "plant d6 e8 f6")
    game.wait_until(10s)
    cut_off("bo", "ann")
    heard = say("ann", "skip")
    expect heard.starts_with("""
      ann skips bo.
      bo passes.
      bo picks 4 high at e7, 2 low at e7, and has 6 fruit.
      Round 2 of 12
      """)
    expect heard.ends_with(your_turn_ann)
    expect say("bo", game.key("bo")).contains("bo has 6 fruit; ladder 1 at d6 f6 e8")
  })
}

test "skipping the last turn ends the game, which the skipped player can win" {
  with_server(turn_time: 1m, () => {
    start_game(["ann", "bo"])
    _ = say("ann", "plant e3 g5 h1")
    for turn in 1..23 {
      _ = say(if turn % 4 is 0 | 3 { "ann" } else { "bo" }, "pass")
    }

    cut_off("ann", "bo")
    expect say("bo", "skip") == """
      bo skips ann.
      ann passes.
      ::: ann has 2 fruit; ladder 1 at e3 h1 g5 (steep); 2 ladders to plant
      ~~~ bo has 0 fruit; 3 ladders to plant
      Game over: ann wins.
      Type start to play again.

      """
  })
}

test "a computer player moves after a skip" {
  with_server(turn_time: 1m, () => {
    seat(["ann", "bo"])
    _ = say("ann", "bot robo hard\nstart 7\nplant e3 g5 h1")
    cut_off("bo", "ann")
    expect say("ann", "skip") == """
      ann skips bo.
      bo passes.
      robo plants ladder 1 at g9 i5 l9 (firm).
      {round_2_begins}Waiting for bo.

      """
  })
}

test "a skip that's refused is private, and leaves the clock alone" {
  with_server(turn_time: 1m, () => {
    seat(["ann", "bo"])
    expect say("ann", "skip") == "No: no game is being played. Type start.\n"
    expect hear("bo") == ""
    watch = Stopwatch.start()
    _ = say("ann", "start 7")
    _ = hear("bo")

    watch.wait_until(30s)
    expect say("ann", "skip") == "No: it's your own turn.\n"
    expect say("bo", "skip") == "No: ann is still connected.\n"
    expect say("bo", "skip ann") == "No: write it as: skip\n"
    expect say("cy", "skip").ends_with("No: you need a seat first. Type join ROOM NAME.\n")

    // Hearing nothing takes a second, so this lasts until 59 s.
    watch.wait_until(56s)
    for name in ["ann", "bo", "cy"] { expect hear(name) == "" }
    watch.wait_until(61s)
    expect hear("bo").starts_with("ann is out of time.\nann passes.\n")
  })
}

test "a player who has rejoined can't be skipped" {
  with_server(turn_time: 1m, () => {
    game = start_game(["ann", "bo"])
    game.wait_until(5s)
    _ = say("ann", "pass")
    game.wait_until(10s)
    cut_off("bo", "ann")
    game.wait_until(20s)
    _ = say("bo", game.key("bo"))
    game.wait_until(21s)
    expect say("ann", "skip") == "bo is back.\nNo: bo is still connected.\n"
    game.wait_until(64s)
    expect hear("ann") == ""
    game.wait_until(66s)
    expect hear("ann").starts_with("bo is out of time.\nbo passes.\n")
  })
}

test "nobody can skip from another room, or from a seat that they've left" {
  with_server(turn_time: 1m, () => {
    start_game(["ann", "bo", "cy"])
    _ = say("cy", "leave")
    _ = say("di", "join barn di")
    cut_off("ann", "bo")
    expect say("cy", "skip") == "No: you need a seat first. Type join ROOM NAME.\n"
    expect say("di", "skip") == "No: no game is being played. Type start.\n"
    expect hear("bo") == ""
  })
}

test "a skip unseats a player who was cut off before the turn, over a turn time ago" {
  with_server(turn_time: 1m, () => {
    game = start_game(["ann", "bo", "cy"])
    game.wait_until(5s)
    close("cy")
    game.wait_until(50s)
    _ = say("ann", "pass")
    game.wait_until(100s)
    _ = say("bo", "pass")
    _ = hear("ann")

    game.wait_until(105s)
    (heard, news) = (say("bo", "skip"), "bo skips cy.\ncy leaves shed.\n{round_2_begins}")
    expect heard.starts_with(news)
    expect heard.ends_with("Your turn, bo: plant, swing or pass. You have 60 seconds.\n")
    expect hear("ann") == "{news}Waiting for bo.\n"
    expect say("bo", "baskets").ends_with("cy has 0 fruit; resigned\n")
    expect say("cy", game.key("cy")).ends_with("No: no seat in that room has that key.\n")
  })
}

test "a skip can't take a seat until a turn time after its player was last cut off" {
  with_server(turn_time: 1m, () => {
    game = start_game(["ann", "bo"])
    cut_off("bo", "ann")
    game.wait_until(30s)
    _ = say("bo", game.key("bo"))
    cut_off("bo", "ann")
    game.wait_until(50s)
    _ = say("ann", "pass")

    // He has two turns in a row, and both began after he was cut off.
    game.wait_until(89.5s)
    expect say("ann", "skip").starts_with("ann skips bo.\nbo passes.\n")
    expect say("ann", "skip") == "No: bo has 1 second to come back.\n"
    if each(true, false) {
      expect say("bo", game.key("bo")).contains("bo is back.\n")
      return
    }

    game.wait_until(92s)
    heard = say("ann", "skip")
    expect heard.starts_with("ann skips bo.\nbo leaves shed.\n")
    expect heard.contains("Game over: ann wins.\n")
  })
}

test "a second skip is refused until a turn time after the player was cut off" {
  with_server(turn_time: 1m, () => {
    game = start_game(["ann", "bo"])
    skip_bo_and_try_again(game)
    game.wait_until(69.5s)
    expect say("ann", "skip") == "No: bo has 1 second to come back.\n"
    game.wait_until(71s)
    heard = say("ann", "skip")
    expect heard.starts_with("ann skips bo.\nbo leaves shed.\n")
    expect heard.contains("Game over: ann wins.\n")
  })
}

test "a second skip is refused even if it's from another player" {
  with_server(turn_time: 1m, () => {
    game = start_game(["ann", "bo", "cy"])
    game.wait_until(10s)
    cut_off("cy", "ann")
    for name in ["ann", "bo"] { _ = say(name, "pass") }
    _ = hear("ann")
    expect say("ann", "skip").starts_with("ann skips cy.\ncy passes.\n")
    _ = say("bo", "pass")
    _ = hear("ann")

    game.wait_until(20.5s)
    expect say("bo", "skip") == "No: cy has 50 seconds to come back.\n"
    expect hear("ann") == ""
  })
}

test "a player who rejoins and is cut off again can be skipped once more" {
  with_server(turn_time: 1m, () => {
    game = start_game(["ann", "bo"])
    skip_bo_and_try_again(game)
    game.wait_until(30.5s)
    shown = say("bo", game.key("bo"))
    expect shown.contains("Round 4 of 12\n") and shown.contains("bo has 6 fruit; ladder 1 at d6")
    expect shown.ends_with("Your turn, bo: plant, swing or pass. You have 45 seconds.\n")

    game.wait_until(35s)
    cut_off("bo", "ann")
    game.wait_until(36s)
    expect say("ann", "skip").starts_with("ann skips bo.\nbo passes.\n")
    _ = say("ann", "pass\npass")
    game.wait_until(40.5s)
    expect say("ann", "skip") == "No: bo has 55 seconds to come back.\n"
  })
}

test "a turn that runs out doesn't count as the one that may be skipped" {
  with_server(turn_time: 1m, () => {
    game = start_game(["ann", "bo"])
    _ = say("ann", "pass")
    game.wait_until(50s)
    cut_off("bo", "ann")
    game.wait_until(62s)
    expect hear("ann").starts_with("bo is out of time.\nbo passes.\n")
    expect say("ann", "skip").starts_with("ann skips bo.\nbo passes.\n")
  })
}

test "people who skip at once end one turn between them" {
  with_server(turn_time: 1m, () => {
    start_game(["ann", "bo", "cy", "di"])
    cut_off("ann", "bo")
    replies = simulate(only: [], () => tasks.map(["bo", "cy", "di"], name => say(name, "skip")))
    for reply in replies {
      expect reply.count(" skips ") == 1 and reply.contains(" skips ann.\nann passes.\n")
    }

    expect replies.sum(reply => reply.count("No: ")) == 2
    expect say("bo", "board").contains("Your turn, bo")
  })
}

test "a player who rejoins just as they're skipped is only skipped before they're back" {
  with_server(turn_time: 1m, () => {
    game = start_game(["ann", "bo"])
    cut_off("ann", "bo")
    _ = say("ann", "help")
    lines: List<(Str, Str)> = [("bo", "skip"), ("ann", game.key("ann"))]
    replies = simulate(only: [], () => tasks.map(lines, ((name, line)) => say(name, line)))
    if replies[0].starts_with("ann is back.\n") {
      expect replies[0] == "ann is back.\nNo: ann is still connected.\n"
      expect replies[1].contains("Your turn, ann")
    } else {
      expect replies[0].starts_with("bo skips ann.\nann passes.\n")
      expect replies[1].starts_with("ann is back.\n") and replies[1].ends_with("Waiting for bo.\n")
    }
  })
}

test "a skip doesn't overtake a key that arrived in time" {
  with_server(turn_time: 1m, () => {
    game = start_game(["ann", "bo"])
    cut_off("bo", "ann")
    _ = hear("bo")
    game.wait_until(30s)
    _ = say("ann", "pass")
    game.wait_until(50s)
    scenarios.main_host().pause(15s)
    _ = say("ann", "skip")
    _ = say("bo", "start\nrooms\n{game.key("bo")}")
    game.wait_until(66s)
    expect hear("ann") == "bo is back.\nNo: bo is still connected.\n"
  })
}

test "a skip from a client that has no seat, or loses it, can't stop the clocks" {
  with_server(turn_time: 1m, () => {
    game = start_game(["ann", "bo"])
    for name in ["cy", "bo-again"] { _ = hear(name) }
    game.wait_until(10s)
    scenarios.main_host().pause(5s)
    _ = say(each("cy", "bo"), "skip\nskip")
    _ = say("bo-again", game.key("bo"))
    game.wait_until(61.5s)
    expect hear("ann").contains("ann is out of time.\n")
  })
}
