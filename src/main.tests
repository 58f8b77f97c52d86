// These tests run the real main on a simulated network and clock.
import tasks
import server/scenarios { close, wait }
import ./scenes/support {
  StartedGame, Stopwatch, cut_off, hear, round_2_begins, say, seat, start_game, with_server,
  your_turn_ann,
}

test "a hint is for the mover alone, says what test would, and changes nothing" with scenarios {
  with_server(turn_time: 1m, () => {
    expect say("ann", "hint").ends_with("No: you need a seat first. Type join ROOM NAME.\n")
    seat(["ann", "bo"])
    expect say("ann", "hint") == "No: no game is being played. Type start.\n"
    _ = say("ann", "start 7")
    _ = hear("bo")
    expect say("bo", "hint") == "No: it's ann's turn.\n"

    wait(20s)
    forecast = say("ann", "test plant g9 i5 l9")
    expect forecast.starts_with("That would be ladder 1 at g9 i5 l9 (firm).\n")
    for _ in 0..2 {
      expect say("ann", "hint") == "Hint: plant g9 i5 l9\n{forecast}"
    }

    board = say("ann", "board")
    expect board.contains("ann has 0 fruit; 3 ladders to plant")
    expect board.ends_with("You have 40 seconds.\n")
    expect hear("bo") == ""
  })
}

test "help lists the commands for computer players and hints" with scenarios {
  with_server(() => {
    help = say("ann", "help")
    for usage in ["bot NAME [easy|hard]", "drop NAME", "hint"] {
      expect help.contains("\n  {usage}  ")
    }
  })
}

test "a hard computer player moves at once, even twice in a row" with scenarios {
  with_server(turn_time: 1m, () => {
    seat(["ann"])
    expect say("ann", "bot robo hard")
      == "robo joins shed. Seated: ann, robo (hard).\nType start when everyone is here.\n"
    _ = say("ann", "start 7")
    heard = say("ann", "plant e3 g5 h1")
    expect heard.starts_with("""
      ann plants ladder 1 at e3 h1 g5 (steep).
      ann picks 1 low at g2, and has 1 fruit.
      robo plants ladder 1 at g9 i5 l9 (firm).
      Round 2 begins. Newly ripe: 4 high at e7, 2 low at e7, 2 low at k8.
      robo plants ladder 2 at b7 f4 e8 (firm).
      robo picks 4 high at e7, 2 low at e7, 2 low at k8, and has 8 fruit.
      Round 2 of 12
      """)
    expect heard.ends_with(your_turn_ann)
    expect not heard.contains("Waiting for") and not heard.contains("(hard)")
  })
}

test "lines that are sent together each wait for the computer players' moves" with scenarios {
  with_server(turn_time: 1m, () => {
    seat(["ann"])
    heard = say("ann", "bot robo hard\nstart 7\npass\nbaskets\npass\npass\nleave")
    expect heard.count("ann passes.") == 3 and not heard.contains("No: ")
    expect heard.ends_with("{your_turn_ann}ann leaves shed.\n")
  })
}

test "a computer player is easy by default, and passes if it can reach nothing ripe"
    with scenarios {
  with_server(turn_time: 1m, () => {
    start_game(["ann"], bot: "robo")
    heard = say("ann", "plant e3 g5 h1")
    expect heard.contains("robo passes.\nRound 2 begins.")
    expect heard.contains("robo plants ladder 1 at b6 f4 e8 (firm).\n")
    expect heard.contains("robo has 6 fruit") and heard.ends_with(your_turn_ann)
  })
}

test "following the hints beats an easy computer player, which leads the next game" with scenarios {
  with_server(turn_time: 1m, () => {
    start_game(["ann"], bot: "robo")
    var moves = List<Text>(), heard = ""
    for _ in 0..12 {
      (move, rest) = say("ann", "hint").trim_prefix("Hint: ").cut('\n')
      expect rest == if move == "pass" { "" } else { say("ann", "test {move}") }
      moves.push(move)
      heard.add(say("ann", move))
    }

    expect moves[..5]
      == ["plant g9 i5 l9", "plant g4 i2 k5", "plant c3 f2 g5", "swing 3 g5 d1", "pass"]
    expect heard.cut_text("Round 3 begins.").0.contains("robo swings h1 to e8: ")
    expect heard.contains("ann has 68 fruit") and heard.contains("robo has 44 fruit")
    expect heard.ends_with("Game over: ann wins.\nType start to play again.\n")

    again = say("ann", "start 7")
    expect again.contains("robo plants ladder 1 at d4 h1 h6 (firm).\n")
    expect again.contains("robo has 10 fruit") and again.ends_with(your_turn_ann)
    expect not (heard + again).contains("Waiting for")
  })
}

test "a computer player takes a seat as a person would, until it's dropped" with scenarios {
  with_server(turn_time: 1m, () => {
    expect say("ann", "bot r1").ends_with("No: you need a seat first. Type join ROOM NAME.\n")
    seat(["ann"])
    expect say("ann", "bot ann") == "No: someone in that room has that name.\n"
    expect say("ann", "bot r1 clever") == "No: write it as: bot NAME [easy|hard]\n"
    expect say("ann", "bot r1!") == "No: a name is 1 to 16 letters, digits, - or _.\n"
    _ = say("ann", "bot r1")
    expect say("bo", "join shed r1").ends_with("No: someone in that room has that name.\n")
    _ = say("ann", "bot r2 hard\nbot r3 hard")
    expect say("ann", "bot r4") == "No: that room already has 4 players.\n"
    expect say("bo", "join shed bo") == "No: that room already has 4 players.\n"

    expect say("ann", "drop ann") == "No: no computer player has that name.\n"
    expect say("ann", "drop r3") == "r3 leaves shed.\n"
    expect say("ann", "rooms").ends_with("  shed: ann, r1 (easy), r2 (hard)\n")
    expect say("bo", "join shed bo")
      .starts_with("bo joins shed. Seated: ann, r1 (easy), r2 (hard), bo.\n")
  })
}

test "three computer players finish a game, and go when the last person does" with scenarios {
  with_server(turn_time: 1m, () => {
    seat(["ann"])
    _ = say("ann", "bot r1\nbot r2 hard\nbot r3 hard\nstart 7")
    for line in ["bot r4", "drop r1", "drop nobody"] {
      expect say("ann", line) == "No: a game is being played in that room.\n"
    }

    for _ in 0..11 { expect say("ann", "pass").ends_with(your_turn_ann) }
    ending = say("ann", "pass")
    for text in ["r1 has 27 fruit", "r2 has 38 fruit", "r3 has 39 fruit", "Game over: r3 wins."] {
      expect ending.contains(text)
    }

    _ = say("ann", "start 7")
    expect say("ann", "leave") == "ann leaves shed.\n"
    expect say("cy", "join shed cy").contains("cy joins shed. Seated: cy.\n")
  })
}

fn cut_off_ann_against_robo() -> StartedGame {
  game = start_game(["ann"], bot: "robo hard")
  game.wait_until(10s)
  close("ann")
  game
}

test "a computer player moves when the clock ends a turn, with nobody connected" with scenarios {
  with_server(turn_time: 1m, () => {
    game = cut_off_ann_against_robo()
    game.wait_until(90s)
    shown = say("ann", game.key("ann"))
    expect shown.contains("robo has 8 fruit; ladder 1 at g9 i5 l9 (firm); ladder 2 at b7 f4 e8")

    // The clock is checked once a second, so her first turn ran nearly a second over.
    expect shown.ends_with("Your turn, ann: plant, swing or pass. You have 31 seconds.\n")
  })
}

test "a room closes when the clock takes its last person's seat" with scenarios {
  with_server(turn_time: 1m, () => {
    game = cut_off_ann_against_robo()
    game.wait_until(119s)
    expect say("cy", "join shed cy").ends_with("No: a game is being played in that room.\n")
    game.wait_until(130s)
    expect say("cy", "join shed cy").starts_with("cy joins shed. Seated: cy.\n")
  })
}

test "a computer player moves when the person before it leaves" with scenarios {
  with_server(turn_time: 1m, () => {
    seat(["ann"])
    _ = say("ann", "bot robo")
    _ = say("bo", "join shed bo\nstart 7")
    _ = say("ann", each("leave", "quit"))
    heard = hear("bo")
    expect heard.starts_with("ann leaves shed.\nrobo plants ladder 1 at d4 h1 h6 (firm).\n")
    expect heard.ends_with("Your turn, bo: plant, swing or pass. You have 60 seconds.\n")
  })
}

test "anyone in its room can drop a computer player, and nobody can drop a person" with scenarios {
  with_server(turn_time: 1m, () => {
    seat(["ann", "bo"])
    _ = say("bo", "bot robo")
    _ = hear("ann")
    expect say("cy", "drop robo").ends_with("No: you need a seat first. Type join ROOM NAME.\n")
    _ = say("cy", "join barn cy")
    for (who, name) in [("cy", "robo"), ("ann", "bo"), ("ann", "nobody"), ("ann", "robo!")] {
      expect say(who, "drop {name}") == "No: no computer player has that name.\n"
    }

    expect say("ann", "DROP Robo") == "robo leaves shed.\n"
    expect hear("bo") == "robo leaves shed.\n"
  })
}

test "people who seat or drop computer players at once are taken one at a time" with scenarios {
  with_server(turn_time: 1m, () => {
    names = ["ann", "bo", "cy"]
    seat(names)
    _ = say("ann", "bot robo")
    replies =
      simulate(only: [], () => tasks.map(names, name => say(name, "drop robo\nbot {name}-bot")))
    for reply in replies {
      expect reply.count("robo leaves shed.") == 1 and reply.count("-bot joins shed.") == 1
    }

    expect replies.count(reply => reply.contains("No: no computer player has that name.")) == 2
    expect replies.count(reply => reply.contains("No: that room already has 4 players.")) == 2
  })
}

test "help lists skip" with scenarios {
  with_server(() => { expect say("ann", "help").contains("\n  skip  ") })
}

test "a skip ends just one turn of a player who's cut off, and the next has its full time"
    with scenarios {
  with_server(turn_time: 1m, () => {
    game = start_game(["ann", "bo"])
    game.wait_until(5s)
    _ = say("ann", "plant e3 g5 h1")
    game.wait_until(10s)
    cut_off("bo", "ann")
    game.wait_until(15s)
    expect say("ann", "skip") == "ann skips bo.\nbo passes.\n{round_2_begins}Waiting for bo.\n"
    game.wait_until(25.5s)
    expect say("bo", game.key("bo"))
      .ends_with("Your turn, bo: plant, swing or pass. You have 50 seconds.\n")
  })
}

test "a skipped player still picks, and gets their seat, ladder and basket back" with scenarios {
  with_server(turn_time: 1m, () => {
    game = start_game(["ann", "bo"])
    _ = say("ann", "plant e3 g5 h1")
    _ = say("bo", "plant d6 e8 f6")
    game.wait_until(10s)
    cut_off("bo", "ann")
    heard = say("ann", "skip")
    expect heard.starts_with("""
      ann skips bo.
      bo passes.
      bo picks 4 high at e7, 2 low at e7, and has 6 fruit.
      Round 2 of 12
      """)
    expect heard.ends_with(your_turn_ann)
    expect say("bo", game.key("bo")).contains("bo has 6 fruit; ladder 1 at d6 f6 e8")
  })
}

test "a skip that's refused is private, and leaves the clock alone" with scenarios {
  with_server(turn_time: 1m, () => {
    seat(["ann", "bo"])
    expect say("ann", "skip") == "No: no game is being played. Type start.\n"
    expect hear("bo") == ""
    watch = Stopwatch.start()
    _ = say("ann", "start 7")
    _ = hear("bo")

    watch.wait_until(30s)
    expect say("ann", "skip") == "No: it's your own turn.\n"
    expect say("bo", "skip") == "No: ann is still connected.\n"
    expect say("bo", "skip ann") == "No: write it as: skip\n"
    expect say("cy", "skip").ends_with("No: you need a seat first. Type join ROOM NAME.\n")

    // Hearing nothing takes a second, so this lasts until 59 s.
    watch.wait_until(56s)
    for name in ["ann", "bo", "cy"] { expect hear(name) == "" }
    watch.wait_until(61s)
    expect hear("bo").starts_with("ann is out of time.\nann passes.\n")
  })
}

test "a player who has rejoined can't be skipped" with scenarios {
  with_server(turn_time: 1m, () => {
    game = start_game(["ann", "bo"])
    game.wait_until(5s)
    _ = say("ann", "pass")
    game.wait_until(10s)
    cut_off("bo", "ann")
    game.wait_until(20s)
    _ = say("bo", game.key("bo"))
    game.wait_until(21s)
    expect say("ann", "skip") == "bo is back.\nNo: bo is still connected.\n"
    game.wait_until(64s)
    expect hear("ann") == ""
    game.wait_until(66s)
    expect hear("ann").starts_with("bo is out of time.\nbo passes.\n")
  })
}

test "a skip unseats a player who was cut off before the turn, over a turn time ago"
    with scenarios {
  with_server(turn_time: 1m, () => {
    game = start_game(["ann", "bo", "cy"])
    game.wait_until(5s)
    close("cy")
    game.wait_until(50s)
    _ = say("ann", "pass")
    game.wait_until(100s)
    _ = say("bo", "pass")
    _ = hear("ann")

    game.wait_until(105s)
    (heard, news) = (say("bo", "skip"), "bo skips cy.\ncy leaves shed.\n{round_2_begins}")
    expect heard.starts_with(news)
    expect heard.ends_with("Your turn, bo: plant, swing or pass. You have 60 seconds.\n")
    expect hear("ann") == "{news}Waiting for bo.\n"
    expect say("bo", "baskets").ends_with("cy has 0 fruit; resigned\n")
    expect say("cy", game.key("cy")).ends_with("No: no seat in that room has that key.\n")
  })
}

test "a skip can't take a seat until a turn time after its player was last cut off" with scenarios {
  with_server(turn_time: 1m, () => {
    game = start_game(["ann", "bo"])
    cut_off("bo", "ann")
    game.wait_until(30s)
    _ = say("bo", game.key("bo"))
    cut_off("bo", "ann")
    game.wait_until(50s)
    _ = say("ann", "pass")

    // He has two turns in a row, and both began after he was cut off.
    game.wait_until(89.5s)
    expect say("ann", "skip").starts_with("ann skips bo.\nbo passes.\n")
    expect say("ann", "skip") == "No: bo has 1 second to come back.\n"
    if each(true, false) {
      expect say("bo", game.key("bo")).contains("bo is back.\n")
      return
    }

    game.wait_until(92s)
    heard = say("ann", "skip")
    expect heard.starts_with("ann skips bo.\nbo leaves shed.\n")
    expect heard.contains("Game over: ann wins.\n")
  })
}

test "a computer player moves after a skip" with scenarios {
  with_server(turn_time: 1m, () => {
    seat(["ann", "bo"])
    _ = say("ann", "bot robo hard\nstart 7\nplant e3 g5 h1")
    cut_off("bo", "ann")
    expect say("ann", "skip") == """
      ann skips bo.
      bo passes.
      robo plants ladder 1 at g9 i5 l9 (firm).
      {round_2_begins}Waiting for bo.

      """
  })
}

test "skipping the last turn ends the game, which the skipped player can win" with scenarios {
  with_server(turn_time: 1m, () => {
    start_game(["ann", "bo"])
    _ = say("ann", "plant e3 g5 h1")
    for turn in 1..23 {
      _ = say(if turn % 4 is 0 | 3 { "ann" } else { "bo" }, "pass")
    }

    cut_off("ann", "bo")
    expect say("bo", "skip") == """
      bo skips ann.
      ann passes.
      ::: ann has 2 fruit; ladder 1 at e3 h1 g5 (steep); 2 ladders to plant
      ~~~ bo has 0 fruit; 3 ladders to plant
      Game over: ann wins.
      Type start to play again.

      """
  })
}

test "nobody can skip from another room, or from a seat that they've left" with scenarios {
  with_server(turn_time: 1m, () => {
    start_game(["ann", "bo", "cy"])
    _ = say("cy", "leave")
    _ = say("di", "join barn di")
    cut_off("ann", "bo")
    expect say("cy", "skip") == "No: you need a seat first. Type join ROOM NAME.\n"
    expect say("di", "skip") == "No: no game is being played. Type start.\n"
    expect hear("bo") == ""
  })
}

test "people who skip at once end one turn between them" with scenarios {
  with_server(turn_time: 1m, () => {
    start_game(["ann", "bo", "cy", "di"])
    cut_off("ann", "bo")
    replies = simulate(only: [], () => tasks.map(["bo", "cy", "di"], name => say(name, "skip")))
    for reply in replies {
      expect reply.count(" skips ") == 1 and reply.contains(" skips ann.\nann passes.\n")
    }

    expect replies.sum(reply => reply.count("No: ")) == 2
    expect say("bo", "board").contains("Your turn, bo")
  })
}

test "a player who rejoins just as they're skipped is only skipped before they're back"
    with scenarios {
  with_server(turn_time: 1m, () => {
    game = start_game(["ann", "bo"])
    cut_off("ann", "bo")
    _ = say("ann", "help")
    lines: List<(Str, Str)> = [("bo", "skip"), ("ann", game.key("ann"))]
    replies = simulate(only: [], () => tasks.map(lines, ((name, line)) => say(name, line)))
    if replies[0].starts_with("ann is back.\n") {
      expect replies[0] == "ann is back.\nNo: ann is still connected.\n"
      expect replies[1].contains("Your turn, ann")
    } else {
      expect replies[0].starts_with("bo skips ann.\nann passes.\n")
      expect replies[1].starts_with("ann is back.\n") and replies[1].ends_with("Waiting for bo.\n")
    }
  })
}

// Bo leads 6 to 1 when he's cut off at 10 s, and ann hurries the game on.
fn skip_bo_and_try_again(game: StartedGame) {
  _ = say("ann", "plant e3 g5 h1")
  _ = say("bo", "plant d6 e8 f6\npass")
  game.wait_until(10s)
  cut_off("bo", "ann")
  game.wait_until(15s)
  _ = say("ann", "swing h1 h2\npass")
  heard = say("ann", "skip")
  expect heard.starts_with("ann skips bo.\nbo passes.\nRound 4 begins.")
  expect heard.ends_with("Waiting for bo.\n")
  game.wait_until(20.5s)
  expect say("ann", "skip") == "No: bo has 50 seconds to come back.\n"
}

test "a second skip is refused until a turn time after the player was cut off" with scenarios {
  with_server(turn_time: 1m, () => {
    game = start_game(["ann", "bo"])
    skip_bo_and_try_again(game)
    game.wait_until(69.5s)
    expect say("ann", "skip") == "No: bo has 1 second to come back.\n"
    game.wait_until(71s)
    heard = say("ann", "skip")
    expect heard.starts_with("ann skips bo.\nbo leaves shed.\n")
    expect heard.contains("Game over: ann wins.\n")
  })
}

test "a player who rejoins and is cut off again can be skipped once more" with scenarios {
  with_server(turn_time: 1m, () => {
    game = start_game(["ann", "bo"])
    skip_bo_and_try_again(game)
    game.wait_until(30.5s)
    shown = say("bo", game.key("bo"))
    expect shown.contains("Round 4 of 12\n") and shown.contains("bo has 6 fruit; ladder 1 at d6")
    expect shown.ends_with("Your turn, bo: plant, swing or pass. You have 45 seconds.\n")

    game.wait_until(35s)
    cut_off("bo", "ann")
    game.wait_until(36s)
    expect say("ann", "skip").starts_with("ann skips bo.\nbo passes.\n")
    _ = say("ann", "pass\npass")
    game.wait_until(40.5s)
    expect say("ann", "skip") == "No: bo has 55 seconds to come back.\n"
  })
}

test "a turn that runs out doesn't count as the one that may be skipped" with scenarios {
  with_server(turn_time: 1m, () => {
    game = start_game(["ann", "bo"])
    _ = say("ann", "pass")
    game.wait_until(50s)
    cut_off("bo", "ann")
    game.wait_until(62s)
    expect hear("ann").starts_with("bo is out of time.\nbo passes.\n")
    expect say("ann", "skip").starts_with("ann skips bo.\nbo passes.\n")
  })
}

test "a skip doesn't overtake a key that arrived in time" with scenarios {
  with_server(turn_time: 1m, () => {
    game = start_game(["ann", "bo"])
    cut_off("bo", "ann")
    _ = hear("bo")
    game.wait_until(30s)
    _ = say("ann", "pass")
    game.wait_until(50s)
    scenarios.main_host().pause(15s)
    _ = say("ann", "skip")
    _ = say("bo", "start\nrooms\n{game.key("bo")}")
    game.wait_until(66s)
    expect hear("ann") == "bo is back.\nNo: bo is still connected.\n"
  })
}

test "a skip from a client that has no seat, or loses it, can't stop the clocks" with scenarios {
  with_server(turn_time: 1m, () => {
    game = start_game(["ann", "bo"])
    for name in ["cy", "bo-again"] { _ = hear(name) }
    game.wait_until(10s)
    scenarios.main_host().pause(5s)
    _ = say(each("cy", "bo"), "skip\nskip")
    _ = say("bo-again", game.key("bo"))
    game.wait_until(61.5s)
    expect hear("ann").contains("ann is out of time.\n")
  })
}
