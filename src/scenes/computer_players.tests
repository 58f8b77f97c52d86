// Seating computer players, and when they move.
import tasks
import server/scenarios { close }
import ./support {
  StartedGame, hear, round_2_begins, say, seat, start_game, with_server, your_turn_ann,
}

with scenarios

fn cut_off_ann_against_robo() -> StartedGame {
  game = start_game(["ann"], bot: "robo hard")
  game.wait_until(10s)
  close("ann")
  game
}

test "help lists the commands for computer players and hints" {
  with_server(() => {
    help = say("ann", "help")
    for usage in ["bot NAME [easy|hard]", "drop NAME", "hint"] {
      expect help.contains("\n  {usage}  ")
    }
  })
}

test "a computer player takes a seat as a person would, until it's dropped" {
  with_server(turn_time: 1m, () => {
    expect say("ann", "bot r1").ends_with("No: you need a seat first. Type join ROOM NAME.\n")
    seat(["ann"])
    expect say("ann", "bot ann") == "No: someone in that room has that name.\n"
    expect say("ann", "bot r1 clever") == "No: write it as: bot NAME [easy|hard]\n"
    expect say("ann", "bot r1!") == "No: a name is 1 to 16 letters, digits, - or _.\n"
    _ = say("ann", "bot r1")
    expect say("bo", "join shed r1").ends_with("No: someone in that room has that name.\n")
    _ = say("ann", "bot r2 hard\nbot r3 hard")
    expect say("ann", "bot r4") == "No: that room already has 4 players.\n"
    expect say("bo", "join shed bo") == "No: that room already has 4 players.\n"

    expect say("ann", "drop ann") == "No: no computer player has that name.\n"
    expect say("ann", "drop r3") == "r3 leaves shed.\n"
    expect say("ann", "rooms").ends_with("  shed: ann, r1 (easy), r2 (hard)\n")
    expect say("bo", "join shed bo")
      .starts_with("bo joins shed. Seated: ann, r1 (easy), r2 (hard), bo.\n")
  })
}

test "anyone in its room can drop a computer player, and nobody can drop a person" {
  with_server(turn_time: 1m, () => {
    seat(["ann", "bo"])
    _ = say("bo", "bot robo")
    _ = hear("ann")
    expect say("cy", "drop robo").ends_with("No: you need a seat first. Type join ROOM NAME.\n")
    _ = say("cy", "join barn cy")
    for (who, name) in [("cy", "robo"), ("ann", "bo"), ("ann", "nobody"), ("ann", "robo!")] {
      expect say(who, "drop {name}") == "No: no computer player has that name.\n"
    }

    expect say("ann", "DROP Robo") == "robo leaves shed.\n"
    expect hear("bo") == "robo leaves shed.\n"
  })
}

test "people who seat or drop computer players at once are taken one at a time" {
  with_server(turn_time: 1m, () => {
    names = ["ann", "bo", "cy"]
    seat(names)
    _ = say("ann", "bot robo")
    replies =
      simulate(only: [], () => tasks.map(names, name => say(name, "drop robo\nbot {name}-bot")))
    for reply in replies {
      expect reply.count("robo leaves shed.") == 1 and reply.count("-bot joins shed.") == 1
    }

    expect replies.count(reply => reply.contains("No: no computer player has that name.")) == 2
    expect replies.count(reply => reply.contains("No: that room already has 4 players.")) == 2
  })
}

test "a hard computer player moves at once, even twice in a row" {
  with_server(turn_time: 1m, () => {
    seat(["ann"])
    expect say("ann", "bot robo hard")
      == "robo joins shed. Seated: ann, robo (hard).\nType start when everyone is here.\n"
    _ = say("ann", "start 7")
    heard = say("ann", "plant e3 g5 h1")
    expect heard.starts_with("""
      ann plants ladder 1 at e3 h1 g5 (steep).
      ann picks 1 low at g2, and has 1 fruit.
      robo plants ladder 1 at g9 i5 l9 (firm).
      Round 2 begins. Newly ripe: 4 high at e7, 2 low at e7, 2 low at k8.
      robo plants ladder 2 at b7 f4 e8 (firm).
      robo picks 4 high at e7, 2 low at e7, 2 low at k8, and has 8 fruit.
      Round 2 of 12
      """)
    expect heard.ends_with(your_turn_ann)
    expect not heard.contains("Waiting for") and not heard.contains("(hard)")
  })
}

test "a computer player is easy by default, and passes if it can reach nothing ripe" {
  with_server(turn_time: 1m, () => {
    start_game(["ann"], bot: "robo")
    heard = say("ann", "plant e3 g5 h1")
    expect heard.contains("robo passes.\nRound 2 begins.")
    expect heard.contains("robo plants ladder 1 at b6 f4 e8 (firm).\n")
    expect heard.contains("robo has 6 fruit") and heard.ends_with(your_turn_ann)
  })
}

test "lines that are sent together each wait for the computer players' moves" {
  with_server(turn_time: 1m, () => {
    seat(["ann"])
    heard = say("ann", "bot robo hard\nstart 7\npass\nbaskets\npass\npass\nleave")
    expect heard.count("ann passes.") == 3 and not heard.contains("No: ")
    expect heard.ends_with("{your_turn_ann}ann leaves shed.\n")
  })
}

test "a computer player moves when the person before it leaves" {
  with_server(turn_time: 1m, () => {
    seat(["ann"])
    _ = say("ann", "bot robo")
    _ = say("bo", "join shed bo\nstart 7")
    _ = say("ann", each("leave", "quit"))
    heard = hear("bo")
    expect heard.starts_with("ann leaves shed.\nrobo plants ladder 1 at d4 h1 h6 (firm).\n")
    expect heard.ends_with("Your turn, bo: plant, swing or pass. You have 60 seconds.\n")
  })
}

test "a person who leaves on their turn doesn't hear the computer player's moves that follow" {
  with_server(turn_time: 1m, () => {
    start_game(["ann", "bo"], bot: "robo hard")
    _ = say("ann", "plant e3 g5 h1")
    _ = hear("bo")
    expect say("bo", "leave") == "bo leaves shed.\n"
    heard = hear("ann")
    expect heard.starts_with("""
      bo leaves shed.
      robo plants ladder 1 at g9 i5 l9 (firm).
      {round_2_begins}robo plants ladder 2 at b7 f4 e8 (firm).
      """)
    expect heard.contains("robo has 8 fruit") and heard.ends_with(your_turn_ann)
    expect hear("bo") == ""
  })
}

test "a computer player moves when the clock ends a turn, with nobody connected" {
  with_server(turn_time: 1m, () => {
    game = cut_off_ann_against_robo()
    game.wait_until(90s)
    shown = say("ann", game.key("ann"))
    expect shown.contains("robo has 8 fruit; ladder 1 at g9 i5 l9 (firm); ladder 2 at b7 f4 e8")

    // The clock is checked once a second, so her first turn ran nearly a second over.
    expect shown.ends_with("Your turn, ann: plant, swing or pass. You have 31 seconds.\n")
  })
}

test "three computer players finish a game, and go when the last person does" {
  with_server(turn_time: 1m, () => {
    seat(["ann"])
    _ = say("ann", "bot r1\nbot r2 hard\nbot r3 hard\nstart 7")
    for line in ["bot r4", "drop r1", "drop nobody"] {
      expect say("ann", line) == "No: a game is being played in that room.\n"
    }

    for _ in 0..11 { expect say("ann", "pass").ends_with(your_turn_ann) }
    ending = say("ann", "pass")
    for text in ["r1 has 27 fruit", "r2 has 38 fruit", "r3 has 39 fruit", "Game over: r3 wins."] {
      expect ending.contains(text)
    }

    _ = say("ann", "start 7")
    expect say("ann", "leave") == "ann leaves shed.\n"
    expect say("cy", "join shed cy").contains("cy joins shed. Seated: cy.\n")
  })
}

test "a room closes when the clock takes its last person's seat" {
  with_server(turn_time: 1m, () => {
    game = cut_off_ann_against_robo()
    game.wait_until(119s)
    expect say("cy", "join shed cy").ends_with("No: a game is being played in that room.\n")
    game.wait_until(130s)
    expect say("cy", "join shed cy").starts_with("cy joins shed. Seated: cy.\n")
  })
}
