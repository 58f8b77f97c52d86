// Moves, the order of play and the end of a game.
import tasks
import server/scenarios
import ./support { hear, say, start_game, with_server }

with scenarios

// The players pass to the end of the game. Returns the order of play in each round that's left.
fn pass_to_the_end(names: [Str]) -> List<Text> {
  var heard = ""
  _ = hear(names[0])
  while not heard.contains("Game over") {
    for name in names[1..] { _ = say(name, "pass") }
    heard.add(say(names[0], "pass"))
  }

  heard.split_text(" begins. ").map(round => {
    round.lines().filter_map(line => line.strip_suffix(" passes.")).join(" ")
  })
}

test "the first game in README.md goes as it says" {
  with_server(() => {
    for (line, reply) in [
      ("join shed ann", "ann joins shed."),
      ("bot robo", "Seated: ann, robo (easy)."),
      ("start 7", "The game begins, in orchard 7."),
      ("test plant e3 g5 h1", "(steep).\n  6 high at f3: out of reach"),
      ("plant e3 g5 h1", "robo picks 4 high at e7, 2 low at e7, and has 6 fruit."),
      ("swing h1 h2", "(firm).\nann picks 6 high at f3, and has 7 fruit.\nRound 3 begins."),
      ("hint", "Hint: plant g9 i5 l9\n"),
    ] {
      expect say("ann", line).contains(reply)
    }
  })
}

test "everyone hears each move, and only the mover hears a refusal" {
  with_server(() => {
    start_game(["ann", "bo"])
    expect say("bo", "pass") == "No: it's ann's turn.\n"
    expect say("ann", "plant a1 b1 c1") == "No: those three legs are in a straight line.\n"
    expect say("ann", "plant e1 e3 g5") == "No: there's a rock at e1.\n"

    report = "ann plants ladder 1 at e3 h1 g5 (steep).\nann picks 1 low at g2, and has 1 fruit.\n"
    expect say("ann", "plant e3 g5 h1") == "{report}Waiting for bo.\n"
    heard = hear("bo")
    expect heard.starts_with("{report}Round 1 of 12\n")
    expect heard.ends_with("Your turn, bo: plant, swing or pass. You have 180 seconds.\n")

    expect say("bo", "plant f1 f2 h2")
      == "No: that would overlap ann's ladder 1 at e3 h1 g5 (steep).\n"
    expect say("bo", "pass").contains("Round 2 begins. Newly ripe: 4 high at e7, 2 low at e7, ")
    _ = say("bo", "pass")
    expect say("ann", "swing h1 h2").contains(
      "ann swings h1 to h2: ladder 1 at e3 h2 g5 (firm).\nann picks 6 high at f3, and has 7 fruit.\n"
    )
    _ = hear("bo")
    expect say("bo", "baskets").starts_with("::: ann has 7 fruit; ")
    schedule = say("bo", "schedule")
    expect schedule.starts_with("Ripe now: 3 high at g2, ") and schedule.contains("\nRound 12: ")
    expect say("bo", "board").starts_with("Round 3 of 12\n")
  })
}

test "players who all move at once are taken in turn, and hear the same game" {
  with_server(() => {
    names = ["ann", "bo", "cy"]
    start_game(names)
    replies = simulate(only: [], () => tasks.map(names, name => say(name, "plant e3 g5 h1")))
    for reply in replies {
      expect reply.count(" plants ") == 1 and reply.contains("ann plants ")
    }

    expect replies.map(reply => reply.count("No: ")) == [0, 1, 1]
  })
}

test "a test of a move is private, costs nothing and works out of turn" {
  with_server(() => {
    start_game(["ann", "bo"])
    expect say("bo", "test plant e3 g5 h1") == """
      That would be ladder 1 at e3 h1 g5 (steep).
        6 high at f3: out of reach
        3 high at g2: out of reach
        1 low at g2: in reach, and ripe now
        1 low at f3: in reach, and ripe in round 7

      """
    expect say("bo", "test plant e3 g3 f2").contains("6 high at f3: on an edge, so it would stay\n")
    expect say("bo", "test plant a1 b1 a2").ends_with("There's no fruit to come inside it.\n")
    expect say("bo", "test swing a1 b1") == "No: you have no such leg at a1.\n"
    expect hear("ann") == ""
    expect say("bo", "baskets").count("has 0 fruit; 3 ladders to plant") == 2

    // It's about the asker's own ladders, and not the mover's.
    _ = say("ann", "plant e3 g5 h1")
    expect say("ann", "test swing h1 h2").starts_with("That would be ladder 1 at e3 h2 g5 (firm).")
  })
}

test "a game goes on without a player who leaves, until only one is left" {
  with_server(() => {
    start_game(["ann", "bo", "cy"])
    expect say("ann", "leave") == "ann leaves shed.\n"
    expect hear("cy") == "ann leaves shed.\nWaiting for bo.\n"
    _ = say("bo", "quit")
    expect hear("cy").contains("Game over: cy wins.\n")
  })
}

test "a game ends after twelve rounds, and the next has a new leader" {
  with_server(() => {
    start_game(["ann", "bo"])
    for turn in 0..24 {
      _ = say(if turn % 4 is 0 | 3 { "ann" } else { "bo" }, "pass")
    }

    expect hear("bo").ends_with("Game over: ann and bo share the win.\nType start to play again.\n")
    expect say("ann", "start").ends_with("Waiting for bo.\n")
  })
}

test "the second player leads the next game, even if the first left this one" {
  with_server(() => {
    start_game(["ann", "bo", "cy"])
    _ = say("ann", "pass\nleave")
    for _ in 0..12 {
      for name in ["bo", "cy"] { _ = say(name, "pass\npass") }
    }

    expect say("cy", "start").ends_with("Waiting for bo.\n")
  })
}

test "two players who are left from four take turns to lead" {
  with_server(turn_time: 1m, () => {
    start_game(["ann", "bo", "cy", "di"])
    for name in ["ann", "bo"] { _ = say(name, "leave") }
    expect pass_to_the_end(["cy", "di"]) == List<Text>.filled_by(12, i => ["cy di", "di cy"][i % 2])
  })
}

test "the lead moves on from a leader who has left" {
  with_server(turn_time: 1m, () => {
    start_game(["ann", "bo", "cy"])
    _ = say("ann", "pass\nleave")
    orders = pass_to_the_end(["bo", "cy"])
    expect orders[0] == "bo cy"
    expect orders[1..] == List<Text>.filled_by(11, i => ["bo cy", "cy bo"][i % 2])
  })
}

test "a player who leaves before making a round's first move isn't its leader" {
  with_server(turn_time: 1m, () => {
    names = ["ann", "bo", "cy", "di"]
    start_game(names)
    for name in names { _ = say(name, "pass") }
    _ = say("bo", "leave")
    expect pass_to_the_end(["ann", "cy", "di"])[..3] == ["cy di ann", "di ann cy", "ann cy di"]
  })
}
