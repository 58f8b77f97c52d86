// Asking for a hint.
import server/scenarios { wait }
import ./support { hear, say, seat, start_game, with_server, your_turn_ann }

with scenarios

test "a hint is for the mover alone, says what test would, and changes nothing" {
  with_server(turn_time: 1m, () => {
    expect say("ann", "hint").ends_with("No: you need a seat first. Type join ROOM NAME.\n")
    seat(["ann", "bo"])
    expect say("ann", "hint") == "No: no game is being played. Type start.\n"
    _ = say("ann", "start 7")
    _ = hear("bo")
    expect say("bo", "hint") == "No: it's ann's turn.\n"

    wait(20s)
    forecast = say("ann", "test plant g9 i5 l9")
    expect forecast.starts_with("That would be ladder 1 at g9 i5 l9 (firm).\n")
    for _ in 0..2 {
      expect say("ann", "hint") == "Hint: plant g9 i5 l9\n{forecast}"
    }

    board = say("ann", "board")
    expect board.contains("ann has 0 fruit; 3 ladders to plant")
    expect board.ends_with("You have 40 seconds.\n")
    expect hear("bo") == ""
  })
}

test "hints and a move that are sent together are answered in order" {
  with_server(turn_time: 1m, () => {
    start_game(["ann", "bo"])
    hint = "Hint: plant g9 i5 l9\n{say("ann", "test plant g9 i5 l9")}"
    report = "ann plants ladder 1 at e3 h1 g5 (steep).\nann picks 1 low at g2, and has 1 fruit.\n"
    expect say("ann", "hint\nplant e3 g5 h1\nhint")
      == "{hint}{report}Waiting for bo.\nNo: it's bo's turn.\n"
    expect hear("bo") == report + say("bo", "board")
  })
}

test "following the hints beats an easy computer player, which leads the next game" {
  with_server(turn_time: 1m, () => {
    start_game(["ann"], bot: "robo")
    var moves = List<Text>(), heard = ""
    for _ in 0..12 {
      (move, rest) = say("ann", "hint").trim_prefix("Hint: ").cut('\n')
      expect rest == if move == "pass" { "" } else { say("ann", "test {move}") }
      moves.push(move)
      heard.add(say("ann", move))
    }

    expect moves[..5]
      == ["plant g9 i5 l9", "plant g4 i2 k5", "plant c3 f2 g5", "swing 3 g5 d1", "pass"]
    expect heard.cut_text("Round 3 begins.").0.contains("robo swings h1 to e8: ")
    expect heard.contains("ann has 68 fruit") and heard.contains("robo has 44 fruit")
    expect heard.ends_with("Game over: ann wins.\nType start to play again.\n")

    again = say("ann", "start 7")
    expect again.contains("robo plants ladder 1 at d4 h1 h6 (firm).\n")
    expect again.contains("robo has 10 fruit") and again.ends_with(your_turn_ann)
    expect not (heard + again).contains("Waiting for")
  })
}
