// Turns that run out, and the lines that the clock does and doesn't wait for.
import net
import server/scenarios { wait, write_bytes }
import ./support { Stopwatch, cut_off, hear, say, start_game, with_server }

with scenarios

type Lead = Int where 1 <= it <= 9
type Lag = Int where 0 <= it <= 30
type Prelude = nothing | schedule | hint | start
type Preludes = List<Prelude> where it.size <= 3

// The server reads nothing from 50 s until some time after the deadline, as if it were swamped.
fn say_in_time(name: Str, lines: Str, watch: Stopwatch, lead: Lead, lag: Lag) -> Text {
  watch.wait_until(50s)
  scenarios.main_host().pause(10s + lag * 1s)
  watch.wait_until(60s - lead * 1s)
  heard = say(name, lines)
  watch.wait_until(62s + lag * 1s)
  heard + hear(name)
}

test "a player who runs out of time passes, and talking doesn't buy more" {
  with_server(() => {
    start_game(["ann", "bo", "cy"])
    wait(170s)
    expect say("ann", "plant a1 b1 c1").starts_with("No: ")
    _ = say("cy", "leave")
    expect hear("bo") == "cy leaves shed.\n"

    wait(10s)
    heard = hear("bo")
    expect heard.starts_with("ann is out of time.\nann passes.\n")
    expect heard.ends_with("You have 180 seconds.\n")
    expect say("ann", "pass").ends_with("No: it's bo's turn.\n")
  })
}

test "a turn's last second is singular" {
  with_server(() => {
    start_game(["ann", "bo"])
    wait(179s)
    expect say("ann", "board").ends_with("You have 1 second.\n")
  })
}

test "rubbish gets a refusal, and neither reaches the others nor stops the clock" {
  with_server(() => {
    start_game(["ann", "bo"])
    rubbish = each<List<u8>>(
      [0xff, 0xfe, 0, 0x1b],
      concat(["plant ", [0xc3], " a1 b2"]),
      concat(["test pass"]),
    )
    expect write_bytes("ann", rubbish + ['\n'], 1s).bytes().starts_with("No: ")
    wait(181s)
    expect hear("bo").starts_with("ann is out of time.\nann passes.\n")
  })
}

test "a player who stops partway through a line loses the turn, but not the seat" {
  with_server(() => {
    start_game(["ann", "bo"])
    _ = write_bytes("ann", "bask", 1s)
    wait(181s)
    expect hear("bo").starts_with("ann is out of time.\nann passes.\n")
    expect say("ann", "ets").contains("::: ann has 0 fruit")
  })
}

test "a game that nobody plays still ends" {
  with_server(turn_time: 5s, () => {
    start_game(["ann", "bo"])
    wait(3m)
    heard = hear("ann")
    expect heard.count("is out of time.") == 24 and heard.contains("Game over: ")
  })
}

test "a move that arrives in time counts, however far behind the server is" (
  lead: Lead,
  lag: Lag,
  preludes: Preludes,
  has_computer: Bool,
) {
  with_server(turn_time: 1m, () => {
    game = start_game(["ann", "bo"], bot: if has_computer { "robo" } else { none })
    earlier_lines = preludes.map(prelude => "{prelude.name}\n").join("")
    heard = say_in_time("ann", "{earlier_lines}plant e3 g5 h1", game.watch, lead, lag)
    expect heard.contains("ann plants ") and not heard.contains("out of time")
  })
}

test "the clock waits for a move behind 31 unanswered lines" {
  with_server(turn_time: 1m, () => {
    game = start_game(["ann", "bo"])
    heard = say_in_time("ann", "{"hint\n".repeat(31)}plant e3 g5 h1", game.watch, 5, 5)
    expect heard.count("Hint: ") == 31 and heard.contains("ann plants ")
    expect not heard.contains("out of time")

    news = hear("bo")
    expect news.starts_with("ann plants ") and news.contains("\nRound 1 of 12\n")
    expect not news.contains("out of time")
  })
}

test "a key that arrives in time counts, however far behind the server is" (
  lead: Lead,
  lag: Lag,
  is_connection_new: Bool,
) {
  with_server(turn_time: 1m, () => {
    game = start_game(["ann", "bo"])
    cut_off("bo", "ann")
    watch = Stopwatch.start()
    _ = say("ann", "pass")
    if not is_connection_new { _ = hear("bo") }
    expect say_in_time("bo", game.key("bo"), watch, lead, lag)
      .contains("bo is back.\nRound 1 of 12\n")
  })
}

test "the clock doesn't wait for the lines of a client that has stopped reading" {
  with_server(turn_time: 1m, () => {
    game = start_game(["ann", "bo"])
    game.wait_until(50s)
    deaf = net.connect("127.0.0.1", scenarios.port) catch e { panic("{e}") }
    lines = "{each(game.key("ann"), "rooms")}\n{"rules\n".repeat(200)}"
    deaf.add(lines.bytes) catch e { panic("{e}") }
    game.wait_until(61.5s)
    expect hear("bo").contains("ann is out of time.\n")
  })
}
