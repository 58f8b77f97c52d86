// Helpers for the scenes in this folder, which run the real main on a simulated network and clock.
import server/scenarios { checkpoint, close, wait, write_bytes }
import ../main

pub const your_turn_ann: Str = "Your turn, ann: plant, swing or pass. You have 60 seconds.\n"

pub const round_2_begins: Str =
  "Round 2 begins. Newly ripe: 4 high at e7, 2 low at e7, 2 low at k8.\n"

// With no turn time, the server uses its default.
pub fn with_server(turn_time: Duration? = none, scenario: fn()) {
  var settings = "--listen 127.0.0.1:{scenarios.port}"
  if turn_time is some(time) { settings.add(" --turn-time {time}") }
  scenarios.run(main.main, settings: settings.words().list(), scenario)
}

// Sends a line on the named connection, which stays open, and returns what arrives.
pub fn say(connection: Str, line: Str) -> Text {
  write_bytes(connection, "{line}\n", 1s).bytes().utf8_lossy()
}

pub fn hear(connection: Str) -> Text { write_bytes(connection, "", 1s).bytes().utf8_lossy() }

// Returns once the server has noticed, and the listener has heard of it.
pub fn cut_off(name: Str, listener: Str) {
  close(name)
  expect hear(listener)
    .ends_with("{name} is cut off, and has until their next turn ends to rejoin.\n")
}

// Talking takes a little time, so a long test counts its waits from one moment.
pub data Stopwatch { started_ms: Int }

pub fn Stopwatch.start() -> Stopwatch { Stopwatch { started_ms: checkpoint().at } }

pub fn Stopwatch.elapsed(self) -> Duration { Duration.from_ms(checkpoint().at - @started_ms) }

// A wait of over ten minutes would jump the clock, and skip some of the server's checks of it.
pub fn Stopwatch.wait_until(self, elapsed: Duration) {
  while @elapsed() < elapsed { wait(min(elapsed - @elapsed(), 10m)) }
}

// Seats a player from a connection of the same name. Returns the line that gets their seat back.
pub fn join(name: Str, room: Str = "shed") -> Text {
  greeting = say(name, "join {room} {name}")
  expect greeting.contains("{name} joins {room}.")
  key_in(greeting)
}

pub fn key_in(greeting: Str) -> Text {
  rest = greeting.cut_text("type: ").1 else panic("there's no key in: {greeting}")
  rest.lines()[0]
}

// The players join in order, and are left with nothing to hear.
pub fn seat(names: [Str], room: Str = "shed") -> ignorable Map<Text, Text> {
  keys = Map.of(names, name => (Text(name), join(name, room)))
  for name in names[..names.size - 1] { _ = hear(name) }
  keys
}

pub type StartedGame { keys: Map<Text, Text>, pub watch: Stopwatch }

// Starts a game in orchard 7, which src/view.tests shows. Any computer player sits last, and `bot`
// is what follows that word in its command.
pub fn start_game(names: [Str], bot: Str? = none, room: Str = "shed") -> ignorable StartedGame {
  keys = seat(names, room)
  if bot is some(words) { _ = say(names[0], "bot {words}") }
  watch = Stopwatch.start()
  expect say(names[0], "start 7").starts_with("The game begins, in orchard 7.\nRound 1 of 12\n")
  for name in names[1..] { expect hear(name).ends_with("Waiting for {names[0]}.\n") }
  StartedGame { keys, watch }
}

// The line that gets this player's seat back.
pub fn StartedGame.key(self, name: Str) -> Text {
  @keys.get(name) else panic("{name} isn't playing")
}

pub fn StartedGame.wait_until(self, elapsed: Duration) { @watch.wait_until(elapsed) }
