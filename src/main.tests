// These tests run the real main on a simulated network and clock.
import tasks
import server/scenarios { checkpoint, close, send_sigterm, wait, write_bytes }

fn with_server(scenario: fn()) {
  scenarios.run(main, settings: ["--listen", "127.0.0.1:8090"], scenario)
}

// Sends a line on the named connection, which stays open, and returns what arrives.
fn say(connection: Str, line: Str) -> Text {
  write_bytes(connection, "{line}\n", 1s).bytes().utf8_lossy()
}

fn hear(connection: Str) -> Text { write_bytes(connection, "", 1s).bytes().utf8_lossy() }

// Each player has a connection of the same name.
fn seat(names: [Str]) {
  for name in names {
    expect say(name, "join shed {name}").contains("{name} joins shed.")
  }

  for name in names { _ = hear(name) }
}

test "players hear who comes and goes in their own room" with scenarios {
  with_server(() => {
    expect hear("ann").starts_with("Welcome to Three Legs in the Orchard.\n")
    seat(["ann"])
    _ = say("cy", "join barn cy")
    _ = say("bo", "join shed bo")
    expect hear("ann") == "bo joins shed. Seated: ann, bo.\n"
    expect say("bo", "leave") == "bo leaves shed.\n"
    expect say("bo", "leave") == "No: you need a seat first. Type join ROOM NAME.\n"
    expect hear("ann") == "bo leaves shed.\n"
    expect hear("cy") == ""
  })
}

test "a player has one seat and a name of their own, which a lost connection frees" with scenarios {
  with_server(() => {
    seat(["ann", "bo"])
    expect say("ann", "join barn ann") == "No: you already have a seat. Type leave first.\n"
    expect say("other", "join shed ANN").ends_with("No: someone in that room has that name.\n")
    close("ann")
    expect hear("bo") == "ann leaves shed.\n"
    expect say("other", "join shed ann").starts_with("ann joins shed. Seated: bo, ann.\n")
  })
}

test "of five who join at once, four get a seat" with scenarios {
  with_server(() => {
    replies = simulate(only: [], () => tasks.map_index(5, i => say("p{i}", "join shed p{i}")))
    expect replies.count(reply => reply.contains("No: that room already has 4 players.")) == 1
    expect replies.count(reply => reply.contains(" joins shed.")) == 4
  })
}

test "a typo is forgiven, unless it's the first line" with scenarios {
  with_server(() => {
    expect say("ann", "\r\nhelp\r").contains("join ROOM NAME")
    expect say("ann", "dance") == "No: that isn't a command. Type help for the list.\n"

    reply = write_bytes("robot", "EHLO there\njoin shed robot\n", 1s)
    expect reply.is_closed()
    expect not reply.bytes().contains("joins")
  })
}

test "quitting, or an endless line, ends the connection and frees the seat" with scenarios {
  with_server(() => {
    seat(["ann", "bo"])
    (line, goodbye) = each(("quit\n", "Goodbye.\n"), ("x".repeat(300), "That line was too long.\n"))
    reply = write_bytes("bo", "{line}", 1s)
    expect reply.bytes().ends_with(goodbye) and reply.is_closed()
    expect hear("ann") == "bo leaves shed.\n"
  })
}

test "a silent client is only dropped if it has no seat" with scenarios {
  with_server(() => {
    seat(["ann"])
    _ = say("bo", "help")
    wait(11m)
    expect hear("bo") == "You were silent for too long.\n"
    expect say("ann", "leave") == "ann leaves shed.\n"
  })
}

test "a shutdown doesn't wait for an idle player" with scenarios {
  with_server(() => {
    seat(["ann"])
    since = checkpoint()
    send_sigterm()
    expect since.exit_codes() == [0]
    expect checkpoint().at - since.at < 1000
    expect hear("ann") == "The server is shutting down.\n"
  })
}
