// Finding a room, taking a seat in it and starting its game.
import tasks
import server/scenarios { close, wait }
import ../game { Game }
import ../layout
import ../view
import ./support { hear, say, seat, start_game, with_server }

with scenarios

test "a newcomer can read the rules, and find a room with a free seat" {
  with_server(() => {
    rules = say("new", "rules")
    expect rules.contains("Fruit on an edge stays on the tree.")
    expect rules.contains("the lead moves to the next player still in the game.")
    start_game(["ann", "bo"])
    expect say("new", "rooms").starts_with("No room has a free seat.")

    for name in ["cy", "di"] { _ = say(name, "join barn {name}") }
    for i in 0..4 { _ = say("p{i}", "join loft p{i}") }
    expect say("new", "rooms") == "Rooms with a free seat:\n  barn: cy, di\n"
  })
}

test "players hear who comes and goes in their own room" {
  with_server(() => {
    expect hear("ann").starts_with("Welcome to Three Legs in the Orchard.\n")
    seat(["ann"])
    _ = say("cy", "join barn cy")
    _ = say("bo", "join shed bo")
    expect hear("ann") == "bo joins shed. Seated: ann, bo.\nType start when everyone is here.\n"
    expect say("bo", "leave") == "bo leaves shed.\n"
    expect say("bo", "leave") == "No: you need a seat first. Type join ROOM NAME.\n"
    expect hear("ann") == "bo leaves shed.\n"
    expect hear("cy") == ""
  })
}

test "a player has one seat and a name of their own, which a lost connection frees" {
  with_server(() => {
    seat(["ann", "bo"])
    expect say("ann", "join barn ann") == "No: you already have a seat. Type leave first.\n"
    expect say("other", "join shed ANN").ends_with("No: someone in that room has that name.\n")
    close("ann")
    expect hear("bo") == "ann leaves shed.\n"
    expect say("other", "join shed ann").starts_with("ann joins shed. Seated: bo, ann.\n")
  })
}

test "of five who join at once, four get a seat" {
  with_server(() => {
    replies = simulate(only: [], () => tasks.map_index(5, i => say("p{i}", "join shed p{i}")))
    expect replies.count(reply => reply.contains("No: that room already has 4 players.")) == 1
    expect replies.count(reply => reply.contains(" joins shed.")) == 4
  })
}

test "a room with no game left closes when nobody in it is connected" {
  with_server(() => {
    (has_game, does_bo_leave) = each((true, true), (false, true), (false, false))
    if has_game { start_game(["ann", "bo"]) } else { seat(["ann", "bo"]) }
    close("ann")
    if does_bo_leave { _ = say("bo", "leave") } else { close("bo") }
    wait(1s)
    expect say("cy", "join shed cy").contains("cy joins shed. Seated: cy.\n")
  })
}

test "a game needs two players, and takes no more once it has begun" {
  with_server(() => {
    expect say("ann", "start").ends_with("No: you need a seat first. Type join ROOM NAME.\n")
    seat(["ann"])
    expect say("ann", "start") == "No: a game needs at least 2 players.\n"
    expect say("ann", "pass") == "No: no game is being played. Type start.\n"
    seat(["bo"])
    expect say("bo", "start").ends_with("Waiting for ann.\n")
    expect say("bo", "start") == "No: a game is being played in that room.\n"
    expect say("cy", "join shed cy").ends_with("No: a game is being played in that room.\n")
  })
}

test "a line that's badly written is refused for that, even from a client with no seat" {
  with_server(turn_time: 1m, () => {
    start_game(["ann", "bo"])
    _ = hear("cy")
    expect say("cy", "start 1000000") == "No: orchards are numbered from 0 to 999999.\n"
    expect say("cy", "start 7 8") == "No: write it as: start [ORCHARD]\n"
    expect say("cy", "hint now") == "No: write it as: hint\n"
  })
}

test "a start during a game is refused in private, and leaves the orchard as it was" {
  with_server(turn_time: 1m, () => {
    start_game(["ann", "bo"])
    schedule = say("bo", "schedule")
    expect say("bo", "start 8") == "No: a game is being played in that room.\n"
    expect say("bo", "schedule") == schedule
    expect hear("ann") == ""
  })
}

test "a plain start doesn't always pick the same orchard" {
  with_server(() => {
    seat(["ann"])
    openings = List.filled_by(3, _ => {
      _ = say("bo", "join shed bo")
      opening = Text(say("bo", "start").lines()[0])
      _ = say("bo", "leave")
      opening
    })

    expect Set.of(openings).size == 3
  })
}

test "a game is played in the orchard that was asked for, or announced" {
  with_server(() => {
    seat(["ann", "bo"])
    asked = each("", "0", "999999")
    (opening, rest) = say("ann", "start {asked}").cut('.')
    announced = opening.trim_prefix("The game begins, in orchard ")
    expect asked == "" or announced == asked

    orchard = layout.generate(announced.to_int() else panic("no number in: {opening}"))
    expect rest is some(shown) and shown.contains(view.board(Game.new(orchard, ["ann", "bo"])))
  })
}
