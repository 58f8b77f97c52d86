// What a connection may send, and how it ends.
import net
import server/scenarios { checkpoint, send_sigterm, wait, write_bytes }
import ./support { hear, key_in, say, seat, with_server, your_turn_ann }

with scenarios

// The replies to a line and then a join, without any key. It quits, so that it leaves no seat
// taken.
fn replies_to(connection: Str, line: [u8]) -> Text {
  heard = write_bytes(connection, concat([line, "\r\njoin shed ann\r\nquit\r\n"]), 1s)
    .bytes()
    .utf8_lossy()
  heard.lines().filter(reply => not reply.starts_with("If you're cut off")).join("\n")
}

fn same_replies_first_or_later(line: [u8]) -> Text {
  _ = hear("first")
  _ = say("later", "help")
  replies = replies_to("first", line)
  expect replies == replies_to("later", line)
  replies
}

test "a typo is forgiven, even as the first line" {
  with_server(() => {
    expect say("ann", "\r\nhelp\r").contains("join ROOM NAME")
    expect say("ann", "dance") == "No: that isn't a command. Type help for the list.\n"

    expect say("cy", "hello").ends_with("No: that isn't a command. Type help for the list.\n")
    expect say("cy", "join barn cy").starts_with("cy joins barn.")
  })
}

test "a command that's misused is forgiven, even as the first line" {
  with_server(() => {
    expect say("ann", "join shed").ends_with("No: write it as: join ROOM NAME\n")
    expect say("ann", "join shed ann").starts_with("ann joins shed.")
  })
}

test "any line gets the same reply as the first as it does later" (line: List<u8>) {
  // A web request doesn't, and has its own test.
  if line.lower_ascii().contains("http/") { return }
  with_server(() => { _ = same_replies_first_or_later(line) })
}

test "a join gets the same reply as the first line as it does later" {
  with_server(() => {
    expect same_replies_first_or_later("join - -").starts_with("- joins -.")
  })
}

test "telnet's negotiation, or a typo that looks a little like the web, is only refused" {
  negotiation: List<u8> = [0xff, 0xfd, 0x03, 0xff, 0xfb, 0x18, 0xff, 0xfb, 0x20]
  line = each<List<u8>>(
    concat([negotiation, "help"]),
    concat(["GET HELP"]),
    concat(["CONNECT shed ann"]),
    concat(["jion /shed ann"]),
    concat(["does this speak HTTP/1.1"]),
  )
  with_server(() => {
    replies = same_replies_first_or_later(line)
    expect replies.starts_with("No: that isn't a command.") and replies.contains("ann joins shed.")
  })
}

test "a web request is closed, and its body isn't run" {
  with_server(() => {
    _ = say("cy", "join barn cy")
    opening = each<Text>(
      "POST / HTTP/1.1",
      "PROPFIND /a?b HTTP/1.0",
      "\r\nPOST / HTTP/1.1",
      "post / http/1.1",
      "GET /{"a".repeat(300)} HTTP/1.1",
    )
    request = "{opening}\r\nContent-Length: 13\r\n\r\njoin barn di\n"
    split = each(0, 2, 9)
    _ = write_bytes("di", request[..split], 1s)
    reply = write_bytes("di", request[split..], 1s)
    expect reply.is_closed() and not reply.bytes().contains("joins")
    expect hear("cy") == ""
  })
}

test "a line may have 256 bytes, and no more" {
  with_server(() => {
    expect say("ann", "rooms".pad_end(256)).contains("No room has a free seat.")
    expect say("ann", "rooms".pad_end(257)) == "That line was too long.\n"
  })
}

test "quitting, or an endless line, ends the connection and frees the seat" {
  with_server(() => {
    seat(["ann", "bo"])
    (line, goodbye) = each(("quit\n", "Goodbye.\n"), ("x".repeat(300), "That line was too long.\n"))
    reply = write_bytes("bo", "{line}", 1s)
    expect reply.bytes().ends_with(goodbye) and reply.is_closed()
    expect hear("ann") == "bo leaves shed.\n"
  })
}

test "a client that closes only its sending side reads every answer, and can rejoin" {
  with_server(turn_time: 1m, () => {
    ann = net.connect("127.0.0.1", scenarios.port) catch e { panic("{e}") }
    lines = "join shed ann\nbot robo hard\nstart 7\nplant e3 g5 h1\nhint\nbaskets\n"
    ann.add(lines.bytes) catch e { panic("{e}") }
    Net.shutdown(ann)
    var heard = ""
    while (ann.next() catch e { panic("{e}") }) is some(more) { heard.add(more.utf8_lossy()) }

    expect heard.cut_text("Hint: plant g5 i2 k5\n").1 is some(baskets)
      and baskets.contains("ann has 1 fruit")
      and baskets.contains("robo has 8 fruit")
    shown = say("ann", key_in(heard))
    expect shown.contains("ann is back.\nRound 2 of 12\n") and shown.ends_with(your_turn_ann)
  })
}

// Each of bo's games sends ann a board, until her connection is full.
test "a player who stops reading doesn't hold up the others, and loses the seat" {
  with_server(() => {
    seat(["ann"])
    for _ in 0..50 {
      expect say("bo", "join shed bo\nstart 7\nleave").ends_with("bo leaves shed.\n")
    }

    expect say("bo", "join shed bo").contains("Seated: ann, bo.")
    wait(1m)
    expect hear("bo") == "ann leaves shed.\n"
  })
}

// The simulated network loses no packets, so slow/dead_network.py tests what this does.
test "a connection gets a limit on what goes unacknowledged" {
  with_server(() => {
    seat(["ann"])
    expect Sockets.set_option(what: :user_timeout, value: :time(65s)) returned :done
  })
}

test "a shutdown doesn't wait for an idle player" {
  with_server(() => {
    seat(["ann"])
    since = checkpoint()
    send_sigterm()
    expect since.exit_codes() == [0]
    expect checkpoint().at - since.at < 1000
    expect hear("ann") == "The server is shutting down.\n"
  })
}
