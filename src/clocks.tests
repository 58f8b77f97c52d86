import fake_net
import ./computers { HintPermits }
import ./dispatch
import ./fixtures { connect, hear }

with fake_net,
  Shared = lobby.new(1m),
  Backlogs = new_backlogs(),
  HintPermits = computers.new_permits()

// In a scene a line takes no time to run, so none would still be waiting when the clock looked.
test "an overdue turn waits for the lines of its mover, or of a client with no seat, and no others" {
  (ann, bo, stranger) = (connect(), connect(), connect())
  dispatch.run(ann, :join("shed", "ann"))
  dispatch.run(bo, :join("shed", "bo"))
  dispatch.run(ann, :start(7))

  (sender, is_awaited) = each((ann, true), (stranger, true), (bo, false))
  server = net.listen("127.0.0.1", 8090)
  terminal = net.connect("127.0.0.1", 8090)
  :ok(socket) = server.next_client() else panic("a client has connected")
  watch(sender, socket.id())
  terminal.add("help\n")
  tasks.limit_waits(70s, enforce)
  expect hear(bo).text.contains("ann is out of time.") == not is_awaited

  _ = socket.next()
  tasks.limit_waits(2s, enforce)
  expect hear(bo).text.contains("ann is out of time.") == is_awaited
}
