// Three Legs in the Orchard: a board game that players reach over TCP, a line at a time.
import cli
import net
import tasks
import server/listener
import ./clocks { Backlogs }
import ./computers { HintPermits }
import ./lobby { Shared }
import ./talk

type TurnTime = Duration where 1s <= it <= 24h

data Options is cli.Cli {
  listen: net.Address,       // where players connect
  turn_time: TurnTime = 3m,  // how long a player has for a move
}

// The exit code is 2 for a bad option, and 1 for any other failure.
fn main() {
  Options { listen: address, turn_time } = cli.read<Options>("orchard")
  with Shared = lobby.new(turn_time),
      Backlogs = clocks.new_backlogs(),
      HintPermits = computers.new_permits() {
    has_listened = listener.serve(
      address.host,
      address.port,
      talk.options,
      port => Console.line("listening on {address.line_with_port(port)}"),
      connection => talk.handle_connection(edit connection),
      talk.send_goodbye,
      background: () => { _ = tasks.all(clocks.enforce, computers.play) },
    )
    if not has_listened { tasks.quit(1) }
  }
}
