// Makes the computer players' moves, and gives hints. A search takes milliseconds, so it runs on a
// helper thread, while this core goes on reading lines and checking clocks.
import cores
import semaphore
import shared_state
import tasks
import ./command { Name }
import ./game { Game }
import ./lobby { Shared, computer_awaited, output_signal }
import ./room { ClientId }
import ./strategy
import ./view

const retry_delay = 1s

// Hints in rooms with computer players wait here, so that they can't queue up for the helpers ahead
// of a room with only people.
pub shared port HintPermits = semaphore.Semaphore

pub fn new_permits() -> semaphore.Semaphore { semaphore.Semaphore.new(cores.count()) }

// Serves the rooms in the order that they began to wait, until the server stops.
pub fn play() {
  tasks.workers(max_tasks: cores.count(), next_room, name => play_in(name))
}

fn next_room() -> tasks.Next<Name> {
  computer_awaited.wait_for_item(
    () => shared_state.change(Shared, (state, _) => state.next_awaiting_computer())
  )
}

// Moves until it's a person's turn, or the game is over.
fn play_in(name: Name) {
  // No clock would end this turn, so a move that's stopped has to be tried again.
  claim make_move(name) returned false or wait_to_retry returned false

  loop {
    goes_on = tasks.isolated(() => make_move(name)) catch why {
      Log.line("a computer player failed in room {name}: {why}")
      wait_to_retry()
    }

    if not goes_on { return }
  }
}

// Returns false if the server is stopping.
fn wait_to_retry() -> Bool { tasks.sleep(retry_delay) is :woke }

// Returns false if there's no move to make, or the server is stopping.
fn make_move(name: Name) -> Bool {
  (game, level) = shared_state.read(Shared, state => state.computer_turn(name)) else return false
  decision = cores.compute(() => strategy.decide(game, level)) else return false
  shared_state.change(Shared, (state, tx) => state.play_computer(edit tx, name, decision))
  true
}

// Waits while it's a computer player's turn in the client's room, which costs nobody any of their
// time. Returns false if the server is stopping.
pub fn wait_for_moves(client: ClientId) -> Bool {
  output_signal(client)
    .wait_until(() => not shared_state.read(Shared, state => state.must_wait_for_computer(client)))
}

pub fn give_hint(client: ClientId) {
  // A hint is only shown if, after its search, the game was still the one that it was found for.
  claim before lobby.Lobby.tell(_, _, told, text) {
    told == client
      and last search_for_hint(_, searched) returned some(found)
      and found == text
      and last lobby.Lobby.game_for_hint(_, client) returned current
      and current == searched
      and after search_for_hint returned _ { lobby.Lobby.game_for_hint called }
  }

  loop {
    game = shared_state.read(Shared, state => state.game_for_hint(client))
    text = search_for_hint(client, game) else return

    // Someone may have resigned during the search, or the turn may have ended.
    if not wait_for_moves(client) { return }
    if shared_state.read(Shared, state => state.game_for_hint(client)) == game {
      return shared_state.change(Shared, (state, tx) => state.tell(edit tx, client, text))
    }
  }
}

// It's none if the server is stopping.
fn search_for_hint(client: ClientId, game: Game) -> Text? {
  if not shared_state.read(Shared, state => state.sits_with_computer(client)) {
    return cores.compute(() => hint(game))
  }

  semaphore.with_permit(HintPermits, () => cores.compute(() => hint(game))) catch _ { none }
}

fn hint(game: Game) -> Text {
  claim never panics

  move = strategy.best_move(game, :hard)
  advice = "Hint: {command.line_for(move)}"
  placement = game.plan(game.mover(), move) catch e {
    panic("the best move is allowed, but: {view.explain(game, e)}")
  }

  "{advice}\n{view.forecast(game, (placement else return advice).ladder)}"
}
