// Carries out a client's command. Only `start`, `skip` and `hint` can wait, and src/clocks.stet
// says what they may wait for.
import clock
import cores
import shared_state { Tx }
import ./clocks
import ./command { Command }
import ./computers
import ./layout { OrchardNumber }
import ./lobby { Lobby, Shared }
import ./room { ClientId, Notice, Room }

const rules: Str = embed "rules.txt"

// A command that's refused fails with the reason, and changes nothing.
pub fn run(client: ClientId, request: Command) {
  match request {
    :help => tell(client, command.help())
    :rules => tell(client, rules.trim_end())
    :rooms => tell(client, shared_state.read(Shared, state => state.list_rooms()))
    :join(room, name) => in_lobby(client, (state, tx) => state.join(edit tx, client, room, name))
    :rejoin(room, key) => in_lobby(client, (state, tx) => state.rejoin(edit tx, client, room, key))
    :leave => in_lobby(client, (state, tx) => state.leave(edit tx, client))
    :quit => in_lobby(client, (state, tx) => state.quit(edit tx, client))
    :bot(name, level) =>
      in_room(client, (room, notices) => room.seat_computer(edit notices, name, level))
    :drop(name) => in_room(client, (room, notices) => room.drop_computer(edit notices, name))
    :play(move) => in_room(client, (room, notices) => room.play_person(edit notices, client, move))
    :test(move) => show(client, room => room.forecast(client, move))
    :board => show(client, room => room.board(client))
    :schedule => show(client, room => room.schedule())
    :baskets => show(client, room => room.baskets())
    :start(asked) => start(client, asked)
    :skip => skip(client)
    :hint => computers.give_hint(client)
  }
}

fn start(client: ClientId, asked: OrchardNumber?) {
  // A client with no seat mustn't wait for a helper thread.
  shared_state.read(Shared, state => state.check_seated(client))
  number = asked else layout.random_number()
  orchard = cores.compute(() => layout.generate(number)) else return
  in_room(client, (room, notices) => room.start(edit notices, number, orchard))
}

// Like the clock, a skip can take a seat, so it mustn't overtake a key.
fn skip(client: ClientId) {
  clocks.wait_for_keys(client)
  if not computers.wait_for_moves(client) { return }
  in_room(client, (room, notices) => room.skip(edit notices, client))
}

// Every change that a command makes goes through here, since a line can still arrive from a client
// whose connection is about to be closed.
fn in_lobby<E>(
  client: ClientId,
  change: pure fn(edit Lobby, edit Tx) fails E allowing clock.Rerunnable,
) fails E {
  shared_state.change(Shared, (state, tx) => {
    if not state.is_dismissed(client) { change(edit state, edit tx) }
  })
}

fn in_room<E>(
  client: ClientId,
  change: pure fn(edit Room, edit List<Notice>) fails E allowing clock.Rerunnable,
) {
  in_lobby(client, (state, tx) => state.change_room(edit tx, state.room_name_of(client), change))
}

fn show<E>(client: ClientId, describe: pure fn(Room) -> Text fails E allowing clock.Rerunnable) {
  tell(client, shared_state.read(Shared, state => describe(state.room_of(client))))
}

pub fn tell(client: ClientId, text: Str) {
  shared_state.change(Shared, (state, tx) => state.tell(edit tx, client, text))
}
