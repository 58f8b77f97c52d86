// The terms that the claims about a room use.
part of room

// The members are exactly the players who haven't resigned, and it's the turn of one of them. So
// the clock always finds someone to move for.
spec fn is_played_by(game: Game, members: [Member]) -> Bool {
  not game.is_over
    and is_playing(game, game.mover())
    and game.players.all_distinct(player => player.name)
    and (every member in members {
      any player in game.players { player.name == member.name and not player.has_resigned }
    })
    and every player in game.players {
      player.has_resigned or any member in members { member.name == player.name }
    }
}

// The room with a different client in one seat, and everything else as it was, even the clock.
spec fn with_client(room: Room, at: Int, client: ClientId?) -> Room {
  Room { ..room, members: room.members.with_item_at(at, Member { ..room.members[at], client }) }
}

// A game has begun, or has moved on to a later turn.
spec fn has_new_turn(before: Room, after: Room) -> Bool {
  after.game is some(now) and if before.game is some(was) { turn_number(was) < turn_number(now) }
}

// A game never goes back to an earlier turn, and its deadline only moves when the turn does.
spec fn keeps_deadline(before: Room, after: Room) -> Bool {
  after.turn_time == before.turn_time
    and if before.game is some(was)
        and after.game is some(now)
        and not has_new_turn(before, after) {
          turn_number(now) == turn_number(was) and after.turn_ends == before.turn_ends
        }
}

spec fn times_new_turn(before: Room, after: Room) -> Bool {
  if has_new_turn(before, after) {
    any Clock.monotonic returned now { after.turn_ends == now + after.turn_time }
  }
}
