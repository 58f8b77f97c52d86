// The terms that the claims about a room use.
part of room

// The members are exactly the players who haven't resigned, and it's the turn of one of them. So
// the clock always finds someone to move for.
spec fn is_played_by(game: Game, members: [Member]) -> Bool {
  not game.is_over
    and is_playing(game, game.mover())
    and game.players.all_distinct(player => player.name)
    and (every member in members {
      any player in game.players { player.name == member.name and not player.has_resigned }
    })
    and every player in game.players {
      player.has_resigned or any member in members { member.name == player.name }
    }
}

spec fn waits_for_person(game: Game, members: [Member]) -> Bool {
  any member in members {
    member.name == game.players[game.mover()].name and member.role is :person(_, _)
  }
}

spec fn is_computer_turn(room: Room, game: Game, level: Level) -> Bool {
  room.game == game and any member in room.members {
    member.name == game.players[game.mover()].name and member.role == :computer(level)
  }
}

spec fn has_seat_for(room: Room, name: Name) -> Bool {
  room.game is none
    and room.members.size < 4
    and every member in room.members { member.name != name }
}

spec fn is_computer_named(member: Member, name: Str) -> Bool {
  member.name == name and member.role is :computer(_)
}

// The same person, with the same key.
spec fn relinked(member: Member, link: Link) -> Member {
  if member.role is :person(key, _) {
    Member { ..member, role: :person(key, link) }
  } else {
    member
  }
}

// The room with a different link for one person, and everything else as it was, even the clock.
spec fn with_link(room: Room, at: Int, link: Link) -> Room {
  Room { ..room, members: room.members.with_item_at(at, relinked(room.members[at], link)) }
}

spec fn after_skip(absence: Absence) -> Link { :cut_off(Absence { ..absence, was_skipped: true }) }

// The member at this position has just been cut off, in this turn, and nothing else has changed.
spec fn has_lost_connection(before: Room, at: Int, after: Room) -> Bool {
  before.game is some(game)
    and after.members.get(at) is some(member)
    and member.role is :person(_, :cut_off(absence))
    and absence.turn == turn_number(game)
    and (any Clock.monotonic returned now { absence.since == now })
    and not absence.was_skipped
    and identical(after, with_link(before, at, :cut_off(absence)))
}

// It's this member's turn, and they've been cut off since before it began.
spec fn has_missed_turn(room: Room, member: Member) -> Bool {
  room.game is some(game)
    and game.players[game.mover()].name == member.name
    and member.role is :person(_, :cut_off(absence))
    and absence.turn < turn_number(game)
}

// This member has been cut off for a full turn time.
spec fn is_long_gone(room: Room, member: Member, now: MonotonicTime) -> Bool {
  member.role is :person(_, :cut_off(absence)) and now - absence.since >= room.turn_time
}

spec fn is_same_player(was: Member, now: Member) -> Bool {
  now == if now.role is :person(_, link) { relinked(was, link) } else { was }
}

// While a game goes on, a computer player keeps its seat. A person who's cut off keeps their seat
// and its key, until a turn that they've missed from its start. Even then it's theirs until the
// deadline, or for a full turn time since they were cut off.
spec fn holds_seats(before: Room, after: Room) -> Bool {
  every member in before.members {
    if member.role is not :person(_, :connected(_)) and after.game is not none {
      (any kept in after.members { is_same_player(member, kept) })
        or (has_missed_turn(before, member)
          and any Clock.monotonic returned now {
            now >= before.turn_ends or is_long_gone(before, member, now)
          })
    }
  }
}

// While I'm connected and it's my turn, nothing that another client does changes the room.
spec fn spares_connected_mover(before: Room, client: ClientId, after: Room) -> Bool {
  every member in before.members {
    if may_play(before, member.name, :pass)
        and member.role is :person(_, :connected(mine))
        and mine != client {
      identical(after, before)
    }
  }
}

// However fast the others play, a game doesn't go on without me until I've been cut off for a full
// turn time.
spec fn unseats_only_long_gone(before: Room, after: Room) -> Bool {
  every member in before.members {
    after.members.has(member)
      or (member.role is :person(_, :cut_off(absence))
        and after.members.has(relinked(member, after_skip(absence))))
      or any Clock.monotonic returned now { is_long_gone(before, member, now) }
  }
}

// A game has begun, or has moved on to a later turn.
spec fn has_new_turn(before: Room, after: Room) -> Bool {
  after.game is some(now) and if before.game is some(was) { turn_number(was) < turn_number(now) }
}

// A game never goes back to an earlier turn, and its deadline only moves when the turn does.
spec fn keeps_deadline(before: Room, after: Room) -> Bool {
  after.turn_time == before.turn_time
    and if before.game is some(was)
        and after.game is some(now)
        and not has_new_turn(before, after) {
          turn_number(now) == turn_number(was) and after.turn_ends == before.turn_ends
        }
}

spec fn times_new_turn(before: Room, after: Room) -> Bool {
  if has_new_turn(before, after) {
    any Clock.monotonic returned now { after.turn_ends == now + after.turn_time }
  }
}

// Only the end of a game restarts the count of everyone's silence.
spec fn notes_end_of_game(before: Room, after: Room) -> Bool {
  if before.game is not none and after.game is none {
    any Clock.monotonic returned now { after.last_game_ended == now }
  } else {
    after.last_game_ended == before.last_game_ended
  }
}

// Nothing has been played yet, and the players are in the order that they're seated.
spec fn is_fresh(game: Game, members: [Member]) -> Bool {
  turn_number(game) == 0
    and game.mover() == 0
    and game.ladders.is_empty()
    and (every picker in game.pickers { picker is none })
    and game.players.size == members.size
    and every seat, member in members { game.players[seat].name == member.name }
}

// The members play this game in their order, and the first goes to the back for the next.
spec fn has_started(before: Room, after: Room) -> Bool {
  after.game is some(game)
    and is_fresh(game, before.members)
    and before.members.first() is some(first)
    and after.members == before.members[1..] + [first]
}

spec fn may_play(room: Room, name: Str, move: Move) -> Bool {
  room.game is some(game)
    and game.players[game.mover()].name == name
    and allows(game, game.mover(), move)
}

// The move would be allowed if it were this player's turn.
spec fn could_play(room: Room, name: Str, move: Move) -> Bool {
  room.game is some(game) and game.seat_of(name) is some(seat) and allows(game, seat, move)
}

// It's the turn of someone else, who's cut off. Until a full turn time has gone by since then, it
// has to be the first of their turns to be skipped.
spec fn may_skip(room: Room, name: Str, now: MonotonicTime) -> Bool {
  any member in room.members {
    may_play(room, member.name, :pass)
      and member.name != name
      and member.role is :person(_, :cut_off(absence))
      and (not absence.was_skipped or is_long_gone(room, member, now))
  }
}

// A claim can't call a method that edits, so these two call it on a copy.
fn after_move(game: Game, move: Move) -> Game? {
  claim never panics
  claim terminates

  var after = copy game
  after.play(game.mover(), move) catch _ { return none }
  after
}

fn after_resignation(game: Game, name: Str) -> Game? {
  var after = copy game
  after.resign(try game.seat_of(name))
  after
}

// The room has this game and these members. If the game is over it's dropped, and so is anyone
// who's cut off.
spec fn settles_on(room: Room, game: Game, members: [Member]) -> Bool {
  if game.is_over {
    room.game is none
      and room.members == members.filter(member => member.role is not :person(_, :cut_off(_)))
  } else {
    room.game == game and room.members == members
  }
}

spec fn has_played(before: Room, move: Move, after: Room) -> Bool {
  before.game is some(was)
    and after_move(was, move) is some(now)
    and settles_on(after, now, before.members)
}

// The member at this position has lost their seat, and has resigned any game. If no person is left,
// the game is dropped.
spec fn has_left(before: Room, at: Int, after: Room) -> Bool {
  0 <= at < before.members.size
    and if before.game is some(was)
        and before.members.without(at).any(member => member.role is :person(_, _)) {
          after_resignation(was, before.members[at].name) is some(now)
            and settles_on(after, now, before.members.without(at))
        } else {
          after.game is none and after.members == before.members.without(at)
        }
}

// The mover has passed, or has lost their seat if they were cut off for the whole turn.
spec fn has_timed_out(before: Room, after: Room) -> Bool {
  any at, member in before.members {
    may_play(before, member.name, :pass)
      and if has_missed_turn(before, member) {
        has_left(before, at, after)
      } else {
        has_played(before, :pass, after)
      }
  }
}

// The skip has been noted, and the turn has ended as if it had timed out, except that a mover who
// was cut off less than a turn time ago always passes.
spec fn has_skipped(before: Room, now: MonotonicTime, after: Room) -> Bool {
  any at, member in before.members {
    may_play(before, member.name, :pass)
      and member.role is :person(_, :cut_off(absence))
      and if is_long_gone(before, member, now) {
        has_timed_out(with_link(before, at, after_skip(absence)), after)
      } else {
        has_played(with_link(before, at, after_skip(absence)), :pass, after)
      }
  }
}
