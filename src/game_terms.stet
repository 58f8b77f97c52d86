// The rules of play as the claims state them. The code works each one out separately.
part of game

pub spec fn fits(game: Game, stance: Triangle, lifted: Size?) -> Bool {
  can_stand(game.orchard, stance.a, stance.b, stance.c)
    and every at, other in game.ladders { lifted == at or not stance.overlaps(other.stance) }
}

pub spec fn is_legal(game: Game, seat: Seat, placement: Placement) -> Bool {
  placement.ladder.owner == seat
    and fits(game, placement.ladder.stance, placement.replaces)
    and if placement.replaces is some(at) { game.ladders.get(at)?.owner == seat }
}

// A ladder could stand on these points, if the one that's `lifted` were out of the way.
pub spec fn has_clear_ground(game: Game, a: Point, b: Point, c: Point, lifted: Size?) -> Bool {
  can_stand(game.orchard, a, b, c)
    and Triangle.of(a, b, c) is some(stance)
    and every at, other in game.ladders { lifted == at or not share_area(stance, other.stance) }
}

pub spec fn ladders_owned(game: Game, seat: Seat) -> Int {
  game.ladders.count(ladder => ladder.owner == seat)
}

pub spec fn can_plant(game: Game, seat: Seat, a: Point, b: Point, c: Point) -> Bool {
  ladders_owned(game, seat) < (if game.players.size == 2 { 3 } else { 2 })
    and has_clear_ground(game, a, b, c, none)
}

// A swing could mean this ladder.
pub spec fn is_named(ladder: Ladder, seat: Seat, number: Int?, from: Point) -> Bool {
  ladder.owner == seat
    and (ladder.stance.a == from or ladder.stance.b == from or ladder.stance.c == from)
    and if number is some(given) { ladder.number == given }
}

pub spec fn swung(foot: Point, from: Point, to: Point) -> Point {
  if foot == from { to } else { foot }
}

// The swing names just one ladder, and there's clear ground for it with that foot moved.
pub spec fn can_swing(game: Game, seat: Seat, number: Int?, from: Point, to: Point) -> Bool {
  from != to
    and game.ladders.count(ladder => is_named(ladder, seat, number, from)) == 1
    and every at, ladder in game.ladders {
      Triangle { a, b, c } = ladder.stance
      if is_named(ladder, seat, number, from) {
        has_clear_ground(game, swung(a, from, to), swung(b, from, to), swung(c, from, to), at)
      }
    }
}

// The rules allow the move, if it's this seat's turn.
pub spec fn allows(game: Game, seat: Seat, move: Move) -> Bool {
  match move {
    :plant(a, b, c) => can_plant(game, seat, a, b, c)
    :swing(number, from, to) => can_swing(game, seat, number, from, to)
    :pass => true
  }
}

pub spec fn stands_on(ladder: Ladder, a: Point, b: Point, c: Point) -> Bool {
  ladder.stance.corners() == [a, b, c] or ladder.stance.corners() == [a, c, b]
}

pub spec fn is_planted(game: Game, seat: Seat, a: Point, b: Point, c: Point, new: Ladder) -> Bool {
  new.owner == seat and new.number == ladders_owned(game, seat) + 1 and stands_on(new, a, b, c)
}

pub spec fn is_swung(was: Ladder, from: Point, to: Point, now: Ladder) -> Bool {
  Triangle { a, b, c } = was.stance
  now.owner == was.owner
    and now.number == was.number
    and stands_on(now, swung(a, from, to), swung(b, from, to), swung(c, from, to))
}

// These are all of the ladders, once the move has been made.
pub spec fn leaves_ladders(game: Game, seat: Seat, move: Move, ladders: [Ladder]) -> Bool {
  match move {
    :plant(a, b, c) => ladders.last() is some(new)
      and ladders == game.ladders + [new]
      and is_planted(game, seat, a, b, c, new)
    :swing(number, from, to) => ladders.size == game.ladders.size
      and every at, was in game.ladders {
        if is_named(was, seat, number, from) {
          is_swung(was, from, to, ladders[at])
        } else {
          ladders[at] == was
        }
      }
    :pass => ladders == game.ladders
  }
}

// The crop is ripe, and one of the seat's ladders has it strictly inside and within reach.
pub spec fn has_earned(game: Game, seat: Seat, round: Round, crop: Crop) -> Bool {
  crop.ripens <= round and any ladder in game.ladders {
    ladder.owner == seat
      and surrounds(ladder.stance, crop.tree)
      and (crop.branch == :low
        or not (is_thin(ladder.stance) or is_steep(game.orchard, ladder.stance)))
  }
}

// How much the holder has of the orchard's crop at this position.
pub spec fn fruit_from(game: Game, holder: Seat?, at: Int) -> Int {
  if game.pickers.get(at) is some(picker) and picker == holder {
    game.orchard.crops[at].fruit
  } else {
    0
  }
}

pub spec fn fruit_picked(game: Game, holder: Seat?) -> Int {
  range_list(0, game.orchard.crops.size).sum(at => fruit_from(game, holder, at))
}

pub spec fn is_playing(game: Game, seat: Int) -> Bool {
  0 <= seat < game.players.size and not game.players[seat].has_resigned
}

// Nobody who's still playing has more fruit.
pub spec fn is_winning(game: Game, seat: Seat) -> Bool {
  is_playing(game, seat) and every other: Seat {
    if is_playing(game, other) { fruit_picked(game, other) <= fruit_picked(game, seat) }
  }
}

// How many turns have gone by, counting one in each round for every seat, even if its player has
// resigned.
pub spec fn turn_number(game: Game) -> Int {
  if game.is_over { return 12 * game.players.size }
  (game.round - 1) * game.players.size + game.turns_this_round
}

pub spec fn turns_left(game: Game) -> Int { 12 * game.players.size - turn_number(game) }

// How far round a table of this size it is from one seat to another.
pub spec fn seats_from(from: Int, to: Int, size: Int) -> Int {
  if from <= to { to - from } else { to + size - from }
}

pub spec fn seat_after(game: Game, seat: Int) -> Int {
  if seat + 1 < game.players.size { seat + 1 } else { 0 }
}

// It's the turn of the first player after this seat who's still playing.
pub spec fn follows(game: Game, seat: Seat) -> Bool {
  (next, size) = (seat_after(game, seat), game.players.size)
  is_playing(game, game.mover()) and every other: Seat {
    if is_playing(game, other) {
      seats_from(next, game.mover(), size) <= seats_from(next, other, size)
    }
  }
}

// A player has one turn in each round.
pub spec fn turns_had(game: Game, seat: Seat) -> Int {
  if game.is_over { return 12 }
  has_moved = seats_from(game.first_seat, seat, game.players.size) < game.turns_this_round
  if has_moved { game.round } else { game.round - 1 }
}

// Of those who are still playing, only the mover has used up a turn.
pub spec fn uses_only_movers_turn(before: Game, after: Game) -> Bool {
  turn_number(before) < turn_number(after) and every seat: Seat {
    used = if seat == before.mover() { 1 } else { 0 }
    if is_playing(after, seat) { turns_had(after, seat) == turns_had(before, seat) + used }
  }
}

// The turn goes to the next player who hasn't resigned, or the game ends if they have none left. A
// new round begins with the next player after the last one's leader.
pub spec fn passes_turn(before: Game, leader: Seat?, after: Game) -> Bool {
  uses_only_movers_turn(before, after)
    and if not after.is_over {
      if after.round == before.round {
        follows(after, before.mover()) and after.leader == leader
      } else {
        leader is some(seat) and follows(after, seat) and after.leader is none
      }
    }
}
