// Chooses the move that a computer player makes, or that a hint suggests.
part strategy_terms, strategy_proofs

import ./footing { can_pick, can_stand, is_within_span, max_span }
import ./game { Game, Ladder, Move, allows, fruit_from, has_clear_ground, is_named, swung }
import ./geometry { Point, Triangle, columns, rows, share_area }
import ./orchard { Crop, Orchard }

// How many times each level counts a fruit.
pub table Level | ripe_weight: Int | unripe_weight: Int {
  easy          | 1                | 0
  hard          | 2                | 1
}

// What a crop is worth to the mover, and whether it's in reach of a ladder that isn't moving.
data Prospect { crop: Crop, worth: Int, is_held: Bool }

data Choice { move: Move, worth: Int }

// A search's answer is kept with its question, since the game may move on during the search.
pub type Decision { pub readonly game: Game, pub readonly level: Level, pub readonly move: Move }
  claim @move == best_move(@game, @level) and allows(@game, @game.mover(), @move)

pub fn decide(game: Game, level: Level) -> Decision {
  Decision { game, level, move: best_move(game, level) }
}

// The allowed move that's worth most to the player whose turn it is. A tie goes to the move that's
// tried first, so the order of the search is one of the rules.
pub fn best_move(game: Game, level: Level) -> Move {
  claim never panics
  claim terminates
  claim allows(game, game.mover(), result)
  claim every move: Move {
    if allows(game, game.mover(), move) {
      worth_of(game, level, move) <= worth_of(game, level, result)
    }
  }

  standing = prospects_of(game, level, none)
  var best = Choice { move: :pass, worth: worth_with(game.orchard, standing, none) }
  proof prospects_give_worth(game, level, none, standing, :pass)
  for at in 0..game.ladders.size {
    invariant is_sound(game, level, best) and is_no_better(game, level, :pass, best.worth)
    invariant every done in game.ladders[..at] { has_tried_swings(game, level, done, best.worth) }

    best.try_swings(game, level, at)
  }

  if game.ladders_planted(game.mover()) < game.ladders_each() {
    for at, first in points_in_order() {
      invariant is_sound(game, level, best) and is_no_better(game, level, :pass, best.worth)
      invariant every done in game.ladders { has_tried_swings(game, level, done, best.worth) }
      invariant every done: Point {
        if rank(done) < at { has_tried_plants(game, level, done, best.worth) }
      }

      best.try_plants(game, level, first)
    }
  }

  prove every move: Move { is_no_better(game, level, move, best.worth) } by {
    move_was_tried(game, level, move, best.worth)
  }

  best.move
}

fn Choice.try_swings(edit self, game: Game, level: Level, at: Size) {
  proved require is_sound(game, level, self) and at < game.ladders.size
  claim is_sound(game, level, self) and @worth >= old @worth
  claim has_tried_swings(game, level, game.ladders[at], @worth)

  ladder = game.ladders[at]
  if ladder.owner == game.mover() { @improve(game, level, at, swings_of(ladder)) }
}

fn Choice.try_plants(edit self, game: Game, level: Level, first: Point) {
  proved require is_sound(game, level, self)
  claim is_sound(game, level, self) and @worth >= old @worth
  claim has_tried_plants(game, level, first, @worth)

  if game.orchard.spot(first).cover == :grass {
    @improve(game, level, none, plants_from(game.orchard, first))
  }
}

// `lifted` is the position of the ladder that these moves swing, or none if they're plants.
fn Choice.improve(edit self, game: Game, level: Level, lifted: Size?, moves: [Move]) {
  proved require is_sound(game, level, self)
  proved require every move in moves { lifts(game, move, lifted) }
  claim never panics
  claim is_sound(game, level, self) and @worth >= old @worth
  claim every move in moves { is_no_better(game, level, move, @worth) }

  seat = game.mover()
  prospects = prospects_of(game, level, lifted)
  for at, move in moves {
    invariant is_sound(game, level, self) and @worth >= old @worth
    invariant every done in moves[..at] { is_no_better(game, level, done, @worth) }

    placement = game.plan(seat, move) catch _ { continue }
    worth = worth_with(game.orchard, prospects, placement?.ladder.stance)
    prove placement?.ladder.stance == new_stance(game, move, lifted)
    proof prospects_give_worth(game, level, lifted, prospects, move)
    if worth > @worth { self = Choice { move, worth } }
  }
}

fn prospects_of(game: Game, level: Level, lifted: Size?) -> List<Prospect> {
  claim are_prospects(game, level, lifted, result)

  List.filled_by(game.pickers.size, at => {
    crop = game.orchard.crops[at]
    weight = if crop.ripens <= game.round { level.ripe_weight } else { level.unripe_weight }
    worth = if game.pickers[at] is none { weight * crop.fruit } else { 0 }
    Prospect { crop, worth, is_held: is_held(game, crop, lifted) }
  })
}

fn is_held(game: Game, crop: Crop, lifted: Size?) -> Bool {
  claim result == stays_in_reach(game, crop, lifted)

  for at, ladder in game.ladders {
    if lifted == at or ladder.owner != game.mover() { continue }
    if can_pick(game.orchard, ladder.stance, crop) { return true }
  }

  false
}

// The worth of the crops that are held already, or are in reach from a new stance.
fn worth_with(orchard: Orchard, prospects: [Prospect], new: Triangle?) -> Int {
  claim result == prospects.sum(prospect => gets(orchard, prospect, new))

  prospects.sum(prospect => {
    is_reached =
      prospect.is_held or (new is some(stance) and can_pick(orchard, stance, prospect.crop))
    if is_reached { prospect.worth } else { 0 }
  })
}

fn swings_of(ladder: Ladder) -> List<Move> {
  claim every move in result {
    move is :swing(number, from, _) and is_named(ladder, ladder.owner, number, from)
  }

  claim every from in ladder.stance.corners() {
    every to: Point { result.has(:swing(ladder.number, from, to)) }
  }

  points = points_in_order()
  feet = points.filter(from => ladder.stance.corners().has(from))
  var swings = List<Move>()
  for i, from in feet {
    for j, to in points {
      invariant every move in swings {
        move is :swing(number, foot, _) and is_named(ladder, ladder.owner, number, foot)
      }

      invariant every foot in feet[..i] {
        every point: Point { swings.has(:swing(ladder.number, foot, point)) }
      }

      invariant every point: Point {
        if rank(point) < j { swings.has(:swing(ladder.number, from, point)) }
      }

      swings.push(:swing(ladder.number, from, to))
    }
  }

  swings
}

// The plants that have their feet in order, starting with this one. For speed, it leaves out those
// whose other feet are off the grass or too far from the first.
fn plants_from(orchard: Orchard, first: Point) -> List<Move> {
  claim every move in result { move is :plant(_, _, _) }
  claim every b: Point {
    every c: Point {
      if rank(first) < rank(b) < rank(c) and can_stand(orchard, first, b, c) {
        result.has(:plant(first, b, c))
      }
    }
  }

  points = points_in_order()
  feet = points.filter(foot => {
    rank(foot) > rank(first)
      and orchard.spot(foot).cover == :grass
      and foot.squared_distance(first) <= max_span * max_span
  })

  var plants = List<Move>()
  for at, second in feet {
    invariant every b in feet[..at] { has_plants(plants, first, b, feet) }

    for j, third in feet {
      invariant has_plants(plants, first, second, feet[..j])

      if rank(second) < rank(third) { plants.push(:plant(first, second, third)) }
    }
  }

  prove every foot: Point {
    if rank(first) < rank(foot)
        and orchard.spot(foot).cover == :grass
        and is_within_span(first, foot) {
      points[rank(foot)] == foot and feet.has(foot)
    }
  }

  plants
}

// a1, a2, … a9, b1, … l9
fn points_in_order() -> List<Point> {
  claim every at, point in result { rank(point) == at }
  claim every point: Point { result.get(rank(point)) == point }

  List.filled_by(columns * rows, i => Point { x: i / rows, y: i % rows })
}

fn rank(point: Point) -> Int { point.x * rows + point.y }
