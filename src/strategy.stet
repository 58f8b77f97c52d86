// Chooses the move that a computer player makes, or that a hint suggests.
import ./footing { can_pick, max_span }
import ./game { Game, Ladder, Move }
import ./geometry { Point, Triangle, columns, rows }
import ./orchard { Crop, Orchard }

// How many times each level counts a fruit.
pub table Level | ripe_weight: Int | unripe_weight: Int {
  easy          | 1                | 0
  hard          | 2                | 1
}

// What a crop is worth to the mover, and whether it's in reach of a ladder that isn't moving.
data Prospect { crop: Crop, worth: Int, is_held: Bool }

data Choice { move: Move, worth: Int }

// The allowed move that's worth most to the player whose turn it is. A tie goes to the move that's
// tried first, so the order of the search is one of the rules.
pub fn best_move(game: Game, level: Level) -> Move {
  standing = prospects_of(game, level, none)
  var best = Choice { move: :pass, worth: worth_with(game.orchard, standing, none) }
  for at, ladder in game.ladders {
    if ladder.owner == game.mover() {
      best.improve(game, prospects_of(game, level, at), swings_of(ladder))
    }
  }

  if game.ladders_planted(game.mover()) < game.ladders_each() {
    for first in points_in_order() {
      best.improve(game, standing, plants_from(game.orchard, first))
    }
  }

  best.move
}

fn Choice.improve(edit self, game: Game, prospects: [Prospect], moves: [Move]) {
  seat = game.mover()
  for move in moves {
    placement = game.plan(seat, move) catch _ { continue }
    worth = worth_with(game.orchard, prospects, placement?.ladder.stance)
    if worth > @worth { self = Choice { move, worth } }
  }
}

// `lifted` is the position of the ladder that's to be swung, if there is one.
fn prospects_of(game: Game, level: Level, lifted: Size?) -> List<Prospect> {
  List.filled_by(game.pickers.size, at => {
    crop = game.orchard.crops[at]
    weight = if crop.ripens <= game.round { level.ripe_weight } else { level.unripe_weight }
    worth = if game.pickers[at] is none { weight * crop.fruit } else { 0 }
    Prospect { crop, worth, is_held: is_held(game, crop, lifted) }
  })
}

fn is_held(game: Game, crop: Crop, lifted: Size?) -> Bool {
  for at, ladder in game.ladders {
    if lifted == at or ladder.owner != game.mover() { continue }
    if can_pick(game.orchard, ladder.stance, crop) { return true }
  }

  false
}

// The worth of the crops that are held already, or are in reach from a new stance.
fn worth_with(orchard: Orchard, prospects: [Prospect], new: Triangle?) -> Int {
  prospects.sum(prospect => {
    is_reached =
      prospect.is_held or (new is some(stance) and can_pick(orchard, stance, prospect.crop))
    if is_reached { prospect.worth } else { 0 }
  })
}

fn swings_of(ladder: Ladder) -> List<Move> {
  points = points_in_order()
  points
    .filter(from => ladder.stance.corners().has(from))
    .flat_map(from => points.map(to => Move.swing(ladder.number, from, to)))
}

// The plants that have their feet in order, starting with this one. For speed, it leaves out those
// whose other feet are off the grass or too far from the first.
fn plants_from(orchard: Orchard, first: Point) -> List<Move> {
  feet = points_in_order().filter(foot => {
    rank(foot) > rank(first)
      and orchard.spot(foot).cover == :grass
      and foot.squared_distance(first) <= max_span * max_span
  })

  var plants = List<Move>()
  for at, second in feet {
    for third in feet[at + 1..] { plants.push(:plant(first, second, third)) }
  }

  plants
}

// a1, a2, … a9, b1, … l9
fn points_in_order() -> List<Point> {
  List.filled_by(columns * rows, i => Point { x: i / rows, y: i % rows })
}

fn rank(point: Point) -> Int { point.x * rows + point.y }
