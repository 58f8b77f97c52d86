import random
import ./fixtures { crop_at, four_names, meadow, plant, point }
import ./layout { OrchardNumber }
import ./orchard { all_points }

// A slow model, which shares nothing with the search. It's none for a move that isn't allowed.
fn model_worth(game: Game, level: Level, move: Move) -> Int? {
  planned = game.plan(game.mover(), move) catch _ { return none }
  var ladders = game.ladders.filter(ladder => ladder.owner == game.mover())
  if planned is some(placement) {
    ladders.retain(ladder => ladder.number != placement.ladder.number)
    ladders.push(placement.ladder)
  }

  var ripe = 0, unripe = 0
  for at, crop in game.orchard.crops {
    if game.pickers[at] is not none { continue }
    if not ladders.any(ladder => can_pick(game.orchard, ladder.stance, crop)) { continue }
    if crop.ripens <= game.round { ripe += crop.fruit } else { unripe += crop.fruit }
  }

  if level == :easy { ripe } else { 2 * ripe + unripe }
}

// Every move, allowed or not, in the order that settles ties.
fn every_move() -> List<Move> {
  points = all_points().sorted_by(foot => "{foot}")
  var moves: List<Move> = [:pass]
  for number in 1..=3 {
    for from in points {
      for to in points { moves.push(:swing(number, from, to)) }
    }
  }

  for i in 0..points.size {
    for j in i + 1..points.size {
      for k in j + 1..points.size { moves.push(:plant(points[i], points[j], points[k])) }
    }
  }

  moves
}

// The moves that tie for the most, in order.
fn model_best_moves(game: Game, level: Level) -> List<Move> {
  scored = every_move().filter_map(move => (move, try model_worth(game, level, move)))
  most = scored.map(((_, score)) => score).max()
  scored.filter(((_, score)) => score == most).map(((move, _)) => move)
}

test "easy goes for ripe fruit only, and hard counts it as twice the unripe" {
  (unripe, hard_basket) = each((3, 2), (5, 0))
  game = Game.new(
    meadow([crop_at("b2", :low, 2), crop_at("k8", :low, unripe, ripens: 2)]),
    four_names[..2],
  )
  for (level, basket) in [(Level.easy, 2), (Level.hard, hard_basket)] {
    var after = copy game
    after.play(0, best_move(game, level))
    expect after.basket(0) == basket
  }
}

test "a pass wins a tie, so a ladder that's waiting for its crop stays put" {
  var game = Game.new(meadow([crop_at("c2", :low, 5, ripens: 12)]), four_names[..2])
  expect best_move(game, :easy) == :pass
  game.play(0, :pass)
  game.play(1, plant("a1 e1 c4"))
  expect best_move(game, each(Level.all)) == :pass
}

test "a tie between plants goes to the one whose feet come first" {
  var game = Game.new(layout.generate(7), four_names[..2])
  game.play(0, plant("e3 g5 h1"))
  game.play(1, plant("g9 i5 l9"))
  expect model_best_moves(game, :hard) == ["b7 e8 f4", "b7 f4 f9", "d4 e8 h6"].map(plant)
  expect model_worth(game, :hard, plant("b7 e8 f4")) == 52
  expect best_move(game, :hard) == plant("b7 e8 f4")
}

test "a swing can lift a foot that two ladders share, and a tie goes to the first ladder" {
  var game = Game.new(meadow([crop_at("d3", :low, 3)]), four_names[..2])
  for move in [plant("a3 c1 c3"), :pass, :pass, plant("a3 c3 c5")] { game.play(game.mover(), move) }
  expect model_best_moves(game, :easy).has(:swing(2, point("a3"), point("e2")))
  expect best_move(game, :easy) == :swing(1, point("a3"), point("e4"))
}

type PlayerCount = Int where 2 <= it <= 4
type RoundsPlayed = Int where 0 <= it < 12

// Some players take the best move and some any move, which leaves ladders in odd places.
fn Game.play_somehow(edit self, edit rng: random.Rng) {
  if rng.below(4) == 0 { return @play(@mover(), best_move(self, :hard)) }
  for _ in 0..200 {
    [a, b, c] = rng.sample(all_points(), 3) else panic("three points were asked for")
    move: Move = if rng.below(4) == 0 { :plant(a, b, c) } else { :swing(none, a, b) }
    @play(@mover(), move) catch _ { continue }
    return
  }

  @play(@mover(), :pass)
}

test "the search agrees with trying every move" (
  number: OrchardNumber,
  players: PlayerCount,
  rounds_played: RoundsPlayed,
  level: Level,
) {
  var game = Game.new(layout.generate(number), four_names[..players]), rng = random.new(number)
  for _ in 0..rounds_played * players + rng.below(players) { game.play_somehow(edit rng) }
  expect best_move(game, level) == model_best_moves(game, level)[0]
}
