// Why comparing a stance's area with its longest side agrees with measuring its width.
part of footing

// How far the third foot is across the side, and how far along it, each times the side's length.
spec fn across(from: Point, to: Point, third: Point) -> Int {
  (to.x - from.x) * (third.y - from.y) - (to.y - from.y) * (third.x - from.x)
}

spec fn along(from: Point, to: Point, third: Point) -> Int {
  (to.x - from.x) * (third.x - from.x) + (to.y - from.y) * (third.y - from.y)
}

// By Pythagoras, the way from a spot to the third foot has a part across the side and a part along
// it. Only the second depends on the spot.
proof fn nearness_splits(from: Point, to: Point, spot: Fraction, third: Point) {
  require spot.scale > 0, squared_length(from, to) > 0

  spec side = squared_length(from, to)
  spec sideways = spot.scale * across(from, to, third)
  spec lengthways = spot.scale * along(from, to, third) - spot.steps * side
  claim is_near(from, to, spot, third)
    == (4 * squared(sideways, lengthways) < (spot.scale * side) * (spot.scale * side))

  spec east = spot.scale * (third.x - from.x) - spot.steps * (to.x - from.x)
  spec north = spot.scale * (third.y - from.y) - spot.steps * (to.y - from.y)
  prove side * squared(east, north) == squared(sideways, lengthways)
}

proof fn scaling_keeps_order(factor: Int, x: Int, y: Int) {
  require factor > 0
  claim (factor * x < factor * y) == (x < y)
}

proof fn squaring_keeps_order(x: Int, y: Int) {
  require x >= 0, y >= 0
  claim (x * x < y * y) == (x < y)
}

proof fn near_spot_bounds_area(from: Point, to: Point, spot: Fraction, third: Point) {
  require spot.scale > 0, squared_length(from, to) > 0, across(from, to, third) > 0

  spec side = squared_length(from, to)
  spec twice_area = across(from, to, third)
  claim if is_near(from, to, spot, third) { 2 * twice_area < side }
  claim if spot.scale * along(from, to, third) == spot.steps * side and 2 * twice_area < side {
    is_near(from, to, spot, third)
  }

  nearness_splits(from, to, spot, third)
  squaring_keeps_order(spot.scale * 2 * twice_area, spot.scale * side)
  scaling_keeps_order(spot.scale, 2 * twice_area, side)
}

proof fn area_measures_width(from: Point, to: Point, third: Point) {
  require across(from, to, third) > 0

  spec side = squared_length(from, to)
  claim (any spot: Fraction { is_near(from, to, spot, third) })
    == (2 * across(from, to, third) < side)

  prove side > 0
  prove every spot: Fraction {
    if is_near(from, to, spot, third) { 2 * across(from, to, third) < side }
  } by {
    near_spot_bounds_area(from, to, spot, third)
  }

  // The nearest spot is the one that's square with the third foot.
  near_spot_bounds_area(from, to, Fraction { steps: along(from, to, third), scale: side }, third)
}
