// Why two triangles share area if no side of either excludes the other.
//
// The inside of a triangle is where three half-planes meet, so we need a spot that's in all six.
// It's easy to find one that's in any three of them. As in Helly's theorem, `middle` then turns
// spots that each miss one half-plane into a spot that misses none.
part of geometry

// The spot (x / scale, y / scale). It's only a real one if the scale is positive.
spec data Spot { x: Int, y: Int, scale: Int }

// The spots where `depth` is positive.
spec data HalfPlane { per_x: Int, per_y: Int, offset: Int }

spec fn depth(half: HalfPlane, spot: Spot) -> Int {
  half.per_x * spot.x + half.per_y * spot.y + half.offset * spot.scale
}

spec fn is_in(spot: Spot, half: HalfPlane) -> Bool { depth(half, spot) > 0 }

// How much to take of each of four spots.
spec data Shares { a: Int, b: Int, c: Int, d: Int }

spec fn blend(k: Shares, a: Spot, b: Spot, c: Spot, d: Spot) -> Spot {
  Spot {
    x: k.a * a.x + k.b * b.x + k.c * c.x + k.d * d.x,
    y: k.a * a.y + k.b * b.y + k.c * c.y + k.d * d.y,
    scale: k.a * a.scale + k.b * b.scale + k.c * c.scale + k.d * d.scale,
  }
}

proof fn depth_is_linear(half: HalfPlane, k: Shares, a: Spot, b: Spot, c: Spot, d: Spot) {
  claim depth(half, blend(k, a, b, c, d))
    == k.a * depth(half, a) + k.b * depth(half, b) + k.c * depth(half, c) + k.d * depth(half, d)
}

spec fn x_minor(a: Spot, b: Spot) -> Int { a.x * b.scale - b.x * a.scale }
spec fn y_minor(a: Spot, b: Spot) -> Int { a.y * b.scale - b.y * a.scale }

spec fn determinant(a: Spot, b: Spot, c: Spot) -> Int {
  a.y * x_minor(b, c) + b.y * x_minor(c, a) + c.y * x_minor(a, b)
}

// Any four spots in a plane have shares, not all 0, that blend to nothing. The later cases are for
// when a, b and c are in a line, and the last is for when a and b are the same spot.
spec fn canceling_shares(a: Spot, b: Spot, c: Spot, d: Spot) -> Shares {
  opaque
  if determinant(a, b, c) != 0 {
    Shares {
      a: determinant(b, c, d),
      b: -determinant(a, c, d),
      c: determinant(a, b, d),
      d: -determinant(a, b, c),
    }
  } else if x_minor(a, b) != 0 {
    Shares { a: x_minor(b, c), b: x_minor(c, a), c: x_minor(a, b), d: 0 }
  } else if y_minor(a, b) != 0 {
    Shares { a: y_minor(b, c), b: y_minor(c, a), c: y_minor(a, b), d: 0 }
  } else {
    Shares { a: b.scale, b: -a.scale, c: 0, d: 0 }
  }
}

proof fn shares_cancel(a: Spot, b: Spot, c: Spot, d: Spot) {
  require a.scale > 0

  spec k = canceling_shares(a, b, c, d)
  claim blend(k, a, b, c, d) == Spot { x: 0, y: 0, scale: 0 }
  claim k.a != 0 or k.b != 0 or k.c != 0 or k.d != 0
}

spec fn positive_part(k: Shares) -> Shares {
  Shares { a: max(k.a, 0), b: max(k.b, 0), c: max(k.c, 0), d: max(k.d, 0) }
}

// Where the diagonals of four spots cross, or the one that's among the other three.
spec fn middle(a: Spot, b: Spot, c: Spot, d: Spot) -> Spot {
  opaque
  blend(positive_part(canceling_shares(a, b, c, d)), a, b, c, d)
}

spec fn three_are_positive(a: Int, b: Int, c: Int, d: Int) -> Bool {
  (a > 0 and b > 0 and (c > 0 or d > 0)) or (c > 0 and d > 0 and (a > 0 or b > 0))
}

// The terms with a positive share cancel those with a negative one, and one of these two groups
// has only positive numbers.
proof fn positive_part_is_positive(k: Shares, a: Int, b: Int, c: Int, d: Int) {
  require k.a > 0 or k.b > 0 or k.c > 0 or k.d > 0
  require k.a < 0 or k.b < 0 or k.c < 0 or k.d < 0
  require k.a * a + k.b * b + k.c * c + k.d * d == 0
  require three_are_positive(a, b, c, d)

  spec p = positive_part(k)
  claim p.a * a + p.b * b + p.c * c + p.d * d > 0
}

spec fn are_real(a: Spot, b: Spot, c: Spot, d: Spot) -> Bool {
  a.scale > 0 and b.scale > 0 and c.scale > 0 and d.scale > 0
}

spec fn holds_three(half: HalfPlane, a: Spot, b: Spot, c: Spot, d: Spot) -> Bool {
  three_are_positive(depth(half, a), depth(half, b), depth(half, c), depth(half, d))
}

proof fn holds_middle(half: HalfPlane, a: Spot, b: Spot, c: Spot, d: Spot) {
  require are_real(a, b, c, d), holds_three(half, a, b, c, d)
  claim is_in(middle(a, b, c, d), half)

  spec k = canceling_shares(a, b, c, d)
  shares_cancel(a, b, c, d)
  depth_is_linear(half, k, a, b, c, d)
  depth_is_linear(half, positive_part(k), a, b, c, d)
  positive_part_is_positive(k, depth(half, a), depth(half, b), depth(half, c), depth(half, d))
}

// A half-plane that has three of the four spots has their middle too.
proof fn middle_follows_three(a: Spot, b: Spot, c: Spot, d: Spot) {
  require are_real(a, b, c, d)
  claim middle(a, b, c, d).scale > 0
  claim every half: HalfPlane {
    if holds_three(half, a, b, c, d) { is_in(middle(a, b, c, d), half) }
  } by {
    holds_middle(half, a, b, c, d)
  }

  // The scale is itself a depth.
  holds_middle(HalfPlane { per_x: 0, per_y: 0, offset: 1 }, a, b, c, d)
}

spec fn left_of(from: Point, to: Point) -> HalfPlane {
  HalfPlane { per_x: from.y - to.y, per_y: to.x - from.x, offset: from.x * to.y - from.y * to.x }
}

// A triangle's three half-planes. The steps below don't need to know any more about them.
spec data Sides { first: HalfPlane, second: HalfPlane, third: HalfPlane }

spec fn sides(t: Triangle) -> Sides {
  Sides { first: left_of(t.b, t.c), second: left_of(t.c, t.a), third: left_of(t.a, t.b) }
}

spec fn is_within(spot: Spot, s: Sides) -> Bool {
  spot.scale > 0 and is_in(spot, s.first) and is_in(spot, s.second) and is_in(spot, s.third)
}

spec fn balance_spot(t: Triangle, w: Weights) -> Spot {
  Spot { x: moment_x(t, w), y: moment_y(t, w), scale: total(w) }
}

proof fn depth_is_turn(from: Point, to: Point, spot: Spot) {
  claim depth(left_of(from, to), spot) == scaled_turn(from, to, spot.x, spot.y, spot.scale)
}

// No turn on the grid is as much as 200, so one heavy corner outweighs the other two.
spec fn pull(turn_to_corner: Int) -> Int {
  if turn_to_corner > 0 { 1000 } else { 1 }
}

proof fn heavy_corner_wins(a: Int, b: Int, c: Int) {
  require a > -200, b > -200, c > -200, a > 0 or b > 0 or c > 0
  claim pull(a) * a + pull(b) * b + pull(c) * c > 0
}

spec fn lean(t: Triangle, from: Point, to: Point) -> Weights {
  Weights {
    a: pull(turn(from, to, t.a)),
    b: pull(turn(from, to, t.b)),
    c: pull(turn(from, to, t.c)),
  }
}

// A spot inside the triangle that's close to its corners on the left of the line.
spec fn leaning_spot(t: Triangle, from: Point, to: Point) -> Spot {
  opaque
  balance_spot(t, lean(t, from, to))
}

proof fn leaning_reaches_left(t: Triangle, from: Point, to: Point) {
  require not excludes(from, to, t)
  claim is_within(leaning_spot(t, from, to), sides(t))
  claim is_in(leaning_spot(t, from, to), left_of(from, to))

  spec w = lean(t, from, to)
  spec spot = balance_spot(t, w)
  weights_measure_sides(t, w)
  turn_is_linear(from, to, t, w)
  heavy_corner_wins(turn(from, to, t.a), turn(from, to, t.b), turn(from, to, t.c))
  depth_is_turn(from, to, spot)
  depth_is_turn(t.a, t.b, spot)
  depth_is_turn(t.b, t.c, spot)
  depth_is_turn(t.c, t.a, spot)
}

// Three spots that are all within `home`, and each of which is in one of the other's half-planes.
spec data Reach { first: Spot, second: Spot, third: Spot }

spec fn reaches(r: Reach, home: Sides, other: Sides) -> Bool {
  is_within(r.first, home)
    and is_within(r.second, home)
    and is_within(r.third, home)
    and is_in(r.first, other.first)
    and is_in(r.second, other.second)
    and is_in(r.third, other.third)
}

spec fn reach(t: Triangle, other: Triangle) -> Reach {
  Reach {
    first: leaning_spot(t, other.b, other.c),
    second: leaning_spot(t, other.c, other.a),
    third: leaning_spot(t, other.a, other.b),
  }
}

// Say that p and q are within one triangle, and each is in one half-plane of the other, which
// reaches `back`. Then this spot is within the first triangle, and in both of those half-planes.
spec fn merge(p: Spot, q: Spot, back: Reach) -> Spot {
  opaque
  middle(
    p,
    middle(p, q, back.second, back.third),
    middle(p, q, back.first, back.third),
    middle(p, q, back.first, back.second),
  )
}

proof fn merge_is_in_both(s: Sides, p: Spot, g: HalfPlane, q: Spot, h: HalfPlane, back: Reach) {
  require is_within(p, s), is_in(p, g), is_within(q, s), is_in(q, h)
  require back.first.scale > 0, back.second.scale > 0, back.third.scale > 0
  require is_in(back.first, s.first), is_in(back.second, s.second), is_in(back.third, s.third)
  require is_in(back.first, g), is_in(back.second, g), is_in(back.third, g)
  require is_in(back.first, h), is_in(back.second, h), is_in(back.third, h)
  claim is_within(merge(p, q, back), s)
  claim is_in(merge(p, q, back), g) and is_in(merge(p, q, back), h)

  middle_follows_three(p, q, back.second, back.third)
  middle_follows_three(p, q, back.first, back.third)
  middle_follows_three(p, q, back.first, back.second)
  middle_follows_three(
    p,
    middle(p, q, back.second, back.third),
    middle(p, q, back.first, back.third),
    middle(p, q, back.first, back.second),
  )
}

// The same step again gets the third half-plane.
spec fn common_spot(out: Reach, back: Reach) -> Spot {
  opaque
  middle(
    back.first,
    merge(out.second, out.third, back),
    merge(out.first, out.third, back),
    merge(out.first, out.second, back),
  )
}

proof fn common_spot_is_within_both(s: Sides, t: Sides, out: Reach, back: Reach) {
  require reaches(out, s, t), reaches(back, t, s)
  claim is_within(common_spot(out, back), s) and is_within(common_spot(out, back), t)

  merge_is_in_both(s, out.second, t.second, out.third, t.third, back)
  merge_is_in_both(s, out.first, t.first, out.third, t.third, back)
  merge_is_in_both(s, out.first, t.first, out.second, t.second, back)
  middle_follows_three(
    back.first,
    merge(out.second, out.third, back),
    merge(out.first, out.third, back),
    merge(out.first, out.second, back),
  )
}

spec fn weights_at(t: Triangle, spot: Spot, factor: Int) -> Weights {
  Weights {
    a: factor * depth(sides(t).first, spot),
    b: factor * depth(sides(t).second, spot),
    c: factor * depth(sides(t).third, spot),
  }
}

// A spot's depths behind the three sides are weights that balance there.
proof fn depths_balance(t: Triangle, spot: Spot, factor: Int) {
  require is_within(spot, sides(t)), factor > 0

  spec w = weights_at(t, spot, factor)
  spec size = factor * turn(t.a, t.b, t.c)
  claim are_positive(w)
  claim total(w) == size * spot.scale
  claim moment_x(t, w) == size * spot.x and moment_y(t, w) == size * spot.y
}

proof fn common_spot_is_shared_area(s: Triangle, t: Triangle, spot: Spot) {
  require is_within(spot, sides(s)), is_within(spot, sides(t))
  claim share_area(s, t)

  depths_balance(s, spot, turn(t.a, t.b, t.c))
  depths_balance(t, spot, turn(s.a, s.b, s.c))

  // Multiplying each triangle's weights by the other's area makes their totals equal.
  prove meet_inside(
    s,
    weights_at(s, spot, turn(t.a, t.b, t.c)),
    t,
    weights_at(t, spot, turn(s.a, s.b, s.c)),
  )
}

proof fn reach_reaches(t: Triangle, other: Triangle) {
  require not other.has_side_that_excludes(t)
  claim reaches(reach(t, other), sides(t), sides(other))

  leaning_reaches_left(t, other.b, other.c)
  leaning_reaches_left(t, other.c, other.a)
  leaning_reaches_left(t, other.a, other.b)
}

proof fn no_gap_means_shared_area(s: Triangle, t: Triangle) {
  claim if not s.has_side_that_excludes(t) and not t.has_side_that_excludes(s) {
    share_area(s, t)
  } by {
    // Each triangle reaches into all three of the other's half-planes.
    reach_reaches(s, t)
    reach_reaches(t, s)  // and the other way round
    common_spot_is_within_both(sides(s), sides(t), reach(s, t), reach(t, s))
    common_spot_is_shared_area(s, t, common_spot(reach(s, t), reach(t, s)))
  }
}
