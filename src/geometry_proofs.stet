// Why the tests on a triangle's sides agree with the claims, which speak of weights on its corners.
part of geometry

// `turn` for the spot (x / scale, y / scale), multiplied by the scale.
spec fn scaled_turn(from: Point, to: Point, x: Int, y: Int, scale: Int) -> Int {
  (to.x - from.x) * (y - scale * from.y) - (to.y - from.y) * (x - scale * from.x)
}

spec fn turn_to_balance(from: Point, to: Point, t: Triangle, w: Weights) -> Int {
  scaled_turn(from, to, moment_x(t, w), moment_y(t, w), total(w))
}

// The turn to a balance point is the weighted sum of the turns to the corners.
proof fn turn_is_linear(from: Point, to: Point, t: Triangle, w: Weights) {
  claim turn_to_balance(from, to, t, w)
    == w.a * turn(from, to, t.a) + w.b * turn(from, to, t.b) + w.c * turn(from, to, t.c)
}

// So each corner's weight sets how far the balance point is from the opposite side.
proof fn weights_measure_sides(t: Triangle, w: Weights) {
  claim turn_to_balance(t.b, t.c, t, w) == w.a * turn(t.a, t.b, t.c)
  claim turn_to_balance(t.c, t.a, t, w) == w.b * turn(t.a, t.b, t.c)
  claim turn_to_balance(t.a, t.b, t, w) == w.c * turn(t.a, t.b, t.c)
}

proof fn turn_scales(from: Point, to: Point, t: Triangle, w: Weights, point: Point) {
  require balances_at(t, w, point)
  claim turn_to_balance(from, to, t, w) == total(w) * turn(from, to, point)
}

spec fn turns_to(t: Triangle, point: Point) -> Weights {
  Weights { a: turn(t.b, t.c, point), b: turn(t.c, t.a, point), c: turn(t.a, t.b, point) }
}

proof fn turns_balance(t: Triangle, point: Point) {
  claim total(turns_to(t, point)) == turn(t.a, t.b, t.c)
  claim balances_at(t, turns_to(t, point), point)
}

proof fn same_sign(x: Int, m: Int, y: Int, n: Int) {
  require m > 0, n > 0, x * m == n * y
  claim (x > 0) == (y > 0) and (x == 0) == (y == 0)
}

proof fn weights_have_turns_signs(t: Triangle, w: Weights, point: Point) {
  require are_allowed(w), balances_at(t, w, point)
  claim are_allowed(turns_to(t, point))
  claim if are_positive(w) { are_positive(turns_to(t, point)) }

  // The three steps below all start from this.
  weights_measure_sides(t, w)

  // The weight on a has the sign of the turn from the side opposite a.
  turn_scales(t.b, t.c, t, w, point)
  same_sign(w.a, turn(t.a, t.b, t.c), turn(t.b, t.c, point), total(w))  // The area is positive.

  // The same goes for b.
  turn_scales(t.c, t.a, t, w, point)
  same_sign(w.b, turn(t.a, t.b, t.c), turn(t.c, t.a, point), total(w))  // The area is positive.

  // And for c.
  turn_scales(t.a, t.b, t, w, point)
  same_sign(w.c, turn(t.a, t.b, t.c), turn(t.a, t.b, point), total(w))  // The area is positive.
}

proof fn sides_decide_place(t: Triangle, point: Point) {
  claim surrounds(t, point) == are_positive(turns_to(t, point))
  claim covers(t, point) == are_allowed(turns_to(t, point))
  claim total(turns_to(t, point)) > 0

  // The turns are themselves weights that balance at the point.
  turns_balance(t, point)

  prove every w: Weights {
    if are_allowed(w) and balances_at(t, w, point) {
      are_allowed(turns_to(t, point)) and if are_positive(w) { are_positive(turns_to(t, point)) }
    }
  } by {
    weights_have_turns_signs(t, w, point)
  }
}

// Every spot inside a triangle is on or beyond a side that excludes the triangle.
proof fn excluded_inside_too(from: Point, to: Point, t: Triangle, w: Weights) {
  require are_positive(w)
  claim if excludes(from, to, t) { turn_to_balance(from, to, t, w) <= 0 }

  // Positive weights on turns that aren't positive can't add up to a positive one.
  turn_is_linear(from, to, t, w)
}

proof fn meeting_leaves_no_gap(s: Triangle, v: Weights, t: Triangle, w: Weights) {
  require meet_inside(s, v, t, w)
  claim not s.has_side_that_excludes(t)

  weights_measure_sides(s, v)
  excluded_inside_too(s.a, s.b, t, w)
  excluded_inside_too(s.b, s.c, t, w)
  excluded_inside_too(s.c, s.a, t, w)
}

proof fn shared_area_leaves_no_gap(s: Triangle, t: Triangle) {
  claim if share_area(s, t) {
    not s.has_side_that_excludes(t) and not t.has_side_that_excludes(s)
  }

  prove every v: Weights {
    every w: Weights {
      if meet_inside(s, v, t, w) {
        not s.has_side_that_excludes(t) and not t.has_side_that_excludes(s)
      }
    }
  } by {
    meeting_leaves_no_gap(s, v, t, w)
    meeting_leaves_no_gap(t, w, s, v)
  }
}
