// Points and triangles on the orchard's grid. Everything is decided in whole numbers, so nothing is
// ever rounded.
part geometry_proofs, overlap_proofs

pub const columns = 12
pub const rows = 9

pub type Column = Int where 0 <= it < columns
pub type Row = Int where 0 <= it < rows

pub data Point { x: Column, y: Row }

// A point is written as a column's letter and a row's number, from a1 to l9.
pub Point is Shown {
  fn text(self) -> Text { "{column_letter(@x)}{@y + 1}" }
}

pub fn column_letter(x: Column) -> Char { Char(u8(Int('a') + x)) }

pub fn Point.parse(word: Str) -> Point? {
  [letter, digit] = word.bytes else return none
  Point { x: try Column.of(Int(letter) - Int('a')), y: try Row.of(Int(digit) - Int('1')) }
}

pub fn Point.squared_distance(self, other: Point) -> Int {
  (other.x - @x) * (other.x - @x) + (other.y - @y) * (other.y - @y)
}

// Twice the area of a, b, c. It's positive if c is on the left of the line from a to b, negative if
// it's on the right, and 0 if it's on the line.
fn turn(a: Point, b: Point, c: Point) -> Int {
  (b.x - a.x) * (c.y - a.y) - (b.y - a.y) * (c.x - a.x)
}

// The corners go counterclockwise, so the inside is on the left of each side.
pub type Triangle { pub readonly a: Point, pub readonly b: Point, pub readonly c: Point }
  claim turn(@a, @b, @c) > 0

// Returns none if the points are in a straight line, which they are if any two are the same.
pub fn Triangle.of(a: Point, b: Point, c: Point) -> Triangle? {
  claim (result is none) == are_in_line(a, b, c)
  claim if result is some(triangle) {
    triangle.corners() == [a, b, c] or triangle.corners() == [a, c, b]
  }

  match turn(a, b, c).sign() {
    0 => none
    1 => Triangle { a, b, c }
    else => Triangle { a, b: c, c: b }
  }
}

pub fn Triangle.corners(self) -> [Point; 3] { [@a, @b, @c] }

pub fn Triangle.twice_area(self) -> Int { turn(@a, @b, @c) }

pub type Place = inside | on_edge | outside

// A corner counts as being on an edge.
pub fn Triangle.place_of(self, point: Point) -> Place {
  claim (result == :inside) == surrounds(self, point)
  claim (result != :outside) == covers(self, point)

  proof sides_decide_place(self, point)

  least = min(turn(@a, @b, point), min(turn(@b, @c, point), turn(@c, @a, point)))
  if least > 0 { :inside } else if least == 0 { :on_edge } else { :outside }
}

// Whether the spot (x / scale, y / scale) is inside or on an edge. This is for drawing.
pub fn Triangle.covers_fraction(self, x: Int, y: Int, scale: Int) -> Bool {
  require 1 <= scale <= 100, -scale <= x <= scale * columns, -scale <= y <= scale * rows

  [(@a, @b), (@b, @c), (@c, @a)].all(((from, to)) => {
    (to.x - from.x) * (y - scale * from.y) >= (to.y - from.y) * (x - scale * from.x)
  })
}

// Whether the two share any area. Triangles that only touch don't.
pub fn Triangle.overlaps(self, other: Triangle) -> Bool {
  claim result == share_area(self, other)
  claim result == share_area(other, self)

  proof shared_area_leaves_no_gap(self, other)
  proof no_gap_means_shared_area(self, other)

  not @has_side_that_excludes(other) and not other.has_side_that_excludes(self)
}

// Two triangles share no area exactly when a side of one has all of the other on or beyond it.
fn Triangle.has_side_that_excludes(self, other: Triangle) -> Bool {
  excludes(@a, @b, other) or excludes(@b, @c, other) or excludes(@c, @a, other)
}

fn excludes(from: Point, to: Point, other: Triangle) -> Bool {
  turn(from, to, other.a) <= 0 and turn(from, to, other.b) <= 0 and turn(from, to, other.c) <= 0
}

// Seen from a, the other two have the same slope.
pub spec fn are_in_line(a: Point, b: Point, c: Point) -> Bool {
  (b.y - a.y) * (c.x - a.x) == (c.y - a.y) * (b.x - a.x)
}

// The claims describe a triangle without its sides. Hang a weight on each corner, and they balance
// at some spot, which needn't be on the grid. The spots inside the triangle are those where three
// positive weights can balance. Allowing weights of 0 adds the edges.
pub spec data Weights { a: Int, b: Int, c: Int }

pub spec fn total(w: Weights) -> Int { w.a + w.b + w.c }
pub spec fn are_positive(w: Weights) -> Bool { w.a > 0 and w.b > 0 and w.c > 0 }
pub spec fn are_allowed(w: Weights) -> Bool { w.a >= 0 and w.b >= 0 and w.c >= 0 and total(w) > 0 }

// The spot where the weights balance is (moment_x / total, moment_y / total).
pub spec fn moment_x(t: Triangle, w: Weights) -> Int { w.a * t.a.x + w.b * t.b.x + w.c * t.c.x }
pub spec fn moment_y(t: Triangle, w: Weights) -> Int { w.a * t.a.y + w.b * t.b.y + w.c * t.c.y }

pub spec fn balances_at(t: Triangle, w: Weights, point: Point) -> Bool {
  moment_x(t, w) == total(w) * point.x and moment_y(t, w) == total(w) * point.y
}

pub spec fn surrounds(t: Triangle, point: Point) -> Bool {
  any w: Weights { are_positive(w) and balances_at(t, w, point) }
}

pub spec fn covers(t: Triangle, point: Point) -> Bool {
  any w: Weights { are_allowed(w) and balances_at(t, w, point) }
}

// Weights can be scaled without moving their spot, so nothing is lost by asking for equal totals.
pub spec fn meet_inside(s: Triangle, v: Weights, t: Triangle, w: Weights) -> Bool {
  are_positive(v)
    and are_positive(w)
    and total(v) == total(w)
    and moment_x(s, v) == moment_x(t, w)
    and moment_y(s, v) == moment_y(t, w)
}

// Some spot is inside both triangles.
pub spec fn share_area(s: Triangle, t: Triangle) -> Bool {
  any v: Weights {
    any w: Weights { meet_inside(s, v, t, w) }
  }
}
