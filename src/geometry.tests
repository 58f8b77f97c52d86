import ./fixtures { point, triangle }

test "a point reads back as it's written" (at: Point) { expect Point.parse("{at}") == at }

test "only a1 to l9 are points" {
  expect point("a1") == Point { x: 0, y: 0 }
  expect point("l9") == Point { x: 11, y: 8 }
  expect Point.parse(each("", "a", "a0", "a10", "m1", "1a", "a:", "`1", "é")) is none
}

test "points in a line make no triangle" {
  corners = each("a1 b1 e1", "c1 c9 c2", "a1 c2 g4", "a1 a1 b2", "d4 d4 d4")
  [a, b, c] = corners.words().map(point) else panic("a triangle has three corners")
  expect Triangle.of(a, b, c) is none
}

test "a point is inside, on an edge or outside, whichever way the corners go" {
  shape = triangle(each("a1 e1 c5", "c5 e1 a1"))
  expect shape.place_of(point(each("b2", "c2", "c4"))) == :inside
  expect shape.place_of(point(each("a1", "c1", "b3", "d3"))) == :on_edge
  expect shape.place_of(point(each("a2", "b4", "f1", "d7"))) == :outside
}

test "triangles may touch along a side or at a point" {
  shape = triangle("a1 e1 a5")
  other = triangle(each("e1 a5 e5", "d2 b4 e5", "c3 f3 f5", "e1 h1 g3", "h7 k7 k9"))
  expect not shape.overlaps(other) and not other.overlaps(shape)
}

test "triangles overlap if they're the same, nested or crossed" {
  shape = triangle("a2 g2 d7")
  other = triangle(each("a2 g2 d7", "c3 e3 d4", "a2 g2 d3", "a6 g6 d1", "d6 h9 h8"))
  expect shape.overlaps(other) and other.overlaps(shape)
}

// The models below share nothing with the code. A small grid has the most ties.
fn triangles_within(width: Int, height: Int) -> List<Triangle> {
  points = List.filled_by(width * height, i => Point { x: i % width, y: i / width })
  var all = List<Triangle>()
  for i, a in points {
    for j, b in points[..i] {
      for c in points[..j] {
        if Triangle.of(a, b, c) is some(shape) { all.push(shape) }
      }
    }
  }

  all
}

// Pick's theorem gives a triangle's area from the grid points inside it and on its edges.
test "the points inside and on the edges agree with Pick's theorem" {
  points = List.filled_by(columns * rows, i => Point { x: i % columns, y: i / columns })
  for shape in triangles_within(6, 5) {
    [a, b, c] = shape.corners()
    twice_area = (a.x * (b.y - c.y) + b.x * (c.y - a.y) + c.x * (a.y - b.y)).abs()
    on_edges = [(a, b), (b, c), (c, a)].sum(((p, q)) => (p.x - q.x).abs().gcd((p.y - q.y).abs()))
    expect points.count(at => shape.place_of(at) == :on_edge) == on_edges
    expect 2 * points.count(at => shape.place_of(at) == :inside) == twice_area - on_edges + 2
  }
}

// Whether some direction has the two triangles' shadows apart, or only touching. It tries every
// direction that's square to a line between two points, on a grid that's `widest` steps across.
fn has_gap(first: Triangle, second: Triangle, widest: Int) -> Bool {
  for dx in -widest..=widest {
    for dy in -widest..=widest {
      if dx == 0 and dy == 0 { continue }
      if first.corners()
          .all(p => second.corners().all(q => (q.x - p.x) * dx + (q.y - p.y) * dy >= 0)) {
        return true
      }
    }
  }

  false
}

test "on a small grid, triangles overlap exactly when no line passes between them" {
  all = triangles_within(4, 4)
  for first in all {
    for second in all {
      expect first.overlaps(second) == not has_gap(first, second, 3)
    }
  }
}

test "on the whole grid too, overlap means that no line passes between" (points: [Point; 6]) {
  first = Triangle.of(points[0], points[1], points[2]) else return
  second = Triangle.of(points[3], points[4], points[5]) else return
  expect first.overlaps(second) == not has_gap(first, second, columns - 1)
}
