import ./fixtures { meadow, point, three_points, triangle }
import ./orchard { index_of }

fn stand_at(orchard: Orchard, feet: Str) -> Triangle {
  [a, b, c] = three_points(feet)
  stand(orchard, a, b, c)
}

test "three legs in a line are refused" {
  expect stand_at(meadow(), each("a1 b2 c3", "a1 a1 b3", "a1 l1 e1")) fails :in_line
}

test "a foot needs grass, though a side may pass over anything" {
  var orchard = meadow()
  orchard.spots[index_of(point("b1"))].cover = :rock
  orchard.spots[index_of(point("a2"))].cover = :tree
  expect stand_at(orchard, "a1 c1 a3") == triangle("a1 c1 a3")
  expect stand_at(orchard, "a1 b1 a3") fails BadFooting.on_rock(point("b1"))
  expect stand_at(orchard, "a1 c1 a2") fails BadFooting.on_trunk(point("a2"))
}

test "feet may be exactly five steps apart, and no more" {
  expect stand_at(meadow(), "a1 e1 a4") == triangle("a1 e1 a4")
  expect stand_at(meadow(), "a1 f2 c3") fails BadFooting.too_wide(point("a1"), point("f2"))
}

test "a stance that's exactly half as wide as it's long isn't thin" {
  expect not is_thin(triangle(each("a1 e1 c3", "a1 c1 a3", "a1 e1 c5")))
  expect is_thin(triangle(each("a1 e1 c2", "a1 f1 c3", "a1 e1 a4", "a1 b1 d4")))
}

test "thinness agrees with a ruler" (a: Point, b: Point, c: Point) {
  stance = Triangle.of(a, b, c) else return
  sides = [(a, b), (b, c), (c, a)]
    .map(((p, q)) => F64(p.x - q.x).hypot(F64(p.y - q.y)))
    .sorted_by(it => it)
  half = sides.sum() / 2.0
  area = (half * (half - sides[0]) * (half - sides[1]) * (half - sides[2])).sqrt()  // by Heron
  width = 2.0 * area / sides[2]
  expect is_thin(stance) == (width < sides[2] / 2.0 - 1e-6)
}

test "a thin or steep stance reaches only the low branches" {
  var orchard = meadow()
  orchard.spots[index_of(point("c4"))].height = 2
  orchard.spots[index_of(point("c5"))].height = 3
  expect reaches(orchard, triangle("a1 e1 c4"), :high)

  stance = triangle(each("a1 e1 c5", "a1 e1 c2"))
  expect reaches(orchard, stance, :low) and not reaches(orchard, stance, :high)
}
