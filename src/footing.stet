// Where a ladder may stand, and which branches it reaches from there.
part footing_proofs

import ./geometry { Point, Triangle, are_in_line, surrounds }
import ./orchard { Branch, Crop, Orchard }

pub const max_span = 5       // the most steps between two feet, as the crow flies
pub const max_firm_drop = 2  // the most that a ladder's feet can differ in height and not be steep

pub type BadFooting = in_line | on_rock(Point) | on_trunk(Point) | too_wide(Point, Point)

BadFooting is Shown {
  fn text(self) -> Text {
    match self {
      :in_line => "those three legs are in a straight line."
      :on_rock(foot) => "there's a rock at {foot}."
      :on_trunk(foot) => "there's a tree trunk at {foot}."
      :too_wide(a, b) => "{a} and {b} are more than {max_span} steps apart."
    }
  }
}

pub spec fn can_stand(orchard: Orchard, a: Point, b: Point, c: Point) -> Bool {
  not are_in_line(a, b, c)
    and orchard.spot(a).cover == :grass
    and orchard.spot(b).cover == :grass
    and orchard.spot(c).cover == :grass
    and is_within_span(a, b)
    and is_within_span(b, c)
    and is_within_span(c, a)
}

pub spec fn is_within_span(a: Point, b: Point) -> Bool {
  (a.x - b.x) * (a.x - b.x) + (a.y - b.y) * (a.y - b.y) <= 25
}

// Returns the triangle that a ladder with these feet stands on.
pub fn stand(orchard: Orchard, a: Point, b: Point, c: Point) -> Triangle fails BadFooting {
  claim succeeds == can_stand(orchard, a, b, c)
  claim if are_in_line(a, b, c) { fails :in_line }
  claim if succeeds { Triangle.of(a, b, c) == result }

  stance = Triangle.of(a, b, c) else fail BadFooting.in_line
  check_ground(orchard, a)
  check_ground(orchard, b)
  check_ground(orchard, c)
  check_span(a, b)
  check_span(b, c)
  check_span(c, a)
  stance
}

fn check_ground(orchard: Orchard, foot: Point) {
  match orchard.spot(foot).cover {
    :grass => {}
    :rock => fail BadFooting.on_rock(foot)
    :tree => fail BadFooting.on_trunk(foot)
  }
}

fn check_span(a: Point, b: Point) {
  if a.squared_distance(b) > max_span * max_span { fail BadFooting.too_wide(a, b) }
}

// A spot on the line through two feet, which is `steps / scale` of the way from one to the other.
pub spec data Fraction { steps: Int, scale: Int }

// The square of a length, given how far it goes east and north.
pub spec fn squared(east: Int, north: Int) -> Int { east * east + north * north }

pub spec fn squared_length(from: Point, to: Point) -> Int { squared(to.x - from.x, to.y - from.y) }

// The spot is nearer to the third foot than half of the side's length.
pub spec fn is_near(from: Point, to: Point, spot: Fraction, third: Point) -> Bool {
  east = spot.scale * (third.x - from.x) - spot.steps * (to.x - from.x)
  north = spot.scale * (third.y - from.y) - spot.steps * (to.y - from.y)
  spot.scale > 0 and 4 * squared(east, north) < spot.scale * spot.scale * squared_length(from, to)
}

// The rule as a player would measure it, with no areas: this is a longest side, and the third foot
// is less than half that length away from it.
pub spec fn is_thin_across(from: Point, to: Point, third: Point) -> Bool {
  squared_length(from, to) >= max(squared_length(to, third), squared_length(third, from))
    and any spot: Fraction { is_near(from, to, spot, third) }
}

// A thin stance is less than half as wide as its longest side. The width is twice the area divided
// by that side, so multiplying through by the side leaves whole numbers.
pub fn is_thin(stance: Triangle) -> Bool {
  claim result
    == (is_thin_across(stance.a, stance.b, stance.c)
      or is_thin_across(stance.b, stance.c, stance.a)
      or is_thin_across(stance.c, stance.a, stance.b))

  [a, b, c] = stance.corners()
  proof area_measures_width(a, b, c)
  proof area_measures_width(b, c, a)
  proof area_measures_width(c, a, b)
  longest_squared = max(a.squared_distance(b), max(b.squared_distance(c), c.squared_distance(a)))
  2 * stance.twice_area() < longest_squared
}

pub fn is_steep(orchard: Orchard, stance: Triangle) -> Bool {
  claim result == any high in stance.corners() {
    any low in stance.corners() { orchard.spot(high).height - orchard.spot(low).height > 2 }
  }

  a = orchard.spot(stance.a).height
  b = orchard.spot(stance.b).height
  c = orchard.spot(stance.c).height
  max(a, max(b, c)) - min(a, min(b, c)) > max_firm_drop
}

fn reaches(orchard: Orchard, stance: Triangle, branch: Branch) -> Bool {
  match branch {
    :low => true
    :high => not is_thin(stance) and not is_steep(orchard, stance)
  }
}

// Whether a ladder on this stance gets the crop, once it's ripe.
pub fn can_pick(orchard: Orchard, stance: Triangle, crop: Crop) -> Bool {
  claim result
    == (surrounds(stance, crop.tree)
      and (crop.branch == :low or not (is_thin(stance) or is_steep(orchard, stance))))

  stance.place_of(crop.tree) == :inside and reaches(orchard, stance, crop.branch)
}
