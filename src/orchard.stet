// The hillside that a game is played on, and the schedule on which its trees ripen. Neither changes
// during a game.
import ./geometry { Point, columns, rows }

pub const rounds = 12  // Two, three or four players each lead the same number of them.
pub const max_height = 9

pub type Round = Int where 1 <= it <= rounds
pub type Height = Int where 0 <= it <= max_height

pub type Cover = grass | rock | tree
pub data Spot { height: Height, cover: Cover = :grass }

pub type Branch = low | high
pub type FruitCount = Int where 1 <= it <= 9  // The map has room for one digit.

// The fruit on one tree's low or high branches. From the round that it `ripens`, it hangs until
// it's picked.
pub data Crop { tree: Point, branch: Branch, fruit: FruitCount, ripens: Round }

pub data Orchard { spots: [Spot; columns * rows], crops: List<Crop> }

pub fn index_of(point: Point) -> Int { point.y * columns + point.x }

// No two points share a spot.
pub proof fn spots_are_separate(a: Point, b: Point) {
  claim 0 <= index_of(a) < columns * rows
  claim if index_of(a) == index_of(b) { a == b }
}

pub fn all_points() -> List<Point> {
  List.filled_by(columns * rows, i => Point { x: i % columns, y: i / columns })
}

pub fn Orchard.spot(self, point: Point) -> Spot { @spots[index_of(point)] }

pub fn Orchard.crops_of(self, round: Round) -> List<Crop> {
  @crops.filter(crop => crop.ripens == round)
}
