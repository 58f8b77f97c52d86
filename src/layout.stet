// Lays out a new orchard: its slopes, trees, rocks and schedule.
import random
import ./footing { max_span }
import ./geometry { Point, columns, rows }
import ./orchard { Crop, Height, Orchard, Spot, all_points, index_of, max_height, rounds }

const tree_count = 18
const rock_count = 7

// The same number always gives the same orchard.
pub const max_number = 999_999
pub type OrchardNumber = Int where 0 <= it <= max_number

pub fn random_number() -> OrchardNumber { Random.below(max_number + 1) }

// The schedule mustn't promise fruit that no ladder could get. About half of all drafts do, usually
// with a tree on a steep bank.
pub fn generate(number: OrchardNumber) -> Orchard {
  claim never panics

  var rng = random.new(number)
  loop {
    orchard = draft(edit rng)
    if orchard.crops.all(crop => can_be_picked(orchard, crop)) { return orchard }
  }
}

fn can_be_picked(orchard: Orchard, crop: Crop) -> Bool {
  // Small stances are the likeliest to be firm, so the nearest feet go first.
  var feet = all_points().filter(foot => foot.squared_distance(crop.tree) < max_span * max_span)
  feet.sort_by(foot => foot.squared_distance(crop.tree))
  for i, a in feet {
    for j, b in feet[..i] {
      for c in feet[..j] {
        stance = footing.stand(orchard, a, b, c) catch _ { continue }
        if footing.can_pick(orchard, stance, crop) { return true }
      }
    }
  }

  false
}

fn draft(edit rng: random.Rng) -> Orchard {
  heights = shape_hillside(edit rng)
  var spots = [Spot { height: 0 }; columns * rows]
  for i, height in heights { spots[i].height = height }

  trees = place_trees(edit rng)
  for tree in trees { spots[index_of(tree)].cover = :tree }
  for rock in rng.sample(all_points().filter(point => not trees.has(point)), rock_count) {
    spots[index_of(rock)].cover = :rock
  }

  Orchard { spots, crops: schedule_crops(edit rng, trees) }
}

type Rise = Int where -2 <= it <= 2  // It's negative for a hollow.

// A tilted plane with a few knolls and hollows, stretched to use every height.
fn shape_hillside(edit rng: random.Rng) -> List<Height> {
  east_tilt = rng.between(-8, 8)
  north_tilt = rng.between(8, 12)
  knolls = rng.sample(all_points(), 4).map(top => (top, Rise(rng.between(-2, 2))))
  levels = all_points().map(point => {
    relief = knolls.sum(((top, rise)) => rise * max(16 - point.squared_distance(top), 0))
    east_tilt * point.x + north_tilt * point.y + relief
  })

  lowest = levels.min() else panic("the grid has points")
  highest = levels.max() else panic("the grid has points")
  levels.map(level => Height((level - lowest) * (max_height + 1) / (highest - lowest + 1)))
}

// No triangle could surround a tree on the border. Trees aren't side by side either, which leaves
// room for feet between them.
fn place_trees(edit rng: random.Rng) -> List<Point> {
  var sites = all_points().filter(point => 0 < point.x < columns - 1 and 0 < point.y < rows - 1)
  loop {
    rng.shuffle(edit sites)
    var trees = List<Point>()
    for site in sites {
      if trees.all(tree => tree.squared_distance(site) > 1) { trees.push(site) }
      if trees.size == tree_count { return trees }
    }
  }
}

// Each tree bears one low crop and one larger high crop, and every round has its share of them.
fn schedule_crops(edit rng: random.Rng, trees: [Point]) -> List<Crop> {
  var crops = List<Crop>()
  for tree in trees {
    crops.push(Crop { tree, branch: :low, fruit: rng.between(1, 3), ripens: 1 })
    crops.push(Crop { tree, branch: :high, fruit: rng.between(3, 6), ripens: 1 })
  }

  rng.shuffle(edit crops)
  for i in 0..crops.size { crops[i].ripens = 1 + i * rounds / crops.size }
  crops.sorted_by(crop => (crop.ripens, crop.tree.x, crop.tree.y))
}
