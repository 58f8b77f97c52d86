import ./fixtures { crop_at, meadow }
import ./orchard { Branch }

test "a number names one orchard" {
  expect generate(7) == generate(7)
  expect generate(7) != generate(8)
}

test "the ground slopes from height 0 to 9" (number: OrchardNumber) {
  heights = generate(number).spots.map(spot => spot.height)
  expect heights.has(0) and heights.has(9)
}

test "each tree is inside the border, and has one crop on each level" (number: OrchardNumber) {
  orchard = generate(number)
  trees = all_points().filter(point => orchard.spot(point).cover == :tree)
  expect trees.size == 18 and orchard.crops.size == 36
  expect orchard.spots.count(spot => spot.cover == :rock) == 7
  for tree in trees {
    expect 1 <= tree.x <= 10 and 1 <= tree.y <= 7
    for branch in Branch.all {
      expect orchard.crops.count(crop => crop.tree == tree and crop.branch == branch) == 1
    }
  }
}

test "three crops ripen in every round" (number: OrchardNumber) {
  crops = generate(number).crops
  for round in 1..=12 { expect crops.count(crop => crop.ripens == round) == 3 }
}

test "only the low branches of a tree on a steep bank can be picked" {
  crop = crop_at("f5", :high, 4)
  var orchard = meadow([crop])
  expect can_be_picked(orchard, crop)

  for at in all_points() {
    orchard.spots[index_of(at)].height = if at.y < 4 { 0 } else if at.y == 4 { 2 } else { 4 }
  }

  expect not can_be_picked(orchard, crop)
  expect can_be_picked(orchard, Crop { ..crop, branch: :low })
}

test "every crop in an orchard can be picked" (number: OrchardNumber) {
  orchard = generate(number)
  expect orchard.crops.all(crop => can_be_picked(orchard, crop))
}
