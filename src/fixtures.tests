// Helpers that the other tests share.
import shared_state
import ./game { Move }
import ./geometry { Point, Triangle, columns, rows }
import ./layout
import ./lobby { Shared }
import ./orchard { Branch, Crop, Orchard, Spot, index_of }
import ./room { ClientId }

pub const orchard_7: Orchard = layout.generate(7)
pub const four_names: List<Text> = ["ann", "bo", "cy", "di"]

pub fn point(word: Str) -> Point { Point.parse(word) else panic("{word} isn't a point") }

pub fn three_points(words: Str) -> [Point; 3] {
  [a, b, c] = words.words().map(point) else panic("{words} aren't three points")
  [a, b, c]
}

pub fn triangle(corners: Str) -> Triangle {
  [a, b, c] = three_points(corners)
  Triangle.of(a, b, c) else panic("{corners} are in a line")
}

pub fn plant(feet: Str) -> Move {
  [a, b, c] = three_points(feet)
  :plant(a, b, c)
}

pub fn crop_at(tree: Str, branch: Branch, fruit: Int, ripens: Int = 1) -> Crop {
  Crop { tree: point(tree), branch, fruit, ripens }
}

// Level grass, with a tree for each crop.
pub fn meadow(crops: [Crop] = []) -> Orchard {
  var spots = [Spot { height: 0 }; columns * rows]
  for crop in crops { spots[index_of(crop.tree)].cover = :tree }
  Orchard { spots, crops }
}

pub fn connect() -> ClientId { shared_state.change(Shared, (state, _) => state.connect()) }

pub fn hang_up(client: ClientId) {
  shared_state.change(Shared, (state, tx) => state.disconnect(edit tx, client))
}

pub fn hear(client: ClientId) -> lobby.Outbox {
  shared_state.change(Shared, (state, _) => state.take_output(client))
}
