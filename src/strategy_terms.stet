// What a move is worth, as the claims state it. The search works it out another way.
part of strategy

spec fn reaches_from(game: Game, a: Point, b: Point, c: Point, crop: Crop) -> Bool {
  Triangle.of(a, b, c) is some(stance) and can_pick(game.orchard, stance, crop)
}

// One of the mover's ladders has the crop in reach, where it stands now.
spec fn is_in_reach(game: Game, crop: Crop) -> Bool {
  any ladder in game.ladders {
    ladder.owner == game.mover() and can_pick(game.orchard, ladder.stance, crop)
  }
}

spec fn is_in_reach_after(game: Game, move: Move, crop: Crop) -> Bool {
  match move {
    :plant(a, b, c) => is_in_reach(game, crop) or reaches_from(game, a, b, c, crop)
    :swing(number, from, to) => any ladder in game.ladders {
      Triangle { a, b, c } = ladder.stance
      if is_named(ladder, game.mover(), number, from) {
        reaches_from(game, swung(a, from, to), swung(b, from, to), swung(c, from, to), crop)
      } else {
        ladder.owner == game.mover() and can_pick(game.orchard, ladder.stance, crop)
      }
    }
    :pass => is_in_reach(game, crop)
  }
}

// What the orchard's crop at this position counts for, if it's in reach.
spec fn crop_worth(game: Game, level: Level, at: Int) -> Int {
  crop = game.orchard.crops.get(at) else return 0
  unpicked = fruit_from(game, none, at)
  match level {
    :easy => if crop.ripens <= game.round { unpicked } else { 0 }
    :hard => if crop.ripens <= game.round { 2 * unpicked } else { unpicked }
  }
}

spec fn share_of_worth(game: Game, level: Level, move: Move, at: Int) -> Int {
  crop = game.orchard.crops.get(at) else return 0
  if is_in_reach_after(game, move, crop) { crop_worth(game, level, at) } else { 0 }
}

pub spec fn worth_of(game: Game, level: Level, move: Move) -> Int {
  range_list(0, game.orchard.crops.size).sum(at => share_of_worth(game, level, move, at))
}
