// Why the search finds the best of all moves, though it only tries one way of writing each.
part of strategy

// The move isn't allowed, or is worth no more than this.
spec fn is_no_better(game: Game, level: Level, move: Move, worth: Int) -> Bool {
  if allows(game, game.mover(), move) { worth_of(game, level, move) <= worth }
}

spec fn is_sound(game: Game, level: Level, choice: Choice) -> Bool {
  allows(game, game.mover(), choice.move) and choice.worth == worth_of(game, level, choice.move)
}

spec fn stays_in_reach(game: Game, crop: Crop, lifted: Size?) -> Bool {
  any at, ladder in game.ladders {
    lifted != at and ladder.owner == game.mover() and can_pick(game.orchard, ladder.stance, crop)
  }
}

spec fn are_prospects(game: Game, level: Level, lifted: Size?, prospects: [Prospect]) -> Bool {
  prospects.size == game.orchard.crops.size and every at, prospect in prospects {
    prospect.crop == game.orchard.crops[at]
      and prospect.worth == crop_worth(game, level, at)
      and prospect.is_held == stays_in_reach(game, prospect.crop, lifted)
  }
}

// The move swings the ladder at this position, or none.
spec fn lifts(game: Game, move: Move, lifted: Size?) -> Bool {
  match move {
    :swing(number, from, _) => lifted is some(at)
      and game.ladders.get(at) is some(ladder)
      and is_named(ladder, game.mover(), number, from)
    :plant(_, _, _) | :pass => lifted is none
  }
}

spec fn has_tried_swings(game: Game, level: Level, ladder: Ladder, worth: Int) -> Bool {
  every from: Point {
    every to: Point {
      if is_named(ladder, game.mover(), none, from) {
        is_no_better(game, level, :swing(ladder.number, from, to), worth)
      }
    }
  }
}

spec fn has_tried_plants(game: Game, level: Level, a: Point, worth: Int) -> Bool {
  every b: Point {
    every c: Point {
      if rank(a) < rank(b) < rank(c) { is_no_better(game, level, :plant(a, b, c), worth) }
    }
  }
}

spec fn has_plants(plants: [Move], a: Point, b: Point, thirds: [Point]) -> Bool {
  every c in thirds {
    if rank(b) < rank(c) { plants.has(:plant(a, b, c)) }
  }
}

// The stance that a move would give a ladder, where `lifted` is the one that it swings.
spec fn new_stance(game: Game, move: Move, lifted: Size?) -> Triangle? {
  match move {
    :plant(a, b, c) => Triangle.of(a, b, c)
    :swing(_, from, to) => {
      Triangle { a, b, c } = (try game.ladders.get(try lifted)).stance
      Triangle.of(swung(a, from, to), swung(b, from, to), swung(c, from, to))
    }
    :pass => none
  }
}

spec fn gets(orchard: Orchard, prospect: Prospect, new: Triangle?) -> Int {
  is_reached =
    prospect.is_held or (new is some(stance) and can_pick(orchard, stance, prospect.crop))
  if is_reached { prospect.worth } else { 0 }
}

proof fn reach_splits(game: Game, move: Move, lifted: Size?, crop: Crop) {
  require allows(game, game.mover(), move), lifts(game, move, lifted)
  claim is_in_reach_after(game, move, crop)
    == (stays_in_reach(game, crop, lifted)
      or (new_stance(game, move, lifted) is some(stance) and can_pick(game.orchard, stance, crop)))
}

proof fn prospects_give_worth(
  game: Game,
  level: Level,
  lifted: Size?,
  prospects: [Prospect],
  move: Move,
) {
  require allows(game, game.mover(), move), lifts(game, move, lifted)
  require are_prospects(game, level, lifted, prospects)

  spec new = new_stance(game, move, lifted)
  claim prospects.sum(prospect => gets(game.orchard, prospect, new)) == worth_of(game, level, move)

  prove every at, prospect in prospects {
    gets(game.orchard, prospect, new) == share_of_worth(game, level, move, at)
  } by {
    reach_splits(game, move, lifted, prospect.crop)
  }
}

spec fn is_same_move(game: Game, level: Level, one: Move, other: Move) -> Bool {
  allows(game, game.mover(), one) == allows(game, game.mover(), other)
    and worth_of(game, level, one) == worth_of(game, level, other)
}

proof fn same_reach_same_worth(game: Game, level: Level, one: Move, other: Move) {
  require every crop: Crop {
    is_in_reach_after(game, one, crop) == is_in_reach_after(game, other, crop)
  }

  claim worth_of(game, level, one) == worth_of(game, level, other)
}

proof fn overlap_ignores_order(stance: Triangle, turned: Triangle, other: Triangle) {
  require turned.corners() == [stance.b, stance.c, stance.a]
    or turned.corners() == [stance.c, stance.a, stance.b]
  claim share_area(stance, other) == share_area(turned, other)

  prove stance.overlaps(other) == turned.overlaps(other)
}

proof fn room_ignores_order(game: Game, a: Point, b: Point, c: Point) {
  claim has_clear_ground(game, a, b, c, none) == has_clear_ground(game, b, a, c, none)
  claim has_clear_ground(game, a, b, c, none) == has_clear_ground(game, a, c, b, none)

  if Triangle.of(a, b, c) is some(stance)
      and Triangle.of(b, a, c) is some(second)
      and Triangle.of(a, c, b) is some(third) {
    prove every other in game.ladders {
      share_area(stance, other.stance) == share_area(second, other.stance)
    } by {
      overlap_ignores_order(stance, second, other.stance)
    }
  }
}

proof fn feet_can_swap(game: Game, level: Level, a: Point, b: Point, c: Point) {
  claim is_same_move(game, level, :plant(a, b, c), :plant(b, a, c))
  claim is_same_move(game, level, :plant(a, b, c), :plant(a, c, b))

  room_ignores_order(game, a, b, c)
  prove every crop: Crop {
    reaches_from(game, a, b, c, crop) == reaches_from(game, b, a, c, crop)
      and reaches_from(game, a, b, c, crop) == reaches_from(game, a, c, b, crop)
  }

  same_reach_same_worth(game, level, :plant(a, b, c), :plant(b, a, c))
  same_reach_same_worth(game, level, :plant(a, b, c), :plant(a, c, b))
}

proof fn plant_was_tried(game: Game, level: Level, a: Point, b: Point, c: Point, worth: Int) {
  require every first: Point { has_tried_plants(game, level, first, worth) }
  claim is_no_better(game, level, :plant(a, b, c), worth)

  // These swaps link all six orders of the feet, and one of those was tried.
  feet_can_swap(game, level, a, b, c)
  feet_can_swap(game, level, b, c, a)
  feet_can_swap(game, level, c, a, b)
  prove has_tried_plants(game, level, a, worth)  // Any of the three may come first.
  prove has_tried_plants(game, level, b, worth)
  prove has_tried_plants(game, level, c, worth)  // As for a and b.
  prove if allows(game, game.mover(), :plant(a, b, c)) {
    rank(a) != rank(b) and rank(b) != rank(c) and rank(a) != rank(c)
  }
}

// A swing that's allowed names one ladder, so it's the same with that ladder's number.
proof fn swing_was_tried(
  game: Game,
  level: Level,
  number: Int?,
  from: Point,
  to: Point,
  worth: Int,
) {
  require every ladder in game.ladders { has_tried_swings(game, level, ladder, worth) }
  claim is_no_better(game, level, :swing(number, from, to), worth)

  if allows(game, game.mover(), :swing(number, from, to))
      and game.ladders.first_where(ladder => is_named(ladder, game.mover(), number, from))
        is some(named) {
    prove every ladder in game.ladders {
      is_named(ladder, game.mover(), number, from)
        == is_named(ladder, game.mover(), named.number, from)
    }

    prove allows(game, game.mover(), :swing(named.number, from, to))
    same_reach_same_worth(game, level, :swing(number, from, to), :swing(named.number, from, to))
  }
}

proof fn move_was_tried(game: Game, level: Level, move: Move, worth: Int) {
  require is_no_better(game, level, :pass, worth)
  require every ladder in game.ladders { has_tried_swings(game, level, ladder, worth) }
  require every first: Point { has_tried_plants(game, level, first, worth) }
  claim is_no_better(game, level, move, worth)

  match move {
    :plant(a, b, c) => plant_was_tried(game, level, a, b, c, worth)
    :swing(number, from, to) => swing_was_tried(game, level, number, from, to, worth)
    :pass => {}
  }
}
