import ./fixtures { crop_at, four_names, meadow, plant, point, three_points, triangle }

fn new_game(player_count: Int = 2, crops: [Crop] = []) -> Game {
  Game.new(meadow(crops), four_names[..player_count])
}

fn swing(from: Str, to: Str, number: Int? = none) -> Move { :swing(number, point(from), point(to)) }

// The others pass until it's this seat's turn.
fn Game.play_next(edit self, seat: Seat, move: Move) {
  while @mover() != seat { @play(@mover(), :pass) }
  @play(seat, move)
}

test "everyone moves once a round, and the lead rotates, for twelve rounds" {
  (player_count, first_three_rounds) = each((2, "011001"), (3, "012120201"), (4, "012312302301"))
  var game = new_game(player_count), order = ""
  while not game.is_over {
    order.add("{game.mover()}")
    game.play(game.mover(), :pass)
  }

  expect order.starts_with(first_three_rounds) and order.size == 12 * player_count
  expect game.play(game.mover(), :pass) fails Foul.game_over
}

test "a refused move doesn't use up the turn" {
  var game = new_game()
  expect game.play(1, plant("a1 e1 c4")) fails Foul.not_your_turn
  expect game.play(0, plant("a1 b2 c3")) fails Foul.footing(:in_line)
  expect game == new_game()
}

test "ladders may touch, but can't overlap, even if they have one owner" {
  var game = new_game()
  game.play(0, plant("a1 e1 c4"))
  seat = each(0, 1)
  expect game.play_next(seat, plant("b2 f2 d5")) fails Foul.overlap(Ladder {
    owner: 0,
    number: 1,
    ..,
  })

  game.play(seat, plant("e1 c4 g4"))
  expect game.ladders.size == 2
}

test "two players have three ladders each, and more players have two" {
  (player_count, limit) = each((2, 3), (3, 2), (4, 2))
  var game = new_game(player_count)
  for row in 1..=limit { game.play_next(0, plant("a{row} b{row} a{row + 1}")) }
  expect game.play_next(0, plant("h1 k1 i3")) fails Foul.no_ladders_left
}

test "a swing moves one leg of your own ladder, and may cross where the ladder stood" {
  var game = new_game()
  game.play(0, plant("a4 e4 c7"))
  expect game.play(1, swing("c7", "c6")) fails Foul.no_such_foot(point("c7"))
  expect game.play_next(0, swing("c7", "c7")) fails Foul.foot_unmoved
  expect game.play(0, swing("c7", each("c4", "a4"))) fails Foul.footing(:in_line)

  game.play(0, swing("c7", "c6"))
  game.play_next(0, swing("c6", "c1"))
  expect game.ladders.size == 1
  expect Set.of(game.ladders[0].stance.corners()) == Set.of(three_points("a4 e4 c1"))
}

test "a swing can't land on another ladder" {
  var game = new_game()
  game.play(0, plant("a1 e1 c4"))
  game.play(1, plant("e1 c4 g4"))
  expect game.play_next(1, swing("g4", "b2")) fails Foul.overlap(Ladder { owner: 0, number: 1, .. })
}

test "a foot that two of your ladders share needs a ladder's number" {
  var game = new_game()
  game.play(0, plant("a1 e1 c4"))
  game.play_next(0, plant("e1 c4 g4"))
  expect game.play_next(0, swing("c4", "d5")) fails Foul.shared_foot(point("c4"))
  expect game.play(0, swing("c4", "d5", 3)) fails Foul.no_such_foot(point("c4"))

  game.play(0, swing("c4", "d5", 2))
  expect game.ladders[0].stance == triangle("a1 e1 c4")
  expect game.ladders[1].stance.corners().has(point("d5"))
}

test "a ladder picks what's inside it, and leaves what's on an edge or outside" {
  on_edge = crop_at("c1", :low, 2)
  outside = crop_at("a4", :low, 4)
  var game = new_game(2, [crop_at("c2", :low, 1), on_edge, outside, crop_at("c3", :high, 8)])
  game.play(0, plant("a1 e1 c4"))
  expect game.basket(0) == 9 and game.basket(1) == 0
  expect game.crops_held_by(none) == [on_edge, outside]
}

test "fruit on an edge stays there, even between two of your own ladders" {
  var game = new_game(2, [crop_at("c4", :low, 3)])
  game.play(0, plant("a4 e4 c7"))
  game.play_next(0, plant("a4 e4 c1"))
  expect game.basket(0) == 0
}

test "the high branches wait until a thin stance is widened" {
  var game = new_game(2, [crop_at("c2", :low, 1), crop_at("c2", :high, 5)])
  game.play(0, plant("a1 f1 c3"))
  expect game.basket(0) == 1
  game.play_next(0, swing("c3", "c4"))
  expect game.basket(0) == 6
}

test "a waiting ladder picks a crop once, on its owner's turn in the round that it ripens" {
  var game = new_game(2, [crop_at("c2", :high, 5, ripens: 2)])
  game.play(0, plant("a1 e1 c4"))
  game.play(1, :pass)
  game.play(1, :pass)
  expect game.basket(0) == 0 and game.winners() == [0, 1]

  game.play(0, :pass)
  expect game.basket(0) == 5
  while not game.is_over { game.play(game.mover(), :pass) }
  expect game.basket(0) == 5 and game.winners() == [0]
}

test "the most fruit wins, however many crops it came in" {
  var game = new_game(2, [crop_at("c2", :low, 1), crop_at("c3", :low, 1), crop_at("j2", :high, 3)])
  game.play(0, plant("a1 e1 c4"))
  game.play(1, plant("h1 l1 j4"))
  expect game.crops_held_by(0).size == 2 and game.winners() == [1]
}

test "the very last turn still picks" {
  var game = new_game(2, [crop_at("c2", :low, 2, ripens: 12)])
  for _ in 0..23 { game.play(game.mover(), :pass) }
  game.play(0, plant("a1 e1 c4"))
  expect game.is_over and game.basket(0) == 2
}

test "a player who resigns frees their ground, and has no more turns" {
  var game = new_game(3), order = ""
  game.play(0, plant("a1 e1 c4"))
  game.play(1, plant("h1 l1 j4"))
  game.resign(0)
  expect game.ladders.map(ladder => ladder.owner) == [1]

  game.play(2, plant("a1 e1 c4"))
  while not game.is_over {
    order.add("{game.mover()}")
    game.play(game.mover(), :pass)
  }

  expect order.starts_with("122112") and order.size == 22 and not order.contains("0")
}

type MovesMade = Int where 0 <= it < 40

test "the lead goes to each player in turn, whoever resigns and whenever" (
  first: (MovesMade, Seat),
  second: (MovesMade, Seat),
) {
  size = each(3, 4)
  var game = new_game(size), round = 0, last_leader = size - 1
  for moves_made in 0..12 * size {
    for (when, seat) in [first, second] {
      if when == moves_made { game.resign(seat % size) }
    }

    if game.is_over { return }
    if game.round != round {
      var due = (last_leader + 1) % size
      while game.players[due].has_resigned { due = (due + 1) % size }
      expect game.mover() == due
      (round, last_leader) = (game.round, due)
    }

    game.play(game.mover(), :pass)
  }
}

test "resigning on your turn passes it on" {
  var game = new_game(4)
  game.resign(1)
  game.resign(0)
  expect game.mover() == 2 and not game.is_over
}

test "the last player left wins, even with the smaller basket" {
  var game = new_game(2, [crop_at("c2", :low, 3)])
  game.play(0, plant("a1 e1 c4"))
  game.resign(0)
  expect game.is_over and game.winners() == [1]
}

test "a swing changes one foot, or is refused" (from: Point, to: Point, foot: Seat) {
  var game = new_game()
  game.play(0, plant("d3 h3 f6"))
  feet = game.ladders[0].stance.corners()
  lifted = feet.get(foot) else from
  kept = feet.filter(other => other != lifted)
  is_allowed = kept.size == 2
    and to != lifted
    and Triangle.of(kept[0], kept[1], to) is not none
    and kept.all(other => (other.x - to.x).pow(2) + (other.y - to.y).pow(2) <= 25)

  game.play_next(0, :swing(none, lifted, to)) catch _ {
    expect not is_allowed
    return
  }

  expect is_allowed and Set.of(game.ladders[0].stance.corners()) == Set.of(kept + [to])
}
