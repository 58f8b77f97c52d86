import ./fixtures { crop_at, four_names, meadow, orchard_7, plant, point, triangle }
import ./layout { OrchardNumber }
import ./orchard { index_of }

fn sample_game() -> Game {
  var game = Game.new(orchard_7, ["ann", "bo"])
  game.play(game.mover(), plant("e3 g5 h1"))
  game.play(game.mover(), plant("d6 e8 f6"))
  game
}

// Ann's steep ladder has picked only the low fruit at g2. Bo's will pick e7 on bo's next turn.
test "the board shows the ground, the ladders, the baskets and what ripens soon" {
  expect board(sample_game()) == """
    Round 2 of 12
        a    b    c    d    e    f    g    h    i    j    k    l
    9|  9    9    9    8    7    7    5    3    2    3    5    6  |9
     |                                                            |
    8|  7    8    8    7   [6]   @    4    @    1    2  (2@-)  5  |8
     |                     ~~~                                    |
    7|  6    7    @    6  (2@4)  5    4    2    1    2    4    #  |7
     |                   ~~~~~~~                                  |
    6|  5    6    #   [6]~~~5~~~[4]   @    4    @    3    @    6  |6
     |                                                            |
    5|  4    @    5    5    @    #   [5]   5    6    6    6    7  |5
     |                              :::                           |
    4|  3    3    4    4    4    5::::5:   @    #    @    7    7  |4
     |                         :::::::::                          |
    3|  2    #    3    @   [3]:(-@6)::4::  4    @    5    6    6  |3
     |                          ::::::::::                        |
    2|  1    @    1    2    @    3  (-@3): 3    4    4    4    5  |2
     |                                  :::                       |
    1|  0    0    0    1    #    1    #   [2]   3    3    3    4  |1
        a    b    c    d    e    f    g    h    i    j    k    l
    0-9 height   [ ] foot   # rock   @ tree   (2@5) ripe fruit: 2 low, 5 high
    ::: ann has 1 fruit; ladder 1 at e3 h1 g5 (steep); 2 ladders to plant
    ~~~ bo has 0 fruit; ladder 1 at d6 f6 e8 (firm); 2 ladders to plant
    Ripe now: 6 high at f3, 3 high at g2, 4 high at e7, 2 low at e7, 2 low at k8
    Round 3:  6 high at d3, 6 high at h8, 3 low at h8
    Round 4:  2 low at e5, 3 high at h4, 6 high at i6
    """
}

test "the schedule runs to the last round" {
  lines = schedule(sample_game())
  expect lines.lines().size == 11 and lines.contains("\nRound 12: ")
}

test "a finished game has no rounds to come, and says who resigned" {
  var game = sample_game()
  while not game.is_over { game.play(game.mover(), :pass) }
  game.resign(0)
  expect schedule(game).lines().size == 1
  expect list_crops(game.crops_held_by(0)) == "1 low at g2, 1 low at f3"
  expect baskets(game).starts_with("::: ann has 2 fruit; resigned\n")
}

// What follows the label on the line that starts with it.
fn crops_listed(text: Str, label: Str) -> List<Text> {
  line =
    text.lines().first_where(line => line.starts_with(label)) else panic("no {label} in {text}")
  line[label.size..].trim().split_text(", ").map(crop => Text(crop))
}

// Nobody plants, so all that has ripened is still hanging.
test "each round ripens just what the first schedule promised" (number: OrchardNumber) {
  var game = Game.new(layout.generate(number), ["ann", "bo"])
  promise = schedule(game)
  var hanging = crops_listed(promise, "Ripe now:")
  for round in 2..=12 {
    for _ in 0..2 { game.play(game.mover(), :pass) }
    due = crops_listed(promise, "Round {round}:")
    hanging.append(due)
    expect new_round(game) == "Round {round} begins. Newly ripe: {due.join(", ")}."
    expect crops_listed(schedule(game), "Ripe now:") == hanging
  }

  expect hanging.size == 36
}

test "a ladder is only called firm if it reaches the high branches" {
  var orchard = meadow()
  orchard.spots[index_of(point("f1"))].height = 3
  (feet, quality) = each(
    ("a1 e1 c4", "firm"),
    ("a1 e1 c2", "thin"),
    ("b1 f1 d4", "steep"),
    ("b1 f1 d2", "thin and steep"),
  )
  ladder = Ladder { owner: 0, number: 2, stance: triangle(feet) }
  expect describe(Game.new(orchard, ["ann", "bo"]), ladder) == "ladder 2 at {feet} ({quality})"
}

test "a forecast leaves out what's been picked, and doesn't call next round's fruit ripe" {
  crops = [1, 2, 3].map(round => crop_at("c2", :low, round, ripens: round))
  var game = Game.new(meadow(crops), ["ann", "bo"])
  game.play(game.mover(), plant("a1 e1 c4"))
  game.play(1, :pass)
  expect forecast(game, game.ladders[0]) == """
    That would be ladder 1 at a1 e1 c4 (firm).
      2 low at c2: in reach, and ripe now
      3 low at c2: in reach, and ripe in round 3
    """
}

test "a report names who moved which ladder, and all that they picked, and they win by it" {
  old_fruit = crop_at("j2", :high, 5)
  new_fruit = crop_at("c2", :low, 2, ripens: 12)
  var game = Game.new(meadow([old_fruit, new_fruit]), ["ann", "bo"])
  game.play(0, :pass)
  game.play(game.mover(), plant("a1 e1 c4"))
  while game.round < 12 { game.play(game.mover(), :pass) }

  before = copy game
  move = plant("h1 l1 j4")
  game.play(1, move)
  expect move_report(before, game, 1, move) == """
    bo plants ladder 2 at h1 l1 j4 (firm).
    bo picks 5 high at j2, 2 low at c2, and has 7 fruit.
    """

  game.play(0, :pass)
  expect outcome(game).ends_with("Game over: bo wins.")
}

test "each player's ladders are shown as theirs, on the map and in a refusal" {
  (seat, shade) = each((0, ":::"), (1, "~~~"), (2, "+++"), (3, "==="))
  var game = Game.new(meadow(), four_names)
  for _ in 0..seat { game.play(game.mover(), :pass) }
  game.play(game.mover(), plant("a1 e1 c4"))
  expect map(game).contains(shade)
  expect baskets(game).contains("{shade} {four_names[seat]} has 0 fruit; ladder 1 at a1 e1 c4")
  expect explain(game, :overlap(game.ladders[0]))
    == "that would overlap {four_names[seat]}'s ladder 1 at a1 e1 c4 (firm)."
}

test "everyone who ties is named as a winner" {
  var game = Game.new(meadow(), four_names)
  game.resign(1)
  while not game.is_over { game.play(game.mover(), :pass) }
  expect outcome(game).ends_with("Game over: ann and cy and di share the win.")
}
