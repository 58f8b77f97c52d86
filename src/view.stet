// What players are shown of a game. Each text is one or more lines, without the last line's end.
import ./footing { can_pick, is_steep, is_thin }
import ./game { Foul, Game, Ladder, Move, Seat }
import ./geometry { Point, column_letter, columns, rows }
import ./orchard { Branch, Crop, Round, all_points, rounds }

// A step on the grid, in characters. On most terminals that's nearly square.
const step_width = 5
const step_height = 2

const shades = ":~+="  // one for each seat
const rounds_in_preview = 2

pub fn board(game: Game) -> Text {
  [
    "Round {game.round} of {rounds}",
    map(game),
    "0-9 height   [ ] foot   # rock   @ tree   (2@5) ripe fruit: 2 low, 5 high",
    baskets(game),
    schedule(game, rounds_in_preview),
  ].join("\n")
}

fn map(game: Game) -> Text {
  claim never panics

  margin = step_width / 2  // for the labels of the first and last columns
  width = (columns - 1) * step_width + 1 + 2 * margin
  var canvas = List.filled_by((rows - 1) * step_height + 1, y => {
    List.filled_by(width, x => shade_at(game, x - margin, y))
  })

  for point in all_points() {
    invariant every line in canvas { line.size == width }

    text = label(game, point)
    start = margin + point.x * step_width - text.size / 2
    edit line = canvas[point.y * step_height]
    for at, byte in text.bytes { line[start + at] = byte }
  }

  letters = List.filled_by(columns, x => "  {column_letter(x)}  ").join("").trim_end()
  var lines: List<Text> = ["  {letters}"]
  for y, line in reverse canvas {
    number = if y % step_height == 0 { "{y / step_height + 1}" } else { " " }
    lines.push("{number}|{line.utf8_lossy()}|{number}".trim_end())
  }

  lines.push("  {letters}")
  lines.join("\n")
}

fn shade_at(game: Game, x: Int, y: Int) -> u8 {
  require -step_width <= x <= columns * step_width, 0 <= y <= rows * step_height

  ladder = game.ladders.first_where(ladder => {
    ladder.stance.covers_fraction(x * step_height, y * step_width, step_width * step_height)
  })

  if ladder is some(Ladder { owner, .. }) { shades[owner] } else { ' ' }
}

fn label(game: Game, point: Point) -> Text {
  claim result.size <= step_width

  spot = game.orchard.spot(point)
  match spot.cover {
    :rock => "#"
    :tree => tree_label(game, point)
    :grass if game.ladders.any(ladder => ladder.stance.corners().has(point)) => "[{spot.height}]"
    :grass => "{spot.height}"
  }
}

fn tree_label(game: Game, tree: Point) -> Text {
  ripe = game.ripe_crops().filter(crop => crop.tree == tree)
  if ripe.is_empty() { "@" } else { "({ripe_digit(ripe, :low)}@{ripe_digit(ripe, :high)})" }
}

fn ripe_digit(crops: [Crop], branch: Branch) -> Text {
  if crops.first_where(crop => crop.branch == branch) is some(crop) { "{crop.fruit}" } else { "-" }
}

pub fn baskets(game: Game) -> Text { game.seats().map(seat => basket_line(game, seat)).join("\n") }

fn basket_line(game: Game, seat: Seat) -> Text {
  player = game.players[seat]
  var parts =
    game.ladders.filter(ladder => ladder.owner == seat).map(ladder => describe(game, ladder))
  spare = game.ladders_each() - parts.size
  if player.has_resigned {
    parts.push("resigned")
  } else if spare > 0 {
    parts.push("{spare.with_noun("ladder", "ladders")} to plant")
  }

  shade = "{Char(shades[seat])}".repeat(3)
  "{shade} {player.name} has {game.basket(seat)} fruit; {parts.join("; ")}"
}

pub fn describe(game: Game, ladder: Ladder) -> Text {
  stance = ladder.stance
  quality = match (is_thin(stance), is_steep(game.orchard, stance)) {
    (false, false) => "firm"
    (true, false) => "thin"
    (false, true) => "steep"
    (true, true) => "thin and steep"
  }

  "ladder {ladder.number} at {stance.a} {stance.b} {stance.c} ({quality})"
}

// What's ripe, and what ripens in each of the next few rounds.
pub fn schedule(game: Game, rounds_ahead: Round = rounds) -> Text {
  var lines: List<Text> = ["Ripe now: {list_crops(game.ripe_crops())}"]
  for round in game.round + 1..=min(game.round + rounds_ahead, rounds) {
    lines.push("{"Round {round}:".pad_end(9)} {list_crops(game.orchard.crops_of(round))}")
  }

  lines.join("\n")
}

pub fn list_crops(crops: [Crop]) -> Text {
  if crops.is_empty() { return "nothing" }
  crops.map(crop => "{crop.fruit} {crop.branch.name} at {crop.tree}").join(", ")
}

// Tells everyone what a move did, given the game before and after it.
pub fn move_report(before: Game, after: Game, seat: Seat, move: Move) -> Text {
  name = after.players[seat].name
  moved = after.ladders.first_where(ladder => not before.ladders.has(ladder))
  action = match (move, moved) {
    (:plant(_, _, _), some(ladder)) => "{name} plants {describe(after, ladder)}."
    (:swing(_, from, to), some(ladder)) =>
      "{name} swings {from} to {to}: {describe(after, ladder)}."
    (:pass, _) => "{name} passes."
    else => panic("planting or swinging always changes a ladder")
  }

  picked = after.crops_held_by(seat).filter(crop => before.ripe_crops().has(crop))
  if picked.is_empty() { return action }
  "{action}\n{name} picks {list_crops(picked)}, and has {after.basket(seat)} fruit."
}

pub fn new_round(game: Game) -> Text {
  "Round {game.round} begins. Newly ripe: {list_crops(game.orchard.crops_of(game.round))}."
}

pub fn outcome(game: Game) -> Text {
  names = game.winners().map(seat => game.players[seat].name)
  verdict = if names.size == 1 { "wins" } else { "share the win" }
  "{baskets(game)}\nGame over: {names.join(" and ")} {verdict}."
}

pub fn explain(game: Game, foul: Foul) -> Text {
  match foul {
    :game_over => "the game is over."
    :not_your_turn => "it's {game.players[game.mover()].name}'s turn."
    :no_ladders_left => "all your ladders are planted. Swing a leg, or pass."
    :no_such_foot(foot) => "you have no such leg at {foot}."
    :shared_foot(foot) =>
      "more than one of your ladders stands on {foot}. Type swing LADDER FROM TO."
    :foot_unmoved => "a leg has to swing to a new point."
    :footing(fault) => "{fault}"
    :overlap(other) =>
      "that would overlap {game.players[other.owner].name}'s {describe(game, other)}."
  }
}

// Says what a ladder would pick, now or later, and why it would miss the other fruit that it
// covers.
pub fn forecast(game: Game, ladder: Ladder) -> Text {
  var lines: List<Text> = ["That would be {describe(game, ladder)}."]
  for crop in game.crops_held_by(none) {
    fate = match ladder.stance.place_of(crop.tree) {
      :outside => continue
      :on_edge => "on an edge, so it would stay"
      :inside if not can_pick(game.orchard, ladder.stance, crop) => "out of reach"
      :inside if crop.ripens > game.round => "in reach, and ripe in round {crop.ripens}"
      :inside => "in reach, and ripe now"
    }

    lines.push("  {list_crops([crop])}: {fate}")
  }

  if lines.size == 1 { lines.push("  There's no fruit to come inside it.") }
  lines.join("\n")
}
