// The rules of one game: whose turn it is, and where the ladders stand.
import arrays
import ./footing { BadFooting, can_stand }
import ./geometry { Point, Triangle, share_area }
import ./orchard { Orchard, Round, rounds }

pub const min_players = 2
pub const max_players = 4

pub type Seat = Int where 0 <= it < max_players

pub data Player { name: Text }

// Each player's ladders are numbered from 1, in the order that they were planted.
pub data Ladder { owner: Seat, number: Int, stance: Triangle }

// A swing only needs a ladder's number if two of the player's ladders share the foot.
pub type Move = plant(Point, Point, Point) | swing(number: Int?, from: Point, to: Point) | pass

pub type Foul =
  | game_over
  | not_your_turn
  | no_ladders_left
  | no_such_foot(Point)
  | shared_foot(Point)
  | foot_unmoved
  | overlap(Ladder)

pub type Game {
  pub readonly orchard: Orchard,
  pub readonly players: List<Player>,
  pub readonly ladders: List<Ladder> = [],
  pub readonly round: Round = 1,
  pub readonly is_over: Bool = false,
  turns_this_round: Seat = 0,
}
  claim min_players <= @players.size <= max_players
  claim every ladder in @ladders {
    can_stand(@orchard, ladder.stance.a, ladder.stance.b, ladder.stance.c)
  }
  claim every i, first in @ladders {
    every j, second in @ladders { i == j or not share_area(first.stance, second.stance) }
  }

pub fn Game.new(take orchard: Orchard, names: [Text]) -> Game {
  require min_players <= names.size <= max_players

  Game { orchard, players: names.map(name => Player { name }) }
}

// More players crowd the orchard, so each gets fewer.
pub fn Game.ladders_each(self) -> Int {
  if @players.size == 2 { 3 } else { 2 }
}

pub fn Game.ladders_planted(self, seat: Seat) -> Int {
  @ladders.count(ladder => ladder.owner == seat)
}

// The lead passes to the next seat each round, so nobody always gets to new fruit first.
pub fn Game.mover(self) -> Seat { (@round - 1 + @turns_this_round) % @players.size }

// A ladder as a move would leave it, and the position in `ladders` of the one that it replaces.
pub data Placement { ladder: Ladder, replaces: Size? }

pub spec fn fits(game: Game, stance: Triangle, lifted: Size?) -> Bool {
  can_stand(game.orchard, stance.a, stance.b, stance.c)
    and every at, other in game.ladders { lifted == at or not stance.overlaps(other.stance) }
}

pub spec fn is_legal(game: Game, seat: Seat, placement: Placement) -> Bool {
  placement.ladder.owner == seat
    and fits(game, placement.ladder.stance, placement.replaces)
    and if placement.replaces is some(at) { game.ladders.get(at)?.owner == seat }
}

// Works out what a move would do to the ladders, whoever's turn it is. It's none for a pass.
pub fn Game.plan(self, seat: Seat, move: Move) -> Placement? fails Foul | BadFooting {
  claim if succeeds and result is some(placement) { is_legal(self, seat, placement) }

  match move {
    :plant(a, b, c) => @plan_plant(seat, a, b, c)
    :swing(number, from, to) => @plan_swing(seat, number, from, to)
    :pass => none
  }
}

fn Game.plan_plant(self, seat: Seat, a: Point, b: Point, c: Point) -> Placement {
  claim if succeeds { is_legal(self, seat, result) }

  planted = @ladders_planted(seat)
  if planted >= @ladders_each() { fail Foul.no_ladders_left }
  stance = @fit(a, b, c, none)
  Placement { ladder: Ladder { owner: seat, number: planted + 1, stance }, replaces: none }
}

fn Game.plan_swing(self, seat: Seat, number: Int?, from: Point, to: Point) -> Placement {
  claim if succeeds { is_legal(self, seat, result) }

  at = @ladders.find_where(ladder => ladder.answers_to(seat, number, from))
    else fail Foul.no_such_foot(from)
  if @ladders.count(ladder => ladder.answers_to(seat, number, from)) > 1 {
    fail Foul.shared_foot(from)
  }

  if from == to { fail Foul.foot_unmoved }
  ladder = @ladders[at]
  [a, b, c] = arrays.map(ladder.stance.corners(), foot => if foot == from { to } else { foot })
  Placement { ladder: Ladder { ..ladder, stance: @fit(a, b, c, at) }, replaces: at }
}

fn Ladder.answers_to(self, seat: Seat, number: Int?, foot: Point) -> Bool {
  @owner == seat and (number is none or number == @number) and @stance.corners().has(foot)
}

// Checks a new stance against the ground, and against every ladder but the one that's `lifted`.
fn Game.fit(self, a: Point, b: Point, c: Point, lifted: Size?) -> Triangle {
  claim if succeeds { fits(self, result, lifted) }

  stance = footing.stand(@orchard, a, b, c)
  for at, other in @ladders {
    if lifted != at and stance.overlaps(other.stance) { fail Foul.overlap(other) }
  }

  stance
}

pub fn Game.play(edit self, seat: Seat, move: Move) fails Foul | BadFooting {
  claim if fails { identical(self, old self) }
  claim if succeeds { not old @is_over and seat == (old self).mover() }
  claim @orchard == old @orchard
  claim every at, ladder in old @ladders { ladder.owner == seat or @ladders.get(at) == ladder }

  if @is_over { fail Foul.game_over }
  if seat != @mover() { fail Foul.not_your_turn }
  if @plan(seat, move) is some(Placement { ladder, replaces }) {
    if replaces is some(at) { @ladders[at] = ladder } else { @ladders.push(ladder) }
  }

  @end_turn()
}

fn Game.end_turn(edit self) {
  if @turns_this_round + 1 < @players.size {
    @turns_this_round += 1
  } else if @round < rounds {
    @round += 1
    @turns_this_round = 0
  } else {
    @is_over = true
  }
}
