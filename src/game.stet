// The rules of one game: whose turn it is, where the ladders stand, and who has picked what.
part game_terms

import ./footing { BadFooting, can_pick, can_stand, is_steep, is_thin }
import ./geometry { Point, Triangle, share_area, surrounds }
import ./orchard { Crop, Orchard, Round, rounds }

pub const min_players = 2
pub const max_players = 4

pub type Seat = Int where 0 <= it < max_players

pub data Player { name: Text, has_resigned: Bool = false }

// Each player's ladders are numbered from 1, in the order that they were planted.
pub data Ladder { owner: Seat, number: Int, stance: Triangle }

// A swing only needs a ladder's number if two of the player's ladders share the foot.
pub type Move = plant(Point, Point, Point) | swing(number: Int?, from: Point, to: Point) | pass

pub type Foul =
  | game_over
  | not_your_turn
  | no_ladders_left
  | no_such_foot(Point)
  | shared_foot(Point)
  | foot_unmoved
  | footing(BadFooting)
  | overlap(Ladder)

pub type Game {
  pub readonly orchard: Orchard,
  pub readonly players: List<Player>,
  pub readonly ladders: List<Ladder> = [],
  pub readonly pickers: List<Seat?>,  // who has each of the orchard's crops
  pub readonly round: Round = 1,
  pub readonly is_over: Bool = false,
  first_seat: Seat = 0,        // where this round began, even if that player has resigned
  turns_this_round: Seat = 0,  // counting those of players who have resigned
  leader: Seat? = none,        // who made this round's first move
}
  claim min_players <= @players.size <= max_players
  claim @first_seat < @players.size and @turns_this_round < @players.size
  claim if @leader is some(leader) {
    leader < @players.size
  } else {
    every seat, player in @players {
      player.has_resigned or seats_from(@first_seat, seat, @players.size) >= @turns_this_round
    }
  }
  claim @pickers.size == @orchard.crops.size
  claim every ladder in @ladders { ladder.owner < @players.size }
  claim every ladder in @ladders {
    can_stand(@orchard, ladder.stance.a, ladder.stance.b, ladder.stance.c)
  }
  claim every i, first in @ladders {
    every j, second in @ladders { i == j or not share_area(first.stance, second.stance) }
  }

pub fn Game.new(take orchard: Orchard, names: [Text]) -> Game {
  require min_players <= names.size <= max_players
  claim result.ladders.is_empty() and every picker in result.pickers { picker is none }
  claim result.orchard == old orchard and turn_number(result) == 0 and not result.is_over
  claim result.mover() == 0 and result.leader is none
  claim result.players.size == names.size
  claim every seat, player in result.players {
    player.name == names[seat] and not player.has_resigned
  }

  pickers = List<Seat?>.filled(orchard.crops.size, none)
  Game { orchard, players: names.map(name => Player { name }), pickers }
}

// More players crowd the orchard, so each gets fewer.
pub fn Game.ladders_each(self) -> Int {
  if @players.size == 2 { 3 } else { 2 }
}

pub fn Game.ladders_planted(self, seat: Seat) -> Int {
  @ladders.count(ladder => ladder.owner == seat)
}

pub fn Game.mover(self) -> Seat {
  claim result < @players.size
    and seats_from(@first_seat, result, @players.size) == @turns_this_round

  (@first_seat + @turns_this_round) % @players.size
}

// Tells this turn from every other in the game, since a player can have two in a row.
pub fn Game.turn(self) -> Int {
  claim if not @is_over { result == turn_number(self) }

  (@round - 1) * @players.size + @turns_this_round
}

// A ladder as a move would leave it, and the position in `ladders` of the one that it replaces.
pub data Placement { ladder: Ladder, replaces: Size? }

// Works out what a move would do to the ladders, whoever's turn it is. It's none for a pass.
pub fn Game.plan(self, seat: Seat, move: Move) -> Placement? fails Foul {
  claim succeeds == allows(self, seat, move)
  claim if fails :overlap(other) { @ladders.has(other) }
  claim if succeeds and result is some(placement) { is_legal(self, seat, placement) }

  match move {
    :plant(a, b, c) => @plan_plant(seat, a, b, c)
    :swing(number, from, to) => @plan_swing(seat, number, from, to)
    :pass => none
  }
}

fn Game.plan_plant(self, seat: Seat, a: Point, b: Point, c: Point) -> Placement {
  claim succeeds == can_plant(self, seat, a, b, c)
  claim if succeeds { is_legal(self, seat, result) }
  claim if succeeds {
    result.replaces is none and is_planted(self, seat, a, b, c, result.ladder)
  }

  planted = @ladders_planted(seat)
  if planted >= @ladders_each() { fail Foul.no_ladders_left }
  stance = @fit(a, b, c, none)
  Placement { ladder: Ladder { owner: seat, number: planted + 1, stance }, replaces: none }
}

fn Game.plan_swing(self, seat: Seat, number: Int?, from: Point, to: Point) -> Placement {
  claim succeeds == can_swing(self, seat, number, from, to)
  claim if succeeds { is_legal(self, seat, result) }
  claim if succeeds {
    result.replaces is some(lifted)
      and is_swung(@ladders[lifted], from, to, result.ladder)
      and every at, ladder in @ladders { is_named(ladder, seat, number, from) == (at == lifted) }
  }

  at = @ladders.find_where(ladder => ladder.answers_to(seat, number, from))
    else fail Foul.no_such_foot(from)
  if @ladders.count(ladder => ladder.answers_to(seat, number, from)) > 1 {
    fail Foul.shared_foot(from)
  }

  if from == to { fail Foul.foot_unmoved }
  ladder = @ladders[at]
  var feet = ladder.stance.corners()
  for edit foot in feet {
    if foot == from { foot = to }
  }

  [a, b, c] = feet
  Placement { ladder: Ladder { ..ladder, stance: @fit(a, b, c, at) }, replaces: at }
}

fn Ladder.answers_to(self, seat: Seat, number: Int?, foot: Point) -> Bool {
  claim result == is_named(self, seat, number, foot)

  @owner == seat and (number is none or number == @number) and @stance.corners().has(foot)
}

// Checks a new stance against the ground, and against every ladder but the one that's `lifted`.
fn Game.fit(self, a: Point, b: Point, c: Point, lifted: Size?) -> Triangle {
  claim succeeds == has_clear_ground(self, a, b, c, lifted)
  claim if succeeds {
    Triangle.of(a, b, c) == result and fits(self, result, lifted)
  }

  stance = footing.stand(@orchard, a, b, c) catch e { fail Foul.footing(e) }
  for at, other in @ladders {
    if lifted != at and stance.overlaps(other.stance) { fail Foul.overlap(other) }
  }

  stance
}

// Makes the move, and then all of the player's ladders pick, even after a pass.
pub fn Game.play(edit self, seat: Seat, move: Move) fails Foul {
  claim never panics
  claim terminates
  claim if fails { identical(self, old self) }
  claim if fails :overlap(other) { @ladders.has(other) }
  claim succeeds
    == (not old @is_over and seat == (old self).mover() and allows(old self, seat, move))
  claim if succeeds { leaves_ladders(old self, seat, move, @ladders) }
  claim if succeeds and move is not :pass {
    any ladder in @ladders { not (old @ladders).has(ladder) }
  }

  claim if succeeds { passes_turn(old self, old @leader else seat, self) }
  claim @orchard == old @orchard and @players == old @players
  claim every at, ladder in old @ladders { ladder.owner == seat or @ladders.get(at) == ladder }
  claim every at, picker in old @pickers {
    if picker is not none { @pickers[at] == picker }
  }

  claim if succeeds {
    every at, picker in old @pickers {
      if picker is none {
        if has_earned(self, seat, old @round, @orchard.crops[at]) {
          @pickers[at] == seat
        } else {
          @pickers[at] is none
        }
      }
    }
  }

  if @is_over { fail Foul.game_over }
  if seat != @mover() { fail Foul.not_your_turn }
  if @plan(seat, move) is some(Placement { ladder, replaces }) {
    if replaces is some(at) { @ladders[at] = ladder } else { @ladders.push(ladder) }
  }

  @pickers = @pickers_after_turn(seat)
  if @leader is none { @leader = seat }
  @end_turn()
}

fn Game.pickers_after_turn(self, seat: Seat) -> List<Seat?> {
  List.filled_by(@pickers.size, at => {
    if @pickers[at] is none and @gathers(seat, @orchard.crops[at]) {
      some(seat)
    } else {
      @pickers[at]
    }
  })
}

fn Game.gathers(self, seat: Seat, crop: Crop) -> Bool {
  claim result == has_earned(self, seat, @round, crop)

  crop.ripens <= @round
    and @ladders.any(ladder => ladder.owner == seat and can_pick(@orchard, ladder.stance, crop))
}

// Takes a player's ladders away, and ends the game if there's nobody left to play against.
pub fn Game.resign(edit self, seat: Seat) {
  require seat < @players.size
  claim @orchard == old @orchard and @pickers == old @pickers
  claim @ladders == (old @ladders).filter(ladder => ladder.owner != seat)
  claim @players
    == (old @players).with_item_at(seat, Player { ..(old @players)[seat], has_resigned: true })
  claim if not old @is_over {
    if @players.count(player => not player.has_resigned) < 2 {
      @is_over
    } else if seat == (old self).mover() {
      passes_turn(old self, old @leader, self)
    } else {
      not @is_over
        and @round == old @round
        and turn_number(self) == turn_number(old self)
        and @first_seat == old @first_seat
        and @leader == old @leader
    }
  }

  @players[seat].has_resigned = true
  @ladders.retain(ladder => ladder.owner != seat)
  if @contenders().size < min_players { @is_over = true } else if seat == @mover() { @end_turn() }
}

fn Game.end_turn(edit self) {
  proved require @leader is not none or not is_playing(self, @mover())
  claim if not old @is_over { passes_turn(old self, old @leader, self) }
  claim terminates

  @advance()
  while not @is_over and @players[@mover()].has_resigned {
    invariant if not old @is_over { uses_only_movers_turn(old self, self) }
    invariant if @round == old @round {
      @leader == old @leader and @first_seat == old @first_seat
    } else {
      @leader is none and if old @leader is some(leader) { @first_seat == seat_after(self, leader) }
    }

    decreases turns_left(self)

    @advance()
  }
}

fn Game.advance(edit self) {
  proved require @leader is not none or not is_playing(self, @mover())
  claim if not old @is_over { turn_number(self) == turn_number(old self) + 1 }
  claim if not old @is_over { uses_only_movers_turn(old self, self) }

  if @turns_this_round + 1 < @players.size {
    @turns_this_round += 1
  } else if @round < rounds {
    @round += 1
    @turns_this_round = 0

    // The lead moves on, so that nobody gets to new fruit first more than their share.
    if @leader.take() is some(leader) { @first_seat = (leader + 1) % @players.size }
  } else {
    @is_over = true
  }
}

// The crops that a seat has picked. With none, those that are still on the trees, ripe or not.
pub fn Game.crops_held_by(self, holder: Seat?) -> List<Crop> {
  claim result.sum(crop => crop.fruit) == fruit_picked(self, holder)
  claim result == range_list(0, @pickers.size)
    .filter(at => @pickers[at] == holder)
    .map(at => @orchard.crops[at])

  var crops = List<Crop>()
  for at, crop in @orchard.crops {
    invariant crops.sum(held => held.fruit)
      == range_list(0, at).sum(i => fruit_from(self, holder, i))

    invariant crops
      == range_list(0, at).filter(i => @pickers[i] == holder).map(i => @orchard.crops[i])

    if @pickers[at] == holder { crops.push(crop) }
  }

  crops
}

pub fn Game.ripe_crops(self) -> List<Crop> {
  claim every crop: Crop {
    result.has(crop) == any at, scheduled in @orchard.crops {
      scheduled == crop and crop.ripens <= @round and @pickers[at] is none
    }
  }

  @crops_held_by(none).filter(crop => crop.ripens <= @round)
}

// Baskets aren't stored, so they can't disagree with what's been picked.
pub fn Game.basket(self, seat: Seat) -> Int {
  claim result == fruit_picked(self, seat)

  @crops_held_by(seat).sum(crop => crop.fruit)
}

// The seats with the fullest basket, which share the win. A player who resigned can't win.
pub fn Game.winners(self) -> List<Seat> {
  claim every seat: Seat { result.has(seat) == is_winning(self, seat) }

  seats = @contenders()
  seats.filter(seat => seats.all(other => @basket(other) <= @basket(seat)))
}

fn Game.contenders(self) -> List<Seat> { @seats().filter(seat => not @players[seat].has_resigned) }

pub fn Game.seat_of(self, name: Str) -> Seat? {
  claim (result is not none) == any player in @players { player.name == name }
  claim if result is some(seat) { seat < @players.size and @players[seat].name == name }

  @seats().first_where(seat => @players[seat].name == name)
}

pub fn Game.seats(self) -> List<Seat> { List.filled_by(@players.size, seat => Seat(seat)) }
