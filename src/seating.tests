// Compares the lobby with a plain model of who sits where, whose turn it is and how long they have.
// The proofs stop at one room, so this is what checks that each client reaches the right one.
import shared_state
import tasks
import ./clocks { Backlogs }
import ./command { Command }
import ./computers
import ./dispatch
import ./fixtures { connect, hang_up, hear }
import ./lobby { Shared }
import ./room { ClientId }

const people = 5
const turn_seconds = 60
const wait_seconds = 25

type Person = Int where 0 <= it < people
type Place = shed | barn

// A rejoin uses the key that this person was given last, which may be out of date.
type Deed =
  | join(Place, name: Person)
  | rejoin(Place, key_of: Person)
  | bot(name: Person)
  | drop(name: Person)
  | start
  | pass
  | skip
  | leave
  | hang_up

type Event = deed(Person, Deed) | wait
type Events = List<Event> where it.size <= 30

// A computer player's chair has no key.
data Chair { name: Text, key: Text?, person: Person?, seconds_cut_off: Int = 0, skips: Int = 0 }

fn Chair.is_computer(self) -> Bool { @key is none }

// `order` is empty unless a game is being played.
data Bench {
  chairs: List<Chair> = [],
  order: List<Text> = [],
  round: Int = 1,
  moved: List<Text> = [],  // in this round
  to_move: List<Text> = [],
  seconds_left: Int = 0,
  has_seen_mover: Bool = false,  // at any moment of this turn
}

fn Bench.is_playing(self) -> Bool { not @order.is_empty() }

fn Bench.mover(self) -> Text { @to_move[0] }

fn Bench.chair_of_mover(self) -> Int? { @chairs.find_where(chair => chair.name == @mover()) }

fn Bench.chair_of(self, person: Person) -> Int? {
  @chairs.find_where(chair => chair.person == person)
}

fn Bench.is_mover_connected(self) -> Bool {
  @is_playing() and @chair_of_mover() is some(at) and @chairs[at].person is not none
}

fn Bench.next_turn(edit self) {
  @move_on()
  @begin_turn()
}

// A mover who still has a chair has made a move.
fn Bench.move_on(edit self) {
  if @chair_of_mover() is not none { @moved.push(@mover()) }
  @to_move.remove(0)
  if not @to_move.is_empty() { return }
  leader = @order.find(@moved[0]) else panic("the leader is in the order of play")
  @to_move = @order[leader + 1..] + @order[..leader + 1]
  @moved = []
  @round += 1
}

// A computer player's turn takes no time, so here it's left out.
fn Bench.begin_turn(edit self) {
  while not (@chair_of_mover() is some(at) and not @chairs[at].is_computer()) { @move_on() }
  @seconds_left = turn_seconds
  @has_seen_mover = @is_mover_connected()
  if @round > 12 { @end_game() }
}

// The next game has this one's order, moved on by one, for those who are still here.
fn Bench.end_game(edit self) {
  @chairs = (@order[1..] + [@order[0]]).flat_map(
    name => @chairs.filter(
      chair => chair.name == name and (chair.person is not none or chair.is_computer())
    )
  )
  @order = []
  @close_without_people()
}

fn Bench.close_without_people(edit self) {
  if @chairs.all(chair => chair.is_computer()) { self = Bench {} }
}

fn Bench.remove(edit self, at: Int) {
  @chairs.remove(at)
  @close_without_people()
  if not @is_playing() { return }
  if @chairs.size == 1 { @end_game() } else if @chair_of_mover() is none { @next_turn() }
}

fn Bench.tick(edit self) {
  if not @is_playing() { return }
  for edit chair in @chairs {
    if chair.person is none { chair.seconds_cut_off += 1 }
  }

  @seconds_left -= 1
  if @seconds_left > 0 { return }
  at = @chair_of_mover() else panic("the mover has a chair")
  if @has_seen_mover { @next_turn() } else { @remove(at) }
}

fn Bench.has_chair_for(self, name: Person) -> Bool {
  not @is_playing() and @chairs.size < 4 and @chairs.all(chair => chair.name != "p{name}")
}

// Returns false if the deed should be refused. The person isn't seated anywhere else.
fn Bench.act(edit self, person: Person, deed: Deed, keys: [Text]) -> Bool {
  match (deed, @chair_of(person)) {
    (:join(_, name), none) => {
      if not @has_chair_for(name) { return false }
      @chairs.push(Chair { name: "p{name}", key: keys[person], person })
    }
    (:rejoin(_, key_of), none) => {
      at = @chairs.find_where(chair => chair.key == keys[key_of]) else return false
      @chairs[at].person = person
      @chairs[at].seconds_cut_off = 0
      @chairs[at].skips = 0
    }
    (:bot(name), some(_)) if @has_chair_for(name) =>
      @chairs.push(Chair { name: "p{name}", key: none, person: none })
    (:drop(name), some(_)) if not @is_playing() => @remove(
      @chairs.find_where(chair => chair.is_computer() and chair.name == "p{name}") else return false
    )
    (:start, some(_)) if not @is_playing() and @chairs.size >= 2 => {
      @order = @chairs.map(chair => chair.name)
      @round = 1
      @moved = []
      @to_move = @order
      @begin_turn()
    }
    (:pass, some(at)) if @is_playing() and @chair_of_mover() == at => @next_turn()
    (:skip, some(_)) if @is_playing() and not @is_mover_connected() => {
      at = @chair_of_mover() else panic("the mover has a chair")
      may_come_back = @chairs[at].seconds_cut_off < turn_seconds
      if may_come_back and @chairs[at].skips > 0 { return false }
      @chairs[at].skips += 1
      if @has_seen_mover or may_come_back { @next_turn() } else { @remove(at) }
    }
    (:hang_up, some(at)) if @is_playing() => @chairs[at].person = none
    (:leave | :hang_up, some(at)) => @remove(at)
    (:hang_up, none) => {}
    else => return false
  }

  if @is_mover_connected() { @has_seen_mover = true }
  true
}

// The real clients, beside the model.
type World { clients: List<ClientId>, keys: List<Text>, benches: [Bench; 2] }

fn World.reconnect(edit self, person: Person) {
  hang_up(@clients[person])
  @clients[person] = connect()
}

fn is_accepted(client: ClientId, request: Command) -> Bool {
  dispatch.run(client, request) catch _ { return false }

  true
}

fn World.place_of(self, person: Person) -> Place? {
  Place.all.first_where(place => @benches[Int(place)].chair_of(person) is not none)
}

fn World.send(edit self, person: Person, deed: Deed) -> Bool {
  request: Command = match deed {
    :join(place, name) => :join(place.name, "p{name}")
    :rejoin(place, key_of) => :rejoin(place.name, @keys[key_of])
    :bot(name) => :bot("p{name}", :easy)
    :drop(name) => :drop("p{name}")
    :start => :start(7)
    :pass => :play(:pass)
    :skip => :skip
    :leave => :leave
    :hang_up => {
      @reconnect(person)
      return true
    }
  }

  is_accepted(@clients[person], request)
}

fn World.act(edit self, person: Person, deed: Deed) {
  was_accepted = @send(person, deed)
  tasks.limit_waits(1ms, computers.play)
  heard = @clients.map(client => hear(client))
  if was_accepted and deed is :join(place, _) {
    rest = heard[person].text.cut_text("rejoin {place.name} ").1 else panic("no key was given")
    expect not @keys.has(rest[..32])
    @keys[person] = rest[..32]
  }

  places = List.filled_by(people, other => @place_of(other))
  place = places[person] else match deed {
    :join(asked, _) | :rejoin(asked, _) => asked
    else => :shed
  }

  expect @benches[Int(place)].act(person, deed, @keys) == was_accepted
  for other, outbox in heard {
    if other == person and was_accepted { continue }

    // Only those in the room hear of it, and they don't hear anyone's key.
    is_told =
      was_accepted and places[other] == place and not (deed is :hang_up and places[person] is none)
    expect (outbox.text != "") == is_told
    expect not @keys.any(key => outbox.text.contains(key))

    // A client whose seat has been taken over is sent away.
    expect outbox.is_last == (places[other] is not none and @place_of(other) is none)
    if outbox.is_last { @reconnect(other) }
  }
}

fn World.wait(edit self) {
  tasks.limit_waits(wait_seconds * 1s + 1ms, () => {
    _ = tasks.all(clocks.enforce, computers.play)
  })

  for edit bench in @benches {
    for _ in 0..wait_seconds { bench.tick() }
  }

  for client in @clients { _ = hear(client) }
}

// Each client is asked whose turn it is, which also shows whose seat it has.
fn World.compare(self) {
  for person, client in @clients {
    place = @place_of(person)
    expect shared_state.read(Shared, state => state.is_seated(client)) == (place is not none)
    bench = @benches[Int(place else continue)]
    expect is_accepted(client, :board) == bench.is_playing()
    if not bench.is_playing() { continue }
    expect hear(client).text.ends_with(
      if bench.chair_of(person) == bench.chair_of_mover() {
        "Your turn, {bench.mover()}: plant, swing or pass. You have {bench.seconds_left} seconds.\n"
      } else {
        "Waiting for {bench.mover()}.\n"
      }
    )
  }
}

fn run_events(events: [Event]) {
  with Shared = lobby.new(turn_seconds * 1s), Backlogs = clocks.new_backlogs() {
    var world = World {
      clients: List.filled_by(people, _ => connect()),
      keys: List.filled(people, "no-key"),
      benches: [Bench {}, Bench {}],
    }

    for event in events {
      match event {
        :deed(person, deed) => world.act(person, deed)
        :wait => world.wait()
      }

      world.compare()
    }
  }
}

// The barn's two players have the same names as two of the three in the shed.
const two_games: List<Event> = [
  :deed(0, :join(:shed, 0)),
  :deed(1, :join(:shed, 1)),
  :deed(2, :join(:shed, 2)),
  :deed(3, :join(:barn, 0)),
  :deed(4, :join(:barn, 1)),
  :deed(0, :start),
  :deed(3, :start),
]

test "the lobby agrees with a plain model, starting from empty rooms" (events: Events) {
  run_events(events)
}

test "the lobby agrees with a plain model, starting from two games" (events: Events) {
  run_events(two_games + events)
}

test "the lobby agrees with a plain model when any key is tried in any room" {
  (place, key_of) = (each(Place.all), each(0..people))
  theft: List<Event> = [:deed(2, :hang_up), :wait, :deed(2, :rejoin(place, key_of))]
  run_events(two_games + theft + List<Event>.filled(3, :wait))
}

test "the lobby agrees with a plain model, whenever a player is cut off or briefly back" {
  person = each(0..3)
  waits = List<Event>.filled(16, :wait)
  cut_off: List<Event> = [:deed(person, :hang_up)]
  back: List<Event> = [:deed(person, :rejoin(:shed, person))]
  run_events(
    two_games + waits[..each(0, 3, 5)] + cut_off + waits[..each(0, 3, 8)] + back + cut_off + waits
  )
}

test "the lobby agrees with a plain model on a game with nobody connected" {
  (last, how) = (each(0..3), each<Deed>(:leave, :hang_up))
  first = (last + 1) % 3
  desertion: List<Event> = [
    :deed(first, :hang_up),
    :deed((last + 2) % 3, :hang_up),
    :deed(last, how),
  ]
  waits = List<Event>.filled(each(2, 5, 8), :wait)
  run_events(
    two_games
      + desertion
      + waits
      + [:deed(last, :join(:shed, last)), :deed(first, :rejoin(:shed, first))]
  )
}

test "the lobby agrees with a plain model while two games run out on the clock" {
  run_events(two_games + [:deed(1, :hang_up)] + List<Event>.filled(64, :wait) + [:deed(0, :start)])
}

test "the lobby agrees with a plain model on the next game's order, whoever drops out of this one" {
  seated = List<Event>.filled_by(each(3, 4), person => :deed(person, :join(:shed, person)))
  (dropout, how) = (each(0..seated.size), each<Deed>(:leave, :hang_up))
  start: Event = :deed((dropout + 1) % seated.size, :start)
  whole_game = List<Event>.filled(12 * seated.size * turn_seconds / wait_seconds, :wait)
  run_events(seated + [start, :deed(dropout, how)] + whole_game + [start] + whole_game[..8])
}

// The shed has two people and two computer players, and the barn has one and two.
const mixed_rooms: List<Event> = [
  :deed(0, :join(:shed, 0)),
  :deed(0, :bot(2)),
  :deed(1, :join(:shed, 1)),
  :deed(1, :bot(3)),
  :deed(2, :join(:barn, 2)),
  :deed(2, :bot(0)),
  :deed(2, :bot(1)),
]

const mixed_games: List<Event> = mixed_rooms + [:deed(0, :start), :deed(2, :start)]

// These are refused unless the room has closed, or has dropped that computer player.
const newcomers: List<Event> = [:deed(3, :join(:shed, 2)), :deed(4, :join(:barn, 0))]

test "the lobby agrees with a plain model, starting from rooms with computer players" (
  events: Events,
) {
  run_events(each(mixed_rooms, mixed_games) + events + newcomers)
}

test "the lobby agrees with a plain model, however computer players are left alone" {
  exits: List<Event> = [
    :deed(0, each<Deed>(:leave, :hang_up)),
    :deed(1, each<Deed>(:leave, :hang_up)),
    :deed(2, each<Deed>(:leave, :hang_up)),
  ]
  waits = List<Event>.filled(each(0, 3, 8), :wait)
  run_events(each(mixed_rooms, mixed_games) + exits + waits + newcomers)
}

test "the lobby agrees with a plain model when a game with computer players ends on the clock" {
  passes = List<Event>.filled(11, :deed(2, :pass))
  last_turn: List<Event> = [each<Event>(:deed(2, :hang_up), :wait), :wait, :wait, :wait]
  run_events(mixed_games + passes + last_turn + newcomers + [:deed(2, :start)])
}

// Everyone tries to skip, and then to pass, whichever room they're in.
const hurry: List<Event> = List<Event>.filled_by(people, person => :deed(person, :skip))
  + List<Event>.filled_by(people, person => :deed(person, :pass))

test "the lobby agrees with a plain model on skips, whoever is cut off and for however long" {
  (games, person) = (each(two_games, mixed_games), each(0..3))
  cut_off: List<Event> = [:deed(person, :hang_up)]
  back: List<Event> = [:deed(person, :rejoin(:shed, person))]
  waits = List<Event>.filled(each(0..4), :wait)
  run_events(
    games + cut_off + waits + hurry + each([], back, back + cut_off) + hurry + waits + hurry + back
  )
}
