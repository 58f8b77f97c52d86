import ./fixtures { orchard_7, plant }

type Few = Int where 0 <= it < 4
type Action = join(Few) | rejoin(Few) | start | plant(Few) | pass | skip | look | leave | hang_up
type Step = act(who: Few, action: Action) | let_time_run_out

// The first two overlap, and the last is in a line.
const stances: List<Text> = ["e3 g5 h1", "f1 f2 h2", "d6 e8 f6", "a1 b1 c1"]

// The clients of one room, as four people's terminals would see them.
type Crowd { clients: List<ClientId>, keys: List<Text> = List.filled(4, "none") }

fn Crowd.request(self, action: Action) -> Command? {
  match action {
    :join(name) => :join("shed", "p{name}")
    :rejoin(who) => :rejoin("shed", @keys[who])
    :start => :in_room(:start(7, orchard_7))
    :plant(choice) => :in_room(:play(plant(stances[choice])))
    :pass => :in_room(:play(:pass))
    :skip => :in_room(:skip)
    :look => :in_room(:board)
    :leave => :leave
    :hang_up => none
  }
}

fn Crowd.act(edit self, edit lobby: Lobby, who: Few, action: Action) {
  var tx = Tx.for_test()
  if @request(action) is some(request) {
    var draft = copy lobby
    draft.run(edit tx, @clients[who], request) catch _ { return }
    lobby = draft
  } else {
    lobby.disconnect(edit tx, @clients[who])
    @clients[who] = lobby.connect()
  }

  output = lobby.take_output(@clients[who])
  if output.text.cut_text("rejoin shed ").1 is some(rest) { @keys[who] = rest[..32] }
}

fn Lobby.has_game(self) -> Bool {
  @rooms.any((_, room) => room.is_overdue(MonotonicTime.distant_future()))
}

// A panic here would leave a room stuck, or a seat held by nobody.
test "whatever players do, the clock ends their game and the room closes behind them" (
  steps: List<Step>,
) {
  var lobby = Lobby { turn_time: 1m }, tx = Tx.for_test()
  var crowd = Crowd { clients: List.filled_by(4, _ => lobby.connect()) }
  for who in 0..3 { crowd.act(edit lobby, who, :join(who)) }
  crowd.act(edit lobby, 0, :start)
  for step in steps {
    match step {
      :act(who, action) => {
        // Someone whose connection was closed opens another.
        if lobby.take_output(crowd.clients[who]).is_last { crowd.act(edit lobby, who, :hang_up) }
        crowd.act(edit lobby, who, action)
      }
      :let_time_run_out => {
        _ = tasks.sleep(1m)
        lobby.enforce_clock(edit tx, "shed", Clock.monotonic())
      }
    }

    is_anyone_seated = crowd.clients.any(client => lobby.is_seated(client))
    expect lobby.rooms.has("shed") == (is_anyone_seated or lobby.has_game())
    expect lobby.deserted_games == if lobby.has_game() and not is_anyone_seated { 1 } else { 0 }
  }

  for _ in 0..4 * 12 {
    _ = tasks.sleep(1m)
    lobby.enforce_clock(edit tx, "shed", Clock.monotonic())
  }

  expect not lobby.has_game() and lobby.deserted_games == 0
  for client in crowd.clients { lobby.disconnect(edit tx, client) }
  expect lobby.rooms.is_empty() and lobby.clients.is_empty()
}

// These can't end a game of four, even if the third player leaves and the clock unseats another.
type Interlude =
  | plant(who: Few, Few)
  | pass(who: Few)
  | skip(who: Few)
  | hang_up(who: Few)
  | third_leaves

type Interludes = List<Interlude> where it.size <= 8

fn Crowd.carry_on(edit self, edit lobby: Lobby, interludes: Interludes) {
  for interlude in interludes {
    match interlude {
      :plant(who, choice) => @act(edit lobby, who, :plant(choice))
      :pass(who) => @act(edit lobby, who, :pass)
      :skip(who) => @act(edit lobby, who, :skip)
      :hang_up(who) => @act(edit lobby, who, :hang_up)
      :third_leaves => @act(edit lobby, 2, :leave)
    }
  }
}

test "a key gets a seat, ladder and basket back for a full turn time, whoever else is cut off" (
  earlier: Interludes,
  later: Interludes,
) {
  var lobby = Lobby { turn_time: 1m }, tx = Tx.for_test()
  var crowd = Crowd { clients: List.filled_by(4, _ => lobby.connect()) }
  for who in 0..4 { crowd.act(edit lobby, who, :join(who)) }
  crowd.act(edit lobby, 0, :start)
  crowd.act(edit lobby, 0, :plant(0))
  crowd.carry_on(edit lobby, earlier.filter(one => one is not (:plant(0, _) | :hang_up(0))))

  _ = tasks.sleep(each(0s, 59s))
  crowd.act(edit lobby, 0, :hang_up)
  crowd.carry_on(edit lobby, later)
  if each(false, true) {
    crowd.carry_on(edit lobby, [:hang_up(1), :hang_up(2), :hang_up(3)])
  }

  for _ in 0..60 {
    lobby.enforce_clock(edit tx, "shed", Clock.monotonic())
    _ = tasks.sleep(1s)
  }

  expect lobby.run(edit tx, crowd.clients[0], :rejoin("shed", crowd.keys[0])) succeeds
  expect lobby.take_output(crowd.clients[0]).text.contains("p0 has 1 fruit; ladder 1 at e3 h1 g5")
}

test "a key works for a full turn time, however the others hurry the game on" {
  var lobby = Lobby { turn_time: 1m }
  var crowd = Crowd { clients: List.filled_by(4, _ => lobby.connect()) }
  players = each(2..=4)
  for who in 0..players { crowd.act(edit lobby, who, :join(who)) }
  crowd.act(edit lobby, 0, :start)
  if each(false, true) { crowd.act(edit lobby, 0, :pass) }
  crowd.act(edit lobby, 0, :hang_up)

  (time_away, is_seat_kept) = each((0s, true), (1m - 1ms, true), (1m, false))
  _ = tasks.sleep(time_away)
  for _ in 0..3 {
    for who in 1..players { crowd.carry_on(edit lobby, [:skip(who), :pass(who)]) }
  }

  crowd.act(edit lobby, 0, :rejoin(0))
  expect lobby.is_seated(crowd.clients[0]) == is_seat_kept
}

type Seconds = Int where 0 <= it <= 40
type Haste = hurry | wait(Seconds) | come_and_go | other_hangs_up
type Hastes = List<Haste> where it.size <= 12

test "in the turn time after I'm cut off, at most one of my turns is skipped" (hastes: Hastes) {
  var lobby = Lobby { turn_time: 1m }, tx = Tx.for_test()
  var crowd = Crowd { clients: List.filled_by(4, _ => lobby.connect()) }
  for who in 0..each(2..=4) { crowd.act(edit lobby, who, :join(who)) }
  crowd.act(edit lobby, 0, :start)
  crowd.act(edit lobby, 0, :hang_up)

  var cut_off_at = Clock.monotonic(), skips = 0
  for haste in hastes {
    match haste {
      :hurry => {
        for who in 1..4 { crowd.act(edit lobby, who, :pass) }
        lobby.run(edit tx, crowd.clients[1], :in_room(:skip)) catch _ { continue }
        heard = lobby.take_output(crowd.clients[1]).text
        if Clock.monotonic() - cut_off_at < 1m { skips += heard.count("p1 skips p0.") }
        expect skips <= 1
      }
      :wait(seconds) => {
        _ = tasks.sleep(seconds * 1s)
        lobby.enforce_clock(edit tx, "shed", Clock.monotonic())
      }
      :come_and_go => {
        crowd.act(edit lobby, 0, :rejoin(0))
        crowd.act(edit lobby, 0, :hang_up)
        (cut_off_at, skips) = (Clock.monotonic(), 0)
      }
      :other_hangs_up => crowd.act(edit lobby, 2, :hang_up)
    }
  }
}

test "a client that has been told its last can do nothing more" (action: Action) {
  var lobby = Lobby { turn_time: 1m }, tx = Tx.for_test()
  var crowd = Crowd { clients: List.filled_by(4, _ => lobby.connect()) }
  for who in 0..3 { crowd.act(edit lobby, who, :join(who)) }
  if each(false, true) { crowd.act(edit lobby, 0, :start) }

  // It quits, loses its seat to another connection, or falls too far behind.
  client = crowd.clients[0]
  match each(0..3) {
    0 => lobby.run(edit tx, client, :quit)
    1 => crowd.act(edit lobby, 3, :rejoin(0))
    else => lobby.tell(edit tx, client, "x".repeat(max_outbox_size))
  }

  before = copy lobby
  lobby.run(edit tx, client, crowd.request(action) else return) catch _ { return }
  expect lobby.rooms.at("shed") == before.rooms.at("shed")
  for other in crowd.clients { expect lobby.clients.at(other) == before.clients.at(other) }
}

test "a silent player's seat is settled, whatever is done just as their time runs out" {
  var lobby = Lobby { turn_time: 1m }, tx = Tx.for_test()
  var crowd = Crowd { clients: List.filled_by(4, _ => lobby.connect()) }
  for who in 0..3 { crowd.act(edit lobby, who, :join(who)) }
  _ = tasks.sleep(30m)
  (silent, now) = (crowd.clients[0], Clock.monotonic())
  expect lobby.silent_clients(now).has(silent)

  // Any of these can come between finding a silent player and dismissing them.
  (who, action, is_dismissed) = each<(Few, Action, Bool)>(
    (1, :look, true),
    (1, :start, false),
    (0, :hang_up, false),
    (0, :leave, false),
    (3, :rejoin(0), false),
  )
  crowd.act(edit lobby, who, action)
  lobby.dismiss_if_silent(edit tx, silent, now)
  expect lobby.take_output(crowd.clients[0]).text.contains(silence_goodbye) == is_dismissed
  if not is_dismissed { return }

  // Their connection is still open.
  crowd.act(edit lobby, 1, :start)
  expect lobby.has_game() and lobby.rooms.at("shed").names() == "p2, p1"
}

// Returns the search that the computer player needs.
fn Crowd.reach_computer_turn(edit self, edit lobby: Lobby) -> (Game, Level) {
  var tx = Tx.for_test()
  @act(edit lobby, 0, :join(0))
  lobby.run(edit tx, @clients[0], :in_room(:bot("robo", :hard)))
  @act(edit lobby, 1, :join(1))
  @act(edit lobby, 0, :start)
  @act(edit lobby, 0, :pass)
  lobby.computer_turn("shed") else panic("it's robo's turn")
}

test "a slow search isn't ended by the clock or a skip, and doesn't hold up a key" {
  var lobby = Lobby { turn_time: 1m }, tx = Tx.for_test()
  var crowd = Crowd { clients: List.filled_by(4, _ => lobby.connect()) }
  (game, level) = crowd.reach_computer_turn(edit lobby)
  expect lobby.next_awaiting_computer() == "shed"
  crowd.act(edit lobby, 1, :hang_up)
  _ = tasks.sleep(2m)
  lobby.enforce_clock(edit tx, "shed", Clock.monotonic())
  crowd.act(edit lobby, 0, :skip)

  client = crowd.clients[1]
  lobby.run(edit tx, client, :rejoin("shed", crowd.keys[1]))
  expect lobby.must_wait_for_computer(client) and lobby.next_awaiting_computer() is none
  lobby.play_computer(edit tx, "shed", strategy.decide(game, level))
  expect not lobby.must_wait_for_computer(client)
  heard = lobby.take_output(client).text
  expect heard.contains("robo plants ") and not heard.contains("Waiting for")
  expect heard.ends_with("Your turn, p1: plant, swing or pass. You have 60 seconds.\n")
}

test "a search for another turn or level makes no move" {
  var lobby = Lobby { turn_time: 1m }, tx = Tx.for_test()
  var crowd = Crowd { clients: List.filled_by(4, _ => lobby.connect()) }
  (game, level) = crowd.reach_computer_turn(edit lobby)
  var later = copy game
  later.play(game.mover(), :pass)
  before = copy lobby.rooms.at("shed")
  for decision in [strategy.decide(later, level), strategy.decide(game, :easy)] {
    lobby.play_computer(edit tx, "shed", decision)
  }

  expect lobby.rooms.at("shed") == before
}

test "a waiting client is woken at once by a message of any size" {
  size = each(0, 100, 2000, max_outbox_size)
  with Shared = new(1m) {
    client = shared_state.change(Shared, (state, _) => state.connect())
    began = Clock.monotonic()
    _ = tasks.all(
      () => output_signal(client)
        .wait_until(1m, () => shared_state.read(Shared, state => state.has_output(client))),
      () => {
        _ = tasks.sleep(1s)
        shared_state.change(Shared, (state, tx) => state.tell(edit tx, client, "x".repeat(size)))
      },
    )

    expect Clock.monotonic() - began == 1s
  }
}

test "a client that never reads is cut off before its outbox grows large" {
  var lobby = Lobby { turn_time: 1m }, tx = Tx.for_test()
  client = lobby.connect()
  for _ in 0..100 { lobby.tell(edit tx, client, "x".repeat(1000)) }
  outbox = lobby.take_output(client)
  expect outbox.is_last and outbox.text.ends_with("x\nYou fell too far behind.\n")
  expect outbox.text.size < max_outbox_size + 100
}

test "a long list of rooms is sorted, and cut short" {
  var lobby = Lobby { turn_time: 1m }, tx = Tx.for_test()
  for i in reverse 0..53 {
    client = lobby.connect()
    lobby.run(edit tx, client, :join("room{i.zero_pad(2)}", "ann"))
  }

  expect lobby.list_rooms().ends_with("  room49: ann\n  and 3 more")
}
