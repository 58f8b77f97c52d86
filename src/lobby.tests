import ./clocks { Backlogs }
import ./command { Command }
import ./dispatch
import ./fixtures { connect, hang_up, hear, plant }

with Shared = new(1m), Backlogs = clocks.new_backlogs()

type Few = Int where 0 <= it < 4
type Action = join(Few) | rejoin(Few) | start | plant(Few) | pass | skip | look | leave | hang_up
type Step = act(who: Few, action: Action) | let_time_run_out

// The first two overlap, and the last is in a line.
const stances: List<Text> = ["e3 g5 h1", "f1 f2 h2", "d6 e8 f6", "a1 b1 c1"]

// The clients of one room, as four people's terminals would see them.
type Crowd { clients: List<ClientId>, keys: List<Text> = List.filled(4, "none") }

// The first few of them sit down. They have no sockets, so a skip never has a key to wait for.
fn Crowd.new(seated: Int) -> Crowd {
  Backlogs.note_keys_read(MonotonicTime.distant_future())
  var crowd = Crowd { clients: List.filled_by(4, _ => connect()) }
  for who in 0..seated { crowd.act(who, :join(who)) }
  crowd
}

fn Crowd.request(self, action: Action) -> Command? {
  match action {
    :join(name) => :join("shed", "p{name}")
    :rejoin(who) => :rejoin("shed", @keys[who])
    :start => :start(7)
    :plant(choice) => :play(plant(stances[choice]))
    :pass => :play(:pass)
    :skip => :skip
    :look => :board
    :leave => :leave
    :hang_up => none
  }
}

// An action that's refused does nothing.
fn Crowd.act(edit self, who: Few, action: Action) {
  if @request(action) is some(request) {
    dispatch.run(@clients[who], request) catch _ { return }
  } else {
    hang_up(@clients[who])
    @clients[who] = connect()
  }

  output = hear(@clients[who])
  if output.text.cut_text("rejoin shed ").1 is some(rest) { @keys[who] = rest[..32] }
}

fn flood(client: ClientId, size: Size) {
  shared_state.change(Shared, (state, tx) => state.tell(edit tx, client, "x".repeat(size)))
}

fn check_clock() {
  now = Clock.monotonic()
  shared_state.change(Shared, (state, tx) => state.enforce_clock(edit tx, "shed", now))
}

fn snapshot() -> Lobby { shared_state.read(Shared, state => state) }

fn Lobby.has_game(self) -> Bool {
  @rooms.any((_, room) => room.is_overdue(MonotonicTime.distant_future()))
}

// A panic here would leave a room stuck, or a seat held by nobody.
test "whatever players do, the clock ends their game and the room closes behind them" (
  steps: List<Step>,
) {
  var crowd = Crowd.new(seated: 3)
  crowd.act(0, :start)
  for step in steps {
    match step {
      :act(who, action) => {
        // Someone whose connection was closed opens another.
        if hear(crowd.clients[who]).is_last { crowd.act(who, :hang_up) }
        crowd.act(who, action)
      }
      :let_time_run_out => {
        _ = tasks.sleep(1m)
        check_clock()
      }
    }

    lobby = snapshot()
    is_anyone_seated = crowd.clients.any(client => lobby.is_seated(client))
    expect lobby.rooms.has("shed") == (is_anyone_seated or lobby.has_game())
    expect lobby.deserted_games == if lobby.has_game() and not is_anyone_seated { 1 } else { 0 }
  }

  for _ in 0..4 * 12 {
    _ = tasks.sleep(1m)
    check_clock()
  }

  expect not snapshot().has_game() and snapshot().deserted_games == 0
  for client in crowd.clients { hang_up(client) }
  expect snapshot().rooms.is_empty() and snapshot().clients.is_empty()
}

// These can't end a game of four, even if the third player leaves and the clock unseats another.
type Interlude = Action where it is :plant(_) | :pass | :skip | :hang_up | :leave
type Interludes = List<(Few, Interlude)> where it.size <= 8

fn Crowd.carry_on(edit self, interludes: Interludes) {
  for (who, action) in interludes {
    @act(if action is :leave { 2 } else { who }, action)
  }
}

test "a key gets a seat, ladder and basket back for a full turn time, whoever else is cut off" (
  earlier: Interludes,
  later: Interludes,
) {
  var crowd = Crowd.new(seated: 4)
  crowd.act(0, :start)
  crowd.act(0, :plant(0))
  crowd.carry_on(earlier.filter(one => one is not (0, :plant(_) | :hang_up)))

  _ = tasks.sleep(each(0s, 59s))
  crowd.act(0, :hang_up)
  crowd.carry_on(later)
  if each(false, true) {
    for who in 1..4 { crowd.act(who, :hang_up) }
  }

  for _ in 0..60 {
    check_clock()
    _ = tasks.sleep(1s)
  }

  expect dispatch.run(crowd.clients[0], :rejoin("shed", crowd.keys[0])) succeeds
  expect hear(crowd.clients[0]).text.contains("p0 has 1 fruit; ladder 1 at e3 h1 g5")
}

test "a key works for a full turn time, however the others hurry the game on" {
  players = each(2..=4)
  var crowd = Crowd.new(seated: players)
  crowd.act(0, :start)
  if each(false, true) { crowd.act(0, :pass) }
  crowd.act(0, :hang_up)

  (time_away, is_seat_kept) = each((0s, true), (1m - 1ms, true), (1m, false))
  _ = tasks.sleep(time_away)
  for _ in 0..3 {
    for who in 1..players {
      crowd.act(who, :skip)
      crowd.act(who, :pass)
    }
  }

  crowd.act(0, :rejoin(0))
  expect snapshot().is_seated(crowd.clients[0]) == is_seat_kept
}

type Seconds = Int where 0 <= it <= 40
type Haste = hurry | wait(Seconds) | come_and_go | other_hangs_up
type Hastes = List<Haste> where it.size <= 12

test "in the turn time after I'm cut off, at most one of my turns is skipped" (hastes: Hastes) {
  var crowd = Crowd.new(seated: each(2..=4))
  crowd.act(0, :start)
  crowd.act(0, :hang_up)

  var cut_off_at = Clock.monotonic(), skips = 0
  for haste in hastes {
    match haste {
      :hurry => {
        for who in 1..4 { crowd.act(who, :pass) }
        dispatch.run(crowd.clients[1], :skip) catch _ { continue }
        heard = hear(crowd.clients[1]).text
        if Clock.monotonic() - cut_off_at < 1m { skips += heard.count("p1 skips p0.") }
        expect skips <= 1
      }
      :wait(seconds) => {
        _ = tasks.sleep(seconds * 1s)
        check_clock()
      }
      :come_and_go => {
        crowd.act(0, :rejoin(0))
        crowd.act(0, :hang_up)
        (cut_off_at, skips) = (Clock.monotonic(), 0)
      }
      :other_hangs_up => crowd.act(2, :hang_up)
    }
  }
}

test "a client that has been told its last can do nothing more" (action: Action) {
  var crowd = Crowd.new(seated: 3)
  if each(false, true) { crowd.act(0, :start) }

  // It quits, loses its seat to another connection, or falls too far behind.
  client = crowd.clients[0]
  match each(0..3) {
    0 => dispatch.run(client, :quit)
    1 => crowd.act(3, :rejoin(0))
    else => flood(client, max_outbox_size)
  }

  before = snapshot()
  dispatch.run(client, crowd.request(action) else return) catch _ { return }
  expect snapshot().rooms.at("shed") == before.rooms.at("shed")
  for other in crowd.clients {
    expect snapshot().clients.at(other) == before.clients.at(other)
  }
}

test "a silent player's seat is settled, whatever is done just as their time runs out" {
  var crowd = Crowd.new(seated: 3)
  _ = tasks.sleep(30m)
  (silent, now) = (crowd.clients[0], Clock.monotonic())
  expect snapshot().silent_clients(now).has(silent)

  // Any of these can come between finding a silent player and dismissing them.
  (who, action, is_dismissed) = each<(Few, Action, Bool)>(
    (1, :look, true),
    (1, :start, false),
    (0, :hang_up, false),
    (0, :leave, false),
    (3, :rejoin(0), false),
  )
  crowd.act(who, action)
  shared_state.change(Shared, (state, tx) => state.dismiss_if_silent(edit tx, silent, now))
  expect hear(crowd.clients[0]).text.contains(silence_goodbye) == is_dismissed
  if not is_dismissed { return }

  // Their connection is still open.
  crowd.act(1, :start)
  expect snapshot().has_game() and snapshot().rooms.at("shed").names() == "p2, p1"
}

// Returns the search that the computer player needs.
fn Crowd.reach_computer_turn(edit self) -> (Game, Level) {
  @act(0, :join(0))
  dispatch.run(@clients[0], :bot("robo", :hard))
  @act(1, :join(1))
  @act(0, :start)
  @act(0, :pass)
  snapshot().computer_turn("shed") else panic("it's robo's turn")
}

fn next_in_queue() -> Name? {
  shared_state.change(Shared, (state, _) => state.next_awaiting_computer())
}

test "a slow search isn't ended by the clock or a skip, and doesn't hold up a key" {
  var crowd = Crowd.new(seated: 0)
  (game, level) = crowd.reach_computer_turn()
  expect next_in_queue() == "shed"
  crowd.act(1, :hang_up)
  _ = tasks.sleep(2m)
  check_clock()

  // A typed skip would wait for the search, so this one goes straight to the room.
  var room = copy snapshot().rooms.at("shed"), notices = List<Notice>()
  expect room.skip(edit notices, crowd.clients[0]) fails :still_connected("robo")

  client = crowd.clients[1]
  dispatch.run(client, :rejoin("shed", crowd.keys[1]))
  expect snapshot().must_wait_for_computer(client) and next_in_queue() is none
  decision = strategy.decide(game, level)
  shared_state.change(Shared, (state, tx) => state.play_computer(edit tx, "shed", decision))
  expect not snapshot().must_wait_for_computer(client)
  heard = hear(client).text
  expect heard.contains("robo plants ") and not heard.contains("Waiting for")
  expect heard.ends_with("Your turn, p1: plant, swing or pass. You have 60 seconds.\n")
}

test "a search for another turn or level makes no move" {
  var crowd = Crowd.new(seated: 0)
  (game, level) = crowd.reach_computer_turn()
  var later = copy game
  later.play(game.mover(), :pass)
  before = copy snapshot().rooms.at("shed")
  for decision in [strategy.decide(later, level), strategy.decide(game, :easy)] {
    shared_state.change(Shared, (state, tx) => state.play_computer(edit tx, "shed", decision))
  }

  expect snapshot().rooms.at("shed") == before
}

test "a waiting client is woken at once by a message of any size" {
  size = each(0, 100, 2000, max_outbox_size)
  client = connect()
  began = Clock.monotonic()
  _ = tasks.all(
    () => output_signal(client).wait_until(1m, () => snapshot().has_output(client)),
    () => {
      _ = tasks.sleep(1s)
      flood(client, size)
    },
  )

  expect Clock.monotonic() - began == 1s
}

test "a client that never reads is cut off before its outbox grows large" {
  client = connect()
  for _ in 0..100 { flood(client, 1000) }
  outbox = hear(client)
  expect outbox.is_last and outbox.text.ends_with("x\nYou fell too far behind.\n")
  expect outbox.text.size < max_outbox_size + 100
}

test "a long list of rooms is sorted, and cut short" {
  for i in reverse 0..53 {
    client = connect()
    dispatch.run(client, :join("room{i.zero_pad(2)}", "ann"))
  }

  expect snapshot().list_rooms().ends_with("  room49: ann\n  and 3 more")
}
