# Three Legs in the Orchard

This is a server for a board game that two to four players, people or computers, play by typing lines over TCP. Each ladder stands on three points of a sloping grid, and picks the ripe fruit inside its triangle. On your turn you plant a ladder, swing one of its legs to a new point, or pass. Ladders can't overlap, and a thin or steep one can't reach the high branches. The fullest basket after 12 rounds wins. [src/rules.txt](src/rules.txt) has all the rules of play, on one page.

## Running the server

    stet build
    tmp/main --listen 127.0.0.1:7300

A player has three minutes for a move, which an option such as `--turn-time 90s` changes. Games are kept in memory, and end when the server stops.

**The server is for a network whose users trust each other.** Nothing is encrypted, so the keys to players' seats can be read in transit. There's no rate limit or quota, and a stranger can disrupt a room that has no game.

## Your first game

In another terminal, connect with any line-by-line client, such as `nc 127.0.0.1 7300`. Then type these lines, to play against the computer.

| You type | What happens |
|-|-|
| `join shed ann` | You open a room called shed, and sit down as ann. |
| `bot robo` | A computer player called robo sits down with you. |
| `start 7` | A game starts in orchard 7. A plain `start` picks an orchard at random. |
| `test plant e3 g5 h1` | You're warned that this ladder would be steep, so the high fruit is out of reach. |
| `plant e3 g5 h1` | You plant it anyway, and pick 1 fruit. Robo passes, moves first in round 2, and picks 6. |
| `swing h1 h2` | Your ladder is now firm, and picks the 6 high fruit at f3. You move first in round 3. |
| `hint` | The server suggests `plant g9 i5 l9`. |

This is part of the board that you see before the swing:

        a    b    c    d    e    f    g    h    i    j    k    l
    8|  7    8    8    7   [6]   @    4    @    1    2  (2@-)  5  |8
     |                   ~~~~                                     |
    7|  6    7    @  ~~6~~~~@~   5    4    2    1    2    4    #  |7
     |           ~~~~~~~~~~~~~                                    |
    6|  5   [6]~~~#~~~~6~~~~5~~  4    @    4    @    3    @    6  |6
     |            ~~~~~~~~~~~~~~                                  |
    5|  4    @    5    5~~~~@~~~ #   [5]   5    6    6    6    7  |5
     |                      ~~~~~   :::                           |
    4|  3    3    4    4    4   [5]:::5:   @    #    @    7    7  |4
     |                         :::::::::                          |
    3|  2    #    3    @   [3]:(-@6)::4::  4    @    5    6    6  |3
     |                          ::::::::::                        |
    2|  1    @    1    2    @    3  (-@3): 3    4    4    4    5  |2
     |                                  :::                       |
    1|  0    0    0    1    #    1    #   [2]   3    3    3    4  |1

Your ladder is shaded with `:`, and robo's with `~`. A digit is the ground's height, `[3]` is a ladder's foot, `#` is a rock and `@` is a tree. `(2@-)` is a tree with 2 ripe fruit on its low branches, and `(-@6)` has 6 on its high ones. `schedule` shows when every crop ripens, `quit` disconnects you, and `help` lists the other commands. A refusal begins with `No:`.

## Computer players and hints

Between games, anyone in a room can seat a computer player with `bot NAME`, or remove one with `drop NAME`. It counts toward the two to four players, and stays for the next game. It moves as soon as its turn comes, and makes the move that leaves the most unpicked fruit in reach of its ladders.

A computer player is easy unless you type `bot NAME hard`. An easy one counts only ripe fruit. A hard one counts ripe fruit twice, and unripe fruit once. On your turn, `hint` tells only you the move that a hard one would make, and what `test` says of it.

## Playing with friends

Each friend connects and joins your room under a name of their own, as in `join shed bo`. Anyone in the room may then type `start`, and nobody can join during the game. A player who runs out of time passes, and their ladders still pick.

When you join, you're given a key. If you're cut off during a game, connect again and type `rejoin ROOM KEY`. Your seat is kept until the game ends, or until you've been cut off for the whole of one of your turns. Even with nobody connected, the game goes on by the clock.

The others don't have to wait for a player who's cut off. Any of them can type `skip`, which ends that turn as if its time had run out. But until a full turn time after the player was last cut off, only one of their turns can be skipped, and that skip never takes their seat.

## Limits

- A room closes, with its computer players and any game, when its last person loses their seat.
- In a room with no game, you lose your seat and are disconnected if you send no line for 30 minutes.
- The server keeps at most 1,000 games that have nobody connected. While it has that many, another game that loses its last connection closes at once. A game stops counting when someone rejoins it or it ends.
- A server that's full turns away every new connection, even that of a player who wants to rejoin.
- If your network dies without closing the connection, you count as cut off 60 to 75 seconds after your machine first fails to acknowledge something. When nothing is being sent, the server probes your machine, and notices within 75 seconds of losing it. A message that's sent in that time starts the count again, so the longest is about two and a half minutes. Your machine answers by itself, so thinking never gets you cut off.

### On a busy server

A move or a `rejoin` that reaches the server at least a second before the deadline counts, however late it's answered. In a room with only people, the answer comes within a second, and a turn ends within 2 seconds after its deadline. No turn runs out early. These times hold for up to 2,000 games between people, beside 1,000 with three hard computer players each. Rooms with computer players may then be slow.

These were the longest delays at that load, on four cores:

| When, in every room at once | Rooms with only people | Rooms with computer players |
|-|-|-|
| someone moves | answered in 0.2 s | answered in about 3 s |
| a turn runs out | ended 1 s late | the next person's turn began about 4 s late |

Your lines are run in order, so a move waits for your own earlier hints, even if that takes over a second or ends the turn late. When all 3,000 rooms sent a hint and a move at once, people waited up to 3.5 seconds, and every move counted. The clock doesn't wait for a line that's behind 32 unanswered ones, or for a client that has left 16 KB of replies untaken.

## What is proved

`stet prove` shows that these hold for every game that could be played.

- **Ladders stand properly.** They never overlap, and they're never refused just for touching. Their feet are on grass, at most 5 steps apart and never in a straight line.
- **You get exactly the fruit that you've earned.** That's the ripe fruit inside your ladders, apart from what's too high for a thin or steep one. Fruit on an edge stays on the tree, and no rounding decides where an edge is. The schedule never changes, nobody takes fruit from your basket, and the fullest basket still in the game wins.
- **Your moves are yours.** On your turn, any move that the rules allow is accepted, and does what you asked. Nobody else can move your ladders, and a refused move changes nothing. `test` accepts the same plants and swings without making them.
- **Turns are fair.** Everyone still playing has one turn in each round, and the first move passes round the table, from round to round and from game to game. A game lasts 12 rounds, unless only one player or no person is left.
- **You get your full time.** Nothing that anyone does moves a turn's deadline, and nobody can skip you while you're connected. If you're connected when your time runs out, you only pass.
- **A room keeps your seat while you're cut off,** for as long as "Playing with friends" says, however the others hurry the game on. Rejoining changes nothing but who has that seat. Your key is random, and joining doesn't log it or tell it to anyone else.
- **Seats don't get mixed up.** A room has at most four players, with different names. Leaving resigns only the leaver, `drop` never removes a person, and no key gets a computer player's seat. Nobody counts as silent during a game, or before their 30 minutes are up.
- **Computer players play by the rules.** Their search always ends with an allowed move, and no allowed move is worth more at their level. A room that begins to wait for one is always queued for its search, and a search that crashes is tried again. Its move is only played in the position that it was found for.
- **A hint is up to date.** It's only shown if the game is still the same once its search has ended.
- **Nothing that you type can crash the rules,** a room, or the code that turns a line into a command.

## What is only tested

`stet test --scripts` checks the rest, on a simulated network and on real sockets.

- Tests check that a line is read as the right command, that it reaches the right room, and that messages stay in that room. src/seating.tests compares the lobby with a plain model.
- Everything that players are shown is only tested, including the board, forecasts, refusals, and that a hint names a hard computer player's move. So is which move wins a tie.
- Tests check that `rejoin` gives the right seat for a key and doesn't show that key to the others. They also check that games with nobody connected are kept up to the limit, and that empty rooms close.
- That the queue of waiting rooms gets served, so that a computer player really moves, is only tested.
- All timing is only tested: that the clocks are checked each second, that silent players are disconnected, and that neither the clock nor a skip overtakes a line that came in time. test/speed.stet and test/crowd.stet time a busy server.
- Connections are tested with clients that send rubbish or a web request, vanish or stop reading. `slow/dead_network.py tmp/main` times how soon a dead network is noticed. It takes three minutes, so `stet test` doesn't run it.
- Tests check that laying out an orchard finishes, and that a game gets the orchard that was asked for. That every crop can be picked is checked as each orchard is made.

## Where things are

A line goes through these files in src/, from top to bottom.

| File | Its job |
|-|-|
| talk.stet | It serves one connection. |
| command.stet, dispatch.stet | They read a line as a command, and carry it out. |
| lobby.stet | It holds the clients and rooms that all connections share. |
| room.stet, seat_key.stet | They seat the players of one game, and guard their keys. |
| game.stet, footing.stet, geometry.stet | They have the rules of play. |
| view.stet | It words what players see. |

Beside them, clocks.stet ends the turns that run out, and says who may wait for whom. strategy.stet chooses the computer's moves, computers.stet runs those searches on helper threads, and layout.stet makes the orchards.

A file that ends in `_terms` defines the words that a module's claims use, and one that ends in `_proofs` has the reasoning. A module's tests are beside it, and src/scenes/ tests the whole server, with a file for each subject. [NOTES.md](NOTES.md) has the rules that must always hold, and the finer points.
