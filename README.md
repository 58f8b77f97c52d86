# Three Legs in the Orchard

A board game for two to four players, served over TCP. Each ladder stands on three points of a sloping grid, and picks the ripe fruit inside its triangle. The fullest basket after 12 rounds wins. [src/rules.txt](src/rules.txt) has the rules, on one page.

## Running it

    stet build
    tmp/main --listen 127.0.0.1:7300

`--turn-time 90s` changes the three minutes that a player has for a move. Games are kept in memory, and end when the server stops.

**The server is for a network whose users trust each other.** Nothing is encrypted, so keys can be read in transit. There's no rate limit or quota, and a stranger can disrupt a room that has no game. A server that's full turns away every new connection, even that of a player who wants to rejoin.

## Playing

Each player connects with any line-by-line client, such as `nc 127.0.0.1 7300` or telnet.

| Who | Types | What happens |
|-|-|-|
| Ann | `join shed ann` | opens the room "shed" |
| Bo | `join shed bo` | sits down with her |
| Ann | `start 7` | starts a game in orchard 7. A plain `start` picks one at random |
| Ann | `test plant e3 g5 h1` | warns that this stance is steep, so the high fruit is out of reach |
| Ann | `plant e3 g5 h1` | picks 1 low fruit at g2 |
| Bo | `plant d6 e8 f6` | surrounds the tree at e7, which ripens next round |
| Bo | `pass` | leads round 2, and picks 6 |
| Ann | `swing h1 h2` | firms up her ladder, and picks the 6 high fruit at f3 |

This is part of the board after the two ladders are planted:

        a    b    c    d    e    f    g    h    i    j    k    l
    8|  7    8    8    7   [6]   @    4    @    1    2  (2@-)  5  |8
     |                     ~~~                                    |
    7|  6    7    @    6  (2@4)  5    4    2    1    2    4    #  |7
     |                   ~~~~~~~                                  |
    6|  5    6    #   [6]~~~5~~~[4]   @    4    @    3    @    6  |6
     |                                                            |
    5|  4    @    5    5    @    #   [5]   5    6    6    6    7  |5
     |                              :::                           |
    4|  3    3    4    4    4    5::::5:   @    #    @    7    7  |4
     |                         :::::::::                          |
    3|  2    #    3    @   [3]:(-@6)::4::  4    @    5    6    6  |3
     |                          ::::::::::                        |
    2|  1    @    1    2    @    3  (-@3): 3    4    4    4    5  |2
     |                                  :::                       |
    1|  0    0    0    1    #    1    #   [2]   3    3    3    4  |1

A digit is the ground's height, `[3]` is a ladder's foot, `#` a rock and `@` a tree. `(2@4)` is a tree with 2 ripe fruit on its low branches and 4 on its high ones. `schedule` shows when every crop ripens, and `help` lists the other commands. A refusal begins with `No:`.

`join` gives each player a key. If you're cut off during a game, `rejoin ROOM KEY` gets your seat back, until you've missed the whole of one of your turns or the game ends. A game with nobody connected goes on by the clock. The server keeps at most 1,000 such games, and while it has that many, another game that loses its last connection closes at once. A game stops counting when someone rejoins it or it ends.

When it's the turn of a player who's cut off, any other person in the game may type `skip`. That ends the one turn at once, as if its time had run out. The player passes and still picks, or loses their seat if they've been cut off since before the turn began. But until a full turn time after they were last cut off, only one of their turns can be skipped, and that skip never takes their seat. Nobody can be skipped while they're connected.

If your network dies without closing the connection, you count as cut off once something that was sent to you has gone unacknowledged by your machine for a minute, within 15 more seconds. When nothing is being sent, the server probes your machine, and notices within 75 seconds of losing it. A message that's sent in that time starts the count again, so the longest is about two and a half minutes. Your machine answers by itself, so thinking never gets you cut off.

In a room with no game, you lose your seat and are disconnected if you send no line for 30 minutes.

### Computer players and hints

To play alone, join a room and type `bot robo`, and then `start`.

| Command | What it does |
|-|-|
| `bot NAME [easy\|hard]` | seats a computer player, which is `easy` unless you say `hard` |
| `drop NAME` | removes one |
| `hint` | on your turn, tells only you the move that `hard` would make, and what `test` says of it |

Anyone seated in a room with no game may use `bot` and `drop`. A computer player counts toward the two to four players, and stays for the next game. It moves as soon as its turn comes, and makes the move that leaves the most unpicked fruit in reach of its ladders. `easy` counts only ripe fruit. `hard` counts ripe fruit twice, and unripe fruit once. A room closes, with its computer players and any game, when its last person loses their seat.

### On a busy server

In any room, a move or `rejoin` that reaches the server at least a second before the deadline counts, however late it's answered. In a room with only people, the answer comes within a second, and a turn ends within 2 seconds after its deadline. No turn runs out early. These times hold for up to 2,000 games between people, beside 1,000 with three hard computer players each. Rooms with computer players may then be slow.

These were the longest delays at that load, on four cores:

| When, in every room at once | Rooms with only people | Rooms with computer players |
|-|-|-|
| someone moves | answered in 0.2 s | answered in about 3 s |
| a turn runs out | ended 1 s late | the next person's turn began about 4 s late |

A connection's lines are run in order, so a move that's typed straight after `hint` waits for it. When all 3,000 rooms did that at once, people waited up to 3.5 seconds, and every move counted. The clock doesn't wait for a client that floods the server or has stopped reading.

## What's proved

In a game:
- No two ladders ever share any area, however small. The overlap check is exact, so ladders that only touch are never refused for it.
- Every ladder stands on grass, with its feet at most 5 steps apart and never in a straight line.
- Whether a tree is inside, on an edge or outside is decided exactly, for every triangle on the grid.
- Only the seat whose turn it is can move, and its move is accepted exactly when the rules allow it. A pass always is. A plant needs a spare ladder, and a swing has to take a foot of just one of the mover's ladders to a new point. Both need good footing that overlaps no other ladder. A refused move changes nothing, and no move can crash or hang the rules.
- A planted ladder stands on the points that were asked for. A swing takes the foot that was named to the point that was named. No other foot of any ladder moves.
- A turn gives the mover exactly the ripe, unpicked crops that are strictly inside their ladders, except the high ones where the ladder is thin or steep. Both are measured as the rules say.
- No move or resignation changes the schedule, or takes a crop from whoever picked it.
- A basket is the total fruit of the crops that its player picked. The winners are exactly those who haven't resigned and have the most.
- Turns go round the seats in order, and leave out only those who have resigned. Each player has one turn in a round. A new round begins with the next player still in the game after whoever made the last round's first move. Unless its room closes, a game ends after round 12 or when one player is left, and no sooner.
- The search for a computer player's move, or for a hint, always ends with a move that the rules allow, and no allowed move is worth more at that level.

In a room:
- There are at most four players, with different names. During a game they're exactly the players who haven't resigned, and at least one is a person.
- A search's answer is played exactly when it's a computer player's turn, and the search was for that position and that player's level. Neither the clock nor a skip ends such a turn. That the search gets run is only tested. If no person is left, the game is dropped.
- No connection ever has a computer player's seat, whatever key it gives. `bot` is accepted exactly when a `join` with that name would be. `drop` is accepted exactly when there's no game and a computer player has that name, and removes only that player.
- A room with only computer players has no game, and counts as having nobody connected.
- `hint` is accepted exactly when a pass would be, and changes nothing.
- A person's move is accepted only from the client in the mover's seat. Leaving resigns only the leaver, and being cut off during a game doesn't resign anyone.
- `test` accepts exactly the plants and swings that the asker could make if it were their turn. Like `board`, `schedule` and `baskets`, it changes nothing.
- The order of play moves on by one from each game to the next, whoever leaves.
- Each turn gets the full time, even after a skip, and nothing that anyone does moves its deadline, rejoining included. Checking the clock ends a person's turn if the deadline has come, and otherwise changes nothing. Until that check, a late move still counts. That the check comes on time, and after any line that arrived in time, is only tested.
- A player who runs out of time passes, unless they've been cut off since before that turn began, in which case they lose their seat.
- `skip` is accepted exactly when it's the turn of another player, who's cut off, and who either hasn't been skipped since then or has been gone for a full turn time. A refused one changes nothing. It ends the turn as running out of time would, except that a player who was cut off less than a turn time ago always passes.
- While a game goes on, only the clock or a skip can take a cut-off player's seat, and nothing changes its key.
- A player has been silent for too long exactly when their room has no game, and both their last line and its last game were at least 30 minutes ago.
- No command, lost connection or check of the clock can crash a room, even while it draws the board or words a reply. Nor can a computer player's move, finding a hint or laying out an orchard.
- A person's key is 16 fresh random bytes, and joining neither logs it nor tells it to another client. The room can't read the key that it stores.
- `rejoin` hands over one seat and changes nothing else, and a refused one changes nothing. A key matches only its own text. That `rejoin` checks each seat's key properly, and doesn't show the typed key to the others, is only tested.

No line, whatever is in it, can crash the code that turns it into a command. Otherwise, the proofs stop at the room. They don't cover reading a line as the right command, taking it to the right room, or the words that come back.

## What's only tested

- The lobby: that each client has one seat and reaches its own room, that messages stay in that room, and that every room's clock is checked each second. src/seating.tests compares it with a plain model.
- That the clock and `skip` don't overtake a move or a key that arrived in time. src/main.tests freezes the server across a deadline.
- Noticing that a player is cut off, which is when `skip` starts to work on them. `slow/dead_network.py tmp/main` times that for a network that has gone. It takes three minutes, so `stet test` doesn't run it.
- Games with nobody connected: that they're kept, up to the limit, that their keys work, and that they end and free their rooms.
- Computer players and hints: that a computer player moves when its turn comes, which move wins a tie, that a hint shows `hard`'s move, and that the lobby closes a room with no person left. src/strategy.tests compares the search with trying every move.
- Speed. test/speed.stet times a hint and computer players' moves. It also times a game between people, beside a flood of hints and beside 1,000 abandoned games against computer players. test/crowd.stet times answers and turns on a busy server.
- Silence: noting when each line arrives, and unseating and disconnecting a player whose silence is too long.
- What each line is read as, and everything that players are shown: the board, the schedule, forecasts, results, the reason for a refusal, and their own key.
- Connections, with clients that send rubbish or a web request, go silent or stop reading. test/run.stet plays a hundred games at once on real sockets.
- Laying out orchards: that it finishes, and that a game gets the one that was asked for. That some stance can pick every crop is checked at run time, as each orchard is made.

## Where things are

The rules are in src/geometry.stet, src/footing.stet and src/game.stet, and src/layout.stet makes the orchards. src/strategy.stet chooses the computer's moves, and src/computers.stet runs its searches on helper threads. src/talk.stet serves a connection, src/lobby.stet and src/room.stet seat the players, src/seat_key.stet guards their keys, src/backlog.stet tells the clock whose lines are still unread, and src/view.stet words what they see. A file that ends in `_terms` defines the words that a module's claims use, and one that ends in `_proofs` has the reasoning.
