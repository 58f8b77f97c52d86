# Reviews

## 2027-01-08, at 4b553be

One bug, which only shows on a busy server.

### Bug: turns in rooms with only people end seconds late, beside rooms with computer players
- **Input:** run with `--turn-time 10s`. Open 2,000 rooms in which `ann` and `bo` join, and 500 in which `ann` joins and sends `bot r1 hard`, `bot r2 hard` and `bot r3 hard`. Everyone stays connected. Send `start 7` in every room, those with computer players first, which takes under a second. Nobody moves. At 13 s, in one of the last rooms of two people to have started, Ann sends `board` and `plant e3 g5 h1`.
- **Right answer:** by about 11 s, every room of two people has read "ann is out of time.", so her plant gets "No: it's bo's turn." Rule 10 in NOTES.md ends every turn at its deadline, with the clock checked once a second. It, README.md and the ticket let turns end late only in rooms that have computer players.
- **What it did:** in three runs of four, 900 to 1,100 of the 2,000 turns were still open at 13 s. In both runs where I tried the last rooms, Ann read "You have 0 seconds.", and her plant was accepted and picked 1 fruit, 3 seconds after her deadline.

It varies from run to run. This is how late "ann is out of time." came in the rooms of two people, with all the games started within about a second, in a shuffled order, on four cores:

| Rooms of two people | Rooms with three hard computer players | Latest | Turns over 2 s late |
|-|-|-|-|
| 4,000 | 0 | 1.3 s | 0 |
| 100 | 1,000 | 0.7 s | 0 |
| 1,000 | 300 | 3.2 s | 566 |
| 2,000 | 1,000 | 6.9 s | 1,536 |
| 4,000 | 1,000 | 8.9 s | 3,119 |

### For the owner to decide
README.md or NOTES.md allows each of these, but they could hurt a player.
1. **Should skips be able to finish a game moments after someone is cut off?** In orchard 7, Ann sends `plant e3 g5 h1`, and Bo sends `plant d6 e8 f6` and `pass`, and leads 6 to 1. He's cut off. Ann sends `swing h1 h2`, and then `pass` and `skip` 22 times over. In 3 ms she has won, 8 to 6. Bo's key gets "No: no seat in that room has that key.", and he's never told the result. The exception that keeps a skipped player's seat for a full turn time doesn't help him.
2. **Is `skip` enough for a connection that dies without closing?** A client that stays open and never answers gets the others "No: bo is still connected." The server's sockets have a keepalive of about 100 seconds, so a lost network will probably go unnoticed for much of a three-minute turn, or all of it. I couldn't drop packets here to time that.
3. **Is about 10 seconds an acceptable delay in rooms with computer players?** README.md gives about 6 for 1,000 games. With three hard computer players in each, the last turn ended 7 to 10 seconds late.

Two more are as README.md says, and the owner has accepted a trusted network. A stranger can join a room, drop its computer player and start a game. One client can use up the 1,000 places for games with nobody connected, after which the next such game is lost at once.

### What else I tried, and found right
- 200 whole games on the built server, against a separate model of the rules in exact fractions, with two to four players, both levels of computer player, skips, rejoins and resignations. They agreed on 2,680 random moves, 12,150 refusals, 1,785 hints with their ties, and every forecast of fruit in reach, basket and winner.
- Skips before and after a full turn time since the cut-off, two in a row, and the key afterward.
- Odd lines: upper case, tabs, bad UTF-8, names that are also commands or levels, 256 and 257 bytes, typos that look like web requests, real web requests, and 3,000 commands followed by a half-close.
- A full server of 14,936 connections, each in its own room, which were all freed afterward. The 1,000th and 1,001st games with nobody connected. 4,000 games on one connection.
- A flood of `bot` and `drop` in a room, which disconnected nobody. A flood of hints, beside which replies took at most 6 ms and 4,000 turns ended on time.

I didn't wait out the limits of 10 and 30 minutes on silence.

## 2027-01-08, second review, at 621d551

One more bug, which also needs a busy server. The code hasn't changed, so the bug above is still open.

### Bug: a key or a move that's sent in time is refused, when many people move at once against computer players
- **Input:** run with `--turn-time 10s`. Open 1,000 rooms in which `ann` joins and sends `bot r1 hard`, `bot r2 hard` and `bot r3 hard`, and 40 in which `ann` and `bo` join. Send `start 7` in every room at 0 s. In 20 of the 40, Bo at once closes his connection, Ann passes, and Bo opens a new one. At 8 s, send these lines in this order, which takes about 10 ms:
  1. `plant e3 g5 h1` from Ann in each of the 1,000 rooms.
  2. `plant e3 g5 h1` from Ann in each of the 20 rooms where it's still her turn.
  3. `rejoin ROOM KEY` from each Bo who was cut off.
- **Right answer:** each Bo gets his seat back. He was cut off 8 seconds ago, rule 9 in NOTES.md gives him 10, and the game only ends because he loses the seat. Each Ann's plant is accepted, since she sent it with 2 seconds left. Rule 10 and the ticket let turns end late in rooms with computer players, but never early, and these rooms have none.
- **What it did:** in five runs of five, all 20 keys got "No: no seat in that room has that key.", and Ann read "Game over: ann wins." In 15 of the other 20 rooms, Ann read "ann is out of time.", "ann passes." and then "No: it's bo's turn." Some replies took over 5 seconds.

The first review's bug comes when turns run out together, and gives a player extra time. This one comes with no turn overdue, and costs a player a turn or the game. With other loads, in three or four runs each:

| The other rooms | Keys refused, of 20 | Moves lost, of 20 |
|-|-|-|
| 1,000 of two people | 0 | 0 |
| 1,000 with three hard computer players, whose turns run out at about 7 s instead | 0 | 0 |
| 1,000 with three hard computer players, with the plants spread from 6 s to 8 s | 12 to 20 | 13 to 20 |
| 500 with three hard computer players | 0 to 18 | 5 to 20 |
| 300 with three hard computer players | 0 to 18 | 0 to 3 |
| 1,000 with one easy computer player | 14 | 9 to 11 |

The counts vary a good deal: in earlier, faster runs, the last load lost no moves. Where Bo only connected at 8 s, and sent his key in the same instant, it always worked.

### For the owner to decide
1. **Should a player whose network has gone count as connected for a quarter of an hour?** This times the first review's second question. With the default turn time, Ann sends `start 7`. Bo's socket then drops every packet (by `SO_ATTACH_FILTER`), and Ann sends `plant e3 g5 h1`. From then on she passes on her turns, and sends `skip` every 5 seconds. She got "No: bo is still connected." for **about 940 seconds, through five of his three-minute turns**. In two more games, it took 957 and 1,125 seconds to notice. NOTES.md allows this, but it's the wait that the ticket wants `skip` to end.
2. **Should the seat after a player who resigned get all of that player's leads?** Ann, Bo, Cy and Di start a game, and Ann and Bo leave. Cy then moves first, and so gets to the newly ripe fruit first, in 9 rounds of 12, and Di in 3. The rules say "The lead moves on one seat each round", which is true only if the empty seats count.

### What else I tried, and found right
- The limits on silence, in real time: 10 minutes with no seat or partway through a line, and 30 with a seat, counted from a blank line, a refused line, `leave` or the end of a game. Each came within a second. A player in a game outlasted both. 12,000 players who fell silent together were all told and disconnected on time, and their rooms closed.
- All 1,000,000 orchards. Each has 18 trees, 7 rocks and 36 crops, none took over 20 ms to start, and a server used 3 MB after a third of them.
- 4,723 boards and schedules from 150 games with resignations, against a separate drawing of the ladders, feet and ripe fruit.
- 12,000 connections using one key at once, which didn't disconnect the opponent.
- One connection flooding `hint`, `rooms` (with 8,000 to list) or whole games against computer players, beside 2,000 games. Replies took under half a second, and turns ended at most 1.2 s late.
- A shutdown during a game and partway through a line, a restart on the same port, and an old key afterward. A move followed at once by a close, odd orchard and ladder numbers, Unicode spaces, bad options and IPv6.
