# Reviews

## 2027-01-08, at 4b553be

One bug, which only shows on a busy server.

### Bug: turns in rooms with only people end seconds late, beside rooms with computer players
- **Input:** run with `--turn-time 10s`. Open 2,000 rooms in which `ann` and `bo` join, and 500 in which `ann` joins and sends `bot r1 hard`, `bot r2 hard` and `bot r3 hard`. Everyone stays connected. Send `start 7` in every room, those with computer players first, which takes under a second. Nobody moves. At 13 s, in one of the last rooms of two people to have started, Ann sends `board` and `plant e3 g5 h1`.
- **Right answer:** by about 11 s, every room of two people has read "ann is out of time.", so her plant gets "No: it's bo's turn." Rule 10 in NOTES.md ends every turn at its deadline, with the clock checked once a second. It, README.md and the ticket let turns end late only in rooms that have computer players.
- **What it did:** in three runs of four, 900 to 1,100 of the 2,000 turns were still open at 13 s. In both runs where I tried the last rooms, Ann read "You have 0 seconds.", and her plant was accepted and picked 1 fruit, 3 seconds after her deadline.

It varies from run to run. This is how late "ann is out of time." came in the rooms of two people, with all the games started within about a second, in a shuffled order, on four cores:

| Rooms of two people | Rooms with three hard computer players | Latest | Turns over 2 s late |
|-|-|-|-|
| 4,000 | 0 | 1.3 s | 0 |
| 100 | 1,000 | 0.7 s | 0 |
| 1,000 | 300 | 3.2 s | 566 |
| 2,000 | 1,000 | 6.9 s | 1,536 |
| 4,000 | 1,000 | 8.9 s | 3,119 |

### For the owner to decide
README.md or NOTES.md allows each of these, but they could hurt a player.
1. **Should skips be able to finish a game moments after someone is cut off?** In orchard 7, Ann sends `plant e3 g5 h1`, and Bo sends `plant d6 e8 f6` and `pass`, and leads 6 to 1. He's cut off. Ann sends `swing h1 h2`, and then `pass` and `skip` 22 times over. In 3 ms she has won, 8 to 6. Bo's key gets "No: no seat in that room has that key.", and he's never told the result. The exception that keeps a skipped player's seat for a full turn time doesn't help him.
2. **Is `skip` enough for a connection that dies without closing?** A client that stays open and never answers gets the others "No: bo is still connected." The server's sockets have a keepalive of about 100 seconds, so a lost network will probably go unnoticed for much of a three-minute turn, or all of it. I couldn't drop packets here to time that.
3. **Is about 10 seconds an acceptable delay in rooms with computer players?** README.md gives about 6 for 1,000 games. With three hard computer players in each, the last turn ended 7 to 10 seconds late.

Two more are as README.md says, and the owner has accepted a trusted network. A stranger can join a room, drop its computer player and start a game. One client can use up the 1,000 places for games with nobody connected, after which the next such game is lost at once.

### What else I tried, and found right
- 200 whole games on the built server, against a separate model of the rules in exact fractions, with two to four players, both levels of computer player, skips, rejoins and resignations. They agreed on 2,680 random moves, 12,150 refusals, 1,785 hints with their ties, and every forecast of fruit in reach, basket and winner.
- Skips before and after a full turn time since the cut-off, two in a row, and the key afterward.
- Odd lines: upper case, tabs, bad UTF-8, names that are also commands or levels, 256 and 257 bytes, typos that look like web requests, real web requests, and 3,000 commands followed by a half-close.
- A full server of 14,936 connections, each in its own room, which were all freed afterward. The 1,000th and 1,001st games with nobody connected. 4,000 games on one connection.
- A flood of `bot` and `drop` in a room, which disconnected nobody. A flood of hints, beside which replies took at most 6 ms and 4,000 turns ended on time.

I didn't wait out the limits of 10 and 30 minutes on silence.
