# Notes

## Rules that must always hold
1. No two ladders ever overlap, and ladders that only touch are never refused for it.
2. No ladder ever stands with its three legs in a straight line, or on bad footing.
3. I get exactly the ripe fruit that's inside my ladders' triangles. Fruit on an edge stays on the tree.
4. A thin or steep ladder never picks the high branches.
5. Fruit ripens when the schedule said it would, goes into one basket only, and stays there.
6. Nobody moves out of turn or moves my ladders, and a refused move costs me nothing.
7. A player who stalls, vanishes or sends rubbish can't hold up my game for good.
8. Only my key gets my seat. Nobody else is told it, or can work it out.
9. If I'm cut off during a game, my key gets me my seat, ladders and basket back for at least one full turn time, whoever else is cut off. The only exceptions are that the game ends, that the limit of 1,000 games with nobody connected is reached, or that the server is full and turns my new connection away.
10. Every turn ends at its deadline, and every game that's abandoned ends and frees its room. In a room with no computer player, a turn ends within 2 seconds after its deadline, unless it's waiting for the mover's own hints, and in no room before it. Under load, a room with computer players may be about 10 seconds slow.
11. A computer player's move, like a hint, is always one that the rules allow, and no allowed move is worth more.
12. No key gets a computer player's seat, and `drop` never unseats a person.
13. Computer players never hold up a game, beyond the delay that rule 10 allows, or keep a room open by themselves.
14. Nobody can skip my turn while I'm connected, and a refused `skip` changes nothing.
15. The next person to move after a skip gets the full turn time.
16. For a full turn time after I'm cut off, at most one of my turns is skipped.
17. What happens in other rooms never costs me a move or a seat that I asked for in time.
18. The lead goes to each player still in the game in turn.

## Other rules
src/rules.txt, which the `rules` command prints, has the rules of play. It repeats the limits in the code, so change them together.
- The orchard is 12 points by 9, with 18 trees and 7 rocks. Three crops ripen each round: a low one has 1 to 3 fruit, and a high one 3 to 6.
- A ladder's sides may pass over rocks and trees. A player's own ladders can't overlap each other either.
- A swinging leg is lifted, so only the new stance is checked.
- A round's leader is whoever makes its first move, and any pass counts. The next round begins with the next seat after theirs that's still playing, even if the leader has since left. Each round goes on in seat order, with one turn each.
- Equal baskets share the win.
- Anyone in a room may start its game, and nobody can join during one. The players stay seated afterward, and the order of play moves on by one for the next game, whoever has left.
- A player who runs out of time passes, and still picks. The clock is checked once a second.
- A move or `rejoin` that reaches the server at least a second before the deadline counts, however late it's answered. In a room with only people, the answer comes within a second. This time and rule 10's hold for up to 2,000 games between people, beside 1,000 with three hard computer players each.
- A connection's lines are run in order, so a move waits for its player's own earlier hints, even if that takes over a second or ends the turn late. The clock doesn't wait for a line that's behind 32 unanswered ones, for a client with 16 KB of replies that it hasn't taken, or for a key on a connection that still has another seat.
- Leaving or quitting during a game resigns it: the player's ladders go, their basket stays but can't win, and the last player left wins.
- A player who is cut off during a game keeps their seat until the game ends, or until they've been cut off for the whole of one of their turns, from its start until it runs out or is skipped. If they were connected at any moment of a turn, they pass when it ends that way, and still pick.
- A skip only takes a seat once a full turn time has gone by since its player was last cut off. Until then they pass, and a second skip of them, from anyone, is refused with "No: bo has 50 seconds to come back." That's what is left of the turn time, rounded up. A turn that runs out isn't a skipped one, and a player who rejoins and is cut off again starts afresh.
- A player counts as connected until the server notices that their connection has ended, or that their machine has acknowledged nothing that was sent to it for a minute. That takes up to 15 seconds more.
- `skip` is refused with "No: it's your own turn." to the mover, and with "No: bo is still connected." to the others if the mover is connected. With no seat or no game, it's refused as `pass` would be. Computer players never send it, and `hint` never suggests it.
- `rejoin` gets a seat back, with the key that `join` gave. The key also takes the seat from a connection that's still open. A wrong key ends the connection.
- A room closes as soon as its last person loses their seat, with its computer players and any game. So does one whose game ends with nobody connected.
- A game goes on with nobody connected whether its last connected player was cut off or left.
- Commands and names ignore case. A name is 1 to 16 letters, digits, `-` or `_`, and only has to be unique in its room.
- A first line is refused just as a later one would be. Telnet's negotiation isn't understood, so the line that has it may be refused.
- A connection that opens with a web request is closed, with none of its lines run.
- A connection is also closed if a line is over 256 bytes, if it falls 64 KB behind in reading or stays full and unread for a minute, or if it's silent for 10 minutes with no seat or partway through a line.
- A seated player in a room with no game is told "You were silent for too long." and disconnected after 30 minutes without sending a line, and the others see them leave. That counts from their last line or the end of the room's last game, whichever is later. A blank or refused line counts as a line, and an unfinished one doesn't. During a game, sending nothing never disconnects anyone.
- A command is ignored once the server has decided to close its connection.
- `rooms` lists the first 50 by name.
- `bot` is announced and refused as `join` would be, with no key. Like `drop`, it needs a seat in a room with no game. Whatever word follows `drop`, if it isn't a computer player's name the refusal is the same.
- A computer player's level follows its name in "Seated:" and in `rooms`, and nowhere else.
- A computer player moves as soon as its turn comes, and nobody is told to wait for it. Lines from its room are answered once it has moved, but a key counts at once. It's never cut off, out of time or silent, and never counts as connected.
- A move's worth is the unpicked fruit in reach of any of the mover's ladders, after the move and before picking. `easy` counts only ripe fruit. `hard` counts ripe fruit twice, and unripe fruit once.
- Ties go to the first move in this order: the pass; then swings, by ladder number, FROM and TO; then plants, with their feet in order, by first, second and third foot. Points go a1, a2, … a9, b1, … l9.
- `hint` is private and changes nothing. It always gives a swing's ladder number, and off my turn it's refused as `pass` would be.
- A hint or a computer's move takes at most a tenth of a second. While one connection sends `hint` without pause, other rooms are answered within a second, and their turns end on time.
