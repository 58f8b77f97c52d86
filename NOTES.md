# Notes

## Rules that must always hold
1. No two ladders ever overlap, and ladders that only touch are never refused for it.
2. No ladder ever stands with its three legs in a straight line, or on bad footing.
3. I get exactly the ripe fruit that's inside my ladders' triangles, except that a thin or steep ladder never picks the high branches. Fruit on an edge stays on the tree.
4. Fruit ripens when the schedule said it would, goes into one basket only, and stays there.
5. Nobody moves out of turn or moves my ladders, and a refused move or `skip` changes nothing.
6. The lead goes to each player still in the game in turn.
7. Nobody can hold up my game for good by stalling, vanishing or sending rubbish, and every game that's abandoned ends and frees its room. Computer players never keep a room open by themselves.
8. Every turn gets its full time, even after a skip, and ends within 2 seconds after its deadline, unless it's waiting for the mover's own hints. Under load, computer players may hold up their own room by about 10 seconds, and no longer.
9. What happens in other rooms never costs me a move or a seat that I asked for in time.
10. Only my key gets my seat, and nobody else is told it or can work it out. No key gets a computer player's seat, and `drop` never unseats a person.
11. If I'm cut off during a game, my key gets me my seat, ladders and basket back for at least one full turn time, whoever else is cut off. The only exceptions are that the game ends, that the limit of 1,000 games with nobody connected is reached, or that the server is full and turns my new connection away.
12. Nobody can skip my turn while I'm connected, and for a full turn time after I'm cut off, at most one of my turns is skipped.
13. A computer player's move, like a hint, is always one that the rules allow, and no allowed move is worth more.

## Other rules
src/rules.txt, which the `rules` command prints, has the rules of play. It repeats the limits in the code, so change them together.

### Play
- The orchard is 12 points by 9, with 18 trees and 7 rocks. Three crops ripen each round: a low one has 1 to 3 fruit, and a high one 3 to 6.
- A ladder's sides may pass over rocks and trees. A player's own ladders can't overlap each other either. A swinging leg is lifted, so only the new stance is checked.
- A round's leader is whoever makes its first move, and any pass counts. The round goes on in seat order. The next begins with the next seat after the leader's that's still playing, even if the leader has since left.
- Equal baskets share the win.
- Leaving or quitting during a game resigns it: the player's ladders go, their basket stays but can't win, and the last player left wins.

### Rooms and seats
- Commands and names ignore case. A name is 1 to 16 letters, digits, `-` or `_`, and only has to be unique in its room.
- `rooms` lists the first 50 by name.
- After a game, everyone who isn't cut off stays seated, and the order of play moves on by one, whoever has left.
- A player who was connected at any moment of their turn keeps their seat when it runs out or is skipped. A game with nobody connected goes on whether its last connected player was cut off or left.
- A key also takes its seat from a connection that's still open. A wrong key ends the connection. The clock doesn't wait for a key on a connection that still has another seat.

### Skips
- A second skip that comes too soon, from anyone, is refused with "No: bo has 50 seconds to come back." That's what is left of the turn time since he was cut off, rounded up. A turn that runs out isn't a skipped one, and a player who rejoins and is cut off again starts afresh.
- The mover's own `skip` gets "No: it's your own turn." Until the server has noticed that the mover is cut off, the others get "No: bo is still connected." With no seat or no game, it's refused as `pass` would be. Computer players never send it, and `hint` never suggests it.

### Connections
- A first line is refused just as a later one would be, except that a connection that opens with a web request is closed, with none of its lines run. Telnet's negotiation isn't understood, so the line that has it may be refused.
- A connection is also closed if a line is over 256 bytes, if it falls 64 KB behind in reading or stays full and unread for a minute, or if it's silent for 10 minutes with no seat or partway through a line. A command is ignored once the server has decided to close its connection.
- A seated player's 30 minutes of silence count from their last line or the end of the room's last game, whichever is later. A blank or refused line counts as a line, and an unfinished one doesn't. They're told "You were silent for too long.", and the others see them leave.

### Computer players and hints
- `bot` is announced and refused as `join` would be, with no key. Whatever word follows `drop`, if it isn't a computer player's name the refusal is the same.
- A computer player's level follows its name in "Seated:" and in `rooms`, and nowhere else.
- Nobody is told to wait for a computer player. Lines from its room are answered once it has moved, but a key counts at once. It's never cut off, skipped, out of time or silent, and never counts as connected.
- A move's worth is counted after the move and before picking. Ties go to the first move in this order: the pass; then swings, by ladder number, FROM and TO; then plants, with their feet in order, by first, second and third foot. Points go a1, a2, … a9, b1, … l9.
- `hint` changes nothing, and always gives a swing's ladder number. Off my turn, it's refused as `pass` would be.
- A hint or a computer's move takes at most a tenth of a second. While one connection sends `hint` without pause, other rooms are answered within a second, and their turns end on time.
