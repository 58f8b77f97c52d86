# Notes

## Open questions
- **Should a full server keep connections free for players who are cut off?** It doesn't. When it has all the connections that the machine allows, it turns a new one away before reading a line, even one that would have sent `rejoin`. The seat and key are kept, but the player may not get in before their time is up, which rule 9 doesn't allow for. Keeping connections free would be a quota on newcomers, and there's to be no quota.

## Rules that must always hold
1. No two ladders ever overlap, and ladders that only touch are never refused for it.
2. No ladder ever stands with its three legs in a straight line, or on bad footing.
3. I get exactly the ripe fruit that's inside my ladders' triangles. Fruit on an edge stays on the tree.
4. A thin or steep ladder never picks the high branches.
5. Fruit ripens when the schedule said it would, goes into one basket only, and stays there.
6. Nobody moves out of turn or moves my ladders, and a refused move costs me nothing.
7. A player who stalls, vanishes or sends rubbish can't hold up my game for good.
8. Only my key gets my seat. Nobody else is told it, or can work it out.
9. If I'm cut off during a game, my key gets me my seat, ladders and basket back for at least one full turn time, whoever else is cut off. The only exceptions are that the game ends, or that the limit of 1,000 games with nobody connected is reached.
10. Every turn ends at its deadline, and every game that's abandoned ends and frees its room.

## Other rules
src/rules.txt, which the `rules` command prints, has the rules of play. It repeats the limits in the code, so change them together.
- The orchard is 12 points by 9, with 18 trees and 7 rocks. Three crops ripen each round: a low one has 1 to 3 fruit, and a high one 3 to 6.
- A ladder's sides may pass over rocks and trees. A player's own ladders can't overlap each other either.
- A swinging leg is lifted, so only the new stance is checked.
- Equal baskets share the win.
- Anyone in a room may start its game, and nobody can join during one. The players stay seated afterward, and the order of play moves on by one for the next game, whoever has left.
- A player who runs out of time passes, and still picks. The clock is checked once a second.
- Leaving or quitting during a game resigns it: the player's ladders go, their basket stays but can't win, and the last player left wins.
- A player who is cut off during a game keeps their seat until the game ends, or until they've been cut off for the whole of one of their turns, from its start until it runs out. If they were connected at any moment of a turn, they pass when it runs out, and still pick.
- `rejoin` gets a seat back, with the key that `join` gave. The key also takes the seat from a connection that's still open. A wrong key ends the connection.
- A room with no game closes as soon as it's empty, and so does one whose game ends with nobody connected.
- A game goes on with nobody connected whether its last connected player was cut off or left.
- Commands and names ignore case. A name is 1 to 16 letters, digits, `-` or `_`, and only has to be unique in its room.
- A first line is refused just as a later one would be. Telnet's negotiation isn't understood, so the line that has it may be refused.
- A connection that opens with a web request is closed, with none of its lines run.
- A connection is also closed if a line is over 256 bytes, if it falls 64 KB behind in reading or stays full and unread for a minute, or if it's silent for 10 minutes with no seat or partway through a line.
- A seated player in a room with no game is told "You were silent for too long." and disconnected after 30 minutes without sending a line, and the others see them leave. That counts from their last line or the end of the room's last game, whichever is later. A blank or refused line counts as a line, and an unfinished one doesn't. During a game, sending nothing never disconnects anyone.
- A command is ignored once the server has decided to close its connection.
- `rooms` lists the first 50 by name.
