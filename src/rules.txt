The fullest basket after 12 rounds wins.
Each round, the lead moves to the next player still in the game.

On your turn, plant a ladder on three points, swing one leg to a new point, or
pass. Two players have 3 ladders each, and three or four players have 2.

Footing
  A foot can't stand on a rock or a tree trunk.
  No two feet may be more than 5 steps apart, as the crow flies.
  Three legs in a straight line are always refused.
  Ladders may share a foot or touch along an edge, but never overlap.

Picking
  At the end of your turn, each of your ladders picks the ripe fruit inside its
  triangle. Fruit on an edge stays on the tree.
  Each tree bears a small crop on its low branches and a large one on its high
  branches. The schedule says when each ripens. It then hangs until it's picked.

Reach
  Only a firm ladder reaches the high branches. A thin or steep one doesn't.
  Thin:  less than half as wide, across its longest side, as that side is long.
  Steep: its highest foot is more than 2 above its lowest.

Not sure? Put test before a move, as in: test plant e3 g5 h1
