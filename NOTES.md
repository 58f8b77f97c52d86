# Notes

## Open questions
SPEC.md is a short brief, so these were decided without the owner.
- **What are "thin" and "steep"?** Thin is less than half as wide as its longest side. Steep is a highest foot more than 2 above the lowest. Neither is refused: such a ladder only picks the low branches.
- **Does a swinging leg hit what lies on its way?** No. It's lifted, so only the new stance is checked.
- **Should games outlive the server?** They don't. A game is short, and is kept in memory only.

## Rules that must always hold
1. No two ladders ever overlap, and ladders that only touch are never refused for it.
2. No ladder ever stands with its three legs in a straight line, or on bad footing.
3. I get exactly the ripe fruit that's inside my ladders' triangles. Fruit on an edge stays on the tree.
4. A thin or steep ladder never picks the high branches.
5. Fruit ripens when the schedule said it would, goes into one basket only, and stays there.
6. Nobody moves out of turn or moves my ladders, and a refused move costs me nothing.
7. A player who stalls, vanishes or sends rubbish can't hold up my game for good.
