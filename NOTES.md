# Notes

## Open questions about the spec
- **Should a correction reach the coarser levels?** The spec doesn't say how the office makes them
  (a mean, a sample, the lowest point), so it doesn't. A correction changes one cell of one level,
  and a caller who knows the rule can correct the coarser cells too.
- **What does "favoring the direction of travel" ask for?** We do both things that it could mean:
  the windows reach further ahead than behind, and strips that lie ahead are requested first.
- **May a cell be corrected before it's loaded?** We refuse that, so the caller still has the height
  and can save it directly or try again.
- **Should the compiler make a caller flush?** It doesn't, so a Terrain that's dropped loses its unsaved
  corrections, and a copy can save an older height over a newer one. `unique type` would forbid copies,
  including snapshots for another task. `must finish` would forbid the drop, but then every caller has
  to catch every failure while it holds a Terrain.
- **Will callers replace a Terrain while reads are out?** We assume not. A new Terrain at the same
  place makes the same first requests, so it accepts a late answer to the old one's, which may be from
  before a correction. To refuse it, each Terrain would need an id from its caller.
- **Should the default slack be at least 1?** It's 0 for a side under 32, which costs up to 42% more
  reading on a slanting road. We left it, since it's the documented default.

## Rules that must always hold
1. A query never gives me a height left over from another place, or one that hasn't arrived yet.
2. A query gives me the finest level that's really loaded there.
3. Every height that I correct is handed back for saving before its slot is reused. If the save
   fails, I haven't lost it.
4. A late or repeated answer to one of a Terrain's own requests never undoes a correction.
5. Moving asks for all the newly uncovered ground and nothing else, and the cells that stay are
   never shifted.
6. The vehicle is inside every window, and each window is inside the next coarser one.
7. The views of an area, at most four, show each of its cells once and show no others.
8. If the ground under the vehicle is missing, it's requested before any other.

## Other rules
- For the order of requests, the direction of travel is that of the last move that went anywhere.
  A strip lies in the direction of its nearest cell. Ahead and behind each take in 45° to either side,
  and a strip that's just on a boundary counts as the more urgent. Within a direction the nearest strip
  goes first, and then the coarsest.
- If the vehicle is in a corner of the new ground, that corner comes with the northern or southern strip.
- Moves with no request between them add up, to at most four new strips for each level.
- Strips that were given up are merged into at most four for each level, unless a strip that's loaded
  or still out lies beyond them. They're never merged with new ground.
- The vehicle may leave the map. The windows are cut off at its edge, and may be empty.
- A point off the map has no height, even where a coarse cell reaches over the edge. An area that's
  empty or partly off the map has no patch.
- `lead` and `slack` have to add up to less than half of the side, and the map can't be empty.
- An answer of the wrong size is refused, and its request stays open.
- `save` is called at most once for a move or a flush, and never with an empty list.
- A correction is handed back even if it set the height that the cell already had.
