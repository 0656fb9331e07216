# Notes

## Open questions about the spec
None.

## Rules that must always hold
1. A query never gives me a height left over from another place, or one that hasn't arrived yet.
2. A query gives me the finest level that's really loaded there.
3. Every height that my correction changes, on any level, is handed back for saving before its slot
   is reused. If the save fails, I haven't lost it.
4. A late or repeated answer to one of a Terrain's own requests never undoes a correction.
5. Moving asks for all the newly uncovered ground and nothing else, and the cells that stay are
   never shifted.
6. The vehicle is inside every window, and each window is inside the next coarser one.
7. The views of an area, at most four, show each of its cells once and show no others.
8. If the ground under the vehicle is missing, it's requested before any other.
9. If the office's levels agreed with the rule that I gave, they still agree after any corrections,
   moves and late answers: in all that queries show, and in the saved map after a flush. New
   heights keep that too, if I mark them as README.md says, and the office makes the area's coarser
   cells from what it has been handed.
10. A correction is made whole or not at all. A refusal changes nothing.
11. Once I've said that an area has new heights, no query gives me a height for it that was read
    before then.
12. A loaded cell that covers none of that area stays loaded, and isn't read again.
13. A program that uses the package as README.md shows can be released.
14. Giving up a request never joins its cells to ground that hadn't been requested.
15. However many areas I mark, each stale cell is requested once.

## Other rules
- For the order of requests, the direction of travel is that of the last move that went anywhere.
  A strip lies in the direction of its nearest cell. Ahead and behind each take in 45° to either side,
  and a strip that's just on a boundary counts as the more urgent. Within a direction the nearest strip
  goes first, and then the coarsest.
- If the vehicle is in a corner of the new ground, that corner comes with the northern or southern strip.
- Moves with no request between them add up, to at most four new strips for each level.
- Strips that were given up are merged into at most four for each level, unless a strip that wasn't
  given up lies among or beyond them, or a stale area has cut into them. The only stale ground that's
  merged with them is what went stale inside a request while it was out.
- Stale strips that were given up are also merged with each other where they touch.
- A stale area by itself is one strip on each level. Any part of it that's new ground, or that was given
  up, stays in its own strip. A request that's out still fills its cells that cover none of the area.
- A move that trims stale strips doesn't merge what's left of them.
- If `mark_stale`'s save fails, nothing changes, so the old ground shows until a call succeeds.
- The vehicle may leave the map. The windows are cut off at its edge, and may be empty.
- A point off the map has no height, even where a coarse cell reaches over the edge. An area that's
  empty or partly off the map has no patch.
- `lead` and `slack` have to add up to less than half of the side, and the map can't be empty.
- An answer of the wrong size is refused, and its request stays open.
- `save` is called at most once for a move, a flush or a stale area, and never with an empty list.
- A correction is handed back even if it set the height that the cell already had. So is a coarser
  cell that the rule made again.
- An empty area and one that's off the map have a reason each. One that's both is refused as empty.
- With a rule, a coarser cell is refused for its level, wherever it is and whether or not it's loaded.
- In a mean, a cell that's only partly on the map counts as much as a whole one.
- A needed cell that hasn't been requested, or whose request was given up, also "hasn't arrived".
