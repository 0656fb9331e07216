# Notes

## Open questions about the spec
None.

## Rules that must always hold
1. A query gives me the finest level that's really loaded there. It never gives me a height left
   over from another place, or one that hasn't arrived yet.
2. The views of an area, at most four, show each of its cells once and show no others.
3. Every height that my correction changes, on any level, is handed back for saving before its slot
   is reused. If the save fails, I haven't lost it.
4. A late or repeated answer to one of a Terrain's own requests never undoes a correction.
5. Moving asks for all the newly uncovered ground and nothing else, and the cells that stay are
   never shifted.
6. The vehicle is inside every window, and each window is inside the next coarser one.
7. Giving up a request never joins its cells to ground that hadn't been requested.
8. If the ground under the vehicle is missing, it's requested before any other.
9. If the office's levels agreed with the rule that I gave, they still agree after any corrections,
   moves and late answers: in all that queries show, and in the saved map after a flush. New
   heights keep that too, if I mark them as README.md says, and the office makes the area's coarser
   cells from what it has been handed.
10. A correction is made whole or not at all. A refusal changes nothing.
11. Once my call to `mark_stale` has succeeded, no query gives me a height for its area that was
    read before then.
12. However many areas I mark, each stale cell is requested once. A loaded cell that covers none of
    them stays loaded, and isn't read again.
13. A program that uses the package as README.md shows can be released.

## Other rules
- For the order of requests, the direction of travel is that of the last move that went anywhere.
  A strip lies in the direction of its nearest cell. Ahead and behind each take in 45° to either side,
  and a strip that's just on a boundary counts as the more urgent. Within a direction the nearest strip
  goes first, and then the coarsest.
- On each level, missing ground is only merged with its own kind:
  - New ground is at most four strips, after any number of moves with no request between them. If the
    vehicle is in a corner of it, that corner comes with the northern or southern strip.
  - A stale area by itself is one strip, except that any part that's new ground, or was given up,
    stays in the strip that it was in. Stale strips merge as they're marked, and not when a move trims
    them.
  - Given-up ground includes what went stale inside a request while it was out. It's at most four
    strips, unless a strip that wasn't given up lies among or beyond them, or a stale area has cut into
    them. Stale strips that were given up also merge with each other where they touch.
- The vehicle may leave the map, or start off it. Its windows may then be empty.
- A point off the map has no height, even where a coarse cell reaches over the edge. An area that's
  empty or partly off the map has no patch.
- In a mean, a cell that's only partly on the map counts as much as a whole one.
- A needed cell that hasn't been requested, or whose request was given up, also "hasn't arrived".
- `lead` and `slack` have to add up to less than half of the side, and the map can't be empty.
- An answer of the wrong size is refused, and its request stays open.
