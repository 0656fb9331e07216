# terrain

This package keeps the ground heights around a moving vehicle, out of a height map that's too large for
memory. It was written for a mine, where the survey office has the whole map, and a vehicle's computer
can only hold the part that's near it. Below, *the office* means whatever keeps your whole map.

The map is a grid of cells, each with a height, and it comes in several *levels* of detail. Level 0 is
the finest, and each level's cells are twice as wide as those of the one before. A `Terrain` holds a
square *window* of each level around the vehicle. They all have the same number of cells along a *side*,
so the coarser ones reach further, and a query is answered from the finest one that has the place loaded.

When the vehicle moves, the Terrain requests only the rectangular *strips* that its windows uncover. Its
arrays wrap in both directions, so it never shifts a stored cell. You can also *correct* heights, and it
hands the corrections back as they leave a window. It does no input or output itself: you read the
strips from the office, and you save the corrections there.

## Getting started

Make a program, and add the package to it:

```sh
stet new survey tool empty
cd survey
stet add path/to/terrain mine/terrain
```

Put this in src/main.stet, and run it with `stet run`. It loads the ground around the vehicle, corrects
the height under it, drives 500 cells east, and asks for the height where it started.

```stet
import mine/terrain { Area, Correction, Point, Request, Terrain }

// Put your own height map behind these two.
fn read_strip(request: Request, edit heights: List<i32>) {
  heights.grow_by(request.area.cell_count(), 412_000)
}

fn save(corrections: [Correction]) {
  for it in corrections { Console.print("save {it.height} at {it.cell.x}, {it.cell.y}") }
}

fn survey(edit terrain: Terrain) {
  start = terrain.position()
  terrain.load_missing(read_strip)
  terrain.correct(start, 411_750)

  for x in 1001..=1500 {
    terrain.move_to(Point { x, y: 1000 }, save)  // save 411750 at 1000, 1000
    terrain.load_missing(read_strip)
  }

  if terrain.height_at(start) is some(sample) {
    Console.print("{sample.height} from level {sample.level}")  // 412000 from level 3
  }
}

fn main() {
  map = Area { west: 0, south: 0, east: 80_000, north: 50_000 }
  var terrain = Terrain(map, Point { x: 1000, y: 1000 }, side: 256, levels: 5)

  // Corrections that are still in a window are lost without a flush, so flush after a failure too.
  survey(edit terrain) catch problem {
    terrain.flush(save)
    fail problem
  }

  terrain.flush(save)
}
```

It prints two lines:

```text
save 411750 at 1000, 1000
412000 from level 3
```

The correction was saved as it left level 0's window. By the end of the drive, level 3 is the finest that
still reaches the start. It shows the old height, since only level 0 was corrected.
[Correcting a scan](#correcting-a-scan) shows how to correct every level.

For a longer example, demo/main.stet drives across a pit, draws the levels and reads a whole area.

## What you have to do

The package can't check any of these for you.

**When you make a Terrain**
- If a parked vehicle's position wavers, allow the windows [enough slack](#where-the-windows-go), which is
  how far out of place they may be before they move.

**When you read**
- Give a strip's heights a row at a time from south to north, and each row from west to east.
- End each request that you take from `next_request` with `load` or `retry`, on the Terrain that made it.
  A new Terrain may take an old one's answer for its own.
- If you read in the background, limit how many requests are out at once, say to eight. Otherwise
  [queries slow down](#memory-and-speed).
- If some place may never be readable, don't rely on `load_missing`, but
  [take the requests yourself](#getting-past-a-place-that-cant-be-read).

**When you correct heights**
- Store all that your `save` function is given. Once it returns, a new read of those cells has to give the
  corrected heights. If you can't store them, fail, and the Terrain keeps them.
- Call `flush` before you drop the Terrain, even after a failure, or the corrections that it still holds
  are lost.
- Only correct and flush one copy of a Terrain, since each copy hands back its own corrections.

**When the office puts in new heights,** as it does after a blast.
[Reading an area again](#reading-an-area-again) has an example, and the reasons for these.
- Flush before the office puts them in, if you can, since any later save of those cells writes over them.
- Call `mark_stale` with their area, once they can be read on every level.
- While any correction is unsaved, mark a blast in one call, whose area takes in all of it, before any
  move or flush. If that call fails, call it again before you move or flush.
- In the `save` that you give `mark_stale`, don't just write a blasted cell's older correction over its
  new height. Let the office choose, and have a new read give the height that it chose.
- Load what's missing after at most about 2,000 scattered areas, or [marking slows down](#memory-and-speed).

**If you give the Terrain a *rule*,** which says how the office makes each level from the next finer one
- Give it the office's whole map and all of its levels, or the levels may stop agreeing with the rule.
- In the `save` that you give `mark_stale`, store the corrections of the cells that aren't stale, and then
  make the area's coarser cells again by the rule.

## Calls

| Call | What it does |
|-|-|
| `Terrain(map, start, side, levels, lead, slack, rule)` | Makes up to 32 windows of up to 32,768 cells a side. The side needn't be a power of two. `map` is the area that the office has heights for. The last three are optional, and are explained below. |
| `move_to(position, save)` | Hands `save` the corrections that are about to leave, and then moves. If `save` fails, nothing changes. |
| `load_missing(read)` | Reads every missing strip, while you wait. |
| `next_request()` | Returns one strip to read in the background, most urgent first. |
| `load(request, heights)`, `retry(request)` | Answers a request, or gives it up so that it's offered again. Answers may come late, twice or out of order. |
| `mark_stale(area, save)` | Says that the office has new heights for an area of level 0, so that it's read again on every level. It first hands `save` any corrections there. If `save` fails, nothing changes. |
| `height_at(point)` | Returns the height from the finest level that's loaded there, and that level. |
| `patch(area)`, `patch_at_level(area, level)` | Lends an area from the finest level that has all of it, or from the one you name. Its `views()` are one to four rectangles, and a view's `row(y)` is a slice of the ring itself. |
| `correct(point, height, level = 0)` | Changes one loaded cell. With no rule, that's on one level only. |
| `correct_area(area, heights)` | Changes every cell of an area of level 0, or none. The heights are in a strip's order. |
| `flush(save)`, `unsaved()` | Saves, or counts, the corrections that are still held. |
| `position()`, `levels()`, `window(level)`, `is_loaded()` | Say where the vehicle and the windows are, and whether every cell has arrived. |

Coordinates count cells, with x to the east and y to the north, up to ±2^40. An area leaves out its east
and north edges. The points and areas that you pass are in cells of level 0. Requests, corrections,
patches and windows are in their own level's cells: cell x of level n covers `x * 2^n` up to
`(x + 1) * 2^n`. Heights are `i32`s in any unit, such as millimetres.

A cell in a window is *loaded* if it has a height, *waiting* if a request for it is out, and otherwise
*missing*.

## Where the windows go

The windows favor the direction of travel. Their centre runs up to `lead` cells ahead of the vehicle,
which is a quarter of the side by default. It only moves when it's more than `slack` cells out of place,
which is a thirty-second of the side by default. Strips under the vehicle are requested first, and then
those ahead of it, beside it and behind it.

With the defaults, at any side, a straight road at any slant reads at most a tenth more than its ground.
To keep that so with a slack under 2, the centre may stay up to two cells to one side after a turn, until
the vehicle has kept to one row or column for 24 cells.

A measured position wavers, even when the vehicle is parked. To absorb that, `slack` has to be at least
twice as wide as the wavering, since each step also swings the lead. Within `slack / 2` cells of the
start, wavering loads nothing. After a drive, the centre may be out of place already, so the first
waverings can move the windows. That stops once the position has gone from one end of its range to the
other and straight back, if the range is at most `slack / 2` and at most `lead`. One cell more than
`slack / 2` can make requests at every step. With the default slack for a side of 256, the limit is 4 cells.

**That limit is only for a parked vehicle.** One that crept along while it wavered within the limit read
about seven times its ground.

## Correcting a scan

`correct_area` corrects many cells at once, as after the vehicle has scanned a stockpile. If you say how
the office makes each level from the next finer one, as `rule: :mean`, `:lowest` or `:highest`, a
correction is carried up to every level.

```stet
import mine/terrain { Area, Correction, Point, Request, Terrain }

fn read_strip(request: Request, edit heights: List<i32>) {
  heights.grow_by(request.area.cell_count(), 1000)
}

fn save(corrections: [Correction]) { Console.print("save {corrections.size} cells") }

fn resurvey(edit terrain: Terrain) {
  terrain.load_missing(read_strip)
  stockpile = Area { west: 1000, south: 1000, east: 1003, north: 1002 }
  terrain.correct_area(stockpile, [1100, 1200, 1300, 1400, 1500, 1602])

  terrain.move_to(Point { x: 1100, y: 1000 }, save)  // save 6 cells
  terrain.load_missing(read_strip)
  if terrain.height_at(Point { x: 1000, y: 1000 }) is some(sample) {
    Console.print("{sample.height} from level {sample.level}")  // 1300 from level 1
  }
}

fn main() {
  map = Area { west: 0, south: 0, east: 80_000, north: 50_000 }
  var terrain = Terrain(map, Point { x: 1000, y: 1000 }, side: 256, levels: 5, rule: :mean)
  resurvey(edit terrain) catch problem {
    terrain.flush(save)
    fail problem
  }

  terrain.flush(save)  // save 5 cells
}
```

A coarser cell comes from the four cells directly under it, leaving out any that cover no ground on
the map. A mean is rounded to the nearest unit on each level, and a half goes up, so -2.5 gives -2.
Every coarser cell that covers part of the area is made again, finest level first, and is an ordinary
correction even if its height is the same. With no rule, only the area's own cells change.

An area needs its own cells. With a rule, it also needs each coarser cell that it would change, and
the cells that those are made from. A refusal changes nothing, and gives the first reason that applies:

| Problem | What it means |
|-|-|
| `:empty_area`, `:off_map` | The area has no cells, or reaches off the map. |
| `:out_of_reach` | A needed cell is outside its level's window, so the vehicle has to come closer. |
| `:wrong_area_size(expected, given)` | The number of heights is wrong. |
| `:not_arrived` | A needed cell hasn't arrived, so load what's missing and try again. |

**A cell at a window's edge can be out of reach** even though it's loaded, since a cell that shares its
coarser cell may be outside. An area that's wider than the side is never in reach, so correct it in
parts. With a rule, the cell under the vehicle is always in reach if `lead + slack + 1` is less than
half of the side, as it is by default for a side of 5 or more.

With a rule, `correct` on level 0 is `correct_area` for one cell, with the same reasons, and on any
other level it fails with `:made_by_rule`. With no rule, its only reason is `:not_loaded`.

## Reading an area again

When the office puts new heights into its map, as after a blast, the windows' copies of them are *stale*.
`mark_stale` has them read again. Without it, each level shows the old ground until it has left that
level's window.

```stet
import mine/terrain { Area, Correction, Point, Request, Terrain }

fn read_strip(request: Request, edit heights: List<i32>, height: i32) {
  heights.grow_by(request.area.cell_count(), height)
}

fn save(corrections: [Correction]) { Console.print("save {corrections.size} cells") }

// These may be older than the office's new heights, so don't just write them over those.
fn reconcile(corrections: [Correction]) {
  for it in corrections { Console.print("is {it.height} still right at {it.cell.x}, {it.cell.y}?") }
}

fn survey(edit terrain: Terrain, bench: Area) {
  terrain.load_missing((request, edit heights) => read_strip(request, edit heights, 1000))
  terrain.correct(Point { x: 990, y: 1000 }, 1020)
  terrain.correct(Point { x: 1010, y: 1000 }, 1050)

  terrain.mark_stale(bench, reconcile)  // is 1050 still right at 1010, 1000?
  terrain.load_missing((request, edit heights) => read_strip(request, edit heights, 900))
  if terrain.height_at(Point { x: 1010, y: 1000 }) is some(sample) {
    Console.print("{sample.height} from level {sample.level}")  // 900 from level 0
  }
}

fn survey_and_save(edit terrain: Terrain, bench: Area) {
  survey(edit terrain, bench) catch problem {
    // The blast may not be marked yet, and then a flush would write over the new heights. So if
    // this fails too, don't flush.
    terrain.mark_stale(bench, reconcile)
    terrain.flush(save)
    fail problem
  }

  terrain.flush(save)  // save 1 cells
}

fn main() {
  map = Area { west: 0, south: 0, east: 80_000, north: 50_000 }
  bench = Area { west: 1005, south: 980, east: 1100, north: 1020 }
  var terrain = Terrain(map, Point { x: 1000, y: 1000 }, side: 256, levels: 5)
  survey_and_save(edit terrain, bench) catch problem {
    if terrain.unsaved() > 0 {
      Console.print("couldn't save {terrain.unsaved().with_noun("correction", "corrections")}")
    }

    fail problem
  }
}
```

On every level, the cells that cover part of the area go missing, and are requested in the usual
order. An answer to an earlier request fills its other cells, but not these. The area may be of any size,
and what's off the map or outside the windows is ignored.

Corrections that are still unsaved in those cells go to `mark_stale`'s `save`, and the cells then show
whatever the office keeps. If that save fails, nothing changes and the blast isn't marked, so the old
ground goes on showing. If you give up, `unsaved()` says how many corrections are left.

With a rule, a correction beside the area can share a coarser cell with it, and then neither your
height for that cell nor the office's is right. So `save` also gets the corrections of the cells that
the stale ones are made from, which stay loaded. The office needs those to make the area's coarser cells
again, or the levels will stop agreeing.

With nothing unsaved, you can mark a blast in as many calls as you like. But the package can't know of
new heights that it hasn't been told about. So while a correction is unsaved and any of a blast is
unmarked, these go wrong, with no warning:
- A move or a flush gives a blasted cell's older correction to your ordinary save, which puts the old
  ground back into the office's map.
- With a rule, a call for one part of the blast can hand back a cell of another part as one to store,
  which does the same.
- With a rule, either of those can also leave the office's levels disagreeing, even if no blasted cell
  was corrected.

## Getting past a place that can't be read

`load_missing` stops at the first failed read, and may start with that same strip next time. So it may
never reach the other strips. On one drive, a single unreadable place left no height under the vehicle
for 2,048 steps.

To get past it, take the requests with `next_request`, `load` those that you can read, and `retry` the
others. Keep the retries until last, since a strip that's given up can be offered again at once.

```stet
import mine/terrain { Area, Point, Request, Terrain }

data Damaged {}

fn read_strip(request: Request, edit heights: List<i32>) {
  if request.level == 4 { fail Damaged {} }
  heights.grow_by(request.area.cell_count(), 1000)
}

fn load_readable(edit terrain: Terrain) {
  var failed = List<Request>(), heights = List<i32>()
  while terrain.next_request() is some(request) {
    heights.clear()
    {
      read_strip(request, edit heights)
      terrain.load(request, heights)
    } catch _ {
      Console.print("couldn't read level {request.level}")  // couldn't read level 4
      failed.push(request)
    }
  }

  for request in failed { terrain.retry(request) }
}

fn main() {
  map = Area { west: 0, south: 0, east: 80_000, north: 50_000 }
  var terrain = Terrain(map, Point { x: 1000, y: 1000 }, side: 256, levels: 5)
  load_readable(edit terrain)
  if terrain.height_at(terrain.position()) is some(sample) {
    Console.print("{sample.height} from level {sample.level}")  // 1000 from level 0
  }
}
```

## Memory and speed

The windows take 4⅛ bytes a cell, allocated at the start. A read needs a buffer for its strip, which
at first is a whole window, and a save needs a list of its corrections. With a rule, a correction
needs a buffer about a quarter the size of its heights. Its work grows with its area and the number of
levels, and not with the side.

Queries and `next_request` look through every strip that hasn't arrived, and strips that are out can't be
merged. So with no limit on the requests that are out, reads that keep timing out can add up to over a
thousand strips.

Stale areas that overlap or touch are merged into strips of whole rows, so the requests depend on the
shape of the stale ground, and not on how many calls marked it. With five levels, 200 by 200 cells that
are marked one at a time, in rows, take 10 ms and five requests. A slanting edge needs a request for
each row, so 800 areas along a diagonal flight take 0.07 s and 1,744 requests.

Nothing refuses any number of scattered areas, but areas that don't touch can't be merged. So if they're
all marked before any is read, the time to mark and load them grows with the square of their number.
With five levels of 1024 by 1024, 1,000 take 0.12 s, 2,000 take 0.4 s and 10,000 take 6 s. Holes and
given-up strips in a stale area count too, and so do cells that don't touch yet: those 200 by 200 take
2.2 s in a random order.

bench/main.stet gave these times on a shared x86-64 server, with eight levels of 1024 by 1024 (33 MiB).
They vary by up to a factor of two between runs.

| | |
|-|-|
| A one-cell step, with its strips stored (2,000 cells on average) | 1.4 µs northward, 5 µs eastward |
| `height_at`, at random near the vehicle | 7 ns |
| `height_at`, at random across all the levels, missing the cache | 60 ns |
| `patch` | 25 ns |
| `correct`, and handing that correction back | 12 ns and 15 ns |
| `mark_stale` for 8 by 8 cells, with its strips stored | 2 µs |
| The same for each of 1,000 areas, if they're all marked before any is read | 130 µs |
| With a rule, `correct`, and each cell of a large `correct_area` | 220 ns and 6 ns |

## What's proved

These hold for any side and number of levels, after any sequence of calls. The claims are in
terrain.stet, resurvey.stet, stale.stet, gaps.stet, proved.stet, agreement.stet and wavering.stet.

**Corrections**
- With no rule, `correct` is accepted exactly when its point is on the map and its cell is loaded. That
  cell is then unsaved, whatever height it had, and no other cell changes.
- `correct_area` is refused for the first of the reasons above that applies, and is otherwise accepted.
  Each of its cells is then unsaved, with its own height. With a rule, so is each coarser cell that
  covers part of it, with the height that the rule gives. No other cell changes.
- With a rule, `correct` does the same for one cell of level 0, and refuses any other level.
- A refused correction changes nothing.
- A move hands `save` just the unsaved corrections that leave, and a flush hands it all of them, each
  once and with its last height.
- Only `move_to`, `flush`, `mark_stale`, `correct` and `correct_area` can change or drop a correction.
- `save` is called at most once, and never with an empty list. If it fails, nothing changes.
- If `unsaved()` is zero, there's nothing to save.

**New heights**
- Once `mark_stale` succeeds, each cell in a window that covers part of the area on the map is missing,
  and no answer to an earlier request ever fills it. So no point of the area has a height until a new
  request is answered.
- Every other cell keeps its height, or goes on waiting for the same request.
- It hands `save` just the unsaved corrections of the stale cells. With a rule, it adds those of the
  cells that they're made from. Each comes once, with its last height, and the rest stay unsaved.

**The office's levels, with a rule**
- If the levels agreed with the rule, they still agree after any corrections, moves, late or repeated
  answers and failed saves. That's with unsaved corrections counted in, so after a flush the saved map
  agrees by itself.
- They also agree after a blast, if the office stores what `mark_stale` hands back for the cells that
  aren't stale, and then makes the area's coarser cells again by the rule.

Both are proved only if:
- the Terrain has the office's whole map and all of its levels. It never corrects a level that it
  doesn't have, and it makes a coarse cell at its map's edge as if there were no ground beyond.
- the office stores what `save` is given, and reads what's stored. Apart from blasts, nothing else
  writes to its map, not even a second vehicle.
- nothing else is saved between the office putting in new heights and `mark_stale` succeeding. A move
  or a flush in that time can leave the levels disagreeing, with no warning.

**Queries**
- `height_at` answers from the finest level that has the point loaded, and is none only if no level
  has it or it's off the map.
- `patch` answers from the finest level that has all of the area loaded, and `patch_at_level` from
  the one you name. They're none only if there's no such level, or the area is empty or off the map.
- A patch has one to four views, which show each cell that covers the area once, with that cell's own
  height, and show no others.
- `height_at` and `patch` never allocate.
- `is_loaded()` is true exactly when every cell of every window has a height.

**Moves and requests**
- Each window is the square around the centre, cut off at the map's edge. A vehicle that's on the map
  is inside every window, and each window is inside the next.
- After a move, a cell that stays is as it was, and one that's new is missing. Moving a window shifts
  nothing in its array, and no two of its cells share a slot.
- `next_request` asks only for missing cells, and is none only if there are none. If the cell under the
  vehicle is missing on any level, it asks for such a cell.
- A request is either all new ground or has none, whatever has been given up or marked stale. New ground
  is what hasn't been requested since it came into its window.
- An answer of the right size loads just the cells that have waited for it since it was requested, each
  with its own height. So a late or repeated one can't undo a correction, even one that has been saved.
  `retry` makes just those cells missing again.
- If `load_missing` succeeds, every missing cell is loaded. If it fails, the rest are still missing.
  Either way, cells that were waiting for a request of yours go on waiting.
- The windows can't move until the vehicle has been more than `slack / 2` cells from its start.
- After a drive, they stay put once it has made one move to a nearby point and one move back, for as
  long as it keeps to the rectangle between the two. Nearby means within both `slack / 2` and `lead`.

**Where the proofs stop**
- What's said of `save` and of `load_missing` is proved for the sample closures in proved.stet, which
  may succeed or fail. Stet can't prove it for every closure at once. (Its notes on "empty" claims and
  on code that isn't built are about what bench/ and demo/ leave unused.)
- The proofs end at your closures. They don't say that you stored a correction, read the right strip,
  gave each answer to the Terrain that asked for it, or flushed before dropping the Terrain.
- They're about calls that return. Indexes, arithmetic and a caller's mistakes, such as a level that
  doesn't exist or a row outside its view, are checked at run time, and panic.

## What's only tested

- That `load_missing` stores the heights that your `read` gave, and only fails if `read` fails or gives
  the wrong number of them. So the levels' agreement is proved for `next_request` and `load`, and rests
  on this for `load_missing`.
- That the cell under the vehicle is in reach, within the limit above.
- That the centre leads the vehicle and swings round after a turn. Only its distance from the vehicle
  is proved.
- That a straight road reads at most a tenth more than its ground.
- That strips ahead come before those beside and behind. The strip that ranks best is proved to be
  chosen, but the rank and the direction of travel are only tested.
- That wavering beyond the limit can keep moving the windows.
- That moves with no request between them add up to a few strips, and so do requests that are given up.
- That stale areas that overlap or touch are merged into whole rows, and how long that takes. Only that
  merging leaves the same cells missing is proved.
- That a strip that was given up doesn't hold up a stale area that's marked later.
- That marking an area twice leaves the same strips as marking it once. Only that it leaves the same
  cells missing is proved.
- The order of a patch's views, and the exact count that `unsaved()` gives.

tests/model.tests also runs random drives, with scans, blasts, late answers and failed saves, beside a
plain model. test/readme.sh runs the four examples above. It also gives each a failed read, and the
third each of its saves failing.

Your own `stet release` proves some of the claims again. test/release.sh releases each example as a new
program, and also a program for each call. test/blasts.sh times many stale areas in a built program.

## Where the code is

| File | What it does |
|-|-|
| terrain.stet | Has the public calls and their claims. Their workings are in its parts: windows.stet, saving.stet, resurvey.stet, stale.stet and footprint.stet. |
| ring.stet, with corrections.stet | Holds one level's heights, and knows which are unsaved. It uses layout.stet for the wrapping, marks.stet for the bits and view.stet for patches. |
| gaps.stet | Records which of a level's cells aren't loaded. Its part strips.stet cuts and merges them, and offers.stet chooses the next to request. |
| course.stet, placement.stet | Follow the vehicle, and decide where the windows go. |
| area.stet, rule.stet | Define points and rectangles, and the rules that make a coarser level. |
| proved.stet, agreement.stet, wavering.stet | Prove laws about several calls. |

After a change, run `stet prove --thorough`, and then `stet test --thorough --scripts`.
