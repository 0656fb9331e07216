# terrain

Keeps the ground heights around a moving vehicle, out of a height map that's too large for memory.
It holds nested square windows, each twice as coarse as the last, in arrays that wrap in both
directions. A move asks only for the strips that it uncovers, and never shifts a stored cell. The
package does no input or output: you read the strips, and you save the corrections.

Add it with `stet add path/to/terrain mine/terrain`.

```stet
import mine/terrain { Area, Correction, Point, Request, Terrain }

// Put your own height map behind these two.
fn read_strip(request: Request, edit heights: List<i32>) {
  heights.grow_by(request.area.cell_count(), 412_000)
}

fn save(corrections: [Correction]) {
  for it in corrections { Console.print("save {it.height} at {it.cell.x}, {it.cell.y}") }
}

fn main() {
  map = Area { west: 0, south: 0, east: 80_000, north: 50_000 }
  start = Point { x: 1000, y: 1000 }
  var ground = Terrain(map, start, side: 256, levels: 5)
  ground.load_missing(read_strip)
  ground.correct(start, 411_750)

  for x in 1001..=1500 {
    ground.move_to(Point { x, y: 1000 }, save)  // save 411750 at 1000, 1000
    ground.load_missing(read_strip)
  }

  if ground.height_at(start) is some(sample) {
    Console.print("{sample.height} from level {sample.level}")  // 412000 from level 3
  }

  ground.flush(save)  // Corrections that are still in a window are lost without this.
}
```

demo/main.stet drives across a pit, draws the levels and reads an area through its views.

## Calls

| Call | What it does |
|-|-|
| `Terrain(map, start, side, levels, lead, slack)` | Makes up to 32 windows of up to 32,768 cells a side. The side needn't be a power of two. |
| `move_to(position, save)` | Hands `save` the corrections that are about to leave, and then moves. If `save` fails, nothing changes. |
| `load_missing(read)` | Reads every missing strip, while you wait. |
| `next_request()` | Returns one strip to read in the background, most urgent first. |
| `load(request, heights)`, `retry(request)` | Answers a request, or gives it up so that it's offered again. Answers may come late, twice or out of order. |
| `height_at(point)` | Returns the height from the finest level that's loaded there, and that level. |
| `patch(area)`, `patch_at_level(area, level)` | Lends an area from the finest level that has all of it, or from the one you name. Its `views()` are one to four rectangles, and a view's `row(y)` is a slice of the ring itself. |
| `correct(point, height, level = 0)` | Changes one loaded cell of one level. |
| `flush(save)`, `unsaved()` | Saves, or counts, the corrections that are still held. |
| `position()`, `levels()`, `window(level)`, `is_loaded()` | Say where the vehicle and the windows are, and whether anything is missing. |

- **Coordinates** count cells, with x to the east and y to the north, up to ±2^40. An area leaves
  out its east and north edges. The points and areas that you pass are in cells of level 0. Requests,
  corrections, patches and windows are in their own level's cells: cell x of level n covers
  `x * 2^n` up to `(x + 1) * 2^n`.
- **Heights** are `i32`s in any unit, such as millimetres. A strip's heights go a row at a time from
  south to north, and each row from west to east.
- **Direction of travel.** The windows' centre runs up to `lead` cells ahead of the vehicle (a quarter
  of the side by default). It only moves when it's more than `slack` cells out of place (a
  thirty-second). Strips under the vehicle are requested first, and then those ahead of it, beside it
  and behind it.
- **Wavering.** Make `slack` at least twice as wide as a parked vehicle's position wavers, since each
  step also swings the lead. Within `slack / 2` cells of the start, wavering loads nothing. After a
  drive, wavering over up to `slack / 2` cells, and no more than `lead`, may move the windows at first,
  but loads nothing more once it has crossed its range and come back. One cell more can make requests
  at every step: with the default slack for a side of 256, the limit is 4 cells.
- **Your part.** Once `save` returns, a new read of those cells has to give the corrected heights.
  End each request with `load` or `retry`, on the Terrain that made it.

## Memory and speed

The windows take 4⅛ bytes a cell, allocated at the start. A read needs a buffer for its strip, which
at first is a whole window, and a save needs a list of its corrections. Queries look through their
level's unanswered requests, so don't keep hundreds of those out.

bench/main.stet gave these times on a shared x86-64 server, with eight levels of 1024 by 1024 (33 MiB).
They vary by up to a factor of two between runs.

| | |
|-|-|
| A one-cell step, with its strips stored (2,000 cells on average) | 1.4 µs northward, 5 µs eastward |
| `height_at`, at random near the vehicle | 7 ns |
| `height_at`, at random across all the levels, missing the cache | 60 ns |
| `patch` | 25 ns |
| `correct`, and handing that correction back | 12 ns and 15 ns |

## What's proved

For one level's window:
- After a move, a cell that stays has the height that it had, a cell that's new has none, and nothing
  in the array has been shifted. No two cells share a slot.
- An answer never changes a height that's loaded or corrected, and each height that it adds is the
  answer's height for that very cell.
- A correction is accepted exactly when its cell is loaded, and changes no other cell.
- The at most four pieces of an area have each of its cells once, and a view of a piece shows those
  cells' own slots.

For the whole:
- `height_at` answers from the finest level that has the point loaded, and is none only if no level
  has it or it's off the map.
- `height_at` and `patch` never allocate.
- A move or a flush whose save fails changes nothing. This is proved for one sample `save`.
- The rule that places the windows keeps a vehicle that's on the map inside the finest, and each
  window inside the next.

## What's only tested

These are tested, mostly by random drives with late answers and failed saves, beside a plain model
(tests/model.tests):
- Every correction is handed back, once and with its last height, before its slot is reused.
- The requests cover the uncovered ground exactly, and an answer does load the cells that wait for it.
- An answer that was read before a correction was saved can't bring the old height back.
- `patch` picks the finest level, and puts its views together from the right pieces.
- Each move applies the placing rule to every level.
- The lead, the slack and the order of requests.

Indexes, arithmetic and a caller's mistakes, such as a level that doesn't exist or a row outside its
view, are checked at run time, and panic.
