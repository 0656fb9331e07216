// Times each operation on windows of 1024 by 1024 cells, over a map of a million cells a side.
// Pass another side to time that.
import random
import terrain { Area, Point, Request, Side, Terrain }

const levels = 8
const map = Area { west: 0, south: 0, east: 1_000_000, north: 1_000_000 }
const start = Point { x: 300_000, y: 300_000 }

// `work` returns how many things it did, and a number that depends on all of them.
fn report<E>(title: Str, unit: Str, work: fn() -> (Int, Int) fails E) fails E {
  began = Clock.monotonic()
  (count, checksum) = work()
  nanoseconds = (Clock.monotonic() - began).float_seconds() * 1e9 / F64(count)
  Console.print(
    "{title.pad_end(34)}{nanoseconds.to_fixed(2).pad_start(9)} ns a {unit}  ({checksum})"
  )
}

// Answers every request from one buffer, so that only the package's own work is timed.
fn answer_all(edit terrain: Terrain, buffer: [i32]) -> Int {
  var cells = 0
  while terrain.next_request() is some(request) {
    terrain.load(request, buffer[..request.area.cell_count()])
    cells += request.area.cell_count()
  }

  cells
}

// Returns the number of cells that were loaded.
fn drive(edit terrain: Terrain, buffer: [i32], steps: Int, east: Int, north: Int) -> Int {
  var cells = 0
  for _ in 0..steps {
    terrain.move_to(
      Point { x: terrain.position().x + east, y: terrain.position().y + north },
      _ => {},
    )
    cells += answer_all(edit terrain, buffer)
  }

  cells
}

fn query(terrain: Terrain, reach: Int) -> (Int, Int) {
  var rng = random.new(1), total = 0
  here = terrain.position()
  points = List.filled_by(1 << 16, _ => Point {
    x: here.x + rng.below(2 * reach) - reach,
    y: here.y + rng.below(2 * reach) - reach,
  })

  for _ in 0..200 {
    for point in points { total += terrain.height_at(point)?.height else 0 }
  }

  (200 * points.size, total)
}

fn main() {
  side: Side = if Env.args() is [text] { text.to_int() else panic("not a number") } else { 1024 }
  buffer = List.filled_by(side * side, i => i32(i))
  var terrain = Terrain(map, start, side, levels)
  report("first load", "cell", () => (answer_all(edit terrain, buffer), 0))
  report("drive east", "step", () => (100_000, drive(edit terrain, buffer, 100_000, 1, 0)))
  report("drive north", "step", () => (100_000, drive(edit terrain, buffer, 100_000, 0, 1)))
  report("height_at, near the vehicle", "query", () => query(terrain, side / 8 + 1))
  report("height_at, anywhere", "query", () => query(terrain, side << (levels - 2)))

  window = terrain.window(0)
  report("patch", "call", () => {
    var views = 0
    for i in 0..1_000_000 {
      views += terrain.patch(Area { ..window, west: window.west + i % side })?.views().size else 0
    }

    (1_000_000, views)
  })

  report("correct a whole window", "cell", () => {
    for y in window.south..window.north {
      for x in window.west..window.east { terrain.correct(Point { x, y }, 7) }
    }

    (window.cell_count(), terrain.unsaved())
  })

  report("jump, saving all of it", "cell", () => {
    var saved = 0
    terrain.move_to(start, corrections => { saved += corrections.size })
    (window.cell_count(), saved)
  })

  var exact = Terrain(map, start, side, levels, slack: 0)
  _ = answer_all(edit exact, buffer)
  report(
    "drive east, with no slack",
    "step",
    () => (20_000, drive(edit exact, buffer, 20_000, 1, 0)),
  )

  for i in 0..100_000 {
    exact.move_to(Point { x: start.x + i, y: start.y + i }, _ => {})
  }

  report("catch up after a long stall", "cell", () => (answer_all(edit exact, buffer), 0))

  time_blasts(edit exact, buffer)

  // In a smaller window, even the ground under the vehicle can be out of reach.
  if side >= 3 { time_scans(side, buffer) }
}

fn time_blasts(edit terrain: Terrain, buffer: [i32]) {
  report("mark_stale, the whole map", "call", () => {
    terrain.mark_stale(map, _ => {})
    (1, 0)
  })

  _ = answer_all(edit terrain, buffer)
  var rng = random.new(1)
  report("mark_stale and load, 8 by 8", "call", () => {
    var cells = 0
    for _ in 0..100_000 {
      terrain.mark_stale(random_bench(edit rng, terrain.window(0)), _ => {})
      cells += answer_all(edit terrain, buffer)
    }

    (100_000, cells)
  })

  report("the same, 1,000 before a read", "call", () => {
    for _ in 0..1000 {
      terrain.mark_stale(random_bench(edit rng, terrain.window(0)), _ => {})
    }

    (1000, answer_all(edit terrain, buffer))
  })
}

fn random_bench(edit rng: random.Rng, window: Area) -> Area {
  west = window.west + rng.below(window.columns())
  south = window.south + rng.below(window.rows())
  Area { west, south, east: west + 8, north: south + 8 }
}

fn time_scans(side: Side, buffer: [i32]) {
  var terrain = Terrain(map, start, side, levels, rule: :mean)
  _ = answer_all(edit terrain, buffer)
  window = terrain.window(0)
  scan = Area {
    west: window.west + 1,
    south: window.south + 1,
    east: window.east - 1,
    north: window.north - 1,
  }

  report("correct_area, with a rule", "cell", () => {
    terrain.correct_area(scan, buffer[..scan.cell_count()])
    (scan.cell_count(), terrain.unsaved())
  })

  report("correct, with a rule", "call", () => {
    for i in 0..1_000_000 {
      terrain.correct(Point { ..start, x: scan.west + i % scan.columns() }, i32(i))
    }

    (1_000_000, terrain.unsaved())
  })
}
