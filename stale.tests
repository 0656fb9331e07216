// Marking areas stale.
import random

// Says whether two strips have cells side by side in a row, or would make a rectangle.
fn should_be_merged(a: Area, b: Area) -> Bool {
  a.joined(b).cell_count() == a.cell_count() + b.cell_count()
    or cells_of(a).any(cell => b.has(at(cell.x + 1, cell.y)))
}

// Checks that a level's requests have just these cells, once each, and aren't cut up for nothing.
fn expect_whole_rows(requests: [Request], level: Level, expected: Set<Point>) {
  areas = requests.filter(it => it.level == level).map(it => it.area)
  cells = areas.flat_map(cells_of)
  expect Set.of(cells) == expected and cells.size == expected.size
  for a in areas { expect not areas.any(b => a != b and should_be_merged(a, b)) }
}

// They're small enough, and close enough together, that many of them overlap or touch.
fn random_benches(seed: u64) -> List<Area> {
  var rng = random.new(seed)
  widest = 1 + rng.below(9)
  List.filled_by(rng.below(200 / widest), _ => {
    (west, south) = (rng.below(18) - 10, rng.below(18) - 10)
    box(west, south, west + 1 + rng.below(widest), south + 1 + rng.below(widest))
  })
}

fn Terrain.cells_under(self, benches: [Area], level: Level) -> Set<Point> {
  Set.of(benches.flat_map(bench => cells_of(bench.at_level(level).within(@window(level)))))
}

// --- What's read again ---

test "a stale area has no heights until the cells that cover it are read again" {
  var terrain = flat_terrain()
  terrain.blast(box(1, 1, 3, 2))
  expect terrain.height_at(at(1, 1)) is none and not terrain.is_loaded()
  expect terrain.height_at(at(0, 0)) == Sample { height: 1000, level: 0 }
  requests = terrain.requests()
  expect strips(requests) == [(2, box(0, 0, 1, 1)), (1, box(0, 0, 2, 1)), (0, box(1, 1, 3, 2))]
  terrain.answer(requests, :flat(900))
  expect terrain.height_at(at(1, 1)) == Sample { height: 900, level: 0 }
  expect terrain.height_at(at(0, 0)) == Sample { height: 1000, level: 0 }
}

test "a distant stale area is only read on the level that reaches it" {
  var terrain = flat_terrain()
  terrain.blast(box(10, 0, 11, 1))
  requests = terrain.requests()
  expect strips(requests) == [(2, box(2, 0, 3, 1))]
  expect terrain.height_at(at(8, 3)) is none
  expect terrain.height_at(at(12, 0)) == Sample { height: 1000, level: 2 }
  terrain.answer(requests, :flat(900))
  expect terrain.height_at(at(8, 3)) == Sample { height: 900, level: 2 }
  expect terrain.height_at(at(12, 0)) == Sample { height: 1000, level: 2 }
}

test "an area that's marked twice is requested once, and any level that arrives stands in" {
  var terrain = flat_terrain()
  cell = box(-1, -1, 0, 0)
  terrain.blast(cell)
  terrain.blast(cell)
  requests = terrain.requests()
  expect strips(requests) == [(2, cell), (1, cell), (0, cell)]
  expect terrain.patch(box(-2, -2, 0, 0)) is none
  terrain.answer([requests[1]], :flat(900))
  expect terrain.height_at(at(-1, -1)) == Sample { height: 900, level: 1 }
  expect terrain.patch(box(-2, -2, 0, 0))?.level == 1
}

test "marking an area again changes nothing, even after another that overlaps it" {
  var terrain = if each(true, false) { new_terrain().loaded() } else { new_terrain() }
  _ = terrain.requests()
  terrain.blast(box(-3, -1, 3, 1))
  terrain.blast(box(-1, -3, 1, 3))
  once = terrain
  terrain.blast(each(box(-3, -1, 3, 1), box(-1, -3, 1, 3)))
  expect terrain == once
}

test "the largest stale area has each whole window read once" {
  var terrain = flat_terrain(map: each(pit, everywhere))
  terrain.blast(everywhere)
  for cell in 0..40 * 40 {
    expect terrain.height_at(at(cell % 40 - 20, cell / 40 - 20)) is none
  }

  whole = box(-4, -4, 4, 4)
  expect strips(terrain.requests()) == [(2, whole), (1, whole), (0, whole)]
}

test "a stale area that's empty, off the map or outside every window changes nothing" {
  var terrain = flat_terrain()
  terrain.correct(at(0, 0), 5)
  before = terrain
  expect terrain.blast(each(box(0, 0, 0, 5), box(50, 50, 60, 60), box(200, 0, 300, 5))).is_empty()
  expect terrain == before and terrain.is_loaded() and terrain.next_request() is none
}

test "the part of a stale area that's off the map is ignored, even under a coarse cell" {
  var terrain = flat_terrain(map: box(0, 0, 5, 5), start: at(2, 2))
  before = terrain
  terrain.blast(box(5, 0, 6, 1))
  expect terrain == before
  terrain.blast(box(4, 0, 9, 1))
  expect strips(terrain.requests()).sorted_by(it => it.0)
    == [(0, box(4, 0, 5, 1)), (1, box(2, 0, 3, 1)), (2, box(1, 0, 2, 1))]
}

test "an answer to an earlier request fills all but the stale cells" {
  var terrain = new_terrain(pit)
  early = terrain.requests()
  terrain.blast(box(1, 1, 2, 2))
  terrain.answer(early, :flat(1000))
  expect terrain.height_at(at(1, 1)) is none
  expect terrain.height_at(at(0, 0)) == Sample { height: 1000, level: 0 }
  terrain.answer_all(:flat(900))
  expect terrain.height_at(at(1, 1)) == Sample { height: 900, level: 0 }
  loaded = terrain
  terrain.answer(early, :flat(1000))
  expect terrain == loaded
}

test "after a second blast, the first one's answers don't fill the same strips" {
  var terrain = flat_terrain()
  terrain.blast(box(1, 1, 2, 2))
  first = terrain.requests()
  terrain.blast(box(1, 1, 2, 2))
  second = terrain.requests()
  terrain.answer(first, :flat(900))
  expect strips(first) == strips(second) and terrain.height_at(at(1, 1)) is none
  terrain.answer(second, :flat(800))
  expect terrain.height_at(at(1, 1)) == Sample { height: 800, level: 0 }
}

test "stale cells that leave aren't requested, and those behind wait for the ground ahead" {
  var terrain = flat_terrain()
  terrain.blast(box(-4, 0, -3, 1))
  terrain.drive(2, 0)
  expect strips(terrain.requests())
    == [(0, box(4, -4, 6, 4)), (1, box(4, -4, 5, 4)), (2, box(-1, 0, 0, 1)), (1, box(-2, 0, -1, 1))]
}

// --- How its strips are cut and merged ---

test "however areas are marked, each stale cell is requested once, with the rest of its row" (
  seed: u64,
) {
  var terrain = Terrain(mine, at(0, 0), 16, 3)
  if each(true, false) { terrain.answer_all() } else { _ = terrain.requests() }
  benches = random_benches(seed)
  for bench in benches { terrain.blast(bench) }
  once = terrain
  for bench in benches { terrain.blast(bench) }
  expect terrain == once

  requests = terrain.requests()
  for level in 0..3 {
    expect_whole_rows(requests, level, terrain.cells_under(benches, level))
  }
}

test "stale areas aren't cut up by reads that fail between them" (seed: u64) {
  var terrain = one_level(40)
  benches = random_benches(seed)
  for bench in benches {
    terrain.blast(bench)
    terrain.give_up_all()
  }

  expect_whole_rows(terrain.requests(), 0, terrain.cells_under(benches, 0))
}

test "a request that stale areas have cut up is whole again if it's given up" (seed: u64) {
  var terrain = one_level(40)
  terrain.blast(box(-18, -18, 18, 18))
  request = try terrain.next_request()
  for bench in random_benches(seed) { terrain.blast(bench) }
  terrain.retry(request)
  expect strips(terrain.requests()) == strips([request])
}

test "a stale place that can't be read doesn't hold up a later area that touches it" {
  var terrain = one_level(8)
  terrain.blast(box(0, 0, 1, 2))
  terrain.answer_all_but([at(0, 0)])
  terrain.blast(box(each(0, 1), 0, 3, 2))
  terrain.retry(try terrain.next_request())
  terrain.answer_all_but([at(0, 0)])
  expect terrain.patch(box(1, 0, 3, 2)) is not none
}

test "the part of a stale area that's new ground stays in the new strip" {
  var terrain = one_level(8)
  terrain.drive(2, 0)
  terrain.blast(box(2, 0, 6, 1))
  expect strips(terrain.requests()) == [(0, box(2, 0, 4, 1)), (0, box(4, -4, 6, 4))]
}

test "a move that trims stale strips doesn't merge what's left of them" {
  var terrain = one_level(8)
  terrain.blast(box(0, 0, 2, 1))
  terrain.blast(box(-4, 1, 2, 2))
  terrain.drive(4, 0)
  expect strips(terrain.requests())
    == [(0, box(4, -4, 8, 4)), (0, box(0, 0, 2, 1)), (0, box(0, 1, 2, 2))]
}

// --- Corrections in and beside the area ---

test "a stale cell's correction is handed back once, and the others stay unsaved" {
  var terrain = flat_terrain()
  terrain.correct(at(1, 1), 5)
  terrain.correct(at(0, 1), 6)
  terrain.correct(at(3, 3), 7, level: 2)
  expect terrain.blast(box(1, 1, 2, 2)) == [corrected(0, 1, 1, 5), corrected(2, 0, 0, 7)]
  expect terrain.height_at(at(1, 1)) is none and terrain.blast(box(1, 1, 2, 2)).is_empty()
  terrain.answer_all(:flat(900))
  expect terrain.height_at(at(1, 1))?.height == 900
  expect terrain.flushed() == [corrected(0, 0, 1, 6)]
}

test "if a stale cell's correction can't be saved, nothing changes" {
  var terrain = flat_terrain()
  terrain.correct(at(1, 1), 5)
  before = terrain
  expect terrain.mark_stale(box(1, 1, 2, 2), _ => fail DiskFull {}) fails DiskFull {}
  expect terrain == before
  expect terrain.mark_stale(box(2, 2, 3, 3), _ => fail DiskFull {}) succeeds
}

test "with a rule, the corrections that a stale cell is made from are handed back, and stay" {
  var terrain = flat_terrain(:mean)
  terrain.correct(at(1, 1), 1400)
  terrain.correct(at(3, 3), 1800)
  expect terrain.blast(box(0, 0, 1, 1)) == [
    corrected(0, 1, 1, 1400),
    corrected(1, 0, 0, 1100),
    corrected(1, 1, 1, 1200),
    corrected(2, 0, 0, 1075),
  ]

  expect strips(terrain.requests()) == [2, 1, 0].map(level => (level, box(0, 0, 1, 1)))
  expect terrain.cell(0, 1, 1) == 1400 and terrain.cell(1, 1, 1) == 1200
  expect terrain.flushed() == [corrected(0, 3, 3, 1800)]
}

test "with a rule, one call for a whole blast hands back all that the office needs to mend it" {
  var terrain = flat_terrain(:mean)
  terrain.correct(at(2, 1), 1400)
  expect terrain.drive(8, 0) == [corrected(0, 2, 1, 1400)]
  terrain.answer_all(:flat(1000))
  expect terrain.blast(box(0, 0, 4, 1)) == [corrected(1, 1, 0, 1100), corrected(2, 0, 0, 1025)]
  expect terrain.unsaved() == 0

  // The office has lowered (0, 0) and (3, 0) to 0, and made the cells above them again.
  requests = terrain.requests()
  expect strips(requests) == [(2, box(0, 0, 1, 1)), (1, box(0, 0, 2, 1))]
  terrain.load(requests[0], [900])
  terrain.load(requests[1], [750, 850])
  expect terrain.height_at(at(3, 0)) == Sample { height: 850, level: 1 }
}

test "with a rule, a correction beside a stale area waits for the new heights" {
  var terrain = flat_terrain(:mean)
  terrain.blast(box(0, 0, 1, 1))
  expect terrain.correct(at(3, 3), 2000) fails :not_arrived
  terrain.answer_all(:flat(900))
  expect terrain.correct(at(3, 3), 2000) succeeds
}
