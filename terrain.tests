// The helpers that the tests of several subjects share.
import random

const far = area.max_coordinate
const everywhere = box(-far, -far, far, far)
const mine = box(-1000, -1000, 1000, 1000)
const pit = box(-100, -100, 100, 100)

type Hop = Int where -9 <= it <= 9

data DiskFull {}
data Unreadable {}

fn at(x: Coordinate, y: Coordinate) -> Point { Point { x, y } }

fn box(west: Coordinate, south: Coordinate, east: Coordinate, north: Coordinate) -> Area {
  Area { west, south, east, north }
}

fn corrected(level: Level, x: Coordinate, y: Coordinate, height: i32) -> Correction {
  Correction { cell: at(x, y), height, level }
}

fn cells_of(area: Area) -> List<Point> {
  List.filled_by(
    area.cell_count(),
    i => at(area.west + i % area.columns(), area.south + i / area.columns()),
  )
}

fn strips(requests: [Request]) -> List<(Int, Area)> {
  requests.map(request => (Int(request.level), request.area))
}

// What the office's map holds.
type Surface = uneven | flat(i32)

// No two cells of the mine have the same height, so one from the wrong place can't pass.
fn unique_height(level: Level, x: Int, y: Int) -> i32 { i32((y * 2000 + x) * 32 + level) }

fn heights_for(request: Request, surface: Surface = :uneven) -> List<i32> {
  match surface {
    :uneven => cells_of(request.area).map(cell => unique_height(request.level, cell.x, cell.y))
    :flat(height) => List.filled(request.area.cell_count(), height)
  }
}

// Its windows are centred on the vehicle, and have nothing loaded.
fn new_terrain(
  map: Area = mine,
  start: Point = at(0, 0),
  side: Side = 8,
  levels: LevelCount = 3,
  rule: Rule? = none,
) -> Terrain {
  Terrain(map, start, side, levels, lead: 0, slack: 0, rule: rule)
}

fn Terrain.loaded(take self, surface: Surface = :uneven) -> Terrain {
  @answer_all(surface)
  self
}

fn one_level(side: Side) -> Terrain { new_terrain(side: side, levels: 1).loaded() }

fn flat_terrain(rule: Rule? = none, map: Area = pit, start: Point = at(0, 0)) -> Terrain {
  new_terrain(map, start, rule: rule).loaded(:flat(1000))
}

// Takes all of the requests.
fn Terrain.requests(edit self) -> List<Request> {
  var requests = List<Request>()
  while @next_request() is some(request) { requests.push(request) }
  requests
}

fn Terrain.answer(edit self, requests: [Request], surface: Surface = :uneven) {
  for request in requests { @load(request, heights_for(request, surface)) }
}

fn Terrain.answer_all(edit self, surface: Surface = :uneven) {
  @load_missing((request, edit heights) => heights.append(heights_for(request, surface)))
}

// Takes all of the requests, gives up those that have an unreadable cell, and answers the rest.
fn Terrain.answer_all_but(edit self, unreadable: [Point]) {
  for request in @requests() {
    if unreadable.any(cell => request.area.has(cell)) {
      @retry(request)
    } else {
      @answer([request])
    }
  }
}

fn Terrain.give_up_all(edit self) {
  for request in @requests() { @retry(request) }
}

// Moves, and returns what was handed back for saving.
fn Terrain.drive(edit self, x: Coordinate, y: Coordinate) -> ignorable List<Correction> {
  var saved = List<Correction>()
  @move_to(at(x, y), corrections => saved.extend(corrections))
  saved
}

fn Terrain.hop(edit self, east: Int, north: Int) {
  @drive(@position().x + east, @position().y + north)
}

// Says that an area has new heights, and returns what was handed back for saving.
fn Terrain.blast(edit self, ground: Area) -> ignorable List<Correction> {
  var saved = List<Correction>()
  @mark_stale(ground, corrections => saved.extend(corrections))
  saved
}

fn Terrain.flushed(edit self) -> List<Correction> {
  var saved = List<Correction>()
  @flush(corrections => saved.extend(corrections))
  saved
}

// x and y count the level's own cells.
fn Terrain.cell(self, level: Level, x: Coordinate, y: Coordinate) -> i32? {
  @rings[level].get(at(x, y))
}

test "at the start, each whole window is requested, coarsest first" {
  var terrain = new_terrain()
  expect terrain.height_at(at(0, 0)) is none and not terrain.is_loaded()
  whole = box(-4, -4, 4, 4)
  expect strips(terrain.requests()) == [(2, whole), (1, whole), (0, whole)]
}

test "heights get coarser away from the vehicle" {
  terrain = new_terrain().loaded()
  expect terrain.is_loaded()
  expect terrain.height_at(at(3, -4)) == Sample { height: unique_height(0, 3, -4), level: 0 }
  expect terrain.height_at(at(4, -5)) == Sample { height: unique_height(1, 2, -3), level: 1 }
  expect terrain.height_at(at(-16, 15)) == Sample { height: unique_height(2, -4, 3), level: 2 }
  expect terrain.height_at(at(16, 0)) is none
}

test "a step requests one strip, and a coarser level stands in until it arrives" {
  var terrain = new_terrain().loaded()
  terrain.drive(1, 0)
  requests = terrain.requests()
  expect strips(requests) == [(0, box(4, -4, 5, 4))]
  expect terrain.height_at(at(4, 0)) == Sample { height: unique_height(1, 2, 0), level: 1 }
  terrain.answer([requests[0]])
  expect terrain.height_at(at(4, 0)) == Sample { height: unique_height(0, 4, 0), level: 0 }
}

test "a late answer doesn't land in slots that other cells now have" {
  var terrain = new_terrain()
  late = terrain.requests()
  terrain.drive(3, 0)
  terrain.answer_all()
  terrain.answer(late)
  for x in -1..7 {
    expect terrain.height_at(at(x, 0))?.height == unique_height(0, x, 0)
  }

  expect terrain.is_loaded()
}

test "a request that's given up is made again, for what's still in the window" {
  var terrain = new_terrain()
  finest = terrain.requests()[2]
  terrain.drive(1, 0)
  _ = terrain.requests()
  terrain.retry(finest)
  expect strips(terrain.requests()) == [(0, box(-3, -4, 4, 4))]
}

test "an answer of the wrong size is refused, and the right one is still accepted" {
  var terrain = new_terrain()
  request = try terrain.next_request()
  expect terrain.load(request, [1, 2, 3]) fails :wrong_size(64, 3)
  expect terrain.height_at(at(0, 0)) is none
  terrain.answer([request])
  expect terrain.height_at(at(0, 0))?.level == 2
}

test "another terrain's request for another place is ignored" {
  var terrain = new_terrain(), other = new_terrain()
  other.drive(100, 0)
  _ = terrain.requests()
  terrain.answer(other.requests())
  expect terrain.height_at(at(0, 0)) is none
}

test "nothing off the map is requested or returned" {
  var terrain = new_terrain(box(-1, 0, 5, 3))
  requests = terrain.requests()
  expect strips(requests) == [(2, box(-1, 0, 2, 1)), (1, box(-1, 0, 3, 2)), (0, box(-1, 0, 4, 3))]
  terrain.answer(requests)
  expect terrain.height_at(at(4, 0))?.level == 1 and terrain.height_at(at(5, 0)) is none
  terrain.drive(500, 500)
  expect terrain.next_request() is none
}

test "a map with no cells is refused" { expect new_terrain(box(5, 0, 5, 9)) fails :empty_map }

test "a corrected cell is handed back once, with its last height, on the step that it leaves" {
  var terrain = new_terrain().loaded()
  terrain.correct(at(-3, 2), 70)
  terrain.correct(at(-3, 2), 77)
  expect terrain.height_at(at(-3, 2))?.height == 77 and terrain.unsaved() == 1
  expect terrain.drive(1, 0).is_empty()
  expect terrain.drive(2, 0) == [corrected(0, -3, 2, 77)]
  terrain.answer_all()
  expect terrain.unsaved() == 0 and terrain.drive(500, 0).is_empty()
}

test "a jump hands back the corrections of every level" {
  var terrain = new_terrain().loaded()
  terrain.correct(at(3, 3), 1)
  terrain.correct(at(-9, 9), 2, level: 2)
  expect terrain.drive(-700, 900) == [corrected(0, 3, 3, 1), corrected(2, -3, 2, 2)]
}

test "a move and a flush each hand back the corrections of all 32 levels" {
  var terrain = new_terrain(side: 2, levels: 32).loaded()
  for level in 0..32 { terrain.correct(at(0, 0), i32(level), level) }
  saved = if each(true, false) { terrain.drive(far, 0) } else { terrain.flushed() }
  expect saved == List.filled_by(32, i => corrected(i, 0, 0, i32(i)))
  expect terrain.unsaved() == 0
}

test "a correction is handed back even if the cell already had that height" {
  var terrain = new_terrain().loaded()
  height = unique_height(0, 1, 2)
  terrain.correct(at(1, 2), height)
  expect terrain.unsaved() == 1
  expect terrain.drive(50, 0) == [corrected(0, 1, 2, height)]
}

test "save isn't called when there's nothing to hand back" {
  var terrain = new_terrain().loaded()
  expect terrain.flush(_ => fail DiskFull {}) succeeds
  terrain.correct(at(0, 0), 5)
  expect terrain.move_to(at(1, 0), _ => fail DiskFull {}) succeeds
}

test "if saving fails, nothing moves and the correction is handed back again" {
  var terrain = new_terrain().loaded()
  terrain.correct(at(0, 0), 5)
  expect terrain.move_to(at(50, 0), _ => fail DiskFull {}) fails DiskFull {}
  expect terrain.flush(_ => fail DiskFull {}) fails DiskFull {}
  expect terrain.height_at(at(0, 0))?.height == 5 and terrain.is_loaded()
  expect terrain.drive(50, 0) == [corrected(0, 0, 0, 5)]
}

test "a flush saves corrections that haven't left, and keeps their heights" {
  var terrain = new_terrain().loaded()
  terrain.correct(at(1, 1), 5)
  expect terrain.flushed() == [corrected(0, 1, 1, 5)]
  expect terrain.height_at(at(1, 1))?.height == 5 and terrain.unsaved() == 0
  expect terrain.drive(50, 0).is_empty()
}

test "a cell that isn't loaded can't be corrected" {
  var terrain = new_terrain().loaded()
  terrain.drive(1, 0)
  expect terrain.correct(each(at(4, 0), at(-4, 0), at(5000, 0)), 5) fails :not_loaded
  expect terrain.unsaved() == 0
}

test "an answer that was read before a correction was saved can't bring the old height back" {
  var terrain = new_terrain()
  early = terrain.requests()[2]
  terrain.drive(50, 0)
  terrain.drive(0, 0)
  terrain.answer_all()
  terrain.correct(at(0, 0), 5)
  terrain.answer([early])
  expect terrain.height_at(at(0, 0))?.height == 5

  terrain.drive(50, 0)
  terrain.drive(0, 0)
  _ = terrain.requests()
  terrain.answer([early])
  expect terrain.height_at(at(0, 0)) is none
}

test "an area's heights go a row at a time, even where the array wraps" {
  var terrain = flat_terrain()
  terrain.correct_area(box(-1, -1, 2, 1), [1, 2, 3, 4, 5, 6])
  expect terrain.height_at(at(1, -1))?.height == 3 and terrain.unsaved() == 6
  expect terrain.drive(50, 0).sorted_by(it => it.height) == [
    corrected(0, -1, -1, 1),
    corrected(0, 0, -1, 2),
    corrected(0, 1, -1, 3),
    corrected(0, -1, 0, 4),
    corrected(0, 0, 0, 5),
    corrected(0, 1, 0, 6),
  ]
}

test "with no rule, an area can go up to its window's edge, and the coarser levels stay" {
  var terrain = flat_terrain(start: at(1, 0))
  before = terrain
  terrain.correct_area(box(0, 0, 5, 1), [1, 2, 3, 4, 5])
  expect terrain.unsaved() == 5 and terrain.cell(0, 4, 0) == 5
  expect terrain.rings[1..] == before.rings[1..]
}

test "an area is refused for the first reason that applies, and nothing changes" {
  var terrain = flat_terrain()
  terrain.drive(1, 0)
  before = terrain
  expect terrain.correct_area(each(box(0, 0, 0, 5), box(500, 0, 505, 0)), [1]) fails :empty_area
  expect terrain.correct_area(box(0, 0, 101, 1), [1]) fails :off_map
  expect terrain.correct_area(box(3, 0, 6, 1), [1]) fails :out_of_reach
  expect terrain.correct_area(box(3, 0, 5, 1), [1]) fails :wrong_area_size(2, 1)
  expect terrain.correct_area(box(3, 0, 5, 1), [1, 2, 3]) fails :wrong_area_size(2, 3)
  expect terrain.correct_area(box(3, 0, 5, 1), [1, 2]) fails :not_arrived
  expect terrain == before
}

fn resurveyed_terrain() -> Terrain {
  var terrain = flat_terrain(:mean)
  terrain.correct_area(box(0, 0, 3, 2), [1100, 1200, 1300, 1400, 1500, 1602])
  terrain
}

test "a rule carries an area up to every level" {
  terrain = resurveyed_terrain()
  expect terrain.cell(1, 0, 0) == 1300 and terrain.cell(1, 1, 0) == 1226
  expect terrain.cell(2, 0, 0) == 1132 and terrain.unsaved() == 9
}

test "each level's new heights are handed back as they leave, and the next level shows its own" {
  var terrain = resurveyed_terrain()
  expect terrain.drive(6, 0) == [
    corrected(0, 0, 0, 1100),
    corrected(0, 1, 0, 1200),
    corrected(0, 0, 1, 1400),
    corrected(0, 1, 1, 1500),
  ]

  expect terrain.height_at(at(0, 0)) == Sample { height: 1300, level: 1 }
  expect terrain.drive(12, 0) == [
    corrected(0, 2, 0, 1300),
    corrected(0, 2, 1, 1602),
    corrected(1, 0, 0, 1300),
    corrected(1, 1, 0, 1226),
  ]

  expect terrain.height_at(at(0, 0)) == Sample { height: 1132, level: 2 }
  expect terrain.flushed() == [corrected(2, 0, 0, 1132)]
}

test "the lowest and the highest come from the cells as they now stand" {
  (rule, first, second) = each((Rule.lowest, 400, 1000), (Rule.highest, 1000, 1500))
  var terrain = flat_terrain(rule)
  for (height, expected) in [(400, first), (1500, second)] {
    terrain.correct(at(-1, -1), i32(height))
    expect terrain.cell(1, -1, -1) == i32(expected) and terrain.cell(2, -1, -1) == i32(expected)
    expect terrain.unsaved() == 3
  }
}

test "cells that are off the map are left out of a mean" {
  var terrain = new_terrain(box(0, 0, 5, 5), at(2, 2), rule: :mean).loaded(:flat(-10))
  terrain.correct(at(4, 0), -15)
  expect terrain.cell(1, 2, 0) == -12 and terrain.cell(2, 1, 0) == -11
  terrain.correct(at(4, 4), 7)
  expect terrain.cell(1, 2, 2) == 7 and terrain.cell(2, 1, 1) == 7
  expect terrain.correct_area(box(4, 4, 6, 5), [1, 2]) fails :off_map
}

test "a mean works for the lowest and highest heights that can be stored" {
  var terrain = new_terrain(pit, rule: :mean).loaded(:flat(2_147_483_647))
  terrain.correct(at(0, 0), -2_147_483_648)
  expect terrain.cell(1, 0, 0) == 1_073_741_823 and terrain.cell(2, 0, 0) == 1_879_048_191
}

test "with a rule, a cell at a window's edge is out of reach, and a coarser one is refused" {
  var terrain = flat_terrain(:mean, start: at(1, 0))
  before = terrain
  expect terrain.correct_area(box(0, 0, 5, 1), [1, 2, 3, 4, 5]) fails :out_of_reach
  expect terrain.correct_area(box(0, 0, 5, 1), [1, 2, 3, 4]) fails :out_of_reach
  expect terrain.correct(at(4, 0), 5) fails :out_of_reach
  expect terrain.correct(each(at(0, 0), at(5000, 0)), 5, level: 1) fails :made_by_rule
  expect terrain == before and terrain.unsaved() == 0
}

test "a coarser window's edge puts a cell out of reach too, even while a finer strip is missing" {
  var terrain = new_terrain(pit, at(1, 1), side: 2, rule: :mean)
  expect terrain.window(0) == box(0, 0, 2, 2) and terrain.window(1) == box(-1, -1, 1, 1)
  expect terrain.correct(at(1, 1), 5) fails :out_of_reach
}

test "the cell under the vehicle is in reach if lead and slack leave one cell to spare" (
  hops: [(Hop, Hop); 20],
) {
  (side, lead, slack) = each((3, 0, 0), (4, 0, 0), (5, 1, 0), (8, 0, 2), (16, 4, 2))
  var terrain = Terrain(mine, at(0, 0), side, 5, lead, slack, :mean)
  for (east, north) in hops {
    terrain.hop(east, north)
    terrain.answer_all(:flat(1000))
    expect terrain.correct(terrain.position(), 7) succeeds
  }
}

test "a correction waits for the coarsest level, and a second answer doesn't undo it" {
  var terrain = new_terrain(pit, rule: :mean)
  requests = terrain.requests()
  terrain.answer(requests.filter(request => request.level != 2), :flat(1000))

  waiting = terrain
  expect terrain.correct_area(box(0, 0, 1, 1), [2000, 2000]) fails :wrong_area_size(1, 2)
  expect terrain.correct_area(box(0, 0, 1, 1), [2000]) fails :not_arrived
  expect terrain == waiting and terrain.unsaved() == 0

  coarsest = try requests.first_where(request => request.level == 2)
  terrain.answer([coarsest], :flat(1000))
  terrain.correct_area(box(0, 0, 1, 1), [2000])
  expect terrain.cell(1, 0, 0) == 1250 and terrain.cell(2, 0, 0) == 1063
  accepted = terrain
  terrain.answer([coarsest], :flat(1000))
  expect terrain == accepted
}

test "a correction waits for a cell that it only reads" {
  var terrain = flat_terrain(:mean, start: at(1, 0))
  terrain.drive(2, 0)
  expect terrain.cell(0, 4, 0) == 1000 and terrain.correct(at(4, 0), 2000) fails :not_arrived
  terrain.answer_all(:flat(1000))
  expect terrain.correct(at(4, 0), 2000) succeeds
}

test "the largest area and the furthest point are refused without overflowing" {
  var terrain = flat_terrain(:mean, everywhere)
  expect terrain.correct_area(terrain.map, [1]) fails :out_of_reach
  expect terrain.correct_area(box(0, 0, 0, 5), []) fails :empty_area
  expect terrain.correct(each(at(far, 0), at(0, far)), 1) fails :off_map
}

test "a correction reaches all 32 levels at the corners of the largest map" {
  corner = at(each(-far, far - 1), each(-far, far - 1))
  var terrain = Terrain(everywhere, corner, 8, 32, rule: :lowest)
  terrain.answer_all(:flat(1000))
  terrain.correct(corner, 7)
  expect terrain.flushed()
    == List.filled_by(32, level => Correction { cell: corner.at_level(level), height: 7, level })
}

test "a stale area has no heights until the cells that cover it are read again" {
  var terrain = flat_terrain()
  terrain.blast(box(1, 1, 3, 2))
  expect terrain.height_at(at(1, 1)) is none and not terrain.is_loaded()
  expect terrain.height_at(at(0, 0)) == Sample { height: 1000, level: 0 }
  requests = terrain.requests()
  expect strips(requests) == [(2, box(0, 0, 1, 1)), (1, box(0, 0, 2, 1)), (0, box(1, 1, 3, 2))]
  terrain.answer(requests, :flat(900))
  expect terrain.height_at(at(1, 1)) == Sample { height: 900, level: 0 }
  expect terrain.height_at(at(0, 0)) == Sample { height: 1000, level: 0 }
}

test "a distant stale area is only read on the level that reaches it" {
  var terrain = flat_terrain()
  terrain.blast(box(10, 0, 11, 1))
  requests = terrain.requests()
  expect strips(requests) == [(2, box(2, 0, 3, 1))]
  expect terrain.height_at(at(8, 3)) is none
  expect terrain.height_at(at(12, 0)) == Sample { height: 1000, level: 2 }
  terrain.answer(requests, :flat(900))
  expect terrain.height_at(at(8, 3)) == Sample { height: 900, level: 2 }
  expect terrain.height_at(at(12, 0)) == Sample { height: 1000, level: 2 }
}

test "an area that's marked twice is requested once, and any level that arrives stands in" {
  var terrain = flat_terrain()
  cell = box(-1, -1, 0, 0)
  terrain.blast(cell)
  terrain.blast(cell)
  requests = terrain.requests()
  expect strips(requests) == [(2, cell), (1, cell), (0, cell)]
  expect terrain.patch(box(-2, -2, 0, 0)) is none
  terrain.answer([requests[1]], :flat(900))
  expect terrain.height_at(at(-1, -1)) == Sample { height: 900, level: 1 }
  expect terrain.patch(box(-2, -2, 0, 0))?.level == 1
}

test "marking an area again changes nothing, even after another that overlaps it" {
  var terrain = if each(true, false) { new_terrain().loaded() } else { new_terrain() }
  _ = terrain.requests()
  terrain.blast(box(-3, -1, 3, 1))
  terrain.blast(box(-1, -3, 1, 3))
  once = terrain
  terrain.blast(each(box(-3, -1, 3, 1), box(-1, -3, 1, 3)))
  expect terrain == once
}

// Says whether two strips have cells side by side in a row, or would make a rectangle.
fn should_be_merged(a: Area, b: Area) -> Bool {
  a.joined(b).cell_count() == a.cell_count() + b.cell_count()
    or cells_of(a).any(cell => b.has(at(cell.x + 1, cell.y)))
}

// Checks that a level's requests have just these cells, once each, and aren't cut up for nothing.
fn expect_whole_rows(requests: [Request], level: Level, expected: Set<Point>) {
  areas = requests.filter(it => it.level == level).map(it => it.area)
  cells = areas.flat_map(cells_of)
  expect Set.of(cells) == expected and cells.size == expected.size
  for a in areas { expect not areas.any(b => a != b and should_be_merged(a, b)) }
}

// They're small enough, and close enough together, that many of them overlap or touch.
fn random_benches(seed: u64) -> List<Area> {
  var rng = random.new(seed)
  widest = 1 + rng.below(9)
  List.filled_by(rng.below(200 / widest), _ => {
    (west, south) = (rng.below(18) - 10, rng.below(18) - 10)
    box(west, south, west + 1 + rng.below(widest), south + 1 + rng.below(widest))
  })
}

fn Terrain.cells_under(self, benches: [Area], level: Level) -> Set<Point> {
  Set.of(benches.flat_map(bench => cells_of(bench.at_level(level).within(@window(level)))))
}

test "however areas are marked, each stale cell is requested once, with the rest of its row" (
  seed: u64,
) {
  var terrain = Terrain(mine, at(0, 0), 16, 3)
  if each(true, false) { terrain.answer_all() } else { _ = terrain.requests() }
  benches = random_benches(seed)
  for bench in benches { terrain.blast(bench) }
  once = terrain
  for bench in benches { terrain.blast(bench) }
  expect terrain == once

  requests = terrain.requests()
  for level in 0..3 {
    expect_whole_rows(requests, level, terrain.cells_under(benches, level))
  }
}

test "stale areas aren't cut up by reads that fail between them" (seed: u64) {
  var terrain = one_level(40)
  benches = random_benches(seed)
  for bench in benches {
    terrain.blast(bench)
    terrain.give_up_all()
  }

  expect_whole_rows(terrain.requests(), 0, terrain.cells_under(benches, 0))
}

test "a request that stale areas have cut up is whole again if it's given up" (seed: u64) {
  var terrain = one_level(40)
  terrain.blast(box(-18, -18, 18, 18))
  request = try terrain.next_request()
  for bench in random_benches(seed) { terrain.blast(bench) }
  terrain.retry(request)
  expect strips(terrain.requests()) == strips([request])
}

test "a stale place that can't be read doesn't hold up a later area that touches it" {
  var terrain = one_level(8)
  terrain.blast(box(0, 0, 1, 2))
  terrain.answer_all_but([at(0, 0)])
  terrain.blast(box(each(0, 1), 0, 3, 2))
  terrain.retry(try terrain.next_request())
  terrain.answer_all_but([at(0, 0)])
  expect terrain.patch(box(1, 0, 3, 2)) is not none
}

test "the largest stale area has each whole window read once" {
  var terrain = flat_terrain(map: each(pit, everywhere))
  terrain.blast(everywhere)
  for cell in 0..40 * 40 {
    expect terrain.height_at(at(cell % 40 - 20, cell / 40 - 20)) is none
  }

  whole = box(-4, -4, 4, 4)
  expect strips(terrain.requests()) == [(2, whole), (1, whole), (0, whole)]
}

test "a stale area that's empty, off the map or outside every window changes nothing" {
  var terrain = flat_terrain()
  terrain.correct(at(0, 0), 5)
  before = terrain
  expect terrain.blast(each(box(0, 0, 0, 5), box(50, 50, 60, 60), box(200, 0, 300, 5))).is_empty()
  expect terrain == before and terrain.is_loaded() and terrain.next_request() is none
}

test "the part of a stale area that's off the map is ignored, even under a coarse cell" {
  var terrain = flat_terrain(map: box(0, 0, 5, 5), start: at(2, 2))
  before = terrain
  terrain.blast(box(5, 0, 6, 1))
  expect terrain == before
  terrain.blast(box(4, 0, 9, 1))
  expect strips(terrain.requests()).sorted_by(it => it.0)
    == [(0, box(4, 0, 5, 1)), (1, box(2, 0, 3, 1)), (2, box(1, 0, 2, 1))]
}

test "an answer to an earlier request fills all but the stale cells" {
  var terrain = new_terrain(pit)
  early = terrain.requests()
  terrain.blast(box(1, 1, 2, 2))
  terrain.answer(early, :flat(1000))
  expect terrain.height_at(at(1, 1)) is none
  expect terrain.height_at(at(0, 0)) == Sample { height: 1000, level: 0 }
  terrain.answer_all(:flat(900))
  expect terrain.height_at(at(1, 1)) == Sample { height: 900, level: 0 }
  loaded = terrain
  terrain.answer(early, :flat(1000))
  expect terrain == loaded
}

test "after a second blast, the first one's answers don't fill the same strips" {
  var terrain = flat_terrain()
  terrain.blast(box(1, 1, 2, 2))
  first = terrain.requests()
  terrain.blast(box(1, 1, 2, 2))
  second = terrain.requests()
  terrain.answer(first, :flat(900))
  expect strips(first) == strips(second) and terrain.height_at(at(1, 1)) is none
  terrain.answer(second, :flat(800))
  expect terrain.height_at(at(1, 1)) == Sample { height: 800, level: 0 }
}

test "stale cells that leave aren't requested, and those behind wait for the ground ahead" {
  var terrain = flat_terrain()
  terrain.blast(box(-4, 0, -3, 1))
  terrain.drive(2, 0)
  expect strips(terrain.requests())
    == [(0, box(4, -4, 6, 4)), (1, box(4, -4, 5, 4)), (2, box(-1, 0, 0, 1)), (1, box(-2, 0, -1, 1))]
}

test "a stale cell's correction is handed back once, and the others stay unsaved" {
  var terrain = flat_terrain()
  terrain.correct(at(1, 1), 5)
  terrain.correct(at(0, 1), 6)
  terrain.correct(at(3, 3), 7, level: 2)
  expect terrain.blast(box(1, 1, 2, 2)) == [corrected(0, 1, 1, 5), corrected(2, 0, 0, 7)]
  expect terrain.height_at(at(1, 1)) is none and terrain.blast(box(1, 1, 2, 2)).is_empty()
  terrain.answer_all(:flat(900))
  expect terrain.height_at(at(1, 1))?.height == 900
  expect terrain.flushed() == [corrected(0, 0, 1, 6)]
}

test "if a stale cell's correction can't be saved, nothing changes" {
  var terrain = flat_terrain()
  terrain.correct(at(1, 1), 5)
  before = terrain
  expect terrain.mark_stale(box(1, 1, 2, 2), _ => fail DiskFull {}) fails DiskFull {}
  expect terrain == before
  expect terrain.mark_stale(box(2, 2, 3, 3), _ => fail DiskFull {}) succeeds
}

test "with a rule, the corrections that a stale cell is made from are handed back, and stay" {
  var terrain = flat_terrain(:mean)
  terrain.correct(at(1, 1), 1400)
  terrain.correct(at(3, 3), 1800)
  expect terrain.blast(box(0, 0, 1, 1)) == [
    corrected(0, 1, 1, 1400),
    corrected(1, 0, 0, 1100),
    corrected(1, 1, 1, 1200),
    corrected(2, 0, 0, 1075),
  ]

  expect strips(terrain.requests()) == [2, 1, 0].map(level => (level, box(0, 0, 1, 1)))
  expect terrain.cell(0, 1, 1) == 1400 and terrain.cell(1, 1, 1) == 1200
  expect terrain.flushed() == [corrected(0, 3, 3, 1800)]
}

test "with a rule, one call for a whole blast hands back all that the office needs to mend it" {
  var terrain = flat_terrain(:mean)
  terrain.correct(at(2, 1), 1400)
  expect terrain.drive(8, 0) == [corrected(0, 2, 1, 1400)]
  terrain.answer_all(:flat(1000))
  expect terrain.blast(box(0, 0, 4, 1)) == [corrected(1, 1, 0, 1100), corrected(2, 0, 0, 1025)]
  expect terrain.unsaved() == 0

  // The office has lowered (0, 0) and (3, 0) to 0, and made the cells above them again.
  requests = terrain.requests()
  expect strips(requests) == [(2, box(0, 0, 1, 1)), (1, box(0, 0, 2, 1))]
  terrain.load(requests[0], [900])
  terrain.load(requests[1], [750, 850])
  expect terrain.height_at(at(3, 0)) == Sample { height: 850, level: 1 }
}

test "with a rule, a correction beside a stale area waits for the new heights" {
  var terrain = flat_terrain(:mean)
  terrain.blast(box(0, 0, 1, 1))
  expect terrain.correct(at(3, 3), 2000) fails :not_arrived
  terrain.answer_all(:flat(900))
  expect terrain.correct(at(3, 3), 2000) succeeds
}

fn view_areas(patch: Patch) -> List<Area> { patch.views().map(view => view.area) }

test "an area comes in one, two or four views, as the array wraps" {
  terrain = new_terrain().loaded()
  expect view_areas(try terrain.patch(box(0, 1, 4, 3))) == [box(0, 1, 4, 3)]
  expect view_areas(try terrain.patch(box(1, -2, 3, 2))) == [box(1, -2, 3, 0), box(1, 0, 3, 2)]

  patch = try terrain.patch(box(-1, -2, 3, 1))
  expect view_areas(patch)
    == [box(-1, -2, 0, 0), box(0, -2, 3, 0), box(-1, 0, 0, 1), box(0, 0, 3, 1)]

  expect patch.views()[1].row(-1)
    == [unique_height(0, 0, -1), unique_height(0, 1, -1), unique_height(0, 2, -1)]
}

test "an area with one missing strip comes from a coarser level" {
  var terrain = new_terrain().loaded()
  terrain.drive(1, 0)
  expect terrain.patch(box(1, 0, 4, 2))?.level == 0
  patch = try terrain.patch(box(1, 0, 5, 2))
  expect patch.level == 1 and patch.area == box(0, 0, 3, 1)
  expect terrain.patch_at_level(box(1, 0, 5, 2), 0) is none
}

test "an area that's empty, too large or partly off the map has no views" {
  expect new_terrain().loaded().patch(each(box(1, 1, 1, 3), box(0, 0, 17, 1))) is none
  expect new_terrain(box(0, 0, 3, 3)).loaded().patch(box(0, 0, 4, 3)) is none
}

test "by default, the window reaches further ahead than behind" {
  var terrain = Terrain(mine, at(0, 0), 64, 2)
  terrain.drive(200, 0)
  expect terrain.window(0) == box(200 - 16, -32, 200 + 48, 32)
  expect terrain.position() == at(200, 0)
}

test "by default, the slack is a thirty-second of the side" {
  var terrain = Terrain(mine, at(0, 0), 256, 1, lead: 0)
  terrain.drive(8, -8)
  expect terrain.window(0) == box(-128, -128, 128, 128)
  terrain.drive(9, -9)
  expect terrain.window(0) == box(9 - 128, -9 - 128, 9 + 128, -9 + 128)
}

// Counts the requests that 50 trips from x = 3000 and back make.
fn requests_for_wavering(width: Int) -> Int {
  var terrain = Terrain(box(0, 0, 80_000, 50_000), at(3000, 3000), 256, 5, lead: 64, slack: 8)
  _ = terrain.requests()
  var count = 0
  for step in 1..=100 {
    terrain.drive(3000 + step % 2 * width, 3000)
    count += terrain.requests().size
  }

  count
}

test "a parked vehicle that wavers by half of the slack requests nothing, but one cell more does" {
  expect requests_for_wavering(4) == 0 and requests_for_wavering(5) == 500
}

// Drives along a road with the default lead and slack. Returns how many cells were read for each
// hundred different ones, rounded up.
fn percent_read(side: Side, road: [Point]) -> Int {
  var terrain = Terrain(box(-1_000_000, -1_000_000, 1_000_000, 1_000_000), road[0], side, 5)
  var seen = Set<(Level, Point)>(), total = 0
  for point in road {
    terrain.drive(point.x, point.y)
    terrain.load_missing((request, edit heights) => {
      heights.grow_by(request.area.cell_count(), 1000)
      total += heights.size
      for cell in cells_of(request.area) { seen.add((request.level, cell)) }
    })
  }

  (100 * total).ceil_div(seen.size)
}

test "small windows read at most a tenth more than the ground along a slanting road" {
  (side, north, steps) = each((16, 1, 2), (48, 2, 5), (32, 3, 7))
  road = List.filled_by(2001, i => at(i - north * i / steps, north * i / steps))
  expect percent_read(side, road) <= 110
}

// Returns the cells that a vehicle is seen in along a straight line, at an uneven speed. Half of
// the lines are close to an axis, where a step across the road looks most like a turn.
fn straight_road(edit rng: random.Rng) -> List<Point> {
  slant = rng.below([100, 1001][rng.below(2)])
  (along, across) = (1000 * (2 * rng.below(2) - 1), slant * (2 * rng.below(2) - 1))
  (east, north) = if rng.below(2) == 0 { (along, across) } else { (across, along) }
  top_speed = [1000, 2000, 8000][rng.below(3)]

  // These are in millionths of a cell.
  var x = rng.below(32_000_000), y = rng.below(32_000_000)
  List.filled_by(600_000 / top_speed, _ => {
    speed = rng.below(top_speed)
    x += east * speed
    y += north * speed
    at(x.floor_div(1_000_000), y.floor_div(1_000_000))
  })
}

test "at any side, a straight road at any slant reads at most a tenth more than its ground" (
  seed: u64,
) {
  var rng = random.new(seed)
  side = 1 + rng.below(each(12, 32, 100))
  expect percent_read(side, straight_road(edit rng)) <= 110
}

test "settings that could leave the vehicle outside its window are refused" {
  expect Terrain(mine, at(0, 0), 8, 1, lead: 3, slack: 1) fails :too_far_off_centre
  expect Terrain(mine, at(0, 0), 9, 1, lead: 3, slack: 1) succeeds
  expect Terrain(mine, at(0, 0), each(1..70), 1) succeeds
}

test "the strip in the direction of travel is requested before the one at the side" {
  var eastward = new_terrain().loaded(), southward = new_terrain().loaded()
  eastward.drive(2, 1)
  expect strips(eastward.requests())
    == [(0, box(4, -3, 6, 4)), (1, box(4, -4, 5, 4)), (0, box(-2, 4, 6, 5))]

  southward.drive(1, -2)
  expect strips(southward.requests()) == [
    (0, box(-3, -6, 4, -4)),
    (1, box(-4, -5, 4, -4)),
    (2, box(-4, -5, 4, -4)),
    (0, box(4, -6, 5, 2)),
  ]
}

test "after the vehicle turns back, a nearer strip behind it waits for those ahead" {
  var terrain = one_level(8)
  terrain.drive(3, 0)
  terrain.drive(3, 1)
  terrain.drive(2, 1)
  terrain.drive(2, 1)
  expect strips(terrain.requests())
    == [(0, box(-2, -3, -1, 4)), (0, box(-2, 4, 4, 5)), (0, box(4, -3, 6, 5))]
}

test "the ground under the vehicle is requested first, even in a corner of the new ground" {
  var terrain = new_terrain().loaded()
  (x, y) = (each(-6, 5), each(-6, 5))
  terrain.drive(x, y)
  first = try terrain.next_request()
  expect first.level == 0 and first.area.has(at(x, y))
  terrain.answer([first])
  terrain.answer_all()
  expect terrain.is_loaded()
}

test "a strip under the vehicle that's given up is requested again before new ones" {
  var terrain = new_terrain()
  finest = terrain.requests()[2]
  terrain.drive(1, 0)
  terrain.retry(finest)
  expect strips(terrain.requests()) == [(0, box(-3, -4, 4, 4)), (0, box(4, -4, 5, 4))]
}

test "a strip behind the vehicle that's given up waits for new ones ahead" {
  var terrain = new_terrain().loaded()
  terrain.drive(1, 0)
  eastern = terrain.requests()[0]
  terrain.drive(1, 1)
  terrain.retry(eastern)
  expect strips(terrain.requests()) == [(0, box(-3, 4, 5, 5)), (0, box(4, -3, 5, 4))]
}

test "load_missing carries on from a read that failed or was short" {
  var terrain = new_terrain()
  expect terrain.load_missing((request, edit heights) => {
    if request.level == 1 { fail Unreadable {} }
    heights.append(heights_for(request))
  }) fails Unreadable {}

  expect terrain.height_at(at(0, 0))?.level == 2
  expect terrain.load_missing((_, edit heights) => heights.push(1)) fails :wrong_size(64, 1)
  terrain.answer_all()
  expect terrain.is_loaded() and terrain.height_at(at(1, 2))?.height == unique_height(0, 1, 2)
}

test "many moves with no reads between them add up to two strips" {
  var terrain = one_level(64)
  for step in 1..=20 { terrain.drive(2 * step, step) }
  expect strips(terrain.requests()) == [(0, box(32, -12, 72, 32)), (0, box(8, 32, 72, 52))]
}

test "strips that are given up all through a drive don't pile up" {
  var terrain = one_level(64)
  for step in 1..=20 {
    terrain.drive(2 * step, step)
    terrain.give_up_all()
  }

  requests = terrain.requests()
  expect requests.size == 2
  terrain.answer(requests)
  expect terrain.is_loaded()
}

test "a place that can never be read doesn't hold up the ground beyond it" {
  var terrain = one_level(8)
  for x in 1..=6 {
    terrain.drive(x, 0)
    terrain.answer_all_but([at(4, 0), at(5, 0)])
  }

  expect strips(terrain.requests()) == [(0, box(4, -4, 6, 4))]
  expect terrain.patch(box(6, -4, 10, 4)) is not none
}

test "a corner that can't be read doesn't hold up the new strip beside it" {
  var terrain = one_level(8)
  terrain.drive(5, 5)
  first = try terrain.next_request()
  expect first.area == box(1, 4, 9, 9)
  terrain.retry(first)
  terrain.answer_all_but([at(8, 8)])
  expect terrain.patch(box(4, 1, 9, 4)) is not none
}

test "however long reads fail, a level has at most four old strips and four new ones" (
  speed: (Hop, Hop),
  swerves: [(Hop, Hop); 30],
  was_loaded: Bool,
  seed: u64,
) {
  var terrain = Terrain(mine, at(0, 0), 40, 3), rng = random.new(seed)
  if was_loaded { terrain.answer_all() }
  for (east, north) in swerves {
    terrain.hop(speed.0 + east, speed.1 + north)
    var requests = terrain.requests()
    for level in 0..3 {
      expect requests.count(request => request.level == level) <= 8
    }

    rng.shuffle(edit requests)
    for request in requests { terrain.retry(request) }
  }

  terrain.answer_all()
  expect terrain.is_loaded()
}

test "however few requests are taken and given up, none has both new and old ground" (seed: u64) {
  side = each(4, 7, 12)
  var terrain = one_level(side), rng = random.new(seed), given_up = Set<Point>()
  for _ in 0..60 {
    terrain.hop(rng.below(9) - 3, rng.below(9) - 4)
    given_up.retain(cell => terrain.window(0).has(cell))
    for request in List.filled_by(rng.below(4), _ => terrain.next_request()).filter_map(it => it) {
      cells = cells_of(request.area)
      expect cells.all(cell => given_up.has(cell)) or not cells.any(cell => given_up.has(cell))
      given_up.extend(cells)
      terrain.retry(request)
    }

    // Nor do they pile up.
    var waiting = copy terrain
    expect waiting.requests().size <= 12
  }
}

test "the most levels work at the furthest corners of the largest map" {
  var terrain = Terrain(everywhere, at(far, far), 8, 32)
  for corner in [at(-far, -far), at(far - 1, -far), at(-far, far - 1), at(far - 1, far - 1)] {
    terrain.drive(corner.x, corner.y)
    terrain.load_missing((request, edit heights) => {
      heights.grow_by(request.area.cell_count(), i32(request.level))
    })

    expect terrain.height_at(corner) == Sample { height: 0, level: 0 }
    inland = at(corner.x - corner.x.sign() * (3 << 31), corner.y)
    expect terrain.height_at(inland) == Sample { height: 31, level: 31 }
    expect terrain.patch(terrain.map) is none
  }
}

test "a wrong size is explained" {
  expect "{Problem.wrong_size(64, 3)}" == "the strip has 64 cells, but got 3 heights"
  expect "{Problem.wrong_area_size(6, 5)}" == "the area has 6 cells, but got 5 heights"
}

test "load_missing stops at the same unreadable strip each time, and single requests get past it" {
  var terrain = new_terrain(pit)
  for _ in 0..2 {
    var tried = List<Request>()
    expect terrain.load_missing((request, edit heights) => {
      tried.push(request)
      if request.level == 2 { fail Unreadable {} }
      heights.append(heights_for(request, :flat(1000)))
    }) fails Unreadable {}

    expect strips(tried) == [(2, box(-4, -4, 4, 4))] and terrain.height_at(at(0, 0)) is none
  }

  requests = terrain.requests()
  expect requests.map(request => request.level) == [2, 1, 0]
  terrain.answer(requests[1..], :flat(1000))
  terrain.retry(requests[0])
  expect terrain.height_at(at(0, 0)) == Sample { height: 1000, level: 0 }
}

test "load_missing leaves a request that's out to the caller who holds it" {
  var terrain = new_terrain(pit)
  held = try terrain.next_request()
  terrain.answer_all(:flat(1000))
  expect held.level == 2 and not terrain.is_loaded() and terrain.height_at(at(12, 0)) is none
  terrain.answer([held], :flat(1000))
  expect terrain.is_loaded() and terrain.height_at(at(12, 0)) == Sample { height: 1000, level: 2 }
}

test "a vehicle may start off the map, and the coarser windows reach it first" {
  var terrain = new_terrain(pit, at(500, 500))
  expect terrain.next_request() is none and terrain.is_loaded()
  expect terrain.height_at(at(99, 99)) is none
  terrain.drive(104, 0)
  requests = terrain.requests()
  expect strips(requests) == [(2, box(22, -4, 25, 4)), (1, box(48, -4, 50, 4))]
  terrain.answer(requests, :flat(1000))
  expect terrain.height_at(at(99, 0)) == Sample { height: 1000, level: 1 }
  expect terrain.height_at(at(104, 0)) is none
}

test "with no rule, a coarser cell's correction only shows in that level's views" {
  var terrain = flat_terrain()
  terrain.correct(at(2, 0), 900, level: 1)
  finest = try terrain.patch(box(-1, 0, 3, 2))
  expect finest.level == 0
  expect finest.views().flat_map(view => view.row(0) + view.row(1)) == [1000; 8]

  coarser = try terrain.patch_at_level(box(-1, 0, 3, 2), 1)
  expect view_areas(coarser) == [box(-1, 0, 0, 1), box(0, 0, 2, 1)]
  expect coarser.views()[0].row(0) == [1000] and coarser.views()[1].row(0) == [1000, 900]
}

test "in a mean, a cell that's partly on the map counts as much as a whole one" {
  var terrain = flat_terrain(:mean, box(0, 0, 3, 1))
  terrain.correct(at(2, 0), 2000)
  expect terrain.flushed()
    == [corrected(0, 2, 0, 2000), corrected(1, 1, 0, 2000), corrected(2, 0, 0, 1500)]
}

test "a correction waits for the last of 32 levels, whose request was given up" {
  var terrain = new_terrain(pit, levels: 32, rule: :mean)
  coarsest = try terrain.next_request()
  terrain.answer_all(:flat(1000))
  terrain.retry(coarsest)
  expect coarsest.level == 31 and terrain.correct(at(0, 0), 2000) fails :not_arrived
  terrain.answer_all(:flat(1000))
  terrain.correct(at(0, 0), 2000)
  expect terrain.unsaved() == 32
}

test "the part of a stale area that's new ground stays in the new strip" {
  var terrain = one_level(8)
  terrain.drive(2, 0)
  terrain.blast(box(2, 0, 6, 1))
  expect strips(terrain.requests()) == [(0, box(2, 0, 4, 1)), (0, box(4, -4, 6, 4))]
}

test "a move that trims stale strips doesn't merge what's left of them" {
  var terrain = one_level(8)
  terrain.blast(box(0, 0, 2, 1))
  terrain.blast(box(-4, 1, 2, 2))
  terrain.drive(4, 0)
  expect strips(terrain.requests())
    == [(0, box(4, -4, 8, 4)), (0, box(0, 0, 2, 1)), (0, box(0, 1, 2, 2))]
}
