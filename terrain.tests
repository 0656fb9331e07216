// The shared helpers, and then the tests of settings and queries. The other subjects are in
// windows.tests, saving.tests, resurvey.tests and stale.tests, which can use these helpers too.

const far = area.max_coordinate
const everywhere = box(-far, -far, far, far)
const mine = box(-1000, -1000, 1000, 1000)
const pit = box(-100, -100, 100, 100)

type Hop = Int where -9 <= it <= 9

data DiskFull {}
data Unreadable {}

fn at(x: Coordinate, y: Coordinate) -> Point { Point { x, y } }

fn box(west: Coordinate, south: Coordinate, east: Coordinate, north: Coordinate) -> Area {
  Area { west, south, east, north }
}

fn corrected(level: Level, x: Coordinate, y: Coordinate, height: i32) -> Correction {
  Correction { cell: at(x, y), height, level }
}

fn cells_of(area: Area) -> List<Point> {
  List.filled_by(
    area.cell_count(),
    i => at(area.west + i % area.columns(), area.south + i / area.columns()),
  )
}

fn strips(requests: [Request]) -> List<(Int, Area)> {
  requests.map(request => (Int(request.level), request.area))
}

// What the office's map holds.
type Surface = uneven | flat(i32)

// No two cells of the mine have the same height, so one from the wrong place can't pass.
fn unique_height(level: Level, x: Int, y: Int) -> i32 { i32((y * 2000 + x) * 32 + level) }

fn heights_for(request: Request, surface: Surface = :uneven) -> List<i32> {
  match surface {
    :uneven => cells_of(request.area).map(cell => unique_height(request.level, cell.x, cell.y))
    :flat(height) => List.filled(request.area.cell_count(), height)
  }
}

// Its windows are centred on the vehicle, and have nothing loaded.
fn new_terrain(
  map: Area = mine,
  start: Point = at(0, 0),
  side: Side = 8,
  levels: LevelCount = 3,
  rule: Rule? = none,
) -> Terrain {
  Terrain(map, start, side, levels, lead: 0, slack: 0, rule: rule)
}

fn Terrain.loaded(take self, surface: Surface = :uneven) -> Terrain {
  @answer_all(surface)
  self
}

fn one_level(side: Side) -> Terrain { new_terrain(side: side, levels: 1).loaded() }

fn flat_terrain(rule: Rule? = none, map: Area = pit, start: Point = at(0, 0)) -> Terrain {
  new_terrain(map, start, rule: rule).loaded(:flat(1000))
}

// Takes all of the requests.
fn Terrain.requests(edit self) -> List<Request> {
  var requests = List<Request>()
  while @next_request() is some(request) { requests.push(request) }
  requests
}

fn Terrain.answer(edit self, requests: [Request], surface: Surface = :uneven) {
  for request in requests { @load(request, heights_for(request, surface)) }
}

fn Terrain.answer_all(edit self, surface: Surface = :uneven) {
  @load_missing((request, edit heights) => heights.append(heights_for(request, surface)))
}

// Takes all of the requests, gives up those that have an unreadable cell, and answers the rest.
fn Terrain.answer_all_but(edit self, unreadable: [Point]) {
  for request in @requests() {
    if unreadable.any(cell => request.area.has(cell)) {
      @retry(request)
    } else {
      @answer([request])
    }
  }
}

fn Terrain.give_up_all(edit self) {
  for request in @requests() { @retry(request) }
}

// Moves, and returns what was handed back for saving.
fn Terrain.drive(edit self, x: Coordinate, y: Coordinate) -> ignorable List<Correction> {
  var saved = List<Correction>()
  @move_to(at(x, y), corrections => saved.extend(corrections))
  saved
}

fn Terrain.hop(edit self, east: Int, north: Int) {
  @drive(@position().x + east, @position().y + north)
}

// Says that an area has new heights, and returns what was handed back for saving.
fn Terrain.blast(edit self, ground: Area) -> ignorable List<Correction> {
  var saved = List<Correction>()
  @mark_stale(ground, corrections => saved.extend(corrections))
  saved
}

fn Terrain.flushed(edit self) -> List<Correction> {
  var saved = List<Correction>()
  @flush(corrections => saved.extend(corrections))
  saved
}

// x and y count the level's own cells.
fn Terrain.cell(self, level: Level, x: Coordinate, y: Coordinate) -> i32? {
  @rings[level].get(at(x, y))
}

fn view_areas(patch: Patch) -> List<Area> { patch.views().map(view => view.area) }

// --- Settings and problems ---

test "a map with no cells is refused" { expect new_terrain(box(5, 0, 5, 9)) fails :empty_map }

test "settings that could leave the vehicle outside its window are refused" {
  expect Terrain(mine, at(0, 0), 8, 1, lead: 3, slack: 1) fails :too_far_off_centre
  expect Terrain(mine, at(0, 0), 9, 1, lead: 3, slack: 1) succeeds
  expect Terrain(mine, at(0, 0), each(1..70), 1) succeeds
}

test "a wrong size is explained" {
  expect "{Problem.wrong_size(64, 3)}" == "the strip has 64 cells, but got 3 heights"
  expect "{Problem.wrong_area_size(6, 5)}" == "the area has 6 cells, but got 5 heights"
}

// --- Queries ---

test "heights get coarser away from the vehicle" {
  terrain = new_terrain().loaded()
  expect terrain.is_loaded()
  expect terrain.height_at(at(3, -4)) == Sample { height: unique_height(0, 3, -4), level: 0 }
  expect terrain.height_at(at(4, -5)) == Sample { height: unique_height(1, 2, -3), level: 1 }
  expect terrain.height_at(at(-16, 15)) == Sample { height: unique_height(2, -4, 3), level: 2 }
  expect terrain.height_at(at(16, 0)) is none
}

test "a step requests one strip, and a coarser level stands in until it arrives" {
  var terrain = new_terrain().loaded()
  terrain.drive(1, 0)
  requests = terrain.requests()
  expect strips(requests) == [(0, box(4, -4, 5, 4))]
  expect terrain.height_at(at(4, 0)) == Sample { height: unique_height(1, 2, 0), level: 1 }
  terrain.answer([requests[0]])
  expect terrain.height_at(at(4, 0)) == Sample { height: unique_height(0, 4, 0), level: 0 }
}

test "an area comes in one, two or four views, as the array wraps" {
  terrain = new_terrain().loaded()
  expect view_areas(try terrain.patch(box(0, 1, 4, 3))) == [box(0, 1, 4, 3)]
  expect view_areas(try terrain.patch(box(1, -2, 3, 2))) == [box(1, -2, 3, 0), box(1, 0, 3, 2)]

  patch = try terrain.patch(box(-1, -2, 3, 1))
  expect view_areas(patch)
    == [box(-1, -2, 0, 0), box(0, -2, 3, 0), box(-1, 0, 0, 1), box(0, 0, 3, 1)]

  expect patch.views()[1].row(-1)
    == [unique_height(0, 0, -1), unique_height(0, 1, -1), unique_height(0, 2, -1)]
}

test "an area with one missing strip comes from a coarser level" {
  var terrain = new_terrain().loaded()
  terrain.drive(1, 0)
  expect terrain.patch(box(1, 0, 4, 2))?.level == 0
  patch = try terrain.patch(box(1, 0, 5, 2))
  expect patch.level == 1 and patch.area == box(0, 0, 3, 1)
  expect terrain.patch_at_level(box(1, 0, 5, 2), 0) is none
}

test "an area that's empty, too large or partly off the map has no views" {
  expect new_terrain().loaded().patch(each(box(1, 1, 1, 3), box(0, 0, 17, 1))) is none
  expect new_terrain(box(0, 0, 3, 3)).loaded().patch(box(0, 0, 4, 3)) is none
}

test "with no rule, a coarser cell's correction only shows in that level's views" {
  var terrain = flat_terrain()
  terrain.correct(at(2, 0), 900, level: 1)
  finest = try terrain.patch(box(-1, 0, 3, 2))
  expect finest.level == 0
  expect finest.views().flat_map(view => view.row(0) + view.row(1)) == [1000; 8]

  coarser = try terrain.patch_at_level(box(-1, 0, 3, 2), 1)
  expect view_areas(coarser) == [box(-1, 0, 0, 1), box(0, 0, 2, 1)]
  expect coarser.views()[0].row(0) == [1000] and coarser.views()[1].row(0) == [1000, 900]
}
