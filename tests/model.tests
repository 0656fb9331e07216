// Runs the package beside a plain model that keeps each cell in a Map, with no wrapping, bits or
// strips. The model only takes from the package where the windows are, and checks that separately.
import random
import terrain { Area, Correction, Point, Problem, Request, Rule, Sample, Terrain }

data Cell { level: Int, x: Int, y: Int }

// `asked` holds the position of a request in World.answers.
type State = missing | asked(Int) | loaded(i32) | corrected(i32)

// The heights are read when the request is made, so an answer that's held back gets out of date.
type Answer { request: Request, heights: List<i32> }

type World {
  terrain: Terrain,
  cells: Map<Cell, State> = Map(),
  disk: Map<Cell, i32> = Map(),
  latest: Map<Cell, i32> = Map(),  // Every accepted correction, saved or not, and every new height.
  answers: List<Answer> = [],
  new_ground: Set<Cell> = Set(),  // The cells that haven't been requested since they last came in.
}

const mine = Area { west: -151, south: -23, east: 149, north: 130 }

fn original(cell: Cell) -> i32 { i32((cell.y * 1000 + cell.x) * 8 + cell.level) }

fn cell_under(point: Point, level: Int) -> Cell {
  Cell { level, x: point.x.floor_div(2.pow(level)), y: point.y.floor_div(2.pow(level)) }
}

fn is_in(area: Area, x: Int, y: Int) -> Bool {
  area.west <= x < area.east and area.south <= y < area.north
}

fn cells_of(area: Area, level: Int) -> List<Cell> {
  var cells = List<Cell>()
  for y in area.south..area.north {
    for x in area.west..area.east { cells.push(Cell { level, x, y }) }
  }

  cells
}

// Returns the cells directly under one, without those that cover no ground on the map.
fn sources(map: Area, cell: Cell) -> List<Cell> {
  level = cell.level - 1
  width = 2.pow(level)
  four = Area { west: 2 * cell.x, south: 2 * cell.y, east: 2 * cell.x + 2, north: 2 * cell.y + 2 }
  cells_of(four, level).filter(it => {
    max(it.x * width, map.west) < min((it.x + 1) * width, map.east)
      and max(it.y * width, map.south) < min((it.y + 1) * width, map.north)
  })
}

fn made_from(rule: Rule, heights: [i32]) -> i32 {
  match rule {
    :mean => i32(
      (F64(heights.sum(it => Int(it))) / F64(heights.size) + 0.5).floor().to_int()
        else panic("no cells")
    )
    :lowest => heights.min() else panic("no cells")
    :highest => heights.max() else panic("no cells")
  }
}

// Returns the coarser cells that cover any of some cells of level 0, finest first.
fn cells_above(own: [Cell], levels: Int) -> List<Cell> {
  var cells = Set<Cell>()
  for level in 1..levels {
    for it in own { cells.add(cell_under(Point { x: it.x, y: it.y }, level)) }
  }

  cells.keys()
}

fn World.new(
  side: Int,
  levels: Int,
  lead: Int,
  slack: Int,
  map: Area = mine,
  rule: Rule? = none,
) -> World {
  var world = World { terrain: Terrain(map, Point { x: 0, y: 0 }, side, levels, lead, slack, rule) }
  if rule is not none {
    world.disk = world.made_afresh()
    world.latest = world.disk
  }

  world.follow_windows([])
  world
}

// Returns the whole map as the office would make it from the saved heights of level 0.
fn World.made_afresh(self) -> Map<Cell, i32> {
  rule = @terrain.rule else panic("the office has no rule")
  var heights = Map.of(cells_of(@terrain.map, 0), it => (it, @disk.get(it) else original(it)))
  for cell in cells_above(cells_of(@terrain.map, 0), @terrain.levels()) {
    height = made_from(rule, sources(@terrain.map, cell).map(it => heights[it]))
    heights[cell] = height
  }

  heights
}

fn World.height(self, cell: Cell) -> i32? {
  match try @cells.get(cell) {
    :loaded(height) | :corrected(height) => height
    :missing | :asked(_) => none
  }
}

// Checks that just the corrected cells among `cells` were handed back, once each, and saves them.
fn World.save(edit self, cells: [Cell], handed_back: [Correction]) {
  var expected = Map<Cell, i32>()
  for cell in cells {
    if @cells.get(cell) is some(:corrected(height)) {
      expected[cell] = height
      @cells[cell] = :loaded(height)
    }
  }

  got = Map.of(handed_back, it => (Cell { level: it.level, x: it.cell.x, y: it.cell.y }, it.height))
  expect got == expected and handed_back.size == expected.size
  for cell, height in got { @disk[cell] = height }
}

fn World.follow_windows(edit self, handed_back: [Correction]) {
  leaving = @cells.keys().filter(cell => not is_in(@terrain.window(cell.level), cell.x, cell.y))
  @save(leaving, handed_back)
  for cell in leaving { _ = @cells.swap_remove(cell) }

  position = @terrain.position()
  for level in 0..@terrain.levels() {
    for cell in cells_of(@terrain.window(level), level) {
      if @cells.has(cell) { continue }
      @cells[cell] = :missing
      @new_ground.add(cell)
    }

    if is_in(@terrain.map, position.x, position.y) {
      expect @cells.has(cell_under(position, level))
    }
  }

  for cell, _ in @cells {
    parent = Cell { level: cell.level + 1, x: cell.x.floor_div(2), y: cell.y.floor_div(2) }
    expect parent.level == @terrain.levels() or @cells.has(parent)
  }
}

data DiskFull {}

// Takes the calls of `save` for one move or flush.
type Saver { is_disk_full: Bool, has_failed: Bool = false, saved: List<Correction> = [] }

fn Saver.save(edit self, corrections: [Correction]) {
  expect not corrections.is_empty() and @saved.is_empty() and not @has_failed
  @has_failed = @is_disk_full
  if @has_failed { fail DiskFull {} }
  @saved.extend(corrections)
}

fn World.drive(edit self, to: Point, is_disk_full: Bool) {
  var saver = Saver { is_disk_full }
  start = @terrain.position()
  _ = @terrain.move_to(to, corrections => saver.save(corrections)) catch _ {}
  expect @terrain.position() == if saver.has_failed { start } else { to }
  @follow_windows(saver.saved)
}

fn World.flush(edit self, is_disk_full: Bool = false) {
  var saver = Saver { is_disk_full }
  _ = @terrain.flush(corrections => saver.save(corrections)) catch _ {}
  if not saver.has_failed { @save(@cells.keys(), saver.saved) }
}

fn World.is_missing_underfoot(self, cell: Cell) -> Bool {
  cell == cell_under(@terrain.position(), cell.level) and @cells.get(cell) is some(:missing)
}

// Returns false if there was nothing to request.
fn World.request(edit self) -> ignorable Bool {
  request = @terrain.next_request() else {
    expect not @cells.any((_, state) => state is :missing)
    return false
  }

  cells = cells_of(request.area, request.level)
  expect not cells.is_empty()
  if @cells.keys().any(cell => @is_missing_underfoot(cell)) {
    expect cells.any(cell => @is_missing_underfoot(cell))
  }

  // New ground is requested by itself, so nothing that has failed before can hold it up.
  expect cells.all(cell => @new_ground.has(cell)) or not cells.any(cell => @new_ground.has(cell))
  for cell in cells {
    expect @cells.get(cell) is some(:missing)
    @cells[cell] = :asked(@answers.size)
    _ = @new_ground.swap_remove(cell)
  }

  @answers.push(Answer { request, heights: cells.map(cell => @disk.get(cell) else original(cell)) })
  true
}

fn World.answer(edit self, index: Int, is_read: Bool) {
  answer = @answers.get(index) else return
  if is_read {
    @terrain.load(answer.request, answer.heights)
  } else {
    @terrain.retry(answer.request)
  }

  for i, cell in cells_of(answer.request.area, answer.request.level) {
    if @cells.get(cell) == some(:asked(index)) {
      @cells[cell] = if is_read { :loaded(answer.heights[i]) } else { :missing }
    }
  }
}

fn World.catch_up(edit self) {
  while @request() {}
  var waiting = Set<Int>()
  for _, state in @cells {
    if state is :asked(index) { waiting.add(index) }
  }

  for index in waiting { @answer(index, true) }
}

fn World.set(edit self, cell: Cell, height: i32) {
  @cells[cell] = :corrected(height)
  @latest[cell] = height
}

// Corrects an area in the model alone, or returns why it can't be.
fn World.resurvey(edit self, ground: Area, heights: [i32]) -> Problem? {
  own = cells_of(ground, 0)
  if own.is_empty() { return :empty_area }
  if not own.all(it => is_in(@terrain.map, it.x, it.y)) { return :off_map }
  above = cells_above(own, if @terrain.rule is none { 1 } else { @terrain.levels() })
  needed = own + above + above.flat_map(cell => sources(@terrain.map, cell))
  if not needed.all(cell => @cells.has(cell)) { return :out_of_reach }
  if heights.size != own.size { return :wrong_area_size(own.size, heights.size) }
  if needed.any(cell => @height(cell) is none) { return :not_arrived }

  for i, cell in own { @set(cell, heights[i]) }
  rule = try @terrain.rule
  for cell in above {
    @set(cell, made_from(rule, sources(@terrain.map, cell).filter_map(it => @height(it))))
  }

  none
}

fn problem_of(call: fn() fails Problem) -> Problem? {
  call() catch problem { return problem }
  none
}

fn World.correct_area(edit self, ground: Area, heights: [i32]) {
  expected = @resurvey(ground, heights)
  expect problem_of(() => @terrain.correct_area(ground, heights)) == expected
}

fn World.correct(edit self, point: Point, level: Int, height: i32) {
  if @terrain.rule is not none {
    ground = Area { west: point.x, south: point.y, east: point.x + 1, north: point.y + 1 }
    expected: Problem? = if level == 0 { @resurvey(ground, [height]) } else { :made_by_rule }
    expect problem_of(() => @terrain.correct(point, height, level)) == expected
    return
  }

  cell = cell_under(point, level)
  if not is_in(@terrain.map, point.x, point.y) or @height(cell) is none {
    expect @terrain.correct(point, height, level) fails :not_loaded
    return
  }

  @terrain.correct(point, height, level)
  @set(cell, height)
}

// The office has new heights for an area. They replace any corrections there, and with a rule it
// makes the coarser cells from what it has been handed.
fn World.blast(edit self, ground: Area, height: i32, is_disk_full: Bool) {
  var saver = Saver { is_disk_full }
  before = @terrain
  _ = @terrain.mark_stale(ground, corrections => saver.save(corrections)) catch _ {}
  if saver.has_failed {
    expect @terrain == before
    return
  }

  own = cells_of(ground, 0).filter(it => is_in(@terrain.map, it.x, it.y))
  above = cells_above(own, @terrain.levels())
  under =
    above.flat_map(cell => if @terrain.rule is none { [] } else { sources(@terrain.map, cell) })
  @save(own + above + under, saver.saved)
  for cell in own + above {
    new_height = if cell.level > 0 and @terrain.rule is some(rule) {
      made_from(rule, sources(@terrain.map, cell).map(it => @disk[it]))
    } else {
      height
    }

    @disk[cell] = new_height
    @latest[cell] = new_height
    if @cells.has(cell) { @cells[cell] = :missing }
  }

  once = @terrain
  @terrain.mark_stale(ground, _ => panic("a correction was handed back twice"))
  expect @terrain == once
}

fn World.check_point(self, point: Point) {
  var expected: Sample? = none
  for level in reverse 0..@terrain.levels() {
    cell = cell_under(point, level)
    height = @height(cell) else continue

    // Whatever was delayed or repeated, a loaded height is this cell's own, and its newest.
    expect height == (@latest.get(cell) else original(cell))
    if is_in(@terrain.map, point.x, point.y) { expected = Sample { height, level } }
  }

  expect @terrain.height_at(point) == expected
}

fn World.check_patch(self, ground: Area) {
  points = cells_of(ground, 0).map(cell => Point { x: cell.x, y: cell.y })
  if not points.is_empty() and points.all(point => is_in(@terrain.map, point.x, point.y)) {
    for level in 0..@terrain.levels() {
      cells = Set.of(points.map(point => cell_under(point, level)))
      if cells.any(cell => @height(cell) is none) { continue }
      patch = @terrain.patch(ground) else panic("a loaded area has no views")
      expect patch.level == level and 1 <= patch.views().size <= 4
      var unseen = copy cells
      for view in patch.views() {
        for y in view.area.south..view.area.north {
          for i, height in view.row(y) {
            cell = Cell { level, x: view.area.west + i, y }
            expect unseen.swap_remove(cell) and @height(cell) == height
          }
        }
      }

      expect unseen.is_empty()
      return
    }
  }

  expect @terrain.patch(ground) is none
}

// Offsets are from the vehicle.
type Step =
  | drive(Int, Int, Bool)
  | request
  | answer(Int, Bool)
  | catch_up
  | correct(Int, Int, Int)
  | confirm(Int, Int, Int)  // Corrects a cell to the height that it has.
  | scan(Area, List<i32>)
  | blast(Area, Bool)
  | flush(Bool)

fn World.near(self, east: Int, north: Int) -> Point {
  Point { x: @terrain.position().x + east, y: @terrain.position().y + north }
}

fn World.take_step(edit self, step: Step, number: Int) {
  match step {
    :drive(east, north, is_disk_full) => @drive(@near(east, north), is_disk_full)
    :request => @request()
    :answer(age, is_read) => @answer(@answers.size - 1 - age, is_read)
    :catch_up => @catch_up()
    :correct(east, north, level) => @correct(@near(east, north), level, i32(10_000_000 + number))
    :confirm(east, north, level) => {
      point = @near(east, north)
      @correct(point, level, @height(cell_under(point, level)) else 0)
    }
    :scan(ground, heights) => @correct_area(ground, heights)
    :blast(ground, is_disk_full) => @blast(ground, i32(20_000_000 + number), is_disk_full)
    :flush(is_disk_full) => @flush(is_disk_full)
  }

  expect @terrain.unsaved() == @cells.count((_, state) => state is :corrected(_))
  expect @terrain.is_loaded() == @cells.all((cell, _) => @height(cell) is not none)
}

fn spread(edit rng: random.Rng, reach: Int) -> Int { rng.below(2 * reach + 1) - reach }

fn World.random_step(self, edit rng: random.Rng) -> Step {
  side = @terrain.side
  level = rng.below(@terrain.levels())
  home = @terrain.position()
  match rng.below(35) {
    0..=4 => :drive(spread(edit rng, 2), spread(edit rng, 2), rng.below(5) == 0)
    5 => :drive(spread(edit rng, side + 1), spread(edit rng, side + 1), rng.below(5) == 0)
    6 => :drive(spread(edit rng, 3) - home.x, favorite_row(edit rng, @terrain.map) - home.y, false)
    7..=11 => :request
    12..=15 => :answer(rng.below(8), rng.below(5) != 0)
    16 => :catch_up
    17 => :flush(rng.below(5) == 0)
    18 | 19 => :confirm(spread(edit rng, 1 << level), spread(edit rng, 1 << level), level)
    20..=25 => @random_scan(edit rng)
    26..=28 => :blast(@random_bench(edit rng, level), rng.below(5) == 0)
    else =>
      :correct(spread(edit rng, side << level >> 1), spread(edit rng, side << level >> 1), level)
  }
}

// A few scans are empty, or have a height too many or too few.
fn World.random_scan(self, edit rng: random.Rng) -> Step {
  reach = @terrain.side / 2
  corner = @near(rng.below(reach + 2) - reach, rng.below(reach + 2) - reach)
  ground = Area {
    west: corner.x,
    south: corner.y,
    east: corner.x + rng.below(reach + 1) + Int(rng.below(8) != 0),
    north: corner.y + rng.below(reach + 1) + Int(rng.below(8) != 0),
  }

  count = max(ground.cell_count() + if rng.below(8) == 0 { spread(edit rng, 1) } else { 0 }, 0)
  :scan(ground, List.filled_by(count, _ => match rng.below(8) {
    0 => i32.min_value()
    1 => i32.max_value()
    else => i32(spread(edit rng, 20))
  }))
}

// Half are near the vehicle, where the corrections are, and the rest are around a level's window.
fn World.random_bench(self, edit rng: random.Rng, level: Int) -> Area {
  side = @terrain.side
  reach = if rng.below(2) == 0 { side / 2 } else { side << level }
  corner = @near(spread(edit rng, reach) - side / 2, spread(edit rng, reach) - side / 2)
  Area {
    west: corner.x,
    south: corner.y,
    east: corner.x + rng.below(side + 3),
    north: corner.y + rng.below(side + 3),
  }
}

// Going back to a few places revisits saved cells, and crosses the map's edges.
fn favorite_row(edit rng: random.Rng, map: Area) -> Int {
  [0, 0, map.south, map.north][rng.below(4)]
}

fn World.wander(edit self, seed: Int, steps: Int) {
  var rng = random.new(seed)
  for number in 0..steps {
    @take_step(@random_step(edit rng), number)
    for _ in 0..20 {
      reach = @terrain.side << rng.below(@terrain.levels())
      @check_point(@near(spread(edit rng, reach), spread(edit rng, reach)))
    }

    for _ in 0..2 {
      corner = @near(spread(edit rng, @terrain.side), spread(edit rng, @terrain.side))
      @check_patch(Area {
        west: corner.x,
        south: corner.y,
        east: corner.x + rng.below(@terrain.side + 2),
        north: corner.y + rng.below(@terrain.side + 2),
      })
    }
  }

  // No correction was lost on the way.
  @flush()
  expect @disk == @latest
  if @terrain.rule is not none { expect @disk == @made_afresh() }
}

type SmallSide = Int where 1 <= it <= 10
type FewLevels = Int where 1 <= it <= 8

test "small windows agree with the model" (side: SmallSide, levels: FewLevels, seed: u32) {
  room = (side - 1) / 2
  lead = Int(seed) % (room + 1)
  var world = World(side, levels, lead, slack: Int(seed) / 8 % (room - lead + 1))
  world.wander(seed, 150)
}

test "windows whose rows are a word of marks or more agree with the model" {
  side = each(64, 71)
  var world = World(side, 2, lead: 16, slack: 2)
  world.wander(side, 150)
}

type Margin = Int where 1 <= it <= 24

// The map is small, so that the vehicle is often at its edge and the office can make all of it.
test "with a rule, the levels agree with the model and with each other" (
  rule: Rule,
  side: SmallSide,
  levels: FewLevels,
  margins: [Margin; 4],
  seed: u32,
) {
  map = Area { west: -margins[0], south: -margins[1], east: margins[2], north: margins[3] }
  room = (side - 1) / 2
  lead = Int(seed) % (room + 1)
  var world = World(side, levels, lead, Int(seed) / 8 % (room - lead + 1), map, rule)
  world.wander(seed, 150)
}

test "with a rule, windows whose rows are a word of marks or more agree with the model" {
  map = Area { west: -61, south: -23, east: 59, north: 50 }
  var world = World(71, 3, lead: 16, slack: 2, map: map, rule: each(Rule.all))
  world.wander(71, 150)
}
