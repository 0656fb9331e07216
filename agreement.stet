// Proves that an office's levels never stop agreeing with its rule.

part of proved

type Saved = Map<(Level, Point), i32>

// A strip that has been read. It may be delivered at any later time, and any number of times.
type Answer { request: Request, heights: List<i32> }

// A Terrain, the office's map, and the answers that are on their way from one to the other. Its
// methods are the things that can happen to them, in any order.
pub type Survey { terrain: Terrain, rule: Rule, saved: Saved, answers: List<Answer> }
  claim @terrain.rule == some(@rule)
  claim agrees(@terrain, @saved, @rule)
  claim is_in_step(@terrain, @saved)
  claim every answer in @answers { is_fresh(answer, @terrain, @saved) }

// A cell's height as queries show it, or else as it's saved.
spec fn latest(terrain: Terrain, saved: Saved, level: Level, cell: Point) -> i32? {
  terrain.state(level, cell).height() else saved.get((level, cell))
}

spec fn on_map(terrain: Terrain, saved: Saved, level: Level, x: Int, y: Int) -> i32? {
  map = terrain.map.at_level(level)
  is_inside = map.west <= x < map.east and map.south <= y < map.north
  if is_inside { latest(terrain, saved, level, Point { x, y }) } else { none }
}

spec fn latest_under(terrain: Terrain, saved: Saved, level: Level, cell: Point) -> [i32?; 4] {
  opaque

  (x, y) = (2 * cell.x, 2 * cell.y)
  [
    on_map(terrain, saved, level, x, y),
    on_map(terrain, saved, level, x + 1, y),
    on_map(terrain, saved, level, x, y + 1),
    on_map(terrain, saved, level, x + 1, y + 1),
  ]
}

// Says that every coarser cell of the whole map is what the rule makes of the cells under it.
spec fn agrees(terrain: Terrain, saved: Saved, rule: Rule) -> Bool {
  every level in 1..terrain.levels() {
    every cell: Point { agrees_at(terrain, saved, rule, level, cell) }
  }
}

spec fn agrees_at(terrain: Terrain, saved: Saved, rule: Rule, level: Level, cell: Point) -> Bool {
  opaque

  if level > 0 and terrain.map.at_level(level).has(cell) {
    latest(terrain, saved, level, cell) is some(height)
      and rule.gives(latest_under(terrain, saved, level - 1, cell), height)
  } else {
    true
  }
}

// Says that a loaded height is the saved one, unless it's an unsaved correction.
spec fn is_in_step(terrain: Terrain, saved: Saved) -> Bool {
  every level: Level {
    every cell: Point {
      if terrain.state(level, cell) is :loaded(height) { saved.get((level, cell)) == height }
    }
  }
}

// Says that an answer has the saved heights of the cells that are still waiting for it.
spec fn is_fresh(answer: Answer, terrain: Terrain, saved: Saved) -> Bool {
  request = answer.request
  terrain.is_past(request)
    and answer.heights.size == request.area.columns() * request.area.rows()
    and every cell: Point {
      if terrain.state(request.level, cell) == :asked(request) {
        saved.get((request.level, cell)) == height_of(cell, request.area, answer.heights)
      }
    }
}

// Only a correction changes a latest height, so nothing else can spoil the agreement.
proof fn still_agrees(before: Survey, terrain: Terrain, saved: Saved) {
  require terrain.map == before.terrain.map, terrain.levels() == before.terrain.levels()
  require every level: Level {
    every cell: Point {
      latest(terrain, saved, level, cell) == latest(before.terrain, before.saved, level, cell)
    }
  }

  claim agrees(terrain, saved, before.rule)

  prove every level: Level {
    every cell: Point {
      latest_under(terrain, saved, level, cell)
        == latest_under(before.terrain, before.saved, level, cell)
    }
  }
}

// Starts from a Terrain with nothing loaded, such as a new one, and a saved map that agrees.
pub fn Survey.new(take terrain: Terrain, rule: Rule, take saved: Saved) -> Survey {
  proved require terrain.rule == some(rule) and agrees(terrain, saved, rule)
  proved require every level: Level {
    every cell: Point { terrain.state(level, cell) is :outside | :missing }
  }

  Survey { terrain, rule, saved, answers: [] }
}

pub fn Survey.next_request(edit self) -> Request? {
  request = @terrain.next_request()
  proof still_agrees(old self, @terrain, @saved)
  request
}

pub fn Survey.retry(edit self, request: Request) {
  @terrain.retry(request)
  proof still_agrees(old self, @terrain, @saved)
}

// The office reads a strip as it's saved now, at any time after it was requested.
pub fn Survey.read(edit self, request: Request, heights: [i32]) {
  proved require @terrain.is_past(request) and heights.size == request.area.cell_count()
  proved require every cell: Point {
    if request.area.has(cell) {
      @saved.get((request.level, cell)) == height_of(cell, request.area, heights)
    }
  }

  @answers.push(Answer { request, heights })
}

pub fn Survey.deliver(edit self, index: Size) {
  @terrain.load(@answers[index].request, @answers[index].heights) catch _ {}
  proof still_agrees(old self, @terrain, @saved)
}

pub fn Survey.correct_area(edit self, ground: Area, heights: [i32]) {
  @terrain.correct_area(ground, heights)
  proof agrees_after_correction(old self, @terrain, ground, heights)
}

pub fn Survey.correct(edit self, point: Point, height: i32, level: Level) {
  @terrain.correct(point, height, level)
  proof agrees_after_correction(old self, @terrain, point.as_area(), [height])
}

pub fn Survey.move_to(edit self, position: Point, room: Int) {
  source = @terrain
  var disk = Disk { room, calls: 0, saved: [] }
  move_and_save(edit @terrain, position, edit disk)
  write(edit @saved, disk.saved, source)
  proof still_agrees(old self, @terrain, @saved)
}

pub fn Survey.flush(edit self, room: Int) {
  // So the saved map agrees by itself.
  claim if succeeds {
    every level: Level {
      every cell: Point {
        latest(@terrain, @saved, level, cell) == @saved.get((level, cell))
      }
    }
  }

  source = @terrain
  var disk = Disk { room, calls: 0, saved: [] }
  flush_and_save(edit @terrain, edit disk)
  write(edit @saved, disk.saved, source)
  proof still_agrees(old self, @terrain, @saved)
}

// The office takes what a stale area hands back, and has new heights for that area. `fresh` is its
// map afterward.
pub fn Survey.mark_stale(edit self, ground: Area, room: Int, take fresh: Saved) {
  proved require is_flown(@terrain, @saved, @rule, ground, fresh)

  var disk = Disk { room, calls: 0, saved: [] }
  mark_and_save(edit @terrain, ground, edit disk)
  proof agrees_after_blast(old self, @terrain, ground, fresh)
  @saved = fresh
}

// Says that a stale area's cells of level 0 have any heights, that its coarser ones are made by the
// rule from the saved map alone, and that the rest of the map has just gained what was handed back.
spec fn is_flown(terrain: Terrain, saved: Saved, rule: Rule, ground: Area, fresh: Saved) -> Bool {
  every level: Level {
    every cell: Point {
      if level < terrain.levels() and terrain.covers(ground, level, cell) {
        level == 0
          or fresh.get((level, cell)) is some(height)
            and rule.gives(saved_under(terrain, fresh, level - 1, cell), height)
      } else if terrain.state(level, cell) is :corrected(height)
          and terrain.hands_back(ground, level, cell) {
        fresh.get((level, cell)) == height
      } else {
        fresh.get((level, cell)) == saved.get((level, cell))
      }
    }
  }
}

spec fn saved_under(terrain: Terrain, saved: Saved, level: Level, cell: Point) -> [i32?; 4] {
  opaque

  (x, y) = (2 * cell.x, 2 * cell.y)
  [
    saved_at(terrain, saved, level, x, y),
    saved_at(terrain, saved, level, x + 1, y),
    saved_at(terrain, saved, level, x, y + 1),
    saved_at(terrain, saved, level, x + 1, y + 1),
  ]
}

spec fn saved_at(terrain: Terrain, saved: Saved, level: Level, x: Int, y: Int) -> i32? {
  cells = terrain.map.at_level(level)
  is_inside = cells.west <= x < cells.east and cells.south <= y < cells.north
  if is_inside { saved.get((level, Point { x, y })) } else { none }
}

// A save that fails may have written some of its corrections first.
pub fn Survey.write_some(edit self, corrections: [Correction]) {
  proved require every it in corrections { @terrain.holds(it) }

  write(edit @saved, corrections, @terrain)
  proof still_agrees(old self, @terrain, @saved)
}

// Writes corrections that `source` held, so no two of them differ about a cell.
fn write(edit saved: Saved, corrections: [Correction], source: Terrain) {
  proved require every it in corrections { source.holds(it) }
  claim is_written(saved, old saved, corrections, source)

  for at, it in corrections {
    invariant is_written(saved, old saved, corrections[..at], source)

    saved[(it.level, it.cell)] = it.height
  }
}

spec fn is_written(
  saved: Saved,
  before: Saved,
  corrections: [Correction],
  source: Terrain,
) -> Bool {
  every level: Level {
    every cell: Point {
      if source.state(level, cell) is :corrected(height)
          and corrections.has(Correction { cell, height, level }) {
        saved.get((level, cell)) == height
      } else {
        saved.get((level, cell)) == before.get((level, cell))
      }
    }
  }
}

proof fn agrees_after_correction(before: Survey, now: Terrain, ground: Area, heights: [i32]) {
  require now.map == before.terrain.map,
    now.levels() == before.terrain.levels(),
    now.rule == before.terrain.rule
  require before.terrain.is_verdict(ground, heights.size, none)
  require every level in 0..now.levels() {
    now.is_resurveyed(before.terrain, ground, heights, level)
  }

  claim agrees(now, before.saved, before.rule)

  prove every level in 1..now.levels() {
    every cell: Point { agrees_at(now, before.saved, before.rule, level, cell) }
  } by {
    cell_agrees(before, now, ground, heights, level, cell)
  }
}

proof fn cell_agrees(
  before: Survey,
  now: Terrain,
  ground: Area,
  heights: [i32],
  level: Level,
  cell: Point,
) {
  require now.map == before.terrain.map,
    now.levels() == before.terrain.levels(),
    now.rule == before.terrain.rule
  require 1 <= level < now.levels(), not ground.is_empty()
  require heights.size == ground.columns() * ground.rows()
  require before.terrain.has_received(ground, level - 1)
  require now.is_resurveyed(before.terrain, ground, heights, level)
  require now.is_resurveyed(before.terrain, ground, heights, level - 1)
  claim agrees_at(now, before.saved, before.rule, level, cell)

  area.levels_add_up(ground, level - 1)
  prove agrees_at(before.terrain, before.saved, before.rule, level, cell)
  if now.changes(ground, level, cell) {
    prove every under: Point {
      if under.at_level(1) == cell {
        (now.state(level - 1, under).height() is not none) == now.map.at_level(level - 1).has(under)
      }
    } by {
      prove if under.at_level(1) == cell and now.map.at_level(level - 1).has(under) {
        before.terrain.needs(ground, level - 1, under)
      }
    }

    prove latest_under(now, before.saved, level - 1, cell) == now.heights_under(level, cell)
  } else {
    prove every under: Point {
      if under.at_level(1) == cell {
        now.state(level - 1, under) == before.terrain.state(level - 1, under)
      }
    }

    prove latest_under(now, before.saved, level - 1, cell)
      == latest_under(before.terrain, before.saved, level - 1, cell)
  }
}

proof fn agrees_after_blast(before: Survey, now: Terrain, ground: Area, fresh: Saved) {
  require now.map == before.terrain.map, now.levels() == before.terrain.levels()
  require is_flown(before.terrain, before.saved, before.rule, ground, fresh)
  require every level in 0..now.levels() { now.is_marked_stale(before.terrain, ground, level) }
  claim agrees(now, fresh, before.rule)

  prove every level in 1..now.levels() {
    every cell: Point { agrees_at(now, fresh, before.rule, level, cell) }
  } by {
    cell_agrees_after_blast(before, now, ground, fresh, level, cell)
  }
}

proof fn cell_agrees_after_blast(
  before: Survey,
  now: Terrain,
  ground: Area,
  fresh: Saved,
  level: Level,
  cell: Point,
) {
  require now.map == before.terrain.map, now.levels() == before.terrain.levels()
  require 1 <= level < now.levels()
  require is_flown(before.terrain, before.saved, before.rule, ground, fresh)
  require now.is_marked_stale(before.terrain, ground, level)
  require now.is_marked_stale(before.terrain, ground, level - 1)
  claim agrees_at(now, fresh, before.rule, level, cell)

  covering_cells(before.terrain, ground, level)
  covering_cells(before.terrain, ground, level - 1)
  if ground.overlaps(now.map) { area.levels_add_up(ground.within(now.map), level - 1) }
  prove agrees_at(before.terrain, before.saved, before.rule, level, cell)
  if before.terrain.covers(ground, level, cell) {
    prove every under: Point {
      if under.at_level(1) == cell {
        latest(now, fresh, level - 1, under) == fresh.get((level - 1, under))
      }
    }

    prove latest_under(now, fresh, level - 1, cell)
      == saved_under(before.terrain, fresh, level - 1, cell)
  } else {
    prove every under: Point {
      if under.at_level(1) == cell {
        latest(now, fresh, level - 1, under)
          == latest(before.terrain, before.saved, level - 1, under)
      }
    }

    prove latest_under(now, fresh, level - 1, cell)
      == latest_under(before.terrain, before.saved, level - 1, cell)
  }
}
