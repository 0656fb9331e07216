// Keeps the ground heights around a moving vehicle, in nested square windows that are each twice as
// coarse as the last. It does no input or output: it says which strips it needs, and you read them.

pub module

// This file has the public calls and what they promise. Their workings are in these parts.
part footprint, resurvey, saving, stale, windows

import ./area
import ./course { Course }
import ./gaps { Offer }
import ./layout
import ./placement
import ./ring { Ring }
import ./rule
import ./view

pub type Coordinate = area.Coordinate
pub type Point = area.Point
pub type Area = area.Area
pub type Level = area.Level
pub type Side = layout.Side
pub type Reach = course.Reach
pub type Request = gaps.Request
pub type Correction = ring.Correction
pub type State = ring.State
pub type Rule = rule.Rule
pub type Patch = view.Patch
pub type View = view.View
pub type LevelCount = Int where 1 <= it <= 32

pub type Problem =
  | empty_map
  | too_far_off_centre
  | wrong_size(expected: Int, given: Int)
  | not_loaded
  | empty_area
  | off_map
  | out_of_reach
  | wrong_area_size(expected: Int, given: Int)
  | not_arrived
  | made_by_rule

Problem is Shown {
  fn text(self) -> Text {
    match self {
      :empty_map => "the map has no cells"
      :too_far_off_centre => "lead and slack have to add up to less than half of the side"
      :wrong_size(expected, given) => "the strip has {expected} cells, but got {given} heights"
      :not_loaded => "the cell to correct isn't loaded"
      :empty_area => "the area to correct has no cells"
      :off_map => "the area to correct reaches off the map"
      :out_of_reach => "the correction needs a cell that's outside its window"
      :wrong_area_size(expected, given) => "the area has {expected} cells, but got {given} heights"
      :not_arrived => "the correction needs a cell that hasn't arrived"
      :made_by_rule => "the rule makes the coarser levels, so only level 0 can be corrected"
    }
  }
}

// A height, and the level that it came from.
pub data Sample { height: i32, level: Level }

pub type Terrain {
  pub readonly map: Area,
  pub readonly side: Side,
  pub readonly rule: Rule?,
  course: Course,
  rings: List<Ring>,
} where not map.is_empty() and 1 <= rings.size <= 32
  claim 2 * (@course.lead + @course.slack) < @side
  claim every level, ring in @rings {
    ring.level == level
      and ring.layout.side == @side
      and ring.area() == placement.window(@map, @course.centre, @side, level)
  }
  claim every pub method {
    @map == old @map and @side == old @side and @levels() == (old self).levels()
  }
  claim every pub method {
    every request: Request {
      if (old self).is_past(request) { @is_past(request) }
    }
  }
  claim every pub method { @rule == old @rule }
  claim every pub method except [move_to] { @course == old @course }

  // No cell starts to wait for an old request, so an answer is never older than its cells.
  claim every pub method {
    every request: Request {
      every cell: Point {
        if (old self).is_past(request) and @state(request.level, cell) == :asked(request) {
          (old self).state(request.level, cell) == :asked(request)
        }
      }
    }
  }

  // Only these five can touch a correction.
  claim every pub method except [move_to, flush, correct, correct_area, mark_stale] {
    every it: Correction { @holds(it) == (old self).holds(it) }
  }

// Makes `levels` windows of `side` by `side` cells, with nothing loaded. `map` is the ground that
// there are heights for, and nothing outside it is ever requested.
//
// The windows' centre runs up to `lead` cells ahead of the vehicle, and only moves when it's more
// than `slack` cells out of place. By default those are a quarter and a thirty-second of the side.
//
// `rule` says how the office makes each level from the next finer one. With one, a correction is
// carried up to every level.
pub fn Terrain.new(
  map: Area,
  start: Point,
  side: Side,
  levels: LevelCount,
  lead: Reach? = none,
  slack: Reach? = none,
  rule: Rule? = none,
) -> Terrain fails Problem {
  claim fails == (map.is_empty() or 2 * ((lead else (side / 4)) + (slack else (side / 32))) >= side)
  claim if succeeds {
    result.map == map
      and result.side == side
      and result.rule == rule
      and result.levels() == levels
      and result.course == Course(start, lead else (side / 4), slack else (side / 32))
  }

  claim if succeeds {
    every level: Level {
      every cell: Point { result.state(level, cell) is :outside | :missing }
    }
  }

  if map.is_empty() { fail :empty_map }
  start_course = Course(start, lead else (side / 4), slack else (side / 32))
  if 2 * (start_course.lead + start_course.slack) >= side { fail :too_far_off_centre }
  var rings = List.filled_by(levels, level => Ring(level, side))
  place_windows(edit rings, map, start, side)
  Terrain { map, side, rule, course: start_course, rings }
}

pub fn Terrain.position(self) -> Point { @course.position }

pub fn Terrain.levels(self) -> LevelCount { @rings.size }

// Returns the cells that a level's window covers, whether or not they're loaded.
pub fn Terrain.window(self, level: Level) -> Area {
  require level < @levels()

  @rings[level].area()
}

// Follows the vehicle to a position, which may be any distance away, or off the map.
//
// If any corrected cells are about to leave, it first calls `save` once with all of them. By the
// time that returns, a new read of those cells has to give the corrected heights. If it fails,
// nothing moves, and the corrections stay here.
pub fn Terrain.move_to<E>(edit self, position: Point, save: fn([Correction]) fails E) fails E {
  claim if fails { identical(self, old self) }
  claim if succeeds {
    @position() == position and @course == (old @course).moved_to(position)
  }

  claim if succeeds {
    every level in 0..@levels() {
      every cell: Point {
        @state(level, cell) == (old self).state(level, cell).moved(@window(level).has(cell))
      }
    }
  }

  next = @course.moved_to(position)
  if next.centre != @course.centre {
    leaving = @corrections_due(:move(next.centre))
    if not leaving.is_empty() { save(leaving) }
    place_windows(edit @rings, @map, next.centre, @side)
  }

  @course = next
}

// Returns the most urgent strip to read, or none if every missing strip has been requested. Strips
// under the vehicle come first, and then those ahead of it, beside it and behind it.
//
// Each request has to end with `load` or `retry`, which may come in any order and after any number
// of moves.
pub fn Terrain.next_request(edit self) -> Request? {
  // It only asks for missing cells, and only returns none if there are none.
  claim every level: Level {
    every cell: Point {
      spec was = (old self).state(level, cell)
      if result is some(request) and request.level == level and request.area.has(cell) {
        was is :missing and @state(level, cell) == :asked(request)
      } else {
        @state(level, cell) == was and (result is not none or was is not :missing)
      }
    }
  }

  // No request is empty, or is made twice.
  claim if result is some(request) {
    request.level < @levels()
      and not request.area.is_empty()
      and @is_past(request)
      and not (old self).is_past(request)
  }

  // Ground under the vehicle never waits for other ground.
  claim every level: Level {
    if (old self).state(level, @position().at_level(level)) is :missing {
      result is some(request) and request.area.has(@position().at_level(request.level))
    }
  }

  for level, edit ring in @rings { ring.put_on_offer(@course.position.at_level(level)) }
  chosen = try @most_urgent()
  @rings[chosen.level].request(chosen.strip)
}

// Takes the heights for a request, in rows from south to north that each run from west to east.
// Cells that have left the window since the request are ignored, and so is a second answer.
pub fn Terrain.load(edit self, request: Request, heights: [i32]) fails Problem {
  require request.level < @levels()
  claim fails == (heights.size != request.area.cell_count())
  claim if fails { identical(self, old self) }
  claim every level: Level {
    every cell: Point {
      spec was = (old self).state(level, cell)
      @state(level, cell)
        == if succeeds and was == :asked(request) {
          :loaded(ring.height_of(cell, request.area, heights))
        } else {
          was
        }
    }
  }

  expected = request.area.cell_count()
  if heights.size != expected { fail :wrong_size(expected, heights.size) }
  @rings[request.level].load(request, heights)
}

// Gives up on a request, so that `next_request` offers its cells again.
pub fn Terrain.retry(edit self, request: Request) {
  require request.level < @levels()
  claim every level: Level {
    every cell: Point {
      spec was = (old self).state(level, cell)
      @state(level, cell) == if was == :asked(request) { :missing } else { was }
    }
  }

  @rings[request.level].retry(request)
}

// Requests and loads every missing strip, for a caller who can wait. `read` is given an empty list
// to add the strip's heights to. After a failure, that strip and the rest can be requested again.
pub fn Terrain.load_missing<E>(edit self, read: fn(Request, edit List<i32>) fails E)
    fails E | Problem {
  // Nothing is left waiting for a request that the caller doesn't have.
  claim every level: Level {
    every cell: Point {
      spec now = @state(level, cell)
      if (old self).state(level, cell) is :missing {
        now is :loaded(_) or fails and now is :missing
      } else {
        now == (old self).state(level, cell)
      }
    }
  }

  var heights = List<i32>()
  while @next_request() is some(request) {
    invariant every level: Level {
      every cell: Point {
        spec was = (old self).state(level, cell)
        @state(level, cell) == was or was is :missing and @state(level, cell) is :loaded(_)
      }
    }

    heights.clear()
    {
      read(request, edit heights)
      @load(request, heights)
    } catch problem {
      @retry(request)
      fail problem
    }
  }
}

// Says that the office has new heights for an area of level 0. On every level, the cells that cover
// part of it go missing, and no answer to an earlier request fills them. The area may be of any
// size, and what's off the map or outside the windows is ignored.
//
// If any of those cells has an unsaved correction, it first calls `save` once with all of them.
// With a rule, that includes the cells that they're made from, so that the office can make them
// again. If `save` fails, nothing changes.
//
// While any correction is unsaved, mark all of a blast in one call, before any move or flush.
// Otherwise an older correction can be saved over the new heights.
pub fn Terrain.mark_stale<E>(edit self, ground: Area, save: fn([Correction]) fails E) fails E {
  claim if fails { identical(self, old self) }
  claim if succeeds {
    every level in 0..@levels() { @is_marked_stale(old self, ground, level) }
  }

  if not ground.overlaps(@map) { return }
  corrections = @corrections_due(:stale(ground))
  if not corrections.is_empty() { save(corrections) }
  for level in 0..@rings.size {
    invariant every done in 0..level { @is_marked_stale(old self, ground, done) }
    invariant every rest in level..@levels() { @rings[rest] == (old @rings)[rest] }

    @mark_level_stale(ground, level)
  }
}

// Says whether every cell of every window is loaded.
pub fn Terrain.is_loaded(self) -> Bool {
  claim result == every level in 0..@levels() { @rings[level].has_all(@window(level)) }

  @rings.all(ring => ring.is_loaded())
}

// Returns the height at a point from the finest level that's loaded there, or none if no level is.
pub fn Terrain.height_at(self, point: Point) -> Sample? {
  claim never allocates
  claim if result is some(sample) {
    @map.has(point)
      and sample.level < @levels()
      and @loaded_at(point, sample.level) == sample.height
  }

  claim every level in 0..(result?.level else @levels()) {
    not @map.has(point) or @loaded_at(point, level) is none
  }

  // A coarse cell can reach over the map's edge.
  if not @map.has(point) { return none }
  for level, ring in @rings {
    if ring.get(point.at_level(level)) is some(height) { return Sample { height, level } }
  }

  none
}

// Returns the cells that cover an area, from the finest level that has all of them loaded. It's
// none if no level does, or if the area is empty or reaches off the map.
pub fn Terrain.patch(self, ground: Area) -> Patch? {
  claim never allocates
  claim if result is some(patch) { @is_patch_of(patch, ground) }
  claim every level in 0..(result?.level else @levels()) { not @has_all(ground, level) }

  for level in 0..@rings.size {
    if @patch_at_level(ground, level) is some(patch) { return patch }
  }

  none
}

// Like `patch`, but looks at just one level.
pub fn Terrain.patch_at_level(self, ground: Area, level: Level) -> Patch? {
  require level < @levels()
  claim (result is not none) == @has_all(ground, level)
  claim if result is some(patch) { patch.level == level and @is_patch_of(patch, ground) }

  if ground.is_empty() or not @map.encloses(ground) { return none }
  @rings[level].patch(ground.at_level(level))
}

// Changes the height of the cell that has a point in it. Queries see the change at once, and it's
// handed back for saving when the cell leaves.
//
// With no rule, only that level changes. With one, this is `correct_area` for one cell, and any
// level but 0 is refused.
pub fn Terrain.correct(edit self, point: Point, height: i32, level: Level = 0) fails Problem {
  require level < @levels()
  claim if @rule is none {
    succeeds == (@map.has(point) and (old self).loaded_at(point, level) is not none)
  }

  claim if @rule is none {
    every other: Level {
      every cell: Point {
        @state(other, cell)
          == if succeeds and other == level and cell == point.at_level(level) {
            :corrected(height)
          } else {
            (old self).state(other, cell)
          }
      }
    }
  }

  claim if fails { identical(self, old self) }
  claim if @rule is not none {
    if level > 0 {
      fails :made_by_rule
    } else if not @map.has(point) {
      fails :off_map
    } else if fails problem {
      (old self).is_verdict(point.as_area(), 1, problem)
    } else {
      (old self).is_verdict(point.as_area(), 1, none) and every other in 0..@levels() {
        @is_resurveyed(old self, point.as_area(), [height], other)
      }
    }
  }

  if @rule is not none {
    if level > 0 { fail :made_by_rule }
    if not @map.has(point) { fail :off_map }
    @correct_area(point.as_area(), [height])
  } else if not @map.has(point) or not @rings[level].correct(point.at_level(level), height) {
    fail :not_loaded
  }
}

// Corrects every cell of an area of level 0, or else changes nothing. The heights come in the same
// order as a strip's. With a rule, each coarser cell that covers part of the area is made again,
// and becomes a correction too.
pub fn Terrain.correct_area(edit self, ground: Area, heights: [i32]) fails Problem {
  claim if fails { identical(self, old self) }
  claim if fails problem {
    (old self).is_verdict(ground, heights.size, problem)
  } else {
    (old self).is_verdict(ground, heights.size, none)
  }

  claim if succeeds {
    every level in 0..@levels() { @is_resurveyed(old self, ground, heights, level) }
  }

  if @refusal(ground, heights.size) is some(problem) { fail problem }
  @resurvey(ground, heights)
}

// Counts the corrected cells that haven't been saved.
pub fn Terrain.unsaved(self) -> Int {
  // A caller who sees zero can skip the flush.
  claim if result == 0 {
    every it: Correction { not @holds(it) }
  }

  @rings.sum(ring => ring.unsaved())
}

// Calls `save` once with every unsaved correction, if there are any. Call this before you drop the
// Terrain. If `save` fails, they all stay unsaved.
pub fn Terrain.flush<E>(edit self, save: fn([Correction]) fails E) fails E {
  claim if fails { identical(self, old self) }
  claim if succeeds {
    every level: Level {
      every cell: Point { @state(level, cell) == (old self).state(level, cell).saved() }
    }
  }

  corrections = @corrections_due(:flush)
  if not corrections.is_empty() { save(corrections) }
  for edit ring in @rings { ring.mark_saved(ring.area()) }
}

// What one of a level's cells holds or is waiting for. The claims above are written in these terms.
pub spec fn Terrain.state(self, level: Level, cell: Point) -> State {
  if level < @levels() { @rings[level].state(cell) } else { :outside }
}

// Says whether a correction is here and hasn't been saved.
pub spec fn Terrain.holds(self, correction: Correction) -> Bool {
  @state(correction.level, correction.cell) == :corrected(correction.height)
}

// Says whether it's too late for `next_request` to return this one.
pub spec fn Terrain.is_past(self, request: Request) -> Bool {
  request.level < @levels() and @rings[request.level].gaps.is_past(request)
}

internal spec fn Terrain.centre(self) -> Point { @course.centre }

spec fn Terrain.loaded_at(self, point: Point, level: Level) -> i32? {
  @state(level, point.at_level(level)).height()
}

// Says whether some ground is on the map, and all of it is loaded on a level.
spec fn Terrain.has_all(self, ground: Area, level: Level) -> Bool {
  not ground.is_empty() and @map.encloses(ground) and @rings[level].has_all(ground.at_level(level))
}

// Says that a patch's views have each cell that covers some ground once, with that cell's height.
spec fn Terrain.is_patch_of(self, patch: Patch, ground: Area) -> Bool {
  patch.level < @levels()
    and @has_all(ground, patch.level)
    and patch.area == ground.at_level(patch.level)
    and patch.is_tiled()
    and @rings[patch.level].is_shown_by(patch)
}
