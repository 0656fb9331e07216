// One level's window: its heights, and which of them are missing or corrected.

part corrections

import ./area { Area, Level, Point }
import ./gaps { Gaps, Request }
import ./layout { Layout, Run, Side, slot_of, slots_differ }
import ./marks { Marks, none_counted }
import ./rule { Rule, has_corners }
import ./view { Patch }

// A height to write to the height map. `cell` is counted in the cells of `level`.
pub data Correction { cell: Point, height: i32, level: Level }

// A slot is never cleared, so it may only be read while `gaps` says that its cell is loaded. Only
// such a slot is ever marked as corrected.
pub type Ring {
  pub readonly level: Level,
  pub readonly layout: Layout,
  pub readonly gaps: Gaps,
  heights: List<i32>,
  corrected: Marks,
}
  claim @heights.size == @layout.side * @layout.side and @gaps.window == @layout.area
  claim @gaps.level == @level and @corrected.capacity() >= @heights.size
  claim every slot: Int {
    if @corrected.is_marked(slot) {
      any cell: Point {
        @gaps.is_loaded(cell) and slot_of(cell, @layout.side) == slot
      }
    }
  }
  claim every method { @level == old @level and @layout.side == old @layout.side }
  claim every method {
    every request: Request {
      if (old @gaps).is_past(request) { @gaps.is_past(request) }
    }
  }
  claim every method except [move_to] { @layout == old @layout }

// The window starts out empty.
pub fn Ring.new(level: Level, side: Side) -> Ring {
  Ring {
    level,
    layout: Layout(side, area.nowhere),
    gaps: Gaps(level),
    heights: List.filled(side * side, i32(0)),
    corrected: Marks(side * side),
  }
}

// All that there is to know about a cell. A missing one needs a request, and a corrected one hasn't
// been saved.
pub type State = outside | missing | asked(Request) | loaded(i32) | corrected(i32)

pub spec fn Ring.state(self, cell: Point) -> State {
  opaque

  claim result.height() == @get(cell)
  claim (result is :outside) == not @area().has(cell)
  claim (result is :missing) == (@gaps.status(cell) is :missing)
  claim if result is :asked(request) { request.level == @level and request.area.has(cell) }

  match @gaps.status(cell) {
    :outside => :outside
    :missing => :missing
    :asked(request) => :asked(request)
    :loaded => {
      slot = slot_of(cell, @layout.side)
      if @corrected.is_marked(slot) { :corrected(@heights[slot]) } else { :loaded(@heights[slot]) }
    }
  }
}

pub spec fn State.height(self) -> i32? {
  if self is :loaded(height) | :corrected(height) { height } else { none }
}

// A cell that stays in the window stays as it was, and one that's new to it is missing.
pub spec fn State.moved(self, is_in_window: Bool) -> State {
  if not is_in_window { :outside } else if self is :outside { :missing } else { self }
}

pub spec fn State.saved(self) -> State {
  if self is :corrected(height) { :loaded(height) } else { self }
}

// Says whether a correction is this ring's, and hasn't been saved.
pub spec fn Ring.holds(self, correction: Correction) -> Bool {
  correction.level == @level and @state(correction.cell) == :corrected(correction.height)
}

pub fn Ring.area(self) -> Area { @layout.area }

pub inline fn Ring.get(self, cell: Point) -> i32? { @heights[try @loaded_slot(cell)] }

inline fn Ring.loaded_slot(self, cell: Point) -> Size? {
  if @gaps.is_loaded(cell) { @layout.slot(cell) } else { none }
}

// Returns views of some cells, if all of them are loaded.
pub fn Ring.patch(self, cells: Area) -> Patch? {
  require not cells.is_empty()
  claim (result is not none) == @has_all(cells)
  claim if result is some(patch) {
    patch.level == @level and patch.area == cells and patch.is_tiled() and @is_shown_by(patch)
  }

  if @gaps.is_all_loaded(cells) { view.patch(@level, cells, @layout, @heights) } else { none }
}

pub fn Ring.is_loaded(self) -> Bool {
  claim result == @has_all(@area())

  @area().is_empty() or @gaps.is_all_loaded(@area())
}

pub spec fn Ring.has_all(self, cells: Area) -> Bool {
  every cell: Point {
    if cells.has(cell) { @state(cell).height() is not none }
  }
}

pub spec fn Ring.is_shown_by(self, patch: Patch) -> Bool {
  every view in patch.views() {
    every cell: Point {
      if view.area.has(cell) {
        view.height(cell) is some(height) and @state(cell).height() == height
      }
    }
  }
}

// Moves the window, and forgets the cells that leave it. Their corrections have to be saved first.
pub fn Ring.move_to(edit self, area: Area) {
  claim @heights == old @heights and @is_moved(old self, area)

  if area == @area() { return }
  unmark_outside(edit @corrected, @layout, area)
  @layout = Layout(@layout.side, area)
  @gaps.move_to(area)
}

pub spec fn Ring.is_moved(self, before: Ring, area: Area) -> Bool {
  opaque

  @level == before.level
    and @layout.side == before.layout.side
    and @area() == area
    and (every request: Request {
      if before.gaps.is_past(request) { @gaps.is_past(request) }
    })
    and every cell: Point { @state(cell) == before.state(cell).moved(area.has(cell)) }
}

// Makes those of some cells that are in the window missing. Their corrections have to be saved
// first.
pub fn Ring.mark_stale(edit self, cells: Area) {
  claim every cell: Point {
    @state(cell)
      == if cells.has(cell) and @area().has(cell) { :missing } else { (old self).state(cell) }
  }

  unmark(edit @corrected, @layout, cells.within(@area()))
  @gaps.mark_stale(cells)
}

pub fn Ring.put_on_offer(edit self, cell: Point) {
  claim every other: Point { @state(other) == (old self).state(other) }
  claim if @state(cell) is :missing { @gaps.is_on_offer(cell) }

  @gaps.put_on_offer(cell)
}

pub fn Ring.request(edit self, strip: Area) -> Request {
  proved require @gaps.is_offer(strip)
  claim result.level == @level and result.area == strip
  claim @gaps.is_past(result) and not (old @gaps).is_past(result)
  claim every cell: Point {
    if strip.has(cell) {
      (old self).state(cell) is :missing and @state(cell) == :asked(result)
    } else {
      @state(cell) == (old self).state(cell)
    }
  }

  @gaps.request(strip)
}

pub fn Ring.retry(edit self, request: Request) {
  claim every cell: Point {
    spec was = (old self).state(cell)
    @state(cell) == if was == :asked(request) { :missing } else { was }
  }

  @gaps.retry(request)
}

// Stores the heights of those of a request's cells that are still waiting for it.
pub fn Ring.load(edit self, request: Request, heights: [i32]) {
  require heights.size == request.area.cell_count()

  // An answer never changes a loaded height, and each one that it adds goes to its own cell.
  claim every cell: Point {
    spec was = (old self).state(cell)
    @state(cell)
      == if was == :asked(request) { :loaded(height_of(cell, request.area, heights)) } else { was }
  }

  prove every cell: Point {
    if @gaps.status(cell) is :asked(_) { not @corrected.is_marked(slot_of(cell, @layout.side)) }
  } by {
    only_loaded_cells_are_marked(self, cell)
  }

  while @gaps.close(request) is some(waiting) {
    invariant every cell: Point {
      spec was = (old self).state(cell)
      @state(cell) == was
        or was == :asked(request)
          and @state(cell) == :loaded(height_of(cell, request.area, heights))
    }

    decreases @gaps.count()

    store(edit @heights, @layout, waiting, request.area, heights)
  }
}

proof fn only_loaded_cells_are_marked(ring: Ring, cell: Point) {
  require ring.area().has(cell), not ring.gaps.is_loaded(cell)
  claim not ring.corrected.is_marked(slot_of(cell, ring.layout.side))

  prove every other: Point {
    if ring.gaps.is_loaded(other) {
      slot_of(other, ring.layout.side) != slot_of(cell, ring.layout.side)
    }
  } by {
    slots_differ(ring.layout, other, cell)
  }
}

// An area's heights come a row at a time, starting in the south-west.
pub spec fn height_of(cell: Point, area: Area, heights: [i32]) -> i32 {
  heights[(cell.y - area.south) * (area.east - area.west) + cell.x - area.west]
}

// Says that the slots of `cells` have their heights from a source area, and that the window's other
// cells have what they had.
spec fn is_stored(
  slots: [i32],
  before: [i32],
  layout: Layout,
  cells: Area,
  source: Area,
  heights: [i32],
) -> Bool {
  every cell: Point {
    spec slot = slot_of(cell, layout.side)
    if layout.area.has(cell) {
      slots[slot] == if cells.has(cell) { height_of(cell, source, heights) } else { before[slot] }
    }
  }
}

fn store(edit slots: [i32], layout: Layout, cells: Area, source: Area, heights: [i32]) {
  require slots.size == layout.side * layout.side, heights.size == source.cell_count()
  require layout.area.encloses(cells), source.encloses(cells)
  claim is_stored(slots, old slots, layout, cells, source, heights)

  for piece in layout.pieces(cells) { store_piece(edit slots, layout, piece, source, heights) }
}

// Copies a piece that doesn't wrap.
fn store_piece(edit slots: [i32], layout: Layout, piece: Area, source: Area, heights: [i32]) {
  require slots.size == layout.side * layout.side, heights.size == source.cell_count()
  require layout.area.encloses(piece), source.encloses(piece), layout.is_unbroken(piece)
  claim is_stored(slots, old slots, layout, piece, source, heights)

  if piece.is_empty() { return }
  for y in piece.south..piece.north {
    invariant is_stored(slots, old slots, layout, Area { ..piece, north: y }, source, heights)

    run = layout.run(piece, y)
    from = (y - source.south) * source.columns() + piece.west - source.west
    prefetch_later_row(slots, run.start, run.end, layout.side)
    slots[run.start..run.end].copy_from(heights[from..from + piece.columns()])
  }
}

// A north-south strip touches a little of every row, which the processor doesn't foresee. It does
// follow a long row by itself, so the first few cache lines and the last are enough.
inline fn prefetch_later_row(heights: [i32], start: Size, end: Size, side: Side) {
  ahead = 8 * side
  for slot in start..min(end, start + 64) by 16 { heights.prefetch(slot + ahead) }
  heights.prefetch(end - 1 + ahead)
}

// Changes a cell's height, or returns false if the cell isn't loaded.
pub fn Ring.correct(edit self, cell: Point, height: i32) -> Bool {
  claim result == ((old self).state(cell).height() is not none)
  claim every other: Point {
    @state(other)
      == if result and other == cell { :corrected(height) } else { (old self).state(other) }
  }

  if not @gaps.is_loaded(cell) { return false }
  @overwrite(cell, height)
  true
}

inline fn Ring.overwrite(edit self, cell: Point, height: i32) {
  proved require @gaps.is_loaded(cell)
  claim every other: Point {
    @state(other) == if other == cell { :corrected(height) } else { (old self).state(other) }
  }

  slot = @layout.slot(cell)
  prove every other: Point {
    if @area().has(other) and other != cell { slot_of(other, @layout.side) != slot }
  } by {
    slots_differ(@layout, other, cell)
  }

  @heights[slot] = height
  @corrected.add(slot)
}

// Corrects some loaded cells, whose heights come a row at a time.
pub fn Ring.correct_area(edit self, cells: Area, heights: [i32]) {
  require heights.size == cells.cell_count()
  proved require @has_all(cells)
  claim every cell: Point {
    @state(cell)
      == if cells.has(cell) {
        :corrected(height_of(cell, cells, heights))
      } else {
        (old self).state(cell)
      }
  }

  for y in cells.south..cells.north {
    for x in cells.west..cells.east {
      invariant every cell: Point {
        @state(cell)
          == if cells.has(cell) and (cell.y, cell.x) < (y, x) {
            :corrected(height_of(cell, cells, heights))
          } else {
            (old self).state(cell)
          }
      }

      @overwrite(Point { x, y }, heights[(y - cells.south) * cells.columns() + x - cells.west])
    }
  }
}

// Returns the heights that a rule gives some cells of the next coarser level, a row at a time.
// `bounds` is the map, in this ring's cells.
pub fn Ring.coarser_heights(self, rule: Rule, cells: Area, bounds: Area) -> List<i32> {
  proved require @can_make(cells, bounds)
  claim result.size == cells.cell_count()
  claim every cell: Point {
    if cells.has(cell) {
      rule.gives(@heights_under(cell), height_of(cell, cells, result))
    }
  }

  // With `List.filled_by` in place of these loops, a user's release can't prove the claim.
  var made = List<i32>()
  made.reserve_exact(cells.cell_count())
  for y in cells.south..cells.north {
    invariant made.size == (y - cells.south) * cells.columns()

    for x in cells.west..cells.east {
      invariant every cell: Point {
        if cells.has(cell) and (cell.y, cell.x) < (y, x) {
          rule.gives(@heights_under(cell), height_of(cell, cells, made))
        }
      }

      made.push(@coarser_height(rule, Point { x, y }, bounds))
    }
  }

  made
}

inline fn Ring.coarser_height(self, rule: Rule, cell: Point, bounds: Area) -> i32 {
  claim if @can_make(cell.as_area(), bounds) { rule.gives(@heights_under(cell), result) }

  under = cell.as_area().under(bounds)
  a = @heights[@layout.slot(Point { x: under.west, y: under.south })]
  b = @heights[@layout.slot(Point { x: under.east - 1, y: under.south })]
  c = @heights[@layout.slot(Point { x: under.west, y: under.north - 1 })]
  d = @heights[@layout.slot(Point { x: under.east - 1, y: under.north - 1 })]
  prove if @can_make(cell.as_area(), bounds) { not under.is_empty() }
  prove if @can_make(cell.as_area(), bounds) { @height(under.west, under.south) == a }
  prove if @can_make(cell.as_area(), bounds) { @height(under.east - 1, under.south) == b }
  prove if @can_make(cell.as_area(), bounds) { @height(under.west, under.north - 1) == c }
  prove if @can_make(cell.as_area(), bounds) { @height(under.east - 1, under.north - 1) == d }
  prove if @can_make(cell.as_area(), bounds) { has_corners(@heights_under(cell), a, b, c, d) }
  rule.apply(a, b, c, d)
}

// Says that some cells of the next coarser level are on the map, and that all of the map under them
// is loaded.
pub spec fn Ring.can_make(self, cells: Area, bounds: Area) -> Bool {
  not bounds.is_empty()
    and bounds.encloses(@area())
    and bounds.at_level(1).encloses(cells)
    and @has_all(cells.under(bounds))
}

// The four cells under one of the next coarser level, with none for any that has no height here.
pub spec fn Ring.heights_under(self, cell: Point) -> [i32?; 4] {
  (x, y) = (2 * cell.x, 2 * cell.y)
  [@height(x, y), @height(x + 1, y), @height(x, y + 1), @height(x + 1, y + 1)]
}

spec fn Ring.height(self, x: Int, y: Int) -> i32? {
  is_inside = @area().west <= x < @area().east and @area().south <= y < @area().north
  if is_inside { @state(Point { x, y }).height() } else { none }
}

pub fn Ring.unsaved(self) -> Size {
  claim if result == 0 {
    every cell: Point { @state(cell) is not :corrected(_) }
  }

  proof if @corrected.count == 0 { none_counted(@corrected) }
  @corrected.count
}
