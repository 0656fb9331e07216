// One level's window: its heights, and which of them are missing or corrected.
import ./area { Area, Coordinate, Level, Point }
import ./gaps { Gaps, Request }
import ./layout { Layout, Side }
import ./marks { Marks }
import ./view { Patch }

// A height to write to the height map. `cell` is counted in the cells of `level`.
pub data Correction { cell: Point, height: i32, level: Level }

// A slot is never cleared, so it may only be read while `gaps` says that its cell is loaded. Only
// such a slot is ever marked as corrected.
pub type Ring {
  pub readonly level: Level,
  pub readonly layout: Layout,
  pub readonly gaps: Gaps,
  heights: List<i32>,
  corrected: Marks,
}
  claim @heights.size == @layout.side * @layout.side and @gaps.window == @layout.area
  claim @gaps.level == @level
  claim every method { @level == old @level and @layout.side == old @layout.side }
  claim every method except [move_to] { @layout == old @layout }

// The window starts out empty.
pub fn Ring.new(level: Level, side: Side) -> Ring {
  Ring {
    level,
    layout: Layout(side, area.nowhere),
    gaps: Gaps(level),
    heights: List.filled(side * side, i32(0)),
    corrected: Marks(side * side),
  }
}

pub fn Ring.area(self) -> Area { @layout.area }

pub inline fn Ring.get(self, cell: Point) -> i32? { @heights[try @loaded_slot(cell)] }

inline fn Ring.loaded_slot(self, cell: Point) -> Size? {
  if @gaps.is_loaded(cell) { @layout.slot(cell) } else { none }
}

// Returns views of some cells, if all of them are loaded.
pub fn Ring.patch(self, cells: Area) -> Patch? {
  if @gaps.is_all_loaded(cells) { view.patch(@level, cells, @layout, @heights) } else { none }
}

// Moves the window, and forgets the cells that leave it. Their corrections have to be saved first.
pub fn Ring.move_to(edit self, area: Area) {
  claim @heights == old @heights and @area() == area

  // A cell that stays keeps its height, and one that's new to the window has none.
  claim every cell: Point {
    @get(cell) == if area.has(cell) { (old self).get(cell) } else { none }
  }

  for leaving in @layout.area.without(area) { @mark_saved(leaving) }
  @layout = Layout(@layout.side, area)
  @gaps.move_to(area)
}

pub spec fn Ring.is_moved(self, before: Ring, area: Area) -> Bool {
  @level == before.level and @layout.side == before.layout.side and @area() == area
}

pub fn Ring.put_on_offer(edit self, cell: Point) { @gaps.put_on_offer(cell) }

pub fn Ring.request(edit self, strip: Area) -> Request {
  proved require @gaps.is_offer(strip)

  @gaps.request(strip)
}

pub fn Ring.retry(edit self, request: Request) { @gaps.reopen(request) }

// Stores the heights of those of a request's cells that are still waiting for it.
pub fn Ring.load(edit self, request: Request, heights: [i32]) {
  require heights.size == request.area.cell_count()

  // An answer never changes a loaded height, and each one that it adds goes to its own cell.
  claim every cell: Point {
    @get(cell) == (old self).get(cell)
      or (old self).get(cell) is none
        and request.area.has(cell)
        and @get(cell) == height_of(cell, request.area, heights)
  }

  waiting = @gaps.close(request) else return
  for piece in @layout.pieces(waiting) {
    store(edit @heights, @layout, piece, request.area, heights)
  }
}

// An area's heights come a row at a time, starting in the south-west.
spec fn height_of(cell: Point, area: Area, heights: [i32]) -> i32 {
  heights[(cell.y - area.south) * (area.east - area.west) + cell.x - area.west]
}

// Copies a piece that doesn't wrap, out of the heights of a source area.
fn store(edit slots: [i32], layout: Layout, piece: Area, source: Area, heights: [i32]) {
  require slots.size == layout.side * layout.side, heights.size == source.cell_count()
  require layout.area.encloses(piece), source.encloses(piece), layout.is_unbroken(piece)
  claim every cell: Point {
    if layout.area.has(cell) {
      slots[layout.slot(cell)]
        == if piece.has(cell) {
          height_of(cell, source, heights)
        } else {
          (old slots)[layout.slot(cell)]
        }
    }
  }

  if piece.is_empty() { return }
  for y in piece.south..piece.north {
    invariant every cell: Point {
      if layout.area.has(cell) {
        slots[layout.slot(cell)]
          == if piece.has(cell) and cell.y < y {
            height_of(cell, source, heights)
          } else {
            (old slots)[layout.slot(cell)]
          }
      }
    }

    start = layout.slot(Point { x: piece.west, y })
    from = (y - source.south) * source.columns() + piece.west - source.west
    prefetch_later_row(slots, start, start + piece.columns(), layout.side)
    slots[start..start + piece.columns()].copy_from(heights[from..from + piece.columns()])
  }
}

// A north-south strip touches a little of every row, which the processor doesn't foresee. It does
// follow a long row by itself, so the first few cache lines and the last are enough.
inline fn prefetch_later_row(heights: [i32], start: Size, end: Size, side: Side) {
  ahead = 8 * side
  for slot in start..min(end, start + 64) by 16 { heights.prefetch(slot + ahead) }
  heights.prefetch(end - 1 + ahead)
}

// Changes a cell's height, or returns false if the cell isn't loaded.
pub fn Ring.correct(edit self, cell: Point, height: i32) -> Bool {
  claim result == ((old self).get(cell) is not none)
  claim every other: Point {
    @get(other) == if result and other == cell { some(height) } else { (old self).get(other) }
  }

  slot = @loaded_slot(cell) else return false
  @heights[slot] = height
  @corrected.add(slot)
  true
}

pub fn Ring.unsaved(self) -> Size { @corrected.count }

// Adds an area's unsaved corrections to a list.
pub fn Ring.list_corrections(self, area: Area, edit list: List<Correction>) {
  if @corrected.count == 0 { return }
  for piece in @layout.pieces(area) {
    if piece.is_empty() { continue }
    for y in piece.south..piece.north { @list_row(piece, y, edit list) }
  }
}

inline fn Ring.list_row(self, piece: Area, y: Coordinate, edit list: List<Correction>) {
  proved require @area().encloses(piece) and @layout.is_unbroken(piece) and not piece.is_empty()
  proved require piece.south <= y < piece.north

  run = @layout.run(piece, y)
  for index in run.start / 64..run.end.ceil_div(64) {
    var rest = @corrected.word(index, run.start, run.end)
    while rest != 0 {
      decreases rest

      slot = index * 64 + rest.trailing_zeros()
      cell = Point { x: piece.west + slot - run.start, y }
      list.push(Correction { cell, height: @heights[slot], level: @level })
      rest &= rest - 1
    }
  }
}

pub fn Ring.mark_saved(edit self, area: Area) { unmark(edit @corrected, @layout, area) }

fn unmark(edit marks: Marks, layout: Layout, area: Area) {
  if marks.count == 0 { return }
  for piece in layout.pieces(area) {
    if piece.is_empty() { continue }
    for y in piece.south..piece.north {
      run = layout.run(piece, y)
      marks.remove_range(run.start, run.end)
    }
  }
}
