// The heights of one level's window.
import ./area { Area, Level, Point }
import ./layout { Layout, Side }
import ./marks { Marks }
import ./view { Patch }

// A slot is marked as loaded only while it holds the height of the cell that the layout puts there.
// Other slots keep whatever they last held. Only a loaded slot is ever marked as corrected.
pub type Ring {
  layout: Layout,
  heights: List<i32>,
  loaded: Marks,
  corrected: Marks,
  pub readonly corrected_count: Size,
}

// The window starts out empty.
pub fn Ring.new(side: Side) -> Ring {
  Ring {
    layout: Layout(side, Area { west: 0, south: 0, east: 0, north: 0 }),
    heights: List.filled(side * side, i32(0)),
    loaded: Marks(side * side),
    corrected: Marks(side * side),
    corrected_count: 0,
  }
}

pub fn Ring.area(self) -> Area { @layout.area }

pub inline fn Ring.get(self, cell: Point) -> i32? { @heights[try @loaded_slot(cell)] }

inline fn Ring.loaded_slot(self, cell: Point) -> Size? {
  if not @layout.area.has(cell) { return none }
  slot = @layout.slot(cell)
  if @loaded.has(slot) { slot } else { none }
}

// The caller has to know that the whole area is loaded.
pub fn Ring.patch(self, level: Level, area: Area) -> Patch {
  view.patch(level, area, @layout, @heights)
}

// Moves the window, and forgets the cells that leave it. Their corrections have to be saved first.
pub fn Ring.move_to(edit self, area: Area) {
  for leaving in @layout.area.without(area) {
    @layout.each_run(leaving, run => @loaded.remove_range(run.start, run.end))
    @mark_saved(leaving)
  }

  @layout = Layout(@layout.side, area)
}

// Stores the cells of `wanted`, out of the heights of a `source` area that encloses it.
pub fn Ring.store(edit self, wanted: Area, source: Area, heights: [i32]) {
  require source.encloses(wanted), heights.size == source.cell_count()

  @layout.each_run(wanted, run => {
    from = (run.first.y - source.south) * source.columns() + run.first.x - source.west
    @heights[run.start..run.end].copy_from(heights[from..from + run.end - run.start])
    @loaded.add_range(run.start, run.end)
  })
}

// Changes a cell's height, or returns false if the cell isn't loaded.
pub fn Ring.correct(edit self, cell: Point, height: i32) -> Bool {
  slot = @loaded_slot(cell) else return false
  @heights[slot] = height
  if not @corrected.has(slot) { @corrected_count += 1 }
  @corrected.add(slot)
  true
}

// Visits each cell of an area that has an unsaved correction, with its height.
pub fn Ring.each_correction(self, area: Area, visit: fn(Point, i32)) {
  if @corrected_count == 0 { return }
  @layout.each_run(area, run => {
    @corrected.each_in(run.start, run.end, slot => {
      visit(Point { x: run.first.x + slot - run.start, y: run.first.y }, @heights[slot])
    })
  })
}

pub fn Ring.mark_saved(edit self, area: Area) {
  if @corrected_count == 0 { return }
  @layout.each_run(area, run => {
    @corrected_count -= @corrected.count_in(run.start, run.end)
    @corrected.remove_range(run.start, run.end)
  })
}
