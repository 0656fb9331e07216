// Rectangles of heights that are borrowed from a ring, without copying.
import ./area { Area, Level, Point }
import ./layout { Layout, slot_of }

// `heights` is private because other places' cells lie between one row and the next.
pub type View { pub readonly area: Area, stride: Size, heights: [i32] }

// The height that `row` shows for one of the view's cells.
pub spec fn View.height(self, cell: Point) -> i32? {
  @heights.get((cell.y - @area.south) * @stride + cell.x - @area.west)
}

// Returns the heights along y, from the view's west edge to its east edge.
pub fn View.row(self, y: Int) -> [i32] {
  require @area.south <= y < @area.north
  claim result.size == @area.columns()
  claim every x in @area.west..@area.east { result[x - @area.west] == @height(Point { x, y }) }

  start = (y - @area.south) * @stride
  @heights[start..start + @area.columns()]
}

// An area of one level, in as many views as the array's wrapping cuts it into. Its area and theirs
// are counted in that level's cells.
pub type Patch { pub readonly level: Level, pub readonly area: Area, found: [View; 4], count: Size }
  where count <= 4

// Returns one to four views, southern before northern and western before eastern.
pub fn Patch.views(self) -> [View] { @found[..@count] }

// Says that there are one to four views, which have each of the area's cells once and no others.
pub spec fn Patch.is_tiled(self) -> Bool {
  1 <= @views().size <= 4 and every cell: Point {
    @views().count(view => view.area.has(cell)) == Int(@area.has(cell))
  }
}

pub fn patch(level: Level, area: Area, layout: Layout, heights: [i32]) -> Patch {
  from heights
  proved require not area.is_empty() and heights.size == layout.side * layout.side
  claim result.level == level and result.area == area and result.is_tiled()
  claim every view in result.views() { area.encloses(view.area) and view.shows(layout, heights) }

  var found = [View { area, stride: 0, heights: heights[..0] }; 4], count = 0
  for piece in layout.pieces(area) {
    if piece.is_empty() { continue }
    found[count] = view_of(piece, layout, heights)
    count += 1
  }

  Patch { level, area, found, count }
}

fn view_of(piece: Area, layout: Layout, heights: [i32]) -> View {
  from heights
  require layout.area.encloses(piece), layout.is_unbroken(piece), not piece.is_empty()
  require heights.size == layout.side * layout.side
  claim result.area == piece
  claim result.shows(layout, heights)

  start = layout.slot(Point { x: piece.west, y: piece.south })
  end = start + (piece.rows() - 1) * layout.side + piece.columns()
  View { area: piece, stride: layout.side, heights: heights[start..end] }
}

// Says that a view shows each of its cells' own slots.
internal spec fn View.shows(self, layout: Layout, heights: [i32]) -> Bool {
  every cell: Point {
    if @area.has(cell) { @height(cell) == heights[slot_of(cell, layout.side)] }
  }
}
