// Says which slot of a square array holds each cell of a window. The array wraps in both
// directions, so a cell's slot doesn't depend on where the window is.
import ./area { Area, Coordinate, Point }

// At the upper limit, one level's heights take 4 GiB.
pub type Side = Int where 1 <= it <= 1 << 15

// The array wraps around just before the column wrap_x and the row wrap_y. Keeping those saves two
// divisions in each lookup.
pub type Layout { pub readonly side: Side, pub readonly area: Area, wrap_x: Int, wrap_y: Int }
  claim @area.columns() <= @side and @area.rows() <= @side
  claim @area.west < @wrap_x <= @area.west + @side and @wrap_x.floor_mod(@side) == 0
  claim @area.south < @wrap_y <= @area.south + @side and @wrap_y.floor_mod(@side) == 0

pub fn Layout.new(side: Side, area: Area) -> Layout {
  require area.columns() <= side, area.rows() <= side

  Layout { side, area, wrap_x: next_wrap(area.west, side), wrap_y: next_wrap(area.south, side) }
}

fn next_wrap(start: Int, side: Side) -> Int { start - start.floor_mod(side) + side }

// The window's position isn't in this formula, which is why a move shifts nothing.
pub spec fn slot_of(cell: Point, side: Side) -> Int {
  opaque

  claim 0 <= result < side * side

  cell.y.floor_mod(side) * side + cell.x.floor_mod(side)
}

pub fn Layout.slot(self, cell: Point) -> Size {
  require @area.has(cell)
  claim result < @side * @side
  claim result == slot_of(cell, @side)

  offset(cell.y, @wrap_y, @side) * @side + offset(cell.x, @wrap_x, @side)
}

fn offset(position: Int, wrap: Int, side: Side) -> Int {
  position - wrap + if position < wrap { side } else { 0 }
}

// Says whether an area is a plain rectangle in the array.
pub fn Layout.is_unbroken(self, area: Area) -> Bool {
  not (area.west < @wrap_x < area.east) and not (area.south < @wrap_y < area.north)
}

// Cuts an area where the array wraps, into its south-west, south-east, north-west and north-east
// pieces. Each is a plain rectangle in the array, or is empty.
pub fn Layout.pieces(self, area: Area) -> [Area; 4] {
  require @area.encloses(area)
  claim every cell: Point {
    result.count(piece => piece.has(cell)) == Int(area.has(cell))
  }

  claim every piece in result { area.encloses(piece) and @is_unbroken(piece) }

  x = @wrap_x.clamp(area.west, area.east)
  y = @wrap_y.clamp(area.south, area.north)
  [
    Area { ..area, east: x, north: y },
    Area { ..area, west: x, north: y },
    Area { ..area, east: x, south: y },
    Area { ..area, west: x, south: y },
  ]
}

// Cells that are next to each other both on the ground and in the array.
pub data Run { start: Size, end: Size }

// Returns the slots of one row of a piece.
pub inline fn Layout.run(self, piece: Area, y: Coordinate) -> Run {
  proved require @area.encloses(piece) and @is_unbroken(piece) and not piece.is_empty()
  proved require piece.south <= y < piece.north
  claim result.end - result.start == piece.columns()
  claim every cell: Point {
    if piece.has(cell) and cell.y == y {
      slot_of(cell, @side) == result.start + cell.x - piece.west
    } else if @area.has(cell) {
      not result.start <= slot_of(cell, @side) < result.end
    }
  }

  start = @slot(Point { x: piece.west, y })

  // This is quicker to prove by the wrapping offsets than by the formula's divisions.
  prove every cell: Point {
    if piece.has(cell) and cell.y == y {
      @slot(cell) == start + cell.x - piece.west
    } else if @area.has(cell) {
      not start <= @slot(cell) < start + piece.columns()
    }
  }

  Run { start, end: start + piece.columns() }
}

// No two cells of a window share a slot, so storing one never overwrites another.
pub proof fn slots_differ(layout: Layout, a: Point, b: Point) {
  require layout.area.has(a), layout.area.has(b), a != b
  claim layout.slot(a) != layout.slot(b)
  claim slot_of(a, layout.side) != slot_of(b, layout.side)
}
