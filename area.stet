// Points and rectangles on a grid of cells. x grows to the east, and y to the north.

// The range is wide enough for millimetre cells anywhere on Earth, and leaves room for arithmetic.
pub const max_coordinate = 1 << 40

pub type Coordinate = Int where -max_coordinate <= it <= max_coordinate

// Level 0 is the finest. A cell of level n is 2^n of its cells wide.
pub type Level = Int where 0 <= it < 32

pub data Point { x: Coordinate, y: Coordinate }

// The west and south edges are inside the area, and the east and north edges aren't.
pub data Area { west: Coordinate, south: Coordinate, east: Coordinate, north: Coordinate }
  where west <= east and south <= north

pub const nowhere = Area { west: 0, south: 0, east: 0, north: 0 }

// Returns the cell of a level that has this point of level 0 in it.
pub fn Point.at_level(self, level: Level) -> Point {
  claim result.x == @x.floor_div(1 << level) and result.y == @y.floor_div(1 << level)

  Point { x: @x >> level, y: @y >> level }
}

// Returns the area that has just this cell. No area has a cell at `max_coordinate`.
internal fn Point.as_area(self) -> Area {
  require @x < max_coordinate, @y < max_coordinate

  Area { west: @x, south: @y, east: @x + 1, north: @y + 1 }
}

pub fn Area.columns(self) -> Int { @east - @west }

pub fn Area.rows(self) -> Int { @north - @south }

pub fn Area.cell_count(self) -> Int { @columns() * @rows() }

internal spec fn Area.south_west(self) -> Point { Point { x: @west, y: @south } }

pub fn Area.is_empty(self) -> Bool { @west == @east or @south == @north }

pub fn Area.has(self, point: Point) -> Bool {
  @west <= point.x < @east and @south <= point.y < @north
}

pub fn Area.encloses(self, inner: Area) -> Bool {
  @west <= inner.west and inner.east <= @east and @south <= inner.south and inner.north <= @north
}

internal fn Area.overlaps(self, other: Area) -> Bool {
  max(@west, other.west) < min(@east, other.east)
    and max(@south, other.south) < min(@north, other.north)
}

// Says whether two areas overlap, or meet at an edge or a corner.
internal fn Area.touches(self, other: Area) -> Bool {
  @west <= other.east and other.west <= @east and @south <= other.north and other.south <= @north
}

// Returns the cells of a level that cover this area of level 0.
pub fn Area.at_level(self, level: Level) -> Area {
  require not @is_empty()
  claim not result.is_empty()
  claim every cell: Point {
    spec width = 1 << level
    result.has(cell)
      == (@west < (cell.x + 1) * width
        and cell.x * width < @east
        and @south < (cell.y + 1) * width
        and cell.y * width < @north)
  }

  Area {
    west: @west >> level,
    south: @south >> level,
    east: ((@east - 1) >> level) + 1,
    north: ((@north - 1) >> level) + 1,
  }
}

// Going up a level at a time covers the same cells as going straight there.
internal proof fn levels_add_up(area: Area, level: Level) {
  require not area.is_empty(), level < 31
  claim area.at_level(level + 1) == area.at_level(level).at_level(1)
}

internal proof fn stays_enclosed(outer: Area, inner: Area, level: Level) {
  require not inner.is_empty(), outer.encloses(inner)
  claim outer.at_level(level).encloses(inner.at_level(level))
}

// Returns the cells of the next finer level that are directly under these and within `bounds`.
internal fn Area.under(self, bounds: Area) -> Area {
  claim every cell: Point {
    result.has(cell) == (@has(cell.at_level(1)) and bounds.has(cell))
  }

  Area {
    west: (2 * @west).clamp(bounds.west, bounds.east),
    south: (2 * @south).clamp(bounds.south, bounds.north),
    east: (2 * @east).clamp(bounds.west, bounds.east),
    north: (2 * @north).clamp(bounds.south, bounds.north),
  }
}

// Returns the cells that are in both areas. Even if there are none, the result is within `bounds`.
pub fn Area.within(self, bounds: Area) -> Area {
  claim every point: Point { result.has(point) == (@has(point) and bounds.has(point)) }
  claim bounds.encloses(result)

  Area {
    west: @west.clamp(bounds.west, bounds.east),
    south: @south.clamp(bounds.south, bounds.north),
    east: @east.clamp(bounds.west, bounds.east),
    north: @north.clamp(bounds.south, bounds.north),
  }
}

// Returns the cells that aren't in `other`, as strips to its west, east, south and north. Any of
// them may be empty.
pub fn Area.without(self, other: Area) -> [Area; 4] {
  claim every point: Point {
    result.count(strip => strip.has(point)) == Int(@has(point) and not other.has(point))
  }

  claim every strip in result { @encloses(strip) }

  shared = other.within(self)

  // One piece is cheaper to read than the several that an empty area would cut this into.
  if shared.is_empty() { return [self, shared, shared, shared] }
  [
    Area { ..self, east: shared.west },
    Area { ..self, west: shared.east },
    Area { ..shared, south: @south, north: shared.south },
    Area { ..shared, south: shared.north, north: @north },
  ]
}

// Returns what's left without a strip, if that strip runs along one whole edge.
internal fn Area.without_edge(self, strip: Area) -> Area? {
  claim if result is some(rest) {
    @encloses(rest)
      and every point: Point { rest.has(point) == (@has(point) and not strip.has(point)) }
  }

  if not @encloses(strip) { return none }
  if strip == Area { ..self, east: strip.east } { return Area { ..self, west: strip.east } }
  if strip == Area { ..self, west: strip.west } { return Area { ..self, east: strip.west } }
  if strip == Area { ..self, north: strip.north } { return Area { ..self, south: strip.north } }
  if strip == Area { ..self, south: strip.south } { return Area { ..self, north: strip.south } }
  none
}

// Says whether two areas lie side by side, or one on top of the other makes a rectangle.
internal fn Area.can_merge(self, other: Area) -> Bool {
  if @east == other.west or @west == other.east {
    max(@south, other.south) < min(@north, other.north)
  } else {
    @west == other.west and @east == other.east and (@north == other.south or @south == other.north)
  }
}

// Returns two areas' cells in strips of whole rows, from south to north. Two of them may be empty.
internal fn Area.merged(self, other: Area) -> [Area; 3] {
  require @can_merge(other)
  claim every point: Point {
    result.count(strip => strip.has(point)) == Int(@has(point) or other.has(point))
  }

  claim every strip in result { @joined(other).encloses(strip) }

  both = @joined(other)
  shared = Area { ..both, south: max(@south, other.south), north: min(@north, other.north) }
  if shared.is_empty() { return [shared, both, shared] }
  southern = if @south < other.south { self } else { other }
  northern = if @north > other.north { self } else { other }
  [Area { ..southern, north: shared.south }, shared, Area { ..northern, south: shared.north }]
}

// Returns the strips from each edge of `inner` out to this area's own. They leave out the corners.
pub fn Area.borders(self, inner: Area) -> [Area; 4] {
  require @encloses(inner)

  [
    Area { ..inner, west: @west, east: inner.west },
    Area { ..inner, west: inner.east, east: @east },
    Area { ..inner, south: @south, north: inner.south },
    Area { ..inner, south: inner.north, north: @north },
  ]
}

// Returns the smallest area that encloses both.
pub fn Area.joined(self, other: Area) -> Area {
  Area {
    west: min(@west, other.west),
    south: min(@south, other.south),
    east: max(@east, other.east),
    north: max(@north, other.north),
  }
}
