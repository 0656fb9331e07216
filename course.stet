// Follows the vehicle, and keeps the point that the windows are centred on ahead of it.

part wavering

import ./area { Area, Coordinate, Level, Point }

// A distance within a window, in cells of level 0.
pub type Reach = Int where 0 <= it < 1 << 15

// The offset is kept in fractions of a cell, so that rounding doesn't bend it toward an axis.
const parts_per_cell = 1 << 12

// A slanting road is a staircase, whose steps swing the centre's target back by up to this many
// cells.
const sway = 2

// A vehicle that keeps to one row or column for this many cells is taken to have turned onto it. If
// that was only a long stair, it costs about two wasted strips for this many useful ones.
const longest_stair = 24

pub type Course {
  pub readonly lead: Reach,
  pub readonly slack: Reach,
  pub readonly position: Point,
  pub readonly centre: Point,
  offset: (Int, Int),   // From the vehicle to where the centre should be.
  heading: (Int, Int),  // The last step that went anywhere.
  entered: Point,       // The x where it came into this row, and the y for this column.
}
  claim (@centre.x - @position.x).abs() <= @lead + @slack
  claim (@centre.y - @position.y).abs() <= @lead + @slack
  claim @offset.0.abs() <= @lead * parts_per_cell and @offset.1.abs() <= @lead * parts_per_cell

pub fn Course.new(start: Point, lead: Reach, slack: Reach) -> Course {
  Course {
    lead,
    slack,
    position: start,
    centre: start,
    offset: (0, 0),
    heading: (0, 0),
    entered: start,
  }
}

// Each step is added to the offset, which is then cut back to `lead`. So it swings round over the
// distance of a turn, and one step backward doesn't throw the windows to the other side.
pub fn Course.moved_to(self, position: Point) -> Course {
  claim result.position == position and result.lead == @lead and result.slack == @slack

  if position == @position { return self }
  heading = (position.x - @position.x, position.y - @position.y)
  offset = shortened(
    @offset.0 + heading.0 * parts_per_cell,
    @offset.1 + heading.1 * parts_per_cell,
    @lead * parts_per_cell,
  )

  entered = Point {
    x: if heading.1 == 0 { @entered.x } else { position.x },
    y: if heading.0 == 0 { @entered.y } else { position.y },
  }

  run = (position.x - entered.x, position.y - entered.y)
  centre = Point {
    x: follow(@centre.x, position.x + offset.0 / parts_per_cell, @slack, heading.0, run.1),
    y: follow(@centre.y, position.y + offset.1 / parts_per_cell, @slack, heading.1, run.0),
  }

  Course { ..self, position, centre, offset, heading, entered }
}

// Where a strip's nearest cell is, from most to least urgent. The last three are quarters of a
// turn.
type Bearing = underfoot | ahead | beside | behind

// Returns a key that's lowest for the strip to read first: by bearing, then the nearest, and then
// the coarsest, since that one can stand in for the others.
pub fn Course.priority(self, level: Level, strip: Area) -> (Int, Int, Int) {
  claim result == @rank(level, strip)

  east = distance(@position.x, strip.west, strip.east, level)
  north = distance(@position.y, strip.south, strip.north, level)
  (Int(@bearing(east, north)), max(east.abs(), north.abs()), -level)
}

// What `priority` returns, in exact arithmetic.
pub spec fn Course.rank(self, level: Level, strip: Area) -> (Int, Int, Int) {
  opaque

  claim result.0 >= 0
  claim if not strip.is_empty() { (result.0 == 0) == strip.has(@position.at_level(level)) }

  width = 1 << level
  east = max(strip.west * width, min(@position.x, strip.east * width - 1)) - @position.x
  north = max(strip.south * width, min(@position.y, strip.north * width - 1)) - @position.y
  along = east * @heading.0 + north * @heading.1
  across = (east * @heading.1 - north * @heading.0).abs()
  bearing = if east == 0 and north == 0 {
    0
  } else if along >= across {
    1
  } else if along >= -across {
    2
  } else {
    3
  }

  (bearing, max(east.abs(), north.abs()), -level)
}

// Returns the signed distance from a position to the nearest ground under a level's start..end.
fn distance(position: Coordinate, start: Coordinate, end: Coordinate, level: Level) -> Int {
  width = 1 << level
  position.clamp(start * width, end * width - 1) - position
}

fn Course.bearing(self, east: Int, north: Int) -> Bearing {
  if east == 0 and north == 0 { return :underfoot }
  along = i128(east) * @heading.0 + i128(north) * @heading.1
  across = (i128(east) * @heading.1 - i128(north) * @heading.0).abs()
  if along >= across { :ahead } else if along >= -across { :beside } else { :behind }
}

// Scales a vector down until neither part is beyond the limit.
fn shortened(x: Int, y: Int, limit: Size) -> (Int, Int) {
  claim result.0.abs() <= limit and result.1.abs() <= limit
  claim is_between(result.0, 0, x) and is_between(result.1, 0, y)

  longest = max(x.abs(), y.abs())
  if longest <= limit { return (x, y) }
  (Int(i128(x) * limit / longest), Int(i128(y) * limit / longest))
}

spec fn is_between(n: Int, a: Int, b: Int) -> Bool { min(a, b) <= n <= max(a, b) }

// Stays put until the target is more than `slack` away, so that strips are thick enough to be worth
// a read. A step moves the target twice, by the position and by the offset, so the slack only
// absorbs a wavering of half its size.
//
// `step` is the vehicle's last along this axis, and `run` is how far it has gone without one.
fn follow(current: Coordinate, target: Int, slack: Reach, step: Int, run: Int) -> Coordinate {
  pull = target - current
  if pull.abs() <= slack { return current }

  // A small slack doesn't absorb the sway, and following that would rock the windows.
  is_sway = pull.abs() <= sway and pull.sign() != step.sign() and run.abs() < longest_stair
  if is_sway { return current }

  // There's no ground to look ahead to past the last coordinate.
  target.clamp(-area.max_coordinate, area.max_coordinate)
}
