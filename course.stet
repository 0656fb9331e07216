// Follows the vehicle, and keeps the point that the windows are centred on ahead of it.
import ./area { Coordinate, Point }

// A distance within a window, in cells of level 0.
pub type Reach = Int where 0 <= it < 1 << 15

// The offset is kept in fractions of a cell, so that rounding doesn't bend it toward an axis.
const parts_per_cell = 1 << 12

pub type Course {
  pub readonly lead: Reach,
  pub readonly slack: Reach,
  pub readonly position: Point,
  pub readonly centre: Point,
  offset: (Int, Int),  // From the vehicle to where the centre should be.
}
  claim (@centre.x - @position.x).abs() <= @lead + @slack
  claim (@centre.y - @position.y).abs() <= @lead + @slack

pub fn Course.new(start: Point, lead: Reach, slack: Reach) -> Course {
  Course { lead, slack, position: start, centre: start, offset: (0, 0) }
}

// Each step is added to the offset, which is then cut back to `lead`. So it swings round over the
// distance of a turn, and one step backward doesn't throw the windows to the other side.
pub fn Course.moved_to(self, position: Point) -> Course {
  offset = shortened(
    @offset.0 + (position.x - @position.x) * parts_per_cell,
    @offset.1 + (position.y - @position.y) * parts_per_cell,
    @lead * parts_per_cell,
  )

  centre = Point {
    x: follow(@centre.x, position.x + offset.0 / parts_per_cell, @slack),
    y: follow(@centre.y, position.y + offset.1 / parts_per_cell, @slack),
  }

  Course { ..self, position, centre, offset }
}

// Scales a vector down until neither part is beyond the limit.
fn shortened(x: Int, y: Int, limit: Size) -> (Int, Int) {
  claim result.0.abs() <= limit and result.1.abs() <= limit

  longest = max(x.abs(), y.abs())
  if longest <= limit { return (x, y) }
  (Int(i128(x) * limit / longest), Int(i128(y) * limit / longest))
}

// Stays put until the target is more than `slack` away. A wavering position then loads nothing, and
// strips are thick enough to be worth a read.
fn follow(current: Coordinate, target: Int, slack: Reach) -> Coordinate {
  if (target - current).abs() <= slack { return current }

  // There's no ground to look ahead to past the last coordinate.
  target.clamp(-area.max_coordinate, area.max_coordinate)
}
