// Decides where the windows go.
import ./area { Area, Level, Point }
import ./layout { Side }

// Returns the cells of a level that are both on the map and in the square around `centre`.
pub fn window(map: Area, centre: Point, side: Side, level: Level) -> Area {
  require not map.is_empty()
  claim result.columns() <= side and result.rows() <= side
  claim map.at_level(level).encloses(result)
  claim every cell: Point {
    result.has(cell)
      == (map.at_level(level).has(cell)
        and 0 <= cell.x - centre.at_level(level).x + side / 2 < side
        and 0 <= cell.y - centre.at_level(level).y + side / 2 < side)
  }

  bounds = map.at_level(level)
  middle = centre.at_level(level)
  west = middle.x - side / 2
  south = middle.y - side / 2
  Area {
    west: west.clamp(bounds.west, bounds.east),
    south: south.clamp(bounds.south, bounds.north),
    east: (west + side).clamp(bounds.west, bounds.east),
    north: (south + side).clamp(bounds.south, bounds.north),
  }
}
