// What marking an area stale does. This file is only here for the claims.

part of terrain

// Says whether a cell covers any ground that's both in an area and on the map.
internal spec fn Terrain.covers(self, ground: Area, level: Level, cell: Point) -> Bool {
  opaque

  width = 1 << level
  max(max(ground.west, @map.west), cell.x * width)
      < min(min(ground.east, @map.east), (cell.x + 1) * width)
    and max(max(ground.south, @map.south), cell.y * width)
      < min(min(ground.north, @map.north), (cell.y + 1) * width)
}

internal proof fn covering_cells(terrain: Terrain, ground: Area, level: Level) {
  claim every cell: Point {
    terrain.covers(ground, level, cell)
      == (ground.overlaps(terrain.map) and ground.within(terrain.map).at_level(level).has(cell))
  }
}

internal proof fn covers_points(terrain: Terrain, ground: Area) {
  claim every level: Level {
    every point: Point {
      if ground.has(point) and terrain.map.has(point) {
        terrain.covers(ground, level, point.at_level(level))
      }
    }
  }

  claim every level: Level {
    every cell: Point {
      if terrain.covers(ground, level, cell) {
        any point: Point {
          ground.has(point) and terrain.map.has(point) and point.at_level(level) == cell
        }
      }
    }
  } by {
    if terrain.covers(ground, level, cell) {
      spec stale = ground.within(terrain.map)
      spec corner = Point {
        x: max(stale.west, cell.x * (1 << level)),
        y: max(stale.south, cell.y * (1 << level)),
      }

      prove stale.has(corner) and corner.at_level(level) == cell
    }
  }
}

// A stale area hands back the corrections of the cells that cover it. With a rule, it also hands
// back those of the cells that they're made from.
internal spec fn Terrain.hands_back(self, ground: Area, level: Level, cell: Point) -> Bool {
  @covers(ground, level, cell)
    or @rule is not none and level + 1 < @levels() and @covers(ground, level + 1, cell.at_level(1))
}

// Says that an area has gone stale on one level, and that nothing else there has changed.
internal spec fn Terrain.is_marked_stale(
  self,
  before: Terrain,
  ground: Area,
  level: Level,
) -> Bool {
  every cell: Point {
    spec was = before.state(level, cell)
    @state(level, cell)
      == if was is not :outside and before.covers(ground, level, cell) {
        :missing
      } else if before.hands_back(ground, level, cell) {
        was.saved()
      } else {
        was
      }
  }
}
