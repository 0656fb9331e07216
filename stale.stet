// Marks an area stale on a level, and says whose corrections that hands back. The specs that
// this is checked against follow the code.

part of terrain

// Makes a level's cells over some ground missing, once the corrections that were due are saved.
fn Terrain.mark_level_stale(edit self, ground: Area, level: Level) {
  proved require level < @levels() and ground.overlaps(@map)
  claim @is_marked_stale(old self, ground, level)
  claim every other, ring in @rings { other == level or ring == (old @rings)[other] }

  proof covering_cells(self, ground, level)
  @rings[level].mark_saved(@cells_to_save(ground, level))

  // A coarse cell can reach over the map's edge.
  @rings[level].mark_stale(ground.within(@map).at_level(level))
}

// Returns the cells of a level's window whose corrections a stale area hands back.
fn Terrain.cells_to_save(self, ground: Area, level: Level) -> Area {
  proved require level < @levels() and ground.overlaps(@map)
  claim @window(level).encloses(result)
  claim every cell: Point {
    result.has(cell) == (@window(level).has(cell) and @hands_back(ground, level, cell))
  }

  proof covering_cells(self, ground, level)
  proof if level + 1 < @levels() { covering_cells(self, ground, level + 1) }
  @footprint(ground.within(@map), level).within(@window(level))
}

// Says whether a cell covers any ground that's both in an area and on the map.
internal spec fn Terrain.covers(self, ground: Area, level: Level, cell: Point) -> Bool {
  opaque

  width = 1 << level
  max(max(ground.west, @map.west), cell.x * width)
      < min(min(ground.east, @map.east), (cell.x + 1) * width)
    and max(max(ground.south, @map.south), cell.y * width)
      < min(min(ground.north, @map.north), (cell.y + 1) * width)
}

internal proof fn covering_cells(terrain: Terrain, ground: Area, level: Level) {
  claim every cell: Point {
    terrain.covers(ground, level, cell)
      == (ground.overlaps(terrain.map) and ground.within(terrain.map).at_level(level).has(cell))
  }
}

internal proof fn covers_points(terrain: Terrain, ground: Area) {
  claim every level: Level {
    every point: Point {
      if ground.has(point) and terrain.map.has(point) {
        terrain.covers(ground, level, point.at_level(level))
      }
    }
  }

  claim every level: Level {
    every cell: Point {
      if terrain.covers(ground, level, cell) {
        any point: Point {
          ground.has(point) and terrain.map.has(point) and point.at_level(level) == cell
        }
      }
    }
  } by {
    if terrain.covers(ground, level, cell) {
      spec stale = ground.within(terrain.map)
      spec corner = Point {
        x: max(stale.west, cell.x * (1 << level)),
        y: max(stale.south, cell.y * (1 << level)),
      }

      prove stale.has(corner) and corner.at_level(level) == cell
    }
  }
}

// A stale area hands back the corrections of the cells that cover it. With a rule, it also hands
// back those of the cells that they're made from.
internal spec fn Terrain.hands_back(self, ground: Area, level: Level, cell: Point) -> Bool {
  @covers(ground, level, cell)
    or @rule is not none and level + 1 < @levels() and @covers(ground, level + 1, cell.at_level(1))
}

// Says that an area has gone stale on one level, and that nothing else there has changed.
internal spec fn Terrain.is_marked_stale(
  self,
  before: Terrain,
  ground: Area,
  level: Level,
) -> Bool {
  every cell: Point {
    spec was = before.state(level, cell)
    @state(level, cell)
      == if was is not :outside and before.covers(ground, level, cell) {
        :missing
      } else if before.hands_back(ground, level, cell) {
        was.saved()
      } else {
        was
      }
  }
}
