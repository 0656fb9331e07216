// Works out how far new heights reach on each level, whether they're a correction's or a blast's.

part of terrain

// Returns the cells of a level that cover some ground. With a rule, it adds the others that the
// next level's cells over that ground are made from.
//
// A correction needs these cells to be loaded, and a stale area hands back their corrections.
fn Terrain.footprint(self, ground: Area, level: Level) -> Area {
  require level < @levels(), not ground.is_empty(), @map.encloses(ground)
  claim not result.is_empty()

  // With no rule, a correction needs nothing of the coarser levels.
  claim if level == 0 or @rule is not none {
    every cell: Point { result.has(cell) == @needs(ground, level, cell) }
  }

  if @rule is none or level + 1 == @levels() { return ground.at_level(level) }
  proof area.levels_add_up(ground, level)
  proof area.stays_enclosed(@map, ground, level)
  ground.at_level(level + 1).under(@map.at_level(level))
}
