// What correcting an area does, and when it's refused. This file is only here for the claims.

part of terrain

// Says whether correcting an area makes this cell a correction.
internal spec fn Terrain.changes(self, ground: Area, level: Level, cell: Point) -> Bool {
  level < @levels()
    and (level == 0 or @rule is not none)
    and not ground.is_empty()
    and ground.at_level(level).has(cell)
}

// An area needs the cells that it changes, and the cells on the map that those are made from.
internal spec fn Terrain.needs(self, ground: Area, level: Level, cell: Point) -> Bool {
  opaque

  @changes(ground, level, cell)
    or level + 1 < @levels()
      and @map.at_level(level).has(cell)
      and @changes(ground, level + 1, cell.at_level(1))
}

spec fn Terrain.can_reach(self, ground: Area, level: Level) -> Bool {
  every cell: Point {
    if @needs(ground, level, cell) { @window(level).has(cell) }
  }
}

internal spec fn Terrain.has_received(self, ground: Area, level: Level) -> Bool {
  every cell: Point {
    if @needs(ground, level, cell) { @state(level, cell).height() is not none }
  }
}

// Says that `answer` is the first reason to refuse an area with this many heights, or is none if
// there's no reason.
internal spec fn Terrain.is_verdict(self, ground: Area, given: Int, answer: Problem?) -> Bool {
  count = (ground.east - ground.west) * (ground.north - ground.south)
  if ground.is_empty() {
    answer is some(:empty_area)
  } else if not @map.encloses(ground) {
    answer is some(:off_map)
  } else if any level in 0..@levels() { not @can_reach(ground, level) } {
    answer is some(:out_of_reach)
  } else if given != count {
    answer is some(:wrong_area_size(expected, got)) and expected == count and got == given
  } else if any level in 0..@levels() { not @has_received(ground, level) } {
    answer is some(:not_arrived)
  } else {
    answer is none
  }
}

// Says that an area has been corrected on one level, and that nothing else there has changed.
internal spec fn Terrain.is_resurveyed(
  self,
  before: Terrain,
  ground: Area,
  heights: [i32],
  level: Level,
) -> Bool {
  every cell: Point {
    if not @changes(ground, level, cell) {
      @state(level, cell) == before.state(level, cell)
    } else if level == 0 {
      @state(level, cell) == :corrected(ring.height_of(cell, ground, heights))
    } else {
      @state(level, cell) is :corrected(height)
        and @rule is some(rule)
        and rule.gives(@heights_under(level, cell), height)
    }
  }
}

// The four cells under a coarser one, with none for any that has no height here.
internal spec fn Terrain.heights_under(self, level: Level, cell: Point) -> [i32?; 4] {
  @rings[level - 1].heights_under(cell)
}
