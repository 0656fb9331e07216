// Corrects an area on every level, or says why it can't. The specs that this is checked against
// follow the code.

part of terrain

// Returns the first reason why an area can't be corrected with this many heights, if there is one.
fn Terrain.refusal(self, ground: Area, given: Size) -> Problem? {
  claim @is_verdict(ground, given, result)

  if ground.is_empty() { return :empty_area }
  if not @map.encloses(ground) { return :off_map }
  levels = if @rule is none { 1 } else { @levels() }

  for level in 0..levels {
    cells = @footprint(ground, level)
    prove @can_reach(ground, level) == @window(level).encloses(cells) by {
      prove @needs(ground, level, cells.south_west())
      prove @needs(ground, level, Point { x: cells.east - 1, y: cells.north - 1 })
    }

    if not @window(level).encloses(cells) { return :out_of_reach }
  }

  // An area that's out of reach may have too many cells to count.
  if given != ground.cell_count() { return :wrong_area_size(ground.cell_count(), given) }
  for level in 0..levels {
    prove @has_received(ground, level)
      == @rings[level].gaps.is_all_loaded(@footprint(ground, level))
    if not @rings[level].gaps.is_all_loaded(@footprint(ground, level)) { return :not_arrived }
  }

  none
}

// Corrects an area that wasn't refused. With a rule, it then makes the coarser cells over it again.
fn Terrain.resurvey(edit self, ground: Area, heights: [i32]) {
  proved require @is_verdict(ground, heights.size, none)
  claim every level in 0..@levels() { @is_resurveyed(old self, ground, heights, level) }

  @rings[0].correct_area(ground, heights)
  rule = @rule else return
  for level in 1..@rings.size {
    invariant every done in 0..level { @is_resurveyed(old self, ground, heights, done) }
    invariant every rest in level..@levels() { @rings[rest] == (old @rings)[rest] }

    cells = ground.at_level(level)
    proof area.levels_add_up(@map, level - 1)
    proof area.stays_enclosed(@map, ground, level)
    prove (old self).has_received(ground, level - 1) and (old self).has_received(ground, level)
    prove @rings[level].has_all(cells)
    prove @rings[level - 1].has_all(cells.under(@map.at_level(level - 1)))
    made = @rings[level - 1].coarser_heights(rule, cells, @map.at_level(level - 1))
    @rings[level].correct_area(cells, made)
  }
}

// Says whether correcting an area makes this cell a correction.
internal spec fn Terrain.changes(self, ground: Area, level: Level, cell: Point) -> Bool {
  level < @levels()
    and (level == 0 or @rule is not none)
    and not ground.is_empty()
    and ground.at_level(level).has(cell)
}

// An area needs the cells that it changes, and the cells on the map that those are made from.
internal spec fn Terrain.needs(self, ground: Area, level: Level, cell: Point) -> Bool {
  opaque

  @changes(ground, level, cell)
    or level + 1 < @levels()
      and @map.at_level(level).has(cell)
      and @changes(ground, level + 1, cell.at_level(1))
}

spec fn Terrain.can_reach(self, ground: Area, level: Level) -> Bool {
  every cell: Point {
    if @needs(ground, level, cell) { @window(level).has(cell) }
  }
}

internal spec fn Terrain.has_received(self, ground: Area, level: Level) -> Bool {
  every cell: Point {
    if @needs(ground, level, cell) { @state(level, cell).height() is not none }
  }
}

// Says that `answer` is the first reason to refuse an area with this many heights, or is none if
// there's no reason.
internal spec fn Terrain.is_verdict(self, ground: Area, given: Int, answer: Problem?) -> Bool {
  count = (ground.east - ground.west) * (ground.north - ground.south)
  if ground.is_empty() {
    answer is some(:empty_area)
  } else if not @map.encloses(ground) {
    answer is some(:off_map)
  } else if any level in 0..@levels() { not @can_reach(ground, level) } {
    answer is some(:out_of_reach)
  } else if given != count {
    answer is some(:wrong_area_size(expected, got)) and expected == count and got == given
  } else if any level in 0..@levels() { not @has_received(ground, level) } {
    answer is some(:not_arrived)
  } else {
    answer is none
  }
}

// Says that an area has been corrected on one level, and that nothing else there has changed.
internal spec fn Terrain.is_resurveyed(
  self,
  before: Terrain,
  ground: Area,
  heights: [i32],
  level: Level,
) -> Bool {
  every cell: Point {
    if not @changes(ground, level, cell) {
      @state(level, cell) == before.state(level, cell)
    } else if level == 0 {
      @state(level, cell) == :corrected(ring.height_of(cell, ground, heights))
    } else {
      @state(level, cell) is :corrected(height)
        and @rule is some(rule)
        and rule.gives(@heights_under(level, cell), height)
    }
  }
}

// The four cells under a coarser one, with none for any that has no height here.
internal spec fn Terrain.heights_under(self, level: Level, cell: Point) -> [i32?; 4] {
  @rings[level - 1].heights_under(cell)
}
