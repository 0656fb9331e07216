// Finds the corrections that a call has to hand back for saving.

part of terrain

// A move has the windows' next centre, and a stale area has its ground.
type Occasion = flush | move(Point) | stale(Area)

// It's inline so that each caller gets just its own case.
inline fn Terrain.corrections_due(self, occasion: Occasion) -> List<Correction> {
  proved require if occasion is :stale(ground) { ground.overlaps(@map) }
  claim every it: Correction { result.count_of(it) == Int(@is_due(it, occasion)) }

  var corrections = List<Correction>()
  for level, ring in @rings {
    invariant every it: Correction {
      corrections.count_of(it) == Int(it.level < level and @is_due(it, occasion))
    }

    match occasion {
      :flush => ring.list_corrections(ring.area(), edit corrections)
      :move(centre) =>
        ring.list_leaving(placement.window(@map, centre, @side, level), edit corrections)
      :stale(ground) => ring.list_corrections(@cells_to_save(ground, level), edit corrections)
    }
  }

  corrections
}

spec fn Terrain.is_due(self, it: Correction, occasion: Occasion) -> Bool {
  @holds(it) and match occasion {
    :flush => true
    :move(centre) => not placement.window(@map, centre, @side, it.level).has(it.cell)
    :stale(ground) => @hands_back(ground, it.level, it.cell)
  }
}
