// Moves every level's window, and chooses among their strips for the next request.

part of terrain

fn place_windows(edit rings: [Ring], map: Area, centre: Point, side: Side) {
  require not map.is_empty(), rings.size <= 32
  claim every level, ring in rings {
    ring.is_moved((old rings)[level], placement.window(map, centre, side, level))
  }

  for level, edit ring in rings {
    invariant every finer in 0..level {
      rings[finer].is_moved((old rings)[finer], placement.window(map, centre, side, finer))
    }

    ring.move_to(placement.window(map, centre, side, level))
  }
}

fn Terrain.most_urgent(self) -> Offer? {
  claim every level in 0..@levels() { @is_best_of(result, level) }
  claim @is_offered(result)
  claim every level in 0..@levels() {
    if result is none {
      every cell: Point { @rings[level].gaps.status(cell) is not :missing }
    }
  } by {
    if result is none { gaps.missing_cells_bring_offers(@rings[level].gaps) }
  }

  claim every level in 0..@levels() {
    if @rings[level].gaps.is_on_offer(@position().at_level(level)) {
      result is some(offer) and offer.strip.has(@position().at_level(offer.level))
    }
  }

  var best: Offer? = none
  for level, ring in @rings {
    invariant @is_offered(best)
    invariant every finer in 0..level { @is_best_of(best, finer) }

    best = ring.gaps.best_offer(@course, best)
  }

  best
}

spec fn Terrain.is_offered(self, best: Offer?) -> Bool {
  if best is some(offer) {
    offer.level < @levels()
      and @rings[offer.level].gaps.is_offer(offer.strip)
      and offer.priority == @course.rank(offer.level, offer.strip)
  } else {
    true
  }
}

spec fn Terrain.is_best_of(self, best: Offer?, level: Level) -> Bool {
  every strip: Area {
    if @rings[level].gaps.is_offer(strip) { gaps.is_as_urgent(best, @course.rank(level, strip)) }
  }
}
