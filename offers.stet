// Works out which of a window's strips could be requested next, and which is the most urgent.

part of gaps

pub data Offer { level: Level, strip: Area, priority: (Int, Int, Int) }

// Says whether a strip could be requested next. A new strip runs along one whole edge of
// `requested`, which keeps that a rectangle. A corner goes with whichever of its edges is later.
pub spec fn Gaps.is_offer(self, strip: Area) -> Bool {
  (any gap in @list { gap.is_missing() and gap.area == strip })
    or not strip.is_empty()
      and if @requested.is_empty() {
        strip == @window
      } else {
        @window.borders(@requested).has(strip)
      }
}

pub spec fn Gaps.is_on_offer(self, cell: Point) -> Bool {
  any strip: Area { @is_offer(strip) and strip.has(cell) }
}

pub proof fn missing_cells_bring_offers(gaps: Gaps) {
  require every strip: Area { not gaps.is_offer(strip) }
  claim every cell: Point { gaps.status(cell) is not :missing }
}

// Makes sure that a cell that needs a request is in one of the offers. If it's in a corner, the
// western or eastern edge becomes a gap, and then the southern or northern strip has the corner.
pub fn Gaps.put_on_offer(edit self, cell: Point) {
  claim @window == old @window
  claim every other: Point { @status(other) == (old self).status(other) }
  claim if @status(cell) is :missing { @is_on_offer(cell) }

  if @requested.south <= cell.y < @requested.north { return }
  if @requested.west <= cell.x < @requested.east { return }
  if @requested.is_empty() or not @window.has(cell) { return }
  [western, eastern, _, _] = @window.borders(@requested)
  edge = if cell.x < @requested.west { western } else { eastern }
  @list.push(Gap { area: edge, kind: :new })
  @requested = @requested.joined(edge)
}

// Returns whichever is most urgent of `rival` and the strips that could be requested next.
pub fn Gaps.best_offer(self, course: Course, rival: Offer?) -> Offer? {
  claim result == rival
    or result is some(offer)
      and offer.level == @level
      and @is_offer(offer.strip)
      and offer.priority == course.rank(@level, offer.strip)
  claim if rival is some(offer) { is_as_urgent(result, offer.priority) }
  claim every strip: Area {
    if @is_offer(strip) { is_as_urgent(result, course.rank(@level, strip)) }
  }

  var best = rival
  for at, gap in @list {
    invariant every earlier in @list[..at] {
      if earlier.is_missing() { is_as_urgent(best, course.rank(@level, earlier.area)) }
    }

    if gap.is_missing() { consider(edit best, course, @level, gap.area) }
  }

  if not @has_unrequested() { return best }
  if @requested.is_empty() {
    consider(edit best, course, @level, @window)
    return best
  }

  borders = @window.borders(@requested)
  for at, strip in borders {
    invariant every gap in @list {
      if gap.is_missing() { is_as_urgent(best, course.rank(@level, gap.area)) }
    }

    invariant every earlier in borders[..at] {
      if not earlier.is_empty() { is_as_urgent(best, course.rank(@level, earlier)) }
    }

    if not strip.is_empty() { consider(edit best, course, @level, strip) }
  }

  best
}

fn Gaps.has_unrequested(self) -> Bool { @requested != @window and not @window.is_empty() }

inline fn consider(edit best: Offer?, course: Course, level: Level, strip: Area) {
  priority = course.priority(level, strip)
  if best is some(offer) and offer.priority <= priority { return }
  best = Offer { level, strip, priority }
}

pub spec fn is_as_urgent(best: Offer?, priority: (Int, Int, Int)) -> Bool {
  best is some(offer) and offer.priority <= priority
}
