// Cuts a window's gaps around stale ground, and merges them so that they stay few.

part of gaps

// Returns parts of an area that take in all of its cells that are loaded or asked for. They leave
// out new ground and strips that were given up, so that a stale area never joins one to the other.
fn stale_strips(cells: Area, gaps: [Gap]) -> List<Area> {
  claim every strip in result { cells.encloses(strip) and not strip.is_empty() }
  claim every cell: Point {
    not (is_in_strip(result, cell) and is_in_new_gap(gaps, cell))
  }

  claim every cell: Point {
    if cells.has(cell) {
      is_in_strip(result, cell) or any gap in gaps { gap.is_missing() and gap.area.has(cell) }
    }
  }

  claim terminates
  decreases cells.columns() + cells.rows()

  if cells.is_empty() { return [] }
  missing = gaps.filter(gap => gap.area.overlaps(cells) and gap.is_missing())
  if missing.is_empty() { return [cells] }
  if missing is [gap] and gap.area.encloses(cells) { return [] }

  // It's quicker to replace stale strips than to fill in around them. But if they fill the area
  // already, they're left as they are, so that marking it twice changes nothing.
  if missing.all(gap => gap.kind is :stale) and not is_filled(cells, missing) { return [cells] }

  [west, east, south, north] = cells.without(missing[pivot(missing.size)].area)

  // allow(deep-input): the choice of pivot keeps this shallow however the gaps lie.
  stale_strips(west, missing)
    + stale_strips(east, missing)
    + stale_strips(south, missing)
    + stale_strips(north, missing)
}

// Says whether some gaps have all of an area's cells. They never overlap, so it's enough to count.
fn is_filled(cells: Area, gaps: [Gap]) -> Bool {
  gaps.sum(gap => gap.area.within(cells).cell_count()) == cells.cell_count()
}

// Chooses which of `count` gaps to cut an area around. Gaps are often listed in order along a line,
// so taking the first would recurse once for each. As in quicksort, a random one avoids that.
//
// The count is the seed because it changes from one cut to the next, and yet the same calls always
// lead to the same requests. Another seed would be as correct, but would cut them differently.
fn pivot(count: Size) -> Size {
  require count > 0
  claim result < count

  var rng = random.new(count)
  rng.below(count)
}

spec fn is_in_strip(strips: [Area], cell: Point) -> Bool {
  any strip in strips { strip.has(cell) }
}

// Takes an area's cells out of some gaps. What's left of each one keeps its request.
fn cut_out(edit gaps: List<Gap>, hole: Area) {
  proved require are_apart(gaps) and every gap in gaps { not gap.area.is_empty() }
  claim are_apart(gaps) and is_cut(gaps, old gaps, hole)
  claim every gap in gaps { not gap.area.overlaps(hole) }

  for index in reverse 0..gaps.size {
    invariant are_apart(gaps) and is_cut(gaps, old gaps, hole)

    if gaps[index].area.within(hole).is_empty() { continue }
    gap = gaps.remove(index)
    for strip in gap.area.without(hole) {
      if not strip.is_empty() { gaps.push(Gap { ..gap, area: strip }) }
    }
  }
}

// Says that each gap is a piece of an earlier one, and that only cells of the hole have been lost.
spec fn is_cut(gaps: [Gap], before: [Gap], hole: Area) -> Bool {
  (every gap in gaps {
    not gap.area.is_empty()
      and any whole in before { whole.area.encloses(gap.area) and whole.kind == gap.kind }
  })
    and every cell: Point {
      if is_in_gap(before, cell) and not hole.has(cell) { is_in_gap(gaps, cell) }
    }
}

spec fn is_in_gap(gaps: [Gap], cell: Point) -> Bool {
  any gap in gaps { gap.area.has(cell) }
}

// Merges some gaps with those of their own kind, until no two lie side by side or make a rectangle.
// That leaves only one way to cut a shape, however many pieces it came in.
fn Gaps.merge(edit self, is_chosen: fn(Gap) -> Bool) {
  claim @is_regrouped(old self)

  // They go at the end of the list, so that the others are only looked at once.
  var first = @list.size
  for index in reverse 0..@list.size {
    // Without this the proof is a long search, which a user's release may have to repeat.
    invariant @is_regrouped(old self)

    if not is_chosen(@list[index]) { continue }
    first -= 1
    @list.swap(index, first)
  }

  // No two of those from `first` up to `next` can be merged.
  var next = first
  while next < @list.size {
    invariant @is_regrouped(old self)

    if @list[first..next].find_last_where(gap => gap.can_merge(@list[next])) is some(at) {
      next -= 1
      @list.swap(first + at, next)
      @merge_with_next(next)
    } else {
      next += 1
    }
  }
}

inline fn Gap.can_merge(self, other: Gap) -> Bool {
  @area.can_merge(other.area) and @kind == other.kind
}

// Says that nothing has changed but how the gaps are cut.
spec fn Gaps.is_regrouped(self, before: Gaps) -> Bool {
  @window == before.window and every cell: Point {
    @status(cell) == before.status(cell) and @is_new(cell) == before.is_new(cell)
  }
}

// Merges a gap with the next one, and leaves those before them where they are.
fn Gaps.merge_with_next(edit self, index: Size) {
  require index + 1 < @list.size, @list[index].can_merge(@list[index + 1])
  claim @is_regrouped(old self)

  other = @list.remove(index + 1)
  gap = @list.remove(index)
  spec rest = @list
  [southern, middle, northern] = gap.area.merged(other.area)
  @list.push(Gap { ..gap, area: middle })
  if not southern.is_empty() { @list.push(Gap { ..gap, area: southern }) }
  if not northern.is_empty() { @list.push(Gap { ..gap, area: northern }) }
  prove @list[rest.size] == Gap { ..gap, area: middle }
  prove southern.is_empty() or @list[rest.size + 1] == Gap { ..gap, area: southern }
  prove northern.is_empty() or @list[@list.size - 1] == Gap { ..gap, area: northern }
  prove is_covered(old @list, @list)
  prove is_covered(@list, old @list)
}

// Says that each cell of some gaps is in one of the others, and that the two are of the same kind.
spec fn is_covered(gaps: [Gap], others: [Gap]) -> Bool {
  every gap in gaps {
    every cell: Point {
      if gap.area.has(cell) {
        any other in others { other.area.has(cell) and other.kind == gap.kind }
      }
    }
  }
}

// Merges a strip that has just been given up as `kind`, so that failed reads don't pile up strips.
//
// Its own pieces always go back together. Beyond that, new ground comes in at the window's edges,
// so it's merged from the outside in. That would miss most stale ground, which can be anywhere, so
// stale strips are also merged where they touch.
fn Gaps.merge_given_up(edit self, strip: Area, kind: Kind) {
  claim @is_regrouped(old self)

  @merge(gap => {
    is_piece = gap.is_given_up() and strip.encloses(gap.area)
    is_piece or kind is :stale_given_up and gap.kind is :stale_given_up and gap.area.touches(strip)
  })

  @merge_outer_gaps()
}

// Cuts the gaps that were given up and lie around the rest of `requested` into at most four.
// Otherwise each move would add more for as long as reads fail. New ground is kept out of them, so
// that a place that can't be read doesn't hold it up.
fn Gaps.merge_outer_gaps(edit self) {
  claim @is_regrouped(old self)

  outer = @requested
  while @remove_edge() { decreases @list.size }

  @widen(outer)
}

// Takes a gap that was given up off an edge of `requested`, or returns false if there's none.
fn Gaps.remove_edge(edit self) -> Bool {
  claim @window == old @window and (old @requested).encloses(@requested)
  claim @list.size == old @list.size - Int(result)
  claim every cell: Point { @status(cell) == (old self).status(cell) }

  claim every cell: Point { is_in_new_gap(@list, cell) == is_in_new_gap(old @list, cell) }

  for index, gap in @list {
    if gap.is_given_up() and @requested.without_edge(gap.area) is some(rest) {
      @requested = rest
      _ = @list.remove(index)
      return true
    }
  }

  false
}

// Makes `requested` a larger area, whose extra cells become gaps that were given up. None of those
// counts as stale, since each may take in both stale and other ground, and as an outer gap it will
// be merged again without that.
fn Gaps.widen(edit self, outer: Area) {
  proved require @window.encloses(outer) and outer.encloses(@requested)
  claim @window == old @window
  claim every cell: Point { @status(cell) == (old self).status(cell) }

  claim @requested == outer
  claim every cell: Point { is_in_new_gap(@list, cell) == is_in_new_gap(old @list, cell) }

  for strip in outer.without(@requested) {
    if not strip.is_empty() { @list.push(Gap { area: strip, kind: :given_up }) }
  }

  @requested = outer
}
