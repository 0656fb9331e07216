// Finds a ring's unsaved corrections, and clears their marks.

part of ring

// Adds an area's unsaved corrections to a list.
pub fn Ring.list_corrections(self, area: Area, edit list: List<Correction>) {
  require @area().encloses(area)
  claim @has_listed(area, list, old list)

  if @corrected.count == 0 {
    proof none_counted(@corrected)
    return
  }

  for piece in @layout.pieces(area) { @list_piece(piece, edit list) }
}

// Adds the unsaved corrections that a move to `area` would forget.
pub fn Ring.list_leaving(self, area: Area, edit list: List<Correction>) {
  claim every it: Correction {
    list.count_of(it) == (old list).count_of(it) + Int(@holds(it) and not area.has(it.cell))
  }

  for strip in @area().without(area) { @list_corrections(strip, edit list) }
}

// Says that a list has gained each of an area's unsaved corrections once, and nothing else.
pub spec fn Ring.has_listed(self, area: Area, list: [Correction], before: [Correction]) -> Bool {
  every it: Correction {
    list.count_of(it) == before.count_of(it) + Int(@holds(it) and area.has(it.cell))
  }
}

fn Ring.list_piece(self, piece: Area, edit list: List<Correction>) {
  proved require @area().encloses(piece) and @layout.is_unbroken(piece)
  claim @has_listed(piece, list, old list)

  if piece.is_empty() { return }
  for y in piece.south..piece.north {
    invariant @has_listed(Area { ..piece, north: y }, list, old list)

    run = @layout.run(piece, y)
    prove every cell: Point {
      if piece.has(cell) and @corrected.is_marked(slot_of(cell, @layout.side)) {
        @state(cell) == :corrected(@heights[slot_of(cell, @layout.side)])
      }
    } by {
      if not @gaps.is_loaded(cell) { only_loaded_cells_are_marked(self, cell) }
    }

    @list_run(run, Point { x: piece.west, y }, edit list)
  }
}

// Lists the marked slots of a run, whose westernmost cell is `first`.
inline fn Ring.list_run(self, run: Run, first: Point, edit list: List<Correction>) {
  proved require run.start < run.end
  claim every it: Correction {
    list.count_of(it) == (old list).count_of(it) + Int(@is_in_run(it, run.start, run.end, first))
  }

  for index in run.start / 64..run.end.ceil_div(64) {
    var rest = @corrected.word(index, run.start, run.end)
    while rest != 0 {
      invariant every bit in 0..64 {
        if has_bit(rest, bit) {
          run.start <= index * 64 + bit < run.end and @corrected.is_marked(index * 64 + bit)
        }
      }

      invariant every it: Correction {
        list.count_of(it)
          == (old list).count_of(it) + Int(
            @is_in_run(it, run.start, min(run.end, index * 64 + 64), first)
              and not has_bit(rest, run.start + it.cell.x - first.x - index * 64)
          )
      }

      decreases rest

      slot = index * 64 + rest.trailing_zeros()
      cell = Point { x: first.x + slot - run.start, y: first.y }
      list.push(Correction { cell, height: @heights[slot], level: @level })
      proof lowest_bit(rest)
      rest &= rest - 1
    }
  }
}

spec fn Ring.is_in_run(self, it: Correction, start: Int, end: Int, first: Point) -> Bool {
  slot = start + it.cell.x - first.x
  it.level == @level
    and it.cell.y == first.y
    and start <= slot < end
    and @corrected.is_marked(slot)
    and @heights.get(slot) == it.height
}

proof fn lowest_bit(word: u64) {
  require word != 0
  claim has_bit(word, word.trailing_zeros())
  claim every bit in 0..64 {
    has_bit(word & (word - 1), bit) == (has_bit(word, bit) and bit != word.trailing_zeros())
  }
}

pub fn Ring.mark_saved(edit self, area: Area) {
  require @area().encloses(area)
  claim every cell: Point {
    spec was = (old self).state(cell)
    @state(cell) == if area.has(cell) { was.saved() } else { was }
  }

  unmark(edit @corrected, @layout, area)
}

fn unmark_outside(edit marks: Marks, layout: Layout, area: Area) {
  claim marks.capacity() == (old marks).capacity()
  claim every slot: Int {
    if marks.is_marked(slot) { (old marks).is_marked(slot) }
  }

  claim every cell: Point {
    spec slot = slot_of(cell, layout.side)
    if layout.area.has(cell) {
      marks.is_marked(slot) == ((old marks).is_marked(slot) and area.has(cell))
    }
  }

  for leaving in layout.area.without(area) { unmark(edit marks, layout, leaving) }
}

fn unmark(edit marks: Marks, layout: Layout, area: Area) {
  require layout.area.encloses(area)
  claim is_unmarked(marks, old marks, layout, area)

  if marks.count == 0 { return }

  for piece in layout.pieces(area) { unmark_piece(edit marks, layout, piece) }
}

fn unmark_piece(edit marks: Marks, layout: Layout, piece: Area) {
  proved require layout.area.encloses(piece) and layout.is_unbroken(piece)
  claim is_unmarked(marks, old marks, layout, piece)

  if piece.is_empty() { return }
  for y in piece.south..piece.north {
    invariant is_unmarked(marks, old marks, layout, Area { ..piece, north: y })

    run = layout.run(piece, y)
    marks.remove_range(run.start, run.end)
  }
}

// Says that an area's cells have lost their marks, that the others have kept theirs, and that no
// slot has gained one.
spec fn is_unmarked(marks: Marks, before: Marks, layout: Layout, area: Area) -> Bool {
  marks.capacity() == before.capacity()
    and (every slot: Int {
      if marks.is_marked(slot) { before.is_marked(slot) }
    })
    and every cell: Point {
      if layout.area.has(cell) {
        marks.is_marked(slot_of(cell, layout.side))
          == (before.is_marked(slot_of(cell, layout.side)) and not area.has(cell))
      }
    }
}
