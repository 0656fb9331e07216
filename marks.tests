const slots = 200

// These are at and around the ends of words.
const edges = [0, 1, 62, 63, 64, 65, 127, 128, 129, 191, 192, 200]

fn marked(marks: Marks, start: Size, end: Size) -> List<Int> {
  var found = List<Int>()
  for index in start / 64..end.ceil_div(64) {
    word = marks.word(index, start, end)
    for bit in 0..64 {
      if ((word >> bit) & 1) == 1 { found.push(index * 64 + bit) }
    }
  }

  found
}

test "removing a range clears just its own slots" {
  start = each(edges)
  end = each(edges)
  var marks = Marks(slots)
  for slot in 0..slots { marks.add(slot) }
  marks.remove_range(start, end)
  for slot in 0..slots {
    expect (marked(marks, slot, slot + 1) == [slot]) != (start <= slot < end)
  }
}

test "the marks in a range are counted, and visited in order" {
  var marks = Marks(slots)
  chosen = [0, 5, 63, 64, 128, 199]
  for slot in chosen { marks.add(slot) }
  start = each(edges)
  end = each(edges)
  expect marked(marks, start, end) == chosen.filter(slot => start <= slot < end)
  marks.remove_range(start, end)
  expect chosen.size - marks.count == chosen.count(slot => start <= slot < end)
}
