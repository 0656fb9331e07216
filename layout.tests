const window = Area { west: -2, south: 3, east: 3, north: 8 }

test "slots wrap in both directions, on both sides of zero" {
  layout = Layout(5, window)
  expect layout.slot(Point { x: -2, y: 3 }) == 18
  expect layout.slot(Point { x: -1, y: 4 }) == 24
  expect layout.slot(Point { x: 0, y: 5 }) == 0
}

test "a window that wraps both ways is in four pieces" {
  expect Layout(5, window).pieces(window) == [
    Area { west: -2, south: 3, east: 0, north: 5 },
    Area { west: 0, south: 3, east: 3, north: 5 },
    Area { west: -2, south: 5, east: 0, north: 8 },
    Area { west: 0, south: 5, east: 3, north: 8 },
  ]
}

test "the runs of a whole window visit each slot once, under its own cell" {
  west = each(-4..4)
  south = each(-4..4)
  area = Area { west, south, east: west + 3, north: south + 3 }
  var slots = List<Int>()
  layout = Layout(3, area)
  for piece in layout.pieces(area).filter(piece => not piece.is_empty()) {
    for y in piece.south..piece.north {
      run = layout.run(piece, y)
      for slot in run.start..run.end {
        x = piece.west + slot - run.start
        expect slot == y.floor_mod(3) * 3 + x.floor_mod(3)
        slots.push(slot)
      }
    }
  }

  expect slots.sorted() == [0, 1, 2, 3, 4, 5, 6, 7, 8]
}
