import ./area { Coordinate }

fn square(west: Coordinate, south: Coordinate) -> Area {
  Area { west, south, east: west + 3, north: south + 3 }
}

// Its heights are 1 to 9, and it wraps in both directions.
fn full_ring() -> Ring {
  var ring = Ring(0, 3)
  ring.move_to(square(-1, -1))
  ring.load(ring.request(square(-1, -1)), [1, 2, 3, 4, 5, 6, 7, 8, 9])
  ring
}

test "stored heights are found by their cells" {
  ring = full_ring()
  expect ring.get(Point { x: -1, y: -1 }) == 1 and ring.get(Point { x: 1, y: 0 }) == 6
  expect ring.get(Point { x: 2, y: 0 }) is none
}

test "a move shifts nothing, and a reused slot doesn't show its old height" {
  var ring = full_ring()
  ring.move_to(square(0, -1))
  expect ring.heights == full_ring().heights
  expect ring.get(Point { x: 1, y: 0 }) == 6
  expect ring.get(Point { x: 2, y: 0 }) is none and ring.get(Point { x: -1, y: 0 }) is none
}

test "a jump of exactly one window forgets everything" {
  var ring = full_ring()
  ring.move_to(square(2, 2))
  expect ring.get(Point { x: each(2..5), y: each(2..5) }) is none
}

test "only the part of an answer that's still in the window is stored" {
  var ring = Ring(0, 3)
  ring.move_to(square(-1, -1))
  request = ring.request(square(-1, -1))
  ring.move_to(square(-2, 0))
  ring.move_to(square(0, 0))
  ring.load(request, [1, 2, 3, 4, 5, 6, 7, 8, 9])
  expect ring.get(Point { x: 0, y: 0 }) == 5 and ring.get(Point { x: 0, y: 1 }) == 8
  expect ring.get(Point { x: 1, y: 0 }) is none
}
