import ./area { Coordinate }

fn square(west: Coordinate, south: Coordinate) -> Area {
  Area { west, south, east: west + 3, north: south + 3 }
}

// Its heights are 1 to 9, and it wraps in both directions.
fn full_ring() -> Ring {
  var ring = Ring(0, 3)
  ring.move_to(square(-1, -1))
  ring.load(ring.request(square(-1, -1)), [1, 2, 3, 4, 5, 6, 7, 8, 9])
  ring
}

test "stored heights are found by their cells" {
  ring = full_ring()
  expect ring.get(Point { x: -1, y: -1 }) == 1 and ring.get(Point { x: 1, y: 0 }) == 6
  expect ring.get(Point { x: 2, y: 0 }) is none
}

test "a move shifts nothing, and a reused slot doesn't show its old height" {
  var ring = full_ring()
  ring.move_to(square(0, -1))
  expect ring.heights == full_ring().heights
  expect ring.get(Point { x: 1, y: 0 }) == 6
  expect ring.get(Point { x: 2, y: 0 }) is none and ring.get(Point { x: -1, y: 0 }) is none
}

test "a jump of exactly one window forgets everything" {
  var ring = full_ring()
  ring.move_to(square(2, 2))
  expect ring.get(Point { x: each(2..5), y: each(2..5) }) is none
}

test "only the part of an answer that's still in the window is stored" {
  var ring = Ring(0, 3)
  ring.move_to(square(-1, -1))
  request = ring.request(square(-1, -1))
  ring.move_to(square(-2, 0))
  ring.move_to(square(0, 0))
  ring.load(request, [1, 2, 3, 4, 5, 6, 7, 8, 9])
  expect ring.get(Point { x: 0, y: 0 }) == 5 and ring.get(Point { x: 0, y: 1 }) == 8
  expect ring.get(Point { x: 1, y: 0 }) is none
}

const middle = Area { west: 0, south: 0, east: 1, north: 1 }

// Returns the heights of square(-1, -1), with 0 for a cell that has none.
fn Ring.shown(self) -> List<i32> {
  List.filled_by(9, i => @get(Point { x: i % 3 - 1, y: i / 3 - 1 }) else 0)
}

test "stale cells have no heights or marks until they're read again" {
  var ring = full_ring()
  expect ring.correct(Point { x: 0, y: 0 }, 50) and ring.correct(Point { x: -1, y: 0 }, 40)
  ring.mark_stale(square(0, 0))
  expect ring.shown() == [1, 2, 3, 40, 0, 0, 7, 0, 0] and ring.unsaved() == 1
  ring.load(ring.request(Area { west: 0, south: 0, east: 2, north: 2 }), [15, 16, 18, 19])
  expect ring.shown() == [1, 2, 3, 40, 15, 16, 7, 18, 19] and ring.unsaved() == 1
}

test "an answer fills the cells all around one that went stale while it was out" {
  var ring = Ring(0, 3)
  ring.move_to(square(-1, -1))
  request = ring.request(square(-1, -1))
  ring.mark_stale(middle)
  ring.load(request, [1, 2, 3, 4, 5, 6, 7, 8, 9])
  expect ring.shown() == [1, 2, 3, 4, 0, 6, 7, 8, 9]
}

test "giving up a request that was cut into pieces gives up all of them" {
  var ring = Ring(0, 3)
  ring.move_to(square(-1, -1))
  request = ring.request(square(-1, -1))
  ring.mark_stale(middle)
  ring.retry(request)
  ring.load(request, [1, 2, 3, 4, 5, 6, 7, 8, 9])
  expect ring.shown() == [0; 9]
  ring.load(ring.request(square(-1, -1)), [1, 2, 3, 4, 5, 6, 7, 8, 9])
  expect ring.shown() == full_ring().shown()
}
