fn area(west: Coordinate, south: Coordinate, east: Coordinate, north: Coordinate) -> Area {
  Area { west, south, east, north }
}

fn strips(from: Area, other: Area) -> List<Area> {
  from.without(other).filter(strip => not strip.is_empty())
}

test "a diagonal step uncovers two strips that don't overlap" {
  expect strips(area(1, 2, 9, 10), area(0, 0, 8, 8)) == [area(8, 2, 9, 10), area(1, 8, 8, 10)]
}

test "a jump uncovers the whole area in one piece" {
  expect strips(area(0, 0, 8, 8), area(3, 50, 11, 58)) == [area(0, 0, 8, 8)]
}

test "standing still uncovers nothing" {
  expect strips(area(0, 0, 8, 8), area(0, 0, 8, 8)).is_empty()
}

test "coarser cells round down, on both sides of zero" {
  expect Point { x: -1, y: 7 }.at_level(2) == Point { x: -1, y: 1 }
  expect area(-5, 0, 4, 5).at_level(2) == area(-2, 0, 1, 2)
}

test "areas that are side by side have their rows joined, and stacked ones have to match" {
  expect area(0, 0, 2, 3).merged(area(2, 1, 5, 4))
    == [area(0, 0, 2, 1), area(0, 1, 5, 3), area(2, 3, 5, 4)]
  stacked = area(0, 3, 2, 4).merged(area(0, 0, 2, 3))
  expect stacked.filter(strip => not strip.is_empty()) == [area(0, 0, 2, 4)]
  expect not area(0, 0, 2, 3).can_merge(each(area(0, 3, 3, 4), area(2, 3, 4, 5), area(3, 0, 4, 3)))
}
