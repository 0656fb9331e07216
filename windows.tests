// Where the windows go, and the requests that fill them.
import random

// Counts the requests that 50 trips from x = 3000 and back make.
fn requests_for_wavering(width: Int) -> Int {
  var terrain = Terrain(box(0, 0, 80_000, 50_000), at(3000, 3000), 256, 5, lead: 64, slack: 8)
  _ = terrain.requests()
  var count = 0
  for step in 1..=100 {
    terrain.drive(3000 + step % 2 * width, 3000)
    count += terrain.requests().size
  }

  count
}

// Drives along a road with the default lead and slack. Returns how many cells were read for each
// hundred different ones, rounded up.
fn percent_read(side: Side, road: [Point]) -> Int {
  var terrain = Terrain(box(-1_000_000, -1_000_000, 1_000_000, 1_000_000), road[0], side, 5)
  var seen = Set<(Level, Point)>(), total = 0
  for point in road {
    terrain.drive(point.x, point.y)
    terrain.load_missing((request, edit heights) => {
      heights.grow_by(request.area.cell_count(), 1000)
      total += heights.size
      for cell in cells_of(request.area) { seen.add((request.level, cell)) }
    })
  }

  (100 * total).ceil_div(seen.size)
}

// Returns the cells that a vehicle is seen in along a straight line, at an uneven speed. Half of
// the lines are close to an axis, where a step across the road looks most like a turn.
fn straight_road(edit rng: random.Rng) -> List<Point> {
  slant = rng.below([100, 1001][rng.below(2)])
  (along, across) = (1000 * (2 * rng.below(2) - 1), slant * (2 * rng.below(2) - 1))
  (east, north) = if rng.below(2) == 0 { (along, across) } else { (across, along) }
  top_speed = [1000, 2000, 8000][rng.below(3)]

  // These are in millionths of a cell.
  var x = rng.below(32_000_000), y = rng.below(32_000_000)
  List.filled_by(600_000 / top_speed, _ => {
    speed = rng.below(top_speed)
    x += east * speed
    y += north * speed
    at(x.floor_div(1_000_000), y.floor_div(1_000_000))
  })
}

// --- Where the windows go ---

test "by default, the window reaches further ahead than behind" {
  var terrain = Terrain(mine, at(0, 0), 64, 2)
  terrain.drive(200, 0)
  expect terrain.window(0) == box(200 - 16, -32, 200 + 48, 32)
  expect terrain.position() == at(200, 0)
}

test "by default, the slack is a thirty-second of the side" {
  var terrain = Terrain(mine, at(0, 0), 256, 1, lead: 0)
  terrain.drive(8, -8)
  expect terrain.window(0) == box(-128, -128, 128, 128)
  terrain.drive(9, -9)
  expect terrain.window(0) == box(9 - 128, -9 - 128, 9 + 128, -9 + 128)
}

test "a parked vehicle that wavers by half of the slack requests nothing, but one cell more does" {
  expect requests_for_wavering(4) == 0 and requests_for_wavering(5) == 500
}

test "small windows read at most a tenth more than the ground along a slanting road" {
  (side, north, steps) = each((16, 1, 2), (48, 2, 5), (32, 3, 7))
  road = List.filled_by(2001, i => at(i - north * i / steps, north * i / steps))
  expect percent_read(side, road) <= 110
}

test "at any side, a straight road at any slant reads at most a tenth more than its ground" (
  seed: u64,
) {
  var rng = random.new(seed)
  side = 1 + rng.below(each(12, 32, 100))
  expect percent_read(side, straight_road(edit rng)) <= 110
}

test "nothing off the map is requested or returned" {
  var terrain = new_terrain(box(-1, 0, 5, 3))
  requests = terrain.requests()
  expect strips(requests) == [(2, box(-1, 0, 2, 1)), (1, box(-1, 0, 3, 2)), (0, box(-1, 0, 4, 3))]
  terrain.answer(requests)
  expect terrain.height_at(at(4, 0))?.level == 1 and terrain.height_at(at(5, 0)) is none
  terrain.drive(500, 500)
  expect terrain.next_request() is none
}

test "a vehicle may start off the map, and the coarser windows reach it first" {
  var terrain = new_terrain(pit, at(500, 500))
  expect terrain.next_request() is none and terrain.is_loaded()
  expect terrain.height_at(at(99, 99)) is none
  terrain.drive(104, 0)
  requests = terrain.requests()
  expect strips(requests) == [(2, box(22, -4, 25, 4)), (1, box(48, -4, 50, 4))]
  terrain.answer(requests, :flat(1000))
  expect terrain.height_at(at(99, 0)) == Sample { height: 1000, level: 1 }
  expect terrain.height_at(at(104, 0)) is none
}

test "the most levels work at the furthest corners of the largest map" {
  var terrain = Terrain(everywhere, at(far, far), 8, 32)
  for corner in [at(-far, -far), at(far - 1, -far), at(-far, far - 1), at(far - 1, far - 1)] {
    terrain.drive(corner.x, corner.y)
    terrain.load_missing((request, edit heights) => {
      heights.grow_by(request.area.cell_count(), i32(request.level))
    })

    expect terrain.height_at(corner) == Sample { height: 0, level: 0 }
    inland = at(corner.x - corner.x.sign() * (3 << 31), corner.y)
    expect terrain.height_at(inland) == Sample { height: 31, level: 31 }
    expect terrain.patch(terrain.map) is none
  }
}

// --- The cut and order of requests ---

test "at the start, each whole window is requested, coarsest first" {
  var terrain = new_terrain()
  expect terrain.height_at(at(0, 0)) is none and not terrain.is_loaded()
  whole = box(-4, -4, 4, 4)
  expect strips(terrain.requests()) == [(2, whole), (1, whole), (0, whole)]
}

test "the strip in the direction of travel is requested before the one at the side" {
  var eastward = new_terrain().loaded(), southward = new_terrain().loaded()
  eastward.drive(2, 1)
  expect strips(eastward.requests())
    == [(0, box(4, -3, 6, 4)), (1, box(4, -4, 5, 4)), (0, box(-2, 4, 6, 5))]

  southward.drive(1, -2)
  expect strips(southward.requests()) == [
    (0, box(-3, -6, 4, -4)),
    (1, box(-4, -5, 4, -4)),
    (2, box(-4, -5, 4, -4)),
    (0, box(4, -6, 5, 2)),
  ]
}

test "after the vehicle turns back, a nearer strip behind it waits for those ahead" {
  var terrain = one_level(8)
  terrain.drive(3, 0)
  terrain.drive(3, 1)
  terrain.drive(2, 1)
  terrain.drive(2, 1)
  expect strips(terrain.requests())
    == [(0, box(-2, -3, -1, 4)), (0, box(-2, 4, 4, 5)), (0, box(4, -3, 6, 5))]
}

test "the ground under the vehicle is requested first, even in a corner of the new ground" {
  var terrain = new_terrain().loaded()
  (x, y) = (each(-6, 5), each(-6, 5))
  terrain.drive(x, y)
  first = try terrain.next_request()
  expect first.level == 0 and first.area.has(at(x, y))
  terrain.answer([first])
  terrain.answer_all()
  expect terrain.is_loaded()
}

test "many moves with no reads between them add up to two strips" {
  var terrain = one_level(64)
  for step in 1..=20 { terrain.drive(2 * step, step) }
  expect strips(terrain.requests()) == [(0, box(32, -12, 72, 32)), (0, box(8, 32, 72, 52))]
}

// --- Answers ---

test "a late answer doesn't land in slots that other cells now have" {
  var terrain = new_terrain()
  late = terrain.requests()
  terrain.drive(3, 0)
  terrain.answer_all()
  terrain.answer(late)
  for x in -1..7 {
    expect terrain.height_at(at(x, 0))?.height == unique_height(0, x, 0)
  }

  expect terrain.is_loaded()
}

test "an answer of the wrong size is refused, and the right one is still accepted" {
  var terrain = new_terrain()
  request = try terrain.next_request()
  expect terrain.load(request, [1, 2, 3]) fails :wrong_size(64, 3)
  expect terrain.height_at(at(0, 0)) is none
  terrain.answer([request])
  expect terrain.height_at(at(0, 0))?.level == 2
}

test "another terrain's request for another place is ignored" {
  var terrain = new_terrain(), other = new_terrain()
  other.drive(100, 0)
  _ = terrain.requests()
  terrain.answer(other.requests())
  expect terrain.height_at(at(0, 0)) is none
}

test "load_missing carries on from a read that failed or was short" {
  var terrain = new_terrain()
  expect terrain.load_missing((request, edit heights) => {
    if request.level == 1 { fail Unreadable {} }
    heights.append(heights_for(request))
  }) fails Unreadable {}

  expect terrain.height_at(at(0, 0))?.level == 2
  expect terrain.load_missing((_, edit heights) => heights.push(1)) fails :wrong_size(64, 1)
  terrain.answer_all()
  expect terrain.is_loaded() and terrain.height_at(at(1, 2))?.height == unique_height(0, 1, 2)
}

test "load_missing stops at the same unreadable strip each time, and single requests get past it" {
  var terrain = new_terrain(pit)
  for _ in 0..2 {
    var tried = List<Request>()
    expect terrain.load_missing((request, edit heights) => {
      tried.push(request)
      if request.level == 2 { fail Unreadable {} }
      heights.append(heights_for(request, :flat(1000)))
    }) fails Unreadable {}

    expect strips(tried) == [(2, box(-4, -4, 4, 4))] and terrain.height_at(at(0, 0)) is none
  }

  requests = terrain.requests()
  expect requests.map(request => request.level) == [2, 1, 0]
  terrain.answer(requests[1..], :flat(1000))
  terrain.retry(requests[0])
  expect terrain.height_at(at(0, 0)) == Sample { height: 1000, level: 0 }
}

test "load_missing leaves a request that's out to the caller who holds it" {
  var terrain = new_terrain(pit)
  held = try terrain.next_request()
  terrain.answer_all(:flat(1000))
  expect held.level == 2 and not terrain.is_loaded() and terrain.height_at(at(12, 0)) is none
  terrain.answer([held], :flat(1000))
  expect terrain.is_loaded() and terrain.height_at(at(12, 0)) == Sample { height: 1000, level: 2 }
}

// --- Giving up ---

test "a request that's given up is made again, for what's still in the window" {
  var terrain = new_terrain()
  finest = terrain.requests()[2]
  terrain.drive(1, 0)
  _ = terrain.requests()
  terrain.retry(finest)
  expect strips(terrain.requests()) == [(0, box(-3, -4, 4, 4))]
}

test "a strip under the vehicle that's given up is requested again before new ones" {
  var terrain = new_terrain()
  finest = terrain.requests()[2]
  terrain.drive(1, 0)
  terrain.retry(finest)
  expect strips(terrain.requests()) == [(0, box(-3, -4, 4, 4)), (0, box(4, -4, 5, 4))]
}

test "a strip behind the vehicle that's given up waits for new ones ahead" {
  var terrain = new_terrain().loaded()
  terrain.drive(1, 0)
  eastern = terrain.requests()[0]
  terrain.drive(1, 1)
  terrain.retry(eastern)
  expect strips(terrain.requests()) == [(0, box(-3, 4, 5, 5)), (0, box(4, -3, 5, 4))]
}

test "strips that are given up all through a drive don't pile up" {
  var terrain = one_level(64)
  for step in 1..=20 {
    terrain.drive(2 * step, step)
    terrain.give_up_all()
  }

  requests = terrain.requests()
  expect requests.size == 2
  terrain.answer(requests)
  expect terrain.is_loaded()
}

test "a place that can never be read doesn't hold up the ground beyond it" {
  var terrain = one_level(8)
  for x in 1..=6 {
    terrain.drive(x, 0)
    terrain.answer_all_but([at(4, 0), at(5, 0)])
  }

  expect strips(terrain.requests()) == [(0, box(4, -4, 6, 4))]
  expect terrain.patch(box(6, -4, 10, 4)) is not none
}

test "a corner that can't be read doesn't hold up the new strip beside it" {
  var terrain = one_level(8)
  terrain.drive(5, 5)
  first = try terrain.next_request()
  expect first.area == box(1, 4, 9, 9)
  terrain.retry(first)
  terrain.answer_all_but([at(8, 8)])
  expect terrain.patch(box(4, 1, 9, 4)) is not none
}

test "however long reads fail, a level has at most four old strips and four new ones" (
  speed: (Hop, Hop),
  swerves: [(Hop, Hop); 30],
  was_loaded: Bool,
  seed: u64,
) {
  var terrain = Terrain(mine, at(0, 0), 40, 3), rng = random.new(seed)
  if was_loaded { terrain.answer_all() }
  for (east, north) in swerves {
    terrain.hop(speed.0 + east, speed.1 + north)
    var requests = terrain.requests()
    for level in 0..3 {
      expect requests.count(request => request.level == level) <= 8
    }

    rng.shuffle(edit requests)
    for request in requests { terrain.retry(request) }
  }

  terrain.answer_all()
  expect terrain.is_loaded()
}

test "however few requests are taken and given up, none has both new and old ground" (seed: u64) {
  side = each(4, 7, 12)
  var terrain = one_level(side), rng = random.new(seed), given_up = Set<Point>()
  for _ in 0..60 {
    terrain.hop(rng.below(9) - 3, rng.below(9) - 4)
    given_up.retain(cell => terrain.window(0).has(cell))
    for request in List.filled_by(rng.below(4), _ => terrain.next_request()).filter_map(it => it) {
      cells = cells_of(request.area)
      expect cells.all(cell => given_up.has(cell)) or not cells.any(cell => given_up.has(cell))
      given_up.extend(cells)
      terrain.retry(request)
    }

    // Nor do they pile up.
    var waiting = copy terrain
    expect waiting.requests().size <= 12
  }
}
