// Correcting areas, with and without a rule.

fn resurveyed_terrain() -> Terrain {
  var terrain = flat_terrain(:mean)
  terrain.correct_area(box(0, 0, 3, 2), [1100, 1200, 1300, 1400, 1500, 1602])
  terrain
}

// --- With no rule ---

test "an area's heights go a row at a time, even where the array wraps" {
  var terrain = flat_terrain()
  terrain.correct_area(box(-1, -1, 2, 1), [1, 2, 3, 4, 5, 6])
  expect terrain.height_at(at(1, -1))?.height == 3 and terrain.unsaved() == 6
  expect terrain.drive(50, 0).sorted_by(it => it.height) == [
    corrected(0, -1, -1, 1),
    corrected(0, 0, -1, 2),
    corrected(0, 1, -1, 3),
    corrected(0, -1, 0, 4),
    corrected(0, 0, 0, 5),
    corrected(0, 1, 0, 6),
  ]
}

test "with no rule, an area can go up to its window's edge, and the coarser levels stay" {
  var terrain = flat_terrain(start: at(1, 0))
  before = terrain
  terrain.correct_area(box(0, 0, 5, 1), [1, 2, 3, 4, 5])
  expect terrain.unsaved() == 5 and terrain.cell(0, 4, 0) == 5
  expect terrain.rings[1..] == before.rings[1..]
}

test "an area is refused for the first reason that applies, and nothing changes" {
  var terrain = flat_terrain()
  terrain.drive(1, 0)
  before = terrain
  expect terrain.correct_area(each(box(0, 0, 0, 5), box(500, 0, 505, 0)), [1]) fails :empty_area
  expect terrain.correct_area(box(0, 0, 101, 1), [1]) fails :off_map
  expect terrain.correct_area(box(3, 0, 6, 1), [1]) fails :out_of_reach
  expect terrain.correct_area(box(3, 0, 5, 1), [1]) fails :wrong_area_size(2, 1)
  expect terrain.correct_area(box(3, 0, 5, 1), [1, 2, 3]) fails :wrong_area_size(2, 3)
  expect terrain.correct_area(box(3, 0, 5, 1), [1, 2]) fails :not_arrived
  expect terrain == before
}

// --- Carrying a correction up by a rule ---

test "a rule carries an area up to every level" {
  terrain = resurveyed_terrain()
  expect terrain.cell(1, 0, 0) == 1300 and terrain.cell(1, 1, 0) == 1226
  expect terrain.cell(2, 0, 0) == 1132 and terrain.unsaved() == 9
}

test "each level's new heights are handed back as they leave, and the next level shows its own" {
  var terrain = resurveyed_terrain()
  expect terrain.drive(6, 0) == [
    corrected(0, 0, 0, 1100),
    corrected(0, 1, 0, 1200),
    corrected(0, 0, 1, 1400),
    corrected(0, 1, 1, 1500),
  ]

  expect terrain.height_at(at(0, 0)) == Sample { height: 1300, level: 1 }
  expect terrain.drive(12, 0) == [
    corrected(0, 2, 0, 1300),
    corrected(0, 2, 1, 1602),
    corrected(1, 0, 0, 1300),
    corrected(1, 1, 0, 1226),
  ]

  expect terrain.height_at(at(0, 0)) == Sample { height: 1132, level: 2 }
  expect terrain.flushed() == [corrected(2, 0, 0, 1132)]
}

test "the lowest and the highest come from the cells as they now stand" {
  (rule, first, second) = each((Rule.lowest, 400, 1000), (Rule.highest, 1000, 1500))
  var terrain = flat_terrain(rule)
  for (height, expected) in [(400, first), (1500, second)] {
    terrain.correct(at(-1, -1), i32(height))
    expect terrain.cell(1, -1, -1) == i32(expected) and terrain.cell(2, -1, -1) == i32(expected)
    expect terrain.unsaved() == 3
  }
}

test "cells that are off the map are left out of a mean" {
  var terrain = new_terrain(box(0, 0, 5, 5), at(2, 2), rule: :mean).loaded(:flat(-10))
  terrain.correct(at(4, 0), -15)
  expect terrain.cell(1, 2, 0) == -12 and terrain.cell(2, 1, 0) == -11
  terrain.correct(at(4, 4), 7)
  expect terrain.cell(1, 2, 2) == 7 and terrain.cell(2, 1, 1) == 7
  expect terrain.correct_area(box(4, 4, 6, 5), [1, 2]) fails :off_map
}

test "in a mean, a cell that's partly on the map counts as much as a whole one" {
  var terrain = flat_terrain(:mean, box(0, 0, 3, 1))
  terrain.correct(at(2, 0), 2000)
  expect terrain.flushed()
    == [corrected(0, 2, 0, 2000), corrected(1, 1, 0, 2000), corrected(2, 0, 0, 1500)]
}

test "a mean works for the lowest and highest heights that can be stored" {
  var terrain = new_terrain(pit, rule: :mean).loaded(:flat(2_147_483_647))
  terrain.correct(at(0, 0), -2_147_483_648)
  expect terrain.cell(1, 0, 0) == 1_073_741_823 and terrain.cell(2, 0, 0) == 1_879_048_191
}

test "a correction reaches all 32 levels at the corners of the largest map" {
  corner = at(each(-far, far - 1), each(-far, far - 1))
  var terrain = Terrain(everywhere, corner, 8, 32, rule: :lowest)
  terrain.answer_all(:flat(1000))
  terrain.correct(corner, 7)
  expect terrain.flushed()
    == List.filled_by(32, level => Correction { cell: corner.at_level(level), height: 7, level })
}

// --- Refusals with a rule ---

test "with a rule, a cell at a window's edge is out of reach, and a coarser one is refused" {
  var terrain = flat_terrain(:mean, start: at(1, 0))
  before = terrain
  expect terrain.correct_area(box(0, 0, 5, 1), [1, 2, 3, 4, 5]) fails :out_of_reach
  expect terrain.correct_area(box(0, 0, 5, 1), [1, 2, 3, 4]) fails :out_of_reach
  expect terrain.correct(at(4, 0), 5) fails :out_of_reach
  expect terrain.correct(each(at(0, 0), at(5000, 0)), 5, level: 1) fails :made_by_rule
  expect terrain == before and terrain.unsaved() == 0
}

test "a coarser window's edge puts a cell out of reach too, even while a finer strip is missing" {
  var terrain = new_terrain(pit, at(1, 1), side: 2, rule: :mean)
  expect terrain.window(0) == box(0, 0, 2, 2) and terrain.window(1) == box(-1, -1, 1, 1)
  expect terrain.correct(at(1, 1), 5) fails :out_of_reach
}

test "the cell under the vehicle is in reach if lead and slack leave one cell to spare" (
  hops: [(Hop, Hop); 20],
) {
  (side, lead, slack) = each((3, 0, 0), (4, 0, 0), (5, 1, 0), (8, 0, 2), (16, 4, 2))
  var terrain = Terrain(mine, at(0, 0), side, 5, lead, slack, :mean)
  for (east, north) in hops {
    terrain.hop(east, north)
    terrain.answer_all(:flat(1000))
    expect terrain.correct(terrain.position(), 7) succeeds
  }
}

test "a correction waits for the coarsest level, and a second answer doesn't undo it" {
  var terrain = new_terrain(pit, rule: :mean)
  requests = terrain.requests()
  terrain.answer(requests.filter(request => request.level != 2), :flat(1000))

  waiting = terrain
  expect terrain.correct_area(box(0, 0, 1, 1), [2000, 2000]) fails :wrong_area_size(1, 2)
  expect terrain.correct_area(box(0, 0, 1, 1), [2000]) fails :not_arrived
  expect terrain == waiting and terrain.unsaved() == 0

  coarsest = try requests.first_where(request => request.level == 2)
  terrain.answer([coarsest], :flat(1000))
  terrain.correct_area(box(0, 0, 1, 1), [2000])
  expect terrain.cell(1, 0, 0) == 1250 and terrain.cell(2, 0, 0) == 1063
  accepted = terrain
  terrain.answer([coarsest], :flat(1000))
  expect terrain == accepted
}

test "a correction waits for a cell that it only reads" {
  var terrain = flat_terrain(:mean, start: at(1, 0))
  terrain.drive(2, 0)
  expect terrain.cell(0, 4, 0) == 1000 and terrain.correct(at(4, 0), 2000) fails :not_arrived
  terrain.answer_all(:flat(1000))
  expect terrain.correct(at(4, 0), 2000) succeeds
}

test "a correction waits for the last of 32 levels, whose request was given up" {
  var terrain = new_terrain(pit, levels: 32, rule: :mean)
  coarsest = try terrain.next_request()
  terrain.answer_all(:flat(1000))
  terrain.retry(coarsest)
  expect coarsest.level == 31 and terrain.correct(at(0, 0), 2000) fails :not_arrived
  terrain.answer_all(:flat(1000))
  terrain.correct(at(0, 0), 2000)
  expect terrain.unsaved() == 32
}

test "the largest area and the furthest point are refused without overflowing" {
  var terrain = flat_terrain(:mean, everywhere)
  expect terrain.correct_area(terrain.map, [1]) fails :out_of_reach
  expect terrain.correct_area(box(0, 0, 0, 5), []) fails :empty_area
  expect terrain.correct(each(at(far, 0), at(0, far)), 1) fails :off_map
}
