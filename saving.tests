// Correcting single cells, and handing them back on a move or a flush.

test "a corrected cell is handed back once, with its last height, on the step that it leaves" {
  var terrain = new_terrain().loaded()
  terrain.correct(at(-3, 2), 70)
  terrain.correct(at(-3, 2), 77)
  expect terrain.height_at(at(-3, 2))?.height == 77 and terrain.unsaved() == 1
  expect terrain.drive(1, 0).is_empty()
  expect terrain.drive(2, 0) == [corrected(0, -3, 2, 77)]
  terrain.answer_all()
  expect terrain.unsaved() == 0 and terrain.drive(500, 0).is_empty()
}

test "a jump hands back the corrections of every level" {
  var terrain = new_terrain().loaded()
  terrain.correct(at(3, 3), 1)
  terrain.correct(at(-9, 9), 2, level: 2)
  expect terrain.drive(-700, 900) == [corrected(0, 3, 3, 1), corrected(2, -3, 2, 2)]
}

test "a move and a flush each hand back the corrections of all 32 levels" {
  var terrain = new_terrain(side: 2, levels: 32).loaded()
  for level in 0..32 { terrain.correct(at(0, 0), i32(level), level) }
  saved = if each(true, false) { terrain.drive(far, 0) } else { terrain.flushed() }
  expect saved == List.filled_by(32, i => corrected(i, 0, 0, i32(i)))
  expect terrain.unsaved() == 0
}

test "a correction is handed back even if the cell already had that height" {
  var terrain = new_terrain().loaded()
  height = unique_height(0, 1, 2)
  terrain.correct(at(1, 2), height)
  expect terrain.unsaved() == 1
  expect terrain.drive(50, 0) == [corrected(0, 1, 2, height)]
}

test "save isn't called when there's nothing to hand back" {
  var terrain = new_terrain().loaded()
  expect terrain.flush(_ => fail DiskFull {}) succeeds
  terrain.correct(at(0, 0), 5)
  expect terrain.move_to(at(1, 0), _ => fail DiskFull {}) succeeds
}

test "if saving fails, nothing moves and the correction is handed back again" {
  var terrain = new_terrain().loaded()
  terrain.correct(at(0, 0), 5)
  expect terrain.move_to(at(50, 0), _ => fail DiskFull {}) fails DiskFull {}
  expect terrain.flush(_ => fail DiskFull {}) fails DiskFull {}
  expect terrain.height_at(at(0, 0))?.height == 5 and terrain.is_loaded()
  expect terrain.drive(50, 0) == [corrected(0, 0, 0, 5)]
}

test "a flush saves corrections that haven't left, and keeps their heights" {
  var terrain = new_terrain().loaded()
  terrain.correct(at(1, 1), 5)
  expect terrain.flushed() == [corrected(0, 1, 1, 5)]
  expect terrain.height_at(at(1, 1))?.height == 5 and terrain.unsaved() == 0
  expect terrain.drive(50, 0).is_empty()
}

test "a cell that isn't loaded can't be corrected" {
  var terrain = new_terrain().loaded()
  terrain.drive(1, 0)
  expect terrain.correct(each(at(4, 0), at(-4, 0), at(5000, 0)), 5) fails :not_loaded
  expect terrain.unsaved() == 0
}

test "an answer that was read before a correction was saved can't bring the old height back" {
  var terrain = new_terrain()
  early = terrain.requests()[2]
  terrain.drive(50, 0)
  terrain.drive(0, 0)
  terrain.answer_all()
  terrain.correct(at(0, 0), 5)
  terrain.answer([early])
  expect terrain.height_at(at(0, 0))?.height == 5

  terrain.drive(50, 0)
  terrain.drive(0, 0)
  _ = terrain.requests()
  terrain.answer([early])
  expect terrain.height_at(at(0, 0)) is none
}
