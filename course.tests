fn drive(edit course: Course, steps: Int, east: Int, north: Int) {
  for _ in 0..steps {
    course = course.moved_to(Point { x: course.position.x + east, y: course.position.y + north })
  }
}

fn lead_of(course: Course) -> (Int, Int) {
  (course.centre.x - course.position.x, course.centre.y - course.position.y)
}

const origin = Point { x: 0, y: 0 }

test "the centre draws ahead, as far as the lead" {
  var course = Course(origin, 16, 0)
  drive(edit course, 5, -1, 0)
  expect lead_of(course) == (-5, 0)
  drive(edit course, 100, -1, 0)
  expect lead_of(course) == (-16, 0)
}

test "after a turn, the lead swings to the new direction" {
  var course = Course(origin, 16, 0)
  drive(edit course, 100, 0, 1)
  drive(edit course, 100, 1, 0)
  expect lead_of(course) == (16, 0)
  drive(edit course, 200, -2, -1)
  expect lead_of(course).0 == -16 and -8 <= lead_of(course).1 <= -7
}

test "even the shortest lead swings round after a turn" {
  (lead, slack, sign) = (each(1..16), each(0..3), each(-1, 1))
  var course = Course(origin, lead, slack)
  drive(edit course, 100, 0, sign)
  drive(edit course, max(24, 4 * lead), sign, 0)
  expect lead_of(course).0 * sign >= lead - slack and lead_of(course).1.abs() <= slack
  drive(edit course, max(24, 4 * lead), 0, -sign)
  expect lead_of(course).0.abs() <= slack and lead_of(course).1 * -sign >= lead - slack
}

test "a wavering position leaves the centre alone" {
  var course = Course(origin, 16, 2)
  for _ in 0..50 {
    drive(edit course, 1, 1, -1)
    drive(edit course, 1, -1, 1)
    expect course.centre == origin
  }
}

// Counts the centre's moves along x in 40 trips east and back, after the first trip.
fn later_moves(take course: Course, width: Int) -> Int {
  var moves = 0
  for trip in 0..=40 {
    for step in [width, -width] {
      before = course.centre.x
      drive(edit course, 1, step, 0)
      if trip >= 1 and course.centre.x != before { moves += 1 }
    }
  }

  moves
}

test "wavering along an axis is sure to settle just when it and its offset fit in the slack" {
  (lead, slack, width) = (each(0..7), each(0..10), each(1..12))
  var most = 0
  for (steps, east, north) in [(0, 0, 0), (3, -1, 0), (40, 1, 0), (40, -1, 1), (1, -500, 0)] {
    var course = Course(origin, lead, slack)
    drive(edit course, steps, east, north)
    most = max(most, later_moves(course, width))
  }

  expect most == if width + min(width, 2 * lead) <= slack { 0 } else { 80 }
}

test "on a slanting road, the centre never goes back over ground that it has left" {
  var course = Course(origin, 16, 2)
  for step in 0..600 {
    before = course.centre
    drive(edit course, 1, Int(step % 4 != 0), Int(step % 4 == 0))
    expect course.centre.x >= before.x and course.centre.y >= before.y
  }
}

test "a jump between the furthest corners doesn't overflow" {
  far = area.max_coordinate
  course = Course(Point { x: -far, y: far }, 16_000, 0).moved_to(Point { x: far, y: -far })
  expect course.centre == course.position
}
