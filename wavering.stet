// How far a parked vehicle's position may waver without moving the windows. This file is only here
// for its proofs.

part of course

spec fn steps_between(a: Point, b: Point) -> Int { max((a.x - b.x).abs(), (a.y - b.y).abs()) }

spec fn lies_between(point: Point, a: Point, b: Point) -> Bool {
  is_between(point.x, a.x, b.x) and is_between(point.y, a.y, b.y)
}

// However a vehicle wavers within half of the slack from its start, the centre stays there.
pub fn wavering_at_the_start(start: Point, lead: Reach, slack: Reach, path: [Point]) -> Course {
  proved require every point in path { steps_between(start, point) <= slack / 2 }
  claim result.centre == start

  var course = Course(start, lead, slack)
  for point in path {
    invariant course.centre == start and course.lead == lead and course.slack == slack
    invariant lead <= slack / 2 or course.offset_x_at(start) == 0 and course.offset_y_at(start) == 0

    course = course.moved_to(point)
  }

  course
}

// After any drive, a vehicle wavers to b and back, no further than the lead or half of the slack.
// From then on, the centre stays put wherever it wavers in the rectangle between the two points.
pub fn wavering_after_a_drive(driven: Course, b: Point, path: [Point]) -> Course {
  proved require 1 <= steps_between(driven.position, b) <= min(driven.lead, driven.slack / 2)
  proved require every point in path { lies_between(point, driven.position, b) }
  claim result.centre == driven.moved_to(b).moved_to(driven.position).centre

  a = driven.position
  there = driven.moved_to(b)
  prove there.has_room_at(a)
  back = there.moved_to(a)
  var course = back
  for point in path {
    invariant course.centre == back.centre
      and course.lead == back.lead
      and course.slack == back.slack
    invariant course.offset_x_at(a) == there.offset_x_at(a)
    invariant course.offset_y_at(a) == there.offset_y_at(a)

    course = course.moved_to(point)
  }

  course
}

// What the offset would be after a step to a point, before it's cut back to the lead.
spec fn Course.offset_x_at(self, point: Point) -> Int {
  @offset.0 + (point.x - @position.x) * parts_per_cell
}

spec fn Course.offset_y_at(self, point: Point) -> Int {
  @offset.1 + (point.y - @position.y) * parts_per_cell
}

spec fn Course.has_room_at(self, point: Point) -> Bool {
  max(@offset_x_at(point).abs(), @offset_y_at(point).abs()) <= @lead * parts_per_cell
}
