// Laws about several calls. This file is only here for its proofs, and users can't import it.
import ./area { Area, Level, Point }
import ./course { Course }
import ./layout { Side }
import ./placement { window }
import ./terrain { Terrain }

// Ground that a window covers is also covered by the next coarser one.
pub proof fn windows_nest(map: Area, centre: Point, side: Side, level: Level, point: Point) {
  require map.has(point), level < 31
  require window(map, centre, side, level).has(point.at_level(level))
  claim window(map, centre, side, level + 1).has(point.at_level(level + 1))
}

// With the settings that Terrain.new accepts, the finest window has the vehicle in it.
pub proof fn vehicle_is_inside(map: Area, course: Course, side: Side) {
  require map.has(course.position), 2 * (course.lead + course.slack) < side
  claim window(map, course.centre, side, 0).has(course.position)
}

// Those two hold of every Terrain's own windows, whatever has been done to it.
pub proof fn vehicle_is_in_every_window(ground: Terrain) {
  require ground.map.has(ground.position())
  claim every level in 0..ground.levels() {
    ground.window(level).has(ground.position().at_level(level))
  }
}

pub proof fn each_window_is_in_the_next(ground: Terrain, level: Level, point: Point) {
  require ground.map.has(point), level + 1 < ground.levels()
  require ground.window(level).has(point.at_level(level))
  claim ground.window(level + 1).has(point.at_level(level + 1))

  windows_nest(ground.map, ground.centre(), ground.side, level, point)
}

pub data SaveFailed {}

// A generic function is only proved for the closures that it's given, so these give it one that can
// fail.
pub fn failed_move_changes_nothing(edit ground: Terrain, position: Point, room: Int) {
  claim if fails { identical(ground, old ground) }

  ground.move_to(position, corrections => if corrections.size > room { fail SaveFailed {} })
}

pub fn failed_flush_changes_nothing(edit ground: Terrain, room: Int) {
  claim if fails { identical(ground, old ground) }

  ground.flush(corrections => if corrections.size > room { fail SaveFailed {} })
}
