// Laws about several calls. This file is only here for its proofs, and users can't import it.

part agreement

import ./area { Area, Level, Point }
import ./course { Course }
import ./layout { Side }
import ./placement { window }
import ./ring { height_of }
import ./terrain { Correction, Request, Rule, Terrain }

// Ground that a window covers is also covered by the next coarser one.
pub proof fn windows_nest(map: Area, centre: Point, side: Side, level: Level, point: Point) {
  require map.has(point), level < 31
  require window(map, centre, side, level).has(point.at_level(level))
  claim window(map, centre, side, level + 1).has(point.at_level(level + 1))
}

// With the settings that Terrain.new accepts, the finest window has the vehicle in it.
pub proof fn vehicle_is_inside(map: Area, course: Course, side: Side) {
  require map.has(course.position), 2 * (course.lead + course.slack) < side
  claim window(map, course.centre, side, 0).has(course.position)
}

// Those two hold of every Terrain's own windows, whatever has been done to it.
pub proof fn vehicle_is_in_every_window(ground: Terrain) {
  require ground.map.has(ground.position())
  claim every level in 0..ground.levels() {
    ground.window(level).has(ground.position().at_level(level))
  }
}

pub proof fn each_window_is_in_the_next(ground: Terrain, level: Level, point: Point) {
  require ground.map.has(point), level + 1 < ground.levels()
  require ground.window(level).has(point.at_level(level))
  claim ground.window(level + 1).has(point.at_level(level + 1))

  windows_nest(ground.map, ground.centre(), ground.side, level, point)
}

pub data SaveFailed {}

// A generic function is only proved for the closures that it's given. So these give it one that
// notes what it's called with, and that may or may not fail.
pub type Disk { room: Int, calls: Size, saved: List<Correction> }

fn Disk.save(edit self, corrections: [Correction]) {
  proved require not corrections.is_empty()

  @calls += 1
  if corrections.size > @room { fail SaveFailed {} }
  @saved.extend(corrections)
}

pub fn move_and_save(edit ground: Terrain, position: Point, edit disk: Disk) {
  claim if fails { identical(ground, old ground) }
  claim disk.calls <= old disk.calls + 1
  claim if succeeds { ground.position() == position }

  // A move only fails if its save does.
  claim fails == (disk.calls > old disk.calls and disk.saved == old disk.saved)

  // Just the corrections that have left are saved, once each.
  claim every it: Correction {
    disk.saved.count_of(it)
      == (old disk.saved).count_of(it)
        + Int((old ground).holds(it) and not ground.window(it.level).has(it.cell))
  }

  // No correction is lost.
  claim every it: Correction {
    if (old ground).holds(it) { ground.holds(it) or disk.saved.has(it) }
  }

  ground.move_to(position, corrections => disk.save(corrections))
}

pub fn flush_and_save(edit ground: Terrain, edit disk: Disk) {
  claim if fails { identical(ground, old ground) }
  claim disk.calls <= old disk.calls + 1
  claim fails == (disk.calls > old disk.calls and disk.saved == old disk.saved)
  claim every it: Correction {
    disk.saved.count_of(it)
      == (old disk.saved).count_of(it) + Int(succeeds and (old ground).holds(it))
  }

  claim every it: Correction {
    if (old ground).holds(it) { ground.holds(it) or disk.saved.has(it) }
  }

  ground.flush(corrections => disk.save(corrections))
}

pub fn mark_and_save(edit ground: Terrain, stale: Area, edit disk: Disk) {
  claim if fails { identical(ground, old ground) }
  claim if succeeds {
    every level in 0..ground.levels() { ground.is_marked_stale(old ground, stale, level) }
  }

  claim disk.calls <= old disk.calls + 1
  claim fails == (disk.calls > old disk.calls and disk.saved == old disk.saved)
  claim every it: Correction {
    disk.saved.count_of(it)
      == (old disk.saved).count_of(it) + Int(
        succeeds and (old ground).holds(it) and (old ground).hands_back(stale, it.level, it.cell)
      )
  }

  claim every it: Correction {
    if (old ground).holds(it) { ground.holds(it) or disk.saved.has(it) }
  }

  ground.mark_stale(stale, corrections => disk.save(corrections))
}

// No height from before a blast is shown for its area, even after an earlier answer comes in. The
// ground that it didn't touch keeps its heights.
pub fn mark_and_answer_late(
  edit ground: Terrain,
  stale: Area,
  edit disk: Disk,
  request: Request,
  heights: [i32],
) {
  claim if succeeds {
    every point: Point {
      if stale.has(point) { ground.height_at(point) is none }
    }
  }

  claim every level in 0..ground.levels() {
    every cell: Point {
      spec was = (old ground).state(level, cell).height()
      if was is not none and ground.state(level, cell).height() != was {
        any point: Point {
          stale.has(point) and ground.map.has(point) and point.at_level(level) == cell
        }
      }
    }
  }

  proof terrain.covers_points(ground, stale)
  mark_and_save(edit ground, stale, edit disk)
  ground.load(request, heights)
}

pub data ReadFailed {}

// This has load_missing's claims proved for a read that may fail, or give any number of heights.
pub fn load_from(edit ground: Terrain, heights: [i32], failing_level: Int) {
  ground.load_missing((request, edit strip) => {
    if request.level == failing_level { fail ReadFailed {} }
    strip.extend(heights)
  })
}
