// Laws about several calls. This file is only here for its proofs, and users can't import it.

part agreement

import ./area { Area, Level, Point }
import ./layout { Side }
import ./placement { window }
import ./ring { height_of }
import ./terrain { Correction, Request, Rule, Terrain, covering_cells, covers_points }

// These two hold of every Terrain's own windows, whatever has been done to it.
pub proof fn vehicle_is_in_every_window(terrain: Terrain) {
  require terrain.map.has(terrain.position())
  claim every level in 0..terrain.levels() {
    terrain.window(level).has(terrain.position().at_level(level))
  }
}

pub proof fn each_window_is_in_the_next(terrain: Terrain, level: Level, point: Point) {
  require terrain.map.has(point), level + 1 < terrain.levels()
  require terrain.window(level).has(point.at_level(level))
  claim terrain.window(level + 1).has(point.at_level(level + 1))

  windows_nest(terrain.map, terrain.centre(), terrain.side, level, point)
}

// This is only here because the proof of `each_window_is_in_the_next` needs it.
pub proof fn windows_nest(map: Area, centre: Point, side: Side, level: Level, point: Point) {
  require map.has(point), level < 31
  require window(map, centre, side, level).has(point.at_level(level))
  claim window(map, centre, side, level + 1).has(point.at_level(level + 1))
}

pub data SaveFailed {}

// A generic function is only proved for the closures that it's given. So these give it one that
// notes what it's called with, and that may or may not fail.
pub type Disk { room: Int, calls: Size, saved: List<Correction> }

fn Disk.save(edit self, corrections: [Correction]) {
  proved require not corrections.is_empty()

  @calls += 1
  if corrections.size > @room { fail SaveFailed {} }
  @saved.extend(corrections)
}

pub fn move_and_save(edit terrain: Terrain, position: Point, edit disk: Disk) {
  claim if fails { identical(terrain, old terrain) }
  claim disk.calls <= old disk.calls + 1
  claim if succeeds { terrain.position() == position }

  // A move only fails if its save does.
  claim fails == (disk.calls > old disk.calls and disk.saved == old disk.saved)

  // Just the corrections that have left are saved, once each.
  claim every it: Correction {
    disk.saved.count_of(it)
      == (old disk.saved).count_of(it)
        + Int((old terrain).holds(it) and not terrain.window(it.level).has(it.cell))
  }

  // No correction is lost.
  claim every it: Correction {
    if (old terrain).holds(it) { terrain.holds(it) or disk.saved.has(it) }
  }

  terrain.move_to(position, corrections => disk.save(corrections))
}

pub fn flush_and_save(edit terrain: Terrain, edit disk: Disk) {
  claim if fails { identical(terrain, old terrain) }
  claim disk.calls <= old disk.calls + 1
  claim fails == (disk.calls > old disk.calls and disk.saved == old disk.saved)
  claim every it: Correction {
    disk.saved.count_of(it)
      == (old disk.saved).count_of(it) + Int(succeeds and (old terrain).holds(it))
  }

  claim every it: Correction {
    if (old terrain).holds(it) { terrain.holds(it) or disk.saved.has(it) }
  }

  terrain.flush(corrections => disk.save(corrections))
}

pub fn mark_and_save(edit terrain: Terrain, ground: Area, edit disk: Disk) {
  claim if fails { identical(terrain, old terrain) }
  claim if succeeds {
    every level in 0..terrain.levels() { terrain.is_marked_stale(old terrain, ground, level) }
  }

  claim disk.calls <= old disk.calls + 1
  claim fails == (disk.calls > old disk.calls and disk.saved == old disk.saved)
  claim every it: Correction {
    disk.saved.count_of(it)
      == (old disk.saved).count_of(it) + Int(
        succeeds and (old terrain).holds(it) and (old terrain).hands_back(ground, it.level, it.cell)
      )
  }

  claim every it: Correction {
    if (old terrain).holds(it) { terrain.holds(it) or disk.saved.has(it) }
  }

  terrain.mark_stale(ground, corrections => disk.save(corrections))
}

// No height from before a blast is shown for its area, even after an earlier answer comes in. The
// ground that it didn't touch keeps its heights.
pub fn mark_and_answer_late(
  edit terrain: Terrain,
  ground: Area,
  edit disk: Disk,
  request: Request,
  heights: [i32],
) {
  claim if succeeds {
    every point: Point {
      if ground.has(point) { terrain.height_at(point) is none }
    }
  }

  claim every level in 0..terrain.levels() {
    every cell: Point {
      spec was = (old terrain).state(level, cell).height()
      if was is not none and terrain.state(level, cell).height() != was {
        any point: Point {
          ground.has(point) and terrain.map.has(point) and point.at_level(level) == cell
        }
      }
    }
  }

  proof covers_points(terrain, ground)
  mark_and_save(edit terrain, ground, edit disk)
  terrain.load(request, heights)
}

pub data ReadFailed {}

// This has load_missing's claims proved for a read that may fail, or give any number of heights.
pub fn load_from(edit terrain: Terrain, heights: [i32], failing_level: Int) {
  terrain.load_missing((request, edit strip) => {
    if request.level == failing_level { fail ReadFailed {} }
    strip.extend(heights)
  })
}
