// Keeps track of the cells of one window that aren't loaded, and of who was asked for them.

part offers, strips

import random
import ./area { Area, Level, Point }
import ./course { Course }

// A strip to read from the height map. `area` is counted in the cells of `level`.
pub type Request { pub readonly level: Level, pub readonly area: Area, ticket: Int }

// Why a gap's cells aren't loaded. A gap starts out as new ground or as stale, and then goes back
// and forth between asked for and given up until it's loaded. Stale ground has its own kinds all
// the way, since it's merged differently once it has been given up.
//
// The two that have a request come first, which makes `is_missing` a single comparison.
type Kind = asked(Request) | stale_asked(Request) | new | stale | given_up | stale_given_up

// Returns the request that's out for a gap, if there is one.
inline fn Kind.request(self) -> Request? {
  if self is :asked(request) | :stale_asked(request) { request } else { none }
}

fn Kind.after_request(self, request: Request) -> Kind {
  match self {
    :new | :asked(_) | :given_up => :asked(request)
    :stale | :stale_asked(_) | :stale_given_up => :stale_asked(request)
  }
}

fn Kind.after_retry(self) -> Kind {
  match self {
    :new | :asked(_) | :given_up => :given_up
    :stale | :stale_asked(_) | :stale_given_up => :stale_given_up
  }
}

// A strip that hasn't arrived.
//
// While it has a request, it only loses cells, as they leave the window or go stale. That may cut
// it into several gaps with the same request. So an answer can only fill cells that have been
// waiting since it was asked for, and none of those can have been corrected.
type Gap { area: Area, kind: Kind }

fn Gap.is_missing(self) -> Bool { @kind.request() is none }

fn Gap.is_given_up(self) -> Bool { @kind is :given_up | :stale_given_up }

// Another Terrain's request can have the same ticket, so all of it has to match.
inline fn Gap.is_waiting_for(self, request: Request) -> Bool { @kind.request() == request }

// Every cell of `requested` is either loaded or in one gap, and nobody has asked for the rest of
// the window. So however many moves go by between reads, they add up to at most four new strips.
pub type Gaps {
  pub readonly level: Level,
  pub readonly window: Area,
  requested: Area,
  list: List<Gap>,
  last_ticket: Int,
}
  claim @window.encloses(@requested)
  claim every gap in @list { @requested.encloses(gap.area) and not gap.area.is_empty() }
  claim every gap in @list {
    if gap.kind.request() is some(request) {
      request.area.encloses(gap.area) and request.level == @level and request.ticket <= @last_ticket
    }
  }
  claim are_apart(@list)
  claim every method { @level == old @level and @last_ticket >= old @last_ticket }

  // Ground is new from when it comes in until it's requested, whatever is given up or goes stale.
  claim every pub method except [move_to, request] {
    every cell: Point { @is_new(cell) == (old self).is_new(cell) }
  }

// No two gaps share a cell.
spec fn are_apart(gaps: [Gap]) -> Bool {
  every i, a in gaps {
    every j, b in gaps {
      if i != j { not a.area.overlaps(b.area) }
    }
  }
}

pub fn Gaps.new(level: Level) -> Gaps {
  Gaps { level, window: area.nowhere, requested: area.nowhere, list: [], last_ticket: 0 }
}

// A missing cell is one that needs a request.
pub type Status = outside | missing | asked(Request) | loaded

pub spec fn Gaps.status(self, cell: Point) -> Status {
  claim (result is :loaded) == @is_loaded(cell)
  claim (result is :outside) == not @window.has(cell)

  if not @window.has(cell) { return :outside }
  if not @requested.has(cell) { return :missing }
  gap = @list.first_where(gap => gap.area.has(cell)) else return :loaded
  if gap.kind.request() is some(request) { :asked(request) } else { :missing }
}

// Says whether a cell hasn't been requested since it came into the window.
pub spec fn Gaps.is_new(self, cell: Point) -> Bool {
  @window.has(cell) and not @requested.has(cell) or is_in_new_gap(@list, cell)
}

spec fn is_in_new_gap(gaps: [Gap], cell: Point) -> Bool {
  any gap in gaps { gap.area.has(cell) and gap.kind is :new }
}

pub spec fn Gaps.count(self) -> Int { @list.size }

// Says whether it's too late for `request` to return this one.
pub spec fn Gaps.is_past(self, request: Request) -> Bool { request.ticket <= @last_ticket }

pub inline fn Gaps.is_loaded(self, cell: Point) -> Bool {
  @requested.has(cell) and not @list.any(gap => gap.area.has(cell))
}

// Says whether all of an area's cells are in the window and loaded.
pub fn Gaps.is_all_loaded(self, cells: Area) -> Bool {
  claim if result {
    every cell: Point {
      if cells.has(cell) { @is_loaded(cell) }
    }
  }

  claim if not result and not cells.is_empty() {
    any cell: Point { cells.has(cell) and not @is_loaded(cell) }
  } by {
    if not cells.is_empty() {
      prove if not @requested.encloses(cells) {
        not @is_loaded(cells.south_west())
          or not @is_loaded(Point { x: cells.east - 1, y: cells.north - 1 })
      }

      prove every gap in @list {
        spec shared = gap.area.within(cells)
        shared.is_empty() or cells.has(shared.south_west()) and not @is_loaded(shared.south_west())
      }
    }
  }

  @requested.encloses(cells) and @list.all(gap => gap.area.within(cells).is_empty())
}

pub fn Gaps.move_to(edit self, window: Area) {
  claim @window == window
  claim every cell: Point {
    spec was = (old self).status(cell)
    @status(cell)
      == if not window.has(cell) { :outside } else if was is :outside { :missing } else { was }
  }

  claim every cell: Point {
    @is_new(cell) == (window.has(cell) and ((old self).is_new(cell) or not (old @window).has(cell)))
  }

  @window = window
  @requested = @requested.within(window)
  for edit gap in @list { gap.area = gap.area.within(window) }
  @list.retain(gap => not gap.area.is_empty())
}

// Makes some cells missing, whether they were loaded or asked for, and merges them with the stale
// ground that they touch. A second call changes nothing.
pub fn Gaps.mark_stale(edit self, cells: Area) {
  claim @window == old @window
  claim every cell: Point {
    @status(cell)
      == if cells.has(cell) and @window.has(cell) { :missing } else { (old self).status(cell) }
  }

  added = stale_strips(cells.within(@requested), @list)
  for at, strip in added {
    invariant every cell: Point {
      @status(cell)
        == if is_in_strip(added[..at], cell) { :missing } else { (old self).status(cell) }
    }

    @add_stale_gap(strip)

    // What's left of a request is merged too, or each later area would cut up every piece of it.
    @merge(gap => gap.area.touches(strip) and (gap.kind is :stale or not gap.is_missing()))
  }
}

// Makes a strip a stale gap of its own.
fn Gaps.add_stale_gap(edit self, strip: Area) {
  proved require @requested.encloses(strip) and not strip.is_empty()
  proved require every cell: Point { not (strip.has(cell) and @is_new(cell)) }
  claim every cell: Point { @is_new(cell) == (old self).is_new(cell) }
  claim @window == old @window and @requested == old @requested
  claim every cell: Point {
    @status(cell) == if strip.has(cell) { :missing } else { (old self).status(cell) }
  }

  cut_out(edit @list, strip)
  @list.push(Gap { area: strip, kind: :stale })
}

// Makes a request for a strip that's on offer.
pub fn Gaps.request(edit self, strip: Area) -> Request {
  proved require @is_offer(strip)
  claim result.level == @level and result.area == strip and @window == old @window
  claim @is_past(result) and not (old self).is_past(result)
  claim every cell: Point {
    if strip.has(cell) {
      (old self).status(cell) is :missing and @status(cell) == :asked(result)
    } else {
      @status(cell) == (old self).status(cell)
    }
  }

  // New ground is requested by itself, so nothing that was given up can hold it up.
  claim every cell: Point {
    if result.area.has(cell) {
      (old self).is_new(cell) == (old self).is_new(result.area.south_west())
    }
  }

  claim every cell: Point {
    @is_new(cell) == ((old self).is_new(cell) and not strip.has(cell))
  }

  @last_ticket += 1
  request = Request { level: @level, area: strip, ticket: @last_ticket }
  if edit @list.first_where(gap => gap.area == strip) is some(gap) {
    gap.kind = gap.kind.after_request(request)
  } else {
    @list.push(Gap { area: strip, kind: :asked(request) })
    @requested = if @requested.is_empty() { strip } else { @requested.joined(strip) }
  }

  request
}

// Removes one of the gaps that are waiting for a request and returns it, unless there are no more.
pub fn Gaps.close(edit self, request: Request) -> Area? {
  claim if result is some(area) { request.area.encloses(area) } else { identical(self, old self) }
  claim every cell: Point {
    if result is some(area) and area.has(cell) {
      (old self).status(cell) == :asked(request) and @status(cell) is :loaded
    } else {
      @status(cell) == (old self).status(cell)
    }
  }

  claim @count() == (old self).count() - Int(result is not none)
  claim if result is none {
    every cell: Point { @status(cell) != :asked(request) }
  }

  @list.remove(try @find(request)).area
}

// Gives up on a request, so that what's left of its strip is offered again.
pub fn Gaps.retry(edit self, request: Request) {
  claim every cell: Point {
    spec was = (old self).status(cell)
    @status(cell) == if was == :asked(request) { :missing } else { was }
  }

  first = @find(request) else return
  kind = @list[first].kind.after_retry()
  for edit gap in @list {
    // What went stale inside the strip is given up with it, so that the strip can be whole again.
    is_hole = gap.kind is :stale and request.area.encloses(gap.area)
    if gap.is_waiting_for(request) or is_hole { gap.kind = kind }
  }

  @merge_given_up(request.area, kind)
}

fn Gaps.find(self, request: Request) -> Size? {
  @list.find_where(gap => gap.is_waiting_for(request))
}
