// Keeps track of the cells of one window that aren't loaded, and of who was asked for them.
import ./area { Area, Level, Point }

// A strip to read from the height map. `area` is counted in the cells of `level`.
pub type Request { pub readonly level: Level, pub readonly area: Area, ticket: Int }

// A strip that hasn't arrived. It has no ticket until it's requested, or if that was given up.
//
// It shrinks as its cells leave the window, and never grows. So an answer can only fill cells that
// have been waiting since it was asked for, and none of those can have been corrected since.
type Gap { area: Area, ticket: Int? }

// Every cell of `requested` is either loaded or in one gap, and nobody has asked for the rest of
// the window. So however many moves go by between reads, they add up to at most four new strips.
pub type Gaps {
  level: Level,
  pub readonly window: Area,
  requested: Area,
  list: List<Gap>,
  last_ticket: Int,
}
  claim @window.encloses(@requested)

pub fn Gaps.new(level: Level) -> Gaps {
  Gaps { level, window: area.nowhere, requested: area.nowhere, list: [], last_ticket: 0 }
}

pub fn Gaps.is_empty(self) -> Bool { not @has_unrequested() and @list.is_empty() }

fn Gaps.has_unrequested(self) -> Bool { @requested != @window and not @window.is_empty() }

pub inline fn Gaps.is_loaded(self, cell: Point) -> Bool {
  @requested.has(cell) and not @list.any(gap => gap.area.has(cell))
}

// Says whether all of an area's cells are in the window and loaded.
pub fn Gaps.is_all_loaded(self, cells: Area) -> Bool {
  claim if result {
    every cell: Point {
      if cells.has(cell) { @is_loaded(cell) }
    }
  }

  @requested.encloses(cells) and @list.all(gap => gap.area.within(cells).is_empty())
}

pub fn Gaps.move_to(edit self, window: Area) {
  claim @window == window
  claim every cell: Point {
    @is_loaded(cell) == ((old self).is_loaded(cell) and window.has(cell))
  }

  @window = window
  @requested = @requested.within(window)
  for edit gap in @list { gap.area = gap.area.within(window) }
  @list.retain(gap => not gap.area.is_empty())
}

// Visits each strip that could be requested next. A new strip runs along one whole edge of
// `requested`, which keeps that a rectangle. A corner goes with whichever of its edges is later.
pub inline fn Gaps.each_offer(self, visit: fn(Area)) {
  for gap in @list {
    if gap.ticket is none { visit(gap.area) }
  }

  if not @has_unrequested() { return }
  if @requested.is_empty() { return visit(@window) }
  for strip in @window.borders(@requested) {
    if not strip.is_empty() { visit(strip) }
  }
}

// Makes sure that a cell that needs a request is in one of the offers. If it's in a corner, the
// western or eastern edge becomes a gap, and then the southern or northern strip has the corner.
pub fn Gaps.put_on_offer(edit self, cell: Point) {
  claim @window == old @window
  claim every other: Point { @is_loaded(other) == (old self).is_loaded(other) }

  if @requested.south <= cell.y < @requested.north { return }
  if @requested.west <= cell.x < @requested.east { return }
  if @requested.is_empty() or not @window.has(cell) { return }
  [western, eastern, _, _] = @window.borders(@requested)
  edge = if cell.x < @requested.west { western } else { eastern }
  @list.push(Gap { area: edge, ticket: none })
  @requested = @requested.joined(edge)
}

// Makes a request for a strip that `each_offer` has just visited.
pub fn Gaps.request(edit self, strip: Area) -> Request {
  require @list.any(gap => gap.area == strip)
    or strip == @window and @requested.is_empty()
    or @window.borders(@requested).has(strip)

  claim every cell: Point { @is_loaded(cell) == (old self).is_loaded(cell) }

  @last_ticket += 1
  if edit @list.first_where(gap => gap.area == strip) is some(gap) {
    gap.ticket = @last_ticket
  } else {
    @list.push(Gap { area: strip, ticket: @last_ticket })
    @requested = if @requested.is_empty() { strip } else { @requested.joined(strip) }
  }

  Request { level: @level, area: strip, ticket: @last_ticket }
}

// Removes the gap that a request was for and returns it, unless none of it is still waiting.
pub fn Gaps.close(edit self, request: Request) -> Area? {
  claim if result is some(area) { request.area.encloses(area) } else { identical(self, old self) }
  claim if result is some(area) {
    every cell: Point {
      if area.has(cell) {
        not (old self).is_loaded(cell)
      } else {
        @is_loaded(cell) == (old self).is_loaded(cell)
      }
    }
  }

  @list.remove(try @find(request)).area
}

// Gives up on a request, so that what's left of its gap is offered again.
pub fn Gaps.reopen(edit self, request: Request) {
  claim every cell: Point { @is_loaded(cell) == (old self).is_loaded(cell) }

  if @find(request) is some(index) { @list[index].ticket = none }
}

fn Gaps.find(self, request: Request) -> Size? {
  // Another Terrain's request can have the same ticket, so the place has to match too.
  @list.find_where(gap => gap.ticket == request.ticket and request.area.encloses(gap.area))
}
