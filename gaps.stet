// Keeps track of the cells of one window that aren't loaded, and of who was asked for them.
import random
import ./area { Area, Level, Point }
import ./course { Course }

// A strip to read from the height map. `area` is counted in the cells of `level`.
pub type Request { pub readonly level: Level, pub readonly area: Area, ticket: Int }

// Why a gap's cells aren't loaded. A gap starts out as new ground or as stale, and then goes back
// and forth between asked for and given up until it's loaded. Stale ground has its own kinds all
// the way, since it's merged differently once it has been given up.
type Kind = new | asked(Request) | given_up | stale | stale_asked(Request) | stale_given_up

// Returns the request that's out for a gap, if there is one.
inline fn Kind.request(self) -> Request? {
  if self is :asked(request) | :stale_asked(request) { request } else { none }
}

fn Kind.after_request(self, request: Request) -> Kind {
  match self {
    :new | :asked(_) | :given_up => :asked(request)
    :stale | :stale_asked(_) | :stale_given_up => :stale_asked(request)
  }
}

fn Kind.after_retry(self) -> Kind {
  match self {
    :new | :asked(_) | :given_up => :given_up
    :stale | :stale_asked(_) | :stale_given_up => :stale_given_up
  }
}

// A strip that hasn't arrived.
//
// While it has a request, it only loses cells, as they leave the window or go stale. That may cut
// it into several gaps with the same request. So an answer can only fill cells that have been
// waiting since it was asked for, and none of those can have been corrected.
type Gap { area: Area, kind: Kind }

fn Gap.is_missing(self) -> Bool { @kind.request() is none }

fn Gap.is_given_up(self) -> Bool { @kind is :given_up | :stale_given_up }

// Another Terrain's request can have the same ticket, so all of it has to match.
inline fn Gap.is_waiting_for(self, request: Request) -> Bool { @kind.request() == request }

inline fn Gap.can_merge(self, other: Gap) -> Bool {
  @area.can_merge(other.area) and @kind == other.kind
}

// Every cell of `requested` is either loaded or in one gap, and nobody has asked for the rest of
// the window. So however many moves go by between reads, they add up to at most four new strips.
pub type Gaps {
  pub readonly level: Level,
  pub readonly window: Area,
  requested: Area,
  list: List<Gap>,
  last_ticket: Int,
}
  claim @window.encloses(@requested)
  claim every gap in @list { @requested.encloses(gap.area) and not gap.area.is_empty() }
  claim every gap in @list {
    if gap.kind.request() is some(request) {
      request.area.encloses(gap.area) and request.level == @level and request.ticket <= @last_ticket
    }
  }
  claim are_apart(@list)
  claim every method { @level == old @level and @last_ticket >= old @last_ticket }

  // Ground is new from when it comes in until it's requested, whatever is given up or goes stale.
  claim every pub method except [move_to, request] {
    every cell: Point { @is_new(cell) == (old self).is_new(cell) }
  }

// No two gaps share a cell.
spec fn are_apart(gaps: [Gap]) -> Bool {
  every i, a in gaps {
    every j, b in gaps {
      if i != j { not a.area.overlaps(b.area) }
    }
  }
}

pub fn Gaps.new(level: Level) -> Gaps {
  Gaps { level, window: area.nowhere, requested: area.nowhere, list: [], last_ticket: 0 }
}

// A missing cell is one that needs a request.
pub type Status = outside | missing | asked(Request) | loaded

pub spec fn Gaps.status(self, cell: Point) -> Status {
  claim (result is :loaded) == @is_loaded(cell)
  claim (result is :outside) == not @window.has(cell)

  if not @window.has(cell) { return :outside }
  if not @requested.has(cell) { return :missing }
  gap = @list.first_where(gap => gap.area.has(cell)) else return :loaded
  if gap.kind.request() is some(request) { :asked(request) } else { :missing }
}

// Says whether a cell hasn't been requested since it came into the window.
pub spec fn Gaps.is_new(self, cell: Point) -> Bool {
  @window.has(cell) and not @requested.has(cell) or is_in_new_gap(@list, cell)
}

spec fn is_in_new_gap(gaps: [Gap], cell: Point) -> Bool {
  any gap in gaps { gap.area.has(cell) and gap.kind is :new }
}

pub spec fn Gaps.count(self) -> Int { @list.size }

// Says whether it's too late for `request` to return this one.
pub spec fn Gaps.is_past(self, request: Request) -> Bool { request.ticket <= @last_ticket }

// Says whether a strip could be requested next. A new strip runs along one whole edge of
// `requested`, which keeps that a rectangle. A corner goes with whichever of its edges is later.
pub spec fn Gaps.is_offer(self, strip: Area) -> Bool {
  (any gap in @list { gap.is_missing() and gap.area == strip })
    or not strip.is_empty()
      and if @requested.is_empty() {
        strip == @window
      } else {
        @window.borders(@requested).has(strip)
      }
}

pub spec fn Gaps.is_on_offer(self, cell: Point) -> Bool {
  any strip: Area { @is_offer(strip) and strip.has(cell) }
}

pub proof fn missing_cells_bring_offers(gaps: Gaps) {
  require every strip: Area { not gaps.is_offer(strip) }
  claim every cell: Point { gaps.status(cell) is not :missing }
}

fn Gaps.has_unrequested(self) -> Bool { @requested != @window and not @window.is_empty() }

pub inline fn Gaps.is_loaded(self, cell: Point) -> Bool {
  @requested.has(cell) and not @list.any(gap => gap.area.has(cell))
}

// Says whether all of an area's cells are in the window and loaded.
pub fn Gaps.is_all_loaded(self, cells: Area) -> Bool {
  claim if result {
    every cell: Point {
      if cells.has(cell) { @is_loaded(cell) }
    }
  }

  claim if not result and not cells.is_empty() {
    any cell: Point { cells.has(cell) and not @is_loaded(cell) }
  } by {
    if not cells.is_empty() {
      prove if not @requested.encloses(cells) {
        not @is_loaded(cells.south_west())
          or not @is_loaded(Point { x: cells.east - 1, y: cells.north - 1 })
      }

      prove every gap in @list {
        spec shared = gap.area.within(cells)
        shared.is_empty() or cells.has(shared.south_west()) and not @is_loaded(shared.south_west())
      }
    }
  }

  @requested.encloses(cells) and @list.all(gap => gap.area.within(cells).is_empty())
}

pub fn Gaps.move_to(edit self, window: Area) {
  claim @window == window
  claim every cell: Point {
    @is_loaded(cell) == ((old self).is_loaded(cell) and window.has(cell))
  }

  claim every cell: Point {
    spec was = (old self).status(cell)
    @status(cell)
      == if not window.has(cell) { :outside } else if was is :outside { :missing } else { was }
  }

  claim every cell: Point {
    @is_new(cell) == (window.has(cell) and ((old self).is_new(cell) or not (old @window).has(cell)))
  }

  @window = window
  @requested = @requested.within(window)
  for edit gap in @list { gap.area = gap.area.within(window) }
  @list.retain(gap => not gap.area.is_empty())
}

// Makes some cells missing, whether they were loaded or asked for, and merges them with the stale
// ground that they touch. A second call changes nothing.
pub fn Gaps.mark_stale(edit self, cells: Area) {
  claim @window == old @window
  claim every cell: Point {
    @status(cell)
      == if cells.has(cell) and @window.has(cell) { :missing } else { (old self).status(cell) }
  }

  added = stale_strips(cells.within(@requested), @list)
  for at, strip in added {
    invariant every cell: Point {
      @status(cell)
        == if is_in_strip(added[..at], cell) { :missing } else { (old self).status(cell) }
    }

    @add_stale_gap(strip)

    // What's left of a request is merged too, or each later area would cut up every piece of it.
    @merge(gap => gap.area.touches(strip) and (gap.kind is :stale or not gap.is_missing()))
  }
}

// Returns parts of an area that take in all of its cells that are loaded or asked for. They leave
// out new ground and strips that were given up, so that a stale area never joins one to the other.
fn stale_strips(cells: Area, gaps: [Gap]) -> List<Area> {
  claim every strip in result { cells.encloses(strip) and not strip.is_empty() }
  claim every cell: Point {
    not (is_in_strip(result, cell) and is_in_new_gap(gaps, cell))
  }

  claim every cell: Point {
    if cells.has(cell) {
      is_in_strip(result, cell) or any gap in gaps { gap.is_missing() and gap.area.has(cell) }
    }
  }

  claim terminates
  decreases cells.columns() + cells.rows()

  if cells.is_empty() { return [] }
  missing = gaps.filter(gap => gap.area.overlaps(cells) and gap.is_missing())
  if missing.is_empty() { return [cells] }
  var rng = random.new(missing.size)
  hole = missing[rng.below(missing.size)]
  [west, east, south, north] = cells.without(hole.area)

  // allow(deep-input): as in quicksort, a random cut keeps this shallow however the gaps lie.
  parts = stale_strips(west, missing)
    + stale_strips(east, missing)
    + stale_strips(south, missing)
    + stale_strips(north, missing)

  // It's quicker to replace stale strips than to fill in around them.
  if not parts.is_empty() and missing.all(gap => gap.kind is :stale) { [cells] } else { parts }
}

spec fn is_in_strip(strips: [Area], cell: Point) -> Bool {
  any strip in strips { strip.has(cell) }
}

// Makes a strip a stale gap of its own.
fn Gaps.add_stale_gap(edit self, strip: Area) {
  proved require @requested.encloses(strip) and not strip.is_empty()
  proved require every cell: Point { not (strip.has(cell) and @is_new(cell)) }
  claim every cell: Point { @is_new(cell) == (old self).is_new(cell) }
  claim @window == old @window and @requested == old @requested
  claim every cell: Point {
    @status(cell) == if strip.has(cell) { :missing } else { (old self).status(cell) }
  }

  cut_out(edit @list, strip)
  @list.push(Gap { area: strip, kind: :stale })
}

// Merges some gaps with those of their own kind, until no two lie side by side or make a rectangle.
// That leaves only one way to cut a shape, however many pieces it came in.
fn Gaps.merge(edit self, is_chosen: fn(Gap) -> Bool) {
  claim @is_regrouped(old self)

  // They go at the end of the list, so that the others are only looked at once.
  var first = @list.size
  for index in reverse 0..@list.size {
    // Without this the proof is a long search, which a user's release may have to repeat.
    invariant @is_regrouped(old self)

    if not is_chosen(@list[index]) { continue }
    first -= 1
    @list.swap(index, first)
  }

  // No two of those from `first` up to `next` can be merged.
  var next = first
  while next < @list.size {
    invariant @is_regrouped(old self)

    if @list[first..next].find_last_where(gap => gap.can_merge(@list[next])) is some(at) {
      next -= 1
      @list.swap(first + at, next)
      @merge_with_next(next)
    } else {
      next += 1
    }
  }
}

// Says that nothing has changed but how the gaps are cut.
spec fn Gaps.is_regrouped(self, before: Gaps) -> Bool {
  @window == before.window and every cell: Point {
    @status(cell) == before.status(cell) and @is_new(cell) == before.is_new(cell)
  }
}

// Merges a gap with the next one, and leaves those before them where they are.
fn Gaps.merge_with_next(edit self, index: Size) {
  require index + 1 < @list.size, @list[index].can_merge(@list[index + 1])
  claim @is_regrouped(old self)

  other = @list.remove(index + 1)
  gap = @list.remove(index)
  spec rest = @list
  [southern, middle, northern] = gap.area.merged(other.area)
  @list.push(Gap { ..gap, area: middle })
  if not southern.is_empty() { @list.push(Gap { ..gap, area: southern }) }
  if not northern.is_empty() { @list.push(Gap { ..gap, area: northern }) }
  prove @list[rest.size] == Gap { ..gap, area: middle }
  prove southern.is_empty() or @list[rest.size + 1] == Gap { ..gap, area: southern }
  prove northern.is_empty() or @list[@list.size - 1] == Gap { ..gap, area: northern }
  prove is_covered(old @list, @list)
  prove is_covered(@list, old @list)
}

// Says that each cell of some gaps is in one of the others, and that the two are of the same kind.
spec fn is_covered(gaps: [Gap], others: [Gap]) -> Bool {
  every gap in gaps {
    every cell: Point {
      if gap.area.has(cell) {
        any other in others { other.area.has(cell) and other.kind == gap.kind }
      }
    }
  }
}

// Takes an area's cells out of some gaps. What's left of each one keeps its request.
fn cut_out(edit gaps: List<Gap>, hole: Area) {
  proved require are_apart(gaps) and every gap in gaps { not gap.area.is_empty() }
  claim are_apart(gaps) and is_cut(gaps, old gaps, hole)
  claim every gap in gaps { not gap.area.overlaps(hole) }

  for index in reverse 0..gaps.size {
    invariant are_apart(gaps) and is_cut(gaps, old gaps, hole)

    if gaps[index].area.within(hole).is_empty() { continue }
    gap = gaps.remove(index)
    for strip in gap.area.without(hole) {
      if not strip.is_empty() { gaps.push(Gap { ..gap, area: strip }) }
    }
  }
}

// Says that each gap is a piece of an earlier one, and that only cells of the hole have been lost.
spec fn is_cut(gaps: [Gap], before: [Gap], hole: Area) -> Bool {
  (every gap in gaps {
    not gap.area.is_empty()
      and any whole in before { whole.area.encloses(gap.area) and whole.kind == gap.kind }
  })
    and every cell: Point {
      if is_in_gap(before, cell) and not hole.has(cell) { is_in_gap(gaps, cell) }
    }
}

spec fn is_in_gap(gaps: [Gap], cell: Point) -> Bool {
  any gap in gaps { gap.area.has(cell) }
}

pub data Offer { level: Level, strip: Area, priority: (Int, Int, Int) }

// Returns whichever is most urgent of `rival` and the strips that could be requested next.
pub fn Gaps.best_offer(self, course: Course, rival: Offer?) -> Offer? {
  claim result == rival
    or result is some(offer)
      and offer.level == @level
      and @is_offer(offer.strip)
      and offer.priority == course.rank(@level, offer.strip)
  claim if rival is some(offer) { is_as_urgent(result, offer.priority) }
  claim every strip: Area {
    if @is_offer(strip) { is_as_urgent(result, course.rank(@level, strip)) }
  }

  var best = rival
  for at, gap in @list {
    invariant every earlier in @list[..at] {
      if earlier.is_missing() { is_as_urgent(best, course.rank(@level, earlier.area)) }
    }

    if gap.is_missing() { consider(edit best, course, @level, gap.area) }
  }

  if not @has_unrequested() { return best }
  if @requested.is_empty() {
    consider(edit best, course, @level, @window)
    return best
  }

  borders = @window.borders(@requested)
  for at, strip in borders {
    invariant every gap in @list {
      if gap.is_missing() { is_as_urgent(best, course.rank(@level, gap.area)) }
    }

    invariant every earlier in borders[..at] {
      if not earlier.is_empty() { is_as_urgent(best, course.rank(@level, earlier)) }
    }

    if not strip.is_empty() { consider(edit best, course, @level, strip) }
  }

  best
}

inline fn consider(edit best: Offer?, course: Course, level: Level, strip: Area) {
  priority = course.priority(level, strip)
  if best is some(offer) and offer.priority <= priority { return }
  best = Offer { level, strip, priority }
}

pub spec fn is_as_urgent(best: Offer?, priority: (Int, Int, Int)) -> Bool {
  best is some(offer) and offer.priority <= priority
}

// Makes sure that a cell that needs a request is in one of the offers. If it's in a corner, the
// western or eastern edge becomes a gap, and then the southern or northern strip has the corner.
pub fn Gaps.put_on_offer(edit self, cell: Point) {
  claim @window == old @window
  claim every other: Point { @status(other) == (old self).status(other) }
  claim if @status(cell) is :missing { @is_on_offer(cell) }

  if @requested.south <= cell.y < @requested.north { return }
  if @requested.west <= cell.x < @requested.east { return }
  if @requested.is_empty() or not @window.has(cell) { return }
  [western, eastern, _, _] = @window.borders(@requested)
  edge = if cell.x < @requested.west { western } else { eastern }
  @list.push(Gap { area: edge, kind: :new })
  @requested = @requested.joined(edge)
}

// Makes a request for a strip that's on offer.
pub fn Gaps.request(edit self, strip: Area) -> Request {
  proved require @is_offer(strip)
  claim result.level == @level and result.area == strip and @window == old @window
  claim @is_past(result) and not (old self).is_past(result)
  claim every cell: Point { @is_loaded(cell) == (old self).is_loaded(cell) }
  claim every cell: Point {
    if strip.has(cell) {
      (old self).status(cell) is :missing and @status(cell) == :asked(result)
    } else {
      @status(cell) == (old self).status(cell)
    }
  }

  // New ground is requested by itself, so nothing that was given up can hold it up.
  claim every cell: Point {
    if result.area.has(cell) {
      (old self).is_new(cell) == (old self).is_new(result.area.south_west())
    }
  }

  claim every cell: Point {
    @is_new(cell) == ((old self).is_new(cell) and not strip.has(cell))
  }

  @last_ticket += 1
  request = Request { level: @level, area: strip, ticket: @last_ticket }
  if edit @list.first_where(gap => gap.area == strip) is some(gap) {
    gap.kind = gap.kind.after_request(request)
  } else {
    @list.push(Gap { area: strip, kind: :asked(request) })
    @requested = if @requested.is_empty() { strip } else { @requested.joined(strip) }
  }

  request
}

// Removes one of the gaps that are waiting for a request and returns it, unless there are no more.
pub fn Gaps.close(edit self, request: Request) -> Area? {
  claim if result is some(area) { request.area.encloses(area) } else { identical(self, old self) }
  claim if result is some(area) {
    every cell: Point {
      if area.has(cell) {
        not (old self).is_loaded(cell)
      } else {
        @is_loaded(cell) == (old self).is_loaded(cell)
      }
    }
  }

  claim every cell: Point {
    if result is some(area) and area.has(cell) {
      (old self).status(cell) == :asked(request) and @status(cell) is :loaded
    } else {
      @status(cell) == (old self).status(cell)
    }
  }

  claim @count() == (old self).count() - Int(result is not none)
  claim if result is none {
    every cell: Point { @status(cell) != :asked(request) }
  }

  @list.remove(try @find(request)).area
}

// Gives up on a request, so that what's left of its strip is offered again.
pub fn Gaps.retry(edit self, request: Request) {
  claim every cell: Point { @is_loaded(cell) == (old self).is_loaded(cell) }
  claim every cell: Point {
    spec was = (old self).status(cell)
    @status(cell) == if was == :asked(request) { :missing } else { was }
  }

  first = @find(request) else return
  kind = @list[first].kind.after_retry()
  for edit gap in @list {
    // What went stale inside the strip is given up with it, so that the strip can be whole again.
    is_hole = gap.kind is :stale and request.area.encloses(gap.area)
    if gap.is_waiting_for(request) or is_hole { gap.kind = kind }
  }

  // Its pieces go back together. Stale strips are seldom outer ones, so they merge where they
  // touch.
  @merge(gap => {
    is_neighbor = kind is :stale_given_up and gap.kind == kind and gap.area.touches(request.area)
    gap.is_given_up() and (request.area.encloses(gap.area) or is_neighbor)
  })

  @merge_outer_gaps()
}

// Cuts the gaps that were given up and lie around the rest of `requested` into at most four.
// Otherwise each move would add more for as long as reads fail. New ground is kept out of them, so
// that a place that can't be read doesn't hold it up.
fn Gaps.merge_outer_gaps(edit self) {
  claim @is_regrouped(old self)

  outer = @requested
  while @remove_edge() { decreases @list.size }

  @widen(outer)
}

// Takes a gap that was given up off an edge of `requested`, or returns false if there's none.
fn Gaps.remove_edge(edit self) -> Bool {
  claim @window == old @window and (old @requested).encloses(@requested)
  claim @list.size == old @list.size - Int(result)
  claim every cell: Point { @status(cell) == (old self).status(cell) }

  claim every cell: Point { is_in_new_gap(@list, cell) == is_in_new_gap(old @list, cell) }

  for index, gap in @list {
    if gap.is_given_up() and @requested.without_edge(gap.area) is some(rest) {
      @requested = rest
      _ = @list.remove(index)
      return true
    }
  }

  false
}

// Makes `requested` a larger area, whose extra cells become gaps that were given up.
fn Gaps.widen(edit self, outer: Area) {
  proved require @window.encloses(outer) and outer.encloses(@requested)
  claim @window == old @window
  claim every cell: Point { @status(cell) == (old self).status(cell) }

  claim @requested == outer
  claim every cell: Point { is_in_new_gap(@list, cell) == is_in_new_gap(old @list, cell) }

  for strip in outer.without(@requested) {
    if not strip.is_empty() { @list.push(Gap { area: strip, kind: :given_up }) }
  }

  @requested = outer
}

fn Gaps.find(self, request: Request) -> Size? {
  @list.find_where(gap => gap.is_waiting_for(request))
}
