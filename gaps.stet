// Keeps track of the strips that are in a window but not loaded, and of who was asked for them.
import ./area { Area, Level }
import ./course { Course }

// A strip to read from the height map. `area` is counted in the cells of `level`.
pub type Request { pub readonly level: Level, pub readonly area: Area, ticket: Int }

// A gap has a ticket while a request for it is out. It shrinks as its cells leave the window, and
// never grows. So an answer can only fill cells that have been waiting since it was asked for, and
// none of those can have been corrected in the meantime.
type Gap { level: Level, area: Area, ticket: Int? = none }

pub type Gaps { list: List<Gap>, last_ticket: Int }

pub fn Gaps.new() -> Gaps { Gaps { list: [], last_ticket: 0 } }

pub fn Gaps.is_empty(self) -> Bool { @list.is_empty() }

pub fn Gaps.any_in(self, level: Level, area: Area) -> Bool {
  @list.any(gap => gap.level == level and not gap.area.within(area).is_empty())
}

// Follows a level's window from one area to another.
pub fn Gaps.move_window(edit self, level: Level, from: Area, to: Area) {
  for edit gap in @list {
    if gap.level == level { gap.area = gap.area.within(to) }
  }

  @list.retain(gap => not gap.area.is_empty())
  for area in to.without(from) {
    if not area.is_empty() { @list.push(Gap { level, area }) }
  }
}

// Makes a request for the most urgent gap that has none out.
pub fn Gaps.request(edit self, course: Course) -> Request? {
  index =
    try @list.find_min_by(gap => (gap.ticket is not none, course.priority(gap.level, gap.area)))
  edit gap = @list[index]
  if gap.ticket is not none { return none }
  @last_ticket += 1
  gap.ticket = @last_ticket
  Request { level: gap.level, area: gap.area, ticket: @last_ticket }
}

// Removes the gap that a request was for and returns it, unless none of it is still waiting.
pub fn Gaps.close(edit self, request: Request) -> Area? { @list.remove(try @find(request)).area }

// Gives up on a request, so that another is made for what's left of its gap.
pub fn Gaps.reopen(edit self, request: Request) {
  if @find(request) is some(index) { @list[index].ticket = none }
}

fn Gaps.find(self, request: Request) -> Size? {
  @list.find_where(gap => {
    // Another Terrain's request can have the same ticket, so the place has to match too.
    gap.ticket == request.ticket and gap.level == request.level and request.area.encloses(gap.area)
  })
}
