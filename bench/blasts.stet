// Marks many stale areas that overlap or touch, loads them, and prints how many cells and requests
// that took. test/blasts.sh runs it.
import terrain { Area, Coordinate, Point, Request, Side, Terrain }

fn square(west: Coordinate, south: Coordinate, width: Int) -> Area {
  Area { west, south, east: west + width, north: south + width }
}

fn empty(side: Side) -> Terrain {
  Terrain(square(-1_000_000, -1_000_000, 2_000_000), Point { x: 0, y: 0 }, side, levels: 5)
}

fn loaded(side: Side) -> Terrain {
  var terrain = empty(side)
  terrain.load_missing((request, edit heights) => heights.grow_by(request.area.cell_count(), 1000))
  terrain
}

fn take_requests(edit terrain: Terrain) -> List<Request> {
  var requests = List<Request>()
  while terrain.next_request() is some(request) { requests.push(request) }
  requests
}

// Returns windows whose first requests are all still out.
fn waiting(side: Side) -> Terrain {
  var terrain = empty(side)
  _ = take_requests(edit terrain)
  terrain
}

// Returns windows in which some areas went stale, and then couldn't be read.
fn given_up(side: Side, areas: [Area]) -> Terrain {
  var terrain = loaded(side)
  for area in areas {
    terrain.mark_stale(area, _ => {})
  }

  for request in take_requests(edit terrain) { terrain.retry(request) }
  terrain
}

fn mark_and_load(take terrain: Terrain, areas: [Area]) {
  for area in areas {
    terrain.mark_stale(area, _ => {})
  }

  var cells = 0, requests = 0
  terrain.load_missing((request, edit heights) => {
    heights.grow_by(request.area.cell_count(), 900)
    cells += heights.size
    requests += 1
  })

  Console.print("{cells} {requests}")
}

fn main() {
  lines = List.filled_by(250, i => Area { ..square(i - 400, 2 * i - 400, 1), east: i - 100 })
  match Env.args() {
    ["growing"] =>
      mark_and_load(loaded(1024), List.filled_by(300, i => square(-i - 1, -i - 1, 2 * i + 2)))
    ["flight"] =>
      mark_and_load(loaded(1024), List.filled_by(800, i => square(i - 400, i - 400, 100)))
    ["cells"] => mark_and_load(
      loaded(256),
      List.filled_by(200 * 200, i => square(i % 200 - 100, i / 200 - 100, 1)),
    )
    ["waiting"] => mark_and_load(
      waiting(1024),
      lines + List.filled_by(600, i => square(-i - 1, -i - 1, 2 * i + 2)),
    )
    ["given_up"] => mark_and_load(given_up(1024, lines), [square(-600, -600, 1200)])
    else => panic("pass growing, flight, cells, waiting or given_up")
  }
}
