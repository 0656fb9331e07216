// Marks many stale areas that overlap or touch, loads them, and prints how many cells and requests
// that took. test/blasts.sh runs it.
import terrain { Area, Coordinate, Point, Side, Terrain }

fn square(west: Coordinate, south: Coordinate, width: Int) -> Area {
  Area { west, south, east: west + width, north: south + width }
}

fn mark_and_load(side: Side, areas: [Area]) {
  map = square(-1_000_000, -1_000_000, 2_000_000)
  var ground = Terrain(map, Point { x: 0, y: 0 }, side, levels: 5)
  ground.load_missing((request, edit heights) => heights.grow_by(request.area.cell_count(), 1000))
  for area in areas {
    ground.mark_stale(area, _ => {})
  }

  var cells = 0, requests = 0
  ground.load_missing((request, edit heights) => {
    heights.grow_by(request.area.cell_count(), 900)
    cells += heights.size
    requests += 1
  })

  Console.print("{cells} {requests}")
}

fn main() {
  match Env.args() {
    ["growing"] => mark_and_load(1024, List.filled_by(300, i => square(-i - 1, -i - 1, 2 * i + 2)))
    ["flight"] => mark_and_load(1024, List.filled_by(800, i => square(i - 400, i - 400, 100)))
    ["cells"] =>
      mark_and_load(256, List.filled_by(200 * 200, i => square(i % 200 - 100, i / 200 - 100, 1)))
    else => panic("pass growing, flight or cells")
  }
}
