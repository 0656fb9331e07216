// A survey vehicle drives across an open pit, corrects a height at the bottom, and comes back.
import terrain { Area, Correction, Level, Point, Request, Terrain }

// Cells are a metre wide, and heights are in millimetres.
const mine = Area { west: -2000, south: -2000, east: 2000, north: 2000 }
const sump = Point { x: 5, y: 3 }

// Stands in for the survey office's height map: a terraced pit, and the corrections made to it.
type Office { corrections: Map<(Level, Point), i32> = Map(), cells_read: Int = 0 }

fn Office.read(edit self, request: Request, edit heights: List<i32>) {
  for y in request.area.south..request.area.north {
    for x in request.area.west..request.area.east {
      corrected = @corrections.get((request.level, Point { x, y }))
      heights.push(corrected else pit_height(x * (1 << request.level), y * (1 << request.level)))
    }
  }

  @cells_read += heights.size
}

fn Office.save(edit self, corrections: [Correction]) {
  for it in corrections {
    @corrections[(it.level, it.cell)] = it.height
    Console.print("Saved {it.height} mm at {it.cell.x}, {it.cell.y}.")
  }
}

// There are ten benches, each 15 m high and 24 m wide.
fn pit_height(x: Int, y: Int) -> i32 { i32((min((x * x + y * y).isqrt() / 24, 10) - 10) * 15_000) }

// Drives east or west a metre at a time.
fn drive(edit terrain: Terrain, edit office: Office, to_x: Int) {
  while terrain.position().x != to_x {
    here = terrain.position()
    next = Point { ..here, x: here.x + (to_x - here.x).sign() }
    terrain.move_to(next, corrections => office.save(corrections))
    terrain.load_missing((request, edit heights) => office.read(request, edit heights))
  }
}

fn describe_sump(terrain: Terrain) {
  answer = match terrain.height_at(sump) {
    some(sample) => "{sample.height} mm, from level {sample.level}"
    none => "not loaded"
  }

  Console.print("From x = {terrain.position().x}, the sump is {answer}.")
}

// Draws the level that answers at each place, with north at the top.
fn draw_levels(terrain: Terrain) {
  here = terrain.position()
  for row in reverse -8..8 {
    var line = ""
    for column in -16..20 {
      sample = terrain.height_at(Point { x: here.x + column * 8, y: here.y + row * 16 })
      line.add(if row == 0 and column == 0 { ">" } else { sample.map(it => "{it.level}") else "." })
    }

    Console.print(line)
  }
}

fn describe_area(terrain: Terrain, area: Area) {
  patch = terrain.patch(area) else return Console.print("That area isn't loaded.")
  var lowest = i32.max_value()
  for view in patch.views() {
    for y in view.area.south..view.area.north {
      for height in view.row(y) { lowest = min(lowest, height) }
    }
  }

  Console.print(
    "The lowest point in {patch.views().size} views of level {patch.level} is {lowest} mm."
  )
}

fn main() {
  var office = Office {}, terrain = Terrain(mine, Point { x: -300, y: 0 }, side: 64, levels: 3)
  drive(edit terrain, edit office, 0)
  draw_levels(terrain)

  terrain.correct(sump, -152_400)
  describe_area(terrain, Area { west: -10, south: -10, east: 10, north: 10 })
  for stop in [40, 300, 0] {
    drive(edit terrain, edit office, stop)
    describe_sump(terrain)
  }

  terrain.flush(corrections => office.save(corrections))
  Console.print(
    "Read {office.cells_read.with_commas()} of {mine.cell_count().with_commas()} cells."
  )
}
