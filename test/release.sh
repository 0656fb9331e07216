#!/bin/sh
# A user's release proves some of the package's claims again, without its saved proofs, and which ones
# depends on the program. So the package's own proofs don't show that its users can release.
set -eu
. test/examples.sh
package=$PWD
work=$(mktemp -d)
trap 'rm -rf "$work"' EXIT

quietly() { "$@" > "$work/log" 2>&1 < /dev/null || { cat "$work/log"; return 1; }; }

# Releases the program on standard input.
release() {
  cat > src/main.stet
  quietly stet release || { echo "$1 can't be released"; exit 1; }
}

quietly stet new "$work/user" tool empty
cd "$work/user"
quietly stet add "$package" mine/terrain

for number in $(seq "$(example_count)"); do
  example "$number" | release "README.md's example $number"
done

# Releases a program that makes the windows with a rule, and then only makes some calls.
release_calls() {
  release "a program with $2" <<END
import mine/terrain { Area, Point, Terrain }

fn main() {
  map = Area { west: 0, south: 0, east: 2, north: 1 }
  here = Point { x: 0, y: 0 }
  var terrain = Terrain(map, here, side: 256, levels: 5, rule: $1)
  $2
}
END
}

# Each of the package's calls goes in a program by itself, and then they all go in one.
all=
while read -r rule call; do
  release_calls "$rule" "$call"
  all="$all
  $call"
done <<'END'
none  Console.print("{terrain.position()} {terrain.levels()} {terrain.window(0)}")
none  Console.print("{terrain.is_loaded()}")
none  Console.print("{terrain.unsaved()}")
none  terrain.move_to(Point { x: 500, y: 0 }, cells => Console.print("{cells.size}"))
none  terrain.load_missing((it, edit heights) => heights.grow_by(it.area.cell_count(), 1))
none  if terrain.next_request() is some(request) { terrain.load(request, [1]) }
none  if terrain.next_request() is some(request) { terrain.retry(request) }
none  terrain.mark_stale(map, cells => Console.print("{cells.size}"))
none  Console.print("{terrain.height_at(here) is none}")
none  if terrain.patch(map) is some(it) { Console.print("{it.views()[0].row(0)}") }
none  Console.print("{terrain.patch_at_level(map, 1) is none}")
none  terrain.correct(here, 7)
:mean terrain.correct(here, 7)
:mean terrain.correct_area(map, [7, 8])
none  terrain.flush(cells => Console.print("{cells.size}"))
END
release_calls :mean "$all"
