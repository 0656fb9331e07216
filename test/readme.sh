#!/bin/sh
# Callers copy README.md's examples, so each has to run, and to keep its corrections whichever read fails.
set -eu
mkdir -p tmp/readme
example=tmp/readme/main.stet

# Runs an example by its number, with one more line at the top of its read_strip, and perhaps of its
# save and its reconcile.
run_with() {
  awk -v wanted="$1" -v read="$2" -v save="${3:-}" -v reconcile="${4:-}" '
    /^```/ { inside = /stet/ && ++seen == wanted; next }
    inside && /^fn save.*}$/ { sub(/{ /, "{\n  " save "\n  "); sub(/ }$/, "\n}") }
    inside { sub("mine/terrain", "terrain"); print }
    inside && /^fn read_strip/ { print "  " read }
    inside && /^fn reconcile/ { print "  " reconcile }
    END { print "\ndata Unreadable {}\ndata Unwritable {}" }
  ' README.md > $example
  stet run $example
}

expect() {
  [ "$1" = "$2" ] || { printf 'expected: %s\n     got: %s\n' "$2" "$1"; exit 1; }
}

saved='save 411750 at 1000, 1000'
expect "$(run_with 1 '')" "$saved
412000 from level 3"

# The first of these fails while the corrected cell is in its window, and the second after it has left.
for x in 1200 1600; do
  if output=$(run_with 1 "if request.area.east > $x { fail Unreadable {} }" 2> tmp/readme/log); then
    echo "the failed read at $x wasn't reported"
    exit 1
  fi

  grep -q '^error: Unreadable' tmp/readme/log
  expect "$output" "$saved"
done

expect "$(run_with 2 '')" "save 6 cells
1300 from level 1
save 5 cells"

# This read fails after the move, when the coarser levels' corrections are still unsaved.
if output=$(run_with 2 "if request.area.east > 1200 { fail Unreadable {} }" 2> tmp/readme/log); then
  echo "the failed read after the scan wasn't reported"
  exit 1
fi

grep -q '^error: Unreadable' tmp/readme/log
expect "$output" "save 6 cells
save 5 cells"

reconciled='is 1050 still right at 1010, 1000?'
expect "$(run_with 3 '')" "$reconciled
900 from level 0
save 1 cells"

# This read is of the stale area, when the correction beside it is still unsaved.
if output=$(run_with 3 "if height == 900 { fail Unreadable {} }" 2> tmp/readme/log); then
  echo "the failed read after the blast wasn't reported"
  exit 1
fi

grep -q '^error: Unreadable' tmp/readme/log
expect "$output" "$reconciled
save 1 cells"

list_saved='for it in corrections { Console.print("{it.height} at {it.cell.x}, {it.cell.y}") }'
refuse='if corrections.size > 0 { fail Unwritable {} }'

# Runs the blast example, which has to fail with a problem and print just this.
blast_fails() {
  if output=$(run_with 3 "$1" "$2" "$3" 2> tmp/readme/log); then
    echo "$4 wasn't reported"
    exit 1
  fi

  expect "$(grep -o '^error: [A-Za-z]*' tmp/readme/log)" "error: $4"
  expect "$output" "$5"
}

blast_fails '' "$list_saved" "$refuse" Unwritable "couldn't save 2 corrections"
