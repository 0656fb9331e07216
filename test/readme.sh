#!/bin/sh
# Callers copy README.md's examples, so each has to run, and to account for its corrections
# whatever fails.
set -eu
mkdir -p tmp/readme
example=tmp/readme/main.stet

# Runs an example by its number, with one more line at the top of its read_strip, and perhaps of its
# save and its reconcile. A fifth argument makes `survey` fail after that many calls on the Terrain.
run_with() {
  awk -v wanted="$1" -v read="$2" -v save="${3:-}" -v reconcile="${4:-}" -v stop="${5:-0}" '
    /^```/ { inside = /stet/ && ++seen == wanted; next }
    inside && /^fn save.*}$/ { sub(/{ /, "{\n  " save "\n  "); sub(/ }$/, "\n}") }
    inside { sub("mine/terrain", "terrain"); print }
    inside && /^fn read_strip/ { print "  " read }
    inside && /^fn reconcile/ { print "  " reconcile }
    inside && /^fn / { in_survey = /^fn survey\(/ }
    inside && in_survey && /^  terrain\./ && ++calls == stop {
      print "  if terrain.levels() > 1 { fail Stopped {} }"
    }
    END { print "\ndata Unreadable {}\ndata Unwritable {}\ndata Stopped {}" }
  ' README.md > $example
  stet run $example
}

expect() {
  [ "$1" = "$2" ] || { printf 'expected: %s\n     got: %s\n' "$2" "$1"; exit 1; }
}

saved='save 411750 at 1000, 1000'
expect "$(run_with 1 '')" "$saved
412000 from level 3"

# The first of these fails while the corrected cell is in its window, and the second after it has left.
for x in 1200 1600; do
  if output=$(run_with 1 "if request.area.east > $x { fail Unreadable {} }" 2> tmp/readme/log); then
    echo "the failed read at $x wasn't reported"
    exit 1
  fi

  grep -q '^error: Unreadable' tmp/readme/log
  expect "$output" "$saved"
done

expect "$(run_with 2 '')" "save 6 cells
1300 from level 1
save 5 cells"

# This read fails after the move, when the coarser levels' corrections are still unsaved.
if output=$(run_with 2 "if request.area.east > 1200 { fail Unreadable {} }" 2> tmp/readme/log); then
  echo "the failed read after the scan wasn't reported"
  exit 1
fi

grep -q '^error: Unreadable' tmp/readme/log
expect "$output" "save 6 cells
save 5 cells"

reconciled='is 1050 still right at 1010, 1000?'
expect "$(run_with 3 '')" "$reconciled
900 from level 0
save 1 cells"

# This read is of the stale area, when the correction beside it is still unsaved.
if output=$(run_with 3 "if height == 900 { fail Unreadable {} }" 2> tmp/readme/log); then
  echo "the failed read after the blast wasn't reported"
  exit 1
fi

grep -q '^error: Unreadable' tmp/readme/log
expect "$output" "$reconciled
save 1 cells"

list_saved='for it in corrections { Console.print("{it.height} at {it.cell.x}, {it.cell.y}") }'
refuse='if corrections.size > 0 { fail Unwritable {} }'

# Runs the blast example, which has to fail with a problem and print just what's given. The other
# arguments are run_with's.
blast_fails() {
  problem=$1 printed=$2
  shift 2
  if output=$(run_with 3 "$@" 2> tmp/readme/log); then
    echo "$problem wasn't reported"
    exit 1
  fi

  expect "$output" "$printed"
  expect "$(grep -o '^error: [A-Za-z]*' tmp/readme/log)" "error: $problem"
}

blast_fails Unwritable "couldn't save 2 corrections" '' "$list_saved" "$refuse"

# Both corrections are made by the third call. Wherever the survey stops after that, and whichever
# saves fail, each one either goes to the right function or is counted.
for calls in 3 4 5; do
  blast_fails Stopped "$reconciled
1020 at 990, 1000
save 1 cells" '' "$list_saved" '' $calls
  blast_fails Unwritable "$reconciled
couldn't save 1 correction" '' "$refuse" '' $calls
  blast_fails Unwritable "couldn't save 2 corrections" '' "$list_saved" "$refuse" $calls
  blast_fails Unwritable "couldn't save 2 corrections" '' "$refuse" "$refuse" $calls
done

blast_fails Unwritable "$reconciled
900 from level 0
couldn't save 1 correction" '' "$refuse"
