#!/bin/sh
# Callers copy README.md's examples, so each has to run, and to keep its corrections whichever read fails.
set -eu
mkdir -p tmp/readme
example=tmp/readme/main.stet

# Runs an example by its number, with one more line at the top of its read_strip.
run_with() {
  awk -v wanted="$1" -v extra="$2" '
    /^```/ { inside = /stet/ && ++seen == wanted; next }
    inside { sub("mine/terrain", "terrain"); print }
    inside && /^fn read_strip/ { print "  " extra }
    END { print "\ndata Unreadable {}" }
  ' README.md > $example
  stet run $example
}

expect() {
  [ "$1" = "$2" ] || { printf 'expected: %s\n     got: %s\n' "$2" "$1"; exit 1; }
}

saved='save 411750 at 1000, 1000'
expect "$(run_with 1 '')" "$saved
412000 from level 3"

# The first of these fails while the corrected cell is in its window, and the second after it has left.
for x in 1200 1600; do
  if output=$(run_with 1 "if request.area.east > $x { fail Unreadable {} }" 2> tmp/readme/log); then
    echo "the failed read at $x wasn't reported"
    exit 1
  fi

  grep -q '^error: Unreadable' tmp/readme/log
  expect "$output" "$saved"
done

expect "$(run_with 2 '')" "save 6 cells
1300 from level 1
save 5 cells"

# This read fails after the move, when the coarser levels' corrections are still unsaved.
if output=$(run_with 2 "if request.area.east > 1200 { fail Unreadable {} }" 2> tmp/readme/log); then
  echo "the failed read after the scan wasn't reported"
  exit 1
fi

grep -q '^error: Unreadable' tmp/readme/log
expect "$output" "save 6 cells
save 5 cells"

reconciled='is 1050 still right at 1010, 1000?'
expect "$(run_with 3 '')" "$reconciled
900 from level 0
save 1 cells"

# This read is of the stale area, when the correction beside it is still unsaved.
if output=$(run_with 3 "if height == 900 { fail Unreadable {} }" 2> tmp/readme/log); then
  echo "the failed read after the blast wasn't reported"
  exit 1
fi

grep -q '^error: Unreadable' tmp/readme/log
expect "$output" "$reconciled
save 1 cells"
