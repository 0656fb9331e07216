#!/bin/sh
# Callers copy README.md's examples, so each has to run, and to account for its corrections
# whatever fails. Each check is a pipeline: an example, any changes to it, and how it has to end.
set -eu
. test/examples.sh
mkdir -p tmp/readme
program=tmp/readme/main.stet
log=tmp/readme/log

# Changes to an example

# Takes a function's name, and a line to add at the top of it.
begin_with() {
  # A function that's on one line has to be opened up first.
  awk -v header="^fn $1[(].*}\$" '$0 ~ header { sub(/{ /, "{\n  "); sub(/ }$/, "\n}") } { print }' |
    awk -v header="^fn $1[(]" -v line="$2" '{ print } $0 ~ header { print "  " line }'
}

read_fails_if() { begin_with read_strip "if $1 { fail Unreadable {} }"; }

save_fails() { begin_with save 'if corrections.size > 0 { fail Unwritable {} }'; }

reconcile_fails() { begin_with reconcile 'if corrections.size > 0 { fail Unwritable {} }'; }

save_lists_cells() {
  begin_with save 'for it in corrections { Console.print("{it.height} at {it.cell.x}, {it.cell.y}") }'
}

# Makes `survey` fail after this many calls on the Terrain.
survey_stops_after() {
  awk -v last="$1" '
    { print }
    /^fn / { in_survey = /^fn survey\(/ }
    in_survey && /^  terrain\./ && ++calls == last {
      print "  if terrain.levels() > 1 { fail Stopped {} }"
    }
  '
}

# How an example has to end

run() {
  sed 's|mine/terrain|terrain|' > $program
  printf '\ndata Unreadable {}\ndata Unwritable {}\ndata Stopped {}\n' >> $program
  stet run $program 2> $log
}

expect() {
  [ "$1" = "$2" ] || { printf 'expected: %s\n     got: %s\n' "$2" "$1"; cat $log; exit 1; }
}

# Takes all of the lines that it has to print.
prints() {
  output=$(run) || { cat $log; exit 1; }
  expect "$output" "$(printf '%s\n' "$@")"
}

# Takes the problem that it has to fail with, and then all of the lines that it has to print.
fails_with() {
  problem=$1
  shift
  if output=$(run); then
    echo "$problem wasn't reported"
    exit 1
  fi

  expect "$output" "$(printf '%s\n' "$@")"
  expect "$(grep -o '^error: [A-Za-z]*' $log)" "error: $problem"
}

# The drive

saved='save 411750 at 1000, 1000'
example 1 | prints "$saved" '412000 from level 3'

# The first of these fails while the corrected cell is in its window, and the second after it has left.
example 1 | read_fails_if 'request.area.east > 1200' | fails_with Unreadable "$saved"
example 1 | read_fails_if 'request.area.east > 1600' | fails_with Unreadable "$saved"

# The scan

example 2 | prints 'save 6 cells' '1300 from level 1' 'save 5 cells'

# This read fails after the move, when the coarser levels' corrections are still unsaved.
example 2 | read_fails_if 'request.area.east > 1200' |
  fails_with Unreadable 'save 6 cells' 'save 5 cells'

# The blast

reconciled='is 1050 still right at 1010, 1000?'
one_unsaved="couldn't save 1 correction"
both_unsaved="couldn't save 2 corrections"
example 3 | prints "$reconciled" '900 from level 0' 'save 1 cells'

# This read is of the stale area, when the correction beside it is still unsaved.
example 3 | read_fails_if 'height == 900' | fails_with Unreadable "$reconciled" 'save 1 cells'

example 3 | save_lists_cells | reconcile_fails | fails_with Unwritable "$both_unsaved"
example 3 | save_fails | fails_with Unwritable "$reconciled" '900 from level 0' "$one_unsaved"

# Both corrections are made by the third call. Wherever the survey stops after that, and whichever
# saves fail, each one either goes to the right function or is counted.
stopped_blast() { example 3 | survey_stops_after "$1"; }

for calls in 3 4 5; do
  stopped_blast $calls | save_lists_cells |
    fails_with Stopped "$reconciled" '1020 at 990, 1000' 'save 1 cells'
  stopped_blast $calls | save_fails | fails_with Unwritable "$reconciled" "$one_unsaved"
  stopped_blast $calls | save_lists_cells | reconcile_fails | fails_with Unwritable "$both_unsaved"
  stopped_blast $calls | save_fails | reconcile_fails | fails_with Unwritable "$both_unsaved"
done

# The place that can't be read

example 4 | prints "couldn't read level 4" '1000 from level 0'
example 4 | read_fails_if 'request.level == 0' |
  prints "couldn't read level 4" "couldn't read level 0" '1000 from level 1'
