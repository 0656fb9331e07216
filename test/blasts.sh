#!/bin/sh
# Many stale areas that overlap or touch have to take under a second, in requests that are worth reading.
set -eu
mkdir -p tmp/blasts
stet build bench/blasts.stet -o tmp/blasts/main > tmp/blasts/log 2>&1 || { cat tmp/blasts/log; exit 1; }

# Takes a pattern of areas, how many cells are stale, and the most requests that may ask for them.
check() {
  # The limit is on processor time, so a busy machine doesn't count against it.
  output=$(ulimit -t 1; tmp/blasts/main "$1") || { echo "$1 failed, or took over a second"; exit 1; }
  cells=${output% *} requests=${output#* }
  [ "$cells" -eq "$2" ] && [ "$requests" -le "$3" ] || {
    echo "$1 read $cells cells in $requests requests"
    exit 1
  }
}

check growing 479720 20
check flight 226394 5000
check cells 53372 500
check waiting 1526852 5
check given_up 1526852 2500
