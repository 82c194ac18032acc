#!/bin/sh
# Checks the built program, $PROGRAM, against --memory and 4 MB more, on maps that are sized to fill
# one phase after another. It goes through many sizes, since blocks round up at some and not at
# others, and prints each run that's over. It takes about ten minutes.
set -eu
. "$(dirname "$0")/../test/helpers.sh"
export STET_CORES=8
failures=0

# Runs on the map $1 in $kb kilobytes, with the other arguments. Standard input is a pipe of parcels.
check() {
  name=$1
  shift
  cat parcels | timed_run $kb "$@" --temp .
  check_peak $kb "$name, $*" || failures=$((failures + 1))
}

# Makes towns that lie far apart. The first has $1 plots more than would fit in memory, and the rest
# have up to as many as a lane can sweep. There's a canal for each $2 bytes of memory.
towns() {
  awk -v memory=$((kb * 1024)) -v over="$1" -v bytes="$2" 'BEGIN {
    lanes = int(memory / 2^22); if (lanes > 4) lanes = int(memory / 2^25)
    lanes = memory > 2^24 && lanes < 4 ? 4 : lanes < 1 ? 1 : lanes > 8 ? 8 : lanes
    canals = int(memory / bytes); count = 2 * lanes + 3; first = memory / 128 - canals + over
    lane = (memory - lanes * 393216 - canals * 160) / (34 * lanes + 16 * int(lanes / 4)) - 200
    for (town = 0; town < count; town++) {
      x = town * int(1.8e9 / count); plots = town ? lane * (1 - (town - 1) / count / 3) : first
      print town, x, 0, x + 1, 1 > "works"
      for (i = 0; i < plots && i < first; i++) print i, x + i % 100, 0, x + i % 100 + 1, 1000 > "parcels"
    }

    for (i = 0; i < canals; i++) {
      print i, 0, 3000 + i % 2 * 500, 1.8e9, 3400 + i % 2 * 500 > (i % 2 ? "works" : "parcels")
    }
  }'
}

# Each size of map has a seed of its own.
shapes() { wide_shapes "$1" "$2" $(($1 + $2)); }

# The lanes, and then a strip that's swept alone, or else the general join.
kb=2048
while [ $kb -lt 300000 ]; do
  towns -100 1e18
  check towns parcels works
  towns -100 660
  check 'towns and canals' parcels works
  towns 100 660
  check 'a town too many' parcels works
  kb=$((kb * 8 / 7))
done

# The general join, on a map that just fits and on ones whose strips are more or less full. The index
# rounds up the most just above a power of two.
for kb in 1024 1100 2200 4400 8800 17600 35200; do
  for times in 1 6 9 13; do
    shapes $((kb * 8 * times - 1000)) 0 > parcels
    shapes 1000 10000000 > works
    check 'wide shapes' parcels works
    check 'wide shapes' works /dev/stdin --unmatched
    check 'wide shapes' works parcels --unmatched --stats 2> stats
    shapes $((kb * 1024 * times / 208 - 1000)) 0 | as_csv_with_longest_ids > parcels
    shapes 1000 10000000 | as_csv_with_longest_ids > works
    check 'wide shapes' parcels works --csv
  done
done

kb=34000
shapes 4000000 0 > parcels
shapes 4000000 10000000 > works
for run in 1 2 3 4 5; do check 'wide shapes in two halves' /dev/stdin works; done

test $failures = 0
