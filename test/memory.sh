#!/bin/sh
# Checks that the built program, $PROGRAM, takes at most --memory and 4 MB more for itself.
set -eu
. "$(dirname "$0")/helpers.sh"
skip_without_gnu_time

# Joins the two files in $1 kilobytes, and checks the peak. $2 names the map.
run_in_kb() {
  timed_run "$1" parcels works --temp . --stats 2> stats
  check_peak "$1" "$2"
}

run() { run_in_kb $(($1 * 1024)) "$2"; }

# The parallel join stores a small rectangle in about 16 bytes, and the general join in 40.
was_parallel() { test "$(counted 'temporary bytes')" -lt $((20 * $(counted rectangles))); }

# Takes the number of parcels, the number of works and the memory in megabytes. The two sets are
# apart, so there are no pairs to wait for.
check() {
  wide_shapes "$1" 0 0 > parcels
  wide_shapes "$2" 10000000 10000000 > works
  run "$3" 'wide shapes'
  test ! -s found
}

check 262145 262143 64  # just fits
check 1000000 1000000 40
check 1000000 1000000 1

# Small plots take the parallel join.
plots 4000000 2000 7919 11 > parcels
echo '1 5 5 6 6' > works
run 16 'small plots'
test "$(cat found)" = '0 1'
was_parallel

# The lanes deal all of those, and then give up at the works, as too many span a strip. The general
# join starts again while the runtime still has the lanes' blocks.
awk 'BEGIN {
  srand(1)
  for (i = 0; i < 1500000; i++) {
    west = int(rand() * 10000)
    print i, west, 20010 + i % 100, west + int(rand() * 10000), 20200
  }
}' > works
for memory in 2 3 4 6 9 13 17 33; do
  run $memory 'given up'
  test ! -s found
  if was_parallel; then echo "the lanes didn't give up in ${memory}M"; exit 1; fi
done

# The most strips that 2M allows, from short lines, which make the largest sample. Then the same
# with a pile, so that a strip turns out not to fit.
awk 'BEGIN {
  for (i = 0; i < 14e6; i++) { x = i * 7919 % 9973; print i % 10, x, i % 97, x, i % 97 }
}' > parcels
echo '1 5 100 7 101' > works
run 2 'many strips'
test ! -s found
was_parallel
awk 'BEGIN { for (i = 0; i < 20000; i++) print i, 5, 100, 7, 101 }' > works
run 2 'many strips, given up'
test ! -s found
if was_parallel; then echo "the lanes didn't give up at the pile"; exit 1; fi

# Four strips that only just fit, so each is swept alone. The sweep line crosses all of a strip at
# once, which makes the largest index.
for memory in 6 9 18 33; do
  awk -v n=$((4 * (memory * 8192 - 64))) 'BEGIN {
    for (i = 0; i < n; i++) {
      row = int(i / 4); x = i % 4 * 1000 + row % 2
      print i, x, row % 1000, x + 1, 2000 > (row % 2 ? "works" : "parcels")
    }
  }'
  run $memory 'full strips'
  test ! -s found
  was_parallel
done

# The same with nearly as many canals as may stay in memory, on both sides. The lanes try these
# strips first. Just above 8M, the index has to round up the most.
for kb in 2816 8448 8960 18432; do
  awk -v strip=$((kb * 8 * 4 / 5 - 64)) 'BEGIN {
    for (i = 0; i < 8 * strip; i++) {
      row = int(i / 8); x = i % 8 * 1000 + row % 2
      print i, x, row % 1000, x + 1, 2000 > (row % 2 ? "works" : "parcels")
    }

    for (i = 0; i < strip / 4 - 20; i++) {
      print i, 0, 3000 + i % 2 * 500, 9000, 3400 + i % 2 * 500 > (i % 2 ? "works" : "parcels")
    }
  }'
  run_in_kb $kb 'full strips and canals'
  test ! -s found
  was_parallel
done

# Roads fill the lanes' buffers first, and then prove too awkward for them, so they're swept alone.
roads() {
  awk -v first="$1" 'BEGIN {
    for (i = 0; i < 1e6; i++) { x = i * 7919 % 1e6 * 2 + first; print i, x, i % 1000, x + 1, 1e6 }
  }'
}

roads 0 > parcels
roads 1 > works
for memory in 2 4 6 8 12 14; do
  run $memory roads
  test ! -s found
  was_parallel
done
