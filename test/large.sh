#!/bin/sh
# Runs the built program, $PROGRAM, on a map that's many times its memory, and checks every pair.
set -eu
. "$(dirname "$0")/helpers.sh"

# A million plots of 10 by 10 tile the map, in scrambled order. The works are canals and roads of any
# length, in both directions. Each overlaps a range of plots that's known by arithmetic, and the
# wide ones share their edges with the plots on either side.
plots 1000000 1000 7919 > parcels
awk -v n=1000 'BEGIN {
  srand(1)
  for (work = 0; work < 3000; work++) {
    lane = int(rand() * n); from = int(rand() * n); to = from + 1 + int(rand() * (n - from))
    inset = work % 3 == 0 ? 0 : work % 3 == 1 ? 3 : 5  # 5 leaves a line with no width
    low = lane * 10 + inset; high = lane * 10 + 10 - inset
    if (work % 2) print work, from * 10, low, to * 10, high > "works"
    else print work, low, from * 10, high, to * 10 > "works"
    for (i = from; i < to; i++) print (work % 2 ? lane * n + i : i * n + lane), work > "pairs"
  }
}'
export LC_ALL=C
sort pairs > expected

mkdir temp
for memory in 1M 2M 16M 40M 1G; do
  "$PROGRAM" parcels works --memory $memory --temp temp > found
  sort found | cmp - expected
done

# The order is the same on any number of cores.
"$PROGRAM" parcels works --memory 16M --temp temp > found
for cores in 1 3; do
  STET_CORES=$cores "$PROGRAM" parcels works --memory 16M --temp temp | cmp - found
done

# The lanes may have the long shapes on either side.
"$PROGRAM" works parcels --memory 16M --temp temp > found
awk '{ print $2, $1 }' found | sort | cmp - expected

# A bad line near the end is reported by its number, and nothing is printed.
{ cat parcels; echo '1 2 3'; } > damaged
code=0
"$PROGRAM" damaged works --memory 16M --temp temp > found 2> err || code=$?
test $code = 1
test ! -s found
grep -q 'damaged:1000001: expected' err

# A reader that goes away ends every lane, quietly.
{ "$PROGRAM" parcels works --memory 16M --temp temp 2> err || echo $? > code; } | head -n 1 > found
test "$(cat code)" = 141
test ! -s err

# Either file may have the long shapes, and either may be a pipe.
cat parcels | "$PROGRAM" works /dev/stdin --memory 2M --temp temp > found
awk '{ print $2, $1 }' found | sort | cmp - expected
test -z "$(ls -A temp)"

# Output that can't be written isn't a success.
if [ -e /dev/full ]; then
  for memory in 16M 256M; do
    code=0
    "$PROGRAM" parcels works --memory $memory --temp temp > /dev/full 2> err || code=$?
    test $code = 3
    grep -q 'the list is incomplete: standard output' err
  done
fi
