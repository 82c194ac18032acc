#!/bin/sh
# Runs the built program, $PROGRAM, on the shapes that are hardest on its temporary files, its memory
# and its time. Each map has a million rectangles, and a sweep that compared all those that its line
# crosses would take hours.
set -eu
. "$(dirname "$0")/helpers.sh"

# Checks the number of pairs, and that the temporary files stay under 120 bytes a rectangle.
check() {
  "$PROGRAM" parcels works --memory 1M --temp . --stats > found 2> stats
  test "$(wc -l < found)" -eq "$1"
  test "$(sort -u found | wc -l)" -eq "$1"
  test "$(counted 'temporary bytes')" -lt 120000000
}

# Prints half a million rectangles, whose edges are expressions in their number, i.
shapes() {
  awk "BEGIN { n = 500000; for (i = 0; i < n; i++) print i, $1 }"
}

# Canals from west to east, which all cross most of the map, with a plot on each.
shapes 'i, 2 * i, 3 * n - i, 2 * i + 1' > works
shapes 'n + i, 2 * i, n + i + 1, 2 * i + 2' > parcels
check 500000

# Wide works that the sweep line crosses all at once, so that the active lists spill. Only the
# first plot is far enough south to be under them, and the rest touch their northern edge.
shapes 'i, 0, 3 * n - i, 9' > works
shapes 'n + i, 9 - (i == 0), n + i + 1, 10' > parcels
check 500000

# Roads from south to north, between plots that are just as long.
shapes '2 * i, i, 2 * i + 1, 2 * n' > works
shapes '2 * i + 1, i, 2 * i + 2, 2 * n' > parcels
check 0
"$PROGRAM" parcels works --memory 1G > found
test ! -s found

# Everything has the same western and eastern edges.
shapes '0, i, 9, i + 1' > works
cp works parcels
check 500000

# Tall plots, each of which overlaps one road. Bands are no help here, so the parallel join sweeps
# each strip alone. Each side has a canal too, which stays in memory and crosses one in a hundred.
shapes '4 * i, i % 1000, 4 * i + 2, 2000' > works
shapes '4 * i + 1, i % 1000, 4 * i + 3, 2000' > parcels
echo '500000 0 9 2000000 10' >> works
echo '500000 0 9 2000000 10' >> parcels
awk 'BEGIN {
  for (i = 0; i <= 500000; i++) {
    print i, i
    if (i < 500000 && i % 1000 < 10) { print i, 500000; print 500000, i }
  }
}' | sort > expected
"$PROGRAM" parcels works --memory 8M --temp . --stats > found 2> stats
sort found | cmp - expected
test "$(counted 'temporary bytes')" -lt 20000000
