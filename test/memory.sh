#!/bin/sh
# Checks that the built program, $PROGRAM, stays within --memory, give or take 4 MB for itself.
set -eu

if ! /usr/bin/time -f %M -o peak true 2> /dev/null; then
  echo "GNU time isn't installed" > "$SKIP_FILE"
  exit 0
fi

# Prints rectangles of random widths, which the sweep line crosses all at once. That's the most for
# the active lists or the index to hold. The two sets are apart, so there are no pairs to wait for.
shapes() {
  awk -v n="$1" -v south="$2" 'BEGIN {
    srand(south)
    for (i = 0; i < n; i++) {
      a = int(rand() * 1e9); b = int(rand() * 1e9)
      print i, (a < b ? a : b), south + i, (a < b ? b : a), south + n
    }
  }'
}

# Takes the number of parcels, the number of works and the memory in megabytes.
check() {
  shapes "$1" 0 > parcels
  shapes "$2" 10000000 > works
  /usr/bin/time -f %M -o peak "$PROGRAM" parcels works --memory "$3M" --temp . > found
  test ! -s found
  test "$(cat peak)" -le $((($3 + 4) * 1024)) || { echo "$(cat peak) KB in $3M"; exit 1; }
}

check 262145 262143 64  # just fits
check 1000000 1000000 40
check 1000000 1000000 1

# Small plots take the parallel join, which stores each in under 20 bytes.
awk 'BEGIN {
  for (i = 0; i < 4000000; i++) {
    id = (i * 7919) % 4000000; x = id % 2000 * 10; y = int(id / 2000) * 10
    print id, x, y, x + 11, y + 11
  }
}' > parcels
echo '1 5 5 6 6' > works
/usr/bin/time -f %M -o peak "$PROGRAM" parcels works --memory 16M --temp . --stats > found 2> stats
test "$(cat found)" = '0 1'
test "$(sed -n 's/^temporary bytes: //p' stats)" -lt 80000000
test "$(cat peak)" -le $(((16 + 4) * 1024)) || { echo "$(cat peak) KB in lanes"; exit 1; }
