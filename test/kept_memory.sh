#!/bin/sh
# Checks that the built program, $PROGRAM, keeps to --memory and 4 MB more where one phase fills the
# memory, and the runtime still has the blocks of the phase before.
set -eu

if ! /usr/bin/time -f %M -o peak true 2> /dev/null; then
  echo "GNU time isn't installed" > "$SKIP_FILE"
  exit 0
fi

# Joins the two files in $1 megabytes, and checks the peak and that there are $3 pairs.
run() {
  /usr/bin/time -f %M -o peak "$PROGRAM" parcels works --memory "$1M" --temp . > found
  test "$(wc -l < found)" -eq "$3"
  test "$(cat peak)" -le $((($1 + 4) * 1024)) || { echo "$2: $(cat peak) KB in $1M"; exit 1; }
}

# Eleven crowded towns fill the lanes' buffers, and then a twelfth is swept alone.
awk 'BEGIN {
  for (town = 0; town < 12; town++) {
    x = town * 1.5e8
    print town, x, 0, x + 1, 1 > "works"
    for (i = 0; i < (town ? 420000 : 520000); i++) print n++, x + i, 0, x + i + 1, 1000 > "parcels"
  }
}'
run 64 towns 12

# Wide shapes fill the general join's disk buffers, and then the index of a strip that just fits.
awk 'BEGIN {
  srand(1)
  for (i = 0; i < 16e6; i++) {
    a = int(rand() * 1e9); b = int(rand() * 1e9)
    print i, (a < b ? a : b), i % 1000, (a < b ? b : a), 2000
  }
}' > parcels
awk 'BEGIN { for (i = 0; i < 1e4; i++) print i, i * 1e5, 3000, i * 1e5 + 9, 3009 }' > works
run 65 'wide shapes' 0

# Under a cap, a run with nothing to do takes nearly all of the 4 MB. So an ordinary map may add only
# --memory to that, even where the parallel join gives up and the disk buffers take half.
echo '7 5 5 15 6' > works
for try in 1 2 3 4 5; do /usr/bin/time -f %M -a -o idle "$PROGRAM" works works --memory 2M > found; done
awk 'BEGIN {
  for (i = 0; i < 3e6; i++) { x = i % 2000 * 10; y = int(i / 2000) * 10; print i, x, y, x + 10, y + 10 }
}' > parcels
run 2 plots 2
added=$(($(cat peak) - $(sort -n idle | tail -n 1)))
test $added -le 2048 || { echo "plots: $added KB more than with nothing to do, in 2M"; exit 1; }
