#!/bin/sh
# Checks that the built program, $PROGRAM, keeps to --memory and 4 MB more where one phase fills the
# memory, and the runtime still has the blocks of the phase before.
set -eu
. "$(dirname "$0")/helpers.sh"
skip_without_gnu_time

# Joins the two files in $1 megabytes, and checks the peak and that there are $3 pairs.
run() {
  timed_run $(($1 * 1024)) parcels works --temp .
  test "$(wc -l < found)" -eq "$3"
  check_peak $(($1 * 1024)) "$2"
}

# Eleven crowded towns fill the lanes' buffers, and then a twelfth is swept alone.
awk 'BEGIN {
  for (town = 0; town < 12; town++) {
    x = town * 1.5e8
    print town, x, 0, x + 1, 1 > "works"
    for (i = 0; i < (town ? 420000 : 520000); i++) print n++, x + i, 0, x + i + 1, 1000 > "parcels"
  }
}'
run 64 towns 12

# Wide shapes fill the general join's disk buffers, and then the index of a strip that just fits.
awk 'BEGIN {
  srand(1)
  for (i = 0; i < 16e6; i++) {
    a = int(rand() * 1e9); b = int(rand() * 1e9)
    print i, (a < b ? a : b), i % 1000, (a < b ? b : a), 2000
  }
}' > parcels
awk 'BEGIN { for (i = 0; i < 1e4; i++) print i, i * 1e5, 3000, i * 1e5 + 9, 3009 }' > works
run 65 'wide shapes' 0
