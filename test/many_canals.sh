#!/bin/sh
# Checks that the built program, $PROGRAM, does at most a few times as much work from files as the
# general join does from a pipe, on a map with nearly as many canals as may stay in memory.
set -eu
. "$(dirname "$0")/helpers.sh"
skip_without_gnu_time

# Most parcels are small, but every strip has some tall ones, so its bands are no help. The canals
# run between the rows of parcels, and only the first of each thousand is wide enough to reach one.
awk 'BEGIN {
  srand(1)
  for (i = 0; i < 5e6; i++) {
    x = int(rand() * 1e7); y = 1e6 + i % 1e6 * 4
    if (i % 1000 == 1) print i, x, 0, x + 1, 1e6; else print i, x, y, x + 9, y + 1
  }
}' > parcels
awk 'BEGIN {
  for (i = 0; i < 9e5; i++) print i, 0, 1e6 + 4 * i + (i % 1000 > 0), 2e7, 1e6 + 4 * i + 3
}' > works

# Joins the works with the parcels from $1, and prints the processor's seconds.
seconds() {
  timed_run $((600 * 1024)) "$1" works --temp .
  test "$(sort -u found | wc -l)" -eq 4500
  test "$(wc -l < found)" -eq 4500
  used 'cpu seconds'
}

general=$(cat parcels | seconds /dev/stdin)
parallel=$(seconds parcels)
echo "$parallel s from files, and $general s from a pipe"

# It's about 2.5 times as much, since strips that are swept alone each index the canals.
awk "BEGIN { exit !($parallel <= 5 * $general) }"
