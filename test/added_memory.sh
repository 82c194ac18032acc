#!/bin/sh
# Checks that the built program, $PROGRAM, takes at most --memory more for an ordinary map than it does
# with nothing to do. Under a cap, a run with nothing to do takes nearly all of the other 4 MB.
set -eu
. "$(dirname "$0")/helpers.sh"
skip_without_gnu_time

echo '7 5 5 15 6' > works
for try in 1 2 3 4 5; do
  timed_run 2048 works works
  used peak >> idle
done

# In 2M the parallel join gives up on this map, and the disk buffers take half.
plots 3000000 2000 > parcels
timed_run 2048 parcels works --temp .
test "$(wc -l < found)" -eq 2
check_peak 2048 plots
added=$(($(used peak) - $(sort -n idle | tail -n 1)))
test $added -le 2048 || { echo "plots: $added KB more than with nothing to do, in 2M"; exit 1; }
