#!/bin/sh
# Checks that the time which the built program, $PROGRAM, takes for --unmatched doesn't grow with
# the pairs.
set -eu

# A million plots, under 20,000 works that each cover them all.
awk 'BEGIN {
  for (i = 0; i < 1e6; i++) { x = i % 1000 * 10; y = int(i / 1000) * 10; print i, x, y, x + 10, y + 10 }
}' > parcels
awk 'BEGIN { for (i = 0; i < 2e4; i++) print i, 0, 0, 10000, 10000 }' > works
timeout 30 "$PROGRAM" parcels works --unmatched > found || { echo "covers: exit code $?"; exit 1; }
test ! -s found
