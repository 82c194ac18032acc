#!/bin/sh
# Checks that the time which the built program, $PROGRAM, takes for --unmatched doesn't grow with
# the pairs.
set -eu
. "$(dirname "$0")/helpers.sh"

# A million plots, under 20,000 works that each cover them all.
plots 1000000 1000 > parcels
awk 'BEGIN { for (i = 0; i < 2e4; i++) print i, 0, 0, 10000, 10000 }' > works
timeout 30 "$PROGRAM" parcels works --unmatched > found || { echo "covers: exit code $?"; exit 1; }
test ! -s found

# Prints 150,000 rectangles of the kind $1, whose edges are in $2, on a map a million across.
shapes() {
  awk "BEGIN {
    srand(${#2}); n = 1e6
    for (i = 0; i < 150000; i++) { x = int(rand() * n); y = int(rand() * n); print i, $2 }
  }" > "$1"
  as_csv < "$1" > "$1.csv"
}

shapes plots 'x, y, x + 900, y + 900'
shapes piled '0, 0, n / 2, n / 2'
shapes zeroed '0, 0, x, y'
shapes diagonal 'x, y, x + n / 4, y + n / 4'
shapes canals 'x - n / 2, y, x + n / 2, y + 1'
shapes roads 'x, y - n / 2, x + 1, y + n / 2'

# Most of these have billions of pairs, and each should take well under a second. The map fits in
# 256M, is cut once in 16M, and is cut several times in 1M.
list() {
  timeout 15 "$PROGRAM" "$@" --unmatched --temp . || { echo "$*: exit code $?" >&2; exit 1; }
}

kinds='plots piled zeroed diagonal canals roads'
for parcels in $kinds; do
  for works in $kinds; do
    list $parcels $works > expected
    cat $parcels | list /dev/stdin $works --memory 1M > found
    cmp found expected
    cat $works.csv | list $parcels.csv /dev/stdin --csv --memory 16M > found
    tail -n +2 found | cmp - expected
  done
done
