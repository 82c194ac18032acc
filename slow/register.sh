#!/bin/sh
# Times the built program, $PROGRAM, on a country's register, and checks the parallel join against
# the general one, and the peak against --memory and 4 MB more. Then it does the same as CSV, and
# with --unmatched. It takes about ten minutes, and 10 GB in the current folder.
set -eu
. "$(dirname "$0")/../test/helpers.sh"

# 30 million parcels of 40 m tile the map in scrambled order, and reach into their neighbors. Half of
# the works are in 200 towns, and 3,000 are canals and roads.
awk -v n=5477 'function below(limit) { return int(rand() * limit) }
function emit(file, id, x, y, width, height) {
  printf "%d %d %d %d %d\n", id, 3e8 + x, 3e8 + y, 3e8 + x + width, 3e8 + y + height > file
}
BEGIN {
  srand(1); size = n * 40000
  for (i = 0; i < n * n; i++) {
    plot = (i * 15485863) % (n * n); x = plot % n * 40000; y = int(plot / n) * 40000
    emit("parcels", 1e7 + plot, x - below(3000), y - below(3000), 43000, 43000)
  }

  for (town = 0; town < 200; town++) { town_x[town] = below(size); town_y[town] = below(size) }
  for (i = 0; i < 2e6; i++) {
    town = below(200); x = below(size); y = below(size)
    if (i % 2) { x = town_x[town] + below(2e6); y = town_y[town] + below(2e6) }
    emit("works", i, x, y, below(60000), below(60000))
  }

  for (; i < 2003000; i++) {
    long = below(size); from = below(size - long)
    if (i % 2) emit("works", i, from, below(size), long, 15000)
    else emit("works", i, below(size), from, 15000, long)
  }
}'

# Runs in $1 megabytes with the other arguments, prints what that took, and checks the peak.
run() {
  kb=$(($1 * 1024))
  shift
  rm -f found
  timed_run $kb "$@" --temp .
  echo "$* --memory $((kb / 1024))M: $(used seconds) s, $(used peak) KB"
  check_peak $kb "$*"
}

took_under_a_minute() { test "$(used seconds | cut -d . -f 1)" -lt 60; }

# A pipe always takes the general join.
export LC_ALL=C
cat parcels | "$PROGRAM" /dev/stdin works --temp . > found
sort found > expected

# From 6M down, the parallel join gives up.
for memory in 256 16 6 4 3 2; do
  run $memory parcels works --stats
  sort found | cmp - expected
done

# The same map as an export, in meters, with $2 before each id.
as_export() {
  awk -v prefix="$2" 'BEGIN { print "id,address,west,south,east,north" } {
    printf "%s%s,\"%d, Mill Lane\",", prefix, $1, NR % 200
    printf "%.3f,%.3f,%.3f,%.3f\n", $2 / 1000, $3 / 1000, $4 / 1000, $5 / 1000
  }' "$1"
}

# Joins the parcels from $2 with works.csv in $1 megabytes.
check_csv() {
  run "$1" "$2" works.csv --csv --stats
  tail -n +2 found | sed 's|^NK0*||; s|,27/FUL/| |' | sort | cmp - expected
}

as_export works 27/FUL/ > works.csv
as_export parcels NK > parcels.csv
check_csv 256 parcels.csv
took_under_a_minute
check_csv 16 parcels.csv

# Ids of 64 bytes, from a pipe, in the least memory.
sed "s/^NK/NK$(printf %054d 0)/" parcels.csv | check_csv 1 /dev/stdin

# Lists the unmatched works in $1 megabytes, with the other arguments.
awk 'NR == FNR { has_pair[$2]; next } !($1 in has_pair) { print $1 }' expected works > unpaired
check_unmatched() {
  run "$@" --unmatched
  sed '/^work$/d; s|^27/FUL/||' found | cmp - unpaired
}

check_unmatched 256 parcels works
took_under_a_minute
check_unmatched 256 parcels.csv works.csv --csv
took_under_a_minute
check_unmatched 1 parcels works

# Large works make billions of pairs: canals that run diagonally, and corners wrongly entered as 0 0.
awk 'NR > 2e6 { w = $4 - $2; h = $5 - $3; d = int((w > h ? w : h) * 0.707)
  $4 = $2 + d; $5 = $3 + d } 1' works > diagonal
check_unmatched 256 parcels diagonal
took_under_a_minute

# Each zeroed work reaches across the register, so it's no longer listed.
awk 'NR % 200 == 0 { $2 = 0; $3 = 0 } 1' works > zeroed
awk '($1 + 1) % 200' unpaired > found
mv found unpaired
check_unmatched 256 parcels zeroed
took_under_a_minute
