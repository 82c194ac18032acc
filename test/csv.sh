#!/bin/sh
# Runs the built program, $PROGRAM, on CSV maps whose ids alone are many times its memory.
set -eu
. "$(dirname "$0")/helpers.sh"
export LC_ALL=C
skip_without_gnu_time

# Joins the parcels from $2 with the works in $1 megabytes, and checks the peak.
mkdir temp
run() {
  timed_run $(($1 * 1024)) "$2" works --csv --temp temp --stats 2> stats
  check_peak $(($1 * 1024)) "$2"
  test "$(head -n 1 found)" = parcel,work
  test -z "$(ls -A temp)"
}

check_pairs() {
  tail -n +2 found | sort | cmp - expected
  test "$(counted pairs)" -eq "$(wc -l < expected)"
}

# Plots of 2.5 by 2.5 tile the map, in scrambled order, and each work crosses a known range of them.
# The ids have every length up to 64 bytes. Some aren't UTF-8, and some have to be quoted.
awk -v n=500 'function name(number,  id) {
  id = substr(number "\377 " padding, 1, length(number) + number % (65 - length(number)))
  if (number % 7 || length(id) > 62) return id
  return "\"" id ",\"\"\""
}
BEGIN {
  padding = sprintf("%064d", 0)
  print "id,west,south,east,north" > "parcels"
  for (i = 0; i < n * n; i++) {
    plot = (i * 7919) % (n * n); x = plot % n * 2.5; y = int(plot / n) * 2.5
    printf "%s,%.1f,%.1f,%.1f,%.1f\n", name(plot), x, y, x + 2.5, y + 2.5 > "parcels"
  }

  srand(1)
  print "west,east,south,north,id" > "works"
  for (work = 0; work < 2000; work++) {
    lane = int(rand() * n); from = int(rand() * n); to = from + 1 + int(rand() * (n - from))
    along = sprintf("%.3f,%.3f", from * 2.5, to * 2.5)
    across = sprintf("%.9f,%.2f", lane * 2.5, lane * 2.5 + 2.5)
    print (work % 2 ? along "," across : across "," along) "," name(work) > "works"
    for (i = from; i < to; i++) print name(work % 2 ? lane * n + i : i * n + lane) "," name(work)
  }
}' | sort > expected

# In 32M the ids fit and the map does not, and in 50M both do.
for memory in 1 2 8 32 50; do
  run $memory parcels
  check_pairs
done

test "$(counted 'temporary bytes')" -eq 0
cat parcels | run 1 /dev/stdin
check_pairs

# A bad row near the end is reported by its number, and not even the heading is printed.
code=0
{ cat parcels; echo 'A,1,2,3'; } | "$PROGRAM" /dev/stdin works --csv --memory 1M --temp temp \
  > found 2> err || code=$?
test $code = 1
test ! -s found
grep -q 'stdin:250002: expected 5 fields' err

# Output that can't be written isn't a success.
if [ -e /dev/full ]; then
  code=0
  "$PROGRAM" parcels works --csv > /dev/full 2> err || code=$?
  test $code = 3
fi

# Prints $1 rows with the longest ids, whose edges are expressions in their number, i.
rows() {
  awk -v n="$1" "BEGIN {
    srand(n)
    for (i = 0; i < n; i++) { a = int(rand() * 1e8); print i, $2 }
  }" | as_csv_with_longest_ids
}

# Each of 200 canals crosses each of 6,000 roads. The temporary files don't grow with those pairs.
rows 6000 'i, 0, i + 1, 200' > parcels
rows 200 '0, i, 6000, i + 1' > works
run 1 parcels
test "$(counted pairs)" -eq 1200000
test "$(counted 'temporary bytes')" -lt $((6200 * (120 + 64)))
test "$(counted 'temporary bytes')" -ge $((6200 * (40 + 64)))

# The sweep line crosses all these parcels at once, which is the most for the active lists or the
# index to hold. One work overlaps them all, so the batches of pairs are full too.
for memory in 1 3 16 64; do
  for times in 1 4; do
    count=$((memory * 1048576 / 208 * times - 1))
    rows $count 'a, i, a + 1 + int(rand() * 1e8), n' > parcels
    rows 1 '0, 0, 999999999, 999999999' > works
    cat parcels | run $memory /dev/stdin
    test "$(counted pairs)" -eq $count
  done
done
