#!/bin/sh
# Runs the built program, $PROGRAM, with --unmatched on more works than its memory can hold.
set -eu
. "$(dirname "$0")/helpers.sh"
export LC_ALL=C
skip_without_gnu_time

# Runs in $1 kilobytes with the other arguments, and checks the list and the peak. It does so without
# --stats and then with it, since only that finds every pair. Standard input is a pipe from $piped.
mkdir temp
piped=/dev/null
check() {
  kb=$1
  shift
  for option in '' --stats; do
    cat $piped | timed_run $kb "$@" --unmatched --temp temp $option 2> stats
    cmp found expected
    check_peak $kb "$* $option"
    test -z "$(ls -A temp)"
  done
}

# Plots cover a quarter of the map. The works are numbered by row, and one in a thousand is a canal.
# In 1M not even their marks fit, and in 128M everything does.
plots 90000 300 1 10 20 > parcels
awk 'function below(limit) { return int(rand() * limit) }
BEGIN {
  srand(1)
  for (i = 0; i < 500000; i++) {
    x = below(6000); y = below(6000)
    print i, x, y, x + below(i % 1000 ? 12 : 6000), y + below(12) > "rows"
  }
}'
"$PROGRAM" parcels rows > pairs
awk 'NR == FNR { has_pair[$2]; next } !($1 in has_pair)' pairs rows > unpaired

check_counts() {
  test "$(counted rectangles)" -eq 590000
  test "$(counted pairs)" -eq "$(wc -l < pairs)"
  test "$(counted unmatched)" -eq "$(wc -l < unpaired)"
}

# Gives the rows ids that repeat, and are in no order.
renumber() { awk '{ $1 = $1 * 7919 % 100003; print }' "$1"; }

renumber rows > works
renumber unpaired | cut -d ' ' -f 1 > expected
for kb in 1024 8192 131072; do
  check $kb parcels works
  check_counts
done

test "$(counted 'temporary bytes')" -eq 0
piped=works
check 1024 parcels /dev/stdin

# The same as CSV, where the ids have up to 64 bytes, aren't UTF-8, and have to be quoted.
with_awkward_ids() {
  renumber "$1" | awk 'BEGIN { padding = sprintf("%064d", 0) }
    { $1 = "\"\377\"\"" $1 substr(padding, 1, $1 % (63 - length($1))) "\""; print }'
}

with_awkward_ids parcels | as_csv > parcels.csv
with_awkward_ids rows | as_csv > works.csv
with_awkward_ids unpaired | as_csv | cut -d , -f 1 | sed '1s/id/work/' > expected
piped=works.csv
for kb in 1024 8192 131072; do
  check $kb parcels.csv /dev/stdin --csv
  check_counts
done

test "$(counted 'temporary bytes')" -eq 0

# Temporary files or output that can't be written aren't a success.
code=0
"$PROGRAM" parcels works --unmatched --memory 1M --temp missing > found 2> err || code=$?
test $code = 3
test ! -s found
if [ -e /dev/full ]; then
  code=0
  "$PROGRAM" parcels works --unmatched > /dev/full 2> err || code=$?
  test $code = 3
fi

# Each of 1,000 canals crosses each of 9,000 roads. The temporary files don't grow with those pairs.
awk 'BEGIN { for (i = 0; i < 9000; i++) print i, i, 0, i + 1, 1000 }' > parcels
awk 'BEGIN { for (i = 0; i <= 1000; i++) print i, 0, i, 9000, i + 1 }' > works
echo 1000 > expected
check 1024 parcels works
test "$(counted pairs)" -eq 9000000
test "$(counted 'temporary bytes')" -lt $((10001 * 120))

# Wide shapes make the largest index: first for a map that only just fits, and then for full strips,
# while the runtime still has the disk buffers.
wide_shapes 1000 10000000 1000 > parcels
piped=parcels
for kb in 2077 33230; do
  for times in 1 10; do
    count=$((kb * 8 * times - 1000))
    wide_shapes $count 0 $count > works
    cut -d ' ' -f 1 works > expected
    check $kb /dev/stdin works
    if [ $times = 1 ]; then test "$(counted 'temporary bytes')" -eq 0; fi
  done
done
