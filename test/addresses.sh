#!/bin/sh
# Checks that the built program, $PROGRAM, reserves few enough addresses for a cap of twice --memory
# and 200 MB. It sets no cap, since what the runtime reserves for itself depends on the machine. It
# measures what a run on one core adds to that.
set -eu
. "$(dirname "$0")/helpers.sh"
export STET_CORES=1

if ! grep -qs VmPeak /proc/self/status; then
  echo "the system doesn't give a process's peak of addresses" > "$SKIP_FILE"
  exit 0
fi

# Runs the program, and sets $peak to the most kilobytes that it was seen to reserve. Standard input
# is a pipe of parcels. A run that ends before it's seen is made again.
measure() {
  seen=
  while [ -z "$seen" ]; do
    cat parcels | "$PROGRAM" "$@" --temp . > found &
    pid=$!
    while line=$(grep -s VmPeak /proc/$pid/status); do seen=$line; done
    wait $pid
  done

  peak=$(echo "$seen" | tr -dc 0-9)
}

# Under a cap, the runtime takes about this much of the 200 MB.
runtime_mb=64

echo '7 5 5 15 6' > works
echo > parcels
mkfifo pipe
{ sleep 1; echo; } > pipe &
measure pipe works --memory 1M
idle=$peak

# Runs in $1 megabytes with the arguments after $2, which is the sorted output as one line.
check() {
  memory=$1 expected=$2
  shift 2
  measure "$@" --memory "${memory}M"
  test "$(LC_ALL=C sort found | paste -s -d ' ')" = "$expected"
  needed=$(((peak - idle) / 1024 + runtime_mb))
  test $needed -le $((2 * memory + 200)) || echo "$*: $needed MB in ${memory}M" >> over
}

# Tries each way to run on $2 plots in $1 megabytes.
check_all() {
  plots "$2" 2000 > parcels
  as_csv < parcels > parcels.csv
  check "$1" '0 7 1 7' parcels works
  check "$1" '' parcels works --unmatched
  check "$1" '0,7 1,7 parcel,work' parcels.csv works.csv --csv
  check "$1" work parcels.csv works.csv --csv --unmatched
  check "$1" '0 7 1 7' /dev/stdin works
}

as_csv < works > works.csv
check_all 256 1200000

# Maps that just fit as CSV, that just fit as plain files, and that don't fit.
for megabytes in 1 2 16 100; do
  for each in 5000 8000 20000; do check_all $megabytes $((megabytes * each)); done
done

test ! -e over || { cat over; exit 1; }
