#!/bin/sh
# Checks that the built program, $PROGRAM, reserves few enough addresses for a cap of twice --memory
# and 200 MB. It sets no cap, since what the runtime reserves for itself depends on the machine. It
# measures what a run on one core adds to that.
set -eu
export STET_CORES=1

if ! grep -qs VmPeak /proc/self/status; then
  echo "the system doesn't give a process's peak of addresses" > "$SKIP_FILE"
  exit 0
fi

# Runs the program, and sets $peak to the most kilobytes that it was seen to reserve.
measure() {
  "$PROGRAM" "$@" --temp . > found &
  pid=$!
  while line=$(grep -s VmPeak /proc/$pid/status); do
    set -- $line
    peak=$2
  done

  wait $pid
}

# Under a cap, the runtime takes about this much of the 200 MB.
runtime_mb=64

echo '7 5 5 15 6' > works
mkfifo pipe
{ sleep 1; echo; } > pipe &
measure pipe works --memory 1M
idle=$peak

# Runs in $1 megabytes with the arguments after $2, which is the sorted output as one line.
check() {
  memory=$1 expected=$2
  shift 2
  measure "$@" --memory "${memory}M"
  test "$(LC_ALL=C sort found | paste -s -d ' ')" = "$expected"
  needed=$(((peak - idle) / 1024 + runtime_mb))
  test $needed -le $((2 * memory + 200)) || { echo "$*: $needed MB in ${memory}M"; exit 1; }
}

plots() {
  awk -v n="$1" 'BEGIN {
    for (i = 0; i < n; i++) { x = i % 2000 * 10; y = int(i / 2000) * 10; print i, x, y, x + 10, y + 10 }
  }'
}

plots 1200000 > parcels
check 256 '0 7 1 7' parcels works
