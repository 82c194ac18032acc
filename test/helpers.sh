# What the scripts here and in slow/ share. It has no #! line, so it isn't run as a test.

skip_without_gnu_time() {
  if ! /usr/bin/time -f %M -o used true 2> /dev/null; then
    echo "GNU time isn't installed" > "$SKIP_FILE"
    exit 0
  fi
}

# Runs $PROGRAM with a --memory of $1 kilobytes and the other arguments. Its output goes to `found`.
timed_run() {
  timed_kb=$1
  shift
  /usr/bin/time -f 'peak: %M\nseconds: %e\ncpu seconds: %U' -o used \
    "$PROGRAM" "$@" --memory "${timed_kb}K" > found
}

# Prints what the last timed run took: its `peak` in kilobytes, its `seconds` or its `cpu seconds`.
used() { sed -n "s/^$1: //p" used; }

# Fails if the last timed run took over $1 kilobytes and 4 MB more. $2 names that run.
check_peak() {
  test "$(used peak)" -le $(($1 + 4096)) || { echo "$2: $(used peak) KB in $1K"; return 1; }
}

# Prints the count named $1, from a run whose --stats went to the file `stats`.
counted() { sed -n "s/^$1: //p" stats; }

# Prints $1 square plots, in rows of $2. A step of $3 from one id to the next scrambles their order.
# Each is $4 across and $5 from the start of the next, and by default they tile the map at 10.
plots() {
  awk -v n="$1" -v per_row="$2" -v step="${3-1}" -v size="${4-10}" -v spacing="${5-10}" 'BEGIN {
    for (i = 0; i < n; i++) {
      id = i * step % n; x = id % per_row * spacing; y = int(id / per_row) * spacing
      print id, x, y, x + size, y + size
    }
  }'
}

# Prints $1 rectangles of random widths from the row $2 up, with the seed $3. The sweep line crosses
# them all at once, which is the most for the active lists or the index to hold.
wide_shapes() {
  awk -v n="$1" -v south="$2" -v seed="$3" 'BEGIN {
    srand(seed)
    for (i = 0; i < n; i++) {
      a = int(rand() * 1e9); b = int(rand() * 1e9)
      print i, (a < b ? a : b), south + i, (a < b ? b : a), south + n
    }
  }'
}

# Turns plain rows on standard input into CSV.
as_csv() {
  echo id,west,south,east,north
  tr ' ' ,
}

# The same, with each id padded to 64 bytes.
as_csv_with_longest_ids() { awk '{ $1 = sprintf("%064d", $1); print }' | as_csv; }
