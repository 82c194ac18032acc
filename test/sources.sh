#!/bin/sh
# Runs the built program, $PROGRAM, on real pipes and links, and on files that others are using.
set -eu

printf '1 0 0 10 10\n2 10 0 20 10\n3 0 10 10 20\n' > parcels
printf '100 -5 4 25 6\n200 20 0 30 20\n' > works

# Runs the program on the two files, and checks that it prints no pairs and gives the reason $3.
# $4 is an option, if any.
refuses() {
  code=0
  timeout 60 "$PROGRAM" "$1" "$2" ${4-} > found 2> err || code=$?
  test $code = 2 || { echo "$1 $2: exit code $code"; exit 1; }
  test ! -s found
  grep -q "$3" err
}

# A new export has begun by emptying the works, while the parcels are still being read.
cp works exported
mkfifo slow
{ cat parcels; : > exported; } > slow &
refuses slow exported 'exported: .*changed'
wait

# A pipe can be read only once, so the works would come out empty.
cat parcels | refuses /dev/stdin /dev/stdin 'same pipe'

# So it is by any two names.
for first in /dev/stdin /dev/fd/0 /dev/fd/3; do
  for second in /dev/stdin /dev/fd/0 /dev/fd/3; do
    cat parcels | refuses $first $second 'same pipe' 3<&0
  done
done

ln -s slow alias
for second in slow ./slow alias; do refuses slow $second 'same pipe'; done

# Every other way to give the parcels as both sides finds that each overlaps itself.
printf '1 1\n2 2\n3 3\n' > expected
ln -s parcels link
for first in parcels link /dev/fd/3 /dev/fd/4; do
  for second in parcels link /dev/fd/3 /dev/stdin; do
    cat parcels | { cat parcels | "$PROGRAM" $first $second 3< parcels > found; } 4<&0
    sort found | cmp - expected
  done
done

# CSV may come from a pipe too.
printf 'id,west,south,east,north\n#12 Église ,0,0,10,10\n"B",10,0,20,10\n' > parcels.csv
printf '"ref","x0","y0","x1","y1"\n"Main, 12"" bore","2.5","+5","2.5","5"\n' \
  | "$PROGRAM" parcels.csv /dev/stdin --csv --work-columns ref,x0,y0,x1,y1 > found
printf 'parcel,work\n#12 Église ,"Main, 12"" bore"\n' | cmp - found

cat parcels.csv | refuses /dev/stdin /dev/stdin 'same pipe' --csv

cp parcels.csv exported
{ cat parcels.csv; : > exported; } > slow &
refuses slow exported 'exported: .*changed' --csv
wait

# The same goes for --unmatched.
echo '# none yet' > empty
printf '9223372036854775807 0 30 1 31\n0 0 10 1 11\n5 0 20 1 21\n' \
  | "$PROGRAM" empty /dev/stdin --unmatched --memory 1M > found
printf '9223372036854775807\n0\n5\n' | cmp - found

cat parcels | refuses /dev/stdin /dev/stdin 'same pipe' --unmatched

# No source that gives no bytes is taken for an empty set, whichever join the other side calls for.
# Standard input is a pipe whose writer has died.
: > nothing
awk 'BEGIN { for (i = 0; i < 50000; i++) print i, i, 0, i + 1, 1 }' > many
for source in nothing /dev/null /dev/stdin slow; do
  for files in "$source works" "parcels $source" "$source many" "many $source"; do
    for option in '' --unmatched; do
      if [ $source = slow ]; then : > slow & fi
      code=0
      true | "$PROGRAM" $files $option --memory 2M --temp . > found 2> err || code=$?
      test $code = 1 || { echo "$files $option: exit code $code"; exit 1; }
      test ! -s found
      grep -q "$source:1: it's empty" err
      wait
    done
  done
done

# A blank line is enough.
echo | "$PROGRAM" parcels /dev/stdin --unmatched > found
test ! -s found

# A small map from a pipe runs in any --memory, however large.
printf '9 0 10 30 20\n7 5 5 15 6\n8 30 0 40 10\n' > works
printf '0 0 0 10 10\n1 10 0 20 10\n2 20 0 30 10\n' |
  "$PROGRAM" /dev/stdin works --unmatched --memory 64G > found
printf '9\n8\n' | cmp - found
