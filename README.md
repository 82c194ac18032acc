# overlaps

`overlaps` tells a land registry which parcels may be affected by proposed works, so that costly exact checks
are only needed for those. You give it a file of parcels and a file of works, each with its bounding rectangle,
and it lists every parcel and work that overlap. The files may be far larger than memory.

## A first run

Run these commands in this folder. They build the program, and try it on three parcels and two works.

    stet build -o tmp/overlaps

    printf '1 0 0 10 10\n2 10 0 20 10\n3 0 10 10 20\n' > tmp/parcels
    printf '100 -5 4 25 6\n200 20 0 30 20\n' > tmp/works
    tmp/overlaps tmp/parcels tmp/works

Each line of the output has a parcel's id and then a work's, and the lines are in no particular order.

    1 100
    2 100

Work 100 is a road that crosses parcels 1 and 2. Work 200 only shares an edge with parcel 2, which doesn't count.

Each line of a file is `ID WEST SOUTH EAST NORTH`, with spaces or tabs between them, and the lines may be in any
order. An id is a whole number from 0 to 2^63 - 1. Coordinates are whole numbers of up to 18 digits, in any
unit, such as millimeters. Blank lines and lines that begin with `#` are skipped. Either file may be a pipe,
such as /dev/stdin. A line may have up to 4,096 bytes with its ending, here and in CSV.

| Option | What it does |
|-|-|
| `--csv` | It reads both files as CSV, and prints CSV. |
| `--parcel-columns NAMES`, `--work-columns NAMES` | With `--csv`, these give that file's names for `id,west,south,east,north`, in that order. |
| `--unmatched` | It prints the works that overlap no parcel, in place of the pairs. |
| `--memory SIZE` | It sets how much memory to work in, from `1M` up. The default is `256M`. |
| `--temp FOLDER` | It says where temporary files go. The default is `$TMPDIR`, or else /tmp. Choose a real disk if that's in memory. |
| `--stats` | It prints the numbers of rectangles, pairs, subdivided strips and temporary bytes on standard error. |

NOTES.md has the finer rules, such as how points and lines are judged.

## CSV files

With `--csv`, the program reads a register's export as it comes, with its own ids and with decimals.

    printf 'Title_No,Address,XMin,XMax,YMin,YMax\nNK123456,"1, Mill Lane",0.25,10.5,0,20\n' > tmp/parcels.csv
    printf 'id,west,south,east,north\n27/00042/FUL,-5,4.75,10.50,6\n' > tmp/works.csv
    tmp/overlaps tmp/parcels.csv tmp/works.csv --csv --parcel-columns title_no,xmin,ymin,xmax,ymax

That prints the heading `parcel,work`, and then `NK123456,27/00042/FUL`.

- Each file begins with a heading. The five columns are found by name, in any order and ignoring ASCII case,
  and other columns are ignored.
- A row is one line, and even the last line has to end with a line break. A field in quotes may hold commas,
  and `""` for a quote.
- An id is any 1 to 64 bytes. It's printed as it is, or in quotes if it has a comma or a quote.
- A coordinate has an optional sign and one to nine digits, and may go on with a point and one to nine more.
  It's never rounded, so `10.5` and `10.50` are the same edge.

## Works that overlap no parcel

    tmp/overlaps tmp/parcels tmp/works --unmatched

That prints `200`. Each such work gets a line with its id, in the order of the works file. Rows that share
an id are each judged alone. With `--csv` the heading `work` comes first, and `--stats` adds the line
`unmatched: N`. The exit code is 0 whether or not any are listed.

The time doesn't grow with the number of pairs, however large the shapes are, unless you give `--stats`.
That finds every pair in order to count it, which takes minutes if there are billions. The list is the same.

## Knowing that the list is complete

Only exit code 0 means that the list is complete. Both files are read to their ends before anything is printed,
so bad input prints no list at all.

| Exit code | What went wrong |
|-|-|
| 1 | A line is malformed. The message gives its file and its number. |
| 2 | An option is bad, a line is too long, or a file is unreadable or changed during the run. |
| 3 | The temporary files or the output failed. |
| 102 | Memory ran out, as it can under a cap that's too low. |
| 141 | Whoever was reading the output went away. There's no message. |

A file or a pipe with no bytes at all is malformed, since that's what a failed export leaves. To give an
empty set, write a comment or a blank line, as `echo '# none today'` does, or in CSV just the heading.

Two kinds of damage can pass unnoticed, with exit code 0.
- **The input was cut short.** A pipe's writer may die after its first byte, or a file may have lost its end
  before the run. `--stats` gives a count to check: `rectangles` should be the two files' rows added together.
- **A file was rewritten during the run, with its size and time kept,** as `touch -r` or `cp -p` can do. A file
  only counts as changed if its size or its modification time has, or if its name leads to another file. The
  list may then be for either version of the file, or a mix of the two.

## Memory, disk and time

The program takes at most `--memory` and 4 MB more, with one exception under a cap, as below. A map that doesn't fit
in `--memory` is cut into strips, which wait in temporary files. The program chooses between two methods, which
find the same pairs.

**The parallel join** is much the faster, and uses up to 8 cores. It's tried first when you ask for the pairs in
a map that doesn't fit, and it has these limits.
- It needs plain, regular files, at least `2M` of memory, and a map up to about 3.8 billion units across.
- Every strip has to fit in memory.
- So do the long rectangles, and there's room for about 1,600 of those in each megabyte. A rectangle is long if it
  spans a strip, or can't be stored in 16 bytes. The longer the ids, the smaller it has to be for that. With
  8-digit ids on a map of 200 km in millimeters, it can be 4 km.

**The general join** takes everything else, on one core. That includes pipes, `--csv`, `--unmatched` and any map
that fits in memory.

In the parallel join, the temporary files take about 16 bytes for a rectangle, or 32 if it's in two strips. In
the general join they take about 40 for a small one and at most about 112 for a long one, plus a partly filled
block for each part of the map that's waiting. CSV adds each id's bytes, once. `--unmatched` keeps only the works'
ids, at 8 bytes for a plain one, and adds a byte and a bit to each.

If a CSV map's ids don't fit in memory, each batch of pairs may read all of them back from a temporary file.
That's quick while the system can cache that file. If it can't, more `--memory` helps.

These figures are for 30 million parcels and 2 million works, which have 19 million pairs. The files take 1.6 GB,
or 2.3 GB as CSV, and were in the system's cache. All the times are from one machine, which has 4 cores with
AVX-512. slow/register.sh makes such a map.

| Run | Time | Memory | Temporary files |
|-|-|-|-|
| The default memory | 0.4 s | 17 MB | 0.56 GB |
| The default memory, on one core | 1.3 s | 7 MB | 0.56 GB |
| `--memory 16M` | 0.6 s | 17 MB | 0.56 GB |
| `--memory 4M`, where the parallel join gives up | 20 s | 6.3 MB | 1.4 GB |
| `--memory 1M` | 25 s | 4.4 MB | 1.4 GB |
| The parcels from a pipe | 11 s | 115 MB | 1.3 GB |
| `--csv` | 15 s | 172 MB | 1.6 GB |
| `--csv --memory 16M` | 28 s | 15 MB | 1.7 GB |
| `--csv --memory 1M`, with 64-byte ids from a pipe | 71 s | 4.4 MB | 3.3 GB |
| `--unmatched` | 8 s | 120 MB | 1.3 GB |
| `--unmatched`, with one work in 200 reaching to `0 0`, which makes 84 billion pairs | 10 s | 122 MB | 1.3 GB |
| `--unmatched --csv` | 12 s | 95 MB | 1.3 GB |
| `--unmatched --memory 1M` | 20 s | 4.8 MB | 1.5 GB |

### Under a cap

Under `ulimit -v` or `ulimit -d`, **twice `--memory` and 200 MB more** is enough, which is 712 MB by default.
That goes for any map, options and number of cores, from files or pipes. The output and the exit code are then
the same as without a cap. A cap counts addresses that are reserved and never used, which is why it has to be so
much more than `--memory`. The run may be slower, since it uses at most one core for each 160 MB of the cap.

Below that figure, a run may still finish. Otherwise it says `stopped: Memory` and exits with 102, perhaps after
it has printed part of the list. Then lower `--memory`, or raise the cap.

Real memory still keeps to `--memory` and 4 MB, with one limit. Under any cap, the program takes 1.3 MB more from
the start. With a `--memory` below `5M`, a very large map or one with many long shapes can go over by up to that
much, and the run carries on.

## What's proved

The proofs are about finding the answer. They start from the numbers that were read, and end at a record of the
pairs or works that were found. It's only tested that every row of both files gets that far, that a bad line stops
the run, and that what was found is printed. The proofs don't rule out a crash or a hang, and they assume that the
temporary files give back what was written.

**The pairs**
- Rectangles that only share an edge or a corner never count as overlapping. A work that has a point inside a
  parcel always does.
- The general join finds each parcel and work that overlap exactly once, and no others, however often the map
  is cut. When it cuts a strip, a rectangle is passed on only to the parts that have its two ends, however long it is.
- The parallel join is only proved a step at a time, and **the code that puts the steps together is only tested.**
  - Each byte of the files is in exactly one core's share.
  - Each rectangle is either stored, unchanged, once for each strip that it's in, or else kept once as a long one.
  - Each overlapping pair belongs to exactly one strip. Given its rectangles, a strip's search finds each of its
    own pairs exactly once, and no others. It leaves pairs of two long rectangles to a last search, which does the same.
  - If the steps are put together as they're meant to be, every overlapping pair is found exactly once.
- If the parallel join gives up, it has printed nothing.

**With `--csv`**
- A coordinate is accepted exactly when it has the form above, and is read as its exact value. Finding its field
  in the row is only tested.
- Each id is stored under a number, which goes on standing for that id however many follow. Each pair of numbers
  that's looked up is passed on once, as its own two ids. Handing those numbers to the join and back is only tested.

**With `--unmatched`**
- Each work that overlaps no parcel is passed on to be printed once, in order and by its own id, and no other is.
  So a work that's apart from every parcel, or only touches some, is never left out, with or without `--stats`.
- Two steps in that are only tested: that the works which get ticked off are those in the pairs that were found, and
  that a plain id comes back unchanged from the 8 bytes that it's kept in.

**Files that change**
- No pair or work is printed until the files have been checked for changes, and no row is read after that. That the check
  notices a change is only tested.

**Memory and work**
- A map or a strip is only cut if its rectangles, at 128 bytes each or 208 with `--csv`, need more than `--memory`.
  The parallel join checks that on every run, by counting before it writes anything and again before it prints.
  That those counts are right is only tested.
- The main buffers that a run plans to hold at one time fit in `--memory`. That includes the room that's planned for ids
  with `--csv` and `--unmatched`, and the parallel join's long rectangles, whose number is checked on every run.
  That a run keeps to its plan is only tested.
- That plan leaves out the parsers, the stacks, a table for finding strips, the strips that are waiting, the copies
  for sorting, a crowded strip that the parallel join takes alone, and what the language's runtime keeps. So the real
  peak isn't proved.
- The parallel join's number of strips, times its long rectangles, is at most twice the map's rectangles. That's
  checked on every run, so that canals don't multiply its work. Its time is only tested.

## What's only tested

- **The whole run, from the files to the printed list.** Both joins are compared with trying every pair, on generated
  maps with room for as little as one rectangle, and with known answers on a million parcels. The order of the pairs
  is compared on different numbers of cores.
- **Reading and printing.** Both are compared with simple versions, and the cores' shares are checked to end at line
  breaks. A bad line, input with no bytes, one pipe as both files and a failing disk each have to end the run with an error.
- **CSV's headings, fields and quotes.** A map also has to give the same pairs as CSV as it does in whole numbers.
  That's tried on generated maps and on the register above.
- **That `--unmatched` agrees with the pairs.** It's tried in both formats, on generated maps, on more works than memory
  can keep track of, and on the register. test/unmatched_time.sh checks that its time doesn't grow with the pairs, on
  six kinds of shape in each file.
- **The temporary files.** What they give back is compared with plain lists, on disks that fill and fail. Their size
  is checked too, even on maps that are nothing but canals or roads, and so are the counts that `--stats` prints.
- **The real peak of memory.** The scripts in test/ and slow/ try the maps and sizes where it was tightest, in both
  joins, with `--csv` and `--unmatched`, from pipes and on 8 cores. Under Linux, the most seen is 3.8 MB more than
  `--memory`, near `1M`. It depends on when the runtime gives freed memory back.
- **That the cap above is enough.** No test sets one, since what the runtime reserves depends on the machine.
  test/addresses.sh measures the addresses that a run on one core adds to that. The rest was measured by hand, on
  the maps of the memory scripts, under both kinds of cap, from `1M` to `4000M` and with up to 8 cores. There the
  most real memory was 4.9 MB more than `--memory`, near `1M`.

## For programmers

Both joins cut a map that doesn't fit into vertical strips at sampled edges, and sweep each strip from south to north.
A pair is reported only by the strip that has the western edge of its overlap.

**The parallel join** is in src/parallel_join.stet, and src/lane_plan.stet shares out its memory.
1. It samples both files, and cuts the map into hundreds of strips (src/sampling.stet, src/layout.stet).
2. It reads pieces of the files at once, and writes each small rectangle as 16 bytes to the one or two
   strips that have its ends (src/dealing.stet). The long ones stay in memory. Every strip has to go through
   those, so if there are very many, it starts again with fewer strips.
3. It sorts both sets in each strip from south to north and sweeps them, settling the long rectangles there
   too (src/band_sweep.stet). The strips print in order (src/turns.stet).
4. A strip that's too full or too awkward for one core's share of the memory is swept alone, by the
   general join's in-memory sweep. So are the pairs in which both rectangles stayed in memory.

**The general join** is in src/join.stet, and src/plan.stet shares out its memory. If the parallel join gives up,
this one starts again from the files.
1. Both sets are sorted together from south to north, in runs on disk (src/runs.stet).
2. A strip that doesn't fit in memory, starting with the whole map, is cut into up to 64 parts at
   sampled edges (src/census.stet, src/strips.stet).
3. One sweep settles each rectangle in the parts that it spans, and passes only its two ends down
   (src/distribution.stet, src/sweep_line.stet). The sweep's active lists spill to disk when they're
   long. A canal is in one list for the whole range that it spans.
4. A strip that fits is finished by a plane sweep in memory (src/memory_sweep.stet). Under `8M`, or `13M` with
   `--csv`, its lists take turns with the disk buffers.

**With `--csv`,** coordinates are in billionths (src/csv_input.stet). The ids are kept apart, and the join carries a
key that says where each one is (src/id_store.stet).

**With `--unmatched`,** the join has each work's row number in place of its id (src/unmatched.stet). Each pair sets a
bit for its work's row (src/marks.stet). The works' ids are then read back in order (src/roster.stet), and those whose
bit isn't set are printed. Without `--stats`, both sweeps stop looking at a work once it has a pair
(src/match_line.stet, src/memory_match.stet).

The claims stand beside the code that runs, and their longer lemmas are in src/proofs/. Where a claim says
`is_faithful`, it takes on trust the code's own note that the temporary files gave back what was written.

`stet prove --thorough` checks the proofs, and `stet test --thorough --scripts` runs the tests and the scripts in test/.
Each script in slow/ takes about ten minutes, so run it by hand, in an empty folder and with the built program's full
path in `PROGRAM`. src/heap.stet rests on the runtime's habits, so measure memory and caps again after a change of
toolchain.
