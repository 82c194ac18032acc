# overlaps

Lists the parcels whose bounding rectangles overlap those of proposed works. The files may be far
larger than memory.

    stet build -o tmp/overlaps

    printf '1 0 0 10 10\n2 10 0 20 10\n3 0 10 10 20\n' > tmp/parcels
    printf '100 -5 4 25 6\n200 20 0 30 20\n' > tmp/works
    tmp/overlaps tmp/parcels tmp/works

That prints `1 100` and `2 100`, since road 100 crosses parcels 1 and 2. Work 200 only shares an edge
with parcel 2, which doesn't count.

Each line of a file is `ID WEST SOUTH EAST NORTH`, with spaces or tabs between them, and the lines may
be in any order. Coordinates are whole numbers of up to 18 digits, in any unit, such as millimeters.
Each line of the output is a parcel's id and a work's, in no particular order.

| Option | |
|-|-|
| `--memory SIZE` | How much memory to work in, from `1M` up. The default is `256M`. The program takes at most 4 MB more, but see "Under a cap" |
| `--temp FOLDER` | Where temporary files go. The default is `$TMPDIR`, or else /tmp. Choose a real disk if that's in memory |
| `--stats` | Prints the numbers of rectangles, pairs, subdivided strips and temporary bytes on standard error |
| `--unmatched` | Prints the works that overlap no parcel in place of the pairs, as below |
| `--csv` | Both files and the output are CSV, as below |
| `--parcel-columns NAMES`, `--work-columns NAMES` | With `--csv`, that file's names for `id,west,south,east,north`, in that order |

The exit code is 1 for a malformed line, 2 for a bad option, a line that's too long, or a file that's
unreadable or that changed during the run, and 3 if the temporary files or the output failed. Only 0
means that the list is complete.

A file counts as changed if its size or its modification time has, or if its name leads to another file.
So a rewrite that keeps the size and puts the time back, as `touch -r` or `cp -p` can, passes unnoticed.
The exit code is then 0, and the list may be for either version of the file, or a mix of the two.

A file or a pipe with no bytes at all is malformed, since that's what a failed export leaves. To give an
empty set, write a comment or a blank line, as `echo '# none today'` does, or in CSV just the heading.

A pipe whose writer dies after its first byte can still pass unnoticed, and so can a file that was cut
short before the run. `--stats` gives a count to check: `rectangles` should be the two files' rows
added together.

## Under a cap

Under `ulimit -v` or `ulimit -d`, **twice `--memory` and 200 MB more** is enough, which is 712 MB by default.
That goes for any map, options and number of cores, from files or pipes. The output and the exit code are then
the same as without a cap. A cap counts addresses that are reserved and never used, which is why it has to be so
much more than `--memory`. The run may be slower, since it uses at most one core for each 160 MB of the cap.

Below that figure, a run may still finish. Otherwise it says `stopped: Memory` and exits with 102, perhaps after
it has printed part of the list. Then lower `--memory`, or raise the cap.

Real memory still keeps to `--memory` and 4 MB, with one limit. Under any cap, the runtime takes 1.3 MB more from
the start. With a `--memory` below `5M`, a very large map or one with many long shapes can go over by up to that
much. Smaller buffers would change the output, so the run carries on.

## CSV

    printf 'Title_No,Address,XMin,XMax,YMin,YMax\nNK123456,"1, Mill Lane",0.25,10.5,0,20\n' > tmp/parcels.csv
    printf 'id,west,south,east,north\n27/00042/FUL,-5,4.75,10.50,6\n' > tmp/works.csv
    tmp/overlaps tmp/parcels.csv tmp/works.csv --csv --parcel-columns title_no,xmin,ymin,xmax,ymax

That prints the heading `parcel,work`, and then `NK123456,27/00042/FUL`.

Each file begins with a heading. The five columns are found by name, in any order and ignoring ASCII
case, and others are ignored. A row is one line, and even the last has to end with a line break. A field
in quotes may hold commas, and `""` for a quote. An id is any 1 to 64 bytes, and is printed as it is, in
quotes if it has a comma or a quote. A coordinate has up to nine digits on each side of its point, and is
never rounded. NOTES.md has the full rules.

## Works that overlap no parcel

    tmp/overlaps tmp/parcels tmp/works --unmatched

That prints `200`. Each such work gets a line with its id, in the order of the works file. Rows that share
an id are each judged alone. With `--csv` the heading `work` comes first, and `--stats` adds the line
`unmatched: N`. The exit code is 0 whether or not any are listed.

The time doesn't grow with the number of pairs, however large the shapes are, unless you give `--stats`.
That finds every pair in order to count it, which takes minutes if there are billions. The list is the same.

## How it works
A map that doesn't fit in memory is cut into vertical strips at sampled edges, and each strip is swept
from south to north. A pair is reported only by the strip that has the western edge of its overlap.
There are two joins, which find the same pairs.

**The parallel join** (src/parallel_join.stet) is tried first, and uses up to 8 cores.
1. It samples both files, and cuts the map into hundreds of strips (src/sampling.stet, src/layout.stet).
2. It reads pieces of the files at once, and writes each small rectangle as 16 bytes to the one or two
   strips that have its ends (src/dealing.stet). Those that span a strip stay in memory. Every strip
   has to go through those, so if there are very many, it starts again with fewer strips.
3. It sorts both sets in each strip from south to north and sweeps them, settling the spanning
   rectangles there too (src/band_sweep.stet). The strips print in order (src/turns.stet).
4. A strip that's too full or too awkward for one core's share of the memory is swept alone, by the
   general join's in-memory sweep. So are the pairs in which both rectangles stayed in memory.

It needs regular files, at least `2M` of memory, and a map up to about 3.8 billion units across. Every
strip has to fit in memory, and so do the rectangles that span a strip or don't pack into 16 bytes:
about 1,600 of those for each megabyte. The longer the ids, the smaller a packed rectangle has to be.
With 8-digit ids on a map of 200 km in millimeters, it can be 4 km.

**The general join** (src/join.stet) takes everything else, on one core. If the parallel join gives up,
nothing has been printed, and this one starts again from the files.
1. Both sets are sorted together from south to north, in runs on disk (src/runs.stet).
2. A strip that doesn't fit in memory, starting with the whole map, is cut into up to 64 parts at
   sampled edges (src/census.stet, src/strips.stet).
3. One sweep settles each rectangle in the parts that it spans, and passes only its two ends down
   (src/distribution.stet, src/sweep_line.stet). The sweep's active lists spill to disk when they're
   long. A canal is in one list for the whole range that it spans.
4. A strip that fits is finished by a plane sweep in memory (src/memory_sweep.stet).

**CSV** always takes the general join, with coordinates in billionths (src/csv_input.stet). The ids are kept
apart, in memory or else in a temporary file, and the join carries a key that says where each one is
(src/id_store.stet). The pairs that it finds wait in memory, and their ids are read back a batch at a time,
in the file's order. That's quick while the system can cache that file. Each batch may go through all of
it, so if it can't, more `--memory` helps.

**`--unmatched`** takes the general join too, with each work's row number in place of its id
(src/unmatched.stet). Each pair sets a bit for its work's row (src/marks.stet). The works' ids are then read
back in order (src/roster.stet), and those whose bit isn't set are printed. The bits and the ids each go to a
temporary file if they don't fit in memory. Without `--stats`, both sweeps stop looking at a work once it has a
pair (src/match_line.stet, src/memory_match.stet).

In the parallel join, the temporary files take about 16 bytes for a rectangle, or 32 if it crosses a
cut. In the general join they take about 40 for a small one and at most about 112 for a long one, plus
a partly filled block for each run or strip that's waiting. CSV adds each id's bytes, once. `--unmatched`
keeps only the works' ids, at 8 bytes for a plain one, and adds a byte and a bit to each.

These times are for 30 million parcels and 2 million works (1.6 GB, with 19 million pairs), on 4 cores
with AVX-512 and with the files in the system's cache. slow/register.sh makes such a map.

| | Time | Memory | Temporary files |
|-|-|-|-|
| The default memory | 0.23 s | 17 MB | 0.56 GB |
| `--memory 16M` | 0.23 s | 16 MB | 0.56 GB |
| The default memory, on one core | 1.1 s | 7 MB | 0.56 GB |
| The parcels from a pipe (the general join) | 7 s | 115 MB | 1.3 GB |
| `--memory 4M` (the parallel join gives up) | 15 s | 6.9 MB | 1.4 GB |
| `--memory 1M` (the general join) | 23 s | 4.4 MB | 1.4 GB |

These are for the same map as CSV, with title numbers (2.3 GB). They're from a slower machine, on which
the plain parcels take 15 s from a pipe.

| | Time | Memory | Temporary files |
|-|-|-|-|
| The default memory | 25 s | 172 MB | 1.6 GB |
| `--memory 16M` | 49 s | 15 MB | 1.7 GB |
| `--memory 1M`, with 64-byte ids from a pipe | 85 s | 4.3 MB | 3.3 GB |

These are for the same map with `--unmatched`, on a machine where its pairs take 12 s from a pipe.

| | Time | Memory | Temporary files |
|-|-|-|-|
| The default memory | 10 s | 120 MB | 1.3 GB |
| With one work in 200 reaching to `0 0`, which makes 84 billion pairs | 10 s | 122 MB | 1.3 GB |
| The default memory, as CSV | 16 s | 95 MB | 1.3 GB |
| `--memory 1M` | 24 s | 4.4 MB | 1.5 GB |

## What's proved
The claims stand beside the code that runs, and their longer lemmas are in src/proofs/. They're about
calls that return, so they don't rule out a crash or a hang. They start from the numbers that the
parser gives, and end at a record of the pairs or works that were found. So it's only tested that every
row of both files reaches a join, that a bad line stops the run, and that what was found is printed.

The proofs of what the general join, `--csv` and `--unmatched` find have one condition: that the temporary
files give back what was written. The code keeps its own note of whether that held, and the proofs take
that note on trust.

**Both joins**
- They have one rule for overlapping. It never counts rectangles that only share an edge or a corner,
  and always counts one that has a point inside the other.
- Given rectangles from south to north, the in-memory sweep reports each overlapping pair that its
  strip owns exactly once, and no other.
- A map or a strip is only cut if its count of rectangles, at 128 bytes each or 208 with `--csv`, is more
  than `--memory`. The parallel join checks that on every run: by a partial count before it writes anything,
  and by the full count before it prints. That those two counts are right is only tested.
- No pair or work is printed until the files have been checked for changes, and reading never starts again.
  That the check notices a change is only tested.

**The parallel join** is proved a stage at a time.
- Each byte of the files is in exactly one of the pieces that the cores read. That the pieces end at
  line breaks is only tested.
- A rectangle that's said to fit comes back unchanged from its 16 bytes.
- The table of cells agrees with the cuts. Each pair belongs to exactly one strip, and if the two
  overlap, both are in that strip.
- Dealing a batch of lines adds each small rectangle once to the block of each strip that it's in, and
  to no other. It keeps each of the rest in memory, once.
- Sorting a strip loses and repeats nothing, and the bands near a rectangle hold all that could overlap
  it.
- Given what was dealt to it, a strip's sweep finds each overlapping pair that the strip owns exactly
  once, and no other, leaving out those in which both stayed in memory. This is about the vector code.
- If the stages are joined as above, every overlapping pair is found exactly once. The code that joins
  them is only tested.
- It prints nothing before it gives up.
- Its number of strips, times the rectangles that stay in memory, is at most twice the map's
  rectangles. That's checked on every run. The time that it takes is only tested.

**The general join** is proved as a whole.
- Each parcel and work that overlap are reported exactly once, and no others are, however often the map
  is subdivided. That covers the sort, the merges, the active lists in memory and on disk, the
  distribution sweep, the placement rules, and dropping a strip that lacks one side.
- A rectangle only goes down into a part that has its western or its eastern edge.

**With `--csv`,** the general join finds pairs of keys, which stand for the ids.
- A coordinate is accepted exactly when it has the form in NOTES.md, and is read as its exact value.
  Finding its field is only tested.
- A key always stands for its own id, however many ids follow. Each pair of keys that's looked up reaches
  the printer once, as those two ids. Passing the keys to and from the join is only tested.

**With `--unmatched`**
- Each work that overlaps no parcel reaches the printer once, in order and by its own id, and no other
  does. So a work that's apart from every parcel, or only touches some, is never left out. That holds
  with `--stats`, and without it, where the sweeps stop at a work's first pair. Their time is only tested.
- Two steps in that are only tested: that the works which get marked are those in the join's pairs, and
  that a plain id comes back unchanged from its 8 bytes.

**The planned buffers fit in `--memory`.**
- In the general join, those are a sweep's disk buffers together with a full strip and its index. Under
  `8M`, or `13M` with `--csv`, the two take turns, and each fits alone. With `--csv` they include the room that's
  planned for ids and waiting pairs, and with `--unmatched` for ids and marks. That a run keeps to its plan is
  only tested.
- In the parallel join, each phase is taken alone. They're the sampled edges; the blocks, the tables of chains and the buffers for
  reading and writing as it deals; and the records, bands and text as it sweeps. The last two include
  the rectangles that stay in memory, whose number is checked on every run.
- For the sample, what's proved is the size that's asked for, and not that the sampler keeps to it.
- This leaves out the parsers, the table of cells, the stacks, the strips that are waiting, the copies for
  sorting, a strip that the parallel join sweeps alone, and what the runtime keeps.

## What's only tested
- That the temporary files give back what was written (src/block_file.stet, src/chains.stet,
  src/id_store.stet, src/marks.stet). They're compared with plain lists, on disks that fill and fail.
- The code that joins the parallel join's stages: sharing out the pieces and the strips among the cores,
  collecting the rectangles that stay in memory, loading a strip, and gathering the rectangles for a
  strip that's swept alone and for the last sweep. So is its order on any number of cores.
- The calls that hand each parsed line to a join, and those that pass a pair's two ids on to be written.
  The proofs follow a record of the pairs that's kept beside those calls.
- Both joins are compared with trying every pair, on generated maps with room for as little as one
  rectangle, and with known answers on a million parcels.
- The real peak of memory, which is at most `--memory` and 4 MB more. test/memory.sh tries the maps and
  sizes where that was tightest, including after the parallel join has given up and on strips that are
  swept alone, and slow/register.sh tries the map above. test/csv.sh does the same for CSV, with the
  longest ids and from pipes, and test/unmatched.sh for `--unmatched`. test/kept_memory.sh and slow/memory.sh
  fill one phase after another, the second at many sizes and on 8 cores. Under Linux, the most seen is 3.8 MB
  more, with `--memory` near `1M`. It depends on when the runtime gives freed blocks back (src/heap.stet).
- That the cap above is enough. No test sets one, since what the runtime reserves depends on the machine.
  test/addresses.sh measures the addresses that a run on one core adds to that. The rest was measured by hand, on
  the maps of the memory scripts, under both kinds of cap, from `1M` to `4000M` and with up to 8 cores. There the
  most real memory was 4.9 MB more than `--memory`, near `1M`. Measure it again after a change of toolchain.
- The size of the temporary files, including on maps that are nothing but canals or roads, and the
  counts that `--stats` prints.
- CSV's headings, fields and quotes, and that a map gives the same pairs as CSV as it does in whole numbers.
  That's tried on generated maps and on the map above.
- That `--unmatched` lists just the rows that get no pair in a run without it. That's tried in both formats,
  on generated maps, on more works than there's memory to mark, and on the map above.
- That its time doesn't grow with the pairs. test/unmatched_time.sh tries six kinds of shape on each side.
- Reading the input and writing the pairs, which are compared with plain versions, and that a bad line,
  input with no bytes, one pipe as both sides or a failing disk ends the run with an error.
