# overlaps

Lists the parcels whose bounding rectangles overlap those of proposed works. The files may be far
larger than memory.

    stet build -o tmp/overlaps

    printf '1 0 0 10 10\n2 10 0 20 10\n3 0 10 10 20\n' > tmp/parcels
    printf '100 -5 4 25 6\n200 20 0 30 20\n' > tmp/works
    tmp/overlaps tmp/parcels tmp/works

That prints `1 100` and `2 100`, since road 100 crosses parcels 1 and 2. Work 200 only shares an edge
with parcel 2, which doesn't count.

Each line of a file is `ID WEST SOUTH EAST NORTH`, with spaces or tabs between them, and the lines may
be in any order. Coordinates are whole numbers of up to 18 digits, in any unit, such as millimeters.
Each line of the output is a parcel's id and a work's, in no particular order.

| Option | |
|-|-|
| `--memory SIZE` | How much memory to work in, from `1M` up. The default is `256M`. The program itself takes about 3 MB more, and about 5 MB on the hardest maps |
| `--temp FOLDER` | Where temporary files go. The default is `$TMPDIR`, or else /tmp. Choose a real disk if that's in memory |
| `--stats` | Prints the numbers of rectangles, pairs, subdivided strips and temporary bytes on standard error |

The exit code is 1 for a malformed line, 2 for a bad option, an unreadable file or a line that's too
long, and 3 if the temporary files or the output failed. Only 0 means that the list is complete.

## How it works
A map that doesn't fit in memory is cut into vertical strips at sampled edges, and each strip is swept
from south to north. A pair is reported only by the strip that has the western edge of its overlap.
There are two joins, which find the same pairs.

**The parallel join** (src/parallel_join.stet) is tried first, and uses up to 8 cores.
1. It samples both files, and cuts the map into hundreds of strips (src/sampling.stet, src/layout.stet).
2. It reads pieces of the files at once, and writes each small rectangle as 16 bytes to the one or two
   strips that have its ends (src/dealing.stet). Those that span a strip stay in memory.
3. It sorts both sets in each strip from south to north and sweeps them, settling the spanning
   rectangles there too (src/band_sweep.stet). The strips print in order (src/turns.stet).

It needs regular files, at least `2M` of memory, and a map up to about 3.8 billion units across. Every
strip has to fit in memory, and so do the rectangles that span a strip or don't pack into 16 bytes:
about 1,600 of those for each megabyte. The longer the ids, the smaller a packed rectangle has to be.
With 8-digit ids on a map of 200 km in millimeters, it can be 4 km.

**The general join** (src/join.stet) takes everything else, on one core. If the parallel join gives up,
nothing has been printed, and this one starts again from the files.
1. Both sets are sorted together from south to north, in runs on disk (src/runs.stet).
2. A strip that doesn't fit in memory, starting with the whole map, is cut into up to 64 parts at
   sampled edges (src/census.stet, src/strips.stet).
3. One sweep settles each rectangle in the parts that it spans, and passes only its two ends down
   (src/distribution.stet). The sweep's active lists spill to disk when they're long. A canal is in
   one list for the whole range that it spans.
4. A strip that fits is finished by a plane sweep in memory (src/memory_sweep.stet).

In the parallel join, the temporary files take about 16 bytes for a rectangle, or 32 if it crosses a
cut. In the general join they take about 40 for a small one and at most about 112 for a long one, plus
a partly filled block for each run or strip that's waiting.

These times are for 30 million parcels and 2 million works (1.6 GB, with 19 million pairs), on 4 cores
with AVX-512 and with the files in the system's cache. slow/register.sh makes such a map.

| | Time | Memory | Temporary files |
|-|-|-|-|
| The default memory | 0.56 s | 17 MB | 0.56 GB |
| `--memory 16M` | 0.55 s | 16 MB | 0.56 GB |
| The default memory, on one core | 2.1 s | 7 MB | 0.56 GB |
| The parcels from a pipe (the general join) | 15 s | 167 MB | 1.3 GB |
| `--memory 1M` (the general join) | 35 s | 4 MB | 1.3 GB |

## What's proved
These are all about the general join. Nothing is proved about the parallel join.
- Its rule for overlapping never counts rectangles that only share an edge or a corner, and always
  counts a work that has a point inside a parcel.
- However a strip is cut, the rules for placing rectangles give each pair whose columns overlap to
  exactly one part, which either settles it or takes it down, and not both.
- Those rules only send a rectangle down into a part that has its western or its eastern edge.
- A strip is subdivided only if its count of rectangles is more than the memory is planned to hold.
- The planned sizes of a sweep's disk buffers add up to no more than the memory that the plan is given.

## What's only tested
- That the general join's sweeps, sort and lists carry out those rules, so that each pair is printed
  exactly once. They're compared with trying every pair, on generated maps with room for as little as
  one rectangle, and with known answers on a million parcels.
- All of the parallel join, in the same two ways: its own rules for overlapping and placing, its
  packing and its sweep. So are its order on any number of cores, its plan for memory, and that it
  leaves a map that fits uncut.
- The counts, the real peak of memory and the size of the temporary files, including on maps that are
  nothing but canals or roads.
- Reading the input and writing the pairs, which are compared with plain versions, and that a bad line
  or a failing disk ends the run with an error.
