# overlaps

Lists the parcels whose bounding rectangles overlap those of proposed works. The files may be far
larger than memory.

    stet build -o tmp/overlaps

    printf '1 0 0 10 10\n2 10 0 20 10\n3 0 10 10 20\n' > tmp/parcels
    printf '100 -5 4 25 6\n200 20 0 30 20\n' > tmp/works
    tmp/overlaps tmp/parcels tmp/works

That prints `1 100` and `2 100`, since road 100 crosses parcels 1 and 2. Work 200 only shares an edge
with parcel 2, which doesn't count.

Each line of a file is `ID WEST SOUTH EAST NORTH`, with spaces or tabs between them, and the lines may
be in any order. Coordinates are whole numbers of up to 18 digits, in any unit, such as millimeters.
Each line of the output is a parcel's id and a work's, in no particular order.

| Option | |
|-|-|
| `--memory SIZE` | How much memory to work in, from `1M` up. The default is `256M`. The program itself takes about 1 MB more |
| `--temp FOLDER` | Where temporary files go. The default is `$TMPDIR`, or else /tmp. Choose a real disk if that's in memory |
| `--stats` | Prints the numbers of rectangles, pairs, subdivided strips and temporary bytes on standard error |

The exit code is 1 for a malformed line, 2 for a bad option, an unreadable file or a line that's too
long, and 3 if the temporary files or the output failed. Only 0 means that the list is complete.

## How it works
1. Both sets are sorted together from south to north, in runs on disk (src/runs.stet).
2. A strip that doesn't fit in memory, starting with the whole map, is cut into up to 64 parts at
   sampled edges (src/census.stet, src/strips.stet).
3. One sweep settles each rectangle in the parts that it spans, and passes only its two ends down
   (src/distribution.stet). The sweep's active lists spill to disk when they're long. A canal is in
   one list for the whole range that it spans.
4. A strip that fits is finished by a plane sweep in memory (src/memory_sweep.stet). A pair is reported
   only by the strip that has the western edge of its overlap.

The temporary files take about 40 bytes for a small rectangle and at most about 112 for a long one,
plus a partly filled block for each run or strip that's waiting.

On one core, 40 million parcels and 4 million works (2.1 GB, with 20 million pairs) took 15 seconds,
167 MB of memory and 1.8 GB of temporary files. With `--memory 1M` they took 38 seconds.

## What's proved
- The rule for overlapping never counts rectangles that only share an edge or a corner, and always
  counts a work that has a point inside a parcel.
- However a strip is cut, the rules for placing rectangles give each pair whose columns overlap to
  exactly one part, which either settles it or takes it down, and not both.
- Those rules only send a rectangle down into a part that has its western or its eastern edge.
- A strip is subdivided only if its count of rectangles is more than the memory is planned to hold.
- The planned sizes of a sweep's disk buffers add up to no more than `--memory`.

## What's only tested
- That the sweeps, the sort and the lists carry out those rules, so that each pair is printed exactly
  once. They're compared with trying every pair, on generated maps with room for as little as one
  rectangle, and with known answers on a million parcels.
- The counts, the real peak of memory and the size of the temporary files, including on maps that are
  nothing but canals or roads.
- Reading the input, and that a bad line or a failing disk ends the run with an error.
