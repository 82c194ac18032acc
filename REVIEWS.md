# Reviews

## 2027-01-07, at 22e06ef
One bug, in the time that `--unmatched` takes. I saw no wrong list and no crash.

### Bug: a few thousand large works make `--unmatched` take minutes
**Input.** Make `parcels` and `works` with the first awk command in slow/register.sh, which gives 30 million
and 2 million. Then turn its 3,000 canals and roads to run diagonally, at the same lengths. Or give one work
in 200 a south-west corner that was wrongly entered as `0 0`.

    awk 'NR > 2e6 { w = $4 - $2; h = $5 - $3; d = int((w > h ? w : h) * 0.707)
      $4 = $2 + d; $5 = $3 + d } 1' works > diagonal
    awk 'NR % 200 == 0 { $2 = 0; $3 = 0 } 1' works > zeroed
    tmp/main parcels diagonal --unmatched
    tmp/main parcels zeroed --unmatched --stats

**The right answer** is about 13,000 ids, in under a minute. TICKET.md asks that of files this size, with no
exception for their shapes. SPEC.md expects long canals and roads, and the option is meant for files in which
some works were entered wrongly. README.md says that the time grows with the pairs, but none is printed here.

**What it did,** with the default memory on 4 cores:

| Works | Time | Ids listed | Pairs |
|-|-|-|-|
| Unchanged | 7 to 10 s | 12,832 | 19 million |
| `diagonal` | 129 s, and much the same with `--stats` | the same 12,832 | 11 billion |
| One in 1,000 zeroed | 85 s | 12,796 | 17 billion |
| `zeroed` | 413 s, partly beside two other runs | 12,683 | 84 billion |

This smaller case took 174 s to list nothing, without `--stats`. With works of 10 by 10 it takes 0.05 s.

    awk 'BEGIN { for (i = 0; i < 1e6; i++) {
      x = i % 1000 * 10; y = int(i / 1000) * 10; print i, x, y, x + 10, y + 10 } }' > plots
    awk 'BEGIN { for (i = 0; i < 2e4; i++) print i, 0, 0, 10000, 10000 }' > covers
    tmp/main plots covers --unmatched

### Named gaps, for the owner to decide
- **A dead pipe now looks like good news.** `tmp/main parcels <(gzip -dc missing.gz) --unmatched` prints nothing
  and exits with 0, as when every work is on the register. As the parcels, that pipe has every work listed.
  NOTES.md's rule 7 accepted this before `--unmatched` existed. Should a plain works file with no rows get a
  warning?
- **A rewrite that keeps a file's size and modification time isn't noticed.** I rewrote the parcels during a
  run, and put the time back with `touch -r`. It exited with 0, and listed a work that overlaps the new parcels.
- **The known fault in memory** didn't show on my maps. At `--memory 33230K` the most was 3.1 MB over. I didn't
  have the map that NOTES.md describes, so that doesn't clear it.

### What I tried
- 6,155 generated maps against a separate reference, as pairs and `--unmatched`, plain and CSV, from files and
  pipes, in 1M to 18M. They had shared edges, points, lines, canals, ties, repeated and binary ids, the largest
  numbers, and sizes on either side of what fits. The lists and counts agreed, and no map that fits was cut.
- 987 maps of wide shapes, in up to about 290M, for the peak of memory. The most was 2.8 MB over.
- 20,000 damaged plain and CSV files against a separate parser, and the 16 given cases.
- `--unmatched` on the register from 1M to 3907M, and with its sides swapped. Each list agreed with the pairs.
  The pairs came in one order on 1, 2 and 4 cores.
- A file emptied, added to, replaced, removed or relinked during a run; links; one file or pipe as both sides;
  the program piped into itself; a bad last line; and a temporary file or an output that can't be written.

## 2027-01-07, a second look, at 00508ee
This one looked mostly at the pairs from the parallel join. One small bug, in the peak of memory. I saw no wrong
pair, crash or hang. The bug above is still open.

### Bug: the parallel join goes 10 MB over `--memory 64M`
**Input.** Twelve crowded towns that lie far apart, with 5 million narrow plots side by side, and a work in each.

    awk 'BEGIN { for (town = 0; town < 12; town++) { x = town * 1.5e8
      print town, x, 0, x + 1, 1 > "works"
      for (i = 0; i < (town ? 420000 : 520000); i++) print n++, x + i, 0, x + i + 1, 1000 > "parcels" } }'
    /usr/bin/time -f %M tmp/main parcels works --memory 64M

**The right answer** is a peak of at most 69,632 KB. README.md and NOTES.md's rule 6 allow `--memory` and 4 MB more.

**What it did.** It printed the right 12 pairs, and took 75,724 to 75,948 KB in five runs on 4 cores. A release
build takes as much. This isn't NOTES.md's known fault, which is about the general join. From a pipe, that join
does this map in 29,904 KB.

Similar maps broke the bound at sizes from 43M to 130M, by as much as 11.7 MB over `--memory 100M`. With
`STET_CORES=8`, one went 10.8 MB over the default memory. I sized these maps to fit the memory closely. Ordinary
ones kept to the bound, and so did this one with its towns 1e8 apart.

### A named gap, for the owner to decide
**The known fault in memory is larger than the 5.1 MB** that NOTES.md and README.md give. This map goes 5.4 to
6.1 MB over, from regular files, so it needs no pipe. With other random numbers and from a pipe, it went 8.5 MB
over. At 64M, or with `--unmatched`, it keeps to the bound. Should that fault's ticket cover the bug above too?

    awk 'BEGIN { srand(1); for (i = 0; i < 16e6; i++) { a = int(rand() * 1e9); b = int(rand() * 1e9)
      print i, (a < b ? a : b), i % 1000, (a < b ? b : a), 2000 } }' > wide
    awk 'BEGIN { for (i = 0; i < 1e4; i++) print i, i * 1e5, 3000, i * 1e5 + 9, 3009 }' > few
    /usr/bin/time -f %M tmp/main wide few --memory 65M

### What I tried
- 2,259 generated maps that don't fit in their 2M to 23M, against a separate reference. About 700 took the parallel
  join. They had towns, far outliers, sorted and doubled files, ids and coordinates at each limit of digits or bits,
  padding, signs, mixed line endings, and comments that look like rows. The pairs and counts agreed. So did 60 of
  them under valgrind, which has no AVX-512.
- The register's pairs in 8M to 4G, against itself, with its parcels three times over (4.4 GB), with up to a tenth
  of the rows zeroed, and in six runs at once with one `--temp`. None took over a minute, and the pairs agreed
  wherever there was a list to compare.
- The peak of memory on maps that just fit, up to 2049M, and on up to 65 million wide shapes. `--csv` and
  `--unmatched` stayed under `--memory`.
- Output to a terminal, a socket, a nonblocking pipe and a closed descriptor; a reader or a writer that stalls for
  five minutes; signals at random moments; and too few file descriptors. Exit code 0 always came with the whole list.
- Odd names, sizes and temporary folders, a folder as a file, UTF-16, and two CSV exports joined end to end.
  Each worked or was refused. A socket as /dev/stdin is refused, with exit code 2.
