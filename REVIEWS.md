# Reviews

## 2027-01-07, at 22e06ef
One bug, in the time that `--unmatched` takes. I saw no wrong list and no crash.

### Bug: a few thousand large works make `--unmatched` take minutes
**Input.** Make `parcels` and `works` with the first awk command in slow/register.sh, which gives 30 million
and 2 million. Then turn its 3,000 canals and roads to run diagonally, at the same lengths. Or give one work
in 200 a south-west corner that was wrongly entered as `0 0`.

    awk 'NR > 2e6 { w = $4 - $2; h = $5 - $3; d = int((w > h ? w : h) * 0.707)
      $4 = $2 + d; $5 = $3 + d } 1' works > diagonal
    awk 'NR % 200 == 0 { $2 = 0; $3 = 0 } 1' works > zeroed
    tmp/main parcels diagonal --unmatched
    tmp/main parcels zeroed --unmatched --stats

**The right answer** is about 13,000 ids, in under a minute. TICKET.md asks that of files this size, with no
exception for their shapes. SPEC.md expects long canals and roads, and the option is meant for files in which
some works were entered wrongly. README.md says that the time grows with the pairs, but none is printed here.

**What it did,** with the default memory on 4 cores:

| Works | Time | Ids listed | Pairs |
|-|-|-|-|
| Unchanged | 7 to 10 s | 12,832 | 19 million |
| `diagonal` | 129 s, and much the same with `--stats` | the same 12,832 | 11 billion |
| One in 1,000 zeroed | 85 s | 12,796 | 17 billion |
| `zeroed` | 413 s, partly beside two other runs | 12,683 | 84 billion |

This smaller case took 174 s to list nothing, without `--stats`. With works of 10 by 10 it takes 0.05 s.

    awk 'BEGIN { for (i = 0; i < 1e6; i++) {
      x = i % 1000 * 10; y = int(i / 1000) * 10; print i, x, y, x + 10, y + 10 } }' > plots
    awk 'BEGIN { for (i = 0; i < 2e4; i++) print i, 0, 0, 10000, 10000 }' > covers
    tmp/main plots covers --unmatched

### Named gaps, for the owner to decide
- **A dead pipe now looks like good news.** `tmp/main parcels <(gzip -dc missing.gz) --unmatched` prints nothing
  and exits with 0, as when every work is on the register. As the parcels, that pipe has every work listed.
  NOTES.md's rule 7 accepted this before `--unmatched` existed. Should a plain works file with no rows get a
  warning?
- **A rewrite that keeps a file's size and modification time isn't noticed.** I rewrote the parcels during a
  run, and put the time back with `touch -r`. It exited with 0, and listed a work that overlaps the new parcels.
- **The known fault in memory** didn't show on my maps. At `--memory 33230K` the most was 3.1 MB over. I didn't
  have the map that NOTES.md describes, so that doesn't clear it.

### What I tried
- 6,155 generated maps against a separate reference, as pairs and `--unmatched`, plain and CSV, from files and
  pipes, in 1M to 18M. They had shared edges, points, lines, canals, ties, repeated and binary ids, the largest
  numbers, and sizes on either side of what fits. The lists and counts agreed, and no map that fits was cut.
- 987 maps of wide shapes, in up to about 290M, for the peak of memory. The most was 2.8 MB over.
- 20,000 damaged plain and CSV files against a separate parser, and the 16 given cases.
- `--unmatched` on the register from 1M to 3907M, and with its sides swapped. Each list agreed with the pairs.
  The pairs came in one order on 1, 2 and 4 cores.
- A file emptied, added to, replaced, removed or relinked during a run; links; one file or pipe as both sides;
  the program piped into itself; a bad last line; and a temporary file or an output that can't be written.
