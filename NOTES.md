# Notes

## Rules that must always hold
1. Each parcel and work that overlap are reported exactly once, however many strips they cross.
2. Rectangles that are apart, or that merely share an edge or a corner, are never reported.
3. Each pair is printed with its own two rows' ids, byte for byte in CSV, however large the files are.
4. A map gives the same pairs as CSV as it does scaled to whole numbers in plain files.
5. `--unmatched` lists a row of the works file exactly when a run without it gives that row no pair.
6. The memory that's used doesn't grow with the files. It's at most `--memory` and 4 MB more,
   however many and however long the ids are, and on any map or number of cores, also from a pipe.
   So it is under a cap, except that below `5M` it may be 1.3 MB more.
7. A list that's incomplete never passes for a complete one. The owner accepts two exceptions. A file
   that was cut short before the run, or a pipe whose writer died, can't always be noticed once it has
   given a byte. Nor is a rewrite during the run that keeps a file's size and modification time.
8. Under `ulimit -v` or `ulimit -d`, twice `--memory` and 200 MB more is enough on any map or number of
   cores. The output and the exit code are then the same as without a cap.
9. The temporary files grow with the rectangles and their ids, and never with the pairs. Long canals and
   roads don't blow them up.
10. A strip is subdivided only when its contents don't fit in memory, and a map that fits uses no temporary
    files. Contents fit if `--memory` has 128 bytes for each rectangle, or 208 with `--csv`, whatever the ids'
    lengths and whichever list is asked for.

## Other rules
These are the ones that neither SPEC.md nor README.md gives.

**Rectangles and ids**
- A rectangle with no width or no height overlaps one whose inside it enters, and not one whose edge it
  only lies on. So a borehole on the boundary between two parcels is listed for neither. Two lines that
  cross are listed, and two that coincide aren't.
- A rectangle whose west is beyond its east, or whose south is beyond its north, is malformed.
- Ids aren't checked for repeats. Each line is a rectangle of its own, so two lines with one id can
  print the same pair of ids twice.
- A plain id is printed without leading zeros. A CSV id needn't be UTF-8, its 64 bytes are counted once it's
  unquoted, and `007` and `7` are different.

**Files**
- A line ends with LF or CR LF. A CR in the middle of one is refused, even in a comment, in CSV's quotes or in
  a column that's ignored. A byte-order mark at the start of a file is skipped.
- In a plain file, a number may have leading zeros, a coordinate may have either sign, and the last line needs
  no line break.
- A source with no bytes, or CSV with no heading, is malformed at line 1. A plain file with only a byte-order
  mark is an empty set.
- A regular file that's emptied or removed before both have been read counts as changed, and not as malformed.
  The time that counts is its mtime, and not its ctime.
- One file may be both sides, but one pipe is refused, with exit code 2.

**CSV**
- The first line that isn't empty is the heading. One that lacks any of the five columns, or has it twice, is
  malformed, and the message names the first such column. An ignored column may be repeated, or have no name.
- The names in `--parcel-columns` or `--work-columns` have to be nonempty, and differ by more than ASCII case.
  Otherwise, or without `--csv`, the exit code is 2. They're taken as they are, so a name can't hold a comma.
- A row has as many fields as the heading. Empty lines are skipped. A line of spaces isn't empty, spaces belong
  to their field, and `#` starts no comment.
- A field that begins with `"` has to close just before a comma or its line's end, even in a column that's
  ignored. In any other field a quote is ordinary text.
- The output has its heading even if nothing follows. A quoted id has its quotes doubled, and lines end with LF.

**Strips and temporary files**
- The map may be cut before it's sorted, so long as maps with many long shapes still get spilled active
  lists.
- A strip that has no parcels, or no works, is dropped without being subdivided.
- Temporary files have no names, so their space is freed even if the command is killed.

**Order and `--stats`**
- The same files and `--memory` always give the pairs in the same order, on any number of cores. The
  same text from a pipe may give another order. That order, and the counts of strips and temporary bytes,
  may differ between versions.
- `--stats` describes only the join that printed the list, and not an attempt that was given up. It counts no
  heading as a rectangle or a pair. Its temporary bytes include any ids and works' marks that went to disk.
