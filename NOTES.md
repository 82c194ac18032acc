# Notes

## Rules that must always hold
1. Each parcel and work that overlap are reported exactly once, however many strips they cross.
2. Rectangles that are apart, or that merely share an edge or a corner, are never reported.
3. Each pair is printed with its own two rows' ids, byte for byte in CSV, however large the files are.
4. A map gives the same pairs as CSV as it does scaled to whole numbers in plain files.
5. `--unmatched` lists a row of the works file exactly when a run without it gives that row no pair.
6. The memory that's used doesn't grow with the files. It's at most `--memory` and 4 MB more,
   however many and however long the ids are, and on any map or number of cores, also from a pipe.
   So it is under a cap, except that below `5M` it may be 1.3 MB more.
7. A list that's incomplete never passes for a complete one. The owner accepts two exceptions. A file
   that was cut short before the run, or a pipe whose writer died, can't always be noticed once it has
   given a byte. Nor is a rewrite during the run that keeps a file's size and modification time.
8. Under `ulimit -v` or `ulimit -d`, twice `--memory` and 200 MB more is enough on any map or number of
   cores. The output and the exit code are then the same as without a cap.
9. The temporary files grow with the rectangles and their ids, and never with the pairs. Long canals and
   roads don't blow them up.
10. A strip is subdivided only when its contents don't fit in memory, and a map that fits uses no temporary
    files. Contents fit if `--memory` has 128 bytes for each rectangle, or 208 with `--csv`, whatever the ids'
    lengths and whichever list is asked for.

## Other rules
- There are two files, and only pairs of a parcel and a work are reported.
- A rectangle with no width or no height overlaps one whose inside it enters, and not one whose edge it
  only lies on. So a borehole on the boundary between two parcels is listed for neither. Two lines that
  cross are listed, and two that coincide aren't.
- The map may be cut before it's sorted, so long as maps with many long shapes still get spilled active
  lists.
- In a plain file, an id is a whole number from 0 to 2^63 - 1, and is printed without leading zeros.
- Ids aren't checked for repeats. Each line is a rectangle of its own, so two lines with one id can
  print the same pair of ids twice.
- In a plain file, blank lines and lines that begin with `#` are skipped, and the last line needs no
  line break. No file needs a count.
- A plain file or pipe with no bytes is malformed at line 1. One with only a byte-order mark is an
  empty set. A file that's emptied during the run counts as changed, and not as malformed.
- A line ends with LF or CR LF, and may be up to 4,096 bytes with its ending. A CR in the middle of
  one is refused, even in a comment, in CSV's quotes or in a column that's ignored. A byte-order mark at
  the start of a file is skipped.
- A rectangle whose west is beyond its east, or whose south is beyond its north, is refused.
- Both files are read to their ends before anything is printed, so bad input prints no pairs.
- Either file may be a pipe, such as /dev/stdin. One file may be both sides, but one pipe is refused,
  with exit code 2.
- A strip that has no parcels, or no works, is dropped without being subdivided.
- The same files and `--memory` always give the pairs in the same order, on any number of cores. The
  same text from a pipe may give another order. That order, and the counts of strips and temporary bytes,
  may differ between versions.
- If a regular file is written, replaced or removed before both files have been read, the command
  prints no pairs. It goes by the file's size, its modification time (mtime, and not ctime) and which
  file the name leads to.
- `--stats` describes only the join that printed the pairs, and not an attempt that was given up.
- Temporary files have no names, so their space is freed even if the command is killed.
- If whoever reads the output goes away, the command ends quietly with 141.

## Rules for `--csv`
- Both files and the output are CSV. The first line that isn't empty is the heading. A file with none is
  malformed at line 1, and a heading alone is an empty set.
- The columns `id`, `west`, `south`, `east` and `north` are found by name, ignoring ASCII case, and others
  are ignored. A heading that lacks one or has it twice is malformed. The message names the first such
  column. An ignored column may be repeated, or have no name.
- `--parcel-columns` and `--work-columns` each give five other names, in that order, with commas between.
  They have to be nonempty, and differ by more than ASCII case. Otherwise, or without `--csv`, the exit
  code is 2. They're taken as they are, so a name can't hold a comma.
- A row is one line, with as many fields as the heading. Empty lines are skipped. A line of spaces isn't
  empty, spaces belong to their field, and `#` starts no comment.
- A field that begins with `"` may hold commas, and `""` for a quote. It has to close just before a comma
  or its line's end, even in a column that's ignored. In any other field a quote is ordinary text.
- The last line has to end with a line break, even if it's the heading.
- An id is any 1 to 64 bytes once unquoted, and needn't be UTF-8. `007` and `7` are different.
- A coordinate is an optional sign, one to nine digits, and optionally a point and one to nine more. It's
  never rounded, so `10.5` and `10.50` are one edge.
- The output begins with `parcel,work`, even with no pairs, but not if the input is refused. An id is
  quoted only if it holds a comma or a quote, and its quotes are doubled. Lines end with LF.
- `--stats` counts no heading as a rectangle or a pair. Its temporary bytes include the ids.

## Rules for `--unmatched`
- In place of the pairs, there's a line for each work that overlaps no parcel, in the works file's order.
  It has only the id, printed as it is in pairs. With no parcels, every work is listed.
- With `--csv`, the output begins with `work`, even if none follows, but not if the input is refused.
- Each row is judged alone, so an id is listed once for each of its rows that overlaps nothing.
- The exit code is 0 whether or not any are listed.
- `--stats` adds a fifth line, `unmatched: N`. `pairs` still counts the pairs that overlap. The temporary
  bytes include the works' ids and a bit for each work, if those went to disk.
- Without `--stats`, the time doesn't grow with the pairs, whichever side has the large shapes.
