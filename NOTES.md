# Notes

## Open questions
- SPEC.md speaks of "a file" and of "both sets". The command takes two files, one of parcels and one
  of works, and reports only pairs of a parcel and a work.
- SPEC.md gives no format. Ids and coordinates are whole numbers, so that a shared edge is compared
  exactly. A registry that has decimals or lettered ids has to scale or number them first. Should the
  command read those itself?
- Does a rectangle with no width or no height overlap anything? A borehole or a dead straight road
  has one. Missing a candidate is the worse mistake, so it overlaps a rectangle whose inside it
  enters, and not one whose edge it only lies on. So a borehole on the boundary between two parcels is
  listed for neither. Two lines that cross are listed, and two that coincide aren't.
- Should a repeated id be refused? A parcel that's listed twice has each of its pairs printed twice,
  and `007` and `7` are printed alike. Finding repeats would take a second sort of each file.
- Should a file have to show that it's complete? One that was cut short before the run, or a pipe
  whose writer died, looks finished, and the command exits with 0. If a north of 2000 is cut to 20, the
  line may even still be valid. Requiring the last line break would catch most such cuts, but would
  refuse some files that were typed by hand. A closing line with a count would catch them all.
- SPEC.md has the command sort both sets and then cut the map. For speed, the parallel join makes its
  cut first and sorts each strip. It keeps the few spanning rectangles whole in memory, and settles
  them in each strip's sweep. The general join follows SPEC.md's order, with spilled active lists, and
  takes over when there are too many of those. Is that close enough to the method?

## Rules that must always hold
1. No parcel that a work overlaps is missed.
2. Each overlapping pair is reported exactly once, however many strips it crosses.
3. Rectangles that are apart, or that merely share an edge or a corner, are never reported.
4. Long canals and roads don't blow up the temporary files.
5. A strip is subdivided only when its contents don't fit in memory.
6. The memory that's used doesn't grow with the files. It's at most `--memory` and 4 MB more.
7. A list that's incomplete never passes for a complete one.

## Other rules
- An id is a whole number from 0 to 2^63 - 1, and is printed without leading zeros.
- Ids aren't checked for repeats. Each line is a rectangle of its own, so two lines with one id can
  print the same pair of ids twice.
- Blank lines and lines that begin with `#` are skipped.
- A line ends with LF or CR LF, and may be up to 4,096 bytes with its ending. A CR in the middle of
  one is refused, even in a comment.
- A rectangle whose west is beyond its east, or whose south is beyond its north, is refused.
- Both files are read to their ends before anything is printed, so bad input prints no pairs.
- Either file may be a pipe, such as /dev/stdin. One file may be both sides, but one pipe is refused,
  with exit code 2.
- A strip fits in memory if there are 128 bytes for each of its rectangles, which covers sorting and
  indexing them. A map that fits uses no temporary files.
- A strip that has no parcels, or no works, is dropped without being subdivided.
- The same files and `--memory` always give the pairs in the same order, on any number of cores. The
  same text from a pipe may give another order.
- If a regular file is written, replaced or removed before both files have been read, the command
  prints no pairs. It goes by the file's size, its time of change and which file the name leads to.
- `--stats` describes only the join that printed the pairs, and not an attempt that was given up.
- Temporary files have no names, so their space is freed even if the command is killed.
- If whoever reads the output goes away, the command ends quietly with 141.
