import system { FakeDisk }

with Fs, Disk, FileInfo, FileControl = FakeDisk.new()

type FanIn = Int where 2 <= it <= 5
type BlockRecords = Int where 1 <= it <= 4

fn in_any_order(rectangles: [Rectangle]) -> List<Rectangle> {
  rectangles.sorted_by(r => (r.id, r.west, r.south, r.east, r.north))
}

test "merged runs have every rectangle once, from south to north" (
  batches: List<List<Rectangle>>,
  fan_in: FanIn,
  block_records: BlockRecords,
) {
  var file = BlockFile(".", block_records * record_bytes), runs = List<Queue>()
  for batch in batches {
    var rectangles = copy batch
    runs.push(write_sorted(edit file, edit rectangles))
  }

  written = file.size
  reduce(edit file, edit runs, fan_in)
  expect runs.size == min(batches.size, fan_in)
  expect file.size == written  // Merging takes no more of the disk.

  var merge = Merge(edit file, runs), merged = List<Rectangle>()
  while merge.next(edit file) is some(rectangle) { merged.push(rectangle) }
  expect merged.is_sorted_by(rectangle => rectangle.south)
  expect in_any_order(merged) == in_any_order(batches.flatten())
}
