import io
import random
import system { FakeDisk }
import ./temp_file { Failure, for_each_failing_call }

with Fs, Disk, FileInfo, FileControl = FakeDisk.new()

// Marks the chosen rows, and returns those that then have a mark.
fn marked(rows: Size, chosen: [Int], room: Size, page_bytes: Size) -> List<Int> {
  var marks = Marks(".", rows, room, page_bytes), found = List<Int>()
  for row in chosen {
    marks.add(row)
    expect marks.bitmap.window.size + marks.waiting.size * 8 <= room * 8 + page_bytes
  }

  for row in 0..rows {
    if marks.has(row) { found.push(row) }
  }

  found
}

type Rows = Int where 1 <= it <= 600
type Few = Int where 1 <= it <= 8

test "just the rows that were marked have a mark" (
  seed: u32,
  rows: Rows,
  count: u8,
  room: Few,
  page_bytes: Few,
) {
  var rng = random.new(seed)
  chosen = List.filled_by(count, _ => rng.below(rows))
  expect marked(rows, chosen, room, page_bytes) == Set.of(chosen).keys().sorted()
  expect io.list_names(".").is_empty()
}

test "marking rows again takes no more of the disk" {
  Fs.free_bytes = 100
  expect marked(800, List.filled_by(300, i => i % 3 * 399), 2, 4) == [0, 399, 798]
}

test "marks that fit need no file" {
  expect Marks("missing", each(0, 128), 2).temporary_bytes() == 0
  expect Marks("missing", 129, 2) fails Failure { cause: io.Error { reason: :missing, .. } }
}

test "whichever call on the disk fails, the marks are never wrong" {
  for_each_failing_call(() => {
    found = marked(200, [199, 3, 70, 199, 71, 130], 2, 8)
    expect found == [3, 70, 71, 130, 199]
  })
}

test "a file that's cut short is reported" {
  var marks = Marks(".", 200, 1, 4)
  if marks.bitmap.file is some(file) { file.resize(26) }
  expect marks.has(199) fails Failure { cause: io.Error { reason: :changed, .. } }
}
