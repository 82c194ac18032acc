import system { FakeDisk }

with Fs, Disk, FileInfo, FileControl = FakeDisk.new()

type Count = Int where 1 <= it <= 6

fn file_with(name: Str, text: [u8]) -> io.File {
  io.save("./{name}", text)
  io.open("./{name}")
}

fn lanes_of(files: [io.File; 2], count: Size) -> List<[Piece; 2]> {
  (first, second) = (pieces(files[0], count), pieces(files[1], count))
  List.filled_by(count, lane => [first[lane], second[lane]])
}

// Plots in a row, from west to east.
fn row_of(count: Size) -> Text {
  List.filled_by(count, i => "{1000 + i} {1000 + i} 5 {1001 + i} 9\n").join("")
}

test "the pieces are whole lines, and make up the file" (breaks: List<Bool>, count: Count) {
  text = breaks.map(is_break => if is_break { u8('\n') } else { u8('x') })
  all = pieces(file_with("in", text), count)
  expect all.size == count
  expect all.flat_map(piece => text[piece.start..piece.end].list()) == text
  expect all.all(piece => piece.end == text.size or text[piece.end - 1] == '\n')
}

test "a line that's too long isn't cut" {
  text = "1".repeat(20_000) + "\n"
  expect pieces(file_with("in", text), 2)[0] == Piece { start: 0, end: text.size }
}

test "a sample of a sorted file covers it evenly" {
  files = [file_with("parcels", row_of(4000)), file_with("works", "")]
  found = sample(files, lanes_of(files, 3), 1000)
  expect 3990 <= found.rectangles <= 4000
  expect 5900 > found.largest_id > 4900
  expect found.extent is some(extent) and extent.west < 1100 and extent.east > 4900
  expect 2900 < found.wests.sorted()[found.wests.size / 2] < 3100
}

test "comments and blank lines don't count as rectangles" (lanes: Count) {
  files = [file_with("parcels", row_of(30) + "\n# note\n".repeat(30)), file_with("works", "\n")]
  expect not has_more_than(files, lanes_of(files, lanes), 30)
}

test "an input that's clearly larger is found to be" (lanes: Count) {
  files = [file_with("parcels", row_of(300)), file_with("works", row_of(30))]
  expect has_more_than(files, lanes_of(files, lanes), each(0, 100, 300))
}
