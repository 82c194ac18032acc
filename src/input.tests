import system { FakeDisk }

with Fs, Disk, FileInfo, FileControl = FakeDisk.new()

fn read_text(text: [u8]) -> List<Rectangle> {
  io.save("in", text)
  var found = List<Rectangle>()
  read("in", :work, rectangle => found.push(rectangle))
  found
}

fn work(
  id: Int,
  west: Coordinate,
  south: Coordinate,
  east: Coordinate,
  north: Coordinate,
) -> Rectangle {
  Rectangle(:work, id, Bounds { west, south, east, north })
}

test "what's written is read back" (id: Size, bounds: Bounds) {
  expect read_text("{id} {bounds.west} {bounds.south} {bounds.east} {bounds.north}\n")
    == [Rectangle(:work, id, bounds)]
}

test "comments, blank lines, tabs, CR LF and a last line with no ending" {
  expect read_text("# roads\n\n 1\t-2  -3 +4 5 \r\n  \n007 0 0 0 0")
    == [work(1, -2, -3, 4, 5), work(7, 0, 0, 0, 0)]
  expect read_text("") == []
}

test "the largest numbers" {
  most = 999_999_999_999_999_999
  expect read_text("9223372036854775807 -{most} -{most} {most} {most}\n")
    == [work(Int.max_value(), -most, -most, most, most)]
}

test "a bad line is refused, with its number" {
  (line, problem) = each(
    ("1 0 0 1", Problem.field_count),
    ("1 0 0 1 1 1", :field_count),
    ("1,0,0,1,1", :field_count),
    ("-1 0 0 1 1", :bad_id),
    ("9223372036854775808 0 0 1 1", :bad_id),
    ("1 0 0 1.5 2", :bad_coordinate),
    ("1 0 - 1 2", :bad_coordinate),
    ("1 0 0 1 1000000000000000000", :bad_coordinate),
    ("1 -1000000000000000000 0 1 1", :bad_coordinate),
    ("1 2 0 1 1", :inside_out),
    ("1 0 2 1 1", :inside_out),
  )
  expect read_text("1 0 0 1 1\n\n{line}\n2 0 0 1 1\n") fails BadLine(bad)
    and bad == BadLine { file: "in", line_number: 3, problem }
}

test "a line that never ends is refused" {
  expect read_text("1".repeat(5000)) fails io.Error { reason: :too_large, line_number: 1, .. }
}
