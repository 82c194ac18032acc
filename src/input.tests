import random
import system { FakeDisk }

with Fs, Disk, FileInfo, FileControl = FakeDisk.new()

fn read_text(text: [u8]) -> List<Rectangle> {
  io.save("in", text)
  var found = List<Rectangle>()
  read("in", :work, rectangle => found.push(rectangle))
  found
}

fn work(
  id: Int,
  west: Coordinate,
  south: Coordinate,
  east: Coordinate,
  north: Coordinate,
) -> Rectangle {
  Rectangle(:work, id, Bounds { west, south, east, north })
}

test "what's written is read back" (id: Size, bounds: Bounds) {
  expect read_text("{id} {bounds.west} {bounds.south} {bounds.east} {bounds.north}\n")
    == [Rectangle(:work, id, bounds)]
}

test "comments, blank lines, tabs, CR LF and a last line with no ending" {
  expect read_text("# roads\n\n 1\t-2  -3 +4 5 \r\n  \n007 0 0 0 0")
    == [work(1, -2, -3, 4, 5), work(7, 0, 0, 0, 0)]
  expect read_text("\n") == []
}

expect read_text("") fails BadLine { line_number: 1, problem: :empty, .. }

test "the largest numbers" {
  most = 999_999_999_999_999_999
  expect read_text("9223372036854775807 -{most} -{most} {most} {most}\n")
    == [work(Int.max_value(), -most, -most, most, most)]
}

test "a bad line is refused, with its number" {
  (line, problem) = each(
    ("1 0 0 1", Problem.field_count),
    ("1 0 0 1 1 1", :field_count),
    ("1,0,0,1,1", :field_count),
    ("1 0 0 1 1\r3 0 0 1 1", :line_ending),
    ("-1 0 0 1 1", :bad_id),
    ("9223372036854775808 0 0 1 1", :bad_id),
    ("1 0 0 1.5 2", :bad_coordinate),
    ("1 0 - 1 2", :bad_coordinate),
    ("1 0 0 1 1000000000000000000", :bad_coordinate),
    ("1 -1000000000000000000 0 1 1", :bad_coordinate),
    ("1 2 0 1 1", :inside_out),
    ("1 0 2 1 1", :inside_out),
  )
  expect read_text("1 0 0 1 1\n\n{line}\n2 0 0 1 1\n") fails BadLine(bad)
    and bad == BadLine { file: "in", line_number: 3, problem }
}

test "a file whose lines end in CR alone isn't taken for one comment" {
  expect read_text("# roads\r1 0 0 1 1\r2 0 0 1 1\r") fails BadLine(bad) and bad.line_number == 1
}

table Content | line: Str {
  rectangle   | "1 0 0 1 1"
  comment     | "# 2 0 0 1 1"
  blank       | " "
}

table Ending | bytes: Str {
  lf         | "\n"
  cr_lf      | "\r\n"
  cr         | "\r"
}

test "however lines end, no rectangle is left out without a word" (lines: List<(Content, Ending)>) {
  text = lines.map(((content, ending)) => "{content.line}{ending.bytes}").join("")
  found = read_text(text) catch _ {
    expect lines.is_empty() or lines.any(((_, ending)) => ending is :cr)
    return
  }

  expect found
    == List.filled(lines.count(((content, _)) => content is :rectangle), work(1, 0, 0, 1, 1))
}

test "a line that never ends is refused" {
  expect read_text("1".repeat(5000)) fails io.Error { reason: :too_large, line_number: 1, .. }
}

type Outcome = rectangles(List<Rectangle>) | bad_line(BadLine) | unreadable(io.Error)

fn outcome_of(read_all: fn() -> List<Rectangle> fails BadLine | io.Error) -> Outcome {
  found = read_all() catch failure {
    return match failure {
      BadLine(bad) => :bad_line(bad)
      io.Error(cause) => :unreadable(cause)
    }
  }

  :rectangles(found)
}

// The plain version, which takes a line at a time and knows no shapes.
fn read_plainly(text: [u8]) -> List<Rectangle> {
  if text.is_empty() { fail BadLine { file: "in", line_number: 1, problem: :empty } }

  io.save("in", text)
  var found = List<Rectangle>(), line_number = 0
  io.reader("in").each_line(max_line_bytes, line => {
    line_number += 1
    parsed = parse_line(line) catch problem { fail BadLine { file: "in", line_number, problem } }
    if parsed is some(numbers) {
      found.push(Rectangle(:work, numbers.id(), bounds_of(numbers)))
    }
  })

  found
}

fn expect_same_as_plain(text: [u8]) {
  expect outcome_of(() => read_text(text)) == outcome_of(() => read_plainly(text))
}

type Digits = Int where 1 <= it <= 18

// Each number has a size of its own, so that long ones fit in a line too.
fn random_lines(edit rng: random.Rng, count: Size, digits: [Digits; 3]) -> List<u8> {
  (gap, ending) = (["\t", " ", "  "][rng.below(3)], ["\n", "\r\n", " \n"][rng.below(3)])
  is_signed = rng.below(2) == 0
  var text = ""
  for _ in 0..count {
    var sizes = [digits[1], digits[2], digits[1], digits[2]]
    numbers = sizes.map(size => {
      rng.below(Int(10).pow(size)) * if is_signed and rng.below(4) == 0 { -1 } else { 1 }
    })

    text.add("{rng.below(Int(10).pow(digits[0]))}{gap}")
    text.add("{min(numbers[0], numbers[2])}{gap}{min(numbers[1], numbers[3])}{gap}")
    text.add("{max(numbers[0], numbers[2])}{gap}{max(numbers[1], numbers[3])}{ending}")
  }

  text.into_bytes()
}

test "any lines are read as the plain version reads them" (seed: u32, digits: [Digits; 3]) {
  var rng = random.new(seed)
  var text = random_lines(edit rng, 60, digits)
  expect read_text(text).size == 60
  expect_same_as_plain(text)

  // One wrong byte, among lines whose shapes are known by then.
  wrong = "09-+# \n/:x".bytes
  text[text.size / 2 + rng.below(text.size / 2)] = wrong[rng.below(wrong.size)]
  expect_same_as_plain(text)
}

test "a rectangle that's inside out is refused, though its shape is known" {
  good = "1 2 3 4 5\n".repeat(each(3, 30))
  expect read_text(good + each("1 5 3 4 5\n", "1 2 6 4 5\n") + good + good + good) fails BadLine(
    bad
  )
    and bad.problem == :inside_out
    and bad.line_number == good.size / 10 + 1
}

test "a file with more shapes than are remembered" {
  var text = ""
  for i in 0..9000 {
    text.add("{i}{" ".repeat(1 + i % 25)}1{" ".repeat(1 + i / 25 % 25)}2 3 4\n")
  }

  expect_same_as_plain(text)
}

test "lines around the longest, and a byte-order mark" {
  start = each("", "\u{feff}", "1 0 0 1 1\n", "1 0 0 1 1\n\u{feff}")
  line = "1 0 0 1 1".pad_end(each(63, 64, 4092, 4093, 4094, 4095, 4096, 4097))
  expect_same_as_plain(start + line + each("", "\n", "\r\n", "\n2 0 0 1 1\n"))
}
