// Reads files that have a line `ID WEST SOUTH EAST NORTH` for each rectangle.
import io
import ./line_shapes { Line, Shapes }
import ./rectangle { Bounds, Coordinate, Rectangle, Side }

// Far more than five numbers need. Without a limit, a file with no line breaks would fill memory.
pub const max_line_bytes = 4096

// Rectangles are passed on in batches of this many, apart from the last. So the batches don't
// depend on how much each read returns.
pub const batch_lines = 64

pub const byte_order_mark = "\u{feff}"

pub table Problem | message: Str {
  empty           | "it's empty. For no rectangles, give a comment or a blank line"
  line_ending     | "a line has to end with LF or CR LF, and not CR alone"
  field_count     | "expected ID WEST SOUTH EAST NORTH"
  bad_id          | "an id has to be a whole number from 0 to 9223372036854775807"
  bad_coordinate  | "a coordinate has to be a whole number of at most 18 digits"
  inside_out      | "WEST is beyond EAST, or SOUTH is beyond NORTH"
}

pub data BadLine { file: Text, line_number: Int, problem: Problem }

// Calls `visit` with each of the file's rectangles, in the file's order.
pub fn read<E>(path: Path, side: Side, visit: fn(Rectangle) fails E) {
  read_rows(path, (id, bounds) => visit(Rectangle(side, id, bounds)))
}

// The same with each one's id and bounds.
pub fn read_rows<E>(path: Path, visit: fn(Int, Bounds) fails E) {
  read_batches(io.reader(path), lines => {
    for line in lines { visit(line.id(), bounds_of(line)) }
  })
}

fn read_batches<E>(take reader: io.Reader, visit: fn([Line]) fails E) {
  var source = take reader, parser = Parser()

  // That's all that a pipe gives if its writer couldn't start.
  if source.fill(1) == 0 {
    fail BadLine { file: source.name, line_number: 1, problem: :empty }
  }

  parser.restart(0)
  loop {
    left = source.buffered().size
    has_ended = source.fill(left + 1) == left
    source.skip(parser.parse(source.name, source.buffered(), has_ended, visit))
    if has_ended { return parser.flush(visit) }
  }
}

pub fn bounds_of(line: Line) -> Bounds {
  Bounds { west: line.west(), south: line.south(), east: line.east(), north: line.north() }
}

pub type Parser {
  shapes: Shapes,
  batch: List<Line>,
  in_batch: Size = 0,
  lines_read: Size = 0,
  began_at_start: Bool = false,  // of the file, which may have a byte-order mark
}

pub fn Parser.new() -> Parser {
  Parser { shapes: Shapes(), batch: List.filled(batch_lines, Line(0, 0, 0, 0, 0)) }
}

// Gets ready for text that begins a line, at `position` in its file. Line numbers count from there.
pub fn Parser.restart(edit self, position: Size) {
  @lines_read = 0
  @in_batch = 0
  @began_at_start = position == 0
}

// Passes on the rectangles that don't fill a batch.
pub fn Parser.flush<E>(edit self, visit: fn([Line]) fails E) {
  visit(@batch[..replace(edit @in_batch, 0)])
}

// Parses the whole lines at the start of `text`, and returns their size. If `has_ended`, the last
// one needs no line break.
pub fn Parser.parse<E>(
  edit self,
  file: Str,
  text: [u8],
  has_ended: Bool,
  visit: fn([Line]) fails E,
) -> Size {
  var at: Size = 0, count = @in_batch
  while at < text.size {
    if count == batch_lines {
      visit(@batch)
      count = 0
    }

    (lines, bytes) = @shapes.read(text[at..], edit @batch[count..])
    @lines_read += lines
    count += lines
    at += bytes
    if count == batch_lines or at == text.size { continue }

    line_number = @lines_read + 1
    line = text[at..].first_items(text[at..].find_or_end('\n') + 1)
    if line.size > max_line_bytes {
      fail io.Error { path: file, reason: :too_large, line_number }
    }

    if not has_ended and not line.ends_with("\n") { break }

    may_have_mark = @began_at_start and line_number == 1
    unmarked = if may_have_mark { line.strip_prefix(byte_order_mark) else line } else { line }
    parsed = parse_line(unmarked) catch problem { fail BadLine { file, line_number, problem } }
    if parsed is some(rectangle) {
      @batch[count] = rectangle
      count += 1

      // Near the end of the text, the line may have been left though its shape is known.
      if at + 64 <= text.size { @shapes.learn(unmarked) }
    }

    @lines_read += 1
    at += line.size
  }

  @in_batch = count
  at
}

// Returns none for a blank line or a comment.
fn parse_line(line: [u8]) -> Line? {
  // That would be several lines, and a comment would hide those after it.
  if line.trim().has('\r') { fail Problem.line_ending }

  var words = line.words()
  id_word = try words.next()
  if id_word.starts_with("#") { return none }

  (some(first), some(second), some(third), some(fourth), none) = (
    words.next(),
    words.next(),
    words.next(),
    words.next(),
    words.next(),
  ) else fail Problem.field_count
  id = id_word.parse_digits(10) else fail Problem.bad_id
  (west, south) = (parse_coordinate(first), parse_coordinate(second))
  (east, north) = (parse_coordinate(third), parse_coordinate(fourth))
  parsed = Line(id, west, south, east, north)
  if parsed.is_inside_out() { fail Problem.inside_out }

  parsed
}

fn parse_coordinate(word: [u8]) -> Coordinate {
  number = word.to_int() else fail Problem.bad_coordinate
  Coordinate.of(number) else fail Problem.bad_coordinate
}
