// Reads files that have a line `ID WEST SOUTH EAST NORTH` for each rectangle.
import io
import ./rectangle { Bounds, Coordinate, Rectangle, Side }

// Far more than five numbers need. Without a limit, a file with no line breaks would fill memory.
const max_line_bytes = 4096

pub table Problem | message: Str {
  field_count     | "expected ID WEST SOUTH EAST NORTH"
  bad_id          | "an id has to be a whole number from 0 to 9223372036854775807"
  bad_coordinate  | "a coordinate has to be a whole number of at most 18 digits"
  inside_out      | "WEST is beyond EAST, or SOUTH is beyond NORTH"
}

pub data BadLine { file: Text, line_number: Int, problem: Problem }

// Calls `visit` with each of the file's rectangles, in the file's order.
pub fn read<E>(path: Path, side: Side, visit: fn(Rectangle) fails E) {
  reader = io.reader(path)
  file = copy reader.name
  var line_number = 0
  reader.each_line(max_line_bytes, line => {
    line_number += 1
    parsed = parse_line(line, side) catch problem { fail BadLine { file, line_number, problem } }
    if parsed is some(rectangle) { visit(rectangle) }
  })
}

// Returns none for a blank line or a comment.
fn parse_line(line: [u8], side: Side) -> Rectangle? {
  var words = line.words()
  id_word = try words.next()
  if id_word.starts_with("#") { return none }

  (some(first), some(second), some(third), some(fourth), none) = (
    words.next(),
    words.next(),
    words.next(),
    words.next(),
    words.next(),
  ) else fail Problem.field_count
  id = id_word.parse_digits(10) else fail Problem.bad_id
  (west, south) = (parse_coordinate(first), parse_coordinate(second))
  (east, north) = (parse_coordinate(third), parse_coordinate(fourth))
  if west > east or south > north { fail Problem.inside_out }

  Rectangle(side, id, Bounds { west, south, east, north })
}

fn parse_coordinate(word: [u8]) -> Coordinate {
  number = word.to_int() else fail Problem.bad_coordinate
  Coordinate.of(number) else fail Problem.bad_coordinate
}
