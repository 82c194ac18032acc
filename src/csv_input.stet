// Reads CSV files that have a heading, and then a row for each rectangle.
import io
import ./csv_field
import ./input { byte_order_mark, max_line_bytes }
import ./rectangle { Bounds, Coordinate }

pub const max_id_bytes = 64

pub type Id = List<u8> where 1 <= it.size <= max_id_bytes
pub data Row { id: Id, bounds: Bounds }

// What a file calls its columns for the id, west, south, east and north.
pub type Columns = List<Text> where it.size == 5

pub const usual_columns = "id,west,south,east,north"

// Returns the names in an option such as "ref,x0,y0,x1,y1", if they're five different ones.
pub fn parse_columns(option: Str) -> Columns? {
  names: List<Text> = option.split(',').map(name => "{name}")
  is_usable = names.all(
    name => not name.is_empty() and names.count(other => other.equals_no_case_ascii(name)) == 1
  )
  if is_usable { Columns.of(names) } else { none }
}

pub type Problem =
  | no_heading
  | missing_column(Text)
  | repeated_column(Text)
  | cut_off
  | line_ending
  | open_quote
  | field_count(Size)  // what the heading has
  | bad_id
  | bad_coordinate(Text)
  | inside_out

pub fn Problem.message(self) -> Text {
  match self {
    :no_heading => "expected a heading that names the columns"
    :missing_column(name) => "the heading has no column {name}"
    :repeated_column(name) => "the heading has the column {name} more than once"
    :cut_off => "the last line has no line break, so it may have been cut off"
    :line_ending => input.Problem.line_ending.message
    :open_quote => "a quoted field has to close just before a comma or the line's end"
    :field_count(count) => "expected {count} fields, as in the heading"
    :bad_id => "an id has to be 1 to {max_id_bytes} bytes"
    :bad_coordinate(name) =>
      "{name} has to be a number such as -12.5, with 1 to 9 digits on each side of any point"
    :inside_out => input.Problem.inside_out.message
  }
}

pub data BadLine { file: Text, line_number: Int, problem: Problem }

// Calls `visit` with each of the file's rows, in the file's order.
pub fn read<E>(path: Path, columns: Columns, visit: fn(Row) fails E) {
  var source = io.reader(path), heading: Heading? = none, line_number = 1
  loop {
    size = next_line_size(edit source, line_number)
    if size == 0 { break }

    line = source.buffered()[..size]
    unmarked = if line_number == 1 { line.strip_prefix(byte_order_mark) else line } else { line }
    row = parse_line(unmarked, columns, edit heading) catch problem {
      fail BadLine { file: source.name, line_number, problem }
    }

    if row is some(found) { visit(found) }
    source.skip(size)
    line_number += 1
  }

  if heading is none {
    fail BadLine { file: source.name, line_number: 1, problem: :no_heading }
  }
}

// Buffers the next line, and returns its size with its ending, or 0 at the end of the file.
fn next_line_size(edit source: io.Reader, line_number: Int) -> Size {
  loop {
    left = source.buffered().size
    line_break = source.buffered().find('\n')
    size = if line_break is some(at) { at + 1 } else { left }
    if size > max_line_bytes {
      fail io.Error { path: source.name, reason: :too_large, line_number }
    }

    if line_break is not none or source.fill(left + 1) == left { return size }
  }
}

// Returns none for an empty line, and for the heading.
fn parse_line(line: [u8], columns: Columns, edit heading: Heading?) -> Row? {
  ended = line.strip_suffix("\n") else line
  text = ended.strip_suffix("\r") else ended
  if text.has('\r') { fail Problem.line_ending }
  if not line.ends_with("\n") { fail Problem.cut_off }
  if text.is_empty() { return none }

  fields = csv_field.split(text) else fail Problem.open_quote
  if heading is some(known) { return known.row(fields, columns) }

  heading = Heading(fields, columns)
  none
}

// `positions` says which field has each of the `Columns`.
type Heading { field_count: Size, positions: List<Size> }

fn Heading.new(fields: [[u8]], columns: Columns) -> Heading {
  names = fields.map(field => csv_field.unquote(field))
  positions: List<Size> = columns.map(column => {
    first = names.find_where(name => name.equals_no_case_ascii(column))
      else fail Problem.missing_column(column)
    if names[first + 1..].any(name => name.equals_no_case_ascii(column)) {
      fail Problem.repeated_column(column)
    }

    first
  })

  Heading { field_count: fields.size, positions }
}

fn Heading.row(self, fields: [[u8]], columns: Columns) -> Row {
  if fields.size != @field_count { fail Problem.field_count(@field_count) }

  id = Id.of(csv_field.unquote(fields[@positions[0]])) else fail Problem.bad_id
  (west, south) = (@coordinate(1, fields, columns), @coordinate(2, fields, columns))
  (east, north) = (@coordinate(3, fields, columns), @coordinate(4, fields, columns))
  if west > east or south > north { fail Problem.inside_out }

  Row { id, bounds: Bounds { west, south, east, north } }
}

fn Heading.coordinate(self, column: Size, fields: [[u8]], columns: Columns) -> Coordinate {
  csv_field.parse_coordinate(csv_field.inside(fields[@positions[column]]))
    else fail Problem.bad_coordinate(columns[column])
}
