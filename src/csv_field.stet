// Reads and writes the fields of a CSV line. They're bytes, since an id needn't be UTF-8.
import ./rectangle { Coordinate }

// Nine digits on each side of the point make the eighteen of a `Coordinate`.
const max_digits = 9

const scales = [
  1_000_000_000, 100_000_000, 10_000_000, 1_000_000, 100_000, 10_000, 1000, 100, 10, 1,
]

// A list with room for this many seldom has to grow.
const usual_fields = 16

const comma_or_quote = ascii_set(",\"")

// Returns the fields with their quotes, or none if a quoted one doesn't close just before a comma
// or the line's end.
pub fn split(line: [u8]) -> List<[u8]>? {
  var fields = List<[u8]>(), start: Size = 0
  fields.reserve(usual_fields)
  while start <= line.size {
    end = try end_of(line, start)
    fields.push(line[start..end])
    start = end + 1
  }

  fields
}

inline fn end_of(line: [u8], start: Size) -> Size? {
  require start <= line.size

  if line.get(start) != '"' { return start + line[start..].find_or_end(',') }

  var at = start + 1
  loop {
    at += (try line[at..].find('"')) + 1
    if at == line.size or line[at] == ',' { return at }
    if line[at] != '"' { return none }

    at += 1
  }
}

// Returns what a whole field stands for.
pub fn unquote(field: [u8]) -> List<u8> {
  if field.first() == '"' { inside(field).replace("\"\"", "\"") } else { copy field }
}

// The same without a copy, for a number. Any quotes that were doubled still are.
pub inline fn inside(field: [u8]) -> [u8] {
  if field.first() == '"' { field[1..field.size - 1] } else { field }
}

// Adds the field that stands for `value`, which is quoted only if it has to be.
pub fn write(edit text: List<u8>, value: [u8]) {
  if value.find_in(comma_or_quote) is none { return text.extend(value) }

  text.push('"')
  for byte in value {
    if byte == '"' { text.push('"') }
    text.push(byte)
  }

  text.push('"')
}

// Returns a number such as -12.5 in billionths, which is exact.
pub fn parse_coordinate(value: [u8]) -> Coordinate? {
  claim (result is not none) == is_decimal(unsigned(value))
  claim if result is some(n) {
    n == billionths_in(unsigned(value)) * if value.first() == '-' { -1 } else { 1 }
  }

  is_negative = value.first() == '-'
  (whole, fraction) = value[Int(is_negative or value.first() == '+')..].cut('.')
  var billionths = (try parse_digits(whole)) * scales[0]
  if fraction is some(digits) {
    billionths += (try parse_digits(digits)) * scales[digits.size]
  }

  if is_negative { -billionths } else { billionths }
}

inline fn parse_digits(digits: [u8]) -> Int? {
  if digits.size <= max_digits { digits.parse_digits(10) } else { none }
}

spec fn unsigned(value: [u8]) -> [u8] {
  if value.size > 0 and value[0] is '+' | '-' { value[1..] } else { value }
}

spec fn are_digits(text: [u8]) -> Bool { 1 <= text.size <= 9 and text.all(c => '0' <= c <= '9') }

spec fn is_decimal(text: [u8]) -> Bool {
  match text.cut('.') {
    (whole, none) => are_digits(whole)
    (whole, some(fraction)) => are_digits(whole) and are_digits(fraction)
  }
}

spec fn billionths_in(text: [u8]) -> Int {
  (whole, fraction) = text.cut('.')
  digits = fraction else []
  value_of_digits(whole, 10) * 1_000_000_000
    + value_of_digits(digits, 10) * power_of_ten(9 - digits.size)
}

spec fn power_of_ten(n: Int) -> Int {
  if n <= 0 { 1 } else { 10 * power_of_ten(n - 1) }
}
