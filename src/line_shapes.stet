// Reads lines with vector instructions, once a line of the same shape has been seen.
//
// A line's shape is its text with every digit replaced by 0. A file seldom has many shapes, and the
// shape alone decides whether a line is well formed and where the digits of each number are.
import masks
import ./rectangle { Coordinate }

// Longer lines, and lines with longer numbers, have no shape here.
const max_shape_bytes = 64
const max_digits = 12

const slot_bits = 12

// Learning a shape costs several lines' time. So of every `relearn_period` lines that had no known
// shape, only the first `max_shapes` are learned.
const max_shapes = 128
const relearn_period = 8192

// After this many lines of one shape, the next ones are expected to have it too.
const long_streak = 8

// Pairs west with east and south with north, and every other number with itself.
const opposite_edge: [Int; 8] = [0, 3, 4, 3, 4, 5, 6, 7]

// The numbers of one line, which fill a vector. They're all in the range of a coordinate, so that
// arithmetic on them needs no guards. An id may be larger, so its top bits are in the last.
pub data Line { numbers: [Coordinate; 8] }

const id_low_bits = 59

pub fn Line.new(
  id: Int,
  west: Coordinate,
  south: Coordinate,
  east: Coordinate,
  north: Coordinate,
) -> Line {
  require id >= 0

  Line { numbers: [id % (1 << id_low_bits), west, south, east, north, 0, 0, id >> id_low_bits] }
}

pub inline fn joined_id(low: Int, high: Int) -> Int { low | ((high & 15) << id_low_bits) }

pub inline fn Line.id(self) -> Int { joined_id(@numbers[0], @numbers[7]) }
pub inline fn Line.west(self) -> Int { @numbers[1] }
pub inline fn Line.south(self) -> Int { @numbers[2] }
pub inline fn Line.east(self) -> Int { @numbers[3] }
pub inline fn Line.north(self) -> Int { @numbers[4] }

pub inline fn Line.is_inside_out(self) -> Bool { @west() > @east() or @south() > @north() }

// The digits are gathered into sixteen groups of four. These say which groups have the low, middle
// and high digits of each number. Group 14 is always empty, so the last number is 0, and the two
// before it mean nothing.
const low_group: [Int; 8] = [1, 3, 5, 7, 9, 11, 13, 14]
const middle_group: [Int; 8] = [0, 2, 4, 6, 8, 10, 12, 14]
const high_group: [Int; 8] = [10, 11, 12, 13, 15, 14, 14, 14]

// Each pair of gathered digits has the weights 10 and 1. They're negated after a minus sign, and
// are 0 where the number has no such digit.
data Shape {
  pattern: [u8; 64] = [0; 64],
  positions: [u8; 64] = [0; 64],
  weights: [i8; 64] = [0; 64],
  size: Int where 1 <= it <= max_shape_bytes,
  used: u64,  // a bit for each of the line's bytes
}

// `slots` is a hash table of positions in `known`. It only suggests a shape, which is then checked.
pub type Shapes {
  known: List<Shape> = [],
  slots: List<u8>,
  misses: Size = 0,
  previous: u8 = 0,  // the last line's shape
  streak: Int = 0,   // how many lines before it had that shape too
}

pub fn Shapes.new() -> Shapes { Shapes { slots: List.filled(1 << slot_bits, u8(0)) } }

// Remembers the shape of a line that's known to be a rectangle, including its line break.
pub fn Shapes.learn(edit self, line: [u8]) {
  turn = @misses % relearn_period
  @misses += 1
  if turn >= max_shapes { return }
  if turn == 0 { @known.clear() }

  shape = shape_of(line) else return
  @slots[slot_of(shape.pattern, shape.used)] = u8(@known.size)
  @known.push(shape)
}

fn shape_of(line: [u8]) -> Shape? {
  if line.size > max_shape_bytes or not line.ends_with("\n") { return none }

  var shape = Shape { size: line.size, used: ~u64(0) >> (64 - line.size) }
  for at, byte in line {
    shape.pattern[at] = if byte.is_digit() { '0' } else { byte }
  }

  var end = 0
  for number in 0..5 {
    start = end + try line[end..].find_where(byte => byte.is_digit())
    end = start + try line[start..].find_where(byte => not byte.is_digit())
    if end - start > max_digits { return none }

    sign = if line[..start].ends_with("-") { -1 } else { 1 }
    for place in 0..end - start {
      group = [low_group, middle_group, high_group][place / 4][number]
      lane = 4 * group + 3 - place % 4
      shape.positions[lane] = u8(end - 1 - place)
      shape.weights[lane] = i8(if place % 2 == 0 { sign } else { 10 * sign })
    }
  }

  shape
}

// Fills `lines` from the start of `text`, and returns the numbers of lines and bytes that it read.
// It stops at a line whose shape is new or that's inside out, or when under 64 bytes are left.
pub simd fn Shapes.read(edit self, text: [u8], edit lines: [Line]) -> (Size, Size) {
  slots = @slots[..1 << slot_bits]
  var at: Size = 0, count: Size = 0, previous = @previous, streak = @streak
  loop {
    if streak >= long_streak and @known.get(previous) is some(shape) {
      // This is faster, as a line's start is known without waiting for the one before it.
      while at + 64 <= text.size and count < lines.size {
        if not shape.read(load(text, at), edit lines[count]) { break }
        at += shape.size
        count += 1
      }
    }

    if at + 64 > text.size or count == lines.size { break }
    bytes = load(text, at)
    breaks = masks.bitmask_x64(k => bytes[k] == '\n')
    number = slots[slot_of(bytes, breaks ^ (breaks -% 1))]
    shape = @known.get(number) else break
    if not shape.read(bytes, edit lines[count]) { break }
    at += breaks.trailing_zeros() + 1
    count += 1
    streak = (streak + 1) * Int(number == previous)
    previous = number
  }

  (@previous, @streak) = (previous, streak)
  (count, at)
}

inline fn load(text: [u8], at: Size) -> [u8; 64] {
  require at + 64 <= text.size

  var bytes = [u8(0); 64]
  for k in 0..64 { bytes[k] = text[at + k] }
  bytes
}

inline fn slot_of(bytes: [u8; 64], used: u64) -> Size {
  others = masks.bitmask_x64(k => bytes[k] -% '0' > 9) & used
  Int((others *% 0x9e37_79b9_7f4a_7c15) >> (64 - slot_bits))
}

// Returns false if the bytes have another shape, or the rectangle is inside out.
inline fn Shape.read(self, bytes: [u8; 64], edit line: Line) -> Bool {
  var values = [u8(0); 64]
  for k in 0..64 { values[k] = bytes[k] -% '0' }
  differing = masks.bitmask_x64(k => (if values[k] <= 9 { '0' } else { bytes[k] }) != @pattern[k])
  if differing & @used != 0 { return false }

  numbers = @numbers(values)
  var opposites = [0; 8]
  for k in 0..8 { opposites[k] = numbers[opposite_edge[k]] }
  var inside_out: u8 = 0
  for k in 0..8 {
    inside_out |= if numbers[k] > opposites[k] { u8(1) << k } else { 0 }
  }

  line.numbers = numbers
  inside_out == 0
}

// Each loop is written as the instruction that it becomes. The clamp never changes a value.
inline fn Shape.numbers(self, values: [u8; 64]) -> [Coordinate; 8] {
  var ones = [u8(0); 64], twos = [i16(0); 32], fours = [i32(0); 16]
  for k in 0..64 { ones[k] = values[Int(@positions[k] & 63)] }
  for k in 0..32 {
    sum = i32(ones[2 * k]) * i32(@weights[2 * k]) + i32(ones[2 * k + 1]) * i32(@weights[2 * k + 1])
    twos[k] = i16(sum.clamp(-32_768, 32_767))
  }

  for k in 0..16 { fours[k] = i32(twos[2 * k]) * 100 + i32(twos[2 * k + 1]) }

  var low = [i32(0); 16], high = [i32(0); 16], numbers: [Coordinate; 8] = [0; 8]
  for k in 0..16 { low[k] = fours[low_group[k / 2]] }
  for k in 0..16 { high[k] = fours[high_group[k / 2]] }
  for k in 0..8 {
    numbers[k] = Int(high[2 * k]) * 100_000_000 + Int(fours[2 * k]) * 10_000 + Int(low[2 * k])
  }

  numbers
}
