// Writes the lines "PARCEL WORK".

// Two ids of 19 digits, a space and a line break. Digits are stored eight at a time, which still
// stays within this.
pub const max_line_bytes = 40

// How many pairs are written at once.
pub const batch_pairs = 256

// Pairs that are waiting to be written, as each parcel's id and then its work's.
pub type Pairs { ids: [u64; 2 * batch_pairs] = [0; 2 * batch_pairs], pub readonly size: Size = 0 }
  where size <= batch_pairs

pub fn Pairs.new() -> Pairs { Pairs {} }

pub inline fn Pairs.add(edit self, parcel_id: u64, work_id: u64) {
  require @size < batch_pairs

  @ids[2 * @size] = parcel_id
  @ids[2 * @size + 1] = work_id
  @size += 1
}

// Empties the batch into the start of `text`, and returns the number of bytes.
pub simd fn Pairs.write(edit self, edit text: [u8]) -> Size {
  require text.size >= batch_pairs * max_line_bytes

  count = replace(edit @size, 0)
  var largest: u64 = 0, at: Size = 0
  for id in @ids[..2 * count] { largest = max(largest, id) }
  if largest >= 100_000_000 {
    for pair in 0..count {
      at = write_long(edit text, at, @ids[2 * pair], ' ')
      at = write_long(edit text, at, @ids[2 * pair + 1], '\n')
    }

    return at
  }

  for row in 0..(2 * count).ceil_div(8) {
    for k in 0..8 {
      @ids[8 * row + k] = eight_digits(u32.wrap(@ids[8 * row + k]))
    }
  }

  for pair in 0..count {
    edit line = text[at..at + 18]
    parcel_size = write_trimmed(edit line[..8], @ids[2 * pair])
    line[parcel_size] = ' '
    end = parcel_size + 1 + write_trimmed(edit line[parcel_size + 1..], @ids[2 * pair + 1])
    line[end] = '\n'
    at += end + 1
  }

  at
}

const ascii_zeros: u64 = 0x3030_3030_3030_3030

// Returns the digits of a number below 10^8, one in each byte, with the first in the lowest. Each
// step divides all the parts at once, by multiplying.
inline fn eight_digits(number: u32) -> u64 {
  high = (u64(number) * 109_951_163) >> 40
  fours = high | ((u64(number) -% u64(u32.wrap(high)) * 10_000) <<% 32)
  hundreds = ((fours *% 10_486) >> 20) & 0x0000_007f_0000_007f
  twos = (fours <<% 16) -% hundreds *% ((100 << 16) - 1)
  tens = ((twos *% 103) >> 10) & 0x000f_000f_000f_000f
  (twos <<% 8) -% tens *% ((10 << 8) - 1)
}

// Writes eight digits without their leading zeros, and returns how many that leaves.
inline fn write_trimmed(edit text: [u8], digits: u64) -> Int {
  require text.size >= 8

  zeros = (digits | (1 << 56)).trailing_zeros() / 8 % 8
  text.store_le64(0, (digits | ascii_zeros) >> (8 * zeros))
  8 - zeros
}

// Writes any id and the byte that follows it, and returns where they end.
inline fn write_long(edit text: [u8], start: Size, id: u64, ending: u8) -> Size {
  parts = [id / 10_000_000_000_000_000, id / 100_000_000 % 100_000_000, id % 100_000_000]
  first = if parts[0] > 0 { 0 } else if parts[1] > 0 { 1 } else { 2 }
  var at = start + write_trimmed(edit text[start..], eight_digits(u32(parts[first])))
  for part in parts[first + 1..] {
    text.store_le64(at, eight_digits(u32(part)) | ascii_zeros)
    at += 8
  }

  text[at] = ending
  at + 1
}
