// Writes the lines "PARCEL WORK".

// Two ids of 19 digits, a space and a line break. Digits are stored eight at a time, which still
// stays within this.
pub const max_line_bytes = 40

// How many pairs are written at once.
pub const batch_pairs = 256

// Pairs that are waiting to be written, as each parcel's id and then its work's.
pub type Pairs { ids: [u64; 2 * batch_pairs] = [0; 2 * batch_pairs], pub readonly size: Size = 0 }
  where size <= batch_pairs

pub fn Pairs.new() -> Pairs { Pairs {} }

pub inline fn Pairs.add(edit self, parcel_id: u64, work_id: u64) {
  require @size < batch_pairs

  @ids[2 * @size] = parcel_id
  @ids[2 * @size + 1] = work_id
  @size += 1
}

// Empties the batch into the start of `text`, and returns the number of bytes.
pub simd fn Pairs.write(edit self, edit text: [u8]) -> Size {
  require text.size >= batch_pairs * max_line_bytes

  count = replace(edit @size, 0)
  var words = [u64(0); 2 * batch_pairs], sizes = [u8(0); 2 * batch_pairs], largest = [u64(0); 8]
  @ids[2 * count..].first_items(8).fill(0)
  for row in 0..(2 * count).ceil_div(8) {
    var ids = [u64(0); 8], zeros = [u64(0); 8]
    for k in 0..8 { ids[k] = @ids[8 * row + k] }
    for k in 0..8 { largest[k] = max(largest[k], ids[k]) }
    digits = eight_digits_of_each(ids)
    for k in 0..8 { zeros[k] = u64(leading_zero_bits(digits[k])) }
    for k in 0..8 {
      words[8 * row + k] = (digits[k] | ascii_zeros) >> Int(zeros[k] & 63)
    }

    for k in 0..8 { sizes[8 * row + k] = u8.wrap(8 -% (zeros[k] >> 3)) }
  }

  var at: Size = 0
  if largest.any(id => id >= 100_000_000) {
    for pair in 0..count {
      at = write_long(edit text, at, @ids[2 * pair], ' ')
      at = write_long(edit text, at, @ids[2 * pair + 1], '\n')
    }

    return at
  }

  for pair in 0..count {
    edit line = text[at..at + 512]
    middle = Int(sizes[2 * pair]) + 1
    end = middle + Int(sizes[2 * pair + 1]) + 1
    line.store_le64(0, words[2 * pair])
    line[middle - 1] = ' '
    line.store_le64(middle, words[2 * pair + 1])
    line[end - 1] = '\n'
    at += end
  }

  at
}

const ascii_zeros: u64 = 0x3030_3030_3030_3030

// Returns the digits of a number below 10^8, one in each byte, with the first in the lowest. Each
// step divides all the parts at once, by multiplying.
inline fn eight_digits(number: u32) -> u64 {
  high = (u64(number) * 109_951_163) >> 40
  fours = high | ((u64(number) -% u64(u32.wrap(high)) * 10_000) <<% 32)
  hundreds = ((fours *% 10_486) >> 20) & 0x0000_007f_0000_007f
  twos = (fours <<% 16) -% hundreds *% ((100 << 16) - 1)
  tens = ((twos *% 103) >> 10) & 0x000f_000f_000f_000f
  (twos <<% 8) -% tens *% ((10 << 8) - 1)
}

// The same steps for a row of numbers, each in lanes that are just wide enough.
inline fn eight_digits_of_each(numbers: [u64; 8]) -> [u64; 8] {
  var high = [u64(0); 8], low = [u64(0); 8]
  for k in 0..8 { high[k] = (u64(u32.wrap(numbers[k])) * 109_951_163) >> 40 }
  for k in 0..8 { low[k] = numbers[k] -% high[k] * 10_000 }
  var bytes = [u8(0); 64], digits = [u64(0); 8]
  for k in 0..8 { bytes.store_le64(8 * k, high[k] | (low[k] <<% 32)) }
  for k in 0..16 {
    four = bytes.load_le32(4 * k)
    hundreds = (four *% 5243) >> 19
    bytes.store_le32(4 * k, (four <<% 16) -% hundreds *% ((100 << 16) - 1))
  }

  for k in 0..32 {
    two = bytes.load_le16(2 * k)
    tens = (two *% 103) >> 10
    bytes.store_le16(2 * k, (two <<% 8) -% tens *% ((10 << 8) - 1))
  }

  for k in 0..8 { digits[k] = bytes.load_le64(8 * k) }
  digits
}

// How far to shift eight digits to drop their leading zeros. The last digit always stays.
inline fn leading_zero_bits(digits: u64) -> Int { (digits | (1 << 56)).trailing_zeros() & 56 }

// Writes any id and the byte that follows it, and returns where they end.
inline fn write_long(edit text: [u8], start: Size, id: u64, ending: u8) -> Size {
  parts = [id / 10_000_000_000_000_000, id / 100_000_000 % 100_000_000, id % 100_000_000]
  first = if parts[0] > 0 { 0 } else if parts[1] > 0 { 1 } else { 2 }
  digits = eight_digits(u32(parts[first]))
  text.store_le64(start, (digits | ascii_zeros) >> leading_zero_bits(digits))
  var at = start + 8 - leading_zero_bits(digits) / 8
  for part in parts[first + 1..] {
    text.store_le64(at, eight_digits(u32(part)) | ascii_zeros)
    at += 8
  }

  text[at] = ending
  at + 1
}
