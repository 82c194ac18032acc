// Writes the lines "PARCEL WORK".

// Two ids of 19 digits, a space and a line break. Digits are stored eight at a time, which still
// stays within this.
pub const max_pair_bytes = 40

// How many pairs are written at once.
pub const batch_pairs = 256

// Pairs that are waiting to be written, as each parcel's id and then its work's.
pub type Pairs {
  ids: [u64; 2 * batch_pairs] = [0; 2 * batch_pairs],
  pub readonly size: Size = 0,
  pub readonly added: ProofOnly<List<(u64, u64)>> = proof_only([]),  // including those written
} where size <= batch_pairs
  // Those that are waiting are the last that were added.
  claim @size <= @added.size
  claim every i in 0..@size {
    @added[@added.size - @size + i] == (@ids[2 * i], @ids[2 * i + 1])
  }

pub fn Pairs.new() -> Pairs { Pairs {} }

pub inline fn Pairs.add(edit self, parcel_id: u64, work_id: u64) {
  require @size < batch_pairs

  claim @added == old @added + [(parcel_id, work_id)]

  @ids[2 * @size] = parcel_id
  @ids[2 * @size + 1] = work_id
  @size += 1
  @added = proof_only(@added + [(parcel_id, work_id)])
}

// Empties the batch into the start of `text`, and returns the number of bytes.
pub simd fn Pairs.write(edit self, edit text: [u8]) -> Size {
  require text.size >= batch_pairs * max_pair_bytes

  claim @added == old @added and @size == 0

  count = replace(edit @size, 0)
  ids = @ids[..2 * count]
  var largest: u64 = 0, at: Size = 0
  for id in ids { largest = max(largest, id) }
  if largest < 100_000_000 { return write_short(@ids, count, edit text) }

  for pair in 0..count {
    at = write_long(edit text, at, ids[2 * pair], ' ')
    at = write_long(edit text, at, ids[2 * pair + 1], '\n')
  }

  at
}

// Writes the first `count` pairs, whose ids have at most eight digits.
inline fn write_short(ids: [u64; 2 * batch_pairs], count: Size, edit text: [u8]) -> Size {
  require count <= batch_pairs

  var words = [u64(0); 2 * batch_pairs], sizes = [u8(0); 2 * batch_pairs]
  for row in 0..count.ceil_div(4) {
    var numbers = [u64(0); 8], zeros = [u64(0); 8]
    for k in 0..8 { numbers[k] = ids[8 * row + k] }
    digits = eight_digits_of_each(numbers)
    for k in 0..8 { zeros[k] = u64(leading_zero_bits(digits[k])) }
    for k in 0..8 {
      words[8 * row + k] = (digits[k] | ascii_zeros) >> Int(zeros[k] & 56)
    }

    for k in 0..8 { sizes[8 * row + k] = u8(8 - (zeros[k] & 56) / 8) }
  }

  var at: Size = 0
  for pair in 0..count {
    // There's room for this much even after the last pair, and it's more than two bytes can reach.
    edit line = text[at..at + 512]
    space = Int(sizes[2 * pair])
    line_break = space + 1 + Int(sizes[2 * pair + 1])
    line.store_le64(0, words[2 * pair])
    line[space] = ' '
    line.store_le64(space + 1, words[2 * pair + 1])
    line[line_break] = '\n'
    at += line_break + 1
  }

  at
}

const ascii_zeros: u64 = 0x3030_3030_3030_3030

// Returns the digits of a number below 10^8, one in each byte, with the first in the lowest. The
// later steps divide all the parts at once, by multiplying.
inline fn eight_digits(number: u64) -> u64 {
  require number < 100_000_000

  fours = (number / 10_000) | ((number % 10_000) << 32)
  hundreds = ((fours * 10_486) >> 20) & 0x0000_007f_0000_007f
  twos = hundreds | ((fours - 100 * hundreds) << 16)
  tens = ((twos * 103) >> 10) & 0x000f_000f_000f_000f
  tens | ((twos - 10 * tens) << 8)
}

// The same for a row of numbers, with each step in lanes that are just wide enough. Past a batch's
// last pair the row has whatever was there before, so the arithmetic has to wrap.
inline fn eight_digits_of_each(numbers: [u64; 8]) -> [u64; 8] {
  var high = [u64(0); 8], low = [u64(0); 8]
  for k in 0..8 { high[k] = (u64(u32.wrap(numbers[k])) * 109_951_163) >> 40 }
  for k in 0..8 { low[k] = numbers[k] -% high[k] * 10_000 }
  var bytes = [u8(0); 64], digits = [u64(0); 8]
  for k in 0..8 { bytes.store_le64(8 * k, high[k] | (low[k] <<% 32)) }
  for k in 0..16 {
    four = bytes.load_le32(4 * k)
    hundreds = (four *% 5243) >> 19
    bytes.store_le32(4 * k, (four <<% 16) -% hundreds *% ((100 << 16) - 1))
  }

  for k in 0..32 {
    two = bytes.load_le16(2 * k)
    tens = (two *% 103) >> 10
    bytes.store_le16(2 * k, (two <<% 8) -% tens *% ((10 << 8) - 1))
  }

  for k in 0..8 { digits[k] = bytes.load_le64(8 * k) }
  digits
}

// How far to shift eight digits to drop their leading zeros. The last digit always stays.
inline fn leading_zero_bits(digits: u64) -> Int { (digits | (1 << 56)).trailing_zeros() & 56 }

// Writes any id and the byte that follows it, and returns where they end.
inline fn write_long(edit text: [u8], start: Size, id: u64, ending: u8) -> Size {
  parts = [id / 10_000_000_000_000_000, id / 100_000_000 % 100_000_000, id % 100_000_000]
  first = if parts[0] > 0 { 0 } else if parts[1] > 0 { 1 } else { 2 }
  digits = eight_digits(parts[first])
  text.store_le64(start, (digits | ascii_zeros) >> leading_zero_bits(digits))
  var at = start + 8 - leading_zero_bits(digits) / 8
  for part in parts[first + 1..] {
    text.store_le64(at, eight_digits(part) | ascii_zeros)
    at += 8
  }

  text[at] = ending
  at + 1
}
