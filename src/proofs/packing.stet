// The facts about bits that the packing's claims rest on.
part of packing

proof fn id_comes_back(bits: HalfIdBits, id: u64) {
  require (id >> bits) >> bits == 0

  claim id & ((u64(1) << bits) - 1) < 1 << bits and id >> bits < 1 << bits
  claim (id & ((u64(1) << bits) - 1)) | ((id >> bits) <<% bits) == id
}

proof fn word_comes_back(packing: Packing, low: Int, high: Int, half_id: u64) {
  require 0 <= low <= high < 1 << packing.position_bits, high - low < 1 << packing.size_bits()
  require half_id < 1 << packing.half_id_bits

  spec word = packing.word(low, high, half_id)
  claim packing.position(word) == low
  claim packing.size(word) == high - low
  claim (word >> packing.size_bits()) & packing.half_id_mask() == half_id

  middle_comes_back(
    u64(low) <<% (64 - packing.position_bits),
    half_id,
    u64(high - low),
    packing.size_bits(),
    packing.half_id_bits,
  )
}

proof fn middle_comes_back(top: u64, middle: u64, bottom: u64, bottom_bits: Int, bits: HalfIdBits) {
  require 1 <= bottom_bits <= 32, bottom_bits + bits < 64
  require bottom >> bottom_bits == 0, middle >> bits == 0
  require top & ((u64(1) << (bottom_bits + bits)) - 1) == 0

  claim ((top | (middle <<% bottom_bits) | bottom) >> bottom_bits) & ((u64(1) << bits) - 1)
    == middle
}

spec fn is_int(n: Int) -> Bool { Int.min_value() <= n <= Int.max_value() }

proof fn both_are_below(bits: Int, a: Int, b: Int) {
  require 0 <= bits <= 32, is_int(a), is_int(b)

  claim (u64.wrap(a | b) >> bits == 0) == (0 <= a < 1 << bits and 0 <= b < 1 << bits)
}

proof fn all_are_below(bits: Int, a: Int, b: Int, c: Int, d: Int) {
  require 0 <= bits <= 32, is_int(a), is_int(b), is_int(c), is_int(d)

  claim (u64.wrap(a | b | c | d) >> bits == 0)
    == (0 <= a < 1 << bits and 0 <= b < 1 << bits and 0 <= c < 1 << bits and 0 <= d < 1 << bits)
}
