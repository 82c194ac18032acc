// Words and lemmas for claims about masks, which have a bit for each item of a batch.
import masks

// The positions of the mask's bits that are set and below `end`, from the lowest up.
pub spec fn set_bits(mask: u64, end: Int) -> [Int] {
  claim every k in result { 0 <= k < end and has_bit(mask, k) }

  range_list(0, end).filter(k => has_bit(mask, k))
}

// A loop that takes a mask's first bit and clears it goes through `set_bits`.
pub proof fn first_bit(mask: u64, end: Int) {
  require 0 <= end <= 64

  spec first = masks.first_set_bit(mask)
  claim if first >= end { set_bits(mask, end) == [] }
  claim set_bits(mask, end)
    == (if first < end { [first] } else { [] }) + set_bits(masks.clear_first_set_bit(mask), end)

  if end > 0 { first_bit(mask, end - 1) }
}

pub proof fn one_more_bit(mask: u64, k: Int) {
  require k >= 0

  claim set_bits(mask, k + 1) == set_bits(mask, k) + if has_bit(mask, k) { [k] } else { [] }
}

pub proof fn bits_of_both(a: u64, b: u64) {
  claim every k in 0..64 { has_bit(a & b, k) == (has_bit(a, k) and has_bit(b, k)) }
  claim every k in 0..64 { has_bit(a & ~b, k) == (has_bit(a, k) and not has_bit(b, k)) }
}

pub proof fn bits_of_part(mask: u64, part: u64, at: Int) {
  require 0 <= at < 64

  claim every k in 0..64 {
    has_bit(mask | (part <<% at), k) == (has_bit(mask, k) or has_bit(part, k - at))
  }
}

pub proof fn lowest_bits(count: Int) {
  require 1 <= count <= 64

  claim every k in 0..64 { has_bit(~u64(0) >> (64 - count), k) == (k < count) }
}

pub proof fn bit_of_byte(mask: u8, k: Int, is_set: Bool) {
  require 0 <= k < 8

  claim every j in 0..64 {
    has_bit(mask | if is_set { u8(1) << k } else { 0 }, j)
      == (has_bit(mask, j) or (is_set and j == k))
  }
}

pub proof fn bit_of_two_bytes(mask: u16, k: Int, is_set: Bool) {
  require 0 <= k < 16

  claim every j in 0..64 {
    has_bit(mask | if is_set { u16(1) << k } else { 0 }, j)
      == (has_bit(mask, j) or (is_set and j == k))
  }
}

pub proof fn lowest_bits_of_half(unset: Int) {
  require 0 <= unset < 32

  claim every k in 0..64 { has_bit(~u32(0) >> unset, k) == (k < 32 - unset) }
}

pub proof fn one_bit(mask: u64, at: Int) {
  require 0 <= at < 64

  claim every k in 0..64 {
    has_bit(mask | (u64(1) << at), k) == (has_bit(mask, k) or k == at)
  }

  claim every k in 0..64 {
    has_bit(mask & ~(u64(1) << at), k) == (has_bit(mask, k) and k != at)
  }
}

pub proof fn bits_on_either_side(at: Int) {
  require 0 <= at < 64

  claim every k in 0..64 { has_bit(~u64(0) <<% at, k) == (k >= at) }
  claim every k in 0..64 { has_bit(~u64(0) >> (63 - at), k) == (k <= at) }
}
