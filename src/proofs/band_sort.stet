// Why the counting sort puts each record in its band, once.
part of band_sweep

spec fn band_of(record: Packed, bits: Int) -> Int {
  claim 0 <= result < 1 << bits.clamp(1, 32)

  Int(record.y >> (64 - bits.clamp(1, 32)))
}

spec fn in_band(all: [Packed], bits: Int, band: Int) -> Int {
  all.count(record => band_of(record, bits) == band)
}

spec fn below_band(all: [Packed], bits: Int, band: Int) -> Int {
  all.count(record => band_of(record, bits) < band)
}

// Where the counting sort puts record i, counting from the side's first.
spec fn place_of(all: [Packed], bits: Int, i: Int) -> Int {
  require 0 <= i < all.size

  below_band(all, bits, band_of(all[i], bits)) + in_band(all[..i], bits, band_of(all[i], bits))
}

spec fn is_placed(all: [Packed], bits: Int, count: Int, records: [Packed], first: Int) -> Bool {
  0 <= count <= all.size and first >= 0 and every i in 0..count {
    0 <= first + place_of(all, bits, i) < records.size
      and records[first + place_of(all, bits, i)] == all[i]
  }
}

proof fn one_more_record(all: [Packed], bits: Int, i: Int) {
  require 0 <= i < all.size

  claim every b in 0..1 << bits.clamp(1, 32) {
    in_band(all[..i + 1], bits, b) == in_band(all[..i], bits, b) + Int(band_of(all[i], bits) == b)
  }
}

proof fn one_more_band(all: [Packed], bits: Int, band: Int) {
  claim below_band(all, bits, band + 1) == below_band(all, bits, band) + in_band(all, bits, band)
  claim if band <= 0 { below_band(all, bits, band) == 0 }
  claim if band < 0 { in_band(all, bits, band) == 0 }
  claim if band >= 1 << bits.clamp(1, 32) { below_band(all, bits, band) == all.size }
}

proof fn bands_rise(all: [Packed], bits: Int, low: Int, high: Int) {
  require low <= high

  claim below_band(all, bits, low) <= below_band(all, bits, high)
}

proof fn counts_rise(all: [Packed], bits: Int, i: Int, end: Int) {
  require 0 <= i < end <= all.size

  claim in_band(all[..i], bits, band_of(all[i], bits))
    < in_band(all[..end], bits, band_of(all[i], bits))
}

proof fn is_placed_in_band(all: [Packed], bits: Int, i: Int) {
  require 0 <= i < all.size

  claim below_band(all, bits, band_of(all[i], bits))
    <= place_of(all, bits, i)
    < below_band(all, bits, band_of(all[i], bits) + 1)
}

proof fn places_differ(all: [Packed], bits: Int, i: Int) {
  require 0 <= i < all.size

  claim every j in 0..i { place_of(all, bits, j) != place_of(all, bits, i) } by {
    (low, high) = (
      min(band_of(all[i], bits), band_of(all[j], bits)),
      max(band_of(all[i], bits), band_of(all[j], bits)),
    )
    is_placed_in_band(all, bits, i)
    if low == high { counts_rise(all, bits, j, i) } else { bands_rise(all, bits, low + 1, high) }
  }
}

// A band's places have its records, in the order that they came.
proof fn band_is_filled(
  all: [Packed],
  bits: Int,
  records: [Packed],
  first: Int,
  band: Int,
  count: Int,
) {
  require is_placed(all, bits, all.size, records, first), 0 <= count <= all.size
  require first + below_band(all, bits, band) <= records.size

  spec start = first + below_band(all, bits, band)
  spec end = start + in_band(all[..count], bits, band)
  claim end <= records.size
    and records[start..end] == all[..count].filter(record => band_of(record, bits) == band)

  if count > 0 { band_is_filled(all, bits, records, first, band, count - 1) }
}

proof fn bands_are_filled(all: [Packed], bits: Int, records: [Packed], first: Int, band: Int) {
  require is_placed(all, bits, all.size, records, first), first <= records.size, band >= 0

  spec end = first + below_band(all, bits, band)
  claim end <= records.size and every x: Packed {
    records[first..end].count_of(x) == if band_of(x, bits) < band { all.count_of(x) } else { 0 }
  }

  claim every i in first..end {
    i < records.size
      and below_band(all, bits, band_of(records[i], bits))
        <= i - first
        < below_band(all, bits, band_of(records[i], bits) + 1)
  }

  one_more_band(all, bits, band - 1)
  if band > 0 {
    spec start = first + below_band(all, bits, band - 1)
    bands_are_filled(all, bits, records, first, band - 1)
    band_is_filled(all, bits, records, first, band - 1, all.size)
    prove records[first..end] == records[first..start] + records[start..end]
  }
}

proof fn band_is_row(packing: Packing, record: Packed, bits: Int) {
  require 1 <= bits <= packing.position_bits

  claim packing.position(record.y) >> (packing.position_bits - bits) == band_of(record, bits)
}

proof fn placed_in_bands(
  all: [Packed],
  bits: Int,
  bands: Bands,
  packing: Packing,
  records: [Packed],
  first: Int,
) {
  require 1 <= bits <= packing.position_bits, bands.row_bits == packing.position_bits - bits
  require is_placed(all, bits, all.size, records, first), first <= records.size
  require bands.starts.size == (1 << bits) + 1, bands.starts[0] == first, bands.tallest >= 0
  require every b in 0..1 << bits {
    bands.starts[b + 1] == first + below_band(all, bits, b) + in_band(all, bits, b)
  }

  require every record in all { packing.size(record.y) <= bands.tallest }

  claim bands.are_right(packing, records)
  claim bands.end() == first + all.size <= records.size
    and is_permutation(records[first..first + all.size], all)

  prove every b in 0..bands.starts.size { bands.starts[b] == first + below_band(all, bits, b) } by {
    one_more_band(all, bits, b - 1)
  }

  prove every b in 0..bands.starts.size {
    every a in 0..b { bands.starts[a] <= bands.starts[b] }
  }

  bands_are_filled(all, bits, records, first, 1 << bits)
  prove is_permutation(records[first..first + all.size], all)
  prove every i in first..first + all.size {
    packing.position(records[i].y) >> bands.row_bits == band_of(records[i], bits)
      and packing.size(records[i].y) <= bands.tallest
  } by {
    band_is_row(packing, records[i], bits)
  }
}
