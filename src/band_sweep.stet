// Sweeps a narrow strip of packed rectangles from south to north.
//
// One counting sort puts each side in order of bands, which are rows of the map that have a few
// rectangles each. The sweep stops at each rectangle of the smaller side, and compares it with the
// other side's bands that could reach it. That's quick for compact shapes but can be quadratic, so
// `comparisons` says beforehand how long it will take.
part proofs/band_sweep

import cpu/simd512
import ./packing { Packed, Packing, Shifted, overlap, packed_bytes }
import ./pair_text { Pairs, batch_pairs }
import ./rectangle { Side }
import ./strips { Strip }

const records_per_band = 8
const prefetch_records = 16

// How many records are compared at once, and how many such steps are lined up before they're taken.
const step = 32
const batch_steps = 64

// A rectangle that isn't packed, since it spans a strip or is too large. Each side's list is from
// south to north, and covers the whole map.
pub type Large = [List<Shifted>; 2]

pub inline fn reaches(r: Shifted, strip: Strip) -> Bool {
  (r.west < strip.east) & (r.east >= strip.west)
}

// One side's records. Those of band b are `records[starts[b]..starts[b + 1]]`.
type Bands {
  starts: List<u32> = [0, 0],
  row_bits: Int where 0 <= it <= 32 = 0,  // a band is 2^row_bits high
  tallest: Int = 0,
}

fn Bands.first(self) -> Size { @starts[0] }
fn Bands.end(self) -> Size { @starts[@starts.size - 1] }
fn Bands.size(self) -> Int { @end() - @first() }

// Whether each of the side's records is in the band that has its southern edge, and none is taller
// than `tallest`.
spec fn Bands.are_right(self, packing: Packing, records: [Packed]) -> Bool {
  @starts.size >= 2
    and (every b in 0..@starts.size {
      every a in 0..b { @starts[a] <= @starts[b] }
    })
    and @end() <= records.size
    and @tallest >= 0
    and every i in @first()..@end() {
      band = packing.position(records[i].y) >> @row_bits
      band < @starts.size - 1
        and @starts[band] <= i < @starts[band + 1]
        and packing.size(records[i].y) <= @tallest
    }
}

// It's used for one strip after another. `records` has the parcels and then the works.
pub type BandSweep {
  packing: Packing,
  records: List<Packed>,
  sides: [Bands; 2] = [Bands {}, Bands {}],
}

pub fn BandSweep.new(packing: Packing, capacity: Size) -> BandSweep {
  BandSweep { packing, records: List.filled(capacity + step, Packed { x: 0, y: 0 }) }
}

pub spec fn BandSweep.is_sorted(self, side: Side) -> Bool {
  @sides[Int(side)].are_right(@packing, @records)
}

pub spec fn BandSweep.records_of(self, side: Side) -> [Packed] {
  bands = @sides[Int(side)]
  if @is_sorted(side) { @records[bands.first()..bands.end()] } else { [] }
}

pub spec fn records_in(bytes: [u8]) -> [Packed] {
  claim result.size == bytes.size / packed_bytes

  range_list(0, bytes.size / packed_bytes).map(i => Packed.load(bytes, i * packed_bytes))
}

// Replaces one side's records. The parcels have to be sorted before the works.
pub simd fn BandSweep.sort(edit self, side: Side, bytes: [u8]) {
  proved require side is :parcel or @is_sorted(:parcel)

  claim @is_sorted(side) and is_permutation(@records_of(side), records_in(bytes))
  claim @packing == old @packing
  claim if side is :work {
    @is_sorted(:parcel) and @records_of(:parcel) == (old self).records_of(:parcel)
  }

  spec all = records_in(bytes)
  (packing, count) = (@packing, bytes.size / packed_bytes)
  first = if side is :parcel { 0 } else { @sides[0].end() }
  band_bits = (count / records_per_band).bit_width().clamp(1, packing.position_bits)
  edit bands = @sides[Int(side)]
  bands.row_bits = packing.position_bits - band_bits
  bands.starts.clear()
  bands.starts.grow_to((1 << band_bits) + 1, 0)

  var tallest = 0
  for i in 0..count {
    invariant bands.starts.size == (1 << band_bits) + 1 and bands.starts[0] == 0 and tallest >= 0
    invariant every b in 0..1 << band_bits {
      bands.starts[b + 1] == in_band(all[..i], band_bits, b)
    }

    invariant every j in 0..i { packing.size(all[j].y) <= tallest }

    proof one_more_record(all, band_bits, i)
    y = Packed.load(bytes, i * packed_bytes).y
    bands.starts[Int(y >> (64 - band_bits)) + 1] += 1
    tallest = max(tallest, packing.size(y))
    @records.prefetch(first + i)  // In order, this is quicker than the misses that it saves below.
  }

  bands.tallest = tallest

  // For now, each band's start is one item along. Filling the band moves it to the next's start.
  var start = u32(first)
  spec counts = bands.starts
  for at, edit item in bands.starts {
    invariant start == first + below_band(all, band_bits, at - 1)
    invariant every b in 0..counts.size {
      bands.starts[b]
        == if b < at { first + below_band(all, band_bits, b - 1) } else { Int(counts[b]) }
    }

    proof one_more_band(all, band_bits, at - 1)
    start += replace(edit item, start)
  }

  for i in 0..count {
    invariant bands.starts.size == counts.size and bands.starts[0] == first
    invariant every b in 0..1 << band_bits {
      bands.starts[b + 1] == first + below_band(all, band_bits, b) + in_band(all[..i], band_bits, b)
    }

    invariant @records.size == old @records.size
    invariant every j in 0..min(first, @records.size) { @records[j] == (old @records)[j] }
    invariant is_placed(all, band_bits, i, @records, first)

    proof {
      one_more_record(all, band_bits, i)
      places_differ(all, band_bits, i)
    }

    ahead = Packed.load(bytes, min(i + prefetch_records, count - 1) * packed_bytes)
    @records.prefetch(bands.starts[Int(ahead.y >> (64 - band_bits)) + 1])
    record = Packed.load(bytes, i * packed_bytes)
    edit next = bands.starts[Int(record.y >> (64 - band_bits)) + 1]
    @records[next] = record
    next += 1
  }

  proof placed_in_bands(all, band_bits, bands, packing, @records, first)
}

// The side's records that may overlap the rectangle's rows.
inline fn BandSweep.near(self, side: Side, r: Shifted) -> (Size, Size) {
  spec sorted = @sides[Int(side)]

  // The bands near a rectangle hold all that could overlap it.
  claim if @is_sorted(side) and r.south <= r.north {
    sorted.first() <= result.0 <= result.1 <= sorted.end()
      and every i in sorted.first()..sorted.end() {
        if overlap(r, @packing.unpack(@records[i])) { result.0 <= i < result.1 }
      }
  }

  bands = @sides[Int(side)]
  last = bands.starts.size - 1
  first_band = ((r.south - bands.tallest) >> bands.row_bits).clamp(0, last)
  end_band = ((r.north >> bands.row_bits) + 1).clamp(0, last)
  (bands.starts[first_band], bands.starts[end_band])
}

// Calls `visit` with each rectangle that the sweep stops at, and its side.
inline fn BandSweep.each_stop<E>(
  self,
  strip: Strip,
  large: Large,
  visit: fn(Side, Shifted) fails E,
) {
  smaller = if @sides[0].size() < @sides[1].size() { Side.parcel } else { Side.work }
  packing = @packing
  bands = @sides[Int(smaller)]
  for record in @records[bands.first()..bands.end()] { visit(smaller, packing.unpack(record)) }
  for side in Side.all {
    for r in large[Int(side)] {
      if reaches(r, strip) { visit(side, r) }
    }
  }
}

// How many records `sweep` would compare.
pub simd fn BandSweep.comparisons(self, strip: Strip, large: Large) -> Int {
  var total = 0
  @each_stop(strip, large, (side, r) => {
    (first, end) = @near(side.opposite(), r)
    total += end - first
  })

  total
}

// Finds each overlapping pair that the strip owns, unless both are large. The strip owns a pair if
// it has the western edge of the overlap. `empty` gets them in batches, and has to empty each.
pub simd fn BandSweep.sweep<E>(self, strip: Strip, large: Large, empty: fn(edit Pairs) fails E) {
  var pairs = Pairs(), steps = [Step {}; batch_steps], count = 0

  // No record reaches the first or last position, so those can stand for anything beyond them.
  last = @packing.last_position()
  @each_stop(strip, large, (side, r) => {
    (first, end) = @near(side.opposite(), r)
    for at in first..end by step {
      steps[count] = Step {
        id: u64(r.id),
        side,
        west: u32(r.west.clamp(0, last)),
        south: u32(r.south.clamp(0, last)),
        east: u32(r.east.clamp(0, last)),
        north: u32(r.north.clamp(0, last)),
        least_west: if r.west < strip.west { u32(strip.west.clamp(0, last)) } else { 0 },
        at: u32(at),
        found: ~u32(0) >> max(step - (end - at), 0),
      }

      count += 1
      if count == batch_steps {
        @take_steps(edit steps, edit pairs, empty)
        count = 0
      }
    }
  })

  @take_steps(edit steps[..count], edit pairs, empty)
  empty(edit pairs)
}

// Compares a rectangle with the records from `at` on that have a bit in `found`.
data Step {
  id: u64 = 0,
  side: Side = :parcel,
  west: u32 = 0,
  south: u32 = 0,
  east: u32 = 0,
  north: u32 = 0,
  least_west: u32 = 0,  // for a record, if the strip is to own the pair
  at: u32 = 0,
  found: u32 = 0,
}

fn BandSweep.take_steps<E>(
  self,
  edit steps: [Step],
  edit pairs: Pairs,
  empty: fn(edit Pairs) fails E,
) {
  compare(@packing, @records, edit steps)
  var done = 0
  loop {
    done += add_pairs(@packing, @records, steps[done..], edit pairs)
    if done == steps.size { return }
    empty(edit pairs)
  }
}

// Leaves each step only the bits of the records that overlap its rectangle.
simd fn compare(packing: Packing, records: [Packed], edit steps: [Step]) {
  simd512.enable()
  (position_shift, size_mask) = (32 - packing.position_bits, packing.size_mask())
  for edit s in steps {
    others = records[Int(s.at)..Int(s.at) + step]
    var found: u32 = 0
    for row in 0..step / 16 {
      [x_lows, x_highs, y_lows, y_highs] = quarters(others[16 * row..16 * row + 16])
      var bits: u16 = 0
      for k in 0..16 {
        (west, south) = (x_highs[k] >> position_shift, y_highs[k] >> position_shift)
        (east, north) = (west + (x_lows[k] & size_mask), south + (y_lows[k] & size_mask))
        overlaps = (west < s.east) & (s.west < east) & (south < s.north) & (s.south < north)
        bits |= if overlaps & (west >= s.least_west) { u16(1) << k } else { 0 }
      }

      found |= u32(bits) << (16 * row)
    }

    s.found &= found
  }
}

// Returns a row for each 32 bits of sixteen records.
inline fn quarters(records: [Packed]) -> [[u32; 16]; 4] {
  require records.size == 16

  var words = [[u32(0); 16]; 4]
  for row in 0..4 {
    var halves = [u64(0); 8], bytes = [u8(0); 64]
    for k in 0..4 {
      halves[2 * k] = records[4 * row + k].x
      halves[2 * k + 1] = records[4 * row + k].y
    }

    for k in 0..8 { bytes.store_le64(8 * k, halves[k]) }
    for k in 0..16 { words[row][k] = bytes.load_le32(4 * k) }
  }

  (first_lows, first_highs) = unzip(words[0], words[1])
  (second_lows, second_highs) = unzip(words[2], words[3])
  (x_lows, y_lows) = unzip(first_lows, second_lows)
  (x_highs, y_highs) = unzip(first_highs, second_highs)
  [x_lows, x_highs, y_lows, y_highs]
}

// Returns the even items of the two rows, and the odd ones.
inline fn unzip(a: [u32; 16], b: [u32; 16]) -> ([u32; 16], [u32; 16]) {
  var evens = [u32(0); 16], odds = [u32(0); 16]
  for k in 0..16 {
    evens[k] = if k < 8 { a[2 * k % 16] } else { b[2 * k % 16] }
  }

  for k in 0..16 {
    odds[k] = if k < 8 { a[(2 * k + 1) % 16] } else { b[(2 * k + 1) % 16] }
  }

  (evens, odds)
}

// Adds the pairs of as many steps as there's sure to be room for, and returns how many that is.
simd fn add_pairs(packing: Packing, records: [Packed], steps: [Step], edit pairs: Pairs) -> Size {
  for number, s in steps {
    if pairs.size > batch_pairs - step { return number }

    others = records[Int(s.at)..Int(s.at) + step]
    var found = s.found
    while found != 0 {
      other_id = packing.id(others[found.trailing_zeros()])
      if s.side is :parcel { pairs.add(s.id, other_id) } else { pairs.add(other_id, s.id) }
      found &= found - 1
    }
  }

  steps.size
}
