// Sweeps a narrow strip of packed rectangles from south to north.
//
// One counting sort puts each side in order of bands, which are rows of the map that have a few
// rectangles each. The sweep stops at each rectangle of the smaller side, and compares it with the
// other side's bands that could reach it. That's quick for compact shapes but can be quadratic, so
// `comparisons` says beforehand how long it will take.
part proofs/band_sort, proofs/band_steps

import cpu/simd512
import ./bits { set_bits }
import ./heap
import ./layout { is_in, owns }
import ./packing { Packed, Packing, Shifted, overlap, packed_bytes }
import ./pair_text { Pairs, batch_pairs }
import ./rectangle { Side }
import ./strips { Strip }

const records_per_band = 8
const prefetch_records = 16

// How many records are compared at once, and how many such steps are lined up before they're taken.
const step = 32
const batch_steps = 64

// A rectangle that isn't packed, since it spans a strip or is too large. Each side's list is from
// south to north, and covers the whole map.
pub type Large = [List<Shifted>; 2]

pub inline fn reaches(r: Shifted, strip: Strip) -> Bool {
  (r.west < strip.east) & (r.east >= strip.west)
}

// One side's records. Those of band b are `records[starts[b]..starts[b + 1]]`.
type Bands {
  starts: List<u32> = [0, 0],
  row_bits: Int where 0 <= it <= 32 = 0,  // a band is 2^row_bits high
  tallest: Int = 0,
}

fn Bands.first(self) -> Size { @starts[0] }
fn Bands.end(self) -> Size { @starts[@starts.size - 1] }
fn Bands.size(self) -> Int { @end() - @first() }

// Whether each of the side's records is in the band that has its southern edge, and none is taller
// than `tallest`.
spec fn Bands.are_right(self, packing: Packing, records: [Packed]) -> Bool {
  @starts.size >= 2
    and (every b in 0..@starts.size {
      every a in 0..b { @starts[a] <= @starts[b] }
    })
    and @end() <= records.size
    and @tallest >= 0
    and every i in @first()..@end() {
      band = packing.position(records[i].y) >> @row_bits
      band < @starts.size - 1
        and @starts[band] <= i < @starts[band + 1]
        and packing.size(records[i].y) <= @tallest
    }
}

// It's used for one strip after another. `records` has the parcels and then the works.
pub type BandSweep {
  packing: Packing,
  records: List<Packed>,
  sides: [Bands; 2] = [Bands {}, Bands {}],
}

pub fn BandSweep.new(packing: Packing, capacity: Size) -> BandSweep {
  claim result.records.size <= capacity + 32

  var records = heap.list_to_be<Packed>(:given_back, capacity + step, packed_bytes)
  records.grow_to(capacity + step, Packed { x: 0, y: 0 })
  var sweep = BandSweep { packing, records }
  for edit bands in sweep.sides { bands.starts.reserve_exact(capacity / 4 + 1) }
  sweep
}

pub spec fn BandSweep.is_sorted(self, side: Side) -> Bool {
  @sides[Int(side)].are_right(@packing, @records)
}

pub spec fn BandSweep.records_of(self, side: Side) -> [Packed] {
  bands = @sides[Int(side)]
  if @is_sorted(side) { @records[bands.first()..bands.end()] } else { [] }
}

pub spec fn records_in(bytes: [u8]) -> [Packed] {
  claim result.size == bytes.size / packed_bytes

  range_list(0, bytes.size / packed_bytes).map(i => Packed.load(bytes, i * packed_bytes))
}

// Replaces one side's records. The parcels have to be sorted before the works.
pub simd fn BandSweep.sort(edit self, side: Side, bytes: [u8]) {
  proved require side is :parcel or @is_sorted(:parcel)

  claim @is_sorted(side) and is_permutation(@records_of(side), records_in(bytes))
  claim @packing == old @packing

  // The bands keep to the room that `new` gave them.
  claim @sides[Int(side)].starts.size <= bytes.size / packed_bytes / 4 + 3
  claim if side is :work {
    @is_sorted(:parcel) and @records_of(:parcel) == (old self).records_of(:parcel)
  }

  spec all = records_in(bytes)
  (packing, count) = (@packing, bytes.size / packed_bytes)
  first = if side is :parcel { 0 } else { @sides[0].end() }
  band_bits = (count / records_per_band).bit_width().clamp(1, packing.position_bits)
  edit bands = @sides[Int(side)]
  bands.row_bits = packing.position_bits - band_bits
  bands.starts.clear()
  bands.starts.grow_to((1 << band_bits) + 1, 0)

  var tallest = 0
  for i in 0..count {
    invariant bands.starts.size == (1 << band_bits) + 1 and bands.starts[0] == 0 and tallest >= 0
    invariant every b in 0..1 << band_bits {
      bands.starts[b + 1] == in_band(all[..i], band_bits, b)
    }

    invariant every j in 0..i { packing.size(all[j].y) <= tallest }

    proof one_more_record(all, band_bits, i)
    y = Packed.load(bytes, i * packed_bytes).y
    bands.starts[Int(y >> (64 - band_bits)) + 1] += 1
    tallest = max(tallest, packing.size(y))
    @records.prefetch(first + i)  // In order, this is quicker than the misses that it saves below.
  }

  bands.tallest = tallest

  // For now, each band's start is one item along. Filling the band moves it to the next's start.
  var start = u32(first)
  spec counts = bands.starts
  for at, edit item in bands.starts {
    invariant start == first + below_band(all, band_bits, at - 1)
    invariant every b in 0..counts.size {
      bands.starts[b]
        == if b < at { first + below_band(all, band_bits, b - 1) } else { Int(counts[b]) }
    }

    proof one_more_band(all, band_bits, at - 1)

    // This step only makes the proof quicker.
    prove item == in_band(all, band_bits, at - 1)
    start += replace(edit item, start)
  }

  for i in 0..count {
    invariant bands.starts.size == counts.size and bands.starts[0] == first
    invariant every b in 0..1 << band_bits {
      bands.starts[b + 1] == first + below_band(all, band_bits, b) + in_band(all[..i], band_bits, b)
    }

    invariant @records.size == old @records.size
    invariant every j in 0..min(first, @records.size) { @records[j] == (old @records)[j] }
    invariant is_placed(all, band_bits, i, @records, first)

    proof {
      one_more_record(all, band_bits, i)
      places_differ(all, band_bits, i)
    }

    ahead = Packed.load(bytes, min(i + prefetch_records, count - 1) * packed_bytes)
    @records.prefetch(bands.starts[Int(ahead.y >> (64 - band_bits)) + 1])
    record = Packed.load(bytes, i * packed_bytes)
    edit next = bands.starts[Int(record.y >> (64 - band_bits)) + 1]
    @records[next] = record
    next += 1
  }

  proof placed_in_bands(all, band_bits, bands, packing, @records, first)
}

// The side's records that may overlap the rectangle's rows.
inline fn BandSweep.near(self, side: Side, r: Shifted) -> (Size, Size) {
  spec sorted = @sides[Int(side)]

  // The bands near a rectangle hold all that could overlap it.
  claim if @is_sorted(side) and r.south <= r.north {
    sorted.first() <= result.0 <= result.1 <= sorted.end()
      and every i in sorted.first()..sorted.end() {
        if overlap(r, @packing.unpack(@records[i])) { result.0 <= i < result.1 }
      }
  }

  bands = @sides[Int(side)]
  last = bands.starts.size - 1
  first_band = ((r.south - bands.tallest) >> bands.row_bits).clamp(0, last)
  end_band = ((r.north >> bands.row_bits) + 1).clamp(0, last)
  (bands.starts[first_band], bands.starts[end_band])
}

// The sweep stops at each record of this side, and at each large rectangle.
fn BandSweep.smaller_side(self) -> Side {
  if @sides[0].size() < @sides[1].size() { :parcel } else { :work }
}

// How many records `sweep` would compare.
pub simd fn BandSweep.comparisons(self, strip: Strip, large: Large) -> Int {
  smaller = @smaller_side()
  bands = @sides[Int(smaller)]
  var total = 0
  for record in @records[bands.first()..bands.end()] {
    (first, end) = @near(smaller.opposite(), @packing.unpack(record))
    total += end - first
  }

  for side in Side.all {
    for r in large[Int(side)] {
      if not reaches(r, strip) { continue }

      (first, end) = @near(side.opposite(), r)
      total += end - first
    }
  }

  total
}

// What the sweep relies on. Dealing gives a strip only records that fit and that are in it.
pub spec fn BandSweep.suits(self, strip: Strip, large: Large) -> Bool {
  (every r in @small(:parcel) + @small(:work) {
    r.id >= 0 and @packing.has_room_for(r) and is_in(r, strip)
  }) and every r in large[0] + large[1] { r.id >= 0 and r.west <= r.east and r.south <= r.north }
}

pub spec fn BandSweep.small(self, side: Side) -> [Shifted] {
  @records_of(side).map(record => @packing.unpack(record))
}

// Of all the ways to choose a parcel and a work, how many overlap, belong to the strip, and have
// these ids.
pub spec fn times_due(parcels: [Shifted], works: [Shifted], strip: Strip, ids: (u64, u64)) -> Int {
  parcels.sum(parcel => works.count(work => is_due(parcel, work, strip, ids)))
}

spec fn is_due(parcel: Shifted, work: Shifted, strip: Strip, ids: (u64, u64)) -> Bool {
  overlap(parcel, work)
    and owns(strip, parcel, work)
    and ids == (u64.wrap(parcel.id), u64.wrap(work.id))
}

// Finds each overlapping pair that the strip owns, unless both are large. `empty` gets them in
// batches, and has to empty each.
pub simd fn BandSweep.sweep<E>(
  self,
  strip: Strip,
  large: Large,
  edit pairs: Pairs,
  empty: fn(edit Pairs) fails E,
) {
  proved require @is_sorted(:parcel), @is_sorted(:work)

  // Each such pair is added once, and no other is. None is left waiting.
  claim if succeeds and @suits(strip, large) {
    every ids: (u64, u64) {
      pairs.added.count_of(ids) - (old pairs.added).count_of(ids)
        == times_due(@small(:parcel), @small(:work), strip, ids)
          + times_due(large[0], @small(:work), strip, ids)
          + times_due(@small(:parcel), large[1], strip, ids)
    }
  }

  claim if succeeds { pairs.size == 0 }

  var steps = [Step {}; batch_steps], count: Size = 0
  smaller = @smaller_side()
  bands = @sides[Int(smaller)]
  spec suits = @suits(strip, large)
  for done, record in @records[bands.first()..bands.end()] {
    invariant count < batch_steps
    invariant if suits {
      pairs.added + @to_find(steps[..count])
        == old pairs.added + @all_pairs(smaller, @small(smaller)[..done], strip)
    }

    proof one_more_stop(self, smaller, @small(smaller), strip, done)
    @stop_at(smaller, @packing.unpack(record), strip, edit steps, edit count, edit pairs, empty)
  }

  spec of_small = old pairs.added + @all_pairs(smaller, @small(smaller), strip)
  for side in Side.all {
    invariant count < batch_steps

    spec earlier = of_small + if side is :work { @all_pairs(:parcel, large[0], strip) } else { [] }
    for done, r in large[Int(side)] {
      invariant count < batch_steps
      invariant if suits {
        pairs.added + @to_find(steps[..count])
          == earlier + @all_pairs(side, large[Int(side)][..done], strip)
      }

      proof one_more_stop(self, side, large[Int(side)], strip, done)
      if reaches(r, strip) {
        @stop_at(side, r, strip, edit steps, edit count, edit pairs, empty)
      }
    }
  }

  @take_steps(edit steps[..count], edit pairs, empty)
  empty(edit pairs)
  prove if suits {
    pairs.added
      == of_small + @all_pairs(:parcel, large[0], strip) + @all_pairs(:work, large[1], strip)
  }

  prove every ids: (u64, u64) {
    @all_pairs(smaller, @small(smaller), strip).count_of(ids)
        == times_due(@small(:parcel), @small(:work), strip, ids)
      and @all_pairs(:parcel, large[0], strip).count_of(ids)
        == times_due(large[0], @small(:work), strip, ids)
      and @all_pairs(:work, large[1], strip).count_of(ids)
        == times_due(@small(:parcel), large[1], strip, ids)
  } by {
    pairs_are_due(self, smaller, @small(smaller), strip, ids)
    pairs_are_due(self, :parcel, large[0], strip, ids)
    pairs_are_due(self, :work, large[1], strip, ids)
  }
}

// Lines up the steps that compare a rectangle with the other side's records, after the first
// `count`.
inline fn BandSweep.stop_at<E>(
  self,
  side: Side,
  r: Shifted,
  strip: Strip,
  edit steps: [Step; batch_steps],
  edit count: Size,
  edit pairs: Pairs,
  empty: fn(edit Pairs) fails E,
) {
  proved require count < batch_steps, @is_sorted(side.opposite())

  spec suits = @can_stop_at(side, r, strip)
  spec before = old pairs.added + @to_find((old steps)[..old count])
  claim if succeeds { count < batch_steps }
  claim if succeeds and suits {
    pairs.added + @to_find(steps[..count])
      == before + pairs_with(side, r, @small(side.opposite()), strip)
  }

  (first, end) = @near(side.opposite(), r)
  var at = first
  while at < end {
    invariant if suits {
      pairs.added + @to_find(steps[..count])
        == before + @pairs_between(side, r, strip, first, min(at, end))
    }

    spec lined_up = steps[..count]
    steps[count] = Step(@packing, side, r, strip, at, end)
    proof if suits { a_step_finds_its_pairs(self, side, r, strip, first, at, end) }
    prove steps[..count + 1] == lined_up + [steps[count]]
    at += step
    count += 1
    if count == batch_steps {
      @take_steps(edit steps, edit pairs, empty)
      count = 0
    }
  }

  proof if suits { the_rest_are_apart(self, side, r, strip, first, end) }
}

// Compares a rectangle with the records from `at` on that have a bit in `found`.
data Step {
  id: u64 = 0,
  side: Side = :parcel,
  west: u32 = 0,
  south: u32 = 0,
  east: u32 = 0,
  north: u32 = 0,
  least_west: u32 = 0,  // for a record, if the strip is to own the pair
  at: u32 = 0,
  found: u32 = 0,
}

// Takes the records from `at`, and none from `end` on.
inline fn Step.new(
  packing: Packing,
  side: Side,
  r: Shifted,
  strip: Strip,
  at: Size,
  end: Size,
) -> Step {
  // No record reaches the first or last position, so those can stand for anything beyond them.
  last = packing.last_position()
  Step {
    id: u64(r.id),
    side,
    west: u32(r.west.clamp(0, last)),
    south: u32(r.south.clamp(0, last)),
    east: u32(r.east.clamp(0, last)),
    north: u32(r.north.clamp(0, last)),
    least_west: if r.west < strip.west { u32(strip.west.clamp(0, last)) } else { 0 },
    at: u32(at),
    found: ~u32(0) >> max(step - (end - at), 0),
  }
}

fn BandSweep.take_steps<E>(
  self,
  edit steps: [Step],
  edit pairs: Pairs,
  empty: fn(edit Pairs) fails E,
) {
  claim if succeeds { pairs.added == old pairs.added + @to_find(old steps) }

  compare(@packing, @records, edit steps)
  proof compared_steps(self, old steps, steps)
  var done: Size = 0
  loop {
    invariant done <= steps.size
      and pairs.added == old pairs.added + all_marked(@packing, @records, steps[..done])

    done += add_pairs(@packing, @records, steps[done..], edit pairs)
    if done == steps.size { return }
    empty(edit pairs)
  }
}

// Leaves each step only the bits of the records that overlap its rectangle.
simd fn compare(packing: Packing, records: [Packed], edit steps: [Step]) {
  claim steps.size == old steps.size
  claim every i in 0..steps.size { is_compared(packing, records, (old steps)[i], steps[i]) }

  simd512.enable()
  (position_shift, size_mask) = (32 - packing.position_bits, packing.size_mask())
  for edit s in steps {
    others = records[Int(s.at)..Int(s.at) + step]
    var found: u32 = 0
    for row in 0..step / 16 {
      invariant every k in 0..64 {
        has_bit(found, k) == (k < 16 * row and s.accepts(packing, records, k))
      }

      [x_lows, x_highs, y_lows, y_highs] = quarters(others[16 * row..16 * row + 16])
      var matching: u16 = 0
      for k in 0..16 {
        invariant every j in 0..64 {
          has_bit(matching, j) == (j < k and s.accepts(packing, records, 16 * row + j))
        }

        (west, south) = (x_highs[k] >> position_shift, y_highs[k] >> position_shift)
        (east, north) = (west + (x_lows[k] & size_mask), south + (y_lows[k] & size_mask))
        overlaps = (west < s.east) & (s.west < east) & (south < s.north) & (s.south < north)
        proof {
          halves_have_the_edges(packing, others[16 * row + k].x)
          bits.bit_of_two_bytes(matching, k, overlaps & (west >= s.least_west))
        }

        matching |= if overlaps & (west >= s.least_west) { u16(1) << k } else { 0 }
      }

      found |= u32(matching) << (16 * row)
    }

    s.found &= found
  }
}

// Returns a row for each 32 bits of sixteen records.
inline fn quarters(records: [Packed]) -> [[u32; 16]; 4] {
  require records.size == 16

  claim every k in 0..16 {
    result[0][k] == u32.wrap(records[k].x)
      and result[1][k] == records[k].x >> 32
      and result[2][k] == u32.wrap(records[k].y)
      and result[3][k] == records[k].y >> 32
  }

  var words = [[u32(0); 16]; 4]
  for row in 0..4 {
    invariant every done in 0..row { is_in_words(records[4 * done..4 * done + 4], words[done]) }

    words[row] = words_of(records[4 * row..4 * row + 4])
  }

  (first_lows, first_highs) = unzip(words[0], words[1])
  (second_lows, second_highs) = unzip(words[2], words[3])
  (x_lows, y_lows) = unzip(first_lows, second_lows)
  (x_highs, y_highs) = unzip(first_highs, second_highs)
  [x_lows, x_highs, y_lows, y_highs]
}

spec fn is_in_words(records: [Packed], words: [u32; 16]) -> Bool {
  records.size == 4 and every k in 0..4 {
    words[4 * k] == u32.wrap(records[k].x)
      and words[4 * k + 1] == records[k].x >> 32
      and words[4 * k + 2] == u32.wrap(records[k].y)
      and words[4 * k + 3] == records[k].y >> 32
  }
}

inline fn words_of(records: [Packed]) -> [u32; 16] {
  require records.size == 4

  claim is_in_words(records, result)

  var halves = [u64(0); 8], bytes = [u8(0); 64], words = [u32(0); 16]
  for k in 0..4 {
    halves[2 * k] = records[k].x
    halves[2 * k + 1] = records[k].y
  }

  for k in 0..8 { bytes.store_le64(8 * k, halves[k]) }
  for k in 0..16 { words[k] = bytes.load_le32(4 * k) }
  words
}

// Returns the even items of the two rows, and the odd ones.
inline fn unzip(a: [u32; 16], b: [u32; 16]) -> ([u32; 16], [u32; 16]) {
  claim every k in 0..8 {
    result.0[k] == a[2 * k]
      and result.0[8 + k] == b[2 * k]
      and result.1[k] == a[2 * k + 1]
      and result.1[8 + k] == b[2 * k + 1]
  }

  var evens = [u32(0); 16], odds = [u32(0); 16]
  for k in 0..16 {
    evens[k] = if k < 8 { a[2 * k % 16] } else { b[2 * k % 16] }
  }

  for k in 0..16 {
    odds[k] = if k < 8 { a[(2 * k + 1) % 16] } else { b[(2 * k + 1) % 16] }
  }

  (evens, odds)
}

// Adds the pairs of as many steps as there's sure to be room for, and returns how many that is.
simd fn add_pairs(packing: Packing, records: [Packed], steps: [Step], edit pairs: Pairs) -> Size {
  claim result <= steps.size
    and pairs.added == old pairs.added + all_marked(packing, records, steps[..result])

  for number, s in steps {
    spec before = pairs.added
    if pairs.size > batch_pairs - step { return number }

    others = records[Int(s.at)..Int(s.at) + step]
    var found = s.found
    while found != 0 {
      invariant pairs.added + marked(packing, records, s, found)
        == before + marked(packing, records, s, s.found)

      proof first_marked(packing, records, s, found)
      other_id = packing.id(others[found.trailing_zeros()])
      if s.side is :parcel { pairs.add(s.id, other_id) } else { pairs.add(other_id, s.id) }
      found &= found - 1
    }

    proof first_marked(packing, records, s, 0)
  }

  steps.size
}
