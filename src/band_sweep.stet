// Sweeps a narrow strip of packed rectangles from south to north.
//
// One counting sort puts each side in order of bands, which are rows of the map that have a few
// rectangles each. The sweep stops at each rectangle of the smaller side, and compares it with the
// other side's bands that could reach it. That's quick for compact shapes but can be quadratic, so
// `comparisons` says beforehand how long it will take.
import masks
import ./packing { Packed, Packing, Shifted, packed_bytes }
import ./pair_text { Pairs, batch_pairs }
import ./rectangle { Side }
import ./strips { Strip }

const records_per_band = 8

// How many records are compared at once.
const step = 32

// A rectangle that isn't packed, since it spans a strip or is too large. Each side's list is from
// south to north, and covers the whole map.
pub type Large = [List<Shifted>; 2]

pub inline fn reaches(r: Shifted, strip: Strip) -> Bool {
  (r.west < strip.east) & (r.east >= strip.west)
}

// One side's records. Those of band b are `records[starts[b]..starts[b + 1]]`.
type Bands {
  starts: List<u32> = [0, 0],
  row_bits: Int where 0 <= it <= 48 = 0,  // a band is 2^row_bits high
  tallest: Int = 0,
}

fn Bands.first(self) -> Size { @starts[0] }
fn Bands.end(self) -> Size { @starts[@starts.size - 1] }
fn Bands.size(self) -> Int { @end() - @first() }

// The records that may overlap the rows `south..north`.
inline fn Bands.near(self, south: Int, north: Int) -> (Size, Size) {
  last = @starts.size - 1
  first_band = ((south - @tallest) >> @row_bits).clamp(0, last)
  end_band = ((north >> @row_bits) + 1).clamp(0, last)
  (@starts[first_band], @starts[end_band])
}

// It's used for one strip after another. `records` has the parcels and then the works.
pub type BandSweep {
  packing: Packing,
  records: List<Packed>,
  sides: [Bands; 2] = [Bands {}, Bands {}],
}

pub fn BandSweep.new(packing: Packing, capacity: Size) -> BandSweep {
  BandSweep { packing, records: List.filled(capacity + step, Packed { x: 0, y: 0 }) }
}

// Replaces one side's records. The parcels have to be sorted before the works.
pub simd fn BandSweep.sort(edit self, side: Side, bytes: [u8]) {
  (packing, count) = (@packing, bytes.size / packed_bytes)
  first = if side is :parcel { 0 } else { @sides[0].end() }
  band_bits = (count / records_per_band).bit_width().clamp(1, packing.position_bits)
  edit bands = @sides[Int(side)]
  bands.row_bits = packing.position_bits - band_bits
  bands.starts.clear()
  bands.starts.grow_to((1 << band_bits) + 1, 0)

  var tallest = 0
  for i in 0..count {
    y = Packed.load(bytes, i * packed_bytes).y
    bands.starts[Int(y >> (64 - band_bits)) + 1] +%= 1
    tallest = max(tallest, packing.size(y))
  }

  bands.tallest = tallest

  // For now, each band's start is one item along. Filling the band moves it to the next's start.
  var start = u32(first)
  for edit item in bands.starts { start += replace(edit item, start) }
  for i in 0..count {
    record = Packed.load(bytes, i * packed_bytes)
    edit next = bands.starts[Int(record.y >> (64 - band_bits)) + 1]
    @records[next] = record
    next +%= 1
  }
}

// Calls `visit` with each rectangle that the sweep stops at, and its side.
inline fn BandSweep.each_stop<E>(
  self,
  strip: Strip,
  large: Large,
  visit: fn(Side, Shifted) fails E,
) {
  smaller = if @sides[0].size() < @sides[1].size() { Side.parcel } else { Side.work }
  packing = @packing
  bands = @sides[Int(smaller)]
  for record in @records[bands.first()..bands.end()] { visit(smaller, packing.unpack(record)) }
  for side in Side.all {
    for r in large[Int(side)] {
      if reaches(r, strip) { visit(side, r) }
    }
  }
}

// How many records `sweep` would compare.
pub simd fn BandSweep.comparisons(self, strip: Strip, large: Large) -> Int {
  var total = 0
  @each_stop(strip, large, (side, r) => {
    (first, end) = @sides[Int(side.opposite())].near(r.south, r.north)
    total += end - first
  })

  total
}

// Adds each overlapping pair that the strip owns to `pairs`, unless both are large. The strip owns
// a pair if it has the western edge of the overlap. `empty` is called whenever `pairs` needs room.
pub simd fn BandSweep.sweep<E>(
  self,
  strip: Strip,
  large: Large,
  edit pairs: Pairs,
  empty: fn(edit Pairs) fails E,
) {
  packing = @packing
  @each_stop(strip, large, (side, r) => {
    (first, end) = @sides[Int(side.opposite())].near(r.south, r.north)
    least_west = if r.west < strip.west { strip.west } else { Int.min_value() }
    for at in first..end by step {
      others = @records[at..at + step]
      var found = overlapping(packing, others, r, least_west)
      found &= (u64(1) << min(end - at, step)) - 1
      if pairs.size > batch_pairs - step { empty(edit pairs) }
      while found != 0 {
        (own_id, other_id) = (u64.wrap(r.id), packing.id(others[masks.first_set_bit(found)]))
        if side is :parcel { pairs.add(own_id, other_id) } else { pairs.add(other_id, own_id) }
        found = masks.clear_first_set_bit(found)
      }
    }
  })
}

// Returns a bit for each of `others` that overlaps `r`, and starts no further west than it may.
inline fn overlapping(packing: Packing, others: [Packed], r: Shifted, least_west: Int) -> u64 {
  require others.size == step

  var found: u64 = 0
  for row in 0..step / 8 {
    var xs = [u64(0); 8], ys = [u64(0); 8], bits: u8 = 0
    for k in 0..8 { xs[k] = others[8 * row + k].x }
    for k in 0..8 { ys[k] = others[8 * row + k].y }
    for k in 0..8 {
      (west, south) = (packing.position(xs[k]), packing.position(ys[k]))
      (east, north) = (west +% packing.size(xs[k]), south +% packing.size(ys[k]))
      overlaps = (west < r.east) & (r.west < east) & (south < r.north) & (r.south < north)
      bits |= if overlaps & (west >= least_west) { u8(1) << k } else { 0 }
    }

    found |= u64(bits) << (8 * row)
  }

  found
}
