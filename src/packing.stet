// Packs a small rectangle into 16 bytes, where the sweeps' own form takes 40.
part proofs/packing

import ./rectangle { Bounds, Coordinate, Rectangle, Side, share_a_cell }

// A rectangle in the user's units, measured from a packing's origin.
pub data Shifted { id: Int, west: Int, south: Int, east: Int, north: Int }

pub const shifted_bytes = 40

// The parallel join's rule for overlapping.
pub spec fn overlap(a: Shifted, b: Shifted) -> Bool {
  a.west < b.east and b.west < a.east and a.south < b.north and b.south < a.north
}

// From the top down, each word has a position, half of the id and a size. So records that are in
// order of `y` are in order from south to north. The position is within the word's upper 32 bits
// and the size within its lower 32, so that a sweep can work in lanes of that width.
pub data Packed { x: u64, y: u64 }

pub const packed_bytes = 16

pub type PositionBits = Int where 2 <= it <= 32
pub type HalfIdBits = Int where 1 <= it <= 32

// The size gets the bits that the position and the id leave, up to 32.
pub data Packing {
  west: Coordinate,
  south: Coordinate,
  position_bits: PositionBits,
  half_id_bits: HalfIdBits,
} where position_bits + half_id_bits < 64

// Returns a packing for a map that reaches a little beyond `extent`, with ids of up to twice
// `largest_id`, or none if those leave no room for sizes.
pub fn choose(extent: Bounds, largest_id: Int) -> Packing? {
  (width, height) = (extent.east - extent.west, extent.north - extent.south)
  longer = max(width, height)
  position_bits = try PositionBits.of((longer + longer / 8 + 2).bit_width())
  half_id_bits = largest_id.bit_width() / 2 + 1
  if position_bits + half_id_bits >= 64 { return none }

  Packing {
    west: try Coordinate.of(extent.west - ((1 << position_bits) - 1 - width) / 2),
    south: try Coordinate.of(extent.south - ((1 << position_bits) - 1 - height) / 2),
    position_bits,
    half_id_bits,
  }
}

pub inline fn Packing.shift(
  self,
  id: Int,
  west: Int,
  south: Int,
  east: Int,
  north: Int,
) -> Shifted {
  Shifted {
    id,
    west: west - @west,
    south: south - @south,
    east: east - @west,
    north: north - @south,
  }
}

// The same rectangle as the general sweeps take it.
pub fn Packing.rectangle(self, side: Side, r: Shifted) -> Rectangle {
  (west, east) = (r.west + @west, r.east + @west)
  Rectangle(side, r.id, Bounds { west, south: r.south + @south, east, north: r.north + @south })
}

inline fn Packing.size_bits(self) -> Int { min(64 - @position_bits - @half_id_bits, 32) }

pub inline fn Packing.last_position(self) -> Int { (1 << @position_bits) - 1 }

// The first and last positions are kept free, to stand for anything beyond them. A negative number
// has its top bit set, so it doesn't fit either.
pub inline fn Packing.fits(self, r: Shifted) -> Bool {
  claim result == @has_room_for(r)

  edges = u64.wrap((r.west - 1) | (r.south - 1) | (r.east + 1) | (r.north + 1))
  sizes = u64.wrap((r.east - r.west) | (r.north - r.south))
  half_id = u64.wrap(r.id) >> @half_id_bits
  proof {
    all_are_below(@position_bits, r.west - 1, r.south - 1, r.east + 1, r.north + 1)
    both_are_below(@size_bits(), r.east - r.west, r.north - r.south)
  }

  (edges >> @position_bits) | (sizes >> @size_bits()) | (half_id >> @half_id_bits) == 0
}

// If the rectangle doesn't fit, this wraps and the record means nothing.
pub inline fn Packing.pack(self, r: Shifted) -> Packed {
  id = u64.wrap(r.id)
  Packed {
    x: @word(r.west, r.east, id & @half_id_mask()),
    y: @word(r.south, r.north, id >> @half_id_bits),
  }
}

inline fn Packing.word(self, low: Int, high: Int, half_id: u64) -> u64 {
  (u64.wrap(low) <<% (64 - @position_bits)) | (half_id <<% @size_bits()) | u64.wrap(high - low)
}

pub inline fn Packing.unpack(self, packed: Packed) -> Shifted {
  (west, south) = (@position(packed.x), @position(packed.y))
  (east, north) = (west + @size(packed.x), south + @size(packed.y))
  Shifted { id: Int.wrap(@id(packed)), west, south, east, north }
}

pub inline fn Packing.position(self, word: u64) -> Int { Int(word >> (64 - @position_bits)) }

pub inline fn Packing.size(self, word: u64) -> Int { Int(u32.wrap(word) & @size_mask()) }

pub inline fn Packing.size_mask(self) -> u32 { ~u32(0) >> (32 - @size_bits()) }

pub inline fn Packing.id(self, packed: Packed) -> u64 {
  (low, high) = (packed.x >> @size_bits(), packed.y >> @size_bits())
  (low & @half_id_mask()) | ((high & @half_id_mask()) <<% @half_id_bits)
}

inline fn Packing.half_id_mask(self) -> u64 { (u64(1) << @half_id_bits) - 1 }

pub inline fn Packed.load(bytes: [u8], at: Size) -> Packed {
  require at + packed_bytes <= bytes.size

  Packed { x: bytes.load_le64(at), y: bytes.load_le64(at + 8) }
}

pub inline fn Packed.store(self, edit bytes: [u8], at: Size) {
  require at + packed_bytes <= bytes.size

  claim Packed.load(bytes, at) == self
  claim bytes.size == old bytes.size
  claim every i in 0..bytes.size { at <= i < at + packed_bytes or bytes[i] == (old bytes)[i] }

  bytes.store_le64(at, @x)
  bytes.store_le64(at + 8, @y)
}

pub spec fn Packing.has_room_for(self, r: Shifted) -> Bool {
  0 < r.west <= r.east < @last_position()
    and 0 < r.south <= r.north < @last_position()
    and r.east - r.west < 1 << @size_bits()
    and r.north - r.south < 1 << @size_bits()
    and (u64.wrap(r.id) >> @half_id_bits) >> @half_id_bits == 0
}

// A rectangle that's said to fit comes back unchanged from its 16 bytes.
pub proof fn packing_loses_nothing(packing: Packing, r: Shifted) {
  require packing.has_room_for(r)

  claim packing.unpack(packing.pack(r)) == r

  id = u64.wrap(r.id)
  id_comes_back(packing.half_id_bits, id)
  word_comes_back(packing, r.west, r.east, id & packing.half_id_mask())
  word_comes_back(packing, r.south, r.north, id >> packing.half_id_bits)
}

pub spec fn Packing.shifted(self, id: Int, b: Bounds) -> Shifted {
  @shift(id, b.west, b.south, b.east, b.north)
}

// The two joins agree on which pairs overlap, so all that's proved of the general join's rule in
// src/rectangle.stet is true of this one's.
pub proof fn the_joins_have_one_rule(packing: Packing, parcel: Bounds, work: Bounds) {
  claim overlap(packing.shifted(0, parcel), packing.shifted(0, work))
    == share_a_cell(Rectangle(:parcel, 0, parcel), Rectangle(:work, 0, work))
}

pub proof fn a_shared_edge_never_counts(a: Shifted, b: Shifted) {
  require a.east == b.west or a.west == b.east or a.north == b.south or a.south == b.north

  claim not overlap(a, b) and not overlap(b, a)
}

// However thin a rectangle is, it overlaps another if any point of it is inside that one.
pub proof fn a_point_inside_always_counts(a: Shifted, b: Shifted, x: Int, y: Int) {
  require a.west <= x <= a.east, a.south <= y <= a.north
  require b.west < x < b.east, b.south < y < b.north

  claim overlap(a, b) and overlap(b, a)
}

// A rectangle reaches the in-memory sweep just as it would in the general join.
pub proof fn shifting_loses_nothing(packing: Packing, side: Side, id: Int, b: Bounds) {
  claim packing.rectangle(side, packing.shifted(id, b)) == Rectangle(side, id, b)
}
