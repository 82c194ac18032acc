// The first cut of the map into strips, which is chosen from a sample before the input is read.
import ./packing { Packing, Shifted, overlap }
import ./rectangle { Bounds, Rectangle }
import ./strips { Strip, whole_map }

pub const max_strips = 4096

// Cuts are rounded to cells, so that a table finds a column's strip. There are up to 2^5 cells for
// each strip.
const cell_bits_per_strip = 5
const max_cell_bits = 16
const max_cells = 1 << max_cell_bits

pub type StripCount = Int where 2 <= it <= max_strips

// Strip i is the columns `cuts[i]..cuts[i + 1]`, measured from the packing's origin.
pub type Layout {
  pub readonly packing: Packing,
  cuts: List<Int>,
  column_bits: Int where 0 <= it <= 32,  // a cell is 2^column_bits wide
  strip_of_cell: List<u32> where it.size == max_cells,
}
  // The strips cover the whole map, from west to east.
  claim @cuts.size >= 2 and @cuts[0] == Int.min_value() and @cuts[@cuts.size - 1] == Int.max_value()
  claim every i in 0..@cuts.size {
    every j in 0..i { @cuts[j] < @cuts[i] }
  }

  // The table agrees with the cuts: all of a cell is in the strip that the table has for it.
  claim 0 <= @packing.position_bits - @column_bits <= max_cell_bits
  claim every cell in 0..1 << (@packing.position_bits - @column_bits) {
    is_within(@cuts, @strip_of_cell[cell], cell << @column_bits, (cell + 1) << @column_bits)
  }

spec fn is_within(cuts: [Int], strip: Int, west: Int, east: Int) -> Bool {
  0 <= strip < cuts.size - 1 and cuts[strip] <= west and east <= cuts[strip + 1]
}

// Cuts the map into at most `count` strips, which have about as many of the `edges` each. Those are
// the low 32 bits of the user's coordinates, and have to be within the packing's reach.
pub fn Layout.new(packing: Packing, edges: [List<u32>], count: StripCount) -> Layout {
  claim result.packing == packing

  cell_bits =
    min(min(count.bit_width() + cell_bits_per_strip, max_cell_bits), packing.position_bits)
  column_bits = packing.position_bits - cell_bits
  var edges_in = List.filled(1 << cell_bits, u32(0))
  for some_edges in edges {
    for edge in some_edges {
      edges_in[(edge -% u32.wrap(packing.west)) >> column_bits] += 1
    }
  }

  total = edges.sum(some_edges => some_edges.size)
  var cuts: List<Int> = [Int.min_value()], strip_of_cell = List.filled(max_cells, u32(0))
  var passed = 0, last_share = 0
  for cell, here in edges_in {
    invariant every i in 0..cuts.size { cuts[i] < cell << column_bits }

    invariant every done in 0..cell {
      is_within(
        cuts + [Int.max_value()],
        strip_of_cell[done],
        done << column_bits,
        (done + 1) << column_bits,
      )
    }

    if here > 0 {
      // A cell begins a strip if its middle edge is in a new share of the edges.
      share = (passed + here / 2) * count / total
      if passed > 0 and share > last_share { cuts.push(cell << column_bits) }
      last_share = share
    }

    strip_of_cell[cell] = u32(cuts.size - 1)
    passed += here
  }

  cuts.push(Int.max_value())
  Layout { packing, cuts, column_bits, strip_of_cell }
}

pub fn Layout.size(self) -> Size { @cuts.size - 1 }

pub fn Layout.strip(self, number: Size) -> Strip {
  Strip { west: @cuts[number], east: @cuts[number + 1] }
}

// The cells of a rectangle's first and last columns. They mean nothing unless it can be packed.
pub inline fn Layout.cells(self, r: Shifted) -> (u16, u16) {
  (u16.wrap(r.west >> @column_bits), u16.wrap(max(r.west, r.east - 1) >> @column_bits))
}

// A small rectangle goes down into the strip that has its western end, and into the next if that
// has its eastern end. One that spans a strip, or can't be packed, is large and stays in memory.
pub data Reach { first_strip: u32, crosses_cut: Bool, spans_strip: Bool }

pub inline fn Layout.reach(self, first_cell: u16, last_cell: u16) -> Reach {
  (first, last) = (@strip_of_cell[first_cell], @strip_of_cell[last_cell])
  Reach { first_strip: first, crosses_cut: last != first, spans_strip: last - min(first, last) > 1 }
}

pub spec fn Reach.has(self, strip: Int) -> Bool {
  strip == @first_strip or (@crosses_cut and strip == @first_strip + 1)
}

// Whether any of the rectangle's columns is in the strip. A line from south to north has one.
pub spec fn is_in(r: Shifted, strip: Strip) -> Bool {
  r.west < strip.east and strip.west <= max(r.west, r.east - 1)
}

// A pair belongs to the strip that has the western edge of its overlap.
pub spec fn owns(strip: Strip, a: Shifted, b: Shifted) -> Bool {
  strip.west <= max(a.west, b.west) < strip.east
}

pub spec fn Layout.reach_of(self, r: Shifted) -> Reach {
  (first_cell, last_cell) = @cells(r)
  @reach(first_cell, last_cell)
}

// A small rectangle goes down into just the strips that it's in.
pub proof fn the_table_finds_the_strips(layout: Layout, r: Shifted) {
  require layout.packing.has_room_for(r), not layout.reach_of(r).spans_strip

  claim every number in 0..layout.size() {
    layout.reach_of(r).has(number) == is_in(r, layout.strip(number))
  }

  claim layout.reach_of(r).first_strip + Int(layout.reach_of(r).crosses_cut) < layout.size()

  the_table_finds_a_column(layout, r.west)
  the_table_finds_a_column(layout, max(r.west, r.east - 1))
}

proof fn the_table_finds_a_column(layout: Layout, column: Int) {
  require 0 <= column < 1 << layout.packing.position_bits

  claim 0 <= column >> layout.column_bits < max_cells
  claim is_within(
    layout.cuts,
    layout.strip_of_cell[column >> layout.column_bits],
    column,
    column + 1,
  )
}

// Each pair belongs to exactly one strip, and if they overlap, both rectangles are in that one.
pub proof fn each_pair_has_one_strip(layout: Layout, a: Shifted, b: Shifted) {
  require overlap(a, b)

  spec owner = layout.cuts.count(cut => cut <= max(a.west, b.west)) - 1
  claim 0 <= owner < layout.size()
  claim every number in 0..layout.size() { owns(layout.strip(number), a, b) == (number == owner) }
  claim is_in(a, layout.strip(owner)) and is_in(b, layout.strip(owner))
}

// The same strip as the in-memory sweep takes it.
pub fn on_fine_grid(packing: Packing, strip: Strip) -> Strip {
  claim every parcel: Bounds {
    every work: Bounds {
      result.owns(Rectangle(:parcel, 0, parcel), Rectangle(:work, 0, work))
        == owns(strip, packing.shifted(0, parcel), packing.shifted(0, work))
    }
  }

  Strip {
    west: if strip.west == whole_map.west { strip.west } else { 4 * (strip.west + packing.west) },
    east: if strip.east == whole_map.east { strip.east } else { 4 * (strip.east + packing.west) },
  }
}
