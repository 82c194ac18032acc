// The first cut of the map into strips, which is chosen from a sample before the input is read.
import ./packing { Packing, Shifted }
import ./strips { Strip }

pub const max_strips = 4096

// Cuts are rounded to cells, so that a table finds a column's strip. There are up to 2^5 cells for
// each strip.
const cell_bits_per_strip = 5
const max_cell_bits = 16
const max_cells = 1 << max_cell_bits

pub type StripCount = Int where 2 <= it <= max_strips

// Strip i is the columns `cuts[i]..cuts[i + 1]`, measured from the packing's origin.
pub type Layout {
  pub readonly packing: Packing,
  cuts: List<Int>,
  column_bits: Int where 0 <= it <= 32,  // a cell is 2^column_bits wide
  strip_of_cell: List<u32> where it.size == max_cells,
}

// Cuts the map into at most `count` strips, which have about as many of the `edges` each. Those are
// the low 32 bits of the user's coordinates, and have to be within the packing's reach.
pub fn Layout.new(packing: Packing, edges: [List<u32>], count: StripCount) -> Layout {
  cell_bits =
    min(min(count.bit_width() + cell_bits_per_strip, max_cell_bits), packing.position_bits)
  column_bits = packing.position_bits - cell_bits
  var edges_in = List.filled(1 << cell_bits, u32(0))
  for some_edges in edges {
    for edge in some_edges {
      edges_in[(edge -% u32.wrap(packing.west)) >> column_bits] += 1
    }
  }

  total = edges.sum(some_edges => some_edges.size)
  var cuts: List<Int> = [Int.min_value()], strip_of_cell = List.filled(max_cells, u32(0))
  var passed = 0, last_share = 0
  for cell, here in edges_in {
    if here > 0 {
      // A cell begins a strip if its middle edge is in a new share of the edges.
      share = (passed + here / 2) * count / total
      if passed > 0 and share > last_share { cuts.push(cell << column_bits) }
      last_share = share
    }

    strip_of_cell[cell] = u32(cuts.size - 1)
    passed += here
  }

  cuts.push(Int.max_value())
  Layout { packing, cuts, column_bits, strip_of_cell }
}

pub fn Layout.size(self) -> Size { @cuts.size - 1 }

pub fn Layout.strip(self, number: Size) -> Strip {
  Strip { west: @cuts[number], east: @cuts[number + 1] }
}

// The cells of a rectangle's first and last columns. They mean nothing unless it can be packed.
pub inline fn Layout.cells(self, r: Shifted) -> (u16, u16) {
  (u16.wrap(r.west >> @column_bits), u16.wrap(max(r.west, r.east - 1) >> @column_bits))
}

// A small rectangle goes down into the strip that has its western end, and into the next if that
// has its eastern end. One that spans a strip, or can't be packed, is large and stays in memory.
pub data Reach { first_strip: u32, crosses_cut: Bool, spans_strip: Bool }

pub inline fn Layout.reach(self, first_cell: u16, last_cell: u16) -> Reach {
  (first, last) = (@strip_of_cell[first_cell], @strip_of_cell[last_cell])
  Reach { first_strip: first, crosses_cut: last != first, spans_strip: last - min(first, last) > 1 }
}
