// Reads the input in several lanes at once, and deals each rectangle to the strips that it ends in.
part proofs/dealing

import cores
import masks
import cpu/simd
import cpu/simd512
import ./bits { set_bits }
import ./chains { Added, Batch, BlockBytes, Chain, ChainWriter }
import ./input { Parser, batch_lines }
import ./layout { Layout, is_in, the_table_finds_the_strips }
import ./line_shapes { Line }
import ./packing { Packed, Shifted }
import ./pieces { Inputs, Piece, read_bytes }
import ./rectangle { Coordinate }
import ./temp_file { TempFile }

// What became of one piece of the input. It has a chain for each strip, in its lane's file.
pub data Dealt {
  piece: Piece,
  lane: Size,
  chains: List<Chain> = [],
  large: List<Shifted> = [],
  rectangles: Size = 0,
  temporary_bytes: Size = 0,
}

pub data TooManyLarge {}

// What the lanes share: the pieces that they've taken, and the room for large rectangles.
type Stock { taken: Size = 0, large_room: Int }

locked port Shared = Stock { take_piece, has_room_for }

fn Stock.take_piece(edit self) -> Size { replace(edit @taken, @taken + 1) }

fn Stock.has_room_for(edit self, large: Size) -> Bool {
  @large_room -= large
  @large_room >= 0
}

// Deals the pieces, in a lane for each of the `temporaries`. Which lane gets a piece is left to
// chance, but that changes nothing else in the result.
pub fn deal(
  inputs: Inputs,
  pieces: [Piece],
  temporaries: [TempFile],
  layout: Layout,
  block_bytes: BlockBytes,
  max_large: Size,
) -> List<Dealt> {
  proved require inputs.are_cut_into(pieces)

  by_lane = with Shared = Stock { large_room: max_large } {
    cores.map(List.filled_by(temporaries.size, lane => lane), lane => {
      run_lane(inputs, pieces, lane, temporaries[lane], layout, block_bytes)
    })
  }

  var all = List<Dealt>()
  for dealt in take by_lane { all.append(dealt) }
  all.sort_by(dealt => (Int(dealt.piece.side), dealt.piece.start))
  all
}

fn run_lane(
  inputs: Inputs,
  pieces: [Piece],
  lane: Size,
  temporary: TempFile,
  layout: Layout,
  block_bytes: BlockBytes,
) -> List<Dealt> {
  claim before ChainWriter.new(count, size) { count == layout.size() and size == block_bytes }

  var parser = Parser(), buffer = List.filled(read_bytes, u8(0)), batch = Batch {}
  var writer = ChainWriter(layout.size(), block_bytes), all = List<Dealt>()
  while pieces.get(Shared.take_piece()) is some(piece) {
    var dealt = Dealt { piece, lane }
    size_before = writer.file_size
    inputs.read(piece, edit parser, edit buffer, lines => {
      large_before = dealt.large.size
      deal_lines(lines, layout, temporary, edit batch, edit writer, edit dealt.large)
      dealt.rectangles += lines.size
      added = dealt.large.size - large_before
      if added > 0 and not Shared.has_room_for(added) { fail TooManyLarge {} }
    })

    dealt.chains = writer.finish(temporary)
    dealt.temporary_bytes = writer.file_size - size_before
    all.push(dealt)
  }

  all
}

spec fn shifted(layout: Layout, line: Line) -> Shifted {
  layout.packing.shift(line.id(), line.west(), line.south(), line.east(), line.north())
}

pub spec fn is_small(layout: Layout, r: Shifted) -> Bool {
  layout.packing.has_room_for(r) and not layout.reach_of(r).spans_strip
}

// How many of the records that were added to a strip's chain unpack to `r`.
spec fn copies(added: [Added], layout: Layout, strip: Int, r: Shifted) -> Int {
  added.count(item => item.chain == strip and layout.packing.unpack(item.record) == r)
}

fn deal_lines(
  lines: [Line],
  layout: Layout,
  temporary: TempFile,
  edit batch: Batch,
  edit writer: ChainWriter,
  edit large: List<Shifted>,
) {
  spec rectangles = lines.map(line => shifted(layout, line))

  // A small rectangle is added once to each strip that it's in, and to no other. The rest are kept.
  claim if succeeds {
    every strip in 0..layout.size() {
      every r: Shifted {
        copies(writer.added, layout, strip, r) - copies(old writer.added, layout, strip, r)
          == if is_small(layout, r) and is_in(r, layout.strip(strip)) {
            rectangles.count_of(r)
          } else {
            0
          }
      }
    }
  }

  claim if succeeds {
    large == old large + rectangles.filter(r => not is_small(layout, r))
  }

  if lines.is_empty() { return }

  present = ~u64(0) >> (batch_lines - lines.size)
  (small, crossing) = if lines.size == batch_lines {
    pack(lines, layout, edit batch)
  } else {
    pack(List.filled_by(batch_lines, i => lines[i % lines.size]), layout, edit batch)
  }

  prove every k in 0..lines.size { is_packed(layout, rectangles[k], batch, k, small, crossing) }
  spec western = batch
  writer.add(temporary, batch, present & small)
  for edit chain in batch.chains { chain += 1 }
  writer.add(temporary, batch, present & small & crossing)
  proof {
    bits.lowest_bits(lines.size)
    bits.bits_of_both(present, small)
    bits.bits_of_both(present & small, crossing)
  }

  prove is_dealt(layout, rectangles, western, batch, present & small, present & small & crossing)
  prove every strip in 0..layout.size() {
    every r: Shifted {
      copies(western.items(present & small), layout, strip, r)
          + copies(batch.items(present & small & crossing), layout, strip, r)
        == if is_small(layout, r) and is_in(r, layout.strip(strip)) {
          rectangles.count_of(r)
        } else {
          0
        }
    }
  } by {
    copies_of_batch(
      layout,
      rectangles,
      western,
      batch,
      present & small,
      present & small & crossing,
      strip,
      r,
      64,
    )
  }

  keep_large(lines, layout, present & ~small, edit large)
  proof large_ones(layout, rectangles, present & ~small, 64)
}

// Adds the lines that have a bit in `chosen` to the large rectangles.
inline fn keep_large(lines: [Line], layout: Layout, chosen: u64, edit large: List<Shifted>) {
  proved require every k in 0..64 { k < lines.size or not has_bit(chosen, k) }

  spec rectangles = lines.map(line => shifted(layout, line))
  claim large == old large + picked(rectangles, set_bits(chosen, 64))

  var left = chosen
  while left != 0 {
    invariant every k in 0..64 { k < lines.size or not has_bit(left, k) }
    invariant large + picked(rectangles, set_bits(left, 64))
      == old large + picked(rectangles, set_bits(chosen, 64))

    proof bits.first_bit(left, 64)
    line = lines[masks.first_set_bit(left)]
    large.push(
      layout.packing.shift(line.id(), line.west(), line.south(), line.east(), line.north())
    )
    left = masks.clear_first_set_bit(left)
  }

  proof bits.first_bit(0, 64)
}

spec fn picked(all: [Shifted], places: [Int]) -> [Shifted] {
  places.flat_map(k => if 0 <= k < all.size { [all[k]] } else { [] })
}

// Whether item k of the batch, and bit k of each mask, are those for `r`.
spec fn is_packed(
  layout: Layout,
  r: Shifted,
  batch: Batch,
  k: Int,
  small: u64,
  crossing: u64,
) -> Bool {
  require 0 <= k < batch_lines

  has_bit(small, k) == is_small(layout, r)
    and has_bit(crossing, k) == layout.reach_of(r).crosses_cut
    and batch.chains[k] == layout.reach_of(r).first_strip
    and batch.item(k).record == layout.packing.pack(r)
}

// Packs each line for the strip that has its western end. Returns a bit for each that's small, and
// for each that crosses a cut.
simd fn pack(lines: [Line], layout: Layout, edit batch: Batch) -> (u64, u64) {
  require lines.size == batch_lines

  claim every k in 0..batch_lines {
    is_packed(layout, shifted(layout, lines[k]), batch, k, result.0, result.1)
  }

  simd512.enable()
  simd.enable_gathers()
  packing = layout.packing
  var first_cells = [u16(0); batch_lines], last_cells = [u16(0); batch_lines], fitting: u64 = 0
  spec all = lines.map(line => shifted(layout, line))
  for row in 0..batch_lines / 8 {
    invariant every k in 0..batch_lines {
      has_bit(fitting, k) == (k < 8 * row and packing.has_room_for(all[k]))
    }

    invariant every k in 0..8 * row {
      Packed { x: batch.xs[k], y: batch.ys[k] } == packing.pack(all[k])
        and (first_cells[k], last_cells[k]) == layout.cells(all[k])
    }

    at = 8 * row
    eight = lines[at..at + 8]
    (id_lows, id_highs) = (column(eight, 0), column(eight, 7))
    (wests, souths) = (column(eight, 1), column(eight, 2))
    (easts, norths) = (column(eight, 3), column(eight, 4))
    var xs = [u64(0); 8], ys = [u64(0); 8], firsts = [u16(0); 8], lasts = [u16(0); 8], fits: u8 = 0
    for k in 0..8 {
      invariant every j in 0..64 {
        has_bit(fits, j) == (j < k and packing.has_room_for(all[at + j]))
      }

      invariant every j in 0..k {
        Packed { x: xs[j], y: ys[j] } == packing.pack(all[at + j])
          and (firsts[j], lasts[j]) == layout.cells(all[at + j])
      }

      id = line_shapes.joined_id(id_lows[k], id_highs[k])
      r = packing.shift(id, wests[k], souths[k], easts[k], norths[k])
      prove r == all[at + k]
      proof bits.bit_of_byte(fits, k, packing.fits(r))
      packed = packing.pack(r)
      (xs[k], ys[k]) = (packed.x, packed.y)
      (firsts[k], lasts[k]) = layout.cells(r)
      fits |= if packing.fits(r) { u8(1) << k } else { 0 }
    }

    for k in 0..8 { batch.xs[at + k] = xs[k] }
    for k in 0..8 { batch.ys[at + k] = ys[k] }
    for k in 0..8 { first_cells[at + k] = firsts[k] }
    for k in 0..8 { last_cells[at + k] = lasts[k] }
    proof bits.bits_of_part(fitting, fits, at)
    fitting |= u64(fits) << at
  }

  // In a loop of their own, the table's cache misses overlap.
  var spanning: u64 = 0, crossing: u64 = 0
  for row in 0..batch_lines / 16 {
    invariant every k in 0..batch_lines {
      has_bit(spanning, k) == (k < 16 * row and layout.reach_of(all[k]).spans_strip)
        and has_bit(crossing, k) == (k < 16 * row and layout.reach_of(all[k]).crosses_cut)
    }

    invariant every k in 0..16 * row { batch.chains[k] == layout.reach_of(all[k]).first_strip }

    at = 16 * row
    var strips = [u32(0); 16], spans: u16 = 0, crosses: u16 = 0
    for k in 0..16 {
      invariant every j in 0..64 {
        has_bit(spans, j) == (j < k and layout.reach_of(all[at + j]).spans_strip)
          and has_bit(crosses, j) == (j < k and layout.reach_of(all[at + j]).crosses_cut)
      }

      invariant every j in 0..k { strips[j] == layout.reach_of(all[at + j]).first_strip }

      reach = layout.reach(first_cells[at + k], last_cells[at + k])
      prove reach == layout.reach_of(all[at + k])
      proof {
        bits.bit_of_two_bytes(spans, k, reach.spans_strip)
        bits.bit_of_two_bytes(crosses, k, reach.crosses_cut)
      }

      strips[k] = reach.first_strip
      spans |= if reach.spans_strip { u16(1) << k } else { 0 }
      crosses |= if reach.crosses_cut { u16(1) << k } else { 0 }
    }

    for k in 0..16 { batch.chains[at + k] = strips[k] }
    proof {
      bits.bits_of_part(spanning, spans, at)
      bits.bits_of_part(crossing, crosses, at)
    }

    spanning |= u64(spans) << at
    crossing |= u64(crosses) << at
  }

  proof bits.bits_of_both(fitting, spanning)
  (fitting & ~spanning, crossing)
}

inline fn column(lines: [Line], field: Int) -> [Coordinate; 8] {
  require lines.size == 8, 0 <= field < 8

  claim every k in 0..8 { result[k] == lines[k].numbers[field] }

  var row: [Coordinate; 8] = [0; 8]
  for k in 0..8 { row[k] = lines[k].numbers[field] }
  row
}
