// Reads the input in several lanes at once, and deals each rectangle to the strips that it ends in.
import cores
import io
import masks
import cpu/simd
import cpu/simd512
import ./chains { Batch, BlockBytes, Chain, ChainWriter }
import ./input { Parser, batch_lines }
import ./layout { Layout }
import ./line_shapes { Line }
import ./packing { Shifted }
import ./pieces { Inputs, Piece, read_bytes }
import ./rectangle { Coordinate }

// What became of one piece of the input. It has a chain for each strip, in its lane's file.
pub data Dealt {
  piece: Piece,
  lane: Size,
  chains: List<Chain> = [],
  large: List<Shifted> = [],
  rectangles: Size = 0,
  temporary_bytes: Size = 0,
}

pub data TooManyLarge {}

// What the lanes share: the pieces that they've taken, and the room for large rectangles.
type Stock { taken: Size = 0, large_room: Int }

locked port Shared = Stock { take_piece, has_room_for }

fn Stock.take_piece(edit self) -> Size { replace(edit @taken, @taken + 1) }

fn Stock.has_room_for(edit self, large: Size) -> Bool {
  @large_room -= large
  @large_room >= 0
}

// Deals the pieces, in a lane for each of the `temporaries`. Which lane gets a piece is left to
// chance, but that changes nothing else in the result.
pub fn deal(
  inputs: Inputs,
  pieces: [Piece],
  temporaries: [io.File],
  layout: Layout,
  block_bytes: BlockBytes,
  max_large: Size,
) -> List<Dealt> {
  by_lane = with Shared = Stock { large_room: max_large } {
    cores.map(List.filled_by(temporaries.size, lane => lane), lane => {
      run_lane(inputs, pieces, lane, temporaries[lane], layout, block_bytes)
    })
  }

  var all = List<Dealt>()
  for dealt in take by_lane { all.append(dealt) }
  all.sort_by(dealt => (Int(dealt.piece.side), dealt.piece.start))
  all
}

fn run_lane(
  inputs: Inputs,
  pieces: [Piece],
  lane: Size,
  temporary: io.File,
  layout: Layout,
  block_bytes: BlockBytes,
) -> List<Dealt> {
  var parser = Parser(), buffer = List.filled(read_bytes, u8(0)), batch = Batch {}
  var writer = ChainWriter(layout.size(), block_bytes), all = List<Dealt>()
  while pieces.get(Shared.take_piece()) is some(piece) {
    var dealt = Dealt { piece, lane }
    size_before = writer.file_size
    inputs.read(piece, edit parser, edit buffer, lines => {
      large_before = dealt.large.size
      deal_lines(lines, layout, temporary, edit batch, edit writer, edit dealt.large)
      dealt.rectangles += lines.size
      added = dealt.large.size - large_before
      if added > 0 and not Shared.has_room_for(added) { fail TooManyLarge {} }
    })

    dealt.chains = writer.finish(temporary)
    dealt.temporary_bytes = writer.file_size - size_before
    all.push(dealt)
  }

  all
}

fn deal_lines(
  lines: [Line],
  layout: Layout,
  temporary: io.File,
  edit batch: Batch,
  edit writer: ChainWriter,
  edit large: List<Shifted>,
) {
  if lines.is_empty() { return }

  present = ~u64(0) >> (batch_lines - lines.size)
  (small, crossing) = if lines.size == batch_lines {
    pack(lines, layout, edit batch)
  } else {
    pack(List.filled_by(batch_lines, i => lines[i % lines.size]), layout, edit batch)
  }

  writer.add(temporary, batch, present & small)
  for edit chain in batch.chains { chain += 1 }
  writer.add(temporary, batch, present & small & crossing)

  var left = present & ~small
  while left != 0 {
    line = lines[masks.first_set_bit(left)]
    large.push(
      layout.packing.shift(line.id(), line.west(), line.south(), line.east(), line.north())
    )
    left = masks.clear_first_set_bit(left)
  }
}

// Packs each line for the strip that has its western end. Returns a bit for each that's small, and
// for each that crosses a cut.
simd fn pack(lines: [Line], layout: Layout, edit batch: Batch) -> (u64, u64) {
  require lines.size == batch_lines

  simd512.enable()
  simd.enable_gathers()
  packing = layout.packing
  var first_cells = [u16(0); batch_lines], last_cells = [u16(0); batch_lines], fitting: u64 = 0
  for at in 0..lines.size by 8 {
    eight = lines[at..at + 8]
    (id_lows, id_highs) = (column(eight, 0), column(eight, 7))
    (wests, souths) = (column(eight, 1), column(eight, 2))
    (easts, norths) = (column(eight, 3), column(eight, 4))
    var xs = [u64(0); 8], ys = [u64(0); 8], firsts = [u16(0); 8], lasts = [u16(0); 8], fits: u8 = 0
    for k in 0..8 {
      id = line_shapes.joined_id(id_lows[k], id_highs[k])
      r = packing.shift(id, wests[k], souths[k], easts[k], norths[k])
      packed = packing.pack(r)
      (xs[k], ys[k]) = (packed.x, packed.y)
      (firsts[k], lasts[k]) = layout.cells(r)
      fits |= if packing.fits(r) { u8(1) << k } else { 0 }
    }

    for k in 0..8 { batch.xs[at + k] = xs[k] }
    for k in 0..8 { batch.ys[at + k] = ys[k] }
    for k in 0..8 { first_cells[at + k] = firsts[k] }
    for k in 0..8 { last_cells[at + k] = lasts[k] }
    fitting |= u64(fits) << at
  }

  // In a loop of their own, the table's cache misses overlap.
  var spanning: u64 = 0, crossing: u64 = 0
  for at in 0..lines.size by 16 {
    var strips = [u32(0); 16], spans: u16 = 0, crosses: u16 = 0
    for k in 0..16 {
      reach = layout.reach(first_cells[at + k], last_cells[at + k])
      strips[k] = reach.first_strip
      spans |= if reach.spans_strip { u16(1) << k } else { 0 }
      crosses |= if reach.crosses_cut { u16(1) << k } else { 0 }
    }

    for k in 0..16 { batch.chains[at + k] = strips[k] }
    spanning |= u64(spans) << at
    crossing |= u64(crosses) << at
  }

  (fitting & ~spanning, crossing)
}

inline fn column(lines: [Line], field: Int) -> [Coordinate; 8] {
  require lines.size == 8, 0 <= field < 8

  var row: [Coordinate; 8] = [0; 8]
  for k in 0..8 { row[k] = lines[k].numbers[field] }
  row
}
