// Reads the input in several lanes at once, and deals each rectangle to the strips that it ends in.
import io
import masks
import cpu/simd
import cpu/simd512
import ./band_sweep { Large }
import ./chains { Batch, BlockBytes, Chain, ChainWriter }
import ./input { Parser, batch_lines }
import ./layout { Layout }
import ./line_shapes { Line }
import ./packing { Shifted }
import ./sampling { Piece }

// What one lane has dealt. `chains[side][strip]` is in the lane's own temporary file.
pub data Dealt {
  chains: [List<Chain>; 2] = [[], []],
  large: Large = [[], []],
  rectangles: Size = 0,
  file_size: Size = 0,
}

pub data TooManyLarge {}

// Deals a piece of each of the `files`. It fails soon after it has more than `max_large` large
// rectangles.
pub fn deal(
  files: [io.File; 2],
  pieces: [Piece; 2],
  temporary: io.File,
  layout: Layout,
  block_bytes: BlockBytes,
  max_large: Size,
) -> Dealt {
  var dealt = Dealt {}, parser = Parser(), writer = ChainWriter(layout.size(), block_bytes)
  var batch = Batch {}
  for side, piece in pieces {
    parser.read(piece.reader(files[side]), lines => {
      deal_lines(lines, layout, temporary, edit batch, edit writer, edit dealt.large[side])
      dealt.rectangles += lines.size
      if dealt.large[0].size + dealt.large[1].size > max_large { fail TooManyLarge {} }
    })

    dealt.chains[side] = writer.finish(temporary)
  }

  dealt.file_size = writer.file_size
  dealt
}

fn deal_lines(
  lines: [Line],
  layout: Layout,
  temporary: io.File,
  edit batch: Batch,
  edit writer: ChainWriter,
  edit large: List<Shifted>,
) {
  if lines.is_empty() { return }

  present = ~u64(0) >> (batch_lines - lines.size)
  (small, crossing) = if lines.size == batch_lines {
    pack(lines, layout, edit batch)
  } else {
    pack(List.filled_by(batch_lines, i => lines[i % lines.size]), layout, edit batch)
  }

  writer.add(temporary, batch, present & small)
  for edit chain in batch.chains { chain +%= 1 }
  writer.add(temporary, batch, present & small & crossing)

  var left = present & ~small
  while left != 0 {
    line = lines[masks.first_set_bit(left)]
    large.push(
      layout.packing.shift(line.id(), line.west(), line.south(), line.east(), line.north())
    )
    left = masks.clear_first_set_bit(left)
  }
}

// Packs each line for the strip that has its western end. Returns a bit for each that's small, and
// for each that crosses a cut.
simd fn pack(lines: [Line], layout: Layout, edit batch: Batch) -> (u64, u64) {
  require lines.size == batch_lines

  simd512.enable()
  simd.enable_gathers()
  packing = layout.packing
  var small: u64 = 0, crossing: u64 = 0
  for at in 0..lines.size by 8 {
    eight = lines[at..at + 8]
    (ids, wests, souths) = (column(eight, 0), column(eight, 1), column(eight, 2))
    (easts, norths) = (column(eight, 3), column(eight, 4))
    var xs = [u64(0); 8], ys = [u64(0); 8], strips = [u32(0); 8]
    var small_here: u8 = 0, crossing_here: u8 = 0
    for k in 0..8 {
      r = packing.shift(ids[k], wests[k], souths[k], easts[k], norths[k])
      (packed, reach) = (packing.pack(r), layout.reach(r))
      xs[k] = packed.x
      ys[k] = packed.y
      strips[k] = reach.first_strip
      small_here |= if reach.is_small { u8(1) << k } else { 0 }
      crossing_here |= if reach.crosses_cut { u8(1) << k } else { 0 }
    }

    for k in 0..8 { batch.xs[at + k] = xs[k] }
    for k in 0..8 { batch.ys[at + k] = ys[k] }
    for k in 0..8 { batch.chains[at + k] = strips[k] }
    small |= u64(small_here) << at
    crossing |= u64(crossing_here) << at
  }

  (small, crossing)
}

inline fn column(lines: [Line], field: Int) -> [Int; 8] {
  require lines.size == 8, 0 <= field < 8

  var row = [0; 8]
  for k in 0..8 { row[k] = lines[k].numbers[field] }
  row
}
