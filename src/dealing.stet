// Reads the input in several lanes at once, and deals each rectangle to the strips that it ends in.
import io
import ./band_sweep { Large }
import ./chains { BlockBytes, Chain, ChainWriter }
import ./input { Parser }
import ./layout { Layout }
import ./line_shapes { Line }
import ./packing { Shifted }
import ./sampling { Piece }

// What one lane has dealt. `chains[side][strip]` is in the lane's own temporary file.
pub data Dealt {
  chains: [List<Chain>; 2] = [[], []],
  large: Large = [[], []],
  rectangles: Size = 0,
  file_size: Size = 0,
}

pub data TooManyLarge {}

// Deals a piece of each of the `files`. It fails soon after it has more than `max_large` large
// rectangles.
pub fn deal(
  files: [io.File; 2],
  pieces: [Piece; 2],
  temporary: io.File,
  layout: Layout,
  block_bytes: BlockBytes,
  max_large: Size,
) -> Dealt {
  var dealt = Dealt {}, parser = Parser(), writer = ChainWriter(layout.size(), block_bytes)
  for side, piece in pieces {
    parser.read(piece.reader(files[side]), lines => {
      deal_lines(lines, layout, temporary, edit writer, edit dealt.large[side])
      dealt.rectangles += lines.size
      if dealt.large[0].size + dealt.large[1].size > max_large { fail TooManyLarge {} }
    })

    dealt.chains[side] = writer.finish(temporary)
  }

  dealt.file_size = writer.file_size
  dealt
}

simd fn deal_lines(
  lines: [Line],
  layout: Layout,
  temporary: io.File,
  edit writer: ChainWriter,
  edit large: List<Shifted>,
) {
  packing = layout.packing
  for line in lines {
    r = packing.shift(line.id(), line.west(), line.south(), line.east(), line.north())
    match layout.place(r) {
      :one(strip) => writer.add(temporary, strip, packing.pack(r))
      :two(strip) => {
        writer.add(temporary, strip, packing.pack(r))
        writer.add(temporary, strip + 1, packing.pack(r))
      }
      :large => large.push(r)
    }
  }
}
