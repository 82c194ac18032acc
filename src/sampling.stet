// Learns about the input without reading all of it, which takes regular files.
import cores
import io
import random
import ./input { Parser, bounds_of }
import ./pieces { Inputs, Piece, read_bytes }
import ./rectangle { Bounds, Side }

// Many small probes suit a sorted file, where neighboring lines say much the same.
const probe_bytes = 256
const lines_per_probe = 8

// Each piece's edges stay in a list of their own, since joining them would take twice the memory.
// Only their low 32 bits are kept, as a packing reaches no further.
pub data Sample {
  wests: List<List<u32>> = [],
  extent: Bounds? = none,
  largest_id: Int = 0,
  rectangles: Size = 0,  // an estimate for all of the input
}

fn Sample.cover(edit self, more: Bounds) {
  known = @extent else more
  @extent = Bounds {
    west: min(known.west, more.west),
    south: min(known.south, more.south),
    east: max(known.east, more.east),
    north: max(known.north, more.north),
  }
}

// Reads a few lines at a random place in every `spacing` bytes, and keeps up to `edges` western
// edges from each place. The seeds are fixed, so the same input always gives the same sample.
pub fn sample(inputs: Inputs, pieces: [Piece], spacing: Size, edges: Size) -> Sample {
  require spacing > 0

  samples = cores.map(pieces, piece => probe(inputs.files[Int(piece.side)], piece, spacing, edges))
  var all = Sample {}
  for part in take samples {
    all.wests.append(take part.wests)
    if part.extent is some(extent) { all.cover(extent) }
    all.largest_id = max(all.largest_id, part.largest_id)
    all.rectangles += part.rectangles
  }

  all
}

fn probe(file: io.File, piece: Piece, spacing: Size, edges: Size) -> Sample {
  var found = Sample {}, wests = List<u32>()
  wests.reserve_exact(piece.size().ceil_div(spacing) * min(edges, lines_per_probe))
  var parser = Parser(), rng = random.new(piece.start), buffer = [u8(0); probe_bytes]
  var bytes_seen = 0, rectangles_seen = 0
  for start in piece.start..piece.end by spacing {
    got = file.read_at(start + rng.below(min(spacing, piece.end - start)), edit buffer)
    (_, some(text)) = buffer[..got].cut('\n') else continue

    // A probe is too short to fill a batch.
    bytes_seen += parser.parse(file.name, text, false, _ => {})
    parser.flush(lines => {
      rectangles_seen += lines.size
      for number, line in lines.first_items(lines_per_probe) {
        if number < edges { wests.push(u32.wrap(line.west())) }
        found.cover(bounds_of(line))
        found.largest_id = max(found.largest_id, line.id())
      }
    })
  }

  found.wests.push(wests)
  if bytes_seen > 0 {
    found.rectangles = Int(i128(piece.size()) * rectangles_seen / bytes_seen)
  }

  found
}

data Enough {}

// Counts the piece's rectangles, and stops soon after there are more than `limit`.
fn count_past(inputs: Inputs, piece: Piece, limit: Int) -> Size {
  var parser = Parser(), buffer = List.filled(read_bytes, u8(0)), count = 0
  inputs.read(piece, edit parser, edit buffer, lines => {
    count += lines.size
    if count > limit { fail Enough {} }
  }) catch Enough(_) {}

  count
}

pub fn has_both_sides(inputs: Inputs) -> Bool {
  Side.all.all(side => {
    count_past(inputs, Piece { side, start: 0, end: inputs.sizes[Int(side)] }, 0) > 0
  })
}

// Returns true only if the pieces have more than `limit` rectangles. It counts no more than a share
// from each, so it may return false when they're spread very unevenly.
pub fn has_more_than(inputs: Inputs, pieces: [Piece], limit: Size) -> Bool {
  proved require inputs.are_cut_into(pieces)

  counts = cores.map(pieces, piece => {
    count_past(inputs, piece, Int(i128(limit) * piece.size() / inputs.size()))
  })

  counts.sum() > limit
}
