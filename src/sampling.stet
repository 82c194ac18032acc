// Learns about the input without reading all of it, which takes regular files.
import cores
import io
import random
import ./input { Parser, bounds_of, max_line_bytes }
import ./rectangle { Bounds }

// Many small probes suit a sorted file, where neighboring lines say much the same.
const probe_bytes = 256
pub const edges_per_probe = 8

// A file's bytes `start..end`, which are whole lines.
pub data Piece { start: Size, end: Size } where start <= end

pub fn Piece.reader(self, file: io.File) -> io.Reader { file.reader(@start, @end - @start) }

// Cuts a file into pieces of about the same size.
pub fn pieces(file: io.File, count: Size) -> List<Piece> {
  size = file.size()
  var start = 0, buffer = List.filled(max_line_bytes, u8(0))
  List.filled_by(count, number => {
    middle = max(start, size - size / count * (count - 1 - number))
    following = buffer[..file.read_at(middle, edit buffer)]

    // A line that's too long can't be read in any case, so it's left to one piece.
    end = if following.find('\n') is some(at) { min(middle + at + 1, size) } else { size }
    Piece { start: replace(edit start, end), end }
  })
}

pub data Sample {
  wests: List<Int> = [],
  extent: Bounds? = none,
  largest_id: Int = 0,
  rectangles: Size = 0,  // an estimate for all of the input
}

fn Sample.cover(edit self, more: Bounds) {
  known = @extent else more
  @extent = Bounds {
    west: min(known.west, more.west),
    south: min(known.south, more.south),
    east: max(known.east, more.east),
    north: max(known.north, more.north),
  }
}

// Reads a few lines at a random place in every `spacing` bytes. The seeds are fixed, so the same
// input always gives the same sample.
pub fn sample(files: [io.File; 2], lanes: [[Piece; 2]], spacing: Size) -> Sample {
  require spacing > 0

  samples = cores.map(lanes, lane => {
    var part = Sample {}
    for side, piece in lane { part.probe(files[side], piece, spacing) }
    part
  })

  var all = Sample {}
  all.wests.reserve_exact(samples.sum(part => part.wests.size))
  for part in take samples {
    all.wests.extend(part.wests)
    if part.extent is some(extent) { all.cover(extent) }
    all.largest_id = max(all.largest_id, part.largest_id)
    all.rectangles += part.rectangles
  }

  all
}

fn Sample.probe(edit self, file: io.File, piece: Piece, spacing: Size) {
  var parser = Parser(), rng = random.new(piece.start), buffer = [u8(0); probe_bytes]
  var bytes_seen = 0, rectangles_seen = 0
  for start in piece.start..piece.end by spacing {
    got = file.read_at(start + rng.below(min(spacing, piece.end - start)), edit buffer)
    (_, some(text)) = buffer[..got].cut('\n') else continue

    // A probe is too short to fill a batch.
    bytes_seen += parser.parse(file.name, text, false, _ => {})
    parser.flush(lines => {
      rectangles_seen += lines.size
      for line in lines.first_items(edges_per_probe) {
        @wests.push(line.west())
        @cover(bounds_of(line))
        @largest_id = max(@largest_id, line.id())
      }
    })
  }

  if bytes_seen > 0 {
    size = i128(piece.end - piece.start)
    @rectangles += Int(size * rectangles_seen / bytes_seen)
  }
}

data Enough {}

// Counts the reader's rectangles, and stops soon after there are more than `limit`.
fn count_past(take reader: io.Reader, limit: Int) -> Size {
  var parser = Parser(), count = 0
  parser.read(reader, lines => {
    count += lines.size
    if count > limit { fail Enough {} }
  }) catch Enough(_) {}

  count
}

pub fn has_any(file: io.File) -> Bool { count_past(file.reader(), 0) > 0 }

// Returns true only if the input has more than `limit` rectangles. It counts no more than it needs
// from each lane, so it may return false when they're shared out very unevenly.
pub fn has_more_than(files: [io.File; 2], lanes: [[Piece; 2]], limit: Size) -> Bool {
  counts = cores.map(lanes, lane => {
    var count = 0
    for side, piece in lane {
      count += count_past(piece.reader(files[side]), limit / lanes.size - count)
    }

    count
  })

  counts.sum() > limit
}
