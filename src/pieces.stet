// Cuts regular files into pieces of whole lines, which different cores can read.
import io
import ./input { Parser, max_line_bytes }
import ./line_shapes { Line }
import ./rectangle { Side }

pub const read_bytes = 64 << 10

// The smallest of `shrinking`'s pieces is this fraction of the input.
const least_share = 128

// The file of parcels and the file of works, with their sizes when they were opened.
pub data Inputs { files: [io.File; 2], sizes: [Size; 2] }

pub fn Inputs.new(take parcels: io.File, take works: io.File) -> Inputs {
  sizes = [parcels.size(), works.size()]
  Inputs { files: [parcels, works], sizes }
}

pub fn Inputs.size(self) -> Size { @sizes[0] + @sizes[1] }

// The bytes `start..end` of one side's file.
pub data Piece { side: Side, start: Size, end: Size } where start <= end

pub fn Piece.size(self) -> Size { @end - @start }

// Whether each byte of the two files is in exactly one of the pieces, and no other byte is in any.
pub spec fn Inputs.are_cut_into(self, pieces: [Piece]) -> Bool {
  every side: Side {
    every at: Size { pieces_with(pieces, side, at) == Int(at < @sizes[Int(side)]) }
  }
}

spec fn pieces_with(pieces: [Piece], side: Side, at: Int) -> Int {
  pieces.count(piece => piece.side == side and piece.start <= at < piece.end)
}

// Cuts the parcels into pieces, and then the works. `size_for` is given the bytes that are left.
fn Inputs.cut(self, size_for: fn(Size) -> Int) -> List<Piece> {
  claim if succeeds { @are_cut_into(result) }

  var pieces = List<Piece>(), left = @size(), buffer = [u8(0); max_line_bytes]
  for side in Side.all {
    (file, size) = (@files[Int(side)], @sizes[Int(side)])
    var start = 0
    while start < size {
      invariant 0 <= start <= size and every other: Side {
        every at: Size {
          pieces_with(pieces, other, at)
            == Int(if other == side { at < start } else { other is :parcel and at < @sizes[0] })
        }
      }

      middle = min(start + size_for(left), size)
      following = buffer[..file.read_at(middle, edit buffer)]

      // A line that's too long can't be read in any case, so it's left to one piece.
      end = if following.find('\n') is some(at) { min(middle + at + 1, size) } else { size }
      pieces.push(Piece { side, start, end })
      left -= end - start
      start = end
    }
  }

  pieces
}

// About `count` pieces of the same size.
pub fn Inputs.even(self, count: Size) -> List<Piece> {
  require count > 0

  @cut(_ => @size() / count)
}

// Pieces that get smaller, so that lanes which take them in turn all finish at about one time.
pub fn Inputs.shrinking(self, lanes: Size) -> List<Piece> {
  require lanes > 0

  @cut(left => max(2 * left / (3 * lanes), @size() / least_share))
}

// Calls `visit` with the piece's rectangles, a batch at a time.
pub fn Inputs.read<E>(
  self,
  piece: Piece,
  edit parser: Parser,
  edit buffer: [u8],
  visit: fn([Line]) fails E,
) {
  require buffer.size > max_line_bytes

  file = @files[Int(piece.side)]
  parser.restart(piece.start)
  var at = piece.start
  while at < piece.end {
    edit text = buffer.first_items(piece.end - at)
    if file.read_at(at, edit text) < text.size { fail file.error(:busy) }

    // A line that's cut off is read again with the next part.
    at += parser.parse(file.name, text, at + text.size == piece.end, visit)
  }

  parser.flush(visit)
}
