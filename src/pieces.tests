import system { FakeDisk }
import ./model { inputs_with }

with Fs, Disk, FileInfo, FileControl = FakeDisk.new()

type Count = Int where 1 <= it <= 6

test "the pieces are whole lines, and make up the files" (breaks: [List<Bool>; 2], count: Count) {
  texts = breaks.map(line => line.map(is_break => if is_break { u8('\n') } else { u8('x') }))
  inputs = inputs_with(texts[0], texts[1])
  all = if each(true, false) { inputs.even(count) } else { inputs.shrinking(count) }
  for side, text in texts {
    own = all.filter(piece => Int(piece.side) == side)
    expect own.flat_map(piece => text[piece.start..piece.end].list()) == text
    expect own.all(piece => piece.end == text.size or text[piece.end - 1] == '\n')
  }
}

test "a line that's too long isn't cut" {
  text = "1".repeat(20_000) + "\n"
  expect inputs_with(text, "").even(2) == [Piece { side: :parcel, start: 0, end: text.size }]
}

fn ids_in(inputs: Inputs, pieces: [Piece]) -> List<Int> {
  var ids = List<Int>(), parser = Parser(), buffer = List.filled(max_line_bytes + 1, u8(0))
  for piece in pieces {
    inputs.read(piece, edit parser, edit buffer, lines => ids.extend(lines.map(line => line.id())))
  }

  ids
}

test "the pieces have each rectangle once" {
  text = List.filled_by(1500, id => "{id} 0 0 1 1").join("\n")
  inputs = inputs_with("\u{feff}" + text, "1500 0 0 1 1\r\n")
  expect ids_in(inputs, inputs.shrinking(each(1, 4))) == List.filled_by(1501, id => id)
}

test "only a file may begin with a byte-order mark, and not a piece" {
  inputs = inputs_with("1 0 0 1 1\n\u{feff}2 0 0 1 1\n", "")
  expect ids_in(inputs, inputs.even(9)) fails input.BadLine(_)
}

test "a file that has become shorter is refused" {
  inputs = Inputs { ..inputs_with("1 0 0 1 1\n", ""), sizes: [20, 0] }
  expect ids_in(inputs, inputs.even(1)) fails io.Error { reason: :busy, .. }
}
