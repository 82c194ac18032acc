import file_changes
import system { FakeDisk }
import ./packing { Packed, Packing }

with Fs, Disk, FileInfo, FileControl = FakeDisk.new()

// Three strips, which are cut at 10 and 20.
fn deal_text(parcels: Str, works: Str, temporary: io.File, max_large: Size) -> (Dealt, Packing) {
  packing = Packing { west: -1, south: -1, position_bits: 6, half_id_bits: 8 }
  io.save("parcels", parcels)
  io.save("works", works)
  files = [io.open("parcels"), io.open("works")]
  pieces = [Piece { start: 0, end: parcels.size }, Piece { start: 0, end: works.size }]
  (deal(files, pieces, temporary, Layout(packing, [0, 10, 20], 3), 32, max_large), packing)
}

test "small rectangles go down into their strips, and a canal stays in memory" {
  temporary = file_changes.create_unnamed(".")
  parcels = "1 0 0 10 1\n2 5 0 15 1\n3 20 0 21 1\n"
  (dealt, packing) = deal_text(parcels, "7 5 0 25 1\n8 12 0 13 1\n", temporary, 1)
  ids = dealt.chains.map(side => side.map(chain => {
    var bytes = List.filled(16 + 16 * chain.records, u8(0))
    chain.read(temporary, 32, edit bytes)
    List.filled_by(chain.records, i => packing.id(Packed.load(bytes, 16 + 16 * i)))
  }))

  expect ids == [[[1, 2], [2], [3]], [[], [8], []]]
  expect dealt.large == [[], [Shifted { id: 7, west: 6, south: 1, east: 26, north: 2 }]]
  expect dealt.rectangles == 5 and dealt.file_size == temporary.size()
}

test "a lane holds only so many large rectangles" {
  temporary = file_changes.create_unnamed(".")
  expect deal_text("1 -1 0 1 1\n", "7 5 0 25 1\n", temporary, 1) fails TooManyLarge(_)
}
