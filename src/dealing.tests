import system { FakeDisk }
import ./chains { records_of }
import ./model { inputs_with }
import ./packing { Packed, Packing }
import ./temp_file { size_on_disk }

with Fs, Disk, FileInfo, FileControl = FakeDisk.new()

const small_map = Packing { west: -1, south: -1, position_bits: 6, half_id_bits: 8 }

// Deals each line as a piece, to three strips that are cut at 10 and 20.
fn deal_text(parcels: Str, works: Str, temporaries: [TempFile], max_large: Size) -> List<Dealt> {
  inputs = inputs_with(parcels, works)
  deal(inputs, inputs.even(99), temporaries, Layout(small_map, [[0, 10, 20]], 3), 32, max_large)
}

fn ids_in(chain: Chain, file: TempFile) -> List<u64> {
  records_of(chain, file, 32).map(record => small_map.id(record))
}

test "small rectangles go down into their strips, and a canal stays in memory" {
  temporaries = List.filled_by(3, _ => TempFile("."))
  simulate(only: [], () => {
    parcels = "1 0 0 10 1\n2 5 0 15 1\n3 20 0 21 1\n"
    all = deal_text(parcels, "7 5 0 25 1\n8 12 0 13 1\n", temporaries, 1)
    expect all.map(dealt => dealt.chains.map(chain => ids_in(chain, temporaries[dealt.lane])))
      == [[[1], [], []], [[2], [2], []], [[], [], [3]], [[], [], []], [[], [8], []]]
    expect all.flat_map(dealt => dealt.large)
      == [Shifted { id: 7, west: 6, south: 1, east: 26, north: 2 }]
    expect all.sum(dealt => dealt.rectangles) == 5
    expect all.sum(dealt => dealt.temporary_bytes) == temporaries.sum(file => size_on_disk(file))
  })
}

test "the lanes hold only so many large rectangles between them" {
  temporaries = List.filled_by(2, _ => TempFile("."))
  simulate(only: [], () => {
    expect deal_text("1 -1 0 1 1\n", "7 5 0 25 1\n", temporaries, 1) fails TooManyLarge(_)
  })
}
