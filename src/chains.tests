import io
import system { FakeDisk }
import ./temp_file { Failure, size_on_disk }

with Fs, Disk, FileInfo, FileControl = FakeDisk.new()

type Which = Int where 0 <= it <= 2

fn ChainWriter.add_one(edit self, file: TempFile, chain: Int, record: Packed) {
  @add(file, Batch { xs: [record.x; 64], ys: [record.y; 64], chains: [u32(chain); 64] }, 1 << 9)
}

pub fn records_of(chain: Chain, file: TempFile, block_bytes: BlockBytes) -> List<Packed> {
  var bytes = List.filled(link_bytes + chain.records * packed_bytes, u8(0))
  chain.read(file, block_bytes, edit bytes)
  List.filled_by(chain.records, i => Packed.load(bytes, link_bytes + i * packed_bytes))
}

test "chains agree with plain lists" (rounds: [List<(Which, Packed)>; 2]) {
  block_bytes = each(32, 64, 4096)
  file = TempFile(".")
  var writer = ChainWriter(3, block_bytes), chains = List<Chain>(), model = List<List<Packed>>()
  for round in rounds {
    for (which, record) in round { writer.add_one(file, which, record) }
    chains.append(writer.finish(file))
    for chain in 0..3 {
      model.push(round.filter(((which, _)) => which == chain).map(((_, record)) => record))
    }
  }

  expect chains.map(chain => records_of(chain, file, block_bytes)) == model
  expect writer.file_size == size_on_disk(file)
  expect writer.file_size
    <= rounds.sum(round => (2 * packed_bytes * round.size).round_up(block_bytes))
}

test "a chain that takes several writes" {
  file = TempFile(".")
  records = List.filled_by(40_000, i => Packed { x: u64(i), y: 1 })
  var writer = ChainWriter(1, 1024)
  for record in records { writer.add_one(file, 0, record) }
  expect records_of(writer.finish(file)[0], file, 1024) == records
}

test "a full disk and a file that's cut short are reported" {
  file = TempFile(".")
  var writer = ChainWriter(1, 64)
  writer.add_one(file, 0, Packed { x: 1, y: 2 })
  chain = writer.finish(file)[0]
  file.resize(20)
  expect records_of(chain, file, 64) fails Failure { cause: io.Error { reason: :changed, .. } }

  Fs.free_bytes = 0
  writer.add_one(file, 0, Packed { x: 1, y: 2 })
  expect writer.finish(file) fails Failure { cause: io.Error { reason: :full, .. } }
}
