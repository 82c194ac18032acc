import io
import random
import system { FakeDisk, FakeStdout }
import ./model { sorted_lines }
import ./temp_file { Failure, for_each_failing_call }

with Fs, Disk, FileInfo, FileControl = FakeDisk.new(), Stdout, Console = FakeStdout.new()

// Each begins with its number, and a third are as long as they can be.
fn random_ids(edit rng: random.Rng, count: Size) -> List<Text> {
  List.filled_by(count, number => "{number}".pad_end(min(rng.below(96), 64), 'x'))
}

// Stores the ids, and returns the lines that are printed for these pairs of their positions.
fn printed(ids: [Text], pairs: [(Int, Int)], room: Size, folder: Path = ".") -> List<Text> {
  Stdout.out.clear()
  var store = IdStore(folder, room), output = CsvPrinter()
  keys = ids.map(id => store.add(copy id.bytes))
  var lookup = store.finish()
  for (parcel, work) in pairs {
    lookup.add_pair(keys[parcel], keys[work], edit output)
    expect lookup.held.size <= room * 64 and lookup.waiting.size <= room
  }

  lookup.flush(edit output)
  output.flush()
  expect output.pairs == pairs.size and Stdout.out.starts_with("parcel,work\n")
  expect lookup.temporary_bytes() == 0 or lookup.temporary_bytes() == ids.sum(id => id.size)
  sorted_lines(Stdout.out.utf8_lossy().trim_prefix("parcel,work\n"))
}

fn lines_for(ids: [Text], pairs: [(Int, Int)]) -> List<Text> {
  pairs.map(((parcel, work)) => "{ids[parcel]},{ids[work]}").sorted()
}

type Count = Int where 1 <= it <= 300

test "each pair is printed with its own ids" (
  seed: u32,
  id_count: Count,
  pair_count: u8,
  room: Count,
) {
  var rng = random.new(seed)
  ids = random_ids(edit rng, id_count)
  pairs = List.filled_by(pair_count, _ => (rng.below(id_count), rng.below(id_count)))
  expect printed(ids, pairs, room) == lines_for(ids, pairs)
  expect io.list_names(".").is_empty()
}

test "so it is with many windows of ids and many buffers of output" {
  var rng = random.new(1)
  ids = random_ids(edit rng, 2000)
  pairs = List.filled_by(2000, i => (i, i * 7 % 2000))
  expect printed(ids, pairs, each(1, 500, 2000)) == lines_for(ids, pairs)
}

test "a key is right however far into the file its id is" (start: Size, id: Id) {
  key = key_for(start, id.size)
  expect start_of(key) == start and end_of(key) == start + id.size
}

test "as many of the longest ids as there's room for need no file" {
  longest = "x".repeat(64)
  expect printed([longest, longest], [(0, 1)], 2, "missing") == ["{longest},{longest}"]
  expect printed([longest, longest, "x"], [], 2, "missing") fails Failure {
    cause: io.Error { reason: :missing, .. },
  }
}

test "whichever call on the disk fails, the ids are never wrong" {
  var rng = random.new(2)
  ids = random_ids(edit rng, 8)
  pairs = List.filled_by(8, i => (i, 7 - i))
  for_each_failing_call(() => {
    lines = printed(ids, pairs, 2)
    expect lines == lines_for(ids, pairs)
  })
}

test "a file that's cut short is reported" {
  var file = IdFile(".")
  file.add("abcdef")
  file.file.resize(5)
  expect file.move_to(key_for(3, "def".size)) fails Failure {
    cause: io.Error { reason: :changed, .. },
  }
}
