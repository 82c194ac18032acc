// Runs of rectangles on disk, each in order of `south`, and their merge.
part proofs/runs

import ./block_file { BlockFile, Queue }
import ./rectangle { Rectangle, are_in_order }
import ./sorting

// The file's blocks have to hold a whole number of these.
pub const record_bytes = 40

// Dozens of blocks are read and written in turn, which is more than the processor follows by
// itself.
const prefetch_bytes = 256

fn encode(rectangle: Rectangle, edit record: [u8]) {
  require record.size == record_bytes

  claim record.size == record_bytes and decode(record) == rectangle

  fields = [rectangle.id, rectangle.west, rectangle.south, rectangle.east, rectangle.north]
  for i, field in fields { record.store_le64(8 * i, u64.wrap(field)) }
}

fn decode(record: [u8]) -> Rectangle {
  require record.size == record_bytes

  Rectangle {
    id: Int.wrap(record.load_le64(0)),
    west: Int.wrap(record.load_le64(8)),
    south: Int.wrap(record.load_le64(16)),
    east: Int.wrap(record.load_le64(24)),
    north: Int.wrap(record.load_le64(32)),
  }
}

pub spec fn rectangles_in(bytes: [u8]) -> [Rectangle] {
  claim result.size == bytes.size / record_bytes

  if bytes.size < record_bytes { return [] }
  [decode(bytes[..record_bytes])] + rectangles_in(bytes[record_bytes..])
}

pub spec fn is_run(queue: Queue) -> Bool {
  queue.bytes % record_bytes == 0 and are_in_order(rectangles_in(queue.contents))
}

pub spec fn contents(runs: [Queue]) -> [Rectangle] {
  runs.flat_map(run => rectangles_in(run.contents))
}

// The conditions of the claims below: blocks hold whole records, and come back as they were
// written.
pub spec fn is_sound(file: BlockFile) -> Bool {
  file.block_bytes % record_bytes == 0 and file.is_faithful
}

// Writes one run, and holds one block in memory.
pub type Writer { run: Queue, block: List<u8>, used: Size = 0 }
  claim @used <= @block.size and @used % record_bytes == 0 and @run.bytes % record_bytes == 0

pub spec fn Writer.written(self) -> [Rectangle] { rectangles_in(@run.contents + @block[..@used]) }

pub fn Writer.new(file: BlockFile) -> Writer {
  claim result.written() == []

  Writer { run: Queue(), block: List.filled(file.block_bytes, u8(0)) }
}

pub fn Writer.add(edit self, edit file: BlockFile, rectangle: Rectangle) {
  claim if succeeds { @written() == (old self).written() + [rectangle] }
  claim is_sound(old file) or not is_sound(file)

  spec before = @run.contents + @block[..@used]
  @block.prefetch(@used + prefetch_bytes)
  encode(rectangle, edit @block[@used..@used + record_bytes])
  proof joined(before, @block[@used..@used + record_bytes])
  @used += record_bytes
  if @used == @block.size {
    file.push(edit @run, @block)
    @used = 0
  }
}

pub fn Writer.finish(take self, edit file: BlockFile) -> Queue {
  claim if succeeds {
    result.bytes % record_bytes == 0 and rectangles_in(result.contents) == @written()
  }

  claim is_sound(old file) or not is_sound(file)

  var run = take @run
  if @used > 0 { file.push(edit run, @block[..@used]) }
  run
}

// Sorts the rectangles and writes them as a run. It makes no copy of them, which the runtime would
// keep.
pub fn write_sorted(edit file: BlockFile, edit rectangles: [Rectangle]) -> Queue {
  claim is_permutation(rectangles, old rectangles) and file.block_bytes == old file.block_bytes
  claim if succeeds {
    is_run(result) and is_permutation(rectangles_in(result.contents), old rectangles)
  }

  claim is_sound(old file) or not is_sound(file)

  sorting.sort(edit rectangles, rectangle => rectangle.south)
  var writer = Writer(file)
  for done, rectangle in rectangles {
    invariant writer.written() == rectangles[..done]

    writer.add(edit file, rectangle)
  }

  writer.finish(edit file)
}

// It has the bytes `start..limit` of its merge's `blocks`. The run's next records are at `at..end`,
// and `held` says what they are.
type Reader {
  run: Queue,
  start: Size,
  limit: Size,
  at: Size,
  end: Size,
  held: ProofOnly<List<u8>> = proof_only([]),
}

// Returns false at the end of the run.
fn Reader.refill(edit self, edit file: BlockFile, edit blocks: [u8]) -> Bool {
  claim is_sound(old file) or not is_sound(file)
  claim @start == old @start and @limit == old @limit
  claim every i in 0..blocks.size { @start <= i < @limit or blocks[i] == (old blocks)[i] }
  claim if succeeds and (old self).is_in(old blocks) { @is_in(blocks) }
  claim if succeeds and is_sound(file) and (old self).is_whole() and old @at == old @end {
    @is_whole()
      and @unread() == (old self).unread()
      and result == (@at < @end)
      and result == (@unread().size > 0)
  }

  if @run.bytes == 0 { return false }
  file.pop(edit @run)
  block = file.popped()
  blocks[@start..@limit][..block.size].copy_from(block)
  (@at, @end) = (@start, @start + block.size)
  @held = proof_only(block)
  true
}

fn Reader.peek(self, blocks: [u8]) -> Rectangle { decode(blocks[@at..@at + record_bytes]) }

// The `south` of a reader's next rectangle.
data Head { south: Int, reader: Size }

fn is_further_south(a: Head, b: Head) -> Bool { a.south < b.south }

// Reads several runs as one, and frees their blocks as it goes. It holds a block of each in memory,
// all in one list, since the runtime wouldn't reuse many short ones for a strip's long ones.
pub type Merge { readers: List<Reader>, blocks: List<u8>, heads: Heap<Head> }

pub spec fn Merge.remaining(self) -> [Rectangle] { @readers.flat_map(reader => reader.remaining()) }

pub spec fn Merge.is_right(self) -> Bool {
  is_heap(@heads.items(), is_further_south)
    and have_heads(@readers, @heads.items())
    and share(@readers, @blocks)
}

// Whether it has given out just `given`, in order, of `all` that it began with.
pub spec fn Merge.has_given(self, given: [Rectangle], all: [Rectangle]) -> Bool {
  @is_right()
    and are_in_order(given)
    and is_permutation(given + @remaining(), all)
    and every earlier in given { @remaining().all(later => earlier.south <= later.south) }
}

pub fn Merge.new(edit file: BlockFile, take runs: List<Queue>) -> Merge {
  spec are_runs = (old runs).all(run => is_run(run))
  claim is_sound(old file) or not is_sound(file)
  claim if succeeds and is_sound(file) and are_runs {
    result.is_right() and result.remaining() == contents(runs)
  }

  var readers = List<Reader>(), heads = List<Head>()
  var blocks = List.filled(runs.size * file.block_bytes, u8(0)), start: Size = 0
  for done, run in take runs {
    invariant share(readers, blocks) and readers.all(reader => reader.limit <= start)
    invariant if is_sound(file) and are_runs {
      have_heads(readers, heads)
        and readers.flat_map(reader => reader.remaining()) == contents((old runs)[..done])
    }

    var reader = Reader { run, start, limit: start + file.block_bytes, at: start, end: start }
    start = reader.limit
    if reader.refill(edit file, edit blocks) {
      proof if is_sound(file) and are_runs { first_of(reader, blocks) }

      heads.push(Head { south: reader.peek(blocks).south, reader: readers.size })
      readers.push(reader)
    }
  }

  Merge { readers, blocks, heads: Heap.of(heads, is_further_south) }
}

pub inline fn Merge.next(edit self, edit file: BlockFile) -> Rectangle? {
  spec was_right = (old self).is_right()
  spec before = (old self).remaining()
  claim is_sound(old file) or not is_sound(file)

  // It takes out the southernmost of those that remain, and only ends when none does.
  claim if succeeds and is_sound(file) and was_right {
    @is_right() and match result {
      some(taken) =>
        is_permutation([taken] + @remaining(), before) and before.all(r => taken.south <= r.south)
      none => before == [] and @remaining() == []
    }
  }

  proof if was_right { first_head(self) }
  number = (try @heads.peek()).reader
  edit reader = @readers[number]
  rectangle = reader.peek(@blocks)
  proof if was_right { first_of(reader, @blocks) }
  spec rest = reader.unread()[min(record_bytes, reader.unread().size)..]
  reader.at += record_bytes
  reader.held = proof_only(reader.held[min(record_bytes, reader.held.size)..])
  prove if was_right { reader.unread() == rest and reader.is_whole() }
  @blocks.prefetch(reader.at + prefetch_bytes)
  if reader.at < reader.end or reader.refill(edit file, edit @blocks) {
    @heads.replace_first(
      Head { south: reader.peek(@blocks).south, reader: number },
      is_further_south,
    )
  } else {
    @heads.pop(is_further_south)
  }

  proof if is_sound(file) and was_right and @readers[number].at < @readers[number].end {
    first_of(@readers[number], @blocks)
  }

  proof if is_sound(file) and was_right { took_first(old self, self, number, rectangle) }
  rectangle
}

// Merges runs until at most `fan_in` are left, and never more than that many at once.
pub fn reduce(edit file: BlockFile, edit runs: List<Queue>, fan_in: Size) {
  require fan_in >= 2

  spec were_runs = (old runs).all(run => is_run(run))
  claim is_sound(old file) or not is_sound(file)
  claim if succeeds { runs.size <= fan_in }
  claim if succeeds and is_sound(file) and were_runs {
    runs.all(run => is_run(run)) and is_permutation(contents(runs), contents(old runs))
  }

  while runs.size > fan_in {
    invariant if is_sound(file) and were_runs {
      runs.all(run => is_run(run)) and is_permutation(contents(runs), contents(old runs))
    }

    // The oldest runs are the shortest. No more of them are rewritten than need to be.
    spec earlier = runs
    rest = runs.split_off(min(fan_in, runs.size - fan_in + 1))
    prove contents(earlier) == contents(runs) + contents(rest) by { prove earlier == runs + rest }
    merged = merge_all(edit file, replace(edit runs, rest))
    runs.push(merged)
  }
}

// Keeps the list of runs from growing with the input. Beyond the first `fan_in * fan_in`, each
// `fan_in` of one size are merged as soon as they're there.
pub fn keep_few(edit file: BlockFile, edit runs: List<Queue>, fan_in: Size) {
  require fan_in >= 2

  spec were_runs = (old runs).all(run => is_run(run))
  claim file.block_bytes == old file.block_bytes and (is_sound(old file) or not is_sound(file))
  claim if succeeds and is_sound(file) and were_runs {
    runs.all(run => is_run(run)) and is_permutation(contents(runs), contents(old runs))
  }

  while runs.size / fan_in > fan_in
      and runs[runs.size - fan_in].bytes == runs[runs.size - 1].bytes {
    invariant if is_sound(file) and were_runs {
      runs.all(run => is_run(run)) and is_permutation(contents(runs), contents(old runs))
    }

    spec earlier = runs
    newest = runs.split_off(runs.size - fan_in)
    prove contents(earlier) == contents(runs) + contents(newest)

    merged = merge_all(edit file, newest)
    runs.push(merged)
  }
}

fn merge_all(edit file: BlockFile, take runs: List<Queue>) -> Queue {
  spec are_runs = (old runs).all(run => is_run(run))
  claim is_sound(old file) or not is_sound(file)
  claim if succeeds and is_sound(file) and are_runs {
    is_run(result) and is_permutation(rectangles_in(result.contents), contents(runs))
  }

  var merge = Merge(edit file, runs), writer = Writer(file)
  while merge.next(edit file) is some(rectangle) {
    invariant if is_sound(file) and are_runs {
      merge.has_given(writer.written(), contents(old runs))
    }

    writer.add(edit file, rectangle)
  }

  writer.finish(edit file)
}
