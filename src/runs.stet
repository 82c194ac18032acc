// Runs of rectangles on disk, each in order of `south`, and their merge.
import ./block_file { BlockFile, Queue }
import ./rectangle { Rectangle }

// The file's blocks have to hold a whole number of these.
pub const record_bytes = 40

// Dozens of blocks are read and written in turn, which is more than the processor follows by
// itself.
const prefetch_bytes = 256

fn encode(rectangle: Rectangle, edit record: [u8]) {
  require record.size == record_bytes

  fields = [rectangle.id, rectangle.west, rectangle.south, rectangle.east, rectangle.north]
  for i, field in fields { record.store_le64(8 * i, u64.wrap(field)) }
}

fn decode(record: [u8]) -> Rectangle {
  require record.size == record_bytes

  Rectangle {
    id: Int.wrap(record.load_le64(0)),
    west: Int.wrap(record.load_le64(8)),
    south: Int.wrap(record.load_le64(16)),
    east: Int.wrap(record.load_le64(24)),
    north: Int.wrap(record.load_le64(32)),
  }
}

// Writes one run, and holds one block in memory.
pub type Writer { run: Queue, block: List<u8>, used: Size = 0 }

pub fn Writer.new(file: BlockFile) -> Writer {
  Writer { run: Queue(), block: List.filled(file.block_bytes, u8(0)) }
}

pub fn Writer.add(edit self, edit file: BlockFile, rectangle: Rectangle) {
  @block.prefetch(@used + prefetch_bytes)
  encode(rectangle, edit @block[@used..@used + record_bytes])
  @used += record_bytes
  if @used == @block.size {
    file.push(edit @run, @block)
    @used = 0
  }
}

pub fn Writer.finish(take self, edit file: BlockFile) -> Queue {
  var run = take @run
  if @used > 0 { file.push(edit run, @block[..@used]) }
  run
}

// Sorts the rectangles and writes them as a run.
pub fn write_sorted(edit file: BlockFile, edit rectangles: [Rectangle]) -> Queue {
  sort(edit rectangles)
  var writer = Writer(file)
  for rectangle in rectangles { writer.add(edit file, rectangle) }
  writer.finish(edit file)
}

pub fn sort(edit rectangles: [Rectangle]) { rectangles.sort_by_int(rectangle => rectangle.south) }

// The run's next record is at `block[at]`.
type Reader { run: Queue, block: List<u8> = [], at: Size = 0 }

// Returns false at the end of the run.
fn Reader.refill(edit self, edit file: BlockFile) -> Bool {
  if @run.bytes == 0 { return false }
  @block.clear()
  @block.extend(file.pop(edit @run))
  @at = 0
  true
}

fn Reader.peek(self) -> Rectangle { decode(@block[@at..@at + record_bytes]) }

// The `south` of a reader's next rectangle.
data Head { south: Int, reader: Size }

fn is_further_south(a: Head, b: Head) -> Bool { a.south < b.south }

// Reads several runs as one, and frees their blocks as it goes. It holds a block of each in memory.
pub type Merge { readers: List<Reader>, heads: Heap<Head> }

pub fn Merge.new(edit file: BlockFile, take runs: List<Queue>) -> Merge {
  var readers = List<Reader>(), heads = List<Head>()
  for run in take runs {
    var reader = Reader { run }
    if reader.refill(edit file) {
      heads.push(Head { south: reader.peek().south, reader: readers.size })
      readers.push(reader)
    }
  }

  Merge { readers, heads: Heap.of(heads, is_further_south) }
}

pub inline fn Merge.next(edit self, edit file: BlockFile) -> Rectangle? {
  number = (try @heads.peek()).reader
  edit reader = @readers[number]
  rectangle = reader.peek()
  reader.at += record_bytes
  reader.block.prefetch(reader.at + prefetch_bytes)
  if reader.at < reader.block.size or reader.refill(edit file) {
    @heads.replace_first(Head { south: reader.peek().south, reader: number }, is_further_south)
  } else {
    @heads.pop(is_further_south)
  }

  rectangle
}

// Merges runs until at most `fan_in` are left, and never more than that many at once.
pub fn reduce(edit file: BlockFile, edit runs: List<Queue>, fan_in: Size) {
  require fan_in >= 2

  while runs.size > fan_in {
    // The oldest runs are the shortest. No more of them are rewritten than need to be.
    rest = runs.split_off(min(fan_in, runs.size - fan_in + 1))
    var merge = Merge(edit file, replace(edit runs, rest))
    var writer = Writer(file)
    while merge.next(edit file) is some(rectangle) { writer.add(edit file, rectangle) }
    runs.push(writer.finish(edit file))
  }
}
