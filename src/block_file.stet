// Any number of queues of bytes, kept in one temporary file.
//
// The file is a row of blocks, each an 8-byte link to the next in its queue and then the data. A
// block that has been read is used again, so the file is only as large as the most that was ever
// queued at once. The free blocks are linked on disk too, so no table in memory grows with it.
import ./temp_file { TempFile }

const link_bytes = 8

// It can't be copied, since reading a queue gives its blocks away.
pub unique type Queue {
  first: Size = 0,
  last: Size = 0,
  pub readonly bytes: Size = 0,
  // what was pushed, and not yet popped
  pub readonly contents: ProofOnly<List<u8>> = proof_only([]),
}
  claim @contents.size == @bytes

pub fn Queue.new() -> Queue { Queue {} }

// `is_faithful` says that every pop so far has returned what was pushed. That's only tested, so the
// claims of other modules have it as a condition.
pub type BlockFile {
  pub readonly folder: Path,
  pub readonly block_bytes: Size where it > 0,
  pub readonly size: Size = 0,
  file: TempFile? = none,  // made at the first push
  first_free: Size = 0,
  free_blocks: Size = 0,
  buffer: List<u8> = [],
  popped_bytes: Size = 0,
  pub readonly is_faithful: ProofOnly<Bool> = proof_only(true),
}
  claim every method {
    @block_bytes == old @block_bytes and (old @is_faithful or not @is_faithful)
  }

pub fn BlockFile.new(folder: Path, block_bytes: Size) -> BlockFile {
  BlockFile { folder, block_bytes }
}

// Adds a block to the queue. Only a queue's last block may be short.
pub fn BlockFile.push(edit self, edit queue: Queue, block: [u8]) {
  require 0 < block.size <= @block_bytes, queue.bytes % @block_bytes == 0

  claim if succeeds { queue.contents == old queue.contents + block }

  at = @allocate()
  @write(at + link_bytes, block)
  if queue.bytes == 0 { queue.first = at } else { @write_link(queue.last, at) }
  queue.last = at
  queue.bytes += block.size
  queue.contents = proof_only(queue.contents + block)
}

// Removes the queue's first block, whose data is then in `popped`.
pub fn BlockFile.pop(edit self, edit queue: Queue) {
  require queue.bytes > 0

  claim if succeeds {
    @popped().size == min(old queue.bytes, @block_bytes)
      and queue.contents == (old queue.contents)[@popped().size..]
  }

  claim if succeeds and @is_faithful { @popped() + queue.contents == old queue.contents }

  (at, size) = (queue.first, min(queue.bytes, @block_bytes))
  queue.first = @read_block(at, size)
  @popped_bytes = size
  @is_faithful = proof_only(@is_faithful and @popped() == queue.contents[..size])
  queue.bytes -= size
  queue.contents = proof_only(queue.contents[size..])
  @free(at, at, 1)
}

pub fn BlockFile.popped(self) -> [u8] { @buffer[link_bytes..link_bytes + @popped_bytes] }

// Frees a queue's blocks without reading them.
pub fn BlockFile.discard(edit self, take queue: Queue) {
  if queue.bytes > 0 {
    @free(queue.first, queue.last, queue.bytes.ceil_div(@block_bytes))
  }
}

fn BlockFile.free(edit self, first: Size, last: Size, blocks: Size) {
  @write_link(last, @first_free)
  @first_free = first
  @free_blocks += blocks
}

fn BlockFile.allocate(edit self) -> Size {
  if @free_blocks > 0 {
    at = @first_free
    @first_free = @read_block(at, 0)
    @free_blocks -= 1
    return at
  }

  if @file is none {
    @file = TempFile(@folder)
    @buffer.grow_to(link_bytes + @block_bytes, 0)
  }

  at = @size
  @size += link_bytes + @block_bytes
  at
}

// Reads a block's link and `size` bytes of its data into the buffer, and returns the link.
fn BlockFile.read_block(edit self, at: Size, size: Size) -> Size {
  file = @file else panic("a block was read before any was written")
  file.read_at(at, edit @buffer[..link_bytes + size])
  Int(@buffer.load_le64(0))
}

fn BlockFile.write_link(self, at: Size, next: Size) { @write(at, u64(next).le_bytes()) }

fn BlockFile.write(self, at: Size, bytes: [u8]) {
  file = @file else panic("a block was written before it was allocated")
  file.write_at(at, bytes)
}
