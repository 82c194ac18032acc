// Any number of queues of bytes, kept in one temporary file.
//
// The file is a row of blocks, each an 8-byte link to the next in its queue and then the data. A
// block that has been read is used again, so the file is only as large as the most that was ever
// queued at once. The free blocks are linked on disk too, so no table in memory grows with it.
import file_changes
import io

const link_bytes = 8

pub data Failure { cause: io.Error }

// It can't be copied, since reading a queue gives its blocks away.
pub unique type Queue { first: Size = 0, last: Size = 0, pub readonly bytes: Size = 0 }

pub fn Queue.new() -> Queue { Queue {} }

pub type BlockFile {
  pub readonly folder: Path,
  pub readonly block_bytes: Size where it > 0,
  pub readonly size: Size = 0,
  file: io.File? = none,  // Has no name, so even a kill leaves nothing. Made at the first push.
  first_free: Size = 0,
  free_blocks: Size = 0,
  buffer: List<u8> = [],
}

pub fn BlockFile.new(folder: Path, block_bytes: Size) -> BlockFile {
  BlockFile { folder, block_bytes }
}

// Adds a block to the queue. Only a queue's last block may be short.
pub fn BlockFile.push(edit self, edit queue: Queue, block: [u8]) {
  require 0 < block.size <= @block_bytes, queue.bytes % @block_bytes == 0

  at = @allocate()
  @write(at + link_bytes, block)
  if queue.bytes == 0 { queue.first = at } else { @write_link(queue.last, at) }
  queue.last = at
  queue.bytes += block.size
}

// Removes the queue's first block and returns its data.
pub fn BlockFile.pop(edit self, edit queue: Queue) -> edit [u8] fails Failure {
  require queue.bytes > 0

  (at, size) = (queue.first, min(queue.bytes, @block_bytes))
  queue.first = @read_block(at, size)
  queue.bytes -= size
  @free(at, at, 1)
  @buffer[link_bytes..link_bytes + size]
}

// Frees a queue's blocks without reading them.
pub fn BlockFile.discard(edit self, take queue: Queue) {
  if queue.bytes > 0 {
    @free(queue.first, queue.last, queue.bytes.ceil_div(@block_bytes))
  }
}

fn BlockFile.free(edit self, first: Size, last: Size, blocks: Size) {
  @write_link(last, @first_free)
  @first_free = first
  @free_blocks += blocks
}

fn BlockFile.allocate(edit self) -> Size {
  if @free_blocks > 0 {
    at = @first_free
    @first_free = @read_block(at, 0)
    @free_blocks -= 1
    return at
  }

  if @file is none {
    @file = file_changes.create_unnamed(@folder) catch cause { fail Failure { cause } }
    @buffer.grow_to(link_bytes + @block_bytes, 0)
  }

  at = @size
  @size += link_bytes + @block_bytes
  at
}

// Reads a block's link and `size` bytes of its data into the buffer, and returns the link.
fn BlockFile.read_block(edit self, at: Size, size: Size) -> Size {
  file = @file else panic("a block was read before any was written")
  wanted = link_bytes + size
  got = file.read_at(at, edit @buffer[..wanted]) catch cause { fail Failure { cause } }
  if got < wanted { fail Failure { cause: file.error(:changed) } }
  Int(@buffer.load_le64(0))
}

fn BlockFile.write_link(self, at: Size, next: Size) { @write(at, u64(next).le_bytes()) }

fn BlockFile.write(self, at: Size, bytes: [u8]) {
  file = @file else panic("a block was written before it was allocated")
  file.write_at(at, bytes) catch cause { fail Failure { cause } }
}
