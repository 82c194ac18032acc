// Shares out the memory that the user allows.
import ./active_lists { entry_bytes }
import ./id_store
import ./max_tree
import ./memory_sweep
import ./roster
import ./runs { record_bytes }
import ./work_printer { number_id_bytes }

pub const min_memory = 1 << 20

// The distribution sweep keeps sets of parts as the bits of a u64.
pub const max_parts = 64

// In memory, a rectangle takes 40 bytes, and up to 72 more while it's sorted or indexed. The rest
// is left for buffers and for the strips that are waiting.
pub const bytes_per_rectangle = 128

// With --csv, a rectangle also has room for its id, and for a pair whose ids are to be looked up.
const csv_bytes_per_rectangle = bytes_per_rectangle + id_store.bytes_per_id

// With --unmatched, each rectangle that fits gives this much to the marks of the works.
pub const mark_bytes = 4

// On plain files, it also needs room for a work's id in the roster.
const unmatched_bytes = roster.size_bytes + number_id_bytes + mark_bytes

// The disk buffers get about 1 MB even in the least memory. This is the first power of two from
// which a full strip, its index and its ids always leave that much.
const least_kept_capacity = 1 << 16

// Larger blocks than these are no faster.
const max_block_bytes = 256 << 10
const max_list_block_entries = 4096

// Smaller blocks are better than merging fewer runs at once than this.
const least_fan_in = 64

// Fewer parts are better than lists whose blocks are smaller than this.
const min_list_block_entries = 64

pub type Memory = Int where min_memory <= it <= 1 << 56

// The part of the memory that's for the disk buffers.
pub type Share = Int where min_memory / 2 <= it <= 1 << 56
pub type PartCount = Int where 2 <= it <= max_parts

pub data Plan {
  capacity: Size where it >= 1,            // how many rectangles fit in memory
  fan_in: Size where it >= 2,              // how many runs are merged at once
  parts: PartCount,                        // how many parts a strip is cut into
  block_records: Size where it >= 1,       // how many rectangles are in a block of a run
  list_block_entries: Size where it >= 1,  // how many entries are in a block of an active list
}

// Each side has an active list for each part, and one for each range of parts.
pub fn list_count(parts: PartCount) -> Size { parts * (parts + 3) }

// How many rectangles from plain files fit in memory, in either join.
pub fn plain_capacity(memory: Memory) -> Size { memory / bytes_per_rectangle }

// A distribution sweep gives half of `buffer_bytes` to the runs that it reads and writes, and half
// to its active lists.
fn Plan.new(capacity: Size, buffer_bytes: Share) -> Plan {
  require capacity >= 1

  claim result.capacity == capacity
  claim (result.fan_in + result.parts) * result.block_records * record_bytes
      + list_count(result.parts) * 2 * result.list_block_entries * entry_bytes
    <= buffer_bytes

  list_entries = buffer_bytes / 2 / entry_bytes
  parts = min((list_entries / (2 * min_list_block_entries)).isqrt() - 2, max_parts)
  block_records = min(buffer_bytes / 2 / (least_fan_in + parts), max_block_bytes) / record_bytes
  Plan {
    capacity,
    fan_in: buffer_bytes / 2 / (block_records * record_bytes) - parts,
    parts,
    block_records,
    list_block_entries: min(list_entries / 2 / list_count(parts), max_list_block_entries),
  }
}

// The plan for pairs from plain files.
pub fn plain_plan(memory: Memory) -> Plan {
  claim result.capacity == memory / 128 and result.fits(memory, 0)
  claim result.keeps_lists() == (memory >= 8 << 20)

  shared_out(memory, plain_capacity(memory), 0)
}

// The plan with --csv, which leaves room for `capacity` ids.
pub fn csv_plan(memory: Memory) -> Plan {
  claim result.capacity == memory / 208 and result.fits(memory, 80)
  claim result.keeps_lists() == (memory >= 13 << 20)

  shared_out(memory, memory / csv_bytes_per_rectangle, id_store.bytes_per_id)
}

// The plan for --unmatched on plain files. As many rectangles fit as without it, since smaller
// buffers leave room for the works' ids and marks. With --csv, those take the room for ids.
pub fn plain_unmatched_plan(memory: Memory) -> Plan {
  claim result.capacity == memory / 128 and result.fits(memory, 13)
  claim result.keeps_lists() == (memory >= 8 << 20)

  shared_out(memory, plain_capacity(memory), unmatched_bytes)
}

// The disk buffers get three quarters of what a full strip and its ids leave. The rest is for the
// strips that are waiting, and for the ends of the long lists' pages.
inline fn shared_out(memory: Memory, capacity: Size, id_bytes: Size) -> Plan {
  beside_ids = memory - capacity * id_bytes
  left = beside_ids - capacity * record_bytes - memory_sweep.index_bytes(capacity)
  Plan(capacity, max(left / 4 * 3, min(beside_ids, min_memory)))
}

// Whether the lists for sweeping a strip stay in memory while another is subdivided. The runtime
// would keep long ones if they were freed, and fill them with disk buffers or make new ones beside
// them. Under 8M, or 13M with --csv, there may not be room for both, so they take turns.
pub fn Plan.keeps_lists(self) -> Bool { @capacity >= least_kept_capacity }

// Whether the disk buffers and a full strip each fit beside `id_bytes` for each rectangle, and both
// at once if the strip's lists are kept. Even if they aren't, both take at most 1 MB more under 8M.
pub spec fn Plan.fits(self, memory: Int, id_bytes: Int) -> Bool {
  buffers = (@fan_in + @parts) * @block_records * record_bytes
    + list_count(@parts) * 2 * @list_block_entries * entry_bytes
  strip = @capacity * (40 + 16 + 8) + 16 * max_tree.width_for(@capacity)
  at_once = if @keeps_lists() { buffers + strip } else { max(buffers, strip) }
  at_once + @capacity * id_bytes <= memory
    and buffers + @capacity * id_bytes + strip
      <= memory + if memory < 8 << 20 { 1 << 20 } else { 0 }
}
