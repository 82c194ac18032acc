// Shares out the memory that the user allows.
import ./active_lists { entry_bytes }
import ./id_store
import ./max_tree
import ./runs { record_bytes }

pub const min_memory = 1 << 20

// The distribution sweep keeps sets of parts as the bits of a u64.
pub const max_parts = 64

// In memory, a rectangle takes 40 bytes, and up to 72 more while it's sorted or indexed. The rest
// is left for buffers and for the strips that are waiting.
const bytes_per_rectangle = 128

// With --csv, a rectangle also has room for its id, and for a pair whose ids are to be looked up.
const csv_bytes_per_rectangle = bytes_per_rectangle + id_store.bytes_per_id

// With --unmatched, each rectangle that fits gives this much to the marks of the works.
pub const mark_bytes = 4

// Larger blocks than these are no faster.
const max_block_bytes = 256 << 10
const max_list_block_entries = 4096

// Fewer parts are better than lists whose blocks are smaller than this.
const min_list_block_entries = 128

pub type Memory = Int where min_memory <= it <= 1 << 56

// What a plan shares out, which may be only a part of the memory.
pub type Share = Int where min_memory / 2 <= it <= 1 << 56
pub type PartCount = Int where 2 <= it <= max_parts

pub data Plan {
  capacity: Size where it >= 1,            // how many rectangles fit in memory
  fan_in: Size where it >= 2,              // how many runs are merged at once
  parts: PartCount,                        // how many parts a strip is cut into
  block_records: Size where it >= 1,       // how many rectangles are in a block of a run
  list_block_entries: Size where it >= 1,  // how many entries are in a block of an active list
}

// Each side has an active list for each part, and one for each range of parts.
pub fn list_count(parts: PartCount) -> Size { parts * (parts + 3) }

// A distribution sweep gives a quarter to the runs that it reads, at most a quarter to those that
// it writes, and half to its active lists.
pub fn Plan.new(memory: Share) -> Plan {
  claim result.capacity == memory / 128
  claim (result.fan_in + result.parts) * result.block_records * record_bytes
      + list_count(result.parts) * 2 * result.list_block_entries * entry_bytes
    <= memory

  block_records = min(memory / 4 / max_parts, max_block_bytes) / record_bytes
  list_entries = memory / 2 / entry_bytes
  parts = min((list_entries / (2 * min_list_block_entries)).isqrt() - 2, max_parts)
  Plan {
    capacity: memory / bytes_per_rectangle,
    fan_in: memory / 4 / (block_records * record_bytes),
    parts,
    block_records,
    list_block_entries: min(list_entries / 2 / list_count(parts), max_list_block_entries),
  }
}

// The general join's plan with --csv, which leaves room for `capacity` ids. The runtime keeps the
// disk buffers while a strip is swept in memory, so they get a small share.
pub fn csv_plan(memory: Memory) -> Plan {
  claim result.capacity == memory / 208
  claim (result.fan_in + result.parts) * result.block_records * record_bytes
      + list_count(result.parts) * 2 * result.list_block_entries * entry_bytes
      + result.capacity * id_store.bytes_per_id
    <= memory

  for_buffers = max(memory / 8, min(memory / 2, min_memory))
  Plan { ..Plan(for_buffers), capacity: memory / csv_bytes_per_rectangle }
}

// The plan for --unmatched on plain files. As many rectangles fit as without it, since the small
// buffers leave room for the works' ids and marks. With --csv, those take the room for ids.
pub fn plain_unmatched_plan(memory: Memory) -> Plan {
  claim result.capacity == memory / 128

  // An id takes 9 bytes, with its size.
  claim (result.fan_in + result.parts) * result.block_records * record_bytes
      + list_count(result.parts) * 2 * result.list_block_entries * entry_bytes
      + result.capacity * (9 + mark_bytes)
    <= memory

  Plan { ..csv_plan(memory), capacity: memory / bytes_per_rectangle }
}

// Whether the disk buffers fit beside `id_bytes` for each rectangle, and beside a full strip too,
// since the runtime keeps them while that's swept. Under 8M, that takes 1 MB of the program's 4.
pub spec fn Plan.fits(self, memory: Int, id_bytes: Int) -> Bool {
  buffers = (@fan_in + @parts) * @block_records * record_bytes
    + list_count(@parts) * 2 * @list_block_entries * entry_bytes
  strip = @capacity * (40 + 16 + 8) + 16 * max_tree.width_for(@capacity)
  buffers + @capacity * id_bytes <= memory
    and buffers + @capacity * id_bytes + strip
      <= memory + if memory < 8 << 20 { 1 << 20 } else { 0 }
}
