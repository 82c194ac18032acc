// Shares out the memory among the lanes of the parallel join. Nothing here depends on the number of
// cores, so neither does the order of the pairs.
part proofs/lane_plan

import ./chains { BlockBytes, write_bytes }
import ./heap
import ./layout { StripCount, max_strips }
import ./packing { packed_bytes, shifted_bytes }
import ./pieces { read_bytes }
import ./plan { Memory }

const least_memory = 2 << 20

// There's a lane for each 4 MB, up to four of them, and then one for each 32 MB, up to eight.
fn lane_count(memory: Memory) -> Size {
  max((memory / (4 << 20)).clamp(1, 4), min(memory / (32 << 20), 8))
}

// For a lane's parser, its buffers for reading and writing, its stack and its tables.
const lane_overhead_bytes = 384 << 10

// A large rectangle is copied as its lists grow, are joined and are sorted.
const large_bytes = 4 * shifted_bytes

const edge_bytes = 4

// Every piece of the input has a chain for each strip. So has each lane, with the end of its block.
const chain_bytes = 16
const open_chain_bytes = chain_bytes + 4

// A sweep has up to a band for every four records, on both sides.
const band_bytes_per_record = 2

const min_block_bytes = 1 << 10
const max_block_bytes = 4 << 10

// A lane's sweep counts in 32 bits. A fuller strip is swept alone.
const max_lane_capacity = 1 << 31

// A strip of this size is sorted within the processor's second cache.
const cached_strip_records = 64 << 10

// `capacity` is how many rectangles fit in memory, as in `Plan`.
pub data LanePlan {
  capacity: Size,
  lanes: Size where it >= 1,
  max_edges: Size,     // how many sampled edges may be kept
  max_large: Size,     // how many large rectangles may stay in memory
  blocks_bytes: Size,  // for all the blocks that one lane fills as it deals, and its chains
  sweep_bytes: Size,   // for all the lanes' sweeps, the large rectangles and the chains
}

pub spec fn LanePlan.shares(self, memory: Int) -> Bool {
  @max_edges * edge_bytes <= memory / 3 and @sweeping_room() <= memory
}

pub spec fn LanePlan.dealing_room(self) -> Int {
  @max_large * large_bytes + @lanes * (@blocks_bytes + lane_overhead_bytes)
}

pub spec fn LanePlan.sweeping_room(self) -> Int {
  max(@sweep_bytes + @lanes * lane_overhead_bytes, @dealing_room())
}

// Returns none if there's too little memory for lanes.
pub fn LanePlan.new(memory: Memory) -> LanePlan? {
  claim (result is none) == (memory < 2 << 20)
  claim if result is some(made) { made.capacity == memory / 128 and made.shares(memory) }

  if memory < least_memory { return none }

  lanes = lane_count(memory)
  lane_bytes = memory / lanes

  // The sample gets up to a third. Once that's gone, the large rectangles get up to a quarter.
  LanePlan {
    capacity: plan.plain_capacity(memory),
    lanes,
    max_edges: memory / 3 / edge_bytes,
    max_large: lanes * (lane_bytes / 4) / large_bytes,
    blocks_bytes: lane_bytes - lane_bytes / 4 - lane_overhead_bytes,
    sweep_bytes: memory - lanes * lane_overhead_bytes,
  }
}

pub fn LanePlan.memory(self) -> Size { @capacity * plan.bytes_per_rectangle }

// Spare buffers let a lane go on while its text waits to be printed.
pub fn text_buffers(lanes: Size) -> Size { lanes + lanes / 4 }

// Whether this many large rectangles and chains may stay in memory.
pub fn LanePlan.can_hold(self, large: Size, chains: Size) -> Bool {
  large <= @max_large and chains * chain_bytes <= @lanes * @blocks_bytes
}

// How many packed rectangles a lane can sweep, while those are in memory. Each lane has a buffer of
// sorted ones and their bands, besides the buffers of text.
pub fn LanePlan.lane_capacity(self, large: Size, chains: Size) -> Size {
  claim every capacity in 0..result + 1 { @has_room_to_sweep(capacity, large, chains) }

  left = max(@sweep_bytes - large * large_bytes - chains * chain_bytes, 0)
  records = min(left / @bytes_per_record(), max_lane_capacity)

  // Each side's bands are a list with a byte for each record.
  min(heap.fillable(records * packed_bytes) / packed_bytes, heap.fillable(records))
}

fn LanePlan.bytes_per_record(self) -> Int {
  @lanes * (packed_bytes + band_bytes_per_record) + text_buffers(@lanes) * packed_bytes
}

// How many strips to cut a map into. On a square map, each is at least eight parcels wide, unless
// they have to be narrower to fit.
pub fn LanePlan.strips(self, rectangles: Size) -> StripCount {
  wanted = min(rectangles / cached_strip_records, rectangles.isqrt() / 8)

  // This leaves room for the sample to be wrong, and for the rectangles that are in two strips.
  needed = rectangles / max(min(@lane_capacity(0, 0), @capacity) * 2 / 3, 1)
  min(max(wanted, needed) + 1, @blocks_bytes / min_block_bytes).clamp(2, max_strips)
}

// Returns none if the chains of so many pieces leave no room for blocks.
pub fn LanePlan.block_bytes(self, strips: Size, pieces: Size) -> BlockBytes? {
  require strips > 0

  claim if result is some(size) {
    @lanes * strips * (size + open_chain_bytes) + pieces * strips * chain_bytes
        <= @lanes * @blocks_bytes
      and size <= max_block_bytes
  }

  room = @blocks_bytes / strips - open_chain_bytes - (pieces * chain_bytes).ceil_div(@lanes)
  if room < 2 * packed_bytes { return none }

  // The runtime keeps a lone lane's blocks if it gives up, and there's little memory to spare.
  wanted = if @lanes == 1 {
    max(room / 4, min(room, min_block_bytes))
  } else {
    heap.fillable(room * strips) / strips
  }

  size = 1 << (min(wanted, max_block_bytes).bit_width() - 1)
  prove @lanes * (size + open_chain_bytes) + pieces * chain_bytes
    <= @lanes * (@blocks_bytes / strips)
  size
}

// What the lanes take as they deal, apart from their parsers. Each has a block and an open chain
// for each strip, and its buffers for reading and writing.
pub spec fn dealing_bytes(
  lanes: Int,
  pieces: Int,
  strips: Int,
  block_bytes: Int,
  large: Int,
) -> Int {
  lanes * (strips * (block_bytes + 20) + read_bytes + write_bytes + 2 * block_bytes)
    + pieces * strips * 16
    + large * 160
}

// What they take as they sweep. Each has `capacity` records and their bands.
pub spec fn sweeping_bytes(
  lanes: Int,
  capacity: Int,
  buffers: Int,
  buffer_bytes: Int,
  chains: Int,
  large: Int,
) -> Int {
  lanes * (18 * capacity + 1024) + buffers * buffer_bytes + chains * 16 + large * 160
}
