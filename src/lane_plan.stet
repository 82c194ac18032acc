// Shares out the memory among the lanes of the parallel join. Nothing here depends on the number of
// cores, so neither does the order of the pairs.
import ./active_lists
import ./chains { BlockBytes }
import ./layout { StripCount, max_strips }
import ./packing { packed_bytes, shifted_bytes }
import ./plan { Memory, Plan }
import ./runs

const least_memory = 2 << 20

// There's a lane for each 4 MB, up to four of them, and then one for each 32 MB, up to eight.
fn lane_count(memory: Memory) -> Size {
  max((memory / (4 << 20)).clamp(1, 4), min(memory / (32 << 20), 8))
}

// For a lane's parser, its buffers for reading and writing, its stack and its tables.
const lane_overhead_bytes = 384 << 10

// A large rectangle is copied as its lists grow, are joined and are sorted.
const large_bytes = 4 * shifted_bytes

const edge_bytes = 4

const min_block_bytes = 1 << 10
const max_block_bytes = 4 << 10

// A lane's sweep counts in 32 bits. A fuller strip is swept alone.
const max_lane_capacity = 1 << 31

// A strip of this size is sorted within the processor's second cache.
const cached_strip_records = 64 << 10

// `capacity` is how many rectangles fit in memory, as in `Plan`.
pub data LanePlan {
  capacity: Size,
  lanes: Size where it >= 1,
  max_edges: Size,     // how many sampled edges may be kept
  max_large: Size,     // how many large rectangles may stay in memory
  blocks_bytes: Size,  // for all the blocks that one lane fills as it deals
  sweep_bytes: Size,   // for all the lanes' sweeps, and the large rectangles
}

// Returns none if there's too little memory for lanes.
pub fn LanePlan.new(memory: Memory) -> LanePlan? {
  claim if result is some(made) { made.capacity == memory / 128 }

  if memory < least_memory { return none }

  lanes = lane_count(memory)
  lane_bytes = memory / lanes

  // The sample gets up to a third. Once that's gone, the large rectangles get up to a quarter.
  LanePlan {
    capacity: Plan(memory).capacity,
    lanes,
    max_edges: memory / 3 / edge_bytes,
    max_large: memory / 4 / large_bytes,
    blocks_bytes: lane_bytes - lane_bytes / 4 - lane_overhead_bytes,
    sweep_bytes: memory - lanes * lane_overhead_bytes,
  }
}

// The plan for the general join. Its disk buffers leave half of the memory for the freed blocks
// that the runtime keeps, which include the lanes' if they've given up.
pub fn general_plan(memory: Memory) -> Plan {
  claim result.capacity == memory / 128
  claim (result.fan_in + result.parts) * result.block_records * runs.record_bytes
      + plan.list_count(result.parts) * 2 * result.list_block_entries * active_lists.entry_bytes
    <= memory

  Plan { ..Plan(max(memory / 2, plan.min_memory)), capacity: Plan(memory).capacity }
}

// Spare buffers let a lane go on while its text waits to be printed.
pub fn text_buffers(lanes: Size) -> Size { lanes + lanes / 4 }

// How many packed rectangles a lane can sweep, while `large` others are in memory. Each lane has a
// buffer of sorted ones, besides the buffers of text.
pub fn LanePlan.lane_capacity(self, large: Size) -> Size {
  budget = max(@sweep_bytes - large * large_bytes, 0) / (@lanes + text_buffers(@lanes))
  min(budget / packed_bytes, max_lane_capacity)
}

// How many strips to cut a map into. On a square map, each is at least eight parcels wide, unless
// they have to be narrower to fit.
pub fn LanePlan.strips(self, rectangles: Size) -> StripCount {
  wanted = min(rectangles / cached_strip_records, rectangles.isqrt() / 8)

  // This leaves room for the sample to be wrong, and for the rectangles that are in two strips.
  needed = rectangles / max(min(@lane_capacity(0), @capacity) * 2 / 3, 1)
  min(max(wanted, needed) + 1, @blocks_bytes / min_block_bytes).clamp(2, max_strips)
}

pub fn LanePlan.block_bytes(self, strips: Size) -> BlockBytes {
  require strips > 0

  // The runtime keeps a lone lane's blocks if it gives up, and there's little memory to spare.
  room = @blocks_bytes / strips
  wanted = if @lanes == 1 { max(room / 4, min(room, min_block_bytes)) } else { room }
  1 << (wanted.clamp(2 * packed_bytes, max_block_bytes).bit_width() - 1)
}
