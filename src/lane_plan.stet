// Shares out the memory among the lanes of the parallel join. Nothing here depends on the number of
// cores, so neither does the order of the pairs.
import ./chains { BlockBytes }
import ./layout { StripCount, max_strips }
import ./packing { packed_bytes }
import ./plan { Memory, Plan }

const min_lanes = 4
const max_lanes = 16
const min_lane_bytes = 1 << 20

// A lane needs no more than this to be fast on hundreds of millions of rectangles.
const ample_lane_bytes = 16 << 20

// For a lane's parser, its buffers for reading and writing, and its stack.
const lane_overhead_bytes = 384 << 10

const min_block_bytes = 1 << 10
const max_block_bytes = 8 << 10

const large_bytes = 40

// In a sweep, a record is held as it was read and as it's sorted, and has a share of a band.
const swept_bytes = 2 * packed_bytes + 1

// A strip of this size is sorted within the processor's second cache.
const cached_strip_records = 64 << 10

pub data LanePlan {
  capacity: Size,  // how many rectangles fit in memory, as in `Plan`
  lanes: Size where it >= 1,
  lane_capacity: Size,                // how many packed rectangles a lane can sweep
  strip_records: Size where it >= 1,  // how many a strip is meant to get
  blocks_bytes: Size,                 // for all the blocks that a lane is filling
  max_large: Size,                    // how many large rectangles a lane may find
}

// An eighth of the memory is for the large rectangles. Returns none if there's too little memory.
pub fn LanePlan.new(memory: Memory) -> LanePlan? {
  lanes = (memory / ample_lane_bytes).clamp(min_lanes, max_lanes)
  lane_bytes = memory / lanes
  if lane_bytes < min_lane_bytes { return none }

  lane_capacity = (lane_bytes - lane_bytes / 8) / swept_bytes
  LanePlan {
    capacity: Plan(memory).capacity,
    lanes,
    lane_capacity,
    // This leaves room for the sample to be wrong, and for the rectangles that are in two strips.
    strip_records: min(lane_capacity / 3 * 2, cached_strip_records),
    // A list of large rectangles has spare room while it grows.
    blocks_bytes: lane_bytes - lane_bytes / 4 - lane_overhead_bytes,
    max_large: lane_bytes / 8 / large_bytes,
  }
}

// How many strips to cut a map into. On a square map, each is at least eight parcels wide, unless
// they have to be narrower to fit.
pub fn LanePlan.strips(self, rectangles: Size) -> StripCount {
  wanted = min(rectangles / @strip_records, rectangles.isqrt() / 8)
  needed = rectangles / max(@lane_capacity / 3 * 2, 1)
  min(max(wanted, needed) + 1, @blocks_bytes / min_block_bytes).clamp(2, max_strips)
}

pub fn LanePlan.block_bytes(self, strips: Size) -> BlockBytes {
  require strips > 0

  1 << ((@blocks_bytes / strips).clamp(2 * packed_bytes, max_block_bytes).bit_width() - 1)
}
