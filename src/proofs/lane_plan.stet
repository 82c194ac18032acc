// Why the lanes' buffers fit in their shares of the memory.
part of lane_plan

pub proof fn dealing_fits(
  plan: LanePlan,
  lanes: Int,
  pieces: Size,
  strips: Size,
  block_bytes: Int,
) {
  require 0 <= lanes <= plan.lanes, 0 <= block_bytes <= max_block_bytes
  require plan.lanes * strips * (block_bytes + 20) + pieces * strips * 16
    <= plan.lanes * plan.blocks_bytes

  claim dealing_bytes(lanes, pieces, strips, block_bytes, plan.max_large) <= plan.dealing_room()
}

pub proof fn sweeping_fits(
  plan: LanePlan,
  lanes: Size,
  capacity: Size,
  buffer_bytes: Int,
  chains: Size,
  large: Size,
) {
  require lanes <= plan.lanes,
    large <= plan.max_large,
    chains * 16 <= plan.lanes * plan.blocks_bytes
  require plan.has_room_to_sweep(capacity, large, chains),
    0 <= buffer_bytes <= 16 * capacity + (64 << 10)

  claim sweeping_bytes(lanes, capacity, lanes + lanes / 4, buffer_bytes, chains, large)
    <= plan.sweeping_room()
}

pub spec fn LanePlan.has_room_to_sweep(self, capacity: Int, large: Int, chains: Int) -> Bool {
  capacity * (18 * @lanes + 16 * (@lanes + @lanes / 4))
    <= max(@sweep_bytes - large * 160 - chains * 16, 0)
}
