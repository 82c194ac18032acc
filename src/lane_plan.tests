test "there are no lanes in very little memory" { expect LanePlan((2 << 20) - 1) is none }

test "a country's register is cut into strips that a lane can sweep" {
  plan = LanePlan(each(8, 16, 256) << 20) else panic("no plan")
  expect 32_000_000 / plan.strips(32_000_000) <= plan.lane_capacity(3000, 0) * 3 / 4
}

test "the lanes' buffers fit in the memory" (memory: Memory, rectangles: Size, share: u8) {
  plan = LanePlan(memory) else return
  (strips, large) = (plan.strips(rectangles), plan.max_large * share / 255)
  overhead = plan.lanes * lane_overhead_bytes
  block_bytes = plan.block_bytes(strips, 8 * plan.lanes) else panic("no room for blocks")
  blocks = plan.lanes * strips * block_bytes
  expect blocks + large * large_bytes + overhead <= memory

  sweeps = (plan.lanes + text_buffers(plan.lanes)) * plan.lane_capacity(large, 0) * packed_bytes
  expect sweeps + large * large_bytes + overhead <= memory
}

test "chains take their room from the blocks and the sweeps" {
  plan = LanePlan(16 << 20) else panic("no plan")
  expect plan.block_bytes(500, 24) == 4096 and plan.block_bytes(2600, 24) == 512
  expect plan.block_bytes(2600, 300) is none
  expect plan.lane_capacity(0, 24 * 2600) < plan.lane_capacity(0, 0)
}
