test "there are no lanes in very little memory" { expect LanePlan((4 << 20) - 1) is none }

test "a country's register is cut into strips that a lane can sweep" {
  plan = LanePlan(each(8, 16, 256) << 20) else panic("no plan")
  expect 32_000_000 / plan.strips(32_000_000) <= plan.lane_capacity * 3 / 4
}

test "the lanes' buffers fit in the memory" (memory: Memory, rectangles: Size) {
  plan = LanePlan(memory) else return
  strips = plan.strips(rectangles)
  large = plan.max_large * large_bytes
  expect plan.lanes * (strips * plan.block_bytes(strips) + 2 * large + lane_overhead_bytes)
    <= memory
  expect plan.lanes * (plan.lane_capacity * swept_bytes + large) <= memory
}
