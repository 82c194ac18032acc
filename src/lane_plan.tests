test "there are no lanes in very little memory" { expect LanePlan((2 << 20) - 1) is none }

test "a country's register is cut into strips that a lane can sweep" {
  plan = LanePlan(each(8, 16, 256) << 20) else panic("no plan")
  expect 32_000_000 / plan.strips(32_000_000) <= plan.lane_capacity(3000) * 3 / 4
}

test "the lanes' buffers fit in the memory" (memory: Memory, rectangles: Size, share: u8) {
  plan = LanePlan(memory) else return
  (strips, large) = (plan.strips(rectangles), plan.max_large * share / 255)
  overhead = plan.lanes * lane_overhead_bytes
  blocks = plan.lanes * strips * plan.block_bytes(strips)
  expect blocks + large * large_bytes + overhead <= memory

  sweeps = (plan.lanes + text_buffers(plan.lanes)) * plan.lane_capacity(large) * packed_bytes
  expect sweeps + large * large_bytes + overhead <= memory
}

test "as many rectangles fit in memory as ever, whatever the threads keep" (memory: Memory) {
  expect general_plan(memory).capacity == memory / 128
}
