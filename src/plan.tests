test "the smallest plan, and a usual one" {
  expect Plan(1 << 20)
    == Plan { capacity: 8192, fan_in: 64, parts: 14, block_records: 168, list_block_entries: 68 }
  expect Plan(256 << 20) == Plan {
    capacity: 2_097_152,
    fan_in: 448,
    parts: 64,
    block_records: 6553,
    list_block_entries: 978,
  }
}

test "any memory has a plan, with blocks that are worth writing" (memory: Share) {
  expect Plan(memory).list_block_entries >= min_list_block_entries
}

test "as many rectangles fit in memory as ever, whatever the threads keep" (memory: Memory) {
  expect plain_plan(memory).capacity == memory / 128
}
