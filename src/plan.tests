test "the plan in the least memory" {
  expect plain_plan(1 << 20)
    == Plan { capacity: 8192, fan_in: 64, parts: 14, block_records: 168, list_block_entries: 68 }
}

test "the plans in the default memory" {
  expect plain_plan(256 << 20) == Plan {
    capacity: 2_097_152,
    fan_in: 80,
    parts: 64,
    block_records: 6553,
    list_block_entries: 275,
  }

  expect plain_unmatched_plan(256 << 20) == Plan {
    capacity: 2_097_152,
    fan_in: 64,
    parts: 64,
    block_records: 5376,
    list_block_entries: 200,
  }

  expect csv_plan(256 << 20) == Plan {
    capacity: 1_290_555,
    fan_in: 64,
    parts: 64,
    block_records: 3591,
    list_block_entries: 134,
  }
}

test "any share has a plan, with blocks that are worth writing" (buffer_bytes: Share) {
  expect Plan(1, buffer_bytes).list_block_entries >= min_list_block_entries
}

test "a rectangle fits in each 128 bytes, whatever the disk buffers take" (memory: Memory) {
  expect plain_plan(memory).capacity == memory / 128
}
