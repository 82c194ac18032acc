// What's in each list, whether it's in memory or on disk.
part of active_lists

spec fn have_their_own_room(lists: [ActiveList], block_entries: Int, size: Int) -> Bool {
  block_entries > 0
    and (every active in lists {
      active.held <= 2 * block_entries
        and active.spilled.bytes % (block_entries * entry_bytes) == 0
        and active.spilled.bytes % entry_bytes == 0
        and match active.start {
          some(start) => start + 2 * block_entries <= size
          none => active.held == 0 and active.spilled.bytes == 0
        }
    })
    and every i in 0..lists.size {
      every j in 0..lists.size {
        if i != j and lists[i].start is some(a) and lists[j].start is some(b) {
          a + 2 * block_entries <= b or b + 2 * block_entries <= a
        }
      }
    }
}

spec fn ActiveLists.is_at(self, list: Size, start: Size) -> Bool {
  list < @lists.size and @lists[list].start == start
}

spec fn ActiveLists.held(self, list: Int) -> [Entry] {
  if 0 <= list < @lists.size
      and @lists[list].start is some(start)
      and start + @lists[list].held <= @entries.size {
    @entries[start..start + @lists[list].held]
  } else {
    []
  }
}

spec fn ActiveLists.spilled(self, list: Int) -> [Entry] {
  if 0 <= list < @lists.size { entries_in(@lists[list].spilled.contents) } else { [] }
}

spec fn entries_in(bytes: [u8]) -> [Entry] {
  claim result.size == bytes.size / entry_bytes
  claim every i in 0..result.size { result[i] == entry_at(bytes, i) }

  range_list(0, bytes.size / entry_bytes).map(i => entry_at(bytes, i))
}

spec fn entry_at(bytes: [u8], number: Int) -> Entry {
  require 0 <= number < bytes.size / entry_bytes

  at = number * entry_bytes
  Entry { id: Int.wrap(bytes.load_le64(at)), north: Int.wrap(bytes.load_le64(at + 8)) }
}

spec fn crossed_in(entries: [Entry], row: Int, id: Int) -> Int {
  entries.count(entry => entry.north > row and entry.id == id)
}

proof fn joined(a: [u8], b: [u8]) {
  require a.size % entry_bytes == 0

  claim entries_in(a + b) == entries_in(a) + entries_in(b)
}

proof fn passed_ones_are_gone(entries: [Entry], line: Int) {
  claim every row: Int {
    every id: Int {
      if row >= line {
        crossed_in(entries.filter(entry => entry.north > line), row, id)
          == crossed_in(entries, row, id)
      }
    }
  }
}

proof fn next_multiple(low: Int, high: Int, size: Int) {
  require size > 0, 0 <= low < high, low % size == 0, high % size == 0

  claim low + size <= high and (low + size) % size == 0 and (high - size) % size == 0
}

proof fn one_more_block(bytes: Int, size: Int) {
  require size > 0, bytes >= 0, bytes % size == 0

  claim (bytes + size) % size == 0
}
