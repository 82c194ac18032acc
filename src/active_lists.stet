// Lists of rectangles that the sweep line has reached, which spill to disk when they get long.
//
// `line` is the row that the sweep is at, and never goes down. An entry that it has left behind is
// dropped when it's next seen. So each entry that a scan reads is either reported or gone for good.
import ./block_file { BlockFile, Queue }

pub const entry_bytes = 16

// Whoever scans a list knows that the columns overlap, so those aren't kept.
pub data Entry { id: Int, north: Int }

// Up to two blocks' worth of entries are in memory, and the rest are on disk, in full blocks.
type ActiveList { held: List<Entry> = [], spilled: Queue = Queue() }

pub type ActiveLists {
  lists: List<ActiveList>,
  block_entries: Size,
  file: BlockFile,
  encoded: List<u8> = [],
}

pub fn ActiveLists.new(folder: Path, count: Size, block_entries: Size) -> ActiveLists {
  ActiveLists {
    lists: List.filled_by(count, _ => ActiveList {}),
    block_entries,
    file: BlockFile(folder, block_entries * entry_bytes),
  }
}

pub fn ActiveLists.file_size(self) -> Size { @file.size }

pub fn ActiveLists.add(edit self, list: Size, entry: Entry, line: Int) {
  if @lists[list].held.size == 2 * @block_entries {
    @lists[list].held.retain(held => held.north > line)
    @make_room(list)
  }

  edit held = @lists[list].held
  if held.is_empty() { held.reserve_exact(2 * @block_entries) }
  held.push(entry)
}

// Calls `visit` with the id of each entry that the line crosses, and returns false if there's none.
pub fn ActiveLists.scan<E>(edit self, list: Size, line: Int, visit: fn(Int) fails E) -> Bool {
  @lists[list].held.retain(entry => entry.north > line)
  for entry in @lists[list].held { visit(entry.id) }

  // What's spilled again joins the back of the queue, behind the blocks that are counted here.
  for _ in 0..@lists[list].spilled.bytes / @file.block_bytes {
    @make_room(list)
    edit active = @lists[list]
    for record in @file.pop(edit active.spilled).chunks(entry_bytes) {
      entry = Entry { id: Int.wrap(record.load_le64(0)), north: Int.wrap(record.load_le64(8)) }
      if entry.north > line {
        visit(entry.id)
        active.held.push(entry)
      }
    }
  }

  not @lists[list].held.is_empty() or @lists[list].spilled.bytes > 0
}

// Spills a block unless the list has room in memory for another.
fn ActiveLists.make_room(edit self, list: Size) {
  edit active = @lists[list]
  if active.held.size <= @block_entries { return }

  kept = active.held.size - @block_entries
  @encoded.clear()
  for entry in active.held[kept..] {
    @encoded.put_le_i64(entry.id)
    @encoded.put_le_i64(entry.north)
  }

  @file.push(edit active.spilled, @encoded)
  active.held.truncate(kept)
}
