// Lists of rectangles that the sweep line has reached, which spill to disk when they get long.
//
// `line` is the row that the sweep is at, and never goes down. An entry that it has left behind is
// dropped when it's next seen. So each entry that a scan reads is either reported or gone for good.
import ./block_file { BlockFile, Queue }

pub const entry_bytes = 16

// Whoever scans a list knows that the columns overlap, so those aren't kept.
pub data Entry { id: Int, north: Int }

// Up to two blocks' worth of entries are in memory, from `start` on, and the rest are on disk, in
// full blocks. A list gets its room when it's first added to.
type ActiveList { start: Size? = none, held: Size = 0, spilled: Queue = Queue() }

// The lists share one block of memory. The runtime would keep many small ones after they're freed.
pub type ActiveLists {
  lists: List<ActiveList>,
  entries: List<Entry>,
  block_entries: Size,
  file: BlockFile,
  encoded: List<u8> = [],
}

pub fn ActiveLists.new(folder: Path, count: Size, block_entries: Size) -> ActiveLists {
  var entries = List<Entry>()
  entries.reserve_exact(count * 2 * block_entries)
  ActiveLists {
    lists: List.filled_by(count, _ => ActiveList {}),
    entries,
    block_entries,
    file: BlockFile(folder, block_entries * entry_bytes),
  }
}

pub fn ActiveLists.file_size(self) -> Size { @file.size }

pub fn ActiveLists.add(edit self, list: Size, entry: Entry, line: Int) {
  if @lists[list].start is none {
    @lists[list].start = @entries.size
    @entries.grow_by(2 * @block_entries, entry)
  }

  start = @lists[list].start else panic("a list has no room")
  if @lists[list].held == 2 * @block_entries {
    @drop_passed(list, start, line)
    @make_room(list, start)
  }

  @entries[start + @lists[list].held] = entry
  @lists[list].held += 1
}

// Calls `visit` with the id of each entry that the line crosses, and returns false if there's none.
pub fn ActiveLists.scan<E>(edit self, list: Size, line: Int, visit: fn(Int) fails E) -> Bool {
  start = @lists[list].start else return false
  @drop_passed(list, start, line)
  for entry in @entries[start..start + @lists[list].held] { visit(entry.id) }

  // What's spilled again joins the back of the queue, behind the blocks that are counted here.
  for _ in 0..@lists[list].spilled.bytes / @file.block_bytes {
    @make_room(list, start)
    edit active = @lists[list]
    @file.pop(edit active.spilled)
    for record in @file.popped().chunks(entry_bytes) {
      entry = Entry { id: Int.wrap(record.load_le64(0)), north: Int.wrap(record.load_le64(8)) }
      if entry.north > line {
        visit(entry.id)
        @entries[start + active.held] = entry
        active.held += 1
      }
    }
  }

  @lists[list].held > 0 or @lists[list].spilled.bytes > 0
}

fn ActiveLists.drop_passed(edit self, list: Size, start: Size, line: Int) {
  edit held = @entries[start..start + @lists[list].held]
  var kept = 0
  for i in 0..held.size {
    entry = held[i]
    held[kept] = entry
    kept += Int(entry.north > line)
  }

  @lists[list].held = kept
}

// Spills a block unless the list has room in memory for another.
fn ActiveLists.make_room(edit self, list: Size, start: Size) {
  edit active = @lists[list]
  if active.held <= @block_entries { return }

  kept = active.held - @block_entries
  @encoded.clear()
  for entry in @entries[start + kept..start + active.held] {
    @encoded.put_le_i64(entry.id)
    @encoded.put_le_i64(entry.north)
  }

  @file.push(edit active.spilled, @encoded)
  active.held = kept
}
