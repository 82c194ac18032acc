// Lists of rectangles that the sweep line has reached, which spill to disk when they get long.
//
// `line` is the row that the sweep is at, and never goes down. An entry that it has left behind is
// dropped when it's next seen. So each entry that a scan reads is either reported or gone for good.
part proofs/active_lists

import ./block_file { BlockFile, Queue }

pub const entry_bytes = 16

// Whoever scans a list knows that the columns overlap, so those aren't kept.
pub data Entry { id: Int, north: Int }

// Up to two blocks' worth of entries are in memory, from `start` on, and the rest are on disk, in
// full blocks. A list gets its room when it's first added to.
type ActiveList { start: Size? = none, held: Size = 0, spilled: Queue = Queue() }

// The lists share one block of memory. The runtime would keep many small ones after they're freed.
pub type ActiveLists {
  lists: List<ActiveList>,
  entries: List<Entry>,
  block_entries: Size,
  file: BlockFile,
  encoded: List<u8> = [],
}
  claim @file.block_bytes == @block_entries * entry_bytes
  claim have_their_own_room(@lists, @block_entries, @entries.size)

pub spec fn ActiveLists.is_faithful(self) -> Bool { @file.is_faithful }

// How many of a list's entries, in memory or on disk, have this id and are crossed by this row.
pub spec fn ActiveLists.crossed(self, list: Int, row: Int, id: Int) -> Int {
  claim result >= 0

  crossed_in(@held(list), row, id) + crossed_in(@spilled(list), row, id)
}

// Whether the lists have just what they had `before`, for the rows that are still to come.
pub spec fn ActiveLists.has_kept(self, before: ActiveLists, line: Int) -> Bool {
  every list: Size {
    every row: Int {
      every id: Int {
        if row >= line { @crossed(list, row, id) == before.crossed(list, row, id) }
      }
    }
  }
}

pub fn ActiveLists.new(folder: Path, count: Size, block_entries: Size) -> ActiveLists {
  claim every list: Size {
    every row: Int {
      every id: Int { result.crossed(list, row, id) == 0 }
    }
  }

  var entries = List<Entry>()
  entries.reserve_exact(count * 2 * block_entries)
  ActiveLists {
    lists: List.filled_by(count, _ => ActiveList {}),
    entries,
    block_entries,
    file: BlockFile(folder, block_entries * entry_bytes),
  }
}

pub fn ActiveLists.file_size(self) -> Size { @file.size }

pub fn ActiveLists.add(edit self, list: Size, entry: Entry, line: Int) {
  claim (old self).is_faithful() or not @is_faithful()
  claim if succeeds {
    every other: Size {
      every row: Int {
        every id: Int {
          if row >= line {
            @crossed(other, row, id)
              == (old self).crossed(other, row, id)
                + Int(other == list and entry.north > row and entry.id == id)
          }
        }
      }
    }
  }

  start = @lists[list].start else @give_room(list)
  if @lists[list].held == 2 * @block_entries {
    @drop_passed(list, start, line)
    @make_room(list, start)
  }

  @hold(list, start, entry)
}

// Calls `visit` with the id of each entry that the line crosses, and returns false if there's none.
// `visited` gets the same ids.
pub fn ActiveLists.scan<E>(
  edit self,
  list: Size,
  line: Int,
  edit visited: ProofOnly<List<Int>>,
  visit: fn(Int) fails E,
) -> Bool {
  claim (old self).is_faithful() or not @is_faithful()
  claim if succeeds and @is_faithful() {
    @has_kept(old self, line) and every id: Int {
      visited.count_of(id) == (old visited).count_of(id) + (old self).crossed(list, line, id)
    }
  }

  claim if succeeds and not result {
    every row: Int {
      every id: Int { @crossed(list, row, id) == 0 }
    }
  }

  start = @lists[list].start else return false
  @drop_passed(list, start, line)
  for done, entry in @entries[start..start + @lists[list].held] {
    invariant every id: Int {
      visited.count_of(id) == (old visited).count_of(id) + crossed_in(@held(list)[..done], line, id)
    }

    prove @held(list)[..done + 1] == @held(list)[..done] + [entry]
    visit(entry.id)
    visited = proof_only(visited + [entry.id])
  }

  // What's spilled again joins the back of the queue, behind the blocks that are counted here.
  spec on_disk = @lists[list].spilled.contents
  var done: Size = 0
  size = @lists[list].spilled.bytes
  while done < size {
    invariant @is_at(list, start)
      and done <= size
      and done % @file.block_bytes == 0
      and size % @file.block_bytes == 0
      and done % entry_bytes == 0
    invariant on_disk[done..].is_prefix_of(@lists[list].spilled.contents)
    invariant (old self).is_faithful() or not @is_faithful()
    invariant if @is_faithful() {
      @has_kept(old self, line) and every id: Int {
        visited.count_of(id) + crossed_in(entries_in(on_disk[done..]), line, id)
          == (old visited).count_of(id) + (old self).crossed(list, line, id)
      }
    }

    proof next_multiple(done, size, @file.block_bytes)
    @make_room(list, start)
    prove @lists[list].spilled.contents[..@file.block_bytes]
      == on_disk[done..done + @file.block_bytes]
    prove on_disk[done..]
      == on_disk[done..done + @file.block_bytes] + on_disk[done + @file.block_bytes..]
    proof joined(on_disk[done..done + @file.block_bytes], on_disk[done + @file.block_bytes..])
    @take_back(list, start, line, edit visited, visit)
    done += @file.block_bytes
  }

  @lists[list].held > 0 or @lists[list].spilled.bytes > 0
}

// The same, but it leaves the list empty. So each entry is visited at most once.
pub inline fn ActiveLists.drain<E>(
  edit self,
  list: Size,
  line: Int,
  edit visited: ProofOnly<List<Int>>,
  visit: fn(Int) fails E,
) {
  claim (old self).is_faithful() or not @is_faithful()
  claim if succeeds and @is_faithful() {
    every other: Size {
      every row: Int {
        every id: Int {
          if row >= line {
            @crossed(other, row, id)
              == if other == list { 0 } else { (old self).crossed(other, row, id) }
          }
        }
      }
    }
  }

  claim if succeeds and @is_faithful() {
    every id: Int {
      visited.count_of(id) == (old visited).count_of(id) + (old self).crossed(list, line, id)
    }
  }

  if @lists[list].held == 0 and @lists[list].spilled.bytes == 0 { return }

  _ = @scan(list, line, edit visited, visit)
  @clear(list)
}

fn ActiveLists.clear(edit self, list: Size) {
  claim (old self).is_faithful() or not @is_faithful()
  claim if succeeds {
    every other: Size {
      @held(other) == (if other == list { [] } else { (old self).held(other) })
        and @spilled(other) == if other == list { [] } else { (old self).spilled(other) }
    }
  }

  @lists[list].held = 0
  @file.discard(replace(edit @lists[list].spilled, Queue()))
}

// Reads the list's first block, and visits and holds the entries that the line crosses.
fn ActiveLists.take_back<E>(
  edit self,
  list: Size,
  start: Size,
  line: Int,
  edit visited: ProofOnly<List<Int>>,
  visit: fn(Int) fails E,
) {
  proved require @is_at(list, start),
    @lists[list].held <= @block_entries,
    @lists[list].spilled.bytes >= @file.block_bytes

  spec block = (old @lists[list].spilled.contents)[..old @file.block_bytes]
  claim (old self).is_faithful() or not @is_faithful()
  claim @block_entries == old @block_entries
  claim if succeeds {
    @is_at(list, start)
      and @lists[list].spilled.contents == (old @lists[list].spilled.contents)[block.size..]
  }

  claim if succeeds and @is_faithful() {
    @has_kept(old self, line) and every id: Int {
      visited.count_of(id) == (old visited).count_of(id) + crossed_in(entries_in(block), line, id)
    }
  }

  proof next_multiple(0, @lists[list].spilled.bytes, @file.block_bytes)
  @file.pop(edit @lists[list].spilled)
  proof joined(block, @lists[list].spilled.contents)
  prove old @lists[list].spilled.contents == block + @lists[list].spilled.contents
  spec popped = entries_in(@file.popped())
  for done in 0..@block_entries {
    invariant @is_at(list, start)
      and @block_entries == old @block_entries
      and @lists[list].held <= @block_entries + done
    invariant @file.popped().size == block.size and entries_in(@file.popped()) == popped
    invariant @lists[list].spilled.contents == (old @lists[list].spilled.contents)[block.size..]
    invariant (old self).is_faithful() or not @is_faithful()
    invariant if @is_faithful() { popped == entries_in(block) }
    invariant every other: Size {
      if other != list {
        @held(other) == (old self).held(other) and @spilled(other) == (old self).spilled(other)
      }
    }

    invariant @held(list)
      == (old self).held(list) + popped[..done].filter(entry => entry.north > line)
    invariant every id: Int {
      visited.count_of(id) == (old visited).count_of(id) + crossed_in(popped[..done], line, id)
    }

    entry = decode(@file.popped(), done)
    prove popped[..done + 1] == popped[..done] + [entry]
    if entry.north > line {
      visit(entry.id)
      visited = proof_only(visited + [entry.id])
      @hold(list, start, entry)
    }
  }

  proof passed_ones_are_gone(popped, line)
}

fn decode(bytes: [u8], number: Size) -> Entry {
  at = number * entry_bytes
  Entry { id: Int.wrap(bytes.load_le64(at)), north: Int.wrap(bytes.load_le64(at + 8)) }
}

fn ActiveLists.give_room(edit self, list: Size) -> Size {
  proved require list < @lists.size, @lists[list].start is none

  claim @is_at(list, result) and @is_faithful() == (old self).is_faithful()
  claim every other: Size {
    @held(other) == (old self).held(other) and @spilled(other) == (old self).spilled(other)
  }

  start = @entries.size
  @entries.grow_by(2 * @block_entries, Entry { id: 0, north: 0 })
  @lists[list].start = start
  start
}

inline fn ActiveLists.hold(edit self, list: Size, start: Size, entry: Entry) {
  proved require @is_at(list, start), @lists[list].held < 2 * @block_entries

  claim @is_at(list, start) and @lists[list].held == old @lists[list].held + 1
  claim identical(@file, old @file)
    and @block_entries == old @block_entries
    and @lists[list].spilled.contents == old @lists[list].spilled.contents
  claim every other: Size {
    @held(other) == (old self).held(other) + (if other == list { [entry] } else { [] })
      and @spilled(other) == (old self).spilled(other)
  }

  @entries[start + @lists[list].held] = entry
  @lists[list].held += 1
}

fn ActiveLists.drop_passed(edit self, list: Size, start: Size, line: Int) {
  proved require @is_at(list, start)

  claim @is_at(list, start)
    and @is_faithful() == (old self).is_faithful()
    and @has_kept(old self, line)
  claim @held(list).all(entry => entry.north > line)

  @lists[list].held = keep_crossed(edit @entries[start..start + @lists[list].held], line)
  prove @held(list) == (old self).held(list).filter(entry => entry.north > line)

  proof passed_ones_are_gone((old self).held(list), line)
}

// Moves the entries that the line crosses to the front, and returns how many there are.
inline fn keep_crossed(edit held: [Entry], line: Int) -> Size {
  claim held.size == old held.size
    and result <= held.size
    and held[..result] == (old held).filter(entry => entry.north > line)

  var kept: Size = 0
  for i in 0..held.size {
    invariant every j in i..held.size { held[j] == (old held)[j] }

    entry = held[i]
    held[kept] = entry
    kept += Int(entry.north > line)
  }

  kept
}

// Spills a block unless the list has room in memory for another.
fn ActiveLists.make_room(edit self, list: Size, start: Size) {
  proved require @is_at(list, start)

  claim (old self).is_faithful() or not @is_faithful()
  claim @block_entries == old @block_entries
  claim if succeeds {
    @is_at(list, start)
      and @lists[list].held <= @block_entries
      and @has_kept(old self, Int.min_value())
      and (old @lists[list].spilled.contents).is_prefix_of(@lists[list].spilled.contents)
  }

  held = @lists[list].held
  if held <= @block_entries { return }

  kept = held - @block_entries
  encode(@entries[start + kept..start + held], edit @encoded)
  proof {
    joined(@lists[list].spilled.contents, @encoded)
    one_more_block(@lists[list].spilled.bytes, @file.block_bytes)
  }

  @file.push(edit @lists[list].spilled, @encoded)
  @lists[list].held = kept
  prove (old self).held(list) == @held(list) + entries_in(@encoded)
  prove @spilled(list) == (old self).spilled(list) + entries_in(@encoded)
  prove every other: Size {
    if other != list {
      @held(other) == (old self).held(other) and @spilled(other) == (old self).spilled(other)
    }
  }
}

fn encode(entries: [Entry], edit bytes: List<u8>) {
  claim bytes.size == entries.size * entry_bytes and entries_in(bytes) == entries

  bytes.clear()
  for done, entry in entries {
    invariant bytes.size == done * entry_bytes and entries_in(bytes) == entries[..done]

    bytes.put_le_i64(entry.id)
    bytes.put_le_i64(entry.north)
  }
}
