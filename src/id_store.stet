// Keeps ids of 1 to 64 bytes end to end, in memory or else in a temporary file. It has two users.
//
// With --csv, the join works with a number for each row's id, its key, and pairs of keys are turned
// back into ids here. The pairs are never written to the file, since long canals can make far more
// pairs than there are rows.
//
// With --unmatched, src/roster.stet adds each work's id, plain or CSV, after an entry that has its
// size. It keeps no keys, and reads both back by position.
import ./csv_input { Id, max_id_bytes }
import ./csv_printer { CsvPrinter }
import ./sorting
import ./temp_file { TempFile, is_copy }

// The memory for each id that there's room for: its bytes, and a `Pair`.
pub const bytes_per_id = max_id_bytes + 16

// The room that costs nothing until it's used, as in src/join.stet.
const max_first_ids = 1 << 23

// Reading a page costs little more than reading one id.
const window_bytes = 4096

// The works' ids are read from memory at random, so each is fetched this many pairs ahead.
const prefetch_pairs = 16

// A key says where an id's bytes are, so no two rows have the same one.
fn key_for(start: Size, size: Size) -> Int {
  require 1 <= size <= max_id_bytes

  claim start_of(result) == start and end_of(result) == start + size

  start * max_id_bytes + size - 1
}

fn start_of(key: Int) -> Int { key / max_id_bytes }

fn end_of(key: Int) -> Int { start_of(key) + key % max_id_bytes + 1 }

pub spec fn id_for(ids: [u8], key: Int) -> [u8] {
  if is_within(ids, key) { ids[start_of(key)..end_of(key)] } else { [] }
}

spec fn is_within(ids: [u8], key: Int) -> Bool { 0 <= start_of(key) <= end_of(key) <= ids.size }

// `held` has the ids that come after those in the file.
pub type IdStore { folder: Path, room: Size where it >= 1, held: List<u8>, file: IdFile? = none }
  claim @held.size <= @room * max_id_bytes
  claim if @file is some(file) { file.is_faithful }

pub spec fn IdStore.ids(self) -> [u8] {
  if @file is some(file) { file.contents + @held } else { @held }
}

// There's no temporary file unless there are more than `room` ids.
pub fn IdStore.new(folder: Path, room: Size) -> IdStore {
  var held = List<u8>()
  held.reserve_exact(min(room, max_first_ids) * max_id_bytes)
  IdStore { folder, room, held }
}

// Returns the id's key.
pub fn IdStore.add(edit self, id: Id) -> Int {
  claim if succeeds { @ids() == (old self).ids() + id }

  // The key stands for this id, and all the earlier keys still stand for theirs.
  claim if succeeds { is_within(@ids(), result) and id_for(@ids(), result) == id }
  claim if succeeds {
    every key: Int {
      if is_within((old self).ids(), key) {
        is_within(@ids(), key) and id_for(@ids(), key) == id_for((old self).ids(), key)
      }
    }
  }

  if @held.size + id.size > @room * max_id_bytes {
    if @file is none { @file = IdFile(@folder) }
    @spill()
  }

  key = key_for((@file?.size else 0) + @held.size, id.size)
  @held.extend(id)
  key
}

fn IdStore.spill(edit self) {
  edit file = @file else return
  file.add(@held)
  @held.clear()
}

pub fn IdStore.finish(take self) -> Lookup {
  claim if succeeds {
    result.ids() == (old self).ids() and result.due() == [] and result.is_faithful()
  }

  @spill()
  var waiting = List<Pair>()
  if @file is not none { waiting.reserve_exact(@room) }
  Lookup { room: @room, held: take @held, file: take @file, waiting }
}

data Pair { parcel: Int, work: Int }

// Turns pairs of keys back into ids. Without a file, `held` has every id. With one, the pairs wait
// until there are `room` of them, so that the file is read in order and not at random.
pub type Lookup { room: Size, held: List<u8>, file: IdFile?, waiting: List<Pair> }

pub spec fn Lookup.ids(self) -> [u8] {
  if @file is some(file) { file.contents } else { @held }
}

pub spec fn Lookup.is_faithful(self) -> Bool {
  if @file is some(file) { file.is_faithful } else { @waiting == [] }
}

// The ids of the pairs that are waiting.
pub spec fn Lookup.due(self) -> [([u8], [u8])] { named(@waiting, @ids(), @ids()) }

spec fn named(pairs: [Pair], parcel_ids: [u8], work_ids: [u8]) -> [([u8], [u8])] {
  pairs.map(pair => (id_for(parcel_ids, pair.parcel), id_for(work_ids, pair.work)))
}

pub fn Lookup.temporary_bytes(self) -> Size { @file?.size else 0 }

// Returns the id of this size that follows the first `start` bytes of ids.
pub fn Lookup.id_at(edit self, start: Size, size: Size) -> Id {
  claim @ids() == (old self).ids() and ((old self).is_faithful() or not @is_faithful())
  claim if succeeds and @is_faithful() { result.size == size and is_copy(result, @ids(), start) }

  key = key_for(start, size)
  edit file = @file else return id_in(@held, key)
  file.move_to(key)
  file.id(key)
}

pub fn Lookup.add_pair(edit self, parcel: Int, work: Int, edit output: CsvPrinter) {
  claim @ids() == (old self).ids()
  claim if succeeds and @is_faithful() {
    (old self).is_faithful()
      and is_permutation(
        output.added + @due(),
        old output.added + (old self).due() + [(id_for(@ids(), parcel), id_for(@ids(), work))],
      )
  }

  if @file is none {
    return output.add_pair(id_in(@held, parcel), id_in(@held, work))
  }

  @waiting.push(Pair { parcel, work })
  if @waiting.size == @room { @flush(edit output) }
}

// Passes on the pairs that are waiting.
pub fn Lookup.flush(edit self, edit output: CsvPrinter) {
  claim @ids() == (old self).ids()
  claim if succeeds and @is_faithful() {
    (old self).is_faithful()
      and @due() == []
      and is_permutation(output.added, old output.added + (old self).due())
  }

  edit file = @file else return
  spec unsorted = @waiting
  sorting.sort(edit @waiting, pair => pair.work)
  proof stay_named(@waiting, unsorted, file.contents, file.contents)
  file.copy_works(edit @waiting, edit @held)

  // The second sort keeps the pairs' ids too, though the works' keys are now for `held`.
  spec by_work = @waiting
  sorting.sort(edit @waiting, pair => pair.parcel)
  proof stay_named(@waiting, by_work, file.contents, @held)
  file.print(@waiting, @held, edit output)
  @waiting.clear()
}

proof fn stay_named(pairs: [Pair], before: [Pair], parcel_ids: [u8], work_ids: [u8]) {
  require is_permutation(pairs, before)

  claim is_permutation(named(pairs, parcel_ids, work_ids), named(before, parcel_ids, work_ids))
}

fn id_in(ids: [u8], key: Int) -> [u8] { ids[start_of(key)..end_of(key)] }

// `window` is a copy of the bytes from `window_start` on. `is_faithful` says that every read so far
// has returned what was written, which is only tested.
type IdFile {
  file: TempFile,
  size: Size = 0,
  window: List<u8> = [],
  window_start: Size = 0,
  contents: ProofOnly<List<u8>> = proof_only([]),
  is_faithful: ProofOnly<Bool> = proof_only(true),
}
  claim @contents.size == @size
  claim if @is_faithful { is_copy(@window, @contents, @window_start) }

fn IdFile.new(folder: Path) -> IdFile { IdFile { file: TempFile(folder) } }

fn IdFile.add(edit self, ids: [u8]) {
  @file.write_at(@size, ids)
  @size += ids.size
  @contents = proof_only(@contents + ids)
}

// Makes sure that the window has the key's id.
fn IdFile.move_to(edit self, key: Int) {
  if @window_start <= start_of(key) and end_of(key) <= @window_start + @window.size { return }

  spec was_faithful = @is_faithful
  @is_faithful = proof_only(false)
  @window_start = start_of(key)
  wanted = min(window_bytes, @size - @window_start)
  @window.grow_to(wanted, 0)
  @window.truncate(wanted)
  @file.read_at(@window_start, edit @window)
  @is_faithful = proof_only(was_faithful and is_copy(@window, @contents, @window_start))
}

fn IdFile.id(self, key: Int) -> [u8] {
  claim if @is_faithful { result == id_for(@contents, key) }

  @window[start_of(key) - @window_start..end_of(key) - @window_start]
}

// Copies the works' ids to `copies`, and gives the pairs the keys that they have there.
fn IdFile.copy_works(edit self, edit pairs: [Pair], edit copies: List<u8>) {
  claim @contents == old @contents and (old @is_faithful or not @is_faithful)
  claim if succeeds and @is_faithful {
    named(pairs, @contents, copies) == named(old pairs, @contents, @contents)
  }

  copies.clear()
  for done in 0..pairs.size {
    invariant @contents == old @contents and (old @is_faithful or not @is_faithful)
    invariant every i in 0..done {
      pairs[i].parcel == (old pairs)[i].parcel
        and is_within(copies, pairs[i].work)
        and (not @is_faithful
          or id_for(copies, pairs[i].work) == id_for(@contents, (old pairs)[i].work))
    }

    @move_to(pairs[done].work)
    id = @id(pairs[done].work)
    pairs[done].work = key_for(copies.size, id.size)
    copies.extend(id)
  }
}

// Prints pairs whose parcels' ids are in this file, and whose works' are in `copies`.
fn IdFile.print(edit self, pairs: [Pair], copies: [u8], edit output: CsvPrinter) {
  claim @contents == old @contents and (old @is_faithful or not @is_faithful)
  claim if succeeds and @is_faithful {
    output.added == old output.added + named(pairs, @contents, copies)
  }

  for done, pair in pairs {
    if pairs.get(done + prefetch_pairs) is some(later) { copies.prefetch(start_of(later.work)) }
    @move_to(pair.parcel)
    output.add_pair(@id(pair.parcel), id_in(copies, pair.work))
  }
}
