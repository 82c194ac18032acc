// Keeps the ids of CSV rows, so that a join can work with a number for each, its key.
//
// The ids lie end to end, in memory or else in a temporary file. Pairs are never written there,
// since long canals can make far more pairs than there are rows.
import file_changes
import io
import ./block_file { Failure }
import ./csv_input { Id, max_id_bytes }
import ./csv_printer { CsvPrinter }
import ./sorting

// The memory for each id that there's room for: its bytes, and a `Pair`.
pub const bytes_per_id = max_id_bytes + 16

// The room that costs nothing until it's used, as in src/join.stet.
const max_first_ids = 1 << 23

// Reading a page costs little more than reading one id.
const window_bytes = 4096

// The works' ids are read from memory at random, so each is fetched this many pairs ahead.
const prefetch_pairs = 16

// A key says where an id's bytes are, so no two rows have the same one.
fn key_for(start: Size, id: [u8]) -> Int { start * max_id_bytes + id.size - 1 }

fn start_of(key: Int) -> Int { key / max_id_bytes }

fn end_of(key: Int) -> Int { start_of(key) + key % max_id_bytes + 1 }

// `held` has the ids that come after those in the file.
pub type IdStore { folder: Path, room: Size where it >= 1, held: List<u8>, file: IdFile? = none }

// There's no temporary file unless there are more than `room` ids.
pub fn IdStore.new(folder: Path, room: Size) -> IdStore {
  var held = List<u8>()
  held.reserve_exact(min(room, max_first_ids) * max_id_bytes)
  IdStore { folder, room, held }
}

// Returns the id's key.
pub fn IdStore.add(edit self, id: Id) -> Int {
  if @held.size + id.size > @room * max_id_bytes {
    if @file is none { @file = IdFile(@folder) }
    @spill()
  }

  key = key_for((@file?.size else 0) + @held.size, id)
  @held.extend(id)
  key
}

fn IdStore.spill(edit self) {
  edit file = @file else return
  file.add(@held)
  @held.clear()
}

pub fn IdStore.finish(take self) -> Lookup {
  @spill()
  var waiting = List<Pair>()
  if @file is not none { waiting.reserve_exact(@room) }
  Lookup { room: @room, held: take @held, file: take @file, waiting }
}

data Pair { parcel: Int, work: Int }

// Turns pairs of keys back into ids. Without a file, `held` has every id. With one, the pairs wait
// until there are `room` of them, so that the file is read in order and not at random.
pub type Lookup { room: Size, held: List<u8>, file: IdFile?, waiting: List<Pair> }

pub fn Lookup.temporary_bytes(self) -> Size { @file?.size else 0 }

pub fn Lookup.add_pair(edit self, parcel: Int, work: Int, edit output: CsvPrinter) {
  if @file is none {
    return output.add_pair(id_in(@held, parcel), id_in(@held, work))
  }

  @waiting.push(Pair { parcel, work })
  if @waiting.size == @room { @flush(edit output) }
}

// Passes on the pairs that are waiting.
pub fn Lookup.flush(edit self, edit output: CsvPrinter) {
  edit file = @file else return

  // The works' ids are copied to `held`, and get keys there.
  sorting.sort(edit @waiting, pair => pair.work)
  for edit pair in @waiting {
    file.move_to(pair.work)
    id = file.id(pair.work)
    pair.work = key_for(@held.size, id)
    @held.extend(id)
  }

  sorting.sort(edit @waiting, pair => pair.parcel)
  for done, pair in @waiting {
    if @waiting.get(done + prefetch_pairs) is some(later) { @held.prefetch(start_of(later.work)) }
    file.move_to(pair.parcel)
    output.add_pair(file.id(pair.parcel), id_in(@held, pair.work))
  }

  @waiting.clear()
  @held.clear()
}

fn id_in(ids: [u8], key: Int) -> [u8] { ids[start_of(key)..end_of(key)] }

// `window` is a copy of the bytes from `window_start` on.
type IdFile { file: io.File, size: Size = 0, window: List<u8> = [], window_start: Size = 0 }

fn IdFile.new(folder: Path) -> IdFile {
  IdFile { file: file_changes.create_unnamed(folder) catch cause { fail Failure { cause } } }
}

fn IdFile.add(edit self, ids: [u8]) {
  @file.write_at(@size, ids) catch cause { fail Failure { cause } }
  @size += ids.size
}

// Makes sure that the window has the key's id.
fn IdFile.move_to(edit self, key: Int) {
  if @window_start <= start_of(key) and end_of(key) <= @window_start + @window.size { return }

  @window_start = start_of(key)
  wanted = min(window_bytes, @size - @window_start)
  @window.grow_to(wanted, 0)
  @window.truncate(wanted)
  got = @file.read_at(@window_start, edit @window) catch cause { fail Failure { cause } }
  if got < wanted { fail Failure { cause: @file.error(:changed) } }
}

fn IdFile.id(self, key: Int) -> [u8] {
  @window[start_of(key) - @window_start..end_of(key) - @window_start]
}
