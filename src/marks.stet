// A mark for each of any number of rows, in bounded memory.
//
// A mark is a bit, so marking a row again takes no more room. If the bits don't fit in memory,
// they're in a temporary file, and rows wait in a batch so that its pages are visited in order.
import ./sorting
import ./temp_file { TempFile, is_copy }

// The memory for each unit of room: a row that's waiting, or else the marks of 64.
pub const unit_bytes = 8

pub type Marks {
  room: Size,
  bitmap: Bitmap,
  waiting: List<Size> = [],
  pub readonly added: ProofOnly<List<Int>> = proof_only([]),
}
  claim if @bitmap.is_faithful {
    every row: Size { @added.has(row) == (@bitmap.holds(row) or @waiting.has(row)) }
  }

pub spec fn Marks.is_faithful(self) -> Bool { @bitmap.is_faithful }

// There's no temporary file unless there are more than `64 * room` rows.
pub fn Marks.new(folder: Path, rows: Size, room: Size, page_bytes: Size = 4096) -> Marks {
  require room > 0, page_bytes > 0

  claim if succeeds { result.added == [] and result.is_faithful() }

  bytes = rows.ceil_div(8)
  if bytes <= room * unit_bytes { return Marks { room, bitmap: bitmap_in_memory(bytes) } }

  var waiting = List<Size>()
  waiting.reserve_exact(room)
  Marks { room, bitmap: bitmap_on_disk(folder, bytes, page_bytes), waiting }
}

pub fn Marks.temporary_bytes(self) -> Size { @bitmap.file_size }

pub fn Marks.add(edit self, row: Size) {
  claim if succeeds { @added == old @added + [row] }

  if @bitmap.is_in_window(row) { @bitmap.set(row) } else { @waiting.push(row) }
  @added = proof_only(@added + [row])
  if @waiting.size == @room { @flush() }
}

// This is quick if the rows are asked for in order.
pub fn Marks.has(edit self, row: Size) -> Bool {
  claim @added == old @added and ((old self).is_faithful() or not @is_faithful())
  claim if succeeds and @is_faithful() { result == @added.has(row) }

  if not @waiting.is_empty() { @flush() }
  @bitmap.get(row)
}

fn Marks.flush(edit self) {
  claim @added == old @added and ((old self).is_faithful() or not @is_faithful())
  claim if succeeds { @waiting == [] }

  sorting.sort(edit @waiting, row => row)
  for done, row in @waiting {
    invariant if @bitmap.is_faithful {
      every other: Size {
        @bitmap.holds(other) == ((old @bitmap).holds(other) or @waiting[..done].has(other))
      }
    }

    @bitmap.set(row)
  }

  @waiting.clear()
}

// `window` has the bytes from `window_start` on, which is all of them if there's no file.
// `is_faithful` says that every read so far has returned what was `saved`, which is only tested.
type Bitmap {
  window: List<u8>,
  window_start: Size = 0,
  has_changed: Bool = false,  // since the window was read
  file: TempFile? = none,
  file_size: Size = 0,
  saved: ProofOnly<List<u8>>,
  is_faithful: ProofOnly<Bool> = proof_only(true),
}
  claim if @is_faithful {
    @window_start + @window.size <= @saved.size
      and (@has_changed or @window == @saved[@window_start..@window_start + @window.size])
  }

spec fn Bitmap.bytes(self) -> [u8] { overlaid(@saved, @window, @window_start) }

spec fn overlaid(bytes: [u8], window: [u8], start: Size) -> [u8] {
  end = start + window.size
  if end <= bytes.size { bytes[..start] + window + bytes[end..] } else { bytes }
}

spec fn Bitmap.holds(self, row: Size) -> Bool {
  row / 8 < @bytes().size and has_bit(@bytes()[row / 8], row % 8)
}

spec fn zeros(size: Int) -> [u8] { range_list(0, size).map(_ => u8(0)) }

fn bitmap_in_memory(bytes: Size) -> Bitmap {
  Bitmap { window: List.filled(bytes, u8(0)), saved: proof_only(zeros(bytes)) }
}

fn bitmap_on_disk(folder: Path, bytes: Size, page_bytes: Size) -> Bitmap {
  require bytes > 0, page_bytes > 0

  file_size = bytes.round_up(page_bytes)
  file = TempFile(folder)
  file.resize(file_size)
  Bitmap {
    window: List.filled(page_bytes, u8(0)),
    file,
    file_size,
    saved: proof_only(zeros(file_size)),
  }
}

fn Bitmap.is_in_window(self, row: Size) -> Bool { 0 <= row / 8 - @window_start < @window.size }

fn Bitmap.get(edit self, row: Size) -> Bool {
  claim if @is_faithful { old @is_faithful and @bytes() == (old self).bytes() }
  claim if succeeds and @is_faithful { result == @holds(row) }

  @move_to(row)
  (@window[row / 8 - @window_start] & (u8(1) << (row % 8))) != 0
}

fn Bitmap.set(edit self, row: Size) {
  claim if @is_faithful {
    old @is_faithful and every other: Size {
      @holds(other) == ((old self).holds(other) or (succeeds and other == row))
    }
  }

  @move_to(row)
  @window[row / 8 - @window_start] |= u8(1) << (row % 8)
  @has_changed = true
}

// Makes sure that the window has the row's bit.
fn Bitmap.move_to(edit self, row: Size) {
  claim if @is_faithful { old @is_faithful and @bytes() == (old self).bytes() }
  claim if succeeds { @is_in_window(row) }

  if @is_in_window(row) { return }

  file = @file else panic("a row is beyond the last")
  spec was_faithful = @is_faithful
  @is_faithful = proof_only(false)
  if @has_changed {
    file.write_at(@window_start, @window)
    @saved = proof_only(overlaid(@saved, @window, @window_start))
    @has_changed = false
  }

  @window_start = row / 8 - row / 8 % @window.size
  file.read_at(@window_start, edit @window)
  @is_faithful = proof_only(was_faithful and is_copy(@window, @saved, @window_start))
}
