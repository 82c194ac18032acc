// A mark for each of any number of rows, in bounded memory.
//
// A mark is a bit, so marking a row again takes no more room. If the bits don't fit in memory,
// they're in a temporary file, and rows wait in a batch so that its pages are visited in order.
import file_changes
import io
import ./block_file { Failure }
import ./sorting

// The memory for each unit of room: a row that's waiting, or else the marks of 64.
pub const unit_bytes = 8

// `window` has the bytes from `window_start` on, which is all of them if there's no file.
pub type Marks {
  room: Size,
  window: List<u8>,
  window_start: Size = 0,
  has_changed: Bool = false,  // since the window was read
  waiting: List<Size> = [],
  file: io.File? = none,
  pub readonly temporary_bytes: Size = 0,
}

// There's no temporary file unless there are more than `64 * room` rows.
pub fn Marks.new(folder: Path, rows: Size, room: Size, page_bytes: Size = 4096) -> Marks {
  require room > 0, page_bytes > 0

  bytes = rows.ceil_div(8)
  if bytes <= room * unit_bytes { return Marks { room, window: List.filled(bytes, u8(0)) } }

  temporary_bytes = bytes.round_up(page_bytes)
  file = file_changes.create_unnamed(folder) catch cause { fail Failure { cause } }
  file.resize(temporary_bytes) catch cause { fail Failure { cause } }
  var waiting = List<Size>()
  waiting.reserve_exact(room)
  Marks { room, window: List.filled(page_bytes, u8(0)), waiting, file, temporary_bytes }
}

pub fn Marks.add(edit self, row: Size) {
  if @is_in_window(row) { return @set(row) }

  @waiting.push(row)
  if @waiting.size == @room { @flush() }
}

// This is quick if the rows are asked for in order.
pub fn Marks.has(edit self, row: Size) -> Bool {
  if not @waiting.is_empty() { @flush() }
  @move_to(row)
  (@window[row / 8 - @window_start] & bit_for(row)) != 0
}

fn bit_for(row: Size) -> u8 { u8(1) << (row % 8) }

fn Marks.is_in_window(self, row: Size) -> Bool { 0 <= row / 8 - @window_start < @window.size }

fn Marks.set(edit self, row: Size) {
  @window[row / 8 - @window_start] |= bit_for(row)
  @has_changed = true
}

fn Marks.flush(edit self) {
  sorting.sort(edit @waiting, row => -row)
  while @waiting.pop() is some(row) {
    @move_to(row)
    @set(row)
  }
}

// Makes sure that the window has the row's mark.
fn Marks.move_to(edit self, row: Size) {
  if @is_in_window(row) { return }

  file = @file else panic("a row is beyond the last")
  if @has_changed {
    file.write_at(@window_start, @window) catch cause { fail Failure { cause } }
    @has_changed = false
  }

  @window_start = row / 8 - row / 8 % @window.size
  got = file.read_at(@window_start, edit @window) catch cause { fail Failure { cause } }
  if got < @window.size { fail Failure { cause: file.error(:changed) } }
}
