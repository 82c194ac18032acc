// A temporary file. It has no name, so even a kill leaves nothing behind.
import file_changes
import io

// Tells a temporary file's failures from the input's, which have another exit code.
pub data Failure { cause: io.Error }

pub type TempFile { file: io.File }

pub fn TempFile.new(folder: Path) -> TempFile {
  TempFile { file: file_changes.create_unnamed(folder) catch cause { fail Failure { cause } } }
}

pub fn TempFile.write_at(self, at: Size, bytes: [u8]) {
  @file.write_at(at, bytes) catch cause { fail Failure { cause } }
}

// Fills all of `bytes`. Nothing is read that wasn't written, so a file that ends first has changed.
pub fn TempFile.read_at(self, at: Int, edit bytes: [u8]) {
  got = @file.read_at(at, edit bytes) catch cause { fail Failure { cause } }
  if got < bytes.size { fail Failure { cause: @file.error(:changed) } }
}

// Cuts the file short, or extends it with zeros.
pub fn TempFile.resize(self, size: Size) {
  @file.resize(size) catch cause { fail Failure { cause } }
}

// Whether `window` has just what a file with these `contents` has from `start` on.
pub spec fn is_copy(window: [u8], contents: [u8], start: Int) -> Bool {
  0 <= start <= contents.size - window.size and window == contents[start..start + window.size]
}
