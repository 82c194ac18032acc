import system { FakeDisk }

with Fs, Disk, FileInfo, FileControl = FakeDisk.new()

// For the tests that check a module's own count of its bytes.
pub fn size_on_disk(temporary: TempFile) -> Int { temporary.file.size() }

test "a read fills its buffer or fails, and the file has no name" {
  file = TempFile(".")
  file.write_at(2, "abc")
  var bytes = [u8(9); 4]
  file.read_at(1, edit bytes)
  expect bytes == [0, 'a', 'b', 'c']
  expect file.read_at(2, edit bytes) fails Failure { cause: io.Error { reason: :changed, .. } }
  expect io.list_names(".").is_empty()
}
