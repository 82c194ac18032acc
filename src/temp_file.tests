import system { FakeDisk }

with Fs, Disk, FileInfo, FileControl = FakeDisk.new()

// For the tests that check a module's own count of its bytes.
pub fn size_on_disk(temporary: TempFile) -> Int { temporary.file.size() }

test "a read fills its buffer or fails, and the file has no name" {
  file = TempFile(".")
  file.write_at(2, "abc")
  var bytes = [u8(9); 4]
  file.read_at(1, edit bytes)
  expect bytes == [0, 'a', 'b', 'c']
  expect file.read_at(2, edit bytes) fails Failure { cause: io.Error { reason: :changed, .. } }
  expect io.list_names(".").is_empty()
}

// Runs `attempt` with its first call on the disk failing, then with its second, and so on until
// none is left. It may fail with a `Failure`, and otherwise it has to pass.
pub fn for_each_failing_call<E>(attempt: fn() fails Failure | E) {
  var failing = 0
  while Fs.failing_calls.is_empty() {
    Fs.failing_calls = [failing]
    failing += 1
    attempt() catch Failure(_) {}
  }

  expect failing > 1  // So the attempts did use the disk.
}
