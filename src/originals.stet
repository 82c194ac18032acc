// Makes sure that each side is read whole, as it was when the command began.
import io

// The parcels would use up the pipe, and leave no works.
pub data SamePipe {}

// A file that others may be writing. A pipe has no `stat`, as there's nothing to compare.
type Original { path: Path, stat: io.Stat? }

pub type Originals { files: List<Original> }

pub fn Originals.new(parcels: Path, works: Path) -> Originals {
  files = [parcels, works].map(path => Original { path, stat: regular_stat(path) })
  if is_pipe(parcels) and io.is_same_file(parcels, works) { fail SamePipe {} }

  Originals { files }
}

fn is_pipe(path: Path) -> Bool { io.stat(path) is some(stat) and stat.kind is :pipe | :socket }

fn regular_stat(path: Path) -> io.Stat? {
  stat = try io.stat(path)
  if stat.kind is :file { stat } else { none }
}

// Fails if either file has been written, replaced or removed since. What was read from it may then
// be a part of one version, or a mix of two. A write that keeps the size and the modification time
// isn't noticed.
pub fn Originals.confirm(self) {
  for file in @files {
    if regular_stat(file.path) != file.stat { fail io.error(file.path, :changed) }
  }
}

// Calls `read_both`, and then confirms the files. It does so even if that fails: a file that's
// being written may end in half a line, and then the line isn't to blame.
pub inline fn Originals.read_unchanged<E>(self, read_both: fn() fails E) {
  read_both() catch failure {
    @confirm()
    fail failure
  }

  @confirm()
}
