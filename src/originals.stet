// Tells whether the input is still what it was when the command began.
import io

// A file that others may be writing. A pipe has no `stat`, as there's nothing to compare.
type Original { path: Path, stat: io.Stat? }

pub type Originals { files: List<Original> }

pub fn Originals.new(parcels: Path, works: Path) -> Originals {
  Originals { files: [parcels, works].map(path => Original { path, stat: regular_stat(path) }) }
}

fn regular_stat(path: Path) -> io.Stat? {
  stat = try io.stat(path)
  if stat.kind is :file { stat } else { none }
}

// Fails if either file has been written, replaced or removed since. What was read from it may then
// be a part of one version, or a mix of two.
pub fn Originals.confirm(self) {
  for file in @files {
    if regular_stat(file.path) != file.stat { fail io.error(file.path, :changed) }
  }
}
