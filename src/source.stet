// The file that a frame was loaded from, which a save must never replace.
import io
import system

// It's known in three ways, since other programs go on working. A paint program saves by putting a
// new file under `path`, or at `real_path`, where that led before any link was changed. `file` is
// the one that was read, wherever it's moved. It's kept open, or else the disk could give its
// number to some new file once it's deleted.
pub type Source { path: Path, real_path: Path?, file: io.File? }

// Returns the file's contents too.
pub fn read(path: Path) -> (Source, List<u8>) {
  file = io.open(path)
  contents = file.read_all()

  // Holding a pipe open would mislead its next writer.
  if file.stat().kind is not :file {
    return (Source { path, real_path: none, file: none }, contents)
  }

  // A file can be readable and have no real path, as when a shell passes a deleted one in /dev/fd.
  real_path = some(system.any_path(io.real_path(path))) catch _ { none }
  (Source { path, real_path, file }, contents)
}

pub fn Source.is_at(self, other: Path) -> Bool {
  // A link that can't be followed, such as one to itself, leads to no file.
  found =
    (io.stat(other) catch io.Error { reason: :invalid | :denied, .. } { none }) else return false
  (@file is some(file) and file.stat().is_same_file(found))
    or io.is_same_file(@path, other)
    or (@real_path is some(real_path) and io.is_same_file(real_path, other))
}
