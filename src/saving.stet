// Puts a saved picture on the disk.
import file_details
import io
import ./source { Source }

pub data IsSource {}

pub fn save(path: Path, contents: [u8], source: Source) {
  _turn = wait_for_turn(path)
  if source.is_at(path) { fail IsSource {} }
  io.save(path, contents)
}

// Keeps other sessions' saves out of the file's folder until the result is dropped. A folder may
// take files and yet have no lock to give, so it's left to the save to find any fault with it.
fn wait_for_turn(path: Path) -> io.Lock? {
  {
    some(file_details.with_parent(file_details.resolve_link(path), (folder, _) => folder.lock()))
  } catch _ {
    none
  }
}
