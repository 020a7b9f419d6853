// Puts a saved picture on the disk, and keeps a copy of the file that it replaces.
import file_changes { Writer }
import file_details
import io
import ./copying
import ./links
import ./source { Source }

pub type Obstacle = is_source | copy_is_source | links_to_copy | cannot_copy(io.Error)

// Returns true if it kept an old file at `copy_path`.
pub fn save(path: Path, copy_path: Path, contents: [u8], source: Source) -> Bool {
  claim before io.save(target, bytes, _) {
    is_target(target, path, source)
      and bytes == contents
      and any io.stat(at) returned some(stat) { identical(at, path) and stat.kind is not :file }
  }

  claim before file_changes.save_by_writer(target, _, _) { is_target(target, path, source) }
  claim before copying.copy_file(_, target) { is_target(target, copy_path, source) }
  claim if succeeds { io.save returned _ or file_changes.save_by_writer returned _ }
  claim never uses files except [
    files.read,
    io.save,
    file_changes.save_by_writer,
    Writer.add,
    Writer.sync,
    copying.copy_file,
    wait_for_turn,
  ]

  _turn = wait_for_turn(path)
  found = io.stat(path)
  if source.is_at(path) { fail Obstacle.is_source }

  // A device has nothing to keep, and io.save refuses a folder or a pipe.
  if found is some(stat) and stat.kind is not :file {
    io.save(path, contents)
    return false
  }

  var is_kept = false
  file_changes.save_by_writer(path, (edit draft) => {
    // The draft replaces the file only if this succeeds.
    claim if succeeds {
      Writer.add.calls.size == 1
        and Writer.add(_, contents) returned _
        and is_old_file_safe(path, copy_path, contents)
    }

    claim before copying.copy_file(_, _) { Writer.sync returned _ }

    // The new file comes first, so that a save that can't be written doesn't cost the earlier copy.
    draft.add(contents)
    draft.sync()
    is_kept = keep_old_file(path, copy_path, contents, source) catch io.Error(reason) {
      fail Obstacle.cannot_copy(reason)
    }

    // Other programs don't take turns, and what one has saved since may not be in the copy.
    if io.stat(path) != found { fail io.error(path, :changed) }
  })

  is_kept
}

// True if `target` is the path that's meant, and has just been found not to be the frame's own
// file.
spec fn is_target(target: Path, meant: Path, source: Source) -> Bool {
  identical(target, meant) and last Source.is_at(source, target) returned false
}

// True if the old file has been copied, or was found to be missing or to have the new bytes.
spec fn is_old_file_safe(path: Path, copy_path: Path, contents: [u8]) -> Bool {
  copying.copy_file(path, copy_path) returned _
    or io.stat(path) returned none
    or any io.read(from, _) returned bytes { identical(from, path) and bytes == contents }
}

// Returns false if there's nothing to keep.
fn keep_old_file(path: Path, copy_path: Path, contents: [u8], source: Source) -> Bool {
  claim if succeeds { is_old_file_safe(path, copy_path, contents) }
  claim if succeeds { result == (copying.copy_file returned _) }

  stat = io.stat(path) else return false
  if stat.size == contents.size and io.read(path) == contents { return false }
  if source.is_at(copy_path) { fail Obstacle.copy_is_source }

  // The new file would land on the copy, or else be cut off from its name.
  if links.leads_through(path, copy_path) { fail Obstacle.links_to_copy }

  copying.copy_file(path, copy_path)
  true
}

// Keeps other sessions' saves out of the file's folder until the result is dropped. A folder may
// take files and yet have no lock to give, so it's left to the save to find any fault with it.
fn wait_for_turn(path: Path) -> io.Lock? {
  {
    some(file_details.with_parent(file_details.resolve_link(path), (folder, _) => folder.lock()))
  } catch _ {
    none
  }
}
