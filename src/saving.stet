// Puts a saved picture on the disk, and keeps a copy of the file that it replaces.
import file_changes { Writer }
import file_details
import io
import ./copying
import ./links
import ./names { Destination, FileName }
import ./png { RefusedPng }
import ./source { Source }

// Why a save is refused. A failure to write the new file is just an io.Error, which names it.
pub type SaveRefusal =
  | cannot_encode(name: FileName, cause: RefusedPng)
  | is_source(name: FileName)
  | copy_is_source(copy_name: FileName)
  | links_to_copy(name: FileName, copy_name: FileName)
  | cannot_copy(copy_name: FileName, cause: io.Error)

pub SaveRefusal is Shown {
  fn text(self) -> Text {
    match self {
      :cannot_encode(name, cause) => "\"{name}\": {cause}"
      :is_source(name) =>
        "\"{name}\" is the file that this frame was loaded from; choose another name"
      :copy_is_source(copy_name) =>
        cannot_keep(copy_name, "this frame was loaded from it; choose another name")
      :links_to_copy(name, copy_name) => cannot_keep(copy_name, "\"{name}\" links to it")
      :cannot_copy(copy_name, cause) if repeats_name(cause, copy_name) =>
        cannot_keep(copy_name, "{cause.reason}")
      :cannot_copy(copy_name, cause) => cannot_keep(copy_name, "{cause}")
    }
  }
}

fn cannot_keep(copy_name: FileName, reason: Str) -> Text {
  "can't keep the old file as \"{copy_name}\": {reason}"
}

// True if the error would only repeat the name. It may be about another file, or spell this one in
// another way, as it does a quote or a control character.
fn repeats_name(error: io.Error, name: FileName) -> Bool { "{error}".starts_with("\"{name}\": ") }

// Returns true if it kept an old file under the copy's name.
pub fn save(destination: Destination, contents: [u8], source: Source) -> Bool {
  claim before io.save(target, bytes, _) {
    is_target(target, destination.name, source)
      and bytes == contents
      and any io.stat(at) returned some(stat) {
        identical(at, destination.name.path()) and stat.kind is not :file
      }
  }

  claim before file_changes.save_by_writer(target, _, _) {
    is_target(target, destination.name, source)
  }

  claim before copying.copy_file(_, target) { is_target(target, destination.copy_name, source) }
  claim if succeeds { io.save returned _ or file_changes.save_by_writer returned _ }
  claim never uses files except [
    files.read,
    io.save,
    file_changes.save_by_writer,
    Writer.add,
    Writer.sync,
    copying.copy_file,
    wait_for_turn,
  ]

  path = destination.name.path()
  _turn = wait_for_turn(path)
  found = io.stat(path)
  if source.is_at(path) { fail SaveRefusal.is_source(destination.name) }

  // A device has nothing to keep, and io.save refuses a folder or a pipe.
  if found is some(stat) and stat.kind is not :file {
    io.save(path, contents)
    return false
  }

  var is_kept = false
  file_changes.save_by_writer(path, (edit draft) => {
    // The draft replaces the file only if this succeeds.
    claim if succeeds {
      Writer.add.calls.size == 1
        and Writer.add(_, contents) returned _
        and is_old_file_safe(destination, contents)
    }

    claim before copying.copy_file(_, _) { Writer.sync returned _ }

    // The new file comes first, so that a save that can't be written doesn't cost the earlier copy.
    draft.add(contents)
    draft.sync()
    is_kept = keep_old_file(destination, contents, source) catch io.Error(cause) {
      fail SaveRefusal.cannot_copy(destination.copy_name, cause)
    }

    // Other programs don't take turns, and what one has saved since may not be in the copy.
    if io.stat(path) != found { fail io.error(path, :changed) }
  })

  is_kept
}

// True if `target` is the path that's meant, and has just been found not to be the frame's own
// file.
spec fn is_target(target: Path, meant: FileName, source: Source) -> Bool {
  identical(target, meant.path()) and last Source.is_at(source, target) returned false
}

// True if the old file has been copied, or was found to be missing or to have the new bytes.
spec fn is_old_file_safe(destination: Destination, contents: [u8]) -> Bool {
  path = destination.name.path()
  copying.copy_file(path, destination.copy_name.path()) returned _
    or io.stat(path) returned none
    or any io.read(from, _) returned bytes { identical(from, path) and bytes == contents }
}

// Returns false if there's nothing to keep.
fn keep_old_file(destination: Destination, contents: [u8], source: Source) -> Bool {
  claim if succeeds { is_old_file_safe(destination, contents) }
  claim if succeeds { result == (copying.copy_file returned _) }

  (name, copy_name) = (destination.name, destination.copy_name)
  (path, copy_path) = (name.path(), copy_name.path())
  stat = io.stat(path) else return false
  if stat.size == contents.size and io.read(path) == contents { return false }
  if source.is_at(copy_path) { fail SaveRefusal.copy_is_source(copy_name) }

  // The new file would land on the copy, or else be cut off from its name.
  if links.leads_through(path, copy_path) { fail SaveRefusal.links_to_copy(name, copy_name) }

  copying.copy_file(path, copy_path)
  true
}

// Keeps other sessions' saves out of the file's folder until the result is dropped. A folder may
// take files and yet have no lock to give, so it's left to the save to find any fault with it.
fn wait_for_turn(path: Path) -> io.Lock? {
  {
    some(file_details.with_parent(file_details.resolve_link(path), (folder, _) => folder.lock()))
  } catch _ {
    none
  }
}
