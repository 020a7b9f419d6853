// Copies a file along with its permissions. io.copy_file would go by the umask, or by the file that
// it replaces. This takes the steps of a save itself, since file_changes.with_uncommitted_file_in
// needs a folder that can be listed.
import file_details
import io
import system { Disk, FsError, OpenFile }
import unix { FileControl, FileInfo }

// The copy appears all at once, and is never more open than the original. It takes the place of a
// symbolic link at `to`, and leaves the file that this led to alone.
pub fn copy_file(from: Path, to: Path) {
  claim before FileInfo.open_parent(target, _) { identical(target, to) }
  claim before OpenFile.write_at(_, _, _) { file_details.copy_permissions returned true }
  claim before Disk.publish(_, _, _) {
    file_details.copy_permissions returned true and OpenFile.sync returned _
  }

  // The copy gets its name only once all of the old file has been written to it, in order. That's
  // for a file that doesn't change while it's read, and `fail_if_changed` looks out for one that
  // does.
  claim before OpenFile.write_at(_, at, _) { is_written_up_to(at) and Disk.publish never called }
  claim before Disk.publish(draft, _, _) {
    every contents: List<u8> {
      if io.holds(from.display(), contents) {
        is_written_up_to(contents.size) and are_writes_from(contents, draft)
      }
    }
  }

  claim if succeeds { Disk.publish returned :done }
  claim never uses files except [
    files.read,
    FileInfo.open_parent,
    start_draft,
    file_details.copy_permissions,
    OpenFile.write_at,
    OpenFile.sync,
    Disk.publish,
    Disk.unlink,
    io.sync_parent,
  ]

  original = io.open(from)
  {
    folder = match FileInfo.open_parent(to, :manage) {
      :ok(opened) => opened
      :failed(reason) => fail reason
    }

    draft = start_draft(folder, to)
    fill_and_publish(draft, original) catch e {
      _ = Disk.unlink(draft)
      fail e
    }

    io.sync_parent(to)
    draft.sync()  // In a folder that can't be listed, only this makes the name durable.
  } catch FsError(reason) {
    fail io.error(to, reason)
  }
}

// True if the latest write ended at `end`, or there has been none and that's 0.
spec fn is_written_up_to(end: Int) -> Bool {
  (OpenFile.write_at never called and end == 0)
    or (last OpenFile.write_at(_, at, bytes) returned _ and at + bytes.size == end)
}

// True if each write was to the draft, of the bytes that `contents` has in that place.
spec fn are_writes_from(contents: [u8], draft: OpenFile) -> Bool {
  every OpenFile.write_at(file, at, bytes) returned _ {
    identical(file, draft)
      and 0 <= at <= contents.size - bytes.size
      and bytes == contents[at..at + bytes.size]
  }
}

// Makes a hidden, private file, which inherits nothing from the one that it will replace.
fn start_draft(folder: OpenFile, path: Path) -> OpenFile {
  name = path.name() else fail FsError.invalid
  check_not_read_only(folder, name.bytes, path)
  match Disk.draft(folder, name.bytes, :anything, 0o600) {
    :ok(draft) => draft
    :failed(reason) => fail reason
  }
}

// Fails if there's an earlier copy at `path` that this user may not write. A rename only needs the
// right to write in the folder, so it would replace that file without complaint.
fn check_not_read_only(folder: OpenFile, name: [u8], path: Path) {
  if io.stat_no_follow(path) is some(earlier) and earlier.kind is :file {
    match FileControl.check_write_access_in(folder, name, true) {
      :done => {}
      :failed(reason) => fail reason
      :unsupported => _ = io.open_to_write(path, create: false)
    }
  }
}

fn fill_and_publish(draft: OpenFile, original: io.File) {
  if not file_details.copy_permissions(original, draft) { fail FsError.denied }
  original.fail_if_changed(() => write_all(draft, original))
  draft.sync()
  match Disk.publish(draft, even_if_canceled: false, stays_open: true) {
    :done => {}
    :failed(reason) => fail reason
    :timed_out | :canceled => fail FsError.busy
    :malformed => fail FsError.other
  }
}

// A Reader's own chunks start small, and a large copy is slower if its writes aren't aligned.
const chunk_size = 65_536

// This loops over a Reader, since a proof can't tell which bytes `read_with` passes on.
fn write_all(draft: OpenFile, original: io.File) {
  var input = original.reader()
  while input.fill(chunk_size) > 0 {
    invariant input.name == original.name and input.end == system.no_limit
    invariant is_written_up_to(input.position())
    invariant every contents: List<u8> {
      if io.holds(original.name, contents) {
        input.position() <= contents.size and are_writes_from(contents, draft)
      }
    }

    chunk = input.buffered().first_items(chunk_size)
    draft.write_at(input.position(), chunk)
    input.skip(chunk.size)
  }
}
