// A kept copy has the permissions of the file that it keeps, and is never more open.
import file_details
import io
import sim
import server/scenarios { main_host, read_file, read_file_bytes }
import ./machine { all_files, check_refused, max_file_operations, on_disk, output, with_files }
import ./samples { flag_bytes, save_files }

data Permissions { mode: Int, group: Int }

fn permissions(name: Str) -> Permissions {
  found = main_host().run_function(() => {
    file_details.metadata("./{name}", follow: false) catch e { panic("{e}") }
  })

  some(details) = found else panic("{name} is missing")
  Permissions { mode: details.mode, group: details.group }
}

test "a shared file's copy is shared, and a private file's copy is private" with scenarios {
  mode = each(0o664, 0o600)
  with_files(save_files, () => {
    if mode == 0o600 { on_disk(() => io.save("old.prev.bin", "earlier")) }
    on_disk(() => file_details.chmod("old.bin", mode))
    _ = output("load a.hex\nsave old.bin")
    expect permissions("old.prev.bin").mode == mode
  })
}

// The owner can always read and write, so these are just the bits for the group and for others.
type Bits = Int where 0 <= it <= 0o77
data Sharing { bits: Bits, has_other_group: Bool }

fn share(path: Path, sharing: Sharing) {
  file_details.chown(path, none, Int(sharing.has_other_group))
  file_details.chmod(path, 0o600 + sharing.bits)
}

// Looks at the copy just before the save's nth file operation, and again at the end. Returns false
// if there weren't that many.
fn check_permissions(file: Sharing, earlier: Sharing?, umask: Bits, name: Str, n: Int) -> Bool {
  main_host().edit_disk((edit disk) => disk.default_umask = umask)
  on_disk(() => {
    file_details.make_symlink("old.bin", "soft.bin")
    share("old.bin", file)
    if earlier is some(sharing) {
      io.save("./{name}.prev.bin", "earlier")
      share("./{name}.prev.bin", sharing)
    }
  })

  wanted = permissions("old.bin")
  (_, paused) = sim.pause_at_file_operation(
    n,
    1m,
    () => output("load a.hex\nsave {name}.bin"),
    _ => {
      // An empty draft counts, since whoever opens it now can read it later.
      for found, contents in all_files() {
        if not found.contains(".prev.") or contents == "earlier".bytes { continue }
        expect permissions(found) == wanted or permissions(found).mode == 0o600
      }

      true
    },
  )

  expect read_file("{name}.prev.bin") == "old" and permissions("{name}.prev.bin") == wanted
  paused is not none
}

type Operation = Int where 1 <= it <= max_file_operations

test "a copy has its file's permissions, whatever the umask or the earlier copy had" (
  file: Sharing,
  earlier: Sharing?,
  umask: Bits,
  is_linked: Bool,
  operation: Operation,
) with scenarios {
  with_files(save_files, () => {
    _ = check_permissions(file, earlier, umask, if is_linked { "soft" } else { "old" }, operation)
  })
}

test "at no step of a save is the copy more open than its file" with scenarios {
  operation = each(1..=max_file_operations)
  with_files(save_files, () => {
    file = Sharing { bits: 0o40, has_other_group: true }
    earlier = Sharing { bits: 0o66, has_other_group: false }
    was_paused = check_permissions(file, earlier, 0, "old", operation)
    if operation == max_file_operations { expect not was_paused }
  })
}

test "a disk that has one mode for every file still takes a copy" with scenarios {
  with_files(save_files, () => {
    main_host().edit_disk((edit disk) => disk.fixed_mode = 0o755)
    _ = output("load a.hex\nsave out.bin\ncrop 0 0 1 1\nsave out.bin")
    expect read_file_bytes("out.prev.bin") == flag_bytes
  })
}

test "a copy that can't be given its file's group is refused" with scenarios {
  with_files(save_files, () => {
    // The folder gives its group to the new file, but the copy goes beside the link.
    on_disk(() => {
      io.make_folders("team")
      io.save("team/art.bin", "old")
      file_details.make_symlink("team/art.bin", "soft.bin")
      file_details.chown("team", 5, 7)
      file_details.chmod("team", 0o2755)
      file_details.chown("team/art.bin", 5, 7)
      file_details.chmod("team/art.bin", 0o640)
    })

    main_host().edit_disk((edit disk) => disk.user = 5)
    check_refused(
      "load a.hex\nsave soft.bin",
      "can't keep the old file as \"soft.prev.bin\": access is denied",
    )
  })
}
