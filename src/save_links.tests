// Saves with links under the saved name, under the copy's, or on the way.
import file_details
import io
import server/scenarios { main_host, read_file, read_file_bytes, run_command, write_file }
import ./machine { all_files, check_refused, on_disk, output, with_files }
import ./samples { flag, flag_bytes, save_files }

test "a save through a link keeps the copy beside the link" with scenarios {
  with_files(save_files, () => {
    on_disk(() => {
      io.make_folders("sub")
      file_details.make_symlink("../old.bin", "sub/soft.bin")
    })

    expect output("load a.hex\nsave sub/soft.bin").ends_with(" as sub/soft.prev.bin\n")
    expect read_file_bytes("old.bin") == flag_bytes
    expect read_file("sub/soft.prev.bin") == "old" and read_file("old.prev.bin") is none
  })
}

test "a link to a device or to nothing has no file to keep" with scenarios {
  with_files(save_files, () => {
    on_disk(() => {
      file_details.make_symlink("/dev/null", "null.bin")
      file_details.make_symlink("new.bin", "soft.bin")
    })

    expect output("load a.hex\nsave null.bin\nsave soft.bin")
      .ends_with("\nsaved 3×2 to null.bin\nsaved 3×2 to soft.bin\n")
    expect read_file_bytes("new.bin") == flag_bytes
    expect all_files().all((name, _) => not name.contains("prev"))
  })
}

test "the copy takes the place of a link, and not of the file that it leads to" with scenarios {
  target: Path = each("art.bin", "old.bin", "missing.bin", "/dev/null", "shut/art.bin")
  with_files(save_files, () => {
    on_disk(() => {
      file_details.make_folder("shut", 0)
      file_details.make_symlink(target, "old.prev.bin")
    })

    _ = output("load a.hex\nsave old.bin")
    expect read_file_bytes("old.bin") == flag_bytes and read_file("old.prev.bin") == "old"
    expect read_file("art.bin") == flag and read_file("missing.bin") is none
  })
}

test "a file that's a hard link to its earlier copy is kept" with scenarios {
  with_files(save_files, () => {
    on_disk(() => file_details.make_hard_link("old.bin", "old.prev.bin"))
    _ = output("load a.hex\nsave old.bin")
    expect read_file_bytes("old.bin") == flag_bytes and read_file("old.prev.bin") == "old"
  })
}

test "a save through a link to its own copy is refused" with scenarios {
  is_chain = each(false, true)
  with_files(save_files, () => {
    on_disk(() => {
      file_details.make_symlink("out.prev.bin", "out.bin")
      if is_chain {
        file_details.make_symlink("old.bin", "out.prev.bin")
      } else {
        io.save("out.prev.bin", "old")
      }
    })

    check_refused(
      "load a.hex\nsave out.bin",
      "can't keep the old file as \"out.prev.bin\": \"out.bin\" links to it",
    )
  })
}

test "a name that leads through its copy's is refused, however that's spelled" with scenarios {
  target: Path = each("/here/out.prev.bin", "sub/../out.prev.bin", "OUT.PREV.BIN")
  with_files(save_files, () => {
    main_host().edit_disk((edit disk) => disk.ignores_case = true)
    on_disk(() => {
      io.make_folders("sub")
      io.save("out.prev.bin", "old")
      file_details.make_symlink(target, "out.bin")
      file_details.make_symlink("sub", "old.prev.bin")
    })

    check_refused(
      "load a.hex\nsave out.bin",
      "can't keep the old file as \"out.prev.bin\": \"out.bin\" links to it",
    )

    name = "old.prev.bin/../old"
    check_refused(
      "load a.hex\nsave {name}.bin",
      "can't keep the old file as \"{name}.prev.bin\": \"{name}.bin\" links to it",
    )
  })
}

// Returns none if there's no symbolic link under the name.
fn link_at(name: Str) -> List<u8>? {
  main_host().run_function(() => some(file_details.link_target("./{name}")) catch _ { none })
}

test "a save whose copy doesn't fit leaves a link under the copy's name" with scenarios {
  with_files(save_files, () => {
    write_file("old.bin", "old".repeat(1000))
    on_disk(() => file_details.make_symlink("art.bin", "old.prev.bin"))
    main_host().edit_disk((edit disk) => disk.max_file_size = 1000)
    check_refused(
      "load a.hex\nsave old.bin",
      "can't keep the old file as \"old.prev.bin\": it's too large",
    )
    expect link_at("old.prev.bin") == "art.bin".bytes
  })
}

test "a link under the copy's name makes way if the saved name doesn't lead through it"
    with scenarios {
  target: Path = each("old.bin", "out.prev.bin")
  with_files(save_files, () => {
    on_disk(() => {
      file_details.make_symlink("old.bin", "out.bin")
      file_details.make_symlink(target, "out.prev.bin")
    })

    _ = output("load a.hex\nsave out.bin")
    expect read_file_bytes("old.bin") == flag_bytes and read_file("out.prev.bin") == "old"
    expect link_at("out.prev.bin") is none
  })
}

// What may be under a name. A hard link is to old.bin.
type Occupant = nothing | file | hard_link | link(Text)

fn occupy(name: Str, occupant: Occupant) {
  on_disk(() => match occupant {
    :nothing => {}
    :file => io.save("./{name}", name.repeat(100))
    :hard_link => file_details.make_hard_link("old.bin", "./{name}")
    :link(target) => file_details.make_symlink_below(io.Folder.open_to_edit("."), name, target)
  })
}

// Returns what a program that opens the name would read.
fn opened(name: Str) -> List<u8>? {
  main_host().run_function(() => some(io.read("./{name}")) catch _ { none })
}

test "among any links, a save keeps the old file, or else changes nothing" with scenarios {
  saved: Occupant =
    each(:file, :link("old.bin"), :link("z.bin"), :link("out.prev.bin"), :link("z.bin/old.bin"))
  earlier: Occupant = each(
    :nothing,
    :file,
    :hard_link,
    :link("old.bin"),
    :link("z.bin"),
    :link("out.bin"),
    :link("out.prev.bin"),
    :link("sub"),
  )
  third: Occupant = each(:file, :link("old.bin"), :link("out.prev.bin"))
  has_room = each(true, false)
  names = ["out.bin", "z.bin", "out.prev.bin"]
  with_files(save_files, () => {
    for name in ["old.bin", "sub/old.bin"] { write_file(name, name.repeat(100)) }
    for at, occupant in [saved, third, earlier] { occupy(names[at], occupant) }
    (files, links) = (all_files(), names.map(link_at))
    old_bytes = opened("out.bin") else return

    // The saved name leads through the copy's exactly if it's dead without it.
    if earlier is not :nothing { on_disk(() => io.rename("out.prev.bin", "aside")) }
    needs_copy_name = opened("out.bin") is none
    if earlier is not :nothing { on_disk(() => io.rename("aside", "out.prev.bin")) }

    if not has_room {
      main_host().edit_disk((edit disk) => disk.max_file_size = 100)
    }

    result = run_command("a.hex", input: "save out.bin")
    expect result.stderr.contains("links to it") == needs_copy_name
    if needs_copy_name or not has_room {
      expect result.exit_code == 1 and all_files() == files and names.map(link_at) == links
    } else {
      expect result.exit_code == 0 and opened("out.bin") == flag_bytes
      expect opened("out.prev.bin") == old_bytes
        and names.map(link_at) == [links[0], links[1], none]
      for name, contents in files {
        if name != "out.prev.bin" and contents != old_bytes {
          expect read_file_bytes(name) == contents
        }
      }
    }
  })
}
