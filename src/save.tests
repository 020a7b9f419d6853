// These tests save from the real main, on a simulated machine.
import file_details
import io
import server/scenarios {
  CommandResult, HostProcess, becomes_true, check_all_or_nothing, check_concurrent, main_host,
  power_loss, read_file, read_file_bytes, run_command, set_disk_fault, start_command, write_file,
}
import sim
import tasks
import ./machine { all_files, check_refused, max_file_operations, on_disk, output, with_files }

const flag = "ff0000 00ff00 0000ff\n000000 808080 ffffff\n"
const flag_bytes: List<u8> = [0xe0, 0x1c, 0x03, 0x00, 0x6d, 0xff]

// The frame is in art.bin too, since any name can be loaded.
const save_files: [(Str, Str)] = [("a.hex", flag), ("art.bin", flag), ("old.bin", "old")]

test "a .bin has a byte for each pixel, and replaces what was there" with scenarios {
  name =
    each("out.bin", "old.bin", "my  part.v2.BIN", ".bin", "画 \"1\".Bin", "{"./".repeat(600)}a.bin")
  with_files(save_files, () => {
    kept = if name == "old.bin" { ", and kept the old one as old.prev.bin" } else { "" }
    expect output("load a.hex\nsave {name}") == "{output("load a.hex")}saved 3×2 to {name}{kept}\n"
    expect read_file_bytes(name.trim_prefix("./".repeat(600))) == flag_bytes
  })
}

test "a .hex has the handheld's colors, in one exact form" with scenarios {
  with_files(save_files, () => {
    _ = output("load a.hex\nsave out.hex")
    expect read_file("out.hex") == "ff0000 00ff00 0000ff\n000000 6d6d55 ffffff\n"
  })
}

test "each of the 256 bytes comes back from a .png or a .hex" with scenarios {
  name = each("out.png", "out.hex", "OUT.PNG", "out.bin.Hex")
  colors = List.filled_by(256, byte => {
    "{(byte / 32 * 36).hex(2)}{(byte / 4 % 8 * 36).hex(2)}{(byte % 4 * 85).hex(2)}"
  })

  with_files(save_files, () => {
    write_file("all.hex", colors.chunks(32).map(row => row.join(" ")).join("\n"))
    _ = output("matrix nearest\nload all.hex\nsave {name}\nload {name}\nsave out.bin")
    expect read_file_bytes("out.bin") == List.filled_by(256, byte => u8(byte))
    expect (read_file_bytes(name) is some([0x89, 'P', 'N', 'G', ..]))
      == name.lower_ascii().ends_with("png")
  })
}

test "a save is reported without passing a color code on to the terminal" with scenarios {
  with_files(save_files, () => {
    expect output("load a.hex\nsave \u{1b}[8m.bin").ends_with("\nsaved 3×2 to \\x1b[8m.bin\n")
  })
}

test "a save that's refused says why, and writes nothing" with scenarios {
  (commands, reason) = each(
    ("save out.bin", "no frame is loaded; type load FILE"),
    ("load a.hex\nsave", "usage: save FILE (write the picture, as .bin, .png or .hex)"),
    ("load a.hex\nsave out.jpg", "\"out.jpg\" has to end in .bin, .png or .hex"),
    ("load a.hex\nsave bin", "\"bin\" has to end in .bin, .png or .hex"),
    ("load a.hex\nsave out.bin/", "\"out.bin/\" has to end in .bin, .png or .hex"),
    ("load a.hex\nsave missing/out.bin", "\"missing/out.bin\": no such file or folder"),
    (
      "load art.bin\nsave art.bin",
      "\"art.bin\" is the file that this frame was loaded from; choose another name",
    ),
  )
  with_files(save_files, () => check_refused(commands, reason))
}

test "a full disk leaves the old file" with scenarios {
  with_files(save_files, () => {
    set_disk_fault(:full)
    result = run_command("a.hex", input: "save old.bin")
    expect result.exit_code == 1 and not result.stdout.contains("saved")
    expect read_file("old.bin") == "old"
  })
}

test "a kill, a power cut or a failing disk leaves the old file or all of the new" with scenarios {
  set_time_limit(120s)
  name = each("old.bin", "new.png", "new.hex")
  with_files(save_files, () => {
    // The copy comes a step before the new file, so the next test takes the two together.
    check_all_or_nothing("a.hex", input: "save {name}", ignored_files: ["old.prev.bin"])
  })
}

test "whatever fails, a file is replaced only once all of it has been kept" with scenarios {
  earlier: Text? = each(none, some("earlier"))
  with_files(save_files, () => {
    if earlier is some(text) { on_disk(() => io.save("old.prev.bin", text)) }
    result = simulate(() => run_command("a.hex", input: "save old.bin"))
    if each(false, true) { power_loss() }

    if result.exit_code == 0 or read_file("old.bin") != "old" {
      expect read_file_bytes("old.bin") == flag_bytes and read_file("old.prev.bin") == "old"
    } else {
      expect read_file("old.prev.bin") == earlier or read_file("old.prev.bin") == "old"
    }
  })
}

test "two sessions that save under one name leave one's file, and keep the other's" with scenarios {
  (first, second) =
    each(("old.bin", "old.bin"), ("new.bin", "new.bin"), ("old.prev.bin", "old.bin"))
  with_files(save_files, () => {
    check_concurrent(
      "a.hex",
      "art.bin",
      first_input: "save {first}",
      second_input: "crop 0 0 1 1\nsave {second}",
    )
  })
}

test "a save waits while the folder that its file is in is locked" with scenarios {
  with_files(save_files, () => {
    on_disk(() => {
      io.make_folders("sub")
      file_details.make_symlink("../old.bin", "sub/soft.bin")
    })

    name = each("old.bin", "sub/soft.bin")
    _ = tasks.all(
      () => on_disk(() => {
        _lock = io.lock("./")
        _ = tasks.sleep(2s)
        expect io.read("old.bin") == "old".bytes
      }),
      () => {
        _ = tasks.sleep(1s)
        output("load a.hex\nsave {name}")
      },
    )
    expect read_file_bytes("old.bin") == flag_bytes
  })
}

test "a folder that can't be locked still takes a save, and its copy" with scenarios {
  with_files(save_files, () => {
    on_disk(() => io.make_folders("drop"))
    if each(true, false) {
      on_disk(() => file_details.chmod("drop", 0o300))
    } else {
      main_host().edit_disk((edit disk) => disk.has_flock = false)
    }

    _ = output("load a.hex\nsave drop/out.bin")
    expect read_file_bytes("drop/out.bin") == flag_bytes

    _ = output("load a.hex\ncrop 0 0 1 1\nsave drop/out.bin\ncrop off\nsave drop/out.bin")
    expect read_file_bytes("drop/out.prev.bin") == flag_bytes[..1]
  })
}

test "the frame's own file is refused by any spelling or link" with scenarios {
  names = [
    "art.bin", "./art.bin", "sub/../art.bin", "/here/art.bin", "soft.bin", "hard.bin",
    "sub/up/art.bin",
  ]
  with_files(save_files, () => {
    on_disk(() => {
      io.make_folders("sub")
      file_details.make_symlink("art.bin", "soft.bin")
      file_details.make_symlink("..", "sub/up")
      file_details.make_hard_link("art.bin", "hard.bin")
    })

    // These are typed, since a script would save nothing after the failed load.
    for loaded in names {
      app = start_command("TERM=dumb {loaded}", has_terminal: true)
      app.type_text(
        "crop 0 0 1 1\nload missing\n{names.map(name => "save {name}\n").join("")}quit\n"
      )
      expect app.wait_for_exit(5s) == 1
      expect app.stderr().count("is the file that this frame was loaded from") == names.size
    }

    expect read_file("art.bin") == flag
  })
}

// Types a command, and returns false if it was refused.
fn is_accepted(app: HostProcess, command: Str) -> Bool {
  (printed, refused) = (app.stdout().size, app.stderr().size)
  app.type_text("{command}\n")
  expect becomes_true(1s, () => app.stdout().size > printed or app.stderr().size > refused)
  app.stderr().size == refused
}

// What another program may do to art.bin, or to soft.bin, which links to it.
type Meddling = resave | replace_link | resave_and_relink | move_and_edit

test "the frame's own file is refused after another program has been at it" with scenarios {
  meddling = each(Meddling.all)
  with_files(save_files, () => {
    on_disk(() => file_details.make_symlink("art.bin", "soft.bin"))
    app = start_command("")
    expect is_accepted(app, "load soft.bin")

    on_disk(() => match meddling {
      :resave => io.save("art.bin", "repainted")
      :replace_link => {
        io.remove("soft.bin")
        io.save("soft.bin", "repainted")
      }
      :resave_and_relink => {
        io.save("art.bin", "repainted")
        io.remove("soft.bin")
        file_details.make_symlink("a.hex", "soft.bin")
      }
      :move_and_edit => {
        io.rename("art.bin", "moved.bin")
        io.open_to_write("moved.bin").add("; repainted")
      }
    })

    names: List<Text> = if meddling is :move_and_edit {
      ["moved.bin"]
    } else {
      ["art.bin", "soft.bin"]
    }

    for name in names {
      before = read_file(name)
      expect not is_accepted(app, "save {name}")
      expect read_file(name) == before
    }

    expect is_accepted(app, "save old.bin") and read_file_bytes("old.bin") == flag_bytes
  })
}

test "a file is protected only until another frame is loaded" with scenarios {
  with_files(save_files, () => {
    _ = output("load art.bin\nload a.hex\nsave art.bin")
    expect read_file_bytes("art.bin") == flag_bytes
  })
}

const not_utf8 = "a name has to be UTF-8, with no \u{fffd} (U+FFFD) in it"

test "a script in Latin-1 doesn't save its three pictures under one name" with scenarios {
  accents: List<u8> = [0xe9, 0xe8, 0xe0]
  saves = accents.flat_map(accent => concat(["save ", [accent], ".hex\n"]))
  with_files(save_files, () => {
    check_refused(concat(["load a.hex\n", saves]), "\"\u{fffd}.hex\": {not_utf8}", times: 3)
  })
}

test "a replaced file is kept byte for byte, with .prev before its ending" with scenarios {
  (name, copy_name) = each(
    ("out.png", "out.prev.png"),
    ("v1.2/my.art.HEX", "v1.2/my.art.prev.HEX"),
    ("out.prev.bin", "out.prev.prev.bin"),
    (".bin", ".prev.bin"),
    ("画 1..Bin", "画 1..prev.Bin"),
  )

  // The second has the size of the new .bin, and differs only in its last byte.
  contents: List<u8> =
    each([], flag_bytes[..5] + [0xfe], List.filled_by(70_000, at => u8(at % 251)))
  with_files(save_files, () => {
    write_file(name, contents)
    write_file(copy_name, "earlier")
    expect output("load a.hex\nsave {name}")
      .ends_with("\nsaved 3×2 to {name}, and kept the old one as {copy_name}\n")
    expect read_file_bytes(copy_name) == contents
  })
}

test "a save that replaces nothing, or the same bytes, leaves the earlier copy" with scenarios {
  ending = each("bin", "png", "hex")
  with_files(save_files, () => {
    write_file("out.prev.{ending}", "earlier")
    expect output("load a.hex\nsave out.{ending}\nsave out.{ending}")
      .ends_with("\nsaved 3×2 to out.{ending}".repeat(2) + "\n")
    expect read_file("out.prev.{ending}") == "earlier"
  })
}

test "the copy's name is printed without passing a color code on" with scenarios {
  with_files(save_files, () => {
    write_file("\u{1b}[8m.bin", "old")
    expect output("load a.hex\nsave \u{1b}[8m.bin").ends_with(" as \\x1b[8m.prev.bin\n")
  })
}

data Permissions { mode: Int, group: Int }

fn permissions(name: Str) -> Permissions {
  found = main_host().run_function(() => {
    file_details.metadata("./{name}", follow: false) catch e { panic("{e}") }
  })

  some(details) = found else panic("{name} is missing")
  Permissions { mode: details.mode, group: details.group }
}

test "a shared file's copy is shared, and a private file's copy is private" with scenarios {
  mode = each(0o664, 0o600)
  with_files(save_files, () => {
    if mode == 0o600 { on_disk(() => io.save("old.prev.bin", "earlier")) }
    on_disk(() => file_details.chmod("old.bin", mode))
    _ = output("load a.hex\nsave old.bin")
    expect permissions("old.prev.bin").mode == mode
  })
}

// The owner can always read and write, so these are just the bits for the group and for others.
type Bits = Int where 0 <= it <= 0o77
data Sharing { bits: Bits, has_other_group: Bool }

fn share(path: Path, sharing: Sharing) {
  file_details.chown(path, none, Int(sharing.has_other_group))
  file_details.chmod(path, 0o600 + sharing.bits)
}

// Looks at the copy just before the save's nth file operation, and again at the end. Returns false
// if there weren't that many.
fn check_permissions(file: Sharing, earlier: Sharing?, umask: Bits, name: Str, n: Int) -> Bool {
  main_host().edit_disk((edit disk) => disk.default_umask = umask)
  on_disk(() => {
    file_details.make_symlink("old.bin", "soft.bin")
    share("old.bin", file)
    if earlier is some(sharing) {
      io.save("./{name}.prev.bin", "earlier")
      share("./{name}.prev.bin", sharing)
    }
  })

  wanted = permissions("old.bin")
  (_, paused) = sim.pause_at_file_operation(
    n,
    1m,
    () => output("load a.hex\nsave {name}.bin"),
    _ => {
      // An empty draft counts, since whoever opens it now can read it later.
      for found, contents in all_files() {
        if not found.contains(".prev.") or contents == "earlier".bytes { continue }
        expect permissions(found) == wanted or permissions(found).mode == 0o600
      }

      true
    },
  )

  expect read_file("{name}.prev.bin") == "old" and permissions("{name}.prev.bin") == wanted
  paused is not none
}

type Operation = Int where 1 <= it <= max_file_operations

test "a copy has its file's permissions, whatever the umask or the earlier copy had" (
  file: Sharing,
  earlier: Sharing?,
  umask: Bits,
  is_linked: Bool,
  operation: Operation,
) with scenarios {
  with_files(save_files, () => {
    _ = check_permissions(file, earlier, umask, if is_linked { "soft" } else { "old" }, operation)
  })
}

test "at no step of a save is the copy more open than its file" with scenarios {
  operation = each(1..=max_file_operations)
  with_files(save_files, () => {
    file = Sharing { bits: 0o40, has_other_group: true }
    earlier = Sharing { bits: 0o66, has_other_group: false }
    was_paused = check_permissions(file, earlier, 0, "old", operation)
    if operation == max_file_operations { expect not was_paused }
  })
}

test "a disk that has one mode for every file still takes a copy" with scenarios {
  with_files(save_files, () => {
    main_host().edit_disk((edit disk) => disk.fixed_mode = 0o755)
    _ = output("load a.hex\nsave out.bin\ncrop 0 0 1 1\nsave out.bin")
    expect read_file_bytes("out.prev.bin") == flag_bytes
  })
}

test "a copy that can't be given its file's group is refused" with scenarios {
  with_files(save_files, () => {
    // The folder gives its group to the new file, but the copy goes beside the link.
    on_disk(() => {
      io.make_folders("team")
      io.save("team/art.bin", "old")
      file_details.make_symlink("team/art.bin", "soft.bin")
      file_details.chown("team", 5, 7)
      file_details.chmod("team", 0o2755)
      file_details.chown("team/art.bin", 5, 7)
      file_details.chmod("team/art.bin", 0o640)
    })

    main_host().edit_disk((edit disk) => disk.user = 5)
    check_refused(
      "load a.hex\nsave soft.bin",
      "can't keep the old file as \"soft.prev.bin\": access is denied",
    )
  })
}

table Hindrance  | reason: Str {
  folder         | "it's a folder"
  pipe           | "it's a pipe, a socket or a device that can't be used here"
  read_only_copy | "access is denied"
  unreadable     | "\"old.bin\": access is denied"
}

test "a save whose copy can't be made is refused, and names the copy" with scenarios {
  hindrance = each(Hindrance.all)
  with_files(save_files, () => {
    on_disk(() => match hindrance {
      :folder => io.make_folders("old.prev.bin")
      :pipe => file_details.make_pipe("old.prev.bin", 0o666)
      :read_only_copy => {
        io.save("old.prev.bin", "earlier")
        file_details.chmod("old.prev.bin", 0o444)
      }
      :unreadable => file_details.chmod("old.bin", 0o200)
    })

    check_refused(
      "load a.hex\nsave old.bin",
      "can't keep the old file as \"old.prev.bin\": {hindrance.reason}",
    )
  })
}

test "a save that can't be written leaves the earlier copy" with scenarios {
  with_files(save_files, () => {
    write_file("old.prev.bin", "earlier")
    if each(true, false) {
      on_disk(() => file_details.chmod("old.bin", 0o444))
      check_refused("load a.hex\nsave old.bin", "\"old.bin\": access is denied")
    } else {
      // There's room for the copy, but never for the new file.
      write_file("wide.hex", "808080 ".repeat(100))
      main_host().edit_disk((edit disk) => disk.free_bytes = 50)
      check_refused("load wide.hex\nsave old.bin", "\"old.bin\": the disk is full")
    }
  })
}

test "the copy never replaces the frame's own file" with scenarios {
  loaded = each("old.prev.bin", "soft.bin", "hard.bin")
  with_files(save_files, () => {
    on_disk(() => {
      io.save("old.prev.bin", flag)
      file_details.make_symlink("old.prev.bin", "soft.bin")
      file_details.make_hard_link("old.prev.bin", "hard.bin")
    })

    check_refused(
      "load {loaded}\nsave old.bin",
      "can't keep the old file as \"old.prev.bin\": this frame was loaded from it; choose another name",
    )

    // With nothing to keep, it isn't in the way.
    on_disk(() => io.remove("old.bin"))
    _ = output("load {loaded}\nsave old.bin\nsave old.bin")
    expect read_file_bytes("old.bin") == flag_bytes and read_file("old.prev.bin") == flag
  })
}

test "a save through a link keeps the copy beside the link" with scenarios {
  with_files(save_files, () => {
    on_disk(() => {
      io.make_folders("sub")
      file_details.make_symlink("../old.bin", "sub/soft.bin")
    })

    expect output("load a.hex\nsave sub/soft.bin").ends_with(" as sub/soft.prev.bin\n")
    expect read_file_bytes("old.bin") == flag_bytes
    expect read_file("sub/soft.prev.bin") == "old" and read_file("old.prev.bin") is none
  })
}

test "a link to a device or to nothing has no file to keep" with scenarios {
  with_files(save_files, () => {
    on_disk(() => {
      file_details.make_symlink("/dev/null", "null.bin")
      file_details.make_symlink("new.bin", "soft.bin")
    })

    expect output("load a.hex\nsave null.bin\nsave soft.bin")
      .ends_with("\nsaved 3×2 to null.bin\nsaved 3×2 to soft.bin\n")
    expect read_file_bytes("new.bin") == flag_bytes
    expect all_files().all((name, _) => not name.contains("prev"))
  })
}

test "the copy takes the place of a link, and not of the file that it leads to" with scenarios {
  target: Path = each("art.bin", "old.bin", "missing.bin", "/dev/null", "shut/art.bin")
  with_files(save_files, () => {
    on_disk(() => {
      file_details.make_folder("shut", 0)
      file_details.make_symlink(target, "old.prev.bin")
    })

    _ = output("load a.hex\nsave old.bin")
    expect read_file_bytes("old.bin") == flag_bytes and read_file("old.prev.bin") == "old"
    expect read_file("art.bin") == flag and read_file("missing.bin") is none
  })
}

test "a file that's a hard link to its earlier copy is kept" with scenarios {
  with_files(save_files, () => {
    on_disk(() => file_details.make_hard_link("old.bin", "old.prev.bin"))
    _ = output("load a.hex\nsave old.bin")
    expect read_file_bytes("old.bin") == flag_bytes and read_file("old.prev.bin") == "old"
  })
}

test "a save through a link to its own copy is refused" with scenarios {
  is_chain = each(false, true)
  with_files(save_files, () => {
    on_disk(() => {
      file_details.make_symlink("out.prev.bin", "out.bin")
      if is_chain {
        file_details.make_symlink("old.bin", "out.prev.bin")
      } else {
        io.save("out.prev.bin", "old")
      }
    })

    check_refused(
      "load a.hex\nsave out.bin",
      "can't keep the old file as \"out.prev.bin\": \"out.bin\" links to it",
    )
  })
}

test "a name that leads through its copy's is refused, however that's spelled" with scenarios {
  target: Path = each("/here/out.prev.bin", "sub/../out.prev.bin", "OUT.PREV.BIN")
  with_files(save_files, () => {
    main_host().edit_disk((edit disk) => disk.ignores_case = true)
    on_disk(() => {
      io.make_folders("sub")
      io.save("out.prev.bin", "old")
      file_details.make_symlink(target, "out.bin")
      file_details.make_symlink("sub", "old.prev.bin")
    })

    check_refused(
      "load a.hex\nsave out.bin",
      "can't keep the old file as \"out.prev.bin\": \"out.bin\" links to it",
    )

    name = "old.prev.bin/../old"
    check_refused(
      "load a.hex\nsave {name}.bin",
      "can't keep the old file as \"{name}.prev.bin\": \"{name}.bin\" links to it",
    )
  })
}

// Returns none if there's no symbolic link under the name.
fn link_at(name: Str) -> List<u8>? {
  main_host().run_function(() => some(file_details.link_target("./{name}")) catch _ { none })
}

test "a save whose copy doesn't fit leaves a link under the copy's name" with scenarios {
  with_files(save_files, () => {
    write_file("old.bin", "old".repeat(1000))
    on_disk(() => file_details.make_symlink("art.bin", "old.prev.bin"))
    main_host().edit_disk((edit disk) => disk.max_file_size = 1000)
    check_refused(
      "load a.hex\nsave old.bin",
      "can't keep the old file as \"old.prev.bin\": it's too large",
    )
    expect link_at("old.prev.bin") == "art.bin".bytes
  })
}

test "a link under the copy's name makes way if the saved name doesn't lead through it"
    with scenarios {
  target: Path = each("old.bin", "out.prev.bin")
  with_files(save_files, () => {
    on_disk(() => {
      file_details.make_symlink("old.bin", "out.bin")
      file_details.make_symlink(target, "out.prev.bin")
    })

    _ = output("load a.hex\nsave out.bin")
    expect read_file_bytes("old.bin") == flag_bytes and read_file("out.prev.bin") == "old"
    expect link_at("out.prev.bin") is none
  })
}

// What may be under a name. A hard link is to old.bin.
type Occupant = nothing | file | hard_link | link(Text)

fn occupy(name: Str, occupant: Occupant) {
  on_disk(() => match occupant {
    :nothing => {}
    :file => io.save("./{name}", name.repeat(100))
    :hard_link => file_details.make_hard_link("old.bin", "./{name}")
    :link(target) => file_details.make_symlink_below(io.Folder.open_to_edit("."), name, target)
  })
}

// Returns what a program that opens the name would read.
fn opened(name: Str) -> List<u8>? {
  main_host().run_function(() => some(io.read("./{name}")) catch _ { none })
}

test "among any links, a save keeps the old file, or else changes nothing" with scenarios {
  saved: Occupant =
    each(:file, :link("old.bin"), :link("z.bin"), :link("out.prev.bin"), :link("z.bin/old.bin"))
  earlier: Occupant = each(
    :nothing,
    :file,
    :hard_link,
    :link("old.bin"),
    :link("z.bin"),
    :link("out.bin"),
    :link("out.prev.bin"),
    :link("sub"),
  )
  third: Occupant = each(:file, :link("old.bin"), :link("out.prev.bin"))
  has_room = each(true, false)
  names = ["out.bin", "z.bin", "out.prev.bin"]
  with_files(save_files, () => {
    for name in ["old.bin", "sub/old.bin"] { write_file(name, name.repeat(100)) }
    for at, occupant in [saved, third, earlier] { occupy(names[at], occupant) }
    (files, links) = (all_files(), names.map(link_at))
    old_bytes = opened("out.bin") else return

    // The saved name leads through the copy's exactly if it's dead without it.
    if earlier is not :nothing { on_disk(() => io.rename("out.prev.bin", "aside")) }
    needs_copy_name = opened("out.bin") is none
    if earlier is not :nothing { on_disk(() => io.rename("aside", "out.prev.bin")) }

    if not has_room {
      main_host().edit_disk((edit disk) => disk.max_file_size = 100)
    }

    result = run_command("a.hex", input: "save out.bin")
    expect result.stderr.contains("links to it") == needs_copy_name
    if needs_copy_name or not has_room {
      expect result.exit_code == 1 and all_files() == files and names.map(link_at) == links
    } else {
      expect result.exit_code == 0 and opened("out.bin") == flag_bytes
      expect opened("out.prev.bin") == old_bytes
        and names.map(link_at) == [links[0], links[1], none]
      for name, contents in files {
        if name != "out.prev.bin" and contents != old_bytes {
          expect read_file_bytes(name) == contents
        }
      }
    }
  })
}

test "what another program saves while the copy is being made isn't lost" with scenarios {
  operation = each(1..=max_file_operations)
  with_files(save_files, () => {
    (result, was_in_time) = sim.pause_at_file_operation(
      operation,
      1m,
      () => run_command("a.hex", input: "save old.bin"),
      _ => {
        // Once the copy is there, the rename may be all that's left.
        is_in_time = read_file("old.prev.bin") is none
        if is_in_time { write_file("old.bin", "repainted") }
        is_in_time
      },
    )

    if operation == max_file_operations { expect was_in_time is none }
    kept = if was_in_time == true { "repainted" } else { "old" }
    if result.exit_code == 0 {
      expect read_file_bytes("old.bin") == flag_bytes and read_file("old.prev.bin") == kept
    } else {
      expect read_file("old.bin") == "repainted"
    }
  })
}
