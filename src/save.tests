// These tests save from the real main, on a simulated machine.
import file_details
import io
import server/scenarios {
  CommandResult, HostProcess, becomes_true, check_all_or_nothing, check_concurrent, main_host,
  read_file, read_file_bytes, run_command, set_disk_fault, start_command, write_file,
}
import tasks
import ./main

const flag = "ff0000 00ff00 0000ff\n000000 808080 ffffff\n"
const flag_bytes: List<u8> = [0xe0, 0x1c, 0x03, 0x00, 0x6d, 0xff]

// The frame is in art.bin too, since any name can be loaded.
fn with_machine(scene: fn()) {
  files = [("a.hex", flag.bytes), ("art.bin", flag.bytes), ("old.bin", "old".bytes)]
  scenarios.run(main.main, autostart: false, files: files, scene)
}

// Changes files as another program would.
fn on_disk(change: fn() fails io.Error) {
  main_host().run_function(() => change() catch e { panic("{e}") })
}

// Returns what the commands print, given that they all succeed.
fn output(commands: Str) -> Text {
  result = run_command("", input: commands)
  expect result.stderr == "" and result.exit_code == 0
  result.stdout
}

test "a .bin has a byte for each pixel, and replaces what was there" with scenarios {
  name =
    each("out.bin", "old.bin", "my  part.v2.BIN", ".bin", "画 \"1\".Bin", "{"./".repeat(600)}a.bin")
  with_machine(() => {
    expect output("load a.hex\nsave {name}") == "{output("load a.hex")}saved 3×2 to {name}\n"
    expect read_file_bytes(name.trim_prefix("./".repeat(600))) == flag_bytes
  })
}

test "a .hex has the handheld's colors, in one exact form" with scenarios {
  with_machine(() => {
    _ = output("load a.hex\nsave out.hex")
    expect read_file("out.hex") == "ff0000 00ff00 0000ff\n000000 6d6d55 ffffff\n"
  })
}

test "each of the 256 bytes comes back from a .png or a .hex" with scenarios {
  name = each("out.png", "out.hex", "OUT.PNG", "out.bin.Hex")
  colors = List.filled_by(256, byte => {
    "{(byte / 32 * 36).hex(2)}{(byte / 4 % 8 * 36).hex(2)}{(byte % 4 * 85).hex(2)}"
  })

  with_machine(() => {
    write_file("all.hex", colors.chunks(32).map(row => row.join(" ")).join("\n"))
    _ = output("matrix nearest\nload all.hex\nsave {name}\nload {name}\nsave out.bin")
    expect read_file_bytes("out.bin") == List.filled_by(256, byte => u8(byte))
    expect (read_file_bytes(name) is some([0x89, 'P', 'N', 'G', ..]))
      == name.lower_ascii().ends_with("png")
  })
}

test "a save is reported without passing a color code on to the terminal" with scenarios {
  with_machine(() => {
    expect output("load a.hex\nsave \u{1b}[8m.bin").ends_with("\nsaved 3×2 to \\x1b[8m.bin\n")
  })
}

test "a save that's refused says why, and writes nothing" with scenarios {
  (commands, reason) = each(
    ("save out.bin", "no frame is loaded; type load FILE"),
    ("load a.hex\nsave", "usage: save FILE (write the picture, as .bin, .png or .hex)"),
    ("load a.hex\nsave out.jpg", "\"out.jpg\" has to end in .bin, .png or .hex"),
    ("load a.hex\nsave bin", "\"bin\" has to end in .bin, .png or .hex"),
    ("load a.hex\nsave out.bin/", "\"out.bin/\" has to end in .bin, .png or .hex"),
    ("load a.hex\nsave missing/out.bin", "\"missing/out.bin\": no such file or folder"),
    (
      "load art.bin\nsave art.bin",
      "\"art.bin\" is the file that this frame was loaded from; choose another name",
    ),
  )
  with_machine(() => {
    before = main_host().edit_disk((edit disk) => (copy disk.files, copy disk.folders))
    result = run_command("", input: commands)
    expect result.exit_code == 1 and result.stderr == "dither: {reason}\n"
    expect not result.stdout.contains("saved")
    expect main_host().edit_disk((edit disk) => (copy disk.files, copy disk.folders)) == before
  })
}

test "a full disk leaves the old file" with scenarios {
  with_machine(() => {
    set_disk_fault(:full)
    result = run_command("a.hex", input: "save old.bin")
    expect result.exit_code == 1 and not result.stdout.contains("saved")
    expect read_file("old.bin") == "old"
  })
}

test "a kill, a power cut or a failing disk leaves the old file or all of the new" with scenarios {
  name = each("old.bin", "new.png", "new.hex")
  with_machine(() => check_all_or_nothing("a.hex", input: "save {name}"))
}

test "two sessions that save under one name leave one's file" with scenarios {
  with_machine(() => {
    check_concurrent(
      "a.hex",
      "art.bin",
      first_input: "save old.bin",
      second_input: "crop 0 0 1 1\nsave old.bin",
    )
  })
}

test "a save waits while the folder that its file is in is locked" with scenarios {
  with_machine(() => {
    on_disk(() => {
      io.make_folders("sub")
      file_details.make_symlink("../old.bin", "sub/soft.bin")
    })

    name = each("old.bin", "sub/soft.bin")
    _ = tasks.all(
      () => on_disk(() => {
        _lock = io.lock("./")
        _ = tasks.sleep(2s)
        expect io.read("old.bin") == "old".bytes
      }),
      () => {
        _ = tasks.sleep(1s)
        output("load a.hex\nsave {name}")
      },
    )
    expect read_file_bytes("old.bin") == flag_bytes
  })
}

test "a folder that can't be locked still takes a save" with scenarios {
  with_machine(() => {
    on_disk(() => io.make_folders("drop"))
    if each(true, false) {
      on_disk(() => file_details.chmod("drop", 0o300))
    } else {
      main_host().edit_disk((edit disk) => disk.has_flock = false)
    }

    _ = output("load a.hex\nsave drop/out.bin")
    expect read_file_bytes("drop/out.bin") == flag_bytes
  })
}

test "the frame's own file is refused by any spelling or link" with scenarios {
  names = [
    "art.bin", "./art.bin", "sub/../art.bin", "/here/art.bin", "soft.bin", "hard.bin",
    "sub/up/art.bin",
  ]
  with_machine(() => {
    on_disk(() => {
      io.make_folders("sub")
      file_details.make_symlink("art.bin", "soft.bin")
      file_details.make_symlink("..", "sub/up")
      file_details.make_hard_link("art.bin", "hard.bin")
    })

    for loaded in names {
      result = run_command(
        loaded,
        input: "crop 0 0 1 1\nload missing\n{names.map(name => "save {name}\n").join("")}",
      )
      expect result.stderr.count("is the file that this frame was loaded from") == names.size
    }

    expect read_file("art.bin") == flag
  })
}

// Types a command, and returns whether it was carried out.
fn is_carried_out(app: HostProcess, command: Str) -> Bool {
  (printed, refused) = (app.stdout().size, app.stderr().size)
  app.type_text("{command}\n")
  expect becomes_true(1s, () => app.stdout().size > printed or app.stderr().size > refused)
  app.stderr().size == refused
}

// What another program may do to art.bin, or to soft.bin, which links to it.
type Meddling = resave | replace_link | resave_and_relink | move_and_edit

test "the frame's own file is refused after another program has been at it" with scenarios {
  meddling = each(Meddling.all)
  with_machine(() => {
    on_disk(() => file_details.make_symlink("art.bin", "soft.bin"))
    app = start_command("")
    expect is_carried_out(app, "load soft.bin")

    on_disk(() => match meddling {
      :resave => io.save("art.bin", "repainted")
      :replace_link => {
        io.remove("soft.bin")
        io.save("soft.bin", "repainted")
      }
      :resave_and_relink => {
        io.save("art.bin", "repainted")
        io.remove("soft.bin")
        file_details.make_symlink("a.hex", "soft.bin")
      }
      :move_and_edit => {
        io.rename("art.bin", "moved.bin")
        io.open_to_write("moved.bin").add("; repainted")
      }
    })

    names: List<Text> = if meddling is :move_and_edit {
      ["moved.bin"]
    } else {
      ["art.bin", "soft.bin"]
    }

    for name in names {
      before = read_file(name)
      expect not is_carried_out(app, "save {name}")
      expect read_file(name) == before
    }

    expect is_carried_out(app, "save old.bin") and read_file_bytes("old.bin") == flag_bytes
  })
}

test "a file is protected only until another frame is loaded" with scenarios {
  with_machine(() => {
    _ = output("load art.bin\nload a.hex\nsave art.bin")
    expect read_file_bytes("art.bin") == flag_bytes
  })
}
