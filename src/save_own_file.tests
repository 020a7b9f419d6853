// Neither a save nor its copy replaces the file that the frame was loaded from.
import file_details
import io
import server/scenarios { HostProcess, becomes_true, read_file, read_file_bytes, start_command }
import ./machine { check_refused, on_disk, output, with_files }
import ./samples { flag, flag_bytes, flag_shown, grays, grays_reloaded, grays_shown, save_files }
import ./transcript { check_script }

const own_file = "is the file that this frame was loaded from; choose another name"

test "the frame's own file is refused by any spelling or link" with scenarios {
  names = [
    "art.bin", "./art.bin", "sub/../art.bin", "/here/art.bin", "soft.bin", "hard.bin",
    "sub/up/art.bin",
  ]
  with_files(save_files, () => {
    on_disk(() => {
      io.make_folders("sub")
      file_details.make_symlink("art.bin", "soft.bin")
      file_details.make_symlink("..", "sub/up")
      file_details.make_hard_link("art.bin", "hard.bin")
    })

    // These are typed, since a script would save nothing after the failed load.
    for loaded in names {
      app = start_command("TERM=dumb {loaded}", has_terminal: true)
      app.type_text(
        "crop 0 0 1 1\nload missing\n{names.map(name => "save {name}\n").join("")}quit\n"
      )
      expect app.wait_for_exit(5s) == 1
      expect app.stderr().count(own_file) == names.size
    }

    expect read_file("art.bin") == flag
  })
}

// Types a command, and returns false if it was refused.
fn is_accepted(app: HostProcess, command: Str) -> Bool {
  (printed, refused) = (app.stdout().size, app.stderr().size)
  app.type_text("{command}\n")
  expect becomes_true(1s, () => app.stdout().size > printed or app.stderr().size > refused)
  app.stderr().size == refused
}

// What another program may do to art.bin, or to soft.bin, which links to it.
type Meddling = resave | replace_link | resave_and_relink | move_and_edit

test "the frame's own file is refused after another program has been at it" with scenarios {
  meddling = each(Meddling.all)
  with_files(save_files, () => {
    on_disk(() => file_details.make_symlink("art.bin", "soft.bin"))
    app = start_command("")
    expect is_accepted(app, "load soft.bin")

    on_disk(() => match meddling {
      :resave => io.save("art.bin", "repainted")
      :replace_link => {
        io.remove("soft.bin")
        io.save("soft.bin", "repainted")
      }
      :resave_and_relink => {
        io.save("art.bin", "repainted")
        io.remove("soft.bin")
        file_details.make_symlink("a.hex", "soft.bin")
      }
      :move_and_edit => {
        io.rename("art.bin", "moved.bin")
        io.open_to_write("moved.bin").add("; repainted")
      }
    })

    names: List<Text> = if meddling is :move_and_edit {
      ["moved.bin"]
    } else {
      ["art.bin", "soft.bin"]
    }

    for name in names {
      before = read_file(name)
      expect not is_accepted(app, "save {name}")
      expect read_file(name) == before
    }

    expect is_accepted(app, "save old.bin") and read_file_bytes("old.bin") == flag_bytes
  })
}

test "a file is protected only until another frame is loaded" with scenarios {
  with_files(save_files, () => {
    _ = output("load art.bin\nload a.hex\nsave art.bin")
    expect read_file_bytes("art.bin") == flag_bytes
  })
}

test "the copy never replaces the frame's own file" with scenarios {
  loaded = each("old.prev.bin", "soft.bin", "hard.bin")
  with_files(save_files, () => {
    on_disk(() => {
      io.save("old.prev.bin", flag)
      file_details.make_symlink("old.prev.bin", "soft.bin")
      file_details.make_hard_link("old.prev.bin", "hard.bin")
    })

    check_refused(
      "load {loaded}\nsave old.bin",
      "can't keep the old file as \"old.prev.bin\": this frame was loaded from it; choose another name",
    )

    // With nothing to keep, it isn't in the way.
    on_disk(() => io.remove("old.bin"))
    _ = output("load {loaded}\nsave old.bin\nsave old.bin")
    expect read_file_bytes("old.bin") == flag_bytes and read_file("old.prev.bin") == flag
  })
}

test "a save over the frame's file is refused" with scenarios {
  with_files([("a.hex", flag)], () => {
    check_script([
      ("load a.hex", :prints(flag_shown)),
      ("save ./a.hex", :refused("\"./a.hex\" {own_file}")),
      ("load a.hex", :prints(flag_shown)),
    ])
  })
}

test "the protected file is the latest one loaded" with scenarios {
  with_files([("a.hex", grays)], () => {
    check_script([
      ("load a.hex", :prints(grays_shown)),
      ("save b.png", :prints("saved 2×1 to b.png")),
      ("load b.png", :prints(grays_reloaded)),
      ("save b.png", :refused("\"b.png\" {own_file}")),
      ("save a.hex", :prints("saved 2×1 to a.hex, and kept the old one as a.prev.hex")),
      ("load a.hex", :prints(grays_reloaded)),
    ])
  })
}
