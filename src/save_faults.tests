// Saves that meet a crash, a failing disk, another session or another program.
import file_details
import io
import server/scenarios {
  check_all_or_nothing, check_concurrent, main_host, power_loss, read_file, read_file_bytes,
  run_command, set_disk_fault, write_file,
}
import sim
import tasks
import ./machine { check_refused, max_file_operations, on_disk, output, with_files }
import ./samples { flag_bytes, save_files }

test "a full disk leaves the old file" with scenarios {
  with_files(save_files, () => {
    set_disk_fault(:full)
    result = run_command("a.hex", input: "save old.bin")
    expect result.exit_code == 1 and not result.stdout.contains("saved")
    expect read_file("old.bin") == "old"
  })
}

test "a save that can't be written leaves the earlier copy" with scenarios {
  with_files(save_files, () => {
    write_file("old.prev.bin", "earlier")
    if each(true, false) {
      on_disk(() => file_details.chmod("old.bin", 0o444))
      check_refused("load a.hex\nsave old.bin", "\"old.bin\": access is denied")
    } else {
      // There's room for the copy, but never for the new file.
      write_file("wide.hex", "808080 ".repeat(100))
      main_host().edit_disk((edit disk) => disk.free_bytes = 50)
      check_refused("load wide.hex\nsave old.bin", "\"old.bin\": the disk is full")
    }
  })
}

test "a kill, a power cut or a failing disk leaves the old file or all of the new" with scenarios {
  set_time_limit(120s)
  name = each("old.bin", "new.png", "new.hex")
  with_files(save_files, () => {
    // The copy comes a step before the new file, so the next test takes the two together.
    check_all_or_nothing("a.hex", input: "save {name}", ignored_files: ["old.prev.bin"])
  })
}

test "whatever fails, a file is replaced only once all of it has been kept" with scenarios {
  earlier: Text? = each(none, some("earlier"))
  with_files(save_files, () => {
    if earlier is some(text) { on_disk(() => io.save("old.prev.bin", text)) }
    result = simulate(() => run_command("a.hex", input: "save old.bin"))
    if each(false, true) { power_loss() }

    if result.exit_code == 0 or read_file("old.bin") != "old" {
      expect read_file_bytes("old.bin") == flag_bytes and read_file("old.prev.bin") == "old"
    } else {
      expect read_file("old.prev.bin") == earlier or read_file("old.prev.bin") == "old"
    }
  })
}

test "two sessions that save under one name leave one's file, and keep the other's" with scenarios {
  (first, second) =
    each(("old.bin", "old.bin"), ("new.bin", "new.bin"), ("old.prev.bin", "old.bin"))
  with_files(save_files, () => {
    check_concurrent(
      "a.hex",
      "art.bin",
      first_input: "save {first}",
      second_input: "crop 0 0 1 1\nsave {second}",
    )
  })
}

test "a save waits while the folder that its file is in is locked" with scenarios {
  with_files(save_files, () => {
    on_disk(() => {
      io.make_folders("sub")
      file_details.make_symlink("../old.bin", "sub/soft.bin")
    })

    name = each("old.bin", "sub/soft.bin")
    _ = tasks.all(
      () => on_disk(() => {
        _lock = io.lock("./")
        _ = tasks.sleep(2s)
        expect io.read("old.bin") == "old".bytes
      }),
      () => {
        _ = tasks.sleep(1s)
        output("load a.hex\nsave {name}")
      },
    )
    expect read_file_bytes("old.bin") == flag_bytes
  })
}

test "a folder that can't be locked still takes a save, and its copy" with scenarios {
  with_files(save_files, () => {
    on_disk(() => io.make_folders("drop"))
    if each(true, false) {
      on_disk(() => file_details.chmod("drop", 0o300))
    } else {
      main_host().edit_disk((edit disk) => disk.has_flock = false)
    }

    _ = output("load a.hex\nsave drop/out.bin")
    expect read_file_bytes("drop/out.bin") == flag_bytes

    _ = output("load a.hex\ncrop 0 0 1 1\nsave drop/out.bin\ncrop off\nsave drop/out.bin")
    expect read_file_bytes("drop/out.prev.bin") == flag_bytes[..1]
  })
}

test "what another program saves while the copy is being made isn't lost" with scenarios {
  operation = each(1..=max_file_operations)
  with_files(save_files, () => {
    (result, was_in_time) = sim.pause_at_file_operation(
      operation,
      1m,
      () => run_command("a.hex", input: "save old.bin"),
      _ => {
        // Once the copy is there, the rename may be all that's left.
        is_in_time = read_file("old.prev.bin") is none
        if is_in_time { write_file("old.bin", "repainted") }
        is_in_time
      },
    )

    if operation == max_file_operations { expect was_in_time is none }
    kept = if was_in_time == true { "repainted" } else { "old" }
    if result.exit_code == 0 {
      expect read_file_bytes("old.bin") == flag_bytes and read_file("old.prev.bin") == kept
    } else {
      expect read_file("old.bin") == "repainted"
    }
  })
}

// What another program may do to a file without replacing it.
type Edit = overwrite | lengthen | shorten

// The proof that a copy is whole is only for a file that doesn't change while it's read.
test "a file that's edited while it's being copied is never kept as a mixture" with scenarios {
  set_time_limit(120s)
  edit_kind = each(Edit.all)
  operation = each(1..=max_file_operations)
  before = List.filled(70_000, u8('a'))  // This takes several reads.
  after: List<u8> = match edit_kind {
    :overwrite => List.filled(70_000, u8('b'))
    :lengthen => List.filled(90_000, u8('b'))
    :shorten => List.filled(5_000, u8('b'))
  }

  with_files(save_files, () => {
    write_file("old.bin", before)
    (result, was_in_time) = sim.pause_at_file_operation(
      operation,
      1m,
      () => run_command("a.hex", input: "save old.bin"),
      _ => {
        if read_file_bytes("old.prev.bin") is not none { return false }
        _ = tasks.sleep(1s)  // So that the edit has a later time than the file had.
        on_disk(() => {
          file = io.open_to_write("old.bin")
          file.write_at(0, after)
          file.resize(after.size)
        })

        true
      },
    )

    if operation == max_file_operations { expect was_in_time is none }
    kept = read_file_bytes("old.prev.bin")
    if result.exit_code == 0 {
      expect kept == if was_in_time == true { after } else { before }
    } else {
      expect read_file_bytes("old.bin") == after
        and (kept is none or kept == before or kept == after)
    }
  })
}
