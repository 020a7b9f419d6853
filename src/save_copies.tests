// When a save keeps the old file, and under what name.
import file_details
import io
import server/scenarios { read_file, read_file_bytes, run_command, write_file }
import ./machine { check_refused, on_disk, output, with_files }
import ./samples { flag, flag_by_nearest, flag_bytes, flag_shown, grays, grays_shown, save_files }
import ./transcript { check_script, check_script_on }

test "a replaced file is kept byte for byte, with .prev before its ending" with scenarios {
  (name, copy_name) = each(
    ("out.png", "out.prev.png"),
    ("v1.2/my.art.HEX", "v1.2/my.art.prev.HEX"),
    ("out.prev.bin", "out.prev.prev.bin"),
    (".bin", ".prev.bin"),
    ("画 1..Bin", "画 1..prev.Bin"),
  )

  // The second has the size of the new .bin, and differs only in its last byte.
  contents: List<u8> =
    each([], flag_bytes[..5] + [0xfe], List.filled_by(70_000, at => u8(at % 251)))
  with_files(save_files, () => {
    write_file(name, contents)
    write_file(copy_name, "earlier")
    expect output("load a.hex\nsave {name}")
      .ends_with("\nsaved 3×2 to {name}, and kept the old one as {copy_name}\n")
    expect read_file_bytes(copy_name) == contents
  })
}

test "a save that replaces nothing, or the same bytes, leaves the earlier copy" with scenarios {
  ending = each("bin", "png", "hex")
  with_files(save_files, () => {
    write_file("out.prev.{ending}", "earlier")
    expect output("load a.hex\nsave out.{ending}\nsave out.{ending}")
      .ends_with("\nsaved 3×2 to out.{ending}".repeat(2) + "\n")
    expect read_file("out.prev.{ending}") == "earlier"
  })
}

test "the copy's name is printed without passing a color code on" with scenarios {
  with_files(save_files, () => {
    write_file("\u{1b}[8m.bin", "old")
    expect output("load a.hex\nsave \u{1b}[8m.bin").ends_with(" as \\x1b[8m.prev.bin\n")
  })
}

table Hindrance  | reason: Str {
  folder         | "it's a folder"
  pipe           | "it's a pipe, a socket or a device that can't be used here"
  read_only_copy | "access is denied"
  unreadable     | "\"old.bin\": access is denied"
}

test "a save whose copy can't be made is refused, and names the copy" with scenarios {
  hindrance = each(Hindrance.all)
  with_files(save_files, () => {
    on_disk(() => match hindrance {
      :folder => io.make_folders("old.prev.bin")
      :pipe => file_details.make_pipe("old.prev.bin", 0o666)
      :read_only_copy => {
        io.save("old.prev.bin", "earlier")
        file_details.chmod("old.prev.bin", 0o444)
      }
      :unreadable => file_details.chmod("old.bin", 0o200)
    })

    check_refused(
      "load a.hex\nsave old.bin",
      "can't keep the old file as \"old.prev.bin\": {hindrance.reason}",
    )
  })
}

test "a refusal names the copy again only if the system spells it in another way" with scenarios {
  (stem, spelled) =
    each(("画 1", ""), ("a\"b", `"a\x22b.prev.bin": `), ("sub/./a", `"sub/a.prev.bin": `))
  with_files([("a.hex", flag), ("{stem.replace("./", "")}.bin", "old")], () => {
    write_file("{stem.replace("./", "")}.prev.bin/in the way", "")
    check_refused(
      "load a.hex\nsave {stem}.bin",
      "can't keep the old file as \"{stem}.prev.bin\": {spelled}it's a folder",
    )
  })
}

test "a replaced .hex is kept, and loads again" with scenarios {
  reloaded = """
    3×2, gamma 1, bayer4
    e0 1c 03
    00 6d ff
    error  mean  worst   bias
    red    0.05   0.29  +0.05
    green  0.05   0.29  +0.05
    blue   0.00   0.00   0.00
    """
  kept = """
    2×1, gamma 1, bayer4
    00 cd
    error   mean  worst    bias
    red    17.29  18.57   +1.29
    green  20.64  32.00  -11.36
    blue   41.50  48.00   -6.50
    """
  with_files([("a.hex", flag), ("out.hex", "; my own\n102030 C86432\n")], () => {
    check_script([
      ("load a.hex", :prints(flag_shown)),
      ("save out.hex", :prints("saved 3×2 to out.hex, and kept the old one as out.prev.hex")),
      ("load out.hex", :prints(reloaded)),
      ("load out.prev.hex", :prints(kept)),
    ])
  })
}

test "only the last version of a PNG is kept" with scenarios {
  cropped = """
    2×1 at 1,1 of 3×2, gamma 1, nearest
    92 ff
    error   mean  worst    bias
    red     8.86  17.71   +8.86
    green   8.86  17.71   +8.86
    blue   21.00  42.00  +21.00
    """
  kept = """
    3×2, gamma 1, nearest
    e0 1c 03
    00 92 ff
    error  mean  worst   bias
    red    0.05   0.29  -0.05
    green  0.05   0.29  -0.05
    blue   0.00   0.00   0.00
    """
  with_files([("a.hex", flag)], () => {
    check_script([
      ("load a.hex", :prints(flag_shown)),
      ("save out.png", :prints("saved 3×2 to out.png")),
      ("matrix nearest", :prints(flag_by_nearest)),
      ("save out.png", :prints("saved 3×2 to out.png, and kept the old one as out.prev.png")),
      ("crop 1 1 2 1", :prints(cropped)),
      ("save out.png", :prints("saved 2×1 to out.png, and kept the old one as out.prev.png")),
      ("load out.prev.png", :prints(kept)),
    ])

    // The next run finds the same bytes there, so it leaves the copy.
    check_script_on("a.hex", flag_shown, [
      ("matrix nearest", :prints(flag_by_nearest)),
      ("crop 1 1 2 1", :prints(cropped)),
      ("save out.png", :prints("saved 2×1 to out.png")),
      ("load out.prev.png", :prints(kept)),
    ])
  })
}

test "the copy's name has .prev before the last ending" with scenarios {
  first_kept = """
    1×1, gamma 1, bayer4
    05
    error   mean  worst    bias
    red    18.00  18.00  -18.00
    green  15.57  15.57  -15.57
    blue    1.00   1.00   -1.00
    """
  second_kept = """
    1×1, gamma 1, bayer4
    96
    error   mean  worst    bias
    red    25.29  25.29  -25.29
    green  22.86  22.86  -22.86
    blue   69.00  69.00  -69.00
    """
  files = [("a.hex", grays), ("v1.2/my.art.HEX", "123456\n"), ("out.prev.hex", "abcdef\n")]
  with_files(files, () => {
    check_script([
      ("load a.hex", :prints(grays_shown)),
      (
        "save v1.2/my.art.HEX",
        :prints("saved 2×1 to v1.2/my.art.HEX, and kept the old one as v1.2/my.art.prev.HEX"),
      ),
      (
        "save ./out.prev.hex",
        :prints("saved 2×1 to ./out.prev.hex, and kept the old one as ./out.prev.prev.hex"),
      ),
      ("load v1.2/my.art.prev.HEX", :prints(first_kept)),
      ("load out.prev.prev.hex", :prints(second_kept)),
    ])
  })
}

test "any old file is kept, and saving twice keeps nothing more" with scenarios {
  green = """
    1×1, gamma 1, bayer4
    1c
    error  mean  worst  bias
    red    0.00   0.00  0.00
    green  0.00   0.00  0.00
    blue   0.00   0.00  0.00
    """
  blue = """
    1×1, gamma 1, bayer4
    03
    error  mean  worst  bias
    red    0.00   0.00  0.00
    green  0.00   0.00  0.00
    blue   0.00   0.00  0.00
    """
  files = [
    ("a.hex", grays),
    ("old.bin", "00ff00\n"),
    ("empty.bin", ""),
    ("new.prev.bin", "0000ff\n"),
  ]
  with_files(files, () => {
    check_script([
      ("load a.hex", :prints(grays_shown)),
      ("save old.bin", :prints("saved 2×1 to old.bin, and kept the old one as old.prev.bin")),
      ("save empty.bin", :prints("saved 2×1 to empty.bin, and kept the old one as empty.prev.bin")),
      ("save new.bin", :prints("saved 2×1 to new.bin")),
      ("save new.bin", :prints("saved 2×1 to new.bin")),
      ("load old.prev.bin", :prints(green)),
      ("load new.prev.bin", :prints(blue)),
    ])
  })
}

test "a folder in the copy's way refuses the save" with scenarios {
  untouched = """
    1×1, gamma 1, bayer4
    a8
    error   mean  worst    bias
    red    17.86  17.86  -17.86
    green  27.14  27.14  -27.14
    blue   50.00  50.00  -50.00
    """
  files = [
    ("a.hex", grays),
    ("out.hex", "c86432\n"),
    ("out.prev.hex/notes.txt", "a folder is in the way\n"),
  ]
  with_files(files, () => {
    check_script([
      ("load a.hex", :prints(grays_shown)),
      ("save out.hex", :refused("can't keep the old file as \"out.prev.hex\": it's a folder")),
      ("load out.hex", :prints(untouched)),
    ])
    expect run_command("a.hex", input: "save out.hex").stderr.contains("out.prev.hex")
  })
}
