// What a save writes in each format, and what it prints.
import server/scenarios { read_file, read_file_bytes, write_file }
import ./machine { check_refused, output, with_files }
import ./samples { flag_bytes, save_files }

test "a .bin has a byte for each pixel, and replaces what was there" with scenarios {
  name =
    each("out.bin", "old.bin", "my  part.v2.BIN", ".bin", "画 \"1\".Bin", "{"./".repeat(600)}a.bin")
  with_files(save_files, () => {
    kept = if name == "old.bin" { ", and kept the old one as old.prev.bin" } else { "" }
    expect output("load a.hex\nsave {name}") == "{output("load a.hex")}saved 3×2 to {name}{kept}\n"
    expect read_file_bytes(name.trim_prefix("./".repeat(600))) == flag_bytes
  })
}

test "a .hex has the handheld's colors, in one exact form" with scenarios {
  with_files(save_files, () => {
    _ = output("load a.hex\nsave out.hex")
    expect read_file("out.hex") == "ff0000 00ff00 0000ff\n000000 6d6d55 ffffff\n"
  })
}

test "each of the 256 bytes comes back from a .png or a .hex" with scenarios {
  name = each("out.png", "out.hex", "OUT.PNG", "out.bin.Hex")
  colors = List.filled_by(256, byte => {
    "{(byte / 32 * 36).hex(2)}{(byte / 4 % 8 * 36).hex(2)}{(byte % 4 * 85).hex(2)}"
  })

  with_files(save_files, () => {
    write_file("all.hex", colors.chunks(32).map(row => row.join(" ")).join("\n"))
    _ = output("matrix nearest\nload all.hex\nsave {name}\nload {name}\nsave out.bin")
    expect read_file_bytes("out.bin") == List.filled_by(256, byte => u8(byte))
    expect (read_file_bytes(name) is some([0x89, 'P', 'N', 'G', ..]))
      == name.lower_ascii().ends_with("png")
  })
}

test "a save is reported without passing a color code on to the terminal" with scenarios {
  with_files(save_files, () => {
    expect output("load a.hex\nsave \u{1b}[8m.bin").ends_with("\nsaved 3×2 to \\x1b[8m.bin\n")
  })
}

test "a save that's refused says why, and writes nothing" with scenarios {
  (commands, reason) = each(
    ("save out.bin", "no frame is loaded; type load FILE"),
    ("load a.hex\nsave", "usage: save FILE (write the picture, as .bin, .png or .hex)"),
    ("load a.hex\nsave out.jpg", "\"out.jpg\" has to end in .bin, .png or .hex"),
    ("load a.hex\nsave bin", "\"bin\" has to end in .bin, .png or .hex"),
    ("load a.hex\nsave out.bin/", "\"out.bin/\" has to end in .bin, .png or .hex"),
    ("load a.hex\nsave missing/out.bin", "\"missing/out.bin\": no such file or folder"),
    (
      "load art.bin\nsave art.bin",
      "\"art.bin\" is the file that this frame was loaded from; choose another name",
    ),
  )
  with_files(save_files, () => check_refused(commands, reason))
}
