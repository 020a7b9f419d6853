// What a save writes in each format, and what it prints.
import server/scenarios { read_file, read_file_bytes, write_file }
import ./machine { check_refused, output, with_files }
import ./samples { flag, flag_by_nearest, flag_bytes, flag_shown, save_files }
import ./transcript { check_script, check_script_on }

test "a .bin has a byte for each pixel, and replaces what was there" with scenarios {
  name =
    each("out.bin", "old.bin", "my  part.v2.BIN", ".bin", "画 \"1\".Bin", "{"./".repeat(600)}a.bin")
  with_files(save_files, () => {
    kept = if name == "old.bin" { ", and kept the old one as old.prev.bin" } else { "" }
    expect output("load a.hex\nsave {name}") == "{output("load a.hex")}saved 3×2 to {name}{kept}\n"
    expect read_file_bytes(name.trim_prefix("./".repeat(600))) == flag_bytes
  })
}

test "a .hex has the handheld's colors, in one exact form" with scenarios {
  with_files(save_files, () => {
    _ = output("load a.hex\nsave out.hex")
    expect read_file("out.hex") == "ff0000 00ff00 0000ff\n000000 6d6d55 ffffff\n"
  })
}

test "each of the 256 bytes comes back from a .png or a .hex" with scenarios {
  name = each("out.png", "out.hex", "OUT.PNG", "out.bin.Hex")
  colors = List.filled_by(256, byte => {
    "{(byte / 32 * 36).hex(2)}{(byte / 4 % 8 * 36).hex(2)}{(byte % 4 * 85).hex(2)}"
  })

  with_files(save_files, () => {
    write_file("all.hex", colors.chunks(32).map(row => row.join(" ")).join("\n"))
    _ = output("matrix nearest\nload all.hex\nsave {name}\nload {name}\nsave out.bin")
    expect read_file_bytes("out.bin") == List.filled_by(256, byte => u8(byte))
    expect (read_file_bytes(name) is some([0x89, 'P', 'N', 'G', ..]))
      == name.lower_ascii().ends_with("png")
  })
}

test "a save is reported without passing a color code on to the terminal" with scenarios {
  with_files(save_files, () => {
    expect output("load a.hex\nsave \u{1b}[8m.bin").ends_with("\nsaved 3×2 to \\x1b[8m.bin\n")
  })
}

test "a save that's refused says why, and writes nothing" with scenarios {
  (commands, reason) = each(
    ("save out.bin", "no frame is loaded; type load FILE"),
    ("load a.hex\nsave", "usage: save FILE (write the picture, as .bin, .png or .hex)"),
    ("load a.hex\nsave out.jpg", "\"out.jpg\" has to end in .bin, .png or .hex"),
    ("load a.hex\nsave bin", "\"bin\" has to end in .bin, .png or .hex"),
    ("load a.hex\nsave out.bin/", "\"out.bin/\" has to end in .bin, .png or .hex"),
    ("load a.hex\nsave missing/out.bin", "\"missing/out.bin\": no such file or folder"),
    (
      "load art.bin\nsave art.bin",
      "\"art.bin\" is the file that this frame was loaded from; choose another name",
    ),
  )
  with_files(save_files, () => check_refused(commands, reason))
}

test "a saved .hex loads again as the bytes that were shown" with scenarios {
  reloaded = """
    3×2, gamma 1, nearest
    e0 1c 03
    00 6d ff
    error  mean  worst   bias
    red    0.05   0.29  +0.05
    green  0.05   0.29  +0.05
    blue   0.00   0.00   0.00
    """
  with_files([("a.hex", flag)], () => {
    check_script([
      ("load a.hex", :prints(flag_shown)),
      ("save out.hex", :prints("saved 3×2 to out.hex")),
      ("matrix nearest", :prints(flag_by_nearest)),
      ("load out.hex", :prints(reloaded)),
    ])
  })
}

test "a crop is saved as a PNG, which the next run loads" with scenarios {
  whole = """
    4×3, gamma 2.2, bayer4
    49 92 96 db
    ff d1 97 b6
    52 d5 b6 fa
    error   mean  worst   bias
    red    14.02  29.29  +3.07
    green  11.11  26.14  -1.18
    blue   22.83  38.00  -4.67
    """
  cropped = """
    3×2 at 1,1 of 4×3, gamma 2.2, bayer4
    d1 97 b6
    d5 b6 fa
    error   mean  worst   bias
    red    11.62  23.71  +7.19
    green  11.02  23.14  +2.64
    blue   23.17  38.00  -1.50
    """
  reloaded = """
    3×2, gamma 1, bayer4
    d1 97 b6
    d5 b6 fa
    error  mean  worst   bias
    red    0.24   0.43  -0.14
    green  0.21   0.43  -0.02
    blue   0.00   0.00   0.00
    """
  reloaded_by_nearest = """
    3×2, gamma 1, nearest
    d1 97 b6
    d5 b6 fa
    error  mean  worst   bias
    red    0.24   0.43  -0.14
    green  0.21   0.43  -0.02
    blue   0.00   0.00   0.00
    """
  files = [
    (
      "art.hex",
      "102030 405060 708090 a0b0c0\nd0e0f0 c86432 3264c8 808080\n1e5a96 965a1e 777777 e6b43c\n",
    ),
  ]
  with_files(files, () => {
    check_script([
      ("gamma 2.2", :prints("gamma 2.2, bayer4")),
      ("load art.hex", :prints(whole)),
      ("crop 1 1 3 2", :prints(cropped)),
      ("save my part.png", :prints("saved 3×2 to my part.png")),
      ("show", :prints(cropped)),
    ])

    check_script_on("my part.png", reloaded, [("matrix nearest", :prints(reloaded_by_nearest))])
  })
}

test "a .bin has nothing but the bytes, so these spell a hex frame" with scenarios {
  shown = """
    3×2, gamma 1, nearest
    66 66 38
    30 30 30
    error  mean  worst   bias
    red    0.38   0.43  +0.38
    green  0.36   0.43  -0.07
    blue   0.00   0.00   0.00
    """
  read_as_hex = """
    1×1, gamma 1, nearest
    f0
    error   mean  worst    bias
    red     0.00   0.00    0.00
    green  17.71  17.71  +17.71
    blue    0.00   0.00    0.00
    """
  with_files([("a.hex", "6d24aa 6d24aa 24db00\n249200 249200 249200\n")], () => {
    check_script([
      ("matrix nearest", :prints("gamma 1, nearest")),
      ("load a.hex", :prints(shown)),
      ("save out.bin", :prints("saved 3×2 to out.bin")),
      ("load out.bin", :prints(read_as_hex)),
    ])
  })
}

test "a file is loaded by its contents, and saved by its ending" with scenarios {
  shown = """
    2×1, gamma 1, bayer4
    6d 92
    error   mean  worst   bias
    red    18.21  18.71  -0.50
    green  18.21  18.71  -0.50
    blue   42.50  43.00  -0.50
    """
  reloaded = """
    2×1, gamma 1, bayer4
    6d 92
    error  mean  worst  bias
    red    0.29   0.29  0.00
    green  0.29   0.29  0.00
    blue   0.00   0.00  0.00
    """
  with_files([("text.png", "808080 808080\n"), ("OLD.HEX", flag)], () => {
    check_script([
      ("load text.png", :prints(shown)),
      ("save OLD.HEX", :prints("saved 2×1 to OLD.HEX, and kept the old one as OLD.prev.HEX")),
      ("load OLD.HEX", :prints(reloaded)),
    ])
  })
}
