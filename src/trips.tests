// Whole sessions that load and save, with all that they print.
import server/scenarios { read_file, run_command }
import ./machine { with_files }

// Of the refusals, `late_saves` are of saves that come after another line's refusal.
fn check_run(arguments: Str, input: Str, refusals: Int, stdout: Str, late_saves: Int = 0) {
  result = run_command(arguments, input: input)
  expect result.stdout == stdout
  expect result.exit_code == Int(refusals > 0)
  expect result.stderr.lines().size == refusals and result.stderr.count("dither: ") == refusals
  expect result.stderr.count("an earlier line was refused") == late_saves
}

test "the run goes on after saves that are refused" with scenarios {
  files = [("a.hex", "ff0000 00ff00 0000ff\n000000 808080 ffffff\n")]
  with_files(files, () => {
    expected = """
      3×2, gamma 1, bayer4
      e0 1c 03
      00 6d ff
      error  mean  worst   bias
      red    3.12  18.71  -3.12
      green  3.12  18.71  -3.12
      blue   7.17  43.00  -7.17

      """
    check_run(
      "",
      "save early.bin\nload a.hex\nsave\nsave out.jpg\nsave missing/out.png\nload early.bin\nload out.jpg\nsave out.bin\n",
      7,
      expected,
      late_saves: 1,
    )
  })
}

test "a replaced .hex is kept, and loads again" with scenarios {
  files = [
    ("a.hex", "ff0000 00ff00 0000ff\n000000 808080 ffffff\n"),
    ("out.hex", "; my own\n102030 C86432\n"),
  ]
  with_files(files, () => {
    expected = """
      3×2, gamma 1, bayer4
      e0 1c 03
      00 6d ff
      error  mean  worst   bias
      red    3.12  18.71  -3.12
      green  3.12  18.71  -3.12
      blue   7.17  43.00  -7.17
      saved 3×2 to out.hex, and kept the old one as out.prev.hex
      3×2, gamma 1, bayer4
      e0 1c 03
      00 6d ff
      error  mean  worst   bias
      red    0.05   0.29  +0.05
      green  0.05   0.29  +0.05
      blue   0.00   0.00   0.00
      2×1, gamma 1, bayer4
      00 cd
      error   mean  worst    bias
      red    17.29  18.57   +1.29
      green  20.64  32.00  -11.36
      blue   41.50  48.00   -6.50

      """
    check_run("", "load a.hex\nsave out.hex\nload out.hex\nload out.prev.hex\n", 0, expected)
  })
}

test "only the last version of a PNG is kept" with scenarios {
  files = [("a.hex", "ff0000 00ff00 0000ff\n000000 808080 ffffff\n")]
  with_files(files, () => {
    expected = """
      3×2, gamma 1, bayer4
      e0 1c 03
      00 6d ff
      error  mean  worst   bias
      red    3.12  18.71  -3.12
      green  3.12  18.71  -3.12
      blue   7.17  43.00  -7.17
      saved 3×2 to out.png
      3×2, gamma 1, nearest
      e0 1c 03
      00 92 ff
      error  mean  worst   bias
      red    2.95  17.71  +2.95
      green  2.95  17.71  +2.95
      blue   7.00  42.00  +7.00
      saved 3×2 to out.png, and kept the old one as out.prev.png
      2×1 at 1,1 of 3×2, gamma 1, nearest
      92 ff
      error   mean  worst    bias
      red     8.86  17.71   +8.86
      green   8.86  17.71   +8.86
      blue   21.00  42.00  +21.00
      saved 2×1 to out.png, and kept the old one as out.prev.png
      3×2, gamma 1, nearest
      e0 1c 03
      00 92 ff
      error  mean  worst   bias
      red    0.05   0.29  -0.05
      green  0.05   0.29  -0.05
      blue   0.00   0.00   0.00

      """
    check_run(
      "",
      "load a.hex\nsave out.png\nmatrix nearest\nsave out.png\ncrop 1 1 2 1\nsave out.png\nload out.prev.png\n",
      0,
      expected,
    )

    // The next run finds the same bytes there, so it leaves the copy.
    expected_next = """
      3×2, gamma 1, bayer4
      e0 1c 03
      00 6d ff
      error  mean  worst   bias
      red    3.12  18.71  -3.12
      green  3.12  18.71  -3.12
      blue   7.17  43.00  -7.17
      3×2, gamma 1, nearest
      e0 1c 03
      00 92 ff
      error  mean  worst   bias
      red    2.95  17.71  +2.95
      green  2.95  17.71  +2.95
      blue   7.00  42.00  +7.00
      2×1 at 1,1 of 3×2, gamma 1, nearest
      92 ff
      error   mean  worst    bias
      red     8.86  17.71   +8.86
      green   8.86  17.71   +8.86
      blue   21.00  42.00  +21.00
      saved 2×1 to out.png
      3×2, gamma 1, nearest
      e0 1c 03
      00 92 ff
      error  mean  worst   bias
      red    0.05   0.29  -0.05
      green  0.05   0.29  -0.05
      blue   0.00   0.00   0.00

      """
    check_run(
      "a.hex",
      "matrix nearest\ncrop 1 1 2 1\nsave out.png\nload out.prev.png\n",
      0,
      expected_next,
    )
  })
}

test "the copy's name has .prev before the last ending" with scenarios {
  files = [
    ("a.hex", "808080 404040\n"),
    ("v1.2/my.art.HEX", "123456\n"),
    ("out.prev.hex", "abcdef\n"),
  ]
  with_files(files, () => {
    expected = """
      2×1, gamma 1, bayer4
      6d 49
      error   mean  worst    bias
      red    13.79  18.71   -4.93
      green  13.79  18.71   -4.93
      blue   32.00  43.00  -11.00
      saved 2×1 to v1.2/my.art.HEX, and kept the old one as v1.2/my.art.prev.HEX
      saved 2×1 to ./out.prev.hex, and kept the old one as ./out.prev.prev.hex
      1×1, gamma 1, bayer4
      05
      error   mean  worst    bias
      red    18.00  18.00  -18.00
      green  15.57  15.57  -15.57
      blue    1.00   1.00   -1.00
      1×1, gamma 1, bayer4
      96
      error   mean  worst    bias
      red    25.29  25.29  -25.29
      green  22.86  22.86  -22.86
      blue   69.00  69.00  -69.00

      """
    check_run(
      "",
      "load a.hex\nsave v1.2/my.art.HEX\nsave ./out.prev.hex\nload v1.2/my.art.prev.HEX\nload out.prev.prev.hex\n",
      0,
      expected,
    )
  })
}

test "any old file is kept, and saving twice keeps nothing more" with scenarios {
  files = [
    ("a.hex", "808080 404040\n"),
    ("old.bin", "00ff00\n"),
    ("empty.bin", ""),
    ("new.prev.bin", "0000ff\n"),
  ]
  with_files(files, () => {
    expected = """
      2×1, gamma 1, bayer4
      6d 49
      error   mean  worst    bias
      red    13.79  18.71   -4.93
      green  13.79  18.71   -4.93
      blue   32.00  43.00  -11.00
      saved 2×1 to old.bin, and kept the old one as old.prev.bin
      saved 2×1 to empty.bin, and kept the old one as empty.prev.bin
      saved 2×1 to new.bin
      saved 2×1 to new.bin
      1×1, gamma 1, bayer4
      1c
      error  mean  worst  bias
      red    0.00   0.00  0.00
      green  0.00   0.00  0.00
      blue   0.00   0.00  0.00
      1×1, gamma 1, bayer4
      03
      error  mean  worst  bias
      red    0.00   0.00  0.00
      green  0.00   0.00  0.00
      blue   0.00   0.00  0.00

      """
    check_run(
      "",
      "load a.hex\nsave old.bin\nsave empty.bin\nsave new.bin\nsave new.bin\nload old.prev.bin\nload new.prev.bin\n",
      0,
      expected,
    )
  })
}

test "a folder in the copy's way refuses the save" with scenarios {
  files = [
    ("a.hex", "808080 404040\n"),
    ("out.hex", "c86432\n"),
    ("out.prev.hex/notes.txt", "a folder is in the way\n"),
  ]
  with_files(files, () => {
    expected = """
      2×1, gamma 1, bayer4
      6d 49
      error   mean  worst    bias
      red    13.79  18.71   -4.93
      green  13.79  18.71   -4.93
      blue   32.00  43.00  -11.00
      1×1, gamma 1, bayer4
      a8
      error   mean  worst    bias
      red    17.86  17.86  -17.86
      green  27.14  27.14  -27.14
      blue   50.00  50.00  -50.00

      """
    check_run("", "load a.hex\nsave out.hex\nload out.hex\n", 1, expected)
    expect run_command("a.hex", input: "save out.hex").stderr.contains("out.prev.hex")
  })
}

test "a script doesn't save the last picture in place of one that didn't load" with scenarios {
  files = [("hero.hex", "ff0000 c04020\n"), ("boss.hex", "00ff00 00ffOO\n")]
  with_files(files, () => {
    expected = """
      2×1, gamma 1, bayer4
      e0 a8
      error   mean  worst    bias
      red     4.93   9.86   -4.93
      green   4.43   8.86   +4.43
      blue   16.00  32.00  -16.00
      saved 2×1 to hero.png

      """
    check_run(
      "",
      "load hero.hex\nsave hero.png\nload boss.hex\nsave boss.png\nsave boss.hex\n",
      3,
      expected,
      late_saves: 2,
    )
    expect read_file("boss.hex") == "00ff00 00ffOO\n"

    expected_next = """
      2×1, gamma 1, bayer4
      e0 a8
      error  mean  worst   bias
      red    0.07   0.14  +0.07
      green  0.07   0.14  -0.07
      blue   0.00   0.00   0.00
      saved 2×1 to again.bin

      """
    check_run(
      "",
      "load hero.png\nsave again.bin\nload boss.png\nload boss.hex\nload boss.prev.hex\n",
      3,
      expected_next,
    )
  })
}

test "a script saves nothing after a refused crop, even once a load has worked" with scenarios {
  files = [("sheet.hex", "102030 405060 708090\na0b0c0 d0e0f0 ff8000\n"), ("out.hex", "ffffff\n")]
  with_files(files, () => {
    expected = """
      3×2, gamma 1, bayer4
      00 49 6d
      b7 bb f0
      error   mean  worst   bias
      red    12.60  25.86  -2.26
      green  14.52  32.00  -6.57
      blue   32.67  63.00  -6.67
      2×2 at 1,0 of 3×2, gamma 1, bayer4
      49 6d
      bb f0
      error   mean  worst    bias
      red     9.36  25.86   -4.93
      green  12.25  18.71   -3.39
      blue   21.25  59.00  -13.75
      1×1, gamma 1, bayer4
      ff
      error  mean  worst  bias
      red    0.00   0.00  0.00
      green  0.00   0.00  0.00
      blue   0.00   0.00  0.00

      """
    check_run(
      "",
      "load sheet.hex\ncrop 2 0 2 2\nsave out.hex\ncrop 1 0 2 2\nsave out.hex\nload out.hex\nsave new.bin\nload out.prev.hex\n",
      5,
      expected,
      late_saves: 3,
    )
  })
}

test "a script saves nothing after a refused matrix, even once another is chosen" with scenarios {
  files = [("a.hex", "808080 404040\n")]
  with_files(files, () => {
    expected = """
      2×1, gamma 1, bayer4
      6d 49
      error   mean  worst    bias
      red    13.79  18.71   -4.93
      green  13.79  18.71   -4.93
      blue   32.00  43.00  -11.00
      2×1, gamma 1, bayer8
      6d 49
      error   mean  worst    bias
      red    13.79  18.71   -4.93
      green  13.79  18.71   -4.93
      blue   32.00  43.00  -11.00

      """
    check_run(
      "",
      "matrix bayre8\nload a.hex\nsave o.bin\nmatrix bayer8\nsave o.bin\n",
      3,
      expected,
      late_saves: 2,
    )
  })
}

test "a script saves nothing after a mistyped command, but its other lines run" with scenarios {
  files = [
    ("a.hex", "808080 404040\n"),
    ("sheet.hex", "102030 405060 708090\na0b0c0 d0e0f0 ff8000\n"),
  ]
  with_files(files, () => {
    expected = """
      2×1, gamma 1, bayer4
      6d 49
      error   mean  worst    bias
      red    13.79  18.71   -4.93
      green  13.79  18.71   -4.93
      blue   32.00  43.00  -11.00
      2×1, gamma 1, bayer4
      6d 49
      error   mean  worst    bias
      red    13.79  18.71   -4.93
      green  13.79  18.71   -4.93
      blue   32.00  43.00  -11.00

      """
    check_run("a.hex", "laod sheet.hex\nsave sheet.bin\nshow\n", 2, expected, late_saves: 1)
  })
}

test "a refused save, or a blank line, doesn't stop a script's next save" with scenarios {
  files = [("a.hex", "808080 404040\n")]
  with_files(files, () => {
    expected = """
      2×1, gamma 1, bayer4
      6d 49
      error   mean  worst    bias
      red    13.79  18.71   -4.93
      green  13.79  18.71   -4.93
      blue   32.00  43.00  -11.00
      saved 2×1 to o.bin

      """
    check_run("a.hex", "save\nsave o.jpg\nsave a.hex\nsave no/o.bin\n\nsave o.bin\n", 4, expected)
  })
}
