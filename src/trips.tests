// Whole sessions that load and save, with all that they print.
import server/scenarios { read_file, run_command }
import ./machine { with_files }

// Of the refusals, `late_saves` are of saves that come after another line's refusal.
fn check_run(arguments: Str, input: Str, refusals: Int, stdout: Str, late_saves: Int = 0) {
  result = run_command(arguments, input: input)
  expect result.stdout == stdout
  expect result.exit_code == Int(refusals > 0)
  expect result.stderr.lines().size == refusals and result.stderr.count("dither: ") == refusals
  expect result.stderr.count("an earlier line was refused") == late_saves
}

test "the run goes on after saves that are refused" with scenarios {
  files = [("a.hex", "ff0000 00ff00 0000ff\n000000 808080 ffffff\n")]
  with_files(files, () => {
    expected = """
      3×2, gamma 1, bayer4
      e0 1c 03
      00 6d ff
      error  mean  worst   bias
      red    3.12  18.71  -3.12
      green  3.12  18.71  -3.12
      blue   7.17  43.00  -7.17

      """
    check_run(
      "",
      "save early.bin\nload a.hex\nsave\nsave out.jpg\nsave missing/out.png\nload early.bin\nload out.jpg\nsave out.bin\n",
      7,
      expected,
      late_saves: 1,
    )
  })
}

test "a script doesn't save the last picture in place of one that didn't load" with scenarios {
  files = [("hero.hex", "ff0000 c04020\n"), ("boss.hex", "00ff00 00ffOO\n")]
  with_files(files, () => {
    expected = """
      2×1, gamma 1, bayer4
      e0 a8
      error   mean  worst    bias
      red     4.93   9.86   -4.93
      green   4.43   8.86   +4.43
      blue   16.00  32.00  -16.00
      saved 2×1 to hero.png

      """
    check_run(
      "",
      "load hero.hex\nsave hero.png\nload boss.hex\nsave boss.png\nsave boss.hex\n",
      3,
      expected,
      late_saves: 2,
    )
    expect read_file("boss.hex") == "00ff00 00ffOO\n"

    expected_next = """
      2×1, gamma 1, bayer4
      e0 a8
      error  mean  worst   bias
      red    0.07   0.14  +0.07
      green  0.07   0.14  -0.07
      blue   0.00   0.00   0.00
      saved 2×1 to again.bin

      """
    check_run(
      "",
      "load hero.png\nsave again.bin\nload boss.png\nload boss.hex\nload boss.prev.hex\n",
      3,
      expected_next,
    )
  })
}

test "a script saves nothing after a refused crop, even once a load has worked" with scenarios {
  files = [("sheet.hex", "102030 405060 708090\na0b0c0 d0e0f0 ff8000\n"), ("out.hex", "ffffff\n")]
  with_files(files, () => {
    expected = """
      3×2, gamma 1, bayer4
      00 49 6d
      b7 bb f0
      error   mean  worst   bias
      red    12.60  25.86  -2.26
      green  14.52  32.00  -6.57
      blue   32.67  63.00  -6.67
      2×2 at 1,0 of 3×2, gamma 1, bayer4
      49 6d
      bb f0
      error   mean  worst    bias
      red     9.36  25.86   -4.93
      green  12.25  18.71   -3.39
      blue   21.25  59.00  -13.75
      1×1, gamma 1, bayer4
      ff
      error  mean  worst  bias
      red    0.00   0.00  0.00
      green  0.00   0.00  0.00
      blue   0.00   0.00  0.00

      """
    check_run(
      "",
      "load sheet.hex\ncrop 2 0 2 2\nsave out.hex\ncrop 1 0 2 2\nsave out.hex\nload out.hex\nsave new.bin\nload out.prev.hex\n",
      5,
      expected,
      late_saves: 3,
    )
  })
}

test "a script saves nothing after a refused matrix, even once another is chosen" with scenarios {
  files = [("a.hex", "808080 404040\n")]
  with_files(files, () => {
    expected = """
      2×1, gamma 1, bayer4
      6d 49
      error   mean  worst    bias
      red    13.79  18.71   -4.93
      green  13.79  18.71   -4.93
      blue   32.00  43.00  -11.00
      2×1, gamma 1, bayer8
      6d 49
      error   mean  worst    bias
      red    13.79  18.71   -4.93
      green  13.79  18.71   -4.93
      blue   32.00  43.00  -11.00

      """
    check_run(
      "",
      "matrix bayre8\nload a.hex\nsave o.bin\nmatrix bayer8\nsave o.bin\n",
      3,
      expected,
      late_saves: 2,
    )
  })
}

test "a script saves nothing after a mistyped command, but its other lines run" with scenarios {
  files = [
    ("a.hex", "808080 404040\n"),
    ("sheet.hex", "102030 405060 708090\na0b0c0 d0e0f0 ff8000\n"),
  ]
  with_files(files, () => {
    expected = """
      2×1, gamma 1, bayer4
      6d 49
      error   mean  worst    bias
      red    13.79  18.71   -4.93
      green  13.79  18.71   -4.93
      blue   32.00  43.00  -11.00
      2×1, gamma 1, bayer4
      6d 49
      error   mean  worst    bias
      red    13.79  18.71   -4.93
      green  13.79  18.71   -4.93
      blue   32.00  43.00  -11.00

      """
    check_run("a.hex", "laod sheet.hex\nsave sheet.bin\nshow\n", 2, expected, late_saves: 1)
  })
}

test "a refused save, or a blank line, doesn't stop a script's next save" with scenarios {
  files = [("a.hex", "808080 404040\n")]
  with_files(files, () => {
    expected = """
      2×1, gamma 1, bayer4
      6d 49
      error   mean  worst    bias
      red    13.79  18.71   -4.93
      green  13.79  18.71   -4.93
      blue   32.00  43.00  -11.00
      saved 2×1 to o.bin

      """
    check_run("a.hex", "save\nsave o.jpg\nsave a.hex\nsave no/o.bin\n\nsave o.bin\n", 4, expected)
  })
}
