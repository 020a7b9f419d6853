// What each command does with the frame, the matrix, the crop and the gamma that came before it.
import server/scenarios { CommandResult, run_command }
import ./machine { with_files }
import ./transcript { check_script, check_script_on }

const art = "102030 405060 708090\na0b0c0 c86432 3264c8\n1e5a96 965a1e e6b43c\n"

const art_shown = """
  3×3, gamma 1, bayer4
  00 49 6d
  b7 ac 4f
  29 8d d4
  error   mean  worst    bias
  red    12.51  22.86   +0.89
  green  13.46  32.00   -3.21
  blue   51.78  65.00  -13.33
  """

test "each way of naming two matrices compares them, and leaves the chosen one" with scenarios {
  dots = """
    3×3, gamma 1, dots
    25 49 6e
    96 a8 2a
    2e 88 d4
    error   mean  worst    bias
    red    11.10  20.43   -3.16
    green  14.37  27.14   -7.25
    blue   31.78  60.00  -13.33
    """
  dots_vs_lines = """
    3×3, gamma 1, dots vs lines
    dots       lines
    25 49 6e   00 29 6d
    96 a8 2a   96 cd 2e
    2e 88 d4   2a 88 d5
    dots error   mean  worst    bias   lines error   mean  worst    bias
    red         11.10  20.43   -3.16   red          12.76  27.57   -7.21
    green       14.37  27.14   -7.25   green        13.22  32.00   -7.25
    blue        31.78  60.00  -13.33   blue         31.11  59.00  -13.33
    """
  custom_vs_nearest = """
    3×3, gamma 1, custom 2×2 vs nearest
    custom 2×2   nearest
    25 49 72     05 49 72
    92 cd 2a     96 ad 2e
    2e 88 f5     2a 88 d5
    custom 2×2 error   mean  worst   bias   nearest error   mean  worst   bias
    red               12.68  25.00  +4.94   red            10.60  17.86  -7.21
    green             14.95  30.29  -3.21   green          10.05  17.71  +0.84
    blue              26.22  37.00  +5.56   blue           26.22  37.00  +5.56
    """
  bayer2_vs_custom = """
    3×3, gamma 1, bayer2 vs custom 2×2
    bayer2     custom 2×2
    04 49 6d   04 49 6d
    b7 ac 4f   b6 cd 2e
    09 8c d4   09 88 d4
    bayer2 error   mean  worst    bias   custom 2×2 error   mean  worst    bias
    red           15.13  30.00   -3.16   red               14.17  30.00   -3.16
    green         10.40  19.29   +0.84   green             10.16  18.71   -3.21
    blue          49.00  65.00  -22.78   blue              40.00  65.00  -32.22
    """
  with_files([("art.hex", art)], () => {
    check_script_on("art.hex", art_shown, [
      ("matrix dots", :prints(dots)),
      ("compare lines", :prints(dots_vs_lines)),
      ("compare 3,1/0,2 vs nearest", :prints(custom_vs_nearest)),
      ("compare bayer2 0 1 2 3", :prints(bayer2_vs_custom)),
      ("show", :prints(dots)),
    ])
  })
}

test "a gamma that was set before a load holds for a crop and its error maps" with scenarios {
  whole = """
    3×3, gamma 0.5, bayer4
    00 04 25
    72 84 26
    05 64 ac
    error   mean  worst   bias
    red    14.08  26.43  -1.41
    green  11.05  27.57  -1.05
    blue   13.11  36.00  -3.78
    """
  cropped = """
    2×2 at 1,1 of 3×3, gamma 0.5, bayer4
    84 26
    64 ac
    error   mean  worst   bias
    red    20.96  26.43  +2.89
    green   6.82  17.71  -4.61
    blue   10.25  14.00  -3.75
    """
  all_errors = """
    2×2 at 1,1 of 3×3, gamma 0.5, bayer4
    output minus input, on a scale of 0 to 255
    red       green     blue
    -11 +26    -3  -3   -10 +13
    +21 -25    +4 -18    -4 -14
    error   mean  worst   bias
    red    20.96  26.43  +2.89
    green   6.82  17.71  -4.61
    blue   10.25  14.00  -3.75
    """
  blue_errors = """
    2×2 at 1,1 of 3×3, gamma 0.5, bayer4
    output minus input, on a scale of 0 to 255
    blue
    -10 +13
     -4 -14
    error   mean  worst   bias
    red    20.96  26.43  +2.89
    green   6.82  17.71  -4.61
    blue   10.25  14.00  -3.75
    """
  with_files([("art.hex", art)], () => {
    check_script([
      ("gamma 0.5", :prints("gamma 0.5, bayer4")),
      ("load art.hex", :prints(whole)),
      ("crop 1 1 2 2", :prints(cropped)),
      ("error", :prints(all_errors)),
      ("error blue", :prints(blue_errors)),
      ("crop off", :prints(whole)),
    ])
  })
}

test "a custom matrix stays until another is accepted" with scenarios {
  shown = """
    3×3, gamma 1, bayer4
    49 6d 49
    6d 6d 6e
    49 6d 49
    error   mean  worst   bias
    red    17.22  27.14  -6.90
    green  17.22  27.14  -6.90
    blue   21.11  70.00  -5.56
    """
  by_3x3 = """
    3×3, gamma 1, custom 3×3
    6d 6e 6d
    49 49 6d
    6d 6d 6e
    error   mean  worst   bias
    red    13.25  27.14  +1.19
    green  13.25  27.14  +1.19
    blue   27.22  70.00  +3.89
    """
  by_2x2 = """
    3×3, gamma 1, custom 2×2
    6e 6d 6e
    49 6d 49
    6e 6d 6e
    error   mean  worst    bias
    red    13.25  27.14   +1.19
    green  13.25  27.14   +1.19
    blue   39.44  70.00  +22.78
    """
  files = [("gray.hex", "646464 646464 646464\n646464 646464 646464\n646464 646464 646464\n")]
  with_files(files, () => {
    check_script_on("gray.hex", shown, [
      ("matrix 6 8 4 / 1 0 3 / 5 2 7", :prints(by_3x3)),
      ("matrix 0 0 3 3", :refused("0 is there twice, but each entry has to be there exactly once")),
      ("matrix 1 2 3 4", :refused("4 is outside this matrix's range of 0 to 3")),
      ("matrix 0 1 2", :refused("a matrix has 1, 4, 9, 16, … entries, but this one has 3")),
      ("matrix 0 1 2 / 3", :refused("a matrix needs as many entries in each row as it has rows")),
      ("show", :prints(by_3x3)),
      ("matrix +03,1,0,2", :prints(by_2x2)),
    ])
  })
}

test "a frame and its gamma outlast a refused load, gamma, crop and channel" with scenarios {
  shown = """
    2×2, gamma 1, bayer4
    ec 02
    00 97
    error   mean  worst    bias
    red     6.57  25.29   -6.57
    green  10.89  22.86  -10.89
    blue    4.75  16.00   +3.25
    """
  brightened = """
    2×2, gamma 2.2, bayer4
    f4 03
    25 db
    error   mean  worst    bias
    red     5.25  15.43   +5.25
    green   6.18  12.43   -1.96
    blue   25.25  51.00  +25.25
    """
  files = [
    ("old.hex", "; a title\r\rFF8000\t0000aa ; top\r010203 aBcDeF\r"),
    ("uneven.hex", "000000 000000\n000000\n"),
  ]
  with_files(files, () => {
    check_script([
      ("load old.hex", :prints(shown)),
      ("gamma 2.2", :prints(brightened)),
      (
        "load uneven.hex",
        :refused("\"uneven.hex\": line 2: this row has 1 pixel, but the first has 2"),
      ),
      ("gamma 0", :refused("usage: gamma NUMBER (above 1 brightens, between 0 and 1 darkens)")),
      ("crop 1 1 2 1", :refused("that crop doesn't fit in the 2×2 frame")),
      (
        "error alpha",
        :refused("usage: error [red | green | blue] (map each pixel's error, channel by channel)"),
      ),
      ("show", :prints(brightened)),
    ])
  })
}

test "without a frame, only the matrix and the gamma can be set" with scenarios {
  with_files([], () => {
    check_script([
      ("show", :refused("no frame is loaded; type load FILE")),
      ("compare dots", :refused("no frame is loaded; type load FILE")),
      ("error", :refused("no frame is loaded; type load FILE")),
      ("crop off", :refused("no frame is loaded; type load FILE")),
      ("matrix lines", :prints("gamma 1, lines")),
      ("gamma 1.8", :prints("gamma 1.8, lines")),
    ])
  })
}

test "a mistake after quit isn't read, so it doesn't change the exit code" with scenarios {
  cropped = """
    1×3 at 2,0 of 3×3, gamma 1, bayer4
    6d
    4f
    d4
    error   mean  worst    bias
    red    12.33  22.86   +2.90
    green  10.05  18.71   -2.43
    blue   58.00  60.00  -21.33
    """
  with_files([("art.hex", art)], () => {
    check_script_on("art.hex", art_shown, [
      ("crop 2 0 1 3", :prints(cropped)),
      ("quit", :nothing),
      ("laod art.hex", :nothing),
      ("show", :nothing),
    ])
  })
}

test "no line runs if the frame on the command line can't be loaded" with scenarios {
  with_files([("art.hex", art)], () => {
    expect run_command("missing.hex", input: "load art.hex\n")
      == CommandResult { exit_code: 2, stderr: "dither: \"missing.hex\": no such file or folder\n" }
  })
}
