// A script saves nothing once a line other than a save has been refused.
import server/scenarios { read_file }
import ./machine { with_files }
import ./samples { flag, flag_shown, grays, grays_shown }
import ./transcript { check_script, check_script_on }

const too_late = "an earlier line was refused, so this script saves nothing more"
const sheet = "102030 405060 708090\na0b0c0 d0e0f0 ff8000\n"

test "a script doesn't save the last picture in place of one that didn't load" with scenarios {
  hero = """
    2×1, gamma 1, bayer4
    e0 a8
    error   mean  worst    bias
    red     4.93   9.86   -4.93
    green   4.43   8.86   +4.43
    blue   16.00  32.00  -16.00
    """
  hero_reloaded = """
    2×1, gamma 1, bayer4
    e0 a8
    error  mean  worst   bias
    red    0.07   0.14  +0.07
    green  0.07   0.14  -0.07
    blue   0.00   0.00   0.00
    """
  with_files([("hero.hex", "ff0000 c04020\n"), ("boss.hex", "00ff00 00ffOO\n")], () => {
    check_script([
      ("load hero.hex", :prints(hero)),
      ("save hero.png", :prints("saved 2×1 to hero.png")),
      (
        "load boss.hex",
        :refused("\"boss.hex\": line 1: pixel 2 isn't six hex digits, such as ff8000"),
      ),
      ("save boss.png", :refused(too_late)),
      ("save boss.hex", :refused(too_late)),
    ])
    expect read_file("boss.hex") == "00ff00 00ffOO\n"

    check_script([
      ("load hero.png", :prints(hero_reloaded)),
      ("save again.bin", :prints("saved 2×1 to again.bin")),
      ("load boss.png", :refused("\"boss.png\": no such file or folder")),
      (
        "load boss.hex",
        :refused("\"boss.hex\": line 1: pixel 2 isn't six hex digits, such as ff8000"),
      ),
      ("load boss.prev.hex", :refused("\"boss.prev.hex\": no such file or folder")),
    ])
  })
}

test "a script saves nothing after a refused crop, even once a load has worked" with scenarios {
  whole = """
    3×2, gamma 1, bayer4
    00 49 6d
    b7 bb f0
    error   mean  worst   bias
    red    12.60  25.86  -2.26
    green  14.52  32.00  -6.57
    blue   32.67  63.00  -6.67
    """
  cropped = """
    2×2 at 1,0 of 3×2, gamma 1, bayer4
    49 6d
    bb f0
    error   mean  worst    bias
    red     9.36  25.86   -4.93
    green  12.25  18.71   -3.39
    blue   21.25  59.00  -13.75
    """
  untouched = """
    1×1, gamma 1, bayer4
    ff
    error  mean  worst  bias
    red    0.00   0.00  0.00
    green  0.00   0.00  0.00
    blue   0.00   0.00  0.00
    """
  with_files([("sheet.hex", sheet), ("out.hex", "ffffff\n")], () => {
    check_script([
      ("load sheet.hex", :prints(whole)),
      ("crop 2 0 2 2", :refused("that crop doesn't fit in the 3×2 frame")),
      ("save out.hex", :refused(too_late)),
      ("crop 1 0 2 2", :prints(cropped)),
      ("save out.hex", :refused(too_late)),
      ("load out.hex", :prints(untouched)),
      ("save new.bin", :refused(too_late)),
      ("load out.prev.hex", :refused("\"out.prev.hex\": no such file or folder")),
    ])
  })
}

test "a script saves nothing after a refused matrix, even once another is chosen" with scenarios {
  with_files([("a.hex", grays)], () => {
    check_script([
      ("matrix bayre8", :refused("there's no matrix \"bayre8\"; type help for a list")),
      ("load a.hex", :prints(grays_shown)),
      ("save o.bin", :refused(too_late)),
      ("matrix bayer8", :prints(grays_shown.replace("bayer4", "bayer8"))),
      ("save o.bin", :refused(too_late)),
    ])
  })
}

test "a script saves nothing after a mistyped command, but its other lines run" with scenarios {
  with_files([("a.hex", grays), ("sheet.hex", sheet)], () => {
    check_script_on("a.hex", grays_shown, [
      ("laod sheet.hex", :refused("there's no command \"laod\"; type help for a list")),
      ("save sheet.bin", :refused(too_late)),
      ("show", :prints(grays_shown)),
    ])
  })
}

test "a refused save, or a blank line, doesn't stop a script's next save" with scenarios {
  with_files([("a.hex", grays)], () => {
    check_script_on("a.hex", grays_shown, [
      ("save", :refused("usage: save FILE (write the picture, as .bin, .png or .hex)")),
      ("save o.jpg", :refused("\"o.jpg\" has to end in .bin, .png or .hex")),
      (
        "save a.hex",
        :refused("\"a.hex\" is the file that this frame was loaded from; choose another name"),
      ),
      ("save no/o.bin", :refused("\"no/o.bin\": no such file or folder")),
      ("", :nothing),
      ("save o.bin", :prints("saved 2×1 to o.bin")),
    ])
  })
}

test "the run goes on after saves that are refused" with scenarios {
  with_files([("a.hex", flag)], () => {
    check_script([
      ("save early.bin", :refused("no frame is loaded; type load FILE")),
      ("load a.hex", :prints(flag_shown)),
      ("save", :refused("usage: save FILE (write the picture, as .bin, .png or .hex)")),
      ("save out.jpg", :refused("\"out.jpg\" has to end in .bin, .png or .hex")),
      ("save missing/out.png", :refused("\"missing/out.png\": no such file or folder")),
      ("load early.bin", :refused("\"early.bin\": no such file or folder")),
      ("load out.jpg", :refused("\"out.jpg\": no such file or folder")),
      ("save out.bin", :refused(too_late)),
    ])
  })
}
