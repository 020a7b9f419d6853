// These tests run the real main on a simulated machine.
import server/scenarios { CommandResult, run_command, start_command, write_file }
import ./machine { output, with_files }
import ./png_writer

const gray = "808080 808080 808080 808080\n"

const frame_files: [(Str, Str)] = [
  ("gray.hex", gray.repeat(4)),
  ("flag.hex", "ff0000 0000aa"),
  ("bad.hex", "ff"),
]

test "a frame prints as its bytes in a pipe, and then its errors" with scenarios {
  with_files(frame_files, () => {
    expect run_command("gray.hex") == CommandResult {
      stdout: """
        4×4, gamma 1, bayer4
        6d 92 6d 92
        92 6d 92 6d
        6d 92 6d 92
        92 6d 92 6d
        error   mean  worst   bias
        red    18.21  18.71  -0.50
        green  18.21  18.71  -0.50
        blue   42.50  43.00  -0.50

        """,
    }
  })
}

test "with color, each pixel is a block of the color that the handheld shows" with scenarios {
  with_files(frame_files, () => {
    expect run_command("flag.hex --color on").stdout.lines()[1]
      == "\u{1b}[0;38;2;255;0;0m██\u{1b}[0;38;2;0;0;170m██\u{1b}[0m"
  })
}

test "a file on the command line that can't be loaded ends the run" with scenarios {
  with_files(frame_files, () => {
    expect run_command("missing.hex")
      == CommandResult { exit_code: 2, stderr: "dither: \"missing.hex\": no such file or folder\n" }
    expect run_command("bad.hex").stderr
      == "dither: \"bad.hex\": line 1: pixel 1 isn't six hex digits, such as ff8000\n"
  })
}

test "a matrix can be chosen before or after a frame is loaded" with scenarios {
  with_files(frame_files, () => {
    expect output("matrix nearest\n\nload gray.hex")
      .starts_with("gamma 1, nearest\n4×4, gamma 1, nearest\n92 92 92 92\n")
    expect output("load gray.hex\nmatrix 0 1 / 2 3")
      .contains("4×4, gamma 1, custom 2×2\n6d 6d 6d 6d\n92 92 92 92\n")
  })
}

test "a refused command changes nothing, and the run goes on" with scenarios {
  with_files(frame_files, () => {
    refused = each(
      "load bad.hex",
      "load missing.hex",
      "load .",
      "matrix 0 0 3 3",
      "matrix x",
      "paint",
      "compare lines vs 1",
      "gamma 0",
      "crop 3 0 2 1",
      "crop 0 4 1 1",
      "crop 9223372036854775807 0 9223372036854775807 1",
    )
    setup = "load gray.hex\nmatrix dots\ngamma 2\ncrop 1 1 2 2"
    result = run_command("", input: "{setup}\n{refused}\nshow")
    expect result.exit_code == 1
    expect result.stderr.lines().size == 1
    expect result.stdout == output("{setup}\nshow")
  })
}

test "a refusal says what's wrong with a matrix or a frame" with scenarios {
  (command, reason) = each(
    ("matrix 0 1 2 x", "\"x\" isn't a whole number from 0 to n²−1"),
    ("matrix 0 1 2 / 3", "a matrix needs as many entries in each row as it has rows"),
    ("matrix 0 1 2", "a matrix has 1, 4, 9, 16, … entries, but this one has 3"),
    ("matrix 1 2 3 4", "4 is outside this matrix's range of 0 to 3"),
    ("matrix 0 1 1 3", "1 is there twice, but each entry has to be there exactly once"),
    ("load empty.hex", "\"empty.hex\": it has no pixels"),
    ("load uneven.hex", "\"uneven.hex\": line 2: this row has 1 pixel, but the first has 4"),
  )
  with_files(frame_files, () => {
    write_file("empty.hex", "")
    write_file("uneven.hex", "{gray}808080")
    expect run_command("", input: command)
      == CommandResult { exit_code: 1, stderr: "dither: {reason}\n" }
  })
}

test "a refusal shows a color code as text, and stays on one line" with scenarios {
  conceal = "\u{1b}[8m"
  (arguments, input) =
    each(("", "{conceal}paint"), ("", "matrix 0 {conceal}"), ("'{conceal}\nart'", ""))
  with_files(frame_files, () => {
    write_file("{conceal}\nart", "ff")
    result = run_command(arguments, input: input)
    expect result.stderr.contains("\\x1b[8m") and not result.stderr.contains("\u{1b}")
    expect result.stderr.lines().size == 1
  })
}

test "a bad option ends the run" with scenarios {
  with_files(frame_files, () => {
    result = run_command("gray.hex --color sometimes")
    expect result.exit_code == 2 and result.stdout == ""
  })
}

test "there's nothing to show until a frame is loaded" with scenarios {
  with_files(frame_files, () => {
    expect run_command("", input: each("show", "crop off", "compare dots", "error"))
      == CommandResult { exit_code: 1, stderr: "dither: no frame is loaded; type load FILE\n" }
  })
}

test "nothing runs after quit" with scenarios {
  with_files(frame_files, () => { expect output("quit\nhelp") == "" })
}

test "help lists the commands and the matrices" with scenarios {
  with_files(frame_files, () => {
    expect output("help").contains(
      each("load FILE", "save FILE", "16,777,216 pixels", "out.prev.png", "bayer8", "custom")
    )
  })
}

// Returns what the last command prints.
fn last_output(setup: Str, command: Str) -> Text {
  output("{setup}\n{command}").trim_prefix(output(setup))
}

test "a crop keeps the pattern in place, and the errors are for that part alone" with scenarios {
  with_files(frame_files, () => {
    expect last_output("load gray.hex", "crop 1 0 1 1") == """
      1×1 at 1,0 of 4×4, gamma 1, bayer4
      92
      error   mean  worst    bias
      red    17.71  17.71  +17.71
      green  17.71  17.71  +17.71
      blue   42.00  42.00  +42.00

      """
  })
}

test "a crop is undone by crop off, a wider crop or a load" with scenarios {
  with_files(frame_files, () => {
    undo = each("crop off", "crop 0 0 4 4", "load gray.hex")
    expect last_output("load gray.hex\ncrop 3 3 1 1", undo) == output("load gray.hex")
  })
}

test "the errors are measured from the frame after its gamma" with scenarios {
  with_files(frame_files, () => {
    // 128 becomes 186, which is between red's levels of 182.14 and 218.57, and blue's of 170
    // and 255.
    expect last_output("load gray.hex\ncrop 0 0 1 1\nmatrix nearest", "gamma 2.2") == """
      1×1 at 0,0 of 4×4, gamma 2.2, nearest
      b6
      error   mean  worst    bias
      red     3.86   3.86   -3.86
      green   3.86   3.86   -3.86
      blue   16.00  16.00  -16.00

      """
  })
}

test "a gamma replaces the one before, so nothing is lost for good" with scenarios {
  with_files(frame_files, () => {
    expect last_output("load gray.hex\ngamma 0.01", "gamma 1") == output("load gray.hex")
  })
}

test "two matrices are compared side by side" with scenarios {
  with_files(frame_files, () => {
    expect last_output("load gray.hex\ncrop 0 0 2 2", "compare 0 1 2 3 vs nearest") == """
      2×2 at 0,0 of 4×4, gamma 1, custom 2×2 vs nearest
      custom 2×2   nearest
      6d 6d        92 92
      92 92        92 92
      custom 2×2 error   mean  worst   bias   nearest error   mean  worst    bias
      red               18.21  18.71  -0.50   red            17.71  17.71  +17.71
      green             18.21  18.71  -0.50   green          17.71  17.71  +17.71
      blue              42.50  43.00  -0.50   blue           42.00  42.00  +42.00

      """
  })
}

test "error tables that are too wide for the terminal go one below the other" with scenarios {
  large = List.filled_by(256, entry => "{entry}").join(" ")
  with_files(frame_files, () => {
    commands = "compare {large} vs {large}"
    app = start_command("gray.hex --color off", piped_input: commands.bytes, has_terminal: true)
    expect app.wait_for_exit(5s) == 0
    error_table = """
      custom 16×16 error   mean  worst    bias
      red                 18.71  18.71  -18.71
      green               18.71  18.71  -18.71
      blue                43.00  43.00  -43.00

      """
    expect app.stdout().ends_with(error_table.repeat(2))
  })
}

test "a comparison starts from the chosen matrix, and leaves it chosen" with scenarios {
  with_files(frame_files, () => {
    setup = "load gray.hex\nmatrix dots"
    expect last_output(setup, "compare lines") == last_output(setup, "compare dots lines")
    expect last_output("{setup}\ncompare bayer2 lines", "show") == last_output(setup, "show")
  })
}

test "each channel's error is mapped pixel by pixel" with scenarios {
  with_files(frame_files, () => {
    expect last_output("load gray.hex\ncrop 0 0 2 2", "error") == """
      2×2 at 0,0 of 4×4, gamma 1, bayer4
      output minus input, on a scale of 0 to 255
      red       green     blue
      -19 +18   -19 +18   -43 +42
      +18 -19   +18 -19   +42 -43
      error   mean  worst   bias
      red    18.21  18.71  -0.50
      green  18.21  18.71  -0.50
      blue   42.50  43.00  -0.50

      """
    expect last_output("load flag.hex", "error green").contains("\ngreen\n  0   0\n")
  })
}

test "in color, a pixel that's too dark is blue, and one that's too bright is orange"
    with scenarios {
  with_files(frame_files, () => {
    printed = run_command("gray.hex --color on", input: "crop 0 0 2 1\nerror blue").stdout
    expect printed.contains("\nblue\n\u{1b}[0;38;2;0;73;129m██\u{1b}[0;38;2;126;71;0m██\u{1b}[0m\n")
  })
}

test "a PNG acts as a hex frame of the same pixels does, whatever their names" with scenarios {
  stored: List<u8> = [0, 0xff, 0x80, 0x00, 0x10, 0x20, 0x30, 0, 1, 2, 3, 0x80, 0x80, 0x80]
  commands = "gamma 2\ncompare dots\ncrop 1 0 1 2\nerror"
  with_files(frame_files, () => {
    write_file("a.hex", png_writer.file([
      png_writer.header(2, 2, 8, 2),
      png_writer.pixel_data(stored),
    ]))
    write_file("a.png", "ff8000 102030\n010203 808080")
    expected = output("load a.png\n{commands}")
    expect output("load a.hex\n{commands}") == expected
    expect run_command("a.hex", input: commands) == CommandResult { stdout: expected }
  })
}

test "a refusal says what's wrong with a PNG, or with a file that's neither kind" with scenarios {
  (contents, reason) = each(
    (
      png_writer.file([png_writer.header(1, 1, 16, 2)]),
      "this PNG is 16-bit; export it at 8 bits a sample",
    ),
    (
      png_writer.file([png_writer.header(1, 1, 8, 2, [0, 0, 1])]),
      "this PNG is interlaced; export it without interlacing",
    ),
    (
      png_writer.file([png_writer.header(4097, 4096, 8, 2)]),
      "4097×4096 is too large for a PNG, which may have 16,777,216 pixels",
    ),
    (
      png_writer.file([png_writer.header(1, 1, 8, 2)]),
      "this PNG is damaged: it has too little pixel data",
    ),
    ([0xff, 0xd8, 0xff], "it isn't UTF-8 text"),
  )
  with_files(frame_files, () => {
    write_file("art", contents)
    stderr = "dither: \"art\": {reason}\n"
    expect run_command("art") == CommandResult { exit_code: 2, stderr }
    expect run_command("gray.hex", input: "load art\nshow")
      == CommandResult { exit_code: 1, stdout: output("load gray.hex\nshow"), stderr }
  })
}
