// These tests run the real main on a simulated machine.
import server/scenarios { CommandResult, run_command }

const gray = "808080 808080 808080 808080\n"

fn with_tool(scene: fn()) {
  files = [
    ("gray.hex", gray.repeat(4).bytes),
    ("flag.hex", "ff0000 0000aa".bytes),
    ("bad.hex", "ff".bytes),
  ]
  scenarios.run(main, autostart: false, files: files, scene)
}

test "a frame prints as its bytes in a pipe, and then its errors" with scenarios {
  with_tool(() => {
    expect run_command("gray.hex") == CommandResult {
      stdout: """
        6d 92 6d 92
        92 6d 92 6d
        6d 92 6d 92
        92 6d 92 6d
        error   mean  worst   bias
        red    18.21  18.71  -0.50
        green  18.21  18.71  -0.50
        blue   42.50  43.00  -0.50

        """,
    }
  })
}

test "with color, each pixel is a block of the color that the handheld shows" with scenarios {
  with_tool(() => {
    expect run_command("flag.hex --color on").stdout.lines()[0]
      == "\u{1b}[0;38;2;255;0;0m██\u{1b}[0;38;2;0;0;170m██\u{1b}[0m"
  })
}

test "a file that can't be loaded ends the run" with scenarios {
  with_tool(() => {
    expect run_command(each("bad.hex", "missing.hex")).exit_code == 2
  })
}
