// These tests type at the real main, on a simulated terminal.
import file_details
import extra/tui
import server/scenarios {
  HostProcess, becomes_true, power_loss, read_file, run_command, set_disk_fault, start_command,
  write_file,
}
import ./machine { on_disk, with_files }

const gray_file: [(Str, Str)] = [("gray.hex", "808080 808080")]
const history_file = "home/.local/state/dither/history"
const up = "\u{1b}[A"
const down = "\u{1b}[B"
const ctrl_c = "\u{3}"
const ctrl_d = "\u{4}"
const ctrl_r = "\u{12}"

fn screen(app: HostProcess) -> Text {
  var pane = tui.Pane.new(80, 24, 0)
  _ = pane.push(app.terminal_output().bytes)
  pane.frame(0).text()
}

// Types the keys, and waits for the screen to show the text.
fn press(app: HostProcess, keys: Str, expected: Str) {
  app.type_text(keys)
  expect becomes_true(1s, () => screen(app).contains(expected))
}

fn start(arguments: Str = "HOME=home") -> HostProcess {
  app = start_command(arguments, has_terminal: true)
  press(app, "", "dither>")
  app
}

fn leave(app: HostProcess) {
  app.type_text(ctrl_d)
  expect app.wait_for_exit(5s) == 0
}

test "a command can be recalled and edited in the next session, even after a kill" with scenarios {
  with_files(gray_file, () => {
    first = start()
    press(first, "gamma 2\r", "gamma 2, bayer4")
    first.signal(:kill)

    second = start()
    press(second, up, "dither> gamma 2")
    press(second, ".5\r", "gamma 2.5, bayer4")
    leave(second)
    expect read_file(history_file) == "gamma 2\ngamma 2.5\n"
  })
}

test "every line comes back as it was typed, newest first, even after a power cut" with scenarios {
  lines = ["gamma 2", `load a\nb\`, "load  Café 画.hex", "# ; \"x\"", "matrix 0,2/3,1"]
  with_files(gray_file, () => {
    first = start()
    press(first, "{lines.join("\r")}\r", "gamma 2, custom 2×2")
    power_loss()

    second = start()
    for line in reverse lines {
      second.type_text(up)
      expect becomes_true(1s, () => screen(second).trim_end().ends_with("dither> {line}"))
    }
  })
}

test "Ctrl-R finds an old command in a long history" with scenarios {
  with_files(gray_file, () => {
    write_file(history_file, "gamma 1.75\n{"show\nhelp\n".repeat(1000)}")
    press(start(), "{ctrl_r}1.7\r", "gamma 1.75, bayer4")
  })
}

test "a line that a crash left unfinished doesn't spoil the next one" with scenarios {
  with_files(gray_file, () => {
    write_file(history_file, "gamma 2\ngam")
    press(start(), "gamma 3\r", "gamma 3, bayer4")
    press(start(), "{up}\r", "gamma 3, bayer4")
  })
}

test "a full disk gets one warning, and keeps the earlier history" with scenarios {
  with_files(gray_file, () => {
    app = start()
    press(app, "gamma 2\r", "gamma 2, bayer4")
    set_disk_fault(:full)
    press(app, "gamma 3\rgamma 4\r", "gamma 4, bayer4")
    expect screen(app).count("history won't be saved") == 1
    expect read_file(history_file) == "gamma 2\n"
  })
}

test "sessions that run at the same time all add to the history" with scenarios {
  with_files(gray_file, () => {
    apps = [start(), start(), start()]
    for at, app in apps { app.type_text("gamma 1.{at}\rgamma 2.{at}\rquit\r") }
    for app in apps { expect app.wait_for_exit(5s) == 0 }
    saved = read_file(history_file) else ""
    expect saved.lines().sorted().join(",")
      == "gamma 1.0,gamma 1.1,gamma 1.2,gamma 2.0,gamma 2.1,gamma 2.2,quit,quit,quit"
  })
}

test "a mistake is kept for mending, but a blank or canceled line isn't" with scenarios {
  with_files(gray_file, () => {
    app = start()
    press(app, "\rshow{ctrl_c}gama 2\r", "there's no command \"gama\"")
    leave(app)
    expect read_file(history_file) == "gama 2\n"
  })
}

test "XDG_STATE_HOME moves the history" with scenarios {
  with_files(gray_file, () => {
    press(start("HOME=home XDG_STATE_HOME=/state"), "gamma 2\r", "gamma 2, bayer4")
    expect read_file("/state/dither/history") == "gamma 2\n"
  })
}

test "a session goes on, with one warning, if its history can't be saved" with scenarios {
  with_files(gray_file, () => {
    write_file("blocked", "")
    app = start(each("HOME=blocked", ""))
    press(app, "gamma 2\rgamma 3\r", "gamma 3, bayer4")
    expect screen(app).count("history won't be saved") == 1
    leave(app)
  })
}

test "the history is read through a link out of its folder, but isn't saved there" with scenarios {
  with_files(gray_file, () => {
    write_file("elsewhere", "gamma 2\n")
    write_file("state/dither/other", "")
    on_disk(() => file_details.make_symlink("../../elsewhere", "state/dither/history"))

    app = start("XDG_STATE_HOME=state")
    press(app, "{up}.5\r", "gamma 2.5, bayer4")
    expect screen(app).count("history won't be saved") == 1
    expect read_file("elsewhere") == "gamma 2\n"
  })
}

test "a script's commands stay out of the history" with scenarios {
  with_files(gray_file, () => {
    expect run_command("HOME=home", input: "gamma 2").exit_code == 0
    expect read_file(history_file) is none
  })
}

test "a terminal gets blocks" with scenarios {
  with_files(gray_file, () => { press(start(), "load gray.hex\r", "bayer4\n████\n") })
}

test "a terminal that can't edit a line still takes commands" with scenarios {
  with_files(gray_file, () => {
    press(start_command("HOME=home TERM=dumb", has_terminal: true), "load gray.hex\r", "6d 92")
  })
}

test "the greeting doesn't offer Up on a terminal that can't edit a line" with scenarios {
  with_files(gray_file, () => {
    app = start_command("HOME=home TERM=dumb", has_terminal: true)
    press(app, "", "Type help for the commands.")
    expect not screen(app).contains("Up")
  })
}

test "a terminal that can't edit a line is told of a broken history too" with scenarios {
  with_files(gray_file, () => {
    app = start_command("TERM=dumb", has_terminal: true)
    press(app, "gamma 2\r", "gamma 2, bayer4")
    expect screen(app).starts_with("dither: this session's history won't be saved")
  })
}

test "the greeting offers Up exactly where it recalls a command" with scenarios {
  terminal_kind = each("TERM=xterm", "TERM=vt100", "TERM=dumb", "TERM=", "NO_COLOR=1")
  has_piped_output = each(false, true)
  with_files(gray_file, () => {
    write_file(history_file, "gamma 2\n")
    app = start_command(
      "HOME=home {terminal_kind}",
      has_piped_output: has_piped_output,
      has_terminal: true,
    )
    app.type_text("{up}\rquit\r")
    expect app.wait_for_exit(5s) is not none
    expect app.stdout().count("Type help") == 1
    expect app.stdout().contains("Up recalls") == app.stdout().contains("gamma 2, bayer4")
  })
}

test "the menu starts at the chosen matrix, and Enter picks one" with scenarios {
  with_files(gray_file, () => {
    app = start()
    press(app, "matrix\r", "type your own")
    press(app, "{up}\r", "gamma 1, bayer2")
  })
}

test "each line of the menu picks the preset that it names" with scenarios {
  preset = each(Preset.all)
  with_files(gray_file, () => {
    app = start()
    press(app, "matrix nearest\rmatrix\r", "type your own")
    press(app, "{down.repeat(Int(preset))}\r", preset.description)
    press(app, "gamma 2\r", "gamma 2, {preset.name}")
  })
}

test "backing out of the menu keeps the matrix and the session" with scenarios {
  with_files(gray_file, () => {
    app = start()
    press(app, "matrix\r", "type your own")
    app.type_text(up + each("\u{1b}", ctrl_c))
    expect becomes_true(1s, () => screen(app).trim_end().ends_with("dither>"))
    press(app, "gamma 2\r", "gamma 2, bayer4")
  })
}

test "picking custom starts a command, which is kept in the history" with scenarios {
  with_files(gray_file, () => {
    app = start()
    press(app, "matrix\r", "type your own")
    press(app, "custom\r", "row by row")
    press(app, "3 1 / 0 2\r", "gamma 1, custom 2×2")
    expect read_file(history_file) == "matrix\nmatrix 3 1 / 0 2\n"
  })
}

test "a script gets a list in place of the menu" with scenarios {
  with_files(gray_file, () => {
    expect run_command("", input: "matrix").stdout == "{commands.matrix_help()}\n"
  })
}

test "the user is told if the terminal can't show the exact colors" with scenarios {
  with_files(gray_file, () => {
    expect screen(start("HOME=home TERM=xterm-256color")).contains("approximate")
    expect not screen(start("HOME=home COLORTERM=truecolor")).contains("approximate")
    expect not screen(start("HOME=home --color on")).contains("approximate")
  })
}

test "piped commands get the warning about colors too" with scenarios {
  with_files(gray_file, () => {
    app = start_command(
      "TERM=xterm-256color",
      piped_input: "load gray.hex".bytes,
      has_terminal: true,
    )
    expect app.wait_for_exit(5s) == 0
    expect screen(app).contains("████") and screen(app).contains("approximate")
  })
}

type CommandSource = typed | piped | command_line

// Shows gray.hex on a terminal, and returns all that's written there.
fn drawn_on_terminal(arguments: Str, source: CommandSource) -> Text {
  app = match source {
    :typed => start_command(arguments, has_terminal: true)
    :piped => start_command(arguments, piped_input: "load gray.hex".bytes, has_terminal: true)
    :command_line =>
      start_command("{arguments} gray.hex", piped_input: "".bytes, has_terminal: true)
  }

  if source is :typed { app.type_text("load gray.hex\rquit\r") }
  expect app.wait_for_exit(5s) == 0
  app.terminal_output()
}

test "there's one warning exactly when blocks are drawn without 24-bit color" with scenarios {
  terminal_kind =
    each("TERM=xterm", "TERM=xterm-256color", "TERM=dumb", "COLORTERM=truecolor", "NO_COLOR=1")
  color = each(ColorChoice.all)
  source = each(CommandSource.all)
  with_files(gray_file, () => {
    drawn = drawn_on_terminal("HOME=home {terminal_kind} --color {color.name}", source)
    expect drawn.contains("2×1, gamma 1")
    is_approximate = drawn.contains("██") and not drawn.contains("38;2;")
    expect drawn.count("approximate") == Int(is_approximate)
  })
}

test "at any terminal, a save still works after a slip" with scenarios {
  terminal_kind = each("TERM=xterm", "TERM=dumb")
  with_files(gray_file, () => {
    app = start_command("HOME=home {terminal_kind} gray.hex", has_terminal: true)
    press(app, "laod gray.hex\rsave out.hex\r", "saved 2×1 to out.hex")
  })
}
