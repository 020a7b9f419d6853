import system { FakeStdout }
import ./frame as frames
import ./presets { Preset }

fn panel(title: Str, hex: Str) -> Panel {
  frame = frames.parse(hex)
  Panel { title, preview: Preview(frame, Preset.nearest.matrix(), frame.whole_area()) }
}

fn printed(panels: [Panel], screen: Screen) -> List<Text> {
  earlier = Console.print.calls.size
  print_pictures(panels, screen)
  Console.print.calls[earlier..].map(call => call.args.t)
}

test "a picture that's too wide for blocks gets half blocks" {
  flag = panel("", "ff0000 ff0000\n00ff00 00ff00\n0000ff 0000ff")
  expect printed([flag], Screen { palette: :true_color, columns: 4 }).size == 3
  expect printed([flag], Screen { palette: :true_color, columns: 3 })
    == ["\u{1b}[0;38;2;255;0;0;48;2;0;255;0m▀▀\u{1b}[0m", "\u{1b}[0;38;2;0;0;255m▀▀\u{1b}[0m"]
}

test "pictures that are still too wide are cut into strips, which stay side by side" {
  panels = [panel("a", "ff0000 00ff00 0000ff"), panel("b", "000000 ffffff ffff00")]
  expect printed(panels, Screen { palette: :plain, columns: 13 })
    == ["x = 0 to 1", "a       b", "e0 1c   00 ff", "x = 2 to 2", "a    b", "03   fc"]
}

test "a strip fits on the screen, unless not even one pixel does" {
  screen = Screen { palette: each(:plain, :true_color), columns: each(0..30) }
  count = each(1..=3)
  layout = choose_layout(each(1..12), List.filled(count, ""), each(:picture, :error(:red)), screen)
  width = count * layout.drawing.width(layout.strip_width) + (count - 1) * gap.size
  expect layout.strip_width == 1 or (layout.strip_width > 1 and width <= (screen.columns else 0))
}

test "a title that's wider than its strip doesn't push the next picture off the screen" {
  black = "000000 ".repeat(3)
  panels = [panel("custom 2×2", black), panel("dots", black)]
  expect printed(panels, Screen { palette: :plain, columns: 20 }) == [
    "x = 0 to 1",
    "custom 2×2   dots",
    "00 00        00 00",
    "x = 2 to 2",
    "custom 2×2   dots",
    "00           00",
  ]
}

test "a terminal without 24-bit color gets colors from its own palette" {
  flag = panel("", "ff0000 0000ff")
  expect printed([flag], Screen { palette: :ansi256, columns: 80 })
    == ["\u{1b}[0;38;5;196m██\u{1b}[0;38;5;21m██\u{1b}[0m"]
  expect printed([flag], Screen { palette: :ansi16, columns: 80 })
    == ["\u{1b}[0;91m██\u{1b}[0;94m██\u{1b}[0m"]
}

test "error tables stay side by side down to the last column that holds them" {
  panels = [panel("a", "000000"), panel("b", "000000")]
  (columns, line_count) = each((55, 4), (54, 8))
  print_errors(panels, Screen { palette: :plain, columns })
  expect Console.print.calls.size == line_count
}

test "a row that's printed a part at a time is still one line"
    with Stdout, Console = FakeStdout.new() {
  count = max_held_pixels + each(0, 1)
  panels = [panel("a", "ff0000 ".repeat(count - 1) + "00ff00"), panel("b", "0000ff ".repeat(count))]
  print_pictures(panels, Screen { palette: :plain, columns: none })
  expect Stdout.out.utf8_lossy()
    == "{"a".pad_end(3 * count + 2)}b\n{"e0 ".repeat(count - 1)}1c  {" 03".repeat(count)}\n"
}
