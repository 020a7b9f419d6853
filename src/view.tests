import ./frame as frames
import ./presets { Preset }

fn panel(title: Str, hex: Str) -> Panel {
  frame = frames.parse(hex)
  Panel { title, preview: Preview(frame, Preset.nearest.matrix(), frame.whole_area()) }
}

fn printed(panels: [Panel], screen: Screen) -> List<Text> {
  earlier = Console.print.calls.size
  print_pictures(panels, screen)
  Console.print.calls[earlier..].map(call => call.args.t)
}

test "a picture that's too wide for blocks gets half blocks" {
  flag = panel("", "ff0000 ff0000\n00ff00 00ff00\n0000ff 0000ff")
  expect printed([flag], Screen { palette: :true_color, columns: 4 }).size == 3
  expect printed([flag], Screen { palette: :true_color, columns: 3 })
    == ["\u{1b}[0;38;2;255;0;0;48;2;0;255;0m▀▀\u{1b}[0m", "\u{1b}[0;38;2;0;0;255m▀▀\u{1b}[0m"]
}

test "pictures that are still too wide are cut into strips, which stay side by side" {
  panels = [panel("a", "ff0000 00ff00 0000ff"), panel("b", "000000 ffffff ffff00")]
  expect printed(panels, Screen { palette: :plain, columns: 13 })
    == ["x = 0 to 1", "a       b", "e0 1c   00 ff", "x = 2 to 2", "a    b", "03   fc"]
}

test "a strip fits on the screen, unless not even one pixel does" {
  screen = Screen { palette: each(:plain, :true_color), columns: each(0..30) }
  count = each(1..=3)
  layout = choose_layout(each(1..12), count, each(:picture, :error(:red)), screen)
  line_width = count * layout.drawing.width(layout.strip_width) + (count - 1) * gap.size
  expect layout.strip_width == 1
    or (layout.strip_width > 1 and line_width <= (screen.columns else 0))
}
