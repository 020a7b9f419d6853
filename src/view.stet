// Prints previews and their errors.
import colors { ColorSupport }
import unicode
import extra/tui
import ./pixel { Channel }
import ./preview { Errors, Preview, Sample }
import ./rgb { Rgb }

// What the output can show.
pub data Screen { palette: ColorSupport }

fn Screen.has_color(self) -> Bool { @palette is :ansi16 | :ansi256 | :true_color }

// One of the pictures that are printed side by side. They all cover the same area, with the
// same kind of layer.
pub data Panel { title: Text, preview: Preview, layer: Layer = :picture }

pub type Layer = picture | error(Channel)

fn Layer.color(self, sample: Sample) -> Rgb {
  match self {
    :picture => sample.color()
    :error(channel) => heat(sample.error().get(channel) * F64(channel.top) / 255)
  }
}

// What stands for a pixel when there's no color.
fn Layer.number(self, sample: Sample) -> Text {
  match self {
    :picture => Int(sample.byte).hex(2)
    :error(channel) => signed(sample.error().get(channel), 0).pad_start(@number_width())
  }
}

table Layer.number_width(self) -> Int {
  :picture  => 2
  :error(_) => 3
}

const too_bright = Rgb { red: 255, green: 144, blue: 0 }
const too_dark = Rgb { red: 0, green: 144, blue: 255 }

// Returns the color for an error of -1 to 1 steps.
fn heat(steps: F64) -> Rgb {
  steps.abs() * if steps > 0 { too_bright } else { too_dark }
}

pub fn error_legend(screen: Screen) -> Str {
  if screen.has_color() {
    "black is exact, orange too bright, blue too dark; full color is one step"
  } else {
    "output minus input, on a scale of 0 to 255"
  }
}

const gap = "   "

// Prints a block for each pixel. Without color, it prints a number instead.
pub fn print_pictures(panels: [Panel], screen: Screen) {
  area = panels[0].preview.area
  picture_width = if screen.has_color() {
    2 * area.width
  } else {
    (panels[0].layer.number_width() + 1) * area.width - 1
  }

  if panels.size > 1 or panels[0].layer is :error(_) {
    Console.print(
      side_by_side(panels, picture_width, panel => (panel.title, panel.title.char_count()))
    )
  }

  for y in 0..area.height {
    Console.print(
      side_by_side(
        panels,
        picture_width,
        panel => (picture_line(panel.preview.rows[y], panel.layer, screen), picture_width),
      )
    )
  }
}

// Joins a piece of text for each panel. `piece` also gives its width, since color codes take none.
fn side_by_side(panels: [Panel], picture_width: Int, piece: fn(Panel) -> (Text, Int)) -> Text {
  var line = "", padding = 0
  for at, panel in panels {
    if at > 0 { line += " ".repeat(padding) + gap }
    (text, width) = piece(panel)
    line += text
    padding = max(picture_width, panel.title.char_count()) - width
  }

  line
}

fn picture_line(samples: [Sample], layer: Layer, screen: Screen) -> Text {
  if screen.has_color() {
    tui.format_runs(samples.map(sample => block(layer.color(sample))), screen.palette)
  } else {
    samples.map(sample => layer.number(sample)).join(" ")
  }
}

fn block(color: Rgb) -> tui.Run {
  tui.Run { text: "██", style: tui.Style { color: terminal_color(color) } }
}

fn terminal_color(color: Rgb) -> tui.Color {
  :rgb(nearest_byte(color.red), nearest_byte(color.green), nearest_byte(color.blue))
}

fn nearest_byte(intensity: F64) -> u8 {
  u8(intensity.round().to_int(0, 255) else panic("a color is outside 0 to 255"))
}

// Prints a table for each panel, side by side.
pub fn print_errors(panels: [Panel]) {
  tables = panels.map(panel => {
    error_table(
      if panels.size > 1 { "{panel.title} error" } else { "error" },
      panel.preview.errors(),
    )
  })

  for row in 0..=Channel.all.size { Console.print(tables.map(lines => lines[row]).join(gap)) }
}

// Returns a heading and a line for each channel, all of one width.
fn error_table(title: Str, errors: Errors) -> List<Text> {
  var rows: List<List<Text>> = [[title, "mean", "worst", "bias"]]
  for channel in Channel.all {
    rows.push([
      channel.name,
      errors.mean.get(channel).to_fixed(2),
      errors.worst.get(channel).to_fixed(2),
      signed(errors.bias.get(channel), 2),
    ])
  }

  unicode.format_table(rows, [:left, :right, :right, :right]).lines().map(line => copy line)
}

// A number that rounds to zero gets no sign.
fn signed(number: F64, places: Int) -> Text {
  rounded = number.round_to(places)
  sign = if rounded > 0 { "+" } else if rounded < 0 { "-" } else { "" }
  "{sign}{rounded.abs().to_fixed(places)}"
}

expect [signed(1.256, 2), signed(-0.5, 2), signed(-0.001, 2)] == ["+1.26", "-0.50", "0.00"]
