// Prints previews and their errors.
import colors { ColorSupport }
import unicode
import extra/tui
import ./pixel { Channel }
import ./preview { Errors, Preview, Sample }
import ./rgb { Rgb }

// What the output can show. `columns` is none if it isn't a terminal.
pub data Screen { palette: ColorSupport, columns: Int? }

fn Screen.has_color(self) -> Bool { @palette is :ansi16 | :ansi256 | :true_color }

// One of the pictures that are printed side by side. They all cover the same area, with the
// same kind of layer.
pub data Panel { title: Text, preview: Preview, layer: Layer = :picture }

pub type Layer = picture | error(Channel)

fn Layer.color(self, sample: Sample) -> Rgb {
  match self {
    :picture => sample.color()
    :error(channel) => heat(sample.error().get(channel) * F64(channel.top) / 255)
  }
}

// What stands for a pixel when there's no color.
fn Layer.number(self, sample: Sample) -> Text {
  match self {
    :picture => Int(sample.byte).hex(2)
    :error(channel) => signed(sample.error().get(channel), 0).pad_start(@number_width())
  }
}

table Layer.number_width(self) -> Int {
  :picture  => 2
  :error(_) => 3
}

const too_bright = Rgb { red: 255, green: 144, blue: 0 }
const too_dark = Rgb { red: 0, green: 144, blue: 255 }

// Returns the color for an error of -1 to 1 steps.
fn heat(steps: F64) -> Rgb {
  steps.abs() * if steps > 0 { too_bright } else { too_dark }
}

pub fn error_legend(screen: Screen) -> Str {
  if screen.has_color() {
    "black is exact, orange too bright, blue too dark; full color is one step"
  } else {
    "output minus input, on a scale of 0 to 255"
  }
}

const gap = "   "

// How a pixel is drawn. A block is two characters wide, which makes it square. A half block is the
// top or the bottom of one character. A number is for output that has no color.
type Drawing = block | half_block | number(width: Int)

// Returns how many characters wide a row of pixels is.
fn Drawing.width(self, pixels: Int) -> Int {
  match self {
    :block => 2 * pixels
    :half_block => pixels
    :number(width) => (width + 1) * pixels - 1
  }
}

// A picture that's too wide for the screen is printed in strips of `strip_width` pixels, since
// lines that wrap would scramble it.
data Layout { drawing: Drawing, strip_width: Int }

fn choose_layout(pixels: Int, titles: [Text], layer: Layer, screen: Screen) -> Layout {
  full_size: Drawing = if screen.has_color() { :block } else { :number(layer.number_width()) }
  columns = screen.columns else return Layout { drawing: full_size, strip_width: pixels }
  if line_width(titles, full_size.width(pixels)) <= columns {
    return Layout { drawing: full_size, strip_width: pixels }
  }

  // However narrow the screen is, a strip has to have a pixel.
  drawing: Drawing = if screen.has_color() { :half_block } else { full_size }
  var strip_width = 1
  while strip_width < pixels and line_width(titles, drawing.width(strip_width + 1)) <= columns {
    strip_width += 1
  }

  Layout { drawing, strip_width }
}

// Returns the width of a row of pictures. A title that's wider than its picture pushes the next
// picture to the right.
fn line_width(titles: [Text], picture_width: Int) -> Int {
  titles[..titles.size - 1].sum(title => max(picture_width, title.char_count()) + gap.size)
    + picture_width
}

pub fn print_pictures(panels: [Panel], screen: Screen) {
  area = panels[0].preview.area
  layout = choose_layout(area.width, panels.map(panel => panel.title), panels[0].layer, screen)
  for from in 0..area.width by layout.strip_width {
    to = min(from + layout.strip_width, area.width)
    if layout.strip_width < area.width { Console.print("x = {area.x + from} to {area.x + to - 1}") }
    print_strip(panels, Strip { from, to, drawing: layout.drawing, palette: screen.palette })
  }
}

// The columns `from..to` of each picture, and how they're drawn.
data Strip { from: Int, to: Int, drawing: Drawing, palette: ColorSupport }

// A longer row is printed a part at a time. A PNG of 2 KB can have one whose text takes gigabytes.
const max_held_pixels = 65_536

fn print_strip(panels: [Panel], strip: Strip) {
  width = strip.drawing.width(strip.to - strip.from)
  if panels.size > 1 or panels[0].layer is :error(_) { print_titles(panels, width) }

  margins = left_margins(panels, width)
  rows_per_line = if strip.drawing is :half_block { 2 } else { 1 }
  for y in 0..panels[0].preview.area.height by rows_per_line {
    if strip.to - strip.from <= max_held_pixels {
      print_row(panels, margins, y, strip)
    } else {
      print_long_row(panels, margins, y, strip)
    }
  }
}

fn print_titles(panels: [Panel], picture_width: Int) {
  padded = panels[..panels.size - 1].map(panel => panel.title.pad_end(picture_width) + gap)
  Console.print(padded.join("") + panels[panels.size - 1].title)
}

// Returns the spaces before each picture, which put it below its title.
fn left_margins(panels: [Panel], picture_width: Int) -> List<Text> {
  List.filled_by(panels.size, at => {
    if at == 0 { return "" }
    overhang = max(panels[at - 1].title.char_count() - picture_width, 0)
    " ".repeat(overhang) + gap
  })
}

fn print_row(panels: [Panel], margins: [Text], y: Int, strip: Strip) {
  var line = ""
  for at, panel in panels {
    line += margins[at]
    line += panel.draw(y, strip)
  }

  Console.print(line)
}

// Shows the same as `print_row`, without ever holding the whole line.
fn print_long_row(panels: [Panel], margins: [Text], y: Int, strip: Strip) {
  for at, panel in panels {
    Stdout.write(margins[at])
    for from in strip.from..strip.to by max_held_pixels {
      if from > strip.from and strip.drawing is :number(_) { Stdout.write(" ") }
      part = Strip { ..strip, from, to: min(from + max_held_pixels, strip.to) }
      Stdout.write(panel.draw(y, part))
    }
  }

  Console.print("")
}

// Draws the strip's part of row `y`, and with half blocks, of the row below it too.
fn Panel.draw(self, y: Int, strip: Strip) -> Text {
  Strip { from, to, drawing, palette } = strip
  samples = @preview.samples.row(y)[from..to]
  if drawing is :number(_) {
    return samples.map(sample => @layer.number(sample)).join(" ")
  }

  runs = List.filled_by(samples.size, x => {
    color = @color_at(from + x, y)
    if drawing is :block { return tui.Run { text: "██", style: tui.Style { color } } }
    background = if y + 1 < @preview.area.height { @color_at(from + x, y + 1) } else { :usual }
    tui.Run { text: "▀", style: tui.Style { color, background } }
  })

  tui.format_runs(runs, palette)
}

fn Panel.color_at(self, x: Int, y: Int) -> tui.Color {
  color = @layer.color(@preview.samples.at(x, y))
  :rgb(nearest_byte(color.red), nearest_byte(color.green), nearest_byte(color.blue))
}

fn nearest_byte(intensity: F64) -> u8 {
  u8(intensity.round().to_int(0, 255) else panic("a color is outside 0 to 255"))
}

// Prints a table for each panel, side by side if they fit, and otherwise one below another.
pub fn print_errors(panels: [Panel], screen: Screen) {
  tables = panels.map(panel => {
    error_table(
      if panels.size > 1 { "{panel.title} error" } else { "error" },
      panel.preview.errors(),
    )
  })

  joined = List.filled_by(tables[0].size, row => tables.map(lines => lines[row]).join(gap))
  is_too_wide = screen.columns is some(columns) and joined[0].char_count() > columns
  printed = if is_too_wide { tables.flat_map(lines => lines) } else { joined }
  for line in printed { Console.print(line) }
}

// Returns a heading and a line for each channel, all of one width.
fn error_table(title: Str, errors: Errors) -> List<Text> {
  var rows: List<List<Text>> = [[title, "mean", "worst", "bias"]]
  for channel in Channel.all {
    rows.push([
      channel.name,
      errors.mean.get(channel).to_fixed(2),
      errors.worst.get(channel).to_fixed(2),
      signed(errors.bias.get(channel), 2),
    ])
  }

  unicode.format_table(rows, [:left, :right, :right, :right]).lines().map(line => copy line)
}

// A number that rounds to zero gets no sign.
fn signed(number: F64, places: Int) -> Text {
  rounded = number.round_to(places)
  sign = if rounded > 0 { "+" } else if rounded < 0 { "-" } else { "" }
  "{sign}{rounded.abs().to_fixed(places)}"
}

expect [signed(1.256, 2), signed(-0.5, 2), signed(-0.001, 2)] == ["+1.26", "-0.50", "0.00"]
