// Prints previews and their errors.
import colors { ColorSupport }
import unicode
import extra/tui
import ./pixel { Channel }
import ./preview { Preview, Sample }
import ./rgb { Rgb }

// What the output can show.
pub data Screen { palette: ColorSupport }

fn Screen.has_color(self) -> Bool { @palette is :ansi16 | :ansi256 | :true_color }

// Prints a block for each pixel. Without color, it prints the pixel's byte in hex instead.
pub fn print_picture(preview: Preview, screen: Screen) {
  for row in preview.rows {
    if screen.has_color() {
      Console.print(tui.format_runs(row.map(block), screen.palette))
    } else {
      Console.print(row.map(sample => Int(sample.byte).hex(2)).join(" "))
    }
  }
}

fn block(sample: Sample) -> tui.Run {
  tui.Run { text: "██", style: tui.Style { color: terminal_color(sample.color()) } }
}

fn terminal_color(color: Rgb) -> tui.Color {
  :rgb(nearest_byte(color.red), nearest_byte(color.green), nearest_byte(color.blue))
}

fn nearest_byte(intensity: F64) -> u8 {
  u8(intensity.round().to_int(0, 255) else panic("a color is outside 0 to 255"))
}

pub fn print_errors(preview: Preview) {
  errors = preview.errors()
  var rows: List<List<Text>> = [["error", "mean", "worst", "bias"]]
  for channel in Channel.all {
    rows.push([
      channel.name,
      errors.mean.get(channel).to_fixed(2),
      errors.worst.get(channel).to_fixed(2),
      signed(errors.bias.get(channel), 2),
    ])
  }

  Console.print(unicode.format_table(rows, [:left, :right, :right, :right]).trim_end())
}

// A number that rounds to zero gets no sign.
fn signed(number: F64, places: Int) -> Text {
  rounded = number.round_to(places)
  sign = if rounded > 0 { "+" } else if rounded < 0 { "-" } else { "" }
  "{sign}{rounded.abs().to_fixed(places)}"
}

expect [signed(1.256, 2), signed(-0.5, 2), signed(-0.001, 2)] == ["+1.26", "-0.50", "0.00"]
