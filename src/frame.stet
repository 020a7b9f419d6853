// Frames, and the hex format that they're stored in.
import ./grid { Grid }
import ./pixel { Pixel }

// A rectangle of at least one pixel, with its top row first.
pub type Frame = Grid<Pixel>

pub type InvalidFrame =
  | empty
  | bad_pixel(line: Int, pixel: Int)
  | uneven_row(line: Int, width: Size, expected: Size)

pub InvalidFrame is Shown {
  fn text(self) -> Text {
    match self {
      :empty => "it has no pixels"
      :bad_pixel(line, pixel) => "line {line}: pixel {pixel} isn't six hex digits, such as ff8000"
      :uneven_row(line, width, expected) => "line {line}: this row has {width.with_noun("pixel", "pixels")}, but the first has {expected}"
    }
  }
}

// Reads one row from each line, with its pixels as RRGGBB between spaces. A semicolon starts a
// comment, and a line with no pixels is skipped.
pub fn parse(text: Str) -> Frame {
  claim never panics

  var cells = List<Pixel>(), width: Size = 0, height: Size = 0
  for index, line in split_lines(text) {
    pixels = parse_row(line.cut(';').0, index + 1)
    if pixels.is_empty() { continue }
    if height == 0 { width = pixels.size }
    if pixels.size != width { fail InvalidFrame.uneven_row(index + 1, pixels.size, width) }
    cells.extend(pixels)
    height += 1
  }

  if height == 0 { fail InvalidFrame.empty }
  Grid(width, height, cells)
}

// A line ends in LF, CR LF or CR. `lines` leaves a CR by itself, which would pass for a space.
fn split_lines(text: Str) -> List<Str> { text.lines().flat_map(line => line.split('\r').list()) }

fn parse_row(text: Str, line: Int) -> List<Pixel> {
  var pixels = List<Pixel>()
  for word in text.words() {
    pixels.push(parse_pixel(word) else fail InvalidFrame.bad_pixel(line, pixels.size + 1))
  }

  pixels
}

fn parse_pixel(word: Str) -> Pixel? {
  if word.size != 6 { return none }
  rgb = try word.parse_digits(16)
  Pixel { red: u8(rgb >> 16), green: u8((rgb >> 8) & 0xff), blue: u8(rgb & 0xff) }
}

// Writes in lower case, with one space between pixels and LF after every row.
pub fn format(frame: Frame) -> Text {
  var text = ""
  for y in 0..frame.height {
    for x, pixel in frame.row(y) {
      if x > 0 { text.push(' ') }
      text.add(((Int(pixel.red) << 16) | (Int(pixel.green) << 8) | Int(pixel.blue)).hex(6))
    }

    text.push('\n')
  }

  text
}
