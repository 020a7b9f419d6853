// Frames, and the hex format that they're stored in.
import ./pixel { Pixel }

// A rectangle of at least one pixel, with its top row first.
pub type Frame { pub readonly width: Size, pub readonly rows: List<List<Pixel>> }
  claim @width >= 1 and @rows.size >= 1
  claim every row in @rows { row.size == @width }

pub fn Frame.new(width: Length, take rows: List<List<Pixel>>) -> Frame {
  require rows.size >= 1, rows.all(row => row.size == width)

  Frame { width, rows }
}

pub fn Frame.height(self) -> Size { @rows.size }

pub fn Frame.map(self, change: fn(Pixel) -> Pixel) -> Frame {
  Frame { width: @width, rows: @rows.map(row => row.map(change)) }
}

pub type Length = Int where it >= 1
pub type Offset = Int where it >= 0

// A part of a frame. `x` and `y` are its top left pixel, counted from 0.
pub data Area { x: Offset, y: Offset, width: Length, height: Length }

pub fn Frame.whole_area(self) -> Area {
  claim @contains(result)

  Area { x: 0, y: 0, width: @width, height: @height() }
}

pub fn Frame.contains(self, area: Area) -> Bool {
  claim result == (area.x + area.width <= @width and area.y + area.height <= @rows.size)
  claim never panics

  area.x <= @width - area.width and area.y <= @height() - area.height
}

pub type InvalidFrame =
  | empty
  | bad_pixel(line: Int, pixel: Int)
  | uneven_row(line: Int, width: Size, expected: Size)

pub InvalidFrame is Shown {
  fn text(self) -> Text {
    match self {
      :empty => "it has no pixels"
      :bad_pixel(line, pixel) => "line {line}: pixel {pixel} isn't six hex digits, such as ff8000"
      :uneven_row(line, width, expected) => "line {line}: this row has {width.with_noun("pixel", "pixels")}, but the first has {expected}"
    }
  }
}

// Reads one row from each line, with its pixels as RRGGBB between spaces. A semicolon starts a
// comment, and a line with no pixels is skipped.
pub fn parse(text: Str) -> Frame {
  claim never panics

  var rows = List<List<Pixel>>(), width: Size = 0
  for index, line in split_lines(text) {
    pixels = parse_row(line.cut(';').0, index + 1)
    if pixels.is_empty() { continue }
    if rows.is_empty() { width = pixels.size }
    if pixels.size != width { fail InvalidFrame.uneven_row(index + 1, pixels.size, width) }
    rows.push(pixels)
  }

  if rows.is_empty() { fail InvalidFrame.empty }
  Frame { width, rows }
}

// A line ends in LF, CR LF or CR. `lines` leaves a CR by itself, which would pass for a space.
fn split_lines(text: Str) -> List<Str> { text.lines().flat_map(line => line.split('\r').list()) }

fn parse_row(text: Str, line: Int) -> List<Pixel> {
  var pixels = List<Pixel>()
  for word in text.words() {
    pixels.push(parse_pixel(word) else fail InvalidFrame.bad_pixel(line, pixels.size + 1))
  }

  pixels
}

fn parse_pixel(word: Str) -> Pixel? {
  if word.size != 6 { return none }
  rgb = try word.parse_digits(16)
  Pixel { red: u8(rgb >> 16), green: u8((rgb >> 8) & 0xff), blue: u8(rgb & 0xff) }
}
