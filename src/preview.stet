// A dithered frame beside its input, and the error between them.
import ./dither { dither }
import ./frame { Area, Frame }
import ./matrix { Matrix }
import ./pixel { Pixel, unpack }
import ./rgb { Rgb }

// A pixel that went in, and the framebuffer's byte that came out.
pub data Sample { input: Pixel, byte: u8 }

pub fn Sample.color(self) -> Rgb { Rgb.of_levels(unpack(@byte)) }

// A channel's error is positive if it came out too bright.
pub fn Sample.error(self) -> Rgb { @color() - Rgb.of_pixel(@input) }

pub type Preview { pub readonly area: Area, pub readonly rows: List<List<Sample>> }

// Dithers the whole frame and then crops it, so that a crop never shifts the pattern.
pub fn Preview.new(frame: Frame, matrix: Matrix, area: Area) -> Preview {
  require frame.contains(area)
  claim result.area == area
  claim result.rows.size == area.height
  claim every row in result.rows { row.size == area.width }
  claim every y in 0..area.height, x in 0..area.width {
    result.rows[y][x].input == frame.rows[area.y + y][area.x + x]
      and result.rows[y][x].byte == dither(frame, matrix)[area.y + y][area.x + x]
  }

  bytes = dither(frame, matrix)
  rows = List.filled_by(area.height, y => {
    List.filled_by(area.width, x => Sample {
      input: frame.rows[area.y + y][area.x + x],
      byte: bytes[area.y + y][area.x + x],
    })
  })

  Preview { area, rows }
}

// `mean` and `worst` ignore the error's sign. `bias` is the mean with its sign, which is how far
// the picture's average has moved.
pub data Errors { mean: Rgb, worst: Rgb, bias: Rgb }

pub fn Preview.errors(self) -> Errors {
  var total = Rgb {}, absolute_total = Rgb {}, worst = Rgb {}
  for row in @rows {
    for sample in row {
      error = sample.error()
      total += error
      absolute_total += error.abs()
      worst = worst.max(error.abs())
    }
  }

  count = F64(@rows.sum(row => row.size))
  Errors { mean: absolute_total / count, worst, bias: total / count }
}
