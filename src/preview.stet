// A dithered frame beside its input, and the error between them.
import ./dither { dither, is_right_level, one_level }
import ./frame { Frame }
import ./grid { Area, Grid }
import ./matrix { Matrix }
import ./pixel { Channel, Pixel, unpack }
import ./rgb { Rgb }

// A pixel that went in, and the framebuffer's byte that came out.
pub data Sample { input: Pixel, byte: u8 }

pub fn Sample.color(self) -> Rgb { Rgb.of_levels(unpack(@byte)) }

// A channel's error is positive if it came out too bright.
pub fn Sample.error(self) -> Rgb { @color() - Rgb.of_pixel(@input) }

pub type Preview { pub readonly area: Area, pub readonly samples: Grid<Sample> }

// Dithers the whole frame and then crops it, so that a crop never shifts the pattern.
pub fn Preview.new(frame: Frame, matrix: Matrix, area: Area) -> Preview {
  require frame.contains(area)
  claim result.area == area
  claim result.samples.width == area.width and result.samples.height == area.height
  claim every y in 0..area.height, x in 0..area.width {
    result.samples.at(x, y).input == frame.at(area.x + x, area.y + y)
      and result.samples.at(x, y).byte == dither(frame, matrix).at(area.x + x, area.y + y)
  }

  claim every y in 0..area.height, x in 0..area.width, channel: Channel {
    input = result.samples.at(x, y).input.intensity(channel)
    level = unpack(result.samples.at(x, y).byte).level(channel)
    is_right_level(level, input, channel, matrix, area.x + x, area.y + y)
  }

  bytes = dither(frame, matrix)
  prove every y in 0..area.height, x in 0..area.width, channel: Channel {
    input = frame.at(area.x + x, area.y + y).intensity(channel)
    level = unpack(bytes.at(area.x + x, area.y + y)).level(channel)
    is_right_level(level, input, channel, matrix, area.x + x, area.y + y)
  } by {
    one_level(frame, matrix, area.x + x, area.y + y, channel)
  }

  samples = Grid.filled_by(area.width, area.height, (x, y) => Sample {
    input: frame.at(area.x + x, area.y + y),
    byte: bytes.at(area.x + x, area.y + y),
  })

  Preview { area, samples }
}

// `mean` and `worst` ignore the error's sign. `bias` is the mean with its sign, which is how far
// the picture's average has moved.
pub data Errors { mean: Rgb, worst: Rgb, bias: Rgb }

pub fn Preview.errors(self) -> Errors {
  var total = Rgb {}, absolute_total = Rgb {}, worst = Rgb {}
  for sample in @samples.cells {
    error = sample.error()
    total += error
    absolute_total += error.abs()
    worst = worst.max(error.abs())
  }

  count = F64(@samples.cells.size)
  Errors { mean: absolute_total / count, worst, bias: total / count }
}
