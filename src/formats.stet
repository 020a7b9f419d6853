// The formats that a dithered picture is saved in.
import ./dither { exact_level }
import ./frame as frames { Frame }
import ./pixel { Channel, Pixel, unpack }
import ./png
import ./preview { Preview }

// Each is named for a file's ending.
pub type Format = bin | png | hex

pub fn Format.encode(self, preview: Preview) -> List<u8> {
  claim if self is :bin {
    succeeds and result == preview.samples.cells.map(sample => sample.byte)
  }

  claim before png.encode(frame) { shows(frame, preview) }
  claim before frames.format(frame) { shows(frame, preview) }

  match self {
    :bin => preview.samples.cells.map(sample => sample.byte)
    :png => png.encode(colors(preview))
    :hex => frames.format(colors(preview)).into_bytes()
  }
}

// True if each pixel is the nearest color to the handheld's, and `nearest`, whose one entry is 0,
// takes it back to the levels that it came from.
spec fn shows(frame: Frame, preview: Preview) -> Bool {
  frame.width == preview.samples.width
    and frame.height == preview.samples.height
    and frame.cells.size == preview.samples.cells.size
    and every at, sample in preview.samples.cells { is_color_of(frame.cells[at], sample.byte) }
}

spec fn is_color_of(pixel: Pixel, byte: u8) -> Bool {
  every channel: Channel {
    level = unpack(byte).level(channel)
    -channel.top < 2 * (pixel.intensity(channel) * channel.top - 255 * level) < channel.top
      and exact_level(pixel.intensity(channel), channel, 0, 1) == level
  }
}

fn colors(preview: Preview) -> Frame {
  claim shows(result, preview)

  preview.samples.map(sample => color(sample.byte))
}

fn color(byte: u8) -> Pixel {
  claim is_color_of(result, byte)

  levels = unpack(byte)
  Pixel {
    red: intensity(levels.red, :red),
    green: intensity(levels.green, :green),
    blue: intensity(levels.blue, :blue),
  }
}

// 255 × level / top, rounded.
fn intensity(level: Int, channel: Channel) -> u8 {
  require 0 <= level <= channel.top

  u8((255 * level + channel.top / 2) / channel.top)
}

expect List.filled_by(8, level => intensity(level, :red)) == [0, 36, 73, 109, 146, 182, 219, 255]
expect List.filled_by(4, level => intensity(level, :blue)) == [0, 85, 170, 255]
