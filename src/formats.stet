// The formats that a dithered picture is saved in.
import ./frame as frames { Frame }
import ./pixel { Channel, Pixel, unpack }
import ./png
import ./preview { Preview }

// Each is named for a file's ending.
pub type Format = bin | png | hex

pub fn Format.of_file(name: Str) -> Format? {
  Format.from_name((try name.cut_last('.').1).lower_ascii())
}

pub fn Format.encode(self, preview: Preview) -> List<u8> {
  match self {
    :bin => preview.samples.cells.map(sample => sample.byte)
    :png => png.encode(colors(preview))
    :hex => frames.format(colors(preview)).into_bytes()
  }
}

fn colors(preview: Preview) -> Frame { preview.samples.map(sample => color(sample.byte)) }

fn color(byte: u8) -> Pixel {
  levels = unpack(byte)
  Pixel {
    red: intensity(levels.red, :red),
    green: intensity(levels.green, :green),
    blue: intensity(levels.blue, :blue),
  }
}

// 255 × level / top, rounded.
fn intensity(level: Int, channel: Channel) -> u8 {
  require 0 <= level <= channel.top

  u8((255 * level + channel.top / 2) / channel.top)
}

expect List.filled_by(8, level => intensity(level, :red)) == [0, 36, 73, 109, 146, 182, 219, 255]
expect List.filled_by(4, level => intensity(level, :blue)) == [0, 85, 170, 255]
