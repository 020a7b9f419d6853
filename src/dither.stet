// Ordered dithering onto the 3-3-2 framebuffer. The arithmetic is all in integers, so it's exact.
import ./frame { Frame }
import ./grid { Grid }
import ./matrix { Matrix }
import ./pixel { Channel, Levels, Pixel, pack, unpack }

// Returns the level for one channel of a pixel, under a matrix entry that is one of `count`.
fn quantize(intensity: u8, channel: Channel, entry: Int, count: Size) -> Int {
  require 0 <= entry < count
  claim result == exact_level(intensity, channel, entry, count)
  claim 0 <= result <= channel.top
  claim is_within_a_step(result, intensity, channel)

  position = Int(intensity) * channel.top  // In 255ths of a step.
  below = position / 255
  reaches_next = 2 * count * (position % 255) + 255 * (2 * entry + 1) >= 2 * count * 255
  if reaches_next { below + 1 } else { below }
}

// The intensity in steps, plus the threshold, rounded down:
// ⌊intensity × top / 255 + (entry + ½) / count⌋.
pub spec fn exact_level(intensity: u8, channel: Channel, entry: Int, count: Int) -> Int {
  if count <= 0 { return 0 }
  (2 * count * intensity * channel.top + 255 * (2 * entry + 1)) / (2 * count * 255)
}

// Compares level / top with intensity / 255. It's strict, so an intensity that is exactly a level,
// such as black or white, has to stay there.
spec fn is_within_a_step(level: Int, intensity: u8, channel: Channel) -> Bool {
  -255 < 255 * level - intensity * channel.top < 255
}

// The entry that lies over a pixel, with the matrix tiled from the frame's top left corner. It's
// kept apart from `Matrix.entry_at`, which the claims check against it.
spec fn tiled_entry(matrix: Matrix, x: Int, y: Int) -> Int {
  matrix.entries[y % matrix.side * matrix.side + x % matrix.side]
}

// True if `level` is the exact level for an intensity at this place in the whole frame, and is
// within a step of it.
pub spec fn is_right_level(
  level: Int,
  intensity: u8,
  channel: Channel,
  matrix: Matrix,
  x: Int,
  y: Int,
) -> Bool {
  level == exact_level(intensity, channel, tiled_entry(matrix, x, y), matrix.entries.size)
    and is_within_a_step(level, intensity, channel)
}

fn dither_pixel(pixel: Pixel, entry: Int, count: Size) -> u8 {
  require 0 <= entry < count
  claim every channel: Channel {
    unpack(result).level(channel) == exact_level(pixel.intensity(channel), channel, entry, count)
      and is_within_a_step(unpack(result).level(channel), pixel.intensity(channel), channel)
  }

  pack(Levels {
    red: quantize(pixel.red, :red, entry, count),
    green: quantize(pixel.green, :green, entry, count),
    blue: quantize(pixel.blue, :blue, entry, count),
  })
}

// Returns the framebuffer, with a packed byte for each pixel.
pub fn dither(frame: Frame, matrix: Matrix) -> Grid<u8> {
  claim never panics
  claim result.width == frame.width and result.height == frame.height
  claim every y in 0..frame.height, x in 0..frame.width, channel: Channel {
    level = unpack(result.at(x, y)).level(channel)
    is_right_level(level, frame.at(x, y).intensity(channel), channel, matrix, x, y)
  }

  Grid.filled_by(frame.width, frame.height, (x, y) => {
    dither_pixel(frame.at(x, y), matrix.entry_at(x, y), matrix.entries.size)
  })
}

// What `dither` claims, for one pixel, so that a proof needn't search for that pixel's place.
pub proof fn one_level(frame: Frame, matrix: Matrix, x: Int, y: Int, channel: Channel) {
  require 0 <= x < frame.width, 0 <= y < frame.height

  spec level = unpack(dither(frame, matrix).at(x, y)).level(channel)
  claim is_right_level(level, frame.at(x, y).intensity(channel), channel, matrix, x, y)
}
