import ./frame as frames
import ./grid_rows { rows_of }
import ./matrix as matrices

test "mid-gray becomes a checkerboard of the levels on either side" {
  gray = frames.parse("808080 808080 808080\n808080 808080 808080")
  dark = pack(Levels { red: 3, green: 3, blue: 1 })
  light = pack(Levels { red: 4, green: 4, blue: 2 })
  expect rows_of(dither(gray, matrices.parse("0 2 / 3 1")))
    == [[dark, light, dark], [light, dark, light]]
}

test "colors that the framebuffer has aren't dithered" {
  colors = frames.parse("000000 ffffff ff0000 00ff00 000055 0000aa")
  expect rows_of(dither(colors, matrices.parse(each("0", "0 2 3 1", "3 1 0 2"))))
    == [[0x00, 0xff, 0xe0, 0x1c, 0x01, 0x02]]
}

test "a 1×1 matrix rounds to the nearest level" {
  intensity = u8(each(0..256))
  channel = each(Channel.all)
  nearest = (F64(intensity) / 255 * F64(channel.top)).round()
  expect F64(quantize(intensity, channel, 0, 1)) == nearest
}

test "a flat field keeps its average at every intensity" {
  matrix = matrices.parse(each("0", "0 2 3 1", "6 8 4 / 1 0 3 / 5 2 7"))
  channel = each(Channel.all)
  for intensity in 0..256 {
    row = "{intensity.hex(2).repeat(3)} ".repeat(12)
    bytes = dither(frames.parse("{row}\n".repeat(6)), matrix).cells
    average = F64(bytes.sum(byte => unpack(byte).level(channel))) / 72
    drift = average - F64(intensity * channel.top) / 255
    expect drift.abs() < 0.5 / F64(matrix.entries.size)
  }
}
