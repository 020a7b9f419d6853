// The proof that dithering keeps the average of a flat field. Nothing here runs.
import ./dither { dither, exact_level, is_right_level, one_level }
import ./frame { Frame }
import ./grid { Grid }
import ./matrix { Matrix }
import ./pixel { Channel, unpack }

// Take a frame of `across` × `down` whole tiles, in which a channel has one intensity throughout.
// In each tile its levels add up to the ideal total, n² × intensity × top / 255, rounded to the
// nearest whole step. So the frame's average is within 1 / 2n² of a step of where it started.
pub proof fn keeps_its_average(
  frame: Frame,
  matrix: Matrix,
  channel: Channel,
  intensity: u8,
  across: Int,
  down: Int,
) {
  require frame.width == across * matrix.side, frame.height == down * matrix.side
  require every pixel in frame.cells { pixel.intensity(channel) == intensity }

  claim total_level(byte_rows(dither(frame, matrix)), channel)
    == across * down * rounded_total(intensity, channel, matrix.entries.size)

  spec tile =
    matrix.entries.map(entry => exact_level(intensity, channel, entry, matrix.entries.size))
  tile_total(matrix, channel, intensity)
  flat_levels(frame, matrix, channel, intensity)
  tiled_total(byte_rows(dither(frame, matrix)), channel, tile, matrix.side, across, down)
}

// A flat field of any size, even one that cuts through tiles, moves by less than a step on average.
pub proof fn stays_within_a_step(frame: Frame, matrix: Matrix, channel: Channel, intensity: u8) {
  require every pixel in frame.cells { pixel.intensity(channel) == intensity }

  spec count = frame.width * frame.height
  claim (
    255 * total_level(byte_rows(dither(frame, matrix)), channel) - count * intensity * channel.top
  ).abs() < 255 * count

  spec rows = byte_rows(dither(frame, matrix))
  flat_levels(frame, matrix, channel, intensity)
  spec low = intensity * channel.top - 254
  spec high = intensity * channel.top + 254
  prove every y in 0..rows.size {
    frame.width * low <= 255 * row_level(rows[y], channel) <= frame.width * high
  } by {
    scaled_sum_bounds(rows[y].map(byte => unpack(byte).level(channel)), low, high)
  }

  scaled_sum_bounds(rows.map(row => row_level(row, channel)), frame.width * low, frame.width * high)
}

proof fn flat_levels(frame: Frame, matrix: Matrix, channel: Channel, intensity: u8) {
  require every pixel in frame.cells { pixel.intensity(channel) == intensity }

  spec rows = byte_rows(dither(frame, matrix))
  claim every y in 0..frame.height, x in 0..frame.width {
    is_right_level(unpack(rows[y][x]).level(channel), intensity, channel, matrix, x, y)
  } by {
    flat_level(frame, matrix, x, y, channel, intensity)
  }
}

proof fn flat_level(frame: Frame, matrix: Matrix, x: Int, y: Int, channel: Channel, intensity: u8) {
  require 0 <= x < frame.width, 0 <= y < frame.height
  require every pixel in frame.cells { pixel.intensity(channel) == intensity }

  spec level = unpack(dither(frame, matrix).at(x, y)).level(channel)
  claim is_right_level(level, intensity, channel, matrix, x, y)

  // Any pixel gets the right level for its own intensity, and here they all have the same one.
  one_level(frame, matrix, x, y, channel)
}

proof fn scaled_sum_bounds(terms: [Int], low: Int, high: Int) {
  require every term in terms { low <= 255 * term <= high }
  claim terms.size * low <= 255 * terms.sum() <= terms.size * high

  if terms.size > 0 { scaled_sum_bounds(terms[..terms.size - 1], low, high) }
}

spec fn byte_rows(bytes: Grid<u8>) -> [List<u8>] {
  claim result.size == bytes.height and every row in result { row.size == bytes.width }
  claim every y in 0..bytes.height, x in 0..bytes.width { result[y][x] == bytes.at(x, y) }

  range_list(0, bytes.height).map(y => range_list(0, bytes.width).map(x => bytes.at(x, y)))
}

spec fn total_level(rows: [List<u8>], channel: Channel) -> Int {
  rows.sum(row => row_level(row, channel))
}

spec fn row_level(row: [u8], channel: Channel) -> Int {
  row.sum(byte => unpack(byte).level(channel))
}

// What the levels of `count` pixels would ideally add up to, rounded to the nearest whole number.
spec fn rounded_total(intensity: u8, channel: Channel, count: Int) -> Int {
  claim if count >= 0 {
    (255 * result - count * intensity * channel.top).abs() <= 127
  }

  (count * intensity * channel.top + 127) / 255
}

// One tile has each entry once, so its total doesn't depend on how they're arranged.
proof fn tile_total(matrix: Matrix, channel: Channel, intensity: u8) {
  claim matrix.entries.sum(entry => exact_level(intensity, channel, entry, matrix.entries.size))
    == rounded_total(intensity, channel, matrix.entries.size)

  spec count = matrix.entries.size
  spec total = rounded_total(intensity, channel, count)
  permutation_sum(
    matrix.entries,
    range_list(0, count),
    entry => exact_level(intensity, channel, entry, count),
  )
  prove every entry in 0..count {
    exact_level(intensity, channel, entry, count) == (total + entry) / count
  } by {
    level_is_a_share(intensity, channel, entry, count)
  }

  shares_add_up(total, count, count)
}

proof fn level_is_a_share(intensity: u8, channel: Channel, entry: Int, count: Int) {
  require 0 <= entry < count
  claim exact_level(intensity, channel, entry, count)
    == (rounded_total(intensity, channel, count) + entry) / count
}

// With `first` equal to `count`, this is Hermite's identity: the shares add up to `total`.
proof fn shares_add_up(total: Int, count: Int, first: Int) {
  require total >= 0, count >= 1, 0 <= first <= count
  claim range_list(0, first).sum(entry => (total + entry) / count)
    == first * (total / count) + max(0, first + total % count - count)

  if first > 0 { shares_add_up(total, count, first - 1) }
}

// A framebuffer that repeats a tile adds up to the tile's total for each copy.
proof fn tiled_total(
  rows: [List<u8>],
  channel: Channel,
  tile: [Int],
  side: Int,
  across: Int,
  down: Int,
) {
  require side >= 1, tile.size == side * side, rows.size == down * side
  require every row in rows { row.size == across * side }
  require every y in 0..rows.size, x in 0..across * side {
    unpack(rows[y][x]).level(channel) == tile[y % side * side + x % side]
  }

  claim total_level(rows, channel) == across * down * tile.sum()

  spec band = range_list(0, side).map(y => across * tile_row(tile, side, y).sum())
  prove every y in 0..rows.size { row_level(rows[y], channel) == band[y % side] } by {
    repeated_sum(
      rows[y].map(byte => unpack(byte).level(channel)),
      tile_row(tile, side, y % side),
      across,
    )
  }

  repeated_sum(rows.map(row => row_level(row, channel)), band, down)
  rows_add_up(tile, side, across, side)
}

spec fn tile_row(tile: [Int], side: Int, y: Int) -> [Int] {
  if 0 <= y * side <= y * side + side <= tile.size { tile[y * side..y * side + side] } else { [] }
}

proof fn rows_add_up(tile: [Int], side: Int, across: Int, first: Int) {
  require side >= 1, tile.size == side * side, 0 <= first <= side
  claim range_list(0, first).sum(y => across * tile_row(tile, side, y).sum())
    == across * tile[..first * side].sum()

  if first > 0 {
    rows_add_up(tile, side, across, first - 1)
    prove tile[..first * side] == tile[..(first - 1) * side] + tile_row(tile, side, first - 1)
  }
}

proof fn repeated_sum(terms: [Int], period: [Int], times: Int) {
  require period.size >= 1, terms.size == times * period.size
  require every at in 0..terms.size { terms[at] == period[at % period.size] }
  claim terms.sum() == times * period.sum()
  decreases terms.size

  if times > 0 {
    spec rest = terms[..(times - 1) * period.size]
    repeated_sum(rest, period, times - 1)
  }
}
