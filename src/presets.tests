import ./dither { dither }
import ./frame as frames
import ./grid_rows { rows_of }
import ./pixel { unpack }

test "each preset is valid, and the size that its description gives" {
  preset = each(Preset.all)
  side = preset.matrix().side
  expect preset.description.starts_with("{side}×{side}")
}

test "each Bayer matrix is four interleaved copies of the one before" {
  (small, large) = each((Preset.bayer2, Preset.bayer4), (Preset.bayer4, Preset.bayer8))
  half = small.matrix().side
  for y in 0..2 * half {
    for x in 0..2 * half {
      quadrant = Preset.bayer2.matrix().entry_at(x / half, y / half)
      expect large.matrix().entry_at(x, y) == 4 * small.matrix().entry_at(x, y) + quadrant
    }
  }
}

// Dithers a flat field of two tiles by two, whose blue is `lit` sixteenths of the way up its first
// step. Returns its rows, with # for a pixel that lights up.
fn pattern(preset: Preset, lit: Int) -> List<Text> {
  line = "0000{((85 * lit + 8) / 16).hex(2)} ".repeat(8)
  bytes = dither(frames.parse("{line}\n".repeat(8)), preset.matrix())
  rows_of(bytes)
    .map(row => row.map(byte => if unpack(byte).blue == 1 { "#" } else { "." }).join(""))
}

test "a flat field looks like its preset's name" {
  expect pattern(:bayer2, 8)[..4] == [".#.#.#.#", "#.#.#.#.", ".#.#.#.#", "#.#.#.#."]
  expect pattern(:dots, 12)[..4] == ["########", "#..##..#", "#..##..#", "########"]
  expect pattern(:dots, 4)[..4] == ["#..##..#", "........", "........", "#..##..#"]
  expect pattern(:lines, 8)[..4] == ["........", "########", "........", "########"]
}

// Counts the patches of a mark in one tile. Pixels join at their sides, across the tile's edges
// too.
fn patch_count(rows: [Text], mark: u8) -> Int {
  var seen = Set<(Int, Int)>(), count = 0
  for start in 0..16 {
    var waiting: List<(Int, Int)> = [(start % 4, start / 4)]
    earlier = seen.size
    while waiting.pop() is some((x, y)) {
      if rows[y][x] != mark or seen.has((x, y)) { continue }
      seen.add((x, y))
      waiting.extend([((x + 1) % 4, y), ((x + 3) % 4, y), (x, (y + 1) % 4), (x, (y + 3) % 4)])
    }

    if seen.size > earlier { count += 1 }
  }

  count
}

test "at every shade, dots has one dark patch and one light patch in each tile" {
  rows = pattern(:dots, each(1..16))
  expect patch_count(rows, '.') == 1 and patch_count(rows, '#') == 1
  expect patch_count(pattern(:bayer4, 8), '#') == 8
}

test "the dark dot is round: it grows outward from the middle of its tile" {
  matrix = Preset.dots.matrix()
  by_entry = List.filled_by(16, at => at).sorted_by(at => matrix.entries[at])
  expect by_entry.map(at => (2 * (at % 4) - 3).pow(2) + (2 * (at / 4) - 3).pow(2)).is_sorted()
}

test "at every shade, lines fills one whole row before it starts the next" {
  lit = each(0..=16)
  counts = pattern(:lines, lit)[..4].map(row => row[..4].count("#"))
  expect counts.sum() == lit
  expect counts.count(count => count == 4) == lit / 4
  expect counts.count(count => 0 < count < 4) <= 1
}
