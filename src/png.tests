import random
import ./frame as frames
import ./grid_rows { rows_of }
import ./png_writer as writer { chunk, header, pixel_data }

// Returns the rows of the PNG with these chunks.
fn loaded(chunks: [List<u8>]) -> List<List<Pixel>> { rows_of(decode(writer.file(chunks))) }

fn hex_rows(hex: Str) -> List<List<Pixel>> { rows_of(frames.parse(hex)) }

test "gray of fewer bits is scaled so that its top value is 255" {
  expect loaded([header(2, 1, 1, 0), pixel_data([0, 0b01_000000])]) == hex_rows("000000 ffffff")
  expect loaded([header(2, 1, 2, 0), pixel_data([0, 0b01_11_0000])]) == hex_rows("555555 ffffff")
  expect loaded([header(2, 1, 4, 0), pixel_data([0, 0x7f])]) == hex_rows("777777 ffffff")
}

test "ff8000 at alpha 128 is 804000" {
  expect loaded([header(1, 1, 8, 6), pixel_data([0, 0xff, 0x80, 0, 128])]) == hex_rows("804000")
  indexed = [header(2, 1, 8, 3), chunk("PLTE", [0xff, 0x80, 0, 1, 2, 3]), chunk("tRNS", [128])]
  expect loaded(indexed + [pixel_data([0, 0, 1])]) == hex_rows("804000 010203")
}

test "a transparent gray is matched before it's scaled, by its low bits" {
  clear = each(chunk("tRNS", [0, 1]), chunk("tRNS", [0xff, 0xfd]))
  expect loaded([header(2, 1, 2, 0), clear, pixel_data([0, 0b01_10_0000])])
    == hex_rows("000000 aaaaaa")
}

test "a transparent color has to match in every channel" {
  clear = chunk("tRNS", [0, 1, 0, 2, 0, 3])
  expect loaded([header(4, 1, 8, 2), clear, pixel_data([0, 1, 2, 3, 9, 2, 3, 1, 9, 3, 1, 2, 9])])
    == hex_rows("000000 090203 010903 010209")
}

test "a gamma, a profile, a comment and bytes after the end are ignored" {
  extra = chunk(each("gAMA", "iCCP", "sRGB", "sBIT", "bKGD", "tEXt", "prVt"), [0, 0, 0xb1, 0x8f])
  file = writer.file([header(1, 1, 8, 2), extra, pixel_data([0, 1, 128, 254]), extra])
  expect decode(concat([file, each("", "\n")])) == frames.parse("0180fe")
}

table Form   | code: u8 | depth: u8 | samples: Int {
  gray1      | 0        | 1         | 1
  gray2      | 0        | 2         | 1
  gray4      | 0        | 4         | 1
  gray8      | 0        | 8         | 1
  rgb        | 2        | 8         | 3
  indexed1   | 3        | 1         | 1
  indexed2   | 3        | 2         | 1
  indexed4   | 3        | 4         | 1
  indexed8   | 3        | 8         | 1
  gray_alpha | 4        | 8         | 2
  rgb_alpha  | 6        | 8         | 4
}

type Extent = Int where 1 <= it <= 11

// A picture's samples, pixel by pixel. `clear` is the samples of a gray or a color that's
// transparent.
data Painting {
  form: Form,
  rows: List<List<List<Int>>>,
  palette: List<List<Int>> = [],
  alphas: List<Int> = [],
  clear: List<Int>? = none,
}

// With few values, a filter's neighbors tie.
fn paint(form: Form, width: Extent, height: Extent, edit rng: random.Rng) -> Painting {
  values = min(1 << form.depth, [4, 256][rng.below(2)])
  rows = List.filled_by(height, _ => {
    List.filled_by(width, _ => List.filled_by(form.samples, _ => rng.below(values)))
  })

  var painting = Painting { form, rows }
  if form.code is 2 | 3 | 6 {
    // For RGB, a palette is only a suggestion.
    painting.palette = List.filled_by(values, _ => List.filled_by(3, _ => rng.below(256)))
  }

  if rng.below(3) > 0 {
    if form.code == 3 {
      painting.alphas = List.filled_by(rng.below(values + 1), _ => rng.below(256))
    }

    if form.code is 0 | 2 { painting.clear = rows[rng.below(height)][rng.below(width)] }
  }

  painting
}

fn chunk_unless_empty(kind: Str, values: [Int]) -> List<u8> {
  if values.is_empty() { [] } else { chunk(kind, values.map(value => u8(value))) }
}

// Each row gets any filter, and the pixel data is split anywhere.
fn Painting.chunks(self, edit rng: random.Rng) -> List<List<u8>> {
  rows = @rows.map(row => writer.packed(row.flat_map(samples => samples), @form.depth))
  filters = rows.map(_ => rng.below(5))
  data = writer.compressed(writer.filtered(rows, filters, @form.samples))
  cut = rng.below(data.size + 1)
  [
    header(u32(@rows[0].size), u32(@rows.size), @form.depth, @form.code),
    chunk_unless_empty("PLTE", @palette.flat_map(color => color)),
    chunk_unless_empty(
      "tRNS",
      if @clear is some(clear) { clear.flat_map(sample => [0, sample]) } else { @alphas },
    ),
    chunk("IDAT", data[..cut]),
    chunk("IDAT", data[cut..]),
  ]
}

// The pixel's color laid over black, worked out in floating point.
fn Painting.expected(self, samples: [Int]) -> Pixel {
  color = match @form.code {
    0 | 4 => List.filled(3, samples[0])
    3 => @palette[samples[0]]
    else => copy samples[..3]
  }

  alpha = match @form.code {
    3 => @alphas.get(samples[0]) else 255
    4 | 6 => samples[samples.size - 1]
    else => if @clear is some(clear) and clear == samples { 0 } else { 255 }
  }

  top = if @form.code == 0 { F64((1 << @form.depth) - 1) } else { 255.0 }
  bytes = color.map(
    value => u8((F64(value) / top * F64(alpha)).round().to_int() else panic("not a number"))
  )
  Pixel { red: bytes[0], green: bytes[1], blue: bytes[2] }
}

test "any picture loads as its pixels, in every form" (width: Extent, height: Extent, seed: u64) {
  var rng = random.new(seed)
  for form in Form.all {
    painting = paint(form, width, height, edit rng)
    expect loaded(painting.chunks(edit rng))
      == painting.rows.map(row => row.map(samples => painting.expected(samples)))
  }
}

test "a 16-bit or an interlaced PNG is refused as that" {
  code: u8 = each(0, 2, 4, 6)
  expect loaded([header(1, 1, 16, code), pixel_data([0, 0, 0])]) fails RefusedPng.sixteen_bit
  expect loaded([header(1, 1, 8, code, [0, 0, 1]), pixel_data([0, 0])]) fails RefusedPng.interlaced
}

test "a PNG with too many pixels is refused by its header" {
  (width, height): (u32, u32) =
    each((4097, 4096), (16_777_217, 1), (1, 16_777_217), (65536, 65536), (0xffff_ffff, 0xffff_ffff))
  expect loaded([header(width, height, 8, 2), pixel_data([0])]) fails RefusedPng.too_large(
    width, height,
  )
}

test "a PNG at the limit gets past its header" {
  (width, height): (u32, u32) = each((4096, 4096), (16_777_216, 1), (1, 16_777_216))
  expect loaded([header(width, height, 1, 0), pixel_data([0])]) fails :damaged(:too_little_data)
}

fn damage_in(chunks: [List<u8>]) -> Damage? {
  _ = loaded(chunks) catch :damaged(damage) { return damage }
  none
}

test "a header that the standard doesn't allow is damage" {
  invalid = each(
    header(0, 1, 8, 0),
    header(1, 0, 8, 0),
    header(1, 1, 0, 0),
    header(1, 1, 3, 0),
    header(1, 1, 4, 2),
    header(1, 1, 4, 4),
    header(1, 1, 8, 1),
    header(1, 1, 8, 0, [1, 0, 0]),
    header(1, 1, 8, 0, [0, 1, 0]),
    header(1, 1, 8, 0, [0, 0, 2]),
    header(1, 1, 8, 0, [0, 0]),
    chunk("tEXt", "a"),
  )
  expect damage_in([invalid, pixel_data([0, 0])]) == :bad_header
}

test "pixel data has to be whole, and just what the header calls for" {
  one = header(1, 1, 8, 0)
  data = writer.compressed([0, 7])
  expect damage_in([one, chunk("IDAT", data)]) is none
  expect damage_in([one]) == :too_little_data
  expect damage_in([one, pixel_data([0])]) == :too_little_data
  expect damage_in([one, chunk("IDAT", data[..data.size - 1])]) == :too_little_data
  expect damage_in([one, pixel_data([0, 7, 0])]) == :too_much_data
  expect damage_in([one, chunk("IDAT", data), chunk("IDAT", data)]) == :too_much_data
  expect damage_in([one, chunk("IDAT", data[..data.size - 1] + [0xff])]) == :bad_checksum
  expect damage_in([one, chunk("IDAT", "not compressed")]) == :bad_compression
  expect damage_in([one, pixel_data([5, 7])]) == :bad_filter
}

test "a chunk that's needed has to be known, and in its place" {
  (one, data) = (header(1, 1, 8, 0), pixel_data([0, 7]))
  expect damage_in([one, one, data]) == :bad_chunks
  expect damage_in([one, chunk("NEWS", []), data]) == :bad_chunks
  expect damage_in([one, chunk("IDAT", []), chunk("tEXt", "a"), data]) == :bad_chunks
}

test "an indexed picture needs a palette, with an entry for each index" {
  (one, data) = (header(1, 1, 8, 3), pixel_data([0, 1]))
  expect damage_in([one, chunk("PLTE", "rgbRGB"), data]) is none
  expect damage_in([one, chunk("PLTE", "rgb"), data]) == :bad_index
  expect damage_in([one, data]) == :bad_palette
  expect damage_in([one, chunk("PLTE", "a".repeat(each(0, 7, 3 * 257))), data]) == :bad_palette
}

test "transparency has to fit the color type" {
  (code, size): (u8, Int) = each((0, 1), (0, 6), (2, 2), (3, 3), (4, 2), (6, 6))
  chunks = [header(1, 1, 8, code), chunk("PLTE", "rgbRGB"), chunk("tRNS", "a".repeat(size))]
  expect damage_in(chunks) == :bad_transparency
}

test "a palette and its transparency come once, before the pixels" {
  (one, data) = (header(1, 1, 8, 3), pixel_data([0, 0]))
  (palette, alphas) = (chunk("PLTE", "rgb"), chunk("tRNS", [9]))
  expect damage_in([one, palette, palette, data]) == :bad_chunks
  expect damage_in([one, data, palette]) == :bad_chunks
  expect damage_in([one, palette, alphas, alphas, data]) == :bad_chunks
  expect damage_in([one, palette, data, alphas]) == :bad_chunks
}

test "a file that's cut anywhere, or has any bit flipped, is refused as damaged" {
  file = writer.file([header(2, 1, 8, 0), chunk("tEXt", "a"), pixel_data([0, 7, 9])])
  for at in signature.size..file.size {
    expect decode(file[..at]) fails :damaged(:cut_short)
    for bit in 0..8 {
      var flipped = copy file
      flipped[at] ^= 1 << bit
      expect decode(flipped) fails :damaged(:cut_short | :bad_checksum)
    }
  }
}

test "a saved PNG is plain RGB, as the tests' own writer makes it" {
  expect encode(frames.parse("ff8000 010203\n000000 ffffff")) == writer.file([
    header(2, 2, 8, 2),
    pixel_data([0, 0xff, 0x80, 0, 1, 2, 3, 0, 0, 0, 0, 0xff, 0xff, 0xff]),
  ])
}

test "what's saved as a PNG loads again" (width: Extent, height: Extent, seed: u64) {
  var rng = random.new(seed)
  frame = Grid.filled_by(width, height, (_, _) => {
    Pixel { red: u8(rng.below(256)), green: u8(rng.below(256)), blue: u8(rng.below(256)) }
  })

  expect decode(encode(frame)) == frame
}
