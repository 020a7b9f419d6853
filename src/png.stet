// Frames in the PNG format: https://www.w3.org/TR/png-3/
import crc
import cursor
import gzip
import ./frame { Frame }
import ./grid { Grid, Length }
import ./pixel { Channel, Pixel }

const signature: [u8; 8] = [0x89, 'P', 'N', 'G', '\r', '\n', 0x1a, '\n']
pub const max_pixels = 16_777_216

pub fn has_signature(file: [u8]) -> Bool { file.starts_with(signature) }

pub type RefusedPng =
  | sixteen_bit
  | interlaced
  | too_large(width: Int, height: Int)
  | damaged(Damage)

pub table Damage   | reason: Str {
  cut_short        | "the file is cut short"
  bad_checksum     | "it has a bad checksum"
  bad_header       | "its header isn't valid"
  bad_chunks       | "it has a chunk that's unknown, repeated or out of order"
  bad_compression  | "its pixel data can't be decompressed"
  too_much_data    | "it has too much pixel data"
  too_little_data  | "it has too little pixel data"
  bad_filter       | "a row has an unknown filter"
  bad_palette      | "its palette is missing or isn't valid"
  bad_index        | "an index is outside its palette"
  bad_transparency | "its transparency doesn't fit its colors"
}

pub RefusedPng is Shown {
  fn text(self) -> Text {
    match self {
      :sixteen_bit => "this PNG is 16-bit; export it at 8 bits a sample"
      :interlaced => "this PNG is interlaced; export it without interlacing"
      :too_large(width, height) =>
        "{width}×{height} is too large for a PNG, which may have {max_pixels.with_commas()} pixels"
      :damaged(damage) => "this PNG is damaged: {damage.reason}"
    }
  }
}

// `samples` is how many numbers a pixel has.
table ColorType | code: u8 | samples: Int {
  gray          | 0        | 1
  rgb           | 2        | 3
  indexed       | 3        | 1
  gray_alpha    | 4        | 2
  rgb_alpha     | 6        | 4
}

type Side = Int where 1 <= it <= max_pixels
type Depth = Int where 1 <= it <= 8

// `depth` is how many bits a sample has.
type Header { width: Side, height: Side, depth: Depth, color_type: ColorType }
  claim @width * @height <= max_pixels

fn Header.new(width: Length, height: Length, depth: Depth, color_type: ColorType) -> Header {
  if width > max_pixels / height { fail RefusedPng.too_large(width, height) }
  Header { width, height, depth, color_type }
}

fn Header.pixel_bits(self) -> Int { @depth * @color_type.samples }

// A stored row is a byte that names its filter, and then its samples, padded to a whole byte.
fn Header.row_size(self) -> Int {
  claim result <= 5 * @width

  1 + (@width * @pixel_bits()).ceil_div(8)
}

pub fn decode(file: [u8]) -> Frame {
  require has_signature(file)
  claim never panics
  claim if succeeds { result.width * result.height <= 16_777_216 }

  // A pixel has at most 4 bytes, and a row has 1 more.
  claim before gzip.decompress(_, max_output, _, _) { max_output <= 5 * 16_777_216 }

  chunks = read_chunks(file[signature.size..]) catch cursor.Error(_) {
    fail RefusedPng.damaged(:cut_short)
  }

  header = parse_header(chunks.header)
  colors = read_colors(header, chunks)
  var stored = decompress(chunks.pixel_data, header.height * header.row_size())
  unfilter(edit stored, header)
  Grid.filled_by(header.width, header.height, (x, y) => {
    row = stored[y * header.row_size() + 1..(y + 1) * header.row_size()]
    colors.pixel_at(row, x, header.depth)
  })
}

// The contents of the chunks that decide the pixels.
data Chunks {
  header: [u8],
  palette: [u8]? = none,
  transparency: [u8]? = none,
  pixel_data: List<u8> = [],
}

fn read_chunks(bytes: [u8]) -> Chunks {
  var input = cursor.new(bytes)
  ("IHDR", header) = read_chunk(edit input) else fail RefusedPng.damaged(:bad_header)

  var chunks = Chunks { header }, has_begun_pixels = false, has_ended_pixels = false
  loop {
    (kind, body) = read_chunk(edit input)
    match kind {
      "IEND" => return chunks
      "PLTE" if chunks.palette is none and not has_begun_pixels => chunks.palette = body
      "tRNS" => {
        if chunks.transparency is not none or has_begun_pixels {
          fail RefusedPng.damaged(:bad_chunks)
        }

        chunks.transparency = body
      }
      "IDAT" if not has_ended_pixels => {
        chunks.pixel_data.extend(body)
        has_begun_pixels = true
      }
      // A small first letter marks a chunk that a reader may skip, such as a color profile.
      _ if kind[0] is 'a'..='z' => has_ended_pixels = has_begun_pixels
      else => fail RefusedPng.damaged(:bad_chunks)
    }
  }
}

// Returns the next chunk's kind and its contents.
fn read_chunk(edit input: cursor.Cursor) -> ([u8], [u8]) {
  size = input.be32()
  checked = input.bytes(4 + Int(size))
  if input.be32() != crc.crc32(0, checked) { fail RefusedPng.damaged(:bad_checksum) }
  (checked[..4], checked[4..])
}

fn parse_header(bytes: [u8]) -> Header {
  invalid = RefusedPng.damaged(:bad_header)
  if bytes.size != 13 { fail invalid }
  (width, height) = (Int(bytes.load_be32(0)), Int(bytes.load_be32(4)))

  // There's only one method of compression, and one of filtering.
  [depth, code, 0, 0, interlacing] = bytes[8..] else fail invalid
  color_type = ColorType.all.first_where(known => known.code == code) else fail invalid
  if width == 0 or height == 0 or interlacing > 1 { fail invalid }
  if depth == 16 { fail RefusedPng.sixteen_bit }
  if not (depth == 8 or (depth is 1 | 2 | 4 and color_type.samples == 1)) { fail invalid }
  if interlacing == 1 { fail RefusedPng.interlaced }
  Header(width, height, depth, color_type)
}

// This stops at the size that the header calls for, so a tiny file can't unpack without end.
fn decompress(compressed: [u8], size: Size) -> List<u8> {
  stored = gzip.decompress(compressed, max_output: size, format: :zlib) catch e {
    fail RefusedPng.damaged(match e {
      :too_big | :trailing_data => :too_much_data
      :truncated => :too_little_data
      :bad_checksum => :bad_checksum
      :corrupt | :needs_dictionary => :bad_compression
    })
  }

  if stored.size != size { fail RefusedPng.damaged(:too_little_data) }
  stored
}

// A filter predicts each byte from those of the pixels beside and above it, and what's stored is
// the difference. The cases are in the order of their codes.
type Filter = unfiltered | sub | up | average | paeth

fn Filter.predict(self, left: u8, above: u8, corner: u8) -> u8 {
  match self {
    :unfiltered => 0
    :sub => left
    :up => above
    :average => u8((Int(left) + above) / 2)
    :paeth => {
      estimate = Int(left) + above - corner
      (to_left, to_above) = ((estimate - left).abs(), (estimate - above).abs())
      nearest = min(min(to_left, to_above), (estimate - corner).abs())
      if to_left == nearest { left } else if to_above == nearest { above } else { corner }
    }
  }
}

fn unfilter(edit stored: [u8], header: Header) {
  require stored.size == header.height * header.row_size()

  (across, down) = (header.pixel_bits().ceil_div(8), header.row_size())
  for y in 0..header.height {
    start = y * down
    filter = Filter.all.get(stored[start]) else fail RefusedPng.damaged(:bad_filter)
    for at in start + 1..start + down {
      has_left = at - across > start
      stored[at] = stored[at] +% filter.predict(
        if has_left { stored[at - across] } else { 0 },
        if y > 0 { stored[at - down] } else { 0 },
        if has_left and y > 0 { stored[at - down - across] } else { 0 },
      )
    }
  }
}

// How a pixel's samples give its color. With one sample, whether it's a gray or an index, that's by
// looking it up. `clear` is an RGB picture's transparent color.
type Colors = lookup(List<Pixel>) | rgb(clear: Pixel?) | gray_alpha | rgb_alpha

fn read_colors(header: Header, chunks: Chunks) -> Colors {
  // A transparent gray or color has two bytes for each sample, of which only the low bits count.
  match (header.color_type, chunks.transparency) {
    (:gray, none) => :lookup(grays(header.depth, none))
    (:gray, some([_, clear])) => :lookup(grays(header.depth, clear & top_sample(header.depth)))
    (:rgb, none) => :rgb(none)
    (:rgb, some([_, red, _, green, _, blue])) => :rgb(Pixel { red, green, blue })
    (:indexed, alphas) => :lookup(read_palette(chunks.palette else [], alphas else []))
    (:gray_alpha, none) => :gray_alpha
    (:rgb_alpha, none) => :rgb_alpha
    else => fail RefusedPng.damaged(:bad_transparency)
  }
}

fn grays(depth: Depth, clear: u8?) -> List<Pixel> {
  top = Int(top_sample(depth))
  List.filled_by(
    top + 1,
    sample => gray(if clear == u8(sample) { 0 } else { u8(sample * 255 / top) }),
  )
}

// The entries that have no alpha are opaque.
fn read_palette(bytes: [u8], alphas: [u8]) -> List<Pixel> {
  count = bytes.size / 3
  if bytes.size % 3 != 0 or not (1 <= count <= 256) { fail RefusedPng.damaged(:bad_palette) }
  if alphas.size > count { fail RefusedPng.damaged(:bad_transparency) }
  List.filled_by(count, index => over_black(rgb_at(bytes, 3 * index), alphas.get(index) else 255))
}

fn Colors.pixel_at(self, row: [u8], x: Size, depth: Depth) -> Pixel {
  match self {
    :lookup(pixels) => pixels.get(sample_at(row, x, depth)) else fail RefusedPng.damaged(:bad_index)
    :rgb(clear) => if clear == rgb_at(row, 3 * x) { gray(0) } else { rgb_at(row, 3 * x) }
    :gray_alpha => over_black(gray(row[2 * x]), row[2 * x + 1])
    :rgb_alpha => over_black(rgb_at(row, 4 * x), row[4 * x + 3])
  }
}

fn over_black(pixel: Pixel, alpha: u8) -> Pixel {
  // Each channel is value × alpha / 255, to within a half.
  claim every channel: Channel {
    -127 <= 255 * result.intensity(channel) - pixel.intensity(channel) * alpha <= 127
  }

  Pixel {
    red: fade(pixel.red, alpha),
    green: fade(pixel.green, alpha),
    blue: fade(pixel.blue, alpha),
  }
}

fn fade(value: u8, alpha: u8) -> u8 { u8((Int(value) * alpha + 127) / 255) }

fn rgb_at(bytes: [u8], at: Size) -> Pixel {
  Pixel { red: bytes[at], green: bytes[at + 1], blue: bytes[at + 2] }
}

// Samples of fewer than 8 bits share a byte, with the first in its highest bits.
fn sample_at(row: [u8], index: Size, depth: Depth) -> u8 {
  bit = index * depth
  (row[bit / 8] <<% (bit % 8)) >> (8 - depth)
}

fn top_sample(depth: Depth) -> u8 { u8(0xff) >> (8 - depth) }

fn gray(intensity: u8) -> Pixel { Pixel { red: intensity, green: intensity, blue: intensity } }

// Writes 8-bit RGB. The rows are unfiltered, since a dither's pattern repeats but isn't smooth.
pub fn encode(frame: Frame) -> List<u8> {
  claim succeeds == (frame.width * frame.height <= 16_777_216)

  header = Header(frame.width, frame.height, 8, :rgb)
  var stored = List<u8>()
  for y in 0..frame.height {
    stored.push(u8(Int(Filter.unfiltered)))
    for pixel in frame.row(y) { stored.extend([pixel.red, pixel.green, pixel.blue]) }
  }

  var file = copy signature[..]
  put_chunk(edit file, "IHDR", header.encode())
  put_chunk(edit file, "IDAT", gzip.compress(stored, :zlib))
  put_chunk(edit file, "IEND", [])
  file
}

fn Header.encode(self) -> List<u8> {
  concat([u32(@width).be_bytes(), u32(@height).be_bytes(), [u8(@depth), @color_type.code, 0, 0, 0]])
}

fn put_chunk(edit file: List<u8>, kind: [u8], body: [u8]) {
  file.put_be32(u32(body.size))
  file.extend(kind)
  file.extend(body)
  file.put_be32(crc.crc32(crc.crc32(0, kind), body))
}
