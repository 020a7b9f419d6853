// Writes PNGs for the tests, valid or not. It shares no code with src/png.stet.
import crc
import gzip

pub fn chunk(kind: Str, body: [u8]) -> List<u8> {
  checked = concat([kind, body])
  concat([u32(body.size).be_bytes(), checked, crc.crc32(0, checked).be_bytes()])
}

pub fn header(width: u32, height: u32, depth: u8, code: u8, methods: [u8] = [0, 0, 0]) -> List<u8> {
  chunk("IHDR", concat([width.be_bytes(), height.be_bytes(), [depth, code], methods]))
}

pub fn compressed(stored: [u8]) -> List<u8> { gzip.compress(stored, :zlib) }

pub fn pixel_data(stored: [u8]) -> List<u8> { chunk("IDAT", compressed(stored)) }

// Puts the signature before the chunks, and IEND after them.
pub fn file(chunks: [List<u8>]) -> List<u8> {
  signature: [u8; 8] = [137, 80, 78, 71, 13, 10, 26, 10]
  concat([signature, chunks.flat_map(bytes => bytes), chunk("IEND", [])])
}

// Packs a row's samples into bytes. The spare bits at the end are ones, which a reader must ignore.
pub fn packed(samples: [Int], depth: Int) -> List<u8> {
  var bits = samples.map(sample => sample.to_radix(2, depth)).join("")
  while bits.size % 8 != 0 { bits += "1" }
  bits.bytes.chunks(8).map(byte => u8(byte.parse_digits(2) else panic("not binary")))
}

// Filters each row as the standard words it. `step` is how many bytes back the pixel before is.
pub fn filtered(rows: [List<u8>], filters: [Int], step: Int) -> List<u8> {
  var stored = List<u8>(), prior = List.filled(rows[0].size, u8(0))
  for y, row in rows {
    stored.push(u8(filters[y]))
    for x, byte in row {
      a = Int(row.get(x - step) else 0)
      b = Int(prior[x])
      c = Int(prior.get(x - step) else 0)
      paeth = [a, b, c].sorted_by(near => (a + b - c - near).abs())[0]
      stored.push(u8((Int(byte) - [0, a, b, (a + b) / 2, paeth][filters[y]]).floor_mod(256)))
    }

    prior = row
  }

  stored
}
