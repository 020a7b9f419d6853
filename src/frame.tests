test "comments, blank lines, capitals, CR LF and a byte order mark are allowed" {
  frame = parse("\u{feff}; a title\r\n\r\nff8000\t0000FF ; the top row\r\n010203 aBcDeF")
  expect frame.width == 2
  expect frame.rows == [
    [Pixel { red: 255, green: 128, blue: 0 }, Pixel { red: 0, green: 0, blue: 255 }],
    [Pixel { red: 1, green: 2, blue: 3 }, Pixel { red: 0xab, green: 0xcd, blue: 0xef }],
  ]
}

test "a carriage return by itself ends a row, and a comment" {
  expected = parse("ff0000 00ff00\n0000ff ffffff\n")
  comment = each("", " ; the top row")
  expect parse("ff0000 00ff00{comment}\r0000ff ffffff\r").rows == expected.rows
}

test "a bad pixel is reported by its place in the file" {
  word = each("fff", "#ff0000", "#ff000", "ff00000", "ff00gg", "+fffff", "-00001", "0x00ff", "ééé")
  expect parse("; title\n000000 {word}") fails :bad_pixel(2, 2)
}

test "a frame is a rectangle with at least one pixel" {
  expect parse(each("", "\n \n", "; only a comment")) fails :empty
  expect parse("000000 000000\n\n000000") fails :uneven_row(3, 1, 2)
  expect parse("000000\n000000 000000") fails :uneven_row(2, 2, 1)
}

fn hex(pixel: Pixel) -> Text {
  "{Int(pixel.red).hex(2)}{Int(pixel.green).hex(2)}{Int(pixel.blue).hex(2)}"
}

test "what's written in the format reads back" (first: [Pixel; 3], others: List<[Pixel; 3]>) {
  var rows = others.map(row => copy row[..])
  rows.insert(0, copy first[..])
  expect parse(rows.map(row => row.map(hex).join(" ")).join("\n")).rows == rows
}

test "damaged text is read or refused" (text: Text) {
  _ = parse("000000 {text}") catch _ {}
}
