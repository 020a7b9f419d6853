import ./grid_rows { rows_of }

test "comments, blank lines, capitals, CR LF and a byte order mark are allowed" {
  frame = parse("\u{feff}; a title\r\n\r\nff8000\t0000FF ; the top row\r\n010203 aBcDeF")
  expect frame.width == 2
  expect rows_of(frame) == [
    [Pixel { red: 255, green: 128, blue: 0 }, Pixel { red: 0, green: 0, blue: 255 }],
    [Pixel { red: 1, green: 2, blue: 3 }, Pixel { red: 0xab, green: 0xcd, blue: 0xef }],
  ]
}

test "a carriage return by itself ends a row, and a comment" {
  expected = parse("ff0000 00ff00\n0000ff ffffff\n")
  comment = each("", " ; the top row")
  expect parse("ff0000 00ff00{comment}\r0000ff ffffff\r") == expected
}

test "a bad pixel is reported by its place in the file" {
  word = each("fff", "#ff0000", "#ff000", "ff00000", "ff00gg", "+fffff", "-00001", "0x00ff", "ééé")
  expect parse("; title\n000000 {word}") fails :bad_pixel(2, 2)
}

test "a frame is a rectangle with at least one pixel" {
  expect parse(each("", "\n \n", "; only a comment")) fails :empty
  expect parse("000000 000000\n\n000000") fails :uneven_row(3, 1, 2)
  expect parse("000000\n000000 000000") fails :uneven_row(2, 2, 1)
}

fn hex(pixel: Pixel) -> Text {
  "{Int(pixel.red).hex(2)}{Int(pixel.green).hex(2)}{Int(pixel.blue).hex(2)}"
}

test "what's written in the format reads back" (first: [Pixel; 3], others: List<[Pixel; 3]>) {
  var rows = others.map(row => copy row[..])
  rows.insert(0, copy first[..])
  expect rows_of(parse(rows.map(row => row.map(hex).join(" ")).join("\n"))) == rows
}

table LineEnd | text: Str {
  lf          | "\n"
  cr_lf       | "\r\n"
  cr          | "\r"
}

// What a line may have besides pixels. A comment can look like a row.
table Margin | text: Str {
  nothing    | ""
  spaces     | " \t"
  words      | " ; the sky; café"
  pixels     | ";ff0000 00ff00"
}

data Line { row: [Pixel; 2]?, has_tab: Bool, margin: Margin, end: LineEnd }

fn Line.text(self) -> Text {
  pixels = @row.map(row => row.map(hex).join(if @has_tab { "\t" } else { " " })) else ""

  // The space keeps a blank line's LF from joining the CR before it.
  "{pixels} {@margin.text}{@end.text}"
}

test "each line with pixels is one row, however the lines end" (lines: List<Line>) {
  text = lines.map(line => line.text()).join("")
  rows = lines.filter_map(line => line.row.map(row => copy row[..]))
  if rows.is_empty() {
    expect parse(text) fails :empty
  } else {
    expect rows_of(parse(text)) == rows
  }
}

test "a mistake is reported on its own line, however the lines end" (lines: List<Line>) {
  text = lines.map(line => line.text()).join("")
  expect parse("{text}000000 oops") fails InvalidFrame.bad_pixel(lines.size + 1, 2)
}

test "damaged text is read or refused" (text: Text) {
  _ = parse("000000 {text}") catch _ {}
}
