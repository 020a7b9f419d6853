// Compares all that the real main prints with a slow model in floating point, which shares no code
// with it.
import random
import extra/tui
import server/scenarios { read_file_bytes, run_command, start_command }
import ./machine { with_files }

type Side = Int where 1 <= it <= 5
type Coordinate = Int where 0 <= it < 6
type Extent = Int where 1 <= it <= 12
type Hundredths = Int where 1 <= it <= 500
type TerminalWidth = Int where 1 <= it <= 80
type Picture = List<List<[u8; 3]>>

table Band | top: F64 {
  red      | 7.0
  green    | 7.0
  blue     | 3.0
}

type Named = nearest | bayer2 | bayer4 | bayer8 | dots | lines
type Choice = named(Named) | shuffled(side: Side, seed: u64)

table Mistake  | line: Str {
  missing_file | "load missing"
  bad_file     | "load bad"
  bad_matrix   | "matrix 0 1 1 3"
  bad_gamma    | "gamma -2"
  bad_second   | "compare lines vs 1"
  bad_ending   | "save out.gif"
  no_folder    | "save missing/out.bin"
  bad_channel  | "error alpha"
}

data Window { left: Coordinate, top: Coordinate, width: Extent, height: Extent }

type Ending = bin | png | hex

// There are two files to load, named 0 and 1.
type Step =
  | load(is_second: Bool)
  | save(Ending)
  | show
  | matrix(Choice)
  | crop(Window?)
  | gamma(Hundredths)
  | compare(Choice?, Choice)
  | error(Band?)
  | mistake(Mistake)

type Steps = List<Step> where it.size <= 8

fn Choice.entries(self) -> List<Int> {
  match self {
    :named(:nearest) => bayer(1)
    :named(:bayer2) => bayer(2)
    :named(:bayer4) => bayer(4)
    :named(:bayer8) => bayer(8)
    :named(:dots) => [12, 5, 6, 13, 4, 0, 1, 7, 11, 3, 2, 8, 15, 10, 9, 14]
    :named(:lines) => [0, 2, 1, 3, 8, 10, 9, 11, 4, 6, 5, 7, 12, 14, 13, 15]
    :shuffled(side, seed) => {
      var entries = List.filled_by(side * side, entry => entry), rng = random.new(seed)
      rng.shuffle(edit entries)
      entries
    }
  }
}

// A Bayer entry interleaves the bits of x xor y with those of y, lowest first.
fn bayer(side: Int) -> List<Int> {
  List.filled_by(side * side, at => {
    var x = at % side, y = at / side, entry = 0, bit = 1
    while bit < side {
      entry = 4 * entry + 2 * ((x / bit + y / bit) % 2) + y / bit % 2
      bit *= 2
    }

    entry
  })
}

fn Choice.typed(self) -> Text {
  if self is :named(named) { return named.name }
  @entries().map(entry => "{entry}").join(" ")
}

fn Choice.title(self) -> Text {
  match self {
    :named(named) => named.name
    :shuffled(side, _) => "custom {side}×{side}"
  }
}

fn Step.typed(self) -> Text {
  match self {
    :load(is_second) => "load {Int(is_second)}"
    :save(ending) => "save out.{ending.name}"
    :show => "show"
    :matrix(choice) => "matrix {choice.typed()}"
    :crop(some(window)) => "crop {window.left} {window.top} {window.width} {window.height}"
    :crop(none) => "crop off"
    :gamma(hundredths) => "gamma {hundredths / 100}.{(hundredths % 100).zero_pad(2)}"
    :compare(some(left), right) => "compare {left.typed()} vs {right.typed()}"
    :compare(none, right) => "compare {right.typed()}"
    :error(some(band)) => "error {band.name}"
    :error(none) => "error"
    :mistake(mistake) => mistake.line
  }
}

// A pixel after dithering, with a number for each band.
data Dithered { levels: List<F64>, errors: List<F64> }

// A picture of the bytes, or else of one band's errors.
data Column { title: Text, rows: List<List<Dithered>>, band: Band? = none }

// A table is compared word by word, since a figure that's at a tie may round either way.
type Word = plain(Text) | figure(F64)
type Line = text(Text) | words(List<Word>) | cells(List<Cell>)

fn Word.split(self) -> List<Word> {
  if self is :plain(text) { text.words().map(word => Word.plain(word)) } else { [self] }
}

// A character as a terminal shows it.
data Cell { glyph: Char, style: tui.Style = tui.Style {} }

fn plain_cells(text: Str) -> List<Cell> { text.char_list().map(glyph => Cell { glyph }) }

// Without a terminal's width, the output is a pipe.
data Output { has_color: Bool = false, width: TerminalWidth? = none }

type Model {
  files: List<Picture>,
  output: Output,
  is_typed: Bool,
  picture: Picture = [],
  window: Window = Window { left: 0, top: 0, width: 1, height: 1 },
  choice: Choice = :named(:bayer4),
  gamma: F64 = 1,
  printed: List<Line> = [],
  saved: Map<Text, List<List<Dithered>>> = Map(),
  refused: List<Step> = [],
  late_saves: Int = 0,  // saves that were refused because of an earlier line
}

fn Step.is_save(self) -> Bool { @typed().starts_with("save ") }

fn Model.enter(edit self, step: Step) {
  is_late = not @is_typed and step.is_save() and @refused.any(earlier => not earlier.is_save())
  if is_late { @late_saves += 1 }
  if is_late or not @run(step) { @refused.push(step) }
}

// Returns false if the step is refused.
fn Model.run(edit self, step: Step) -> Bool {
  if @picture.is_empty() and step is :save(_) | :show | :crop(_) | :compare(_, _) | :error(_) {
    return false
  }

  match step {
    :mistake(_) => return false
    :load(is_second) => {
      @picture = @files[Int(is_second)]
      @window = whole(@picture)
    }
    :save(ending) => {
      (name, rows) = ("out.{ending.name}", @dither(@choice))
      var line = "saved {@window.width}×{@window.height} to {name}"
      if @saved.get(name) is some(before) and stored(before, ending) != stored(rows, ending) {
        @saved["out.prev.{ending.name}"] = copy before
        line.add(", and kept the old one as out.prev.{ending.name}")
      }

      @saved[name] = rows
      @printed.push(:text(line))
      return true
    }
    :crop(none) => @window = whole(@picture)
    :crop(some(window)) => {
      if window.left + window.width > @picture[0].size { return false }
      if window.top + window.height > @picture.size { return false }
      @window = window
    }
    :matrix(choice) => @choice = choice
    :gamma(hundredths) => @gamma = F64(hundredths) / 100
    :show | :compare(_, _) | :error(_) => {}
  }

  @printed += @report(step)
  true
}

// What a file's bytes depend on. A .bin doesn't say where its rows end.
fn stored(rows: [List<Dithered>], ending: Ending) -> Text {
  rows
    .map(row => row.map(pixel => number(pixel, none)).join(""))
    .join(if ending is :bin { "" } else { "/" })
}

fn whole(picture: Picture) -> Window {
  Window { left: 0, top: 0, width: picture[0].size, height: picture.size }
}

fn Model.report(self, step: Step) -> List<Line> {
  var choices: List<Choice> = [@choice]
  if step is :compare(left, right) { choices = [left else @choice, right] }
  settings = "gamma {@gamma}, {choices.map(choice => choice.title()).join(" vs ")}"
  if @picture.is_empty() { return [:text(settings)] }

  var lines: List<Line> = [:text("{@place()}, {settings}")]
  columns = choices.map(choice => Column { title: choice.title(), rows: @dither(choice) })
  if step is :error(asked) {
    bands = Band.all.filter(band => (asked else band) == band)
    lines.push(:text(legend(@output.has_color)))
    lines += @draw(bands.map(band => Column { title: band.name, rows: columns[0].rows, band }))
  } else {
    lines += @draw(columns)
  }

  lines + error_tables(columns, @output.width)
}

table legend(has_color: Bool) -> Str {
  true  => "black is exact, orange too bright, blue too dark; full color is one step"
  false => "output minus input, on a scale of 0 to 255"
}

fn Model.place(self) -> Text {
  size = "{@picture[0].size}×{@picture.size}"
  if @window == whole(@picture) { return size }
  "{@window.width}×{@window.height} at {@window.left},{@window.top} of {size}"
}

fn Model.dither(self, choice: Choice) -> List<List<Dithered>> {
  entries = choice.entries()
  side = entries.size.isqrt()
  List.filled_by(@window.height, down => {
    List.filled_by(@window.width, across => {
      (x, y) = (@window.left + across, @window.top + down)
      threshold = (F64(entries[side * (y % side) + x % side]) + 0.5) / F64(entries.size)
      var pixel = Dithered { levels: [], errors: [] }
      for band in Band.all {
        input = after_gamma(@picture[y][x][Int(band)], @gamma)
        level = (input / 255 * band.top + threshold).floor()
        pixel.levels.push(level)
        pixel.errors.push(level / band.top * 255 - input)
      }

      pixel
    })
  })
}

fn after_gamma(intensity: u8, gamma: F64) -> F64 {
  if intensity == 0 { return 0 }
  (255 * ((F64(intensity).ln() - F64(255).ln()) / gamma).exp() + 0.5).floor()
}

// Tries each way to draw the columns, from the best to the worst, until one fits.
fn Model.draw(self, columns: [Column]) -> List<Line> {
  if @fits(columns, @window.width, false) { return @strip(columns, 0, @window.width, false) }

  var width = @window.width
  while width > 1 and not @fits(columns, width, @output.has_color) { width -= 1 }

  var lines = List<Line>()
  for from in 0..@window.width by width {
    to = min(from + width, @window.width)
    if width < @window.width {
      lines.push(:text("x = {@window.left + from} to {@window.left + to - 1}"))
    }

    lines += @strip(columns, from, to, @output.has_color)
  }

  lines
}

fn Model.fits(self, columns: [Column], pixels: Int, is_half_size: Bool) -> Bool {
  width = @output.width else return true
  @strip(columns, 0, pixels, is_half_size).last() is some(:cells(cells)) and cells.size <= width
}

fn Model.strip(self, columns: [Column], from: Int, to: Int, is_half_size: Bool) -> List<Line> {
  var rows = List<List<List<Cell>>>()
  for y in 0..@window.height {
    if not is_half_size {
      rows.push(columns.map(column => @full_size(column.rows[y][from..to], column.band)))
    } else if y % 2 == 0 {
      rows.push(columns.map(column => half_size(column, y)[from..to]))
    }
  }

  widths = List.filled_by(columns.size, at => max(rows[0][at].size, columns[at].title.char_count()))
  if columns.size > 1 or columns[0].band is not none {
    rows.insert(0, columns.map(column => plain_cells(column.title)))
  }

  rows.map(row => Line.cells(spaced(row, widths)))
}

fn spaced(pieces: [List<Cell>], widths: [Int]) -> List<Cell> {
  var line = List<Cell>(), start = 0
  for at, piece in pieces {
    line.grow_to(start, Cell { glyph: ' ' })
    line.extend(piece)
    start += widths[at] + 3
  }

  line
}

fn Model.full_size(self, pixels: [Dithered], band: Band?) -> List<Cell> {
  if not @output.has_color {
    return plain_cells(pixels.map(pixel => number(pixel, band)).join(" "))
  }

  pixels.flat_map(pixel => {
    List.filled(2, Cell { glyph: '█', style: tui.Style { color: color(pixel, band) } })
  })
}

// Each character has a pixel of row `y` on top, and one of the next row behind it.
fn half_size(column: Column, y: Int) -> List<Cell> {
  List.filled_by(column.rows[y].size, x => {
    var style = tui.Style { color: color(column.rows[y][x], column.band) }
    if column.rows.get(y + 1) is some(below) { style.background = color(below[x], column.band) }
    Cell { glyph: '▀', style }
  })
}

fn color(pixel: Dithered, band: Band?) -> tui.Color {
  if band is some(shown) {
    steps = pixel.errors[Int(shown)] / (255 / shown.top)
    return rgb([max(steps, 0), steps.abs() * 144 / 255, max(-steps, 0)])
  }

  rgb(Band.all.map(shown => pixel.levels[Int(shown)] / shown.top))
}

fn rgb(fractions: [F64]) -> tui.Color {
  bytes = fractions.map(fraction => u8(nearest(255 * fraction)))
  :rgb(bytes[0], bytes[1], bytes[2])
}

fn nearest(number: F64) -> Int { (number + 0.5).floor().to_int() else panic("not a number") }

fn number(pixel: Dithered, band: Band?) -> Text {
  if band is some(shown) {
    error = nearest(pixel.errors[Int(shown)])
    return (if error > 0 { "+{error}" } else { "{error}" }).pad_start(3)
  }

  nearest(32 * pixel.levels[0] + 4 * pixel.levels[1] + pixel.levels[2]).hex(2)
}

fn error_tables(columns: [Column], width: TerminalWidth?) -> List<Line> {
  tables =
    columns.map(column => table_rows(column, if columns.size > 1 { column.title } else { "" }))
  if width is some(room) and tables.sum(rows => table_width(rows) + 3) - 3 > room {
    return tables.flat_map(rows => rows.map(row => Line.words(row)))
  }

  List.filled_by(4, at => Line.words(tables.flat_map(rows => rows[at])))
}

fn table_rows(column: Column, title: Str) -> List<List<Word>> {
  heading: List<Word> = [
    :plain("{title} error".trim()),
    :plain("mean"),
    :plain("worst"),
    :plain("bias"),
  ]
  [heading] + Band.all.map(band => figures(column, band))
}

// Two spaces separate the cells, and a bias has a sign unless it rounds to 0.
fn table_width(rows: [List<Word>]) -> Int {
  var widths = [0; 4]
  for row in rows {
    for at, word in row {
      width = match word {
        :plain(text) => text.char_count()
        :figure(exact) => exact.abs().to_fixed(2).size + Int(at == 3 and exact.abs() >= 0.005)
      }

      widths[at] = max(widths[at], width)
    }
  }

  widths.sum() + 3 * 2
}

fn figures(column: Column, band: Band) -> List<Word> {
  errors = column.rows.flat_map(row => row.map(pixel => pixel.errors[Int(band)]))
  sizes = errors.map(error => error.abs())
  [
    :plain(band.name),
    :figure(sizes.sum() / F64(sizes.size)),
    :figure(sizes.max() else panic("no pixels")),
    :figure(errors.sum() / F64(sizes.size)),
  ]
}

// True if the text is the number, to two places.
fn is_rounded(text: Str, exact: F64) -> Bool {
  text.to_float() is some(printed) and (printed - exact).abs() <= 0.005 + 1e-9
}

// Reads a line's color codes as a terminal would.
fn shown_cells(line: Str) -> List<Cell> {
  var pane = tui.Pane.new(160, 1, 0)
  _ = pane.push(line.bytes)
  pane.frame(0).runs()[0].flat_map(run => {
    run.text.char_list().map(glyph => Cell { glyph, style: run.style })
  })
}

fn check_line(line: Str, expected: Line) {
  match expected {
    :cells(cells) => {
      // The dot shows that no color runs on past the line, and that no space is left at its end.
      expect shown_cells("{line}.") == cells + plain_cells(".")
    }
    :text(text) => expect line == text
    :words(cells) => {
      words = cells.flat_map(cell => cell.split())
      expect line.words().count() == words.size
      for at, word in line.words().list() {
        match words[at] {
          :plain(text) => expect word == text
          :figure(exact) => expect is_rounded(word, exact)
        }
      }
    }
  }
}

fn hex_file(picture: Picture) -> Text {
  picture
    .map(row => row.map(pixel => pixel.map(value => Int(value).hex(2)).join("")).join(" "))
    .join("\n")
}

fn check_saved(name: Str, rows: [List<Dithered>]) {
  contents = read_file_bytes(name) else panic("{name} is missing")
  bytes = rows.map(row => row.map(pixel => number(pixel, none)))
  if name.ends_with(".bin") {
    expect contents.map(byte => Int(byte).hex(2)) == bytes.flat_map(row => row)
    return
  }

  if name.ends_with(".hex") {
    expect contents == "{hex_file(rows.map(row => row.map(stored_color)))}\n".bytes
  }

  reloaded = run_command("", input: "matrix nearest\nload {name}").stdout
  expect reloaded.starts_with(
    "gamma 1, nearest\n{rows[0].size}×{rows.size}, gamma 1, nearest\n{bytes.map(row => row.join(" ")).join("\n")}\n"
  )
}

fn stored_color(pixel: Dithered) -> [u8; 3] {
  :rgb(red, green, blue) = color(pixel, none) else panic("not a 24-bit color")
  [red, green, blue]
}

// One table, with a title such as "custom 5×5 error".
const widest_table = 38

// The steps are piped in, or else typed at a terminal that has no line editor to draw.
fn check_session(
  pictures: [Picture],
  steps: [Step],
  output: Output = Output {},
  is_typed: Bool = false,
) {
  var model = Model { files: pictures, output, is_typed }
  for step in steps { model.enter(step) }

  texts = pictures.map(hex_file)
  with_files([("0", texts[0]), ("1", texts[texts.size - 1]), ("bad", "ff")], () => {
    commands = steps.map(step => step.typed()).join("\n")
    app = start_command(
      "HOME=home TERM=dumb --color {if output.has_color { "on" } else { "off" }}",
      piped_input: if is_typed { none } else { some(commands.bytes) },
      has_piped_output: output.width is none,
      has_terminal: is_typed or output.width is not none,
    )
    if output.width is some(width) { app.resize(width, 24) }
    if is_typed { app.type_text("{commands}\nquit\n") }
    expect app.wait_for_exit(5s) == Int(model.refused.size > 0)
    expect app.stderr().lines().size == model.refused.size
    expect app.stderr().count("an earlier line was refused") == model.late_saves

    printed = app.stdout()
    lines = printed.lines()[Int(is_typed)..]  // A person is greeted first.
    expect lines.size == model.printed.size
    for at, line in lines {
      // A sentence can still be read if it wraps, but a picture or a table can't.
      if output.width is some(width)
          and width >= widest_table
          and model.printed[at] is not :text(_) {
        expect shown_cells(line).size <= width
      }

      check_line(line, model.printed[at])
    }

    for name, rows in model.saved { check_saved(name, rows) }
    for name in Ending.all.map(ending => "out.prev.{ending.name}") {
      expect (read_file_bytes(name) is not none) == model.saved.has(name)
    }
  })
}

// Generated bytes lean toward 0 and 255, which no gamma or matrix changes, so these are even.
fn noise(width: Extent, height: Extent, seed: u64) -> Picture {
  var rng = random.new(seed)
  List.filled_by(height, _ => {
    List.filled_by(width, _ => [u8(rng.below(256)), u8(rng.below(256)), u8(rng.below(256))])
  })
}

test "any frame, matrix and crop print as the model says" (
  picture: [[[u8; 3]; 6]; 6],
  side: Side,
  seed: u64,
  left: Coordinate,
  top: Coordinate,
) with scenarios {
  window = Window { left, top, width: 6 - left, height: 6 - top }
  check_session(
    [picture.map(row => copy row[..])],
    [:matrix(:shuffled(side, seed)), :load(false), :crop(window)],
  )
}

test "a gamma and a crop carry over to a comparison and to the error maps" (
  seed: u64,
  hundredths: Hundredths,
  window: Window,
  left: Choice,
  right: Choice,
  band: Band?,
  output: Output,
) with scenarios {
  check_session(
    [noise(12, 12, seed)],
    [:gamma(hundredths), :load(false), :crop(window), :compare(left, right), :error(band)],
    output,
  )
}

test "what's saved is what was shown, whatever the gamma, the matrix and the crop" (
  seed: u64,
  hundredths: Hundredths,
  choice: Choice,
  window: Window,
  is_typed: Bool,
) with scenarios {
  setup: List<Step> = [:gamma(hundredths), :matrix(choice), :load(false), :crop(window)]
  saves = Ending.all.map(ending => Step.save(ending))
  check_session([noise(12, 12, seed)], setup + saves + [Step.show], is_typed: is_typed)
}

test "the copy is the last version that differed, however often it's saved" (
  seed: u64,
  ending: Ending,
  changes: [Step; 3],
  is_typed: Bool,
) with scenarios {
  saves = changes.flat_map(change => [change, Step.save(ending)])
  pictures = [noise(6, 6, seed), noise(4, 9, seed)]
  check_session(pictures, [Step.load(false), Step.save(ending)] + saves, is_typed: is_typed)
}

test "any commands, in any order, print as the model says" (
  sizes: [(Extent, Extent); 2],
  seed: u64,
  before_loading: Step,
  steps: Steps,
  output: Output,
  is_typed: Bool,
) with scenarios {
  pictures = sizes.map(((width, height)) => noise(width, height, seed))
  check_session(
    pictures,
    [before_loading, Step.load(false)] + steps + [Step.show],
    output,
    is_typed,
  )
}

test "every preset prints as the model says" with scenarios {
  check_session([noise(12, 12, 1)], [:load(false), :matrix(:named(each(Named.all)))])
}

test "each of the 256 bytes is drawn in its own color" with scenarios {
  blue: u8 = each(0, 85, 170, 255)
  palette = List.filled_by(8, red => {
    List.filled_by(8, green => [u8(red * 255 / 7), u8(green * 255 / 7), blue])
  })

  check_session([palette], [:matrix(:named(:nearest)), :load(false)], Output { has_color: true })
}
