// The commands that a user types.
import unicode
import ./gamma { Gamma }
import ./grid { Area, Length, Offset }
import ./matrix as matrices { Matrix }
import ./names { Destination, FileName }
import ./pixel { Channel }
import ./png
import ./presets { Preset }

pub table Verb | operands: Str            | summary: Str {
  load         | "FILE"                   | "load a PNG, or a row of RRGGBB on each line"
  save         | "FILE"                   | "write the picture, as .bin, .png or .hex"
  show         | ""                       | "print the frame again"
  matrix       | "[MATRIX]"               | "choose the threshold matrix, or open a menu"
  crop         | "X Y WIDTH HEIGHT | off" | "look at one part, counting from 0 0 at top left"
  gamma        | "NUMBER"                 | "above 1 brightens, between 0 and 1 darkens"
  compare      | "[MATRIX vs] MATRIX"     | "two side by side; the first defaults to yours"
  error        | "[red | green | blue]"   | "map each pixel's error, channel by channel"
  help         | ""                       | "print this list"
  quit         | ""                       | "leave, as Ctrl-D does"
}

pub fn Verb.usage(self) -> Text { "{@name} {@operands}".trim_end() }

pub type MatrixChoice = preset(Preset) | custom(Matrix)

pub fn MatrixChoice.name(self) -> Text {
  match self {
    :preset(preset) => preset.name
    :custom(matrix) => "custom {matrix.side}×{matrix.side}"
  }
}

pub fn MatrixChoice.matrix(self) -> Matrix {
  match self {
    :preset(preset) => preset.matrix()
    :custom(matrix) => matrix
  }
}

pub type Command =
  | load(FileName)
  | save(Destination)
  | show
  | matrix(MatrixChoice)
  | matrix_menu
  | crop(Area?)
  | gamma(Gamma)
  | compare(left: MatrixChoice?, right: MatrixChoice)
  | error(List<Channel>)
  | help
  | quit

pub type InvalidCommand = unknown_verb(Text) | unknown_matrix(Text) | bad_operands(Verb)

pub InvalidCommand is Shown {
  fn text(self) -> Text {
    match self {
      :unknown_verb(word) => "there's no command \"{word}\"; type help for a list"
      :unknown_matrix(name) => "there's no matrix \"{name}\"; type help for a list"
      :bad_operands(verb) => "usage: {verb.usage()} ({verb.summary})"
    }
  }
}

// Returns none for a blank line.
pub fn parse(line: Str) -> Command? {
  claim never panics
  claim if succeeds and result is some(:save(_)) { is_save(line) }
  claim if succeeds and result is some(:matrix(choice)) {
    first_word(line).0 == "matrix" and is_typed_as(choice, first_word(line).1)
  }

  claim if first_word(line) is ("matrix", operands) and matrices.spells_a_matrix(operands) {
    succeeds and result is some(:matrix(:custom(_)))
  }

  (word, operands) = first_word(line)
  if word.is_empty() { return none }
  verb = Verb.from_name(word) else fail InvalidCommand.unknown_verb(word)

  match verb {
    :error if operands.is_empty() => :error(copy Channel.all[..])
    :matrix if operands.is_empty() => :matrix_menu
    :load | :save | :compare if operands.is_empty() => fail InvalidCommand.bad_operands(verb)
    :show | :help | :quit if not operands.is_empty() => fail InvalidCommand.bad_operands(verb)
    :load => :load(FileName.typed(operands))
    :save => :save(Destination.typed(operands))
    :show => :show
    :matrix => :matrix(parse_matrix(operands))
    :crop if operands == "off" => :crop(none)
    :crop => :crop(some(parse_area(operands) else fail InvalidCommand.bad_operands(verb)))
    :gamma => :gamma(parse_gamma(operands) else fail InvalidCommand.bad_operands(verb))
    :compare => parse_comparison(operands)
    :error => :error([Channel.from_name(operands) else fail InvalidCommand.bad_operands(verb)])
    :help => :help
    :quit => :quit
  }
}

// True even if the rest of the line is wrong.
pub fn is_save(line: Str) -> Bool { first_word(line).0 == "save" }

// Returns the first word and the rest, without the spaces around them.
fn first_word(text: Str) -> (Str, Str) {
  word = text.words().first() else ""
  (word, text.trim().trim_prefix(word).trim())
}

fn is_name(text: Str) -> Bool { text.get(0) is some(first) and first.is_letter() }

fn parse_matrix(text: Str) -> MatrixChoice {
  claim if succeeds { is_typed_as(result, text) }
  claim if matrices.spells_a_matrix(text) { succeeds and result is :custom(_) }

  proof matrices.a_name_is_no_matrix(text)
  if not is_name(text) { return :custom(matrices.parse(text)) }
  :preset(Preset.from_name(text) else fail InvalidCommand.unknown_matrix(text))
}

spec fn is_typed_as(choice: MatrixChoice, text: [u8]) -> Bool {
  match choice {
    :preset(preset) => preset.name.bytes == text
    :custom(matrix) =>
      matrices.spells_a_matrix(text) and matrix.entries == matrices.typed_entries(text)
  }
}

// The word vs may be left out after a name, since it's plain where that ends.
fn parse_comparison(text: Str) -> Command {
  spaced = text.words().list().join(" ")
  if spaced.cut_text(" vs ") is (left, some(right)) {
    return :compare(parse_matrix(left), parse_matrix(right))
  }

  (first, rest) = first_word(text)
  if is_name(first) and not rest.is_empty() {
    return :compare(parse_matrix(first), parse_matrix(rest))
  }

  :compare(none, parse_matrix(text))
}

fn parse_area(text: Str) -> Area? {
  [x, y, width, height] = text.words().list() else return none
  Area {
    x: try Offset.of(try x.to_int()),
    y: try Offset.of(try y.to_int()),
    width: try Length.of(try width.to_int()),
    height: try Length.of(try height.to_int()),
  }
}

fn parse_gamma(text: Str) -> Gamma? { Gamma.of(try text.to_float()) }

pub fn help() -> Text {
  verbs = Verb.all.map(verb => help_row(verb.usage(), verb.summary))
  "{unicode.format_table(verbs, [])}\n{file_help}\n\n{matrix_help()}"
}

const file_help = """
  A PNG may be gray, RGB or indexed, with up to {png.max_pixels.with_commas()} pixels, but not 16-bit
  or interlaced. Transparency is laid over black. save writes just the crop, and a
  .bin has an RRRGGGBB byte for each pixel. It replaces a file without asking, but
  never the one that the frame was loaded from, and it makes no folders. If the
  old file had other bytes, it's kept with .prev before its ending, so out.png is
  kept as out.prev.png. That replaces any earlier copy. If the copy can't be made,
  the save is refused.
  """

pub fn matrix_help() -> Text {
  presets = Preset.all.map(preset => help_row(preset.name, preset.description))
  custom = help_row("0 2 / 3 1", "a custom n×n matrix, with each of 0 to n²−1 once")
  "A MATRIX is one of these:\n{unicode.format_table(presets + [custom], []).trim_end()}"
}

fn help_row(name: Str, description: Str) -> List<Text> { ["", name, description] }
