// The names of the files that are loaded and saved: what one may be, and how it reaches the disk.
import system
import ./formats { Format }

// `text` is spelled as a Path is. There, a few private-use characters stand for bytes that aren't
// UTF-8, unless they're escaped.
pub type FileName { pub readonly text: Text }

pub FileName is Shown {
  fn text(self) -> Text { @text }
}

// Any name can be loaded. It's taken as it is, with no quotes and no ~.
pub fn FileName.typed(name: Str) -> FileName { FileName { text: system.decode_file_name(name) } }

// The system has already spelled a command line's names as Paths.
pub fn FileName.of_argument(name: Str) -> FileName { FileName { text: name } }

// For printing, so that no control character reaches the terminal.
pub fn FileName.escaped(self) -> Text { "{system.unquoted_line(@text)}" }

// The name comes from the person at the keyboard, who may load or save wherever they can.
pub fn FileName.path(self) -> Path { system.any_path(@text) }

// Where a save goes, in what format, and where it keeps the file that it replaces.
pub type Destination {
  pub readonly name: FileName,
  pub readonly format: Format,
  pub readonly copy_name: FileName,
}

pub type InvalidName = line_break(Text) | not_utf8(Text) | unknown_ending(Text)

pub InvalidName is Shown {
  fn text(self) -> Text {
    match self {
      :line_break(name) =>
        "\"{name}\": a name can't have a line break in it; enter one command at a time"
      :not_utf8(name) => "\"{name}\": a name has to be UTF-8, with no \u{fffd} (U+FFFD) in it"
      :unknown_ending(name) => "\"{name}\" has to end in .bin, .png or .hex"
    }
  }
}

pub fn Destination.typed(name: Str) -> Destination {
  if name.has('\n') or name.has('\r') { fail InvalidName.line_break(name) }

  // Bytes that weren't UTF-8 have all become U+FFFD, so there's no telling which name was meant.
  if name.contains("\u{fffd}") { fail InvalidName.not_utf8(name) }

  (stem, some(ending)) = name.cut_last('.') else fail InvalidName.unknown_ending(name)
  Destination {
    name: FileName.typed(name),
    format: Format.from_name(ending.lower_ascii()) else fail InvalidName.unknown_ending(name),
    copy_name: FileName.typed("{stem}.prev.{ending}"),
  }
}
