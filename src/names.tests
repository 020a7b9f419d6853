// Saves under awkward names, however they're entered, and looks at which files that makes.
import system
import server/scenarios { becomes_true, start_command }
import ./machine { all_files, check_refused, with_files }
import ./samples { grays, grays_reloaded, grays_shown }
import ./transcript { check_script_on }

const pixel_file: [(Str, Str)] = [("a.hex", "808080")]

type HighByte = Int where 0x80 <= it <= 0xff
type Letter = Char where it is not '/' and not it.is_unsafe_to_print()

// What a name is made of. Something between the keyboard and the disk might change any of these.
type Piece = byte(HighByte) | letter(Letter) | replacement | library_escape | lf | cr
type Pieces = List<Piece> where it.size <= 4

fn Piece.bytes(self) -> List<u8> {
  match self {
    :byte(byte) => [u8(byte)]
    :letter(letter) => concat(["{letter}"])
    :replacement => concat(["\u{fffd}"])
    :library_escape => concat(["\u{10fee9}"])  // In a Path, this stands for the byte e9.
    :lf => ['\n']
    :cr => ['\r']
  }
}

type Way = piped | typed | pasted

// Returns what the program prints.
fn enter(line: [u8], way: Way) -> Text {
  app = start_command(
    "HOME=home a.hex",
    piped_input: if way is :piped { some(line) } else { none },
    has_terminal: true,
  )
  if way is not :piped {
    expect becomes_true(1s, () => app.terminal_output().contains("dither>"))
    app.type_bytes(
      if way is :pasted { concat(["\u{1b}[200~", line, "\u{1b}[201~"]) } else { copy line }
    )
    app.type_text("\rquit\r")
  }

  expect app.wait_for_exit(5s) is not none
  app.terminal_output()
}

fn saved_names() -> List<List<u8>> {
  all_files()
    .keys()
    .filter(name => name != "a.hex" and not name.starts_with("home/"))
    .map(name => system.raw_name_bytes(name))
}

fn check_name(pieces: [Piece], way: Way) {
  name = concat(["x", pieces.flat_map(piece => piece.bytes()), ".hex"])
  is_allowed = name.utf8() is some(text) and not text.chars.any(c => c is '\u{fffd}' | '\n' | '\r')
  with_files(pixel_file, () => {
    printed = enter(concat(["save ", name]), way)
    expect saved_names() == if is_allowed { [copy name] } else { [] }
    expect printed.contains("saved 1×1") == is_allowed
    expect printed.contains("dither: ") == not is_allowed
    if is_allowed {
      expect not enter(concat(["load ", name]), way).contains("dither: ")
    }
  })
}

test "a picture is saved under exactly the name that's given, or else refused" (
  pieces: Pieces,
  way: Way,
) with scenarios {
  check_name(pieces, way)
}

test "each kind of piece keeps its name or is refused, however it's entered" with scenarios {
  piece: Piece = each(
    :byte(0xe9),
    :byte(0xa9),
    :letter('é'),
    :letter('😀'),
    :replacement,
    :library_escape,
    :lf,
    :cr,
  )
  check_name([piece], each(Way.all))
}

const not_utf8 = "a name has to be UTF-8, with no \u{fffd} (U+FFFD) in it"
const line_break = "a name can't have a line break in it; enter one command at a time"

test "a script in Latin-1 doesn't save its three pictures under one name" with scenarios {
  accents: List<u8> = [0xe9, 0xe8, 0xe0]
  saves = accents.flat_map(accent => concat(["save ", [accent], ".hex\n"]))
  with_files(pixel_file, () => {
    check_refused(concat(["load a.hex\n", saves]), "\"\u{fffd}.hex\": {not_utf8}", times: 3)
  })
}

test "two saves that are pasted together are refused, and say why" with scenarios {
  with_files(pixel_file, () => {
    expect enter("save o.png\nsave o.bin", :pasted)
      .contains("dither: \"o.png\\x0asave o.bin\": {line_break}")
    expect saved_names() == []
  })
}

test "a line break before or after the name is harmless" with scenarios {
  line = each("save o.bin\n", "save o.bin\r", "save o.bin \r\n\r\n", "\nsave\ro.bin")
  with_files(pixel_file, () => {
    expect enter(line, :pasted).contains("saved 1×1 to o.bin")
    expect saved_names() == ["o.bin".bytes]
  })
}

test "a name with U+FFFD in it is refused, and other accents are saved" with scenarios {
  with_files([("a.hex", grays)], () => {
    check_script_on("a.hex", grays_shown, [
      ("save \u{fffd}.hex", :refused("\"\u{fffd}.hex\": {not_utf8}")),
      ("save é.hex", :prints("saved 2×1 to é.hex")),
      ("load é.hex", :prints(grays_reloaded)),
      ("load \u{fffd}.hex", :refused("\"\u{fffd}.hex\": no such file or folder")),
    ])
  })
}

test "a CR inside a name is refused, and one at the end of the line is harmless" with scenarios {
  with_files([("a.hex", grays)], () => {
    check_script_on("a.hex", grays_shown, [
      ("save o.png\rsave o.bin", :refused("\"o.png\\x0dsave o.bin\": {line_break}")),
      ("save o.hex\r", :prints("saved 2×1 to o.hex")),
      ("load o.hex", :prints(grays_reloaded)),
      ("load o.png", :refused("\"o.png\": no such file or folder")),
    ])
  })
}
