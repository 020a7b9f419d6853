// Compares what the real main prints with a slow model in floating point, which shares no code with
// it.
import random
import server/scenarios { run_command }
import ./main

type Side = Int where 1 <= it <= 5
type Coordinate = Int where 0 <= it < 6
type Picture = [[[u8; 3]; 6]; 6]

const tops = [7.0, 7.0, 3.0]

fn model_level(intensity: u8, top: F64, entry: Int, side: Int) -> F64 {
  threshold = (F64(entry) + 0.5) / F64(side * side)
  (F64(intensity) / 255 * top + threshold).floor()
}

fn hex_file(picture: Picture) -> Text {
  picture
    .map(row => row.map(pixel => pixel.map(value => Int(value).hex(2)).join("")).join(" "))
    .join("\n")
}

// True if the text is the number, to two places.
fn is_rounded(text: Str, exact: F64) -> Bool {
  text.to_float() is some(printed) and (printed - exact).abs() <= 0.005 + 1e-9
}

test "any frame, matrix and crop print as the model says" (
  picture: Picture,
  side: Side,
  seed: u64,
  left: Coordinate,
  top: Coordinate,
) with scenarios {
  var entries = List.filled_by(side * side, entry => entry), rng = random.new(seed)
  rng.shuffle(edit entries)

  var rows = List<Text>(), errors = List.filled(3, List<F64>())
  for y in top..6 {
    var bytes = List<Text>()
    for x in left..6 {
      var byte = 0.0
      for channel in 0..3 {
        input = picture[y][x][channel]
        level = model_level(input, tops[channel], entries[side * (y % side) + x % side], side)
        byte = byte * (tops[channel] + 1) + level
        errors[channel].push(level / tops[channel] * 255 - F64(input))
      }

      bytes.push((byte.to_int() else panic("not a byte")).hex(2))
    }

    rows.push(bytes.join(" "))
  }

  matrix = entries.map(entry => "{entry}").join(" ")
  commands = "matrix {matrix}\nload in\ncrop {left} {top} {6 - left} {6 - top}"
  scenarios.run(main.main, autostart: false, files: [("in", hex_file(picture).bytes)], () => {
    result = run_command("", input: commands)
    expect result.exit_code == 0
    lines = result.stdout.lines()
    expect lines.last_items(rows.size + 4)[..rows.size].join("\n") == rows.join("\n")
    for channel, line in lines.last_items(3) {
      words = line.words().list()
      sizes = errors[channel].map(error => error.abs())
      expect is_rounded(words[1], sizes.sum() / F64(sizes.size))
      expect is_rounded(words[2], sizes.max() else panic("no pixels"))
      expect is_rounded(words[3], errors[channel].sum() / F64(sizes.size))
    }
  })
}
