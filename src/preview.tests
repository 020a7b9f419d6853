import random
import ./frame as frames
import ./pixel { Channel }
import ./presets { Preset }

fn whole_preview(frame: Frame, preset: Preset) -> Preview {
  Preview(frame, preset.matrix(), frame.whole_area())
}

test "errors in opposite directions cancel in the bias, but not in the mean" {
  // Red goes from 10 and 251 to 0 and 255, green from 2 to 0, and blue from 80 and 165 to 85
  // and 170.
  preview = whole_preview(frames.parse("0a0250\nfb00a5"), :nearest)
  expect preview.errors() == Errors {
    mean: Rgb { red: 7, green: 1, blue: 5 },
    worst: Rgb { red: 10, green: 2, blue: 5 },
    bias: Rgb { red: -3, green: -1, blue: 5 },
  }
}

test "dithering takes away the bias that rounding gives to mid-gray" {
  gray = frames.parse("{"808080 ".repeat(8)}\n".repeat(8))
  expect whole_preview(gray, :nearest).errors().bias.blue == 42
  expect whole_preview(gray, :bayer8).errors().bias.blue == -0.5
}

type Side = Int where 1 <= it <= 6
type Tiles = Int where 1 <= it <= 3
type Margin = Int where 0 <= it <= 7

// The proof in flat_field.stet is for a frame that's flat all over.
test "a flat patch of whole tiles keeps its average, wherever it is in a picture" (
  side: Side,
  across: Tiles,
  down: Tiles,
  left: Margin,
  top: Margin,
  seed: u64,
) {
  var rng = random.new(seed), entries = List.filled_by(side * side, entry => entry)
  rng.shuffle(edit entries)
  patch = Area { x: left, y: top, width: across * side, height: down * side }
  flat = rng.below(1 << 24)

  var text = ""
  for y in 0..=top + patch.height {
    for x in 0..=left + patch.width {
      is_in_patch = 0 <= x - left < patch.width and 0 <= y - top < patch.height
      color = if is_in_patch { flat } else { rng.below(1 << 24) }
      text += "{color.hex(6)} "
    }

    text += "\n"
  }

  bias = Preview(frames.parse(text), Matrix(entries), patch).errors().bias
  for channel in Channel.all {
    steps = bias.get(channel) * F64(channel.top) / 255
    expect steps.abs() <= 0.5 / F64(entries.size)
  }
}
