import ./frame as frames
import ./presets { Preset }

fn whole_preview(frame: Frame, preset: Preset) -> Preview {
  Preview(frame, preset.matrix(), frame.whole_area())
}

test "errors in opposite directions cancel in the bias, but not in the mean" {
  // Red goes from 10 and 251 to 0 and 255, green from 2 to 0, and blue from 80 and 165 to 85
  // and 170.
  preview = whole_preview(frames.parse("0a0250\nfb00a5"), :nearest)
  expect preview.errors() == Errors {
    mean: Rgb { red: 7, green: 1, blue: 5 },
    worst: Rgb { red: 10, green: 2, blue: 5 },
    bias: Rgb { red: -3, green: -1, blue: 5 },
  }
}

test "dithering takes away the bias that rounding gives to mid-gray" {
  gray = frames.parse("{"808080 ".repeat(8)}\n".repeat(8))
  expect whole_preview(gray, :nearest).errors().bias.blue == 42
  expect whole_preview(gray, :bayer8).errors().bias.blue == -0.5
}
