// The gamma curve, which is applied to a frame before it's dithered.
import ./frame { Frame }
import ./pixel { Pixel }

// 1 changes nothing, more brightens the midtones, and less darkens them.
pub type Gamma = F64 where it > 0 and it.is_finite()

pub fn apply(gamma: Gamma, frame: Frame) -> Frame {
  curve = List.filled_by(256, intensity => adjust(u8(intensity), gamma))
  frame.map(pixel => Pixel {
    red: curve[pixel.red],
    green: curve[pixel.green],
    blue: curve[pixel.blue],
  })
}

fn adjust(intensity: u8, gamma: Gamma) -> u8 {
  adjusted = 255 * (F64(intensity) / 255).pow(1 / gamma)
  u8(adjusted.round().to_int(0, 255) else panic("a power of a fraction is outside 0 to 1"))
}

expect [adjust(64, 2), adjust(128, 2.2), adjust(128, 0.5)] == [128, 186, 64]

test "a gamma of 1 changes nothing" {
  intensity = u8(each(0..256))
  expect adjust(intensity, 1) == intensity
}

fn keeps_ends_and_order(gamma: Gamma) -> Bool {
  curve = List.filled_by(256, intensity => adjust(u8(intensity), gamma))
  curve[0] == 0 and curve[255] == 255 and curve.is_sorted()
}

test "any gamma keeps black, white and the order between them" (gamma: Gamma) {
  expect keeps_ends_and_order(gamma)
}

expect keeps_ends_and_order(5e-324) and keeps_ends_and_order(F64.max_value())
