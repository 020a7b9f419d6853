// The gamma curve, which is applied to a frame before it's dithered.
import ./frame { Frame }
import ./pixel { Channel, Pixel }

// 1 changes nothing, more brightens the midtones, and less darkens them.
pub type Gamma = F64 where it > 0 and it.is_finite()

pub fn apply(gamma: Gamma, frame: Frame) -> Frame {
  // Each pixel stays where it is, and each of its channels goes through the same curve.
  claim result.width == frame.width and result.height == frame.height
  claim every y in 0..frame.height, x in 0..frame.width, channel: Channel {
    result.at(x, y).intensity(channel) == adjust(frame.at(x, y).intensity(channel), gamma)
  }

  curve = List.filled_by(256, intensity => adjust(u8(intensity), gamma))
  frame.map(pixel => Pixel {
    red: curve[pixel.red],
    green: curve[pixel.green],
    blue: curve[pixel.blue],
  })
}

pub fn adjust(intensity: u8, gamma: Gamma) -> u8 {
  adjusted = 255 * (F64(intensity) / 255).pow(1 / gamma)
  u8(adjusted.round().to_int(0, 255) else panic("a power of a fraction is outside 0 to 1"))
}

expect [adjust(64, 2), adjust(128, 2.2), adjust(128, 0.5)] == [128, 186, 64]

test "a gamma of 1 changes nothing" {
  intensity = u8(each(0..256))
  expect adjust(intensity, 1) == intensity
}

fn keeps_ends_and_order(gamma: Gamma) -> Bool {
  curve = List.filled_by(256, intensity => adjust(u8(intensity), gamma))
  curve[0] == 0 and curve[255] == 255 and curve.is_sorted()
}

test "any gamma keeps black, white and the order between them" (gamma: Gamma) {
  expect keeps_ends_and_order(gamma)
}

expect keeps_ends_and_order(5e-324) and keeps_ends_and_order(F64.max_value())

test "each intensity becomes the one that's nearest to 255 × (v/255)^(1/G)" {
  gamma: Gamma = each(0.1, 0.45, 0.5, 0.99, 1.01, 1.8, 2.2, 3.0, 10.0)
  for intensity in 0..256 {
    // Raising to the power G undoes the curve, so this doesn't repeat its formula.
    adjusted = F64(adjust(u8(intensity), gamma))
    low = (max(adjusted - 0.5, 0) / 255).pow(gamma)
    high = ((adjusted + 0.5) / 255).pow(gamma)
    expect low <= F64(intensity) / 255 < high
  }
}
