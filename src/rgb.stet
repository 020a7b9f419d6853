// A color, or a difference between colors, on the artwork's scale of 0 to 255.
import ./pixel { Channel, Levels, Pixel }

pub data Rgb { red: F64 = 0, green: F64 = 0, blue: F64 = 0 }
pub Rgb is vector

pub fn Rgb.of_pixel(pixel: Pixel) -> Rgb {
  Rgb { red: F64(pixel.red), green: F64(pixel.green), blue: F64(pixel.blue) }
}

// Returns the color that the handheld shows for these levels.
pub fn Rgb.of_levels(levels: Levels) -> Rgb {
  steps = Rgb { red: F64(levels.red), green: F64(levels.green), blue: F64(levels.blue) }
  steps * 255 / top_levels
}

const top_levels = Rgb {
  red: F64(Channel.red.top),
  green: F64(Channel.green.top),
  blue: F64(Channel.blue.top),
}

// `/` calls this to divide one Rgb by another, as in `of_levels`.
pub fn Rgb.over(self, other: Rgb) -> Rgb {
  Rgb { red: @red / other.red, green: @green / other.green, blue: @blue / other.blue }
}

pub fn Rgb.abs(self) -> Rgb {
  Rgb { red: @red.abs(), green: @green.abs(), blue: @blue.abs() }
}

pub fn Rgb.max(self, other: Rgb) -> Rgb {
  Rgb { red: max(@red, other.red), green: max(@green, other.green), blue: max(@blue, other.blue) }
}

pub fn Rgb.get(self, channel: Channel) -> F64 {
  match channel {
    :red => @red
    :green => @green
    :blue => @blue
  }
}

expect Rgb.of_levels(Levels { red: 7, green: 0, blue: 1 }) == Rgb { red: 255, green: 0, blue: 85 }
