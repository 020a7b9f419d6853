// A pixel of the artwork, and a pixel of the handheld's 3-3-2 framebuffer.

// A channel's levels run evenly from 0, which is dark, to `top`, which is full intensity. A step
// is the distance between two neighboring levels.
pub table Channel | top: Int {
  red             | 7
  green           | 7
  blue            | 3
}

// A pixel of the artwork, with intensities from 0 to 255.
pub data Pixel { red: u8, green: u8, blue: u8 }

pub fn Pixel.intensity(self, channel: Channel) -> u8 {
  match channel {
    :red => @red
    :green => @green
    :blue => @blue
  }
}

pub type ThreeBits = Int where 0 <= it <= 7
pub type TwoBits = Int where 0 <= it <= 3

// A pixel of the framebuffer.
pub data Levels { red: ThreeBits, green: ThreeBits, blue: TwoBits }

pub fn Levels.level(self, channel: Channel) -> Int {
  match channel {
    :red => @red
    :green => @green
    :blue => @blue
  }
}

// Returns the byte RRRGGGBB.
pub fn pack(levels: Levels) -> u8 {
  claim result == 32 * levels.red + 4 * levels.green + levels.blue
  claim unpack(result) == levels
  claim never panics

  u8((levels.red << 5) | (levels.green << 2) | levels.blue)
}

pub fn unpack(byte: u8) -> Levels {
  claim never panics

  Levels { red: byte >> 5, green: (byte >> 2) & 7, blue: byte & 3 }
}

// The dithering and its claims both read `top`, so this ties it to the bits that a channel has.
claim every channel: Channel { unpack(0xff).level(channel) == channel.top }

expect pack(Levels { red: 5, green: 2, blue: 1 }) == 0b101_010_01

test "every byte is a different pixel" {
  byte = u8(each(0..256))
  expect pack(unpack(byte)) == byte
}
