// The short list of ready-made matrices.
import ./matrix as matrices { Matrix }

pub table Preset | description: Str {
  nearest        | "1×1, no dithering: each pixel takes the nearest level"
  bayer2         | "2×2 Bayer, a coarse checkerboard"
  bayer4         | "4×4 Bayer, the classic crosshatch"
  bayer8         | "8×8 Bayer, for the smoothest gradients"
  dots           | "4×4 clustered dots, like a halftone print"
  lines          | "4×4 horizontal lines"
}

table entries(preset: Preset) -> Str {
  :nearest => "0"
  :bayer2  => "0 2 / 3 1"
  :bayer4  => "0 8 2 10 / 12 4 14 6 / 3 11 1 9 / 15 7 13 5"
  :bayer8  => bayer8_entries
  :dots    => "12 5 6 13 / 4 0 1 7 / 11 3 2 8 / 15 10 9 14"
  :lines   => "0 2 1 3 / 8 10 9 11 / 4 6 5 7 / 12 14 13 15"
}

const bayer8_entries = """
   0 32  8 40  2 34 10 42 /
  48 16 56 24 50 18 58 26 /
  12 44  4 36 14 46  6 38 /
  60 28 52 20 62 30 54 22 /
   3 35 11 43  1 33  9 41 /
  51 19 59 27 49 17 57 25 /
  15 47  7 39 13 45  5 37 /
  63 31 55 23 61 29 53 21
  """

// A preset passes the same check as a custom matrix.
pub fn Preset.matrix(self) -> Matrix {
  matrices.parse(entries(self)) catch e { panic("the preset {@name} is invalid: {e}") }
}
