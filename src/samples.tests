// Frames that several files of tests use, and what the program prints for them.

pub const flag = "ff0000 00ff00 0000ff\n000000 808080 ffffff\n"
pub const flag_bytes: List<u8> = [0xe0, 0x1c, 0x03, 0x00, 0x6d, 0xff]

pub const flag_shown = """
  3×2, gamma 1, bayer4
  e0 1c 03
  00 6d ff
  error  mean  worst   bias
  red    3.12  18.71  -3.12
  green  3.12  18.71  -3.12
  blue   7.17  43.00  -7.17
  """

pub const flag_by_nearest = """
  3×2, gamma 1, nearest
  e0 1c 03
  00 92 ff
  error  mean  worst   bias
  red    2.95  17.71  +2.95
  green  2.95  17.71  +2.95
  blue   7.00  42.00  +7.00
  """

pub const grays = "808080 404040\n"

pub const grays_shown = """
  2×1, gamma 1, bayer4
  6d 49
  error   mean  worst    bias
  red    13.79  18.71   -4.93
  green  13.79  18.71   -4.93
  blue   32.00  43.00  -11.00
  """

// After it has been saved as a .png or a .hex.
pub const grays_reloaded = """
  2×1, gamma 1, bayer4
  6d 49
  error  mean  worst   bias
  red    0.21   0.29  +0.07
  green  0.21   0.29  +0.07
  blue   0.00   0.00   0.00
  """

// The frame is in art.bin too, since any name can be loaded.
pub const save_files: [(Str, Str)] = [("a.hex", flag), ("art.bin", flag), ("old.bin", "old")]
