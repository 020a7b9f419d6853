// Frames that several files of tests use.

pub const flag = "ff0000 00ff00 0000ff\n000000 808080 ffffff\n"
pub const flag_bytes: List<u8> = [0xe0, 0x1c, 0x03, 0x00, 0x6d, 0xff]

// The frame is in art.bin too, since any name can be loaded.
pub const save_files: [(Str, Str)] = [("a.hex", flag), ("art.bin", flag), ("old.bin", "old")]
