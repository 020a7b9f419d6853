#!/usr/bin/env python3
# Loads and saves the largest PNGs. Python's zlib writes and reads them here, as another program would.
import os, struct, subprocess, zlib

MAX_PIXELS = 1 << 24
SIGNATURE = b"\x89PNG\r\n\x1a\n"


def chunk(kind, body):
    return struct.pack(">I", len(body)) + kind + body + struct.pack(">I", zlib.crc32(kind + body))


def png(width, height, depth, color_type, compressed):
    header = struct.pack(">IIBBBBB", width, height, depth, color_type, 0, 0, 0)
    return SIGNATURE + chunk(b"IHDR", header) + chunk(b"IDAT", compressed) + chunk(b"IEND", b"")


def read(name):
    with open(name, "rb") as file:
        return file.read()


# Loads `contents`, runs the commands, and returns the refusals.
def run(contents, commands):
    with open("art", "wb") as file:
        file.write(contents)
    result = subprocess.run(
        [os.environ["PROGRAM"]], input="load art\n" + commands, encoding="utf-8",
        stdout=subprocess.DEVNULL, stderr=subprocess.PIPE)
    assert result.returncode == (result.stderr != ""), result
    return result.stderr


# Each is red and then clear, by turns. The thin ones are tiny files.
last_saved = {}
pair = b"\xff\x00\x00\xff\x12\x34\x56\x00"
for width, height, stored in [
    (4096, 4096, (b"\0" + pair * 2048) * 4096),
    (MAX_PIXELS, 1, b"\0" + pair * (MAX_PIXELS // 2)),
    (1, MAX_PIXELS, (b"\0" + pair[:4] + b"\0" + pair[4:]) * (MAX_PIXELS // 2)),
]:
    commands = "save out.bin\nsave out.hex\nsave out.png\n"
    assert run(png(width, height, 8, 6, zlib.compress(stored)), commands) == ""
    assert read("out.bin") == b"\xe0\x00" * (MAX_PIXELS // 2)

    text = read("out.hex")
    assert text.replace(b"\n", b" ") == b"ff0000 000000 " * (MAX_PIXELS // 2)
    assert text[7 * width - 1::7 * width] == b"\n" * height and text.count(b"\n") == height

    saved = read("out.png")
    compressed = saved[41:-16]
    assert saved == png(width, height, 8, 2, compressed)
    assert zlib.decompress(compressed) == stored.replace(pair[:4], b"\xff\0\0").replace(pair[4:], b"\0\0\0")

    # Each shape replaces the files of the one before, but they all have the same .bin.
    for name, contents in last_saved.items():
        assert read(name) == contents
    assert not os.path.exists("out.prev.bin")
    last_saved = {"out.prev.hex": text, "out.prev.png": saved}

# A header of one pixel, with data that would unpack to 16 GB.
packer = zlib.compressobj()
zeros = [packer.compress(bytes(1 << 24)) + packer.flush(zlib.Z_FULL_FLUSH) for _ in range(2)]
assert "too much pixel data" in run(png(1, 1, 8, 0, zeros[0] + zeros[1] * 1000), "")

# A hex frame can be too large for a PNG, which then takes only a crop of it.
commands = "save out.png\nsave big.bin\ncrop 1 0 4096 4096\nsave part.png\n"
refusals = run((b"ffffff " * 4097 + b"\n") * 4096, commands)
assert refusals == 'dither: "out.png": 4097×4096 is too large for a PNG, which may have 16,777,216 pixels\n'
assert read("out.png") == saved
assert read("big.bin") == b"\xff" * 4097 * 4096
assert read("part.png")[16:24] == struct.pack(">II", 4096, 4096)
