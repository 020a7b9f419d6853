// When a save keeps the old file, and under what name.
import file_details
import io
import server/scenarios { read_file, read_file_bytes, write_file }
import ./machine { check_refused, on_disk, output, with_files }
import ./samples { flag_bytes, save_files }

test "a replaced file is kept byte for byte, with .prev before its ending" with scenarios {
  (name, copy_name) = each(
    ("out.png", "out.prev.png"),
    ("v1.2/my.art.HEX", "v1.2/my.art.prev.HEX"),
    ("out.prev.bin", "out.prev.prev.bin"),
    (".bin", ".prev.bin"),
    ("画 1..Bin", "画 1..prev.Bin"),
  )

  // The second has the size of the new .bin, and differs only in its last byte.
  contents: List<u8> =
    each([], flag_bytes[..5] + [0xfe], List.filled_by(70_000, at => u8(at % 251)))
  with_files(save_files, () => {
    write_file(name, contents)
    write_file(copy_name, "earlier")
    expect output("load a.hex\nsave {name}")
      .ends_with("\nsaved 3×2 to {name}, and kept the old one as {copy_name}\n")
    expect read_file_bytes(copy_name) == contents
  })
}

test "a save that replaces nothing, or the same bytes, leaves the earlier copy" with scenarios {
  ending = each("bin", "png", "hex")
  with_files(save_files, () => {
    write_file("out.prev.{ending}", "earlier")
    expect output("load a.hex\nsave out.{ending}\nsave out.{ending}")
      .ends_with("\nsaved 3×2 to out.{ending}".repeat(2) + "\n")
    expect read_file("out.prev.{ending}") == "earlier"
  })
}

test "the copy's name is printed without passing a color code on" with scenarios {
  with_files(save_files, () => {
    write_file("\u{1b}[8m.bin", "old")
    expect output("load a.hex\nsave \u{1b}[8m.bin").ends_with(" as \\x1b[8m.prev.bin\n")
  })
}

table Hindrance  | reason: Str {
  folder         | "it's a folder"
  pipe           | "it's a pipe, a socket or a device that can't be used here"
  read_only_copy | "access is denied"
  unreadable     | "\"old.bin\": access is denied"
}

test "a save whose copy can't be made is refused, and names the copy" with scenarios {
  hindrance = each(Hindrance.all)
  with_files(save_files, () => {
    on_disk(() => match hindrance {
      :folder => io.make_folders("old.prev.bin")
      :pipe => file_details.make_pipe("old.prev.bin", 0o666)
      :read_only_copy => {
        io.save("old.prev.bin", "earlier")
        file_details.chmod("old.prev.bin", 0o444)
      }
      :unreadable => file_details.chmod("old.bin", 0o200)
    })

    check_refused(
      "load a.hex\nsave old.bin",
      "can't keep the old file as \"old.prev.bin\": {hindrance.reason}",
    )
  })
}
