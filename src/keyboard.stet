// The line editor drops a typed byte that isn't UTF-8, so é.hex and è.hex in Latin-1 would both
// become .hex. This gives it U+FFFD instead, as a pasted or piped byte gets.
import screen_io { ScreenIo }

pub data Utf8Keys {}

pub Utf8Keys is ScreenIo {
  forward size, palette, is_full_screen, hold, release, draw, write, wait_for_resize, suspend

  // This goes past `max_bytes` to finish a character. The editor only sets that limit so as not to
  // read beyond an Enter, and an Enter ends any character.
  fn read(self, max_bytes: Size) -> ScreenIo.read {
    answer = ScreenIo.read(max_bytes)
    :bytes(first) = answer else return answer
    var bytes = copy first
    while bytes.trim_partial_char().size < bytes.size {
      match ScreenIo.read(1) {
        :bytes(next) => bytes += next
        :closed | :timed_out | :canceled | :malformed => break  // The character stays unfinished.
      }
    }

    :bytes(bytes.utf8_lossy().into_bytes())
  }
}
