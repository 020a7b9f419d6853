# Reviews

## 2027-01-07, at 9d13f72
I found four small bugs, all in `save`, and none in the dithering. No save replaced a file without first keeping its bytes.

### What I tried
- 1,000 random PNGs of every color type, depth and filter, with random matrices, gammas and crops, against a separate model. The error figures, all three saved formats and their `.prev` copies agreed.
- Symbolic and hard links at either name, pipes, folders, devices, long and odd names, and dates far off.
- A kill or an interrupt during the copy, a copy that can't be written, another program's change during a save, and 150 pairs of sessions that saved one file through different links.
- Extreme gammas and crops, malformed matrices, a byte order mark, a frame that's cut short, and the program piped into itself.
- A 4096×4096 PNG of noise. Each command took 1 to 2 s with the load, but `error` took 5 s and 307 MB.
- The prompt, the menu and the history across two sessions, on a real terminal.

I ran as root, so I didn't try refusals for want of permission.

### Bugs, worst first
Each starts in a new folder, with `echo '808080 404040' > a.hex`.

1. **A name that isn't UTF-8 is saved under another name, so different files replace each other.** This script saves `é.hex`, `è.hex` and `à.hex`, and is in Latin-1:

       printf 'save \351.hex\nmatrix nearest\nsave \350.hex\ncrop 0 0 1 1\nsave \340.hex\n' | dither a.hex

   - Right: three files under those names, since `save FILE` writes FILE, or else three refusals.
   - Seen: exit code 0 and three "saved" lines, but none of the three names exists. All went to `�.hex` (U+FFFD), and the first picture is in neither that nor its copy. A piped `load` can't find such a name either, though the command line can.

2. **A refused save deletes a symbolic link under the copy's name.** The limit on a file's size stands in for a disk that has room for the new file, but not for the copy:

       head -c 100000 /dev/urandom > o.bin; echo earlier > z.bin; ln -s z.bin o.prev.bin
       (trap '' XFSZ; ulimit -f 10; echo 'save o.bin' | dither a.hex)

   - Right: a refusal, with `o.prev.bin` as it was. NOTES.md says that a refused command changes nothing, and that an earlier copy outlives a save that's refused before its copy is made. An ordinary file there does.
   - Seen: the save is refused, and `o.prev.bin` is gone. `o.bin` and `z.bin` are whole.

3. **A stopped save's hidden copy can outlast the next save.** Make `o.bin` 900 MB, run `echo 'save o.bin' | timeout -s INT 0.2 dither a.hex`, delete `o.bin`, and save it again.
   - Right: no hidden file is left, since README.md says that one stays "until the next one".
   - Seen: the save succeeds, and `.o.prev.bin.….saving~` stays, with 423 MB in it. A next save that did make a copy cleared such a file.

4. **Some symbolic links under the copy's name refuse the save.** With `echo 111111 > z.hex; ln -s z.hex o.hex; ln -s z.hex o.prev.hex`, type `save o.hex`.
   - Right: it's saved and kept, since NOTES.md says that a link under the copy's name is removed to make way. `o.hex` doesn't lead through that link.
   - Seen: it's refused with `"o.hex" links to it`, which is the wrong reason. With an ordinary `o.hex` and `ln -s o.prev.hex o.prev.hex`, it's refused with "the path or the operation is invalid". Nothing is lost.

### For the owner to decide
README.md or NOTES.md gives each of these, and I saw each happen.
- **A private file can get a copy that anyone can read.** Save over `o.hex` once, `chmod 600 o.hex`, and save something else over it. Its bytes are then in `o.prev.hex` with mode 644, the earlier copy's. Should a copy be as private as the file that it keeps?
- **The natural way to bring a version back is refused:** `load o.prev.hex`, then `save o.hex`. Going by way of another name works, but dithers the picture. Only renaming the copy by hand brings back the exact bytes.
- **A refused save can still cost the earlier copy.** If another program replaces `o.bin` during the copy, the save is refused, but `o.prev.bin` has been replaced, and the message doesn't say so.
- **A save waits without limit or message for a lock on its folder.** So a build script that's run under `flock .` hangs.
- **A hex frame that's cut off after a whole row loads as a shorter picture,** with no warning.
- **A thin flat strip can lose most of a step.** One row of `000041` under `lines` comes out black. That's within the spec's one step, and the error table shows it.
