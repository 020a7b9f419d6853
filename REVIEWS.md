# Reviews

## 2027-01-07, at 9d13f72
I found four small bugs, all in `save`, and none in the dithering. No save replaced a file without first keeping its bytes.

### What I tried
- 1,000 random PNGs of every color type, depth and filter, with random matrices, gammas and crops, against a separate model. The error figures, all three saved formats and their `.prev` copies agreed.
- Symbolic and hard links at either name, pipes, folders, devices, long and odd names, and dates far off.
- A kill or an interrupt during the copy, a copy that can't be written, another program's change during a save, and 150 pairs of sessions that saved one file through different links.
- Extreme gammas and crops, malformed matrices, a byte order mark, a frame that's cut short, and the program piped into itself.
- A 4096×4096 PNG of noise. Each command took 1 to 2 s with the load, but `error` took 5 s and 307 MB.
- The prompt, the menu and the history across two sessions, on a real terminal.

I ran as root, so I didn't try refusals for want of permission.

### Bugs, worst first
Each starts in a new folder, with `echo '808080 404040' > a.hex`.

1. **A name that isn't UTF-8 is saved under another name, so different files replace each other.** This script saves `é.hex`, `è.hex` and `à.hex`, and is in Latin-1:

       printf 'save \351.hex\nmatrix nearest\nsave \350.hex\ncrop 0 0 1 1\nsave \340.hex\n' | dither a.hex

   - Right: three files under those names, since `save FILE` writes FILE, or else three refusals.
   - Seen: exit code 0 and three "saved" lines, but none of the three names exists. All went to `�.hex` (U+FFFD), and the first picture is in neither that nor its copy. A piped `load` can't find such a name either, though the command line can.

2. **A refused save deletes a symbolic link under the copy's name.** The limit on a file's size stands in for a disk that has room for the new file, but not for the copy:

       head -c 100000 /dev/urandom > o.bin; echo earlier > z.bin; ln -s z.bin o.prev.bin
       (trap '' XFSZ; ulimit -f 10; echo 'save o.bin' | dither a.hex)

   - Right: a refusal, with `o.prev.bin` as it was. NOTES.md says that a refused command changes nothing, and that an earlier copy outlives a save that's refused before its copy is made. An ordinary file there does.
   - Seen: the save is refused, and `o.prev.bin` is gone. `o.bin` and `z.bin` are whole.

3. **A stopped save's hidden copy can outlast the next save.** Make `o.bin` 900 MB, run `echo 'save o.bin' | timeout -s INT 0.2 dither a.hex`, delete `o.bin`, and save it again.
   - Right: no hidden file is left, since README.md says that one stays "until the next one".
   - Seen: the save succeeds, and `.o.prev.bin.….saving~` stays, with 423 MB in it. A next save that did make a copy cleared such a file.

4. **Some symbolic links under the copy's name refuse the save.** With `echo 111111 > z.hex; ln -s z.hex o.hex; ln -s z.hex o.prev.hex`, type `save o.hex`.
   - Right: it's saved and kept, since NOTES.md says that a link under the copy's name is removed to make way. `o.hex` doesn't lead through that link.
   - Seen: it's refused with `"o.hex" links to it`, which is the wrong reason. With an ordinary `o.hex` and `ln -s o.prev.hex o.prev.hex`, it's refused with "the path or the operation is invalid". Nothing is lost.

### For the owner to decide
README.md or NOTES.md gives each of these, and I saw each happen.
- **A private file can get a copy that anyone can read.** Save over `o.hex` once, `chmod 600 o.hex`, and save something else over it. Its bytes are then in `o.prev.hex` with mode 644, the earlier copy's. Should a copy be as private as the file that it keeps?
- **The natural way to bring a version back is refused:** `load o.prev.hex`, then `save o.hex`. Going by way of another name works, but dithers the picture. Only renaming the copy by hand brings back the exact bytes.
- **A refused save can still cost the earlier copy.** If another program replaces `o.bin` during the copy, the save is refused, but `o.prev.bin` has been replaced, and the message doesn't say so.
- **A save waits without limit or message for a lock on its folder.** So a build script that's run under `flock .` hangs.
- **A hex frame that's cut off after a whole row loads as a shorter picture,** with no warning.
- **A thin flat strip can lose most of a step.** One row of `000041` under `lines` comes out black. That's within the spec's one step, and the error table shows it.

## 2027-01-07, a second review, at 99735b7
The code is as the review above found it, so its bugs and questions stand. I found four more small bugs: two with permissions, and two at the prompt. I saw no wrong picture or figure, and no save replaced a file without keeping its bytes.

### What I tried
- Permissions: read-only, unreadable and other people's files, copies and histories, and read-only, unlistable and sticky folders. I stayed root, but dropped the capabilities that override a file's mode. `setpriv --bounding-set=-all` does that in the steps below.
- 4,273 PNGs that other programs made, with Go's copy of PngSuite among them, against Go's decoder. The 4,257 that loaded had the same bytes and error maps, and the rest were 16-bit, interlaced or damaged.
- The prompt: pastes, tabs, typing ahead, filtering the menu, signals, a hangup, a resize, terminals of size 0 and 1, and redirected output.
- The history: a million entries, bad bytes, a pasted 256×256 matrix, no `HOME`, and its folder deleted during a session.
- Scripts with a failed step, closed or full standard streams, and text that's nearly a hex frame or a command.
- The largest PNGs, square and thin, saved as `.png` and `.hex`, and the square one drawn on terminals of each color depth. The slowest command was `error` on 1×16,777,216, at 9 s. Loading that shape as a hex frame took the most memory, at 627 MB.

### Bugs, worst first
Each starts in a new folder, with `umask 022; echo '808080 404040' > a.hex`.

1. **A first copy doesn't get the old file's permissions, so one person's save locks their colleagues out of a shared file.** The `chown` makes the first save someone else's, in the same group:

       echo old > o.hex; chmod 664 o.hex
       echo 'save o.hex' | dither a.hex
       chown 1234 o.hex o.prev.hex
       printf 'matrix nearest\nsave o.hex\n' | setpriv --bounding-set=-all dither a.hex

   - Right: `o.prev.hex` has mode 664, since NOTES.md says that a first copy gets the old file's permissions. The second save then works.
   - Seen: `o.hex` stays 664, but the copy is 644. The second save is refused with `can't keep the old file as "o.prev.hex": access is denied`, though the group may write the file and the folder. Under `umask 077`, a 644 file's copy is 600.

2. **Two pasted `save` lines report success, and write neither file.** At the prompt of `dither a.hex`, paste these two lines together, and press Enter:

       save o.png
       save o.bin

   - Right: a refusal, or at least no line break in a file's name. NOTES.md says that a paste is one command, but also that a pasted line break acts as a space does.
   - Seen: `saved 2×1 to o.png\x0asave o.bin`, and one file with a real line break in its name. An existing `o.png` keeps its old picture. Any commands between the two go into the name as well.

3. **My own writable file is refused, with a wrong reason, if I'm not in its group.** That's how `sudo chown me FILE` can leave one.

       echo old > o.hex; chgrp 555 o.hex; chmod 664 o.hex
       echo 'save o.hex' | setpriv --bounding-set=-all dither a.hex

   - Right: it's saved, since README.md and NOTES.md ask only that I can write in the folder and rename, and both work from the shell. Or else the refusal says that the group is the trouble.
   - Seen: `"o.hex (it's writable, but its replacement couldn't be created in the same folder)": access is denied`, while `save new.hex` works there. Mode 640 is refused too, and 644 is saved. Nothing is lost.

4. **A typed tab joins two words.** At the prompt, type `gamma`, Tab, `2` and Enter.
   - Right: a gamma of 2, since NOTES.md says that a tab separates a command's words as a space does. A pasted or piped one does.
   - Seen: the tab is dropped, and the line is refused with `there's no command "gamma2"`.

### For the owner to decide
I saw each of these happen. The first two follow from NOTES.md and README.md, and neither mentions the others.
- **After a refused `load`, a script saves the previous picture under the next name.** Pipe in `load hero.hex`, `save hero.bin`, `load boss.hex` and `save boss.bin`, with a typo in `boss.hex`. Then `boss.bin` has the hero, and its line says "saved". There's a refusal and exit code 1, and the old file is kept. With `save boss.hex` as the last line, the artwork that didn't load is what's replaced. Should a script stop, or stop saving, at its first refusal?
- **A file that I named `walk.prev.hex` myself is lost** when `save walk.hex` keeps its copy. The line doesn't say that anything was under that name.
- **Ctrl-C while a picture is being drawn ends the session,** and the matrix, gamma and crop go with it. At the prompt it only cancels the line. It's the natural key to press, since `load` always draws the whole frame before it can be cropped: 13,000 lines for 1920×1080 on a terminal 80 wide.
- **If the frame's folder becomes unreachable, no existing file can be saved over, in any folder.** After `load d/a.hex` and `chmod 000 d`, a first `save n.hex` works, and a second is refused with `"d/a.hex": access is denied`.
