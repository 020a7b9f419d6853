# Notes

## Open questions about the spec
None.

## Rules that must always hold
1. My custom matrix is accepted exactly when it's n×n and has each of 0 to n²−1 once, so its thresholds average to half a step.
2. A flat field, at any level and with any matrix, keeps its average.
3. No channel of any pixel lands more than one step from its input.
4. A pixel that's packed into a byte unpacks to the same three levels.
5. A command that's refused changes nothing: I keep my frame, matrix, crop and gamma.
6. The commands that I typed are there to recall in my next session.
7. What I save is what I was shown: a `.bin` has exactly those bytes, and a `.png` or `.hex`, loaded again with `nearest` and a gamma of 1, gives exactly those bytes.
8. Saving never changes the file that my frame was loaded from.
9. A save that's refused or interrupted leaves any old file whole, and never half of a new one under that name.
10. When a save has replaced a file with different bytes, the old bytes are all there under the `.prev` name.
11. A script saves nothing once a line other than a `save` has been refused.
12. A kept copy has the permissions of the file that it keeps, and is never more open than that while it's being written.
13. When a save says "saved", the picture is under exactly the name that I gave.

## Other rules
- A session starts with `bayer4` and a gamma of 1. Only the history is kept between sessions.
- The entry m of an n×n matrix is a threshold of (m + ½)/n² steps, and higher entries light up first. All three channels use the same entry.
- A flat field's close bound, 1/(2n²) of a step, is for whole tiles of an n×n matrix. A field that cuts through tiles is only promised less than one step: one row of `000041` under `lines` loses all its blue, which is ¾ of a step.
- `mean` is unsigned, and `bias` is the same mean with its sign.
- In `dots`, a dark dot grows outward from the middle of each tile. In `lines`, one row of the tile fills before the next starts.
- The matrix is tiled from the whole frame's top left corner, so a crop never shifts the pattern.
- A crop counts from 0 in the whole frame, replaces the last crop, and is refused if it doesn't fit. Errors cover just the crop.
- Gamma G turns an intensity v into 255 × (v/255)^(1/G), rounded. It replaces the last gamma, and errors are measured from its result.
- A file that begins with PNG's signature is a PNG, whatever its name. Any other is a hex frame.
- A hex frame is UTF-8, and its lines end in LF, CR LF or CR. A line with no pixels is skipped.
- A hex frame has no stated size or limit. So one that's cut off after a whole row loads as a shorter picture, and `load` reads a file of any size into memory.
- A PNG is gray, RGB or indexed, at up to 8 bits a sample, and its stored values are laid over black. It's refused if it's 16-bit, interlaced or damaged, or has more than 16,777,216 pixels. An animated one loads as its still picture.
- Small slips in a PNG count as damage, though a paint program may overlook them: a bad checksum on a comment, a palette or transparency after the pixels, and a `tRNS` chunk beside an alpha channel. What no pixel needs is ignored: bytes after the last chunk, and a palette or entries that go unused.
- Loading a frame clears the crop, and keeps the matrix and the gamma. The rest of the line is the file's name, with no quotes and no `~`.
- `save` writes the crop as `show` would draw it, as `.bin`, `.png` or `.hex`, and changes nothing in the session. Its name is read as for `load`, and is printed as typed, but with any control characters escaped. The limit on a PNG's pixels counts just the crop.
- `save` refuses the frame's own file by any spelling or link. That's the file that was read, even if it's been moved, and whatever is now under the name that was loaded or at the place where that name led. A name with no file under it is free, and so is the last frame's once another is loaded. The file stays open until then. While the frame's folder can't be reached, no existing file can be saved over.
- `save` writes a new file and renames it over the old one, and is refused where it can't rename. So it's refused even for a writable file in a folder that can't be written, and for a named pipe. It writes through a symbolic link, and another hard link keeps the old bytes.
- Even my own file is refused if I'm not in its group, unless that group has just the rights that everyone has. So 664 and 640 are refused, and 644 is saved and gets my group. The reason blames the folder, and an extra line before it names the group.
- `save` keeps an ordinary file that it replaces with different bytes, under the name as typed with `.prev` before its ending. That replaces any earlier copy, even a file that I gave that name myself, which otherwise stays.
- `save out.png` is refused when its copy would replace the frame's own file, as after `load out.prev.png`. Saving under another name works.
- If the copy can't be made, the save is refused with a reason that names it. That's so if the old file can't be read, or if the copy's name has a folder, a pipe or a read-only file. It's also so if the name that's saved leads to or through the copy's name, by any symbolic link on the way. Reaching the same file by another name is no obstacle.
- The finished copy takes the place of a symbolic link under its name, even one that leads nowhere or to itself, and nothing is written through it. Until then the link stays. One that leads to the frame's own file refuses the save.
- The copy is made once the new file is ready, and before the rename. So an earlier copy outlives a refused save, unless that's stopped between the two, as by a kill, a failing disk or another program's change to the file. The file itself isn't replaced then.
- A copy's permissions are the old file's read, write and execute bits, its group and its access list, and its owner if I may give files away. Where the copy can't have that group, the save is refused, unless the group has just the rights that everyone has.
- Saves in one folder take turns, where the folder can be locked, so a save also waits for any other program that has locked it. A save is refused if it sees that another program has changed its file in the meantime.
- `compare` and `error` print once, and don't change what's chosen. `vs` may be left out after a name.
- A paste is one command, so several that are pasted at once don't run one by one. A pasted line break, or a pasted or piped tab, separates a command's words as a space does, except inside a file's name. So a matrix can be pasted over several lines, but only slashes mark its rows. A Tab that's typed at the prompt is dropped, as is any other control character that isn't an editing key.
- In any command, a byte that isn't UTF-8 is read as `�` (U+FFFD), whether it's typed, pasted or piped. So only the command line can load a file with such a name.
- In a custom matrix, commas may separate the entries, and the slashes may be left out. An entry may have a sign or leading zeros.
- A picture that's too wide for the terminal is drawn at half size, and then if need be in strips, one below another. A comparison's two error tables go one below the other if they don't fit side by side. Headings may wrap, and so may one table on a terminal under about 40 columns.
- A terminal with only 16 or 256 colors gets the nearest ones, which can hide the pattern. One line says that they're approximate, whether commands are typed or piped.
- Lines typed at the prompt go in the history, even refused ones. Piped commands don't, and nor do those on a terminal that can't edit a line.
- Ctrl-C cancels the line at the prompt, but ends the session while a command is running.
- One failure to read or save the history, even another program holding the file for 2 seconds, stops it for the session. There's one warning, and the session goes on. It isn't saved if the file is a link out of its folder, and it's never trimmed.
- A script is any run whose commands come from a pipe or a file, and a `save` is any line whose first word is `save`. Once a script has stopped saving, that's the reason that each `save` gets, whatever else is wrong with it.
- A refused command prints its reason on standard error, as one line with any control characters escaped, and the next one still runs. Without the prompt, the exit code is then 1. It's 2 for a bad option, or if the frame on the command line can't be loaded.
