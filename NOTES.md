# Notes

## Open questions about the spec
None.

## Rules that must always hold
1. My custom matrix is accepted exactly when it's n×n and has each of 0 to n²−1 once, so its thresholds average to half a step.
2. A flat field, at any level and with any matrix, keeps its average.
3. No channel of any pixel lands more than one step from its input.
4. A pixel that's packed into a byte unpacks to the same three levels.
5. A command that's refused changes nothing: I keep my frame, matrix, crop and gamma.
6. The commands that I typed are there to recall in my next session.
7. What I save is what I was shown: a `.bin` has exactly those bytes, and a `.png` or `.hex`, loaded again with `nearest` and a gamma of 1, gives exactly those bytes.
8. Saving never changes the file that my frame was loaded from.
9. A save that's refused or interrupted leaves any old file whole, and never half of a new one under that name.
10. When a save has replaced a file with different bytes, the old bytes are all there under the `.prev` name.
11. A script saves nothing once a line other than a `save` has been refused.
12. A kept copy has the permissions of the file that it keeps, and is never more open than that while it's being written.
13. When a save says "saved", the picture is under exactly the name that I gave.

## Other rules
Dithering
- A session starts with `bayer4` and a gamma of 1. Only the history is kept between sessions.
- The entry m of an n×n matrix is a threshold of (m + ½)/n² steps for all three channels, and higher entries light up first. In `dots`, a dark dot grows outward from the middle of each tile. In `lines`, one row of the tile fills before the next starts.
- A flat field that cuts through tiles can lose most of a step. One row of `000041` under `lines` loses all its blue, which is ¾ of a step.
- A crop counts from 0 in the whole frame, and replaces the last crop. The matrix is tiled from the whole frame's top left corner, and errors cover just the crop.
- Gamma G turns an intensity v into 255 × (v/255)^(1/G), rounded. It replaces the last gamma, and errors are measured from its result.

Commands and the terminal
- In a custom matrix, commas may separate the entries, the slashes may be left out, and an entry may have a sign or leading zeros. In `compare`, `vs` may be left out after a name.
- A paste is one command. A pasted line break, or a pasted or piped tab, separates words as a space does, except inside a file's name, so only slashes mark a matrix's rows. A Tab that's typed at the prompt is dropped, as is any other control character that isn't an editing key.
- Ctrl-C cancels the line at the prompt, but ends the session while a command is running.
- A refused command prints its reason on standard error, as one line, and the next one still runs. Without the prompt, the exit code is then 1. It's 2 for a bad option, or if the frame on the command line can't be loaded. Control characters are escaped in a reason, and in a saved file's name.
- A `save` is any line whose first word is `save`. Once a script has stopped saving, that's the reason that each `save` gets, whatever else is wrong with it, and a good `load` doesn't start it again.
- A picture that's too wide for the terminal is drawn at half size, and then if need be in strips. A comparison's error tables go one below the other if they don't fit side by side. Headings may wrap, and so may one table on a terminal under about 40 columns.
- A terminal with only 16 or 256 colors gets the nearest ones, which can hide the pattern, and one line says that they're approximate.
- The history is in `$XDG_STATE_HOME/dither/history`, or else `$LOCALAPPDATA/dither/history`, or else `~/.local/state/dither/history`, and is never trimmed. It has the lines typed at the prompt, even refused ones. Piped commands aren't in it, and a terminal that can't edit a line, as with `TERM=dumb`, has none.
- One failure to read or save the history stops it for the session, with one warning. That includes another program holding the file for 2 seconds, and the file being a link out of its folder.

Loading
- A file's name is the rest of the line, with no quotes and no `~`. In any command, a byte that isn't UTF-8 is read as `�` (U+FFFD), so only the command line can load a file with such a name. `save` refuses a name with `�`, an LF or a CR inside it.
- A file that begins with PNG's signature is a PNG, whatever its name, and any other is a hex frame.
- A hex frame is UTF-8, its lines end in LF, CR LF or CR, and a line with no pixels is skipped. It has no stated size or limit, so one that's cut off after a whole row loads as a shorter picture, and a file of any size is read into memory.
- A PNG's stored values are used, and any gamma or color profile is ignored. Gray of fewer than 8 bits is scaled so that its top value is 255, and each channel becomes value × alpha / 255, rounded. An animated PNG loads as its still picture. The largest takes about 200 MB to load, and up to about 500 MB for `error`.
- Small slips in a PNG count as damage, though a paint program may overlook them: a bad checksum on a comment, a palette or transparency after the pixels, and a `tRNS` chunk beside an alpha channel. Bytes after the last chunk, and a palette or entries that go unused, are ignored.

Saving
- The frame's own file is the one that was read, even if it's been moved, and whatever is now under the name that was loaded or where that name led, by any spelling or link. It stays open and protected until another frame is loaded, but a name with no file under it is free. While its folder can't be reached, no existing file can be saved over.
- A save writes a hidden file and renames it over the old one. So it's refused for a named pipe, and even for a writable file in a folder that I can't write. It writes through a symbolic link, and another hard link keeps the old bytes.
- Even my own file is refused if I'm not in its group, unless that group has just the rights that everyone has. So 664 and 640 are refused, and 644 is saved and gets my group. The reason blames the folder, and an extra line before it names the group.
- Saves in one folder take turns where it can be locked, so a save also waits, without limit, for any other program that has locked it. A save is refused if it sees that another program has changed its file meanwhile, but a change in the instant before the rename can be lost.
- A save that's stopped may leave hidden files whose names end in `.saving~`, which I can delete. The next save of that name clears the picture's, but the copy's stays until a save of that name makes a copy again.

The kept copy
- Its name comes from the name as typed, even if that's a link or already has `.prev` in it, so `v1.2/my.art.HEX` is kept as `v1.2/my.art.prev.HEX`. It replaces even a file that I gave that name myself.
- It's an ordinary file, which takes the place of any symbolic link under its name once it's finished. Nothing is written through the link.
- It has the old file's read, write and execute bits, its group and its access list, and its owner if I may give files away.
- If it can't be made, the save is refused with a reason that names it. That's so if the old file can't be read, if a folder, a pipe or a read-only file is under the copy's name, or if the copy can't have the old file's group and that group's rights differ from everyone's.
- The save is also refused if the saved name leads to or through the copy's name, or if the copy's name is or leads to the frame's own file. So after `load out.prev.png`, I have to save under another name than `out.png`, unless there's nothing to keep.
- It's made once the new file is ready, and before the rename. So an earlier copy outlives a refused save, unless that's stopped between the two, as by a kill, a failing disk or another program's change to the file.
