# Notes

## Open questions about the spec
- **How close is "to within the rounding of one step"?** It's taken strictly. Over whole tiles of an n×n matrix, a flat field's average is off by at most 1/(2n²) of a step. A field that cuts through tiles sees only some of the thresholds, and is only promised less than one step. One row of `000041` under `lines` loses all its blue, which is ¾ of a step.
- **Is the "mean error" signed?** The spec doesn't say, so both are printed: `mean` ignores the sign, and `bias` keeps it.
- **Should several commands that are pasted at the prompt run one by one?** A paste is taken as one command, so that a matrix can be pasted over several lines, and several commands are refused. A line that starts with a command's name could start a new one.
- **Should the history try harder?** After one failure, even another program holding the file for 2 seconds, the rest of the session isn't saved. It could try again at each line. It also isn't saved on a terminal that can't edit a line, or if the file is a link out of its folder, and it's never trimmed.
- **Should a frame state its size, or have a limit?** It has neither. So a file that's cut off after a whole row loads as a shorter picture, and `load` reads a file of any size into memory.

## Rules that must always hold
1. My custom matrix is accepted exactly when it's n×n and has each of 0 to n²−1 once, so its thresholds average to half a step.
2. A flat field, at any level and with any matrix, keeps its average.
3. No channel of any pixel lands more than one step from its input.
4. A pixel that's packed into a byte unpacks to the same three levels.
5. A command that's refused changes nothing: I keep my frame, matrix, crop and gamma.
6. The commands that I typed are there to recall in my next session.

## Other rules
- A session starts with `bayer4` and a gamma of 1. Only the history is kept between sessions.
- The entry m of an n×n matrix is a threshold of (m + ½)/n² steps, and higher entries light up first. All three channels use the same entry.
- In `dots`, a dark dot grows outward from the middle of each tile. In `lines`, one row of the tile fills before the next starts.
- The matrix is tiled from the whole frame's top left corner, so a crop never shifts the pattern.
- A crop counts from 0 in the whole frame, replaces the last crop, and is refused if it doesn't fit. Errors cover just the crop.
- Gamma G turns an intensity v into 255 × (v/255)^(1/G), rounded. It replaces the last gamma, and errors are measured from its result.
- A frame's file is UTF-8, and its lines end in LF, CR LF or CR. A line with no pixels is skipped.
- Loading a frame clears the crop, and keeps the matrix and the gamma. The rest of the line is the file's name, with no quotes and no `~`.
- `compare` and `error` print once, and don't change what's chosen. `vs` may be left out after a name.
- A tab or a pasted line break separates a command's words as a space does. So a matrix can be pasted over several lines, but only slashes mark its rows.
- In a custom matrix, commas may separate the entries, and the slashes may be left out. An entry may have a sign or leading zeros.
- A picture that's too wide for the terminal is drawn at half size, and then if need be in strips, one below another. A comparison's two error tables go one below the other if they don't fit side by side. Headings may wrap, and so may one table on a terminal under about 40 columns.
- A terminal with only 16 or 256 colors gets the nearest ones, which can hide the pattern. One line says that they're approximate, whether commands are typed or piped.
- Lines typed at the prompt go in the history, even refused ones. Piped commands don't, and nor do those on a terminal that can't edit a line. If the history can't be read or saved, there's one warning and the session goes on.
- A refused command prints its reason on standard error, as one line with any control characters escaped, and the next one still runs. Without the prompt, the exit code is then 1. It's 2 for a bad option, or if the frame on the command line can't be loaded.
