#!/bin/sh
# Runs the built program, $PROGRAM, in an empty folder.
set -eu

printf 'ff0000 00ff00 0000ff\n' > flag.hex
"$PROGRAM" flag.hex < /dev/null > out
grep -qx 'e0 1c 03' out

"$PROGRAM" --help | grep -q usage
