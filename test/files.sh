#!/bin/sh
# Loads and saves on a real disk, for what the simulated one can't show.
set -eu

printf 'ff0000 0000ff\n' > flag.hex

# A frame can come through a pipe, or from a file that has no name left.
cat flag.hex | "$PROGRAM" /dev/stdin | grep -qx 'e0 03'
cp flag.hex gone.hex
exec 3< gone.hex
rm gone.hex
printf 'save gone.hex\n' | "$PROGRAM" /dev/fd/3 > out
cmp flag.hex gone.hex

# A save goes through a link to any folder.
mkdir work game
ln -s ../game/tiles.hex work/tiles.hex
(cd work && printf 'save tiles.hex\n' | "$PROGRAM" ../flag.hex > out)
test -L work/tiles.hex
cmp flag.hex game/tiles.hex

# A paint program replaces the frame's file. Many disks would give its old number to the next new
# file, which mustn't be taken for it.
cp flag.hex art.hex
{
  echo 'save ready.hex'
  for _ in $(seq 300); do [ -e ready.hex ] || sleep 0.1; done
  echo 00ff00 > draft && mv draft art.hex
  echo old > next.hex
  printf 'save next.hex\nsave art.hex\n'
} | "$PROGRAM" art.hex > out 2> refusals || test $? -eq 1
cmp flag.hex next.hex
grep -qx 00ff00 art.hex
test "$(wc -l < refusals)" -eq 1
grep -q '"art.hex" is the file' refusals
