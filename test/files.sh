#!/bin/sh
# Loads and saves on a real disk, for what the simulated one can't show.
set -eu

printf 'ff0000 0000ff\n' > flag.hex

# A frame can come through a pipe, or from a file that has no name left.
cat flag.hex | "$PROGRAM" /dev/stdin | grep -qx 'e0 03'
cp flag.hex gone.hex
exec 3< gone.hex
rm gone.hex
printf 'save gone.hex\n' | "$PROGRAM" /dev/fd/3 > out
cmp flag.hex gone.hex

# A save goes through a link to any folder.
mkdir work game
ln -s ../game/tiles.hex work/tiles.hex
(cd work && printf 'save tiles.hex\n' | "$PROGRAM" ../flag.hex > out)
test -L work/tiles.hex
cmp flag.hex game/tiles.hex

# The old file is kept beside the link, and stays private.
chmod 600 game/tiles.hex
(cd work && printf 'crop 0 0 1 1\nsave tiles.hex\n' | "$PROGRAM" ../flag.hex > out)
cmp flag.hex work/tiles.prev.hex
test "$(ls -A game)" = tiles.hex
ls -l work/tiles.prev.hex | grep -q '^-rw-------'

# Neither the umask nor the earlier copy has a say in a copy's permissions.
for mode in 664 600 640; do
  echo "$mode" > shared.hex
  chmod "$mode" shared.hex
  (umask 077 && printf 'save shared.hex\n' | "$PROGRAM" flag.hex > out)
  grep -qx "$mode" shared.prev.hex
  test -n "$(find shared.prev.hex -perm "$mode")"
done

# A link under the copy's name outlasts a copy that doesn't fit.
head -c 100000 /dev/zero > big.bin
ln -s other.bin big.prev.bin
printf 'save big.bin\n' |
  (trap '' XFSZ && ulimit -f 10 && "$PROGRAM" flag.hex > out 2> refusals) || test $? -eq 1
grep -q big.prev.bin refusals
test "$(readlink big.prev.bin)" = other.bin
test "$(wc -c < big.bin)" -eq 100000
test -z "$(find . -name '.big*')"

# It makes way if it leads to the same file as the saved name, or to itself.
ln -s twin.hex one.hex
for target in twin.hex one.prev.hex; do
  echo "$target" > twin.hex
  ln -s "$target" one.prev.hex
  printf 'save one.hex\n' | "$PROGRAM" flag.hex > out
  cmp flag.hex twin.hex
  test ! -L one.prev.hex
  grep -qx "$target" one.prev.hex
  rm one.prev.hex
done

# The disk takes this name, but not the copy's, which is five bytes longer.
long=$(printf '%0251d' 0)
echo old > "$long.hex"
printf 'save %s.hex\n' "$long" | "$PROGRAM" flag.hex > out 2> refusals || test $? -eq 1
grep -q "$long.prev.hex" refusals
grep -qx old "$long.hex"

# Eight sessions save a different pixel each, at once. The last two are left.
echo '000000 240000 490000 6d0000 920000 b60000 db0000 ff0000' > reds.hex
for x in 0 1 2 3 4 5 6 7; do
  printf 'matrix nearest\ncrop %s 0 1 1\nsave red.hex\n' "$x" | "$PROGRAM" reds.hex > "red$x.out" &
done
wait
test "$(cat red?.out | grep -c '^saved')" -eq 8
test "$(cat red?.out | grep -c 'kept the old one')" -eq 7
test "$(sort -u red.hex red.prev.hex | wc -l)" -eq 2

# A paint program replaces the frame's file. Many disks would give its old number to the next new
# file, which mustn't be taken for it.
cp flag.hex art.hex
{
  echo 'save ready.hex'
  for _ in $(seq 300); do [ -e ready.hex ] || sleep 0.1; done
  echo 00ff00 > draft && mv draft art.hex
  echo old > next.hex
  printf 'save next.hex\nsave art.hex\n'
} | "$PROGRAM" art.hex > out 2> refusals || test $? -eq 1
cmp flag.hex next.hex
grep -qx 00ff00 art.hex
test "$(wc -l < refusals)" -eq 1
grep -q '"art.hex" is the file' refusals
