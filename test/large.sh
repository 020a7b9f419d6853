#!/bin/sh
# Runs each command on a flat 1024×1024 frame, with a custom 256×256 matrix.
set -eu

awk 'BEGIN { for (y = 0; y < 1024; y++) { for (x = 0; x < 1024; x++) printf "808080 "; print "" } }' > gray.hex
entries=$(awk 'BEGIN { for (i = 0; i < 65536; i++) printf "%d ", i * 40503 % 65536 }')

printf 'matrix %s\nload gray.hex\n' "$entries" | "$PROGRAM" > out
test "$(wc -l < out)" -eq 1030
# With this many thresholds, no channel's average moves by even 0.005.
test "$(tail -n 3 out | grep -c ' 0\.00$')" -eq 3

printf 'gamma 2.2\ncompare dots\nerror\ncrop 1000 1000 24 24\n' | "$PROGRAM" gray.hex --color on | tail -n 29 > out
grep -qx '24×24 at 1000,1000 of 1024×1024, gamma 2.2, bayer4' out
