#!/bin/sh
# Views that match a great many patterns still end soon. The limits here leave room for a slow
# machine, and slow/waits.sh holds many more views to those in README.md.
set -eu

# Takes the limit in seconds, the names of the sky that's known and the one that's seen, and the
# glimpse's options.
expect_lost_within() {
  seconds=$1 sky=$2 seen=$3
  shift 3
  "$PROGRAM" glimpse "$seen.txt" "$@" | timeout "$seconds" "$PROGRAM" solve "$sky.txt" "$sky.idx" - \
    > out || true
  grep -q "^still lost: too few stars" out || { echo "$sky $*: not lost in $seconds s"; exit 1; }
}

"$PROGRAM" sky -o sky.txt
"$PROGRAM" index sky.txt -o sky.idx
expect_lost_within 30 sky sky --fov 120 --jitter 1.5
expect_lost_within 30 sky sky --fov 90 --jitter 2

# Each star is one of four, in a row two pixels long.
"$PROGRAM" sky --stars 2500 |
  awk '!/^#/ { for (i = 0; i < 4; i++) print $1, $2 - ($2 > 0 ? i : -i) / 100 }' > four.txt
"$PROGRAM" index four.txt -o four.idx
expect_lost_within 15 four four --seed 2 --fov-range 12:18

# In whole degrees, another sky's view gives thousands of guesses that each hit a fifth of its spots.
for seed in 1 2; do
  "$PROGRAM" sky --seed $seed | awk '!/^#/ { printf "%.0f %.0f\n", $1, $2 }' > whole$seed.txt
done
"$PROGRAM" index whole1.txt -o whole1.idx
expect_lost_within 45 whole1 whole2 --fov 60 --seed 8
