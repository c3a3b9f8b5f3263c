#!/bin/sh
# Views that match a great many patterns still end soon. The limits here leave room for a slow
# machine, and slow/waits.sh holds many more views to those in README.md.
set -eu
. "$(dirname "$0")/helpers.sh"

expect_exit 0 sky -o sky.txt
expect_exit 0 index sky.txt -o sky.idx
expect_lost_within 30 sky sky --fov 90 --jitter 2

# These counts of lookups pin the count of votes that ends a search, without a range and with one.
expect_lost_within 30 sky sky --fov 120 --jitter 1.5
expect_text out "(2,424 spots, 18,554 lookups)"
expect_lost_within 30 sky sky --ra 83 --dec -5 --roll 30 --fov 60 --jitter 4 --fov-range 45:90
expect_text out "still lost: too few stars confirm any orientation (712 spots, 3,492 lookups)"

# Each star is one of four, in a row two pixels long.
"$PROGRAM" sky --stars 2500 |
  awk '!/^#/ { for (i = 0; i < 4; i++) print $1, $2 - ($2 > 0 ? i : -i) / 100 }' > four.txt
expect_exit 0 index four.txt -o four.idx
expect_lost_within 15 four four --seed 2 --fov-range 12:18

# In whole degrees, another sky's view gives thousands of guesses that each hit a fifth of its spots.
make_whole_degree_skies
expect_lost_within 45 whole1 whole2 --fov 60 --seed 8

# A dense cluster gives thousands of wrong guesses too. This one is 1,000 stars, 1.5 degrees wide.
for seed in 1 2; do
  "$PROGRAM" sky --seed $seed | awk '
    NR > 1 && NR <= 1001 { print 83 + 1.5 * $1 / 360, 1.5 * $2 / 180; next }
    { print }' > cluster$seed.txt
done
expect_exit 0 index cluster1.txt -o cluster1.idx
expect_lost_within 30 cluster1 cluster2 --ra 83 --dec 0
