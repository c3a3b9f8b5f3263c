#!/bin/sh
# Runs the built program, $PROGRAM, at the size that SPEC.md speaks of.
set -eu
. "$(dirname "$0")/helpers.sh"

# Ten thousand stars make about a million patterns, in seconds at most.
expect_exit 0 sky -o sky.txt
started=$(date +%s)
expect_exit 0 index sky.txt -o sky.idx
[ $(($(date +%s) - started)) -le 10 ] || fail "indexing took over 10 seconds"
expect_text err "indexed 1,139,835 patterns of 10,000 stars"

# A glimpse is solved to within a fiftieth of a degree.
"$PROGRAM" glimpse sky.txt --ra 83 --dec -5 --roll 30 | expect_exit 0 solve sky.txt sky.idx -
awk 'NR == 1 { exit !(($4 - 83)^2 + ($6 + 5)^2 + ($8 - 30)^2 < 0.02^2) }' out || fail "it's off"

# A typical solve takes milliseconds at most, and worse conditions don't make it wrong.
expect_exit 0 trials sky.txt sky.idx
expect_text out "1,000 trials: 1,000 solved"
awk '/^solve time/ { is_quick = $4 < 5 } END { exit !is_quick }' out || fail "solving is slow"
for conditions in "--jitter 4" "--missing 0.4 --specks 30" "--fov 60" "--fov 120"; do
  expect_exit 0 trials sky.txt sky.idx --count 200 $conditions
  expect_text out "200 trials: 200 solved"
done

# Neither specks nor another sky ever get an orientation.
expect_exit 0 trials sky.txt sky.idx --count 200 --missing 1 --specks 60
expect_text out "0 solved, 200 still lost, 0 wrong"
expect_exit 0 sky --seed 2 -o other.txt
for seed in 1 2 3 4 5 6 7 8 9 10; do
  "$PROGRAM" glimpse other.txt --seed $seed | expect_exit 1 solve sky.txt sky.idx -
  expect_text out "still lost: too few stars"
done

# With a range, the field of view is found too, in milliseconds.
expect_exit 0 trials sky.txt sky.idx --fov-range 12:18
expect_text out "1,000 trials: 1,000 solved"
awk '/^solve time/ { is_quick = $4 < 5 } END { exit !is_quick }' out || fail "a range is slow"
awk '/^fov error/ { is_close = $6 < 60 } END { exit !is_close }' out || fail "its fov is off"
for conditions in "--fov 15.15 --fov-range 14:16 --jitter 4" "--fov 61 --fov-range 60:120" \
  "--fov 120 --fov-range 60:120"; do
  expect_exit 0 trials sky.txt sky.idx --count 50 $conditions
  expect_text out "50 trials: 50 solved"
done

# If the truth is just outside it, the answers are wrong, and each is warned of.
expect_exit 0 trials sky.txt sky.idx --fov 15.08 --fov-range 12:15 --count 300
awk 'NR == 1 { wrong = $8 } /^(uncertain roll|doubtful field of view): / { warned += $(NF - 1) }
  END { exit !(warned == wrong && wrong > 250) }' out || fail "a wrong answer had no warning"

# However wide it is, specks and another sky are lost, and 60 specks take a second at most.
expect_exit 0 trials sky.txt sky.idx --count 100 --missing 1 --specks 60 --fov-range 12:18
expect_text out "0 solved, 100 still lost, 0 wrong"
awk '/^solve time/ { is_quick = $4 < 1000 } END { exit !is_quick }' out || fail "specks are slow"
expect_exit 0 trials sky.txt sky.idx --count 4 --missing 1 --specks 60 --fov-range 60:120
expect_text out "0 solved, 4 still lost, 0 wrong"
for seed in 1 2 3 4 5 6 7 8 9 10; do
  "$PROGRAM" glimpse other.txt --seed $seed --fov-range 10:20 | expect_exit 1 solve sky.txt sky.idx -
  expect_text out "still lost: too few stars"
done

# A limit gives up soon on a view that would take seconds to be called lost.
expect_exit 0 glimpse other.txt --fov 60 --fov-range 45:90 -o hopeless.txt
started=$(date +%s)
expect_exit 1 solve sky.txt sky.idx hopeless.txt --max-lookups 500
expect_text out "still lost: gave up after 500 lookups (707 spots)"
[ $(($(date +%s) - started)) -le 2 ] || fail "giving up took over 2 seconds"

# These are the counts in README.md.
expect_exit 0 trials sky.txt sky.idx --max-lookups 10
expect_text out "1,000 trials: 818 solved, 182 still lost, 0 wrong"
expect_text out "gave up: 182"
expect_exit 0 trials sky.txt sky.idx --max-lookups 100
expect_text out "1,000 trials: 929 solved, 71 still lost, 0 wrong"
expect_text out "gave up: 71"
expect_exit 0 trials sky.txt sky.idx --max-lookups 1000
expect_text out "1,000 trials: 1,000 solved"

# Another ring of stars gets no orientation, though it's so dense that any turn along it hits most of them.
for seed in 1 2; do
  "$PROGRAM" sky --stars 1200 --seed $seed | awk '!/^#/ { print $1, 80 }' > ring$seed.txt
done
expect_exit 0 index ring1.txt --neighbors 7 -o ring.idx
for range in "" "--fov-range 10:20"; do
  "$PROGRAM" glimpse ring2.txt --dec 80 $range | expect_exit 1 solve ring1.txt ring.idx -
  expect_text out "still lost: too few stars"
done

# Nor does another sky that's in whole degrees, though any turn by whole degrees hits a fifth of it.
make_whole_degree_skies
tr , '\n' > view.txt << END
fov 15,jitter 0.5
897.045 939.179,974.241 263.175,410.005 914.949,580.541 215.527,1015.633 210.982
177.965 504.219,747.257 910.819,406.705 337.395,57.131 585.290,937.932 648.564
396.843 10.700,1.132 545.356,757.356 97.147,264.449 648.741,894.446 31.345
635.012 831.042,476.445 472.150,784.767 858.974,672.783 1018.094,216.123 365.284
695.064 631.692,475.784 472.130,366.768 40.273,729.159 245.319,213.328 646.207
173.972 208.543,417.024 92.719,750.314 672.649,225.838 119.601,49.437 244.227
381.639 485.243,446.869 860.132,169.191 663.775,597.311 886.467,601.898 645.439
879.347 274.419,281.469 161.275,200.586 269.771,130.393 133.678,281.080 160.561
823.123 805.462,335.970 201.627,521.849 994.103,526.624 174.830,74.685 91.876
31.770 981.643,744.707 0.842,811.323 138.289,485.720 228.913,430.750 766.697
225.225 702.486,287.658 500.396,546.536 605.204
END
expect_exit 1 solve whole1.txt whole1.idx view.txt
expect_text out "still lost: too few stars confirm any orientation (53 spots, 5,276 lookups)"

# Its own views are still solved.
expect_exit 0 trials whole1.txt whole1.idx
awk 'NR == 1 { gsub(",", ""); exit !($3 >= 500 && $8 == 0) }' out || fail "too few are right"

# A grid looks the same from many orientations.
awk 'BEGIN { for (ra = 0; ra < 360; ra += 3) for (dec = -60; dec <= 60; dec += 3) print ra, dec }' \
  > grid.txt
expect_exit 0 index grid.txt -o grid.idx
"$PROGRAM" glimpse grid.txt --ra 83 --dec -5 --roll 30 | expect_exit 1 solve grid.txt grid.idx -
expect_text out "still lost: more than one orientation fits (27 spots)"
expect_exit 0 trials grid.txt grid.idx --count 200
expect_text out "0 solved, 200 still lost, 0 wrong"

# An answer that can't be written is reported like any other trouble.
expect_exit 0 glimpse sky.txt -o glimpse.txt
if [ -w /dev/full ]; then
  code=0
  "$PROGRAM" solve sky.txt sky.idx glimpse.txt > /dev/full 2> err || code=$?
  [ "$code" = 2 ] || fail "lost output gave exit code $code"
fi

# An index can come through a pipe.
expect_exit 0 solve sky.txt sky.idx glimpse.txt
mv out expected
cat sky.idx | expect_exit 0 solve sky.txt /dev/stdin glimpse.txt
cmp out expected || fail "a piped index gave another answer"

# A larger sky is read and indexed on all cores. The plain code gave as many patterns.
expect_exit 0 sky --stars 100000 -o large.txt
expect_exit 0 index large.txt -o large.idx
expect_text err "indexed 11,369,221 patterns of 100,000 stars"
expect_exit 0 trials large.txt large.idx --count 2000 --fov 5
expect_text out "2,000 trials: 2,000 solved"
expect_text out "lookups                          4       134       419"
"$PROGRAM" glimpse large.txt --fov 5 | expect_exit 0 solve large.txt large.idx -

# The sky's own seed doesn't flatter a narrow camera. Other seeds solve 133, give or take 11.
expect_exit 0 trials large.txt large.idx --fov 1.3 --count 4000
awk 'NR == 1 { exit !(95 <= $3 && $3 <= 170) }' out || fail "the tumbles aren't random"

# An index is refused if it's for another sky, or has one changed byte.
expect_exit 3 solve other.txt sky.idx glimpse.txt
expect_text err "different sky"
printf '\377' | dd of=sky.idx bs=1 seek=6000049 conv=notrunc 2> err
expect_exit 3 solve sky.txt sky.idx glimpse.txt
expect_text err "damaged"
