#!/bin/bash
# Solves views of every kind that matches a great many patterns, with $PROGRAM or else tmp/main. Each
# has to end within its limit, whether it's solved or lost. An argument picks other tumbles.
set -eu

program=$(realpath "${PROGRAM:-tmp/main}")
seed=${1:-1}
folder=$(mktemp -d)
trap 'rm -rf "$folder"' EXIT
cd "$folder"

failures=0

# Takes the limit in seconds, the sky's name and the glimpse's options.
expect_end_within() {
  seed=$((seed + 1))
  "$program" glimpse "$2.txt" "${@:3}" --seed $seed -o view.txt
  TIMEFORMAT="%R s  $2 ${*:3} --seed $seed"
  code=0
  time timeout "$1" "$program" solve "$2.txt" "$2.idx" view.txt > out || code=$?
  [ $code -le 1 ] || { echo "  didn't end within $1 s"; failures=$((failures + 1)); }
}

# Each width is tried with the jitters that are too much to solve, and too little to rule out at once.
"$program" sky -o sky.txt
"$program" index sky.txt -o sky.idx
for camera in "120 1.1" "120 1.3" "120 1.5" "120 1.7" "90 2" "90 2.8" "60 4" "60 5" "30 8"; do
  read -r fov jitter <<< "$camera"
  expect_end_within 15 sky --fov "$fov" --jitter "$jitter"
  expect_end_within 15 sky --fov "$fov" --jitter "$jitter" --fov-range "$((fov * 3 / 4)):$fov"
done

# Each star has companions, which are in a row or scattered around it.
for count in 3 4 6; do
  for scatter in 0 1; do
    name=multiple-$count-$scatter
    "$program" sky --stars 2500 | awk -v count=$count -v scatter=$scatter '!/^#/ {
      for (i = 0; i < count; i++) {
        across = scatter * 3 * rand(); up = scatter ? 3 * rand() : i
        print $1 - ($1 > 1 ? across : -across) / 100, $2 - ($2 > 0 ? up : -up) / 100
      } }' > $name.txt
    "$program" index $name.txt -o $name.idx
    for range in "" "--fov-range 12:18" "--fov-range 10:20"; do
      expect_end_within 7 $name $range
    done
  done
done

echo "$failures took too long"
[ $failures = 0 ]
