#!/bin/bash
# Times the study that starnav is tuned on, with $PROGRAM or else tmp/main. Each part's time goes to
# standard error. The answers go to standard output, so that two builds can be compared with diff.
set -eu

program=$(realpath "${PROGRAM:-tmp/main}")
folder=$(mktemp -d)
trap 'rm -rf "$folder"' EXIT
cd "$folder"

timed() {
  TIMEFORMAT="%R s  $*"
  time "$@"
}

index() { "$program" index "$1.txt" -o "$1.idx" 2>&1; }
solve() { for glimpse in "$1"-*.txt; do "$program" solve "$1.txt" "$1.idx" "$glimpse"; done; }
trials() { "$program" trials "$1.txt" "$1.idx" "${@:2}" | grep -v '^solve time'; }

# Takes the number of stars, the number of glimpses and their field of view.
invent() {
  "$program" sky --stars "$1" -o "$1.txt"
  for seed in $(seq "$2"); do
    "$program" glimpse "$1.txt" --fov "$3" --seed "$seed" -o "$1-$seed.txt"
  done
}

timed invent 10000 50 15
timed index 10000
timed solve 10000
timed trials 10000 --count 20000
timed trials 10000 --count 1000 --jitter 4
timed trials 10000 --count 300 --specks 150
timed trials 10000 --count 500 --specks 60 --missing 1

timed invent 100000 10 5
timed index 100000
timed solve 100000
timed trials 100000 --count 2000 --fov 5
