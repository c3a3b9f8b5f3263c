# What the scripts in this folder share. Each runs the built program, $PROGRAM, in an empty folder.

fail() {
  echo "$1"
  cat out err
  exit 1
}

# Runs the program, saves what it prints in the files out and err, and checks its exit code.
expect_exit() {
  expected=$1
  shift
  code=0
  "$PROGRAM" "$@" > out 2> err || code=$?
  [ "$code" = "$expected" ] || fail "$*: expected exit code $expected, but got $code"
}

expect_text() {
  grep -qF -- "$2" "$1" || fail "expected '$2' in $1"
}

# Takes a limit in seconds, the names of the sky that's known and the one that's seen, and the
# glimpse's options. The craft has to be lost for too few stars within the limit.
expect_lost_within() {
  seconds=$1 known=$2 seen=$3
  shift 3
  code=0
  "$PROGRAM" glimpse "$seen.txt" "$@" |
    timeout "$seconds" "$PROGRAM" solve "$known.txt" "$known.idx" - > out 2> err || code=$?
  [ "$code" = 1 ] && grep -q "^still lost: too few stars" out ||
    fail "$seen $*: not lost for too few stars in $seconds s"
}

# Makes whole1.txt and whole2.txt, the skies of those seeds in whole degrees, and whole1.idx.
make_whole_degree_skies() {
  for seed in 1 2; do
    "$PROGRAM" sky --seed $seed | awk '!/^#/ { printf "%.0f %.0f\n", $1, $2 }' > whole$seed.txt
  done
  expect_exit 0 index whole1.txt -o whole1.idx
}
