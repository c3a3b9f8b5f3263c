#!/bin/sh
# Runs the built program, $PROGRAM, at the size that SPEC.md speaks of. It starts in an empty folder.
set -eu

"$PROGRAM" sky -o sky.txt
[ "$(grep -cv '^#' sky.txt)" = 10000 ]
