#!/bin/sh
# Plays the built program, $PROGRAM. It runs in an empty folder.
set -eu

"$PROGRAM" < /dev/null > out
grep -q 'Much Dithering' out
