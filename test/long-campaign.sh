#!/bin/sh
# Nothing limits a campaign, so this plays one far longer than anyone would type.
set -eu

yes yes | head -n 3000 | timeout 60 "$PROGRAM" --seed 1 > out
grep -q 'took office with 3,000 pledges' out
grep -q 'days to go' out

# Every offer was understood.
if tr -s ' \n' ' ' < out | grep -q 'Nothing was promised'; then exit 1; fi
