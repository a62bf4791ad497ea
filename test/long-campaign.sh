#!/bin/sh
# Nothing limits a campaign, so this plays one far longer than anyone would type.
set -eu

yes yes | head -n 3000 | timeout 60 "$PROGRAM" --seed 1 > out
grep -q 'took office with 3,000 pledges' out
grep -q 'days to go' out

# Every offer was understood.
if tr -s ' \n' ' ' < out | grep -q 'Nothing was promised'; then exit 1; fi

yes yes | head -n 1000 | timeout 60 "$PROGRAM" --seed 1 | tr -s ' \n' ' ' > out
grep -q 'took office with 1,000 pledges, of which 1,000 took effect' out

# A cake reaches one voter at a time, so each of 600 pledges takes ten steps.
{
  echo 'Agnes gets a cake'
  giver=Agnes
  for name in Barnaby Cora Dennis Edith Felix Gwen Hamish Iris Jasper; do
    echo "if $giver has a cake, $name gets a cake"
    giver=$name
  done
  yes 'whoever has a cake gets a hat' | head -n 300
  yes 'nobody with a cake gets a hat' | head -n 300
} | timeout 60 "$PROGRAM" --seed 1 | tr -s ' \n' ' ' > out
grep -q 'took office with 610 pledges, of which 610 took effect' out
test "$(grep -o 'It fell due for' out | wc -l)" -eq 6000
test "$(grep -o 'Each side had its turn' out | wc -l)" -eq 1

# Each of 1,000 colliding pledges is tried on sixty more crowds. Ducking three questions moves the
# tour on, even when a crowd has heard them all.
{
  yes 'the pub closes' | head -n 500
  yes 'the pub opens' | head -n 500
  for _ in $(seq 60); do
    seq 1000 | sed 's/^/repeat /'
    printf 'no\nno\nno\n'
  done
} | timeout 60 "$PROGRAM" --seed 1 | tr -s ' \n' ' ' > out
grep -q 'took office with 1,000 pledges, of which 1,000 took effect' out

# By then the whole town has heard each, and the report names everyone once for it.
sed 's/.*PROMISES THAT COLLIDED//; s/--- LETTERS.*//' out > report
for surname in Crumb Rye Furrow Mudd Chalk Primer Stopcock Leek Dewey Hush; do
  test "$(grep -o "$surname" report | wc -l)" -eq 1000
done
