#!/bin/sh
# Plays the built program, $PROGRAM. It runs in an empty folder.
set -eu

expect_text() {
  tr -s ' \n' ' ' < out | grep -qF -- "$1" || { echo "expected '$1' in:"; cat out; exit 1; }
}

printf 'yes\n\377\376\nno baker gets a goat\nvote\n' > answers
"$PROGRAM" --seed 1 < answers > out
expect_text 'Every baker got a goat.'
expect_text '"no baker gets a goat", heard at the market by Agnes Crumb'

# A seed repeats the game.
"$PROGRAM" --seed 1 < answers | diff out -

# The question is printed before the program waits for its answer, even into a pipe.
mkfifo to_game from_game
timeout 20 "$PROGRAM" < to_game > from_game &
exec 3> to_game 4< from_game
grep -q '^Agnes: ' <&4
echo quit >&3
wait $!
