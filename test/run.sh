#!/bin/sh
# Plays the built program, $PROGRAM, through a pipe. It runs in an empty folder.
set -e

# Long replies are wrapped, so this joins the lines before it looks.
expect_text() {
  tr '\n' ' ' < out | grep -qF -- "$1" || { echo "expected '$1', but got: $(cat out)"; exit 1; }
}

printf 'examine the tureen\n\377\376\nquit\n' | "$PROGRAM" > out
expect_text 'The tureen is heading for Beatrice, and will get there in 0.56 seconds.'
expect_text 'not among your duties'

# The game in README.md.
printf '%s\n' 'examine tureen' 'turn cork toward gong' 'swap ring with lobster' resume | "$PROGRAM" > out
expect_text 'which says BONG'
expect_text 'of 5 stars'

# A line of ten megabytes, and then a long night of tries, still end in a perfect evening.
{
  yes 'swap ring' | head -n 1000000 | tr '\n' ' '
  echo
  yes "$(printf 'turn cork\nswap ring tray\nnudge dog\nresume\nreset')" | head -n 100000
  printf '%s\n' 'turn cork toward colonel' 'swap soup with chop' 'turn chop toward dog' resume
} | "$PROGRAM" | tail -n 30 > out
expect_text '5 of 5 stars'
