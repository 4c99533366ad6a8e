#!/bin/sh
# Plays the built program, $PROGRAM, through a pipe. It runs in an empty folder.
set -e

# Long replies are wrapped, so this joins the lines before it looks.
expect_text() {
  tr '\n' ' ' < out | grep -qF -- "$1" || { echo "expected '$1', but got: $(cat out)"; exit 1; }
}

printf 'examine the tureen\n\377\376\nquit\n' | "$PROGRAM" > out
expect_text 'The tureen is heading for Beatrice, and will get there in 0.56 seconds.'
expect_text 'not among your duties'
