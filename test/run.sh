#!/bin/sh
# Plays the built program, $PROGRAM, through a pipe. It runs in an empty folder.
set -e

# Long replies are wrapped, so this joins the lines before it looks.
expect_text() {
  tr '\n' ' ' < out | grep -qF -- "$1" || { echo "expected '$1', but got: $(cat out)"; exit 1; }
}

printf 'examine the tureen\n\377\376\nquit\n' | "$PROGRAM" > out
expect_text 'The tureen is heading for Beatrice, and will get there in 0.56 seconds.'
expect_text 'not among your duties'

# A short game, through to its stars.
printf '%s\n' 'examine tureen' 'turn cork toward gong' 'swap ring with lobster' resume | "$PROGRAM" > out
expect_text 'which says BONG'
expect_text 'of 5 stars'

# The diary outlasts a run, and a file that's something else is left alone.
printf '%s\n' 'turn colonel toward aquarium' resume | "$PROGRAM" --diary evenings > out
printf '%s\n' 'recall 11' resume | "$PROGRAM" --diary evenings > out
expect_text '~ Naval Manoeuvres ~'

echo lemons > shopping.txt
status=0
echo resume | "$PROGRAM" --diary shopping.txt > out 2> errors || status=$?
[ "$status" = 1 ]
[ ! -s out ]
[ "$(cat shopping.txt)" = lemons ]
grep -q shopping.txt errors

# A huge file and an endless one are refused, long before either could be read.
truncate -s 3G huge
for file in huge /dev/zero; do
  status=0
  echo resume | timeout 1 "$PROGRAM" --diary "$file" > out 2> errors || status=$?
  [ "$status" = 1 ]
  [ ! -s out ]
  grep -q "$file" errors
done
[ "$(wc -c < huge)" -eq 3221225472 ]
rm huge

# The largest file that's allowed still opens, with as many entries as it can hold.
{ printf '{"table_nine_diary":['; yes '[],' | head -n 333325 | tr -d '\n'; printf '[]]}'; } > largest
[ "$(wc -c < largest)" -eq 1000000 ]
echo endings | "$PROGRAM" --diary largest > out
expect_text '15. The Full Catastrophe (0 of 5 stars)'

# The rarest ending, from far away, has the search play nearly every arrangement.
printf '%s\n' 'turn chef' 'pull dog' 'spoil 2' | timeout 1 "$PROGRAM" > out
expect_text 'is 4 steps away. Try: reset'

# With a bad start kept, a reset is no help, and the search goes as deep as it ever does.
printf '%s\n' 'nudge chef' 'swap lobster tureen' 'turn air to aunt' keep undo undo undo \
  'swap bouquet ring' 'swap violin bouquet' 'swap chop bouquet' 'spoil 2' | timeout 1 "$PROGRAM" > out
expect_text 'is 6 steps away. Try: swap'

# A line of ten megabytes, and then a long night of tries, still end in a perfect evening.
{
  yes 'swap ring' | head -n 1000000 | tr '\n' ' '
  echo
  yes "$(printf 'turn cork\nswap ring tray\nnudge dog\nresume\nreset')" | head -n 100000
  printf '%s\n' 'turn cork toward colonel' 'swap soup with chop' 'turn chop toward dog' resume
} | "$PROGRAM" | tail -n 30 > out
expect_text '5 of 5 stars'
