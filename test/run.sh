#!/bin/sh
set -eu
# Tries the built program on the example files.
examples=$(dirname "$0")/../examples

"$PROGRAM" search "$examples/europe.csv" --groups "$examples/groups.csv" --newick > tree.nwk 2> summary
grep -qF '(Swedish,Icelandic)Nordic' tree.nwk
score=$("$PROGRAM" score "$examples/europe.csv" tree.nwk)
test "$(cat summary)" = "$score changes for 18 languages and 23 meanings, with support from 100 resamples"

# The changes add up to the score, and keep the search's labels.
"$PROGRAM" changes "$examples/europe.csv" tree.nwk > drawing
test "$(grep -c ' > ' drawing)" = "$score"
grep -q '┐ Nordic$' drawing
"$PROGRAM" changes "$examples/europe.csv" tree.nwk --newick > lengths.nwk 2> summary
test "$(cat summary)" = "$(head -n 1 drawing)"
test "$(sed 's/:[0-9]*//g' lengths.nwk)" = "$(cat tree.nwk)"

# Output that can't be written is an error.
if [ -e /dev/full ]; then
  code=0
  "$PROGRAM" search "$examples/europe.csv" > /dev/full 2> error || code=$?
  test "$code" = 3

  # With --newick, the score is only on standard error.
  code=0
  "$PROGRAM" search "$examples/europe.csv" --newick > tree.nwk 2> /dev/full || code=$?
  test "$code" = 3
  test -s tree.nwk

  # So is a warning. With nothing to warn of, a drawing doesn't need standard error.
  "$PROGRAM" search "$examples/europe.csv" > drawing 2> /dev/full
  printf 'language,dog\nWelsh,kwon\nPictish,?\n' > sparse.csv
  code=0
  "$PROGRAM" search sparse.csv > drawing 2> /dev/full || code=$?
  test "$code" = 3
  grep -q Pictish drawing

  # It's the same for the changes, and for their summary.
  code=0
  "$PROGRAM" changes "$examples/europe.csv" tree.nwk > /dev/full 2> error || code=$?
  test "$code" = 3
  code=0
  "$PROGRAM" changes "$examples/europe.csv" tree.nwk --newick > lengths.nwk 2> /dev/full || code=$?
  test "$code" = 3
  test -s lengths.nwk
fi
