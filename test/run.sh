#!/bin/sh
set -eu
# Tries the built program on the example files.
examples=$(dirname "$0")/../examples

"$PROGRAM" search "$examples/europe.csv" --groups "$examples/groups.csv" --newick > tree.nwk 2> summary
grep -qF '(Swedish,Icelandic)Nordic' tree.nwk
score=$("$PROGRAM" score "$examples/europe.csv" tree.nwk)
test "$(cat summary)" = "$score changes for 18 languages and 23 meanings, with support from 100 resamples"

# Output that can't be written is an error.
if [ -e /dev/full ]; then
  code=0
  "$PROGRAM" search "$examples/europe.csv" > /dev/full 2> error || code=$?
  test "$code" = 3

  # With --newick, the score is only on standard error.
  code=0
  "$PROGRAM" search "$examples/europe.csv" --newick > tree.nwk 2> /dev/full || code=$?
  test "$code" = 3
  test -s tree.nwk

  # So is a warning. With nothing to warn of, a drawing doesn't need standard error.
  "$PROGRAM" search "$examples/europe.csv" > drawing 2> /dev/full
  printf 'language,dog\nWelsh,kwon\nPictish,?\n' > sparse.csv
  code=0
  "$PROGRAM" search sparse.csv > drawing 2> /dev/full || code=$?
  test "$code" = 3
  grep -q Pictish drawing
fi
