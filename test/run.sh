#!/bin/sh
set -eu
# Tries the built program on a small table.

printf 'language,hand\nEnglish,hand\nFrench,manus\n' > words.csv
echo '(English,French);' > tree.nwk
test "$("$PROGRAM" score words.csv tree.nwk)" = 1
