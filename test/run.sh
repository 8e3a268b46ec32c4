#!/bin/sh
set -eu
# Tries the built program on a small table.

printf 'language,hand\nEnglish,hand\nFrench,manus\n' > words.csv
test "$("$PROGRAM" words.csv)" = "2 languages, 1 meanings"
