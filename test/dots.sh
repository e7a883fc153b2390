#!/bin/sh
# Runs the built program, $PROGRAM, on a whole day of dotted eighths and sixteenths.
set -eu

awk 'BEGIN { for (beat = 0; beat < 86400; beat++) printf "%d kick\n%d.75 snare\n", beat, beat }' \
  > dots.txt

"$PROGRAM" --click 60 --dots dots.txt > out
grep -qx '172,800 hits in 21,600 bars of 4/4, to a click of 60 beats a minute' out
test "$(grep -cxF 'length  8.  16  8.  16  8.  16  8.  16' out)" = $((2 * 21600))
