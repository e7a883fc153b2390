#!/bin/sh
# Runs the built program, $PROGRAM, with its C module, on an hour of practice.
set -eu

# Each bar has two beats of eighths, a triplet and four sixteenths. Hits are up to 8 ms off, and the
# tempo wanders around 100 beats a minute.
awk 'BEGIN {
  split("2 2 3 4", parts)
  for (beat = 0; beat < 6000; beat++) {
    period = 0.6 + 0.03 * sin(beat / 50)
    count = parts[beat % 4 + 1]
    printf "%.3f kick\n", now
    for (i = 0; i < count; i++) printf "%.3f snare\n", now + period * i / count + 0.008 * sin(7 * hits++)
    now += period
  }
}' > hour.txt

"$PROGRAM" hour.txt > out
grep -qx '22,500 hits in 1,500 bars of 4/4, at about 100 beats a minute' out
test "$(tr -s ' ' < out | grep -cxF 'length 8 8 8 8 16 16 16r 16 16 16 16 16')" = 1500
test "$(tr -s ' ' < out | grep -cxF 'length 8 8 8 8 3[8 8 8] 16 16 16 16')" = 1500

# A reader that stops early gets no complaint.
"$PROGRAM" hour.txt 2> err | head -n 1 > /dev/null
test ! -s err
