#!/bin/sh
# Runs the built program, $PROGRAM, with its C module, on an hour of practice and on a whole day.
set -eu

# Each bar has two beats of eighths, a triplet and four sixteenths. Hits are up to 8 ms off, and the
# tempo wanders around 100 beats a minute.
awk 'BEGIN {
  split("2 2 3 4", parts)
  for (beat = 0; beat < 6000; beat++) {
    period = 0.6 + 0.03 * sin(beat / 50)
    count = parts[beat % 4 + 1]
    printf "%.3f kick\n", now
    for (i = 0; i < count; i++) printf "%.3f snare\n", now + period * i / count + 0.008 * sin(7 * hits++)
    now += period
  }
}' > hour.txt

"$PROGRAM" hour.txt > out
grep -qx '22,500 hits in 1,500 bars of 4/4, at about 100 beats a minute' out
test "$(tr -s ' ' < out | grep -cxF 'length 8 8 8 8 16 16 16r 16 16 16 16 16')" = 1500
test "$(tr -s ' ' < out | grep -cxF 'length 8 8 8 8 3[8 8 8] 16 16 16 16')" = 1500

# A reader that stops early gets no complaint.
"$PROGRAM" hour.txt 2> err | head -n 1 > /dev/null
test ! -s err

# One take lasts the whole day, at the fastest tempo and with the shortest bars.
awk 'BEGIN { for (i = 0; i <= 9000; i++) printf "%.1f kick\n", 9.6 * i }' > day.txt
"$PROGRAM" --bpm 400 --meter 1 day.txt > out
test "$(grep -c '^bar ' out)" = $((2 * 576001))
test "$(grep -c '^kick' out)" = $((2 * 9001))

# This is the most takes that the limits allow.
awk 'BEGIN { for (i = 0; i < 8640; i++) printf "%.6f kick\n", 10.000001 * i }' > takes.txt
"$PROGRAM" takes.txt > out
test "$(grep -c '^=== take [0-9]* of 8640 ===$' out)" = 8640
test "$(grep -cx '1 hit in 1 bar of 4/4, at about 100 beats a minute' out)" = 8640

# This is the longest pickup: 1,000 hits that are each 10 seconds before the next.
awk 'BEGIN { for (i = 0; i <= 1000; i++) print 10 * i, "kick" }' > pickup.txt
"$PROGRAM" --bpm 400 --meter 1 --pickup 1000 pickup.txt > out
grep -qx '1,001 hits in 66,668 bars of 1/4, at about 400 beats a minute' out
