#!/bin/sh
# Runs the built program, $PROGRAM, on the longest take, the most takes and the longest pickup.
set -eu

# One take lasts the whole day, at the fastest tempo and with the shortest bars.
awk 'BEGIN { for (i = 0; i <= 9000; i++) printf "%.1f kick\n", 9.6 * i }' > day.txt
"$PROGRAM" --bpm 400 --meter 1 day.txt > out
test "$(grep -c '^bar ' out)" = $((2 * 576001))
test "$(grep -c '^kick' out)" = $((2 * 9001))

# This is the most takes that the limits allow.
awk 'BEGIN { for (i = 0; i < 8640; i++) printf "%.6f kick\n", 10.000001 * i }' > takes.txt
"$PROGRAM" takes.txt > out
test "$(grep -c '^=== take [0-9]* of 8640 ===$' out)" = 8640
test "$(grep -cx '1 hit in 1 bar of 4/4, at about 100 beats a minute' out)" = 8640

# This is the longest pickup: 1,000 hits that are each 10 seconds before the next.
awk 'BEGIN { for (i = 0; i <= 1000; i++) print 10 * i, "kick" }' > pickup.txt
"$PROGRAM" --bpm 400 --meter 1 --pickup 1000 pickup.txt > out
grep -qx '1,001 hits in 66,668 bars of 1/4, at about 400 beats a minute' out
