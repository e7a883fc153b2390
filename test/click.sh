#!/bin/sh
# Runs the built program, $PROGRAM, on a whole day at nearly the fastest click. Every other hit is
# 12 ms early, and the last is still on the beat where it should be.
set -eu

awk 'BEGIN {
  for (i = 0; i < 9000; i++) printf "%.6f kick\n", 1e9 + 64 * i * 60 / 399.99 - 0.012 * (i % 2)
}' > click.txt

"$PROGRAM" --click 399.99 --downbeat 1000000000 --timing 10 --clutter 100 click.txt > out
grep -qx '9,000 hits in 143,985 bars of 4/4, to a click of 399.99 beats a minute' out
test "$(tail -n 1 out | tr -s ' ' | cut -d ' ' -f 3-6)" = '9000 4500 0 -6.0'
