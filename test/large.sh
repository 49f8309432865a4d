#!/bin/sh
# Runs the built program on a million noisy readings. They're all before the peak, and all straight,
# which gives the search the most to do.
set -eu

awk 'BEGIN {
  srand(1)
  for (i = 0; i < 1000000; i++) printf "%.3f,%.7f\n", i * 0.02 + rand() * 20, 0.3 + i * 2.5e-7
}' > long.csv

"$PROGRAM" long.csv --area 20 --length 50 > report
grep -q '^Modulus  *200.0 GPa$' report
grep -q '^Offset yield  *none: the curve never meets' report
grep -q '^Ultimate strength  *1001 MPa$' report

"$PROGRAM" long.csv --area 20 --length 50 --curve > curve.csv
tail -n 1 curve.csv | grep -q '^1000000,0.0050'

# The widest range has the most to fit, and a short one has the other stretches judged too.
for range in 0:1e9 700:900; do
  "$PROGRAM" long.csv --area 20 --length 50 --modulus-range $range > report
  grep -q '^Modulus  *200.0 GPa$' report
  grep -q '^Modulus range' report
done
