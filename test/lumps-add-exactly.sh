#!/bin/sh
# In the built program, $PROGRAM, placed lumps add exactly, and in any order.
set -eu
basin="$(dirname "$0")/../examples/basin.study"
shear="$(dirname "$0")/../examples/shear.study"

# A thousand lumps, from a metre to 56 km in radius, give the same outputs in another order.
awk 'BEGIN {
  for (i = 0; i < 1000; i++) {
    radius = 0.001 * 1.25 ^ (i % 50)
    print "lump", i / 12 * cos(2.4 * i), i / 12 * sin(2.4 * i), i % 35, radius, i % 201 - 100
  }
}' > lumps
cat "$shear" lumps > forward.study
sort -r lumps | cat - "$shear" > shuffled.study
for order in forward shuffled; do
  timeout 120 "$PROGRAM" $order.study --strength 5 --map $order.ppm --picks $order.picks > $order.csv
done
test "$(wc -l < forward.csv)" -eq 196
for kind in ppm picks csv; do cmp forward.$kind shuffled.$kind; done
if grep -E 'NaN|Infinity' forward.csv; then exit 1; fi

# Lumps that cancel change no pick or error, though most rays cross them.
"$PROGRAM" "$basin" --strength 5 --seed 7 --map map.ppm --picks picks.csv > errors.csv
{ cat "$basin"; echo 'lump 0 0 10 45 50'; echo 'lump 0 0 10 45 -50'; } > cancelled.study
"$PROGRAM" cancelled.study --strength 5 --seed 7 --map c.ppm --picks c-picks.csv | cmp - errors.csv
cmp picks.csv c-picks.csv
