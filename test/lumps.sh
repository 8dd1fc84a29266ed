#!/bin/sh
# Runs the built program, $PROGRAM, with many placed lumps, and with some at every limit.
set -eu
study="$(dirname "$0")/../examples/shear.study"

# A thousand lumps, from a metre to 56 km in radius, give the same outputs in another order.
awk 'BEGIN {
  for (i = 0; i < 1000; i++) {
    radius = 0.001 * 1.25 ^ (i % 50)
    print "lump", i / 12 * cos(2.4 * i), i / 12 * sin(2.4 * i), i % 35, radius, i % 201 - 100
  }
}' > lumps
cat "$study" lumps > forward.study
sort -r lumps | cat - "$study" > shuffled.study
for order in forward shuffled; do
  timeout 120 "$PROGRAM" $order.study --strength 5 --map $order.ppm --picks $order.picks > $order.csv
done
test "$(wc -l < forward.csv)" -eq 196
for kind in ppm picks csv; do cmp forward.$kind shuffled.$kind; done

cat > limits.study <<END
floor 0.001
layer 0 0.1
layer 6371 100
station A -20000 -20000
station B 20000 20000
station C 20000 -20000
station D 0 0
grid east -20000 20000 2
grid north 20000
grid depth 0 6371 2
lump 0 0 0 40000 -100
lump 20000 20000 0 0.001 100
lump -20000 -20000 6371 40000 100
END
for options in --placed-only '--lump-size 40000'; do
  timeout 120 "$PROGRAM" limits.study --strength 100 $options --map limits.ppm > limits.csv
  test "$(wc -l < limits.csv)" -eq 5
  if grep -E 'NaN|Infinity' forward.csv limits.csv; then exit 1; fi
done
