#!/bin/sh
# With every number at its limit, the built program, $PROGRAM, still gives each event a row, and no
# number in it is infinite or NaN.
set -eu

cat > limits.study <<END
floor 0.001
layer 0 0.001
layer 0.000000001 100
layer 6000 0.001
layer 6371 100
station A -20000 -20000
station B 20000 20000
station C 20000 -20000
station D 0 0
station É 5 5
grid east -20000 20000 3
grid north -20000 20000 3
grid depth 0 6371 3
END
"$PROGRAM" limits.study --strength 100 --lump-size 40000 --exaggerate 1000000 \
  --seed 18446744073709551615 --map limits.ppm > limits.csv
test "$(wc -l < limits.csv)" -eq 28
if grep -E 'NaN|Infinity' limits.csv; then exit 1; fi

# The same with S. The slowest P leaves it no room, and so becomes 0.001001.
sed -e '/^floor/s/$/ 0.001/' -e '/^layer/s/ 0.001$/ 0.001001 0.001/' \
  -e '/^layer/s/ 100$/ 100 99.999999/' limits.study > limits-s.study
"$PROGRAM" limits-s.study --strength 0 --s-strength 100 --lump-size 40000 --exaggerate 1000000 \
  --seed 18446744073709551615 --map limits.ppm > limits.csv
test "$(wc -l < limits.csv)" -eq 28
if grep -E 'NaN|Infinity' limits.csv; then exit 1; fi

# Placed lumps at every limit.
cat > lumps.study <<END
floor 0.001
layer 0 0.1
layer 6371 100
station A -20000 -20000
station B 20000 20000
station C 20000 -20000
station D 0 0
grid east -20000 20000 2
grid north 20000
grid depth 0 6371 2
lump 0 0 0 40000 -100
lump 20000 20000 0 0.001 100
lump -20000 -20000 6371 40000 100
END
for options in --placed-only '--lump-size 40000'; do
  timeout 120 "$PROGRAM" lumps.study --strength 100 $options --map limits.ppm > limits.csv
  test "$(wc -l < limits.csv)" -eq 5
  if grep -E 'NaN|Infinity' limits.csv; then exit 1; fi
done
