#!/bin/sh
# Runs the built program, $PROGRAM, on a large study, and on one with every number at its limit.
set -eu

awk 'BEGIN {
  print "floor 3"
  for (i = 0; i < 6; i++) print "layer", 6 * i, 4.5 + 0.6 * i
  for (i = 0; i < 40; i++) print "station S" i, 2 * i * cos(2.4 * i), 2 * i * sin(2.4 * i)
  print "grid east -70 70 15\ngrid north -70 70 15\ngrid depth 2 34 5"
}' > large.study
"$PROGRAM" large.study --strength 5 --map large.ppm --picks picks.csv > large.csv
test "$(wc -l < large.csv)" -eq 1126
test "$(wc -l < picks.csv)" -eq 45001

cat > limits.study <<END
floor 0.001
layer 0 0.001
layer 0.000000001 100
layer 6000 0.001
layer 6371 100
station A -20000 -20000
station B 20000 20000
station C 20000 -20000
station D 0 0
station É 5 5
grid east -20000 20000 3
grid north -20000 20000 3
grid depth 0 6371 3
END
"$PROGRAM" limits.study --strength 100 --lump-size 40000 --exaggerate 1000000 \
  --seed 18446744073709551615 --map limits.ppm > limits.csv
test "$(wc -l < limits.csv)" -eq 28
if grep -E 'NaN|Infinity' large.csv limits.csv; then exit 1; fi

# A smooth gradient, written as many thin layers. It takes a few seconds.
awk 'BEGIN {
  print "floor 4"
  for (i = 0; i < 400; i++) print "layer", i / 10, 4.5 + i / 125
  for (i = 0; i < 6; i++) print "station S" i, 10 * i * cos(2.4 * i), 10 * i * sin(2.4 * i)
  print "grid east 5\ngrid north 5\ngrid depth 8"
}' > gradient.study
timeout 60 "$PROGRAM" gradient.study --strength 5 --map gradient.ppm > gradient.csv
grep -q ',relocated,' gradient.csv

# The same three with S. The slowest P leaves it no room, and so becomes 0.001001.
with_s() {
  awk -v share="$2" '
    $1 == "floor" { $0 = $0 " 0.001" }
    $1 == "layer" && $3 == 0.001 { print "layer", $2, "0.001001 0.001"; next }
    $1 == "layer" { $0 = $0 " " sprintf("%.6f", $3 * share) }
    { print }' "$1.study" > "$1-s.study"
}

with_s large 0.58
"$PROGRAM" large-s.study --strength 5 --map large.ppm --picks picks.csv > large.csv
test "$(wc -l < large.csv)" -eq 1126
test "$(wc -l < picks.csv)" -eq 90001

with_s limits 0.99999999
"$PROGRAM" limits-s.study --strength 0 --s-strength 100 --lump-size 40000 --exaggerate 1000000 \
  --seed 18446744073709551615 --map limits.ppm > limits.csv
test "$(wc -l < limits.csv)" -eq 28
if grep -E 'NaN|Infinity' large.csv limits.csv; then exit 1; fi

with_s gradient 0.58
timeout 120 "$PROGRAM" gradient-s.study --strength 5 --map gradient.ppm > gradient.csv
grep -q ',12,6,relocated,' gradient.csv
