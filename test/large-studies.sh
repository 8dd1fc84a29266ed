#!/bin/sh
# The built program, $PROGRAM, gets through a study with many events and stations, and one with many
# layers.
set -eu

awk 'BEGIN {
  print "floor 3"
  for (i = 0; i < 6; i++) print "layer", 6 * i, 4.5 + 0.6 * i
  for (i = 0; i < 40; i++) print "station S" i, 2 * i * cos(2.4 * i), 2 * i * sin(2.4 * i)
  print "grid east -70 70 15\ngrid north -70 70 15\ngrid depth 2 34 5"
}' > large.study
"$PROGRAM" large.study --strength 5 --map large.ppm --picks picks.csv > large.csv
test "$(wc -l < large.csv)" -eq 1126
test "$(wc -l < picks.csv)" -eq 45001
if grep -E 'NaN|Infinity' large.csv; then exit 1; fi

# A smooth gradient, written as many thin layers. It takes a few seconds.
awk 'BEGIN {
  print "floor 4"
  for (i = 0; i < 400; i++) print "layer", i / 10, 4.5 + i / 125
  for (i = 0; i < 6; i++) print "station S" i, 10 * i * cos(2.4 * i), 10 * i * sin(2.4 * i)
  print "grid east 5\ngrid north 5\ngrid depth 8"
}' > gradient.study
timeout 60 "$PROGRAM" gradient.study --strength 5 --map gradient.ppm > gradient.csv
grep -q ',relocated,' gradient.csv

# The same two with S.
with_s() {
  awk '
    $1 == "floor" { $0 = $0 " 0.001" }
    $1 == "layer" { $0 = $0 " " sprintf("%.6f", $3 * 0.58) }
    { print }' "$1.study" > "$1-s.study"
}

with_s large
"$PROGRAM" large-s.study --strength 5 --map large.ppm --picks picks.csv > large.csv
test "$(wc -l < large.csv)" -eq 1126
test "$(wc -l < picks.csv)" -eq 90001
if grep -E 'NaN|Infinity' large.csv; then exit 1; fi

with_s gradient
timeout 120 "$PROGRAM" gradient-s.study --strength 5 --map gradient.ppm > gradient.csv
grep -q ',12,6,relocated,' gradient.csv
