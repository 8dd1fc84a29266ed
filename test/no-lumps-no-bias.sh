#!/bin/sh
# With no lumps, the built program, $PROGRAM, brings the examples' events back to where they were.
set -eu
basin="$(dirname "$0")/../examples/basin.study"
shear="$(dirname "$0")/../examples/shear.study"

# Only the picks' rounding moves an event.
"$PROGRAM" "$basin" --strength 0 --map plain.ppm > plain.csv
awk -F, '$6 == "relocated" { n++; if ($9 * $9 + $10 * $10 > 1) exit 1 } END { if (n < 300) exit 1 }' plain.csv

# The same holds with only four stations, all to one side, though most events are then ambiguous.
grep -vE '^(station|range)' "$basin" > sparse.study
printf 'station %s\n' 'A -38 -31' 'B -43 -24' 'C 4 -45' 'D -44 31' >> sparse.study
"$PROGRAM" sparse.study --strength 0 --map sparse.ppm > sparse.csv
awk -F, '$6 == "relocated" { n++; if ($9 * $9 + $10 * $10 > 1) exit 1 } END { if (n < 60) exit 1 }' sparse.csv

# S brings back every event of shear.study, and P alone doesn't.
"$PROGRAM" "$shear" --strength 0 --map s.ppm > s.csv
awk -F, '$7 == "relocated" { n++; if ($10 * $10 + $11 * $11 > 0.01) exit 1 } END { if (n != 195) exit 1 }' s.csv
"$PROGRAM" "$shear" --strength 0 --p-only --map p.ppm > p.csv
test "$(grep -c 'ambiguous location' p.csv)" -eq 25
