#!/bin/sh
# Runs the built program, $PROGRAM, on the example study.
set -eu
study="$(dirname "$0")/../examples/basin.study"

"$PROGRAM" "$study" --strength 5 --seed 7 --map map.ppm --picks picks.csv > errors.csv

# Every event has a row, with either all of its errors or a reason.
test "$(wc -l < errors.csv)" -eq 339
awk -F, 'NR > 1 && ($1 != NR - 1 || ($6 == "relocated") != ($12 != "")) { exit 1 }' errors.csv
awk -F, 'NR > 1 && ($5 < 4) != ($6 == "too few stations") { exit 1 }' errors.csv

# Picks are whole milliseconds, in order within each event.
awk -F, 'NR > 1 { if ($3 !~ /^[0-9]+$/ || ($1 == event && $3 < ms)) exit 1; event = $1; ms = $3 }' picks.csv

# A second run gives the same map and table, however its work falls among the cores.
"$PROGRAM" "$study" --strength 5 --seed 7 --map again.ppm > again.csv
cmp map.ppm again.ppm
cmp errors.csv again.csv

# With no lumps, only the picks' rounding moves an event.
"$PROGRAM" "$study" --strength 0 --map plain.ppm > plain.csv
awk -F, '$6 == "relocated" { n++; if ($9 * $9 + $10 * $10 > 1) exit 1 } END { if (n < 300) exit 1 }' plain.csv

# The same holds with only four stations, all to one side, though most events are then ambiguous.
grep -vE '^(station|range)' "$study" > sparse.study
printf 'station %s\n' 'A -38 -31' 'B -43 -24' 'C 4 -45' 'D -44 31' >> sparse.study
"$PROGRAM" sparse.study --strength 0 --map sparse.ppm > sparse.csv
awk -F, '$6 == "relocated" { n++; if ($9 * $9 + $10 * $10 > 1) exit 1 } END { if (n < 60) exit 1 }' sparse.csv
