#!/bin/sh
# Runs the built program, $PROGRAM, on the example study.
set -eu
study="$(dirname "$0")/../examples/basin.study"

"$PROGRAM" "$study" --strength 5 --seed 7 --map map.ppm --picks picks.csv > errors.csv

# Every event has a row, with either all of its errors or a reason.
test "$(wc -l < errors.csv)" -eq 339
awk -F, 'NR > 1 && ($1 != NR - 1 || ($6 == "relocated") != ($12 != "")) { exit 1 }' errors.csv
awk -F, 'NR > 1 && ($5 < 4) != ($6 == "too few stations") { exit 1 }' errors.csv

# Picks are whole milliseconds, in order within each event.
awk -F, 'NR > 1 { if ($3 !~ /^[0-9]+$/ || ($1 == event && $3 < ms)) exit 1; event = $1; ms = $3 }' picks.csv

# A second run gives the same map and table, however its work falls among the cores.
"$PROGRAM" "$study" --strength 5 --seed 7 --map again.ppm > again.csv
cmp map.ppm again.ppm
cmp errors.csv again.csv

# With no lumps, only the picks' rounding moves an event.
"$PROGRAM" "$study" --strength 0 --map plain.ppm > plain.csv
awk -F, '$6 == "relocated" { n++; if ($9 * $9 + $10 * $10 > 1) exit 1 } END { if (n < 300) exit 1 }' plain.csv

# The same holds with only four stations, all to one side, though most events are then ambiguous.
grep -vE '^(station|range)' "$study" > sparse.study
printf 'station %s\n' 'A -38 -31' 'B -43 -24' 'C 4 -45' 'D -44 31' >> sparse.study
"$PROGRAM" sparse.study --strength 0 --map sparse.ppm > sparse.csv
awk -F, '$6 == "relocated" { n++; if ($9 * $9 + $10 * $10 > 1) exit 1 } END { if (n < 60) exit 1 }' sparse.csv

# With no lumps, S brings back every event of the second example, and P alone doesn't.
shear="$(dirname "$0")/../examples/shear.study"
"$PROGRAM" "$shear" --strength 0 --map s.ppm > s.csv
awk -F, '$7 == "relocated" { n++; if ($10 * $10 + $11 * $11 > 0.01) exit 1 } END { if (n != 195) exit 1 }' s.csv
"$PROGRAM" "$shear" --strength 0 --p-only --map p.ppm > p.csv
test "$(grep -c 'ambiguous location' p.csv)" -eq 25

# However strong S's lumps are, the picks are in order, each S follows its P, and P's are unchanged.
"$PROGRAM" "$shear" --strength 5 --s-strength 100 --map s.ppm --picks s-picks.csv > s.csv
awk -F, 'NR > 1 {
  if ($4 !~ /^[0-9]+$/ || ($1 == event && $4 < ms)) exit 1
  event = $1; ms = $4
  if ($3 == "P") p[$1, $2] = ms; else if (!(($1, $2) in p) || p[$1, $2] >= ms) exit 1
}' s-picks.csv
grep -q ',S,' s-picks.csv
"$PROGRAM" "$shear" --strength 5 --p-only --map p.ppm --picks p-picks.csv > p.csv
grep -v ',S,' s-picks.csv | cut -d, -f1,2,4 | cmp - p-picks.csv

# The third example's slow lump pushes away every event that's near it, but not at its centre.
lump="$(dirname "$0")/../examples/lump.study"
"$PROGRAM" "$lump" --strength 8 --placed-only --map lump.ppm > lump.csv
awk -F, 'NR > 1 {
  east = $2 - 20; north = $3 + 10; squared = east * east + north * north
  if ($6 != "relocated") exit 1
  if (squared > 0 && squared <= 900 && east * $7 + north * $8 <= 0) exit 1
}' lump.csv

# Lumps that cancel change no pick or error, though most rays cross them.
{ cat "$study"; echo 'lump 0 0 10 45 50'; echo 'lump 0 0 10 45 -50'; } > cancelled.study
"$PROGRAM" cancelled.study --strength 5 --seed 7 --map c.ppm --picks c-picks.csv | cmp - errors.csv
cmp picks.csv c-picks.csv
