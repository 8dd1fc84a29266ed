#!/bin/sh
# On the examples, the built program, $PROGRAM, gives every event a row, and lists its picks in
# order.
set -eu
basin="$(dirname "$0")/../examples/basin.study"
shear="$(dirname "$0")/../examples/shear.study"

"$PROGRAM" "$basin" --strength 5 --seed 7 --map map.ppm --picks picks.csv > errors.csv

# Every event has a row, with either all of its errors or a reason.
test "$(wc -l < errors.csv)" -eq 339
awk -F, 'NR > 1 && ($1 != NR - 1 || ($6 == "relocated") != ($12 != "")) { exit 1 }' errors.csv
awk -F, 'NR > 1 && ($5 < 4) != ($6 == "too few stations") { exit 1 }' errors.csv

# Picks are whole milliseconds, in order within each event.
awk -F, 'NR > 1 { if ($3 !~ /^[0-9]+$/ || ($1 == event && $3 < ms)) exit 1; event = $1; ms = $3 }' picks.csv

# However strong S's lumps are, the picks are in order, each S follows its P, and P's are unchanged.
"$PROGRAM" "$shear" --strength 5 --s-strength 100 --map s.ppm --picks s-picks.csv > s.csv
awk -F, 'NR > 1 {
  if ($4 !~ /^[0-9]+$/ || ($1 == event && $4 < ms)) exit 1
  event = $1; ms = $4
  if ($3 == "P") p[$1, $2] = ms; else if (!(($1, $2) in p) || p[$1, $2] >= ms) exit 1
}' s-picks.csv
grep -q ',S,' s-picks.csv
"$PROGRAM" "$shear" --strength 5 --p-only --map p.ppm --picks p-picks.csv > p.csv
grep -v ',S,' s-picks.csv | cut -d, -f1,2,4 | cmp - p-picks.csv
