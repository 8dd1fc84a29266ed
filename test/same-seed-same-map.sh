#!/bin/sh
# A second run of the built program, $PROGRAM, gives the same map and table, however its work falls
# among the cores.
set -eu
basin="$(dirname "$0")/../examples/basin.study"

"$PROGRAM" "$basin" --strength 5 --seed 7 --map map.ppm --picks picks.csv > errors.csv
"$PROGRAM" "$basin" --strength 5 --seed 7 --map again.ppm > again.csv
cmp map.ppm again.ppm
cmp errors.csv again.csv
