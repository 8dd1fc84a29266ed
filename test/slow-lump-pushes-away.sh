#!/bin/sh
# In the built program, $PROGRAM, the example's slow lump pushes away every event that's near it,
# but not at its centre.
set -eu
lump="$(dirname "$0")/../examples/lump.study"

"$PROGRAM" "$lump" --strength 8 --placed-only --map lump.ppm > lump.csv
awk -F, 'NR > 1 {
  east = $2 - 20; north = $3 + 10; squared = east * east + north * north
  if ($6 != "relocated") exit 1
  if (squared > 0 && squared <= 900 && east * $7 + north * $8 <= 0) exit 1
}' lump.csv
