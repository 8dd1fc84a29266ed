#!/bin/sh
# Runs the built program, $PROGRAM, with thousands of placed lumps. Each run takes a few seconds at
# most, so a time limit that's reached means that lumps are being asked where they can't matter.
set -eu

# A checkerboard of lumps 4 km apart: $1 to each side of the origin, and $2 deep.
board() {
  awk -v n="$1" -v deep="$2" 'BEGIN {
    for (i = -n; i <= n; i++) for (j = -n; j <= n; j++) for (k = 0; k < deep; k++)
      print "lump", 4 * i, 4 * j, 4 * k, 4, (i + j + k) % 2 ? 50 : -50
  }'
}

# 2,205 lumps on nine plots.
cat > small.study <<END
floor 2
layer 0 5
station A 1 0
station SW -40 -40
station NE 40 40
range 10
grid east 1
grid north 0
grid depth 2 18 9
$(board 10 5)
END
timeout 10 "$PROGRAM" small.study --strength 14.2 --placed-only --map map.ppm --picks picks > table
test "$(cut -d, -f3 picks | xargs)" = 'arrival_ms 413 801 1189 1602 2015 2403 2791 3204 3622'

# 15,129 lumps under the first example, at nine depths.
sed 's/grid depth.*/grid depth 4 20 9/' "$(dirname "$0")/../examples/basin.study" > large.study
board 20 9 >> large.study
timeout 90 "$PROGRAM" large.study --strength 8 --placed-only --map map.ppm > table
test "$(wc -l < table)" -eq 1522

# Wherever they are and whatever their size, 100,000 lumps that touch no ray and no plot change
# nothing but the heading's count, and take hardly any time. The study has both waves, and many rays
# as well as many pixels.
sed 's/grid depth.*/grid depth 4 20 4/' "$(dirname "$0")/../examples/shear.study" > near.study
echo 'lump 10 0 8 20 -100' >> near.study
run() {
  timeout 90 "$PROGRAM" $1.study --strength 5 --map $1.ppm --picks $1.picks > $1.table
  tail -c +$((3 * 1472 * 104)) $1.ppm > $1.plots
}

run near
for where in aside below around vast; do
  awk -v where=$where 'BEGIN {
    for (i = 0; i < 100000; i++) {
      east = sqrt(i) * cos(2.4 * i); north = sqrt(i) * sin(2.4 * i); size = 0.001 * 2 ^ (i % 14)
      if (where == "aside") print "lump", 5000 + east, north, i % 30, size, 50
      if (where == "below") print "lump", east / 3, north / 3, 45 + i % 30, size, 50
      if (where == "around") print "lump", 150 * cos(i), 150 * sin(i), i % 30, size, 50
      if (where == "vast") print "lump", 9000 + east, 9000 + north, i % 30, 11000 + size, 50
    }
  }' | cat near.study - > far.study
  run far
  for kind in picks table plots; do cmp near.$kind far.$kind; done
done
