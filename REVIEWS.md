# Reviews

## 2027-01-07, at 6ad8be5

### Bugs

**1. Many placed lumps take minutes, even if they're nowhere near the study.** The ticket allows any
number. This is a checkerboard of 15,129 lumps, 4 km apart, under the first example at nine depths:

    sed 's/grid depth.*/grid depth 4 20 9/' examples/basin.study > board.study
    awk 'BEGIN { for (i = 0; i < 41; i++) for (j = 0; j < 41; j++) for (k = 0; k < 9; k++)
      print "lump", 4*i - 80, 4*j - 80, 4*k, 4, (i+j+k) % 2 ? 50 : -50 }' >> board.study
    tmp/main board.study --strength 8 --placed-only --map map.ppm > errors.csv

- Right: some seconds. No place is inside more than eight lumps. The same study takes 2.3 s at
  `--strength 0`, and 1.6 s with random lumps alone.
- Seen: 3 minutes, nearly all on one of four cores. With the lumps moved 5,000 km east, where they
  touch no ray and no pixel, it's still 2 min 45 s. README.md does give a cost for each thousand.

**2. With P alone, an event under a 93 km line of stations is `relocated`, though its mirror image
fits just as well.** Run this with `--strength 10 --lump-size 100 --map map.ppm`:

    floor 2
    layer 0 4.5
    layer 3 5.9
    layer 16 6.6
    layer 32 8
    station s0 38.559 51.412
    station s1 1.0266 1.3688
    station s2 26.4738 35.2984
    station s3 11.3814 15.1752
    station s4 46.0524 61.4032
    station s5 56.6472 75.5296
    grid east 50
    grid north 50
    grid depth 10
    lump 50 25 0 50 -100

- Right: `ambiguous location`. Every station is on the line north = 4/3 east, so the answer
  (42.740, 56.308) and its image (42.088, 56.797) give the same times. They're 814 m apart, and
  README.md's limit is 100 m.
- Seen: `1,50.000,50.000,10.000,6,relocated,-7.260,6.308,2.036,9.617,518,49`.
- README.md and NOTES.md admit this only for a short line, about a kilometre long, so the ticket
  that NOTES.md awaits should take in regional lines too. It's rare: 1 of 73,000 events under drawn
  lines with P alone, and none of 41,000 with S.

### For the owner to decide
- **A small, slow lump delays a pick far more than it would in the ground,** since rays don't bend.
  With `layer 0 5`, `lump 41.3 0 0 0.3 -100` and `--strength 20 --placed-only`, a surface ray from the
  origin to a station 100 km east takes 20,015 ms. A path around the lump takes 20,000.4 ms. The
  ticket's cases ask for this, but an instructor who shows one small lump isn't warned by the program.
- **Rounding alone can look like a bias in depth.** Take `layer 0 6`, `layer 30 8`, stations at (0, 0),
  (±40, 0) and (±20, ±35), and an event at (60, 40) on the surface. At `--strength 0` it's `relocated`
  0.724 km too deep, with no lump to blame. Rule 5 allows that.
- **Picks through strong random lumps aren't good to the millisecond.** Adding
  `lump 20000 20000 0 28600 0.01`, which is too faint to matter, to examples/shear.study with seed 7
  moves picks by up to 1 ms at 8%, 3 ms at 20%, 18 ms at 50% and 31 ms at 100%.

### Tried, with no bug found
- 26,498 P and S picks through drawn placed lumps, against a separate ray tracer and fine sum, with
  lumps on boundaries, stations and events, and cut off by the floor or the strength. In studies up
  to 20 km wide, all were within 0.54 ms. The worst errors in wider ones were on rays of over ten
  minutes with S at 100%, and were about 5 parts in a million.
- Lumps reordered, split in two and cancelled, `--placed-only` with another seed, and `--p-only`
  against the study with no S: the same table, picks and plots in 40 studies. The two older examples
  give the same bytes as the build from before placed lumps.
- 97,500 events in crosses, squares, rings and grids of stations, with a lump on the axis: the
  answers kept the symmetry. A separate search found no better fit a kilometre or more away for
  6,680 events near one lump.
- 33 odd `lump` lines at and beyond each limit, CRLF, a study given twice or by a pipe, no stations,
  tiny `--lump-size`, and outputs that clash, go through links or meet a full disk.

## 2027-01-07, a second review, at 3347189

The program hasn't changed since the first, so its two bugs are still open.

### Bugs

**3. With P alone, events outside a network are often `relocated` though they're ambiguous.** Run this
with `--strength 5 --seed 5 --map map.ppm`:

    floor 4
    layer 0 6
    station A 0 0
    station B 10 1
    station C 3 9
    station D -8 6
    station E -7 -7
    station F 4 -9
    grid east 70
    grid north -20
    grid depth 5

- Right: `ambiguous location`. README.md gives that when a place a kilometre or more away fits as well
  but for rounding, which it puts at (0.5 ms)² in the mean square residual. The answer,
  (276.442, -103.267, 0), has an rms of 23.994 ms. The place (290.498, -108.505, 0), 15 km from it,
  has 23.999 ms, which is 0.23 ms² more. The rays are straight, so `--picks` is enough to check this.
- Seen: `1,70.000,-20.000,5.000,6,relocated,206.442,-83.267,-5.000,222.602,-36949,24`.
- It needs no lumps. At `--strength 0`, an event at (80, 50, 5) is `relocated` at
  (79.907, 49.934, 4.839), though (81.179, 50.728, 4.885), 1.5 km from there, fits with an rms of 0.496 ms.
- README.md admits a missed rival of this size only with lumps, and for 26 of 19,136 events. Here it's
  common. With `grid east -80 80 17` and `grid north -80 80 17`, 127 of the 254 `relocated` events
  have one, and 73 of 266 at strength 0. With the four layers of examples/basin.study and a depth of
  20, it's 100 of 271 at strength 0. For drawn networks up to 40 km wide, with events out to 100 km
  each way, it's 188 of 1,455. I found none with S, and none in the three examples.

### For the owner to decide
- **A missed best fit can give the depth error the wrong sign.** README.md admits such misses, and I
  found about as many as it says: 5 in 6,252 with P alone and lumps. Take `floor 2`, layers `0 5.8`,
  `2 4`, `6 6` and `30 8`, stations at (2.9, 5.2), (-28.3, 39.1), (-16.8, 33.3), (34.7, 35.2) and
  (38.2, -49), and an event at (0, -50, 1.4). With `--strength 3 --seed 679` it's `relocated` 1.4 km too
  shallow, with an rms of 14.6 ms. But (0.518, -49.594, 4.857), 3.5 km too deep, has 14.1 ms.
- **A mine's map shows next to nothing.** For a network 250 m wide at 5%, the study takes up a quarter
  of the plot's width, since the view is never under a kilometre. Every arrow is grey, since the
  colour scale is at least 0.5 km, and the heading rounds a median error of some metres to 0.00 km.
- **With `--strength 0 --s-strength 8`, the map shows arrows but no lumps,** since the shading is P's.
  Its key reads "0% slow" to "0% fast". Try examples/shear.study.

### Tried, with no other bug found
- 22,500 events in 900 drawn studies, against a separate ray tracer and search: events down to 600 km,
  on boundaries and outside the network, slow layers under fast ones, soil, and networks 8 to 800 km
  wide. Every pick at strength 0 was right to its rounding, and each `rms_ms` agreed. None of the
  11,154 events relocated with S had a better fit or a rival.
- 7,200 events with the stations reversed, or the study moved 9,000 km: the same picks and statuses,
  and answers within 100 m. Splitting a layer in two of one velocity changed no pick, but the search
  then gave another result for 10 of them.
- Two examples' networks at 161 depths with no lumps: no search failed, and the worst error was 254 m.
- 5,000 stations, 400 layers, 10,201 events, 81 plots, and 1,000 overlapping lumps in 20 layers: each
  took under 17 s. One core gives the same bytes as four.
- 40 odd station, layer, range and grid lines and options, and maps of one, two and four plots, by eye.
