# Notes

## Rules that must always hold
1. Every perturbed velocity, P or S, is within that wave's strength of its layer's velocity, and is
   never below that wave's floor.
2. A placed lump changes no velocity at or beyond its radius.
3. Lumps add exactly and in any order, and only their total is held to the strength. In one place,
   two of 30 act as one of 60, 50 cancels -50, and two of 80 are flat at 100 around their centre.
4. Picks are as accurate through placed lumps as through random ones, however small a lump is.
5. Arrival times are whole milliseconds. Each event's picks, P and S together, are listed in order
   of time, and every S pick comes after a P pick at the same station.
6. Nothing about S ever adds, removes or changes a P pick, and `--p-only` gives exactly the table,
   picks and map of the study with everything about S left out.
7. No event goes missing: each is relocated, or reported with the reason that it failed.
8. The errors come from the lumps, and not from the tool: with both strengths 0, a relocated event
   comes back to within 100 m of where it was, but for the rounding of its picks, and always to
   within a kilometre. At any strengths, its answer fits the picks of both waves as well as its true
   location does, but for that rounding.
9. The true location never supplies an answer. It can only turn one into a failure.
10. An event is ambiguous whenever the fit stays as good, but for rounding, from its answer out to a
    kilometre, in any direction.
11. No event is relocated when a mirror image, 100 m or more away, gives the same times. The answer's
    image always counts. The true location's only counts if that fits the picks as well, as it always
    does with no lumps.
12. Each arrow runs from an event's true location to its computed one, in its depth error's colour.
13. The same inputs and seed give the same map.

## Other rules
The study and the options:
- The ground is flat, the last layer has no bottom, and a depth on a boundary is in the layer below.
- A layer may be slower than the one above it, and the S floor needn't be below the P floor.
- Depths, the grid's steps, and distances that are compared with a range are rounded to the
  micrometre.
- Station names are single words, and must differ.
- The study and the options are checked in full before `--p-only` or `--placed-only` leaves anything
  out. So `--p-only --s-strength 5` is refused for a study with no S, as is `--placed-only
  --lump-size 0`.
- An output that would overwrite the study is refused, as are picks that would overwrite the map, and
  either if it would overwrite the file that the table is printed to.

Events:
- Events are numbered from 1: by depth, then from south to north, then from west to east.
- Every origin time is 0, though the locator isn't told so.
- An event with no S picks is located just as it would be with `--p-only`.
- An event is never relocated above the surface. One that would be is put at depth 0.
- If a place a kilometre from an answer turns out to fit better, the event is ambiguous.

The map and the summary:
- A study's width is the greater of the east and north extents of its stations and true epicentres.
- The colour scale is a round number that covers nine in ten depth errors. It's at least a hundredth
  of the study's width, where that hundredth is held to between 0.01 and 0.5 km.
- The view is at least 0.1 km wide. It grows to hold the arrows, but not the lumps. An arrow that
  ends farther from the centre than the study is wide may run off the edge.
- The heading counts every `lump` line, even one that's cancelled or out of view.
- Station names are drawn in capitals, with a box for a character that the map lacks.
- In the summary and the map's heading, a median that's under 0.1 km before it's rounded is in whole
  metres, so 99.6 m is `100 m`.
