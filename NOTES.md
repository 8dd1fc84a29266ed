# Notes

## Open questions about the spec
- **Whose mirror image makes an event ambiguous?** The answer's always does. The true location's only
  does if that fits the picks as well, as it always does with no lumps. So an event beside a line of
  stations that lumps pull right onto the line is still `relocated`: its answer has no image, and
  the error is the lumps' work.

## Rules that must always hold
1. Every perturbed velocity, P or S, is within that wave's strength of its layer's velocity.
2. No perturbed velocity is below that wave's floor.
3. Arrival times are whole milliseconds, and each event's picks, P and S together, are listed in
   order of time.
4. No event goes missing: each is relocated, or reported with the reason that it failed.
5. The errors come from the lumps, and not from the tool: with both strengths 0, a relocated event
   comes back to within 100 m of where it was, but for the rounding of its picks, and always to
   within a kilometre. At any strengths, its answer fits the picks of both waves as well as its true
   location does, but for that rounding.
6. Each arrow runs from an event's true location to its computed one, in its depth error's colour.
7. The same inputs and seed give the same map.
8. Every S pick comes after a P pick at the same station.
9. Nothing about S ever adds, removes or changes a P pick.
10. `--p-only` gives exactly the table, picks and map of the study with everything about S left out.
11. The true location never supplies an answer. It can only turn one into a failure.
12. A placed lump changes no velocity at or beyond its radius.
13. The order of the `lump` lines makes no difference.
14. Placed lumps add exactly: two of 30 in one place act as one of 60, and 50 cancels -50.
15. Picks are as accurate through placed lumps as through random ones, however small a lump is.
16. An event is ambiguous whenever the fit stays as good, but for rounding, from its answer out to a
    kilometre, in any direction.
17. No event is relocated when its mirror image, 100 m or more away, gives the same times.

## Other rules
- The ground is flat, the last layer has no bottom, and a depth on a boundary is in the layer below.
- A layer may be slower than the one above it. One that's below its wave's floor is refused.
- The S floor needn't be below the P floor.
- The lumps don't bend rays.
- Lumps that add up to more than the strength are held at it, and only their total is: two of 80 in
  one place are flat at 100 around their centre.
- The map's heading counts every `lump` line, even one that's cancelled or out of view. The view
  doesn't grow to hold a lump.
- The study and the options are checked in full before `--p-only` or `--placed-only` leaves anything
  out. So `--p-only --s-strength 5` is refused for a study with no S, as is `--placed-only
  --lump-size 0`.
- The search isn't sure to find the best fit, or a rival in a quite separate place. If a place a
  kilometre from its answer turns out to fit better, the event is ambiguous.
- The limits for an ambiguous location are 1 km and 100 m, whatever the network's size.
- A study's size isn't limited. Placed lumps far from the rays and the view cost next to nothing.
- An event with no S picks is located just as it would be with `--p-only`.
- Depths are read to the micrometre.
- The grid's steps, and distances that are compared with a range, are rounded to the micrometre.
- Station names are single words, and must differ. The map draws them in capitals, with a box for a
  character that it lacks.
- A velocity that would fall below the floor is held at the floor.
- Events are numbered from 1: by depth, then from south to north, then from west to east.
- Every origin time is 0, though the locator isn't told so. Picks that tie are in the stations'
  order, whatever the wave.
- An event is never relocated above the surface. One that would be is put at depth 0.
- A study's width is the greater of the east and north extents of its stations and true epicentres.
- The map's colour scale is a round number that covers nine in ten depth errors. It's at least a
  hundredth of the study's width, where that hundredth is held to between 0.01 and 0.5 km.
- The view is at least 0.1 km wide. It grows to hold the arrows, but one that ends farther from the
  centre than the study is wide may run off the edge.
- An output that would overwrite the study is refused, as are picks that would overwrite the map, and
  either if it would overwrite the file that the table is printed to.
- The line that sums up the errors goes to standard error. There and in the map's heading, a median
  that's under 0.1 km before it's rounded is in whole metres, so 99.6 m is `100 m`.
