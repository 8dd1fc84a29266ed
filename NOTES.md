# Notes

## Open questions about the spec
- **Which waves?** The spec gives a layer one velocity, so each station makes one pick, the first
  arrival. There are no S picks, which would tie depths down better.
- **What if a layer is slower than the floor?** It couldn't keep both bounds, so the model is refused.
- **Should the lumps bend rays?** They don't here. README.md gives the method and its limits.
- **May the true location help the locator?** Here it can only turn an answer into a failure, and
  never supplies one. Starting a search from it would save those few events, but a real network
  couldn't do that.
- **Should the search be longer?** With lumps, about 1 relocated event in 700 has a rival or a
  better fit that it misses, mostly with four or five picks. More starts would cost time on every
  event, and still couldn't rule that out.
- **Are a kilometre and 100 m the right limits for an ambiguous location?** They suit a regional
  network. In a mine, an error that's under them can still be the stations' layout, and not the lumps.
- **Should a study's size be limited?** It isn't, so a grid that's too large for memory ends the
  program with exit code 102, and not with a complaint about its line.

## Rules that must always hold
1. Every perturbed velocity is within the stated percentage of its layer's velocity.
2. No perturbed velocity is below the model's floor.
3. Arrival times are whole milliseconds, and each event's picks are listed in order of time.
4. No event goes missing: each is relocated, or reported with the reason that it failed.
5. The errors come from the lumps, and not from the tool: with a strength of 0, a relocated event
   comes back to within 100 m of where it was, but for the rounding of its picks, and always to
   within a kilometre. At any strength, its answer fits the picks as well as its true location does,
   but for that rounding.
6. Each arrow runs from an event's true location to its computed one, in its depth error's colour.
7. The same inputs and seed give the same map.

## Other rules
- The ground is flat, the last layer has no bottom, and a depth on a boundary is in the layer below.
- A layer may be slower than the one above it.
- Velocities are from 0.001 to 100 km/s with up to six decimals, so one in m/s is refused. The
  strength has up to two decimals.
- Positions are within 20,000 km of the origin. Depths are from 0 to 6,371 km, read to the micrometre.
- The grid's steps, and distances that are compared with the range, are rounded to the micrometre.
- Station names are single words, and must differ. The map draws them in capitals, with a box for a
  character that it lacks.
- A velocity that would fall below the floor is held at the floor.
- Events are numbered from 1: by depth, then from south to north, then from west to east.
- Every origin time is 0, though the locator isn't told so. Picks that tie are in the stations' order.
- An event is never relocated above the surface. One that would be is put at depth 0.
- The map's colour scale is a round number that covers nine in ten depth errors, and at least 0.5 km.
- The view grows to hold the arrows, but one that ends farther from the centre than the study is
  wide may run off the edge.
- An output that would overwrite the study is refused, as are picks that would overwrite the map, and
  either if it would overwrite the file that the table is printed to.
- The line that sums up the errors goes to standard error.
