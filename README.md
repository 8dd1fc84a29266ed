# mislocate

Shows how far unmodelled lumps in the crust pull earthquake locations off. It adds smooth, random,
three-dimensional perturbations to a layered velocity model, times a grid of events through them,
and relocates each event with the plain model. It prints the errors as CSV, and saves a PPM map
with an arrow from each true location to its computed one: blue if too shallow, red if too deep.

    stet build
    tmp/main examples/basin.study --strength 8 --seed 7 --exaggerate 3 --map map.ppm > errors.csv

| Option | |
|-|-|
| `--strength PERCENT` | The most that a velocity is perturbed, from 0 to 100. Required. |
| `--map PATH` | Where to save the map, which has a plot for each true depth. Required. |
| `--seed N` | Chooses the lumps. 1 by default. |
| `--lump-size KM` | Roughly the distance from one fast lump to the next. 40 by default. |
| `--exaggerate TIMES` | Lengthens the arrows. By default they're to scale. |
| `--picks PATH` | Also saves each event's arrival times, as CSV. |

It exits with 2 for bad input and 3 if an output can't be written. A failed event is a result, and
not an error. With ten stations and four layers, four cores do about 1,000 events a second. With 20
layers it's about 120, and with 80 it's about 15.

## The study file
Lengths are in km, velocities are in km/s, and stations are on the surface.

    floor 4.3             # no perturbed velocity is below this
    layer 0 4.5           # top and velocity, from the surface down
    layer 3 5.9
    station ALD 2 5       # name, east, north
    station BRK -46 41
    station DUN 47 34
    station FOX 21 -47
    station GAP -33 -45
    range 120             # optional: a station misses epicentres that are farther away
    grid east -40 40 9    # the true events: from, to and how many
    grid north -40 40 9
    grid depth 10         # or just one value

## The table
Each event has a row. An error is the computed value minus the true one, so a positive depth error
means too deep. `rms_ms` is how badly the computed location fits the picks. `status` is one of:

- `relocated`.
- `too few stations`: fewer than four were in range.
- `ambiguous location`: another place, a kilometre or more away, fits the picks as well as the best
  one, but for their rounding. Or else two places that fit so well are 100 m or more apart and give
  the same times. That happens if the stations are in a line. It also happens inside a good network,
  if the best fit is so shallow that every pick is the same head wave, and depth trades with origin
  time.
- `did not converge`: the best fit was still moving, usually away from the network.
- `missed the best fit`: the true location fits the picks better than the locator's answer, by more
  than their rounding. That error would be the search's and not the lumps', so it isn't shown.

## The method, and its limits
A pick is the first arrival among the direct ray and the head waves. Each is timed through the
lumps along its path in the plain model. Rays aren't bent by the lumps, which is right to first
order in the strength, so treat results for strong or small lumps as a sketch. On a 50 km path at
8%, bending would change the lumps' delay by about a tenth with 40 km lumps, and by nearly half with
15 km ones.

The locator is Geiger's method, from many starting points, and isn't told where the event was. It
can still miss the best fit, or a rival to it. So each answer is then checked against the true
location, and is reported as a failure if that fits better, or is a rival. That caught 5 events in
100,000 random studies of 4 to 12 stations. With lumps, a third place can still fit better than
both, or be a rival. A much longer search found one for 26 of 19,136 relocated events.

## What's proved, and what's tested
Proved, for every input:
- Every perturbed velocity is within the strength of its layer's velocity, and is never below the
  floor. With a strength of 0, it's the layer's velocity. The experiment runs with the strength that
  was asked for, and the model, stations and grid that were read. That a ray asks for the right
  layer is only tested.
- Each station in range makes exactly one pick of an event, and no other station makes any. The pick
  is the travel time from that event to that station, in whole milliseconds. Picks are in order of
  time, and ties are in the stations' order. Which stations are in range, and working out a travel
  time, are only tested.
- Every place on the grid is an event, and each event gets exactly one result, in order, with its own
  picks. The result is a location or a reason. The reason is `too few stations` exactly when fewer
  than four are in range.
- A location is what the locator makes of that event's picks, the stations and the plain model. The
  true location never supplies one.

Checked on every event as the program runs, with a proof that no location skips the check:
- A location fits its picks as well as the true one does, but for their rounding: its mean square
  residual is at most (0.5 ms)² more.
- If the true location fits the picks with an rms of 0.5 ms or less, the location is within a
  kilometre of it. That it always fits so well with no lumps is only tested, as is working out each
  rms and distance.

The proofs take it as given that a run finishes. It checks as it runs that the noise is from -1 to 1.
They stop at the list of results, and don't cover the files that are made from it.

Only tested:
- Reading the study and the other options, and that the lumps are smooth and as strong as asked.
- The travel times, against a search for the quickest path and the formula for a smooth gradient.
- That events are relocated at all, and that nothing else fits better: against a grid search, and on
  drawn models and networks, with and without lumps. When the other three reasons are given.
- That with no lumps and no rounding, a relocated event is within 100 m of where it was.
- The tables, including the picks of drawn studies against straight rays.
- That no output overwrites the study or another output.
- The map: that each arrow has its row's ends and colour, and agrees with the axes and the key.
- That the same inputs and seed give the same map. The compiler also checks that the experiment and
  the drawing use no clock, file or outside randomness.
