# mislocate

Shows how far unmodelled lumps in the crust pull earthquake locations off. It adds smooth, random,
three-dimensional perturbations to a layered velocity model, times a grid of events through them,
and relocates each event with the plain model. It prints the errors as CSV, and saves a PPM map
with an arrow from each true location to its computed one: blue if too shallow, red if too deep.

    stet build
    tmp/main examples/basin.study --strength 8 --seed 7 --exaggerate 3 --map map.ppm > errors.csv

| Option | |
|-|-|
| `--strength PERCENT` | The most that a velocity is perturbed, from 0 to 100. Required. |
| `--map PATH` | Where to save the map, which has a plot for each true depth. Required. |
| `--seed N` | Chooses the lumps. 1 by default. |
| `--lump-size KM` | Roughly the distance from one fast lump to the next. 40 by default. |
| `--exaggerate TIMES` | Lengthens the arrows. By default they're to scale. |
| `--picks PATH` | Also saves each event's arrival times, as CSV. |

It exits with 2 for bad input and 3 if an output can't be written. A failed event is a result, and
not an error. With ten stations, four cores do about 1,000 events a second.

## The study file
Lengths are in km, velocities are in km/s, and stations are on the surface.

    floor 4.3             # no perturbed velocity is below this
    layer 0 4.5           # top and velocity, from the surface down
    layer 3 5.9
    station ALD 2 5       # name, east, north
    station BRK -46 41
    station DUN 47 34
    station FOX 21 -47
    station GAP -33 -45
    range 120             # optional: a station misses epicentres that are farther away
    grid east -40 40 9    # the true events: from, to and how many
    grid north -40 40 9
    grid depth 10         # or just one value

## The table
Each event has a row. An error is the computed value minus the true one, so a positive depth error
means too deep. `rms_ms` is how badly the computed location fits the picks. `status` is one of:

- `relocated`.
- `too few stations`: fewer than four were in range.
- `ambiguous location`: another place, a kilometre or more away, fits the picks to within their
  rounding. That happens if the stations are in a line. It also happens inside a good network, if
  the best fit is so shallow that every pick is the same head wave, and depth trades with origin time.
- `did not converge`: the best fit was still moving, usually away from the network.
- `missed the best fit`: the true location fits the picks better than the locator's answer, by more
  than their rounding. That error would be the search's and not the lumps', so it isn't shown.

## The method, and its limits
A pick is the first arrival among the direct ray and the head waves. Each is timed through the
lumps along its path in the plain model. Rays aren't bent by the lumps, which is right to first
order in the strength, so treat results for strong or small lumps as a sketch.

The locator is Geiger's method, from many starting points, and isn't told where the event was. It
can still miss the best fit, or a rival to it. So each answer is then checked against the true
location, and is reported as a failure if that fits better, or is a rival. With lumps, a third place
could still fit better than both.

## What's proved, and what's tested
Proved, for every input:
- Every perturbed velocity is within the strength of its layer's velocity, and is never below the
  floor. With a strength of 0, it's the layer's velocity.
- An event's picks are whole milliseconds, in order of time, and as many as the stations in range.
- Each true event gets exactly one result, in order, which is a location or a reason. The reason is
  `too few stations` exactly when fewer than four are in range.

The proofs take it as given that a run finishes. It checks as it runs that the noise is from -1 to 1.

Only tested: reading the study, which stations are in range, that the lumps are smooth and as strong
as asked, the travel times (against a search for the quickest path), the locations (against a grid
search, and with no lumps), the other two reasons, writing the tables, drawing the map, and that the
same inputs and seed give the same map.
