# mislocate

Earthquakes are usually located with a model of flat layers, but the real crust has fast and slow
lumps that the model leaves out. This program shows seismology instructors and network planners how
far those lumps pull the locations off, in a network of any size from a region down to a mine.

You give it a layered velocity model, some stations and a grid of true events. It adds smooth, random,
three-dimensional lumps to the model, along with any that you place yourself, and works out when each
event's waves reach each station. Those times are the *picks*. It then relocates each event from its
picks with the plain model, prints the errors as a CSV table, and saves a PPM map of them.

## A first run
examples/basin.study has ten stations over 338 events. This changes its velocities by up to 8%:

    $ stet build
    $ tmp/main examples/basin.study --strength 8 --seed 7 --exaggerate 3 --map map.ppm > errors.csv
    302 of 338 events relocated, median error 1.14 km across and 1.58 km in depth

That summary goes to standard error, so errors.csv holds only the table.

### Reading the table
Each event has a row, which begins with its number, its true location and how many picks it has.

    $ sed -n '1,3p;86p' errors.csv
    event,east_km,north_km,depth_km,picks,status,east_error_km,north_error_km,depth_error_km,epicentre_error_km,time_error_ms,rms_ms
    1,-60.000,-60.000,8.000,3,too few stations,,,,,,
    2,-50.000,-60.000,8.000,4,relocated,1.312,3.921,2.096,4.134,495,0
    85,0.000,0.000,8.000,10,relocated,-0.304,0.316,0.641,0.439,-124,76

An error is the computed value minus the true one. Event 2, at the edge of the grid, was put 1.312 km
too far east and 3.921 km too far north, so its epicentre is 4.134 km off. It's also 2.096 km too
deep, and its origin time is 495 ms late. Event 85, in the middle of the network, moved far less.

`rms_ms` is how badly the computed location fits the picks, as the root mean square of the residuals.
A good fit needn't be a good location: event 2 has only four picks, and fits them exactly.

Event 1 has no errors, and its `status` gives [the reason](#why-an-event-isnt-relocated).

### Reading the map
map.ppm has a plot for each true depth, here 8 and 20 km, with north at the top.
- An arrow runs from a dot at each true epicentre to the computed one. Here `--exaggerate 3` draws it
  three times as long.
- The arrow is blue if the event was put too shallow, red if too deep, and grey if its depth is about
  right. The key gives the scale, which suits the study.
- A cross is an event that wasn't relocated, and a triangle is a station.
- The shading shows the lumps at that depth. Slow rock is sandy, and fast rock is green.

## Running your own study
### The study file
A study is a text file. Lengths are in km, velocities are in km/s, and stations are on the surface.

    floor 4.3             # no perturbed velocity is below this
    layer 0 4.5           # top and velocity, from the surface down
    layer 3 5.9
    station ALD 2 5       # name, east, north
    station BRK -46 41
    station DUN 47 34
    station FOX 21 -47
    station GAP -33 -45
    lump 20 -10 6 25 -100 # optional: east, north, depth, radius and share
    range 120             # optional: a station misses epicentres that are farther away
    grid east -40 40 9    # the true events: from, to and how many
    grid north -40 40 9
    grid depth 10         # or just one value

### The options
| Option | What it does |
|-|-|
| `--strength PERCENT` | The most that a velocity is perturbed, from 0 to 100. Required. |
| `--map PATH` | Where to save the map, which has a plot for each true depth. Required. |
| `--s-strength PERCENT` | The same for S, which meets the same lumps. Equal to `--strength` by default. |
| `--p-only` | Gives what the study would with everything about S left out. Ignores `--s-strength`. |
| `--placed-only` | Leaves out the random lumps, and ignores `--seed` and `--lump-size`. The study has to place one. |
| `--seed N` | Chooses the random lumps. 1 by default. |
| `--lump-size KM` | Roughly the distance from one fast random lump to the next. 40 by default. |
| `--exaggerate TIMES` | Lengthens the arrows. By default they're to scale. |
| `--picks PATH` | Also saves the arrival times as CSV: `event,station,arrival_ms`. |

The program exits with 2 for bad input, and with 3 if an output can't be written.

### Why an event isn't relocated
A failed event is a result, and not an error. In place of `relocated`, its `status` is one of these:
- `too few stations`: there were fewer than four picks, or they came from fewer than three stations.
- `ambiguous location`: another place, a kilometre or more away, fits the picks as well as the best
  one, but for their rounding. Or else two places that fit so well are 100 m or more apart and give
  the same times, to a microsecond. That happens if the stations are in a line, and often to an event
  far outside a network, whose distance is poorly known. It also happens inside a good network, if
  the best fit is so shallow that every pick is the same head wave, and depth trades with origin
  time. The 1 km and 100 m are fixed, and suit a regional network. In a mine, an error that's under
  them can still come from the stations' layout, and not from the lumps.
- `did not converge`: the best fit was still moving, usually away from the network.
- `missed the best fit`: the true location fits the picks better than the locator's answer, by more
  than their rounding. That error would be the search's and not the lumps', so it isn't shown.

### Placing a lump
examples/lump.study places one slow lump, 25 km in radius, under the south-east of ten stations.

    #     east  north  depth  radius  share
    lump    20    -10      6      25   -100

    $ tmp/main examples/lump.study --strength 8 --placed-only --exaggerate 5 --map lump.ppm > lump.csv
    121 of 121 events relocated, median error 0.45 km across and 0.49 km in depth

The map shows the lump as a sandy disc, with the arrows around it pointing away. The longest, 5.1 km,
is in the south-east corner, where most rays cross the lump. A study may have any number of lumps.
- At its centre, a lump changes a layer's velocity by its share, in percent, of that wave's strength.
  Positive is fast. At `--strength 8`, a share of -50 is 4% slow.
- At a straight-line distance d under its radius r, the change is that times (1 - (d/r)²)², in
  whichever layer the place is.
- Placed lumps add to each other and to the random ones, in any order. The total is then held to the
  strength, and the velocity to the floor.
- The map's shading includes them, and its heading counts them. With `--placed-only`, it gives no seed
  or lump size.

### Adding S waves
The studies above only use P waves. For S too, give the floor and every layer a second velocity. A
layer's S has to be less than its P.

    floor 4.3 2.3               # P and S
    layer 0 4.5 2.5             # top, P and S
    station CAP 7 53 p-only     # never picks S. Any study may have these
    s-range 60                  # optional: as `range`, which still applies, but for S picks

`s-range` and `--s-strength` are bad input if the study has no S velocities.

examples/shear.study has 195 events at 6 km under twelve stations, eight of which pick S too.

    $ tmp/main examples/shear.study --strength 5 --map both.ppm > both.csv
    195 of 195 events relocated, median error 0.67 km across and 0.44 km in depth
    $ tmp/main examples/shear.study --strength 5 --p-only --map p.ppm > p.csv
    194 of 195 events relocated, median error 0.77 km across and 1.16 km in depth

With `--strength 0`, P alone leaves 25 of them as `ambiguous location`, and S leaves none.

S is in use if the study has S velocities and there's no `--p-only`. Then:
- A station that picks P also picks S, unless it's `p-only`, it's beyond `s-range`, or its S pick
  would be no later than its P pick in whole milliseconds.
- The locator fits both waves with one origin time. Every pick counts equally, in `rms_ms` too.
- The table's `picks` counts both waves, and `s_picks` follows it.
- The saved picks are `event,station,phase,arrival_ms`, with P and S in one order of time.
- The map's heading gives both strengths, and `p-only` stations are hollow. The shading is P's,
  unless P's strength is 0 and S's isn't. Then it's S's, and the key says so.

## What's proved, and what's only tested
### Proved for every input
- The experiment runs with the strengths that were asked for, and with the models, placed lumps,
  stations and grid that were read. P and S meet the same lumps.
- It uses S exactly when the study has it and there's no `--p-only`. It uses random lumps, of the seed
  and size that were asked for, exactly when there's no `--placed-only`.
- Every perturbed velocity, P or S, is within its wave's strength of its layer's velocity, and is
  never below that wave's floor. With a strength of 0, it's the layer's velocity.
- A placed lump changes no velocity at or beyond its radius, and the lumps' order changes no velocity.
  Both are proved of a slow reference that asks every lump. The program only asks those that are
  near, and finding them is only tested.
- At any place, the placed and random lumps add up to one total, which is then held to the strength.
  That the velocity follows that total, faster for a positive share, is only tested, as is a lump's
  shape inside its radius.
- Each station in range makes exactly one P pick of an event. It makes one S pick too, exactly when S
  is in use, it listens for S, and S is later than P. There are no other picks.
- Each pick is its wave's travel time from that event to that station, in whole milliseconds. Picks
  are in order of time, and ties are in the stations' order.
- Every S pick comes after a P pick at the same station.
- Nothing about S adds, removes or changes a P pick: not its velocities, strength, range or stations.
- Every place on the grid is an event, and each event gets exactly one result, in order, with its own
  picks. The result is a location or a reason. The reason is `too few stations` exactly when fewer
  than three are in range, or they make fewer than four picks.
- A location is what the locator makes of that event's picks, the stations and the plain models. The
  true location never supplies one.

The proofs stop at the list of results, and don't cover the tables or the map that are made from it.
They also take it as given that a run finishes. A run would stop with an error if a random or placed
lump's own value were ever out of its range, which is checked each time.

### Checked on every event
The program checks these rules as it runs, and it's proved that no location skips the check.
- A location fits its picks as well as the true one does, but for their rounding: its mean square
  residual is at most (0.5 ms)² more.
- If the true location fits the picks with an rms of 0.5 ms or less, the location is within a
  kilometre of it, and the true location has no mirror image, 100 m or more away, with the same times.
- A location has no such mirror image itself.

That the true location always fits so well with both strengths 0 is only tested, as is working out
each rms, distance and mirror image.

### Only tested
The proved rules about picks rest on two jobs that are only tested. One is deciding which stations
are in range, and which listen for S. The other is working out a travel time, which includes finding
the layers and the lumps that a ray meets. Everything in this list is only tested too.
- The study and the options are read as this page says, and no output overwrites the study or another
  output.
- The lumps are smooth, and as strong as was asked. Neither their order nor lumps that cancel change
  any pick, and `--placed-only` ignores the seed and the lump size.
- The lumps that are found near a ray or a pixel are those that asking every lump would find, and
  distant ones cost next to nothing.
- Travel times agree with a search for the quickest path, and with the formula for a smooth gradient.
  They agree with the exact integral through one placed lump, and with a fine sum through several.
- Most events are relocated, in drawn models and networks, with and without lumps and S. A grid search
  finds no place that fits better. The three reasons other than `too few stations` are given when
  they should be.
- A separate search finds no place a kilometre from an answer that fits as well, inside a network or
  outside it.
- With both strengths 0 and no rounding, a relocated event is within 100 m of where it was, with the
  [rare exceptions](#what-the-locator-can-miss) below.
- `--p-only` gives the same table, picks and map as the study with no S.
- The tables hold each event's own results, and the picks of drawn studies agree with straight rays.
- Each arrow has its row's ends and colour, and agrees with the axes and the key. The map shows S and
  placed lumps as this page says, and its scales and its summary suit every size of study.
- The same inputs and seed give the same map. The compiler also checks that the experiment and the
  drawing use no clock, file or outside randomness.

`stet prove --thorough` checks the proofs, and `stet test --thorough --scripts` runs the tests.

## Limits and accuracy
### Inputs and speed
| Input | Limit |
|-|-|
| Velocities, P or S | From 0.001 to 100 km/s, with up to six decimals. A layer below its wave's floor is refused. |
| Strengths | From 0 to 100%, with up to two decimals. |
| Positions and depths | Up to 20,000 km each way from the origin, and from 0 to 6,371 km down. |
| A lump's radius, `--lump-size` | From 0.001 to 40,000 km. |
| A lump's share | From -100 to 100, with up to two decimals. |
| `range`, `s-range` | Above 0 km. An epicentre on the edge is in range. |
| The study's size | Unlimited. A grid that's too large for memory ends the program with exit code 102. |

With ten stations and four layers, four cores do about 1,000 events a second. With 20 layers it's
about 120, and with 80 it's about 15. Twice the picks take about twice as long. A placed lump only
costs time where a ray or a plot meets it, so a checkerboard of 15,000 under nine plots adds about
half a second.

### How accurate the picks are
A pick is the first arrival among its wave's direct ray and head waves, which that wave's velocities
decide. Each is timed through the lumps along its path in the plain model. Rays aren't bent by the
lumps, which is right to first order in the strength, so treat results for strong or small lumps as
a sketch. On a 50 km path at 8%, bending would change the lumps' delay by about a tenth with 40 km
lumps, and by nearly half with 15 km ones.

A ray takes eight steps for each `--lump-size`, so picks through strong random lumps aren't good to
the millisecond. These are the most that a pick of examples/shear.study differed from one timed with
far finer steps, in 19,500 picks over five seeds, with no `s-range`:

| Strength | 10 km lumps | 40 km lumps | 160 km lumps |
|-|-|-|-|
| 5% | 1 ms | 1 ms | 1 ms |
| 8% | 1 ms | 1 ms | 2 ms |
| 20% | 2 ms | 4 ms | 11 ms |
| 50% | 14 ms | 34 ms | 87 ms |
| 100% | 41 ms | 104 ms | 212 ms |

Most of that comes from where the floor cuts a lump off. With floors of 0.1 km/s, it's at most 3 ms up
to 50%, but as much as 10 s at 100%, where a lump can all but stop a wave. A ray's steps are
shortened inside a placed lump, so that even one of a metre is timed as accurately as the random ones.

### What the locator can miss
The locator is Geiger's method, from many starting points, and isn't told where the event was. It
then searches all round its answer, a kilometre out, for a place that fits as well. So the event is
ambiguous whenever the fit stays that good from the answer out to a kilometre, in any direction. A
much longer search at that distance found no such place for any of 14,362 relocated events. The
answer's mirror image across the line of stations is always tried too.

The locator can still miss the best fit, or a rival, in a quite separate place. So each answer is then
checked against the true location, and is reported as a failure if that fits better, or is a rival.
The true location never supplies an answer. With P alone, that check caught 5 events in 100,000
random studies of 4 to 12 stations. With lumps, a third place can still fit better than both, or be a
rival. This is how often a much longer search found one for a relocated event, in drawn studies of 4
to 12 stations and 1 to 6 layers, at strengths up to 10%. Half had a network up to 40 km wide, and
an event up to 100 km each way from it.

| The true epicentre | With P alone | With S |
|-|-|-|
| Inside the network | 0 of 3,257 | 0 of 1,661 |
| Outside it | 19 of 5,458 | 2 of 3,986 |

The search can also miss a rival that's under a kilometre away and isn't a mirror image, which that
check lets by. In networks about a kilometre wide, with no lumps and no rounding, it put at most 2
events in 100,000 more than 100 m off with S, and 5 in 30,000 with P alone. An answer that's within
50 m of a line of stations is under 100 m from its image, and so can be `relocated`, even if lumps
pulled it there from well to one side.
