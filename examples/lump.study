# One slow lump under ten stations. Lengths are in km, and velocities in km/s.

floor 4.3

#     top  velocity
layer  0   4.5
layer  3   5.9
layer 16   6.6
layer 32   8.0

#       name  east  north
station ALD     2     5
station BRK   -46    41
station CAP     7    53
station DUN    47    34
station ELK    52   -17
station FOX    21   -47
station GAP   -33   -45
station HUT   -54    -6
station IVY   -22   -14
station JAY    27     7

#     east  north  depth  radius  share
lump    20    -10      6      25   -100

#          from  to  count
grid east   -50  50  11
grid north  -50  50  11
grid depth   10
