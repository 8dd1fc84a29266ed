# Twelve stations over shallow events, with S. Lengths are in km, and velocities in km/s.

#          P    S
floor     4.3  2.3

#     top  P    S
layer  0  4.5  2.5
layer  7  6.0  3.5
layer 18  6.6  3.8
layer 32  8.0  4.5

#       name  east  north
station ALD     2     5
station BRK   -46    41
station CAP     7    53  p-only
station DUN    47    34
station ELK    52   -17  p-only
station FOX    21   -47
station GAP   -33   -45
station HUT   -54    -6  p-only
station IVY   -22   -14
station JAY    27     7
station KIT   -18    24  p-only
station LOW     4   -22

# S is only picked from epicentres that are this near.
s-range 60

#          from  to  count
grid east   -70  70  15
grid north  -60  60  13
grid depth    6
