// Studies that several files of the command's tests share.

// The first event is 12 km under A, and the second is out of range of all but B.
pub const small_study = """
  floor 4
  layer 0 5
  station E 0 -35
  station A 0 0
  station B 16 0
  station C -9 0
  station D 0 5
  range 40
  grid east 0 55 2
  grid north 0
  grid depth 12
  """

// The same with S at half the speed, which A, B and D pick for the first event.
pub const small_s_study = small_study
  .replace("floor 4\nlayer 0 5", "floor 4 1\nlayer 0 5 2.5\ns-range 20")
  .replace("station C -9 0", "station C -9 0 p-only")

pub const under_origin = "grid east 0\ngrid north 0\ngrid depth 12\n"

// One station is right over the event, and the others are 37 km from it.
pub const three_stations = """
  floor 2
  layer 0 5
  station MID 0 0
  station EAST 35 0
  station NORTH 0 35
  {under_origin}
  """

pub const five_stations = three_stations + "station WEST -35 0\nstation SOUTH 0 -35\n"

// Every P pick is the same head wave.
pub const head_wave_study = """
  floor 3.5 1.5
  layer 0 4 1.8
  layer 6 5 3
  station A 30 0
  station B 0 45
  station C -36 -48
  station D -36 15
  station E 24 -45
  s-range 45
  grid east 0
  grid north 0
  grid depth 3
  """

// Six stations within about 10 km of the origin. A test adds the epicentres.
pub const small_network = """
  floor 4
  layer 0 6
  station A 0 0
  station B 10 1
  station C 3 9
  station D -8 6
  station E -7 -7
  station F 4 -9
  grid depth 5

  """
