// Placed lumps, gathered into balls within balls, so that those far from a line are passed over
// together.
import ./crust { PlacedLump }
import ./geometry { Point }

// A ball that holds some lumps whole. If they're few it lists them, and otherwise it has two
// halves.
type Cluster {
  centre: Point,
  radius: F64,
  lumps: List<PlacedLump> = [],
  halves: List<Cluster> = [],
}

const most_listed = 4

// A millimetre is far more than rounding can take a lump's edge outside its ball.
const slack_km = 1e-6

fn Cluster.new(lumps: [PlacedLump]) -> Cluster {
  require not lumps.is_empty()

  (low, high) = geometry.bounds(lumps.map(lump => lump.centre))
  centre = (low + high) / 2.0
  var radius = 0.0
  for lump in lumps {
    radius = max(radius, centre.distance_to(lump.centre) + lump.radius + slack_km)
  }

  if lumps.size <= most_listed { return Cluster { centre, radius, lumps: copy lumps } }

  axis = longest_axis(high - low)
  sorted = lumps.sorted_by(lump => lump.centre.dot(axis))
  half = sorted.size / 2
  Cluster { centre, radius, halves: [Cluster(sorted[..half]), Cluster(sorted[half..])] }
}

fn longest_axis(extent: Point) -> Point {
  axes = [
    Point { east: 1.0, north: 0.0, depth: 0.0 },
    Point { east: 0.0, north: 1.0, depth: 0.0 },
    Point { east: 0.0, north: 0.0, depth: 1.0 },
  ]
  axes.max_by(axis => extent.dot(axis)) else panic("there are three axes")
}

fn Cluster.add_met(self, from: Point, to: Point, edit met: List<PlacedLump>) {
  if not @centre.is_near_line(from, to, @radius) { return }
  for lump in @lumps {
    if lump.meets(from, to) { met.push(lump) }
  }

  for half in @halves { half.add_met(from, to, edit met) }
}

pub type PlacedLumps { pub readonly list: List<PlacedLump>, whole: Cluster? }

pub fn PlacedLumps.new(take lumps: List<PlacedLump>) -> PlacedLumps {
  claim identical(result.list, old lumps)

  whole: Cluster? = if lumps.is_empty() { none } else { Cluster(lumps) }
  PlacedLumps { list: lumps, whole }
}

// Those that any of a straight line is inside, in no particular order.
pub fn PlacedLumps.meeting(self, from: Point, to: Point) -> List<PlacedLump> {
  var met = List<PlacedLump>()
  if @whole is some(cluster) { cluster.add_met(from, to, edit met) }
  met
}
