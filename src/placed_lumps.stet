// The lumps that a study places itself: how they add up, and how to find those that a line meets.
import ./geometry { Point }

// From a metre to the Earth's circumference.
pub type LumpRadius = F64 where 0.001 <= it <= 40_000.0

// A percentage of the strength. Positive is fast.
pub type Share = Decimal(2)

// It changes a velocity by its whole share at its centre, and fades to nothing at its radius.
pub data PlacedLump { centre: Point, radius: LumpRadius, share: Share }

// Whether any of a straight line is inside the lump.
pub fn PlacedLump.meets(self, from: Point, to: Point) -> Bool {
  @centre.is_near_line(from, to, @radius)
}

// How much of its share a lump has at a place, in millionths.
const full_weight = 1_000_000

type Weight = Int where 0 <= it <= full_weight

fn PlacedLump.weight_at(self, point: Point) -> Weight {
  gap = point - @centre
  (squared, limit) = (gap.dot(gap), @radius * @radius)
  if not (squared < limit) { return 0 }
  inside = 1.0 - squared / limit
  (inside * inside * F64(full_weight)).round().to_int(0, full_weight)
    else panic("a weight is from 0 to 1")
}

// How much a lump changes the velocity at a place, in ten-billionths of the strength. It's a whole
// number, so lumps add exactly, and in any order.
pub fn PlacedLump.pull_at(self, point: Point) -> Int { @share.units * @weight_at(point) }

pub spec fn pull_of(lumps: [PlacedLump], point: Point) -> Int {
  lumps.sum(lump => lump.share.units * lump.weight_at(point))
}

// Two lumps have the same key if they have the same centre and radius.
fn PlacedLump.sort_key(self) -> (u64, u64, u64, u64) {
  (@centre.east.bits(), @centre.north.bits(), @centre.depth.bits(), @radius.bits())
}

// Lumps of one size in one place become one, and those that come to nothing are left out. That
// changes no velocity, but a lump that's cancelled would still change the steps that time a ray.
pub fn combine(lumps: [PlacedLump]) -> List<PlacedLump> {
  claim every point: Point { pull_of(result, point) == pull_of(lumps, point) }

  var combined = List<PlacedLump>()
  sorted = lumps.sorted_by(lump => lump.sort_key())
  for index, lump in sorted {
    invariant every point: Point { pull_of(combined, point) == pull_of(sorted[..index], point) }

    if edit combined.last() is some(last) and last.sort_key() == lump.sort_key() {
      last.share += lump.share
    } else {
      combined.push(lump)
    }
  }

  combined.filter(lump => lump.share != 0)
}

// A ball that holds some lumps whole, so that a line that misses it passes over them together. If
// they're few it lists them, and otherwise it has two halves.
type Cluster {
  centre: Point,
  radius: F64,
  lumps: List<PlacedLump> = [],
  halves: List<Cluster> = [],
}

const most_listed = 4

// A millimetre is far more than rounding can take a lump's edge outside its ball.
const slack_km = 1e-6

fn Cluster.new(lumps: [PlacedLump]) -> Cluster {
  require not lumps.is_empty()

  (low, high) = geometry.bounds(lumps.map(lump => lump.centre))
  centre = (low + high) / 2.0
  var radius = 0.0
  for lump in lumps {
    radius = max(radius, centre.distance_to(lump.centre) + lump.radius + slack_km)
  }

  if lumps.size <= most_listed { return Cluster { centre, radius, lumps: copy lumps } }

  axis = longest_axis(high - low)
  sorted = lumps.sorted_by(lump => lump.centre.dot(axis))
  half = sorted.size / 2
  Cluster { centre, radius, halves: [Cluster(sorted[..half]), Cluster(sorted[half..])] }
}

fn longest_axis(extent: Point) -> Point {
  axes = [
    Point { east: 1.0, north: 0.0, depth: 0.0 },
    Point { east: 0.0, north: 1.0, depth: 0.0 },
    Point { east: 0.0, north: 0.0, depth: 1.0 },
  ]
  axes.max_by(axis => extent.dot(axis)) else panic("there are three axes")
}

fn Cluster.add_met(self, from: Point, to: Point, edit met: List<PlacedLump>) {
  if not @centre.is_near_line(from, to, @radius) { return }
  for lump in @lumps {
    if lump.meets(from, to) { met.push(lump) }
  }

  for half in @halves { half.add_met(from, to, edit met) }
}

pub type PlacedLumps { pub readonly list: List<PlacedLump>, whole: Cluster? }

pub fn PlacedLumps.new(take lumps: List<PlacedLump>) -> PlacedLumps {
  claim identical(result.list, old lumps)

  whole: Cluster? = if lumps.is_empty() { none } else { Cluster(lumps) }
  PlacedLumps { list: lumps, whole }
}

// Those that any of a straight line is inside, in no particular order.
pub fn PlacedLumps.meeting(self, from: Point, to: Point) -> List<PlacedLump> {
  var met = List<PlacedLump>()
  if @whole is some(cluster) { cluster.add_met(from, to, edit met) }
  met
}
