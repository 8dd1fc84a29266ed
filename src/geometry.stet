// Places in the ground, and the steps between them. Lengths are in kilometres throughout the
// program, and depth is measured down from the surface.

// These go to the centre of the Earth, and half way round it.
pub type Depth = F64 where 0.0 <= it <= 6371.0
pub type Coordinate = F64 where -20_000.0 <= it <= 20_000.0

// A length that's worked out from decimals can be a hair off, and so on the wrong side of a
// boundary or a range. This puts it back.
pub fn to_micrometre(km: F64) -> F64 { km.round_to(9) }

pub data Point { east: F64, north: F64, depth: F64 }

pub Point is vector

// A level step of one kilometre. `angle` is in radians, anticlockwise from east.
pub fn Point.level(angle: F64) -> Point {
  Point { east: angle.cos(), north: angle.sin(), depth: 0.0 }
}

// Turning by this again and again spreads directions evenly, however many there are.
pub const golden_angle = 137.5.to_radians()

pub fn Point.dot(self, other: Point) -> F64 {
  @east * other.east + @north * other.north + @depth * other.depth
}

pub fn Point.length(self) -> F64 { @dot(self).sqrt() }

// The length as it's seen from above.
pub fn Point.length_across(self) -> F64 { (@east * @east + @north * @north).sqrt() }

pub fn Point.distance_across(self, other: Point) -> F64 { (other - self).length_across() }

pub fn Point.distance_to(self, other: Point) -> F64 {
  @distance_across(other).hypot(other.depth - @depth)
}

// The nearest place on the straight line between two others.
pub fn Point.nearest_on_line(self, from: Point, to: Point) -> Point {
  line = to - from
  along = (self - from).dot(line)
  if along <= 0.0 { return from }
  if along >= line.dot(line) { to } else { from + line * (along / line.dot(line)) }
}

// Whether any of that line is less than `km` away.
pub fn Point.is_near_line(self, from: Point, to: Point, km: F64) -> Bool {
  gap = @nearest_on_line(from, to) - self
  gap.dot(gap) < km * km
}

// The least and the greatest corners of a box around the points.
pub fn bounds(points: [Point]) -> (Point, Point) {
  require not points.is_empty()

  var low = points[0], high = low
  for point in points {
    low = Point {
      east: min(low.east, point.east),
      north: min(low.north, point.north),
      depth: min(low.depth, point.depth),
    }

    high = Point {
      east: max(high.east, point.east),
      north: max(high.north, point.north),
      depth: max(high.depth, point.depth),
    }
  }

  (low, high)
}
