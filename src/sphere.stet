// Searches a sphere, or as much of it as is underground, for a place whose misfit is low enough.
// It uses Nelder and Mead's method, which takes no slopes, and so follows a crease in the misfit
// where Geiger's would stall.
import ./geometry { Point, golden_angle }

pub data Sphere { centre: Point, radius: F64 }

// A direction into the air is reflected underground, so that a search can't get lost up there.
fn Sphere.place_toward(self, direction: Point) -> Point {
  depth = (@centre.depth + @radius * direction.depth / direction.length()).abs()
  across = max(@radius.powi(2) - (depth - @centre.depth).powi(2), 0.0).sqrt()
  bearing = direction.north.atan2(direction.east)
  Point { ..@centre + Point.level(bearing) * across, depth }
}

// `excess` is how much too high the misfit is in that direction.
data Corner { direction: Point, excess: F64 }

// One of `count` triangles that are spread evenly over the directions.
fn start_triangle(index: Int, count: Int) -> [Point; 3] {
  down = 1.0 - 2.0 * (F64(index) + 0.5) / F64(count)
  across = (1.0 - down * down).sqrt()
  heading = Point.level(F64(index) * golden_angle)
  first = Point { ..heading * across, depth: down }
  sideways = Point { east: -heading.north, north: heading.east, depth: 0.0 }
  deeper = Point { ..heading * -down, depth: across }
  [first, first + sideways / 2.0, first + deeper / 2.0]
}

const max_moves = 200

// A triangle has come to rest when its corners differ by this share of the excess that's left.
const resting_share = 0.003

// Moves a triangle downhill until it comes to rest or has no excess, and returns its least.
fn least_excess(start: [Point; 3], excess_toward: fn(Point) -> F64) -> F64 {
  var corners = start.map(direction => corner_at(direction, excess_toward))
  for _ in 0..max_moves {
    corners.sort_by(corner => corner.excess)
    (best, second, worst) = (corners[0], corners[1], corners[2])
    if best.excess <= 0.0 or worst.excess - best.excess < resting_share * best.excess { break }

    // The worst corner flips over the other two. It goes on if that's a great help, and comes back
    // if it's little or none.
    middle = (best.direction + second.direction) / 2.0
    flipped = corner_at(middle * 2.0 - worst.direction, excess_toward)
    if flipped.excess < best.excess {
      farther = corner_at(middle * 3.0 - worst.direction * 2.0, excess_toward)
      corners[2] = lower_of(farther, flipped)
    } else if flipped.excess < second.excess {
      corners[2] = flipped
    } else {
      outer = lower_of(flipped, worst)
      nearer = corner_at((middle + outer.direction) / 2.0, excess_toward)
      if nearer.excess < outer.excess {
        corners[2] = nearer
      } else {
        corners[1] = corner_at(middle, excess_toward)
        corners[2] = corner_at((best.direction + worst.direction) / 2.0, excess_toward)
      }
    }
  }

  min(corners[0].excess, min(corners[1].excess, corners[2].excess))
}

fn corner_at(direction: Point, excess_toward: fn(Point) -> F64) -> Corner {
  Corner { direction, excess: excess_toward(direction) }
}

fn lower_of(one: Corner, other: Corner) -> Corner {
  if one.excess < other.excess { one } else { other }
}

// Layers can put several hollows on the sphere. A few starts show that most spheres are nowhere
// near low enough, and one that comes within `close_call` gets many more.
pub fn Sphere.has_low_place(self, close_call: F64, excess_at: fn(Point) -> F64) -> Bool {
  var least = F64.infinity()
  for count in [8, 48] {
    for index in 0..count {
      start = start_triangle(index, count)
      least = min(least, least_excess(start, direction => excess_at(@place_toward(direction))))
      if least <= 0.0 { return true }
    }

    if least > close_call { break }
  }

  false
}
