// The plain velocity model: flat layers over a half-space. Lengths are in kilometres throughout
// the program, and depth is measured down from the surface.

// In km/s. It's exact, so that the bounds on a perturbed velocity hold without any rounding error.
pub type Velocity = Decimal(6)

// No rock comes near either end of this range, but a velocity that's given in m/s is beyond it.
pub type RockVelocity = Velocity where 0.001 <= it <= 100

// These go to the centre of the Earth, and half way round it.
pub type Depth = F64 where 0.0 <= it <= 6371.0
pub type Coordinate = F64 where -20_000.0 <= it <= 20_000.0

// A length that's worked out from decimals can be a hair off, and so on the wrong side of a
// boundary or a range. This puts it back.
pub fn to_micrometre(km: F64) -> F64 { km.round_to(9) }

pub data Point { east: F64, north: F64, depth: F64 }

pub Point is vector

pub fn Point.distance_across(self, other: Point) -> F64 {
  gap = other - self
  (gap.east * gap.east + gap.north * gap.north).sqrt()
}

pub fn Point.distance_to(self, other: Point) -> F64 {
  @distance_across(other).hypot(other.depth - @depth)
}

pub data Layer { top: Depth, velocity: RockVelocity }

pub fn Layer.speed(self) -> F64 { F64(@velocity) }

// Each layer ends at the top of the next, and the last has no bottom.
pub type Model { pub readonly layers: List<Layer>, pub readonly floor: RockVelocity }
  claim @layers.size > 0 and @layers[0].top == 0.0
  claim every i in 1..@layers.size { @layers[i - 1].top < @layers[i].top }
  claim every layer in @layers { layer.velocity >= @floor }

pub table ModelError | message: Str {
  no_surface_layer   | "the first layer has to start at depth 0"
  out_of_order       | "each layer has to start below the one before it"
  below_floor        | "a layer is slower than the floor"
}

pub fn Model.new(take layers: List<Layer>, floor: RockVelocity) -> Model {
  // The velocities are bounded about the layers and the floor that were given.
  claim if succeeds {
    identical(result.layers, old layers) and result.floor == floor
  }

  if layers.is_empty() or layers[0].top != 0.0 { fail ModelError.no_surface_layer }
  for i in 1..layers.size {
    if not (layers[i - 1].top < layers[i].top) { fail ModelError.out_of_order }
  }

  if layers.any(layer => layer.velocity < floor) { fail ModelError.below_floor }
  Model { layers, floor }
}

// A depth that's on a boundary belongs to the layer below it.
pub fn Model.layer_at(self, depth: F64) -> Size {
  @layers.find_last_where(layer => layer.top <= depth) else panic("a depth is never negative")
}

// How much of a layer lies above `depth`.
pub fn Model.thickness_above(self, layer: Size, depth: F64) -> F64 {
  bottom = if @layers.get(layer + 1) is some(next) { min(next.top, depth) } else { depth }
  max(bottom - @layers[layer].top, 0.0)
}
