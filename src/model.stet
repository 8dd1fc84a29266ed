// The plain velocity model: flat layers over a half-space.
import ./geometry { Depth }

// In km/s. It's exact, so that the bounds on a perturbed velocity hold without any rounding error.
pub type Velocity = Decimal(6)

// No rock comes near either end of this range, but a velocity that's given in m/s is beyond it.
pub type RockVelocity = Velocity where 0.001 <= it <= 100

pub data Layer { top: Depth, velocity: RockVelocity }

pub fn Layer.speed(self) -> F64 { F64(@velocity) }

// The seconds that a ray takes for each kilometre that it climbs, beyond those for going across.
pub fn vertical_slowness(speed: F64, slowness: F64) -> F64 {
  // Rounding can take a level ray's square just below 0.
  max(1.0 / (speed * speed) - slowness * slowness, 0.0).sqrt()
}

// What a head wave spends on a climb: the seconds beyond those for going across, and the kilometres
// that it goes across.
pub data Climb { delay: F64, across: F64 }

pub Climb is vector

// A layer that's faster than all those above it, and so carries a head wave. For each layer down to
// this one, `from_top` has the climb from its top to the surface. `per_km` is for those above.
pub data Refractor { layer: Size, slowness: F64, from_top: List<Climb>, per_km: List<Climb> }

fn Refractor.new(layers: [Layer], layer: Size) -> Refractor {
  slowness = 1.0 / layers[layer].speed()
  per_km = layers[..layer].map(above => {
    vertical = vertical_slowness(above.speed(), slowness)
    Climb { delay: vertical, across: slowness / vertical }
  })

  var from_top: List<Climb> = [Climb { delay: 0.0, across: 0.0 }]
  for i, climb in per_km {
    from_top.push(from_top[i] + climb * (layers[i + 1].top - layers[i].top))
  }

  Refractor { layer, slowness, from_top, per_km }
}

fn refractors_in(layers: [Layer]) -> List<Refractor> {
  var refractors = List<Refractor>()
  for index, layer in layers {
    if layers[..index].all(above => above.velocity < layer.velocity) {
      refractors.push(Refractor(layers, index))
    }
  }

  refractors
}

// Each layer ends at the top of the next, and the last has no bottom. The refractors follow from
// the layers, and are kept so that no ray has to sum the layers again for each of them.
pub type Model {
  pub readonly layers: List<Layer>,
  pub readonly floor: RockVelocity,
  pub readonly refractors: List<Refractor>,
}
  claim @layers.size > 0 and @layers[0].top == 0.0
  claim every i in 1..@layers.size { @layers[i - 1].top < @layers[i].top }
  claim every layer in @layers { layer.velocity >= @floor }

pub table ModelError | message: Str {
  no_surface_layer   | "the first layer has to start at depth 0"
  out_of_order       | "each layer has to start below the one before it"
  below_floor        | "a layer is slower than the floor"
}

pub fn Model.new(take layers: List<Layer>, floor: RockVelocity) -> Model {
  // The velocities are bounded about the layers and the floor that were given.
  claim if succeeds {
    identical(result.layers, old layers) and result.floor == floor
  }

  if layers.is_empty() or layers[0].top != 0.0 { fail ModelError.no_surface_layer }
  for i in 1..layers.size {
    if not (layers[i - 1].top < layers[i].top) { fail ModelError.out_of_order }
  }

  if layers.any(layer => layer.velocity < floor) { fail ModelError.below_floor }
  refractors = refractors_in(layers)
  Model { layers, floor, refractors }
}

// A depth that's on a boundary belongs to the layer below it.
pub fn Model.layer_at(self, depth: F64) -> Size {
  @layers.find_last_where(layer => layer.top <= depth) else panic("a depth is never negative")
}

// How much of a layer lies above `depth`.
pub fn Model.thickness_above(self, layer: Size, depth: F64) -> F64 {
  bottom = if @layers.get(layer + 1) is some(next) { min(next.top, depth) } else { depth }
  max(bottom - @layers[layer].top, 0.0)
}
