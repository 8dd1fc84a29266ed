// Rays through the plain model, from a source at depth to a station on the surface.
import ./model { Model, Refractor, vertical_slowness }

// A direct ray climbs straight through each layer. A head wave goes down to the top of a faster
// layer, runs along it, and then climbs.
pub type Route = direct | head(layer: Size)

pub data Ray {
  route: Route,
  seconds: F64,
  // The seconds that are added by each further kilometre of distance (the ray parameter), and of
  // the source's depth.
  slowness: F64,
  depth_slowness: F64,
}

// A straight piece of a ray, inside one layer. `across` is how far it goes toward the station.
pub data Leg { layer: Size, across: F64, from_depth: F64, to_depth: F64 }

// A source within a micrometre of the surface is on it. Its ray is the top layer's head wave.
const surface_depth = 1e-9

// How near a direct ray has to land to its station.
const aim_tolerance = 1e-7

// How far a direct ray goes across a layer for each kilometre that it climbs, by Snell's law, given
// the same for the fastest layer that it crosses. `ratio` is the first speed over the second.
fn slant_in_layer(ratio: F64, fastest_slant: F64) -> F64 {
  ratio * fastest_slant / (1.0 + (1.0 - ratio * ratio) * fastest_slant * fastest_slant).sqrt()
}

// The layers that a direct ray crosses are the first so many.
fn layers_above(model: Model, depth: F64) -> Size { model.layers.count(layer => layer.top < depth) }

fn fastest_above(model: Model, depth: F64) -> F64 {
  fastest = model.layers[..layers_above(model, depth)].max_by(layer => layer.velocity)
    else panic("the source is below the surface")
  fastest.speed()
}

// Finds the slant in the fastest layer that lands a direct ray at `distance`. The ray's reach is a
// rising, concave function of that slant, so Newton's method closes in from 0 and never overshoots.
fn aim(model: Model, depth: F64, distance: F64, fastest: F64) -> F64 {
  var slant = 0.0
  loop {
    var reach = 0.0, growth = 0.0
    for layer in 0..layers_above(model, depth) {
      thickness = model.thickness_above(layer, depth)
      ratio = model.layers[layer].speed() / fastest
      squeeze = 1.0 / (1.0 + (1.0 - ratio * ratio) * slant * slant).sqrt()
      reach += thickness * ratio * slant * squeeze
      growth += thickness * ratio * squeeze * squeeze * squeeze
    }

    if not (distance - reach > aim_tolerance) { return slant }
    slant += (distance - reach) / growth
  }
}

fn direct_ray(model: Model, depth: F64, distance: F64) -> Ray? {
  if depth <= surface_depth { return none }
  fastest = fastest_above(model, depth)
  slant = aim(model, depth, distance, fastest)
  slowness = slant / (fastest * (1.0 + slant * slant).sqrt())

  // The loop ends in the source's layer, and so leaves that layer's vertical slowness.
  var seconds = slowness * distance, vertical = 0.0
  for layer in 0..layers_above(model, depth) {
    vertical = vertical_slowness(model.layers[layer].speed(), slowness)
    seconds += model.thickness_above(layer, depth) * vertical
  }

  Ray { route: :direct, seconds, slowness, depth_slowness: vertical }
}

// There's none if the refractor is above the source, or if the station is too near for a ray to get
// down to it and back.
fn head_wave(
  model: Model,
  source_layer: Size,
  depth: F64,
  distance: F64,
  refractor: Refractor,
) -> Ray? {
  if model.layers[refractor.layer].top < depth - surface_depth { return none }
  var down_and_up = refractor.from_top[refractor.layer] * 2.0, depth_slowness = 0.0
  if refractor.layer > 0 {
    // The way down starts at the source. One that's on the refractor is at the foot of the layer
    // above.
    layer = min(source_layer, refractor.layer - 1)
    per_km = refractor.per_km[layer]
    down_and_up -= refractor.from_top[layer] + per_km * model.thickness_above(layer, depth)
    depth_slowness = -per_km.delay
  }

  if down_and_up.across > distance { return none }
  seconds = refractor.slowness * distance + down_and_up.delay
  Ray { route: :head(refractor.layer), seconds, slowness: refractor.slowness, depth_slowness }
}

fn each_head_wave(model: Model, depth: F64, distance: F64, visit: fn(Ray)) {
  source_layer = model.layer_at(depth)
  for refractor in model.refractors {
    if head_wave(model, source_layer, depth, distance, refractor) is some(ray) { visit(ray) }
  }
}

// Visits every ray that reaches a station `distance` away. There's always at least one.
pub fn each_ray(model: Model, depth: F64, distance: F64, visit: fn(Ray)) {
  if direct_ray(model, depth, distance) is some(ray) { visit(ray) }
  each_head_wave(model, depth, distance, visit)
}

// No direct ray takes less than this, which is the time of one that runs level in its fastest
// layer.
fn least_direct_seconds(model: Model, depth: F64, distance: F64) -> F64 {
  slowness = 1.0 / fastest_above(model, depth)
  var seconds = slowness * distance
  for layer in 0..layers_above(model, depth) {
    vertical = vertical_slowness(model.layers[layer].speed(), slowness)
    seconds += model.thickness_above(layer, depth) * vertical
  }

  seconds
}

fn first_head_wave(model: Model, depth: F64, distance: F64) -> Ray? {
  var first: Ray? = none
  each_head_wave(model, depth, distance, ray => {
    if first is not some(best) or ray.seconds < best.seconds { first = ray }
  })

  first
}

// The quickest of `each_ray`'s. Aiming the direct ray is most of the locator's work, so that's
// skipped if it can't be first.
pub fn first_ray(model: Model, depth: F64, distance: F64) -> Ray {
  head = first_head_wave(model, depth, distance)
    else return direct_ray(model, depth, distance) else panic("some ray always arrives")
  if depth > surface_depth and head.seconds < least_direct_seconds(model, depth, distance) {
    return head
  }

  if direct_ray(model, depth, distance) is some(ray) and ray.seconds <= head.seconds {
    ray
  } else {
    head
  }
}

// The path of a route that `each_ray` gave for these arguments, from the source to the station.
pub fn legs(model: Model, depth: F64, distance: F64, route: Route) -> List<Leg> {
  match route {
    :direct => direct_legs(model, depth, distance)
    :head(refractor) => head_wave_legs(model, depth, distance, refractor)
  }
}

fn direct_legs(model: Model, depth: F64, distance: F64) -> List<Leg> {
  fastest = fastest_above(model, depth)
  slant = aim(model, depth, distance, fastest)
  var path = List<Leg>()
  for layer in reverse 0..layers_above(model, depth) {
    top = model.layers[layer].top
    thickness = model.thickness_above(layer, depth)
    across = thickness * slant_in_layer(model.layers[layer].speed() / fastest, slant)
    path.push(Leg { layer, across, from_depth: top + thickness, to_depth: top })
  }

  path
}

fn head_wave_legs(model: Model, depth: F64, distance: F64, refractor: Size) -> List<Leg> {
  slowness = 1.0 / model.layers[refractor].speed()
  var down = List<Leg>(), up = List<Leg>()
  for layer in 0..refractor {
    top = model.layers[layer].top
    bottom = model.layers[layer + 1].top
    slant = slowness / vertical_slowness(model.layers[layer].speed(), slowness)
    up.push(Leg { layer, across: (bottom - top) * slant, from_depth: bottom, to_depth: top })
    if depth < bottom {
      start = max(top, depth)
      down.push(Leg {
        layer,
        across: (bottom - start) * slant,
        from_depth: start,
        to_depth: bottom,
      })
    }
  }

  level = model.layers[refractor].top
  across = distance - down.sum(leg => leg.across) - up.sum(leg => leg.across)
  down + [Leg { layer: refractor, across, from_depth: level, to_depth: level }] + up.reversed()
}
