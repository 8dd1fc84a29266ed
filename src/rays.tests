import ./model { Layer }
import ./samples { continent, half_space, layered }

test "in a half-space, a ray is straight" {
  expect first_ray(half_space(), 3.0, 4.0).seconds.is_near(1.0, 1e-9)
  expect first_ray(half_space(), 10.0, 0.0).seconds.is_near(2.0, 1e-9)
  expect first_ray(half_space(), 0.0, 10.0).seconds.is_near(2.0, 1e-9)
  expect first_ray(half_space(), 0.0, 0.0).seconds == 0.0
  expect first_ray(half_space(), each(1e-300, 2e-9), 20_000.0).seconds.is_near(4000.0, 1e-9)
}

test "the head wave overtakes the direct one at the textbook's crossover distance" {
  // That's 2h times the root of (v2 + v1) / (v2 - v1), or 40 km, and the intercept is 16/3 s.
  model = layered([(0.0, 3), (10.0, 5)])
  expect first_ray(model, 0.0, 39.9).route == :head(0)
  expect first_ray(model, 0.0, 40.1).route == :head(1)
  expect first_ray(model, 0.0, 100.0).seconds.is_near(20.0 + 16.0 / 3.0, 1e-9)
}

test "a layer that's slower than one above it carries no head wave" {
  model = layered([(0.0, 6), (5.0, 4), (10.0, 5)])
  expect first_ray(model, 7.0, 500.0).route == :direct
}

test "time doesn't jump as a source crosses a boundary" {
  boundary = each(3.0, 16.0, 32.0)
  distance = each(0.0, 5.0, 60.0, 400.0)
  nearby = first_ray(continent(), boundary + each(-1e-12, 1e-12, 1e-7), distance)
  expect nearby.seconds.is_near(first_ray(continent(), boundary, distance).seconds, 1e-6)
}

type Tenths = Int where 0 <= it <= 600
type Thickness = Int where 1 <= it <= 15
type Speed = Int where 2 <= it <= 9

fn stacked(top_speed: Speed, below: [(Thickness, Speed)]) -> Model {
  var layers: List<Layer> = [Layer { top: 0.0, velocity: model.Velocity(top_speed) }], top = 0.0
  for (thickness, speed) in below {
    top += F64(thickness)
    layers.push(Layer { top, velocity: model.Velocity(speed) })
  }

  Model(layers, 1)
}

// Fermat's principle, with no Snell's law: the quickest chain of straight lines between points
// that are spread along the boundaries. It goes down to each boundary in turn, and then climbs.
fn quickest_chain(model: Model, depth: F64, distance: F64) -> F64 {
  offsets = List.filled_by(121, i => distance * F64(i) / 120.0)
  tops = model.layers.map(layer => layer.top)
  source_layer = model.layer_at(depth)
  var quickest = F64.infinity()
  for deepest in source_layer..tops.size {
    // Each hop is the layer that it's in, and the depth at which it ends.
    var hops = List<(Size, F64)>()
    for layer in source_layer..deepest { hops.push((layer, tops[layer + 1])) }
    for layer in reverse 0..=deepest { hops.push((layer, tops[layer])) }
    var times = List.filled(offsets.size, F64.infinity()), level = depth
    times[0] = 0.0
    for (layer, next_level) in hops {
      speed = model.layers[layer].speed()
      times = offsets.map(to => {
        var best = F64.infinity()
        for i, from in offsets {
          best = min(
            best,
            times[i] + ((to - from).powi(2) + (next_level - level).powi(2)).sqrt() / speed,
          )
        }

        best
      })

      level = next_level
    }

    quickest = min(quickest, times[offsets.size - 1])
  }

  quickest
}

test "the first ray is the quickest path" (
  top_speed: Speed,
  below: [(Thickness, Speed)],
  depth: Tenths,
  distance: Tenths,
) {
  model = stacked(top_speed, below.first_items(3))
  chain = quickest_chain(model, F64(depth) / 10.0, F64(distance) / 10.0)
  seconds = first_ray(model, F64(depth) / 10.0, F64(distance) / 10.0).seconds

  // A chain's corners can be a quarter of a kilometre from the best ones, which makes it slower.
  expect seconds <= chain + 1e-9
  expect seconds >= chain - 0.08
}

// The picks come from `each_ray`, and the locator's times from `first_ray`.
test "the first ray is the quickest of all the rays" (
  top_speed: Speed,
  below: [(Thickness, Speed)],
  depth: Tenths,
) {
  model = stacked(top_speed, below.first_items(20))
  for distance in 0..=200 by 4 {
    var quickest = F64.infinity()
    each_ray(model, F64(depth) / 10.0, F64(distance), ray => {
      quickest = min(quickest, ray.seconds)
    })

    expect first_ray(model, F64(depth) / 10.0, F64(distance)).seconds.is_near(quickest, 1e-9)
  }
}

test "a ray's legs join the source to the station, and take the ray's time" (
  top_speed: Speed,
  below: [(Thickness, Speed)],
  depth_tenths: Tenths,
  distance: Tenths,
) {
  model = stacked(top_speed, below.first_items(20))
  depth = F64(depth_tenths) / 10.0
  each_ray(model, depth, F64(distance), ray => {
    var level = depth, across = 0.0, seconds = 0.0
    for leg in legs(model, depth, F64(distance), ray.route) {
      expect leg.from_depth.is_near(level, 1e-9) and leg.across >= -1e-9
      expect leg.layer == model.layer_at((leg.from_depth + leg.to_depth) / 2.0)
      level = leg.to_depth
      across += leg.across
      seconds += leg.across.hypot(leg.to_depth - leg.from_depth) / model.layers[leg.layer].speed()
    }

    expect level == 0.0 and across.is_near(F64(distance), 1e-6)
    expect seconds.is_near(ray.seconds, 1e-6)
  })
}

test "a ray's slownesses are the slopes of its time" {
  depth = each(1.0, 9.0, 20.0, 45.0)
  distance = each(2.0, 30.0, 250.0)
  ray = first_ray(continent(), depth, distance)
  farther = first_ray(continent(), depth, distance + 1e-5)
  deeper = first_ray(continent(), depth + 1e-5, distance)
  expect ray.slowness.is_near((farther.seconds - ray.seconds) / 1e-5, 1e-5)
  expect ray.depth_slowness.is_near((deeper.seconds - ray.seconds) / 1e-5, 1e-5)
}

// The locator asks for rays in proportion to the layers, so a ray mustn't cost more than a few
// passes over them. A pass for each refractor would take this far over its time limit.
test "a ray through a thousand layers is quick, and takes the time that a smooth gradient would" {
  set_time_limit(30s)
  model = Model(
    List.filled_by(1000, i => Layer {
      top: F64(i) / 10.0,
      velocity: model.Velocity.units(4_002_000 + 4000 * i),
    }),
    1,
  )

  // The velocity is 4 + 0.04 km/s for each km down, in which a ray is an arc of a circle.
  for i in 0..10_000 {
    (depth, distance) = (F64(i % 30), F64(i) / 70.0)
    bend = (0.04 * depth.hypot(distance)).powi(2) / (2.0 * 4.0 * (4.0 + 0.04 * depth))
    expect first_ray(model, depth, distance).seconds.is_near((1.0 + bend).acosh() / 0.04, 0.005)
  }
}
