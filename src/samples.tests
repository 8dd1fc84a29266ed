// Models and networks that several modules' tests share.
import random
import ./arrivals { Network, Picks, Station }
import ./canvas { Canvas }
import ./crust { Crust, LumpSize, Lumps, RandomLumps, Strength }
import ./experiment { Event }
import ./geiger { Hypocentre }
import ./geometry { Coordinate, Depth, Point }
import ./locator { Failure }
import ./model { Layer, Model, RockVelocity, Velocity }
import ./placed_lumps { LumpRadius, PlacedLump, PlacedLumps, Share }
import ./rays
import ./waves { ByWave, p_only }

pub fn layered(layers: [(Depth, RockVelocity)], floor: RockVelocity = 1) -> Model {
  Model(layers.map(((top, velocity)) => Layer { top, velocity }), floor)
}

fn with_depths_scaled(model: Model, scale: F64) -> Model {
  layered(model.layers.map(layer => (layer.top * scale, layer.velocity)), model.floor) catch e {
    panic("{e.message}")
  }
}

pub fn half_space() -> Model { layered([(0.0, 5)]) }

// Sediments, an upper and a lower crust, and the mantle.
pub fn continent() -> Model {
  layered([(0.0, 4.5), (3.0, 5.9), (16.0, 6.6), (32.0, 8)], floor: 4.3)
}

// Its sediments are far slower for S, so the two waves' rays differ.
pub fn continent_s() -> Model {
  layered([(0.0, 2.2), (3.0, 3.4), (16.0, 3.8), (32.0, 4.5)], floor: 2)
}

pub fn random_lumps(strength: Strength, size: LumpSize, seed: u64) -> Lumps {
  Lumps { strength, random: RandomLumps { size, seed } }
}

pub fn lumpy(model: Model, strength: Strength, seed: u64 = 1) -> Crust {
  Crust { model, lumps: random_lumps(strength, 30.0, seed) }
}

pub fn lump(centre: Point, radius: LumpRadius, share: Share) -> PlacedLump {
  PlacedLump { centre, radius, share }
}

pub fn placed_only(model: Model, strength: Strength, placed: [PlacedLump]) -> Crust {
  Crust { model, lumps: Lumps { strength, random: none, placed: PlacedLumps(placed) } }
}

pub fn with_placed(crust: Crust, placed: [PlacedLump]) -> Crust {
  Crust { ..crust, lumps: Lumps { ..crust.lumps, placed: PlacedLumps(placed) } }
}

pub fn at(east: F64, north: F64, depth: F64) -> Point { Point { east, north, depth } }

pub fn network_of(places: [(Coordinate, Coordinate)]) -> Network {
  Network { stations: places.map(((east, north)) => Station { name: "S", east, north }) }
}

// Nine stations, spread unevenly over 120 km.
pub fn regional() -> Network {
  network_of([
    (2.0, 5.0),
    (-48.0, 41.0),
    (7.0, 55.0),
    (52.0, 38.0),
    (58.0, -17.0),
    (21.0, -52.0),
    (-33.0, -49.0),
    (-57.0, -6.0),
    (-22.0, -14.0),
  ])
}

// A study of one event.
pub data Trial { crusts: ByWave<Crust>, network: Network, truth: Point }

pub fn Trial.models(self) -> ByWave<Model> { @crusts.map(crust => crust.model) }

// The same study with its epicentre and stations scaled by `across`, and its depths by `down`.
pub fn Trial.scaled(take self, across: F64, down: F64) -> Trial {
  @crusts = @crusts.map(crust => Crust { ..crust, model: with_depths_scaled(crust.model, down) })
  @truth = at(@truth.east * across, @truth.north * across, @truth.depth * down)
  for edit station in @network.stations {
    station.east *= across
    station.north *= across
  }

  self
}

// Puts the stations on a line through the origin, each as many steps `along` it as it was
// kilometres east. The event stays where it was, so that it has a mirror image.
pub fn Trial.lined_up(take self, along: Point) -> Trial {
  for edit station in @network.stations {
    station.north = station.east * along.north
    station.east *= along.east
  }

  self
}

// From one layer to six. About one in four is slower than the one above it.
fn drawn_model(edit rng: random.Rng) -> Model {
  var layers = List<Layer>(), top = 0.0, hundredths = rng.between(300, 550)
  for _ in 0..rng.between(1, 6) {
    layers.push(Layer { top, velocity: Velocity.units(hundredths * 10_000) })
    top += F64(rng.between(10, 150)) / 10.0
    hundredths = max(hundredths + rng.between(-40, 130), 200)
  }

  Model(layers, 2)
}

// It leans toward the hard studies: few stations, an event outside the network, and one on the
// surface or on a boundary.
fn drawn_p_trial(seed: Int, strength: Strength) -> Trial {
  var rng = random.new(seed)
  model = drawn_model(edit rng)
  reach = [100, 300, 600][rng.below(3)]
  var places = List<(Coordinate, Coordinate)>()
  for _ in 0..[4, 4, 5, 5, 6, 7, 9, 12][rng.below(8)] {
    places.push((F64(rng.between(-reach, reach)) / 10.0, F64(rng.between(-reach, reach)) / 10.0))
  }

  depth = match rng.below(8) {
    0 => 0.0
    1 => model.layers[rng.below(model.layers.size)].top
    else => F64(rng.below(400)) / 10.0
  }

  truth = at(F64(rng.between(-reach, reach)) * 0.15, F64(rng.between(-reach, reach)) * 0.15, depth)
  lumps = random_lumps(strength, F64(rng.between(10, 60)), rng.next())
  Trial { crusts: p_only(Crust { model, lumps }), network: network_of(places), truth }
}

// The same study with S, and often with a station fewer. In half of them, S is the same share of P
// in every layer, so that its rays are P's and tell the locator less.
fn with_drawn_s(take trial: Trial, seed: Int, s_strength: Strength) -> Trial {
  var rng = random.new(-1 - seed)
  (percent, spread) = (rng.between(50, 65), 15 * rng.below(2))
  layers = trial.crusts.p.model.layers.map(layer => Layer {
    top: layer.top,
    velocity: Velocity.units(layer.velocity.units / 100 * (percent + rng.between(-spread, spread))),
  })

  lumps = Lumps { ..trial.crusts.p.lumps, strength: s_strength }
  trial.crusts.s = Crust { model: Model(layers, 0.5), lumps }
  if rng.below(2) == 0 { _ = trial.network.stations.pop() }
  p_only_quarters = rng.below(4)
  for edit station in trial.network.stations[1..] {
    station.is_p_only = rng.below(4) < p_only_quarters
  }

  trial
}

// As on the command line, S has P's strength unless it's given its own.
pub fn drawn_trial(
  seed: Int,
  strength: Strength,
  has_s: Bool,
  s_strength: Strength? = none,
) -> Trial {
  trial = drawn_p_trial(seed, strength)
  if has_s { with_drawn_s(trial, seed, s_strength else strength) } else { trial }
}

// The same study with its network shrunk to under 40 km wide, and its event up to 100 km each way.
pub fn from_outside(take trial: Trial, seed: Int) -> Trial {
  var rng = random.new(seed + 1)
  for edit station in trial.network.stations {
    station.east /= 3.0
    station.north /= 3.0
  }

  trial.truth.east = F64(rng.between(-100, 100))
  trial.truth.north = F64(rng.between(-100, 100))
  trial
}

// The residuals' root mean square at a place, with the origin time that suits it best.
// It's kept apart from the locator's own, so that one slip can't change both.
pub fn rms_at(models: ByWave<Model>, network: Network, picks: Picks, place: Point) -> F64 {
  delays = picks.list.map(pick => {
    distance = place.distance_across(network.stations[pick.station].point())
    model = if pick.wave is :s and models.s is some(s) { s } else { models.p }
    F64(pick.ms) / 1000.0 - rays.first_ray(model, place.depth, distance).seconds
  })

  mean = delays.sum() / F64(delays.size)
  (delays.sum(delay => (delay - mean) * (delay - mean)) / F64(delays.size)).sqrt()
}

pub fn relocated(truth: Point, found: Point, time: F64 = 0.0, rms: F64 = 0.0) -> Event {
  Event { truth, picks: Picks([]), outcome: :located(Hypocentre { point: found, time }, rms) }
}

pub fn failed(truth: Point, failure: Failure) -> Event {
  Event { truth, picks: Picks([]), outcome: :failed(failure) }
}

// A small picture as text, with # for each dark pixel.
pub fn sketch(picture: Canvas) -> List<Text> {
  List.filled_by(picture.height, y => {
    var row = ""
    for x in 0..picture.width {
      row.add(if picture.colour_at(x, y).red < 128.0 { "#" } else { "." })
    }

    row
  })
}
