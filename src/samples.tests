// Models and networks that several modules' tests share.
import ./arrivals { Network, Picks, Station }
import ./canvas { Canvas }
import ./crust { Crust, Lumps, Strength }
import ./experiment { Event }
import ./geiger { Hypocentre }
import ./locator { Failure }
import ./model { Coordinate, Depth, Layer, Model, Point, RockVelocity }

pub fn layered(layers: [(Depth, RockVelocity)], floor: RockVelocity = 1) -> Model {
  Model(layers.map(((top, velocity)) => Layer { top, velocity }), floor)
}

pub fn half_space() -> Model { layered([(0.0, 5)]) }

// Sediments, an upper and a lower crust, and the mantle.
pub fn continent() -> Model {
  layered([(0.0, 4.5), (3.0, 5.9), (16.0, 6.6), (32.0, 8)], floor: 4.3)
}

pub fn lumpy(model: Model, strength: Strength, seed: u64 = 1) -> Crust {
  Crust { model, lumps: Lumps { strength, size: 30.0, seed } }
}

pub fn at(east: F64, north: F64, depth: F64) -> Point { Point { east, north, depth } }

pub fn network_of(places: [(Coordinate, Coordinate)]) -> Network {
  Network { stations: places.map(((east, north)) => Station { name: "S", east, north }) }
}

// Nine stations, spread unevenly over 120 km.
pub fn regional() -> Network {
  network_of([
    (2.0, 5.0),
    (-48.0, 41.0),
    (7.0, 55.0),
    (52.0, 38.0),
    (58.0, -17.0),
    (21.0, -52.0),
    (-33.0, -49.0),
    (-57.0, -6.0),
    (-22.0, -14.0),
  ])
}

pub fn relocated(truth: Point, found: Point, time: F64 = 0.0, rms: F64 = 0.0) -> Event {
  Event { truth, picks: Picks([]), outcome: :located(Hypocentre { point: found, time }, rms) }
}

pub fn failed(truth: Point, failure: Failure) -> Event {
  Event { truth, picks: Picks([]), outcome: :failed(failure) }
}

// A small picture as text, with # for each dark pixel.
pub fn sketch(picture: Canvas) -> List<Text> {
  List.filled_by(picture.height, y => {
    var row = ""
    for x in 0..picture.width {
      row.add(if picture.colour_at(x, y).red < 128.0 { "#" } else { "." })
    }

    row
  })
}
