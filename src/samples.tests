// Models and networks that several modules' tests share.
import ./model { Depth, Layer, Model, RockVelocity }

pub fn layered(layers: [(Depth, RockVelocity)], floor: RockVelocity = 1) -> Model {
  Model(layers.map(((top, velocity)) => Layer { top, velocity }), floor)
}

pub fn half_space() -> Model { layered([(0.0, 5)]) }

// Sediments, an upper and a lower crust, and the mantle.
pub fn continent() -> Model {
  layered([(0.0, 4.5), (3.0, 5.9), (16.0, 6.6), (32.0, 8)], floor: 4.3)
}
