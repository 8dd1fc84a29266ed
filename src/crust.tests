import ./samples { continent, random_lumps }

expect perturb(6, 1, 5, full_swing) == 6.3
expect perturb(6, 1, 5, -full_swing) == 5.7
expect perturb(6, 1, 5, full_swing / 2) == 6.15
expect perturb(6, 5.9, 5, -full_swing) == 5.9
expect perturb(6, 0.001, 100, -full_swing) == 0.001

// Velocities every 100 m along a line through one layer.
fn profile(seed: u64, layer: Size, direction: Point) -> List<F64> {
  crust = Crust { model: continent(), lumps: random_lumps(10, 20.0, seed) }
  start = Point { east: 1.0, north: 2.0, depth: 40.0 }
  List.filled_by(5000, i => F64(crust.velocity_at(layer, start + direction * (0.1 * F64(i)))))
}

const axes = [
  Point { east: 1.0, north: 0.0, depth: 0.0 },
  Point { east: 0.0, north: 1.0, depth: 0.0 },
  Point { east: 0.0, north: 0.0, depth: 1.0 },
]

test "lumps are smooth along every axis, and use most of the strength" {
  speeds = profile(7, 3, axes[each(0..3)])
  for i in 1..speeds.size { expect (speeds[i] - speeds[i - 1]).abs() < 0.03 }
  expect speeds.all(speed => 7.2 <= speed <= 8.8)
  expect speeds.any(speed => speed < 7.5) and speeds.any(speed => speed > 8.5)
}

test "the floor cuts off the slowest lumps" { expect profile(7, 0, axes[0]).min() == 4.3 }

test "the seed chooses the lumps" {
  expect profile(7, 3, axes[0]) == profile(7, 3, axes[0])
  expect profile(7, 3, axes[0]) != profile(8, 3, axes[0])
}

test "no place is left unperturbed by every seed" {
  origin = Point { east: 0.0, north: 0.0, depth: 0.0 }
  swings = List.filled_by(20, seed => random_lumps(5, 20.0, u64(seed)).swing_at(origin))
  expect swings.any(swing => swing.abs() > full_swing / 4)
}
