import ./placed_lumps { Share }
import ./samples { at, continent, half_space, lump, lumpy, placed_only, random_lumps, with_placed }

expect perturb(6, 1, 5, full_swing) == 6.3
expect perturb(6, 1, 5, -full_swing) == 5.7
expect perturb(6, 1, 5, full_swing / 2) == 6.15
expect perturb(6, 5.9, 5, -full_swing) == 5.9
expect perturb(6, 0.001, 100, -full_swing) == 0.001

// Velocities every 100 m along a line through one layer.
fn profile(seed: u64, layer: Size, direction: Point) -> List<F64> {
  crust = Crust { model: continent(), lumps: random_lumps(10, 20.0, seed) }
  start = Point { east: 1.0, north: 2.0, depth: 40.0 }
  List.filled_by(
    5000,
    i => F64(crust.reference_velocity(layer, start + direction * (0.1 * F64(i)))),
  )
}

const axes = [
  Point { east: 1.0, north: 0.0, depth: 0.0 },
  Point { east: 0.0, north: 1.0, depth: 0.0 },
  Point { east: 0.0, north: 0.0, depth: 1.0 },
]

test "lumps are smooth along every axis, and use most of the strength" {
  speeds = profile(7, 3, axes[each(0..3)])
  for i in 1..speeds.size { expect (speeds[i] - speeds[i - 1]).abs() < 0.03 }
  expect speeds.all(speed => 7.2 <= speed <= 8.8)
  expect speeds.any(speed => speed < 7.5) and speeds.any(speed => speed > 8.5)
}

test "the floor cuts off the slowest lumps" { expect profile(7, 0, axes[0]).min() == 4.3 }

test "the seed chooses the lumps" {
  expect profile(7, 3, axes[0]) == profile(7, 3, axes[0])
  expect profile(7, 3, axes[0]) != profile(8, 3, axes[0])
}

test "no place is left unperturbed by every seed" {
  origin = Point { east: 0.0, north: 0.0, depth: 0.0 }
  swings = List.filled_by(20, seed => random_lumps(5, 20.0, u64(seed)).swing_at([], origin))
  expect swings.any(swing => swing.abs() > full_swing / 4)
}

const middle = at(3.0, -7.0, 16.0)

// The velocity some way east of some lumps that are all at `middle`, in a layer of 5 km/s at 8%.
fn beside(shares: [Share], km: F64) -> Velocity {
  placed_only(half_space(), 8, shares.map(share => lump(middle, 10.0, share)))
    .reference_velocity(0, middle + axes[0] * km)
}

test beside {
  [-50], 0.0            => 4.8
  [100], 0.0            => 5.4
  [0.01], 0.0           => 5.00004
  [100], 5.0            => 5.225
  [100], 10.0           => 5
  [100], 14.0           => 5
  [30, 30], 0.0         => 5.24
  [50, -50], 2.0        => 5
  [80, 80], 0.0         => 5.4
  [-80, -80], 0.0       => 4.6
  [80, 80], 5.0         => 5.36
  [100, 100, -100], 0.0 => 5.4
  [100, 60, -100], 0.0  => 5.24
}

test "a placed lump is round, and changes each layer in proportion" {
  crust = placed_only(continent(), 8, [lump(middle, 10.0, 100)])
  point = middle + axes[each(0..3)] * each(-5.0, 5.0)
  expect crust.reference_velocity(1, point) == 6.1655
    and crust.reference_velocity(2, point) == 6.897
}

test "the floor cuts off a slow placed lump" {
  expect placed_only(continent(), 8, [lump(middle, 10.0, -100)]).reference_velocity(0, middle)
    == 4.3
}

type Km = Int where -12 <= it <= 12
type Radius = Int where 1 <= it <= 30
type Hundredths = Int where -10_000 <= it <= 10_000

test "placed lumps add to the random ones as the formula says, up to the strength" (
  drawn: [(Km, Km, Km, Radius, Hundredths)],
  seed: u64,
) {
  var placed = List<PlacedLump>(), change = 0.0
  for (east, north, down, radius, share) in drawn.first_items(8) {
    offset = at(F64(east), F64(north), F64(down))
    placed.push(lump(middle + offset, F64(radius), Share.units(share)))
    ratio = F64(east * east + north * north + down * down).sqrt() / F64(radius)
    if ratio < 1.0 {
      change += 0.4 * F64(share) / 10_000.0 * (1.0 - ratio.powi(2)).powi(2)
    }
  }

  random = lumpy(half_space(), 8, seed)
  expected = (F64(random.reference_velocity(0, middle)) + change).clamp(4.6, 5.4)
  expect F64(with_placed(random, placed).reference_velocity(0, middle)).is_near(expected, 5e-6)
}
