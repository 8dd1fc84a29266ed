import random
import ./crust { Percent, Strength }
import ./model { Model }
import ./samples {
  at, continent, half_space, layered, lump, lumpy, network_of, placed_only, with_placed,
}
import ./waves { p_only }

fn timed(picks: Picks) -> List<(Int, Int)> { picks.list.map(pick => (Int(pick.station), pick.ms)) }

test "picks are in order of time, with ties in the stations' order" {
  network = network_of([(0.0, 16.0), (-9.0, 0.0), (0.0, 0.0), (0.0, 9.0)])
  picks = record(p_only(lumpy(half_space(), 0)), network, at(0.0, 0.0, 12.0))
  expect timed(picks) == [(2, 2400), (1, 3000), (3, 3000), (0, 4000)]
}

test "a time is rounded to the nearest millisecond" {
  network = network_of([(5.002, 0.0), (5.003, 0.0), (0.0, 0.0)])
  picks = record(p_only(lumpy(half_space(), 0)), network, at(0.0, 0.0, 0.0))
  expect timed(picks) == [(2, 0), (0, 1000), (1, 1001)]
}

test "a station that's out of range makes no pick" {
  network = Network { ..network_of([(30.001, 0.0), (0.0, 30.0)]), range: 30.0 }
  expect timed(record(p_only(lumpy(half_space(), 0)), network, at(0.0, 0.0, 40.0))) == [(1, 10_000)]
}

// The claims on `record` call `records` too, so they would share a mistake in it.
test "the range is from the epicentre, whatever the depth, and includes its edge" {
  (east, north, range) = (each(-6..=6), each(-6..=6), each(1, 5, 6))
  network = Network { ..network_of([(7.0, -2.0)]), range: F64(range) }
  event = at(F64(7 + east), F64(north - 2), each(0.0, 30.0))
  expect network.records(network.stations[0], event)
    == (east * east + north * north <= range * range)
}

test "a station that's exactly at the range records the event, whatever its decimals" {
  network = Network { ..network_of([(14.4, 0.0)]), range: 50.0 }
  expect network.records(network.stations[0], at(64.4, 0.0, 3.0))
}

test "with no range, a station records an event however far away" {
  network = network_of([(-20_000.0, -20_000.0)])
  expect network.records(network.stations[0], at(20_000.0, 20_000.0, 6371.0))
}

test "a time is within the strength of the plain model's" (
  east: i8,
  north: i8,
  depth: u8,
  strength: Strength,
  seed: u64,
) {
  event = at(F64(east), F64(north), F64(depth) / 5.0)
  station = at(3.0, -4.0, 0.0)
  plain = rays.first_ray(continent(), event.depth, event.distance_across(station)).seconds
  seconds = travel_seconds(lumpy(continent(), strength, seed), event, station)
  expect seconds * (1.0 + F64(strength) / 100.0) >= plain - 1e-6
  expect seconds * (1.0 - F64(strength) / 100.0) <= plain + 1e-6
}

test "a crust with no lumps has the plain model's times, whatever the strength" {
  plain = Crust { model: continent(), lumps: crust.Lumps { strength: 50, random: none } }
  (depth, distance) = (each(0.0, 3.0, 20.0), each(0.0, 10.0, 300.0))
  expect travel_seconds(plain, at(0.0, 0.0, depth), at(distance, 0.0, 0.0))
    .is_near(rays.first_ray(continent(), depth, distance).seconds, 1e-6)
}

fn finely_summed(crust: Crust, layer: Size, from: Point, to: Point) -> F64 {
  var slowness = 0.0
  for i in 0..5000 {
    slowness += 1.0
      / F64(crust.reference_velocity(layer, from + (to - from) * ((F64(i) + 0.5) / 5000.0)))
  }

  from.distance_to(to) * slowness / 5000.0
}

test "a direct ray meets the lumps that lie on its path" {
  crust = lumpy(half_space(), 10, u64(each(0..20)))
  (event, station) = (at(-20.0, 7.0, 14.0), at(45.0, -30.0, 0.0))
  expect travel_seconds(crust, event, station)
    .is_near(finely_summed(crust, 0, event, station), 5e-4)
}

test "a head wave meets the lumps on its way down, along and up" {
  // The critical ray goes 3 across for every 4 down.
  crust = lumpy(layered([(0.0, 3), (8.0, 5)]), 5, u64(each(0..20)))
  (event, station) = (at(10.0, 0.0, 4.0), at(10.0, 100.0, 0.0))
  (entry, exit) = (at(10.0, 3.0, 8.0), at(10.0, 94.0, 8.0))
  expected = finely_summed(crust, 0, event, entry)
    + finely_summed(crust, 1, entry, exit)
    + finely_summed(crust, 0, exit, station)
  expect travel_seconds(crust, event, station).is_near(expected, 5e-4)
}

test "near the crossover, the lumps decide which ray is first" {
  // In the plain model, these two arrive within 50 ms of each other.
  (event, station) = (at(0.0, 0.0, 4.0), at(23.5, 0.0, 0.0))
  (entry, exit) = (at(3.0, 0.0, 8.0), at(17.5, 0.0, 8.0))
  var direct_wins = 0
  for seed in 0..20 {
    crust = lumpy(layered([(0.0, 3), (8.0, 5)]), 10, u64(seed))
    direct = finely_summed(crust, 0, event, station)
    head = finely_summed(crust, 0, event, entry)
      + finely_summed(crust, 1, entry, exit)
      + finely_summed(crust, 0, exit, station)
    expect travel_seconds(crust, event, station).is_near(min(direct, head), 5e-4)
    if direct < head { direct_wins += 1 }
  }

  expect 0 < direct_wins < 20
}

fn phased(picks: Picks) -> List<Text> {
  picks.list.map(pick => "{pick.station} {pick.wave.phase} {pick.ms}")
}

fn without_lumps(p: Model, s: Model) -> ByWave<Crust> { ByWave { p: lumpy(p, 0), s: lumpy(s, 0) } }

fn half_speed_s() -> ByWave<Crust> { without_lumps(half_space(), layered([(0.0, 2.5)])) }

test "P and S picks are in one order of time, with ties in the stations' order" {
  network = network_of([(20.0, 0.0), (0.0, 10.0), (-20.0, 0.0)])
  expect phased(record(half_speed_s(), network, at(0.0, 0.0, 0.0)))
    == ["1 P 2000", "0 P 4000", "1 S 4000", "2 P 4000", "0 S 8000", "2 S 8000"]
}

test "a p-only station never picks S" {
  var network = network_of([(5.0, 0.0), (0.0, 16.0)])
  network.stations[0].is_p_only = true
  expect phased(record(half_speed_s(), network, at(0.0, 0.0, 12.0)))
    == ["0 P 2600", "1 P 4000", "1 S 8000"]
}

// The claims on `record` call `listens_for_s` too, so they would share a mistake in it.
test "S is picked within both ranges of the epicentre, edges included" {
  (east, north, range, s_range) = (each(-6..=6), each(0..=6), each(3, 5), each(1, 5, 6))
  network = Network { ..network_of([(14.4, -2.0)]), range: F64(range), s_range: F64(s_range) }
  picks = record(half_speed_s(), network, at(14.4 + F64(east), F64(north - 2), 30.0))
  squared = east * east + north * north
  expect picks.count(:p) == Int(squared <= range * range)
  expect picks.count(:s) == Int(squared <= min(range, s_range).pow(2))
}

test "S isn't picked in the same millisecond as P" {
  network = network_of([(0.0, 0.0), (0.003, 0.0), (0.004, 0.0)])
  expect phased(record(half_speed_s(), network, at(0.0, 0.0, 0.0)))
    == ["0 P 0", "1 P 1", "2 P 1", "2 S 2"]
}

test "S isn't picked where the lumps get it there before P" {
  crusts = ByWave { p: lumpy(half_space(), 0), s: lumpy(layered([(0.0, 4.9)]), 30) }
  (network, event) = (samples.regional(), at(0.0, 0.0, 10.0))
  early = network.stations.count(station => {
    travel_ms(crusts.of(:s), event, station.point()) < travel_ms(crusts.p, event, station.point())
  })

  expect 0 < early < 9 and record(crusts, network, event).count(:s) == 9 - early
}

test "S has its own head waves, where P has none" {
  // The critical ray goes 3 across for every 4 down, so S runs 33 km along the boundary.
  crusts = without_lumps(layered([(0.0, 6), (8.0, 5.5)]), layered([(0.0, 3), (8.0, 5)]))
  expect phased(record(crusts, network_of([(45.0, 0.0)]), at(0.0, 0.0, 0.0)))
    == ["0 P 7500", "0 S 13267"]
}

test "S is timed through its own lumps" {
  crusts = ByWave { p: lumpy(half_space(), 2), s: lumpy(layered([(0.0, 2.8)]), 10) }
  event = at(-20.0, 7.0, 14.0)
  picks = record(crusts, network_of([(45.0, -30.0)]), event)
  seconds = finely_summed(crusts.of(:s), 0, event, at(45.0, -30.0, 0.0))
  expect F64(picks.list[1].ms).is_near(1000.0 * seconds, 1.0)
}

// The delay along a diameter of a lump whose centre is slow by `slow` of the layer's `speed`. It's
// the integral of 1 / (1 - slow * (1 - x²)²), by partial fractions.
fn exact_delay(radius: F64, slow: F64, speed: F64) -> F64 {
  root = slow.sqrt()
  first = (root / (1.0 - root)).sqrt().atan() / (root * (1.0 - root)).sqrt()
  second = (root / (1.0 + root)).sqrt().atanh() / (root * (1.0 + root)).sqrt()
  (first + second - 2.0) * radius / speed
}

test "a ray through a placed lump takes the exact time, whatever the lump's size and strength" {
  (radius, strength) = (each(0.001, 0.02, 0.3, 12.0, 900.0), Percent(each(1, 20, 99)))
  centre = at(each(-1000.0, 41.3, 18_999.9), 20_000.0, 0.0)
  crust = placed_only(layered([(0.0, 5)], floor: 0.001), strength, [lump(centre, radius, -100)])
  slow = F64(strength) / 100.0
  delay = exact_delay(radius, slow, 5.0)

  // The formula doesn't round a velocity to six decimals. This is the most that doing so can cost.
  rounding = (0.4 * radius + delay) * 1e-6 / (5.0 * (1.0 - slow))
  expect travel_seconds(crust, at(-20_000.0, 20_000.0, 0.0), at(20_000.0, 20_000.0, 0.0))
    .is_near(8000.0 + delay, 2e-5 + rounding)
}

// At 50 m/s, the velocity's rounding makes stairs of a part in 10,000, which both sums only sample.
// So they agree to a part in a million of this hour-long ray.
test "a ray through a vast lump that all but stops it takes the time that a fine sum gives" {
  crust = placed_only(layered([(0.0, 5)], floor: 0.001), 99, [lump(at(0.0, 0.0, 0.0), 900.0, -100)])
  marks = List.filled_by(101, i => at(18.0 * F64(i) - 900.0, 0.0, 0.0))
  parts = List.filled_by(100, i => finely_summed(crust, 0, marks[i], marks[i + 1]))
  expect travel_seconds(crust, marks[0], marks[100]).is_near(parts.sum(), 1e-6 * parts.sum())
}

test "a lump of a metre delays a ray among the random ones, wherever it falls between the steps" {
  random = lumpy(layered([(0.0, 0.3)], floor: 0.001), 20)
  (event, station) = (at(0.0, 0.0, 0.0), at(1.0, 0.0, 0.0))
  centre = at(0.003 + 0.047 * F64(each(0..20)), 0.0, 0.0)
  crust = with_placed(random, [lump(centre, 0.001, -50)])
  (entry, exit) = (centre - at(0.001, 0.0, 0.0), centre + at(0.001, 0.0, 0.0))
  inside = finely_summed(crust, 0, entry, exit)
  expect inside > finely_summed(random, 0, entry, exit) + 2e-4
  outside = finely_summed(random, 0, event, entry) + finely_summed(random, 0, exit, station)
  expect travel_seconds(crust, event, station).is_near(inside + outside, 2e-5)
}

// They overlap, so the floor and the strength often cut them off.
test "a ray through drawn placed lumps takes the time that a fine sum gives" (seed: u32) {
  var rng = random.new(seed)
  (from, to) = (at(-20.0, 7.0, 14.0), at(25.0, -10.0, 0.0))
  placed = List.filled_by(rng.between(1, 8), _ => {
    radius = 0.3 * 100.0.pow(rng.float())
    aside = at(rng.float() - 0.5, rng.float() - 0.5, rng.float() - 0.5) * radius
    share = placed_lumps.Share.units(rng.between(-10_000, 10_000))
    lump(from + (to - from) * rng.float() + aside, radius, share)
  })

  model = layered([(0.0, 5)], floor: 4.3)
  crust = each(placed_only(model, 30, placed), with_placed(lumpy(model, 10, seed), placed))
  expect travel_seconds(crust, from, to).is_near(finely_summed(crust, 0, from, to), 5e-4)
}

test "a head wave meets a placed lump on its way down, along or up" {
  centre = each(at(10.0, 1.5, 6.0), at(10.0, 50.0, 7.5), at(10.0, 97.0, 4.0))
  crust = placed_only(layered([(0.0, 3), (8.0, 5)]), 20, [lump(centre, 1.5, -100)])
  (event, station) = (at(10.0, 0.0, 4.0), at(10.0, 100.0, 0.0))
  (entry, exit) = (at(10.0, 3.0, 8.0), at(10.0, 94.0, 8.0))
  expected = finely_summed(crust, 0, event, entry)
    + finely_summed(crust, 1, entry, exit)
    + finely_summed(crust, 0, exit, station)
  expect expected > 23.2 + 0.03
  expect travel_seconds(crust, event, station).is_near(expected, 5e-4)
}

test "a placed lump that a ray misses or only touches leaves its time exactly as it was" {
  random = lumpy(half_space(), 10)
  (event, station) = (at(0.0, 0.0, 0.0), at(50.0, 0.0, 0.0))
  centre = each(at(-2.0, 0.0, 0.0), at(25.0, 2.0, 0.0), at(25.0, 0.0, 9.0), at(52.0, 0.0, 0.0))
  expect travel_seconds(with_placed(random, [lump(centre, 2.0, 100)]), event, station)
    == travel_seconds(random, event, station)
}

test "an event at a station takes no time, even inside a lump" {
  origin = at(0.0, 0.0, 0.0)
  expect travel_seconds(placed_only(half_space(), 8, [lump(origin, 1.0, 50)]), origin, origin)
    == 0.0
}
