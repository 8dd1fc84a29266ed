import random
import ./arrivals { Network, Pick }
import ./crust { Crust, Strength }
import ./geometry { Point }
import ./rays
import ./samples {
  Trial, at, continent, continent_s, drawn_trial, from_outside, half_space, layered, lumpy,
  network_of, regional, rms_at,
}
import ./waves { p_only }

fn relocate(
  models: ByWave<Model>,
  network: Network,
  event: Point,
  strength: Strength = 0,
) -> Outcome {
  picks = arrivals.record(models.map(plain => lumpy(plain, strength)), network, event)
  locate(models, network.stations, picks)
}

fn is_near(outcome: Outcome, event: Point, km: F64) -> Bool {
  outcome is :located(found, _) and found.point.distance_to(event) <= km
}

fn with_slow_layer() -> Model { layered([(0.0, 5), (6.0, 6.2), (12.0, 5.5), (22.0, 6.8)]) }

test "with no lumps, events inside a network come back to where they were" {
  model = each(half_space(), continent(), with_slow_layer())
  event = at(each(-30.0, 25.0), each(-20.0, 35.0), each(8.0, 14.0, 27.0, 45.0))
  expect is_near(relocate(p_only(model), regional(), event), event, 0.1)
}

test "events on the surface, on a boundary and under a station come back too" {
  event = each(at(5.0, 7.0, 0.0), at(-10.0, 20.0, 16.0), at(2.0, 5.0, 9.0), at(2.0, 5.0, 0.0))
  expect is_near(relocate(p_only(continent()), regional(), event), event, 0.1)
}

test "with no lumps, no event is put in the wrong place" (east: i8, north: i8, depth: u8) {
  event = at(F64(east), F64(north), F64(depth) / 5.0)
  outcome = relocate(p_only(continent()), regional(), event)
  expect outcome is :failed(:ambiguous) or is_near(outcome, event, 1.0)
}

type Layout = as_drawn | thin_layers | mine | short_line

fn laid_out(take trial: Trial, layout: Layout) -> Trial {
  match layout {
    :as_drawn => trial
    :thin_layers => trial.scaled(across: 1.0, down: 0.05)
    :mine => trial.scaled(across: 0.02, down: 0.02)
    :short_line => trial.scaled(across: 0.02, down: 0.02).lined_up(at(1.0, 0.0, 0.0))
  }
}

// A study's picks with no lumps, and with times that aren't rounded.
fn exact_readings(trial: Trial) -> List<Reading> {
  (models, truth) = (trial.models(), trial.truth)
  readings = arrivals.record(trial.crusts, trial.network, truth).list.map(pick => {
    station = trial.network.stations[pick.station].point()
    ray = rays.first_ray(models.of(pick.wave), truth.depth, truth.distance_across(station))
    Reading { station, wave: pick.wave, seconds: ray.seconds }
  })

  readings.sorted_by(reading => reading.seconds)
}

fn relocate_exactly(trial: Trial) -> Outcome { best_outcome(trial.models(), exact_readings(trial)) }

// Any error that's left is the tool's own. The counts show that it doesn't just refuse every event.
test "with no lumps and no rounding, an event comes back to within 100 m or is reported" {
  set_time_limit(120s)
  (layout, least_relocated) =
    each((Layout.as_drawn, 45), (:thin_layers, 5), (:mine, 40), (:short_line, 0))
  has_s = each(false, true)
  var relocated_count = 0
  for seed in 0..60 {
    trial = laid_out(drawn_trial(seed, 0, has_s), layout)
    if relocate_exactly(trial) is :located(found, _) {
      expect found.point.distance_to(trial.truth) < 0.1
      relocated_count += 1
    }
  }

  expect relocated_count >= least_relocated
}

// A spiral of eight starts would put these 62 km, 8 km and 34 km from where they were.
test "a narrow valley in the misfit isn't missed" {
  trial = drawn_trial(each(7539, 8489, 17_167), 0, has_s: false)
  outcome = relocate(trial.models(), trial.network, trial.truth)
  expect outcome is :failed(:ambiguous) or is_near(outcome, trial.truth, 1.0)
}

test "an event outside a sparse network comes back or is ambiguous" {
  (network, event) = each(
    (
      network_of([(30.3, 56.7), (-26.4, 50.3), (-52.1, -14.4), (-49.6, 32.8), (44.7, 28.2)]),
      at(30.0, -22.9, 13.0),
    ),
    (
      network_of([
        (-57.0, 49.1),
        (33.9, -29.3),
        (-35.8, -21.6),
        (-7.8, 40.2),
        (-13.4, -49.5),
        (20.9, 28.7),
      ]),
      at(75.6, -132.3, 15.8),
    ),
    (network_of([(24.1, 40.3), (-13.9, -32.1), (-52.0, 39.1), (37.8, 33.0)]), at(107.7, 37.5, 7.2)),
  )
  outcome = relocate(p_only(continent()), network, event)
  expect outcome is :failed(:ambiguous) or is_near(outcome, event, 1.0)
}

// With only the 32 starts that more stations get, this would be put 2.6 km from where it was.
test "few stations get a wider search" {
  model = layered([(0.0, 4.62), (10.3, 5.87), (11.8, 6.01), (25.7, 7.14)])
  network = network_of([(7.4, -2.8), (6.3, -3.4), (-5.5, 6.8), (-2.0, 9.4), (-5.6, -2.4)])
  event = at(-13.2, -2.85, 10.0)
  expect is_near(relocate(p_only(model), network, event), event, 1.0)
}

// With only 32 starts, this would be put 7 km from where it was.
test "three stations get the wider search, though they make six picks" {
  trial = drawn_trial(439, 0, has_s: true)
  expect exact_readings(trial).size == 6 and is_near(relocate_exactly(trial), trial.truth, 0.1)
}

// With no scan of the distance, the second would be put 2.8 km from where it was.
test "a shallow event outside the network comes back" {
  (model, network, event) = each(
    (
      layered([(0.0, 5.15), (7.8, 5.69), (13.4, 5.73), (26.3, 5.54), (37.1, 5.64)]),
      network_of([
        (-52.6, -55.6),
        (-54.4, -17.3),
        (29.1, 18.0),
        (-10.1, -47.6),
        (-49.7, -12.6),
        (-22.4, -49.5),
      ]),
      at(79.65, 15.0, 1.3),
    ),
    (
      layered([(0.0, 4.47), (5.4, 5.22), (12.5, 5.88), (21.7, 6.05), (33.7, 6.71), (47.4, 7.17)]),
      network_of([(4.9, 6.6), (4.9, -15.4), (20.2, 10.0), (8.3, 20.4), (-20.6, 4.6)]),
      at(-24.45, 38.85, 0.0),
    ),
  )
  expect is_near(relocate(p_only(model), network, event), event, 0.1)
}

test "with lumps, no place on a grid around the event fits better than the answer" {
  (model, network) = (continent(), regional())
  event = at(each(-25.0, 30.0), 12.0, each(7.0, 20.0))
  picks = arrivals.record(p_only(lumpy(model, 6, u64(each(1..=3)))), network, event)
  :located(found, rms) =
    locate(p_only(model), network.stations, picks) else panic("it's well surrounded")
  expect found.point.distance_to(event) > 0.1
  expect rms.is_near(rms_at(p_only(model), network, picks, found.point), 1e-6)
  for depth in 0..40 {
    for east in -6..=6 {
      for north in -6..=6 {
        place = at(event.east + F64(east) / 2.0, event.north + F64(north) / 2.0, F64(depth))
        expect rms <= rms_at(p_only(model), network, picks, place)
      }
    }
  }
}

// With no scan of the distance, it would be put 9.5 km off, with twice the true location's rms.
test "with lumps, an event on the surface fits at least as well as its true location" {
  model = layered([(0.0, 4.35), (3.2, 5.14), (12.6, 5.62), (23.7, 6.21), (31.5, 7.15)], floor: 4.22)
  network = network_of([
    (1.5, 8.8),
    (6.4, -3.3),
    (6.1, 5.9),
    (-5.1, -6.9),
    (1.3, -8.6),
    (7.7, -1.8),
    (6.7, 0.8),
  ])
  event = at(-10.0, 10.0, 0.0)
  lumps = samples.random_lumps(5, 10.0, 173)
  picks = arrivals.record(p_only(Crust { model, lumps }), network, event)
  outcome = locate(p_only(model), network.stations, picks)
  expect outcome is :located(_, rms) and rms <= rms_at(p_only(model), network, picks, event)
  expect is_near(outcome, event, 1.0)
}

// The least rms that a blind search finds a kilometre from `centre`. It tries directions at random,
// ever nearer to the best so far, and shares no code with the locator's search.
fn least_rms_around(trial: Trial, picks: Picks, centre: Point) -> F64 {
  models = trial.models()
  var rng = random.new(1), best = at(0.0, 0.0, 0.0), least = F64.infinity()
  for i in 0..2000 {
    nudge = at(rng.float() - 0.5, rng.float() - 0.5, rng.float() - 0.5) * (8.0 * 0.995.powi(i))
    direction = (best + nudge) / (best + nudge).length()
    if centre.depth + direction.depth < 0.0 { continue }
    rms = rms_at(models, trial.network, picks, centre + direction)
    if rms < least {
      best = direction
      least = rms
    }
  }

  least
}

// Expects that, if the event is relocated, every place a kilometre from its answer fits worse by
// more than rounding. Returns whether it was.
fn expect_no_rival_around(trial: Trial) -> Bool {
  picks = arrivals.record(trial.crusts, trial.network, trial.truth)
  :located(found, rms) = locate(trial.models(), trial.network.stations, picks) else return false
  expect least_rms_around(trial, picks, found.point) > rms.hypot(0.0005)
  true
}

test "in a drawn study, no place a kilometre from an answer fits as well" (
  seed: u32,
  strength: Strength,
) {
  trial = drawn_trial(seed, strength, has_s: each(false, true))
  _ = expect_no_rival_around(trial)
}

// The count shows that the locator doesn't just refuse every event out there.
test "outside a network, no place a kilometre from an answer fits as well" {
  set_time_limit(120s)
  (strength, has_s) = (crust.Percent(each(0, 5)), each(false, true))
  var relocated_count = 0
  for seed in 0..50 {
    trial = drawn_trial(seed, strength, has_s)
    if expect_no_rival_around(from_outside(trial, seed)) { relocated_count += 1 }
  }

  expect relocated_count >= 15
}

// The best fits are 28.7 km and 1.5 km from where these were.
test "an event far from four stations is ambiguous, with no help from its true location" {
  (model, network, event) = each(
    (
      continent(),
      network_of([(-38.0, -31.0), (-43.0, -24.0), (4.0, -45.0), (-44.0, 31.0)]),
      at(60.0, 60.0, 20.0),
    ),
    (
      layered([(0.0, 3.66), (12.1, 4.44)]),
      network_of([(-25.0, -6.2), (-36.6, 0.2), (-53.4, 17.0), (11.2, 9.7)]),
      at(-85.65, 22.8, 15.9),
    ),
  )
  expect relocate(p_only(model), network, event) == :failed(:ambiguous)
}

// The first few starts on the sphere all end in hollows that are far too high.
test "a long valley isn't missed among steep creases" {
  model = layered([(0.0, 4.12), (9.0, 4.57), (16.6, 4.17), (27.7, 3.87), (33.3, 4.83)])
  readings = [
    (8.123, -7.21, 25.245),
    (-3.437, -10.848, 26.105),
    (-9.356, -11.779, 26.86),
    (0.595, -2.101, 27.018),
    (-4.519, -4.342, 27.369),
    (9.725, 4.818, 27.404),
    (13.887, 8.336, 27.574),
    (-3.502, -1.64, 27.714),
    (3.352, 5.601, 28.044),
    (-13.564, -4.719, 28.334),
    (7.709, 11.076, 28.781),
    (-7.932, 2.458, 29.044),
  ].map(((east, north, seconds)) => Reading { station: at(east, north, 0.0), wave: :p, seconds })
  expect best_outcome(p_only(model), readings) == :failed(:ambiguous)
}

test "the origin time is found, and not assumed" {
  event = at(10.0, -20.0, 11.0)
  picks = arrivals.record(p_only(lumpy(continent(), 0)), regional(), event)
  late = Picks(picks.list.map(pick => Pick { ..pick, ms: pick.ms + 60_000 }))
  outcome = locate(p_only(continent()), regional().stations, late)
  expect is_near(outcome, event, 0.1)
  expect outcome is :located(found, _) and found.time.is_near(60.0, 0.01)
}

test "it takes four stations" {
  stations = network_of([(0.0, 2.0), (30.0, 0.0), (-20.0, 25.0), (-15.0, -30.0)]).stations
  event = at(3.0, 4.0, 10.0)
  fewer = Network { stations: stations.first_items(each(0..4)) }
  expect relocate(p_only(half_space()), fewer, event) == :failed(:too_few_stations)
  expect is_near(relocate(p_only(half_space()), Network { stations }, event), event, 0.1)
}

test "stations in a line, in a ring or in one place leave the location ambiguous" {
  network = each(
    network_of([
      (-40.0, -20.0),
      (-20.0, -10.0),
      (0.0, 0.0),
      (10.0, 5.0),
      (30.0, 15.0),
      (60.0, 30.0),
    ]),
    network_of([(20.0, 12.0), (-20.0, 12.0), (0.0, 32.0), (0.0, -8.0), (12.0, 28.0)]),
    network_of([(1.0, 1.0), (1.0, 1.0), (1.0, 1.0), (1.0, 1.0)]),
  )
  model = each(half_space(), continent())
  expect relocate(p_only(model), network, at(0.0, 12.0, 10.0)) == :failed(:ambiguous)
}

test "if every pick is the same head wave, depth can't be told from origin time" {
  expect relocate(p_only(continent()), regional(), at(25.0, 15.0, 1.0)) == :failed(:ambiguous)
}

test "that's so even if the layer above the head wave is less than a kilometre thick" {
  model = layered([(0.0, 4.5), (each(0.3, 0.9), 6)])
  expect relocate(p_only(model), regional(), at(30.0, 0.0, 0.1), each(crust.Percent(0), 0.01))
    == :failed(:ambiguous)
}

test "a short line of stations leaves the location ambiguous, as a long one does" {
  network = network_of([(-0.6, 0.0), (-0.3, 0.0), (0.0, 0.0), (0.3, 0.0), (0.6, 0.0)])
  expect relocate(p_only(half_space()), network, at(0.1, 0.3, 0.3), each(crust.Percent(0), 2))
    == :failed(:ambiguous)
}

// Whatever the lumps do, a mirror image across the line fits just as well. In study 1091, the
// image leads on to a better fit, and it's that one's image that counts.
test "a line of stations never chooses a side" {
  set_time_limit(120s)
  for seed in List.filled_by(40, i => i) + [1091] {
    trial = drawn_trial(seed, 5, has_s: false).lined_up(at(1.0, 1.0, 0.0))
    picks = arrivals.record(trial.crusts, trial.network, trial.truth)
    if locate(trial.models(), trial.network.stations, picks) is :located(found, _) {
      expect (found.point.east - found.point.north).abs() / 2.0.sqrt() < 0.05
    }
  }
}

test "picks of a plane wave send the search away without end" {
  stations = regional().stations
  picks = Picks(List.filled_by(stations.size, i => Pick {
    station: i,
    wave: :p,
    ms: (stations[i].east * 200.0).to_int_clamped(),
  }))

  expect locate(p_only(half_space()), stations, picks) == :failed(:no_convergence)
}

fn continent_waves() -> ByWave<Model> { ByWave { p: continent(), s: continent_s() } }

test "S ties down the depth where every P pick is the same head wave" {
  event = at(25.0, 15.0, 1.0)
  expect is_near(relocate(continent_waves(), regional(), event), event, 0.1)
}

test "with S, it takes four picks from three stations" {
  var network = network_of([(0.0, 2.0), (30.0, 0.0), (-20.0, 25.0)])
  (models, event) = (ByWave { p: half_space(), s: layered([(0.0, 2.9)]) }, at(3.0, 8.0, 10.0))
  expect relocate(models, Network { stations: network.stations.first_items(2) }, event)
    == :failed(:too_few_stations)
  for edit station in network.stations[1..] { station.is_p_only = true }
  expect is_near(relocate(models, network, event), event, 0.1)

  // Under layers, a place at 2.5 km fits those four picks just as well.
  expect relocate(continent_waves(), network, event) == :failed(:ambiguous)
  network.stations[0].is_p_only = true
  expect relocate(models, network, event) == :failed(:too_few_stations)
}

test "S can't choose a side of a line of stations, or a bearing from one place" {
  km = each(0.02, 1.0)
  network = each(
    network_of([(-9.0 * km, 0.0), (5.0 * km, 0.0), (16.0 * km, 0.0)]),
    network_of([(0.0, 0.0), (0.0, 0.0), (16.0 * km, 0.0)]),
    network_of([(0.0, 0.0), (0.0, 0.0), (0.0, 0.0)]),
  )
  expect relocate(continent_waves(), network, at(0.0, 9.6, 7.2) * km) == :failed(:ambiguous)
}

// In each of these, the search leaves a fit within a metre of the mirror image, which mustn't be
// taken for the image itself.
test "a short line of stations that pick S doesn't choose a side" {
  trial = drawn_trial(each(8902, 10_721, 14_965, 15_378, 17_359), 0, has_s: true)
  expect relocate_exactly(laid_out(trial, :short_line)) == :failed(:ambiguous)
}

// Without trying nearby depths, the search would put the first three from 116 m to 785 m off.
test "in a mine, a second fit that's a little deeper or shallower isn't missed" {
  trial = laid_out(drawn_trial(each(7851, 8356, 54_306, 71_721), 0, has_s: true), :mine)
  outcome = relocate_exactly(trial)
  expect outcome is :failed(:ambiguous) or is_near(outcome, trial.truth, 0.1)
}
