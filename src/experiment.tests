import ./samples {
  Trial, at, continent, drawn_trial, failed, layered, lumpy, network_of, regional, relocated,
  rms_at,
}
import ./waves { p_only }

expect relocated(at(1.0, 2.0, 10.0), at(4.0, 1.0, 12.0)).mislocation() == at(3.0, -1.0, 2.0)
expect failed(at(1.0, 2.0, 10.0), :ambiguous).mislocation() is none

fn total_error(strength: crust.Strength) -> F64 {
  truths = List.filled_by(12, i => at(6.0 * F64(i) - 33.0, 20.0 - 4.0 * F64(i), 10.0))
  run(p_only(lumpy(continent(), strength)), regional(), truths).sum(event => {
    :located(found, _) = event.outcome else panic("every event is inside the network")
    found.point.distance_to(event.truth)
  })
}

test "weak lumps pull events off in proportion to their strength" {
  expect total_error(0) < 12.0 * 0.02
  expect total_error(1) > 12.0 * 0.1
  expect (total_error(2) / total_error(1)).is_near(2.0, 0.3)
}

test "an event that fails doesn't affect the others" {
  network = Network { ..regional(), range: 90.0 }
  (inside, outside) = (at(0.0, 0.0, 10.0), at(500.0, 0.0, 10.0))
  events = run(p_only(lumpy(continent(), 5)), network, [outside, inside, outside])
  expect events.map(event => event.picks.list.size) == [0, 9, 0]
  expect events[1] == run(p_only(lumpy(continent(), 5)), network, [inside])[0]
}

// The answer's rms and the true location's, in seconds, how far apart they are, and whether the
// true location has a mirror image.
test objection {
  0.008, 0.013, 9.0, false  => none
  0.027, 0.013, 9.0, false  => :missed_best_fit
  0.027, 0.013, 0.1, false  => :missed_best_fit
  0.00049, 0.0, 0.1, false  => none
  0.00051, 0.0, 0.1, false  => :missed_best_fit
  0.0, 0.0005, 0.999, false => none
  0.0, 0.0005, 1.0, false   => :ambiguous
  0.0, 0.00051, 9.0, false  => none
  0.013, 0.013, 9.0, false  => :ambiguous
  0.0, 0.0005, 0.06, true   => :ambiguous
  0.0, 0.00051, 0.06, true  => none
}

fn run_trial(trial: Trial) -> Event { run(trial.crusts, trial.network, [trial.truth])[0] }

// The locator alone puts these 1.1 km and 18 km from where they were.
test "an answer is ambiguous if the true location is a rival that the search missed" {
  trial = drawn_trial(each(34_936, 235_928), 0, has_s: false)
  event = run_trial(trial)
  alone = locator.locate(trial.models(), trial.network.stations, event.picks)
  expect alone is :located(found, _) and found.point.distance_to(trial.truth) > 1.0
  expect event.outcome == :failed(:ambiguous)
}

// The locator alone puts it 1.6 km from where it was, with an rms of 5 ms.
test "an answer that fits worse than the true location is reported as a miss" {
  model = layered([(0.0, 5.02), (9.5, 6.25), (23.6, 6.43), (25.5, 6.41), (28.9, 6.67)])
  network = network_of([(28.1, -10.9), (19.0, -17.4), (17.4, -15.9), (-9.5, 5.9)])
  trial = Trial { crusts: p_only(lumpy(model, 0)), network, truth: at(1.2, 3.45, 8.3) }
  expect run_trial(trial).outcome == :failed(:missed_best_fit)
}

fn expect_to_come_back(trial: Trial) {
  event = run_trial(trial)
  expect rms_at(trial.models(), trial.network, event.picks, trial.truth) <= 0.0005
  if event.outcome is :located(found, _) { expect found.point.distance_to(trial.truth) < 1.0 }
}

test "with no lumps, an event in a drawn study comes back or is reported" (seed: u32) {
  expect_to_come_back(drawn_trial(seed, 0, has_s: false))
  expect_to_come_back(drawn_trial(seed, 0, has_s: true))
}

type Step = Int where -3 <= it <= 3

// On so coarse a lattice, stations often coincide, line up or sit right over the event.
test "with no lumps, an event among oddly placed stations comes back or is reported" (
  steps: [(Step, Step); 5],
  east: Step,
  north: Step,
  depth: u8,
) {
  network = network_of(steps.map(((x, y)) => (15.0 * F64(x), 15.0 * F64(y))))
  truth = at(15.0 * F64(east), 15.0 * F64(north), F64(depth) / 4.0)
  expect_to_come_back(Trial { crusts: p_only(lumpy(continent(), 0)), network, truth })
}

test "an answer in a drawn study has the rms that it says, and fits as well as the truth" (
  seed: u32,
  strength: crust.Strength,
  s_strength: crust.Strength,
) {
  trial = drawn_trial(seed, strength, has_s: each(false, true), s_strength: s_strength)
  event = run_trial(trial)
  if event.outcome is :located(found, rms) {
    true_rms = rms_at(trial.models(), trial.network, event.picks, trial.truth)
    expect rms.is_near(rms_at(trial.models(), trial.network, event.picks, found.point), 1e-6)
    expect rms <= true_rms.hypot(0.0005)
    expect found.point.depth >= 0.0
  }
}

// A drawn study that's shrunk by `scale`, with its stations on a line through the origin, and its
// event up to 400 m to one side. `along` is a kilometre of that line.
fn beside_a_line(drawn: Trial, scale: F64, along: Point) -> Trial {
  var trial = drawn.scaled(scale, scale).lined_up(along)
  aside = at(-along.north, along.east, 0.0) * (drawn.truth.north / 225.0)
  trial.truth = Point { ..along * trial.truth.east + aside, depth: trial.truth.depth }
  trial
}

// A place that's 50 m from the line is 100 m from its image. The true location's image only counts
// if that fits the picks as well, which is only sure with no lumps. Returns whether the event was
// relocated.
fn expect_no_side_chosen(seed: Int, strength: crust.Strength, has_s: Bool) -> Bool {
  drawn = drawn_trial(seed, strength, has_s)
  along = [at(1.0, 0.0, 0.0), at(0.0, 1.0, 0.0), at(0.6, -0.8, 0.0)][seed % 3]
  trial = beside_a_line(drawn, [0.02, 1.0][seed % 2], along)
  :located(found, _) = run_trial(trial).outcome else return false
  aside = at(-along.north, along.east, 0.0)
  expect found.point.dot(aside).abs() < 0.05
  if strength == 0 { expect trial.truth.dot(aside).abs() < 0.05 }
  true
}

test "no event is relocated 100 m or more from its mirror image" (seed: u32) {
  _ = expect_no_side_chosen(seed, crust.Percent(each(0, 5)), each(false, true))
}

// In the last four studies, the search leaves a fit within a metre of the image, which mustn't be
// taken for the image itself. The count shows that an answer on the line is still given.
test "long and short lines of stations only relocate events that have no mirror image" {
  set_time_limit(120s)
  (strength, has_s) = (crust.Percent(each(0, 5)), each(false, true))
  var relocated_count = 0
  for seed in List.filled_by(40, i => i) + [206, 240, 1090, 1242] {
    if expect_no_side_chosen(seed, strength, has_s) { relocated_count += 1 }
  }

  if strength > 0 { expect relocated_count > 0 }
}

// The tests above would pass if every event failed, or if the search had got much worse.
test "in drawn studies, the search needs no correcting, and relocates most events" {
  set_time_limit(120s)
  strength = crust.Percent(each(0, 5))
  has_s = each(false, true)
  var relocated_count = 0
  for seed in 0..100 {
    trial = drawn_trial(seed, strength, has_s)
    event = run_trial(trial)
    expect event.outcome == locator.locate(trial.models(), trial.network.stations, event.picks)
    if event.outcome is :located(_, rms) {
      expect rms <= rms_at(trial.models(), trial.network, event.picks, trial.truth) + 1e-6
      relocated_count += 1
    }
  }

  expect relocated_count >= 85
}
