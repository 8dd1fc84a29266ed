// Geiger's method, with Levenberg's damping: from a trial hypocentre, step downhill until the plain
// model's times fit the picks as well as they can nearby.
import ./geometry { Point }
import ./misfit { Reading }
import ./model { Model }
import ./rays
import ./waves { ByWave }

// A place and an origin time in seconds, or else a change to those, or a slope along each of them.
pub data Hypocentre { point: Point, time: F64 }

Hypocentre is vector

fn Hypocentre.parts(self) -> [F64; 4] { [@point.east, @point.north, @point.depth, @time] }

fn Hypocentre.of_parts(parts: [F64; 4]) -> Hypocentre {
  Hypocentre { point: Point { east: parts[0], north: parts[1], depth: parts[2] }, time: parts[3] }
}

// A fit isn't settled if it was still on the move when the search gave up.
pub data Fit { hypocentre: Hypocentre, misfit: F64, is_settled: Bool }

pub type DepthRule = free | held

// The misfit at a hypocentre, and the normal equations `curvature * step = pull` for a step from
// it.
type Linearized { misfit: F64, curvature: [[F64; 4]; 4], pull: Hypocentre }

fn linearize(models: ByWave<Model>, readings: [Reading], trial: Hypocentre) -> Linearized {
  var misfit = 0.0, curvature = [[0.0; 4]; 4], pull = Hypocentre.of_parts([0.0; 4])
  for reading in readings {
    distance = reading.station.distance_across(trial.point)
    ray = rays.first_ray(models.of(reading.wave), trial.point.depth, distance)
    residual = reading.seconds - trial.time - ray.seconds
    away = (trial.point - reading.station)
      * if distance > 0.0 { ray.slowness / distance } else { 0.0 }
    slope = Hypocentre { point: Point { ..away, depth: ray.depth_slowness }, time: 1.0 }

    misfit += residual * residual
    pull += slope * residual
    parts = slope.parts()
    for row in 0..4 {
      for column in 0..4 { curvature[row][column] += parts[row] * parts[column] }
    }
  }

  Linearized { misfit, curvature, pull }
}

// Gaussian elimination. A damped curvature is positive definite, so it needs no pivoting.
fn solve(take matrix: [[F64; 4]; 4], take values: [F64; 4]) -> [F64; 4] {
  for pivot in 0..4 {
    for row in pivot + 1..4 {
      factor = matrix[row][pivot] / matrix[pivot][pivot]
      for column in pivot..4 { matrix[row][column] -= factor * matrix[pivot][column] }
      values[row] -= factor * values[pivot]
    }
  }

  for row in reverse 0..4 {
    for column in row + 1..4 { values[row] -= matrix[row][column] * values[column] }
    values[row] /= matrix[row][row]
  }

  values
}

// More damping makes the move shorter. The origin time is linear, and needs none.
fn Linearized.step(self, damping: F64, depth_rule: DepthRule) -> Hypocentre {
  var matrix = @curvature, values = @pull.parts()
  for axis in 0..3 { matrix[axis][axis] += damping }
  if depth_rule is :held {
    matrix[2] = [0.0, 0.0, 1.0, 0.0]
    values[2] = 0.0
  }

  Hypocentre.of_parts(solve(matrix, values))
}

// A step that would leave the ground stops at the surface.
fn next_trial(trial: Hypocentre, here: Linearized, damping: F64, rule: DepthRule) -> Hypocentre {
  next = trial + here.step(damping, rule)
  if next.point.depth >= 0.0 { return next }
  var held = trial + here.step(damping, :held)
  held.point.depth = 0.0
  held
}

const max_steps = 200
const first_damping = 1e-3
const least_damping = 1e-10

// The search is over when its step is under 10 cm and 10 microseconds.
const settled_km = 1e-4
const settled_seconds = 1e-5

// A trial that's farther than this from a station has left the Earth.
const runaway_km = 20_000.0

pub fn descend(
  models: ByWave<Model>,
  readings: [Reading],
  start: Hypocentre,
  depth_rule: DepthRule,
) -> Fit {
  require not readings.is_empty(), start.point.depth >= 0.0

  var trial = start, here = linearize(models, readings, start), damping = first_damping
  for _ in 0..max_steps {
    next = next_trial(trial, here, damping, depth_rule)
    if not (next.point.distance_to(readings[0].station) < runaway_km) { break }
    is_tiny = next.point.distance_to(trial.point) < settled_km
      and (next.time - trial.time).abs() < settled_seconds

    there = linearize(models, readings, next)
    is_better = there.misfit < here.misfit
    if is_better {
      trial = next
      here = there
      damping = max(damping / 5.0, least_damping)
    } else {
      damping *= 10.0
    }

    // A tiny step that helps may only be tiny because of the damping.
    if is_tiny and (not is_better or damping == least_damping) {
      return Fit { hypocentre: trial, misfit: here.misfit, is_settled: true }
    }
  }

  Fit { hypocentre: trial, misfit: here.misfit, is_settled: false }
}
