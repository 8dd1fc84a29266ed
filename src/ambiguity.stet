// Judges whether an event's picks leave its location in doubt.
import ./geiger { Fit }
import ./geometry { Point, to_micrometre }
import ./misfit { Reading, misfit_at, residuals_at, rounding_margin, worst_as_good }
import ./model { Model }
import ./sphere { Sphere }
import ./station_line { StationLine }
import ./waves { ByWave }

// A rival is a place that's at least this far from the answer, and fits as well but for rounding.
pub const distinct_km = 1.0

// Twins are two places that are at least this far apart, and whose times agree to a microsecond.
// Not even exact picks could decide between them.
const twin_km = 0.1
const twin_seconds = 1e-6

fn are_apart(place: Point, other: Point) -> Bool {
  to_micrometre(place.distance_to(other)) >= twin_km
}

fn are_alike(times: [F64], others: [F64]) -> Bool {
  for i, time in times {
    if (time - others[i]).abs() > twin_seconds { return false }
  }

  true
}

// Whether a place's mirror image across the line of stations is its twin. The image is timed as it
// is, since a descent from there can move on, and leave no twin among the fits.
pub fn is_mirrored(models: ByWave<Model>, readings: [Reading], place: Point) -> Bool {
  // Stations in one place are on every line through it, and this takes the farthest image.
  image = StationLine.through(readings)?.image_of(place)
    else (place - Point { ..place - readings[0].station, depth: 0.0 } * 2.0)
  are_apart(place, image)
    and are_alike(residuals_at(models, readings, place), residuals_at(models, readings, image))
}

// The places that fit so nearly as well as `best` that rounding the picks could decide between
// them.
fn contenders_among(fits: [Fit], best: Fit, pick_count: Size) -> List<Point> {
  limit = worst_as_good(best.misfit, pick_count)
  fits.filter(fit => fit.misfit <= limit).map(fit => fit.hypocentre.point)
}

fn has_rival(contenders: [Point], answer: Point) -> Bool {
  contenders.any(place => place.distance_to(answer) >= distinct_km)
}

// The answer needn't be one of the twins, since rounding can favour a place nearby.
fn has_twins(models: ByWave<Model>, readings: [Reading], places: [Point], answer: Point) -> Bool {
  // Usually they're all in one spot, and none need be timed.
  if places.all(place => place.distance_to(answer) < twin_km / 2.0) { return false }
  residuals = places.map(place => residuals_at(models, readings, place))
  for i in 0..places.size {
    for j in 0..i {
      if are_apart(places[i], places[j]) and are_alike(residuals[i], residuals[j]) { return true }
    }
  }

  false
}

// Every descent runs to the bottom of its valley, and so leaves no rival on the slopes, however
// gentle they are. But a valley that stays low for a kilometre has to cross this sphere.
fn has_long_valley(models: ByWave<Model>, readings: [Reading], best: Fit) -> Bool {
  limit = worst_as_good(best.misfit, readings.size)
  around = Sphere { centre: best.hypocentre.point, radius: distinct_km }

  // Large residuals make steep creases, which can hide a deeper hollow.
  close_call = 100.0 * rounding_margin(readings.size) + 0.02 * best.misfit
  around.has_low_place(close_call, place => misfit_at(models, readings, place) - limit)
}

// `fits` are all those that the search tried, and `best` is its answer.
pub fn is_ambiguous(models: ByWave<Model>, readings: [Reading], fits: [Fit], best: Fit) -> Bool {
  answer = best.hypocentre.point
  contenders = contenders_among(fits, best, readings.size)
  has_rival(contenders, answer)
    or is_mirrored(models, readings, answer)
    or has_twins(models, readings, contenders, answer)
    or has_long_valley(models, readings, best)
}
