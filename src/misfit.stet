// Measures how well a place fits an event's picks in the plain models. A misfit is the sum of the
// squares of the residuals, in square seconds.
import ./arrivals { Picks, Station }
import ./geometry { Point }
import ./model { Model }
import ./rays
import ./waves { ByWave, Wave }

// A pick as the locator sees it.
pub data Reading { station: Point, wave: Wave, seconds: F64 }

pub fn readings_of(stations: [Station], picks: Picks) -> List<Reading> {
  picks.list.map(pick => Reading {
    station: stations[pick.station].point(),
    wave: pick.wave,
    seconds: F64(pick.ms) / 1000.0,
  })
}

// The residuals at a place, with the origin time that suits it best.
pub fn residuals_at(models: ByWave<Model>, readings: [Reading], place: Point) -> List<F64> {
  origins = readings.map(reading => {
    distance = reading.station.distance_across(place)
    reading.seconds - rays.first_ray(models.of(reading.wave), place.depth, distance).seconds
  })

  origin = origins.sum() / F64(origins.size)
  origins.map(time => time - origin)
}

pub fn misfit_at(models: ByWave<Model>, readings: [Reading], place: Point) -> F64 {
  residuals_at(models, readings, place).sum(time => time * time)
}

// The root mean square of the residuals, in seconds.
pub fn rms_of(misfit: F64, pick_count: Size) -> F64 { (misfit / F64(pick_count)).sqrt() }

pub fn rms_of_place(models: ByWave<Model>, readings: [Reading], place: Point) -> F64 {
  rms_of(misfit_at(models, readings, place), readings.size)
}

// The most that rounding to a whole millisecond changes a pick, in seconds.
const pick_rounding = 0.0005

// The most that rounding the picks can add to the misfit of a place that would fit them exactly.
pub fn rounding_margin(pick_count: Size) -> F64 { F64(pick_count) * pick_rounding * pick_rounding }

// The greatest misfit that's as good as this one, but for rounding.
pub fn worst_as_good(misfit: F64, pick_count: Size) -> F64 { misfit + rounding_margin(pick_count) }

// Whether an rms is as good as another, but for rounding. Its square is the misfit for each pick.
pub fn is_rms_as_good(rms: F64, other: F64) -> Bool {
  rms * rms <= worst_as_good(other * other, pick_count: 1)
}
