// Locates an event from its picks and each wave's plain model. It's told nothing of the lumps, of
// the true location or of the origin time.
import ./ambiguity { is_ambiguous, is_mirrored }
import ./arrivals { Picks, Station }
import ./geiger { Hypocentre }
import ./misfit { Reading, readings_of, rms_of }
import ./model { Model }
import ./search { Search }
import ./waves { ByWave }

pub table Failure  | reason: Str {
  too_few_stations | "too few stations"
  no_convergence   | "did not converge"
  ambiguous        | "ambiguous location"
  missed_best_fit  | "missed the best fit"
}

// `rms` is the root mean square of the residuals, in seconds.
pub type Outcome = located(hypocentre: Hypocentre, rms: F64) | failed(Failure)

// There are four unknowns: east, north, depth and the origin time.
const least_picks = 4

// Two stations are always in a line, whatever they pick.
const least_stations = 3

fn best_outcome(models: ByWave<Model>, readings: [Reading]) -> Outcome {
  search = Search.run(models, readings)
  best = search.best()
  if not best.is_settled { return :failed(:no_convergence) }
  if is_ambiguous(models, readings, search.fits, best) { return :failed(:ambiguous) }
  :located(best.hypocentre, rms_of(best.misfit, readings.size))
}

pub fn locate(models: ByWave<Model>, stations: [Station], picks: Picks) -> Outcome {
  claim (result is :failed(:too_few_stations)) == (picks.list.size < 4 or picks.count(:p) < 3)
  claim if result is :located(found, _) {
    not is_mirrored(models, readings_of(stations, picks), found.point)
  }

  // Every station that picks anything has one P pick.
  if picks.list.size < least_picks or picks.count(:p) < least_stations {
    return :failed(:too_few_stations)
  }

  best_outcome(models, readings_of(stations, picks))
}
