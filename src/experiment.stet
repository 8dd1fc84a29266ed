// The experiment: record each event through the lumps, and locate it again without them.
import parallel
import ./ambiguity { distinct_km }
import ./arrivals { Network, Picks }
import ./crust { Crust }
import ./geometry { Point }
import ./locator { Failure, Outcome }
import ./misfit { is_rms_as_good, readings_of, rms_of_place }
import ./model { Model }
import ./waves { ByWave }

pub data Event { truth: Point, picks: Picks, outcome: Outcome }

// The vector from the true location to the computed one, so a positive depth means too deep.
pub fn Event.mislocation(self) -> Point? {
  :located(found, _) = @outcome else return none
  found.point - @truth
}

// An answer fits its picks as well as the true location does, but for their rounding. If the true
// location fits them to half a millisecond, as it does with no lumps, it's within a kilometre, and
// has no mirror image that gives the same times.
spec fn is_fair(rms: F64, true_rms: F64, error_km: F64, is_mirrored: Bool) -> Bool {
  rounding = 0.0005 * 0.0005
  rms * rms <= true_rms * true_rms + rounding
    and (if true_rms * true_rms <= rounding { error_km < 1.0 and not is_mirrored })
}

// No search is sure to find every valley in the misfit, and a miss would pass for the lumps' work.
// So the true location gets to object to an answer, though it never supplies one.
fn objection(rms: F64, true_rms: F64, error_km: F64, is_mirrored: Bool) -> Failure? {
  claim if result is none { is_fair(rms, true_rms, error_km, is_mirrored) }

  if not is_rms_as_good(rms, true_rms) { return :missed_best_fit }
  if not is_rms_as_good(true_rms, rms) { return none }
  if error_km < distinct_km and not is_mirrored { none } else { :ambiguous }
}

fn relocate(crusts: ByWave<Crust>, models: ByWave<Model>, network: Network, truth: Point) -> Event {
  picks = arrivals.record(crusts, network, truth)
  var outcome = locator.locate(models, network.stations, picks)
  if outcome is :located(found, rms) {
    readings = readings_of(network.stations, picks)
    true_rms = rms_of_place(models, readings, truth)
    is_mirrored = ambiguity.is_mirrored(models, readings, truth)
    if objection(rms, true_rms, found.point.distance_to(truth), is_mirrored) is some(failure) {
      outcome = :failed(failure)
    }
  }

  Event { truth, picks, outcome }
}

// All that the locator is told of the crust.
fn plain_models(crusts: ByWave<Crust>) -> ByWave<Model> { crusts.map(crust => crust.model) }

pub fn run(crusts: ByWave<Crust>, network: Network, truths: [Point]) -> List<Event> uses nothing {
  // No event is lost, repeated or moved, and the type of its outcome holds a location or a reason.
  claim result.size == truths.size
  claim every i in 0..truths.size { identical(result[i].truth, truths[i]) }

  // An event's picks are those that the network records of that event.
  claim every event in result { event.picks == arrivals.record(crusts, network, event.truth) }

  // Too few stations is the reason exactly when fewer than three are in range, or they make fewer
  // than four picks.
  claim every event in result {
    in_range = network.stations.count(station => network.records(station, event.truth))
    with_s =
      network.stations.count(station => arrivals.picks_s(crusts, network, station, event.truth))
    (event.outcome is :failed(:too_few_stations)) == (in_range < 3 or in_range + with_s < 4)
  }

  // A location comes from the event's own picks and the plain models, and from nothing else.
  claim every event in result {
    if event.outcome is :located(_, _) {
      identical(event.outcome, locator.locate(plain_models(crusts), network.stations, event.picks))
    }
  }

  // The true location has nothing to say against it.
  claim every event in result {
    if event.outcome is :located(found, rms) {
      readings = readings_of(network.stations, event.picks)
      true_rms = rms_of_place(plain_models(crusts), readings, event.truth)
      is_mirrored = ambiguity.is_mirrored(plain_models(crusts), readings, event.truth)
      is_fair(rms, true_rms, found.point.distance_to(event.truth), is_mirrored)
    }
  }

  models = plain_models(crusts)
  parallel.map(truths, truth => relocate(crusts, models, network, truth))
}
