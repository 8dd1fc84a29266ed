// The experiment: record each event through the lumps, and locate it again without them.
import parallel
import ./arrivals { Network, Picks }
import ./crust { Crust }
import ./locator { Failure, Outcome, distinct_km, pick_rounding }
import ./model { Point }
import ./waves { p_only }

pub data Event { truth: Point, picks: Picks, outcome: Outcome }

// The vector from the true location to the computed one, so a positive depth means too deep.
pub fn Event.mislocation(self) -> Point? {
  :located(found, _) = @outcome else return none
  found.point - @truth
}

// Whether a fit is as good as another, but for what rounding the picks could account for.
fn is_as_good(rms: F64, other: F64) -> Bool {
  rms * rms <= other * other + pick_rounding * pick_rounding
}

// An answer fits its picks as well as the true location does, but for their rounding. If the true
// location fits them to half a millisecond, as it does with no lumps, it's within a kilometre.
spec fn is_fair(rms: F64, true_rms: F64, error_km: F64) -> Bool {
  rounding = 0.0005 * 0.0005
  rms * rms <= true_rms * true_rms + rounding
    and (if true_rms * true_rms <= rounding { error_km < 1.0 })
}

// No search is sure to find every valley in the misfit, and a miss would pass for the lumps' work.
// So the true location gets to object to an answer, though it never supplies one.
fn objection(rms: F64, true_rms: F64, error_km: F64) -> Failure? {
  claim if result is none { is_fair(rms, true_rms, error_km) }

  if not is_as_good(rms, true_rms) { return :missed_best_fit }
  if error_km < distinct_km or not is_as_good(true_rms, rms) { none } else { :ambiguous }
}

fn relocate(crust: Crust, network: Network, truth: Point) -> Event {
  picks = arrivals.record(p_only(crust), network, truth)
  var outcome = locator.locate(crust.model, network.stations, picks)
  if outcome is :located(found, rms) {
    true_rms = locator.rms_of_place(crust.model, network.stations, picks, truth)
    if objection(rms, true_rms, found.point.distance_to(truth)) is some(failure) {
      outcome = :failed(failure)
    }
  }

  Event { truth, picks, outcome }
}

pub fn run(crust: Crust, network: Network, truths: [Point]) -> List<Event> uses nothing {
  // No event is lost, repeated or moved, and the type of its outcome holds a location or a reason.
  claim result.size == truths.size
  claim every i in 0..truths.size { identical(result[i].truth, truths[i]) }

  // An event's picks are those that the network records of that event.
  claim every event in result {
    event.picks == arrivals.record(p_only(crust), network, event.truth)
  }

  // Too few stations is the reason exactly when fewer than four are in range.
  claim every event in result {
    (event.outcome is :failed(:too_few_stations))
      == (network.stations.count(station => network.records(station, event.truth)) < 4)
  }

  // A location comes from the event's own picks and the plain model, and from nothing else.
  claim every event in result {
    if event.outcome is :located(_, _) {
      identical(event.outcome, locator.locate(crust.model, network.stations, event.picks))
    }
  }

  // The true location has nothing to say against it.
  claim every event in result {
    if event.outcome is :located(found, rms) {
      true_rms = locator.rms_of_place(crust.model, network.stations, event.picks, event.truth)
      is_fair(rms, true_rms, found.point.distance_to(event.truth))
    }
  }

  parallel.map(truths, truth => relocate(crust, network, truth))
}
