// The experiment: record each event through the lumps, and locate it again without them.
import parallel
import ./arrivals { Network, Picks }
import ./crust { Crust }
import ./locator { Outcome }
import ./model { Point }

pub data Event { truth: Point, picks: Picks, outcome: Outcome }

// The vector from the true location to the computed one, so a positive depth means too deep.
pub fn Event.mislocation(self) -> Point? {
  :located(found, _) = @outcome else return none
  found.point - @truth
}

fn relocate(crust: Crust, network: Network, truth: Point) -> Event {
  picks = arrivals.record(crust, network, truth)
  Event { truth, picks, outcome: locator.locate(crust.model, network.stations, picks) }
}

pub fn run(crust: Crust, network: Network, truths: [Point]) -> List<Event> uses nothing {
  // No event is lost, repeated or moved, and the type of its outcome holds a location or a reason.
  claim result.size == truths.size
  claim every i in 0..truths.size { identical(result[i].truth, truths[i]) }

  // An event's picks are those that the network records of that event.
  claim every event in result { event.picks == arrivals.record(crust, network, event.truth) }

  // Too few stations is the reason exactly when fewer than four are in range.
  claim every event in result {
    (event.outcome is :failed(:too_few_stations))
      == (network.stations.count(station => network.records(station, event.truth)) < 4)
  }

  parallel.map(truths, truth => relocate(crust, network, truth))
}
