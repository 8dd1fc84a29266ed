// Synthetic arrivals: what the stations record of an event in the perturbed crust.
import ./crust { Crust }
import ./model { Coordinate, Point, to_micrometre }
import ./rays

pub data Station { name: Text, east: Coordinate, north: Coordinate }

pub fn Station.point(self) -> Point { Point { east: @east, north: @north, depth: 0.0 } }

// A station records the events whose epicentres are within `range` of it, or else all of them.
pub data Network { stations: List<Station>, range: F64? = none }

pub fn Network.records(self, station: Station, event: Point) -> Bool {
  @range is not some(range) or to_micrometre(event.distance_across(station.point())) <= range
}

// `station` is a position in the network's list, and `ms` counts from the event's origin time.
pub data Pick { station: Size, ms: Int }

pub type Picks { pub readonly list: List<Pick> }
  claim every i in 1..@list.size { @list[i - 1].ms <= @list[i].ms }

// Picks that tie stay in the order that they were given.
pub fn Picks.new(take picks: List<Pick>) -> Picks {
  claim is_permutation(result.list, old picks)

  picks.sort_by(pick => pick.ms)
  Picks { list: picks }
}

// With two Gauss points in each step, this many keep the sum's error under a millisecond.
const steps_per_lump = 8.0
const gauss_offset = 0.5 / 3.0.sqrt()

fn seconds_along(crust: Crust, layer: Size, from: Point, to: Point) -> F64 {
  length = from.distance_to(to)
  steps = (length / crust.lumps.size * steps_per_lump).ceil()
  var seconds = 0.0
  for step in 0..(steps.to_int() else panic("a leg has a finite length")) {
    for offset in [-gauss_offset, gauss_offset] {
      point = from + (to - from) * ((F64(step) + 0.5 + offset) / steps)
      seconds += length / (2.0 * steps) / F64(crust.velocity_at(layer, point))
    }
  }

  seconds
}

// Times each of the plain model's rays through the lumps, and takes the quickest. The lumps would
// also bend a ray, but by Fermat's principle that changes its time only at second order.
fn travel_seconds(crust: Crust, event: Point, station: Point) -> F64 {
  distance = event.distance_across(station)
  heading = if distance > 0.0 { (station - event) / distance } else { station - event }
  var quickest = F64.infinity()
  rays.each_ray(crust.model, event.depth, distance, ray => {
    var from = event, seconds = 0.0
    for leg in rays.legs(crust.model, event.depth, distance, ray.route) {
      to = Point { ..from + heading * leg.across, depth: leg.to_depth }
      seconds += seconds_along(crust, leg.layer, from, to)
      from = to
    }

    quickest = min(quickest, seconds)
  })

  quickest
}

fn travel_ms(crust: Crust, event: Point, station: Point) -> Int {
  (1000.0 * travel_seconds(crust, event, station)).round().to_int()
    else panic("some ray always arrives")
}

pub fn record(crust: Crust, network: Network, event: Point) -> Picks {
  // There are as many picks as there are stations in range.
  claim result.list.size == network.stations.count(station => network.records(station, event))

  // Each station in range has one pick, and no other station has any.
  claim every index, station in network.stations {
    result.list.count(pick => pick.station == index)
      == if network.records(station, event) { 1 } else { 0 }
  }

  // Each pick is the time from this event to the station that it names.
  claim every pick in result.list {
    pick.station < network.stations.size
      and pick.ms == travel_ms(crust, event, network.stations[pick.station].point())
  }

  // Picks that tie are in the stations' order.
  claim every i in 1..result.list.size {
    (before, after) = (result.list[i - 1], result.list[i])
    if before.ms == after.ms { before.station < after.station }
  }

  var picks = List<Pick>()
  for index, station in network.stations {
    invariant every pick in picks { pick.station < index }
    invariant every i in 0..picks.size, j in 0..i { picks[j].station < picks[i].station }
    invariant every other, earlier in network.stations {
      picks.count(pick => pick.station == other)
        == if other < index and network.records(earlier, event) { 1 } else { 0 }
    }

    if network.records(station, event) {
      picks.push(Pick { station: index, ms: travel_ms(crust, event, station.point()) })
    }
  }

  Picks(picks)
}
