// Synthetic arrivals: what the stations record of an event in the perturbed crust.
import ./crust { Crust }
import ./geometry { Coordinate, Point, to_micrometre }
import ./placed_lumps { PlacedLump }
import ./rays
import ./waves { ByWave, Wave }

pub data Station { name: Text, east: Coordinate, north: Coordinate, is_p_only: Bool = false }

pub fn Station.point(self) -> Point { Point { east: @east, north: @north, depth: 0.0 } }

// A station records the events whose epicentres are within `range` of it, or else all of them.
// `s_range` is a further limit on its S picks.
pub data Network { stations: List<Station>, range: F64? = none, s_range: F64? = none }

fn Station.is_within(self, range: F64?, event: Point) -> Bool {
  range is not some(km) or to_micrometre(event.distance_across(@point())) <= km
}

pub fn Network.records(self, station: Station, event: Point) -> Bool {
  station.is_within(@range, event)
}

fn Network.listens_for_s(self, station: Station, event: Point) -> Bool {
  not station.is_p_only and station.is_within(@s_range, event)
}

// `station` is a position in the network's list, and `ms` counts from the event's origin time.
pub data Pick { station: Size, wave: Wave, ms: Int }

pub type Picks { pub readonly list: List<Pick> }
  claim every i in 1..@list.size { @list[i - 1].ms <= @list[i].ms }

// Picks that tie stay in the order that they were given.
pub fn Picks.new(take picks: List<Pick>) -> Picks {
  claim is_permutation(result.list, old picks)

  picks.sort_by(pick => pick.ms)
  Picks { list: picks }
}

pub fn Picks.count(self, wave: Wave) -> Size { @list.count(pick => pick.wave == wave) }

// With two Gauss points in each step, this many keep the sum's error to about a millisecond at 8%.
// README.md gives it for stronger lumps.
const steps_per_lump = 8.0
const gauss_offset = 0.5 / 3.0.sqrt()

// A stretch through placed lumps is halved until that changes its time by no more than this.
const tolerance_seconds = 1e-6

// Times a stretch by Simpson's rule. It's halved until each part is short beside the lumps that it
// meets, so none is stepped over. It's halved further where the rule is still inexact, as in a vast
// or very slow lump, or where the floor or the strength cuts one off.
fn seconds_among(crust: Crust, near: [PlacedLump], layer: Size, from: Point, to: Point) -> F64 {
  met = near.filter(lump => lump.meets(from, to))
  length = from.distance_to(to)
  if met.all(lump => length * steps_per_lump <= 2.0 * lump.radius) {
    [a, b, c, d, e] = [0.0, 0.25, 0.5, 0.75, 1.0].map(share => {
      length / F64(crust.velocity_among(met, layer, from + (to - from) * share))
    }) else panic("each of the five places has a time")

    whole = (a + 4.0 * c + e) / 6.0
    halved = (a + 4.0 * b + 2.0 * c + 4.0 * d + e) / 12.0
    if (halved - whole).abs() <= tolerance_seconds { return halved }
  }

  middle = (from + to) / 2.0
  seconds_among(crust, met, layer, from, middle) + seconds_among(crust, met, layer, middle, to)
}

// The steps suit the random lumps, and a placed lump only changes those that it's in.
fn seconds_along(crust: Crust, layer: Size, from: Point, to: Point) -> F64 {
  length = from.distance_to(to)
  steps = crust.lumps.random.map(random => (length / random.size * steps_per_lump).ceil()) else 1.0
  near = crust.lumps.placed.meeting(from, to)
  var seconds = 0.0
  for step in 0..(steps.to_int() else panic("a leg has a finite length")) {
    if not near.is_empty() {
      start = from + (to - from) * (F64(step) / steps)
      end = from + (to - from) * (F64(step + 1) / steps)
      if near.any(lump => lump.meets(start, end)) {
        seconds += seconds_among(crust, near, layer, start, end)
        continue
      }
    }

    for offset in [-gauss_offset, gauss_offset] {
      point = from + (to - from) * ((F64(step) + 0.5 + offset) / steps)
      seconds += length / (2.0 * steps) / F64(crust.velocity_among([], layer, point))
    }
  }

  seconds
}

// Times each of the plain model's rays through the lumps, and takes the quickest. The lumps would
// also bend a ray, but by Fermat's principle that changes its time only at second order.
fn travel_seconds(crust: Crust, event: Point, station: Point) -> F64 {
  distance = event.distance_across(station)
  heading = if distance > 0.0 { (station - event) / distance } else { station - event }
  var quickest = F64.infinity()
  rays.each_ray(crust.model, event.depth, distance, ray => {
    var from = event, seconds = 0.0
    for leg in rays.legs(crust.model, event.depth, distance, ray.route) {
      to = Point { ..from + heading * leg.across, depth: leg.to_depth }
      seconds += seconds_along(crust, leg.layer, from, to)
      from = to
    }

    quickest = min(quickest, seconds)
  })

  quickest
}

fn travel_ms(crust: Crust, event: Point, station: Point) -> Int {
  (1000.0 * travel_seconds(crust, event, station)).round().to_int()
    else panic("some ray always arrives")
}

// The time of a station's S pick, given that it picks P at `p_ms`.
fn s_pick_ms(
  crusts: ByWave<Crust>,
  network: Network,
  station: Station,
  event: Point,
  p_ms: Int,
) -> Int? {
  crust = try crusts.s
  if not network.listens_for_s(station, event) { return none }
  ms = travel_ms(crust, event, station.point())
  if ms > p_ms { ms } else { none }
}

// A station that picks P also picks S, if it listens for it and S is the later of the two.
pub spec fn picks_s(
  crusts: ByWave<Crust>,
  network: Network,
  station: Station,
  event: Point,
) -> Bool {
  network.records(station, event)
    and network.listens_for_s(station, event)
    and crusts.s is some(crust)
    and travel_ms(crust, event, station.point()) > travel_ms(crusts.p, event, station.point())
}

pub fn record(crusts: ByWave<Crust>, network: Network, event: Point) -> Picks {
  // There are as many picks of each wave as there are stations that pick it.
  claim result.count(:p) == network.stations.count(station => network.records(station, event))
  claim result.count(:s)
    == network.stations.count(station => picks_s(crusts, network, station, event))

  // Each station in range has one P pick, and no other station has any.
  claim every index, station in network.stations {
    result.list.count(pick => pick.station == index and pick.wave is :p)
      == if network.records(station, event) { 1 } else { 0 }
  }

  // Each station that picks S has one S pick, and no other station has any.
  claim every index, station in network.stations {
    result.list.count(pick => pick.station == index and pick.wave is :s)
      == if picks_s(crusts, network, station, event) { 1 } else { 0 }
  }

  // Each pick is its own wave's time from this event to the station that it names.
  claim every pick in result.list {
    pick.station < network.stations.size
      and pick.ms == travel_ms(crusts.of(pick.wave), event, network.stations[pick.station].point())
  }

  // Picks that tie are in the stations' order.
  claim every i in 1..result.list.size {
    (before, after) = (result.list[i - 1], result.list[i])
    if before.ms == after.ms { before.station < after.station }
  }

  // Every S pick comes after a P pick at the same station.
  claim every pick in result.list {
    if pick.wave is :s {
      any first in result.list {
        first.wave is :p and first.station == pick.station and first.ms < pick.ms
      }
    }
  }

  var picks = List<Pick>()
  for index, station in network.stations {
    invariant picks.count(pick => pick.wave == :p)
      == network.stations[..index].count(earlier => network.records(earlier, event))
    invariant picks.count(pick => pick.wave == :s)
      == network.stations[..index].count(earlier => picks_s(crusts, network, earlier, event))
    invariant every pick in picks {
      pick.station < index
        and pick.ms
          == travel_ms(crusts.of(pick.wave), event, network.stations[pick.station].point())
    }

    invariant every pick in picks {
      if pick.wave is :s {
        any first in picks {
          first.wave is :p and first.station == pick.station and first.ms < pick.ms
        }
      }
    }

    invariant every i in 0..picks.size, j in 0..i {
      picks[j].station < picks[i].station or picks[j].ms < picks[i].ms
    }

    invariant every other, earlier in network.stations {
      picks.count(pick => pick.station == other and pick.wave is :p)
        == if other < index and network.records(earlier, event) { 1 } else { 0 }
    }

    invariant every other, earlier in network.stations {
      picks.count(pick => pick.station == other and pick.wave is :s)
        == if other < index and picks_s(crusts, network, earlier, event) { 1 } else { 0 }
    }

    if not network.records(station, event) { continue }
    p_ms = travel_ms(crusts.p, event, station.point())
    picks.push(Pick { station: index, wave: :p, ms: p_ms })
    if s_pick_ms(crusts, network, station, event, p_ms) is some(ms) {
      picks.push(Pick { station: index, wave: :s, ms })
    }
  }

  Picks(picks)
}

// Nothing about S adds, removes or changes a P pick: not its crust, its range or which stations
// pick it.
pub proof fn s_leaves_p_alone(
  crusts: ByWave<Crust>,
  other_crusts: ByWave<Crust>,
  network: Network,
  other_network: Network,
  event: Point,
) {
  require identical(crusts.p, other_crusts.p), identical(network.range, other_network.range)
  require network.stations.size == other_network.stations.size
  require every i, station in network.stations {
    identical(station.point(), other_network.stations[i].point())
  }

  claim if record(crusts, network, event) returns these
      and record(other_crusts, other_network, event) returns those {
    every pick in these.list {
      if pick.wave is :p { those.list.has(pick) }
    }
  }

  if record(crusts, network, event) returns these
      and record(other_crusts, other_network, event) returns those {
    prove every pick in these.list {
      if pick.wave is :p { those.list.has(pick) }
    } by {
      count_range(these.list, other => other.station == pick.station and other.wave is :p)
      count_range(those.list, other => other.station == pick.station and other.wave is :p)
    }
  }
}
