// Searches for the hypocentre that fits an event's picks best. Layers give the misfit several
// valleys, and creases at which a descent can stall, so one descent isn't enough.
import ./ambiguity { distinct_km }
import ./geiger { DepthRule, Fit, Hypocentre }
import ./geometry { Point, golden_angle }
import ./misfit { Reading }
import ./model { Model }
import ./station_line { StationLine, farthest_station }
import ./waves { ByWave }

// Two fits that are this near are the same one.
const same_km = 0.001

// It keeps every fit that it has tried, since any of them may be a rival to the best.
pub type Search {
  models: read ByWave<Model>,
  readings: [Reading],
  pub readonly fits: List<Fit> = [],
}

fn Search.has_s(self) -> Bool { @readings.any(reading => reading.wave is :s) }

pub fn Search.best(self) -> Fit {
  @fits.min_by(fit => fit.misfit) else panic("a search begins with a descent")
}

fn Search.descend_from(edit self, start: Hypocentre, depth_rule: DepthRule) -> Fit {
  fit = geiger.descend(@models, @readings, start, depth_rule)
  @fits.push(fit)
  fit
}

fn at_depth(hypocentre: Hypocentre, depth: F64) -> Hypocentre {
  Hypocentre { ..hypocentre, point: Point { ..hypocentre.point, depth } }
}

// The depth that's `share` of the way down a layer. The last is taken to be 40 km thick. Both
// waves' models have the same boundaries.
fn depth_in(model: Model, layer: Size, share: F64) -> F64 {
  top = model.layers[layer].top
  thickness = if model.layers.get(layer + 1) is some(next) { next.top - top } else { 40.0 }
  top + share * thickness
}

// Finds the epicentre before freeing the depth, which would otherwise leave its layer at once.
fn Search.try_start(edit self, start: Hypocentre) {
  held = @descend_from(start, :held).hypocentre

  // Starts at one depth often meet, and there's no need to go on from the same place twice.
  earlier = @fits[..@fits.size - 1]
  if earlier.any(fit => fit.hypocentre.point.distance_to(held.point) < same_km) { return }
  _ = @descend_from(held, :free)
}

// So few stations leave at most one pick to spare, and far-apart places can then fit equally well.
// S picks don't count, since they often come along the same rays as P, and then only add the origin
// time.
const few_stations = 5

// Few stations need more starts, and make each one cheap.
fn spiral_starts(stations: Size) -> Int {
  if stations <= few_stations { 128 } else { 32 }
}

// The starts wind out from the first station to hear the event, to twice as far as the farthest, so
// that they also find events outside the network.
fn Search.try_spiral(edit self) {
  first = @readings[0]
  aperture = farthest_station(@readings).distance_across(first.station)
  starts = spiral_starts(@readings.count(reading => reading.wave is :p))
  for i in 0..starts {
    radius = 2.0 * max(aperture, distinct_km) * (F64(i + 1) / F64(starts)).powi(2)
    angle = F64(i) * golden_angle

    // The layers take turns, and an irrational stride never tries the same depth twice.
    depth = depth_in(@models.p, i % @models.p.layers.size, (F64(i + 1) * 2.0.sqrt()).floor_mod(1.0))
    offset = Point { east: radius * angle.cos(), north: radius * angle.sin(), depth }
    @try_start(Hypocentre { point: first.station + offset, time: first.seconds })
  }
}

// Scans down through the layers, under the best epicentre so far.
fn Search.try_depths(edit self) {
  start = @best().hypocentre
  for layer in 0..@models.p.layers.size {
    for share in [0.02, 0.18, 0.34, 0.5, 0.66, 0.82, 0.98] {
      @try_start(at_depth(start, depth_in(@models.p, layer, share)))
    }
  }
}

// Scans along the line from the first station through the best epicentre so far. The bearing is
// well known, but the distance has a valley for each mix of direct rays and head waves. Those of a
// shallow event are too narrow for the spiral, so this looks along the surface too.
fn Search.try_distances(edit self) {
  (first, best) = (@readings[0].station, @best().hypocentre)
  for depth in [0.0, best.point.depth] {
    for share in [0.25, 0.5, 0.7, 0.85, 1.2, 1.5, 2.0] {
      start = Hypocentre { ..best, point: first + (best.point - first) * share }
      @try_start(at_depth(start, depth))
    }
  }
}

const max_probes = 10

// There's no telling how far beyond a crease the better fit lies, so these go from coarse to fine.
const crease_reaches_km = [2.0, 0.3, 0.05]

// A fit that's this far above or below the best is the nearest that can be its rival. It's a metre
// more than it need be, so that rounding can't leave it just short.
const rival_reach_km = 1.001 * distinct_km

// Holds the depth a little above and below the best fit's, and moves on for as long as that helps.
// This gets past a crease, and leaves rivals in `fits` if the depth makes no difference.
fn Search.probe_depth(edit self, reach: F64) {
  for _ in 0..max_probes {
    before = @best()
    for depth in [before.hypocentre.point.depth - reach, before.hypocentre.point.depth + reach] {
      _ = @descend_from(at_depth(before.hypocentre, max(depth, 0.0)), :held)
    }

    if not (@best().misfit < before.misfit) { return }
    _ = @descend_from(@best().hypocentre, :free)
  }
}

// With S at few stations, a second exact fit can lie just above or below the best one, in a valley
// that the scan of the layers steps over.
fn Search.try_nearby_depths(edit self) {
  best = @best().hypocentre
  for km in [-0.8, -0.4, -0.2, -0.1, 0.1, 0.2, 0.4, 0.8] {
    @try_start(at_depth(best, max(best.point.depth + km, 0.0)))
  }
}

// A line of stations can't tell a place from its mirror image, nor, within one layer, from any
// other that's as far from the line. This tries the image, and the surface on each side, and starts
// again if one of them leads to a better fit.
fn Search.probe_mirrors(edit self) {
  line = StationLine.through(@readings) else return
  for _ in 0..max_probes {
    before = @best()
    place = before.hypocentre.point
    radius = line.offset_of(place).hypot(place.depth)
    epicentre = Point { ..place, depth: 0.0 }
    (right, left) = (line.at_offset(epicentre, -radius), line.at_offset(epicentre, radius))
    for point in [line.image_of(place), right, left] {
      @try_start(Hypocentre { ..before.hypocentre, point })
    }

    if not (@best().misfit < before.misfit) { return }
  }
}

// Each stage goes on from the best fit so far, so rare answers depend on every start, and on their
// order.
pub fn Search.run(models: ByWave<Model>, readings: [Reading]) -> Search {
  var search = Search { models, readings }
  search.try_spiral()
  search.try_depths()
  search.try_distances()
  for reach in crease_reaches_km { search.probe_depth(reach) }
  search.probe_depth(rival_reach_km)
  if search.has_s() { search.try_nearby_depths() }
  search.probe_mirrors()  // This comes last, so that it's the answer's image that's tried.
  search
}
