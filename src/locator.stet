// Locates an event from its picks and each wave's plain model. It's told nothing of the lumps, of
// the true location or of the origin time.
import ./ambiguity { distinct_km, is_ambiguous, is_mirrored }
import ./arrivals { Picks, Station }
import ./geiger { DepthRule, Fit, Hypocentre }
import ./geometry { Point, golden_angle }
import ./misfit { Reading, readings_of, rms_of }
import ./model { Model }
import ./station_line { StationLine, farthest_station }
import ./waves { ByWave }

pub table Failure  | reason: Str {
  too_few_stations | "too few stations"
  no_convergence   | "did not converge"
  ambiguous        | "ambiguous location"
  missed_best_fit  | "missed the best fit"
}

// `rms` is the root mean square of the residuals, in seconds.
pub type Outcome = located(hypocentre: Hypocentre, rms: F64) | failed(Failure)

// There are four unknowns: east, north, depth and the origin time.
const least_picks = 4

// Two stations are always in a line, whatever they pick.
const least_stations = 3

// Two fits that are this near are the same one.
const same_km = 0.001

// Every fit that has been tried. Layers give the misfit several valleys, and creases at which a
// descent can stall, so one descent isn't enough.
type Search { models: read ByWave<Model>, readings: [Reading], fits: List<Fit> = [] }

fn Search.has_s(self) -> Bool { @readings.any(reading => reading.wave is :s) }

fn Search.best(self) -> Fit {
  @fits.min_by(fit => fit.misfit) else panic("a search begins with a descent")
}

fn Search.descend_from(edit self, start: Hypocentre, depth_rule: DepthRule) -> Fit {
  fit = geiger.descend(@models, @readings, start, depth_rule)
  @fits.push(fit)
  fit
}

fn at_depth(hypocentre: Hypocentre, depth: F64) -> Hypocentre {
  Hypocentre { ..hypocentre, point: Point { ..hypocentre.point, depth } }
}

// The depth that's `share` of the way down a layer. The last is taken to be 40 km thick. Both
// waves' models have the same boundaries.
fn depth_in(model: Model, layer: Size, share: F64) -> F64 {
  top = model.layers[layer].top
  thickness = if model.layers.get(layer + 1) is some(next) { next.top - top } else { 40.0 }
  top + share * thickness
}

// Finds the epicentre before freeing the depth, which would otherwise leave its layer at once.
fn Search.try_start(edit self, start: Hypocentre) {
  held = @descend_from(start, :held).hypocentre

  // Starts at one depth often meet, and there's no need to go on from the same place twice.
  earlier = @fits[..@fits.size - 1]
  if earlier.any(fit => fit.hypocentre.point.distance_to(held.point) < same_km) { return }
  _ = @descend_from(held, :free)
}

// With few stations, far-apart places can fit equally well, and each start is cheap. S picks don't
// count, since they often come along the same rays as P, and then only add the origin time.
fn spiral_starts(stations: Size) -> Int {
  if stations <= least_picks + 1 { 128 } else { 32 }
}

// The starts wind out from the first station to hear the event, to twice as far as the farthest, so
// that they also find events outside the network.
fn Search.try_spiral(edit self) {
  first = @readings[0]
  aperture = farthest_station(@readings).distance_across(first.station)
  starts = spiral_starts(@readings.count(reading => reading.wave is :p))
  for i in 0..starts {
    radius = 2.0 * max(aperture, distinct_km) * (F64(i + 1) / F64(starts)).powi(2)
    angle = F64(i) * golden_angle

    // The layers take turns, and an irrational stride never tries the same depth twice.
    depth = depth_in(@models.p, i % @models.p.layers.size, (F64(i + 1) * 2.0.sqrt()).floor_mod(1.0))
    offset = Point { east: radius * angle.cos(), north: radius * angle.sin(), depth }
    @try_start(Hypocentre { point: first.station + offset, time: first.seconds })
  }
}

// Scans down through the layers, under the best epicentre so far.
fn Search.try_depths(edit self) {
  start = @best().hypocentre
  for layer in 0..@models.p.layers.size {
    for share in [0.02, 0.18, 0.34, 0.5, 0.66, 0.82, 0.98] {
      @try_start(at_depth(start, depth_in(@models.p, layer, share)))
    }
  }
}

// Scans along the line from the first station through the best epicentre so far. The bearing is
// well known, but the distance has a valley for each mix of direct rays and head waves. Those of a
// shallow event are too narrow for the spiral, so this looks along the surface too.
fn Search.try_distances(edit self) {
  (first, best) = (@readings[0].station, @best().hypocentre)
  for depth in [0.0, best.point.depth] {
    for share in [0.25, 0.5, 0.7, 0.85, 1.2, 1.5, 2.0] {
      start = Hypocentre { ..best, point: first + (best.point - first) * share }
      @try_start(at_depth(start, depth))
    }
  }
}

const max_probes = 10

// Holds the depth a little above and below the best fit's, and moves on for as long as that helps.
// This gets past a crease, and leaves rivals in `fits` if the depth makes no difference.
fn Search.probe_depth(edit self, reach: F64) {
  for _ in 0..max_probes {
    before = @best()
    for depth in [before.hypocentre.point.depth - reach, before.hypocentre.point.depth + reach] {
      _ = @descend_from(at_depth(before.hypocentre, max(depth, 0.0)), :held)
    }

    if not (@best().misfit < before.misfit) { return }
    _ = @descend_from(@best().hypocentre, :free)
  }
}

// With S at few stations, a second exact fit can lie just above or below the best one, in a valley
// that the scan of the layers steps over.
fn Search.try_nearby_depths(edit self) {
  best = @best().hypocentre
  for km in [-0.8, -0.4, -0.2, -0.1, 0.1, 0.2, 0.4, 0.8] {
    @try_start(at_depth(best, max(best.point.depth + km, 0.0)))
  }
}

// A line of stations can't tell a place from its mirror image, nor, within one layer, from any
// other that's as far from the line. This tries the image, and the surface on each side, and starts
// again if one of them leads to a better fit.
fn Search.probe_mirrors(edit self) {
  line = StationLine.through(@readings) else return
  for _ in 0..max_probes {
    before = @best()
    place = before.hypocentre.point
    radius = line.offset_of(place).hypot(place.depth)
    epicentre = Point { ..place, depth: 0.0 }
    (right, left) = (line.at_offset(epicentre, -radius), line.at_offset(epicentre, radius))
    for point in [line.image_of(place), right, left] {
      @try_start(Hypocentre { ..before.hypocentre, point })
    }

    if not (@best().misfit < before.misfit) { return }
  }
}

fn best_outcome(models: ByWave<Model>, readings: [Reading]) -> Outcome {
  var search = Search { models, readings }
  search.try_spiral()
  search.try_depths()
  search.try_distances()
  for reach in [2.0, 0.3, 0.05, 1.001 * distinct_km] { search.probe_depth(reach) }
  if search.has_s() { search.try_nearby_depths() }
  search.probe_mirrors()  // This comes last, so that it's the answer's image that's tried.

  best = search.best()
  if not best.is_settled { return :failed(:no_convergence) }
  if is_ambiguous(models, readings, search.fits, best) { return :failed(:ambiguous) }
  :located(best.hypocentre, rms_of(best.misfit, readings.size))
}

pub fn locate(models: ByWave<Model>, stations: [Station], picks: Picks) -> Outcome {
  claim (result is :failed(:too_few_stations)) == (picks.list.size < 4 or picks.count(:p) < 3)
  claim if result is :located(found, _) {
    not is_mirrored(models, readings_of(stations, picks), found.point)
  }

  // Every station that picks anything has one P pick.
  if picks.list.size < least_picks or picks.count(:p) < least_stations {
    return :failed(:too_few_stations)
  }

  best_outcome(models, readings_of(stations, picks))
}
