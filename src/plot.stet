// One square plot of the map: the lumps, the stations and the arrows, at one true depth.
import vectors { vec2 }
import ./arrivals { Station }
import ./canvas { Canvas, Colour, Spot, rgb }
import ./crust { Crust }
import ./experiment { Event }
import ./geometry { Point, to_micrometre }
import ./lettering
import ./waves { ByWave, Wave }

// How many times its real length an arrow is drawn.
pub type Exaggeration = F64 where 0.0 < it <= 1e6

// What all the plots share, so that they can be compared. The view is `side` pixels and `span`
// kilometres across, and a depth error of `full_colour` kilometres gets the strongest colour.
pub data Scales {
  west: F64,
  south: F64,
  span: F64,
  side: Size,
  full_colour: F64,
  exaggeration: Exaggeration,
}

pub const ink = rgb(34.0, 38.0, 46.0)

// The least of 1, 2, 5, 10, 20 and so on, or of 0.5, 0.2, 0.1 and so on, that's at least `value`.
pub fn round_number(value: F64) -> F64 {
  require value > 0.0

  decade = 10.0.pow(value.log10().floor())
  [1.0, 2.0, 5.0].map(digit => digit * decade).first_where(number => number >= value)
    else (10.0 * decade)
}

// The centre and the width of a square around the points.
fn square_around(points: [Point]) -> (Point, F64) {
  (low, high) = geometry.bounds(points)
  ((low + high) / 2.0, max(high.east - low.east, high.north - low.north))
}

const least_view_km = 0.1

// One wild depth mustn't wash out the rest, and an error that's slight for a study of this width
// mustn't look like a bias.
fn full_colour_for(events: [Event], width: F64) -> F64 {
  least = (to_micrometre(width) / 100.0).clamp(0.01, 0.5)
  errors = events.filter_map(event => event.mislocation()?.depth.abs()).sorted_by(error => error)
  if errors.is_empty() { return round_number(least) }
  round_number(max(errors[errors.size * 9 / 10], least))
}

// The view holds every station and true location. It grows to hold the arrows too, unless they end
// so far away that the rest would shrink to a speck.
pub fn Scales.new(
  stations: [Station],
  events: [Event],
  side: Size,
  exaggeration: Exaggeration,
) -> Scales {
  require not events.is_empty()

  fixed = stations.map(station => station.point()) + events.map(event => event.truth)
  (middle, width) = square_around(fixed)
  tips =
    events.filter_map(event => event.mislocation().map(error => event.truth + error * exaggeration))
  held = tips.filter(tip => tip.distance_across(middle) <= max(width, least_view_km))
  (centre, extent) = square_around(fixed + held)
  span = 1.12 * max(extent, least_view_km)
  Scales {
    west: centre.east - span / 2.0,
    south: centre.north - span / 2.0,
    span,
    side,
    full_colour: full_colour_for(events, width),
    exaggeration,
  }
}

// North is up.
pub fn Scales.spot(self, east: F64, north: F64) -> Spot {
  vec2((east - @west) / @span, 1.0 - (north - @south) / @span) * F64(@side)
}

// The place at the centre of a pixel.
fn Scales.place(self, x: Int, y: Int, depth: F64) -> Point {
  km_per_pixel = @span / F64(@side)
  Point {
    east: @west + (F64(x) + 0.5) * km_per_pixel,
    north: @south + @span - (F64(y) + 0.5) * km_per_pixel,
    depth,
  }
}

// From blue for too shallow, through grey, to red for too deep, as `share` goes from -1 to 1.
pub fn depth_colour(share: F64) -> Colour {
  strongest = if share < 0.0 { rgb(0.0, 105.0, 255.0) } else { rgb(240.0, 30.0, 15.0) }
  rgb(72.0, 72.0, 72.0).mix(strongest, min(share.abs(), 1.0))
}

// From sand for the slowest, through white, to sage for the fastest, as `share` goes from -1 to 1.
pub fn lump_colour(share: F64) -> Colour {
  strongest = if share < 0.0 { rgb(236.0, 200.0, 130.0) } else { rgb(150.0, 205.0, 185.0) }
  rgb(252.0, 252.0, 250.0).mix(strongest, share.abs())
}

// The shading is P's, unless only S is perturbed.
pub fn shaded_wave(crusts: ByWave<Crust>) -> Wave {
  if crusts.p.lumps.strength == 0 and crusts.s is some(s) and s.lumps.strength > 0 {
    :s
  } else {
    :p
  }
}

// The placed lumps are found once for each run of so many pixels along a row.
const run_pixels = 16

fn shade_lumps(edit picture: Canvas, scales: Scales, crust: Crust, depth: F64) {
  if crust.lumps.strength == 0 { return }
  layer = crust.model.layer_at(depth)
  plain = crust.model.layers[layer].speed()
  for y in 0..scales.side {
    for start in 0..scales.side by run_pixels {
      end = min(start + run_pixels, scales.side)
      near =
        crust.lumps.placed.meeting(scales.place(start, y, depth), scales.place(end - 1, y, depth))
      for x in start..end {
        speed = F64(crust.velocity_among(near, layer, scales.place(x, y, depth)))
        picture.set(x, y, lump_colour(100.0 * (speed / plain - 1.0) / F64(crust.lumps.strength)))
      }
    }
  }
}

pub fn mark_station(edit picture: Canvas, spot: Spot, is_hollow: Bool) {
  (top, left, right) = (spot + vec2(0.0, -8.0), spot + vec2(-7.0, 4.0), spot + vec2(7.0, 4.0))
  if not is_hollow { picture.triangle(top, left, right, rgb(255.0, 215.0, 50.0)) }
  for (from, to) in [(top, left), (left, right), (right, top)] { picture.line(from, to, 1.3, ink) }
}

pub fn mark_failure(edit picture: Canvas, spot: Spot) {
  for arm in [vec2(3.5, 3.5), vec2(3.5, -3.5)] {
    picture.line(spot - arm, spot + arm, 1.3, rgb(130.0, 130.0, 135.0))
  }
}

// The dot shows the colour even if the arrow is too short to see.
pub fn mark_mislocation(edit picture: Canvas, tail: Spot, tip: Spot, colour: Colour) {
  picture.dot(tail, 5.0, colour)
  picture.arrow(tail, tip, colour)
}

fn draw_event(edit picture: Canvas, scales: Scales, event: Event) {
  tail = scales.spot(event.truth.east, event.truth.north)
  error = event.mislocation() else return mark_failure(edit picture, tail)
  tip = event.truth + error * scales.exaggeration
  colour = depth_colour(error.depth / scales.full_colour)
  mark_mislocation(edit picture, tail, scales.spot(tip.east, tip.north), colour)
}

// Draws those of the events whose true depth is `depth`.
pub fn draw(
  scales: Scales,
  crusts: ByWave<Crust>,
  stations: [Station],
  events: [Event],
  depth: F64,
) -> Canvas {
  var picture = Canvas(scales.side, scales.side, lump_colour(0.0))
  shade_lumps(edit picture, scales, crusts.of(shaded_wave(crusts)), depth)
  for station in stations {
    spot = scales.spot(station.east, station.north)
    mark_station(edit picture, spot, is_hollow: crusts.has_s() and station.is_p_only)
    start = spot + vec2(1.5 - lettering.width_of(station.name, 8.0) / 2.0, -12.0)
    lettering.write(edit picture, station.name, start, 8.0, ink)
  }

  for event in events {
    if event.truth.depth == depth { draw_event(edit picture, scales, event) }
  }

  picture
}
