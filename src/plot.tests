import random
import ./placed_lumps
import ./samples { at, continent, continent_s, failed, half_space, lumpy, relocated }
import ./waves { p_only }

// One pixel is a kilometre, and the origin is at the top left corner of pixel (50, 50).
const plain_scales = Scales {
  west: -50.0,
  south: -50.0,
  span: 100.0,
  side: 100,
  full_colour: 2.0,
  exaggeration: 1.0,
}

const blank = lump_colour(0.0)
const red = rgb(240.0, 30.0, 15.0)
const blue = rgb(0.0, 105.0, 255.0)

fn plot_of(events: [Event], scales: Scales = plain_scales) -> Canvas {
  draw(scales, p_only(lumpy(half_space(), 0)), [], events, 10.0)
}

test "an arrow runs from the true location to the computed one, and no farther" {
  // This one goes 40 km east, and is too deep.
  picture = plot_of([relocated(at(-30.0, 20.0, 10.0), at(10.0, 20.0, 12.0))])
  for x in 20..56 { expect picture.colour_at(x, 30) == red }
  expect picture.colour_at(59, 30) != blank and picture.colour_at(61, 30) == blank
  expect picture.colour_at(16, 30) == blank

  // The head is at the computed end.
  expect picture.colour_at(52, 32) == red and picture.colour_at(27, 32) == blank
}

test "north is up, too shallow is blue, and an exaggerated arrow is longer" {
  events = [relocated(at(0.0, 0.0, 10.0), at(0.0, 10.0, 3.0))]
  picture = plot_of(events, Scales { ..plain_scales, exaggeration: 3.0 })
  for y in 24..50 { expect picture.colour_at(50, y) == blue }
  expect picture.colour_at(50, 20) != blank and picture.colour_at(50, 18) == blank
}

type Offset = Int where -45 <= it <= 45

test "any arrow joins its two ends, in its depth error's colour" (
  tail: (Offset, Offset),
  tip: (Offset, Offset),
  quarters: i8,
) {
  // Both ends are at the centres of pixels, and `quarters` is the depth error in quarters of a km.
  truth = at(F64(tail.0) + 0.5, F64(tail.1) - 0.5, 10.0)
  found = at(F64(tip.0) + 0.5, F64(tip.1) - 0.5, 10.0 + F64(quarters) / 4.0)
  picture = plot_of([relocated(truth, found)])
  strongest = if quarters < 0 { blue } else { red }
  colour = rgb(72.0, 72.0, 72.0).mix(strongest, min(F64(quarters).abs() / 8.0, 1.0))
  painted = picture.colour_at(50 + tail.0, 50 - tail.1) - colour
  expect painted.red.abs() <= 0.5 and painted.green.abs() <= 0.5 and painted.blue.abs() <= 0.5

  // The line between them is painted, and nothing is that's more than a dot's width out of the way.
  length = truth.distance_across(found)
  expect picture.colour_at(50 + tip.0, 50 - tip.1) != blank
  for y in 0..100 {
    for x in 0..100 {
      place = at(F64(x) - 49.5, 49.5 - F64(y), 0.0)
      detour = place.distance_across(truth) + place.distance_across(found) - length
      if detour < 0.001 { expect picture.colour_at(x, y) != blank }
      if detour > 6.5 { expect picture.colour_at(x, y) == blank }
    }
  }
}

test "exaggeration doesn't change an arrow's colour" {
  events = [relocated(at(0.0, 0.0, 10.0), at(10.0, 0.0, 11.0))]
  picture = plot_of(events, Scales { ..plain_scales, exaggeration: each(1.0, 4.0) })
  expect picture.colour_at(50, 50) == rgb(156.0, 51.0, 44.0)
}

test "an event that didn't move is a grey dot, and one that failed is a cross" {
  still = at(10.0, 10.0, 10.0)
  picture = plot_of([relocated(still, still), failed(at(-10.0, -10.0, 10.0), :ambiguous)])
  expect picture.colour_at(60, 40) == rgb(72.0, 72.0, 72.0)
  expect picture.colour_at(42, 62) != blank and picture.colour_at(43, 60) == blank
}

test "events at other depths are left out" {
  expect plot_of([relocated(at(0.0, 0.0, 9.0), at(20.0, 0.0, 10.0))]).ppm() == plot_of([]).ppm()
}

test "the shading is P's lumps at the plot's depth" {
  crust = lumpy(continent(), 5)
  crusts = each(p_only(crust), ByWave { p: crust, s: lumpy(continent_s(), 0) })
  picture = draw(plain_scales, crusts, [], [], 20.0)
  for (x, y) in [(5, 5), (30, 80), (70, 20), (95, 60)] {
    speed = F64(crust.reference_velocity(2, at(F64(x) - 49.5, 49.5 - F64(y), 20.0)))
    expect picture.colour_at(x, y).red.is_near(lump_colour((speed - 6.6) / 0.33).red, 0.51)
  }
}

test "the shading has a placed lump where the plot's depth cuts it" {
  // It's 16 km above the plot, where it's 12 km in radius and has 0.36 squared of its share.
  lump = samples.lump(at(20.5, 9.5, 4.0), 20.0, -100)
  crusts = p_only(samples.placed_only(half_space(), 8, [lump]))
  expect draw(plain_scales, crusts, [], [], 4.0).colour_at(70, 40) == lump_colour(-1.0)
  picture = draw(plain_scales, crusts, [], [], 20.0)
  expect picture.colour_at(70, 40).blue.is_near(lump_colour(-0.36 * 0.36).blue, 0.51)
  expect picture.colour_at(78, 40) != blank and picture.colour_at(82, 40) == blank
}

test "every pixel is shaded as asking every placed lump would shade it" (seed: u32) {
  var rng = random.new(seed)
  placed = List.filled_by(20, _ => {
    centre = at(120.0 * rng.float() - 60.0, 120.0 * rng.float() - 60.0, 18.0 + 4.0 * rng.float())
    samples.lump(centre, 50.0.pow(rng.float()), placed_lumps.Share(rng.between(-100, 100)))
  })

  crust = samples.placed_only(half_space(), 8, placed)
  picture = draw(plain_scales, p_only(crust), [], [], 20.0)
  for y in 0..100 {
    for x in 0..100 {
      speed = F64(crust.reference_velocity(0, at(F64(x) - 49.5, 49.5 - F64(y), 20.0)))
      expect picture.colour_at(x, y).red.is_near(lump_colour((speed - 5.0) / 0.4).red, 0.51)
    }
  }
}

test "a p-only station is a hollow triangle, but only when S is in use" {
  stations = [
    Station { name: "A", east: -20.0, north: 0.0 },
    Station { name: "B", east: 20.0, north: 0.0, is_p_only: true },
  ]
  (p, yellow) = (lumpy(continent(), 0), rgb(255.0, 215.0, 50.0))
  crusts = each(p_only(p), ByWave { p, s: lumpy(continent_s(), 0) })
  picture = draw(plain_scales, crusts, stations, [], 10.0)
  expect picture.colour_at(30, 50) == yellow
  expect picture.colour_at(70, 50) == if crusts.has_s() { blank } else { yellow }
  expect picture.colour_at(70, 54).red < 128.0
}

test "the view holds stations, events and nearby tips, but not a runaway's" {
  stations = [Station { name: "A", east: -40.0, north: 0.0 }]
  events = [
    relocated(at(40.0, 10.0, 5.0), at(60.0, 10.0, 5.0)),
    relocated(at(0.0, 0.0, 5.0), at(0.0, 900.0, 5.0)),
  ]
  scales = Scales(stations, events, 100, 1.0)
  expect scales.west.is_near(-46.0, 1e-9) and scales.south.is_near(-51.0, 1e-9)
  expect scales.span.is_near(112.0, 1e-9)
}

test "the view holds an exaggerated tip" {
  stations = [Station { name: "A", east: -40.0, north: 0.0 }]
  scales = Scales(stations, [relocated(at(40.0, 0.0, 5.0), at(45.0, 0.0, 5.0))], 100, 4.0)
  expect scales.west.is_near(-46.0, 1e-9) and scales.span.is_near(112.0, 1e-9)
}

fn depth_errors(errors: [F64]) -> List<Event> {
  errors.map(error => relocated(at(0.0, 0.0, 9.0), at(0.0, 0.0, 9.0 + error)))
}

expect full_colour_for(depth_errors([]), 100.0) == 0.5
expect full_colour_for(depth_errors([0.01, -0.02]), 100.0) == 0.5
expect full_colour_for(depth_errors([1.0, -3.0]), 100.0) == 5.0
expect full_colour_for(depth_errors(List.filled(20, 1.5) + [300.0]), 100.0) == 2.0
expect full_colour_for(depth_errors(List.filled(17, 1.5) + [4.0, 4.0, 4.0]), 100.0) == 5.0
expect full_colour_for(depth_errors([]), 3.0) == 0.05
expect full_colour_for(depth_errors([0.033]), 1.92) == 0.05
expect [0.15, 1.0, 2.1, 70.0].map(value => round_number(value)) == [0.2, 1.0, 5.0, 100.0]

type Metres = Int where 0 <= it <= 120_000

// One station and one event set the width between them, along either axis. The event is too deep by
// a hundredth of it.
test "a study of any size fills its view, and shows a depth error of a hundredth of its width" (
  drawn: Metres,
  corner: i16,
) {
  metres = each(drawn, drawn / 100, 100, 250, 1000, 2000, 5000, 10_000, 20_000, 50_000)
  (width, start) = (F64(metres) / 1000.0, F64(corner) / 10.0)
  reach = each(at(width, -width / 2.0, 0.0), at(0.0, width, 0.0))
  truth = at(start, start, 3.0) + reach
  events = [relocated(truth, truth + at(0.0, 0.0, each(0.0, 0.99 * min(width / 100.0, 0.5))))]
  scales = Scales([Station { name: "A", east: start, north: start }], events, 100, 1.0)
  expect scales.span.is_near(1.12 * max(width, 0.1), 1e-9)

  scale_metres = [10, 20, 50, 100, 200].first_where(round => 100 * round >= metres) else 500
  expect scales.full_colour.is_near(F64(scale_metres) / 1000.0, 1e-12)
}

test "an arrow that widens the view doesn't change the colour scale" {
  stations = [Station { name: "A", east: -1.0, north: 0.0 }]
  scales = Scales(stations, [relocated(at(1.0, 0.0, 5.0), at(1.5, 0.0, 5.0))], 100, 1.0)
  expect scales.span.is_near(2.8, 1e-9) and scales.full_colour == 0.02
}
