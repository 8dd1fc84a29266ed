import ./samples { at, continent, half_space }
import ./waves { p_only }

const stations = [
  at(0.0, 0.0, 0.0),
  at(30.0, 5.0, 0.0),
  at(-20.0, 25.0, 0.0),
  at(-15.0, -35.0, 0.0),
  at(10.0, 40.0, 0.0),
]

// Exact times, for an origin time of 7 s.
fn readings_of(model: Model, event: Point) -> List<Reading> {
  stations.map(station => Reading {
    station,
    wave: :p,
    seconds: 7.0 + rays.first_ray(model, event.depth, event.distance_across(station)).seconds,
  })
}

const start = Hypocentre { point: at(0.0, 0.0, 8.0), time: 0.0 }

test "four equations are solved" {
  matrix = [[4.0, 1.0, 0.0, 2.0], [1.0, 3.0, 1.0, 0.0], [0.0, 1.0, 5.0, 1.0], [2.0, 0.0, 1.0, 6.0]]
  for i, value in solve(matrix, [14.0, 10.0, 21.0, 29.0]) {
    expect value.is_near(F64(i + 1), 1e-12)
  }
}

test "exact times lead back to the hypocentre and its origin time" {
  model = each(half_space(), continent())
  event = each(at(6.0, -9.0, 12.0), at(-10.0, 14.0, 5.0))
  fit = descend(p_only(model), readings_of(model, event), start, :free)
  expect fit.is_settled and fit.misfit < 1e-10
  expect fit.hypocentre.point.distance_to(event) < 1e-3 and fit.hypocentre.time.is_near(7.0, 1e-4)
}

test "a held depth doesn't move, and the rest does" {
  fit = descend(p_only(half_space()), readings_of(half_space(), at(6.0, -9.0, 9.0)), start, :held)
  expect fit.is_settled and fit.hypocentre.point.depth == 8.0
  expect fit.hypocentre.point.distance_across(at(6.0, -9.0, 0.0)) < 0.5
}

test "picks that ask for a source in the air get one on the surface" {
  var readings = readings_of(half_space(), at(2.0, 1.0, 0.0))
  readings[0].seconds -= 0.3
  fit = descend(p_only(half_space()), readings, start, :free)
  expect fit.is_settled and fit.hypocentre.point.depth == 0.0
}
